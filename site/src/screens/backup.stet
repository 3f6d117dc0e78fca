// Keeping a copy of the catalog in a file, and starting over.
import browser
import icons { Icon }
import json
import uploads
import widgets/dialog
import ../layout { Layout }
import ../rules/catalog { Catalog }
import ../rules/faults
import ../state
import ../views/forms { Problem }
import ../views/storing

view Backup() at "/backup" in Layout {
  var problem = ""
  var chosen: File? = none

  // A question asked by the file button's own handler is withdrawn once the button has replaced its
  // field, which happens while the file is being read. So it's asked from here.
  task restore {
    run while @chosen is not none

    @problem = ""
    text = await Files.read_text(@chosen else return) else ""
    if read_backup(text) is some(restored) {
      await offer_to_replace("Restore this backup?", restored)
    } else {
      reason = faults.first_in(text).map(fault => "That backup can't be restored. {fault}")
        else "That file isn't a backup of a catalog, or it's damaged."

      @problem = "{reason} Nothing was changed."
    }

    @chosen = none
  }

  <title>"Backup · Otzar"</title>
  <header>
    <hgroup>
      <h1>"Backup"</h1>
      <p class="size">"The catalog has {size_of(state.library)}."</p>
    </hgroup>
  </header>
  <div class="columns">
    <section class="stack">
      <h2>"Keep a copy"</h2>
      <p>"The catalog is kept only in this browser, and clearing the browser's data erases it."</p>
      <div class="row">
        <button class="primary" disabled={state.is_unreadable} on.click={storing.download_backup()}>
          <Icon name={icons.download}/>"Download a backup"
        </button>
        <uploads.FileButton accept=".json" multiple={false} on.files={@chosen = value.first()}>
          <Icon name={icons.upload}/>"Restore one"
        </uploads.FileButton>
      </div>
      <Problem reason={@problem}/>
    </section>
    <section class="stack">
      <h2>"Start over"</h2>
      <p>
        "Either of these replaces the whole catalog, so download a backup of your own work first."
      </p>
      <div class="row">
        <button on.click={await offer_to_replace("Start an empty catalog?", Catalog())}>
          "Start an empty catalog"
        </button>
        <button on.click={await offer_to_replace("Load the sample?", state.sample_library)}>
          "Load the sample"
        </button>
      </div>
    </section>
  </div>
}

// A name that's skipped could be a volume's missing pages, misspelled in a repair by hand.
fn read_backup(text: Str) -> Catalog? {
  some(json.decode_strict<Catalog>(text)) catch _ { none }
}

fn offer_to_replace(question: Str, take replacement: Catalog) {
  present = if state.is_unreadable {
    "saved catalog that couldn't be read"
  } else {
    "present {size_of(state.library)}"
  }

  detail = "The {present} will be replaced by {size_of(replacement)}."
  if await dialog.confirm(question, detail: detail, accept: "Replace", is_destructive: true) {
    state.replace_all(replacement)
    storing.report("The catalog has been replaced.")
  }
}

fn size_of(library: Catalog) -> Text {
  works = library.works.size.with_noun("work", "works")
  editions = library.editions.size.with_noun("edition", "editions")
  "{works}, {editions} and {library.volumes.size.with_noun("volume", "volumes")}"
}
