// A volume's missing pages, and the form that records them.
import icons { Icon }
import widgets/dialog
import widgets/toasts
import ../drafts/lacuna_draft { LacunaDraft, Question }
import ../rules/losses
import ../rules/volumes { Contents, Lacuna, Volume, VolumeId }
import ../state
import ../views/forms { LeavingGuard, Problem }
import ../views/names { ContentsName, PassageList }

pub view MissingPages(volume: Volume) {
  var opened: LacunaDraft? = none

  <section class="missing stack">
    <h2>"Missing pages"</h2>
    if volume.missing.is_empty() { <p class="muted">"None are recorded."</p> }
    <ul class="list" tabindex="-1">
      for lacuna in volume.missing {
        pages = "pp. {lacuna.pages.write()}"
        <li>
          <div>
            <strong>{pages}</strong>
            <Damage volume={volume} lacuna={lacuna}/>
            <small><bdi>{lacuna.note}</bdi></small>
          </div>
          <span class="row">
            <button
              class="ghost small"
              aria-label="Edit {pages}"
              on.click={@opened = LacunaDraft.from(lacuna)}
            >
              "Edit"
            </button>
            <button
              class="ghost small"
              aria-label="Found {pages}"
              on.click={mark_found(volume.id, lacuna)}
            >
              "Found"
            </button>
          </span>
        </li>
      }
    </ul>
    <div>
      <button on.click={@opened = LacunaDraft { id: Random.below(1 << 40) }}>
        <Icon name={icons.file_x}/>"Record missing pages"
      </button>
    </div>
  </section>
  if @opened is some(draft) {
    <LacunaForm volume={volume} initial={draft} on.close={@opened = none}/>
  }
}

// The chapters that a run of missing pages takes from each section.
view Damage(volume: Volume, lacuna: Lacuna) {
  if not volume.sections.any(section => section.pages.overlaps(lacuna.pages)) {
    <p class="damage">"None of the listed contents"</p>
  }

  for i, section in volume.sections_by_chapter() key i {
    chapters = lacuna.chapters_lost(section) else continue
    <p class="damage">
      <ContentsName contents={Contents { ..section.contents, chapters }}/>
      if section.contents.main is not none and not section.contents.margins.is_empty() {
        ", with its margins"
      }
    </p>
  }
}

action mark_found(id: VolumeId, lacuna: Lacuna) {
  skip if running

  question = "Are pp. {lacuna.pages.write()} back in the volume?"
  if not await dialog.confirm(
    question,
    detail: "What's on them will count as held again.",
    accept: "They're back",
  ) {
    return
  }

  state.change(library => library.forget_missing(id, lacuna)) catch refusal {
    toasts.show(refusal.reason, kind: :error)
  }
}

view LacunaForm(volume: Volume, initial: LacunaDraft, on.close) {
  var draft = initial
  var problem = ""
  live preview: Lacuna? = some(@draft.finish(volume)) catch _ { none }

  fn save() {
    {
      (id, lacuna, seen) = (volume.id, @draft.finish(volume), copy initial)
      state.change(library => {
        seen.check_current(library, id)
        library.record_missing(id, lacuna)
      })

      on.close()
    } catch refusal {
      @problem = refusal.reason
    }
  }

  <LeavingGuard has_changes={@draft != initial}/>
  <dialog.AlertDialog aria-label="Missing pages" on.close={on.close()}>
    <form on.submit={save()} on.input={@problem = ""}>
      <h2>"Pages missing from " <bdi>{volume.shelf_mark}</bdi></h2>
      <label>"Pages" <input dir="auto" placeholder="115-136" value={edit @draft.pages}/></label>
      <Landmarks volume={volume} draft={edit @draft}/>
      <label>"Note" <input dir="auto" value={edit @draft.note}/></label>
      if @preview is some(lacuna) { <Preview volume={volume} lacuna={lacuna}/> }
      <Problem reason={@problem}/>
      <footer>
        <button type="button" on.click={on.close()}>"Cancel"</button>
        <button class="primary">"Save"</button>
      </footer>
    </form>
  </dialog.AlertDialog>
}

view Landmarks(volume: Volume, edit draft: LacunaDraft) {
  live questions = @draft.questions(volume)

  if @questions.is_empty() { return }
  <div class="stack">
    <div class="fields">
      for question in @questions key "{Int(question.book)} {question.page}" {
        book = state.library.works.get(question.book) else continue
        <label>
          "{book.title(:english)}: {book.unit().one} on p. {question.page}"
          <input
            dir="auto"
            value={@draft.answers.get(question) else ""}
            on.input={@draft.answers[question] = value}
          />
        </label>
      }
    </div>
    <small class="muted">
      "Read these from the pages on either side. If the margins are out of step with the text, give "
      "the earliest before the gap and the latest after it. Left blank, the worst is assumed."
    </small>
  </div>
}

view Preview(volume: Volume, lacuna: Lacuna) {
  live lost = losses.by_change(volume, volume.with_lacuna(lacuna), state.volumes).whole

  <div class="preview tight">
    <strong>"This volume won't count for"</strong>
    <Damage volume={volume} lacuna={lacuna}/>
    if not @lost.is_empty() {
      <strong class="danger">"The library has no other copy of"</strong>
      <PassageList passages={@lost} is_linked={false}/>
    }
  </div>
}
