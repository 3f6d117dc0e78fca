// The field in which a reader asks for a passage.
import icons { Icon }
import router
import widgets/combobox
import ../rules/search
import ../rules/works { Passage }
import ../state
import ./names { Citation }

const most_suggestions = 8

pub view SearchBox() {
  var typed = ""
  var complaint = ""
  live found = search.passages(state.library, @typed)
  live suggestions = @found[..min(@found.size, most_suggestions)].map(it => it)

  fn open(passage: Passage) {
    (@typed, @complaint) = ("", "")
    router.push(names.address_of(passage))
  }

  fn submit() {
    if search.named_passage(state.library, @typed) is some(named) { return open(named) }
    if not @typed.is_blank() { @complaint = search.complaint(state.library, @typed) }
  }

  <form class="search" role="search" on.submit={submit()}>
    <div class="input">
      <Icon name={icons.search}/>
      <combobox.Combobox
        aria-label="Passage"
        placeholder="Rashi on Genesis 12–15, or רש\u{05f4}י בראשית יב"
        dir="auto"
        mode={:auto_highlight}
        no_options=""
        text={@typed}
        options={@suggestions}
        on.input={(@typed, @complaint) = (value, "")}
        on.pick={open(value)}
      >
        view row(passage) {
          <span class="suggestion">
            <Citation source={passage.source} runs={[passage.chapters]} script={:english}/>
            <Citation source={passage.source} runs={[passage.chapters]} script={:hebrew}/>
          </span>
        }
      </combobox.Combobox>
      <button class="primary">"Look up"</button>
    </div>
    if not @complaint.is_empty() { <p class="danger" role="alert">{@complaint}</p> }
  </form>
}
