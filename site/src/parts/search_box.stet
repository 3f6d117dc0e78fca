// The field in which a reader asks for a passage.
import icons { Icon }
import router
import widgets/combobox
import ../rules/search
import ../rules/works { Passage }
import ../state
import ./names { Citation }

const most_suggestions = 8

pub view SearchBox() {
  var typed = ""
  var is_asked = false
  live found = search.passages(state.library, @typed)
  live suggestions = @found[..min(@found.size, most_suggestions)].map(it => it)

  fn clear() { (@typed, @is_asked) = ("", false) }

  fn open(passage: Passage) {
    clear()
    router.push(names.address_of(passage))
  }

  fn submit() {
    if search.named_passage(state.library, @typed) is some(named) { return open(named) }
    @is_asked = not @typed.is_blank()
  }

  <form class="search" role="search" on.submit={submit()}>
    <div class="input">
      <Icon name={icons.search}/>
      <combobox.Combobox
        aria-label="Passage"
        placeholder="Rashi on Genesis 12–15, or רש\u{05f4}י בראשית יב"
        dir="auto"
        no_options=""
        text={@typed}
        options={@suggestions}
        on.input={(@typed, @is_asked) = (value, false)}
        on.pick={open(value)}
      >
        view row(passage) {
          <span class="suggestion">
            <Citation source={passage.source} runs={[passage.chapters]} script={:english}/>
            <Citation source={passage.source} runs={[passage.chapters]} script={:hebrew}/>
          </span>
        }
      </combobox.Combobox>
      <button class="primary">"Look up"</button>
    </div>
    if @is_asked {
      if search.complaint(state.library, @typed) is some(complaint) {
        <p class="danger" role="alert">{complaint}</p>
      }

      if not @suggestions.is_empty() { <Guesses guesses={@suggestions} on.choose={clear()}/> }
    }
  </form>
}

view Guesses(guesses: [Passage], on.choose) {
  <div class="guesses tight">
    <p role="alert">"That request doesn't name one passage exactly. Did you mean:"</p>
    <ul class="passages">
      for i, guess in guesses key i {
        <li>
          <a href={names.address_of(guess)} on.click={on.choose()}>
            <Citation source={guess.source} runs={[guess.chapters]}/>
          </a>
        </li>
      }
    </ul>
  </div>
}
