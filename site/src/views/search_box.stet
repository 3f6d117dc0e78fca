// The field in which a reader asks for a passage.
import icons { Icon }
import router
import widgets/combobox
import ../rules/requests { Request }
import ../rules/search { Finder }
import ../rules/search/matches { most_offers }
import ../state
import ./names { RequestName }

pub live finder = Finder(state.library)

pub view SearchBox() {
  var typed = ""
  var is_asked = false
  live found = @finder.offers(@typed)
  live suggestions = @found[..min(@found.size, most_offers)].map(it => it)

  fn clear() { (@typed, @is_asked) = ("", false) }

  fn open(request: Request) {
    clear()
    router.push(names.address_for(request))
  }

  fn submit() {
    if @finder.opens(@typed) is some(named) { return open(named) }
    @is_asked = not @typed.is_blank()
  }

  <form class="search" role="search" on.submit={submit()}>
    <div class="input">
      <Icon name={icons.search}/>
      <combobox.Combobox
        aria-label="Passage"
        placeholder="Rashi on Genesis 12–15, or רש\u{05f4}י בראשית יב"
        dir="auto"
        no_options=""
        text={@typed}
        options={@suggestions}
        on.input={(@typed, @is_asked) = (value, false)}
        on.pick={open(value)}
      >
        view row(request) {
          <span class="suggestion">
            <RequestName request={request} script={:english}/>
            <RequestName request={request} script={:hebrew}/>
          </span>
        }
      </combobox.Combobox>
      <button class="primary">"Look up"</button>
    </div>
    if @is_asked {
      if @finder.complaint(@typed) is some(complaint) {
        <p class="danger" role="alert">{complaint}</p>
      }

      if not @suggestions.is_empty() { <Guesses guesses={@suggestions} on.choose={clear()}/> }
    }
  </form>
}

view Guesses(guesses: [Request], on.choose) {
  <div class="guesses tight">
    <p role="alert">"That request doesn't name one passage exactly. Did you mean:"</p>
    <ul class="passages">
      for i, guess in guesses key i {
        <li>
          <a href={names.address_for(guess)} on.click={on.choose()}>
            <RequestName request={guess}/>
          </a>
        </li>
      }
    </ul>
  </div>
}
