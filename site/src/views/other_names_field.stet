// A field for a work's other titles, or a part's other spellings. The combobox's MultiSelect would
// end one at each comma.
import page { Window }
import unicode
import ../rules/lists

// A semicolon, a tab or a line break ends a spelling.
fn as_lines(text: Str) -> Text {
  text.replace(";", "\n").replace("\t", "\n").replace("\r", "\n")
}

fn spellings_in(text: Str) -> List<Text> {
  trimmed = as_lines(text).lines().map(line => Text(unicode.trim(line)))
  lists.without_repeats(trimmed.filter(it => not it.is_empty()))
}

pub view OtherNamesField(label: Str, edit spellings: List<Text>) {
  var id = page.uuid()
  var typed = ""
  var announcement = ""

  // The spellings that are in the field, and so have no chip.
  var in_field: List<Text> = []
  live chips = @spellings.filter(it => not @in_field.has(it))

  fn keep_typed() {
    if @in_field == [@typed] { return }
    at = @spellings.find_where(it => @in_field.has(it)) else @spellings.size
    others = copy @chips
    @in_field = spellings_in(@typed).filter(it => not others.has(it))
    @spellings = others[..at] + @in_field + others[at..]
    if not @in_field.is_empty() { @announcement = "Added: {@in_field.join("; ")}" }
  }

  fn clear() { (@typed, @in_field) = ("", []) }

  fn enter() {
    leave.stop()
    keep_typed()
    clear()
  }

  // A new chip could move Save from under the pointer, so it isn't drawn until the press is over.
  action leave() {
    restart if running

    keep_typed()
    await Window.wait_for(["click", "keyup"])
    clear()
  }

  fn focus_field() { Window.focus("spelling-{@id}") }

  fn correct(spelling: Text) {
    enter()
    (@typed, @in_field) = (spelling, [spelling])
    focus_field()
  }

  fn remove(spelling: Text) {
    @spellings.retain(it => it != spelling)
    @announcement = "Removed: {spelling}"
    focus_field()
  }

  // The field comes after the last chip.
  fn focus(at: Int) {
    if at >= @chips.size { focus_field() } else { Window.focus("spelling-{@id}-{max(at, 0)}") }
  }

  fn press(key: KeyEvent) {
    match key.key {
      "Enter" if not @typed.is_empty() or not @in_field.is_empty() => enter()
      "Escape" if not @in_field.is_empty() => clear()
      "Backspace" if @typed.is_empty() and not key.repeat => correct(@chips.last() else return)
      "ArrowLeft" if @typed.is_empty() => focus(@chips.size - 1)
      else => return
    }

    key.prevent_default()
  }

  // An <input> would turn the line breaks into spaces.
  fn paste(pasted: TextEvent) {
    if not as_lines(pasted.text).has('\n') { return }
    pasted.prevent_default()
    (start, end) = pasted.selection else (@typed.size, @typed.size)
    @typed = "{@typed[..start]}{pasted.text}{@typed[end..]}"
    enter()
  }

  <div class="field">
    <span aria-hidden="true">{label}</span>
    <div class="multi-select">
      for i, spelling in @chips key i {
        <span class="chip">
          <button type="button" class="plain" tabindex="-1" on.click={correct(spelling)}>
            <bdi>{spelling}</bdi>
          </button>
          <button
            id="spelling-{@id}-{i}"
            type="button"
            class="chip-remove"
            tabindex="-1"
            aria-label="Remove: {spelling}"
            on.click={remove(spelling)}
            on.keydown.left={focus(i - 1)}
            on.keydown.right={focus(i + 1)}
            on.keydown.backspace.prevent={correct(spelling)}
          >
            "×"
          </button>
        </span>
      }
      <input
        id="spelling-{@id}"
        aria-label={label}
        autocomplete="off"
        value={@typed}
        on.input={
          @typed = value
          if value.ends_with(";") { enter() }
        }
        on.keydown={press(event)}
        on.paste={paste(event)}
        on.focus={if leave.running { enter() }}
        on.blur={leave()}
      />
    </div>
    <span class="sr-only" role="status">{@announcement}</span>
    <small class="muted">
      "Spellings and abbreviations that a reader may type, in either language. Press Enter after each."
    </small>
  </div>
}
