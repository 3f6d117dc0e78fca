// A form's numbered rows, with buttons to add and remove them.
import icons { Icon }

// `noun` is what a row is called, as in "Section". `blank` makes a row that has some id, and
// `fields` draws the one that's at some position.
pub view RemovableRows<Row: Copy + Owned>(
  edit rows: List<Row>,
  noun: Str,
  id_of: fn(Row) -> Int,
  blank: fn(Int) -> Row,
  fields: view(Int),
  fewest: Int = 0,
) {
  fn add() {
    last_id = @rows.map(row => id_of(row)).max() else 0
    @rows.push(blank(last_id + 1))
  }

  for i, row in @rows key id_of(row) {
    <fieldset class="card form-row">
      <legend>"{noun} {i + 1}"</legend>
      fields(i)
      if @rows.size > fewest {
        <button
          type="button"
          class="ghost icon remove"
          aria-label="Remove {noun.lower_ascii()} {i + 1}"
          on.click={@rows.retain(other => id_of(other) != id_of(row))}
        >
          <Icon name={icons.x}/>
        </button>
      }
    </fieldset>
  }

  <div>
    <button type="button" on.click={add()}>
      <Icon name={icons.plus}/>"Add a {noun.lower_ascii()}"
    </button>
  </div>
}
