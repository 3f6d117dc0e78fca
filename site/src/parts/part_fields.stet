// The rows in which a book's named parts are entered.
import icons { Icon }
import ../drafts/part_draft { PartDraft }
import ../rules/works { Unit }
import ./spellings { Spellings }

pub view PartFields(edit rows: List<PartDraft>, unit: Unit) {
  <hgroup>
    <h2>"Parts"</h2>
    <p>
      "Parashot, chapters or headings that a reader may ask for. Each takes whole {unit.many}, so they may overlap."
    </p>
  </hgroup>
  for i, row in @rows {
    <fieldset class="card form-row">
      <legend>"Part {i + 1}"</legend>
      <RowFields row={edit @rows[i]} unit={unit}/>
      <button
        type="button"
        class="ghost icon remove"
        aria-label="Remove part {i + 1}"
        on.click={@rows.retain(other => other.id != row.id)}
      >
        <Icon name={icons.x}/>
      </button>
    </fieldset>
  }

  <div>
    <button type="button" on.click={part_draft.add_to(edit @rows)}>
      <Icon name={icons.plus}/>"Add a part"
    </button>
  </div>
}

view RowFields(edit row: PartDraft, unit: Unit) {
  <div class="fields">
    <label>"English name" <input dir="auto" value={edit @row.english}/></label>
    <label>"Hebrew name" <input dir="rtl" lang="he" value={edit @row.hebrew}/></label>
    <label>
      {unit.heading} <input dir="auto" placeholder="6-11 or ו-יא" value={edit @row.chapters}/>
    </label>
    // A number is refused outside a tractate, so it stays in sight until it's cleared.
    if unit == :daf or not @row.number.is_empty() {
      <label>"Chapter number" <input dir="auto" value={edit @row.number}/></label>
    }
  </div>
  <Spellings label="Other spellings" spellings={edit @row.other_names}/>
}
