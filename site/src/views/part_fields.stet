// The rows in which a book's named parts are entered.
import ../drafts/part_draft { PartDraft }
import ../rules/works { Unit }
import ./other_names_field { OtherNamesField }
import ./removable_rows { RemovableRows }

pub view PartFields(edit rows: List<PartDraft>, unit: Unit) {
  <hgroup>
    <h2>"Parts"</h2>
    <p>
      "Parashot, chapters or headings that a reader may ask for. Each takes whole {unit.many}, so they may overlap."
    </p>
  </hgroup>
  <RemovableRows rows={edit @rows} noun="Part" id_of={row => row.id} blank={id => PartDraft { id }}>
    view fields(i) { <RowFields row={edit @rows[i]} unit={unit}/> }
  </RemovableRows>
}

view RowFields(edit row: PartDraft, unit: Unit) {
  <div class="fields">
    <label>"English name" <input dir="auto" value={edit @row.english}/></label>
    <label>"Hebrew name" <input dir="rtl" lang="he" value={edit @row.hebrew}/></label>
    <label>
      {unit.heading} <input dir="auto" placeholder="6-11 or ו-יא" value={edit @row.chapters}/>
    </label>
    // A number is refused outside a tractate, so it stays in sight until it's cleared.
    if unit == :daf or not @row.number.is_empty() {
      <label>"Chapter number" <input dir="auto" value={edit @row.number}/></label>
    }
  </div>
  <OtherNamesField label="Other spellings" spellings={edit @row.other_names}/>
}
