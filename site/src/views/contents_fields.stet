// The rows in which the contents of a volume or an edition are entered.
import ../drafts/row_draft { RowDraft }
import ../rules/works { Work, WorkId }
import ../state
import ./removable_rows { RemovableRows }
import ./work_picker { WorkPicker }

// A volume's rows have pages, and it has at least one. An edition's don't, and it needn't.
pub view ContentsFields(edit rows: List<RowDraft>, has_pages: Bool) {
  <RemovableRows
    rows={edit @rows}
    noun="Section"
    id_of={row => row.id}
    blank={id => RowDraft { id }}
    fewest={if has_pages { 1 } else { 0 }}
  >
    view fields(i) { <RowFields row={edit @rows[i]} has_pages={has_pages}/> }
  </RemovableRows>
}

view RowFields(edit row: RowDraft, has_pages: Bool) {
  live book = if @row.book is some(id) { state.library.works.get(id) } else { none }
  live printable = if @row.book is some(id) { printable_with(id) } else { [] }

  <div class="fields">
    <label>
      "Book"
      <select
        value={number_of(@row.book)}
        on.change={@row.choose_book(work_of(value), state.library)}
      >
        <option value="">"Choose…"</option>
        <WorkOptions works={state.library.books()}/>
      </select>
    </label>
    <label>
      {(@book?.unit() else :chapter).heading}
      <input dir="auto" placeholder="1-25 or א-כה" value={edit @row.chapters}/>
    </label>
    if has_pages {
      <label>"Pages" <input dir="auto" placeholder="1-320" value={edit @row.pages}/></label>
    }
  </div>
  if @book is not none {
    <div class="fields printed">
      <label>
        "Main text"
        <select value={number_of(@row.main)} on.change={@row.choose_main(work_of(value))}>
          <WorkOptions works={@printable}/>
          <option value="">"An unrelated work"</option>
        </select>
      </label>
      <WorkPicker
        key={number_of(@row.book) else 0}
        label="In the margins"
        offered={@printable.filter(work => work.id != @row.main)}
        chosen={edit @row.margins}
        typed={edit @row.unpicked}
      />
    </div>
  }
}

view WorkOptions(works: [Work]) {
  for work in works {
    <option value={Int(work.id)}>{work.title(state.script)}</option>
  }
}

fn printable_with(book: WorkId) -> List<Work> {
  state.library.sources_on(book).map(source => state.library.works[source.work])
}

fn number_of(work: WorkId?) -> Int? { work.map(id => Int(id)) }

fn work_of(number: Int?) -> WorkId? { number.map(id => WorkId(id)) }
