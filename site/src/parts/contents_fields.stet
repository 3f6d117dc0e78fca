// The rows in which the contents of a volume or an edition are entered.
import icons { Icon }
import ../drafts/row_draft { RowDraft }
import ../rules/works { Work, WorkId }
import ../state
import ./work_picker { WorkPicker }

// A volume's rows have pages, and it has at least one. An edition's don't, and it needn't.
pub view ContentsFields(edit rows: List<RowDraft>, has_pages: Bool) {
  for i, row in @rows {
    <fieldset class="card form-row">
      <legend>"Section {i + 1}"</legend>
      <RowFields row={edit @rows[i]} has_pages={has_pages}/>
      if @rows.size > 1 or not has_pages {
        <button
          type="button"
          class="ghost icon remove"
          aria-label="Remove section {i + 1}"
          on.click={@rows.retain(other => other.id != row.id)}
        >
          <Icon name={icons.x}/>
        </button>
      }
    </fieldset>
  }

  <div>
    <button type="button" on.click={row_draft.add_to(edit @rows)}>
      <Icon name={icons.plus}/>"Add a section"
    </button>
  </div>
}

view RowFields(edit row: RowDraft, has_pages: Bool) {
  live book = if @row.book is some(id) { state.library.works.get(id) } else { none }
  live printable = if @row.book is some(id) { printable_with(id) } else { [] }

  <div class="fields">
    <label>
      "Book"
      <select
        value={number_of(@row.book)}
        on.change={@row.choose_book(work_of(value), state.library)}
      >
        <option value="">"Choose…"</option>
        <WorkOptions works={state.library.books()}/>
      </select>
    </label>
    <label>
      {(@book?.unit() else :chapter).heading}
      <input dir="auto" placeholder="1-25 or א-כה" value={edit @row.chapters}/>
    </label>
    if has_pages {
      <label>"Pages" <input dir="auto" placeholder="1-320" value={edit @row.pages}/></label>
    }
  </div>
  if @book is not none {
    <div class="fields printed">
      <label>
        "Main text"
        <select value={number_of(@row.main)} on.change={@row.choose_main(work_of(value))}>
          <WorkOptions works={@printable}/>
          <option value="">"An unrelated work"</option>
        </select>
      </label>
      <WorkPicker
        key={number_of(@row.book) else 0}
        label="In the margins"
        offered={@printable.filter(work => work.id != @row.main)}
        chosen={edit @row.margins}
        typed={edit @row.unpicked}
      />
    </div>
  }
}

view WorkOptions(works: [Work]) {
  for work in works {
    <option value={Int(work.id)}>{work.title(state.script)}</option>
  }
}

fn printable_with(book: WorkId) -> List<Work> {
  state.library.sources_on(book).map(source => state.library.works[source.work])
}

fn number_of(work: WorkId?) -> Int? { work.map(id => Int(id)) }

fn work_of(number: Int?) -> WorkId? { number.map(id => WorkId(id)) }
