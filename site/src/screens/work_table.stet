// The list of works.
import fields
import icons { Icon }
import extra/data_table { DataTable }
import ../layout { Layout }
import ../rules/coverage
import ../rules/works { Passage, Work }
import ../state
import ../views/title_search { title_search }

data Row {
  id: Int,
  english: Text,
  hebrew: Text,
  other_titles: Text,
  // Every title, for the search to find.
  titles: Text,
  found: Text = "",
  kind: Text,
  held: Int,
  total: Int,
}

Row is fields.Fields

fn row_for(work: Work, everything: [Passage]) -> Row {
  passages = everything.filter(passage => passage.source.work == work.id)
  Row {
    id: Int(work.id),
    english: work.title(:english),
    hebrew: work.hebrew,
    other_titles: work.other_titles.join(" · "),
    titles: work.titles().join(" "),
    kind: if work.is_book() { "Book" } else { "Commentary" },
    held: passages.sum(it => coverage.chapters_held(coverage.of_library(it, state.volumes))),
    total: passages.sum(it => it.chapters.count()),
  }
}

view WorkTable() at "/works" in Layout {
  live everything = state.library.whole_passages()
  live listed = state.library.works.values().map(work => row_for(work, @everything))
  live search = title_search(@listed, row => row.titles, (row, found) => Row { ..row, found })
  live columns = [
    data_table.column("english", "Title", also_shows: ["found"]),
    data_table.column("hebrew", "Hebrew title"),
    data_table.column("other_titles", "Also known as", sortable: false, cell_class: "wrap"),
    data_table.column("kind", "Kind", filter: true),
    data_table.column("held", "Chapters held", searchable: false),
  ]

  live table = data_table.table(
    @search.rows,
    row => "{row.id}",
    @columns,
    query: @search.query,
    on.query: @search.ask(value),
  )

  <title>"Works · Otzar"</title>
  <header>
    <hgroup>
      <h1>"Works"</h1><p>"Books and commentaries, under every name that a reader may use."</p>
    </hgroup>
    <a class="button primary" href="/works/new"><Icon name={icons.plus}/>"Add a work"</a>
  </header>
  <DataTable table={@table} label="Works" empty="There are no works yet. Begin with a book.">
    view cell(row, field) {
      match field {
        "english" => <a class="row-link" href="/works/{row.id}"><bdi>{row.english}</bdi></a>
        "held" => <span class.danger={row.held < row.total}>"{row.held} of {row.total}"</span>
        else => <bdi>{@table.cell_text(row, field)}</bdi>
      }
    }
  </DataTable>
}
