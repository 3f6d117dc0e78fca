// The shelf list.
import fields
import icons { Icon }
import extra/data_table
import extra/data_table/selection
import ../layout { Layout }
import ../rules/losses
import ../rules/volumes { Volume, VolumeId }
import ../state
import ../views/names { ContentsName, PlaceInSet, ShelfMark }
import ../views/title_search { title_search }
import ./spares_withdrawal { WithdrawSparesButton }

data Row {
  id: Int,
  shelf_mark: Text,
  place: Text,
  // The table sorts by what's in a field, so this has the first chapter's value, padded with zeros.
  order: Text,
  // Every title of everything in the volume, for the search to find.
  titles: Text,
  found: Text = "",
  status: Text,
  only_copies: Int,
}

Row is fields.Fields

fn row_for(volume: Volume) -> Row {
  edition = state.library.editions[volume.edition]
  works = volume.sources().flat_map(source => [source.work, source.book])
  of_works = works.flat_map(id => state.library.works[id].titles())
  titles = "{edition.title} {edition.hebrew_title} {of_works.join(" ")}"
  Row {
    id: Int(volume.id),
    shelf_mark: volume.shelf_mark,
    place: "{edition.title} {volume.numbers.first.zero_pad(4)}",
    order: order_of(volume),
    titles,
    status: if volume.is_withdrawn { "Withdrawn" } else { volume.condition.label },
    only_copies: losses.only_copies(volume, state.volumes).chapter_count(),
  }
}

fn order_of(volume: Volume) -> Text {
  sections = volume.sections_by_chapter()
  opening = sections.first() else return ""
  "{Int(opening.contents.book).zero_pad(9)} {opening.contents.chapters.first.zero_pad(4)}"
}

view VolumeTable() at "/volumes" in Layout {
  live listed = state.volumes.map(volume => row_for(volume))
  live search = title_search(@listed, row => row.titles, (row, found) => Row { ..row, found })
  live columns = [
    data_table.column("shelf_mark", "Shelf mark", also_shows: ["titles", "found"]),
    data_table.column("place", "Edition", searchable: false),
    data_table.column("order", "Contents", cell_class: "wrap", searchable: false),
    data_table.column("status", "Condition", filter: true),
    data_table.column("only_copies", "Chapters only here", searchable: false),
  ]

  live table = data_table.table(
    @search.rows,
    row => "{row.id}",
    @columns,
    query: @search.query,
    default_sort: "shelf_mark",
    on.query: @search.ask(value),
  )

  // The table's own selection would be cleared by any search, even of the rows that it leaves.
  var choice = selection.empty<VolumeId>()
  live chosen = Set.of(@table.matching_rows().filter_map(row => @choice.picked.get("{row.id}")))
  live chosen_on_page = @table.page.count(row => @choice.picked.has(row.id))

  fn choose(some_rows: [Row], is_chosen: Bool) {
    @choice.set(some_rows.map(row => ("{row.id}", VolumeId(row.id))), is_chosen)
  }

  <title>"Volumes · Otzar"</title>
  <header>
    <hgroup>
      <h1>"Volumes"</h1><p>"Each book on the shelves, and how much depends on it."</p>
    </hgroup>
    <a class="button primary" href="/volumes/new"><Icon name={icons.plus}/>"Add a volume"</a>
  </header>
  <div class="stack">
    <data_table.Toolbar table={@table}/>
    <div class="choice row">
      <label>
        <input
          type="checkbox"
          checked={0 < @chosen_on_page == @table.page.size}
          indeterminate={0 < @chosen_on_page < @table.page.size}
          disabled={@table.page.is_empty()}
          on.change={choose(@table.page.map(row => row.record), checked)}
        />
        "Choose this page"
      </label>
      <span class="muted" role="status">"{@chosen.size.with_commas()} chosen"</span>
      <WithdrawSparesButton chosen={@chosen} on.withdraw={@choice = selection.empty()}/>
    </div>
    <data_table.Table table={@table} label="Volumes" empty="There are no volumes yet.">
      view cell(row, field) {
        if field == "shelf_mark" {
          <label class="choose">
            <input
              type="checkbox"
              aria-label="Choose {row.shelf_mark}"
              checked={@chosen.has(VolumeId(row.id))}
              on.change={choose([row], checked)}
            />
          </label>
        }

        <Cell row={row} field={field}/>
      }
    </data_table.Table>
    <data_table.Footer table={@table}/>
  </div>
}

view Cell(row: Row, field: Str) {
  volume = state.library.volumes.get(VolumeId(row.id)) else return

  match field {
    "shelf_mark" => <ShelfMark volume={volume}/>
    "place" => <span><PlaceInSet volume={volume}/></span>
    "order" => <span class="contents">
      for i, section in volume.sections_by_chapter() key i {
        if i > 0 { " · " }
        <ContentsName contents={section.contents}/>
      }
    </span>
    "status" => <span class="row"><names.Badges volume={volume}/></span>
    else => if row.only_copies == 0 {
      <span class="muted">"None"</span>
    } else {
      {row.only_copies.with_commas()}
    }
  }
}
