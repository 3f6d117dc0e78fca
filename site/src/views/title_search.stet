// Letting a data table find a title whatever its quotation marks. The table matches them only as
// they're typed, so each row is given those words of the search that are in its titles.
import extra/data_table { Query }
import ../rules/spelling { for_search }

// `with_found` puts those words in a field of the row that the table searches.
pub helper title_search<Row: Copy + Owned>(
  listed: [Row],
  titles_of: fn(Row) -> Text,
  with_found: fn(Row, Text) -> Row,
) {
  pub var query = Query {}
  live words = @query.search_words()
  live titles = listed.map(row => for_search(titles_of(row)))

  pub live rows =
    List.filled_by(listed.size, i => with_found(listed[i], found_in(@titles[i], @words)))

  pub fn ask(next: Query) { @query = next }
}

fn found_in(titles: Str, words: [Text]) -> Text {
  words.filter(word => titles.contains(for_search(word))).join(" ")
}
