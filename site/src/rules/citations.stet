// Naming passages, in English with digits or in Hebrew with letters.
import ./catalog { Catalog }
import ./lists
import ./numerals { Script }
import ./spans { Span }
import ./works { Passage, Source, WorkId }

// All of one source's ranges in some list of passages.
pub data Group { key source: Source, runs: List<Span> }

// Puts books in the catalog's order, each before its commentaries, and chapters in order of value.
pub fn grouped(passages: [Passage]) -> List<Group> {
  sources = lists.without_repeats(passages.map(passage => passage.source))
  sources.sorted_by(order_of).map(source => {
    runs = spans.merged(passages.filter(it => it.source == source).map(it => it.chapters))
    Group { source, runs }
  })
}

// Works that have the very same ranges of one book, as those on the same pages do.
pub data Bundle { book: WorkId, runs: List<Span>, works: List<WorkId> }

pub fn bundled(passages: [Passage]) -> List<Bundle> {
  var bundles = List<Bundle>()
  for group in take grouped(passages) {
    Source { work, book } = group.source
    if bundles.find_where(it => it.book == book and it.runs == group.runs) is some(at) {
      bundles[at].works.push(work)
    } else {
      bundles.push(Bundle { book, runs: group.runs, works: [work] })
    }
  }

  bundles
}

pub fn order_of(source: Source) -> (Int, Bool, Int) {
  (Int(source.book), source.is_commentary(), Int(source.work))
}

pub fn name(library: Catalog, source: Source, script: Script) -> Text {
  book = library.works[source.book].title(script)
  if not source.is_commentary() { return book }
  on = if script == :hebrew { "על" } else { "on" }
  "{library.works[source.work].title(script)} {on} {book}"
}
