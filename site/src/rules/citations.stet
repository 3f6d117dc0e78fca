// Naming passages, in English with digits or in Hebrew with letters.
import ./catalog { Catalog }
import ./lists
import ./numerals { Script }
import ./spans { Span }
import ./works { Passage, Source, WorkId }

// All of one source's ranges in some list of passages.
pub data Group { key source: Source, runs: List<Span> }

// Puts books in the catalog's order, each before its commentaries, and chapters in order of value.
// Each group is one line that the librarian reads.
pub fn grouped(passages: [Passage]) -> List<Group> {
  claim every source: Source {
    every chapter: Int {
      result.any(group => group.source == source and group.runs.any(run => run.has(chapter)))
        == passages.any(passage => passage.has(source, chapter))
    }
  }

  claim result.all_distinct(group => group.source)
  claim every group in result { not group.runs.is_empty() and are_rising(group.runs) }

  sources = lists.without_repeats(passages.map(passage => passage.source))
  sources.sorted_by(order_of).map(source => Group { source, runs: runs_of(source, passages) })
}

spec fn are_rising(runs: [Span]) -> Bool {
  every i in 1..runs.size { runs[i - 1].last < runs[i].first }
}

fn runs_of(source: Source, passages: [Passage]) -> List<Span> {
  claim every chapter: Int {
    result.any(run => run.has(chapter)) == passages.any(passage => passage.has(source, chapter))
  }

  claim are_rising(result)
  claim every passage in passages { passage.source != source or not result.is_empty() }

  spans.merged(passages.filter(it => it.source == source).map(it => it.chapters))
}

// Works that have the very same ranges of one book, as those on the same pages do.
pub data Bundle { book: WorkId, runs: List<Span>, works: List<WorkId> }

spec fn Bundle.has(self, source: Source, chapter: Int) -> Bool {
  @book == source.book and @works.has(source.work) and @runs.any(run => run.has(chapter))
}

pub fn bundled(passages: [Passage]) -> List<Bundle> {
  claim every source: Source {
    every chapter: Int {
      result.any(it => it.has(source, chapter)) == passages.any(it => it.has(source, chapter))
    }
  }

  claim every bundle in result { are_rising(bundle.runs) }
  claim result.is_empty() == passages.is_empty()

  groups = grouped(passages)
  prove every it in passages { it.has(it.source, it.chapters.first) }
  var bundles = List<Bundle>()
  for done, group in groups {
    invariant every bundle in bundles {
      are_rising(bundle.runs)
        and (every work in bundle.works {
          groups.any(
            it => it.source == Source { work, book: bundle.book } and it.runs == bundle.runs
          )
        })
    }

    invariant every earlier in groups[..done] {
      any bundle in bundles {
        bundle.book == earlier.source.book
          and bundle.works.has(earlier.source.work)
          and bundle.runs == earlier.runs
      }
    }

    Source { work, book } = group.source
    if bundles.find_where(it => it.book == book and it.runs == group.runs) is some(at) {
      bundles[at].works.push(work)
    } else {
      bundles.push(Bundle { book, runs: group.runs, works: [work] })
    }
  }

  bundles
}

pub fn order_of(source: Source) -> (Int, Bool, Int) {
  (Int(source.book), source.is_commentary(), Int(source.work))
}

pub fn name(library: Catalog, source: Source, script: Script) -> Text {
  // A commentary never goes by its book's name alone.
  claim result.ends_with(library.works[source.book].title(script))
  claim result.starts_with(library.works[source.work].title(script))

  book = library.works[source.book].title(script)
  if not source.is_commentary() { return book }
  on = if script == :hebrew { "על" } else { "on" }
  "{library.works[source.work].title(script)} {on} {book}"
}
