// Understanding a request such as "Rashi on Genesis 12-15", in either language. The modules in
// search/ each do a step of that, and search/matches.stet puts them together.
import ./catalog { Catalog }
import ./requests { Request }
import ./search/lexicon { Index }
import ./search/matches { Match }
import ./search/mentions { Glossary }
import ./search/refusals
import ./works { Passage, Work, WorkId }

// What requests are looked up in. It's made once for a catalog, and not for each key that's typed.
pub type Finder { index: Index, parts: Map<WorkId, Glossary> }

pub fn Finder.new(library: Catalog) -> Finder {
  works = library.works.values()
  divided = works.filter(work => not work.parts.is_empty())
  Finder {
    index: Index.of(works.map(work => work.without_parts())),
    parts: Map.of(divided, book => (book.id, Glossary(book.parts))),
  }
}

// The passages that a request may mean, with the likeliest first. Every word has to be accounted
// for, so a request for an unknown commentary never turns into one for its base text. Any of them
// may be a guess, so they're for the reader to choose from.
pub fn Finder.offers(self, typed: Str) -> List<Request> {
  requests_in(matches.ranked(@index, @parts, typed))
}

// The passage to open without asking, if whole titles and names give just one. Words that name a
// passage without any part keep that meaning.
pub fn Finder.opens(self, typed: Str) -> Request? {
  without_parts = matches.exact(matches.ranked(@index, Map(), typed))
  if not without_parts.is_empty() { return only(without_parts) }
  only(matches.exact(matches.ranked(@index, @parts, typed)))
}

// Says why the whole titles in a request give no passage, or else why there isn't even a guess.
pub fn Finder.complaint(self, typed: Str) -> Text? {
  refusals.explain(matches.ranked(@index, @parts, typed))
}

fn only(named: [Match]) -> Request? {
  claim if named.is_empty() { result is none }

  if named.any(it => it.reading is :range(range) and range.is_doubtful) { return none }
  if requests_in(named) is [request] { request } else { none }
}

// Each passage is given once.
fn requests_in(found: [Match]) -> List<Request> {
  var seen = Set<Passage>(), asked = List<Request>()
  for it in found {
    :range(range) = it.reading else continue
    passage = Passage { source: it.source, chapters: range.chapters }
    if seen.add(passage) { asked.push(Request { passage, parts: range.parts }) }
  }

  asked
}

// A request that opens a passage in a catalog with no parts opens the same one, whatever parts are
// added.
pub proof fn parts_change_no_answer(bare: Catalog, divided: Catalog, typed: Str) {
  require bare.works.values() == divided.works.values().map(work => Work { ..work, parts: [] })

  claim if Finder(bare) returns before
      and Finder(divided) returns after
      and before.opens(typed) is some(request) {
    after.opens(typed) == request
  }

  // Both finders have the same index, and the first has no glossary.
  proof maps_go_by_entries()
  prove identical(
    bare.works.values().map(it => it.without_parts()),
    divided.works.values().map(it => it.without_parts()),
  )
  prove identical(Finder(bare).parts, Map<WorkId, Glossary>())
}
