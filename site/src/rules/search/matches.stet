// Everything that a request may mean, with the likeliest first.
import ../citations
import ../works { Source, WorkId }
import ./by_names
import ./by_titles
import ./commas { with_verse_colons }
import ./lexicon { Index, Lexicon }
import ./mentions { Glossary }
import ./ranges { Reading }
import ./wording { words_of }

pub const most_offers = 8

// It's exact if the request gives whole titles, and the whole name of any part.
pub data Match { source: Source, reading: Reading, is_exact: Bool, by: Basis = :titles }

// What a match rests on, in the order that they're offered. A part's name may come after titles
// that name the source by themselves, or after less.
pub type Basis = titles | name_after_titles | name | short_name

pub fn ranked(index: Index, parts: Map<WorkId, Glossary>, request: Str) -> List<Match> {
  typed = wording.without_final_stops(request)
  lexicon = Lexicon(index, typed)
  words = words_of(with_verse_colons(typed, lexicon))
  var found = by_titles.find(words, lexicon, parts) + by_names.find(words, lexicon, parts)

  // In "אורח חיים מב, ג", the word before the comma is both the Mishnah Berurah and siman 42.
  as_numerals = words_of(with_verse_colons(typed, lexicon, prefers_numerals: true))
  if as_numerals != words {
    found.extend(exact(by_titles.find(as_numerals, lexicon, parts)))
  }

  found.sorted_by(
    it => (not it.is_exact, Int(it.by), it.source.is_commentary(), citations.order_of(it.source))
  )
}

// Those that name a passage by whole titles and names.
pub fn exact(found: [Match]) -> List<Match> {
  found.filter(it => it.is_exact and not it.reading.is_refusal())
}
