// Understanding a request such as "Rashi on Genesis 12-15", in either language.
import ./catalog { Catalog }
import ./citations
import ./search/lexicon { Index, Lexicon }
import ./search/mentions { Glossary, Mention, Phrase }
import ./numerals
import ./search/ranges { Reading, Split, is_number, splits }
import ./requests { Request }
import ./search/wording {
  Words, all_words_of, as_title, begins_a_word, commentary_words_in, marks_a_commentary, unit_named,
  without_fillers, words_of,
}
import ./works { Passage, Source, Unit, Work, WorkId }

pub const most_offers = 8

// It's exact if the request gives whole titles, and the whole name of any part.
data Match { source: Source, reading: Reading, is_exact: Bool, by: Basis = :titles }

// What a match rests on, in the order that they're offered. A part's name may come after titles
// that name the source by themselves, or after less.
type Basis = titles | name_after_titles | name | short_name

// What requests are looked up in. It's made once for a catalog, and not for each key that's typed.
pub type Finder { index: Index, parts: Map<WorkId, Glossary> }

pub fn Finder.new(library: Catalog) -> Finder {
  works = library.works.values()
  divided = works.filter(work => not work.parts.is_empty())
  Finder {
    index: Index.of(works.map(work => work.without_parts())),
    parts: Map.of(divided, book => (book.id, Glossary(book.parts))),
  }
}

// The passages that a request may mean, with the likeliest first. Every word has to be accounted
// for, so a request for an unknown commentary never turns into one for its base text. Any of them
// may be a guess, so they're for the reader to choose from.
pub fn Finder.offers(self, typed: Str) -> List<Request> {
  requests_in(matches(@index, @parts, typed))
}

// The passage to open without asking, if whole titles and names give just one. Words that name a
// passage without any part keep that meaning.
pub fn Finder.opens(self, typed: Str) -> Request? {
  without_parts = naming(matches(@index, Map(), typed))
  only(
    if without_parts.is_empty() { naming(matches(@index, @parts, typed)) } else { without_parts }
  )
}

fn only(named: [Match]) -> Request? {
  claim if named.is_empty() { result is none }

  if named.any(it => it.reading is :range(range) and range.is_doubtful) { return none }
  if requests_in(named) is [request] { request } else { none }
}

// A request that opens a passage in a catalog with no parts opens the same one, whatever parts are
// added.
pub proof fn parts_change_no_answer(bare: Catalog, divided: Catalog, typed: Str) {
  require bare.works.values() == divided.works.values().map(work => Work { ..work, parts: [] })

  claim if Finder(bare) returns before
      and Finder(divided) returns after
      and before.opens(typed) is some(request) {
    after.opens(typed) == request
  }

  // Both finders have the same index, and the first has no glossary.
  proof maps_go_by_entries()
  prove identical(
    bare.works.values().map(it => it.without_parts()),
    divided.works.values().map(it => it.without_parts()),
  )
  prove identical(Finder(bare).parts, Map<WorkId, Glossary>())
}

// Says why the whole titles in a request give no passage, or else why there isn't even a guess.
pub fn Finder.complaint(self, typed: Str) -> Text? {
  found = matches(@index, @parts, typed)
  refused = found.filter(it => it.reading.is_refusal())

  // "Bereshit 51" is about the book, and "בראשית נח, כ" is about the part, though נח is also 58.
  is_titled = naming(found).any(it => it.by == :titles)
  exact = refused.filter(it => it.is_exact and (it.by == :titles or not is_titled))
  for by in [Basis.name_after_titles, :titles, :name] {
    if why_refused(exact.filter(it => it.by == by)) is some(reason) { return reason }
  }

  if refused.size < found.size { return none }

  why_refused(refused)
    else "Nothing in the catalog matches that. Give a title, and then a range from low to high. Put a colon before a verse."
}

fn naming(found: [Match]) -> List<Match> {
  found.filter(it => it.is_exact and not it.reading.is_refusal())
}

// Each passage is given once.
fn requests_in(found: [Match]) -> List<Request> {
  var seen = Set<Passage>(), asked = List<Request>()
  for it in found {
    :range(range) = it.reading else continue
    passage = Passage { source: it.source, chapters: range.chapters }
    if seen.add(passage) { asked.push(Request { passage, parts: range.parts }) }
  }

  asked
}

fn why_refused(refused: [Match]) -> Text? {
  first = refused.first_where(it => it.reading is :outside(_)) else try refused.first()
  first.reading.reason()
}

fn matches(index: Index, parts: Map<WorkId, Glossary>, request: Str) -> List<Match> {
  typed = wording.without_final_stops(request)
  lexicon = Lexicon(index, typed)
  words = words_of(with_verse_colons(typed, lexicon))
  var found = by_titles(words, lexicon, parts) + by_names(words, lexicon, parts)

  // In "אורח חיים מב, ג", the word before the comma is both the Mishnah Berurah and siman 42.
  as_numerals = words_of(with_verse_colons(typed, lexicon, prefers_numerals: true))
  if as_numerals != words { found.extend(naming(by_titles(as_numerals, lexicon, parts))) }

  found.sorted_by(
    it => (not it.is_exact, Int(it.by), it.source.is_commentary(), citations.order_of(it.source))
  )
}

fn by_titles(words: Words, lexicon: Lexicon, parts: Map<WorkId, Glossary>) -> List<Match> {
  (ways, plain_words) = (splits(words), as_title(words))
  has_numbers = plain_words.any(is_number)
  var found = List<Match>()
  for source in lexicon.index.sources {
    if not lexicon.accounts_for_commentary_words(source) { continue }
    (of_either, book) = (lexicon.titles_for(source), lexicon.index.works[source.book])
    named = named_ways(ways, plain_words, source, lexicon)
    fitting = if not named.is_empty() {
      copy named
    } else {
      ways.filter(way => {
        is_abbreviated(way.title, of_either)
          and not takes_a_chapter(way.title, plain_words, book, of_either)
      })
    }

    for way in fitting {
      called = if has_numbers { units_called(plain_words, of_either) } else { [] }
      for reading in ranges.readings(way.numbers, called, book, parts.get(book.id)?.parts else []) {
        found.push(Match { source, reading, is_exact: not named.is_empty() })
      }
    }
  }

  found
}

// A whole title may end in a numeral, as the books of Samuel do, so the longest counts. But a word
// that's a title by itself is read as a number too.
fn named_ways(ways: [Split], words: Words, source: Source, lexicon: Lexicon) -> List<Split> {
  named = ways.filter(way => lexicon.names(way.title, source))
  longest = named.last()?.title.size else return []
  named.filter(way => way.title.size == longest or lexicon.is_a_title(words[way.title.size]))
}

// A part's name comes after the titles, if there are any.
fn by_names(request: Words, lexicon: Lexicon, parts: Map<WorkId, Glossary>) -> List<Match> {
  words = wording.with_dashes_apart(request)
  var sources = lexicon.index.sources.filter(source => parts.has(source.book))
  var found = List<Match>()
  for start, word in words {
    title = as_title(words[..start])
    sources.retain(source => lexicon.may_shorten(title, source))
    if sources.is_empty() { break }

    // In "Bereshit-Noach", the dash joins two parts, and doesn't follow the book's title.
    follows_a_part = start > 0 and words[start - 1] == "-" and found.any(it => it.is_exact)
    if word == "-" or follows_a_part { continue }
    phrase = Phrase(words[start..], lexicon.commentary_words)
    for id, glossary in parts {
      asked = sources.filter(it => it.book == id and lexicon.asks_for(title, it))
      if asked.is_empty() { continue }
      for mention in glossary.mentions(phrase, lexicon.index.works[id], most_offers) {
        found.extend(asked.filter_map(source => match_for(mention, source, title, lexicon)))
      }
    }
  }

  found
}

fn match_for(mention: Mention, source: Source, title: Words, lexicon: Lexicon) -> Match? {
  if not lexicon.accounts_for_commentary_words(source, in_name: mention.commentary_words) {
    return none
  }

  has_titles = lexicon.names(title, source)

  // The part's name stands in for its book's title.
  has_work = if source.is_commentary() {
    lexicon.is_title_of(title, source.work)
  } else {
    title.is_empty()
  }

  by: Basis = if not mention.is_whole {
    :short_name
  } else if has_titles {
    :name_after_titles
  } else {
    :name
  }

  Match {
    source,
    reading: mention.reading,
    is_exact: mention.is_whole and (has_titles or has_work),
    by,
  }
}

// A comma between two numerals in Hebrew letters is the colon before a verse, as in "בראשית יב, ג",
// unless the first of them ends a title. With `prefers_numerals`, it isn't a title by itself.
fn with_verse_colons(typed: Str, lexicon: Lexicon, prefers_numerals: Bool = false) -> Text {
  pieces = typed.split(',').list()
  var text = Text(pieces[0])
  for at in 1..pieces.size {
    before = as_title(all_words_of(pieces[at - 1])).last() else ""
    is_colon = is_hebrew_numeral(before)
      and is_hebrew_numeral(as_title(all_words_of(pieces[at])).first() else "")
      and ((prefers_numerals and lexicon.is_a_title(before))
        or not lexicon.ends_a_title(as_title(words_of(text))))

    text.add("{if is_colon { ":" } else { "," }} {pieces[at]}")
  }

  text
}

fn is_hebrew_numeral(word: Str) -> Bool {
  numerals.read(word) is not none and word.to_int() is none
}

fn is_abbreviated(words: Words, titles: [Words]) -> Bool {
  words.all(word => begins_a_word(word, titles) or unit_named(word) is not none)
    and words.any(word => begins_a_word(word, titles))
}

// Whether a title that's cut short has taken in a chapter. In "בראשית ב ג", the ב is one, though
// it could also begin the title. `words` is the whole request.
fn takes_a_chapter(title: Words, words: Words, book: Work, titles: [Words]) -> Bool {
  for at in 1..min(title.size, words.size - 1) {
    word = title[at]
    chapter = numerals.read(word) else continue
    is_titles_own = titles.any(it => it.has(word)) and not title[..at].has(word)
    if book.chapters()?.has(chapter) == true and is_number(words[at + 1]) and not is_titles_own {
      return true
    }
  }

  false
}

// What a request for a work with these titles calls its numbers.
fn units_called(words: Words, titles: [Words]) -> List<Unit> {
  var units = List<Unit>()
  for at, word in words {
    unit = unit_named(word) else continue
    if not belongs_to_a_title(words, at, titles) { units.push(unit) }
  }

  units
}

// Just before a number, or at the very end, a word is a title's only if that title is given in
// full.
fn belongs_to_a_title(words: Words, at: Int, titles: [Words]) -> Bool {
  is_before_a_word = words.get(at + 1) is some(next) and not is_number(next)
  (is_before_a_word and begins_a_word(words[at], titles))
    or titles.any(
      title => start_of(title, words) is some(start) and start <= at < start + title.size
    )
}

fn start_of(title: Words, words: Words) -> Int? {
  for at in 0..=words.size - title.size {
    if words[at..at + title.size] == title { return at }
  }

  none
}
