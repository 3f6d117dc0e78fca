// Understanding a request such as "Rashi on Genesis 12-15", in either language.
import text_search
import unicode
import ./catalog { Catalog }
import ./citations
import ./lists
import ./numerals
import ./spans { Span }
import ./works { Passage, Source, Unit, Work }

type Words = List<Text>

// One way to divide a request into a title and a range.
data Split { title: Words, chapters: Span? }

// It's misnumbered if the request calls its numbers something that the book doesn't go by.
data Match { source: Source, chapters: Span?, is_exact: Bool, is_misnumbered: Bool }

// The passages that a request may mean, with the likeliest first. Every word has to be accounted
// for, so a request for an unknown commentary never turns into one for its base text.
pub fn passages(library: Catalog, typed: Str) -> List<Passage> {
  found = matches(library, typed).filter_map(it => {
    if it.is_misnumbered { return none }
    whole = try library.works[it.source.book].chapters()
    chapters = it.chapters else whole
    if whole.includes(chapters) { Passage { source: it.source, chapters } } else { none }
  })

  lists.without_repeats(found)
}

// Says why there are no passages.
pub fn complaint(library: Catalog, typed: Str) -> Text {
  found = matches(library, typed)
  if found.first_where(it => not it.is_misnumbered) is some(out_of_range) {
    return library.works[out_of_range.source.book].limits()
  }

  if found.first() is some(misnumbered) {
    return library.works[misnumbered.source.book].numbering()
  }

  "Nothing in the catalog matches that. Give a title, and then a range from low to high."
}

fn matches(library: Catalog, typed: Str) -> List<Match> {
  words = words_of(typed)
  (ways, plain_words) = (splits(words), as_title(words))
  has_numbers = plain_words.any(is_number)
  titles = Map.of(library.works.values(), work => (work.id, titles_of(work)))
  var found = List<Match>()
  for source in library.sources() {
    (of_work, of_book) = (titles[source.work], titles[source.book])
    (of_either, unit) = (of_work + of_book, library.works[source.book].unit())
    is_misnumbered =
      has_numbers and units_called(plain_words, of_either).any(it => not it.stands_for(unit))

    // A whole title may end in a numeral, as the books of Samuel do. Otherwise that's a chapter.
    if ways.last_where(way => is_named(way.title, source, of_work, of_book)) is some(way) {
      found.push(Match { source, chapters: way.chapters, is_exact: true, is_misnumbered })
      continue
    }

    for way in ways {
      if is_abbreviated(way.title, of_either) {
        found.push(Match { source, chapters: way.chapters, is_exact: false, is_misnumbered })
      }
    }
  }

  found.sorted_by(it => (not it.is_exact, it.source.is_commentary(), citations.order_of(it.source)))
}

fn is_named(words: Words, source: Source, of_work: [Words], of_book: [Words]) -> Bool {
  if not source.is_commentary() { return of_book.has(words) }
  of_work.any(work => of_book.any(book => is_pair(words, work, book) or is_pair(words, book, work)))
}

fn is_pair(words: [Text], first: [Text], second: [Text]) -> Bool {
  words.size == first.size + second.size
    and words[..first.size] == first
    and words[first.size..] == second
}

fn is_abbreviated(words: Words, titles: [Words]) -> Bool {
  words.all(word => begins_a_word(word, titles) or unit_named(word) is not none)
    and words.any(word => begins_a_word(word, titles))
}

fn begins_a_word(typed: Str, titles: [Words]) -> Bool {
  titles.any(title => title.any(word => word.starts_with(typed)))
}

// These are spelled as `words_of` leaves them, with no final letters.
table unit_named(word: Str) -> Unit? {
  "chapter" or "chapters" or "פרק" or "פרקימ" => :chapter
  "daf" or "dapim" or "דפ" or "דפימ"          => :daf
  "siman" or "simanim" or "סימנ" or "סימנימ"  => :siman
  else                                        => none
}

// What a request for a work with these titles calls its numbers.
fn units_called(words: Words, titles: [Words]) -> List<Unit> {
  var units = List<Unit>()
  for at, word in words {
    unit = unit_named(word) else continue
    if not belongs_to_a_title(words, at, titles) { units.push(unit) }
  }

  units
}

// Just before a number, or at the very end, a word is a title's only if that title is given in
// full.
fn belongs_to_a_title(words: Words, at: Int, titles: [Words]) -> Bool {
  is_before_a_word = words.get(at + 1) is some(next) and not is_number(next)
  (is_before_a_word and begins_a_word(words[at], titles))
    or titles.any(
      title => start_of(title, words) is some(start) and start <= at < start + title.size
    )
}

fn start_of(title: Words, words: Words) -> Int? {
  for at in 0..=words.size - title.size {
    if words[at..at + title.size] == title { return at }
  }

  none
}

fn is_number(word: Str) -> Bool { read_place(word) is not none }

// The shortest title comes first.
fn splits(words: Words) -> List<Split> {
  var found = List<Split>()
  for size in 1..=words.size {
    range = words[size..].filter(word => unit_named(word) is none)
    chapters = read_chapters(range.join(" "))
    if chapters is not none or range.is_empty() {
      found.push(Split { title: as_title(words[..size]), chapters })
    }
  }

  found.filter(split => not split.title.is_empty())
}

fn titles_of(work: Work) -> List<Words> {
  work.titles().map(title => as_title(words_of(title))).filter(words => not words.is_empty())
}

const fillers = "on al the of commentary על פירוש"

fn words_of(text: Str) -> Words {
  plain = numerals.bare_letters(text_search.fold(spans.with_plain_dashes(text))).replace(",", " ")
  skipped = numerals.bare_letters(fillers)
  unicode.words(plain).filter(word => not skipped.words().list().has(word)).map(word => Text(word))
}

fn as_title(words: [Text]) -> Words {
  spaced = words.join(" ").replace("-", " ").replace(".", " ")
  unicode.words(spaced).map(word => Text(word))
}

// Holdings go by whole chapters, so "12:3-9" is chapter 12, and "2b-5a" is dapim 2 to 5.
fn read_chapters(text: Str) -> Span? {
  dashed = text.replace(" to ", "-").replace(".", ":")
  (start, end) = dashed.cut('-')
  (first, has_verse) = try read_place(start)
  (last, ends_at_verse) = try read_place(end else start)
  if has_verse and not ends_at_verse { return Span.single(first) }
  if first <= last { Span { first, last } } else { none }
}

// Gives the chapter, and whether a verse follows it.
fn read_place(text: Str) -> (numerals.Number, Bool)? {
  (chapter, after_colon) = text.trim().cut(':')
  verse = after_colon else ""
  if not verse.is_empty() and numerals.read(verse) is none { return none }
  daf = chapter.strip_suffix("a") else chapter.strip_suffix("b") else chapter
  (try numerals.read(daf), not verse.is_empty())
}
