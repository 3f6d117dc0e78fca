// Understanding a request such as "Rashi on Genesis 12-15", in either language.
import text_search
import unicode
import ./catalog { Catalog }
import ./citations
import ./lists
import ./numerals
import ./spans { Span }
import ./works { Passage, Source, Work }

type Words = List<Text>

// One way to divide a request into a title and a range.
data Split { title: Words, chapters: Span? }

data Match { source: Source, chapters: Span?, is_exact: Bool }

// The passages that a request may mean, with the likeliest first. Every word has to be accounted
// for, so a request for an unknown commentary never turns into one for its base text.
pub fn passages(library: Catalog, typed: Str) -> List<Passage> {
  found = matches(library, typed).filter_map(it => {
    whole = try library.works[it.source.book].chapters()
    chapters = it.chapters else whole
    if whole.includes(chapters) { Passage { source: it.source, chapters } } else { none }
  })

  lists.without_repeats(found)
}

// Says why there are no passages.
pub fn complaint(library: Catalog, typed: Str) -> Text {
  if matches(library, typed).first() is some(found) {
    return library.works[found.source.book].limits()
  }

  "Nothing in the catalog matches that. Give a title, and then a range from low to high."
}

fn matches(library: Catalog, typed: Str) -> List<Match> {
  ways = splits(words_of(typed))
  titles = Map.of(library.works.values(), work => (work.id, titles_of(work)))
  var found = List<Match>()
  for source in library.sources() {
    (of_work, of_book) = (titles[source.work], titles[source.book])

    // A whole title may end in a numeral, as the books of Samuel do. Otherwise that's a chapter.
    if ways.last_where(way => is_named(way.title, source, of_work, of_book)) is some(way) {
      found.push(Match { source, chapters: way.chapters, is_exact: true })
      continue
    }

    for way in ways {
      if way.title.all(word => begins_a_word(word, of_work) or begins_a_word(word, of_book)) {
        found.push(Match { source, chapters: way.chapters, is_exact: false })
      }
    }
  }

  found.sorted_by(it => (not it.is_exact, it.source.is_commentary(), citations.order_of(it.source)))
}

fn is_named(words: Words, source: Source, of_work: [Words], of_book: [Words]) -> Bool {
  if not source.is_commentary() { return of_book.has(words) }
  of_work.any(work => of_book.any(book => is_pair(words, work, book) or is_pair(words, book, work)))
}

fn is_pair(words: [Text], first: [Text], second: [Text]) -> Bool {
  words.size == first.size + second.size
    and words[..first.size] == first
    and words[first.size..] == second
}

fn begins_a_word(typed: Str, titles: [Words]) -> Bool {
  titles.any(title => title.any(word => word.starts_with(typed)))
}

// The shortest title comes first.
fn splits(words: Words) -> List<Split> {
  var found = List<Split>()
  for size in 1..=words.size {
    chapters = read_chapters(words[size..].join(" "))
    if chapters is not none or size == words.size {
      found.push(Split { title: as_title(words[..size]), chapters })
    }
  }

  found.filter(split => not split.title.is_empty())
}

fn titles_of(work: Work) -> List<Words> {
  work.titles().map(title => as_title(words_of(title))).filter(words => not words.is_empty())
}

const fillers = "on al the of commentary chapter chapters daf siman על פירוש פרק פרקים דף סימן"

fn words_of(text: Str) -> Words {
  plain = numerals.bare_letters(text_search.fold(spans.with_plain_dashes(text))).replace(",", " ")
  skipped = numerals.bare_letters(fillers)
  unicode.words(plain).filter(word => not skipped.words().list().has(word)).map(word => Text(word))
}

fn as_title(words: [Text]) -> Words {
  spaced = words.join(" ").replace("-", " ").replace(".", " ")
  unicode.words(spaced).map(word => Text(word))
}

// Holdings go by whole chapters, so "12:3-9" is chapter 12, and "2b-5a" is dapim 2 to 5.
fn read_chapters(text: Str) -> Span? {
  dashed = text.replace(" to ", "-").replace(".", ":")
  (start, end) = dashed.cut('-')
  (first, has_verse) = try read_place(start)
  (last, ends_at_verse) = try read_place(end else start)
  if has_verse and not ends_at_verse { return Span.single(first) }
  if first <= last { Span { first, last } } else { none }
}

// Gives the chapter, and whether a verse follows it.
fn read_place(text: Str) -> (numerals.Number, Bool)? {
  (chapter, after_colon) = text.trim().cut(':')
  verse = after_colon else ""
  if not verse.is_empty() and numerals.read(verse) is none { return none }
  daf = chapter.strip_suffix("a") else chapter.strip_suffix("b") else chapter
  (try numerals.read(daf), not verse.is_empty())
}
