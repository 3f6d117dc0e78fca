// Understanding a request such as "Rashi on Genesis 12-15", in either language.
import ./catalog { Catalog }
import ./citations
import ./lists
import ./numerals
import ./ranges { Split, is_number, splits }
import ./spans { Span }
import ./wording {
  Words, all_words_of, as_title, begins_a_word, commentary_words_in, marks_a_commentary, unit_named,
  without_fillers, words_of,
}
import ./works { Passage, Source, Unit, Work, WorkId }

// A work's titles, and those of them that a request may have given whole.
data Titles { all: List<Words> = [], whole: List<Words> = [] }

// It's exact if the request gives whole titles, and misnumbered if the request calls its numbers
// something that the book doesn't go by.
data Match { source: Source, chapters: Span?, is_exact: Bool, is_misnumbered: Bool }

// The passages that a request may mean, with the likeliest first. Every word has to be accounted
// for, so a request for an unknown commentary never turns into one for its base text. Any of them
// may be a guess, so they're for the reader to choose from.
pub fn passages(library: Catalog, typed: Str) -> List<Passage> {
  lists.without_repeats(matches(library, typed).filter_map(it => it.passage(library)))
}

// The passage to open without asking, if whole titles name just one.
pub fn named_passage(library: Catalog, typed: Str) -> Passage? {
  named = matches(library, typed).filter(it => it.is_exact).filter_map(it => it.passage(library))
  if named is [only] { only } else { none }
}

// Says why the whole titles in a request give no passage, or else why there isn't even a guess.
pub fn complaint(library: Catalog, typed: Str) -> Text? {
  found = matches(library, typed)
  refused = found.filter(it => it.passage(library) is none)
  if why_refused(library, refused.filter(it => it.is_exact)) is some(reason) { return reason }
  if refused.size < found.size { return none }

  why_refused(library, refused)
    else "Nothing in the catalog matches that. Give a title, and then a range from low to high. Put a colon before a verse."
}

fn why_refused(library: Catalog, refused: [Match]) -> Text? {
  if refused.first_where(it => not it.is_misnumbered) is some(out_of_range) {
    return library.works[out_of_range.source.book].limits()
  }

  refused.first().map(misnumbered => library.works[misnumbered.source.book].numbering())
}

fn Match.passage(self, library: Catalog) -> Passage? {
  if @is_misnumbered { return none }
  whole = try library.works[@source.book].chapters()
  chapters = @chapters else whole
  if whole.includes(chapters) { Passage { source: @source, chapters } } else { none }
}

fn matches(library: Catalog, typed: Str) -> List<Match> {
  commentary_words = commentary_words_in(typed)
  titles = Map.of(library.works.values(), work => (work.id, titles_of(work, commentary_words)))
  words = words_of(with_verse_colons(typed, library, titles))
  (ways, plain_words) = (splits(words), as_title(words))
  has_numbers = plain_words.any(is_number)
  var found = List<Match>()
  for source in library.sources() {
    (of_either, book) =
      (titles[source.work].all + titles[source.book].all, library.works[source.book])
    if not source.is_commentary() and not commentary_words.all(word => book_uses(book, word)) {
      continue
    }

    is_misnumbered =
      has_numbers and units_called(plain_words, of_either).any(it => not it.stands_for(book.unit()))

    // A whole title may end in a numeral, as the books of Samuel do. Otherwise that's a chapter.
    if ways.last_where(way => is_named(way.title, source, library, titles)) is some(way) {
      found.push(match_in(way, source, book, is_exact: true, is_misnumbered: is_misnumbered))
      continue
    }

    for way in ways {
      if is_abbreviated(way.title, of_either)
          and not takes_a_chapter(way.title, plain_words, book, of_either) {
        found.push(match_in(way, source, book, is_exact: false, is_misnumbered: is_misnumbered))
      }
    }
  }

  found.sorted_by(it => (not it.is_exact, it.source.is_commentary(), citations.order_of(it.source)))
}

// A comma between two numerals in Hebrew letters is the colon before a verse, as in "בראשית יב, ג",
// unless the first of them ends a title.
fn with_verse_colons(typed: Str, library: Catalog, titles: Map<WorkId, Titles>) -> Text {
  pieces = typed.split(',').list()
  var text = Text(pieces[0])
  for at in 1..pieces.size {
    is_colon = is_hebrew_numeral(as_title(all_words_of(pieces[at - 1])).last() else "")
      and is_hebrew_numeral(as_title(all_words_of(pieces[at])).first() else "")
      and not ends_a_title(as_title(words_of(text)), library, titles)

    text.add("{if is_colon { ":" } else { "," }} {pieces[at]}")
  }

  text
}

fn is_hebrew_numeral(word: Str) -> Bool {
  numerals.read(word) is not none and word.to_int() is none
}

// A title of one word may be no more than a numeral, so it has to fit what comes before it. In
// "תהלים מב", that's a psalm, and not the Mishnah Berurah.
fn ends_a_title(words: Words, library: Catalog, titles: Map<WorkId, Titles>) -> Bool {
  titles.any(
    (_, it) => it.whole.any(title => words == title or (title.size > 1 and words.ends_with(title)))
  ) or library.sources().any(source => is_named(words, source, library, titles))
}

// Only a daf has sides, and it has no verses, so "Berakhot 9:5" is a chapter and its mishnah.
fn match_in(way: Split, source: Source, book: Work, is_exact: Bool, is_misnumbered: Bool) -> Match {
  is_foreign = if book.unit() == :daf { way.has_verse } else { way.has_side }
  Match { source, chapters: way.chapters, is_exact, is_misnumbered: is_misnumbered or is_foreign }
}

fn is_named(words: Words, source: Source, library: Catalog, titles: Map<WorkId, Titles>) -> Bool {
  (of_work, of_book) = (titles[source.work].whole, titles[source.book].whole)
  if not source.is_commentary() { return of_book.has(words) }
  if of_work.has(words) and library.works[source.work].kind is :commentary([_]) { return true }
  of_work.any(work => of_book.any(book => is_pair(words, work, book) or is_pair(words, book, work)))
}

fn is_pair(words: [Text], first: [Text], second: [Text]) -> Bool {
  words.size == first.size + second.size
    and words[..first.size] == first
    and words[first.size..] == second
}

fn is_abbreviated(words: Words, titles: [Words]) -> Bool {
  words.all(word => begins_a_word(word, titles) or unit_named(word) is not none)
    and words.any(word => begins_a_word(word, titles))
}

// Whether a title that's cut short has taken in a chapter. In "בראשית ב ג", the ב is one, though
// it could also begin the title. `words` is the whole request.
fn takes_a_chapter(title: Words, words: Words, book: Work, titles: [Words]) -> Bool {
  for at in 1..min(title.size, words.size - 1) {
    word = title[at]
    chapter = numerals.read(word) else continue
    is_titles_own = titles.any(it => it.has(word)) and not title[..at].has(word)
    if book.chapters()?.has(chapter) == true and is_number(words[at + 1]) and not is_titles_own {
      return true
    }
  }

  false
}

// What a request for a work with these titles calls its numbers.
fn units_called(words: Words, titles: [Words]) -> List<Unit> {
  var units = List<Unit>()
  for at, word in words {
    unit = unit_named(word) else continue
    if not belongs_to_a_title(words, at, titles) { units.push(unit) }
  }

  units
}

// Just before a number, or at the very end, a word is a title's only if that title is given in
// full.
fn belongs_to_a_title(words: Words, at: Int, titles: [Words]) -> Bool {
  is_before_a_word = words.get(at + 1) is some(next) and not is_number(next)
  (is_before_a_word and begins_a_word(words[at], titles))
    or titles.any(
      title => start_of(title, words) is some(start) and start <= at < start + title.size
    )
}

fn start_of(title: Words, words: Words) -> Int? {
  for at in 0..=words.size - title.size {
    if words[at..at + title.size] == title { return at }
  }

  none
}

// "Genesis" isn't the whole of "Commentary on Genesis", though they come to the same words.
fn titles_of(work: Work, commentary_words: Words) -> Titles {
  var titles = Titles {}

  // A request's commas may be read as colons, even where it's quoting a title.
  with_colons = work.titles().filter(it => it.has(',')).map(it => it.replace(",", ": "))
  for title in work.titles() + with_colons {
    all_words = all_words_of(title)
    words = as_title(without_fillers(all_words))
    if words.is_empty() { continue }
    titles.all.push(words)
    if all_words.all(word => not marks_a_commentary(word) or commentary_words.has(word)) {
      titles.whole.push(words)
    }
  }

  titles
}

fn book_uses(book: Work, word: Str) -> Bool {
  book.titles().any(title => all_words_of(title).has(word))
}
