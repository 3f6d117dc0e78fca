// Reading the numbers at the end of a request.
import ../named_parts { Part, Stretch }
import ../numerals { Number }
import ../spans { Span }
import ../works { Unit, Work }
import ./sides { AfterColon, WrittenSide }
import ./wording { Words, as_title, unit_named }

// One way to divide a request into a title and a range. `units` is what the range calls itself.
pub data Split { title: Words, numbers: Numbers?, units: List<Unit> = [] }

// A range as it was written, before it's known what its numbers count.
pub data Written { span: Span, has_verse: Bool = false, has_side: Bool = false }

// After a colon, ע"א is a verse in most books, and a side in a tractate. There א may be a side or a
// mishnah, so it's read both ways.
pub data Numbers { elsewhere: Written?, by_side: Written?, by_mishnah: Written? }

// Some of a book, and the parts that it was asked for by. A doubtful one is offered, and never
// opened.
pub data Range { chapters: Span, parts: Stretch? = none, is_doubtful: Bool = false }

// A range is misnumbered if the request calls its numbers something that the book doesn't have.
pub type Reading = range(Range) | outside(reason: Text) | misnumbered(reason: Text)

pub fn Reading.is_refusal(self) -> Bool { self is not :range(_) }

pub fn Reading.reason(self) -> Text? {
  if self is :outside(reason) | :misnumbered(reason) { reason } else { none }
}

// One end of a range, such as "12", "12:3" or "2b".
data Endpoint { chapter: Number, verse: Number? = none, side: WrittenSide? = none }

// What some numbers may mean in a book that has these parts. With none, they mean all of it.
// `called` is what the request calls them.
pub fn readings(numbers: Numbers?, called: [Unit], book: Work, parts: [Part]) -> List<Reading> {
  all = book.chapters() else return []
  Numbers { elsewhere, by_side, by_mishnah } = numbers else {
    suits = called.all(unit => unit.stands_for(book.unit()))
    return [if suits { :range(Range { chapters: all }) } else { :misnumbered(book.numbering()) }]
  }

  if book.unit() != :daf {
    return [elsewhere].filter_map(it => reading(try it, called, book, parts))
  }

  // "עא-פ" after a colon is rising verses elsewhere, but here it runs from a side to daf 80.
  both = [by_side, by_mishnah].filter_map(it => reading(try it, called, book, parts))
  if both.is_empty() {
    return [:misnumbered("Give a range from low to high. {book.numbering()}")]
  }

  if by_side == by_mishnah { return [both[0]] }

  existing = both.filter(it => not it.is_refusal())
  if existing.is_empty() { return both.reversed() }

  // A request that calls its numbers dapim or chapters has said which it means.
  if called.is_empty() { existing.filter_map(it => it.doubted()) } else { existing }
}

fn Reading.doubted(self) -> Reading? {
  if self is :range(range) { :range(Range { ..range, is_doubtful: true }) } else { none }
}

fn reading(written: Written, called: [Unit], book: Work, parts: [Part]) -> Reading {
  says_daf = written.has_side or called.has(:daf)
  if book.unit() != :daf and says_daf { return :misnumbered(book.numbering()) }

  // A daf has no verses, so "Berakhot 9:5" is a chapter and its mishnah.
  if book.unit() == :daf and (written.has_verse or called.any(unit => unit != :daf)) {
    if says_daf or called.has(:siman) { return :misnumbered(book.numbering()) }
    return numbered(written.span, book, parts)
  }

  if book.chapters()?.includes(written.span) != true { return :outside(book.limits()) }
  :range(Range { chapters: written.span })
}

// The dapim of a tractate's chapters.
fn numbered(chapters: Span, book: Work, parts: [Part]) -> Reading {
  claim (result is :range(_))
    == (parts.any(it => it.number == chapters.first)
      and parts.any(it => it.number == chapters.last))
  claim if result is :range(range) {
    range.parts is some(ends)
      and parts.has(ends.first)
      and parts.has(ends.last)
      and ends.first.number == chapters.first
      and ends.last.number == chapters.last
      and range.chapters == ends.chapters()
  }

  first = parts.first_where(it => it.number == chapters.first)
    else return unrecorded(chapters.first, book)
  last =
    parts.first_where(it => it.number == chapters.last) else return unrecorded(chapters.last, book)
  stretch = Stretch { first, last }
  :range(Range { chapters: stretch.chapters(), parts: stretch })
}

fn unrecorded(chapter: Number, book: Work) -> Reading {
  :misnumbered("Chapter {chapter} isn't recorded. {book.numbering()}")
}

pub fn is_number(word: Str) -> Bool { read_endpoint(word, :no_side) is not none }

// Apart from words such as "daf", the longest is like "ב עמוד א: ג - ד עמוד ב: ה".
const most_words_in_a_range = 9

// The shortest title comes first.
pub fn splits(words: [Text]) -> List<Split> {
  var found = List<Split>(), words_left = words.count(word => unit_named(word) is none)
  for size in 1..=words.size {
    if unit_named(words[size - 1]) is none { words_left -= 1 }
    if words_left > most_words_in_a_range { continue }
    (title, range) = (words[..size], words[size..])
    if read_numbers(range) is some(numbers) {
      found.push(Split {
        title: as_title(title),
        numbers,
        units: range.filter_map(word => unit_named(word)),
      })
    } else if range.all(word => unit_named(word) is not none) {
      found.push(Split { title: as_title(title), numbers: none })
    }
  }

  found.filter(split => not split.title.is_empty())
}

fn read_numbers(words: [Text]) -> Numbers? {
  text = words.join(" ")
  in_a_tractate = with_side_colons(words)
  numbers = Numbers {
    elsewhere: read_range(text, :no_side),
    by_side: read_range(in_a_tractate, :side_or_letter),
    by_mishnah: read_range(in_a_tractate, :side_in_words),
  }

  if numbers.by_side is none and numbers.by_mishnah is none and numbers.elsewhere is none {
    none
  } else {
    numbers
  }
}

// A comma after digits isn't read as a colon, but in "Berakhot 2, א" it can only be one.
fn with_side_colons(words: [Text]) -> Text {
  var text = ""
  for at, word in words {
    follows_digits = at > 0 and words[at - 1].bytes.last()?.is_digit() == true
    is_side = follows_digits and sides.is_letter(word.cut('-').0)
    text.add("{if is_side { ":" } else { " " }}{word}")
  }

  text
}

// Holdings go by whole chapters, so "12:3-9" is chapter 12, and "2b-5a" is dapim 2 to 5.
fn read_range(text: Str, after_colon: AfterColon) -> Written? {
  dashed = text.replace(" to ", "-").replace(".", ":")
  (start, end) = dashed.cut('-')
  first = try read_endpoint(without_units(start), after_colon)
  last = if end is some(written) { try first.read_last(written, after_colon) } else { copy first }

  names_its_end = (end else "").words().list().any(word => unit_named(word) is not none)
  var last_chapter = last.chapter
  if first.verse is some(verse) and last.verse is none and last.side is none and not names_its_end {
    if verse > last.chapter { return none }
    last_chapter = first.chapter
  }

  if first.chapter > last_chapter { return none }
  Written {
    span: Span { first: first.chapter, last: last_chapter },
    // A line on one side of a daf isn't a verse.
    has_verse: [first, last].any(it => it.verse is not none and it.side is none),
    has_side: first.side is not none or last.side is not none,
  }
}

// The end of a range that starts here. It may be just a side of the same daf, but not an earlier
// one.
fn Endpoint.read_last(self, text: Str, after_colon: AfterColon) -> Endpoint? {
  if @side is some(opening) and opening.closed_by(text.trim()) is some(closing) {
    return if closing.comes_before(opening.side) { none } else { self }
  }

  read_endpoint(without_units(text), after_colon)
}

fn without_units(text: Str) -> Text {
  text.words().list().filter(word => unit_named(word) is none).join(" ")
}

fn read_endpoint(text: Str, after_colon: AfterColon) -> Endpoint? {
  (start, rest) = text.trim().cut(':')
  (number, side) = sides.split_off(start)
  (chapter, written_verse) = (try numerals.read(number), (rest else "").trim())
  if written_verse.is_empty() { return Endpoint { chapter, side } }
  if side is none and after_colon.side(written_verse) is some(written) {
    return Endpoint { chapter, side: written }
  }

  Endpoint { chapter, verse: try numerals.read(written_verse), side }
}
