// Reading the numbers at the end of a request.
import ./named_parts { Part, Stretch }
import ./numerals { Number }
import ./spans { Span }
import ./wording { Words, as_title, unit_named }
import ./works { Unit, Work }

// One way to divide a request into a title and a range.
pub data Split { title: Words, numbers: Numbers? }

// A range as it was written, before it's known what its numbers count.
pub data Numbers { span: Span, has_verse: Bool, has_side: Bool }

// Some of a book, and the parts that it was asked for by.
pub data Range { chapters: Span, parts: Stretch? = none }

// A range is misnumbered if the request calls its numbers something that the book doesn't have.
pub type Reading = range(Range) | outside(reason: Text) | misnumbered(reason: Text)

pub fn Reading.is_refusal(self) -> Bool { self is not :range(_) }

pub fn Reading.reason(self) -> Text? {
  if self is :outside(reason) | :misnumbered(reason) { reason } else { none }
}

// One end of a range, such as "12", "12:3" or "2b".
data Place { chapter: Number, verse: Number?, has_side: Bool }

// What some numbers may mean in a book that has these parts. With none, they mean all of it.
// `called` is what the request calls them.
pub fn readings(numbers: Numbers?, called: [Unit], book: Work, parts: [Part]) -> List<Reading> {
  all = book.chapters() else return []
  written = numbers else Numbers { span: all, has_verse: false, has_side: false }
  says_daf = written.has_side or called.has(:daf)

  // A daf has no verses, so "Berakhot 9:5" is a chapter and its mishnah.
  if book.unit() == :daf and (written.has_verse or called.any(unit => unit != :daf)) {
    is_chapter = numbers is not none and not says_daf and not called.has(:siman)
    return [if is_chapter { numbered(written.span, book, parts) } else { :misnumbered(book.numbering()) }]
  }

  if book.unit() != :daf and says_daf { return [:misnumbered(book.numbering())] }
  [if all.includes(written.span) { :range(Range { chapters: written.span }) } else { :outside(book.limits()) }]
}

// The dapim of a tractate's chapters.
fn numbered(chapters: Span, book: Work, parts: [Part]) -> Reading {
  first = parts.first_where(it => it.number == chapters.first) else return unrecorded(chapters.first, book)
  last = parts.first_where(it => it.number == chapters.last) else return unrecorded(chapters.last, book)
  stretch = Stretch { first, last }
  :range(Range { chapters: stretch.chapters(), parts: stretch })
}

fn unrecorded(chapter: Number, book: Work) -> Reading {
  :misnumbered("Chapter {chapter} isn't recorded. {book.numbering()}")
}

pub fn is_number(word: Str) -> Bool { read_place(word) is not none }

// The shortest title comes first.
pub fn splits(words: Words) -> List<Split> {
  var found = List<Split>()
  for size in 1..=words.size {
    (title, range) = (words[..size], words[size..])
    if read_chapters(range.join(" ")) is some((chapters, ends)) {
      // A line on one side of a daf isn't a verse.
      has_verse = ends.any(it => it.verse is not none and not it.has_side)
      has_side = ends.any(it => it.has_side)
      found.push(Split { title: as_title(title), numbers: Numbers { span: chapters, has_verse, has_side } })
    } else if range.all(word => unit_named(word) is not none) {
      found.push(Split { title: as_title(title), numbers: none })
    }
  }

  found.filter(split => not split.title.is_empty())
}

// Holdings go by whole chapters, so "12:3-9" is chapter 12, and "2b-5a" is dapim 2 to 5. It also
// gives the two ends as they were cited.
fn read_chapters(text: Str) -> (Span, [Place; 2])? {
  dashed = text.replace(" to ", "-").replace(".", ":")
  (start, end) = dashed.cut('-')
  (first, last) =
    (try read_place(without_units(start)), try read_place(without_units(end else start)))
  names_its_end = (end else "").words().list().any(word => unit_named(word) is not none)
  if first.verse is some(verse) and last.verse is none and not last.has_side and not names_its_end {
    return if verse <= last.chapter { (Span.single(first.chapter), [first, last]) } else { none }
  }

  if first.chapter > last.chapter { return none }
  (Span { first: first.chapter, last: last.chapter }, [first, last])
}

fn without_units(text: Str) -> Text {
  text.words().list().filter(word => unit_named(word) is none).join(" ")
}

fn read_place(text: Str) -> Place? {
  (chapter, after_colon) = text.trim().cut(':')
  written_verse = after_colon else ""
  verse = numerals.read(written_verse)
  if verse is none and not written_verse.is_empty() { return none }
  daf = chapter.strip_suffix("a") else chapter.strip_suffix("b") else chapter
  Place { chapter: try numerals.read(daf), verse, has_side: daf != chapter }
}
