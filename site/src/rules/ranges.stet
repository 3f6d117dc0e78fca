// Reading the numbers at the end of a request.
import ./numerals { Number }
import ./spans { Span }
import ./wording { Words, as_title, unit_named }

// One way to divide a request into a title and a range.
pub data Split { title: Words, chapters: Span?, has_verse: Bool = false, has_side: Bool = false }

// One end of a range, such as "12", "12:3" or "2b".
data Place { chapter: Number, verse: Number?, has_side: Bool }

pub fn is_number(word: Str) -> Bool { read_place(word) is not none }

// The shortest title comes first.
pub fn splits(words: Words) -> List<Split> {
  var found = List<Split>()
  for size in 1..=words.size {
    (title, range) = (words[..size], words[size..])
    if read_chapters(range.join(" ")) is some((chapters, ends)) {
      // A line on one side of a daf isn't a verse.
      has_verse = ends.any(it => it.verse is not none and not it.has_side)
      has_side = ends.any(it => it.has_side)
      found.push(Split { title: as_title(title), chapters, has_verse, has_side })
    } else if range.all(word => unit_named(word) is not none) {
      found.push(Split { title: as_title(title), chapters: none })
    }
  }

  found.filter(split => not split.title.is_empty())
}

// Holdings go by whole chapters, so "12:3-9" is chapter 12, and "2b-5a" is dapim 2 to 5. It also
// gives the two ends as they were cited.
fn read_chapters(text: Str) -> (Span, [Place; 2])? {
  dashed = text.replace(" to ", "-").replace(".", ":")
  (start, end) = dashed.cut('-')
  (first, last) =
    (try read_place(without_units(start)), try read_place(without_units(end else start)))
  names_its_end = (end else "").words().list().any(word => unit_named(word) is not none)
  if first.verse is some(verse) and last.verse is none and not last.has_side and not names_its_end {
    return if verse <= last.chapter { (Span.single(first.chapter), [first, last]) } else { none }
  }

  if first.chapter > last.chapter { return none }
  (Span { first: first.chapter, last: last.chapter }, [first, last])
}

fn without_units(text: Str) -> Text {
  text.words().list().filter(word => unit_named(word) is none).join(" ")
}

fn read_place(text: Str) -> Place? {
  (chapter, after_colon) = text.trim().cut(':')
  written_verse = after_colon else ""
  verse = numerals.read(written_verse)
  if verse is none and not written_verse.is_empty() { return none }
  daf = chapter.strip_suffix("a") else chapter.strip_suffix("b") else chapter
  Place { chapter: try numerals.read(daf), verse, has_side: daf != chapter }
}
