// Reading a part's name where a request's range would be.
import ../named_parts { Part, Stretch }
import ../spelling { all_words_of }
import ../works { Work }
import ./ranges { Range, Reading, Split, is_number }
import ./wording { Words, as_title, unit_named, without_fillers }

// One name of the part that's at some place in its book's order.
data Name { at: Int, words: Words, commentary_words: Words }

// A book's parts, with their names ready to compare.
pub type Glossary { pub readonly parts: List<Part> = [], names: List<Name> = [] }

// What some words may mean. It's whole if no name was shortened. `commentary_words` has those, such
// as "on", that belong to a name.
pub data Mention { reading: Reading, is_whole: Bool, commentary_words: Words }

pub fn Glossary.new(unordered: [Part]) -> Glossary {
  parts = named_parts.in_order(unordered)
  var names = List<Name>()
  for at, part in parts {
    for name in part.names() {
      all_words = all_words_of(name)
      words = as_name(without_fillers(all_words))
      commentary_words = all_words.filter(word => wording.marks_a_commentary(word))
      if not words.is_empty() { names.push(Name { at, words, commentary_words }) }
    }
  }

  Glossary { parts, names }
}

// A comma after a name such as נח has been read as a colon, since that's a numeral too.
fn as_name(words: [Text]) -> Words { as_title(words.map(word => word.replace(":", " "))) }

// The end of a request, read as one part, and as two that are joined at each dash or "to".
pub type Phrase { single: End, pairs: List<(End, End)> }

// Some words, in each way that they can be divided into a name and numbers.
data End { ways: List<Split>, commentary_words: Words }

pub fn Phrase.new(words: [Text], commentary_words: Words) -> Phrase {
  var pairs = List<(End, End)>()
  for at, word in words {
    if word is not "-" | "to" { continue }
    pairs.push((End.of(words[..at], commentary_words), End.of(words[at + 1..], commentary_words)))
  }

  Phrase { single: End.of(words, commentary_words), pairs }
}

fn End.of(words: [Text], commentary_words: Words) -> End {
  ways = ranges.splits(words).map(way => Split { ..way, title: as_name(way.title) })
  End { ways: ways.filter(way => not way.title.is_empty()), commentary_words }
}

// It has all that whole names give. Shortened ones are only tried until there are `most` ranges.
pub fn Glossary.mentions(self, phrase: Phrase, book: Work, most: Int) -> List<Mention> {
  var found = @named_by(phrase.single, book, most).map(it => it.1)
  for (start, end) in phrase.pairs {
    for (at, first) in @named_by(start, book, most) {
      for (other, last) in @named_by(end, book, most, from: at) {
        found.push(Mention {
          reading: joined(@parts[at], first.reading, @parts[other], last.reading),
          is_whole: first.is_whole and last.is_whole,
          commentary_words: first.commentary_words + last.commentary_words,
        })
      }
    }
  }

  found
}

// Each comes with its part's place in the book. No part before `from` is guessed.
fn Glossary.named_by(self, end: End, book: Work, most: Int, from: Int = 0) -> List<(Int, Mention)> {
  var found = List<(Int, Mention)>()
  for way in end.ways {
    spellings = with_and_without_prefix(way.title)
    shortenings = spellings.filter(words => may_be_shortened(words))
    var guesses = 0, next = from, has_reason = false
    for name in @names {
      is_whole =
        spellings.has(name.words) and name.commentary_words.all(it => end.commentary_words.has(it))
      is_guess = not is_whole
        and guesses < most
        and name.at >= next
        and shortenings.any(words => shortens(words, name.words))
      if not is_whole and not is_guess { continue }
      next = max(next, name.at + 1)
      for reading in narrowed(@parts[name.at], way, book, @parts) {
        // Of the guesses that are refused, only the first could give the reason.
        if is_guess and reading.is_refusal() and has_reason { continue }
        if reading.is_refusal() { has_reason = true } else { guesses += 1 }
        found.push(
          (name.at, Mention { reading, is_whole, commentary_words: name.commentary_words })
        )
      }
    }
  }

  found
}

// Either part may have been narrowed.
fn joined(first: Part, from: Reading, last: Part, to: Reading) -> Reading {
  claim if from is :range(start)
      and to is :range(end)
      and start.chapters == first.chapters
      and end.chapters == last.chapters {
    if result is :range(range) {
      first.position() <= last.position()
        and range.chapters.first == first.chapters.first
        and range.chapters.last == max(first.chapters.last, last.chapters.last)
    } else {
      last.position() < first.position()
    }
  }

  :range(start) = from else return from
  :range(end) = to else return to
  parts = Stretch.between(first, last)
  if parts is none or end.chapters.first < start.chapters.first {
    (earlier, later) = (
      "{last.name(:english)} ({end.chapters.write()})",
      "{first.name(:english)} ({start.chapters.write()})",
    )
    return :outside("{earlier} comes before {later}. Give them in that order.")
  }

  :range(Range {
    chapters: start.chapters.joined_to(end.chapters),
    parts,
    is_doubtful: start.is_doubtful or end.is_doubtful,
  })
}

// A name may begin with such a word itself.
fn with_and_without_prefix(words: Words) -> List<Words> {
  if words.size > 1 and is_prefix(words[0]) { [words, words[1..]] } else { [words] }
}

fn is_prefix(word: Str) -> Bool {
  word is "parashat" | "parshat" | "perek" | "chapter" | "פרשת" | "פרק"
}

// In "בראשית פרק ב ג", the ב is a chapter, though it also begins a part's name.
fn may_be_shortened(words: Words) -> Bool {
  words.any(word => not is_number(word) and unit_named(word) is none)
    and unit_named(words[words.size - 1]) is none
}

// Whether each word begins one of the name's, in their order.
fn shortens(words: [Text], name: [Text]) -> Bool {
  var matched = 0
  for word in name {
    if matched < words.size and word.starts_with(words[matched]) { matched += 1 }
  }

  matched == words.size
}

// The numbers after a name are the book's own.
fn narrowed(part: Part, way: Split, book: Work, parts: [Part]) -> List<Reading> {
  claim if way.numbers is none {
    result is [:range(range)] and range.chapters == part.chapters and not range.is_doubtful
  }

  claim every reading in result {
    if reading is :range(range) {
      part.chapters.includes(range.chapters) and range.parts == Stretch { first: part, last: part }
    }
  }

  if way.numbers is none {
    return [:range(Range { chapters: part.chapters, parts: Stretch.single(part) })]
  }

  within = ranges.readings(way.numbers, way.units, book, parts).map(it => confined(it, part, book))
  if within.all(it => it.is_refusal()) { within } else { within.filter(it => not it.is_refusal()) }
}

fn confined(reading: Reading, part: Part, book: Work) -> Reading {
  match reading {
    :range(range) if part.chapters.includes(range.chapters) =>
      :range(Range { ..range, parts: Stretch.single(part) })
    :misnumbered(_) => reading
    else => :outside("{part.name(:english)} has only {book.unit().many} {part.chapters.write()}.")
  }
}
