// Reading a part's name where a request's range would be.
import ./named_parts { Part, Stretch }
import ./ranges { Range, Reading, Split, is_number }
import ./wording { Words, all_words_of, as_title, commentary_words_in, unit_named, without_fillers }
import ./works { Work }

// One name of the part that's at some place in its book's order.
data Name { at: Int, words: Words, commentary_words: Words }

// A book's parts, with their names ready to compare.
pub type Glossary { pub readonly parts: List<Part> = [], names: List<Name> = [] }

// What some words may mean. It's whole if no name was shortened. `commentary_words` has those, such
// as "on", that belong to a name.
pub data Mention { reading: Reading, is_whole: Bool, commentary_words: Words }

pub fn Glossary.new(unordered: [Part]) -> Glossary {
  parts = named_parts.in_order(unordered)
  var names = List<Name>()
  for at, part in parts {
    for name in part.names() {
      all_words = all_words_of(name)
      words = as_name(without_fillers(all_words))
      commentary_words = all_words.filter(word => wording.marks_a_commentary(word))
      if not words.is_empty() { names.push(Name { at, words, commentary_words }) }
    }
  }

  Glossary { parts, names }
}

// A comma after a name such as נח has been read as a colon, since that's a numeral too.
fn as_name(words: [Text]) -> Words { as_title(words.map(word => word.replace(":", " "))) }

// The end of a request, in each way that it can be divided into a name and numbers.
pub type Phrase { ways: List<Split>, commentary_words: Words }

pub fn Phrase.new(words: [Text], commentary_words: Words) -> Phrase {
  ways = ranges.splits(words).map(way => Split { ..way, title: as_name(way.title) })
  Phrase { ways: ways.filter(way => not way.title.is_empty()), commentary_words }
}

// It has every whole name, and the first `most` passages that shortened ones give.
pub fn Glossary.mentions(self, phrase: Phrase, book: Work, most: Int) -> List<Mention> {
  var found = List<Mention>()
  for way in phrase.ways {
    spellings = with_and_without_prefix(way.title)
    shortenings = spellings.filter(words => may_be_shortened(words))
    var guesses = 0, last_guessed = -1
    for name in @names {
      is_whole = spellings.has(name.words)
        and name.commentary_words.all(it => phrase.commentary_words.has(it))
      if not is_whole
          and (guesses >= most
            or name.at == last_guessed
            or not shortenings.any(words => shortens(words, name.words))) {
        continue
      }

      for reading in narrowed(@parts[name.at], way, book, @parts) {
        found.push(Mention { reading, is_whole, commentary_words: name.commentary_words })
        if not reading.is_refusal() { (guesses, last_guessed) = (guesses + 1, name.at) }
      }
    }
  }

  found
}

// A name may begin with such a word itself.
fn with_and_without_prefix(words: Words) -> List<Words> {
  if words.size > 1 and is_prefix(words[0]) { [words, words[1..]] } else { [words] }
}

fn is_prefix(word: Str) -> Bool {
  word is "parashat" | "parshat" | "perek" | "chapter" | "פרשת" | "פרק"
}

// In "בראשית פרק ב ג", the ב is a chapter, though it also begins a part's name.
fn may_be_shortened(words: Words) -> Bool {
  words.any(word => not is_number(word) and unit_named(word) is none)
    and unit_named(words[words.size - 1]) is none
}

// Whether each word begins one of the name's, in their order.
fn shortens(words: [Text], name: [Text]) -> Bool {
  var matched = 0
  for word in name {
    if matched < words.size and word.starts_with(words[matched]) { matched += 1 }
  }

  matched == words.size
}

// The numbers after a name are the book's own.
fn narrowed(part: Part, way: Split, book: Work, parts: [Part]) -> List<Reading> {
  if way.numbers is none {
    return [:range(Range { chapters: part.chapters, parts: Stretch.single(part) })]
  }

  within = ranges.readings(way.numbers, way.units, book, parts).map(it => confined(it, part, book))
  if within.all(it => it.is_refusal()) { within } else { within.filter(it => not it.is_refusal()) }
}

fn confined(reading: Reading, part: Part, book: Work) -> Reading {
  match reading {
    :range(range) if part.chapters.includes(range.chapters) =>
      :range(Range { ..range, parts: Stretch.single(part) })
    :misnumbered(_) => reading
    else => :outside("{part.name(:english)} has only {book.unit().many} {part.chapters.write()}.")
  }
}
