// Reading a request as titles, whole or cut short, and then a range.
import ../numerals
import ../works { Source, Unit, Work, WorkId }
import ./lexicon { Lexicon }
import ./matches { Match }
import ./mentions { Glossary }
import ./ranges { Split, is_number, splits }
import ./wording { Words, as_title, begins_a_word, unit_named }

pub fn find(words: Words, lexicon: Lexicon, parts: Map<WorkId, Glossary>) -> List<Match> {
  (ways, plain_words) = (splits(words), as_title(words))
  has_numbers = plain_words.any(is_number)
  var found = List<Match>()
  for source in lexicon.index.sources {
    if not lexicon.accounts_for_commentary_words(source) { continue }
    (of_either, book) = (lexicon.titles_for(source), lexicon.index.works[source.book])
    named = named_ways(ways, plain_words, source, lexicon)
    fitting = if not named.is_empty() {
      copy named
    } else {
      ways.filter(way => {
        is_abbreviated(way.title, of_either)
          and not takes_a_chapter(way.title, plain_words, book, of_either)
      })
    }

    for way in fitting {
      called = if has_numbers { units_called(plain_words, of_either) } else { [] }
      for reading in ranges.readings(way.numbers, called, book, parts.get(book.id)?.parts else []) {
        found.push(Match { source, reading, is_exact: not named.is_empty() })
      }
    }
  }

  found
}

// A whole title may end in a numeral, as the books of Samuel do, so the longest counts. But a word
// that's a title by itself is read as a number too.
fn named_ways(ways: [Split], words: Words, source: Source, lexicon: Lexicon) -> List<Split> {
  named = ways.filter(way => lexicon.names(way.title, source))
  longest = named.last()?.title.size else return []
  named.filter(way => way.title.size == longest or lexicon.is_a_title(words[way.title.size]))
}

fn is_abbreviated(words: Words, titles: [Words]) -> Bool {
  words.all(word => begins_a_word(word, titles) or unit_named(word) is not none)
    and words.any(word => begins_a_word(word, titles))
}

// Whether a title that's cut short has taken in a chapter. In "בראשית ב ג", the ב is one, though
// it could also begin the title. `words` is the whole request.
fn takes_a_chapter(title: Words, words: Words, book: Work, titles: [Words]) -> Bool {
  for at in 1..min(title.size, words.size - 1) {
    word = title[at]
    chapter = numerals.read(word) else continue
    is_titles_own = titles.any(it => it.has(word)) and not title[..at].has(word)
    if book.chapters()?.has(chapter) == true and is_number(words[at + 1]) and not is_titles_own {
      return true
    }
  }

  false
}

// What a request for a work with these titles calls its numbers.
fn units_called(words: Words, titles: [Words]) -> List<Unit> {
  var units = List<Unit>()
  for at, word in words {
    unit = unit_named(word) else continue
    if not belongs_to_a_title(words, at, titles) { units.push(unit) }
  }

  units
}

// Just before a number, or at the very end, a word is a title's only if that title is given in
// full.
fn belongs_to_a_title(words: Words, at: Int, titles: [Words]) -> Bool {
  is_before_a_word = words.get(at + 1) is some(next) and not is_number(next)
  (is_before_a_word and begins_a_word(words[at], titles))
    or titles.any(
      title => start_of(title, words) is some(start) and start <= at < start + title.size
    )
}

fn start_of(title: Words, words: Words) -> Int? {
  for at in 0..=words.size - title.size {
    if words[at..at + title.size] == title { return at }
  }

  none
}
