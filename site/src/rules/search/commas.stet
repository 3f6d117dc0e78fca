// Settling which of a request's commas stand for colons.
import ../numerals
import ../spelling { all_words_of }
import ./lexicon { Lexicon }
import ./wording { as_title, words_of }

// A comma between two numerals in Hebrew letters is the colon before a verse, as in "בראשית יב, ג",
// unless the first of them ends a title. With `prefers_numerals`, it isn't a title by itself.
pub fn with_verse_colons(typed: Str, lexicon: Lexicon, prefers_numerals: Bool = false) -> Text {
  pieces = typed.split(',').list()
  var text = Text(pieces[0])
  for at in 1..pieces.size {
    before = as_title(all_words_of(pieces[at - 1])).last() else ""
    is_colon = is_hebrew_numeral(before)
      and is_hebrew_numeral(as_title(all_words_of(pieces[at])).first() else "")
      and ((prefers_numerals and lexicon.is_a_title(before))
        or not lexicon.ends_a_title(as_title(words_of(text))))

    text.add("{if is_colon { ":" } else { "," }} {pieces[at]}")
  }

  text
}

fn is_hebrew_numeral(word: Str) -> Bool {
  numerals.read(word) is not none and word.to_int() is none
}
