// Text as a person reads it, whichever characters it was typed with.
import text_search
import unicode
import ./numerals
import ./spans

// The text as a page draws it, with single spaces, and without the direction marks that come with
// pasted Hebrew.
pub fn as_seen(text: Str) -> Text {
  var visible = ""
  for letter in text.chars {
    if not unicode.is_default_ignorable(letter) { visible.push_char(letter) }
  }

  unicode.words(visible).join(" ")
}

// What's left of a title without its case, vowels, hyphens and spacing.
pub fn plainly(title: Str) -> Text {
  spaced = spans.with_plain_dashes(title).replace("-", " ")
  as_seen(numerals.bare_letters(text_search.fold(spaced)))
}

// What a list compares in a title and in a search for it: all but case, vowels and quotation marks.
pub fn for_search(text: Str) -> Text {
  var unmarked = ""
  for letter in text_search.fold(text).chars {
    is_mark = numerals.bare_letters("{letter}").is_empty()
    if not is_mark { unmarked.push_char(letter) }
  }

  unmarked
}

// Those of a search's words that are in some titles, which have been through `for_search`. A data
// table matches quotation marks only as they're typed, so its rows repeat these words for it to
// find.
pub fn words_found(words: [Text], titles: Str) -> Text {
  words.filter(word => titles.contains(for_search(word))).join(" ")
}
