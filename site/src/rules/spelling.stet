// Text as a person reads it, whichever characters it was typed with.
//
// There are three ways to strip a title for comparing. Each ignores case and vowels, and the
// quotation marks that `numerals.bare_letters` drops. They differ in what they do with the rest.
//
// - `plainly` says whether two titles are the same, for the forms, the catalog's checks and links
//   to parts. A dash counts as a space. Spacing, unseen characters and the final forms of letters
//   don't count.
// - `for_search` is for the lists and the pickers, which look for what's typed anywhere in a title.
//   Dashes, spaces and final forms all count.
// - `all_words_of` is for Find, which goes word by word. It ignores final forms and divides at
//   commas too, but keeps each dash as "-", since that may be in a range.
import text_search
import unicode
import ./numerals
import ./spans

// The text as a page draws it, with single spaces, and without the direction marks that come with
// pasted Hebrew.
pub fn as_seen(text: Str) -> Text {
  var visible = ""
  for letter in text.chars {
    if not unicode.is_default_ignorable(letter) { visible.push_char(letter) }
  }

  unicode.words(visible).join(" ")
}

// A saved catalog is checked by this, so ignoring more here could make an old one unreadable.
pub fn plainly(title: Str) -> Text {
  spaced = spans.with_plain_dashes(title).replace("-", " ")
  as_seen(numerals.bare_letters(text_search.fold(spaced)))
}

pub fn for_search(text: Str) -> Text {
  var unmarked = ""
  for letter in text_search.fold(text).chars {
    is_mark = numerals.bare_letters("{letter}").is_empty()
    if not is_mark { unmarked.push_char(letter) }
  }

  unmarked
}

pub fn all_words_of(text: Str) -> List<Text> {
  plain = numerals.bare_letters(text_search.fold(spans.with_plain_dashes(text))).replace(",", " ")
  unicode.words(plain).map(word => Text(word))
}
