// Text as a person reads it, whichever characters it was typed with.
import text_search
import unicode
import ./numerals
import ./spans

// The text as a page draws it, with single spaces, and without the direction marks that come with
// pasted Hebrew.
pub fn as_seen(text: Str) -> Text {
  var visible = ""
  for letter in text.chars {
    if not unicode.is_default_ignorable(letter) { visible.push_char(letter) }
  }

  unicode.words(visible).join(" ")
}

// What's left of a title without its case, vowels, hyphens and spacing.
pub fn plainly(title: Str) -> Text {
  spaced = spans.with_plain_dashes(title).replace("-", " ")
  as_seen(numerals.bare_letters(text_search.fold(spaced)))
}
