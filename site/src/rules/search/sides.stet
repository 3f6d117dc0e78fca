// The two sides of a daf, and each way to write them.
import ../numerals { Script }

// The Hebrew is spelled as `all_words_of` leaves it, with no marks.
pub table Side | english: Str | short: Str | long: Str | letter: Str {
  first        | "a"          | "עא"       | "עמוד א"  | "א"
  second       | "b"          | "עב"       | "עמוד ב"  | "ב"
}

// A side as a request gives it.
pub data WrittenSide { side: Side, script: Script }

// What may be taken for a side after a colon. Only a tractate has sides, and there a lone letter
// may be a mishnah too.
pub type AfterColon = no_side | side_in_words | side_or_letter

pub fn is_letter(word: Str) -> Bool { Side.all.any(side => side.letter == word) }

// Takes the side off a number, as in "31b" or "לא עמוד ב".
pub fn split_off(text: Str) -> (Str, WrittenSide?) {
  if text.cut(' ') is (number, some(rest)) and in_words(rest) is some(written) {
    return (number, written)
  }

  for side in Side.all {
    if text.strip_suffix(side.english) is some(number) {
      return (number, WrittenSide { side, script: :english })
    }
  }

  (text, none)
}

pub fn AfterColon.side(self, text: Str) -> WrittenSide? {
  match self {
    :no_side => none
    :side_in_words => in_words(text)
    :side_or_letter => in_words(text) else in_hebrew(side => text == side.letter)
  }
}

fn in_words(text: Str) -> WrittenSide? {
  in_hebrew(side => text == side.short or text == side.long)
}

fn in_hebrew(is_meant: fn(Side) -> Bool) -> WrittenSide? {
  WrittenSide { side: try Side.all.first_where(is_meant), script: :hebrew }
}

// The side of the same daf on which a range ends, if it starts on this side and ends in `text`.
pub fn WrittenSide.closed_by(self, text: Str) -> Side? {
  // After a side, ע"א and ע"ב are never dapim 71 and 72.
  if Side.all.first_where(side => text == side.short) is some(side) { return side }

  // The other spellings only go on from the first side, in Hebrew, to the second.
  goes_on = @side == :first and @script == :hebrew
  if goes_on and (text == Side.second.long or text == Side.second.letter) { :second } else { none }
}

pub fn Side.comes_before(self, other: Side) -> Bool { self == :first and other == :second }
