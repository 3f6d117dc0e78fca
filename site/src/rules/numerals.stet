// Numbers, as they're written in digits and in Hebrew letters. The catalog only ever keeps the
// value, so nothing can be sorted by its spelling.

// The number of a chapter, a page or a volume.
pub type Number = Int where 1 <= it <= 9999

pub type Script = english | hebrew

const ones: [Str] = ["", "א", "ב", "ג", "ד", "ה", "ו", "ז", "ח", "ט"]
const tens: [Str] = ["", "י", "כ", "ל", "מ", "נ", "ס", "ע", "פ", "צ"]
const hundreds: [Str] = ["", "ק", "ר", "ש", "ת"]

pub fn write(number: Number, script: Script) -> Text {
  match script {
    :english => "{number}"
    :hebrew => in_letters(number)
  }
}

// Reads digits or Hebrew letters, with or without the marks that set a numeral off.
pub fn read(text: Str) -> Number? {
  written = text.trim()
  if written.parse_digits(10) is some(value) { return Number.of(value) }

  letters = bare_letters(written)
  var total = 0
  for letter in letters.chars { total += try letter_value(letter) }
  number = try Number.of(total)

  // Every Hebrew word adds up to something, so only a number's own spelling is taken for one.
  if letters == in_letters(number) or is_other_spelling(letters) { number } else { none }
}

fn in_letters(number: Number) -> Text {
  hundreds[4].repeat(number / 400) + hundreds[number % 400 / 100] + below_a_hundred(number % 100)
}

// Fifteen and sixteen are written as 9 + 6 and 9 + 7, so as not to spell a name of God.
fn below_a_hundred(number: Int) -> Text {
  match number {
    15 => "טו"
    16 => "טז"
    else => tens[number / 10] + ones[number % 10]
  }
}

// Printers reorder a number that would spell an ill-omened word, and some old ones print 10 + 5.
fn is_other_spelling(letters: Str) -> Bool {
  ["ער", "ערב", "עדר", "ערה", "רחצ", "דש", "שדמ", "יה", "יו"].has(letters)
}

// Drops the marks that set a numeral off from a word, and replaces the final forms of letters.
pub fn bare_letters(text: Str) -> Text {
  var bare = ""
  for letter in text.chars {
    match letter {
      '\'' | '"' | '׳' | '\u{05f4}' | '‘' | '’' | '“' | '”' => {}
      'ך' => bare.push_char('כ')
      'ם' => bare.push_char('מ')
      'ן' => bare.push_char('נ')
      'ף' => bare.push_char('פ')
      'ץ' => bare.push_char('צ')
      else => bare.push_char(letter)
    }
  }

  bare
}

fn letter_value(letter: Char) -> Int? {
  written = "{letter}"
  if ones.find(written) is some(place) { return place }
  if tens.find(written) is some(place) { return place * 10 }
  hundreds.find(written).map(place => place * 100)
}
