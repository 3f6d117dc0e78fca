// Numbers, as they're written in digits and in Hebrew letters. The catalog only ever keeps the
// value, so nothing can be sorted by its spelling.

// The number of a chapter, a page or a volume.
pub type Number = Int where 1 <= it <= 9999

pub type Script = english | hebrew

const ones: [Str] = ["", "א", "ב", "ג", "ד", "ה", "ו", "ז", "ח", "ט"]
const tens: [Str] = ["", "י", "כ", "ל", "מ", "נ", "ס", "ע", "פ", "צ"]
const hundreds: [Str] = ["", "ק", "ר", "ש", "ת"]

pub fn write(number: Number, script: Script) -> Text {
  claim if script == :english { result == "{number}" } else { spells(result, number) }

  match script {
    :english => "{number}"
    :hebrew => in_letters(number)
  }
}

// Reads digits or Hebrew letters, with or without the marks that set a numeral off.
pub fn read(text: Str) -> Number? {
  claim if result is some(number) {
    text.trim().parse_digits(10) == number or total_worth(text.trim()) == number
  }

  claim every number: Number {
    if text == "{number}" { result == number }
  }

  claim every number: Number {
    if spells(text, number) and text == in_letters(number) { result == number }
  }

  written = text.trim()
  proof bare_is_no_digits(text)
  if written.parse_digits(10) is some(value) { return Number.of(value) }

  letters = bare_letters(written)
  var total = 0
  for letter in letters.chars {
    invariant total + total_worth(_rest) == total_worth(letters)
    invariant if is_all_bare(letters) { is_all_bare(_rest) }

    total += try letter_value(letter)
  }

  prove total == total_worth(written)
  prove if is_all_bare(text) { letters == text and total == total_worth(text) }
  number = try Number.of(total)

  // Every Hebrew word adds up to something, so only a number's own spelling is taken for one.
  if letters == in_letters(number) or is_other_spelling(letters) { number } else { none }
}

fn in_letters(number: Number) -> Text {
  claim spells(result, number)

  (tavs, hundred) = (hundreds[4].repeat(number / 400), hundreds[number % 400 / 100])
  rest = below_a_hundred(number % 100)
  proof tavs_add_up(number / 400)
  prove spells(hundred, number % 400 / 100 * 100)
  proof worths_add(tavs, hundred)
  proof worths_add(tavs + hundred, rest)
  tavs + hundred + rest
}

// Fifteen and sixteen are written as 9 + 6 and 9 + 7, so as not to spell a name of God.
fn below_a_hundred(number: Int) -> Text {
  proved require 0 <= number < 100
  claim spells(result, number)

  match number {
    15 => "טו"
    16 => "טז"
    else => tens[number / 10] + ones[number % 10]
  }
}

// Printers reorder a number that would spell an ill-omened word, and some old ones print 10 + 5.
fn is_other_spelling(letters: Str) -> Bool {
  ["ער", "ערב", "עדר", "ערה", "רחצ", "דש", "שדמ", "יה", "יו"].has(letters)
}

// Drops quotation marks, which set a numeral or an abbreviation off from a word, and replaces the
// final forms of letters. Titles get their list of marks from here too, so one that's added is also
// ignored in each of the comparisons in spelling.stet.
pub fn bare_letters(text: Str) -> Text {
  claim total_worth(result) == total_worth(text)
  claim if is_all_bare(text) { result == text }

  var bare = ""
  for letter in text.chars {
    invariant total_worth(bare) + total_worth(_rest) == total_worth(text)
    invariant if is_all_bare(text) { is_all_bare(_rest) and bare + _rest == text }

    spec before = bare
    match letter {
      '\'' | '"' | '׳' | '\u{05f4}' | '‘' | '’' | '“' | '”' => {}
      'ך' => bare.push_char('כ')
      'ם' => bare.push_char('מ')
      'ן' => bare.push_char('נ')
      'ף' => bare.push_char('פ')
      'ץ' => bare.push_char('צ')
      else => bare.push_char(letter)
    }

    prove total_worth(bare) == total_worth(before) + worth(Int(letter))
  }

  bare
}

fn letter_value(letter: Char) -> Int? {
  claim result == (if is_bare(Int(letter)) { some(worth(Int(letter))) } else { none })

  written = "{letter}"
  if ones.find(written) is some(place) { return place }
  if tens.find(written) is some(place) { return place * 10 }
  hundreds.find(written).map(place => place * 100)
}

// What a character adds to a numeral, by its place in Unicode's alphabet, where each final form
// comes just before its letter.
spec fn worth(code: Int) -> Int {
  values = [
    1, 2, 3, 4, 5, 6, 7, 8, 9, 10, 20, 20, 30, 40, 40, 50, 50, 60, 70, 80, 80, 90, 90, 100, 200,
    300, 400,
  ]

  if code is 'א'..='ת' { values[code - 'א'] } else { 0 }
}

spec fn total_worth(text: [u8]) -> Int { utf8_chars(text).sum(code => worth(code)) }

spec fn is_bare(code: Int) -> Bool {
  code is 'א'..='ת' and code is not 'ך' | 'ם' | 'ן' | 'ף' | 'ץ'
}

spec fn is_all_bare(text: [u8]) -> Bool {
  every code in utf8_chars(text) { is_bare(code) }
}

spec fn spells(text: [u8], number: Int) -> Bool {
  is_all_bare(text) and total_worth(text) == number
}

proof fn worths_add(start: Str, end: Str) {
  claim total_worth(start + end) == total_worth(start) + total_worth(end)
  claim if is_all_bare(start) and is_all_bare(end) { is_all_bare(start + end) }
}

proof fn tavs_add_up(count: Int) {
  require 0 <= count <= 24
  claim spells("ת".repeat(count), count * 400)

  if count > 0 {
    tavs_add_up(count - 1)
    worths_add("ת".repeat(count - 1), "ת")
  }
}

proof fn bare_is_no_digits(text: Str) {
  claim if is_all_bare(text) { text.trim() == text and text.parse_digits(10) is none }
}

// So a chapter has the same value, and the same place in any order, whichever way it's written.
pub proof fn reads_back(number: Number, script: Script) {
  claim read(write(number, script)) == number
  claim has_numeral_bytes(write(number, script))

  bare_has_numeral_bytes(write(number, script))
}

// The bytes of digits and of Hebrew letters, which no dash has.
pub spec fn has_numeral_bytes(text: [u8]) -> Bool {
  every byte in text { byte is '0'..='9' | 0xd7 | 0x90..=0xaa }
}

proof fn bare_has_numeral_bytes(text: Str) {
  claim if is_all_bare(text) { has_numeral_bytes(text) }
  decreases text.size

  if is_all_bare(text) and text.size > 0 { bare_has_numeral_bytes(text[2..]) }
}
