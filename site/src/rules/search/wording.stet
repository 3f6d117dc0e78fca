// The words of a request or a title, as they're compared.
import unicode
import ../spelling { all_words_of }
import ../works { Unit }

pub type Words = List<Text>

pub fn words_of(text: Str) -> Words { without_fillers(all_words_of(text)) }

pub fn without_fillers(words: Words) -> Words {
  words.filter(word => not marks_a_commentary(word) and word is not "the" | "of")
}

// A citation may be pasted with the stop or the colon that ended its sentence.
pub fn without_final_stops(text: Str) -> Str {
  var rest = text
  loop {
    at = rest.bytes.find_last_where(byte => byte is '.' | ':') else return rest
    if not all_words_of(rest[at + 1..]).is_empty() { return rest }
    rest = rest[..at]
  }
}

pub fn as_title(words: [Text]) -> Words {
  spaced = words.join(" ").replace("-", " ").replace(".", " ")
  unicode.words(spaced).map(word => Text(word))
}

pub fn with_dashes_apart(words: [Text]) -> Words {
  unicode.words(words.join(" ").replace("-", " - ")).map(word => Text(word))
}

pub fn begins_a_word(typed: Str, titles: [Words]) -> Bool {
  titles.any(title => title.any(word => word.starts_with(typed)))
}

// These words name no work, but say that a commentary is wanted.
pub fn marks_a_commentary(word: Str) -> Bool { word is "on" | "al" | "commentary" | "על" | "פירוש" }

pub fn commentary_words_in(text: Str) -> Words {
  all_words_of(text).filter(it => marks_a_commentary(it))
}

// These are spelled as `all_words_of` leaves them, with no final letters.
pub table unit_named(word: Str) -> Unit? {
  "chapter" or "chapters" or "perek" or "perakim" or "פרק" or "פרקימ" => :chapter
  "daf" or "dapim" or "דפ" or "דפימ"         => :daf
  "siman" or "simanim" or "סימנ" or "סימנימ" => :siman
  else                                       => none
}
