// Reading what's typed in a form's fields.
import unicode
import ../rules/catalog { Refusal }
import ../rules/spans { Span }

// `what` names the field, as in "the pages".
pub fn span(text: Str, what: Str) -> Span {
  spans.read(text) else fail Refusal {
    reason: "Give {what} as a number, or as a range from low to high, such as 12-15.",
  }
}

// A name that's left in a picker looks as if it would be saved.
pub fn nothing_unpicked(text: Str, what: Str) {
  if not text.is_blank() {
    fail Refusal { reason: "Pick “{text.trim()}” from the list for {what}, or clear it." }
  }
}

pub fn required(text: Str, what: Str) -> Text {
  trimmed = unicode.trim(text)
  if trimmed.is_empty() { fail Refusal { reason: "Give {what}." } }
  trimmed
}
