// Choosing what to tell a reader whose request opens nothing.
import ./matches { Basis, Match }

// It's none if the guesses are answer enough.
pub fn explain(found: [Match]) -> Text? {
  refused = found.filter(it => it.reading.is_refusal())

  // "Bereshit 51" is about the book, and "בראשית נח, כ" is about the part, though נח is also 58.
  is_titled = matches.exact(found).any(it => it.by == :titles)
  exact = refused.filter(it => it.is_exact and (it.by == :titles or not is_titled))
  for by in [Basis.name_after_titles, :titles, :name] {
    if why_refused(exact.filter(it => it.by == by)) is some(reason) { return reason }
  }

  if refused.size < found.size { return none }

  why_refused(refused)
    else "Nothing in the catalog matches that. Give a title, and then a range from low to high. Put a colon before a verse."
}

fn why_refused(refused: [Match]) -> Text? {
  first = refused.first_where(it => it.reading is :outside(_)) else try refused.first()
  first.reading.reason()
}
