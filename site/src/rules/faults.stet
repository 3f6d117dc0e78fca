// Saying why a backup or a saved catalog was refused, so that someone can mend it by hand.

// It's none for a sound catalog, and for text that's no catalog at all.
pub fn first_in(_: Str) -> Text? { none }
