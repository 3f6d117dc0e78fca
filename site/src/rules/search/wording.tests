import sim
import ./asking { drawn_title, finder, offered, opened, some_ranges }

test "a citation opens with the stop that ended its footnote" {
  (typed, expected) = each(
    (`שבת לא ע"א-ע"ב.`, "Shabbat 31"),
    (`שבת לא ע"א-ע"ב:`, "Shabbat 31"),
    ("שבת דף לא, א.", "Shabbat 31"),
    (`ברכות ב ע"א-ע"ב.`, "Berakhot 2"),
    ("Genesis 12:3.", "Genesis 12"),
    ("בראשית יב, ג.", "Genesis 12"),
    (`שבת ע"ב.`, "Shabbat 72"),
    ("ברכות ב, א.", "nothing"),
  )

  expect opened(typed) == expected
  expect offered("ברכות ב, א.")[..2] == ["Berakhot 2", "Berakhot 13–17 (Hayah Korei)"]
}

const some_endings: List<Text> = [
  "",
  "12:3",
  "12:3-9",
  "ב, א",
  "דף ב, א",
  "2, ב",
  `ב ע"א-ע"ב`,
  `ב, ע"ב`,
  "2a",
  "2a:5",
  "ב.-ה",
  "12-",
  "chapter",
  "commentary",
  "Noach",
  "נח-וירא",
  "הרואה נה, א",
  "200",
]

// A stop may be pasted along with a space, a direction mark or a closing quotation mark.
test "a stop or a colon at the end of any request changes nothing" (_: Int) {
  typed = "{drawn_title()} {sim.one_of(some_endings + some_ranges)}"
  for stop in [".", ":", " . ", ".:", ".\u{200f}", `."`] {
    stopped = "{typed}{stop}"
    expect (stopped, finder.opens(stopped)) == (stopped, finder.opens(typed))
    expect finder.offers(stopped) == finder.offers(typed)
    expect finder.complaint(stopped) == finder.complaint(typed)
  }
}
