import sim
import test_tabs { BrowserTab, css }
import ../rules/fixtures
import ../rules/works { Work, WorkId }
import ../steps { open_with, saved_catalog }

with test_tabs

const field = "Other titles"
const book_page = "/works/{Int(fixtures.exodus)}"

// The form of a book that has these other titles.
fn open_form(other_titles: List<Text>) -> BrowserTab {
  var library = fixtures.small_catalog()
  _ = library.save_work(Work { ..library.works[fixtures.exodus], other_titles })
  open_with(library, "{book_page}/edit")
}

fn save(tab: BrowserTab) -> List<Text> {
  tab.click("Save")
  saved_catalog(tab).works[fixtures.exodus].other_titles
}

const words: List<Text> = ["Arukh", "יורה", `שו"ע`, "ג'", "(2)", "A.", "1,2"]
const joints: List<Text> = [", ", ",", " ", " , ", ": ", " - ", "/"]

test "however a title is punctuated and entered, it's saved as it was written" (_: Int) {
  set_time_limit(5m)
  pieces = [words, joints, words, joints, words, ["", ","]].map(choices => sim.one_of(choices))
  title = pieces.join("")
  tab = open_form(["Names, Book of"])
  match sim.one_of([0, 1, 2]) {
    0 => tab.type(field, title)
    1 => tab.paste(field, title)
    else => for piece in pieces { tab.type(field, tab.value(field) + piece) }
  }

  if sim.one_of([true, false]) { tab.press(sim.one_of(["enter", "tab"])) }
  expect save(tab) == ["Names, Book of", title]
}

test "a semicolon, a tab or a line break ends a title, and blanks and repeats are dropped" {
  tab = open_form(["a"])
  tab.type(field, " b c ;")
  expect tab.value(field) == ""

  tab.type(field, "d ")
  tab.paste(field, "e\r\n\r\nf\ta; g\n")
  expect save(tab) == ["a", "b c", "d e", "f", "g"]
}

test "leaving the field ends a title" {
  tab = open_form([])
  for title in ["a", "b"] {
    tab.type(field, title)
    tab.type("Author", title)
  }

  tab.type(field, "c")
  tab.click("Author")
  expect tab.value(field) == "" and tab.count(css(".chip")) == 3
  expect save(tab) == ["a", "b", "c"]
}

test "a title is corrected in its place, and is kept if the correction is given up" {
  set_time_limit(120s)
  (typed, key, expected) = each<(Text, Text, List<Text>)>(
    ("z", "enter", ["z", "b"]),
    ("z", "tab", ["z", "b"]),
    ("z", "escape", ["a", "b"]),
    ("b", "enter", ["b"]),
    ("", "enter", ["b"]),
  )

  tab = open_form(["a", "b"])
  tab.click("a")
  expect tab.value(field) == "a" and tab.is_focused(field)
  tab.type(field, typed)
  tab.press(key)
  expect save(tab) == expected
}

test "the keys reach each title, and Enter in the empty field saves" {
  tab = open_form(["a", "b", "c"])
  tab.press_in(field, "backspace")
  expect tab.value(field) == "c"

  for key in ["escape", "left", "left", "left", "right", "backspace"] { tab.press(key) }
  expect tab.value(field) == "b" and tab.is_focused(field)
  tab.click("Remove: c")
  tab.press("enter")
  expect saved_catalog(tab).works[fixtures.exodus].other_titles == ["a", "b"]
}

test "Save works on a phone, though the title that's being typed then takes another line" {
  set_time_limit(120s)
  tab = open_form(["Names, Book of"])
  tab.resize(360, 1200)
  tab.type(field, "The Second Book of Moses")
  tab.point_at("Save", 20.0, 4.0)
  tab.pointer_down()
  tab.pointer_up()
  expect tab.address() == book_page
  expect saved_catalog(tab).works[fixtures.exodus].other_titles.last() == "The Second Book of Moses"
}

test "a saved title stays as it is, even if it's put in the field" {
  tab = open_form(["a; b, c"])
  tab.click("a; b, c")
  expect save(tab) == ["a; b, c"]
}

test "a long title fits a phone" {
  tab = open_form(["Shulchan Arukh, Yoreh Deah, with all of its commentaries, great and small"])
  tab.resize(360, 740)
  expect not tab.overflows_horizontally(css("html"))
}
