import test_tabs { BrowserTab, css, in_row, open_tab, role }
import ../rules/sample { work_id }
import ../steps { legs, look_up, open_volume, pick, record_missing }

with test_tabs

fn begin_numbers() -> BrowserTab {
  tab = open_tab("/volumes/new")
  tab.type("Shelf mark", "A 10")
  tab.type("Edition", "Mikraot Gedolot (Warsaw, 1902)")
  tab.type("Number in the set", "ד")
  tab.type("Book", "Numbers")
  tab.type("Pages", "1-200")
  tab
}

test "a new volume holds just the works and ranges that were named" {
  tab = begin_numbers()
  tab.type("Chapters", "טו-לו")
  pick(tab, "In the margins", "ספורנו")
  tab.click("Add a section")
  tab.type(in_row("Section 2", "Book"), "Numbers")
  tab.type(in_row("Section 2", "Chapters"), "9-14")
  tab.type(in_row("Section 2", "Pages"), "201-260")
  tab.type(in_row("Section 2", "Main text"), "Ibn Ezra")
  tab.click("Save")
  expect tab.texts(css("h1")) == ["Mikraot Gedolot, vol. 4 of 5"]
  expect tab.texts(css("h3")) == ["Ibn Ezra on Numbers 9–14", "Numbers 15–36"]

  look_up(tab, "Sforno on Numbers")
  expect legs(tab) == ["1–14: Not held", "15–36: A 10"]
  look_up(tab, "Ibn Ezra on Numbers")
  expect legs(tab) == ["1–8: Not held", "9–14: A 10", "15–36: Not held"]

  tab.visit("/volumes")
  expect tab.texts(css("tbody .shelf-mark"))[3..6] == ["A 5", "A 10", "B 1"]
}

test "a commentary can be in the margins of an unrelated work" {
  tab = begin_numbers()
  tab.type("Main text", "An unrelated work")
  tab.click("Save")
  expect tab.texts(role(:alert)) == ["Say what's in the margins of section 1."]

  pick(tab, "In the margins", "Sforno")
  tab.click("Save")
  look_up(tab, "Sforno on Numbers 1")
  expect tab.texts(css(".leg p")) == ["In the margins of another work, within pp. 1–200"]
  look_up(tab, "Numbers 1")
  expect tab.texts(css(".copies .shelf-mark")) == ["B 2", "D 1"]
}

test "each mistake is explained, and the form keeps what was typed" {
  (field, text, reason) = each(
    ("Shelf mark", " ", "Give a shelf mark."),
    ("Shelf mark", "a 2", "Another volume on the shelf is marked a 2."),
    ("Number in the set", "6", "That edition has no volume 6."),
    ("Chapters", "30-37", "Numbers has only chapters 1–36."),
    ("Book", "Choose…", "Choose a book for section 1."),
  )

  tab = begin_numbers()
  tab.type(field, text)
  tab.click("Save")
  expect tab.texts(role(:alert)) == [reason] and tab.value("Pages") == "1-200"
}

test "another copy starts with the same contents and no damage, and makes the first a spare" {
  tab = open_tab("/")
  open_volume(tab, "A 1")
  tab.click("Add another copy")
  tab.type("Shelf mark", "A 1b")
  tab.click("Save")
  expect tab.texts(css(".only-copies li"))
    == ["Ibn Ezra on Genesis 12–14", "Sforno on Genesis 12–14"]

  open_volume(tab, "A 1")
  expect tab.is_visible("Everything that it holds is also in another volume.")
}

test "an edit that would lose an only copy has to be agreed to" {
  tab = open_tab("/")
  open_volume(tab, "E 2")
  tab.click("Edit")
  tab.type("Chapters", "42-80")
  expect tab.texts(css(".loss li"))
    == ["Rashi on Psalms 81–89", "Ibn Ezra on Psalms 81–89", "Radak on Psalms 81–89"]
  expect tab.is_disabled("Save")

  tab.click("I accept the loss of these passages")
  tab.click("Save")
  expect tab.texts(css("h3")) == ["Psalms 42–80"]
}

fn begin_torn_shabbat() -> BrowserTab {
  tab = open_tab("/")
  record_missing(tab, "T 2", "101-102")
  tab.click("Edit")
  tab
}

test "a damaged only copy takes a new shelf mark without a question" {
  tab = begin_torn_shabbat()
  tab.type("Shelf mark", "T 22")
  expect tab.count(css(".loss")) == 0

  tab.click("Save")
  expect tab.texts(css("header .shelf-mark")) == ["T 22"]
}

test "an edit that would leave nothing of a damaged only copy has to be agreed to" {
  tab = begin_torn_shabbat()
  tab.click("Remove: Tosafot")
  expect tab.texts(css(".loss .damaged li")) == ["Tosafot on Shabbat 2–157"]
  expect tab.count(css(".loss li")) == 1 and tab.is_disabled("Save")

  tab.click("I accept the loss of these passages")
  tab.click("Save")
  expect tab.texts(css(".only-copies li")) == ["Shabbat 2–157", "Rashi on Shabbat 2–157"]
}

test "a tick is given again after the list has changed, even if it has changed back" {
  tab = begin_torn_shabbat()
  tab.type("Dapim", "2-100")
  tab.click("I accept the loss of these passages")
  expect not tab.is_disabled("Save")

  tab.type("Dapim", each("2-90", "2-157"))
  tab.type("Dapim", "2-100")
  expect not tab.is_checked("I accept the loss of these passages") and tab.is_disabled("Save")
}

test "removing a section leaves the others as they were typed" {
  tab = open_tab("/")
  open_volume(tab, "D 1")
  tab.click("Edit")
  tab.type(in_row("Section 3", "Chapters"), "1-9")
  tab.click("Remove section 2")
  tab.click("Save")
  expect tab.texts(css("h3"))[..3] == ["Genesis 1–50", "Leviticus 1–9", "Numbers 1–36"]
}

test "a name that's being typed stays with its section when another is removed" {
  set_time_limit(120s)
  tab = open_tab("/")
  open_volume(tab, "B 2")
  tab.click("Edit")
  tab.type(in_row("Section 3", "In the margins"), "Malbim")
  tab.click("Remove section 1")
  expect [1, 2].map(at => tab.value(in_row("Section {at}", "In the margins"))) == ["", "Malbim"]

  tab.type(in_row("Section 2", "Chapters"), "1-9")
  expect tab.value(in_row("Section 1", "Chapters")) == "1–36"
  tab.click("Remove section 2")
  expect tab.texts(css("legend")) == ["Section 1"] and tab.value("Chapters") == "1–36"
}

test "a volume's only section can't be removed, and one that's added is blank" {
  tab = open_tab("/volumes/new")
  expect tab.count(css(".remove")) == 0

  tab.click("Add a section")
  tab.type(in_row("Section 2", "Book"), "Exodus")
  tab.click("Remove section 1")
  expect tab.texts(css("legend")) == ["Section 1"] and tab.count(css(".remove")) == 0
  expect tab.value("Book") == "{Int(work_id("Exodus"))}" and tab.value("Chapters") == "1–40"

  tab.click("Add a section")
  for field in ["Book", "Chapters", "Pages"] { expect tab.value(in_row("Section 2", field)) == "" }
}

test "a form that was opened earlier doesn't undo pages that another tab recorded as missing" {
  (first, second) = (open_tab("/"), open_tab("/"))
  open_volume(first, "E 1")
  first.click("Edit")
  first.type("Condition", "Worn")

  open_volume(second, "E 1")
  second.click("Record missing pages")
  second.type("Pages", "1-10")
  second.type("Psalms: chapter on p. 11", "2")
  second.click("Save")

  first.click("Save")
  look_up(first, "Radak on Psalms 1-5")
  expect legs(first) == ["1–2: Not held", "3–5: E 1"] and first.is_visible("Worn")
}

test "a work that becomes the main text leaves the margins, and another book clears them" {
  tab = begin_numbers()
  pick(tab, "In the margins", "Sforno")
  pick(tab, "In the margins", "Rashi")
  tab.type("Main text", "Sforno")
  expect tab.count(css(".chip")) == 1 and tab.has_text(css(".chip"), "Rashi")

  tab.type("Book", "Psalms")
  expect tab.count(css(".chip")) == 0 and tab.value("Chapters") == "1–150"
}

const mending = "Count these as held again"

// C 1's Genesis has lost its last pages, so it's easy to take it for one that ends on p. 394.
fn begin_shortened_ramban() -> BrowserTab {
  tab = open_tab("/")
  open_volume(tab, "C 1")
  tab.click("Edit")
  tab.type(in_row("Section 1", "Pages"), "1-394")
  tab
}

test "an edit that would make damaged chapters count as held has to be agreed to" {
  tab = begin_shortened_ramban()
  expect tab.is_disabled("Save")
  expect tab.texts(css(".mended li")) == ["Ramban on Genesis 40–50"]

  tab.click(mending)
  tab.type(in_row("Section 1", "Chapters"), "1-45")
  expect not tab.is_checked(mending) and tab.is_disabled("Save")

  tab.click(mending)
  tab.click("Save")
  look_up(tab, "Ramban on Genesis 40-45")
  expect legs(tab) == ["40–45: C 1"]
}

test "an edit that loses some chapters and mends others waits for both ticks" {
  tab = begin_shortened_ramban()
  tab.type(in_row("Section 1", "Chapters"), "14-50")
  expect tab.texts(css(".loss li > bdi")) == ["Ramban on Genesis 12–13"]
  expect tab.texts(css(".mended li")) == ["Ramban on Genesis 40–50"]

  losing = "I accept the loss of these passages"
  for tick in each([losing, mending], [mending, losing]) {
    expect tab.is_disabled("Save")
    tab.click(tick)
  }

  tab.click("Save")
  look_up(tab, "Ramban on Genesis 11-50")
  expect legs(tab) == ["11: A 1", "12–13: Not held", "14–50: C 1"]
}

test "the tick for mended chapters is on again if their list changes back" {
  tab = begin_shortened_ramban()
  tab.click(mending)
  tab.type(in_row("Section 1", "Chapters"), "1-45")
  expect not tab.is_checked(mending) and tab.is_disabled("Save")

  tab.type(in_row("Section 1", "Chapters"), "1-50")
  expect tab.is_checked(mending) and not tab.is_disabled("Save")
}

test "a form that was opened earlier doesn't undo a correction from another tab" {
  (first, second) = (open_tab("/"), open_tab("/"))
  for tab in [first, second] {
    open_volume(tab, "E 1")
    tab.click("Edit")
  }

  second.click("Remove: Radak")
  second.click("I accept the loss of these passages")
  second.click("Save")

  first.type("Condition", "Worn")
  first.click("Save")
  look_up(second, "Radak on Psalms 1")
  expect legs(second) == ["1: Not held"]
}

test "a commentary that was typed but not picked isn't dropped from the volume" {
  tab = begin_numbers()
  tab.type("In the margins", "Sforno")
  tab.click("Shelf mark")
  tab.click("Save")
  expect tab.address() == "/volumes/new"
  expect tab.texts(role(:alert))
    == ["Pick “Sforno” from the list for the margins of section 1, or clear it."]

  pick(tab, "In the margins", "Sforno")
  tab.click("Save")
  look_up(tab, "Sforno on Numbers 1")
  expect legs(tab) == ["1: A 10"]
}

test "a name that has left the picker doesn't hold up Save" {
  tab = begin_numbers()
  tab.type("In the margins", "Sfo")
  if each(true, false) { tab.type("Book", "Psalms") } else { tab.click("Sforno") }
  expect tab.value("In the margins") == ""

  tab.click("Save")
  expect tab.texts(css("h1")) == ["Mikraot Gedolot, vol. 4 of 5"]
}

test "a shelf mark that looks just like another's is refused" {
  tab = begin_numbers()
  tab.type("Shelf mark", "A  2")
  tab.click("Save")
  expect tab.texts(role(:alert)) == ["Another volume on the shelf is marked A 2."]
}
