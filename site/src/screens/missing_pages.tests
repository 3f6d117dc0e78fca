import test_tabs { BrowserTab, css, open_tab, role }
import ../steps { legs, look_up, open_volume }

with test_tabs

fn begin(shelf_mark: Str, pages: Str) -> BrowserTab {
  tab = open_tab("/")
  open_volume(tab, shelf_mark)
  tab.click("Record missing pages")
  tab.type("Pages", pages)
  tab
}

test "recorded pages stop counting, until they're found" {
  tab = begin("E 1", "221-235")
  expect tab.texts(css("dialog .damage")) == ["Psalms 1–41, with its margins"]

  tab.type("Psalms: chapter on p. 220", "כב")
  tab.type("Psalms: chapter on p. 236", "24")
  expect tab.texts(css("dialog .damage")) == ["Psalms 22–24, with its margins"]
  expect tab.texts(css("dialog li"))
    == ["Rashi on Psalms 22–24", "Ibn Ezra on Psalms 22–24", "Radak on Psalms 22–24"]

  tab.click("Save")
  look_up(tab, "Radak on Psalms 20-30")
  expect legs(tab) == ["20–21: E 1", "22–24: Not held", "25–30: E 1"]

  open_volume(tab, "E 1")
  tab.click("Found pp. 221–235")
  tab.click("They're back")
  look_up(tab, "Radak on Psalms 20-30")
  expect legs(tab) == ["20–30: E 1"]
}

test "pages that cross from one book to the next ask about each" {
  tab = begin("B 1", "495-512")
  tab.type("Genesis: chapter on p. 494", "50")
  tab.type("Exodus: chapter on p. 513", "2")
  tab.click("Save")
  expect tab.texts(css(".missing .damage"))
    == ["Genesis 50, with its margins", "Exodus 1–2, with its margins"]
}

test "widening the pages doesn't keep a chapter that was read from another page" {
  tab = open_tab("/")
  open_volume(tab, "A 1")
  tab.click("Edit pp. 115–136")
  expect tab.value("Genesis: chapter on p. 114") == "12"

  tab.type("Pages", "95-136")
  expect tab.value("Genesis: chapter on p. 94") == ""
  tab.click("Save")
  expect tab.texts(css(".missing .damage")) == ["Genesis 1–14, with its margins"]
}

test "mistakes are explained, and nothing is saved" {
  tab = begin("E 2", "30-20")
  tab.click("Save")
  expect tab.texts(role(:alert))
    == ["Give the pages as a number, or as a range from low to high, such as 12-15."]

  tab.type("Pages", "20-30")
  tab.type("Psalms: chapter on p. 19", "2")
  tab.click("Save")
  expect tab.texts(role(:alert)) == ["Page 19 has to be somewhere in 42–89."]

  tab.type("Psalms: chapter on p. 19", "50")
  tab.type("Psalms: chapter on p. 31", "45")
  tab.click("Save")
  expect tab.texts(role(:alert))
    == ["The chapter before the missing pages can't be later than the one after."]

  tab.click("Cancel")
  expect tab.is_visible("None are recorded.")
}

test "saying that pages are back doesn't bring back others that were added to their run meanwhile" {
  (first, second) = (open_tab("/volumes/20"), open_tab("/volumes/20"))
  first.click("Found pp. 115–136")
  second.click("Edit pp. 115–136")
  second.type("Pages", "115-300")
  second.click("Save")

  first.click("They're back")
  expect first.texts(css(".missing li strong")) == ["pp. 115–300"]
}

test "Back asks before what was typed about missing pages is lost" {
  tab = begin("E 1", "221-235")
  tab.back()
  expect tab.browser_messages() == ["Leave without saving?"] and tab.value("Pages") == "221-235"

  tab.click("Save")
  tab.back()
  expect tab.address() == "/volumes" and tab.browser_messages().size == 1
}
