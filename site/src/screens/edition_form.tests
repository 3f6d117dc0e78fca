import test_tabs { css, in_row, open_tab, role }
import ../steps { legs, look_up, pick }

with test_tabs

test "a new edition is all gaps, and holds nothing by itself" {
  tab = open_tab("/sets")
  tab.click("Add an edition")
  tab.click("Save")
  expect tab.texts(role(:alert)) == ["Give a title."]

  tab.type("Title", "Torat Chaim")
  tab.type("Volumes in a full set", "ז")
  tab.click("Add a section")
  tab.type("Book", "Genesis")
  pick(tab, "In the margins", "Radak")
  tab.click("Save")
  expect tab.texts(in_row("Torat Chaim", css(".status"))) == ["Lacks vols. 1–7"]

  look_up(tab, "Radak on Genesis 1")
  expect legs(tab) == ["1: Not held"]
  expect tab.is_visible("Look for it in a complete set of Torat Chaim.")

  tab.click("Sets")
  tab.click("Edit Torat Chaim")
  tab.click("Delete this edition")
  tab.click("Delete")
  expect tab.is_visible("7 editions, 3 with gaps.")
}

test "an edition can grow, but can't shrink or go from under its volumes" {
  tab = open_tab("/sets")
  tab.click("Edit Vilna Talmud")
  tab.type("Volumes in a full set", "2")
  tab.click("Save")
  expect tab.texts(role(:alert)) == ["T 3 is volume 3 of this set."]

  tab.click("Delete this edition")
  tab.click("Delete")
  expect tab.texts(role(:alert)) == ["It can't be deleted. Volume T 1 belongs to it."]

  tab.type("Volumes in a full set", "20")
  tab.click("Save")
  expect tab.texts(in_row("Vilna Talmud", css(".status"))) == ["Lacks vols. 4–20"]
}

test "a double click on Save adds one edition" {
  tab = open_tab("/sets/new")
  tab.type("Title", "Torat Chaim")
  tab.double_click("Save")
  tab.visit("/sets")
  expect tab.is_visible("8 editions, 4 with gaps.")
}
