import test_tabs { BrowserTab, css, open_tab, role }
import ../steps { legs, look_up, pick }

with test_tabs

fn begin_editing(title: Str) -> BrowserTab {
  tab = open_tab("/works")
  tab.click(title)
  tab.click("Edit")
  tab
}

test "a new commentary is found by each title, and isn't held just because its book is" {
  tab = open_tab("/works/new")
  tab.type("English title", "Malbim")
  tab.type("Hebrew title", `מלבי"ם`)
  pick(tab, "Other titles", `המלבי"ם`)
  tab.click("It's a commentary or a translation")
  tab.click("Save")
  expect tab.texts(role(:alert)) == ["Choose the books that it comments on."]

  pick(tab, "Books that it comments on", "Tehillim")
  tab.click("Save")
  for request in ["Malbim on Psalms 23", "מלבים תהלים כג", "המלבים תהילים 23"] {
    look_up(tab, request)
    expect tab.texts(css("h1")) == ["Malbim on Psalms 23"] and legs(tab) == ["23: Not held"]
  }
}

test "a book may have only a Hebrew title, and a lone number is its length" {
  tab = open_tab("/works/new")
  tab.type("Hebrew title", "רות")
  tab.type("Numbered", "ד")
  tab.click("Save")
  expect tab.texts(css("hgroup > *")) == ["רות", "A book of 4 chapters"]

  tab.click("Edit")
  tab.click("Delete this work")
  tab.click("Delete")
  expect tab.count(css(".row-link")) == 18
}

test "a title that's still being typed is saved too" {
  tab = begin_editing("Radak")
  tab.type("Other titles", "Kimchi")
  tab.click("Save")
  look_up(tab, "Kimchi Psalms 1")
  expect legs(tab) == ["1: E 1"]
}

test "a work can't be entered twice" {
  tab = open_tab("/works/new")
  tab.type("Hebrew title", "רשי")
  tab.type("Numbered", "5")
  tab.click("Save")
  expect tab.texts(role(:alert)) == ["Rashi already has that title."]
}

test "a work can't shrink or go from under the volumes that have it" {
  tab = begin_editing("Genesis")
  tab.type("Numbered", "1-49")
  tab.click("Save")
  expect tab.texts(role(:alert)) == ["Volume A 1 lists passages that would no longer exist."]

  tab.click("Delete this work")
  tab.click("Delete")
  expect tab.texts(role(:alert)) == ["It can't be deleted. Onkelos is a commentary on it."]
}

test "a work can't be entered again with other spacing, or with its title in the other field" {
  (title, work) = each(("Ibn-Ezra", "Ibn Ezra"), ("בראשית", "Genesis"))
  tab = open_tab("/works/new")
  tab.type("English title", title)
  tab.type("Numbered", "50")
  tab.click("Save")
  expect tab.texts(role(:alert)) == ["{work} already has that title."]
}

test "a work isn't saved under another's other title unasked" {
  tab = open_tab("/works/new")
  tab.type("English title", "Seforno")
  tab.click("It's a commentary or a translation")
  pick(tab, "Books that it comments on", "Numbers")
  tab.press_in("English title", "enter")
  expect tab.address() == "/works/new" and tab.stored(:unsent, "catalog") is none
}
