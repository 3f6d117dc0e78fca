import test_tabs { BrowserTab, css, in_row, open_tab, role, wait }
import ../rules/fixtures { part }
import ../rules/named_parts { Part }
import ../rules/sample { work_id }
import ../steps { add_part, form_of_work, guesses, legs, look_up, pick, saved_catalog }

with test_tabs

fn begin_editing(title: Str) -> BrowserTab {
  tab = open_tab("/works")
  tab.click(title)
  tab.click("Edit")
  tab
}

test "a new commentary is found by each title, and isn't held just because its book is" {
  tab = open_tab("/works/new")
  tab.type("English title", "Malbim")
  tab.type("Hebrew title", `מלבי"ם`)
  pick(tab, "Other titles", `המלבי"ם`)
  tab.click("It's a commentary or a translation")
  tab.click("Save")
  expect tab.texts(role(:alert)) == ["Choose the books that it comments on."]

  pick(tab, "Books that it comments on", "Tehillim")
  tab.click("Save")
  for request in ["Malbim on Psalms 23", "מלבים תהלים כג", "המלבים תהילים 23"] {
    look_up(tab, request)
    expect tab.texts(css("h1")) == ["Malbim on Psalms 23"] and legs(tab) == ["23: Not held"]
  }
}

test "a book may have only a Hebrew title, and a lone number is its length" {
  tab = open_tab("/works/new")
  tab.type("Hebrew title", "רות")
  tab.type("Numbered", "ד")
  tab.click("Save")
  expect tab.texts(css("hgroup > *")) == ["רות", "A book of 4 chapters"]

  tab.click("Edit")
  tab.click("Delete this work")
  tab.click("Delete")
  expect tab.count(css(".row-link")) == 18
}

test "a title that's still being typed is saved too" {
  tab = begin_editing("Radak")
  tab.type("Other titles", "Kimchi")
  tab.click("Save")
  look_up(tab, "Kimchi Psalms 1")
  expect legs(tab) == ["1: E 1"]
}

test "a work can't be entered twice" {
  tab = open_tab("/works/new")
  tab.type("Hebrew title", "רשי")
  tab.type("Numbered", "5")
  tab.click("Save")
  expect tab.texts(role(:alert)) == ["Rashi already has that title."]
}

test "a work can't shrink or go from under the volumes that have it" {
  (title, numbered, reason) = each(
    ("Exodus", "1-39", "Volume A 2 lists passages that would no longer exist."),
    ("Genesis", "1-49", "The part “Vayechi” is on 47–50, but Genesis has only chapters 1–49."),
  )

  tab = begin_editing(title)
  tab.type("Numbered", numbered)
  tab.click("Save")
  expect tab.texts(role(:alert)) == [reason]

  tab.click("Delete this work")
  tab.click("Delete")
  expect tab.texts(role(:alert)) == ["It can't be deleted. Onkelos is a commentary on it."]
}

test "a work can't be entered again with other spacing, or with its title in the other field" {
  (title, work) = each(("Ibn-Ezra", "Ibn Ezra"), ("בראשית", "Genesis"))
  tab = open_tab("/works/new")
  tab.type("English title", title)
  tab.type("Numbered", "50")
  tab.click("Save")
  expect tab.texts(role(:alert)) == ["{work} already has that title."]
}

const tick = "This is a different work"

fn namesakes(tab: BrowserTab) -> List<Text> { tab.texts(css(".namesakes li")) }

test "a work isn't saved under another's other title unasked" {
  tab = open_tab("/works/new")
  tab.type("English title", "Seforno")
  tab.click("It's a commentary or a translation")
  pick(tab, "Books that it comments on", "Numbers")
  tab.press_in("English title", "enter")
  expect tab.address() == "/works/new" and tab.stored(:unsent, "catalog") is none
  expect namesakes(tab) == ["Sforno"] and tab.is_disabled("Save")

  tab.click(tick)
  tab.click("Save")
  expect saved_catalog(tab).works.values().last()?.english == "Seforno"
}

test "an other title is asked about too, even one that's still being typed" {
  tab = open_tab("/works/new")
  tab.type("English title", "First Book")
  tab.type("Numbered", "50")
  tab.type("Other titles", "bereshit")
  tab.press_in("Other titles", each("enter", "tab"))
  expect namesakes(tab) == ["Genesis"] and tab.is_disabled("Save")
}

test "the tick is given again whenever the list changes, and never allows an equal main title" {
  tab = open_tab("/works/new")
  tab.type("Numbered", "50")
  tab.type("English title", "Seforno")
  tab.click(tick)
  tab.type("Author", "Another")
  expect not tab.is_disabled("Save")

  tab.type("Hebrew title", "תהילים")
  expect namesakes(tab) == ["Psalms", "Sforno"] and tab.is_disabled("Save")
  tab.type("Hebrew title", "")
  expect namesakes(tab) == ["Sforno"] and not tab.is_checked(tick) and tab.is_disabled("Save")

  tab.click(tick)
  tab.type("English title", "Sforno")
  tab.click("Save")
  expect tab.texts(role(:alert)) == ["Sforno already has that title."]
}

test "a shared title is asked about once, and then a reader is asked which work is meant" {
  set_time_limit(120s)
  tab = begin_editing("Ibn Ezra")
  pick(tab, "Other titles", "Kimhi")
  expect namesakes(tab) == ["Radak"]
  tab.click(tick)
  tab.click("Save")

  for title in ["Ibn Ezra", "Radak"] {
    tab.visit(form_of_work(title))
    tab.type("Author", "Someone")
    expect namesakes(tab).is_empty()
    tab.click("Save")
    expect saved_catalog(tab).works[work_id(title)].author == "Someone"
  }

  look_up(tab, "Kimhi Psalms 1")
  expect legs(tab).is_empty() and guesses(tab) == ["Ibn Ezra on Psalms 1", "Radak on Psalms 1"]
}

test "a tick doesn't cover a work that another tab has given the title since" {
  (tab, other) = (begin_editing("Ibn Ezra"), begin_editing("Ramban"))
  for it in [tab, other] {
    pick(it, "Other titles", "Kimhi")
    it.click(tick)
  }

  other.click("Save")
  expect namesakes(tab) == ["Ramban", "Radak"] and tab.is_disabled("Save")
}

fn add_ruth(last_id: Str) -> BrowserTab {
  tab = open_tab("/")
  tab.store(:unsent, "catalog", `{"works":[],"editions":[],"volumes":[],"last_id":` + "{last_id}}")
  tab.visit("/works/new")
  tab.type("English title", "Ruth")
  tab.type("Numbered", "4")
  tab.click("Save")
  tab
}

test "with no id left, a new work is refused with the reason, and the form keeps what was typed" {
  tab = add_ruth("72057594037927936")
  expect tab.texts(role(:alert)) == ["The catalog has no id left for another record."]
  expect tab.value("English title") == "Ruth" and tab.value("Numbered") == "4"
}

test "the very last id can be used" {
  tab = add_ruth("72057594037927935")
  tab.reload()
  expect tab.address() == "/works/72057594037927936" and tab.texts(css("h1")) == ["Ruth"]
}

const shabbat = work_id("Shabbat")

fn with_klal_gadol() -> BrowserTab {
  tab = open_tab(form_of_work("Shabbat"))
  add_part(tab, 1, [("English name", "Klal Gadol"), ("Dapim", "סז-עו"), ("Chapter number", "7")])
  tab.click("Save")
  tab.click("Edit")
  tab
}

test "a part is saved with its names, its range and its number, and can be removed" {
  tab = with_klal_gadol()
  add_part(tab, 2, [
    ("English name", "HaMotzi Yayin"), ("Hebrew name", " המוציא יין "), ("Dapim", "76-82"),
    ("Chapter number", "ח"), ("Other spellings", "Hamotzi"),
  ])
  tab.click("Save")
  eighth = Part {
    ..part("HaMotzi Yayin", 76, 82, number: 8),
    hebrew: "המוציא יין",
    other_names: ["Hamotzi"],
  }

  expect saved_catalog(tab).works[shabbat].parts == [part("Klal Gadol", 67, 76, number: 7), eighth]

  for step in ["Edit", "Remove part 1", "Save"] { tab.click(step) }
  expect saved_catalog(tab).works[shabbat].parts == [eighth]
}

test "a part that's added in place of a removed one is blank" {
  tab = begin_editing("Berakhot")
  for step in ["Remove part 9", "Add a part"] { tab.click(step) }
  for field in ["English name", "Hebrew name", "Dapim", "Chapter number"] {
    expect tab.value(in_row("Part 9", field)) == ""
  }

  tab.click("Save")
  expect tab.texts(role(:alert))
    == ["Give the dapim of part 9 as a number, or as a range from low to high, such as 12-15."]
}

test "a part that breaks a rule is refused by name, and the form keeps what was typed" {
  set_time_limit(120s)
  (name, dapim, number, reason) = each(
    ("Next", "76-82", "7", "The part “Next” is chapter 7, and so is “Klal Gadol”."),
    ("klal-gadol", "76-82", "", "The part “klal-gadol” shares a name with “Klal Gadol”."),
    ("Next", "150-160", "", "The part “Next” is on 150–160, but Shabbat has only dapim 2–157."),
    (
      "Next",
      "20-36",
      "8",
      "The part “Next” is chapter 8, on 20–36, which is out of order with “Klal Gadol”, on 67–76.",
    ),
    (
      "Next",
      "82-76",
      "",
      "Give the dapim of “Next” as a number, or as a range from low to high, such as 12-15.",
    ),
    ("Next", "76-82", "8-9", "Give the chapter number of “Next” as one number, or leave it blank."),
    ("", "76-82", "", "Part 2 needs a name in English or in Hebrew."),
  )

  tab = with_klal_gadol()
  before = saved_catalog(tab)
  entries: List<(Str, Str)> = [("English name", name), ("Dapim", dapim), ("Chapter number", number)]
  add_part(tab, 2, entries)
  tab.click("Save")
  expect tab.texts(role(:alert)) == [reason] and saved_catalog(tab) == before
  for (field, text) in entries { expect tab.value(in_row("Part 2", field)) == text }
}

test "a chapter number isn't dropped unseen when a book stops going by dapim" {
  tab = with_klal_gadol()
  tab.type("Divided into", "Simanim")
  tab.click("Save")
  expect tab.texts(role(:alert))
    == ["The part “Klal Gadol” has a chapter number, but Shabbat goes by simanim, 2–157."]

  tab.type("Chapter number", "")
  tab.click("Save")
  expect saved_catalog(tab).works[shabbat].parts == [part("Klal Gadol", 67, 76)]
}

test "a form that was opened before another tab added a part doesn't take it away" {
  tab = open_tab(form_of_work("Shabbat"))
  other = with_klal_gadol()
  tab.type("Numbered", "2-157 ")
  tab.click("Save")
  expect tab.has_text(role(:alert), "changed in another tab")
  expect saved_catalog(other).works[shabbat].parts.size == 1
}

test "a refusal is brought into sight, past all of a book's parts" {
  tab = open_tab(form_of_work("Genesis"))
  tab.resize(each(360, 1280), 700)
  tab.type("Numbered", "1-49")
  tab.press_in("Numbered", "enter")
  wait(1s)
  reason = tab.bounding_box(role(:alert))
  expect reason.y > 0.0 and reason.y + reason.height < 640.0
}

test "an other title keeps its comma, with or without Enter" {
  set_time_limit(120s)
  title = "Shulchan Arukh, Yoreh Deah"
  tab = open_tab("/works/new")
  tab.type("English title", "Yoreh Deah")
  tab.type("Divided into", "Simanim")
  tab.type("Numbered", "403")
  tab.type("Other titles", title)
  if each(true, false) { tab.press("enter") }
  tab.click("Save")
  expect saved_catalog(tab).works.values().last()?.other_titles == [title]

  look_up(tab, "{title} 89")
  expect tab.texts(css("h1")) == ["Yoreh Deah 89"]
  look_up(tab, "Shulchan Arukh 242")
  expect legs(tab).is_empty()
  expect guesses(tab).has("Orach Chayim 242") and guesses(tab).has("Yoreh Deah 242")
}

test "a part's other spelling keeps its comma" {
  tab = begin_editing("Psalms")
  add_part(tab, 1, [
    ("English name", "Book One"),
    ("Chapters", "1-41"),
    ("Other spellings", "Sefer Rishon, David"),
  ])
  tab.click("Save")
  expect saved_catalog(tab).works[work_id("Psalms")].parts[0].other_names == ["Sefer Rishon, David"]
}
