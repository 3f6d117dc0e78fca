import test_tabs { css, in_row, open_tab, role }
import ../steps { add_part, bar, form_of_work, legs, look_up, page_of_work }

with test_tabs

test "the list of works counts the chapters that are held" {
  tab = open_tab("/works")

  // The Torah has 187 chapters. Sforno lacks all 36 of Numbers and 3 of Genesis.
  expect tab.texts(in_row("Sforno", css("td:last-child"))) == ["148 of 187"]
  expect tab.texts(in_row("Berakhot", css("td:last-child"))) == ["63 of 63"]
  expect tab.texts(in_row("Radak", css("td:last-child"))) == ["150 of 200"]
}

test "a commentary's page has a bar for each book, and only the volumes that print it" {
  tab = open_tab("/works")
  tab.click("Radak")
  expect tab.texts(css("hgroup p")) == ["A commentary by David Kimhi, also known as Kimhi"]
  expect tab.texts(css(".holdings a")) == ["Genesis", "Psalms"]
  expect bar(tab, ".holdings", 1) == "Not there: 1–50"
    and bar(tab, ".holdings", 2) == "Only copy: 1–150"
  expect tab.texts(css(".carriers a")) == ["E 1", "E 2", "E 3"]
}

test "a book's page has a bar for its text and for each commentary" {
  tab = open_tab("/works")
  tab.click("Orach Chayim")
  expect tab.texts(css(".holdings a")) == ["Orach Chayim", "Mishnah Berurah"]
  expect bar(tab, ".holdings", 2) == "Only copy: 1–344; Not there: 345–428; Only copy: 429–697"
}

test "a book's parts are listed by their ranges, and it can't shrink from under one" {
  tab = open_tab("/works/new")
  tab.type("English title", "Ruth")
  tab.type("Numbered", "1-4")
  add_part(tab, 1, [("English name", "Boaz"), ("Chapters", "3-4")])
  add_part(tab, 2, [("English name", "Naomi"), ("Chapters", "1-2")])
  tab.click("Save")
  expect tab.texts(css(".parts li")) == ["Naomi 1–2", "Boaz 3–4"]

  tab.click("Edit")
  tab.type("Numbered", "1-3")
  tab.click("Save")
  expect tab.texts(role(:alert)) == ["The part “Boaz” is on 3–4, but Ruth has only chapters 1–3."]
}

test "a part's link gives its range under its name, for the book and then for a commentary" {
  tab = open_tab(page_of_work("Berakhot"))
  expect tab.texts(css(".parts li"))[8] == "HaRoeh 54–64, chapter 9"
  tab.click("HaRoeh")
  expect tab.texts(css("h1")) == ["Berakhot 54–64 (HaRoeh)"]

  tab.click("Tosafot")
  tab.reload()
  expect tab.texts(css("h1")) == ["Tosafot on Berakhot 54–64 (HaRoeh)"]
  expect legs(tab) == ["54–64: T 1b"]

  tab.click("Cite in Hebrew")
  expect tab.texts(css("h1, .twin"))
    == ["תוספות על ברכות נד–סד (הרואה)", "Tosafot on Berakhot 54–64"]
}

test "an open answer follows its part when another tab corrects it, whatever is in its name" {
  (librarian, name) = (open_tab(form_of_work("Exodus")), "Q&A #1 = 50% + more?")
  add_part(librarian, 1, [("English name", name), ("Chapters", "1-2")])
  librarian.click("Save")
  reader = open_tab(page_of_work("Exodus"))
  reader.click(name)
  expect reader.texts(css("h1")) == ["Exodus 1–2 ({name})"]

  librarian.click("Edit")
  librarian.type("Chapters", "1-5")
  librarian.click("Save")
  expect reader.texts(css("h1")) == ["Exodus 1–5 ({name})"]

  for step in ["Edit", "Remove part 1", "Save"] { librarian.click(step) }
  expect reader.is_visible("That link is to a passage that isn't in this catalog.")
}

test "a part that has a name in only one language goes by it in both" {
  set_time_limit(120s)
  tab = open_tab("/works")
  for step in ["Psalms", "Edit"] { tab.click(step) }
  add_part(tab, 1, [("Hebrew name", "שירי המעלות"), ("Chapters", "120-134")])
  add_part(tab, 2, [("English name", "Hallel"), ("Chapters", "113-118")])
  tab.click("Save")
  expect tab.texts(css(".parts li")) == ["Hallel 113–118", "שירי המעלות 120–134"]

  look_up(tab, "Radak שירי המעלות")
  expect tab.texts(css("h1")) == ["Radak on Psalms 120–134 (שירי המעלות)"]
  expect legs(tab) == ["120–134: E 3"]

  tab.click("Cite in Hebrew")
  look_up(tab, "רדק Hallel")
  expect tab.texts(css("h1")) == ["רד\u{05f4}ק על תהלים קיג–קיח (Hallel)"]
  expect legs(tab) == ["קיג–קיח: E 3"]
}
