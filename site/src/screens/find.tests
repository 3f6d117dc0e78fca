import test_tabs { css, open_tab, role }
import ../rules/fixtures { genesis }
import ../rules/sample { work_id }
import ../rules/works { Work }
import ../steps { bar, guesses, legs, link_to, look_up, open_with }

with test_tabs

test "two damaged volumes together cover a commentary" {
  tab = open_tab("/")
  look_up(tab, "Ramban on Genesis")
  expect tab.texts(css("h1")) == ["Ramban on Genesis 1–50"]
  expect tab.is_visible("The library has all of this, in 2 volumes.")
  expect legs(tab) == ["1–39: C 1", "40–50: A 1"]
  expect tab.texts(css(".leg p"))
    == ["The main text, within pp. 1–500", "In the margins of Genesis, within pp. 1–500"]
  expect tab.count(css(".leg:first-child .body.lit, .leg:last-child .margins.lit")) == 2
  expect tab.count(css(".lit")) == 2
}

test "missing pages leave a gap, though other volumes have the base text" {
  tab = open_tab("/")
  look_up(tab, "ספורנו בראשית י-טז")
  expect tab.is_visible("The library has 4 of these 7 chapters, in 1 volume.")
  expect legs(tab) == ["10–11: A 1", "12–14: Not held", "15–16: A 1"]
  expect tab.texts(css(".gap p"))
    == ["A 1 has pages missing here.", "Look for it in a complete set of Mikraot Gedolot."]

  look_up(tab, "Sforno on Numbers 3")
  expect tab.is_visible("The library has none of this.")
}

test "Enter takes the suggestion that was moved to, and Back returns to the last answer" {
  tab = open_tab("/")
  tab.type("Passage", "rad ps 41-42")
  tab.press_in("Passage", "down")
  tab.press_in("Passage", "enter")
  expect legs(tab) == ["41: E 1", "42: E 2"]

  tab.type("Passage", "Tosafot Eruvin 2a")
  tab.press_in("Passage", "enter")
  expect legs(tab) == ["2: T 3"]
  tab.back()
  expect legs(tab) == ["41: E 1", "42: E 2"]
}

test "citations can be in Hebrew, where they keep their order, and the choice is remembered" {
  tab = open_tab("/")
  tab.click("Cite in Hebrew")
  tab.reload()
  look_up(tab, "Radak on Psalms 15-119")
  expect tab.texts(css("h1")) == ["רד\u{05f4}ק על תהלים טו–קיט"]
  expect legs(tab) == ["טו–מא: E 1", "מב–פט: E 2", "צ–קיט: E 3"]
}

test "a request that can't be understood says why" {
  tab = open_tab("/")
  look_up(tab, "Genesis 51")
  expect tab.texts(role(:alert)) == ["Genesis has only chapters 1–50."]
  expect tab.value("Passage") == "Genesis 51"
}

test "a chapter isn't looked up as a daf, nor a daf as a chapter" {
  (request, reason) = each(
    ("Rashi on Berakhot chapter 10", "Chapter 10 isn't recorded. Berakhot goes by dapim, 2–64."),
    ("שבת פרק ז", "Chapter 7 isn't recorded. Shabbat goes by dapim, 2–157."),
    ("שבת פרק ז, א", "Chapter 7 isn't recorded. Shabbat goes by dapim, 2–157."),
    ("Genesis daf 12", "Genesis goes by chapters, 1–50."),
    ("Genesis 2b", "Genesis goes by chapters, 1–50."),
  )

  tab = open_tab("/")
  look_up(tab, request)
  expect legs(tab).is_empty()
  expect tab.texts(role(:alert)) == [reason]
}

test "a side or a mishnah opens only if the request says whether it's of a daf or a chapter" {
  tab = open_tab("/")
  second = "Berakhot 13–17 (Hayah Korei)"
  for (request, heading) in [
    ("שבת דף לא, א", "Shabbat 31"),
    ("ברכות דף ב, א", "Berakhot 2"),
    ("ברכות פרק ב, א", second),
  ] {
    look_up(tab, request)
    expect tab.texts(css("h1")) == [heading]
  }

  look_up(tab, "ברכות ב, א")
  expect legs(tab).is_empty() and guesses(tab)[..2] == ["Berakhot 2", second]
}

test "a link that a reader has kept still opens" {
  (link, heading) = each(
    ("/?work=14&book=1&range=1-50", "Ramban on Genesis 1–50"),
    ("/?work=12&book=1&part=lech%20lecha", "Rashi on Genesis 12–17 (Lech Lecha)"),
  )

  expect open_tab(link).texts(css("h1")) == [heading]
}

test "a bad link gets a sentence" {
  tab = open_tab(
    each(
      "/?work=99&book={Int(work_id("Genesis"))}&range=1",
      link_to("Tosafot", "Genesis", "1"),
      link_to("Genesis", "Genesis", "51"),
    )
  )
  expect tab.is_visible("That link is to a passage that isn't in this catalog.")
}

test "the bars show each copy, and the other works on the same chapters" {
  tab = open_tab("/")
  look_up(tab, "Ramban on Genesis")
  expect tab.texts(css(".copies .shelf-mark")) == ["A 1", "C 1"]
  expect bar(tab, ".copies", 1)
    == "Several copies: 1–11; Pages missing: 12–14; Several copies: 15–39; Only copy: 40–50"
  expect tab.texts(css(".neighbors a"))
    == ["Genesis", "Onkelos", "Rashi", "Ibn Ezra", "Ramban", "Sforno", "Radak"]
  expect bar(tab, ".neighbors", 3)
    == "Several copies: 1–11; Only copy: 12–14; Several copies: 15–50"
  expect bar(tab, ".neighbors", 7) == "Not there: 1–50"

  // Chapters 40 to 50 are eleven fiftieths of the bar.
  whole = tab.bounding_box(css(".copies li:nth-child(1) .bar")).width
  part = tab.bounding_box(css(".copies li:nth-child(1) .standing-only")).width
  expect (part - whole * 0.22).abs() < 1.0

  tab.click("Radak")
  expect legs(tab) == ["1–50: Not held"]
}

test "the first screen warns of worn volumes, but not of one that has a twin" {
  tab = open_tab("/")
  expect tab.texts(css(".at-risk .shelf-mark")) == ["A 1", "T 2"]
  expect tab.texts(css(".at-risk article:last-child li"))
    == ["Shabbat 2–157", "Rashi on Shabbat 2–157", "Tosafot on Shabbat 2–157"]

  expect tab.count(css(".examples a")) == 4
  tab.click("תוספות שבת לא")
  expect legs(tab) == ["31: T 2"]
}

test "a range ends its citation, even if a title is only in the other script" {
  var library = fixtures.small_catalog()
  _ = library.save_work(Work { ..library.works[genesis], english: "", hebrew: "בראשית" })
  tab = open_with(library, "/?work={Int(fixtures.rashi)}&book={Int(genesis)}&range=12-34")
  (whole, range) = (tab.bounding_box(css("h1 > bdi")), tab.bounding_box(css("h1 .unbroken")))
  expect (whole.x + whole.width - range.x - range.width).abs() < 1.0

  // In Hebrew it ends on the left, though this Rashi has only an English title.
  tab.click("Cite in Hebrew")
  expect (tab.bounding_box(css("h1 > bdi")).x - tab.bounding_box(css("h1 .unbroken")).x).abs() < 1.0
}
