import test_tabs { css, in_row, open_tab }
import ../rules/fixtures { Sketch, genesis_text, rashi_on_genesis }
import ../steps { open_with, record_missing, withdraw_spare }

with test_tabs

test "each set shows its volumes in order, with its gaps and what was in them" {
  tab = open_tab("/sets")
  expect tab.is_visible("7 editions, 3 with gaps.")
  expect tab.texts(in_row("Mikraot Gedolot", css(".numeral"))) == ["1", "2", "3", "4", "5"]
  expect tab.texts(css(".space")) == ["4", "4"]
  expect tab.texts(in_row("Chumash with Rashi", css(".numeral"))) == ["1–2", "3–5"]

  tab.click("Only those with gaps")
  expect tab.texts(css("h2")) == ["Mikraot Gedolot", "Ramban on the Torah", "Mishnah Berurah"]
  expect tab.texts(css("article .status"))
    == ["Lacks vol. 4", "Has every volume, but lacks pages", "Lacks vol. 4"]
  expect tab.texts(css("article li")) == [
    "Genesis 12–14 (Genesis, Onkelos, Rashi, Ibn Ezra, Ramban, Sforno)",
    "Numbers 1–36 (Numbers, Onkelos, Rashi, Ibn Ezra, Ramban, Sforno)",
    "Ramban on Genesis 40–50",
    "Orach Chayim 345–428 (Orach Chayim, Mishnah Berurah)",
  ]
}

test "a withdrawal leaves a gap, unless the set has another copy" {
  tab = open_tab("/")
  withdraw_spare(tab, "T 1")
  withdraw_spare(tab, "D 1")
  tab.click("Sets")
  expect tab.texts(in_row("Vilna Talmud", css(".status"))) == ["Complete"]
  expect tab.texts(in_row("Torah and Psalms", css(".status"))) == ["Lacks vol. 1"]
}

test "a gap leads to the form that fills it" {
  tab = open_tab("/sets")
  tab.click("Add vol. 4 of Mishnah Berurah")
  tab.type("Shelf mark", "M 4")
  tab.type("Book", "Orach Chayim")
  tab.type("Simanim", "שמה-תכח")
  tab.type("Pages", "1-180")
  tab.click("Save")
  expect tab.texts(css("h1")) == ["Mishnah Berurah, vol. 4 of 6"]

  // The commentary wasn't named, so the set still lacks it.
  tab.click("Sets")
  expect tab.texts(css("article:last-child li")) == ["Mishnah Berurah on Orach Chayim 345–428"]
}

test "a set isn't complete while pages are missing from a part that its edition doesn't list" {
  tab = open_tab("/sets")
  tab.click("Edit Vilna Talmud")
  tab.click("Remove section 2")
  tab.click("Save")
  record_missing(tab, "T 2", "101-102")
  tab.click("Sets")
  expect tab.texts(in_row("Vilna Talmud", css(".status"))) == ["Has every volume, but lacks pages"]
  expect tab.texts(in_row("Vilna Talmud", css("li"))) == ["Shabbat 2–157 (Shabbat, Rashi, Tosafot)"]
}

test "a set whose edition lists no contents is complete until it lacks a passage" {
  set_time_limit(120s)
  tab = open_tab("/sets")
  for step in ["Edit Vilna Talmud", "Remove section 3", "Remove section 2", "Remove section 1"] {
    tab.click(step)
  }

  tab.click("Save")
  record_missing(tab, "T 1", "3-4")
  tab.click("Sets")
  expect tab.texts(in_row("Vilna Talmud", css(".status"))) == ["Complete"]
  expect tab.is_visible("7 editions, 3 with gaps.")
  tab.click("Only those with gaps")
  expect tab.texts(css("h2")) == ["Mikraot Gedolot", "Ramban on the Torah", "Mishnah Berurah"]

  record_missing(tab, "T 1b", "3-4")
  tab.click("Sets")
  expect tab.texts(in_row("Vilna Talmud", css(".status"))) == ["Has every volume, but lacks pages"]
  expect tab.texts(in_row("Vilna Talmud", css("li")))
    == ["Berakhot 2–64 (Berakhot, Rashi, Tosafot)"]
  expect tab.is_visible("7 editions, 4 with gaps.")
}

test "in any library, a set is said to have gaps just when it lacks something, which is named" (
  sketches: [Sketch; 2],
) {
  set_time_limit(5m)
  var library = fixtures.catalog_of(fixtures.sketched_volumes(sketches))
  _ = library.save_edition(Edition { ..library.editions[fixtures.set], volume_count: 1 })
  lacks_a_volume = sketches.all(it => it.is_withdrawn)
  lacks_a_passage = [genesis_text, rashi_on_genesis].any(source => {
    sketches.any(torn => {
      at = torn.torn_chapter else return false
      torn.has_part(source, at) and not sketches.any(it => it.has(source, at))
    })
  })

  tab = open_with(library, "/sets")
  has_gaps = lacks_a_volume or lacks_a_passage
  expect tab.is_visible("Complete") == not has_gaps
  expect tab.is_visible("Lacks vol. 1") == lacks_a_volume
  expect (tab.count(css("article li")) > 0) == lacks_a_passage
  expect tab.is_visible("1 edition, {if has_gaps { 1 } else { 0 }} with gaps.")
  tab.click("Only those with gaps")
  expect tab.is_visible("Every set is complete.") == not has_gaps
}
