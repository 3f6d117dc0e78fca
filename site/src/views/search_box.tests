import test_tabs { BrowserTab, css, open_tab, role, wait }
import ../rules/fixtures
import ../rules/works { Work }
import ../steps { add_part, form_of_work, guesses, legs, look_up, open_with }

with test_tabs

fn ask(tab: BrowserTab, request: Str, by_enter: Bool) {
  tab.type("Passage", request)
  if by_enter { tab.press_in("Passage", "enter") } else { tab.click("Look up") }
}

const is_unclear = "That request doesn't name one passage exactly. Did you mean:"
const torah: List<Text> = ["Genesis", "Exodus", "Leviticus", "Numbers", "Deuteronomy"]

test "a request that only resembles a title opens nothing, and offers up to eight guesses" {
  set_time_limit(120s)
  ibn_ezra = (torah + ["Psalms"]).map(book => "Ibn Ezra on {book} 3")
  (request, offered) = each<(Text, List<Text>)>(
    ("Ezra 3", ibn_ezra),
    ("Ibn Ezra on Ezra 3", ibn_ezra),
    ("רשי נט", ["Psalms", "Berakhot", "Shabbat", "Eruvin"].map(book => "Rashi on {book} 59")),
    ("Rashi Lech", ["Rashi on Genesis 12–17 (Lech Lecha)"]),
    // Rashi is on a ninth book too.
    ("Rashi 3", (torah + ["Psalms", "Berakhot", "Shabbat"]).map(book => "Rashi on {book} 3")),
  )

  tab = open_tab("/")
  ask(tab, request, by_enter: each(false, true))
  expect guesses(tab) == offered and tab.texts(role(:alert)) == [is_unclear]
  expect tab.address() == "/" and tab.count(css(".answer")) == 0
}

test "even a lone guess has to be chosen, by its link or from the suggestions" {
  tab = open_tab("/")
  if each(true, false) {
    ask(tab, "Rashi Gen 12", by_enter: true)
    expect guesses(tab) == ["Rashi on Genesis 12"] and legs(tab).is_empty()
    tab.click("Rashi on Genesis 12")
  } else {
    tab.type("Passage", "Rashi Gen 12")
    tab.click(role(:option))
  }

  expect legs(tab) == ["12: B 1"]
  expect tab.value("Passage") == "" and guesses(tab).is_empty()
}

test "a pointer that rests where the suggestions appear hasn't chosen one" {
  tab = open_tab("/")
  tab.hover("Sforno on Genesis 10–16")
  tab.paste("Passage", "Ezra 3")
  wait(1s)
  expect tab.count(role(:option)) == 6
  tab.press("enter")
  expect tab.address() == "/" and guesses(tab).size == 6
}

test "whole titles open at once, and a commentary on one book needs only its own" {
  (request, heading, leg) = each(
    ("Nachmanides שמות כ", "Ramban on Exodus 20", "20: A 2"),
    ("Mishnah Berurah 344", "Mishnah Berurah on Orach Chayim 344", "344: M 3"),
    ("תוספות ברכות פרק ט", "Tosafot on Berakhot 54–64 (HaRoeh)", "54–64: T 1b"),
    ("Shabbat 2b-5a", "Shabbat 2–5", "2–5: T 2"),
  )

  tab = open_tab("/")
  ask(tab, request, by_enter: each(false, true))
  expect tab.texts(css("h1")) == [heading] and legs(tab) == [leg]
}

test "a book's limits come above the guesses, and both go when the request is changed" {
  tab = open_tab("/")
  look_up(tab, "בראשית ס")
  expect tab.texts(css(".search p, .search a"))
    == ["Genesis has only chapters 1–50.", is_unclear, "Sforno on Genesis 1–50"]
  expect tab.address() == "/"

  tab.type("Passage", "בראשית נ")
  expect tab.count(role(:alert)) == 0 and guesses(tab).is_empty()
}

test "an example on the first screen never leads to a work that only resembles it" {
  var library = fixtures.catalog_of([fixtures.volume(1, [])])
  (title, examples) = each(("Ramban", 1), ("Notes to Ramban", 0))
  _ = library.save_work(Work { ..fixtures.book(title, 1), kind: :commentary([fixtures.genesis]) })
  expect open_with(library, "/").count(css(".examples a")) == examples
}

test "a part is answered just as its range is" {
  set_time_limit(120s)
  (request, by_range, expected) = each<(Text, Text, List<Text>)>(
    ("Rashi Lech Lecha", "Rashi Genesis 12-17", ["12–17: B 1"]),
    ("Ibn Ezra Lech Lecha", "Ibn Ezra Genesis 12-17", ["12–14: Not held", "15–17: A 1"]),
    ("Ramban Lech Lecha to Vayeshev", "Ramban Genesis 12-40", ["12–39: C 1", "40: A 1"]),
    ("Radak Noach", "Radak Genesis 6-11", ["6–11: Not held"]),
    ("משנה ברורה הלכות שבת", "Mishnah Berurah 242-344", ["242–344: M 3"]),
    ("Mishnah Berurah Hilchot Rosh Chodesh", "Mishnah Berurah 417-428", ["417–428: Not held"]),
  )

  tab = open_tab("/")
  below_heading = css(".verdict, .legs, .columns")
  look_up(tab, request)
  shown = tab.texts(below_heading)
  expect legs(tab) == expected

  look_up(tab, by_range)
  expect tab.texts(below_heading) == shown and tab.count(css(".part-names")) == 0
}

test "a suggestion and its answer name the part in the chosen script, also after a reload" {
  tab = open_tab("/")
  tab.type("Passage", "Rashi Lech")
  expect tab.texts(css(".suggestion .part-names")) == ["(Lech Lecha)"]
  tab.click(role(:option))
  tab.reload()
  expect tab.texts(css("h1")) == ["Rashi on Genesis 12–17 (Lech Lecha)"]

  tab.click("Cite in Hebrew")
  tab.type("Passage", "Rashi Lech Lecha 14")
  expect tab.texts(css("h1 .part-names")) == ["(לך לך)"]
  expect tab.texts(css(".suggestion .part-names")) == ["(מתוך לך לך)"]
}

test "a name that another book's part has is saved without a tick, and the reader chooses" {
  (tab, librarian) = (open_tab("/"), open_tab(form_of_work("Exodus")))
  add_part(librarian, 1, [("English name", "Noach"), ("Chapters", "1-2")])
  librarian.click("Save")
  ask(tab, "Rashi Noach", by_enter: true)
  expect guesses(tab) == ["Rashi on Genesis 6–11 (Noach)", "Rashi on Exodus 1–2 (Noach)"]

  ask(tab, "Rashi Exodus Noach", by_enter: true)
  expect tab.texts(css("h1")) == ["Rashi on Exodus 1–2 (Noach)"]
}

test "a request for any commentary on some of a part offers each, in the catalog's order" {
  tab = open_tab("/")
  look_up(tab, "commentary on Lech Lecha 14")
  commentaries = ["Onkelos", "Rashi", "Ibn Ezra", "Ramban", "Sforno", "Radak"]
  expect legs(tab).is_empty()
  expect guesses(tab) == commentaries.map(it => "{it} on Genesis 14 (in Lech Lecha)")
}

test "a title that's also a numeral takes a part or a number, and a part keeps its limits" {
  tab = open_tab("/")
  look_up(tab, `מ"ב הלכות שבת ש`)
  expect tab.texts(css("h1")) == ["Mishnah Berurah on Orach Chayim 300 (in Hilchot Shabbat)"]
  expect legs(tab) == ["300: M 3"]

  look_up(tab, `מ"ב מב`)
  expect tab.texts(css("h1")) == ["Mishnah Berurah on Orach Chayim 42"] and legs(tab) == ["42: M 1"]

  look_up(tab, "Ramban on Genesis Noach 51")
  expect tab.texts(role(:alert)) == ["Noach has only chapters 6–11."]
}
