import json
import test_tabs { css, open_tab }
import ../rules/fixtures {
  Sketch, catalog_of, genesis_text, lacuna, rashi_on_genesis, section, span, volume,
}
import ../rules/works { Source }
import ../steps {
  legs, look_up, open_volume, open_with, record_missing, saved_catalog, withdraw_spare,
}

with test_tabs

const tick = "I accept the loss of these passages"

const up_to_noach = "No longer whole: Bereshit, Noach"
const up_to_vayishlach = "Vayera, Chayei Sarah, Toledot, Vayetze, Vayishlach"
const from_vayeshev = "Vayeshev, Miketz, Vayigash, Vayechi"

test "withdrawing first lists what would be lost, and that is just what goes" {
  tab = open_tab("/")
  open_volume(tab, "A 1")
  tab.click("Withdraw…")

  // Ibn Ezra and Sforno on Lech Lecha aren't whole now.
  expect tab.texts(css("dialog li")) == [
    "Ibn Ezra on Genesis 1–11, 15–50 {up_to_noach}, {up_to_vayishlach}, {from_vayeshev}",
    "Ramban on Genesis 40–50 No longer whole: {from_vayeshev}",
    "Sforno on Genesis 1–11, 15–50 {up_to_noach}, {up_to_vayishlach}, {from_vayeshev}",
    "Ibn Ezra on Genesis 12–14",
    "Sforno on Genesis 12–14",
  ]

  expect tab.texts(css("dialog .damaged li"))
    == ["Ibn Ezra on Genesis 12–14", "Sforno on Genesis 12–14"]
  expect tab.is_disabled("Withdraw")
  tab.click(tick)
  tab.click("Withdraw")
  expect tab.is_visible("A 1 has been withdrawn.")

  look_up(tab, "Ramban on Genesis")
  expect legs(tab) == ["1–39: C 1", "40–50: Not held"]
  expect tab.texts(css(".gap p"))[..2] == ["A 1 has been withdrawn.", "C 1 has pages missing here."]
  look_up(tab, "Rashi on Genesis")
  expect legs(tab) == ["1–50: B 1"] and tab.texts(css(".copies .shelf-mark")) == ["B 1"]

  tab.click("Works")
  tab.click("Sforno")
  expect tab.texts(css(".carriers a")) == ["A 2", "A 3", "A 5"]
}

test "backing out changes nothing, and forgets the tick" {
  tab = open_tab("/")
  open_volume(tab, "A 1")
  tab.click("Withdraw…")
  tab.click(tick)
  if each(true, false) { tab.click("Keep it") } else { tab.press("escape") }

  tab.click("Withdraw…")
  expect not tab.is_checked(tick) and tab.is_disabled("Withdraw")
}

test "a withdrawn volume can be put back, or deleted" {
  tab = open_tab("/")
  withdraw_spare(tab, "T 1b")
  tab.click("Put it back")
  look_up(tab, "Berakhot 2")
  expect legs(tab) == ["2: T 1b"]

  withdraw_spare(tab, "T 1b")
  tab.click("Delete its record")
  tab.click("Delete")
  expect tab.count(css("tbody .shelf-mark")) == 20
}

test "when another tab withdraws the twin, an open question lists the new losses" {
  (first, second) = (open_tab("/"), open_tab("/"))
  open_volume(first, "T 1")
  first.click("Withdraw…")
  expect first.is_visible("Nothing would be lost. All that it holds is in other volumes.")

  withdraw_spare(second, "T 1b")
  expect first.texts(css("dialog li > bdi"))
    == ["Berakhot 2–64", "Rashi on Berakhot 2–64", "Tosafot on Berakhot 2–64"]
  expect first.count(css("dialog .broken-parts")) == 3
  expect first.is_disabled("Withdraw")
}

test "a tick doesn't carry over to a longer list" {
  (first, second) = (open_tab("/"), open_tab("/"))
  open_volume(first, "B 2")
  first.click("Withdraw…")
  first.click(tick)
  expect first.is_checked(tick)

  withdraw_spare(second, "D 1")
  expect first.texts(css("dialog li")).has("Numbers 1–36")
  expect not first.is_checked(tick) and first.is_disabled("Withdraw")
}

const shabbat: List<Text> = ["Shabbat 2–157", "Rashi on Shabbat 2–157", "Tosafot on Shabbat 2–157"]

test "an only copy that has lost a leaf is listed as damaged, and waits for the tick" {
  tab = open_tab("/")
  record_missing(tab, "T 2", "101-102")
  tab.click("Withdraw…")
  expect tab.is_disabled("Withdraw")
  expect tab.texts(css("dialog li")) == shabbat and tab.texts(css("dialog .damaged li")) == shabbat

  tab.click(tick)
  tab.click("Withdraw")
  expect tab.is_visible("T 2 has been withdrawn.")
}

test "a damaged passage is listed only once no volume has it whole" {
  tab = open_tab("/")
  open_volume(tab, "C 1")
  tab.click("Withdraw…")
  expect tab.texts(css("dialog li")) == ["Ramban on Genesis 12–14 No longer whole: Lech Lecha"]
  expect tab.count(css("dialog .damaged")) == 0

  open_volume(tab, "A 1")
  tab.click("Withdraw…")
  tab.click(tick)
  tab.click("Withdraw")
  open_volume(tab, "C 1")
  tab.click("Withdraw…")
  expect tab.texts(css("dialog li")) == [
    "Ramban on Genesis 1–39 {up_to_noach}, Lech Lecha, {up_to_vayishlach}",
    "Ramban on Genesis 40–50",
  ]
  expect tab.texts(css("dialog .damaged li")) == ["Ramban on Genesis 40–50"]
}

test "when another tab finds the twin damaged too, both are damaged only copies" {
  (first, second) = (open_tab("/"), open_tab("/"))
  record_missing(first, "T 1", "11-12")
  first.click("Withdraw…")
  expect first.is_visible("Nothing would be lost. All that it holds is in other volumes.")

  record_missing(second, "T 1b", "21-22")
  second.click("Withdraw…")
  for tab in [first, second] {
    expect tab.texts(css("dialog .damaged li"))
      == ["Berakhot 2–64", "Rashi on Berakhot 2–64", "Tosafot on Berakhot 2–64"]
    expect tab.count(css("dialog li")) == 3 and tab.is_disabled("Withdraw")
  }
}

test "a tick for whole passages doesn't carry over when they turn out to be damaged" {
  (first, second) = (open_tab("/"), open_tab("/"))
  open_volume(first, "T 2")
  first.click("Withdraw…")
  first.click(tick)

  record_missing(second, "T 2", "101-102")
  expect first.texts(css("dialog .damaged li")) == shabbat
  expect not first.is_checked(tick) and first.is_disabled("Withdraw")
}

test "a tick outlasts a change that leaves both lists as they were" {
  (first, second) = (open_tab("/"), open_tab("/"))
  open_volume(first, "A 1")
  first.click("Withdraw…")
  first.click(tick)

  withdraw_spare(second, "T 1b")
  expect first.is_checked(tick) and not first.is_disabled("Withdraw")
}

test "a volume that has no pages left is withdrawn without a tick" {
  tab = open_tab("/")
  record_missing(tab, "T 3", "1-100")
  record_missing(tab, "T 3", "101-208")
  tab.click("Withdraw…")
  expect tab.count(css("dialog li")) == 0 and not tab.is_visible(tick)

  tab.click("Withdraw")
  expect tab.is_visible("T 3 has been withdrawn.")
}

test "a damaged only copy is marked wherever only copies are shown, and still isn't held" {
  tab = open_tab("/")
  record_missing(tab, "T 2", "101-102")
  expect tab.texts(css(".only-copies p")) == [
    "The following are damaged. Parts of them may survive here, and the library has no whole copy.",
  ]
  expect tab.texts(css(".only-copies .damaged li")) == shabbat
  expect tab.count(css(".only-copies li")) == 3

  tab.visit("/")
  expect tab.texts(css(".at-risk .shelf-mark")) == ["A 1", "T 2"]
  expect tab.texts(css(".at-risk article:last-child .damaged li")) == shabbat
  expect tab.count(css(".at-risk article:last-child li")) == 3

  tab.visit("/volumes")
  row = tab.texts(css("tbody .shelf-mark")).find("T 2") else panic("T 2 isn't listed")
  expect tab.texts(css("tbody td:last-child"))[row] == "468"

  look_up(tab, "Tosafot on Shabbat 150")
  expect legs(tab) == ["150: Not held"]
}

// The lines that a plain model expects, worked out a chapter at a time.
fn lines_for(is_hebrew: Bool, is_lost: fn(Source, Int) -> Bool) -> List<Text> {
  numerals = (if is_hebrew { "- א ב ג ד ה ו ז ח" } else { "- 1 2 3 4 5 6 7 8" }).words().list()
  on = if is_hebrew { "על" } else { "on" }
  var lines = List<Text>()
  for (source, name) in [(genesis_text, "Genesis"), (rashi_on_genesis, "Rashi {on} Genesis")] {
    var written = ""
    for chapter in 1..=8 {
      if not is_lost(source, chapter) { continue }
      if not is_lost(source, chapter - 1) {
        written.add("{if written.is_empty() { name } else { "," }} {numerals[chapter]}")
      } else if not is_lost(source, chapter + 1) {
        written.add("–{numerals[chapter]}")
      }
    }

    if not written.is_empty() { lines.push(written) }
  }

  lines
}

test "in any library, the lines before a withdrawal or an edit are just what then goes" (
  sketch: Sketch,
  other: Sketch,
  is_edit: Bool,
  is_hebrew: Bool,
) {
  set_time_limit(5m)
  first = Sketch { ..sketch, is_withdrawn: false }
  before = catalog_of(fixtures.sketched_volumes([first, other]))
  id = before.volumes.keys()[0]

  // The edit removes the second section, with any tear that's only there.
  kept = Sketch {
    ..first,
    sections: [first.sections[0]; 2],
    torn_chapter: if first.tear == :in_second { none } else { first.torn_chapter },
    is_withdrawn: not is_edit,
  }

  whole = lines_for(is_hebrew, (source, at) => {
    first.has(source, at) and not kept.has(source, at) and not other.has(source, at)
  })

  damaged = lines_for(is_hebrew, (source, at) => {
    is_damaged = first.has_part(source, at) and not first.has(source, at)
    is_damaged and not kept.has_part(source, at) and not other.has(source, at)
  })

  mended = lines_for(is_hebrew, (source, at) => kept.has(source, at) and not first.has(source, at))
  tab = open_with(before, "/volumes/{Int(id)}{if is_edit { "/edit" } else { "" }}")
  if is_hebrew { tab.click("Cite in Hebrew") }
  tab.click(if is_edit { "Remove section 2" } else { "Withdraw…" })
  expect tab.texts(css("form .passages li")) == whole + damaged + mended
  expect tab.texts(css("form .damaged li")) == damaged
  expect tab.texts(css("form .mended li")) == mended

  button = if is_edit { "Save" } else { "Withdraw" }
  needs_tick = not (whole + damaged).is_empty()
  expect tab.is_disabled(button) == (needs_tick or not mended.is_empty())
  if needs_tick { tab.click(tick) }
  if not mended.is_empty() { tab.click("Count these as held again") }
  tab.click(button)

  var expected = before.volumes
  if is_edit { expected[id].sections.truncate(1) } else { expected[id].is_withdrawn = true }
  expect saved_catalog(tab).volumes == expected
}

test "a tab that missed the twin's withdrawal is refused, and is then shown what would be lost" {
  twins = fixtures.catalog_of_copies(["V 1", "V 2"])
  var alone = copy twins
  alone.withdraw(twins.volumes.keys()[1], Losses {})

  tab = open_with(twins, "/volumes")
  tab.click("V 1")
  tab.click("Withdraw…")
  tab.store(:unsent, "catalog", json.encode(alone), is_heard: false)
  tab.click("Withdraw")
  expect saved_catalog(tab) == alone
  expect tab.texts(css("dialog li")) == ["Genesis 1–50"] and tab.is_disabled("Withdraw")
}

test "an edit names just the parts that it would break, in the chosen script" {
  tab = open_tab("/")
  open_volume(tab, "M 5")
  tab.click("Edit")
  tab.type("Simanim", "429-500")
  expect tab.texts(css(".loss li"))
    == ["Orach Chayim 501–529", "Mishnah Berurah on Orach Chayim 501–529"]

  tab.type("Simanim", "429-490")
  expect tab.texts(css(".loss li")) == [
    "Orach Chayim 491–529 No longer whole: Hilchot Pesach",
    "Mishnah Berurah on Orach Chayim 491–529 No longer whole: Hilchot Pesach",
  ]

  expect tab.is_disabled("Save")
  tab.click(tick)
  tab.click("Cite in Hebrew")
  expect tab.texts(css(".broken-parts bdi")) == ["הלכות פסח", "הלכות פסח"]
  expect not tab.is_disabled("Save")
}

const none_left = "No page of its contents is left."

test "a volume that has lost every page says so, and not that it's all in other volumes" {
  tab = open_tab("/")
  record_missing(tab, "T 3", "1-208")
  expect tab.texts(css(".only-copies p")) == [none_left]
  tab.click("Withdraw…")
  expect tab.texts(css("dialog p")) == ["Nothing would be lost. {none_left}"]
  expect not tab.is_visible(tick) and not tab.is_disabled("Withdraw")

  open_volume(tab, "D 1")
  tab.click("Withdraw…")
  expect tab.is_visible("Nothing would be lost. All that it holds is in other volumes.")
}

// Each of the six places is five pages, and each section has two. The last two are in neither.
test "a volume is said to be in other volumes only if some of it is left, and they have it" (
  is_missing: [Bool; 6],
  has_twin: Bool,
) {
  set_time_limit(5m)
  sections: List<volumes.Section> = [section(span(1, 1)), section(span(2, 2))]
  runs = List.filled_by(6, i => i).filter(i => is_missing[i]).map(i => span(i * 5 + 1, i * 5 + 5))
  torn = volume(1, sections, missing: runs.map(pages => lacuna(pages)))
  library = catalog_of([torn, Volume { ..volume(2, sections), is_withdrawn: not has_twin }])
  is_empty = is_missing[..4].all(it => it)

  tab = open_with(library, "/volumes/{Int(library.volumes.keys()[0])}")
  tab.click("Withdraw…")
  for place in [".only-copies", "dialog"] {
    said = tab.texts(css(place)).join("")
    expect said.contains(none_left) == is_empty
    expect (said.contains("in another volume") or said.contains("in other volumes"))
      == (has_twin and not is_empty)
  }

  expect tab.is_disabled("Withdraw") == not (is_empty or has_twin)
}
