import test_tabs { BrowserTab, css, in_row, open_tab, role }
import ../rules/fixtures { span }
import ../rules/sample { edition_id, work_id }
import ../rules/spans { Span }
import ../rules/volumes { Section }
import ../rules/works { WorkId }
import ../steps {
  bar, choose, legs, look_up, open_volume, open_with, page_of_volume, record_missing,
}

with test_tabs

fn begin(shelf_mark: Str, pages: Str) -> BrowserTab {
  tab = open_tab("/")
  open_volume(tab, shelf_mark)
  tab.click("Record missing pages")
  tab.type("Pages", pages)
  tab
}

test "recorded pages stop counting, until they're found" {
  tab = begin("E 1", "221-235")
  expect tab.texts(css("dialog .damage")) == ["Psalms 1–41, with its margins"]

  tab.type("Psalms: chapter on p. 220", "כב")
  tab.type("Psalms: chapter on p. 236", "24")
  expect tab.texts(css("dialog .damage")) == ["Psalms 22–24, with its margins"]
  expect tab.texts(css("dialog li"))
    == ["Rashi on Psalms 22–24", "Ibn Ezra on Psalms 22–24", "Radak on Psalms 22–24"]

  tab.click("Save")
  look_up(tab, "Radak on Psalms 20-30")
  expect legs(tab) == ["20–21: E 1", "22–24: Not held", "25–30: E 1"]

  open_volume(tab, "E 1")
  tab.click("Found pp. 221–235")
  tab.click("They're back")
  look_up(tab, "Radak on Psalms 20-30")
  expect legs(tab) == ["20–30: E 1"]
}

test "pages that cross from one book to the next ask about each" {
  tab = begin("B 1", "495-512")
  tab.type("Genesis: chapter on p. 494", "50")
  tab.type("Exodus: chapter on p. 513", "2")
  tab.click("Save")
  expect tab.texts(css(".missing .damage"))
    == ["Genesis 50, with its margins", "Exodus 1–2, with its margins"]
}

test "widening the pages doesn't keep a chapter that was read from another page" {
  tab = open_tab("/")
  open_volume(tab, "A 1")
  tab.click("Edit pp. 115–136")
  expect tab.value("Genesis: chapter on p. 114") == "12"

  tab.type("Pages", "95-136")
  expect tab.value("Genesis: chapter on p. 94") == ""
  tab.click("Save")
  expect tab.texts(css(".missing .damage")) == ["Genesis 1–14, with its margins"]
}

test "mistakes are explained, and nothing is saved" {
  tab = begin("E 2", "30-20")
  tab.click("Save")
  expect tab.texts(role(:alert))
    == ["Give the pages as a number, or as a range from low to high, such as 12-15."]

  tab.type("Pages", "20-30")
  tab.type("Psalms: chapter on p. 19", "2")
  tab.click("Save")
  expect tab.texts(role(:alert)) == ["Page 19 has to be somewhere in 42–89."]

  tab.type("Psalms: chapter on p. 19", "50")
  tab.type("Psalms: chapter on p. 31", "45")
  tab.click("Save")
  expect tab.texts(role(:alert))
    == ["The chapter before the missing pages can't be later than the one after."]

  tab.click("Cancel")
  expect tab.is_visible("None are recorded.")
}

test "saying that pages are back doesn't bring back others that were added to their run meanwhile" {
  (first, second) = (open_tab(page_of_volume("A 1")), open_tab(page_of_volume("A 1")))
  first.click("Found pp. 115–136")
  second.click("Edit pp. 115–136")
  second.type("Pages", "115-300")
  second.click("Save")

  first.click("They're back")
  expect first.texts(css(".missing li strong")) == ["pp. 115–300"]
}

test "Back asks before what was typed about missing pages is lost" {
  tab = begin("E 1", "221-235")
  tab.back()
  expect tab.browser_messages() == ["Leave without saving?"] and tab.value("Pages") == "221-235"

  tab.click("Save")
  tab.back()
  expect tab.address() == "/volumes" and tab.browser_messages().size == 1
}

const sforno = work_id("Sforno")
const radak = work_id("Radak")

fn on_genesis(work: WorkId, chapters: Span, pages: Span) -> Section {
  Section { contents: Contents { book: work_id("Genesis"), chapters, main: work }, pages }
}

// The parashot divide in the middle of chapter 6.
const by_parashah: List<Section> = [
  on_genesis(radak, span(1, 6), span(1, 55)),
  on_genesis(radak, span(6, 11), span(56, 110)),
]

// The sample, with R 1, R 2 and so on in the set "Torah and Psalms".
fn with_volumes(bindings: [List<Section>]) -> BrowserTab {
  var library = sample.library()
  edition = edition_id("Torah and Psalms")
  for i, sections in bindings {
    volume = Volume { ..fixtures.volume(0, sections), shelf_mark: "R {i + 1}", edition }
    _ = library.save_volume(volume)
  }

  open_with(library, "/")
}

fn tear_chapter_six(tab: BrowserTab) {
  open_volume(tab, "R 1")
  tab.click("Record missing pages")
  tab.type("Pages", "53-54")
  for page in [52, 55] { tab.type("Genesis: chapter on p. {page}", "6") }
  expect tab.texts(css("dialog .damage")) == ["Radak on Genesis 6"]
  tab.click("Save")
}

test "a torn chapter isn't held, though it runs on into the next section" {
  set_time_limit(120s)
  tab = with_volumes([by_parashah])
  tear_chapter_six(tab)
  look_up(tab, "Radak on Parashat Bereshit")
  expect legs(tab) == ["1–5: R 1", "6: Not held"]
  look_up(tab, "Radak on Noach")
  expect legs(tab) == ["6: Not held", "7–11: R 1"]
  tab.click("Sets")
  expect tab.texts(in_row("Torah and Psalms", css("li"))) == ["Radak on Genesis 6"]

  tab.click("Volumes")
  expect tab.texts(in_row("R 1", css("td:last-child"))) == ["11"]
  tab.click("R 1")
  expect bar(tab, "article:nth-of-type(2)", 1) == "Pages missing: 6; Only copy: 7–11"
  tab.click("Withdraw…")
  expect tab.texts(css("dialog li")) == ["Radak on Genesis 1–5, 7–11", "Radak on Genesis 6"]
  expect tab.texts(css("dialog .damaged li")) == ["Radak on Genesis 6"]

  for step in ["Keep it", "Found pp. 53–54", "They're back"] { tab.click(step) }
  look_up(tab, "Radak on Genesis 1-11")
  expect legs(tab) == ["1–11: R 1"]
}

test "the whole copy of such a chapter isn't a spare, and the torn one is" {
  set_time_limit(120s)
  tab = with_volumes([by_parashah, [on_genesis(radak, span(1, 11), span(1, 110))]])
  tear_chapter_six(tab)
  open_volume(tab, "R 2")
  tab.click("Withdraw…")
  expect tab.texts(css("dialog li > bdi")) == ["Radak on Genesis 6"] and tab.is_disabled("Withdraw")

  tab.visit("/volumes")
  choose(tab, ["R 2"])
  tab.click("Withdraw the spares…")
  expect tab.texts(css(".staying small")) == ["It has 1 chapter only there."]
  expect tab.is_disabled("Withdraw")

  tab.click("Cancel")
  choose(tab, ["R 1"])
  tab.click("Withdraw the spares…")
  expect tab.texts(css(".going .shelf-mark")) == ["R 1"]
  expect tab.texts(css(".staying .shelf-mark")) == ["R 2"]
}

test "a section that's gone costs its work the chapter that it shared, and costs no other work" {
  set_time_limit(120s)
  tab = with_volumes([by_parashah + [on_genesis(sforno, span(1, 14), span(111, 200))]])
  record_missing(tab, "R 1", "1-55")
  tab.click("Withdraw…")
  expect tab.texts(css("dialog .damaged li")) == ["Radak on Genesis 6"]

  look_up(tab, "Radak on Genesis 1-11")
  expect legs(tab) == ["1–6: Not held", "7–11: R 1"]
  look_up(tab, "Sforno on Genesis 1-14")
  expect legs(tab) == ["1–14: R 1"]
}

test "removing the torn section doesn't make such a chapter whole without a tick" {
  tab = with_volumes([by_parashah])
  tear_chapter_six(tab)
  for step in ["Edit", "Remove section 1", "I accept the loss of these passages"] {
    tab.click(step)
  }

  expect tab.texts(css(".loss li")) == ["Radak on Genesis 1–5"]
  expect tab.texts(css(".mended li")) == ["Radak on Genesis 6"] and tab.is_disabled("Save")
}
