// Steps that the page tests share.
import json
import test_tabs { BrowserTab, css, in_row, open_tab, wait }
import ./rules/catalog { Catalog }
import ./rules/sample { edition_id, volume_marked, work_id }

// These are addresses in the sample.
pub fn page_of_work(title: Str) -> Text { "/works/{Int(work_id(title))}" }

pub fn form_of_work(title: Str) -> Text { "{page_of_work(title)}/edit" }

pub fn page_of_volume(shelf_mark: Str) -> Text { "/volumes/{Int(volume_marked(shelf_mark).id)}" }

pub fn form_of_volume(shelf_mark: Str) -> Text { "{page_of_volume(shelf_mark)}/edit" }

pub fn form_of_edition(title: Str) -> Text { "/sets/{Int(edition_id(title))}/edit" }

pub fn link_to(work: Str, book: Str, range: Str) -> Text {
  "/?work={Int(work_id(work))}&book={Int(work_id(book))}&range={range}"
}

pub fn open_with(library: Catalog, address: Str) -> BrowserTab {
  tab = open_tab("/backup")
  tab.store(:unsent, "catalog", json.encode(library))
  tab.visit(address)
  tab
}

pub fn saved_catalog(tab: BrowserTab) -> Catalog {
  json.decode<Catalog>(tab.stored(:unsent, "catalog") else "")
}

pub fn look_up(tab: BrowserTab, request: Str) {
  tab.visit("/")
  tab.type("Passage", request)
  tab.click("Look up")
}

pub fn guesses(tab: BrowserTab) -> List<Text> { tab.texts(css(".guesses a")) }

// Each leg of the answer, as its range and its shelf mark.
pub fn legs(tab: BrowserTab) -> List<Text> {
  (ranges, headings) = (tab.texts(css(".leg .range")), tab.texts(css(".leg h2 > a, .leg.gap h2")))
  List.filled_by(ranges.size, i => "{ranges[i]}: {headings[i]}")
}

// What the bar in one row of a list shows.
pub fn bar(tab: BrowserTab, list: Str, row: Int) -> Text {
  tab.attribute(css("{list} li:nth-child({row}) .bar"), "aria-label") else ""
}

pub fn open_volume(tab: BrowserTab, shelf_mark: Str) {
  tab.visit("/volumes")
  tab.click(shelf_mark)
}

// For a volume that has no only copies.
pub fn withdraw_spare(tab: BrowserTab, shelf_mark: Str) {
  open_volume(tab, shelf_mark)
  tab.click("Withdraw…")
  tab.click("Withdraw")
}

// Chooses one more work in a field that takes several.
pub fn pick(tab: BrowserTab, field: Str, title: Str) {
  tab.type(field, title)
  tab.press_in(field, "enter")
}

// Leaves the chapters on either side blank.
pub fn record_missing(tab: BrowserTab, shelf_mark: Str, pages: Str) {
  open_volume(tab, shelf_mark)
  tab.click("Record missing pages")
  tab.type("Pages", pages)
  tab.click("Save")
}

// Adds a row to a book's form. `place` is the place that it will have there.
pub fn add_part(tab: BrowserTab, place: Int, entries: [(Str, Str)]) {
  tab.click("Add a part")
  for (field, text) in entries { tab.type(in_row("Part {place}", field), text) }
}

// Ticks these volumes on the shelf list, or unticks them.
pub fn choose(tab: BrowserTab, shelf_marks: [Str]) {
  for shelf_mark in shelf_marks { tab.click("Choose {shelf_mark}") }
}

pub fn count_chosen(tab: BrowserTab) -> Text { tab.texts(css(".choice [role=status]"))[0] }

pub fn search_list(tab: BrowserTab, words: Str) {
  tab.type("Search", words)
  wait(1s)
}

pub fn filter_shelf(tab: BrowserTab, condition: Str) {
  tab.click("Filter by Condition")
  tab.click(condition)
  tab.press("escape")
}
