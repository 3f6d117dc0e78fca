import json
import test_tabs { BrowserTab, css, open_tab, role }
import ../rules/catalog { Catalog }
import ../rules/fixtures { catalog_of_copies }
import ../rules/losses { Losses }
import ../rules/sample { volume_marked }
import ../steps {
  choose, count_chosen, filter_shelf, legs, look_up, open_volume, open_with, saved_catalog,
  search_list, withdraw_spare,
}

with test_tabs

const ask = "Withdraw the spares…"
const none_would_go = "None of the chosen volumes would go."

fn ask_about(shelf_marks: [Str]) -> BrowserTab {
  tab = open_tab("/volumes")
  choose(tab, shelf_marks)
  tab.click(ask)
  tab
}

fn going(tab: BrowserTab) -> List<Text> { tab.texts(css(".going .shelf-mark")) }

fn staying(tab: BrowserTab) -> List<Text> {
  (marks, reasons) = (tab.texts(css(".staying .shelf-mark")), tab.texts(css(".staying small")))
  List.filled_by(marks.size, i => "{marks[i]}: {reasons[i]}")
}

// Whether what's saved differs from a catalog only in that these have been withdrawn.
fn has_withdrawn(tab: BrowserTab, marks: [Str], from: Catalog = state.sample_library) -> Bool {
  var expected = from.stand_in()
  for id, it in from.volumes {
    if marks.has(it.shelf_mark) { expected.volumes[id].is_withdrawn = true }
  }

  tab.stored(:unsent, "catalog") == json.encode(expected)
}

test "the spares go together, for good, and the choice is cleared" {
  tab = ask_about(["T 1", "D 1"])
  expect count_chosen(tab) == "2 chosen"
  expect going(tab) == ["D 1", "T 1"] and staying(tab).is_empty()
  expect tab.count(css("dialog input")) == 0

  tab.click("Withdraw")
  expect tab.is_visible("2 volumes have been withdrawn.") and tab.count(css("dialog")) == 0
  expect count_chosen(tab) == "0 chosen" and tab.count(css("tbody :checked")) == 0

  tab.reload()
  expect has_withdrawn(tab, ["D 1", "T 1"])
  row = tab.texts(css("tbody .shelf-mark")).find("T 1b") else panic("T 1b isn't listed")
  expect tab.texts(css("tbody td:last-child"))[row] == "189"
  look_up(tab, "Berakhot 2")
  expect legs(tab) == ["2: T 1b"]
}

test "volumes that have chapters only there stay, with their counts" {
  tab = ask_about(["T 2", "T 1", "C 1"])
  expect going(tab) == ["T 1"]
  expect staying(tab)
    == ["C 1: It has 3 chapters only there.", "T 2: It has 468 chapters only there."]

  tab.click("Withdraw")
  expect tab.is_visible("1 volume has been withdrawn.") and has_withdrawn(tab, ["T 1"])
}

test "a whole page of worn volumes can be chosen" {
  tab = open_tab("/volumes")
  filter_shelf(tab, "Worn")
  tab.click("Choose this page")
  expect tab.texts(css("tbody tr:has(:checked) .shelf-mark")) == ["A 1", "T 1", "T 2"]

  tab.click(ask)
  expect going(tab) == ["T 1"]
  expect staying(tab)
    == ["A 1: It has 111 chapters only there.", "T 2: It has 468 chapters only there."]
  tab.click("Withdraw")
  expect has_withdrawn(tab, ["T 1"])
}

test "if none would go it can't be confirmed, and with none chosen it can't be asked" {
  tab = ask_about(["M 3"])
  expect tab.is_visible(none_would_go) and tab.is_disabled("Withdraw")
  expect going(tab).is_empty() and staying(tab) == ["M 3: It has 206 chapters only there."]

  tab.click("Cancel")
  choose(tab, ["M 3"])
  expect tab.is_disabled(ask)
}

test "declining keeps the choice, and a search leaves out what it hides" {
  tab = open_tab("/volumes")
  choose(tab, ["D 1", "T 1"])
  tab.click("Edition")
  tab.click(ask)
  expect going(tab) == ["D 1", "T 1"]
  if each(true, false) { tab.click("Cancel") } else { tab.press("escape") }
  expect tab.count(css("dialog")) == 0 and tab.stored(:unsent, "catalog") is none
  expect tab.is_checked("Choose D 1") and tab.is_checked("Choose T 1")

  search_list(tab, "Vilna Talmud")
  tab.click(ask)
  expect going(tab) == ["T 1"] and staying(tab).is_empty()
  tab.click("Withdraw")
  expect has_withdrawn(tab, ["T 1"])

  search_list(tab, "")
  expect count_chosen(tab) == "0 chosen"
}

test "one that's already withdrawn isn't listed, and one that went can be put back" {
  tab = open_tab("/")
  for shelf_mark in ["T 3", "M 1"] {
    open_volume(tab, shelf_mark)
    tab.click("Add another copy")
    tab.type("Shelf mark", "{shelf_mark}b")
    tab.click("Save")
  }

  with_gifts = saved_catalog(tab)
  withdraw_spare(tab, "D 1")
  tab.click("Volumes")
  choose(tab, ["T 3b", "D 1", "M 1b"])
  tab.click(ask)
  expect going(tab) == ["M 1b", "T 3b"] and staying(tab).is_empty()
  tab.click("Withdraw")
  expect tab.is_visible("2 volumes have been withdrawn.")

  tab.click("T 3b")
  tab.click("Put it back")
  expect has_withdrawn(tab, ["M 1b", "D 1"], from: with_gifts)
}

test "of twins that are both chosen, one stays, and says why" {
  tab = ask_about(["T 1b", "T 1"])
  expect going(tab) == ["T 1"]
  expect staying(tab) == ["T 1b: It will have 189 chapters only there, once the others have gone."]

  tab.click("Withdraw")
  look_up(tab, "Tosafot on Berakhot")
  expect has_withdrawn(tab, ["T 1"]) and legs(tab) == ["2–64: T 1b"]
}

test "the question has the shelf list's order of marks, however the list is sorted or paged" {
  marks = ["Z", "ב 2", "A 10", "b 1", "A 9b", "א 10", "A 9", "C-2", "א 2", "C 3", "É 1", "F 1"]
  tab = open_with(catalog_of_copies(marks), "/volumes")
  in_order = tab.texts(css("tbody .shelf-mark"))
  tab.click("Choose this page")
  choose(tab, ["Z"])
  tab.click("Shelf mark")
  tab.type("Rows per page", "10")
  tab.click(ask)
  expect going(tab) == in_order.filter(it => it != "Z")
}

test "when two tabs each ask about one twin, the second finds that none would go" {
  (first, second) = (ask_about(["T 1"]), ask_about(["T 1b"]))
  expect going(first) == ["T 1"] and going(second) == ["T 1b"]

  first.click("Withdraw")
  expect second.is_visible(none_would_go) and second.is_disabled("Withdraw")
  expect staying(second) == ["T 1b: It has 189 chapters only there."]
}

test "a tab that missed a withdrawal withdraws none, and is then shown what can still go" {
  (gone, reason, still_going) = each(
    (2, "Nothing was withdrawn, since these are no longer all spare.", "B"),
    (1, "Nothing was withdrawn, since another tab has changed one of these.", "A"),
  )

  var library = catalog_of_copies(["A", "B", "C"])
  tab = open_with(library, "/volumes")
  choose(tab, ["A", "B"])
  tab.click(ask)
  library.withdraw(library.volumes.keys()[gone], Losses {})
  tab.store(:unsent, "catalog", json.encode(library), is_heard: false)
  tab.click("Withdraw")
  expect saved_catalog(tab) == library and tab.texts(role(:alert)) == [reason]
  expect going(tab) == [still_going] and count_chosen(tab) == "2 chosen"

  tab.click("Withdraw")
  expect has_withdrawn(tab, [still_going], from: library)
}

test "a volume that was listed as staying stays, though it has become spare unheard" {
  tab = ask_about(["D 1", "T 3"])
  var library = copy state.sample_library
  eruvin = volume_marked("T 3")
  _ = library.save_volume(Volume { ..eruvin, id: VolumeId(catalog.new_id), shelf_mark: "T 3b" })
  tab.store(:unsent, "catalog", json.encode(library), is_heard: false)
  tab.click("Withdraw")
  expect has_withdrawn(tab, ["D 1"], from: library)
}

test "on a phone, a long question opens at the volumes that go" {
  tab = open_tab("/volumes")
  tab.resize(360, 740)
  tab.click("Choose this page")
  tab.click(ask)
  expect 0.0 < tab.bounding_box(css(".going")).y < 370.0
  expect not tab.overflows_horizontally(css("dialog"))

  tab.click("Withdraw")
  expect has_withdrawn(tab, ["D 1", "T 1"])
}

test "a whole book stays in place of two that overlap, until it's worn" {
  set_time_limit(120s)
  tab = open_tab("/")
  for (shelf_mark, chapters) in [("R 1", "1-50"), ("R 2", "1-30"), ("R 3", "20-50")] {
    tab.visit("/volumes/new")
    for (field, text) in [
      ("Shelf mark", shelf_mark),
      ("Edition", "Torah and Psalms (Jerusalem, 1962)"),
      ("Book", "Genesis"),
      ("Main text", "Radak"),
      ("Chapters", chapters),
      ("Pages", "1-100"),
    ] {
      tab.type(field, text)
    }

    tab.click("Save")
  }

  then = "chapters only there, once the others have gone."
  tab.visit("/volumes")
  choose(tab, ["R 1", "R 2", "R 3"])
  tab.click(ask)
  expect going(tab) == ["R 2", "R 3"] and staying(tab) == ["R 1: It will have 50 {then}"]

  for step in ["Cancel", "Choose R 3", ask] { tab.click(step) }
  expect going(tab) == ["R 2"] and staying(tab) == ["R 1: It will have 19 {then}"]

  for step in ["Cancel", "R 1", "Edit"] { tab.click(step) }
  tab.type("Condition", "Worn")
  for step in ["Save", "Volumes"] { tab.click(step) }
  choose(tab, ["R 1", "R 2", "R 3"])
  tab.click(ask)
  expect going(tab) == ["R 1"]
  expect staying(tab) == ["R 2: It will have 19 {then}", "R 3: It will have 20 {then}"]
}
