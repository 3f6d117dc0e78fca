import test_tabs { BrowserTab, css, open_tab, role }
import ../rules/fixtures { catalog_of, rashi, section, span, volume }
import ../rules/sample { volume_marked }
import ../steps {
  form_of_edition, form_of_volume, form_of_work, legs, look_up, page_of_volume, saved_catalog,
  withdraw_spare,
}

with test_tabs

fn start_empty(tab: BrowserTab) {
  tab.click("Backup")
  tab.click("Start an empty catalog")
  tab.click("Replace")
}

fn choose_file(tab: BrowserTab, bytes: [u8]) {
  tab.add_file("backup.json", "application/json", bytes)
  tab.type(css("input[type=file]"), "backup.json")
}

test "a backup brings back the catalog, with its damage and its withdrawals" {
  tab = open_tab("/")
  withdraw_spare(tab, "T 1b")
  tab.click("Backup")
  tab.click("Download a backup")
  files = tab.downloads()
  expect files[0].name == "otzar-2027-03-01.json"

  start_empty(tab)
  choose_file(tab, files[0].body)
  expect tab.is_visible(
    "The present 0 works, 0 editions and 0 volumes will be replaced by 18 works, 7 editions and 21 volumes."
  )

  tab.click("Replace")
  look_up(tab, "Berakhot")
  expect legs(tab) == ["2–64: T 1"]
  look_up(tab, "Sforno on Genesis 13")
  expect legs(tab) == ["13: Not held"]
}

test "a wrong file, or a change of mind, leaves the catalog alone" {
  tab = open_tab("/backup")
  choose_file(tab, each("", "\{}", "[1, 2]").bytes)
  expect tab.is_visible(
    "That file isn't a backup of a catalog, or it's damaged. Nothing was changed."
  )

  tab.click("Start an empty catalog")
  tab.click("Cancel")
  expect tab.texts(css(".size")) == ["The catalog has 18 works, 7 editions and 21 volumes."]
}

test "every screen of an empty catalog says so, and a first volume can be entered and found" {
  tab = open_tab("/")
  start_empty(tab)
  tab.click("Sets")
  expect tab.is_visible("There are no editions yet.")
  tab.click("Volumes")
  expect tab.is_visible("There are no volumes yet.")
  tab.click("Works")
  expect tab.is_visible("There are no works yet. Begin with a book.")

  enter(tab, "Add a work", [("English title", "Ruth"), ("Numbered", "4")])
  enter(tab, "Add an edition", [("Title", "Megillot")])
  enter(tab, "Add a volume", [
    ("Shelf mark", "1"), ("Edition", "Megillot"), ("Book", "Ruth"), ("Pages", "1-9"),
  ])
  look_up(tab, "Ruth 2")
  expect legs(tab) == ["2: 1"]
}

fn enter(tab: BrowserTab, link: Str, entries: [(Str, Str)]) {
  tab.click("Find")
  tab.click(link)
  for (field, text) in entries { tab.type(field, text) }
  tab.click("Save")
}

test "a saved catalog that can't be read is reported" {
  tab = open_tab("/")
  tab.store(:unsent, "catalog", "not a catalog")
  tab.reload()
  expect tab.texts(role(:alert))[0].starts_with("The saved catalog couldn't be read")
}

test "a catalog with a repeated shelf mark isn't used, but can be downloaded, mended and restored" {
  tab = open_tab("/")
  withdraw_spare(tab, "T 1b")
  sound = tab.stored(:unsent, "catalog") else panic("nothing was saved")
  repeated = sound.replace(`"A 2"`, `"a 1"`)
  tab.click("Backup")
  choose_file(tab, repeated.bytes)
  expect tab.has_text(role(:alert), "Nothing was changed.")

  tab.store(:unsent, "catalog", repeated)
  tab.reload()
  tab.click("Download what was saved")
  expect tab.downloads()[0].text() == repeated

  choose_file(tab, repeated.replace(`"a 1"`, `"A 2"`).bytes)
  tab.click("Replace")
  expect tab.count(role(:alert)) == 0 and tab.stored(:unsent, "catalog") == sound
}

fn open_unreadable(address: Str) -> BrowserTab {
  tab = open_tab("/")
  tab.store(:unsent, "catalog", "years of work")
  tab.visit(address)
  tab
}

test "a change to the sample doesn't take the place of a catalog that can't be read" {
  tab = open_unreadable("/")
  withdraw_spare(tab, "T 1b")
  tab.reload()
  expect tab.is_visible("Download what was saved")
  tab.click("Download what was saved")
  expect tab.downloads()[0].text() == "years of work"
}

// Each thing that the sample's screens can save, as what to type and then what to press.
data Change { address: Text, entries: List<(Text, Text)> = [], buttons: List<Text> = ["Save"] }

const changes = [
  Change { address: "/works/new", entries: [("English title", "Ruth"), ("Numbered", "4")] },
  Change { address: form_of_work("Rashi"), entries: [("Author", "S")] },
  Change { address: "/sets/new", entries: [("Title", "Megillot")] },
  Change { address: form_of_edition("Mikraot Gedolot"), entries: [("Title", "G")] },
  Change {
    address: "/volumes/new?like={Int(volume_marked("A 1").id)}",
    entries: [("Shelf mark", "A 9")],
  },
  Change { address: form_of_volume("A 1"), entries: [("Shelf mark", "A 9")] },
  Change { address: page_of_volume("A 1"), buttons: ["Edit pp. 115–136", "Save"] },
  Change { address: page_of_volume("A 1"), buttons: ["Found pp. 115–136", "They're back"] },
  Change { address: page_of_volume("T 1b"), buttons: ["Withdraw…", "Withdraw"] },
  Change { address: "/volumes", buttons: ["Choose T 1", "Withdraw the spares…", "Withdraw"] },
]

test "while the saved catalog can't be read, every change is refused with the reason" {
  set_time_limit(5m)
  change = changes[each(0..changes.size)]
  tab = open_unreadable(change.address)
  for (field, text) in change.entries { tab.type(field, text) }
  for button in change.buttons { tab.click(button) }
  expect tab.stored(:unsent, "catalog") == "years of work"
  expect tab.has_text(css("body"), "Nothing can be changed until")
}

// Changes that can't be tried while the saved catalog is unreadable, or that are allowed then.
const removals = [
  Change {
    address: page_of_volume("T 1b"),
    buttons: ["Withdraw…", "Withdraw", "Delete its record", "Delete"],
  },
  Change { address: "/backup", buttons: ["Start an empty catalog", "Replace"] },
]

fn Change.make(self, is_full: Bool) -> BrowserTab {
  tab = open_tab(@address, browser: if is_full { "full" } else { "roomy" })
  tab.set_storage_full(is_full)
  for (field, text) in @entries { tab.type(field, text) }
  for button in @buttons { tab.click(button) }
  tab
}

test "any change is either stored, or else flagged, offered as a backup and asked about" {
  set_time_limit(5m)
  all = changes[..] + removals
  change = all[each(0..all.size)]
  (roomy, full) = (change.make(is_full: false), change.make(is_full: true))
  expect roomy.count(css(".unstored")) == 0 and full.count(css(".unstored")) == 1

  full.click(css(".unstored button"))
  expect full.downloads()[0].text() == roomy.stored(:unsent, "catalog")

  for tab in [roomy, full] { tab.reload() }
  expect roomy.browser_messages().is_empty() and full.browser_messages() == ["Leave site?"]
}

test "a catalog that can't be read goes only by a question that names it" {
  tab = open_unreadable("/")
  expect not tab.is_visible("start your own")
  tab.click("Backup")
  expect tab.is_disabled("Download a backup")

  tab.click("Start an empty catalog")
  expect tab.is_visible(
    "The saved catalog that couldn't be read will be replaced by 0 works, 0 editions and 0 volumes."
  )

  tab.click("Replace")
  expect tab.count(role(:alert)) == 0 and not tab.is_disabled("Download a backup")
}

test "a backup with a misspelled field is refused, and isn't read as if it had no such field" {
  (field, misspelled, place) = each(
    (`"missing"`, `"mising"`, "In the volume “A 1”, “mising”"),
    (`"margins"`, `"margin"`, "In the edition “Mikraot Gedolot”, “contents[0].margin”"),
  )

  tab = open_tab("/backup")
  tab.click("Download a backup")
  choose_file(tab, tab.downloads()[0].text().replace(field, misspelled).bytes)
  expect tab.is_visible(
    "That backup can't be restored. {place} isn't a field that a catalog has. Nothing was changed."
  )

  expect tab.stored(:unsent, "catalog") is none
}

test "a backup is read though a section has no main text, or an editor has added a byte-order mark" {
  library = catalog_of([volume(1, [section(span(1, 50), main: none, margins: [rashi])])])
  expect read_backup(each("", "\u{feff}") + json.encode(library)) == library
}

test "an unstored replacement for a catalog that can't be read isn't called the sample" {
  tab = open_unreadable("/backup")
  tab.set_storage_full(true)
  start_empty(tab)
  expect tab.count(role(:alert)) == 1 and tab.count(css(".unstored")) == 1
  expect tab.stored(:unsent, "catalog") == "years of work"

  tab.set_storage_full(false)
  enter(tab, "Add a work", [("English title", "Ruth"), ("Numbered", "4")])
  expect tab.count(role(:alert)) == 0 and steps.saved_catalog(tab).works.size == 1
}

test "a refused backup says which mark is repeated, and so does the same text when it's saved" {
  repeated = json.encode(state.sample_library).replace(`"A 2"`, `"a 1"`)
  reason = "Two volumes on the shelf have the mark “a 1”."
  tab = open_tab("/backup")
  choose_file(tab, repeated.bytes)
  expect tab.has_text(role(:alert), reason) and tab.stored(:unsent, "catalog") is none

  tab.store(:unsent, "catalog", repeated)
  tab.reload()
  expect tab.has_text(role(:alert), reason) and tab.stored(:unsent, "catalog") == repeated

  tab.store(:unsent, "catalog", repeated.replace(`"A 1"`, `"A 3"`))
  expect tab.has_text(role(:alert), "Two volumes on the shelf have the mark “A 3”.")
}

test "a withdrawn volume may repeat a mark, and of those that may not, the first is named" {
  tab = open_tab("/")
  withdraw_spare(tab, "T 1b")
  for step in ["Backup", "Download a backup"] { tab.click(step) }
  repeated = tab.downloads()[0].text().replace(`"T 1b"`, `"T 1"`)
  choose_file(tab, repeated.bytes)
  for step in ["Replace", "Volumes"] { tab.click(step) }
  expect tab.texts(css("tbody .shelf-mark")).count(it => it == "T 1") == 2

  tab.click("Backup")
  choose_file(tab, repeated.replace(`"M 2"`, `"m 1"`).replace(`"M 6"`, `"m 5"`).bytes)
  expect tab.has_text(role(:alert), "Two volumes on the shelf have the mark “m 1”.")
}

test "a backup brings back every part, and is refused whole if one is outside its book" {
  tab = open_tab("/backup")
  tab.click("Download a backup")
  backup = tab.downloads()[0].text()
  start_empty(tab)
  choose_file(tab, backup.replace(`"first":47,"last":50`, `"first":47,"last":51`).bytes)
  expect tab.has_text(
    role(:alert),
    "The part “Vayechi” is on 47–51, but Genesis has only chapters 1–50.",
  )
  expect saved_catalog(tab) == Catalog()

  choose_file(tab, backup.bytes)
  tab.click("Replace")
  expect saved_catalog(tab) == state.sample_library
  parts = saved_catalog(tab).works.values().flat_map(work => work.parts)
  expect parts.size == 24 and parts[5].other_names == ["Toldot"] and parts[20].number == 9
}

test "a backup from before there were parts restores with none" {
  var older = json.encode(state.sample_library)
  for _, work in state.sample_library.works {
    older = older.replace(",\"parts\":{json.encode(work.parts)}", "")
  }

  expect not older.contains("parts")

  tab = open_tab("/backup")
  choose_file(tab, older.bytes)
  tab.click("Replace")
  look_up(tab, "Rashi Lech Lecha")
  expect tab.has_text(role(:alert), "Nothing in the catalog matches that.")
}
