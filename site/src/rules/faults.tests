import json
import sim
import ./catalog { Catalog }
import ./sample { volume_marked, work_id }

const library = sample.library()
const sound = json.encode(library)

// Each record as it's written in the file, and what a librarian knows it by.
fn records() -> List<(Text, Text)> {
  library.works.values().map(it => (json.encode((it.id, it)), "work “{it.english}”"))
    + library.editions.values().map(it => (json.encode((it.id, it)), "edition “{it.title}”"))
    + library.volumes.values().map(it => (json.encode((it.id, it)), "volume “{it.shelf_mark}”"))
}

const all_records = records()

// The ids of the records that the slips below are in, or lead to.
const genesis = Int(work_id("Genesis"))
const onkelos = Int(work_id("Onkelos"))
const rashi = Int(work_id("Rashi"))
const tosafot = Int(work_id("Tosafot"))
const a1 = Int(volume_marked("A 1").id)
const a2 = Int(volume_marked("A 2").id)
const m6 = Int(volume_marked("M 6").id)

// The sample's text, with one place in one record changed. It's unchanged if there's no such place.
fn with_slip(record: Str, right: Str, wrong: Str) -> Text {
  (before, after) = record.cut_text(right)
  sound.replace(record, "{before}{wrong}{after else return sound}")
}

test "each kind of slip, in any record, is refused with its rule and that record's name" {
  set_time_limit(120s)
  (right, wrong, rule) = each(
    (`"id":`, `"id":7`, "but is listed under"),
    ("\"book\":{genesis},", `"book":999,`, "a book with the id 999, and there's no such book"),
    (
      "\"book\":{genesis},",
      "\"book\":{rashi},",
      "a book with the id {rashi}, and there's no such book",
    ),
    (`"last":50},"main"`, `"last":51},"main"`, "lists 1–51, but Genesis has only chapters 1–50"),
    ("\"margins\":[{onkelos},", "\"margins\":[{tosafot},", "Tosafot for"),
    (`"main":`, `"main":99`, "which isn't that book or a commentary on it"),
    (`"edition":`, `"edition":9`, "and there's no such edition"),
    (`},"condition"`, `9},"condition"`, "which has only"),
    (
      `"missing":[{`,
      `"missing":[{"id":1,"pages":{"first":1,"last":2}},{`,
      "two runs of missing pages with one id",
    ),
    (`{"first":1,`, `{"first":999,`, "has to run from low to high"),
    (`{"first":1,`, `{"first":0,`, "must be 1 to 9999"),
    (`"good"`, `"fair"`, "“condition” must be good or worn"),
    (`"commentary"`, `"comentary"`, "“kind.comentary” must be book or commentary"),
    (`"author":`, `"author":"","author":`, "“author” appears twice"),
    (`"volume_count":5,`, "", "“volume_count” is needed"),
  )

  slipped = all_records.map(((record, name)) => (with_slip(record, right, wrong), name))
  expect slipped.any(((text, _)) => text != sound)
  for (text, name) in slipped {
    if text == sound { continue }
    fault = first_in(text) else "no reason"
    expect fault.contains(name) and fault.contains(rule)
  }
}

test "any misspelled field of any record is named" (_: Int) {
  (record, _) = sim.one_of(all_records)
  pieces = record.split_text(`":`).list()
  field = sim.one_of(pieces[..pieces.size - 1]).cut_last('"').1 else panic("a name is in quotes")
  misspelled = "{field}{sim.one_of(["x", " ", "ש"])}"
  fault = first_in(with_slip(record, "\"{field}\":", "\"{misspelled}\":")) else "no reason"
  expect fault.contains("{misspelled}”")
}

test "whatever digit is changed, there's a reason just when the catalog is refused" (_: Int) {
  at = sim.one_of(List.filled_by(sound.size, i => i).filter(i => sound[i].is_digit()))
  text = "{sound[..at]}{sim.one_of(["", "0", "3", "47", "-1", "x"])}{sound[at + 1..]}"
  expect (first_in(text) is none) == (json.try_decode<Catalog>(text) is not none)
}

test "a fault that isn't inside one record is given too, and so is a record that has no name" {
  (right, wrong, fault) = each(
    (`"A 2"`, `"a 1"`, "Two volumes on the shelf have the mark “a 1”."),
    (
      "[{a2},\{\"id\":{a2}",
      "[{a1},\{\"id\":{a1}",
      "The volume “A 2” has the same id as an earlier one.",
    ),
    (
      "\"last_id\":{m6}",
      "\"last_id\":{m6 - 1}",
      "The volume “M 6” has the id {m6}, but ids run from 1 to last_id, which is {m6 - 1}.",
    ),
    (`"last_id"`, `"lastid"`, "“lastid” isn't a field that a catalog has."),
    (",\"last_id\":{m6}", "", "“last_id” is needed."),
    (`"shelf_mark":"A 2",`, "", "In the volume with the id {a2}, “shelf_mark” is needed."),
    ("[{a2},\{", `[{`, "The volume at position 2 isn't written as an id and then its record."),
    (
      `{"works":[`,
      "\{\n  \"works\" [",
      "It's cut short, or its punctuation is wrong, at line 2, column 11.",
    ),
  )

  expect first_in(each("", "\u{feff}") + sound.replace(right, wrong)) == fault
}

test "a sound catalog has no fault, and nor has text that's no catalog" {
  expect first_in(each(sound, "", "\{}", "[1, 2]", `["works"]`, "years of work")) is none
}

test "wherever a catalog is cut short, that's the reason" (cut: u16) {
  fault = first_in(sound.first_bytes(8 + Int(cut) % (sound.size - 8))) else "no reason"
  expect fault.starts_with("It's cut short")
}
