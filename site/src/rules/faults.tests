import json
import sim
import ./catalog { Catalog }
import ./sample

const library = sample.library()
const sound = json.encode(library)

// Each record as it's written in the file, and what a librarian knows it by.
fn records() -> List<(Text, Text)> {
  library.works.values().map(it => (json.encode((it.id, it)), "work “{it.english}”"))
    + library.editions.values().map(it => (json.encode((it.id, it)), "edition “{it.title}”"))
    + library.volumes.values().map(it => (json.encode((it.id, it)), "volume “{it.shelf_mark}”"))
}

const all_records = records()

// The sample's text, with one place in one record changed. It's unchanged if there's no such place.
fn with_slip(record: Str, right: Str, wrong: Str) -> Text {
  (before, after) = record.cut_text(right)
  sound.replace(record, "{before}{wrong}{after else return sound}")
}

test "each kind of slip, in any record, is refused with its rule and that record's name" {
  set_time_limit(120s)
  (right, wrong, rule) = each(
    (`"id":`, `"id":7`, "but is listed under"),
    (`"book":1,`, `"book":999,`, "a book with the id 999, and there's no such book"),
    (`"book":1,`, `"book":12,`, "a book with the id 12, and there's no such book"),
    (`"last":50},"main"`, `"last":51},"main"`, "lists 1–51, but Genesis has only chapters 1–50"),
    (`"margins":[11,`, `"margins":[17,`, "Tosafot for"),
    (`"main":`, `"main":99`, "which isn't that book or a commentary on it"),
    (`"edition":`, `"edition":9`, "and there's no such edition"),
    (`},"condition"`, `9},"condition"`, "which has only"),
    (
      `"missing":[{`,
      `"missing":[{"id":1,"pages":{"first":1,"last":2}},{`,
      "two runs of missing pages with one id",
    ),
    (`{"first":1,`, `{"first":999,`, "has to run from low to high"),
    (`{"first":1,`, `{"first":0,`, "must be 1 to 9999"),
    (`"good"`, `"fair"`, "“condition” must be good or worn"),
    (`"commentary"`, `"comentary"`, "“kind.comentary” must be book or commentary"),
    (`"author":`, `"author":"","author":`, "“author” appears twice"),
    (`"volume_count":5,`, "", "“volume_count” is needed"),
  )

  slipped = all_records.map(((record, name)) => (with_slip(record, right, wrong), name))
  expect slipped.any(((text, _)) => text != sound)
  for (text, name) in slipped {
    if text == sound { continue }
    fault = first_in(text) else "no reason"
    expect fault.contains(name) and fault.contains(rule)
  }
}

test "any misspelled field of any record is named" (_: Int) {
  (record, _) = sim.one_of(all_records)
  pieces = record.split_text(`":`).list()
  field = sim.one_of(pieces[..pieces.size - 1]).cut_last('"').1 else panic("a name is in quotes")
  misspelled = "{field}{sim.one_of(["x", " ", "ש"])}"
  fault = first_in(with_slip(record, "\"{field}\":", "\"{misspelled}\":")) else "no reason"
  expect fault.contains("{misspelled}”")
}

test "whatever digit is changed, there's a reason just when the catalog is refused" (_: Int) {
  at = sim.one_of(List.filled_by(sound.size, i => i).filter(i => sound[i].is_digit()))
  text = "{sound[..at]}{sim.one_of(["", "0", "3", "47", "-1", "x"])}{sound[at + 1..]}"
  expect (first_in(text) is none) == (json.try_decode<Catalog>(text) is not none)
}
