// Saying why a backup or a saved catalog was refused, so that someone can mend it by hand.
import json
import scan
import ./catalog { Catalog, Records, contents_fit, edition_fits, has_place, new_id, volume_fits }
import ./editions { Edition }
import ./named_parts
import ./volumes { Contents, EditionId, Volume, VolumeId }
import ./works { Work, WorkId }

// It's none for a sound catalog, and for text that's no catalog at all.
pub fn first_in(text: Str) -> Text? {
  if not [`"works"`, `"editions"`, `"volumes"`].any(name => text.contains(name)) { return none }
  records = json.decode_strict<Records>(text) catch error { return misreading(text, error) }
  first_broken_rule(records)
}

fn first_broken_rule(records: Records) -> Text? {
  claim (result is none) == (Catalog.from_stand_in(records) is not none)

  for id, work in records.works {
    invariant every key, it in records.works {
      _rest.has(key)
        or (it.id == key and new_id < Int(key) <= records.last_id and named_parts.are_sound(it))
    }

    if id_fault(Int(work.id), Int(id), records) is some(fault) {
      return "The work “{work.title(:english)}” {fault}"
    }

    if named_parts.fault_in(work) is some(fault) {
      return "The work “{work.title(:english)}” has a faulty part. {fault}"
    }
  }

  for id, edition in records.editions {
    invariant every key, it in records.editions {
      _rest.has(key)
        or (it.id == key
          and new_id < Int(key) <= records.last_id
          and edition_fits(it, records.works))
    }

    if edition_fault(edition, id, records) is some(fault) {
      return "The edition “{edition.title}” {fault}"
    }
  }

  for id, volume in records.volumes {
    invariant every key, it in records.volumes {
      _rest.has(key)
        or (it.id == key
          and new_id < Int(key) <= records.last_id
          and volume_fits(it, records.works)
          and has_place(it, records.editions)
          and it.has_distinct_lacunae())
    }

    if volume_fault(volume, id, records) is some(fault) {
      return "The volume “{volume.shelf_mark}” {fault}"
    }
  }

  mark = try catalog.repeated_mark(records.volumes)
  "Two volumes on the shelf have the mark “{mark}”."
}

// These give the rest of a sentence that begins with a record's name.
fn id_fault(id: Int, listed_under: Int, records: Records) -> Text? {
  if id != listed_under {
    return "has the id {id}, but is listed under {listed_under}."
  }

  if new_id < id <= records.last_id { return none }
  "has the id {id}, but ids run from 1 to last_id, which is {records.last_id}."
}

fn edition_fault(edition: Edition, listed_under: EditionId, records: Records) -> Text? {
  id_fault(Int(edition.id), Int(listed_under), records)
    else contents_fault(edition.contents, records.works)
}

fn volume_fault(volume: Volume, listed_under: VolumeId, records: Records) -> Text? {
  if id_fault(Int(volume.id), Int(listed_under), records) is some(fault) { return fault }
  edition = records.editions.get(volume.edition)
    else return "is in an edition with the id {Int(volume.edition)}, and there's no such edition."

  if volume.numbers.last > edition.volume_count {
    return "is volume {volume.numbers.write()} of {edition.title}, which has only {edition.volume_count}."
  }

  if not volume.has_distinct_lacunae() { return "has two runs of missing pages with one id." }
  contents_fault(volume.sections.map(section => section.contents), records.works)
}

fn contents_fault(listed: [Contents], works: Map<WorkId, Work>) -> Text? {
  claim (result is none) == listed.all(contents => contents_fit(contents, works))

  for contents in listed {
    all = works.get(contents.book)?.chapters()
      else return "lists a book with the id {Int(contents.book)}, and there's no such book."

    book = works[contents.book]
    if not all.includes(contents.chapters) {
      return "lists {contents.chapters.write()}, but {book.limits()}"
    }

    for source in contents.sources() {
      work: read Work? = works.get(source.work)
      if work?.follows(contents.book) == true { continue }
      name = work?.title(:english) else "the id {Int(source.work)}"
      return "lists {name} for {book.title(:english)}, which isn't that book or a commentary on it."
    }
  }

  none
}

// For text that doesn't have a catalog's shape. A path looks like "volumes[3][1].numbers.last".
fn misreading(text: Str, error: json.Error) -> Text? {
  if error.cause == :not_json {
    place = scan.position(text, try error.offset)
    return "It's cut short, or its punctuation is wrong, at line {place.line}, column {place.column}."
  }

  if error.path.is_empty() { return none }
  rule = rule_of(error)
  (list, some(rest)) = error.path.cut('[') else return "“{error.path}” {rule}."
  index = rest.cut(']').0.to_int() else return "“{error.path}” {rule}."
  doc = json.parse_with(text, json.Options { allow_duplicates: true }) catch _ {
    return "“{error.path}” {rule}."
  }

  entry = doc.at(list).item(index)
  record = "{list.strip_suffix("s") else list} {name_of(entry) else "at position {index + 1}"}"
  if rest.cut('.').1 is some(field) {
    part = part_at(field, entry.item(1)).map(name => "the part {name} of ") else ""
    return "In {part}the {record}, “{field}” {rule}."
  }

  if error.cause == :duplicate_name { return "The {record} has the same id as an earlier one." }
  "The {record} isn't written as an id and then its record."
}

fn name_of(entry: json.Node) -> Text? {
  name_in(entry.item(1)) else entry.item(0).as_int().map(id => "with the id {id}")
}

// The name of the part that a field such as "parts[2].chapters" is in.
fn part_at(field: Str, work: json.Node) -> Text? {
  index = try (try field.strip_prefix("parts[")).cut(']').0.to_int()
  name_in(work.at("parts").item(index))
}

fn name_in(record: json.Node) -> Text? {
  for field in ["shelf_mark", "title", "english", "hebrew"] {
    if record.at(field).as_text() is some(name) and not name.is_empty() { return "“{name}”" }
  }

  none
}

// The reader's own phrases are plain enough, such as "must be good or worn", but for these.
fn rule_of(error: json.Error) -> Text {
  reason = "{error.reason}"
  if reason.contains("isn't allowed here") { return "isn't a field that a catalog has" }
  if reason.starts_with("breaks a rule on") { return "has to run from low to high" }
  reason.strip_prefix("its name ") else reason
}
