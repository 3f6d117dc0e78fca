// The sample's records, by the names that a librarian knows them by.
pub const sample_library = library()

pub fn work_id(title: Str) -> WorkId {
  sample_library.works.values().first_where(it => it.english == title)?.id
    else panic("no such work")
}

pub fn edition_id(title: Str) -> EditionId {
  sample_library.editions.values().first_where(it => it.title == title)?.id
    else panic("no such edition")
}

pub fn volume_marked(shelf_mark: Str, within: Catalog = sample_library) -> Volume {
  within.volumes.values().first_where(it => it.shelf_mark == shelf_mark) else panic("no such mark")
}

// A reader may have kept a link to any of them.
test "the sample's records keep their ids" {
  works = ["Genesis", "Exodus", "Psalms", "Berakhot", "Shabbat", "Rashi", "Ramban", "Radak"]
  expect works.map(title => Int(work_id(title))) == [1, 2, 6, 7, 8, 12, 14, 16]
  expect ["Mikraot Gedolot", "Psalms with Commentaries"].map(it => Int(edition_id(it))) == [19, 32]
  expect ["A 1", "A 2", "T 1b", "M 6"].map(it => Int(volume_marked(it).id)) == [20, 21, 38, 46]
}
