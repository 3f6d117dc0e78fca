// What it takes for a catalog's records to agree, and checking that as a saved one is read.
part of catalog

// A catalog as it's saved, which someone may have edited by hand.
pub data Records {
  works: Map<WorkId, Work>,
  editions: Map<EditionId, Edition>,
  volumes: Map<VolumeId, Volume>,
  last_id: Size,
}

pub Catalog is Json
pub Records is Json

// Without this, the reader would compare every pair of shelf marks.
pub Catalog is StandIn {
  fn stand_in(self) -> Records {
    Records { works: @works, editions: @editions, volumes: @volumes, last_id: @last_id }
  }

  fn from_stand_in(take records: Records) -> Catalog? {
    Records { works, editions, volumes, last_id } = take records
    is_sound = works.all((id, work) => work.id == id and new_id < Int(id) <= last_id)
      and editions.all((id, edition) => edition.id == id and new_id < Int(id) <= last_id)
      and volumes.all((id, volume) => volume.id == id and new_id < Int(id) <= last_id)
      and works.all((_, work) => named_parts.fault_in(work) is none)
      and editions.all((_, edition) => edition_fits(edition, works))
      and volumes.all((_, volume) => volume_fits(volume, works) and has_place(volume, editions))
      and volumes.all((_, volume) => volume.has_distinct_lacunae())
      and repeated_mark(volumes) is none

    if is_sound { Catalog { works, editions, volumes, last_id } } else { none }
  }
}

// Those checks refuse no catalog that the methods can make.
pub proof fn passes_its_own_checks(catalog: Catalog) {
  claim Catalog.from_stand_in(catalog.stand_in()) == catalog
}

pub fn contents_fit(contents: Contents, works: Map<WorkId, Work>) -> Bool {
  book = works.get(contents.book) else return false
  chapters = book.chapters() else return false
  chapters.includes(contents.chapters) and contents.sources().all(source => {
    works.get(source.work) is some(work) and work.follows(contents.book)
  })
}

pub fn edition_fits(edition: Edition, works: Map<WorkId, Work>) -> Bool {
  edition.contents.all(contents => contents_fit(contents, works))
}

pub fn volume_fits(volume: Volume, works: Map<WorkId, Work>) -> Bool {
  volume.sections.all(section => contents_fit(section.contents, works))
}

pub fn has_place(volume: Volume, editions: Map<EditionId, Edition>) -> Bool {
  editions.get(volume.edition) is some(edition) and volume.numbers.last <= edition.volume_count
}

spec fn has_unique_marks(volumes: Map<VolumeId, Volume>) -> Bool {
  every id, one in volumes {
    every other_id, other in volumes { id == other_id or are_told_apart(one, other) }
  }
}

spec fn are_told_apart(one: Volume, other: Volume) -> Bool {
  one.is_withdrawn
    or other.is_withdrawn
    or unicode.folded(one.shelf_mark) != unicode.folded(other.shelf_mark)
}

// The first mark that an earlier volume on the shelf has too.
pub fn repeated_mark(volumes: Map<VolumeId, Volume>) -> Text? {
  claim (result is none) == has_unique_marks(volumes)

  var marks = Set<Text>()
  for _, volume in volumes {
    invariant every mark: Text {
      marks.has(mark) == (any id, one in volumes {
        not _rest.has(id) and not one.is_withdrawn and mark == unicode.folded(one.shelf_mark)
      })
    }

    invariant every id, one in volumes {
      every other_id, other in volumes {
        _rest.has(id) or _rest.has(other_id) or id == other_id or are_told_apart(one, other)
      }
    }

    if not volume.is_withdrawn and not marks.add(unicode.fold_simple(volume.shelf_mark)) {
      return volume.shelf_mark
    }
  }

  none
}

// What the claims on a catalog come to, without the helpers that its methods also use.
pub proof fn records_agree(catalog: Catalog, contents: Contents, work: WorkId) {
  require (any _, edition in catalog.editions { edition.contents.has(contents) })
    or (any _, volume in catalog.volumes { volume.sections.any(it => it.contents == contents) })

  claim catalog.works.get(contents.book)?.kind is some(:book(_, all))
    and all.first <= contents.chapters.first
    and contents.chapters.last <= all.last
  claim if contents.main == work or contents.margins.has(work) {
    work == contents.book
      or (catalog.works.get(work)?.kind is some(:commentary(books)) and books.has(contents.book))
  }
}

// The same for parts. Nothing that's edited or restored leaves one outside its book.
pub proof fn parts_lie_within_their_books(catalog: Catalog, id: WorkId) {
  require catalog.works.has(id)

  claim every part in catalog.works[id].parts {
    catalog.works[id].kind is :book(_, all)
      and all.first <= part.chapters.first
      and part.chapters.last <= all.last
  }
}
