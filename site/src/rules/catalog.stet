// The whole catalog. Its fields can only be changed by the methods here, which keep its records
// consistent, and give up an only copy just when the librarian has agreed to that. Most of those
// methods are in the files in catalog/, which belong to this module.
import json { Json }
import unicode
import ./editions { Edition }
import ./losses { Losses }
import ./named_parts
import ./spelling
import ./volumes { Contents, EditionId, Lacuna, Volume, VolumeId, is_mended, may_have_pages }
import ./works { Passage, Source, Work, WorkId }

part catalog/soundness, catalog/shared_titles, catalog/work_changes, catalog/volume_changes

// A record that has this id is a new one, and is given its own as it's saved.
pub const new_id = 0

pub data Refusal { reason: Text }

pub type Catalog {
  pub readonly works: Map<WorkId, Work>,
  pub readonly editions: Map<EditionId, Edition>,
  pub readonly volumes: Map<VolumeId, Volume>,
  last_id: Size,
}
  claim every id, work in @works { work.id == id and new_id < Int(id) <= @last_id }
  claim every id, edition in @editions { edition.id == id and new_id < Int(id) <= @last_id }
  claim every id, volume in @volumes { volume.id == id and new_id < Int(id) <= @last_id }

  // Whatever is listed is a real range of a book, in that book or a commentary on it.
  claim every _, edition in @editions { edition_fits(edition, @works) }
  claim every _, volume in @volumes { volume_fits(volume, @works) }
  claim every _, volume in @volumes { has_place(volume, @editions) }

  // Every part lies within its book, under names and a number of its own.
  claim every _, work in @works { named_parts.are_sound(work) }

  // No two volumes on the shelf have the same mark.
  claim has_unique_marks(@volumes)

  // Otherwise, finding one run of missing pages would make another count as held too.
  claim every _, volume in @volumes { volume.has_distinct_lacunae() }

  // The library stops holding a passage in just three ways. Two have to be agreed to, and missing
  // pages are a fact that can't be refused.
  claim every method except [withdraw, save_volume, record_missing, change_volume, put_volume] {
    loses_only(old self, self, []) and keeps_last_pages(old self, self, Losses {})
  }

  // Pages stay recorded as missing until the librarian corrects that, or says that they're back.
  claim every method except [record_missing, forget_missing, change_volume, put_volume] {
    every id, before in (old self).volumes {
      if @volumes.get(id) is some(after) { after.missing == before.missing }
    }
  }

  // What missing pages have taken from a volume counts again only on the librarian's word.
  claim every method except [
    save_volume,
    record_missing,
    forget_missing,
    change_volume,
    put_volume,
  ] { mends_only(old self, self, []) }

  // A withdrawn volume comes back only by being put back.
  claim every method except [reinstate, change_volume, put_volume] {
    every id, before in (old self).volumes {
      if before.is_withdrawn and @volumes.get(id) is some(after) { after.is_withdrawn }
    }
  }

  // A second record of one work would hide its copies from each other.
  claim every method except [save_work, replace_works] { shares_titles_only(old self, self, []) }

pub fn Catalog.new() -> Catalog {
  Catalog { works: Map(), editions: Map(), volumes: Map(), last_id: 0 }
}

pub fn Catalog.holds(self, source: Source, chapter: Int) -> Bool {
  @volumes.any((_, volume) => volume.holds(source, chapter))
}

pub fn Catalog.books(self) -> List<Work> { @works.values().filter(work => work.is_book()) }

pub fn Catalog.sources_on(self, book: WorkId) -> List<Source> {
  works.sources_on(book, @works.values())
}

pub fn Catalog.sources(self) -> List<Source> { works.sources_among(@works.values()) }

// The whole of each source.
pub fn Catalog.whole_passages(self) -> List<Passage> {
  @sources()
    .filter_map(source => Passage { source, chapters: try @works.get(source.book)?.chapters() })
}

const gone = "That record has been deleted."
const contents_disagree = "Those contents no longer agree with the list of works."

fn Catalog.next_id(self) -> Size {
  Size.of(@last_id + 1)
    else fail Refusal { reason: "The catalog has no id left for another record." }
}

spec fn Catalog.has_an_id_left(self) -> Bool { @last_id < 1 << 56 }

pub fn Catalog.save_edition(edit self, take edition: Edition) -> EditionId {
  claim if fails { identical(self, old self) }

  var saved = edition
  if Int(saved.id) == new_id {
    saved.id = EditionId(@next_id())
  } else if not @editions.has(saved.id) {
    fail Refusal { reason: gone }
  }

  if not edition_fits(saved, @works) { fail Refusal { reason: contents_disagree } }
  for _, volume in @volumes {
    if volume.edition == saved.id and volume.numbers.last > saved.volume_count {
      fail Refusal { reason: "{volume.shelf_mark} is volume {volume.numbers.write()} of this set." }
    }
  }

  @last_id = max(@last_id, Int(saved.id))
  @editions[saved.id] = saved
  saved.id
}

pub fn Catalog.delete_edition(edit self, id: EditionId) {
  for _, volume in @volumes {
    if volume.edition == id {
      fail Refusal { reason: "Volume {volume.shelf_mark} belongs to it." }
    }
  }

  @editions.retain((other, _) => other != id)
}

spec fn loses_only(before: Catalog, after: Catalog, agreed: [Passage]) -> Bool {
  every source: Source {
    every chapter: Int {
      if before.holds(source, chapter) and not after.holds(source, chapter) {
        agreed.any(passage => passage.has(source, chapter))
      }
    }
  }
}

// A volume gives up what it may have of a chapter only if a whole copy remains, or that was agreed
// to. Another damaged copy is no excuse, since it may lack the very same pages.
spec fn keeps_last_pages(before: Catalog, after: Catalog, agreed: Losses) -> Bool {
  every id, volume in before.volumes {
    every source: Source {
      every chapter: Int {
        if may_have_pages(volume, source, chapter) {
          (after.volumes.get(id) is some(kept) and may_have_pages(kept, source, chapter))
            or after.holds(source, chapter)
            or agreed.whole.any(passage => passage.has(source, chapter))
            or agreed.damaged.any(passage => passage.has(source, chapter))
        }
      }
    }
  }
}

// A chapter that a volume had lost pages of is whole there again only if that was agreed to. That
// goes for a withdrawn volume too, since it may be put back.
spec fn mends_only(before: Catalog, after: Catalog, agreed: [Passage]) -> Bool {
  every id, volume in before.volumes {
    every source: Source {
      every chapter: Int {
        if after.volumes.get(id) is some(kept) and is_mended(volume, kept, source, chapter) {
          agreed.any(passage => passage.has(source, chapter))
        }
      }
    }
  }
}
