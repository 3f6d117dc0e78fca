// The whole catalog. Its fields can only be changed by the methods here, which keep its records
// consistent.
import json { Json }
import ./editions { Edition }
import ./volumes { Contents, EditionId, Volume, VolumeId }
import ./works { Work, WorkId }

// A record that has this id is a new one, and is given its own as it's saved.
pub const new_id = 0

pub data Refusal { reason: Text }

pub type Catalog {
  pub readonly works: Map<WorkId, Work>,
  pub readonly editions: Map<EditionId, Edition>,
  pub readonly volumes: Map<VolumeId, Volume>,
  last_id: Size,
}
  claim every id, work in @works { work.id == id and Int(id) <= @last_id }
  claim every id, edition in @editions { edition.id == id and Int(id) <= @last_id }
  claim every id, volume in @volumes { volume.id == id and Int(id) <= @last_id }

  // Whatever is listed is a real range of a book, in that book or a commentary on it.
  // allow(slow-guard): An edition lists only a few ranges.
  claim every _, edition in @editions { edition_fits(edition, @works) }
  // allow(slow-guard): A volume lists only a few ranges.
  claim every _, volume in @volumes { volume_fits(volume, @works) }
  claim every _, volume in @volumes { has_place(volume, @editions) }

pub Catalog is Json

pub fn Catalog.new() -> Catalog {
  Catalog { works: Map(), editions: Map(), volumes: Map(), last_id: 0 }
}

fn contents_fit(contents: Contents, works: Map<WorkId, Work>) -> Bool {
  book = works.get(contents.book) else return false
  chapters = book.chapters() else return false
  chapters.includes(contents.chapters) and contents.sources().all(source => {
    works.get(source.work) is some(work) and work.follows(contents.book)
  })
}

fn edition_fits(edition: Edition, works: Map<WorkId, Work>) -> Bool {
  edition.contents.all(contents => contents_fit(contents, works))
}

fn volume_fits(volume: Volume, works: Map<WorkId, Work>) -> Bool {
  volume.sections.all(section => contents_fit(section.contents, works))
}

fn has_place(volume: Volume, editions: Map<EditionId, Edition>) -> Bool {
  editions.get(volume.edition) is some(edition) and volume.numbers.last <= edition.volume_count
}

const gone = "That record has been deleted."
const misfit = "Those contents no longer agree with the list of works."

pub fn Catalog.save_work(edit self, take work: Work) -> WorkId {
  claim if fails { identical(self, old self) }

  var works = @works, saved = work
  if Int(saved.id) == new_id {
    saved.id = WorkId(@last_id + 1)
  } else if not @works.has(saved.id) {
    fail Refusal { reason: gone }
  }

  works[saved.id] = saved
  @replace_works(works, max(@last_id, Int(saved.id)))
  saved.id
}

pub fn Catalog.delete_work(edit self, id: WorkId) {
  var works = @works
  works.retain((other, _) => other != id)
  if works.values().first_where(work => work.follows(id)) is some(commentary) {
    fail Refusal { reason: "{commentary.title(:english)} is a commentary on it." }
  }

  @replace_works(works, @last_id)
}

fn Catalog.replace_works(edit self, take works: Map<WorkId, Work>, last_id: Size) {
  proved require last_id >= @last_id
  proved require every id, work in works { work.id == id and Int(id) <= last_id }

  for _, volume in @volumes {
    if not volume_fits(volume, works) {
      fail Refusal {
        reason: "Volume {volume.shelf_mark} lists passages that would no longer exist.",
      }
    }
  }

  for _, edition in @editions {
    if not edition_fits(edition, works) {
      fail Refusal {
        reason: "The edition {edition.title} lists passages that would no longer exist.",
      }
    }
  }

  @works = works
  @last_id = last_id
}

pub fn Catalog.save_edition(edit self, take edition: Edition) -> EditionId {
  claim if fails { identical(self, old self) }

  var saved = edition
  if Int(saved.id) == new_id {
    saved.id = EditionId(@last_id + 1)
  } else if not @editions.has(saved.id) {
    fail Refusal { reason: gone }
  }

  if not edition_fits(saved, @works) { fail Refusal { reason: misfit } }
  for _, volume in @volumes {
    if volume.edition == saved.id and volume.numbers.last > saved.volume_count {
      fail Refusal { reason: "{volume.shelf_mark} is volume {volume.numbers.write()} of this set." }
    }
  }

  @last_id = max(@last_id, Int(saved.id))
  @editions[saved.id] = saved
  saved.id
}

pub fn Catalog.delete_edition(edit self, id: EditionId) {
  for _, volume in @volumes {
    if volume.edition == id {
      fail Refusal { reason: "Volume {volume.shelf_mark} belongs to it." }
    }
  }

  @editions.retain((other, _) => other != id)
}
