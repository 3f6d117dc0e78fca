// The whole catalog. Its fields can only be changed by the methods here, which keep its records
// consistent, and give up an only copy just when the librarian has agreed to that.
import json { Json }
import unicode
import ./editions { Edition }
import ./losses { Losses }
import ./named_parts
import ./spelling
import ./volumes { Contents, EditionId, Lacuna, Volume, VolumeId, is_mended, may_have_pages }
import ./works { Passage, Source, Work, WorkId }

// A record that has this id is a new one, and is given its own as it's saved.
pub const new_id = 0

pub data Refusal { reason: Text }

pub type Catalog {
  pub readonly works: Map<WorkId, Work>,
  pub readonly editions: Map<EditionId, Edition>,
  pub readonly volumes: Map<VolumeId, Volume>,
  last_id: Size,
}
  claim every id, work in @works { work.id == id and new_id < Int(id) <= @last_id }
  claim every id, edition in @editions { edition.id == id and new_id < Int(id) <= @last_id }
  claim every id, volume in @volumes { volume.id == id and new_id < Int(id) <= @last_id }

  // Whatever is listed is a real range of a book, in that book or a commentary on it.
  claim every _, edition in @editions { edition_fits(edition, @works) }
  claim every _, volume in @volumes { volume_fits(volume, @works) }
  claim every _, volume in @volumes { has_place(volume, @editions) }

  // Every part lies within its book, under names and a number of its own.
  claim every _, work in @works { named_parts.are_sound(work) }

  // No two volumes on the shelf have the same mark.
  claim has_unique_marks(@volumes)

  // Otherwise, finding one run of missing pages would make another count as held too.
  claim every _, volume in @volumes { volume.has_distinct_lacunae() }

  // The library stops holding a passage in just three ways. Two have to be agreed to, and missing
  // pages are a fact that can't be refused.
  claim every method except [withdraw, save_volume, record_missing, change_volume, put_volume] {
    loses_only(old self, self, []) and keeps_last_pages(old self, self, Losses {})
  }

  // Pages stay recorded as missing until the librarian corrects that, or says that they're back.
  claim every method except [record_missing, forget_missing, change_volume, put_volume] {
    every id, before in (old self).volumes {
      if @volumes.get(id) is some(after) { after.missing == before.missing }
    }
  }

  // What missing pages have taken from a volume counts again only on the librarian's word.
  claim every method except [
    save_volume,
    record_missing,
    forget_missing,
    change_volume,
    put_volume,
  ] { mends_only(old self, self, []) }

  // A withdrawn volume comes back only by being put back.
  claim every method except [reinstate, change_volume, put_volume] {
    every id, before in (old self).volumes {
      if before.is_withdrawn and @volumes.get(id) is some(after) { after.is_withdrawn }
    }
  }

  // A second record of one work would hide its copies from each other.
  claim every method except [save_work, replace_works] { shares_titles_only(old self, self, []) }

// A catalog as it's saved, which someone may have edited by hand.
pub data Records {
  works: Map<WorkId, Work>,
  editions: Map<EditionId, Edition>,
  volumes: Map<VolumeId, Volume>,
  last_id: Size,
}

pub Catalog is Json
pub Records is Json

// Without this, the reader would compare every pair of shelf marks.
pub Catalog is StandIn {
  fn stand_in(self) -> Records {
    Records { works: @works, editions: @editions, volumes: @volumes, last_id: @last_id }
  }

  fn from_stand_in(take records: Records) -> Catalog? {
    Records { works, editions, volumes, last_id } = take records
    is_sound = works.all((id, work) => work.id == id and new_id < Int(id) <= last_id)
      and editions.all((id, edition) => edition.id == id and new_id < Int(id) <= last_id)
      and volumes.all((id, volume) => volume.id == id and new_id < Int(id) <= last_id)
      and works.all((_, work) => named_parts.fault_in(work) is none)
      and editions.all((_, edition) => edition_fits(edition, works))
      and volumes.all((_, volume) => volume_fits(volume, works) and has_place(volume, editions))
      and volumes.all((_, volume) => volume.has_distinct_lacunae())
      and not repeats_a_mark(volumes)

    if is_sound { Catalog { works, editions, volumes, last_id } } else { none }
  }
}

// Those checks refuse no catalog that the methods can make.
pub proof fn passes_its_own_checks(catalog: Catalog) {
  claim Catalog.from_stand_in(catalog.stand_in()) == catalog
}

pub fn Catalog.new() -> Catalog {
  Catalog { works: Map(), editions: Map(), volumes: Map(), last_id: 0 }
}

pub fn Catalog.holds(self, source: Source, chapter: Int) -> Bool {
  @volumes.any((_, volume) => volume.holds(source, chapter))
}

pub fn Catalog.books(self) -> List<Work> { @works.values().filter(work => work.is_book()) }

pub fn Catalog.sources_on(self, book: WorkId) -> List<Source> {
  works.sources_on(book, @works.values())
}

pub fn Catalog.sources(self) -> List<Source> { works.sources_among(@works.values()) }

// The whole of each source.
pub fn Catalog.whole_passages(self) -> List<Passage> {
  @sources()
    .filter_map(source => Passage { source, chapters: try @works.get(source.book)?.chapters() })
}

spec fn loses_only(before: Catalog, after: Catalog, agreed: [Passage]) -> Bool {
  every source: Source {
    every chapter: Int {
      if before.holds(source, chapter) and not after.holds(source, chapter) {
        agreed.any(passage => passage.has(source, chapter))
      }
    }
  }
}

// A volume gives up what it may have of a chapter only if a whole copy remains, or that was agreed
// to. Another damaged copy is no excuse, since it may lack the very same pages.
spec fn keeps_last_pages(before: Catalog, after: Catalog, agreed: Losses) -> Bool {
  every id, volume in before.volumes {
    every source: Source {
      every chapter: Int {
        if may_have_pages(volume, source, chapter) {
          (after.volumes.get(id) is some(kept) and may_have_pages(kept, source, chapter))
            or after.holds(source, chapter)
            or agreed.whole.any(passage => passage.has(source, chapter))
            or agreed.damaged.any(passage => passage.has(source, chapter))
        }
      }
    }
  }
}

// A chapter that a volume had lost pages of is whole there again only if that was agreed to. That
// goes for a withdrawn volume too, since it may be put back.
spec fn mends_only(before: Catalog, after: Catalog, agreed: [Passage]) -> Bool {
  every id, volume in before.volumes {
    every source: Source {
      every chapter: Int {
        if after.volumes.get(id) is some(kept) and is_mended(volume, kept, source, chapter) {
          agreed.any(passage => passage.has(source, chapter))
        }
      }
    }
  }
}

// A work gains a title that another has only if it was agreed that the other is a different work.
spec fn shares_titles_only(before: Catalog, after: Catalog, agreed: [WorkId]) -> Bool {
  every id, one in after.works {
    every other_id, other in after.works {
      every title: Text {
        if id != other_id and is_called(one, title) and is_called(other, title) {
          (before.works.get(id) is some(earlier) and is_called(earlier, title))
            or agreed.has(other_id)
        }
      }
    }
  }
}

spec fn is_called(work: Work, title: Text) -> Bool {
  title != ""
    and (title == spelling.plainly(work.english)
      or title == spelling.plainly(work.hebrew)
      or work.other_titles.any(other => title == spelling.plainly(other)))
}

// Whether all but one volume is as it was.
spec fn differ_only_in(id: VolumeId, before: Catalog, after: Catalog) -> Bool {
  identical(after.works, before.works)
    and identical(after.editions, before.editions)
    and (every other: VolumeId {
      other == id or after.volumes.get(other) == before.volumes.get(other)
    })
}

// Whether a volume differs only in the run of missing pages that has this id.
spec fn differ_only_in_lacuna(id: Int, before: Volume, after: Volume) -> Bool {
  after == Volume { ..before, missing: after.missing }
    and (every lacuna: Lacuna {
      lacuna.id == id or after.missing.has(lacuna) == before.missing.has(lacuna)
    })
}

pub fn contents_fit(contents: Contents, works: Map<WorkId, Work>) -> Bool {
  book = works.get(contents.book) else return false
  chapters = book.chapters() else return false
  chapters.includes(contents.chapters) and contents.sources().all(source => {
    works.get(source.work) is some(work) and work.follows(contents.book)
  })
}

pub fn edition_fits(edition: Edition, works: Map<WorkId, Work>) -> Bool {
  edition.contents.all(contents => contents_fit(contents, works))
}

pub fn volume_fits(volume: Volume, works: Map<WorkId, Work>) -> Bool {
  volume.sections.all(section => contents_fit(section.contents, works))
}

pub fn has_place(volume: Volume, editions: Map<EditionId, Edition>) -> Bool {
  editions.get(volume.edition) is some(edition) and volume.numbers.last <= edition.volume_count
}

spec fn has_unique_marks(volumes: Map<VolumeId, Volume>) -> Bool {
  every id, one in volumes {
    every other_id, other in volumes { id == other_id or are_told_apart(one, other) }
  }
}

spec fn are_told_apart(one: Volume, other: Volume) -> Bool {
  one.is_withdrawn
    or other.is_withdrawn
    or unicode.folded(one.shelf_mark) != unicode.folded(other.shelf_mark)
}

pub fn repeats_a_mark(volumes: Map<VolumeId, Volume>) -> Bool {
  claim result == not has_unique_marks(volumes)

  var marks = Set<Text>()
  for _, volume in volumes {
    invariant every mark: Text {
      marks.has(mark) == (any id, one in volumes {
        not _rest.has(id) and not one.is_withdrawn and mark == unicode.folded(one.shelf_mark)
      })
    }

    invariant every id, one in volumes {
      every other_id, other in volumes {
        _rest.has(id) or _rest.has(other_id) or id == other_id or are_told_apart(one, other)
      }
    }

    if not volume.is_withdrawn and not marks.add(unicode.fold_simple(volume.shelf_mark)) {
      return true
    }
  }

  false
}

// What the claims on a catalog come to, without the helpers that its methods also use.
pub proof fn records_agree(catalog: Catalog, contents: Contents, work: WorkId) {
  require (any _, edition in catalog.editions { edition.contents.has(contents) })
    or (any _, volume in catalog.volumes { volume.sections.any(it => it.contents == contents) })

  claim catalog.works.get(contents.book)?.kind is some(:book(_, all))
    and all.first <= contents.chapters.first
    and contents.chapters.last <= all.last
  claim if contents.main == work or contents.margins.has(work) {
    work == contents.book
      or (catalog.works.get(work)?.kind is some(:commentary(books)) and books.has(contents.book))
  }
}

// The same for parts. Nothing that's edited or restored leaves one outside its book.
pub proof fn parts_lie_within_their_books(catalog: Catalog, id: WorkId) {
  require catalog.works.has(id)

  claim every part in catalog.works[id].parts {
    catalog.works[id].kind is :book(_, all)
      and all.first <= part.chapters.first
      and part.chapters.last <= all.last
  }
}

const gone = "That record has been deleted."
const misfit = "Those contents no longer agree with the list of works."

fn Catalog.next_id(self) -> Size {
  Size.of(@last_id + 1)
    else fail Refusal { reason: "The catalog has no id left for another record." }
}

spec fn Catalog.has_an_id_left(self) -> Bool { @last_id < 1 << 56 }

// The other works that have a title which the work with this id would gain by having these, which
// come from `titles.plain`.
pub fn Catalog.namesakes(self, id: WorkId, plain: [Text]) -> List<WorkId> {
  claim every other_id: WorkId {
    result.has(other_id)
      == (other_id != id
        and @works.get(other_id) is some(other)
        and @titles_gained(id, plain).any(title => is_called(other, title)))
  }

  gained = @titles_gained(id, plain)
  if gained.is_empty() { return [] }
  @works.keys().filter(other => other != id and has_any_of(@works[other], gained))
}

fn Catalog.titles_gained(self, id: WorkId, plain: [Text]) -> List<Text> {
  claim every title: Text {
    result.has(title)
      == (plain.has(title) and not (@works.get(id) is some(before) and is_called(before, title)))
  }

  had = if @works.get(id) is some(before) { before.plain_titles() } else { [] }
  plain.filter(title => not had.has(title))
}

fn has_any_of(work: Work, wanted: [Text]) -> Bool {
  claim result == wanted.any(title => is_called(work, title))

  own = work.plain_titles()
  wanted.any(title => own.has(title))
}

// `different` has the namesakes that the librarian has said are other works than this.
pub fn Catalog.save_work(edit self, take work: Work, different: [WorkId] = []) -> WorkId {
  claim shares_titles_only(old self, self, different)
  claim if fails {
    identical(self, old self)
  } else {
    @works.get(result) == Work { ..work, id: result }
  }

  // Agreeing to the exact list is enough for a new work whose parts are sound.
  claim if Int(work.id) == new_id and (old self).has_an_id_left() and named_parts.are_sound(work) {
    listed = (old self).namesakes(work.id, work.plain_titles())
    if listed.all(id => different.has(id)) { succeeds }
  }

  if named_parts.fault_in(work) is some(reason) { fail Refusal { reason } }
  if @namesakes(work.id, work.plain_titles()).first_where(id => not different.has(id)) is some(id) {
    fail Refusal {
      reason: "{@works[id].title(:english)} has one of these titles too. Tick that this is a different work.",
    }
  }

  var works = @works, saved = work
  if Int(saved.id) == new_id {
    saved.id = WorkId(@next_id())
  } else if not @works.has(saved.id) {
    fail Refusal { reason: gone }
  }

  works[saved.id] = saved
  @replace_works(works, max(@last_id, Int(saved.id)))
  saved.id
}

pub fn Catalog.delete_work(edit self, id: WorkId) {
  var works = @works
  works.retain((other, _) => other != id)
  if works.values().first_where(work => work.follows(id)) is some(commentary) {
    fail Refusal { reason: "{commentary.title(:english)} is a commentary on it." }
  }

  @replace_works(works, @last_id)
}

fn Catalog.replace_works(edit self, take works: Map<WorkId, Work>, last_id: Size) {
  proved require last_id >= @last_id
  proved require every id, work in works { work.id == id and new_id < Int(id) <= last_id }
  proved require every _, work in works { named_parts.are_sound(work) }
  claim if (every id, work in old @works { works.get(id) == work }) { succeeds }

  for _, volume in @volumes {
    if not volume_fits(volume, works) {
      fail Refusal {
        reason: "Volume {volume.shelf_mark} lists passages that would no longer exist.",
      }
    }
  }

  for _, edition in @editions {
    if not edition_fits(edition, works) {
      fail Refusal {
        reason: "The edition {edition.title} lists passages that would no longer exist.",
      }
    }
  }

  @works = works
  @last_id = last_id
}

pub fn Catalog.save_edition(edit self, take edition: Edition) -> EditionId {
  claim if fails { identical(self, old self) }

  var saved = edition
  if Int(saved.id) == new_id {
    saved.id = EditionId(@next_id())
  } else if not @editions.has(saved.id) {
    fail Refusal { reason: gone }
  }

  if not edition_fits(saved, @works) { fail Refusal { reason: misfit } }
  for _, volume in @volumes {
    if volume.edition == saved.id and volume.numbers.last > saved.volume_count {
      fail Refusal { reason: "{volume.shelf_mark} is volume {volume.numbers.write()} of this set." }
    }
  }

  @last_id = max(@last_id, Int(saved.id))
  @editions[saved.id] = saved
  saved.id
}

pub fn Catalog.delete_edition(edit self, id: EditionId) {
  for _, volume in @volumes {
    if volume.edition == id {
      fail Refusal { reason: "Volume {volume.shelf_mark} belongs to it." }
    }
  }

  @editions.retain((other, _) => other != id)
}

// Saves a volume's description. One that's already here keeps its missing pages and stays withdrawn
// or not, so that a form that was opened earlier can't undo those. `mended` has the damaged
// passages that the librarian has agreed to count as whole.
pub fn Catalog.save_volume(
  edit self,
  take volume: Volume,
  agreed: Losses = Losses {},
  mended: [Passage] = [],
) -> VolumeId {
  require volume.has_distinct_lacunae()
  claim loses_only(old self, self, agreed.whole)
  claim keeps_last_pages(old self, self, agreed)
  claim mends_only(old self, self, mended)
  claim if fails { identical(self, old self) } else { differ_only_in(result, old self, self) }
  claim if succeeds { Int(volume.id) == new_id or (old @volumes).has(volume.id) }

  // A sound description of a new volume is saved as it's given while there's an id for it, and
  // takes no other's place.
  claim if Int(volume.id) == new_id {
    succeeds == ((old self).has_room_for(volume) and (old self).has_an_id_left())
      and (if succeeds {
        not (old @volumes).has(result) and @volumes.get(result) == Volume { ..volume, id: result }
      })
  }

  // So is a sound edit, once the exact lists have been agreed to.
  claim if (old @volumes).get(volume.id) is some(before) {
    after = Volume { ..volume, missing: before.missing, is_withdrawn: before.is_withdrawn }
    is_agreed =
      agreed == (old self).lost_by_saving(volume) and mended == (old self).mended_by_saving(volume)

    (if succeeds { result == volume.id and @volumes.get(result) == after })
      and (if (old self).has_room_for(after) and is_agreed { succeeds })
  }

  if Int(volume.id) == new_id {
    id = VolumeId(@next_id())
    @put_volume(Volume { ..volume, id })
    return id
  }

  if not @mended_by_saving(volume).all(passage => mended.has(passage)) {
    fail Refusal { reason: "More damaged passages would count as held than were listed." }
  }

  @change_volume(@as_described(volume), agreed)
  volume.id
}

// Whether a volume agrees with its works and its edition, and has a shelf mark of its own.
spec fn Catalog.has_room_for(self, volume: Volume) -> Bool {
  volume_fits(volume, @works)
    and has_place(volume, @editions)
    and (every id, other in @volumes { id == volume.id or are_told_apart(volume, other) })
}

// What `save_volume` would have to have agreed to.
pub fn Catalog.lost_by_saving(self, volume: Volume) -> Losses {
  claim if @volumes.get(volume.id) is some(before) {
    after = Volume { ..before, sections: volume.sections }
    succeeds
      and (every source: Source {
        losses.is_exact(result, source, before, after, @volumes.values())
      })
  }

  if Int(volume.id) == new_id { return Losses {} }
  @lost_by(@as_described(volume))
}

// The damaged passages that a new description would put outside the volume's missing pages.
pub fn Catalog.mended_by_saving(self, volume: Volume) -> List<Passage> {
  claim if @volumes.get(volume.id) is some(before) {
    after = Volume { ..before, sections: volume.sections }
    every source: Source {
      every chapter: Int {
        result.any(it => it.has(source, chapter)) == is_mended(before, after, source, chapter)
      }
    }
  }

  stored = @volumes.get(volume.id) else return []
  stored.mended_in(Volume { ..stored, sections: volume.sections })
}

fn Catalog.as_described(self, volume: Volume) -> Volume {
  stored = @stored(volume.id)
  Volume { ..volume, missing: stored.missing, is_withdrawn: stored.is_withdrawn }
}

// `agreed` is what the librarian was shown. If it's out of date, nothing is withdrawn.
pub fn Catalog.withdraw(edit self, id: VolumeId, agreed: Losses) {
  claim loses_only(old self, self, agreed.whole)
  claim keeps_last_pages(old self, self, agreed)
  claim if fails { identical(self, old self) } else { @volumes.get(id)?.is_withdrawn == true }
  claim differ_only_in(id, old self, self)
  claim if succeeds {
    @volumes[id] == Volume { ..(old @volumes)[id], is_withdrawn: true }
  }

  claim if (old @volumes).get(id) is some(volume) {
    if agreed == losses.only_copies(volume, (old @volumes).values()) { succeeds }
  }

  @change_volume(Volume { ..@stored(id), is_withdrawn: true }, agreed)
}

// `listed` has the volumes as the librarian was shown them. No loss has been agreed to, so if any
// of them has changed, or they aren't spare together, none is withdrawn.
pub fn Catalog.withdraw_spares(edit self, listed: [Volume]) {
  claim succeeds == (every volume in listed {
    not volume.is_withdrawn
      and (old @volumes).get(volume.id) == volume
      and losses.is_covered(volume, (old self).left_without(listed))
  })

  claim if fails { identical(self, old self) }

  // Just those are withdrawn, and nothing else changes.
  claim identical(self, Catalog { ..old self, volumes: @volumes })
  claim if succeeds {
    @volumes.keys() == (old @volumes).keys()
      and (every id, before in old @volumes {
        @volumes.get(id)
          == if listed.has(before) { Volume { ..before, is_withdrawn: true } } else { before }
      })
  }

  if listed.any(volume => volume.is_withdrawn or @volumes.get(volume.id) != volume) {
    fail Refusal { reason: "Nothing was withdrawn, since another tab has changed one of these." }
  }

  ids = Set.of(listed.map(volume => volume.id))
  left = @volumes.values().filter(volume => not ids.has(volume.id))
  proof losses.same_volumes_cover_alike(left, @left_without(listed))
  if not listed.all(volume => losses.is_spare(volume, left)) {
    fail Refusal { reason: "Nothing was withdrawn, since these are no longer all spare." }
  }

  for id, edit volume in @volumes {
    if ids.has(id) { volume.is_withdrawn = true }
  }

  prove every id, before in old @volumes { ids.has(id) == listed.has(before) }
  prove every other in left { @volumes.get(other.id) == other }
  prove every source: Source {
    every chapter: Int {
      if left.any(other => other.holds(source, chapter)) { @holds(source, chapter) }
    }
  }
}

pub spec fn Catalog.left_without(self, going: [Volume]) -> [Volume] {
  claim every other: Volume {
    result.has(other)
      == (@volumes.get(other.id) == other and not going.any(it => it.id == other.id))
  }

  @volumes.values().filter(other => not going.any(it => it.id == other.id))
}

pub fn Catalog.reinstate(edit self, id: VolumeId) {
  claim differ_only_in(id, old self, self)
  claim if (old @volumes).get(id) is some(before) {
    after = Volume { ..before, is_withdrawn: false }
    succeeds == (old self).has_room_for(after) and (if succeeds { @volumes.get(id) == after })
  }

  @put_volume(Volume { ..@stored(id), is_withdrawn: false })
}

pub fn Catalog.delete_volume(edit self, id: VolumeId) {
  claim differ_only_in(id, old self, self)
  claim succeeds == ((old @volumes).get(id)?.is_withdrawn == true)
  claim if fails { identical(self, old self) } else { not @volumes.has(id) }

  if not @stored(id).is_withdrawn { fail Refusal { reason: "It has to be withdrawn first." } }
  @volumes.retain((other, _) => other != id)
}

// It takes the place of any run that has its id.
pub fn Catalog.record_missing(edit self, id: VolumeId, lacuna: Lacuna) {
  claim succeeds == (old @volumes).has(id)
  claim if fails { identical(self, old self) }
  claim differ_only_in(id, old self, self)
  claim if (old @volumes).get(id) is some(before) {
    @volumes.get(id) is some(after)
      and after.missing.has(lacuna)
      and differ_only_in_lacuna(lacuna.id, before, after)
  }

  // The library loses nothing outside the sections that those pages were in.
  claim every source: Source {
    every chapter: Int {
      if (old self).holds(source, chapter) and not @holds(source, chapter) {
        @volumes.get(id) is some(volume)
          and (any section in volume.sections {
            section.prints(source, chapter) and lacuna.pages.overlaps(section.pages)
          })
      }
    }
  }

  @put_volume(@stored(id).with_lacuna(lacuna))
}

// For pages that have been found or replaced. `found` is the run as the librarian was shown it.
pub fn Catalog.forget_missing(edit self, id: VolumeId, found: Lacuna) {
  claim succeeds == ((old @volumes).get(id) is some(before) and before.missing.has(found))
  claim if fails { identical(self, old self) }
  claim differ_only_in(id, old self, self)
  claim if succeeds and (old @volumes).get(id) is some(before) {
    @volumes.get(id) is some(after)
      and (every lacuna in after.missing { lacuna.id != found.id })
      and differ_only_in_lacuna(found.id, before, after)
  }

  if not @stored(id).missing.has(found) {
    fail Refusal { reason: "That run of pages has been changed in another tab." }
  }

  @put_volume(@stored(id).without_lacuna(found.id))
}

fn Catalog.stored(self, id: VolumeId) -> read Volume {
  @volumes.get(id) else fail Refusal { reason: gone }
}

// What would be lost if this took the place of the volume that has its id.
pub fn Catalog.lost_by(self, after: Volume) -> Losses {
  losses.by_change(@stored(after.id), after, @volumes.values())
}

fn Catalog.change_volume(edit self, take after: Volume, agreed: Losses) {
  proved require new_id < Int(after.id) and after.has_distinct_lacunae()
  claim loses_only(old self, self, agreed.whole)
  claim keeps_last_pages(old self, self, agreed)

  if not agreed.includes(@lost_by(after)) {
    fail Refusal { reason: "The catalog has changed, and more would be lost than was listed." }
  }

  @put_volume(after)
}

fn Catalog.put_volume(edit self, take volume: Volume) {
  proved require new_id < Int(volume.id) and volume.has_distinct_lacunae()

  if not volume_fits(volume, @works) { fail Refusal { reason: misfit } }
  if not has_place(volume, @editions) {
    fail Refusal { reason: "That edition has no volume {volume.numbers.last}." }
  }

  if @volumes.any((id, other) => id != volume.id and share_a_shelf_mark(volume, other)) {
    fail Refusal { reason: "Another volume on the shelf is marked {volume.shelf_mark}." }
  }

  @last_id = max(@last_id, Int(volume.id))
  @volumes[volume.id] = volume
}

// A replacement may take the mark of a volume that has been withdrawn.
fn share_a_shelf_mark(one: Volume, other: Volume) -> Bool {
  are_shelved = not one.is_withdrawn and not other.is_withdrawn
  are_shelved and unicode.fold_simple(one.shelf_mark) == unicode.fold_simple(other.shelf_mark)
}
