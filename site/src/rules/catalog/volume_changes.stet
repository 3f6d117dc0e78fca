// Changing, withdrawing and putting back volumes, and recording their missing pages.
part of catalog

// Saves a volume's description. One that's already here keeps its missing pages and stays withdrawn
// or not, so that a form that was opened earlier can't undo those. `mended` has the damaged
// passages that the librarian has agreed to count as whole.
pub fn Catalog.save_volume(
  edit self,
  take volume: Volume,
  agreed: Losses = Losses {},
  mended: [Passage] = [],
) -> VolumeId {
  require volume.has_distinct_lacunae()
  claim loses_only(old self, self, agreed.whole)
  claim keeps_last_pages(old self, self, agreed)
  claim mends_only(old self, self, mended)
  claim if fails { identical(self, old self) } else { differ_only_in(result, old self, self) }
  claim if succeeds { Int(volume.id) == new_id or (old @volumes).has(volume.id) }

  // A sound description of a new volume is saved as it's given while there's an id for it, and
  // takes no other's place.
  claim if Int(volume.id) == new_id {
    succeeds == ((old self).has_room_for(volume) and (old self).has_an_id_left())
      and (if succeeds {
        not (old @volumes).has(result) and @volumes.get(result) == Volume { ..volume, id: result }
      })
  }

  // So is a sound edit, once the exact lists have been agreed to.
  claim if (old @volumes).get(volume.id) is some(before) {
    after = Volume { ..volume, missing: before.missing, is_withdrawn: before.is_withdrawn }
    is_agreed =
      agreed == (old self).lost_by_saving(volume) and mended == (old self).mended_by_saving(volume)

    (if succeeds { result == volume.id and @volumes.get(result) == after })
      and (if (old self).has_room_for(after) and is_agreed { succeeds })
  }

  if Int(volume.id) == new_id {
    id = VolumeId(@next_id())
    @put_volume(Volume { ..volume, id })
    return id
  }

  if not @mended_by_saving(volume).all(passage => mended.has(passage)) {
    fail Refusal { reason: "More damaged passages would count as held than were listed." }
  }

  @change_volume(@as_described(volume), agreed)
  volume.id
}

// Whether a volume agrees with its works and its edition, and has a shelf mark of its own.
spec fn Catalog.has_room_for(self, volume: Volume) -> Bool {
  volume_fits(volume, @works)
    and has_place(volume, @editions)
    and (every id, other in @volumes { id == volume.id or are_told_apart(volume, other) })
}

// What `save_volume` would have to have agreed to.
pub fn Catalog.lost_by_saving(self, volume: Volume) -> Losses {
  claim if @volumes.get(volume.id) is some(before) {
    after = Volume { ..before, sections: volume.sections }
    succeeds
      and (every source: Source {
        losses.is_exact(result, source, before, after, @volumes.values())
      })
  }

  if Int(volume.id) == new_id { return Losses {} }
  @lost_by(@as_described(volume))
}

// The damaged passages that a new description would put outside the volume's missing pages.
pub fn Catalog.mended_by_saving(self, volume: Volume) -> List<Passage> {
  claim if @volumes.get(volume.id) is some(before) {
    after = Volume { ..before, sections: volume.sections }
    every source: Source {
      every chapter: Int {
        result.any(it => it.has(source, chapter)) == is_mended(before, after, source, chapter)
      }
    }
  }

  stored = @volumes.get(volume.id) else return []
  stored.mended_in(Volume { ..stored, sections: volume.sections })
}

fn Catalog.as_described(self, volume: Volume) -> Volume {
  stored = @stored(volume.id)
  Volume { ..volume, missing: stored.missing, is_withdrawn: stored.is_withdrawn }
}

// `agreed` is what the librarian was shown. If it's out of date, nothing is withdrawn.
pub fn Catalog.withdraw(edit self, id: VolumeId, agreed: Losses) {
  claim loses_only(old self, self, agreed.whole)
  claim keeps_last_pages(old self, self, agreed)
  claim if fails { identical(self, old self) } else { @volumes.get(id)?.is_withdrawn == true }
  claim differ_only_in(id, old self, self)
  claim if succeeds {
    @volumes[id] == Volume { ..(old @volumes)[id], is_withdrawn: true }
  }

  claim if (old @volumes).get(id) is some(volume) {
    if agreed == losses.only_copies(volume, (old @volumes).values()) { succeeds }
  }

  @change_volume(Volume { ..@stored(id), is_withdrawn: true }, agreed)
}

// `listed` has the volumes as the librarian was shown them. No loss has been agreed to, so if any
// of them has changed, or they aren't spare together, none is withdrawn.
pub fn Catalog.withdraw_spares(edit self, listed: [Volume]) {
  claim succeeds == (every volume in listed {
    not volume.is_withdrawn
      and (old @volumes).get(volume.id) == volume
      and losses.is_covered(volume, (old self).left_without(listed))
  })

  claim if fails { identical(self, old self) }

  // Just those are withdrawn, and nothing else changes.
  claim identical(self, Catalog { ..old self, volumes: @volumes })
  claim if succeeds {
    @volumes.keys() == (old @volumes).keys()
      and (every id, before in old @volumes {
        @volumes.get(id)
          == if listed.has(before) { Volume { ..before, is_withdrawn: true } } else { before }
      })
  }

  if listed.any(volume => volume.is_withdrawn or @volumes.get(volume.id) != volume) {
    fail Refusal { reason: "Nothing was withdrawn, since another tab has changed one of these." }
  }

  ids = Set.of(listed.map(volume => volume.id))
  left = @volumes.values().filter(volume => not ids.has(volume.id))
  proof losses.same_volumes_cover_alike(left, @left_without(listed))
  if not listed.all(volume => losses.is_spare(volume, left)) {
    fail Refusal { reason: "Nothing was withdrawn, since these are no longer all spare." }
  }

  for id, edit volume in @volumes {
    if ids.has(id) { volume.is_withdrawn = true }
  }

  prove every id, before in old @volumes { ids.has(id) == listed.has(before) }
  prove every other in left { @volumes.get(other.id) == other }
  prove every source: Source {
    every chapter: Int {
      if left.any(other => other.holds(source, chapter)) { @holds(source, chapter) }
    }
  }
}

pub spec fn Catalog.left_without(self, going: [Volume]) -> [Volume] {
  claim every other: Volume {
    result.has(other)
      == (@volumes.get(other.id) == other and not going.any(it => it.id == other.id))
  }

  @volumes.values().filter(other => not going.any(it => it.id == other.id))
}

pub fn Catalog.reinstate(edit self, id: VolumeId) {
  claim differ_only_in(id, old self, self)
  claim if (old @volumes).get(id) is some(before) {
    after = Volume { ..before, is_withdrawn: false }
    succeeds == (old self).has_room_for(after) and (if succeeds { @volumes.get(id) == after })
  }

  @put_volume(Volume { ..@stored(id), is_withdrawn: false })
}

pub fn Catalog.delete_volume(edit self, id: VolumeId) {
  claim differ_only_in(id, old self, self)
  claim succeeds == ((old @volumes).get(id)?.is_withdrawn == true)
  claim if fails { identical(self, old self) } else { not @volumes.has(id) }

  if not @stored(id).is_withdrawn { fail Refusal { reason: "It has to be withdrawn first." } }
  @volumes.retain((other, _) => other != id)
}

// It takes the place of any run that has its id.
pub fn Catalog.record_missing(edit self, id: VolumeId, lacuna: Lacuna) {
  claim succeeds == (old @volumes).has(id)
  claim if fails { identical(self, old self) }
  claim differ_only_in(id, old self, self)
  claim if (old @volumes).get(id) is some(before) {
    @volumes.get(id) is some(after)
      and after.missing.has(lacuna)
      and differ_only_in_lacuna(lacuna.id, before, after)
  }

  // The library loses nothing outside the sections that those pages were in.
  claim every source: Source {
    every chapter: Int {
      if (old self).holds(source, chapter) and not @holds(source, chapter) {
        @volumes.get(id) is some(volume)
          and (any section in volume.sections {
            section.prints(source, chapter) and lacuna.pages.overlaps(section.pages)
          })
      }
    }
  }

  @put_volume(@stored(id).with_lacuna(lacuna))
}

// For pages that have been found or replaced. `found` is the run as the librarian was shown it.
pub fn Catalog.forget_missing(edit self, id: VolumeId, found: Lacuna) {
  claim succeeds == ((old @volumes).get(id) is some(before) and before.missing.has(found))
  claim if fails { identical(self, old self) }
  claim differ_only_in(id, old self, self)
  claim if succeeds and (old @volumes).get(id) is some(before) {
    @volumes.get(id) is some(after)
      and (every lacuna in after.missing { lacuna.id != found.id })
      and differ_only_in_lacuna(found.id, before, after)
  }

  if not @stored(id).missing.has(found) {
    fail Refusal { reason: "That run of pages has been changed in another tab." }
  }

  @put_volume(@stored(id).without_lacuna(found.id))
}

fn Catalog.stored(self, id: VolumeId) -> read Volume {
  @volumes.get(id) else fail Refusal { reason: gone }
}

// What would be lost if this took the place of the volume that has its id.
pub fn Catalog.lost_by(self, after: Volume) -> Losses {
  losses.by_change(@stored(after.id), after, @volumes.values())
}

fn Catalog.change_volume(edit self, take after: Volume, agreed: Losses) {
  proved require new_id < Int(after.id) and after.has_distinct_lacunae()
  claim loses_only(old self, self, agreed.whole)
  claim keeps_last_pages(old self, self, agreed)

  if not agreed.includes(@lost_by(after)) {
    fail Refusal { reason: "The catalog has changed, and more would be lost than was listed." }
  }

  @put_volume(after)
}

fn Catalog.put_volume(edit self, take volume: Volume) {
  proved require new_id < Int(volume.id) and volume.has_distinct_lacunae()

  if not volume_fits(volume, @works) { fail Refusal { reason: contents_disagree } }
  if not has_place(volume, @editions) {
    fail Refusal { reason: "That edition has no volume {volume.numbers.last}." }
  }

  if @volumes.any((id, other) => id != volume.id and share_a_shelf_mark(volume, other)) {
    fail Refusal { reason: "Another volume on the shelf is marked {volume.shelf_mark}." }
  }

  @last_id = max(@last_id, Int(volume.id))
  @volumes[volume.id] = volume
}

// A replacement may take the mark of a volume that has been withdrawn.
fn share_a_shelf_mark(one: Volume, other: Volume) -> Bool {
  are_shelved = not one.is_withdrawn and not other.is_withdrawn
  are_shelved and unicode.fold_simple(one.shelf_mark) == unicode.fold_simple(other.shelf_mark)
}

// Whether all but one volume is as it was.
spec fn differ_only_in(id: VolumeId, before: Catalog, after: Catalog) -> Bool {
  identical(after.works, before.works)
    and identical(after.editions, before.editions)
    and (every other: VolumeId {
      other == id or after.volumes.get(other) == before.volumes.get(other)
    })
}

// Whether a volume differs only in the run of missing pages that has this id.
spec fn differ_only_in_lacuna(id: Int, before: Volume, after: Volume) -> Bool {
  after == Volume { ..before, missing: after.missing }
    and (every lacuna: Lacuna {
      lacuna.id == id or after.missing.has(lacuna) == before.missing.has(lacuna)
    })
}
