// Saving and deleting works.
part of catalog

// `different` has the namesakes that the librarian has said are other works than this.
pub fn Catalog.save_work(edit self, take work: Work, different: [WorkId] = []) -> WorkId {
  claim shares_titles_only(old self, self, different)
  claim if fails {
    identical(self, old self)
  } else {
    @works.get(result) == Work { ..work, id: result }
  }

  // Agreeing to the exact list is enough for a new work whose parts are sound.
  claim if Int(work.id) == new_id and (old self).has_an_id_left() and named_parts.are_sound(work) {
    listed = (old self).namesakes(work.id, work.plain_titles())
    if listed.all(id => different.has(id)) { succeeds }
  }

  if named_parts.fault_in(work) is some(reason) { fail Refusal { reason } }
  if @namesakes(work.id, work.plain_titles()).first_where(id => not different.has(id)) is some(id) {
    fail Refusal {
      reason: "{@works[id].title(:english)} has one of these titles too. Tick that this is a different work.",
    }
  }

  var works = @works, saved = work
  if Int(saved.id) == new_id {
    saved.id = WorkId(@next_id())
  } else if not @works.has(saved.id) {
    fail Refusal { reason: gone }
  }

  works[saved.id] = saved

  // The other works are as they were, and any that has a title new to this one was agreed to.
  prove every id, other in works {
    every title: Text {
      if id != saved.id and is_called(saved, title) and is_called(other, title) {
        different.has(id) or (@works.get(saved.id) is some(earlier) and is_called(earlier, title))
      }
    }
  }

  prove every id, other in works {
    if id == saved.id { other == saved } else { @works.get(id) == other }
  }

  @replace_works(works, max(@last_id, Int(saved.id)))
  saved.id
}

pub fn Catalog.delete_work(edit self, id: WorkId) {
  var works = @works
  works.retain((other, _) => other != id)
  if works.values().first_where(work => work.follows(id)) is some(commentary) {
    fail Refusal { reason: "{commentary.title(:english)} is a commentary on it." }
  }

  @replace_works(works, @last_id)
}

fn Catalog.replace_works(edit self, take works: Map<WorkId, Work>, last_id: Size) {
  proved require last_id >= @last_id
  proved require every id, work in works { work.id == id and new_id < Int(id) <= last_id }
  proved require every _, work in works { named_parts.are_sound(work) }
  claim if (every id, work in old @works { works.get(id) == work }) { succeeds }

  for _, volume in @volumes {
    if not volume_fits(volume, works) {
      fail Refusal {
        reason: "Volume {volume.shelf_mark} lists passages that would no longer exist.",
      }
    }
  }

  for _, edition in @editions {
    if not edition_fits(edition, works) {
      fail Refusal {
        reason: "The edition {edition.title} lists passages that would no longer exist.",
      }
    }
  }

  @works = works
  @last_id = last_id
}
