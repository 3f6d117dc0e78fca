// What the library would lose if a volume were withdrawn, damaged or corrected.
import ./named_parts { Part }
import ./volumes { Volume, may_have_pages }
import ./works { Passage, Source }

// A damaged passage isn't held, but parts of it may survive, and the library has no whole copy.
pub data Losses { whole: List<Passage> = [], damaged: List<Passage> = [] }

pub fn Losses.is_empty(self) -> Bool { @whole.is_empty() and @damaged.is_empty() }

pub fn Losses.includes(self, other: Losses) -> Bool {
  other.whole.all(it => @whole.has(it)) and other.damaged.all(it => @damaged.has(it))
}

pub fn Losses.chapter_count(self) -> Int {
  (@whole + @damaged).sum(passage => passage.chapters.count())
}

// The passages of which this volume is the only copy. `volumes` may include the volume itself.
pub fn only_copies(volume: Volume, volumes: [Volume]) -> Losses {
  claim every source: Source {
    every chapter: Int {
      spec is_whole = volume.holds(source, chapter)
      spec is_damaged = may_have_pages(volume, source, chapter) and not is_whole
      spec is_alone = every other in volumes {
        other.id == volume.id or not other.holds(source, chapter)
      }

      result.whole.any(it => it.has(source, chapter)) == (is_whole and is_alone)
        and result.damaged.any(it => it.has(source, chapter)) == (is_damaged and is_alone)
    }
  }

  by_change(volume, Volume { ..volume, is_withdrawn: true }, volumes)
}

// Whether another of these has a whole copy of all that the volume may have. Every claim about
// spares is in these terms, and only says which volumes to look among.
pub spec fn is_covered(volume: Volume, volumes: [Volume]) -> Bool {
  every source: Source {
    every chapter: Int {
      if may_have_pages(volume, source, chapter) {
        any other in volumes { other.id != volume.id and other.holds(source, chapter) }
      }
    }
  }
}

pub proof fn same_volumes_cover_alike(one: [Volume], other: [Volume]) {
  require every it: Volume { one.has(it) == other.has(it) }
  claim every volume: Volume { is_covered(volume, one) == is_covered(volume, other) }
}

pub fn is_spare(volume: Volume, volumes: [Volume]) -> Bool {
  claim result == is_covered(volume, volumes)

  only = only_copies(volume, volumes)

  // Whatever is listed has a first chapter, and that isn't covered.
  prove every passage in only.whole + only.damaged {
    (source, chapter) = (passage.source, Int(passage.chapters.first))
    passage.has(source, chapter)
      and may_have_pages(volume, source, chapter)
      and (every other in volumes { other.id == volume.id or not other.holds(source, chapter) })
  }

  only.is_empty()
}

// Each worn volume that's the only copy of something, with those passages.
pub fn worn_only_copies(volumes: [Volume]) -> List<(Volume, Losses)> {
  worn = volumes.filter(volume => volume.condition == :worn)
  worn.map(volume => (volume, only_copies(volume, volumes))).filter(it => not it.1.is_empty())
}

// What would be lost if `before` became `after`.
pub fn by_change(before: Volume, after: Volume, volumes: [Volume]) -> Losses {
  claim every source: Source { is_exact(result, source, before, after, volumes) }

  found = before.sources().map(source => lost_from(source, before, after, volumes))
  Losses { whole: found.flat_map(it => it.whole), damaged: found.flat_map(it => it.damaged) }
}

// The parts for which the library holds all of a source now, and wouldn't without these passages.
pub fn broken_parts(
  parts: [Part],
  source: Source,
  lost: [Passage],
  volumes: [Volume],
) -> List<Part> {
  claim every part: Part {
    result.has(part)
      == (parts.has(part)
        and is_all_held(part, source, volumes)
        and (any chapter in part.chapters.first..=part.chapters.last {
          lost.any(it => it.has(source, chapter))
        }))
  }

  touched = parts.filter(part => loses_any(part, source, lost))
  carriers = volumes.filter(volume => volume.carries(source))
  prove every part: Part {
    is_all_held(part, source, carriers) == is_all_held(part, source, volumes)
  }

  named_parts.in_order(touched.filter(part => is_held(part, source, carriers)))
}

fn loses_any(part: Part, source: Source, lost: [Passage]) -> Bool {
  claim result == (any chapter in part.chapters.first..=part.chapters.last {
    lost.any(it => it.has(source, chapter))
  })

  for chapter in part.chapters.first..=part.chapters.last {
    if lost.any(it => it.has(source, chapter)) { return true }
  }

  false
}

pub spec fn is_all_held(part: Part, source: Source, volumes: [Volume]) -> Bool {
  every chapter in part.chapters.first..=part.chapters.last {
    any volume in volumes { volume.holds(source, chapter) }
  }
}

// So with the list for a change, they're just the parts that stop being whole.
pub proof fn names_what_breaks(
  part: Part,
  source: Source,
  before: Volume,
  after: Volume,
  volumes: [Volume],
) {
  require volumes.has(before)
    and (every other in volumes { other.id != before.id or other == before })

  claim broken_parts([part], source, by_change(before, after, volumes).whole, volumes).has(part)
    == (is_all_held(part, source, volumes)
      and (any chapter in part.chapters.first..=part.chapters.last {
        not after.holds(source, chapter)
          and (every other in volumes { other.id == before.id or not other.holds(source, chapter) })
      }))
}

fn is_held(part: Part, source: Source, volumes: [Volume]) -> Bool {
  claim result == is_all_held(part, source, volumes)

  for chapter in part.chapters.first..=part.chapters.last {
    if not volumes.any(volume => volume.holds(source, chapter)) { return false }
  }

  true
}

// Whether both lists have just the chapters of one source that they should.
pub spec fn is_exact(
  lost: Losses,
  source: Source,
  before: Volume,
  after: Volume,
  volumes: [Volume],
) -> Bool {
  every chapter: Int {
    was_whole = before.holds(source, chapter)
    was_damaged = may_have_pages(before, source, chapter) and not was_whole
    is_alone = every other in volumes { other.id == before.id or not other.holds(source, chapter) }

    lost.whole.any(it => it.has(source, chapter))
        == (was_whole and is_alone and not after.holds(source, chapter))
      and lost.damaged.any(it => it.has(source, chapter))
        == (was_damaged and is_alone and not may_have_pages(after, source, chapter))
  }
}

fn lost_from(source: Source, before: Volume, after: Volume, volumes: [Volume]) -> Losses {
  claim every passage in result.whole { passage.source == source }
  claim every passage in result.damaged { passage.source == source }
  claim is_exact(result, source, before, after, volumes)

  extent = before.extent(source) else return Losses {}
  others = volumes.filter(other => other.id != before.id and other.carries(source))
  whole = extent.runs_where(chapter => {
    is_dropped = before.holds(source, chapter) and not after.holds(source, chapter)
    is_dropped and not others.any(other => other.holds(source, chapter))
  })

  damaged = extent.runs_where(chapter => {
    if before.missing.is_empty() { return false }
    is_damaged = not before.holds(source, chapter) and before.may_have(source, chapter)
    is_dropped = is_damaged and not after.may_have(source, chapter)
    is_dropped and not others.any(other => other.holds(source, chapter))
  })

  Losses {
    whole: whole.map(chapters => Passage { source, chapters }),
    damaged: damaged.map(chapters => Passage { source, chapters }),
  }
}
