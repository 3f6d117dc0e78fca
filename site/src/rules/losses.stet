// What the library would lose if a volume were withdrawn, damaged or corrected.
import ./volumes { Volume, may_have_pages }
import ./works { Passage, Source }

// A damaged passage isn't held, but parts of it may survive, and the library has no whole copy.
pub data Losses { whole: List<Passage> = [], damaged: List<Passage> = [] }

pub fn Losses.is_empty(self) -> Bool { @whole.is_empty() and @damaged.is_empty() }

pub fn Losses.includes(self, other: Losses) -> Bool {
  other.whole.all(it => @whole.has(it)) and other.damaged.all(it => @damaged.has(it))
}

pub fn Losses.chapter_count(self) -> Int {
  (@whole + @damaged).sum(passage => passage.chapters.count())
}

// The passages of which this volume is the only copy. `volumes` may include the volume itself.
pub fn only_copies(volume: Volume, volumes: [Volume]) -> Losses {
  claim every source: Source {
    every chapter: Int {
      spec is_whole = volume.holds(source, chapter)
      spec is_damaged = may_have_pages(volume, source, chapter) and not is_whole
      spec is_alone = every other in volumes {
        other.id == volume.id or not other.holds(source, chapter)
      }

      result.whole.any(it => it.has(source, chapter)) == (is_whole and is_alone)
        and result.damaged.any(it => it.has(source, chapter)) == (is_damaged and is_alone)
    }
  }

  by_change(volume, Volume { ..volume, is_withdrawn: true }, volumes)
}

// Each worn volume that's the only copy of something, with those passages.
pub fn worn_only_copies(volumes: [Volume]) -> List<(Volume, Losses)> {
  worn = volumes.filter(volume => volume.condition == :worn)
  worn.map(volume => (volume, only_copies(volume, volumes))).filter(it => not it.1.is_empty())
}

// What would be lost if `before` became `after`.
pub fn by_change(before: Volume, after: Volume, volumes: [Volume]) -> Losses {
  claim every source: Source {
    every chapter: Int {
      result.whole.any(it => it.has(source, chapter))
        == is_lost(:whole, source, chapter, before, after, volumes)
    }
  }

  claim every source: Source {
    every chapter: Int {
      result.damaged.any(it => it.has(source, chapter))
        == is_lost(:damaged, source, chapter, before, after, volumes)
    }
  }

  sources = before.sources()
  whole = sources.flat_map(source => lost_from(:whole, source, before, after, volumes))
  if before.missing.is_empty() { return Losses { whole } }
  damaged = sources.flat_map(source => lost_from(:damaged, source, before, after, volumes))
  Losses { whole, damaged }
}

type State = whole | damaged

spec fn is_lost(
  state: State,
  source: Source,
  chapter: Int,
  before: Volume,
  after: Volume,
  volumes: [Volume],
) -> Bool {
  is_dropped = match state {
    :whole => before.holds(source, chapter) and not after.holds(source, chapter)
    :damaged => may_have_pages(before, source, chapter)
      and not before.holds(source, chapter)
      and not may_have_pages(after, source, chapter)
  }

  is_dropped
    and (every other in volumes { other.id == before.id or not other.holds(source, chapter) })
}

fn lost_from(
  state: State,
  source: Source,
  before: Volume,
  after: Volume,
  volumes: [Volume],
) -> List<Passage> {
  claim every passage in result { passage.source == source }
  claim every chapter: Int {
    result.any(it => it.has(source, chapter))
      == is_lost(state, source, chapter, before, after, volumes)
  }

  extent = before.extent(source) else return []
  others = volumes.filter(other => other.id != before.id and other.carries(source))
  runs = extent.runs_where(chapter => {
    is_dropped = match state {
      :whole => before.holds(source, chapter) and not after.holds(source, chapter)
      :damaged => not before.holds(source, chapter)
        and before.may_have(source, chapter)
        and not after.may_have(source, chapter)
    }

    is_dropped and not others.any(other => other.holds(source, chapter))
  })

  runs.map(chapters => Passage { source, chapters })
}
