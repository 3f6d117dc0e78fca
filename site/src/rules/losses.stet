// What the library would stop holding if a volume were withdrawn, damaged or corrected.
import ./volumes { Volume }
import ./works { Passage, Source }

// The passages of which this volume is the only copy. `volumes` may include the volume itself.
pub fn only_copies(volume: Volume, volumes: [Volume]) -> List<Passage> {
  claim every source: Source {
    every chapter: Int {
      spec is_alone = every other in volumes {
        other.id == volume.id or not other.holds(source, chapter)
      }

      result.any(it => it.has(source, chapter)) == (volume.holds(source, chapter) and is_alone)
    }
  }

  by_change(volume, Volume { ..volume, is_withdrawn: true }, volumes)
}

// Each worn volume that's the only copy of something, with those passages.
pub fn worn_only_copies(volumes: [Volume]) -> List<(Volume, List<Passage>)> {
  worn = volumes.filter(volume => volume.condition == :worn)
  worn.map(volume => (volume, only_copies(volume, volumes))).filter(it => not it.1.is_empty())
}

// The passages that nothing would hold if `before` became `after`.
pub fn by_change(before: Volume, after: Volume, volumes: [Volume]) -> List<Passage> {
  claim every source: Source {
    every chapter: Int {
      result.any(it => it.has(source, chapter)) == is_lost(source, chapter, before, after, volumes)
    }
  }

  before.sources().flat_map(source => lost_from(source, before, after, volumes))
}

pub spec fn is_lost(
  source: Source,
  chapter: Int,
  before: Volume,
  after: Volume,
  volumes: [Volume],
) -> Bool {
  before.holds(source, chapter)
    and not after.holds(source, chapter)
    and (every other in volumes { other.id == before.id or not other.holds(source, chapter) })
}

fn lost_from(source: Source, before: Volume, after: Volume, volumes: [Volume]) -> List<Passage> {
  claim every passage in result { passage.source == source }
  claim every chapter: Int {
    result.any(it => it.has(source, chapter)) == is_lost(source, chapter, before, after, volumes)
  }

  extent = before.extent(source) else return []
  others = volumes.filter(other => other.id != before.id and other.carries(source))
  runs = extent.runs_where(chapter => {
    is_dropped = before.holds(source, chapter) and not after.holds(source, chapter)
    is_dropped and not others.any(other => other.holds(source, chapter))
  })

  runs.map(chapters => Passage { source, chapters })
}

pub fn chapter_count(passages: [Passage]) -> Int {
  passages.sum(passage => passage.chapters.count())
}
