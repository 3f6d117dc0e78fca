// How safely each chapter of a passage is held, as bands to draw.
import ./spans { Span }
import ./volumes { Volume }
import ./works { Passage, Source }

pub table Standing | label: Str {
  several          | "Several copies"
  only             | "Only copy"
  damaged          | "Pages missing"
  absent           | "Not there"
}

pub data Band { chapters: Span, standing: Standing }

pub fn of_library(passage: Passage, volumes: [Volume]) -> List<Band> {
  carriers = volumes.filter(volume => volume.prints_any(passage))
  bands(passage.chapters, chapter => standing_among(carriers, passage.source, chapter))
}

// `volumes` is the whole library, with this volume in it.
pub fn of_volume(volume: Volume, passage: Passage, volumes: [Volume]) -> List<Band> {
  carriers = volumes.filter(other => other.prints_any(passage))
  bands(passage.chapters, chapter => {
    own = standing_among([volume], passage.source, chapter)
    if own == :only { standing_among(carriers, passage.source, chapter) } else { own }
  })
}

fn standing_among(volumes: [Volume], source: Source, chapter: Int) -> Standing {
  match volumes.count(volume => volume.holds(source, chapter)) {
    0 if volumes.any(it => not it.is_withdrawn and it.prints(source, chapter)) => :damaged
    0 => :absent
    1 => :only
    else => :several
  }
}

fn bands(chapters: Span, standing_of: fn(Int) -> Standing) -> List<Band> {
  var found = List<Band>()
  for chapter in chapters.first..=chapters.last {
    standing = standing_of(chapter)
    if found.last()?.standing == standing {
      found[found.size - 1].chapters.last = chapter
    } else {
      found.push(Band { chapters: Span.single(chapter), standing })
    }
  }

  found
}

pub fn chapters_held(found: [Band]) -> Int {
  found.sum(band => if band.standing is :several | :only { band.chapters.count() } else { 0 })
}
