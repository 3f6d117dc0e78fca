// How safely each chapter of a passage is held, as bands to draw.
import ./spans { Span }
import ./volumes { Volume }
import ./works { Passage, Source }

pub table Standing | label: Str {
  several          | "Several copies"
  only             | "Only copy"
  damaged          | "Pages missing"
  absent           | "Not there"
}

pub data Band { chapters: Span, standing: Standing }

pub fn of_library(passage: Passage, volumes: [Volume]) -> List<Band> {
  claim divides(result, passage.chapters.first, passage.chapters.last)
  claim every band in result {
    every chapter in band.chapters.first..=band.chapters.last {
      copies = volumes.count(volume => volume.holds(passage.source, chapter))
      (band.standing == :only) == (copies == 1) and (band.standing == :several) == (copies > 1)
    }
  }

  carriers = carriers_of(passage, volumes)
  bands(passage.chapters, chapter => standing_among(carriers, passage.source, chapter))
}

// `volumes` is the whole library, with this volume in it.
pub fn of_volume(volume: Volume, passage: Passage, volumes: [Volume]) -> List<Band> {
  claim divides(result, passage.chapters.first, passage.chapters.last)
  claim every band in result {
    every chapter in band.chapters.first..=band.chapters.last {
      copies = volumes.count(other => other.holds(passage.source, chapter))
      is_held = volume.holds(passage.source, chapter)
      (band.standing == :only) == (is_held and copies == 1)
        and (band.standing == :several) == (is_held and copies > 1)
    }
  }

  carriers = carriers_of(passage, volumes)
  bands(passage.chapters, chapter => {
    own = standing_among([volume], passage.source, chapter)
    if own == :only { standing_among(carriers, passage.source, chapter) } else { own }
  })
}

// Whether the bands take in every chapter, once each and in order.
spec fn divides(found: [Band], first: Int, last: Int) -> Bool {
  found.size > 0
    and found[0].chapters.first == first
    and found[found.size - 1].chapters.last == last
    and (every i in 1..found.size { found[i].chapters.first == found[i - 1].chapters.last + 1 })
}

fn carriers_of(passage: Passage, volumes: [Volume]) -> List<Volume> {
  claim every chapter in passage.chapters.first..=passage.chapters.last {
    result.count(it => it.holds(passage.source, chapter))
      == volumes.count(it => it.holds(passage.source, chapter))
  }

  volumes.filter(volume => volume.prints_any(passage))
}

fn standing_among(volumes: [Volume], source: Source, chapter: Int) -> Standing {
  match volumes.count(volume => volume.holds(source, chapter)) {
    0 if volumes.any(it => not it.is_withdrawn and it.prints(source, chapter)) => :damaged
    0 => :absent
    1 => :only
    else => :several
  }
}

fn bands(chapters: Span, standing_of: pure fn(Int) -> Standing) -> List<Band> {
  claim divides(result, chapters.first, chapters.last)
  claim every band in result { chapters.includes(band.chapters) }
  claim every band in result {
    every chapter in band.chapters.first..=band.chapters.last {
      band.standing == standing_of(chapter)
    }
  }

  var found = List<Band>()
  for chapter in chapters.first..chapters.last + 1 {
    invariant found.is_empty() == (chapter == chapters.first)
    invariant found.is_empty() or divides(found, chapters.first, chapter - 1)

    standing = standing_of(chapter)
    if found.last()?.standing == standing {
      found[found.size - 1].chapters.last = chapter
    } else {
      found.push(Band { chapters: Span.single(chapter), standing })
    }
  }

  found
}

pub fn chapters_held(found: [Band]) -> Int {
  found.sum(band => if band.standing is :several | :only { band.chapters.count() } else { 0 })
}
