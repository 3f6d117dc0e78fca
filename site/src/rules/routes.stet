// Finding the volumes that together cover a request.
import ./lists
import ./numerals { Number }
import ./spans { Span }
import ./volumes { Section, Volume }
import ./works { Passage, Source }

// Some chapters to read in one volume. With no volume, it's a gap.
pub data Leg { chapters: Span, volume: Volume? }

// Divides a request into legs. Each goes on for as long as any one volume can, which gives the
// reader the fewest changes of volume.
pub fn route(volumes: [Volume], request: Passage) -> List<Leg> {
  // The legs take in every chapter that was asked for, once each and in order.
  claim result.size > 0 and result[0].chapters.first == request.chapters.first
  claim every i in 1..result.size { result[i].chapters.first == result[i - 1].chapters.last + 1 }
  claim result[result.size - 1].chapters.last == request.chapters.last
  claim every leg in result { is_truthful(leg, volumes, request.source) }

  // The page says that the library has all of a request, or none of it, by this count.
  claim result.sum(leg => leg.chapters.count()) == request.chapters.count()

  var legs = List<Leg>(), next: Int = request.chapters.first
  while next <= request.chapters.last {
    rest = Span { first: next, last: request.chapters.last }
    leg = first_leg(volumes, request.source, rest, legs)
    next = leg.chapters.last + 1
    legs.push(leg)
  }

  legs
}

// A leg's volume holds all of its chapters, and no volume holds any chapter of a gap.
spec fn is_truthful(leg: Leg, volumes: [Volume], source: Source) -> Bool {
  every chapter in leg.chapters.first..=leg.chapters.last {
    if leg.volume is some(volume) {
      volumes.has(volume) and volume.holds(source, chapter)
    } else {
      every other in volumes { not other.holds(source, chapter) }
    }
  }
}

fn first_leg(volumes: [Volume], source: Source, rest: Span, earlier: [Leg]) -> Leg {
  claim result.chapters.first == rest.first and result.chapters.last <= rest.last
  claim is_truthful(result, volumes, source)

  holders = volumes.filter(volume => volume.holds(source, rest.first))
  if holders.max_by(it => merit(it, held_run(it, source, rest), earlier)) is some(best) {
    return Leg { chapters: held_run(best, source, rest), volume: best }
  }

  gap = opening_run(rest, chapter => not volumes.any(volume => volume.holds(source, chapter)))
  Leg { chapters: gap, volume: none }
}

// Of volumes that go equally far, take one that's already on the desk, and then spare a worn one.
fn merit(volume: Volume, run: Span, earlier: [Leg]) -> (Int, Bool, Bool) {
  (run.last, earlier.any(leg => leg.volume?.id == volume.id), volume.condition == :good)
}

fn held_run(volume: Volume, source: Source, rest: Span) -> Span {
  opening_run(rest, chapter => volume.holds(source, chapter))
}

// A span's first chapter, and as many of the next ones as pass a test.
fn opening_run(span: Span, passes: pure fn(Int) -> Bool) -> Span {
  claim result.first == span.first and result.last <= span.last
  claim every chapter in span.first + 1..=result.last { passes(chapter) }

  var last: Number = span.first
  while last < span.last and passes(last + 1) { last += 1 }
  Span { first: span.first, last }
}

pub fn chapters_held(legs: [Leg]) -> Int {
  claim (result == 0) == legs.all(leg => leg.volume is none)
  claim (result == legs.sum(leg => leg.chapters.count())) == legs.all(leg => leg.volume is not none)

  legs.sum(leg => if leg.volume is none { 0 } else { leg.chapters.count() })
}

pub fn volume_count(legs: [Leg]) -> Int {
  lists.without_repeats(legs.filter_map(leg => leg.volume?.id)).size
}

// The sections that a reader will turn to in the course of a leg.
pub fn sections_for(volume: Volume, source: Source, chapters: Span) -> List<Section> {
  claim every section: Section {
    result.has(section) == (any chapter in chapters.first..=chapters.last {
      volume.section_with(source, chapter) == section
    })
  }

  var sections = List<Section>()
  for chapter in chapters.first..=chapters.last {
    section = volume.section_with(source, chapter) else continue
    if not sections.has(section) { sections.push(section) }
  }

  sections
}
