// Small volumes for the tests of the rules.
import ./numerals { Number }
import ./spans { Span }
import ./volumes { Contents, EditionId, Lacuna, Landmark, Section, Volume, VolumeId }
import ./works { Source, WorkId }

pub const genesis = WorkId(1)
pub const exodus = WorkId(2)
pub const rashi = WorkId(3)
pub const genesis_text = Source.text_of(genesis)
pub const rashi_on_genesis = Source { work: rashi, book: genesis }

pub fn span(first: Number, last: Number) -> Span { Span { first, last } }

// Each chapter has ten pages, so chapter 3 is on pages 21 to 30.
pub fn section(chapters: Span, main: WorkId? = genesis, margins: List<WorkId> = []) -> Section {
  Section {
    contents: Contents { book: genesis, chapters, main, margins },
    pages: span(chapters.first * 10 - 9, chapters.last * 10),
  }
}

pub fn volume(id: Int, sections: List<Section>, missing: List<Lacuna> = []) -> Volume {
  Volume {
    id: VolumeId(id),
    shelf_mark: "V {id}",
    edition: EditionId(1),
    numbers: Span.single(1),
    sections,
    missing,
  }
}

pub fn lacuna(pages: Span, before: Number? = none, after: Number? = none) -> Lacuna {
  Lacuna { id: pages.first, pages, before: landmarks(before), after: landmarks(after) }
}

fn landmarks(seen: Number?) -> List<Landmark> {
  if seen is some(chapter) { [Landmark { book: genesis, chapter }] } else { [] }
}
