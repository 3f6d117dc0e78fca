// Small volumes and catalogs for the tests.
import ./catalog { Catalog, new_id }
import ./editions { Edition }
import ./named_parts { Part }
import ./numerals { Number }
import ./spans { Span }
import ./volumes { Contents, EditionId, Lacuna, Landmark, Section, Volume, VolumeId }
import ./works { Source, Work, WorkId }

pub const genesis = WorkId(1)
pub const exodus = WorkId(2)
pub const rashi = WorkId(3)
pub const genesis_text = Source.text_of(genesis)
pub const rashi_on_genesis = Source { work: rashi, book: genesis }

pub fn span(first: Number, last: Number) -> Span { Span { first, last } }

// Each chapter has ten pages, so chapter 3 is on pages 21 to 30.
pub fn section(chapters: Span, main: WorkId? = genesis, margins: List<WorkId> = []) -> Section {
  Section {
    contents: Contents { book: genesis, chapters, main, margins },
    pages: span(chapters.first * 10 - 9, chapters.last * 10),
  }
}

pub fn volume(id: Int, sections: List<Section>, missing: List<Lacuna> = []) -> Volume {
  Volume {
    id: VolumeId(id),
    shelf_mark: "V {id}",
    edition: EditionId(1),
    numbers: Span.single(1),
    sections,
    missing,
  }
}

pub fn lacuna(pages: Span, before: Number? = none, after: Number? = none) -> Lacuna {
  Lacuna { id: pages.first, pages, before: landmarks(before), after: landmarks(after) }
}

fn landmarks(seen: Number?) -> List<Landmark> {
  if seen is some(chapter) { [Landmark { book: genesis, chapter }] } else { [] }
}

pub fn book(english: Str, chapters: Int) -> Work {
  Work { id: WorkId(new_id), english, hebrew: "", kind: :book(:chapter, span(1, chapters)) }
}

pub fn part(english: Str, first: Number, last: Number, number: Number? = none) -> Part {
  Part { english, chapters: span(first, last), number }
}

pub const set = EditionId(4)

// Its works have the ids that are given above.
pub fn small_catalog() -> Catalog {
  var catalog = Catalog()
  _ = catalog.save_work(book("Genesis", 50))
  _ = catalog.save_work(book("Exodus", 40))
  _ = catalog.save_work(Work { ..book("Rashi", 1), kind: :commentary([genesis]) })
  _ = catalog.save_edition(Edition { id: EditionId(new_id), title: "Chumash", volume_count: 2 })
  catalog
}

// The volumes are given new ids, in their order.
pub fn catalog_of(volumes: [Volume]) -> Catalog {
  var catalog = small_catalog()
  for it in volumes {
    _ = catalog.save_volume(Volume { ..it, id: VolumeId(new_id), edition: set })
  }

  catalog
}

// A copy of Genesis, or of some of it, that's ready to be saved in the small catalog.
pub fn new_volume(
  shelf_mark: Str,
  first: Number = 1,
  last: Number = 50,
  margins: List<WorkId> = [],
) -> Volume {
  sections = [section(span(first, last), margins: margins)]
  Volume { ..volume(new_id, sections), shelf_mark, edition: set }
}

pub fn catalog_of_copies(shelf_marks: [Str]) -> Catalog {
  catalog_of(shelf_marks.map(it => new_volume(it)))
}

// Generated libraries have few chapters, so that their volumes often overlap.
type Chapter = Int where 1 <= it <= 8
type Printing = text_alone | rashi_alone | both

// If the tear is in both sections, they have the same pages. Otherwise each has its own.
pub type Tear = in_both | in_first | in_second

pub data Sketch {
  sections: [(Chapter, Chapter, Printing); 2],
  torn_chapter: Chapter?,
  tear: Tear,
  is_withdrawn: Bool,
}

pub fn sketched_volumes(sketches: [Sketch]) -> List<Volume> {
  List.filled_by(sketches.size, i => sketches[i].build(i + 1))
}

fn Sketch.build(self, id: Int) -> Volume {
  var sections = @sections.map(((from, to, printing)) => {
    chapters = span(min(from, to), max(from, to))
    match printing {
      :text_alone => section(chapters)
      :rashi_alone => section(chapters, main: rashi)
      :both => section(chapters, margins: [rashi])
    }
  })

  if @tear != :in_both {
    sections[1].pages = span(sections[1].pages.first + 100, sections[1].pages.last + 100)
  }

  var book = Volume { ..volume(id, sections), is_withdrawn: @is_withdrawn }
  if @torn_chapter is some(torn) {
    page = torn * 10 - 5 + (if @tear == :in_second { 100 } else { 0 })
    book.missing.push(lacuna(Span.single(page), before: torn, after: torn))
  }

  book
}

// A plain model of what the sketched volume holds, which knows nothing of pages.
pub fn Sketch.has(self, source: Source, chapter: Int) -> Bool {
  torn = match @tear {
    :in_both => self
    :in_first => Sketch { ..self, sections: [@sections[0]; 2] }
    :in_second => Sketch { ..self, sections: [@sections[1]; 2] }
  }

  @has_part(source, chapter) and not (@torn_chapter == chapter and torn.has_part(source, chapter))
}

// A torn chapter has lost only one of its ten pages.
pub fn Sketch.has_part(self, source: Source, chapter: Int) -> Bool {
  if @is_withdrawn { return false }
  without: Printing = if source == genesis_text { :rashi_alone } else { :text_alone }
  @sections.any(((from, to, printing)) => {
    printing != without and min(from, to) <= chapter <= max(from, to)
  })
}
