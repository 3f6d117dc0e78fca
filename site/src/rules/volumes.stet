// Physical volumes, and the one rule for what a volume holds.
import json { Json }
import ./lists
import ./numerals { Number }
import ./spans { Span }
import ./works { Passage, Source, WorkId }

pub type VolumeId = distinct Int
pub type EditionId = distinct Int

// Some chapters of a book, and the works that are printed for them. The book's own text is there
// only if it's named too. `main` is none if these margins surround some unrelated work.
pub data Contents { book: WorkId, chapters: Span, main: WorkId?, margins: List<WorkId> = [] }

pub data Section { contents: Contents, pages: Span }

// The chapter that a book has reached on some page.
pub data Landmark { book: WorkId, chapter: Number }

// A run of missing pages. Nobody can see what was on them, so the librarian notes the chapters on
// the pages just before and just after.
pub data Lacuna {
  key id: Int,
  pages: Span,
  note: Text = "",
  before: List<Landmark> = [],
  after: List<Landmark> = [],
}

pub table Condition | label: Str {
  good              | "Good"
  worn              | "Worn"
}

pub data Volume {
  key id: VolumeId,
  shelf_mark: Text,
  edition: EditionId,
  // Its place in its set. There's more than one number if several were bound together.
  numbers: Span,
  condition: Condition = :good,
  sections: List<Section>,
  missing: List<Lacuna> = [],
  is_withdrawn: Bool = false,
}

pub Contents is Json
pub Volume is Json

pub fn Contents.prints(self, source: Source) -> Bool {
  @book == source.book and (@main == source.work or @margins.has(source.work))
}

pub fn Contents.prints_any(self, passage: Passage) -> Bool {
  @prints(passage.source) and @chapters.overlaps(passage.chapters)
}

pub fn Contents.sources(self) -> List<Source> {
  claim every source: Source { result.has(source) == @prints(source) }

  var sources = @margins.map(work => Source { work, book: @book })
  if @main is some(work) { sources.insert(0, Source { work, book: @book }) }
  sources
}

// The chapters of a section that may have had any words on these pages. Wherever the landmarks are
// absent or make no sense, it assumes the worst.
pub fn Lacuna.chapters_lost(self, section: Section) -> Span? {
  claim (result is none) == not @pages.overlaps(section.pages)
  claim if result is some(lost) { section.contents.chapters.includes(lost) }
  claim if @pages.includes(section.pages) { result == section.contents.chapters }

  if not @pages.overlaps(section.pages) { return none }
  all = section.contents.chapters
  before = if section.pages.first < @pages.first { chapter_at(@before, section) } else { none }
  after = if @pages.last < section.pages.last { chapter_at(@after, section) } else { none }
  (first, last) = (before else all.first, after else all.last)
  if first <= last { Span { first, last } } else { all }
}

fn chapter_at(landmarks: [Landmark], section: Section) -> Number? {
  found = try landmarks.first_where(landmark => landmark.book == section.contents.book)
  if section.contents.chapters.has(found.chapter) { found.chapter } else { none }
}

pub fn Lacuna.damages(self, section: Section, chapter: Int) -> Bool {
  @chapters_lost(section) is some(lost) and lost.has(chapter)
}

pub fn Section.prints(self, source: Source, chapter: Int) -> Bool {
  @contents.prints(source) and @contents.chapters.has(chapter)
}

// By book and then by the value of the first chapter, whatever order they're bound in.
pub fn Volume.sections_by_chapter(self) -> List<Section> {
  claim is_permutation(result, @sections)
  claim every later in 0..result.size {
    every earlier in 0..later {
      (one, other) = (result[earlier].contents, result[later].contents)
      one.book != other.book or one.chapters.first <= other.chapters.first
    }
  }

  @sections.sorted_by(section => (Int(section.contents.book), section.contents.chapters.first))
}

pub fn Volume.has_distinct_lacunae(self) -> Bool {
  claim result == @missing.all_distinct(it => it.id)

  for at, lacuna in @missing {
    if @missing[..at].any(earlier => earlier.id == lacuna.id) { return false }
  }

  true
}

// Adds a run of missing pages, in place of any that has its id.
pub fn Volume.with_lacuna(self, lacuna: Lacuna) -> Volume {
  claim if @missing.all_distinct(it => it.id) { result.missing.all_distinct(it => it.id) }
  claim every source: Source {
    every chapter: Int {
      if @holds(source, chapter) and not result.holds(source, chapter) {
        any section in @sections {
          section.prints(source, chapter) and lacuna.pages.overlaps(section.pages)
        }
      }
    }
  }

  var missing = @without_lacuna(lacuna.id).missing
  missing.push(lacuna)
  torn = Volume { ..self, missing: missing.sorted_by(it => it.pages.first) }
  prove every other in torn.missing { other == lacuna or @missing.has(other) }
  prove every section in @sections {
    if @has_any_page(section.pages) and not lacuna.pages.overlaps(section.pages) {
      torn.has_any_page(section.pages)
    }
  }

  torn
}

pub fn Volume.without_lacuna(self, id: Int) -> Volume {
  claim if @missing.all_distinct(it => it.id) { result.missing.all_distinct(it => it.id) }
  claim every source: Source {
    every chapter: Int {
      if @holds(source, chapter) { result.holds(source, chapter) }
    }
  }

  mended = Volume { ..self, missing: @missing.filter(lacuna => lacuna.id != id) }
  prove every section in @sections {
    if @has_any_page(section.pages) { mended.has_any_page(section.pages) }
  }

  mended
}

// Whether the volume was printed with this chapter, whatever has happened to it since.
pub fn Volume.prints(self, source: Source, chapter: Int) -> Bool {
  @sections.any(section => section.prints(source, chapter))
}

pub fn Volume.prints_any(self, passage: Passage) -> Bool {
  @sections.any(section => section.contents.prints_any(passage))
}

// Whether the volume was printed with any part of a source.
pub fn Volume.carries(self, source: Source) -> Bool {
  @sections.any(section => section.contents.prints(source))
}

// Each source that the volume carries, once.
pub fn Volume.sources(self) -> List<Source> {
  claim every source: Source { result.has(source) == @carries(source) }

  lists.without_repeats(@sections.flat_map(section => section.contents.sources()))
}

// From the lowest chapter of a source that the volume was printed with to the highest.
pub fn Volume.extent(self, source: Source) -> Span? {
  claim every chapter: Int {
    if @prints(source, chapter) { result is some(extent) and extent.has(chapter) }
  }

  var extent: Span? = none
  for section in @sections {
    if section.contents.prints(source) {
      chapters = section.contents.chapters
      extent = chapters.joined_to(extent else chapters)
    }
  }

  extent
}

// The section in which a reader begins a chapter, if the volume has the whole of it.
pub fn Volume.section_with(self, source: Source, chapter: Int) -> read Section? {
  if @is_withdrawn or @is_torn_in(source, chapter) { return none }
  @sections.first_where(section => section.prints(source, chapter))
}

// Two sections that list a chapter may each have only some of it, so neither makes up for the
// other.
fn Volume.is_torn_in(self, source: Source, chapter: Int) -> Bool {
  not @missing.is_empty() and @sections.any(section => {
    section.prints(source, chapter)
      and (@missing.any(lacuna => lacuna.damages(section, chapter))
        or not @has_any_page(section.pages))
  })
}

// Every answer that the page gives about what the library has comes from here.
pub fn Volume.holds(self, source: Source, chapter: Int) -> Bool {
  claim if @is_withdrawn { not result }

  // Whatever the landmarks say, nothing is held without a page to hold it.
  claim if result { may_have_pages(self, source, chapter) }

  // A work is held only where it's named itself, so a base text never stands in for a commentary.
  claim if result {
    any section in @sections {
      section.contents.book == source.book
        and section.contents.chapters.first <= chapter <= section.contents.chapters.last
        and (section.contents.main == source.work or section.contents.margins.has(source.work))
    }
  }

  // A chapter does count if the sections that list it for this work are undamaged, whether the work
  // is their main text or is in their margins.
  spec is_whole = every section in @sections {
    every lacuna in @missing {
      not (section.prints(source, chapter) and lacuna.pages.overlaps(section.pages))
    }
  }

  claim if is_whole and @prints(source, chapter) and not @is_withdrawn { result }

  @section_with(source, chapter) is not none
}

// Whether the volume may have any of a chapter, whole or damaged.
pub fn Volume.may_have(self, source: Source, chapter: Int) -> Bool {
  claim result == may_have_pages(self, source, chapter)

  if @is_withdrawn { return false }
  @sections.any(section => section.prints(source, chapter) and @has_any_page(section.pages))
}

pub fn Volume.has_no_page_left(self) -> Bool {
  claim result == (every section in @sections {
    every page in section.pages.first..=section.pages.last {
      any lacuna in @missing { lacuna.pages.has(page) }
    }
  })

  not @sections.any(section => @has_any_page(section.pages))
}

// It may take several runs of missing pages to account for them all.
fn Volume.has_any_page(self, pages: Span) -> Bool {
  claim result == (any page in pages.first..=pages.last {
    every lacuna in @missing { not lacuna.pages.has(page) }
  })

  if @missing.is_empty() { return true }
  var next: Int = pages.first
  while next <= pages.last {
    lacuna = @missing.first_where(it => it.pages.has(next)) else return true
    next = lacuna.pages.last + 1
  }

  false
}

// Whether any of a chapter may still be on the shelf in this volume. It goes page by page, and
// leaves out the landmarks, which can't show that nothing of a chapter is left.
pub spec fn may_have_pages(volume: Volume, source: Source, chapter: Int) -> Bool {
  not volume.is_withdrawn
    and (any section in volume.sections {
      section.prints(source, chapter)
        and (any page in section.pages.first..=section.pages.last {
          every lacuna in volume.missing { not lacuna.pages.has(page) }
        })
    })
}

// The passages that are damaged in this volume, and whole in another description of it.
pub fn Volume.mended_in(self, other: Volume) -> List<Passage> {
  claim every source: Source {
    every chapter: Int {
      result.any(it => it.has(source, chapter)) == is_mended(self, other, source, chapter)
    }
  }

  (before, after) =
    (Volume { ..self, is_withdrawn: false }, Volume { ..other, is_withdrawn: false })
  before.sources().flat_map(source => mended_from(source, before, after))
}

fn mended_from(source: Source, before: Volume, after: Volume) -> List<Passage> {
  claim every passage in result { passage.source == source }
  claim every chapter: Int {
    spec is_damaged = before.prints(source, chapter) and not before.holds(source, chapter)
    result.any(it => it.has(source, chapter)) == (is_damaged and after.holds(source, chapter))
  }

  extent = before.extent(source) else return []
  runs = extent.runs_where(chapter => {
    is_damaged = before.prints(source, chapter) and not before.holds(source, chapter)
    is_damaged and after.holds(source, chapter)
  })

  runs.map(chapters => Passage { source, chapters })
}

// Whether a chapter that missing pages had spoiled would be held, with the volume on the shelf.
pub spec fn is_mended(before: Volume, after: Volume, source: Source, chapter: Int) -> Bool {
  before.prints(source, chapter)
    and not Volume { ..before, is_withdrawn: false }.holds(source, chapter)
    and Volume { ..after, is_withdrawn: false }.holds(source, chapter)
}

// Suppose that some of a chapter was really on these pages. Then what the librarian sees before
// them can't be a later chapter, and what she sees after them can't be an earlier one. A page
// outside the section shows nothing, since a commentary that's bound after its text starts over.
spec fn could_have_had(lacuna: Lacuna, section: Section, chapter: Int) -> Bool {
  book = section.contents.book
  (lacuna.pages.first - 1 < section.pages.first
      or (every seen in lacuna.before { seen.book != book or seen.chapter <= chapter }))
    and (lacuna.pages.last + 1 > section.pages.last
      or (every seen in lacuna.after { seen.book != book or chapter <= seen.chapter }))
}

// A chapter is held only if, in every section that lists it, none of the missing pages could have
// had any of it, and some page is left.
pub proof fn missing_pages_never_count(volume: Volume, source: Source, chapter: Int) {
  claim if volume.holds(source, chapter) {
    volume.section_with(source, chapter) is some(section)
      and volume.sections.has(section)
      and section.prints(source, chapter)
  }

  claim every section in volume.sections {
    if volume.holds(source, chapter) and section.prints(source, chapter) {
      (every lacuna in volume.missing {
        every page in section.pages.first..=section.pages.last {
          not (lacuna.pages.first <= page <= lacuna.pages.last
            and could_have_had(lacuna, section, chapter))
        }
      })
        and (any page in section.pages.first..=section.pages.last {
          every lacuna in volume.missing { not lacuna.pages.has(page) }
        })
    }
  }
}
