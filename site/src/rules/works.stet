// Works, and the ways to point at a part of one.
import json { Json }
import ./named_parts { Part }
import ./numerals { Script }
import ./spans { Span }
import ./titles

pub type WorkId = distinct Int

// What a book is divided into. The code calls each of these a chapter.
pub table Unit | one: Str  | many: Str  | heading: Str {
  chapter      | "chapter" | "chapters" | "Chapters"
  daf          | "daf"     | "dapim"    | "Dapim"
  siman        | "siman"   | "simanim"  | "Simanim"
}

// A commentary has no numbering of its own, and follows that of each book that it comments on.
pub type Kind = book(unit: Unit, chapters: Span) | commentary(books: List<WorkId>)

pub data Work {
  key id: WorkId,
  english: Text,
  hebrew: Text,
  other_titles: List<Text> = [],
  author: Text = "",
  kind: Kind,
  parts: List<Part> = [],
}

pub Work is Json

// One work's words on one book, such as Rashi on Genesis. For Genesis itself, both are Genesis.
pub data Source { work: WorkId, book: WorkId }

pub data Passage { source: Source, chapters: Span }

pub fn Source.text_of(book: WorkId) -> Source { Source { work: book, book } }

pub fn Source.is_commentary(self) -> Bool { @work != @book }

pub fn Passage.has(self, source: Source, chapter: Int) -> Bool {
  @source == source and @chapters.has(chapter)
}

pub fn Work.title(self, script: Script) -> Text { titles.shown(@english, @hebrew, script) }

pub fn Work.titles(self) -> List<Text> { titles.listed(@english, @hebrew, @other_titles) }

pub fn Work.plain_titles(self) -> List<Text> { titles.plain(@english, @hebrew, @other_titles) }

pub fn Work.without_parts(self) -> Work { Work { ..self, parts: [] } }

pub fn Work.is_book(self) -> Bool { @kind is :book(_, _) }

pub fn Work.chapters(self) -> Span? {
  if @kind is :book(_, chapters) { chapters } else { none }
}

pub fn Work.unit(self) -> Unit {
  if @kind is :book(unit, _) { unit } else { :chapter }
}

// What to tell someone who has asked for a chapter that isn't in this book.
pub fn Work.limits(self) -> Text {
  "{@title(:english)} has only {@unit().many} {@chapters()?.write() else "of other books"}."
}

// What to tell someone who has asked for a siman of a tractate, or for a daf of another book.
pub fn Work.numbering(self) -> Text {
  "{@title(:english)} goes by {@unit().many}, {@chapters()?.write() else "those of other books"}."
}

// Whether this work is the book, or a commentary on it.
pub fn Work.follows(self, book: WorkId) -> Bool {
  match @kind {
    :book(_, _) => @id == book
    :commentary(books) => books.has(book)
  }
}

// A book's own text, and then each commentary on it.
pub fn sources_on(book: WorkId, works: [Work]) -> List<Source> {
  following = works.filter(work => work.follows(book))
  following.map(work => Source { work: work.id, book }).sorted_by(source => source.is_commentary())
}

pub fn sources_among(works: [Work]) -> List<Source> {
  works.filter(work => work.is_book()).flat_map(book => sources_on(book.id, works))
}

pub fn Unit.counted(self, count: Int) -> Text { count.with_noun(@one, @many) }

// A chapter and a siman are much the same, but neither is a daf.
pub fn Unit.stands_for(self, other: Unit) -> Bool { (self == :daf) == (other == :daf) }
