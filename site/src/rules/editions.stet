// Editions, and the gaps in the library's set of each.
import json { Json }
import ./citations
import ./lists
import ./numerals { Number }
import ./spans { Span }
import ./volumes { Contents, EditionId, Volume }
import ./works { Passage, Source }

pub data Edition {
  key id: EditionId,
  title: Text,
  hebrew_title: Text = "",
  imprint: Text = "",
  volume_count: Number,
  // What a complete set has in it.
  contents: List<Contents> = [],
}

pub Edition is Json

// Two printings may share a title, so the imprint tells them apart.
pub fn Edition.full_name(self) -> Text {
  if @imprint.is_empty() { @title } else { "{@title} ({@imprint})" }
}

// The edition's volumes that haven't been withdrawn.
pub fn Edition.shelved(self, volumes: [Volume]) -> List<Volume> {
  volumes.filter(volume => volume.edition == @id and not volume.is_withdrawn)
}

pub fn Edition.prints_any(self, passage: Passage) -> Bool {
  @contents.any(part => part.prints_any(passage))
}

pub fn Edition.numbers(self) -> Span { Span { first: 1, last: @volume_count } }

pub fn Edition.absent_numbers(self, volumes: [Volume]) -> List<Span> {
  claim every number: Int {
    spec is_there = any volume in volumes {
      volume.edition == @id and not volume.is_withdrawn and volume.numbers.has(number)
    }

    result.any(run => run.has(number)) == (1 <= number <= @volume_count and not is_there)
  }

  set = @shelved(volumes)
  @numbers().runs_where(number => not set.any(volume => volume.numbers.has(number)))
}

// What a complete set has, and the library's doesn't. Other editions don't fill these gaps. The
// edition's list may be partial, so what its volumes were printed with belongs in the set too.
pub fn Edition.absent_passages(self, volumes: [Volume]) -> List<Passage> {
  claim every source: Source {
    every chapter: Int {
      spec is_listed = any part in @contents { part.prints(source) and part.chapters.has(chapter) }
      spec is_printed = any volume in @shelved(volumes) { volume.prints(source, chapter) }
      spec is_there = any volume in volumes {
        volume.edition == @id and volume.holds(source, chapter)
      }

      result.any(it => it.has(source, chapter)) == ((is_listed or is_printed) and not is_there)
    }
  }

  set = @shelved(volumes)
  @parts_to_check(set).flat_map(part => lacking_from(set, part))
}

// A volume that has all its pages holds what it was printed with, so only the others are added.
fn Edition.parts_to_check(self, set: [Volume]) -> List<Contents> {
  claim every source: Source {
    every chapter: Int {
      spec is_listed = any part in @contents { part.prints(source) and part.chapters.has(chapter) }
      spec is_in_torn = any volume in set {
        not volume.missing.is_empty() and volume.prints(source, chapter)
      }

      (any part in result { part.prints(source) and part.chapters.has(chapter) })
        == (is_listed or is_in_torn)
    }
  }

  torn = set.filter(volume => not volume.missing.is_empty())
  printed = torn.flat_map(volume => volume.sections).map(section => section.contents)
  lists.without_repeats(@contents + printed)
}

fn lacking_from(set: [Volume], part: Contents) -> List<Passage> {
  claim every source: Source {
    every chapter: Int {
      spec belongs = part.prints(source) and part.chapters.has(chapter)
      spec is_there = any volume in set { volume.holds(source, chapter) }
      result.any(it => it.has(source, chapter)) == (belongs and not is_there)
    }
  }

  part.sources().flat_map(source => lacking(set, source, part.chapters))
}

fn lacking(set: [Volume], source: Source, wanted: Span) -> List<Passage> {
  claim every passage in result { passage.source == source }
  claim every chapter: Int {
    spec is_there = any volume in set { volume.holds(source, chapter) }
    result.any(it => it.has(source, chapter)) == (wanted.has(chapter) and not is_there)
  }

  runs = wanted.runs_where(chapter => not set.any(volume => volume.holds(source, chapter)))
  runs.map(chapters => Passage { source, chapters })
}

pub fn Edition.has_gaps(self, volumes: [Volume]) -> Bool {
  not @absent_numbers(volumes).is_empty() or not @absent_passages(volumes).is_empty()
}

// A set has gaps just when there's a volume or a line of passages for its card to name. The
// claims on those two lists say what that comes to.
pub proof fn gaps_are_named(edition: Edition, volumes: [Volume]) {
  claim edition.has_gaps(volumes)
    == (edition.absent_numbers(volumes).size > 0
      or citations.bundled(edition.absent_passages(volumes)).size > 0)
}

// A place on a set's shelf. With no volume, it's a gap.
pub data ShelfSlot { numbers: Span, volume: Volume? }

pub fn Edition.shelf(self, volumes: [Volume]) -> List<ShelfSlot> {
  claim every i in 1..result.size { result[i - 1].numbers.first <= result[i].numbers.first }
  claim every slot: ShelfSlot {
    result.has(slot)
      == (if slot.volume is some(volume) {
        @shelved(volumes).has(volume) and slot.numbers == volume.numbers
      } else {
        @absent_numbers(volumes).has(slot.numbers)
      })
  }

  present = @shelved(volumes).map(volume => ShelfSlot { numbers: volume.numbers, volume })
  absent = @absent_numbers(volumes).map(numbers => ShelfSlot { numbers, volume: none })
  (present + absent).sorted_by(slot => slot.numbers.first)
}
