// A work, as it's being typed.
import unicode
import ../rules/catalog { Catalog, Refusal, new_id }
import ../rules/named_parts { Part }
import ../rules/numerals
import ../rules/spelling { plainly }
import ../rules/titles
import ../rules/works { Kind, Unit, Work, WorkId }
import ./part_draft { PartDraft }
import ./stale
import ./typed

pub data WorkDraft {
  id: WorkId = WorkId(new_id),
  english: Text = "",
  hebrew: Text = "",
  other_titles: List<Text> = [],
  author: Text = "",
  is_commentary: Bool = false,
  unit: Unit = :chapter,
  chapters: Text = "",
  parts: List<PartDraft> = [],
  books: List<WorkId> = [],
  unpicked: Text = "",
}

pub fn WorkDraft.from(work: Work) -> WorkDraft {
  Work { id, english, hebrew, other_titles, author, kind, parts } = work
  named = WorkDraft { id, english, hebrew, other_titles, author }
  match kind {
    :book(unit, chapters) => WorkDraft {
      ..named,
      unit,
      chapters: "{chapters.first}-{chapters.last}",
      parts: List.filled_by(parts.size, i => PartDraft.from(i + 1, parts[i])),
    }
    :commentary(books) => WorkDraft { ..named, is_commentary: true, books }
  }
}

pub fn WorkDraft.check_current(self, library: Catalog) {
  if library.works.get(@id) is some(work) { stale.check(self, WorkDraft.from(work)) }
}

pub fn WorkDraft.finish(self, library: Catalog) -> Work {
  (english, hebrew) = (unicode.trim(@english), unicode.trim(@hebrew))
  if english.is_empty() and hebrew.is_empty() {
    fail Refusal { reason: "Give a title in English or in Hebrew." }
  }

  if @with_same_main_title(library) is some(other) {
    fail Refusal { reason: "{other.title(:english)} already has that title." }
  }

  Work {
    id: @id,
    english,
    hebrew,
    other_titles: @other_titles,
    author: @author.trim(),
    kind: @kind(),
    parts: @finished_parts(),
  }
}

// The works that the librarian has to say this is different from. No tick allows two equal main
// titles, so none is asked for then.
pub fn WorkDraft.namesakes(self, library: Catalog) -> List<WorkId> {
  if @with_same_main_title(library) is not none { return [] }
  library.namesakes(@id, titles.plain(@english, @hebrew, @other_titles))
}

// A second record of one work would hide its copies from each other.
fn WorkDraft.with_same_main_title(self, library: Catalog) -> Work? {
  own = titles.plain(@english, @hebrew)
  library.works.values().first_where(other => {
    other.id != @id and (own.has(plainly(other.english)) or own.has(plainly(other.hebrew)))
  })
}

fn WorkDraft.kind(self) -> Kind {
  if @is_commentary {
    typed.nothing_unpicked(@unpicked, "the books that it comments on")
    if @books.is_empty() {
      fail Refusal { reason: "Choose the books that it comments on." }
    }

    return :commentary(@books)
  }

  // Someone who types "50" means that there are fifty, and not that there's only the fiftieth.
  is_count = numerals.read(@chapters) is not none
  :book(@unit, typed.span(if is_count { "1-{@chapters}" } else { @chapters }, "its {@unit.many}"))
}

fn WorkDraft.finished_parts(self) -> List<Part> {
  if @is_commentary { return [] }
  List.filled_by(@parts.size, i => @parts[i].finish(i + 1, @unit))
}
