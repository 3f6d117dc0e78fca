// One row of a volume's or an edition's contents, as it's being typed.
import ../rules/catalog { Catalog, Refusal }
import ../rules/spans
import ../rules/volumes { Contents, Section }
import ../rules/works { WorkId }
import ./typed

pub data RowDraft {
  key id: Int,
  book: WorkId? = none,
  chapters: Text = "",
  pages: Text = "",
  main: WorkId? = none,
  margins: List<WorkId> = [],
  unpicked: Text = "",
}

pub fn RowDraft.from(id: Int, contents: Contents, pages: Str = "") -> RowDraft {
  Contents { book, chapters, main, margins } = contents
  RowDraft { id, book, chapters: chapters.write(), pages, main, margins }
}

// Starts the row over with the whole of a book, and nothing in its margins.
pub fn RowDraft.choose_book(edit self, book: WorkId?, library: Catalog) {
  whole = if book is some(id) { library.works.get(id)?.chapters() } else { none }
  self = RowDraft { id: @id, pages: @pages, book, main: book, chapters: whole?.write() else "" }
}

pub fn RowDraft.choose_main(edit self, main: WorkId?) {
  @main = main
  @margins.retain(work => work != main)
}

// Whether these are just the works that were chosen and the range that was typed.
pub spec fn RowDraft.describes(self, contents: Contents) -> Bool {
  @book == contents.book
    and @main == contents.main
    and @margins == contents.margins
    and @unpicked.is_blank()
    and spans.read(@chapters) == contents.chapters
}

// `name` says which row this is, as in "section 2".
pub fn RowDraft.contents(self, name: Str, library: Catalog) -> Contents {
  claim if succeeds { @describes(result) }

  no_book = Refusal { reason: "Choose a book for {name}." }
  book = library.works.get(@book else fail no_book) else fail no_book
  whole = book.chapters() else fail no_book
  chapters = typed.span(@chapters, "the {book.unit().many} of {name}")
  if not whole.includes(chapters) { fail Refusal { reason: book.limits() } }
  typed.nothing_unpicked(@unpicked, "the margins of {name}")
  if @main is none and @margins.is_empty() {
    fail Refusal { reason: "Say what's in the margins of {name}." }
  }

  Contents { book: book.id, chapters, main: @main, margins: @margins }
}

pub fn RowDraft.section(self, name: Str, library: Catalog) -> Section {
  Section { contents: @contents(name, library), pages: typed.span(@pages, "the pages of {name}") }
}
