// A run of missing pages, as it's being typed.
import ../rules/catalog { Catalog, Refusal }
import ../rules/lists
import ../rules/numerals
import ../rules/spans { Span }
import ../rules/volumes { Lacuna, Landmark, Section, Volume, VolumeId }
import ../rules/works { WorkId }
import ./stale
import ./typed

// Which chapter has this book reached on this page?
pub data Question { book: WorkId, page: Int }

// Each answer is kept with its page, so that it isn't taken for another if the range is changed.
pub data LacunaDraft {
  id: Int,
  pages: Text = "",
  note: Text = "",
  answers: Map<Question, Text> = Map(),
}

pub fn LacunaDraft.from(lacuna: Lacuna) -> LacunaDraft {
  var draft = LacunaDraft { id: lacuna.id, pages: lacuna.pages.write(), note: lacuna.note }
  draft.answer(lacuna.before, lacuna.pages.first - 1)
  draft.answer(lacuna.after, lacuna.pages.last + 1)
  draft
}

// A run that isn't in the volume is either a new one, or has been found meanwhile.
pub fn LacunaDraft.check_current(self, library: Catalog, id: VolumeId) {
  volume = library.volumes.get(id) else return
  if volume.missing.first_where(lacuna => lacuna.id == @id) is some(recorded) {
    stale.check(self, LacunaDraft.from(recorded))
  } else {
    stale.check(self, LacunaDraft { id: @id })
  }
}

fn LacunaDraft.answer(edit self, landmarks: [Landmark], page: Int) {
  for seen in landmarks {
    @answers[Question { book: seen.book, page }] = "{seen.chapter}"
  }
}

// One for each book that's printed right up to the missing pages, or right after them.
pub fn LacunaDraft.questions(self, volume: Volume) -> List<Question> {
  claim every question in result {
    spans.read(@pages) is some(pages)
      and (question.page == pages.first - 1 or question.page == pages.last + 1)
  }

  pages = spans.read(@pages) else return []
  var asked = List<Question>()
  for page in [pages.first - 1, pages.last + 1] {
    for section in volume.sections {
      if section.pages.overlaps(pages) and section.pages.has(page) {
        asked.push(Question { book: section.contents.book, page })
      }
    }
  }

  lists.without_repeats(asked)
}

// Whether the librarian gave this chapter for this very page.
spec fn LacunaDraft.says(self, seen: Landmark, page: Int) -> Bool {
  @answers.get(Question { book: seen.book, page }) is some(answer)
    and numerals.read(answer) == seen.chapter
}

pub fn LacunaDraft.finish(self, volume: Volume) -> Lacuna {
  claim if succeeds {
    result.id == @id
      and spans.read(@pages) == result.pages
      and (every seen in result.before { @says(seen, result.pages.first - 1) })
      and (every seen in result.after { @says(seen, result.pages.last + 1) })
  }

  pages = typed.span(@pages, "the pages")
  var lacuna = Lacuna { id: @id, pages, note: @note.trim() }
  for question in @questions(volume) {
    answer = @answers.get(question) else continue
    if answer.is_blank() { continue }
    seen = read_landmark(answer, question, volume)
    if question.page < pages.first { lacuna.before.push(seen) } else { lacuna.after.push(seen) }
  }

  if volume.sections.any(section => runs_backward(lacuna, section)) {
    fail Refusal {
      reason: "The chapter before the missing pages can't be later than the one after.",
    }
  }

  lacuna
}

fn read_landmark(answer: Str, question: Question, volume: Volume) -> Landmark {
  Question { book, page } = question
  sections = volume.sections.filter(it => it.contents.book == book and it.pages.has(page))
  possible = sections.map(section => section.contents.chapters)
  if numerals.read(answer) is some(chapter) and possible.any(span => span.has(chapter)) {
    return Landmark { book, chapter }
  }

  fail Refusal { reason: "Page {page} has to be somewhere in {spans.write_all(possible)}." }
}

fn runs_backward(lacuna: Lacuna, section: Section) -> Bool {
  book = section.contents.book
  is_inside = section.pages.first < lacuna.pages.first and lacuna.pages.last < section.pages.last
  is_inside and lacuna.before.any(before => {
    lacuna.after.any(
      after => before.book == book and after.book == book and after.chapter < before.chapter
    )
  })
}
