// The reader's screen.
import ../layout { Layout }
import ../parts/search_box { SearchBox }
import ../rules/spans
import ../rules/works { Passage, Source, WorkId }
import ../state
import ./answer { Answer }
import ./overview { Overview }

view Find(work: Int = 0, book: Int = 0, range: Text = "") at "/" in Layout {
  live request = requested(Source { work: WorkId(work), book: WorkId(book) }, range)

  <title>"Find a passage · Otzar"</title>
  if @request is none {
    <hgroup class="welcome">
      <h1>"What would you like to learn?"</h1>
      <p>
        "Name a text or a commentary, in Hebrew or English, and see which volumes to take down."
      </p>
    </hgroup>
  }

  <SearchBox/>
  if @request is some(passage) {
    <Answer request={passage}/>
  } else if work != 0 {
    <p class="alert warning">"That link is to a passage that isn't in this catalog."</p>
  } else {
    <Overview/>
  }
}

// The address may be old, or may have been typed by hand.
fn requested(source: Source, range: Str) -> Passage? {
  chapters = try spans.read(range)
  whole = try state.library.works.get(source.book)?.chapters()
  follows = state.library.works.get(source.work)?.follows(source.book) else false
  if follows and whole.includes(chapters) { Passage { source, chapters } } else { none }
}
