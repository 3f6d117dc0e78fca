// The reader's screen.
import ../layout { Layout }
import ../rules/requests { Link }
import ../rules/works { Source, WorkId }
import ../state
import ../views/search_box { SearchBox }
import ./answer { Answer }
import ./overview { Overview }

view Find(
  work: Int = 0,
  book: Int = 0,
  range: Text = "",
  part: Text = "",
  to: Text = "",
) at "/" in Layout {
  live source = Source { work: WorkId(work), book: WorkId(book) }
  live request = Link { source: @source, range, from: part, to }.request(state.library)

  <title>"Find a passage · Otzar"</title>
  if @request is none {
    <hgroup class="welcome">
      <h1>"What would you like to learn?"</h1>
      <p>
        "Name a text or a commentary, in Hebrew or English, and see which volumes to take down."
      </p>
    </hgroup>
  }

  <SearchBox/>
  if @request is some(request) {
    <Answer request={request}/>
  } else if work != 0 {
    <p class="alert warning">"That link is to a passage that isn't in this catalog."</p>
  } else {
    <Overview/>
  }
}
