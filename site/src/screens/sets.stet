// Each edition's set, and its gaps.
import icons { Icon }
import ../layout { Layout }
import ../rules/citations
import ../rules/editions { Edition }
import ../rules/works { Source }
import ../state
import ../views/names { Citation, WorkNames }
import ../views/shelf { Shelf }

view Sets(edit gaps_only: Bool = false) at "/sets" in Layout {
  live all = state.library.editions.values()
  live with_gaps = @all.filter(edition => edition.has_gaps(state.volumes))
  live shown = if @gaps_only { @with_gaps } else { @all }

  <title>"Sets · Otzar"</title>
  <header>
    <hgroup>
      <h1>"Sets"</h1>
      <p>"{@all.size.with_noun("edition", "editions")}, {@with_gaps.size} with gaps."</p>
    </hgroup>
    <div class="row">
      <label>
        <input type="checkbox" role="switch" checked={edit @gaps_only}/>"Only those with gaps"
      </label>
      <a class="button primary" href="/sets/new"><Icon name={icons.plus}/>"Add an edition"</a>
    </div>
  </header>
  if @shown.is_empty() {
    <p class="empty">
      if @all.is_empty() { "There are no editions yet." } else { "Every set is complete." }
    </p>
  }

  <div class="sets">
    for edition in @shown { <SetCard edition={edition}/> }
  </div>
}

view SetCard(edition: Edition) {
  <article class="card stack" class.long={edition.volume_count > 8}>
    <div class="tight">
      <h2><bdi>{edition.title}</bdi></h2>
      <p class="muted">
        if not edition.imprint.is_empty() { <bdi>{edition.imprint}</bdi> " · " }
        {Int(edition.volume_count).with_noun("volume", "volumes")}
      </p>
    </div>
    <a
      class="button ghost icon edit"
      href="/sets/{Int(edition.id)}/edit"
      aria-label="Edit {edition.title}"
      data-tip="Edit"
    >
      <Icon name={icons.pencil}/>
    </a>
    <Shelf edition={edition}/>
    <Gaps edition={edition}/>
  </article>
}

view Gaps(edition: Edition) {
  live numbers = edition.absent_numbers(state.volumes)
  live bundles = citations.bundled(edition.absent_passages(state.volumes))

  if not @numbers.is_empty() {
    <p class="status danger">"Lacks {names.volume_numbers(@numbers)}"</p>
  } else if edition.has_gaps(state.volumes) {
    <p class="status warning">"Has every volume, but lacks pages"</p>
  } else {
    <p class="status success">"Complete"</p>
  }

  <ul class="passages">
    for i, bundle in @bundles key i {
      <li>
        if bundle.works is [work] {
          <Citation source={Source { work, book: bundle.book }} runs={bundle.runs}/>
        } else {
          <Citation source={Source.text_of(bundle.book)} runs={bundle.runs}/>
          <small>" (" <WorkNames ids={bundle.works}/> ")"</small>
        }
      </li>
    }
  </ul>
}
