// Names and links that every screen uses. Each name is isolated in a <bdi>, so that Hebrew in it
// can't reorder the words around it.
import ../rules/citations
import ../rules/numerals { Script }
import ../rules/requests { Link, Request }
import ../rules/spans { Span }
import ../rules/volumes { Contents, Volume }
import ../rules/works { Passage, Source, WorkId }
import ../state

pub fn address_of(passage: Passage) -> Href { address_for(Request { passage }) }

pub fn address_for(request: Request) -> Href {
  Link { source, range, from, to } = request.link()
  (work, book) = (Int(source.work), Int(source.book))
  match (range, from, to) {
    (_, "", _) => "/?work={work}&book={book}&range={range}"
    ("", _, "") => "/?work={work}&book={book}&part={from}"
    else => "/?work={work}&book={book}&range={range}&part={from}&to={to}"
  }
}

pub view Citation(source: Source, runs: [Span], script: Script? = none, part_names: Text? = none) {
  chosen = script else state.script

  // A title may be in the other script, so neither the order nor the ranges can be left to it.
  <bdi dir={if chosen == :hebrew { "rtl" } else { "ltr" }}>
    "{citations.name(state.library, source, chosen)} "
    for i, run in runs key i {
      if i > 0 { ", " }
      <bdi class="unbroken">{run.write(script: chosen)}</bdi>
    }
    if part_names is some(named) {
      " " <span class="part-names">"(" <bdi>{named}</bdi> ")"</span>
    }
  </bdi>
}

// Its parts are named only in the script that the reader has chosen.
pub view RequestName(request: Request, script: Script? = none) {
  chosen = script else state.script

  <Citation
    source={request.passage.source}
    runs={[request.passage.chapters]}
    script={chosen}
    part_names={if chosen == state.script { request.part_names(chosen) } else { none }}
  />
}

pub view Chapters(runs: [Span]) {
  <bdi>{spans.write_all(runs, script: state.script)}</bdi>
}

pub fn volume_numbers(runs: [Span]) -> Text {
  noun = if runs.sum(run => run.count()) == 1 { "vol." } else { "vols." }
  "{noun} {spans.write_all(runs)}"
}

// Such as "Mikraot Gedolot, vol. 2 of 5".
pub view PlaceInSet(volume: Volume) {
  edition = state.library.editions.get(volume.edition) else return

  <bdi>{edition.title}</bdi>
  if edition.volume_count > 1 {
    ", {volume_numbers([volume.numbers])} of {edition.volume_count}"
  }
}

pub view ShelfMark(volume: Volume) {
  <a class="shelf-mark" href="/volumes/{Int(volume.id)}"><bdi>{volume.shelf_mark}</bdi></a>
}

// A book's chapters, under the name of their main text.
pub view ContentsName(contents: Contents) {
  work = contents.main else contents.margins.first() else contents.book

  <Citation source={Source { work, book: contents.book }} runs={[contents.chapters]}/>
}

pub view WorkNames(ids: [WorkId]) {
  titles = ids.filter_map(id => state.library.works.get(id)?.title(state.script))

  <bdi>{titles.join(", ")}</bdi>
}

// A line for each source. Leave the links off in a form, where a click would lose what's typed.
pub view PassageList(passages: [Passage], is_linked: Bool = true) {
  <ul class="passages">
    for group in citations.grouped(passages) {
      all = group.runs[0].joined_to(group.runs[group.runs.size - 1])
      <li>
        <a href={if is_linked { address_of(Passage { source: group.source, chapters: all }) }}>
          <Citation source={group.source} runs={group.runs}/>
        </a>
      </li>
    }
  </ul>
}

pub view DamagedPassages(passages: [Passage], is_linked: Bool = true) {
  if passages.is_empty() { return }
  <div class="damaged">
    <p>
      <strong class="danger">"The following are damaged."</strong>
      " Parts of them may survive here, and the library has no whole copy."
    </p>
    <PassageList passages={passages} is_linked={is_linked}/>
  </div>
}

pub view Badges(volume: Volume) {
  if volume.is_withdrawn {
    <span class="badge">"Withdrawn"</span>
  } else if volume.condition == :worn or volume.missing.is_empty() {
    <span class="badge" class.warning={volume.condition == :worn}>{volume.condition.label}</span>
  }

  if not volume.missing.is_empty() { <span class="badge danger">"Pages missing"</span> }
}
