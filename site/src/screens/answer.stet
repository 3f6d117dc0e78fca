// The answer to a request: which volumes to fetch, and what can't be had.
import icons { Icon }
import ../rules/coverage
import ../rules/numerals { Script }
import ../rules/requests { Request }
import ../rules/routes { Leg }
import ../rules/spans { Span }
import ../rules/volumes { Section, Volume }
import ../rules/works { Passage, Source }
import ../state
import ../views/lanes { Lane, Legend }
import ../views/names { Chapters, PlaceInSet, RequestName, ShelfMark }

pub view Answer(request: Request) {
  live passage = request.passage
  live legs = routes.route(state.volumes, @passage)
  live other_script: Script = if state.script == :english { :hebrew } else { :english }

  <div class="answer stack">
    <header>
      <h1><RequestName request={request}/></h1>
      <p class="twin"><RequestName request={request} script={@other_script}/></p>
    </header>
    <Verdict request={@passage} legs={@legs}/>
    <ol class="legs" aria-label="Where to read it">
      for leg in @legs key leg.chapters.first {
        if leg.volume is some(volume) {
          <Stop volume={volume} source={@passage.source} chapters={leg.chapters}/>
        } else {
          <Gap gap={Passage { source: @passage.source, chapters: leg.chapters }}/>
        }
      }
    </ol>
  </div>
  <div class="columns">
    <Copies request={@passage}/>
    <Neighbors request={request}/>
  </div>
  <Legend/>
}

view Verdict(request: Passage, legs: [Leg]) {
  book = state.library.works.get(request.source.book) else return
  (held, asked) = (routes.chapters_held(legs), request.chapters.count())
  fetched = routes.volume_count(legs).with_noun("volume", "volumes")

  if held == asked {
    <p class="verdict status success">"The library has all of this, in {fetched}."</p>
  } else if held == 0 {
    <p class="verdict status danger">"The library has none of this."</p>
  } else {
    <p class="verdict status warning">
      "The library has {held} of these {book.unit().counted(asked)}, in {fetched}."
    </p>
  }
}

view Stop(volume: Volume, source: Source, chapters: Span) {
  <li class="leg">
    <div class="range"><Chapters runs={[chapters]}/></div>
    <div class="where tight">
      <h2>
        <ShelfMark volume={volume}/>
        <span><PlaceInSet volume={volume}/></span>
        if volume.condition == :worn { <span class="badge warning">"Worn"</span> }
      </h2>
      for i, section in routes.sections_for(volume, source, chapters) key i {
        <p>
          <Placement section={section} source={source}/>
          ", within " <span class="unbroken">"pp. {section.pages.write()}"</span>
        </p>
      }
    </div>
    if volume.section_with(source, chapters.first) is some(section) {
      <PagePicture is_in_margins={section.contents.main != source.work}/>
    }
  </li>
}

view Placement(section: Section, source: Source) {
  if section.contents.main == source.work {
    "The main text"
  } else if section.contents.main is some(host) and state.library.works.get(host) is some(work) {
    "In the margins of " <bdi>{work.title(state.script)}</bdi>
  } else {
    "In the margins of another work"
  }
}

// A small page, with the part to read in color.
view PagePicture(is_in_margins: Bool) {
  <svg class="page-picture" viewBox="0 0 44 58" aria-hidden="true">
    <rect class="paper" x="0.5" y="0.5" width="43" height="57" rx="2"/>
    <path
      class="body"
      class.lit={not is_in_margins}
      d="M15 8h14M15 13h14M15 18h14M15 23h14M15 28h14M15 33h14"
    />
    <path
      class="margins"
      class.lit={is_in_margins}
      d="M5 8h7M32 8h7M5 12h7M32 12h7M5 16h7M32 16h7M5 20h7M32 20h7M5 24h7M32 24h7M5 28h7M32 28h7M5 32h7M32 32h7M5 36h7M32 36h7M5 40h34M5 44h34M5 48h34M17 52h22"
    />
  </svg>
}

view Gap(gap: Passage) {
  <li class="leg gap">
    <div class="range"><Chapters runs={[gap.chapters]}/></div>
    <div class="where tight">
      <h2><Icon name={icons.book_dashed}/>"Not held"</h2>
      for volume in state.volumes if volume.prints_any(gap) {
        <p>
          <ShelfMark volume={volume}/>
          if volume.is_withdrawn { " has been withdrawn." } else { " has pages missing here." }
        </p>
      }
      for _, edition in state.library.editions if edition.prints_any(gap) key edition.id {
        <p>"Look for it in a complete set of " <bdi>{edition.title}</bdi> "."</p>
      }
    </div>
  </li>
}

view Copies(request: Passage) {
  live copies =
    state.volumes.filter(volume => not volume.is_withdrawn and volume.prints_any(request))

  <section class="copies stack">
    <h2>"Every copy"</h2>
    if @copies.is_empty() { <p class="muted">"No volume on the shelf has any of it."</p> }
    <ul class="lanes">
      for volume in @copies {
        <Lane bands={coverage.of_volume(volume, request, state.volumes)}>
          <ShelfMark volume={volume}/>
          <bdi class="muted">{state.library.editions.get(volume.edition)?.title else ""}</bdi>
        </Lane>
      }
    </ul>
  </section>
}

// The text and each commentary on the same chapters, as the library holds them.
view Neighbors(request: Request) {
  asked = request.passage

  <section class="neighbors stack">
    <h2>"On the same passage"</h2>
    <ul class="lanes">
      for source in state.library.sources_on(asked.source.book) key source.work {
        passage = Passage { source, chapters: asked.chapters }
        <Lane bands={coverage.of_library(passage, state.volumes)}>
          <a
            href={names.address_for(Request { ..request, passage })}
            aria-current={if source == asked.source { "page" }}
          >
            <bdi>{state.library.works[source.work].title(state.script)}</bdi>
          </a>
        </Lane>
      }
    </ul>
  </section>
}
