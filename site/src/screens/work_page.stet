// One work: its titles, and how much of it the library holds.
import icons { Icon }
import ../layout { Layout }
import ../rules/coverage
import ../rules/named_parts { Stretch }
import ../rules/requests { Request }
import ../rules/spans { Span }
import ../rules/works { Passage, Source, Work, WorkId }
import ../state
import ../views/lanes { Lane, Legend }
import ../views/names { Chapters, PlaceInSet, ShelfMark, WorkNames }
import ../views/no_record { NoRecord }

view WorkPage(id: Int) at "/works/{id}" in Layout {
  if state.library.works.get(WorkId(id)) is some(work) {
    <title>"{work.title(:english)} · Otzar"</title>
    <Heading work={work}/>
    <div class="with-side">
      <Holdings work={work}/>
      <aside><Parts book={work}/><Volumes work={work}/></aside>
    </div>
  } else {
    <NoRecord kind="work" list="/works"/>
  }
}

view Heading(work: Work) {
  <header>
    <hgroup>
      <h1>
        <bdi>{work.title(:english)}</bdi>
        if not work.english.is_empty() { " " <bdi class="twin" lang="he">{work.hebrew}</bdi> }
      </h1>
      <p>
        if work.chapters() is some(all) {
          "A book of {work.unit().counted(all.count())}"
        } else {
          "A commentary"
        }
        if not work.author.is_empty() { " by " <bdi>{work.author}</bdi> }
        for i, title in work.other_titles key i {
          if i == 0 { ", also known as " } else { " or " }
          <bdi>{title}</bdi>
        }
      </p>
    </hgroup>
    <a class="button" href="/works/{Int(work.id)}/edit"><Icon name={icons.pencil}/>"Edit"</a>
  </header>
}

// A book is shown with each of its commentaries, and a commentary on each of its books.
view Holdings(work: Work) {
  live passages = state.library.whole_passages()
    .filter(it => it.source.work == work.id or it.source.book == work.id)

  <section class="holdings stack">
    <h2>"What the library holds"</h2>
    <ul class="lanes">
      for i, passage in @passages key i {
        other = if work.is_book() { passage.source.work } else { passage.source.book }
        <Lane bands={coverage.of_library(passage, state.volumes)}>
          <a href={names.address_of(passage)}><WorkNames ids={[other]}/></a>
        </Lane>
      }
    </ul>
    <Legend/>
  </section>
}

view Parts(book: Work) {
  if book.parts.is_empty() { return }
  <section class="parts stack">
    <h2>"Parts"</h2>
    <ul class="passages">
      for i, part in named_parts.in_order(book.parts) key i {
        passage = Passage { source: Source.text_of(book.id), chapters: part.chapters }
        <li>
          <a href={names.address_for(Request { passage, parts: Stretch.single(part) })}>
            <bdi>{part.name(state.script)}</bdi>
          </a>
          " "
          <span class="muted">
            <Chapters runs={[part.chapters]}/>
            if part.number is some(number) { ", chapter " <Chapters runs={[Span.single(number)]}/> }
          </span>
        </li>
      }
    </ul>
  </section>
}

view Volumes(work: Work) {
  live carriers = state.volumes.filter(volume => {
    not volume.is_withdrawn and volume.sources().any(source => source.work == work.id)
  })

  <section class="carriers stack">
    <h2>"Printed in"</h2>
    if @carriers.is_empty() { <p class="muted">"No volume on the shelf has it."</p> }
    for volume in @carriers {
      <p><ShelfMark volume={volume}/>" "<PlaceInSet volume={volume}/></p>
    }
  </section>
}
