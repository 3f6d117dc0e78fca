// One volume: what's in it, and what depends on it.
import icons { Icon }
import ../layout { Layout }
import ../rules/coverage
import ../rules/losses
import ../rules/volumes { Section, Volume, VolumeId }
import ../rules/works { Passage }
import ../state
import ../views/lanes { Lane, Legend }
import ../views/names { Badges, ContentsName, DamagedPassages, PassageList, PlaceInSet, WorkNames }
import ../views/no_record { NoRecord }
import ./missing_pages { MissingPages }
import ./withdrawal { WithdrawButton, WithdrawnNotice }

view VolumePage(id: Int) at "/volumes/{id}" in Layout {
  if state.library.volumes.get(VolumeId(id)) is some(volume) {
    <title>"{volume.shelf_mark} · Otzar"</title>
    <Heading volume={volume}/>
    if volume.is_withdrawn { <WithdrawnNotice id={volume.id}/> }
    <div class="with-side">
      <section class="stack">
        <h2>"Contents"</h2>
        for i, section in volume.sections_by_chapter() key i {
          <SectionCard volume={volume} section={section}/>
        }
        if not volume.is_withdrawn { <Legend/> }
      </section>
      <aside>
        if not volume.is_withdrawn { <OnlyCopies volume={volume}/> }
        <MissingPages volume={volume}/>
      </aside>
    </div>
  } else {
    <NoRecord kind="volume" list="/volumes"/>
  }
}

view Heading(volume: Volume) {
  edition = state.library.editions.get(volume.edition) else return

  <header>
    <hgroup>
      <h1><PlaceInSet volume={volume}/></h1>
      <p class="row">
        <bdi class="shelf-mark">{volume.shelf_mark}</bdi>
        <Badges volume={volume}/>
        <bdi>{edition.imprint}</bdi>
      </p>
    </hgroup>
    <div class="row">
      <a class="button" href="/volumes/{Int(volume.id)}/edit"><Icon name={icons.pencil}/>"Edit"</a>
      <a class="button" href="/volumes/new?like={Int(volume.id)}">
        <Icon name={icons.copy_plus}/>"Add another copy"
      </a>
      if not volume.is_withdrawn { <WithdrawButton volume={volume}/> }
    </div>
  </header>
}

view SectionCard(volume: Volume, section: Section) {
  contents = section.contents

  <article class="card stack">
    <div class="row">
      <h3><ContentsName contents={contents}/></h3>
      <span class="muted end">"pp. {section.pages.write()}"</span>
    </div>
    if volume.is_withdrawn {
      <p class="muted"><WorkNames ids={contents.sources().map(source => source.work)}/></p>
    } else {
      <ul class="lanes">
        for i, source in contents.sources() key i {
          passage = Passage { source, chapters: contents.chapters }
          <Lane bands={coverage.of_volume(volume, passage, state.volumes)}>
            <a href={names.address_of(passage)}><WorkNames ids={[source.work]}/></a>
            if contents.main != source.work { <small class="muted">"margins"</small> }
          </Lane>
        }
      </ul>
    }
  </article>
}

view OnlyCopies(volume: Volume) {
  live only = losses.only_copies(volume, state.volumes)

  <section class="only-copies stack">
    <h2>"Only here"</h2>
    if volume.has_no_page_left() {
      <p class="status warning">"No page of its contents is left."</p>
    } else if @only.is_empty() {
      <p class="status success">"Everything that it holds is also in another volume."</p>
    } else if not @only.whole.is_empty() {
      <p class="muted">"The library has no other copy of these."</p>
      <PassageList passages={@only.whole}/>
    }

    <DamagedPassages passages={@only.damaged}/>
  </section>
}
