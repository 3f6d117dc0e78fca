// What the first screen shows before anything has been asked for.
import ../rules/losses
import ../state
import ../views/names { DamagedPassages, PassageList, PlaceInSet, ShelfMark }
import ../views/search_box
import ../views/shelf { Shelf }

const examples = [
  "Ramban on Genesis",
  "Sforno on Genesis 10–16",
  "תוספות שבת לא",
  "רד\u{05f4}ק תהלים ל–ק",
]

const most_shelves = 12

pub view Overview() {
  if state.volumes.is_empty() {
    <FirstSteps/>
  } else {
    <Examples/>
    <Shelves/>
    if state.is_sample and not state.is_unreadable {
      <p class="sample muted">
        "This is a sample library. Change it as you like, or "
        <a href="/backup">"start your own"</a> "."
      </p>
    }

    <AtRisk/>
  }
}

view Examples() {
  <p class="examples">
    for example in examples {
      // A library of one's own may not have the example's works.
      request = search_box.finder.opens(example) else continue
      <a class="button" href={names.address_for(request)}><bdi>{example}</bdi></a>
    }
  </p>
}

view Shelves() {
  <div class="shelves">
    for i, edition in state.library.editions.values() if i < most_shelves {
      <Shelf edition={edition}/>
    }
  </div>
}

view AtRisk() {
  live at_risk = losses.worn_only_copies(state.volumes)

  if @at_risk.is_empty() { return }
  <section class="at-risk stack">
    <hgroup>
      <h2>"Handle with care"</h2>
      <p>"These volumes are worn, and each is the only copy of something."</p>
    </hgroup>
    <div class="cards">
      for (volume, only) in @at_risk key volume.id {
        <article class="card stack">
          <h3><ShelfMark volume={volume}/>" "<PlaceInSet volume={volume}/></h3>
          if not only.whole.is_empty() { <PassageList passages={only.whole}/> }
          <DamagedPassages passages={only.damaged}/>
        </article>
      }
    </div>
  </section>
}

view FirstSteps() {
  <div class="card stack first-steps">
    <h2>"The shelves are empty"</h2>
    <ol>
      <li><a href="/works/new">"Add a work"</a>", such as a book or a commentary on one."</li>
      <li><a href="/sets/new">"Add an edition"</a>" that prints it."</li>
      <li><a href="/volumes/new">"Add a volume"</a>" of that edition, with the ranges in it."</li>
    </ol>
  </div>
}
