// Pieces that several forms share.
import router
import widgets/dialog
import ../rules/citations
import ../rules/losses { Losses }
import ../rules/works { Passage }
import ../state
import ./names { Citation, DamagedPassages }
import ./ticks { ForgetOnChange, TickBox, tick_for }

// One tick covers both lists, and has to be given again if either changes. `children` introduces
// the whole passages.
pub view Agreement(tick: tick_for<Losses>, children: view()) {
  lost = tick.shown

  <ForgetOnChange tick={tick}/>
  if not lost.whole.is_empty() {
    children()
    <WholeLosses passages={lost.whole}/>
  }

  if not lost.damaged.is_empty() {
    <DamagedPassages passages={lost.damaged} is_linked={false}/>
    <p>"Whatever this volume has left of them would be lost."</p>
  }

  <TickBox tick={tick}>"I accept the loss of these passages"</TickBox>
}

view WholeLosses(passages: [Passage]) {
  <ul class="passages">
    for group in citations.grouped(passages) {
      parts = state.library.works[group.source.book].parts
      broken = losses.broken_parts(parts, group.source, passages, state.volumes)
      <li>
        <Citation source={group.source} runs={group.runs}/>
        if not broken.is_empty() {
          " "
          <small class="broken-parts">
            "No longer whole: " <bdi>{broken.map(part => part.name(state.script)).join(", ")}</bdi>
          </small>
        }
      </li>
    }
  </ul>
}

pub view Problem(reason: Str) {
  if not reason.is_empty() { <p class="alert danger" role="alert">{reason}</p> }
}

// Asks before a link or Back throws away what has been typed.
pub view LeavingGuard(has_changes: Bool) {
  task guard {
    run while has_changes

    await router.ask_before_leaving("Leave without saving?")
  }
}

pub fn confirm_deleting(what: Str) -> Bool {
  await dialog.confirm(
    "Delete {what}?",
    detail: "This can't be undone.",
    accept: "Delete",
    is_destructive: true,
  )
}
