// Pieces that several forms share.
import router
import widgets/dialog
import ../rules/works { Passage }
import ./names { PassageList }

// The tick is for one list. If what would be lost changes, it has to be given again.
pub view Agreement(lost: [Passage], edit agreed: List<Passage>) {
  <PassageList passages={lost} is_linked={false}/>
  <label>
    <input
      type="checkbox"
      checked={@agreed == lost}
      on.change={@agreed = if checked { lost } else { [] }}
    />
    "I accept the loss of these passages"
  </label>
}

pub view Problem(reason: Str) {
  if not reason.is_empty() { <p class="alert danger" role="alert">{reason}</p> }
}

// Asks before a link or Back throws away what has been typed.
pub view LeavingGuard(has_changes: Bool) {
  task guard {
    run while has_changes

    await router.ask_before_leaving("Leave without saving?")
  }
}

pub fn confirm_deleting(what: Str) -> Bool {
  await dialog.confirm(
    "Delete {what}?",
    detail: "This can't be undone.",
    accept: "Delete",
    is_destructive: true,
  )
}
