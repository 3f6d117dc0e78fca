// A form saves every field, so one that was opened before another tab's correction would undo it.
import ../rules/catalog { Refusal }

// `current` is what the form would open with now.
pub fn check<Draft: Equal>(opened: Draft, current: Draft) {
  if current != opened {
    fail Refusal {
      reason: "This has been changed in another tab since you opened it. Cancel, and open it again.",
    }
  }
}
