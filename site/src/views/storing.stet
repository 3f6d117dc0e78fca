// Saying whether the catalog has been stored, and keeping a copy of it.
import browser
import json
import locale
import widgets/toasts
import ../state

// Call this just after the change that `done` describes.
pub fn report(done: Str) {
  if state.is_stored() {
    toasts.show(done)
  } else {
    toasts.show("That change shows here, but it hasn't been stored.", kind: :warning)
  }
}

pub view UnstoredNotice() {
  // The router's own question would also come at each link, where nothing is lost.
  fn ask_before_unloading() { window.on_beforeunload(leaving => leaving.prevent_default()) }

  <div class="unstored alert danger" on.mount={ask_before_unloading()}>
    <div class="row">
      <span role="alert">
        <strong>
          "Your changes haven't been stored, and will be lost if you reload or close this page."
        </strong>
        " If the browser's storage is full, free some and save again. If that doesn't help, keep a backup to restore."
      </span>
      <button class="end" on.click={download_backup()}>"Back up these changes"</button>
    </div>
  </div>
}

pub fn download_backup() {
  day = locale.local_date(Clock.now()).map(date => "-{date}") else ""
  Files.download(File([json.encode(state.library)], "otzar{day}.json"))
}
