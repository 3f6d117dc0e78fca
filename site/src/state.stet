// The catalog and the reader's choice of script, which are saved in the browser.
import json { Json }
import storage
import ./rules/catalog { Catalog, Refusal }
import ./rules/numerals { Script }
import ./rules/sample

data Preferences { script: Script = :english }
Preferences is Json

pub const sample_library = sample.library()

// The area `:unsent` is the one that outlasts a crash of the browser.
live saved = storage.slot("catalog", sample_library, area: :unsent, shows_notice: false)
live preferences = storage.slot("preferences", Preferences {})

pub live library = @saved.value
pub live volumes = @library.volumes.values()
pub live is_sample = @library == sample_library
pub live script = @preferences.value.script

// Once the librarian has replaced it, the page shows the replacement, even if that isn't stored.
pub live is_unreadable = @saved.is_unreadable and is_stored()

// False while the page shows a change that the browser hasn't stored.
pub fn is_stored() -> Bool { not @saved.has_failed }

// What's saved, even if it can't be read.
pub fn saved_text() -> Text { Storage.get(:unsent, "catalog") else "" }

pub fn choose_script(chosen: Script) { @preferences.set(Preferences { script: chosen }) }

// Makes a change to the newest catalog that any tab has saved. If that can't be read, the change
// would be to the sample, which would then be saved in its place.
pub fn change<R: Owned>(make_change: pure fn(edit Catalog) -> R fails Refusal) -> R fails Refusal {
  if @is_unreadable {
    fail Refusal {
      reason: "The saved catalog couldn't be read. Nothing can be changed until you restore a backup or start over.",
    }
  }

  @saved.change((edit newest) => make_change(edit newest))
}

pub fn replace_all(replacement: Catalog) { @saved.set(replacement) }
