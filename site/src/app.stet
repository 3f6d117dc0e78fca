import calls { CallError }
import widgets/dialog
import widgets/toasts
import ./layout { Layout }
import ./rules/catalog { Catalog }
import ./screens/backup
import ./screens/edition_form
import ./screens/find
import ./screens/sets
import ./screens/volume_form
import ./screens/volume_page
import ./screens/volume_table
import ./screens/work_form
import ./screens/work_page
import ./screens/work_table
import ./state

// What can't be undone, or says that missing pages are back, comes only after a yes to a question.
claim before state.replace_all(_) { dialog.confirm returned true }
claim before Catalog.forget_missing(_, _, _) { dialog.confirm returned true }
claim before Catalog.delete_volume(_, _) { dialog.confirm returned true }
claim before Catalog.delete_edition(_, _) { dialog.confirm returned true }
claim before Catalog.delete_work(_, _) { dialog.confirm returned true }

// No screen saves anything behind the catalog's back.
claim never uses Storage.set except [state.change, state.replace_all, state.choose_script]

// A passing message is a warning or an error, unless the catalog was found to be stored.
claim before toasts.show(_, kind, _) {
  kind is :warning | :error or state.is_stored() returned true
}

view NotFound(error: CallError) at else in Layout {
  <title>"Not found · Otzar"</title>
  <div class="empty"><h1>{error.message}</h1><a href="/">"Find a passage"</a></div>
}
