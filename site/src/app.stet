import calls { CallError }
import widgets/dialog
import ./layout { Layout }
import ./screens/backup
import ./screens/edition_form
import ./screens/find
import ./screens/sets
import ./screens/volume_form
import ./screens/volume_page
import ./screens/volume_table
import ./screens/work_form
import ./screens/work_page
import ./screens/work_table
import ./state

claim before state.replace_all(_) { dialog.confirm returned true }

view NotFound(error: CallError) at else in Layout {
  <title>"Not found · Otzar"</title>
  <div class="empty"><h1>{error.message}</h1><a href="/">"Find a passage"</a></div>
}
