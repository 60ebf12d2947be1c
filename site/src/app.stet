// Staffs a tour of public hearings with interpreters. Each screen is in a file of views/.
import calls { CallError }
import widgets/dialog
import ./unread
import ./views/hearing_screen
import ./views/layout { Layout }
import ./views/notice_screen
import ./views/roster_screen
import ./views/sheets_screen
import ./views/tour_screen

// A saved tour that can't be read is only discarded after a yes.
claim before unread.erase_all() { dialog.confirm returned true }

view NotFound(error: CallError) at else in Layout {
  <title>"Not found"</title>
  <div class="empty">
    <h1>{error.message}</h1>
    <a href="/">"Back to the tour"</a>
  </div>
}
