// What the page asks before it throws anything away. The open diary asks its own question.
import widgets/dialog
import ./requests { ask }

pub action ask_to_undo(day: Int) {
  skip if running

  detail = "That change was made on day {day}. The diary will lose every page since."
  if await dialog.confirm("Go back to day {day}?", detail: detail, accept: "Go back") {
    ask(:undo(may_drop_pages: true))
  }
}

pub action ask_for_new_mountain() {
  skip if running

  detail = "This one will be gone, with its ridges and trails, and its diary too."
  if await dialog.confirm("Start on a new mountain?", detail: detail, accept: "Start over") {
    ask(:new_mountain(u16(Random.below(1000))))
  }
}
