// Erases a class's work, once someone has agreed to that.
import widgets/dialog
import ../saving/classes
import ../saving/old_list
import ../saving/saved_tubes
import ../saving/shelf

pub view NewClassButton() {
  <button class="ghost small new-class" on.click={start_new_class()}>"New class…"</button>
}

action start_new_class() {
  skip if running

  detail = "This erases every design and result that's saved in this browser."
  if await dialog.confirm(
    "Start a new class?",
    detail: detail,
    accept: "Erase",
    is_destructive: true,
  ) {
    erase()
  }
}

fn erase() {
  old_list.erase()
  shelf.clear()
  saved_tubes.erase()

  // This comes last, so that no tab sees the old list as the new class's.
  classes.start_next()
}
