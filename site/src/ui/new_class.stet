// Erases a class's work, once someone has agreed to that.
import widgets/dialog
import ./saving

pub view NewClassButton() {
  <button class="ghost small new-class" on.click={start_new_class()}>"New class…"</button>
}

action start_new_class() {
  skip if running

  detail = "This erases every design and result that's saved in this browser."
  if await dialog.confirm(
    "Start a new class?",
    detail: detail,
    accept: "Erase",
    is_destructive: true,
  ) {
    saving.erase()
  }
}
