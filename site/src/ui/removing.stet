// Takes a result off the board, and says so.
import ../rules/board { Entry, Removed }
import ./saving

var latest: Removed? = none

pub view RemoveButton(entry: Entry) {
  // The rows close up, so a double click's second half would land on another result's button.
  <button aria-label="Remove {entry.name}" on.click={if event.click_count <= 1 { remove(entry) }}>
    "Remove"
  </button>
}

fn remove(entry: Entry) {
  @latest = saving.remove(entry.design) else return
  Window.focus("removal")
}

pub view RemovalNotice() {
  removed = @latest else return

  <div class="removal">
    <p id="removal" class="as-typed" tabindex="-1">"Removed {removed.entry.name}"</p>
  </div>
}
