// Takes a result off the board, and offers to put it back.
import ../rules/board { Entry, Removed }
import ../saving/classes { class_var }
import ../saving/saved_board

// This tab's latest removal. `outcome` says what came of putting it back.
data Removal { removed: Removed, outcome: Text? = none }

live latest = class_var<Removal?>(none)

pub view RemoveButton(entry: Entry) {
  <button aria-label="Remove {entry.name}" on.click={remove(entry)}>"Remove"</button>
}

fn remove(entry: Entry) {
  removed = saved_board.remove(entry.design) else return
  @latest.set(Removal { removed })
  Window.focus("removal")
}

fn put_back(removal: Removal) {
  outcome = match saved_board.put_back(removal.removed) {
    :back(name) => "Back on the board as {name}"
    :already_here(name) => "Already here as {name}"
    :class_ended => return
  }

  @latest.set(Removal { ..removal, outcome })
  Window.focus("removal")
}

// An offer outlasts the board's closing, but the word on one that's been taken doesn't.
pub fn forget_outcome() {
  if @latest.value?.outcome is not none { @latest.set(none) }
}

pub view RemovalNotice() {
  removal = @latest.value else return

  <div class="removal">
    <p id="removal" class="as-typed" tabindex="-1">
      {removal.outcome else "Removed {removal.removed.entry.name}"}
    </p>
    if removal.outcome is none { <button on.click={put_back(removal)}>"Put back"</button> }
  </div>
}
