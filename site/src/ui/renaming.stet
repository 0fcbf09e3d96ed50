// Asks for a result's new name.
import browser
import widgets/dialog
import ../rules/board { Entry }
import ../rules/names { Refusal }
import ../saving/saved_board

pub view RenameDialog(entry: Entry, on.close) {
  var typed = entry.name
  var refusal: Refusal? = none

  fn rename() {
    name = saved_board.current.accept_name(entry.design, @typed) catch why {
      @refusal = why
      return
    }

    saved_board.rename(entry.design, name)
    on.close()
  }

  <dialog.Dialog aria-labelledby="rename-title" on.close={on.close()}>
    <form on.submit={rename()}>
      <h2 id="rename-title">"Rename a design"</h2>
      <label>
        "Name"
        <input
          autocomplete="off"
          aria-invalid={@refusal is not none}
          value={edit @typed}
          on.mount={element.select()}
          on.input={@refusal = none}
        />
      </label>
      if @refusal is some(why) { <p class="alert danger" role="alert">{why.reason}</p> }
      <footer>
        <button class="primary">"Save name"</button>
        <button type="button" on.click={on.close()}>"Cancel"</button>
      </footer>
    </form>
  </dialog.Dialog>
}
