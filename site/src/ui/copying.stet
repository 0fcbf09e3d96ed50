// Copies a result's code, and shows it too, since a browser may refuse to copy.
import browser
import widgets/dialog
import ../rules/board { Entry }
import ../rules/codes { NamedDesign }
import ../saving/classes { class_var }

data Shown { name: Text, code: Text }

live shown = class_var<Shown?>(none)
var is_copied: Bool? = none

pub action copy_code(entry: Entry) {
  restart if running

  code = codes.write(NamedDesign { name: entry.name, design: entry.design })
  @shown.set(Shown { name: entry.name, code })
  @is_copied = none
  @is_copied = await Clipboard.write(code)
}

pub view CodeDialog() {
  it = @shown.value else return

  <dialog.Dialog class="stack" aria-labelledby="code-title" on.close={@shown.set(none)}>
    <h2 id="code-title" class="as-typed">"Code for {it.name}"</h2>
    <textarea
      class="code"
      aria-label="Code"
      readonly
      autofocus
      value={it.code}
      on.mount={element.select()}
    ></textarea>
    <p role="status">
      match @is_copied {
        some(true) => "Copied. Paste it into “Add designs…” on another computer."
        some(false) => "This browser wouldn't copy it. Select the code, and copy it by hand."
        none => {}
      }
    </p>
    <footer><button class="primary" on.click={@shown.set(none)}>"Done"</button></footer>
  </dialog.Dialog>
}
