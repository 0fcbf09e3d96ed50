// Takes pasted codes, and says what became of each.
import widgets/dialog
import ../rules/inbox { Report, most_codes }
import ../saving/saved_board

pub view AddDialog(on.close, on.report: List<Report>) {
  var pasted = ""
  var problem: Text? = none

  fn add() {
    reports = saved_board.hand_in(@pasted) catch too_many {
      @problem = "That's {too_many.count} lines, so none was added. Paste {most_codes} at most."
      return
    }

    if reports.is_empty() { @problem = "Paste a code first." } else { on.report(reports) }
  }

  <dialog.Dialog class="adding" aria-labelledby="add-title" on.close={on.close()}>
    <form on.submit={add()}>
      <h2 id="add-title">"Add designs"</h2>
      <label>
        "Codes, one on each line"
        <textarea
          class="code"
          autofocus
          wrap="off"
          autocapitalize="off"
          spellcheck="false"
          value={edit @pasted}
          on.input={@problem = none}
        ></textarea>
      </label>
      if @problem is some(words) { <p class="alert danger" role="alert">{words}</p> }
      <footer>
        <button class="primary">"Add"</button>
        <button type="button" on.click={on.close()}>"Cancel"</button>
      </footer>
    </form>
  </dialog.Dialog>
}

pub view Reports(reports: List<Report>, on.close) {
  <section class="reports" tabindex="0" aria-label="Report on the codes">
    <ul>
      for report in reports {
        <li class="as-typed" class.unreadable={report.outcome == :unreadable}>
          <span class="muted">"Line {report.line}: "</span>
          {inbox.describe(report.outcome)}
        </li>
      }
    </ul>
    <button class="ghost small" on.click={on.close()}>"Hide report"</button>
  </section>
}
