// The page. rules/ has the world, draw/ has its shaders, ui/ has the controls round them, and
// saving/ keeps the class's work in the browser.
import widgets/dialog
import widgets/toasts
import widgets/tooltips
import ./rules/board { Board }
import ./rules/inbox
import ./rules/lab { Lab }
import ./saving/classes
import ./saving/old_list
import ./saving/saved_board
import ./saving/saved_tubes
import ./saving/shelf
import ./ui/background_trials
import ./ui/board_dialog { BoardButton, BoardIfOpen }
import ./ui/card { Card }
import ./ui/chart { Chart }
import ./ui/controls { Controls }
import ./ui/double_clicks
import ./ui/inspecting { Instruments }
import ./ui/new_class
import ./ui/palette { Palette }
import ./ui/removing
import ./ui/score_list { ScoreList }
import ./ui/session
import ./ui/shown_tube { TubeTabs }
import ./ui/stage { Stage }

// The class's work is only erased once someone has agreed to that.
claim before new_class.erase() { dialog.confirm returned true }
claim never uses old_list.erase except [new_class.erase]
claim never uses shelf.clear except [new_class.erase]
claim never uses saved_tubes.erase except [new_class.erase]
claim never uses classes.start_next except [new_class.erase]

// The board is only given a score that a tube's tick or a trial out of sight has returned.
claim before Board.record(_, score) {
  (any Lab.tick(_) returned scores { scores.has(score) })
    or background_trials.score_in_worker returned some(score)
}

// The lab only ticks where its scores are saved, so none is dropped.
claim never uses Lab.tick except [session.tick]

// A removed result stays off until it finishes another trial, is handed in or is put back.
claim never uses Board.record except [session.tick, background_trials.give_trial]
claim never uses Board.add except [inbox.hand_in]
claim never uses Board.put_back except [removing.put_back]

// The board is only saved by the keys of the results that have changed.
claim never uses shelf.save except [saved_board.save_board]

// A tab catches up with the others before it saves the board.
claim before saved_board.save_board(_, _) { classes.catch_up called }

view Page() {
  // A phone only has room for one filter at a time.
  <main
    class="dark showing-{shown_tube.stand.name}"
    on.pointerup={double_clicks.note_release(event)}
  >
    <header class="top">
      <hgroup>
        <h1>"The Filter That Clogs"</h1>
        <p>"Paint layers that use their whole depth before the surface seals."</p>
      </hgroup>
      <BoardButton/>
      <Controls/>
    </header>
    <TubeTabs/>
    <Stage/>
    <div class="cards">
      for reading in session.readings { <Card reading={reading}/> }
    </div>
    <aside>
      <Palette/>
      <Instruments/>
      <Chart/>
      <ScoreList/>
    </aside>
    <BoardIfOpen/>
    <toasts.ToastList/>
    <tooltips.Tooltips/>
    <dialog.ConfirmDialog/>
  </main>
}
