// Gives each waiting design a fair trial, out of sight. A worker runs it, so that the page keeps
// answering, and neither Pause nor a hidden tab holds it up.
import worker
import ../rules/trial
import ./saving

live next_design = saving.class_board.entries.first_where(entry => entry.is_waiting())?.design

pub live count_waiting = saving.class_board.entries.count(entry => entry.is_waiting())

task test_waiting_designs {
  // A tube or another tab may score it first, or it may be removed or erased.
  restart on @next_design

  while @next_design is some(design) {
    if await worker.run(() => trial.score_of(design)) is some(score) {
      saving.save_score_if_waiting(score)
    } else {
      // The worker's script didn't load, as when the network is down for a while.
      await sleep(2s)
    }
  }
}
