// Gives each waiting design a fair trial, out of sight. A worker runs it, so that the page keeps
// answering, and neither Pause nor a hidden tab holds it up.
import worker
import ../rules/bed { Design }
import ../rules/trial { Score }
import ../saving/saved_board

live next_design = saved_board.current.entries.first_where(entry => entry.is_waiting())?.design

pub live count_waiting = saved_board.current.entries.count(entry => entry.is_waiting())

task test_waiting_designs {
  // A tube or another tab may score it first, or it may be removed or erased.
  restart on @next_design

  while @next_design is some(design) { await give_trial(design) }
}

fn give_trial(design: Design) {
  claim any score_in_worker(given) returned answer {
    given == design
      and if answer is some(score) { saved_board.save_score_if_waiting(score) returned _ }
  }

  if await score_in_worker(design) is some(score) {
    saved_board.save_score_if_waiting(score)
  } else {
    // The worker's script didn't load, as when the network is down for a while.
    await sleep(2s)
  }
}

// Claims can't name worker.run, so they name this.
fn score_in_worker(design: Design) -> Score? { await worker.run(() => trial.score_of(design)) }
