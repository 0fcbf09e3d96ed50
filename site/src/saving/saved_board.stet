// Keeps the class's board in the browser. Each change starts from what's saved, and writes just the
// results that it has changed, so that it doesn't wipe out another tab's work.
import ../rules/bed { Design }
import ../rules/board { Board, Removed }
import ../rules/inbox { Report }
import ../rules/ledger { Ledger }
import ../rules/names { Name }
import ../rules/trial { Score }
import ./classes
import ./old_list
import ./shelf

// A change to the rules that alters a design's score needs new keys, for the old list and on the
// shelf, since a design that has a score is never scored again.
live newest_ledger = Ledger(old_list.as_board, shelf.texts_of(classes.number))

// The board that every tab shows.
pub live current = @newest_ledger.board

pub fn save_scores(scores: List<Score>) {
  claim every score in scores { save_score(score) called }

  for score in scores { save_score(score) }
}

fn save_score(score: Score) {
  claim classes.has_ended returned true
    or any save_board(newest, after) returned _ { newest.board.takes_score(after.entries, score) }

  classes.catch_up()
  if classes.has_ended() { return }
  change_board((edit it) => it.record(score))
}

// If a new class has started, this only scores a design that's waiting there too.
pub fn save_score_if_waiting(score: Score) {
  claim any save_board(newest, after) returned _ {
    if newest.board.find(score.design) is none {
      after.entries == newest.board.entries
    } else {
      newest.board.takes_score(after.entries, score)
    }
  }

  classes.catch_up()
  change_board((edit it) => it.record_if_waiting(score))
}

pub fn rename(design: Design, name: Name) {
  classes.catch_up()
  if classes.has_ended() { return }
  change_board((edit it) => it.rename(design, name))
}

pub fn remove(design: Design) -> Removed? {
  claim classes.has_ended returned true or any save_board(newest, after) returned _ {
    after.entries == newest.board.entries.filter(entry => entry.design != design)
  }

  classes.catch_up()
  if classes.has_ended() { return none }
  change_board((edit it) => it.remove(design))
}

// What came of putting a result back, with the name that its design has on the board now.
pub type PutBack = back(name: Text) | already_here(name: Text) | class_ended

pub fn put_back(removed: Removed) -> PutBack {
  claim classes.has_ended returned true
    or any save_board(newest, after) returned _ { newest.board.entries.is_prefix_of(after.entries) }

  classes.catch_up()
  if classes.has_ended() { return :class_ended }
  is_back = change_board((edit it) => it.put_back(removed))
  name = @current.name_of(removed.entry.design) else panic("it's on the board")
  if is_back { :back(name) } else { :already_here(name) }
}

// Codes belong to no class, so they go to a new one if that has started.
pub fn hand_in(pasted: Str) -> List<Report> {
  classes.catch_up()
  change_board((edit it) => inbox.hand_in(edit it, pasted))
}

fn change_board<R: Owned, E>(change: pure fn(edit Board) -> R fails E) -> R fails E {
  newest = @newest_ledger
  var after = copy newest.board
  answer = change(edit after)
  save_board(newest, after)
  answer
}

// It's apart from change_board so that claims can speak of the board that's saved.
fn save_board(newest: Ledger, after: Board) {
  // Each change starts from the board that's saved.
  proved require identical(newest, Ledger(old_list.as_board, shelf.texts_of(classes.number)))

  shelf.save(classes.number, newest.writes_for(after, Clock.now().ms()))
}
