// Keeps the class's designs and results in the browser. Each save adds just what this tab has
// changed, so that it doesn't wipe out another tab's work.
import json { Json }
import storage
import ../rules/bed { Design }
import ../rules/board { Board, Entry, Removed }
import ../rules/inbox { Report }
import ../rules/lab { Lab, Stand }
import ../rules/ledger { Ledger }
import ../rules/names { Name }
import ../rules/trial { Score }
import ./shelf

data Tubes { designs: List<Design> } where designs.size == 3
Tubes is Json

fn first_tubes() -> Tubes { Tubes { designs: lab.first_designs() } }

live tubes = storage.slot("tubes", first_tubes())

// The results that earlier versions saved, in one list. Only "New class" writes it now.
live results = storage.slot("results", List<Entry>())
live listed = Board(@results.value)

// A change to the rules that alters a design's score needs new keys, here and on the shelf, since a
// design that has a score is never scored again.
live saved = Ledger(@listed, shelf.texts)

// Every tab shows the one board that's saved.
pub live class_board = @saved.board

live other_tabs = storage.watch("", on.outside_change: catch_up())

// Counts the new classes, since another tab can't tell an erased board from one that was emptied.
live classes = storage.slot("classes", 0)
pub live class_number = @classes.value

pub fn open_lab() -> Lab { Lab(designs: @tubes.value.designs) }

pub fn save_designs(before: [Design], after: [Design]) {
  for index, design in after {
    if design != before[index] { @tubes.change(it => it.designs[index] = design) }
  }
}

pub fn save_scores(scores: List<Score>) {
  claim every score in scores { save_score(score) called }

  for score in scores { save_score(score) }
}

fn save_score(score: Score) {
  claim any save_board(newest, after) returned _ { newest.board.takes_score(after.entries, score) }

  change_board((edit it) => it.record(score))
}

pub fn save_score_if_waiting(score: Score) {
  claim any save_board(newest, after) returned _ {
    if newest.board.find(score.design) is none {
      after.entries == newest.board.entries
    } else {
      newest.board.takes_score(after.entries, score)
    }
  }

  change_board((edit it) => it.record_if_waiting(score))
}

pub fn save_name(design: Design, name: Name) { change_board((edit it) => it.rename(design, name)) }

pub fn remove(design: Design) -> Removed? {
  claim any save_board(newest, after) returned _ {
    after.entries == newest.board.entries.filter(entry => entry.design != design)
  }

  change_board((edit it) => it.remove(design))
}

pub fn put_back(removed: Removed) -> Bool {
  claim any save_board(newest, after) returned _ { newest.board.entries.is_prefix_of(after.entries) }

  change_board((edit it) => it.put_back(removed))
}

pub fn hand_in(pasted: Str) -> List<Report> {
  change_board((edit it) => inbox.hand_in(edit it, pasted))
}

// Changes the newest board that's saved, which may have work that this tab hasn't heard of.
fn change_board<R: Owned, E>(change: pure fn(edit Board) -> R fails E) -> R fails E {
  catch_up()
  newest = @saved
  var after = copy newest.board
  answer = change(edit after)
  save_board(newest, after)
  answer
}

// It's apart from change_board so that claims can speak of the board that's saved.
fn save_board(newest: Ledger, after: Board) {
  shelf.save(newest.writes_for(after, Clock.now().ms()))
}

fn catch_up() {
  @results.read_again()
  shelf.read_again()
}

pub fn erase() {
  @results.set([])
  shelf.clear()
  @tubes.set(first_tubes())
  @classes.change(it => it += 1)
}
