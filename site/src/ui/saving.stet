// Keeps the class's designs and results in the browser. Each save adds just what this tab has
// changed, so that it doesn't wipe out another tab's work.
import json { Json }
import storage
import ../rules/bed { Design }
import ../rules/board { Board, Entry, Removed }
import ../rules/inbox { Report }
import ../rules/lab { Lab, Stand }
import ../rules/names { Name }
import ../rules/trial { Score }

data Tubes { designs: List<Design> } where designs.size == 3
Tubes is Json

fn first_tubes() -> Tubes { Tubes { designs: lab.first_designs() } }

live tubes = storage.slot("tubes", first_tubes())

// A change to the rules that alters a design's score needs a new key here, since a design that has
// a score is never scored again.
live results = storage.slot("results", List<Entry>())

// Every tab shows the one board that's saved.
pub live class_board = Board(@results.value)

// Counts the new classes, since another tab can't tell an erased board from one that was emptied.
live classes = storage.slot("classes", 0)
pub live class_number = @classes.value

pub fn open_lab() -> Lab { Lab(designs: @tubes.value.designs) }

pub fn save_designs(before: [Design], after: [Design]) {
  for index, design in after {
    if design != before[index] { @tubes.change(it => it.designs[index] = design) }
  }
}

pub fn save_scores(scores: List<Score>) {
  claim every score in scores { save_score(score) called }

  for score in scores { save_score(score) }
}

fn save_score(score: Score) {
  // Unless its design has a score already, it's in the list that's saved.
  claim @class_board.has_score(score.design) or any change_saved(saved, _) returned _ {
    any Board.new(_) returned newest { newest.takes_score(saved, score) }
  }

  // A save is slow in a large class, so it's skipped if it would change nothing.
  @results.read_again()
  if not @class_board.has_score(score.design) { change_board((edit it) => it.record(score)) }
}

pub fn save_score_if_waiting(score: Score) {
  claim any change_saved(saved, _) returned _ {
    any Board.new(_) returned newest {
      if newest.find(score.design) is none {
        saved == newest.entries
      } else {
        newest.takes_score(saved, score)
      }
    }
  }

  change_board((edit it) => it.record_if_waiting(score))
}

pub fn save_name(design: Design, name: Name) { change_board((edit it) => it.rename(design, name)) }

pub fn remove(design: Design) -> Removed? {
  claim any change_saved(saved, _) returned _ {
    any Board.new(_) returned newest {
      saved == newest.entries.filter(entry => entry.design != design)
    }
  }

  change_board((edit it) => it.remove(design))
}

pub fn put_back(removed: Removed) -> Bool {
  claim any change_saved(saved, _) returned _ {
    any Board.new(_) returned newest { newest.entries.is_prefix_of(saved) }
  }

  change_board((edit it) => it.put_back(removed))
}

pub fn hand_in(pasted: Str) -> List<Report> {
  change_board((edit it) => inbox.hand_in(edit it, pasted))
}

// Changes the newest board that's saved, which may have work that this tab hasn't heard of.
fn change_board<R: Owned, E>(change: pure fn(edit Board) -> R fails E) -> R fails E {
  @results.change(saved => change_saved(edit saved, change))
}

// It's apart from change_board so that claims can speak of the list that it leaves to be saved.
fn change_saved<R: Owned, E>(edit saved: List<Entry>, change: pure fn(edit Board) -> R fails E) -> R
    fails E {
  claim Board.new(old saved) called

  var newest = Board(saved)
  answer = change(edit newest)
  saved = newest.entries
  answer
}

pub fn erase() {
  @tubes.set(first_tubes())
  @results.set([])
  @classes.change(it => it += 1)
}
