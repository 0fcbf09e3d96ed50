// Keeps the class's designs and results in the browser. Each save adds just what this tab has
// changed, so that it doesn't wipe out another tab's work. It's marked with the number of its
// class, so that it can't reach a new one that another tab is just starting.
import json { Json }
import storage
import ../rules/bed { Design }
import ../rules/board { Board, Entry, Removed }
import ../rules/inbox { Report }
import ../rules/lab { Lab, Stand }
import ../rules/ledger { Ledger }
import ../rules/names { Name }
import ../rules/trial { Score }
import ./shelf

// Earlier versions saved no `class_number`, and the first designs need none.
data Tubes { designs: List<Design>, class_number: Int? = none } where designs.size == 3
Tubes is Json

fn first_tubes() -> Tubes { Tubes { designs: lab.first_designs() } }

fn Tubes.designs_in(self, class_number: Int) -> List<Design> {
  if @class_number is some(own) and own != class_number { lab.first_designs() } else { @designs }
}

live tubes = storage.slot("tubes", first_tubes())

// The results that earlier versions saved, in one list. Only "New class" writes it now.
live results = storage.slot("results", List<Entry>())
live listed = Board(@results.value)

// A change to the rules that alters a design's score needs new keys, here and on the shelf, since a
// design that has a score is never scored again.
live saved = Ledger(@listed, shelf.texts_of(@class_number))

// Every tab shows the one board that's saved.
pub live class_board = @saved.board

live other_tabs = storage.watch("", on.outside_change: catch_up())

// Counts the new classes, since another tab can't tell an erased board from one that was emptied.
live classes = storage.slot("classes", 0)
pub live class_number = @classes.value

pub fn open_lab() -> Lab { Lab(designs: @tubes.value.designs_in(@class_number)) }

pub fn save_designs(class_number: Int, before: [Design], after: [Design]) {
  for index, design in after {
    if design == before[index] or has_ended(class_number) { continue }
    @tubes.change(it => {
      it = Tubes { designs: it.designs_in(class_number), class_number }
      it.designs[index] = design
    })
  }
}

pub fn save_scores(class_number: Int, scores: List<Score>) {
  claim every score in scores { save_score(class_number, score) called }

  for score in scores { save_score(class_number, score) }
}

fn save_score(class_number: Int, score: Score) {
  claim has_ended(class_number) returned true
    or any save_board(newest, after) returned _ { newest.board.takes_score(after.entries, score) }

  if has_ended(class_number) { return }
  change_board((edit it) => it.record(score))
}

pub fn save_score_if_waiting(score: Score) {
  claim any save_board(newest, after) returned _ {
    if newest.board.find(score.design) is none {
      after.entries == newest.board.entries
    } else {
      newest.board.takes_score(after.entries, score)
    }
  }

  catch_up()
  change_board((edit it) => it.record_if_waiting(score))
}

pub fn save_name(class_number: Int, design: Design, name: Name) {
  if not has_ended(class_number) { change_board((edit it) => it.rename(design, name)) }
}

pub fn remove(class_number: Int, design: Design) -> Removed? {
  claim has_ended(class_number) returned true or any save_board(newest, after) returned _ {
    after.entries == newest.board.entries.filter(entry => entry.design != design)
  }

  if has_ended(class_number) { return none }
  change_board((edit it) => it.remove(design))
}

// Returns none if its class has ended, and false if its design has come back meanwhile.
pub fn put_back(class_number: Int, removed: Removed) -> Bool? {
  claim has_ended(class_number) returned true
    or any save_board(newest, after) returned _ { newest.board.entries.is_prefix_of(after.entries) }

  if has_ended(class_number) { return none }
  change_board((edit it) => it.put_back(removed))
}

pub fn hand_in(pasted: Str) -> List<Report> {
  catch_up()
  change_board((edit it) => inbox.hand_in(edit it, pasted))
}

fn change_board<R: Owned, E>(change: pure fn(edit Board) -> R fails E) -> R fails E {
  newest = @saved
  var after = copy newest.board
  answer = change(edit after)
  save_board(newest, after)
  answer
}

// It's apart from change_board so that claims can speak of the board that's saved.
fn save_board(newest: Ledger, after: Board) {
  shelf.save(@class_number, newest.writes_for(after, Clock.now().ms()))
}

// Catches up, and says whether there's been a new class since this one.
fn has_ended(class_number: Int) -> Bool {
  claim result == (class_number != @class_number)

  catch_up()
  class_number != @class_number
}

// Reads all that's saved, which may have work or a new class that this tab hasn't heard of.
fn catch_up() {
  @classes.read_again()
  @results.read_again()
  shelf.read_again()
}

pub fn erase() {
  @results.set([])
  shelf.clear()
  @tubes.set(first_tubes())

  // This comes last, so that no tab sees the old list as the new class's.
  @classes.change(it => it += 1)
}
