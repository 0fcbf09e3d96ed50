// Keeps the class's designs and results in the browser. Each save adds just what this tab has
// changed, so that it doesn't wipe out another tab's work.
import json { Json }
import storage
import ../rules/bed { Design }
import ../rules/lab { Lab, Stand }
import ../rules/scores { Score }

data Tubes { designs: List<Design> } where designs.size == 3
Tubes is Json

fn first_tubes() -> Tubes { Tubes { designs: lab.first_designs() } }

live tubes = storage.slot("tubes", first_tubes())

// A change to the rules that alters a design's score needs a new key here, since a design that has
// a score is never scored again.
live results = storage.slot("results", List<Score>())

pub fn open_lab() -> Lab {
  Lab(designs: @tubes.value.designs, earlier_scores: @results.value)
}

pub fn save_designs(before: [Design], after: [Design]) {
  for index, design in after {
    if design != before[index] { @tubes.change(it => it.designs[index] = design) }
  }
}

pub fn save_scores(added: [Score]) {
  if not added.is_empty() { @results.change(it => scores.merge(edit it, added)) }
}

pub fn erase() {
  @tubes.set(first_tubes())
  @results.set([])
}
