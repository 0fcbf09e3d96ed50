// Keeps the three tubes' designs in the browser. A save replaces just the tubes that this tab has
// changed, so that it doesn't wipe out another tab's work.
import json { Json }
import storage
import ../rules/bed { Design }
import ../rules/lab
import ./classes

// `class_number` keeps a late save out of a new class that another tab is just starting. Earlier
// versions saved none, and the first designs need none.
data Tubes { designs: List<Design>, class_number: Int? = none } where designs.size == 3
Tubes is Json

fn first_tubes() -> Tubes { Tubes { designs: lab.first_designs() } }

fn Tubes.designs_in(self, class_number: Int) -> List<Design> {
  if @class_number is some(own) and own != class_number { lab.first_designs() } else { @designs }
}

live tubes = storage.slot("tubes", first_tubes())

pub fn designs() -> List<Design> { @tubes.value.designs_in(classes.number) }

pub fn save_changes(before: [Design], after: [Design]) {
  for index, design in after {
    if design == before[index] { continue }
    classes.catch_up()
    if classes.has_ended() { return }
    class_number = classes.number
    @tubes.change(it => {
      it = Tubes { designs: it.designs_in(class_number), class_number }
      it.designs[index] = design
    })
  }
}

pub fn erase() { @tubes.set(first_tubes()) }
