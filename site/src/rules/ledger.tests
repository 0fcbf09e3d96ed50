import ../test_helpers/samples { all_of, three_layers, two_layers }
import ./board { Removed }
import ./designs { Preset }
import ./trial { made_up_score }

type Which = Int where 0 <= it < 4
type Step = add(Which, Which) | score(Which) | rename(Which, Which) | remove(Which) | put_back

const some_names: List<Name> = ["Otters", "otters", "Otters (2)", "Your design 1"]

fn design_of(which: Which) -> Design {
  [three_layers(), two_layers(), all_of(:cloth), Preset.zigzag.design()][which]
}

fn take_step(edit board: Board, edit latest: Removed?, step: Step) {
  match step {
    :add(which, name) => if board.find(design_of(which)) is none {
      _ = board.add(design_of(which), some_names[name])
    }
    :score(which) => board.record(made_up_score(design_of(which), 20 * which, which))
    :rename(which, name) => board.rename(design_of(which), some_names[name])
    :remove(which) => latest = board.remove(design_of(which))
    :put_back => if latest.take() is some(result) { _ = board.put_back(result) }
  }
}

test "a board is read back as it was saved, whatever the clock says" (steps: List<(Step, u8)>) {
  list = Board([
    Entry { name: "Otters", design: three_layers(), clear_ml: 560, percent_used: 26 },
    Entry { name: "Herons", design: two_layers() },
  ])

  var board = copy list, texts = Map<Text, Text>(), latest: Removed? = none
  for (step, now) in steps {
    take_step(edit board, edit latest, step)
    for write in Ledger(list, texts).writes_for(board, now) {
      if write.text is some(text) {
        texts[write.key] = text
      } else {
        _ = texts.swap_remove(write.key)
      }
    }

    expect Ledger(list, texts).board.entries == board.entries
  }
}

test "keys and records that were edited by hand are left out" {
  record = `{"name":"Otters","reached":1,"named":1}`
  texts = Map.of(
    [
      (key_of(three_layers()), record),
      (key_of(two_layers()), `{"name":"Herons","clear_ml":300,"reached":2,"named":2}`),
      (Text("7".repeat(864)), record),
      (Text("0".repeat(864)), record),
      (Text("66"), record),
    ],
    ((key, text)) => (key, Text(text)),
  )
  expect Ledger(Board(), texts).board.entries == [Entry { name: "Otters", design: three_layers() }]
}
