import ../test_helpers/samples { all_of, three_layers, two_layers }
import ./designs { Preset }
import ./trial { made_up_score }

fn lines(board: Board) -> List<Text> {
  board.entries.map(entry => match (entry.clear_ml, entry.percent_used) {
    (some(clear_ml), some(percent_used)) => "{entry.name}: {clear_ml} / {percent_used}"
    else => "{entry.name}: waiting"
  })
}

test "a design is named as it's first scored, and keeps that score" {
  var board = Board()
  board.record(made_up_score(three_layers(), 560, 26))
  board.record(made_up_score(Preset.zigzag.design(), 380, 20))
  board.record(made_up_score(two_layers(), 300, 16))
  board.record(made_up_score(three_layers(), 1, 1))
  expect lines(board) == ["Your design 1: 560 / 26", "Zigzag: 380 / 20", "Your design 2: 300 / 16"]
}

test "a waiting design keeps its name when it's scored" {
  var board = Board([Entry { name: "Otters", design: three_layers() }])
  expect lines(board) == ["Otters: waiting"] and not board.has_score(three_layers())
  board.record(made_up_score(three_layers(), 560, 26))
  expect lines(board) == ["Otters: 560 / 26"] and board.has_score(three_layers())
}

test "saved results that were edited by hand get a name each, and no design comes twice" {
  saved: List<(Text, Design)> = [
    ("Otters", three_layers()),
    ("Beavers", three_layers()),
    ("OTTERS", two_layers()),
    ("", all_of(:cloth)),
    ("Zigzag", all_of(:charcoal)),
    ("Mine", Preset.zigzag.design()),
  ]
  board = Board(saved.map(((name, design)) => Entry { name, design }))
  expect board.entries.map(entry => entry.name)
    == ["Otters", "OTTERS (2)", "Your design 1", "Zigzag (2)", "Zigzag"]
}

test "a result may take its own name in another case, but no other's" {
  var board = Board([Entry { name: "Otters", design: three_layers() }])
  board.record(made_up_score(two_layers(), 300, 16))
  board.record(made_up_score(Preset.zigzag.design(), 380, 20))
  expect board.accept_name(three_layers(), " OTTERS") == "OTTERS"
  expect board.accept_name(two_layers(), "OTTERS") fails Refusal.taken
  expect board.accept_name(Preset.zigzag.design(), "Herons") fails Refusal.not_renamable
  expect board.accept_name(all_of(:cloth), "Herons") fails Refusal.not_renamable
}

test "a name that was taken meanwhile is settled, and an erased result stays erased" {
  var board = Board([Entry { name: "Otters", design: three_layers() }])
  board.record(made_up_score(two_layers(), 300, 16))
  board.rename(two_layers(), "otters")
  board.rename(all_of(:cloth), "Moles")
  expect lines(board) == ["Otters: waiting", "otters (2): 300 / 16"]
}

fn three_results() -> Board {
  Board([
    Entry { name: "Otters", design: three_layers(), clear_ml: 560, percent_used: 26 },
    Entry { name: "Herons", design: two_layers() },
    Entry { name: "Zigzag", design: Preset.zigzag.design(), clear_ml: 380, percent_used: 20 },
  ])
}

test "any result can be removed, and is put back as it was, but last" {
  var board = three_results()
  index = each(0..3)
  (design, before) = (board.entries[index].design, lines(board))
  others = before[..index] + before[index + 1..]
  removed = board.remove(design) else panic("it's on the board")
  expect lines(board) == others
  expect board.remove(design) is none and lines(board) == others
  expect board.put_back(removed) and lines(board) == others + [before[index]]
}

test "a result that's put back gives way to one that has taken its name" {
  var board = three_results()
  removed = board.remove(three_layers()) else panic("it's on the board")
  board.rename(two_layers(), "OTTERS")
  expect board.put_back(removed)
  expect lines(board) == ["OTTERS: waiting", "Zigzag: 380 / 20", "Otters (2): 560 / 26"]
}

test "a removed design is scored afresh, and putting it back then changes nothing" {
  var board = three_results()
  removed = board.remove(three_layers()) else panic("it's on the board")
  expect board.name_of(three_layers()) is none
  board.record(made_up_score(three_layers(), 1, 1))
  expect not board.put_back(removed)
  expect lines(board) == ["Herons: waiting", "Zigzag: 380 / 20", "Your design 1: 1 / 1"]
}

test "a trial out of sight scores a waiting design, but not one that's been removed" {
  var board = three_results()
  _ = board.remove(three_layers())
  board.record_if_waiting(made_up_score(three_layers(), 560, 26))
  board.record_if_waiting(made_up_score(two_layers(), 300, 16))
  expect lines(board) == ["Herons: 300 / 16", "Zigzag: 380 / 20"]
}
