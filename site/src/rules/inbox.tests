import random
import ../test_helpers/samples { all_of, code_of, three_layers, two_layers }
import ./designs { Preset }
import ./names
import ./pores { Material }

fn paste(edit board: Board, lines: [Text]) -> List<Text> {
  hand_in(edit board, lines.join("\n")).map(it => "{it.line}: {describe(it.outcome)}")
}

fn otters() -> Text { code_of("Otters", three_layers()) }

test "each line is dealt with in order, and reported by its number" {
  var board = Board()
  expect paste(edit board, [
    "  {otters()}\u{a0}\r",
    " \t",
    code_of("otters", all_of(:charcoal)),
    code_of("Beavers", three_layers()),
    otters()[..otters().size - 1],
    "hello",
  ])
    == [
      "1: Added as Otters", "3: Added as otters (2)", "4: Already here as Otters",
      "5: Can't be read", "6: Can't be read",
    ]

  expect board.entries == [
    Entry { name: "Otters", design: three_layers() },
    Entry { name: "otters (2)", design: all_of(:charcoal) },
  ]
}

test "41 lines are refused together, but 40 aren't, however many blank ones they have" {
  var board = Board()
  expect paste(edit board, List.filled(41, otters())) fails TooMany { count: 41 }
  expect paste(edit board, [otters()] + List.filled(40, "hello")) fails TooMany { count: 41 }
  expect paste(edit board, ["", " "]) == [] and board.entries.is_empty()
  reports = paste(edit board, List.filled(40, "{otters()}\n"))
  expect reports[0] == "1: Added as Otters" and board.entries.size == 1
  expect reports[1..] == List.filled_by(39, k => "{2 * k + 3}: Already here as Otters")
}

test "a name that's taken is numbered, and one cell makes another design" {
  var board = Board(), with_clay = three_layers()
  with_clay[36 * 24 - 1] = :clay
  long = "ABCDEFGHIJKLMNOPQRSTUVWX"
  expect paste(
    edit board,
    [all_of(:charcoal), all_of(:cloth), two_layers()].map(it => code_of(long, it)),
  )
    == [
      "1: Added as {long}",
      "2: Added as ABCDEFGHIJKLMNOPQRST (2)",
      "3: Added as ABCDEFGHIJKLMNOPQRST (3)",
    ]
  expect paste(edit board, [otters(), code_of("Otters", with_clay)])
    == ["1: Added as Otters", "2: Added as Otters (2)"]
}

test "a ready-made design has its own name, which no other design gets" {
  var board = Board()
  zigzag = Preset.zigzag.design()
  expect paste(edit board, [
    code_of("Zigzag", two_layers()),
    code_of("Otters", zigzag),
    code_of("Herons", zigzag),
  ]) == ["1: Added as Zigzag (2)", "2: Added as Zigzag", "3: Already here as Zigzag"]
}

test "a design that's scored keeps its name and its score when it's handed in again" {
  saved = [Entry { name: "Beavers", design: three_layers(), clear_ml: 560, percent_used: 26 }]
  var board = Board(saved)
  expect paste(edit board, [otters()]) == ["1: Already here as Beavers"] and board.entries == saved
}

test "whatever names are handed in and typed, each result's code brings it back" (
  seed: u64,
  typed: Text,
) {
  var rng = random.new(seed), board = Board()
  wanted = ["Otters", "OTTERS (2)", "zigzag", "ABCDEFGHIJKLMNOPQRS UVWX", typed.first_chars(24)]
  for _ in 0..12 {
    design = if rng.below(4) == 0 {
      Preset.all[rng.below(7)].design()
    } else {
      all_of(Material.all[rng.below(7)])
    }

    name = names.accept(wanted[rng.below(wanted.size)], []) catch _ { names.Name("Zigzag") }
    if rng.below(3) == 0 {
      board.rename(design, name)
    } else {
      _ = paste(edit board, [code_of(name, design)])
    }
  }

  var elsewhere = Board()
  _ = paste(edit elsewhere, board.entries.map(entry => code_of(entry.name, entry.design)))
  expect elsewhere == board
}
