const alphabet: Name = "ABCDEFGHIJKLMNOPQRSTUVWX"

test "a name loses the spaces at its ends, and has 1 to 24 code points" {
  expect accept("  Otters ", []) == "Otters"
  expect accept("\u{a0}Sea  otters\u{3000}", []) == "Sea  otters"
  expect accept(" {alphabet} ", []) == alphabet
  expect accept("🦦".repeat(24), []) == "🦦".repeat(24)
  expect accept("<b>Équipe 水</b>", []) == "<b>Équipe 水</b>"
  expect accept(each("", "   "), []) fails Refusal.blank
  expect accept("{alphabet}Y", []) fails Refusal.too_long
  expect accept("e\u{301}".repeat(13), []) fails Refusal.too_long
}

test "a name can't match another, ignoring the case of A to Z alone" {
  others: List<Text> = ["Otters", "Équipe"]
  expect accept(" OTTERS", others) fails Refusal.taken
  expect accept("ÉQUIPE", others) fails Refusal.taken
  expect accept("équipe", others) == "équipe"
  expect accept(each(Preset.all).label.lower_ascii(), others) fails Refusal.ready_made
}

test "a new design gets the lowest number that's free" {
  expect for_new_design([]) == "Your design 1"
  expect for_new_design(["Otters", "Your design 2"]) == "Your design 1"
  expect for_new_design(["Your design 3", "YOUR DESIGN 1"]) == "Your design 2"
}

test "a name that's taken gets the lowest number that's free" {
  expect settle("Otters", ["Herons"]) == "Otters"
  expect settle("otters", ["Otters", "Otters (3)"]) == "otters (2)"
  expect settle("Otters", ["Otters", "OTTERS (2)"]) == "Otters (3)"
  expect settle("Otters (2)", ["Otters (2)"]) == "Otters (2) (2)"
  expect settle("zigzag", []) == "zigzag (2)"
}

test "a long name is cut between characters, by just enough for its number" {
  (name, cut_to_20, cut_to_19) = each(
    (alphabet, Text("ABCDEFGHIJKLMNOPQRST"), Text("ABCDEFGHIJKLMNOPQRS")),
    (Name("水".repeat(21)), "水".repeat(20), "水".repeat(19)),
  )
  var given = List<Text>()
  for _ in 0..10 { given.push(settle(name, given)) }
  expect given[..3] == [name, "{cut_to_20} (2)", "{cut_to_20} (3)"]
  expect given[9] == "{cut_to_19} (10)"
}
