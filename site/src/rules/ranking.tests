import ../test_helpers/samples { two_layers }

fn places_of(results: [(Str, Int?)]) -> List<(Text, Int?)> {
  entries = results.map(((name, clear_ml)) => Entry {
    name,
    design: two_layers(),
    clear_ml,
    percent_used: clear_ml.map(_ => name.size),
  })

  rank(entries).map(standing => (standing.entry.name, standing.place))
}

test "the most clear water is first, equal mL share a place, and waiting designs have none" {
  expect places_of([]) == []
  expect places_of([("a", none), ("b", 300), ("c", 0), ("d", 840), ("eee", 300), ("f", none)])
    == [("d", 1), ("b", 2), ("eee", 2), ("c", 4), ("a", none), ("f", none)]
}
