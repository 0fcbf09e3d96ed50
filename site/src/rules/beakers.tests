fn dirty(ml: Size, specks: Int) -> Water {
  Water { drops: ml * drops_per_ml, specks: Tally { fine: specks } }
}

fn rinsed() -> Beakers {
  var beakers = Beakers()
  for _ in 0..16 { beakers.collect(dirty(10, 0)) }
  beakers
}

test "the first 160 mL don't count, however clean they are" {
  expect (rinsed().clear, rinsed().cloudy) == (Water {}, dirty(160, 0))
}

test "20 mL is clear with 20 specks in it, and cloudy with 21" {
  var beakers = rinsed()
  beakers.collect(dirty(20, 20))
  expect beakers.last_verdict == :clear
  beakers.collect(dirty(15, 11))
  beakers.collect(dirty(8, 10))
  expect beakers.last_verdict == :cloudy
  expect (beakers.clear, beakers.cloudy, beakers.funnel)
    == (dirty(20, 20), dirty(180, 21), dirty(3, 0))
}

test "a backwash's clean water doesn't count, even if the funnel was almost full" {
  var beakers = rinsed()
  beakers.collect(dirty(19, 0))
  beakers.rinse_again()
  for _ in 0..161 { beakers.collect(dirty(1, 0)) }
  expect (beakers.clear, beakers.funnel) == (Water {}, Water {})
}
