fn admitted(material: Material, load: Int) -> List<Grade> {
  Grade.all.filter(grade => Cell { material, load }.admits(grade))
}

test "each clean material stops the specks that are wider than its pores" {
  expect admitted(:gravel, 0) == [:coarse, :medium, :fine]
  expect admitted(:sand, 0) == [:medium, :fine]
  expect admitted(:cloth, 0) == [:fine]
  expect admitted(:clay, 0) == []
}

test "as gravel fills, it stops smaller and smaller specks, and is then blocked" {
  expect admitted(:gravel, 66) == [:coarse, :medium, :fine]
  expect admitted(:gravel, 67) == [:medium, :fine]
  expect admitted(:gravel, 87) == [:fine]
  expect not Cell { material: :gravel, load: 95 }.is_blocked()
  expect Cell { material: :gravel, load: 96 }.is_blocked()
}

test "a speck fits a pore of exactly its own size" {
  expect Cell { material: :grit, load: 40 }.pore() == 300
  expect admitted(:grit, 40).has(:coarse)
}

test "the materials are in the order that saved classes and codes depend on" {
  expect Material.all == [:gravel, :grit, :sand, :charcoal, :cloth, :clay, :water]
}
