fn reflections(mirrors: Mirrors, cell: Cell) -> Set<Cell> {
  Set.of(
    Symmetry.all.filter(symmetry => mirrors.links(symmetry)).map(symmetry => symmetry.reflect(cell))
  )
}

test "one mirror makes two sectors, two make four, and four make eight" {
  sectors = Mirrors.all.map(mirrors => reflections(mirrors, Cell { x: 3, y: 1 }).size)
  expect sectors == [2, 2, 2, 2, 4, 4, 8]
}

test "a cell on a mirror is its own reflection" {
  expect reflections(:vertical, Cell { x: 0, y: 2 }).size == 1
  expect reflections(:horizontal, Cell { x: 2, y: 0 }).size == 1
  expect reflections(:rising, Cell { x: 2, y: -2 }).size == 1
  expect reflections(:falling, Cell { x: 2, y: 2 }).size == 1
}

test "a reflection has the same reflections as its source" (mirrors: Mirrors, cell: Cell) {
  for other in reflections(mirrors, cell) {
    expect reflections(mirrors, other) == reflections(mirrors, cell)
  }
}
