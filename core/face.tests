import ../tests/helpers { origin }

test "a face has a mask's cells on that side, in order" (cells: [Cell], side: Side) {
  // Few cells are on a face by chance, so each is moved to both of that axis too.
  axis = 15 << axis_shift(side)
  moved = cells.flat_map(cell => [Cell(cell), Cell(cell | axis), Cell(cell & ~axis)])
  all: List<Cell> = Set.of(moved).keys().map(cell => Cell(cell))
  var face = Face {}, visited = List<Cell>()
  for cell in all { face.add_if_on(side, cell) }
  for cell in face.cells(side) { visited.push(cell) }

  expect face == faces_of(Mask.of(cell => all.has(cell)))[Int(side)]
  expect visited
    == all.filter(cell => origin.position_of(cell).beside(side)?.chunk() != origin).sorted()
}
