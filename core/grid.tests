test "a negative position is at the far end of a negative chunk" {
  at = Position { x: -1, y: -16, z: -17 }
  expect at.chunk() == ChunkPosition { x: -1, y: -1, z: -2 }
  expect at.cell() == cell_at(15, 0, 15)
}

test "cells run along x, then z, then y" {
  expect cell_at(1, 0, 0) == 1 and cell_at(0, 0, 1) == 16 and cell_at(0, 1, 0) == 256
}

test "a chunk and a cell name one position" (chunk: ChunkPosition, cell: Cell) {
  at = chunk.position_of(cell)
  expect at.chunk() == chunk and at.cell() == cell
}

test "a step to the opposite side comes back" (at: Position, side: Side) {
  if at.beside(side) is some(next) { expect next != at and next.beside(side.opposite()) == at }
}

test "there's nothing past the edge of the world" {
  corner = Position { x: i32.max_value(), y: i32.min_value(), z: 0 }
  expect corner.beside(:east) is none and corner.beside(:down) is none
  expect corner.chunk().beside(:east) is none and corner.chunk().beside(:down) is none
  expect corner.chunk().beside(:west) is not none and corner.chunk().beside(:up) is not none
}
