import ./grid { ChunkPosition, chunk_cells }

const origin = ChunkPosition { x: 0, y: 0, z: 0 }
const full = Mask { rows: [0xffff; row_count] }

fn mask_of(cells: [Cell]) -> Mask {
  var mask = Mask {}
  for cell in cells { mask.set(cell, true) }
  mask
}

// Returns all of the origin's cells but those that are one step from a cell of some chunk.
fn all_but_beside(chunk: ChunkPosition, cell: Cell) -> Mask {
  var mask = full
  for side in Side.all {
    if chunk.position_of(cell).beside(side) is some(next) and next.chunk() == origin {
      mask.set(next.cell(), false)
    }
  }

  mask
}

test "a mask holds the cells that were added and not removed" (added: [Cell], removed: [Cell]) {
  var mask = mask_of(added)
  for cell in removed { mask.set(cell, false) }
  expect mask == Mask.of(cell => added.has(cell) and not removed.has(cell))
  expect (added + removed).all(cell => mask.has(cell) == not removed.has(cell))
}

test "a face has a mask's cells on that side, in order" (cells: [Cell], side: Side) {
  // Few cells are on a face by chance, so each is moved to both of that axis too.
  axis = 15 << side.shift
  moved = cells.flat_map(cell => [Cell(cell), Cell(cell | axis), Cell(cell & ~axis)])
  all: List<Cell> = Set.of(moved).keys().map(cell => Cell(cell))
  var face = Face {}, visited = List<Cell>()
  for cell in all { face.add_if_on(side, cell) }
  face.each(side, cell => visited.push(cell))

  expect face == mask_of(all).faces()[Int(side)]
  expect visited
    == all.filter(cell => origin.position_of(cell).beside(side)?.chunk() != origin).sorted()
}

test "each open cell touches just its neighbors in the same chunk" {
  for cell in 0..chunk_cells {
    var mask = full
    mask.remove_touching(mask_of([cell]))
    expect mask == all_but_beside(origin, cell)
  }
}

test "each open cell of the next chunk touches just its neighbor across the border" {
  side = each(Side.all)
  for cell in 0..chunk_cells {
    var mask = full
    mask.remove_touching_across(side, mask_of([cell]))
    expect mask == all_but_beside(ChunkPosition { x: side.x, y: side.y, z: side.z }, cell)
  }
}
