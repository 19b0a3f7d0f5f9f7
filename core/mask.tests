import random
import ../tests/helpers { origin }
import ./grid { ChunkPosition, chunk_cells }

const full = Mask { rows: [0xffff; row_count] }

fn mask_of(cells: [Cell]) -> Mask {
  var mask = Mask {}
  for cell in cells { mask.set(cell, true) }
  mask
}

// Returns all of the origin's cells but those that are one step from a cell of some chunk.
fn all_but_beside(chunk: ChunkPosition, cell: Cell) -> Mask {
  var mask = full
  for side in Side.all {
    if chunk.position_of(cell).beside(side) is some(next) and next.chunk() == origin {
      mask.set(next.cell(), false)
    }
  }

  mask
}

test "a mask holds the cells that were added and not removed" (added: [Cell], removed: [Cell]) {
  var mask = mask_of(added)
  for cell in removed { mask.set(cell, false) }
  expect mask == Mask.of(cell => added.has(cell) and not removed.has(cell))
  expect (added + removed).all(cell => mask.has(cell) == not removed.has(cell))
}

test "each open cell touches just its neighbors in the same chunk" {
  for cell in 0..chunk_cells {
    var mask = full
    mask.remove_touching(mask_of([cell]))
    expect mask == all_but_beside(origin, cell)
  }
}

test "each open cell of the next chunk touches just its neighbor across the border" {
  side = each(Side.all)
  for cell in 0..chunk_cells {
    var mask = full
    mask.remove_touching_across(side, mask_of([cell]))
    expect mask == all_but_beside(ChunkPosition { x: side.x, y: side.y, z: side.z }, cell)
  }
}

test "a mask's cells come once each, in order" (seed: u64) {
  var rng = random.new(seed), mask = Mask {}, wanted = List<Cell>(), found = List<Cell>()
  share = [0.0, 0.002, 0.1, 1.0][rng.below(4)]
  for cell in 0..4096 {
    if rng.chance(share) { wanted.push(cell) }
  }

  for cell in wanted { mask.set(cell, true) }
  for cell in mask.cells() { found.push(cell) }
  expect found == wanted
}
