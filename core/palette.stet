// Builds a chunk's palette from scratch, as the block types that it has in ascending order. A
// palette that was kept from before would still list what had been hidden or dug out.
import ./grid { Block, chunk_cells }

// Up to this many types, a vector pass over the chunk for each is faster than a table.
const max_passes = 24

// Returns the palette, and sets each cell's index to the place of its block there.
pub fn build(blocks: [Block; chunk_cells], edit indexes: [u16; chunk_cells]) -> List<Block> {
  claim never panics
  claim 1 <= result.size <= chunk_cells

  (lowest, highest) = bounds(blocks)
  var palette: List<Block> = [lowest], last = lowest
  indexes.fill(0)
  while last < highest {
    if palette.size == max_passes { return build_by_table(blocks, highest, edit indexes) }
    last = step_past(last, blocks, edit indexes)
    palette.push(last)
  }

  palette
}

simd fn bounds(blocks: [Block; chunk_cells]) -> (Block, Block) {
  claim every block in blocks { result.0 <= block <= result.1 }

  var lowest = Block.max_value(), highest = Block(0)
  for block in blocks {
    (lowest, highest) = (min(lowest, block), max(highest, block))
  }

  (lowest, highest)
}

// Adds one to the index of each block above `last`, and returns the lowest of those blocks.
simd fn step_past(
  last: Block,
  blocks: [Block; chunk_cells],
  edit indexes: [u16; chunk_cells],
) -> Block {
  var next = Block.max_value()
  for cell in 0..chunk_cells {
    is_above = blocks[cell] > last

    // An index stays below max_passes, but a guard here would slow the vectors down.
    indexes[cell] = indexes[cell] +% u16(Int(is_above))
    next = min(next, if is_above { blocks[cell] } else { Block.max_value() })
  }

  next
}

fn build_by_table(
  blocks: [Block; chunk_cells],
  highest: Block,
  edit indexes: [u16; chunk_cells],
) -> List<Block> {
  proved require every block in blocks { block <= highest }
  claim 1 <= result.size <= chunk_cells

  // An entry first says whether its type has been seen, and later where it is in the palette.
  var palette = List<Block>(), entries = List.filled(Int(highest) + 1, u16(0))
  for block in blocks {
    if entries[block] == 0 {
      entries[block] = 1
      palette.push(block)
    }
  }

  palette.sort()
  for index, block in palette { entries[block] = u16(index) }
  for cell in 0..chunk_cells { indexes[cell] = entries[blocks[cell]] }
  palette
}
