// Builds the palette of a chunk that has overflowed, as the block types that it shows in ascending
// order. Any other chunk with cells gets its palette from `Legend.palette`. Both start from
// scratch, since a palette that was kept would still list what had been hidden or dug out.
import ./format { is_ascending, is_palette_of }
import ./grid { Block, Cell, chunk_cells }

// Up to this many types, a vector pass over the chunk for each is faster than a table.
const max_passes = 24

// Returns the palette, and sets each cell's index to the place of its block there.
pub fn build(blocks: [Block; chunk_cells], edit indexes: [u16; chunk_cells]) -> List<Block> {
  claim never panics
  claim 1 <= result.size <= chunk_cells and is_palette_of(result, blocks)
  claim every cell: Cell { result.get(indexes[cell]) == blocks[cell] }

  (lowest, highest) = bounds(blocks)
  var palette: List<Block> = [lowest], last = lowest
  indexes.fill(0)
  while last < highest {
    invariant 1 <= palette.size <= max_passes and palette[palette.size - 1] == last
    invariant is_ascending(palette) and every block in palette { blocks.has(block) }
    invariant every cell: Cell { palette.get(indexes[cell]) == min(blocks[cell], last) }

    if palette.size == max_passes { return build_by_table(blocks, highest, edit indexes) }
    last = step_past(last, blocks, edit indexes)
    palette.push(last)
  }

  palette
}

simd fn bounds(blocks: [Block; chunk_cells]) -> (Block, Block) {
  claim every block in blocks { result.0 <= block <= result.1 }
  claim blocks.has(result.0) and blocks.has(result.1)

  var lowest = Block.max_value(), highest = Block(0)
  for done, block in blocks {
    invariant if done == 0 {
      lowest == Block.max_value() and highest == 0
    } else {
      blocks.has(lowest) and blocks.has(highest)
    }

    (lowest, highest) = (min(lowest, block), max(highest, block))
  }

  (lowest, highest)
}

// Adds one to the index of each block above `last`, and returns the lowest of those blocks.
simd fn step_past(
  last: Block,
  blocks: [Block; chunk_cells],
  edit indexes: [u16; chunk_cells],
) -> Block {
  claim every cell: Cell {
    indexes[cell] == (old indexes)[cell] +% u16(Int(blocks[cell] > last))
  }

  claim every block in blocks {
    block <= last or last < result <= block and blocks.has(result)
  }

  var next = Block.max_value()
  for cell in 0..chunk_cells {
    invariant next == Block.max_value() or next > last and blocks.has(next)

    is_above = blocks[cell] > last

    // An index stays below max_passes, but a guard here would slow the vectors down.
    indexes[cell] = indexes[cell] +% u16(Int(is_above))
    next = min(next, if is_above { blocks[cell] } else { Block.max_value() })
  }

  next
}

fn build_by_table(
  blocks: [Block; chunk_cells],
  highest: Block,
  edit indexes: [u16; chunk_cells],
) -> List<Block> {
  proved require every block in blocks { block <= highest }
  claim 1 <= result.size <= chunk_cells and is_palette_of(result, blocks)
  claim every cell: Cell { result.get(indexes[cell]) == blocks[cell] }

  // An entry first says whether its type has been seen, and later where it is in the palette.
  var palette = List<Block>(), entries = List.filled(Int(highest) + 1, u16(0))
  for block in blocks {
    invariant palette.all_distinct(found => found) and every found in palette { blocks.has(found) }
    invariant every found in 0..entries.size { (entries[found] != 0) == palette.has(Block(found)) }

    if entries[block] == 0 {
      entries[block] = 1
      palette.push(block)
    }
  }

  palette.sort()
  for index, block in palette {
    invariant every earlier in 0..index { entries[palette[earlier]] == earlier }

    entries[block] = u16(index)
  }

  for cell in 0..chunk_cells { indexes[cell] = entries[blocks[cell]] }
  palette
}
