// A chunk's true blocks, with masks that say which of them are transparent and which are secret.
import masks
import ./catalog { Catalog, Kind }
import ./grid { Block, Cell, chunk_cells }
import ./mask { Mask, row_count }

pub type Chunk {
  pub readonly open: Mask,
  pub readonly secret: Mask,
  pub readonly blocks: [Block; chunk_cells],
}

pub simd fn Chunk.new(blocks: [Block], catalog: Catalog) -> Box<Chunk> {
  require blocks.size == chunk_cells
  claim every cell: Cell { result.blocks[cell] == blocks[cell] }
  claim result.agrees_with(catalog)

  // The lookups go one at a time, but then the masks can be made a row at a time.
  var kinds = [Kind.ordinary; chunk_cells]
  for cell in 0..chunk_cells { kinds[cell] = catalog.kind(blocks[cell]) }

  var chunk = Box.of(Chunk { open: Mask {}, secret: Mask {}, blocks: [0; chunk_cells] })
  chunk.blocks.copy_from(blocks)
  for row in 0..row_count {
    chunk.open.rows[row] = masks.bitmask_x16(x => kinds[16 * row + x] == :transparent)
    chunk.secret.rows[row] = masks.bitmask_x16(x => kinds[16 * row + x] == :secret)
  }

  chunk
}

pub fn Chunk.set(edit self, cell: Cell, block: Block, catalog: Catalog) {
  claim every other: Cell {
    @blocks[other] == if other == cell { block } else { old @blocks[other] }
  }

  claim if (old self).agrees_with(catalog) { @agrees_with(catalog) }

  @blocks[cell] = block
  @open.set(cell, catalog.kind(block) == :transparent)
  @secret.set(cell, catalog.kind(block) == :secret)
}

// Returns the blocks, with rock in place of the hidden ones.
pub simd fn Chunk.disguised(self, hidden: Mask, rock: Block) -> [Block; chunk_cells] {
  claim every cell: Cell {
    result[cell] == if hidden.has(cell) { rock } else { @blocks[cell] }
  }

  var shown = @blocks
  for row in 0..row_count {
    bits = hidden.rows[row]
    for x in 0..16 {
      shown[16 * row + x] = if bits & (u16(1) << x) != 0 { rock } else { shown[16 * row + x] }
    }
  }

  shown
}

// Whether the masks say of each block what the catalog does.
pub spec fn Chunk.agrees_with(self, catalog: Catalog) -> Bool {
  every cell: Cell {
    @open.has(cell) == (catalog.kind(@blocks[cell]) == :transparent)
      and @secret.has(cell) == (catalog.kind(@blocks[cell]) == :secret)
  }
}
