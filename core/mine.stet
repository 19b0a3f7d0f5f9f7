// The loaded chunks, with each secret's flag kept true to the rule as they change.
part mine_loads, mine_edits

import masks
import ./atlas { Atlas }
import ./catalog { Catalog }
import ./chunk { Chunk, layers_ahead, prefetch_layer }
import ./face { Face, faces_of }
import ./grid {
  Block, Cell, Change, ChunkPosition, Position, Side, cell_across, cell_beside, is_on_face,
  chunk_cells, sort_key,
}
import ./mask { Mask }
import ./order { Bounds }

// An edit to this chunk was refused.
pub data NotLoaded { at: ChunkPosition }

pub type Mine { pub readonly catalog: Catalog, pub readonly chunks: Atlas }

pub fn Mine.new(take catalog: Catalog) -> Mine { Mine { catalog, chunks: Atlas.new() } }

pub inline fn Mine.true_block(self, at: Position) -> Block? {
  chunk = @chunks.mixed(at.chunk()) else return @chunks.uniform(at.chunk())
  chunk.true_block(at.cell())
}

pub inline fn Mine.shown_block(self, at: Position) -> Block? {
  chunk = @chunks.mixed(at.chunk()) else return @chunks.uniform(at.chunk())
  chunk.shown_block(at.cell())
}

// Returns a bit for each side whose block passes a test. `home` is the chunk that `at` is in, and
// it has most of them, so there's no branch on what any of them is.
inline fn Mine.sides_where(
  self,
  home: Chunk,
  at: Position,
  test_cell: fn(Chunk, Cell) -> Bool,
  test_uniform: fn(Block) -> Bool,
) -> u64 {
  cell = at.cell()
  var sides = u64(0)
  for number in 0..6 {
    side = Side.all[number]
    passes = if not is_on_face(cell, side) {
      test_cell(home, cell_beside(cell, side))
    } else if at.chunk().beside(side) is not some(next) {
      false
    } else if @chunks.mixed(next) is some(neighbor) {
      test_cell(neighbor, cell_across(cell, side))
    } else {
      @chunks.uniform(next) is some(block) and test_uniform(block)
    }

    sides |= u64(Int(passes)) << number
  }

  sides
}

fn Mine.touches_open(self, home: Chunk, at: Position) -> Bool {
  sides = @sides_where(
    home,
    at,
    (chunk, cell) => @catalog.kind(chunk.true_block(cell)) == :transparent,
    block => @catalog.kind(block) == :transparent,
  )

  sides != 0
}

inline fn Mine.reveal_if_hidden(edit self, at: Position) -> Change? {
  edit chunk = try @chunks.mixed(at.chunk())
  if not chunk.is_hidden(at.cell()) { return none }
  chunk.set_hidden(at.cell(), false)
  Change { at, block: chunk.true_block(at.cell()) }
}

// Hides an exposed secret, unless it still touches something transparent.
fn Mine.hide_if_covered(edit self, at: Position) -> Change? {
  home = try @chunks.mixed(at.chunk())
  if @catalog.kind(home.shown_block(at.cell())) != :secret or @touches_open(home, at) {
    return none
  }

  edit chunk = try @chunks.mixed(at.chunk())
  chunk.set_hidden(at.cell(), true)
  Change { at, block: @catalog.rock }
}
