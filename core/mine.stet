// The loaded chunks, with each secret's flag kept true to the rule as they change.
part mine_loads, mine_edits, mine_batches
part mine_terms, mine_chunk_proofs, mine_load_proofs, mine_edit_proofs

import masks
import ./atlas { Atlas }
import ./catalog { Catalog }
import ./chunk { Chunk, layers_ahead, prefetch_layer }
import ./edit_shapes { Hosts }
import ./face { Face, faces_of }
import ./grid {
  Block, Cell, Change, ChunkPosition, Position, Side, cell_across, cell_beside, is_on_face,
  chunk_cells, sort_key, touches,
}
import ./mask { Mask }
import ./order { Bounds, is_in_order, last_block, mentions }

// An edit to this chunk was refused.
pub data NotLoaded { at: ChunkPosition }

pub type Mine { pub readonly catalog: Catalog, pub readonly chunks: Atlas }

pub fn Mine.new(take catalog: Catalog) -> Mine {
  claim result.is_consistent() and identical(result.catalog, catalog)
  claim every at: ChunkPosition { not result.chunks.has(at) }

  Mine { catalog, chunks: Atlas.new() }
}

pub inline fn Mine.true_block(self, at: Position) -> Block? {
  chunk = @chunks.mixed(at.chunk()) else return @chunks.uniform(at.chunk())
  chunk.true_block(at.cell())
}

pub inline fn Mine.shown_block(self, at: Position) -> Block? {
  chunk = @chunks.mixed(at.chunk()) else return @chunks.uniform(at.chunk())
  chunk.shown_block(at.cell())
}

pub inline fn Mine.ground_block(self, at: Position) -> Block? {
  chunk = @chunks.mixed(at.chunk()) else return @chunks.uniform(at.chunk())
  chunk.ground_block(at.cell(), @catalog)
}

// Returns a bit for each side whose block passes a test. `home` is the chunk that `at` is in, and
// it has most of them, so there's no branch on what any of them is.
inline fn Mine.sides_where(
  self,
  home: Chunk,
  at: Position,
  test_cell: fn(Chunk, Cell) -> Bool,
  test_uniform: fn(Block) -> Bool,
) -> u64 {
  proved require @holds(at.chunk(), home)
  claim result < 64
  claim every side: Side {
    has_bit(result, Int(side))
      == (at.beside(side) is some(next) and @passes(next, test_cell, test_uniform))
  }

  cell = at.cell()
  var sides = u64(0)
  for number in 0..6 {
    invariant sides < 1 << number
    invariant every side: Side {
      has_bit(sides, Int(side))
        == (Int(side) < number
          and at.beside(side) is some(next)
          and @passes(next, test_cell, test_uniform))
    }

    side = Side.all[number]
    passes = if not is_on_face(cell, side) {
      test_cell(home, cell_beside(cell, side))
    } else if at.chunk().beside(side) is not some(next) {
      false
    } else if @chunks.mixed(next) is some(neighbor) {
      test_cell(neighbor, cell_across(cell, side))
    } else {
      @chunks.uniform(next) is some(block) and test_uniform(block)
    }

    proof grid.step_from(at, side)
    prove passes == (at.beside(side) is some(next) and @passes(next, test_cell, test_uniform))
    sides |= u64(Int(passes)) << number
  }

  sides
}

spec fn Mine.passes(
  self,
  at: Position,
  test_cell: fn(Chunk, Cell) -> Bool,
  test_uniform: fn(Block) -> Bool,
) -> Bool {
  if @chunks.mixed(at.chunk()) is some(chunk) { return test_cell(chunk, at.cell()) }
  @chunks.uniform(at.chunk()) is some(block) and test_uniform(block)
}

fn Mine.touches_open(self, home: Chunk, at: Position) -> Bool {
  proved require @holds(at.chunk(), home)
  claim result == @is_exposed(at)

  sides = @sides_where(
    home,
    at,
    (chunk, cell) => @catalog.kind(chunk.true_block(cell)) == :transparent,
    block => @catalog.kind(block) == :transparent,
  )

  prove every side: Side {
    has_bit(sides, Int(side)) == (at.beside(side) is some(next) and @is_open(next))
  }

  prove sides == 0 or has_bit(sides, Int(Side.all[masks.first_set_bit(sides)]))
  sides != 0
}

inline fn Mine.reveal_if_hidden(edit self, at: Position) -> Change? {
  proved require @is_sound()
  claim @only_flags(at, false, old self)
  claim (result is not none) == (old self).is_flagged(at)
  claim if result is some(change) { change.at == at and @block_at(at) == change.block }

  spec before = self
  proof is_sound_at(self, at)
  edit chunk = try @chunks.mixed(at.chunk())
  if not chunk.is_hidden(at.cell()) { return none }
  spec was = chunk
  chunk.set_hidden(at.cell(), false)
  spec now = chunk
  change = Change { at, block: chunk.true_block(at.cell()) }
  proof flag_set(before, self, at, was, now)
  change
}

// Hides an exposed secret, unless it still touches something transparent.
fn Mine.hide_if_covered(edit self, at: Position) -> Change? {
  proved require @is_sound()
  claim @only_flags(at, (old self).is_flagged(at) or (old self).should_hide(at), old self)
  claim (result is not none) == (@is_flagged(at) != (old self).is_flagged(at))
  claim if result is some(change) { change.at == at and @look(at) == change.block }

  spec before = self
  proof is_sound_at(self, at)
  home = try @chunks.mixed(at.chunk())
  if @catalog.kind(home.shown_block(at.cell())) != :secret or @touches_open(home, at) {
    return none
  }

  edit chunk = try @chunks.mixed(at.chunk())
  spec was = chunk
  chunk.set_hidden(at.cell(), true)
  spec now = chunk
  change = Change { at, block: chunk.host(at.cell()) }
  proof flag_set(before, self, at, was, now)
  change
}
