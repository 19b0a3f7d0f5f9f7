// The loaded chunks, with each secret's flag kept true to the rule as they change.
part mine_loads, mine_edits

import ./atlas { Atlas }
import ./catalog { Catalog }
import ./chunk { Chunk, layers_ahead, prefetch_layer }
import ./grid { Block, Change, ChunkPosition, Position, Side, cell_across, chunk_cells, sort_key }
import ./mask { Face, Mask }
import ./order { Bounds }

pub type Mine { pub readonly catalog: Catalog, pub readonly chunks: Atlas }

pub fn Mine.new(take catalog: Catalog) -> Mine { Mine { catalog, chunks: Atlas.new() } }

pub inline fn Mine.true_block(self, at: Position) -> Block? {
  chunk = @chunks.mixed(at.chunk()) else return @chunks.uniform(at.chunk())
  chunk.true_block(at.cell())
}

pub inline fn Mine.shown_block(self, at: Position) -> Block? {
  chunk = @chunks.mixed(at.chunk()) else return @chunks.uniform(at.chunk())
  chunk.shown_block(at.cell())
}

inline fn Mine.reveal_if_hidden(edit self, at: Position) -> Change? {
  edit chunk = try @chunks.mixed(at.chunk())
  if not chunk.is_hidden(at.cell()) { return none }
  chunk.set_hidden(at.cell(), false)
  Change { at, block: chunk.true_block(at.cell()) }
}

fn Mine.hide_if_covered(edit self, at: Position) -> Change? {
  if @catalog.kind(try @shown_block(at)) != :secret or @touches_open(at) { return none }
  edit chunk = try @chunks.mixed(at.chunk())
  chunk.set_hidden(at.cell(), true)
  Change { at, block: @catalog.rock }
}

fn Mine.touches_open(self, at: Position) -> Bool {
  Side.all.any(side => {
    at.beside(side) is some(next)
      and @true_block(next) is some(block)
      and @catalog.kind(block) == :transparent
  })
}
