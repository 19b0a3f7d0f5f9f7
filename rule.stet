// The spec's rule, one block at a time and with no masks. The claims are written in these terms,
// and none of this is compiled.
part of veil

pub spec fn World.should_show(self, at: Position) -> Block? {
  if @is_hidden(at) { @catalog.rock } else { @true_block(at) }
}

pub spec fn World.is_hidden(self, at: Position) -> Bool { @is_secret(at) and not @is_exposed(at) }

pub spec fn World.is_exposed(self, at: Position) -> Bool {
  @is_open_on(at, :down)
    or @is_open_on(at, :north)
    or @is_open_on(at, :west)
    or @is_open_on(at, :east)
    or @is_open_on(at, :south)
    or @is_open_on(at, :up)
}

pub spec fn World.is_open_on(self, at: Position, side: Side) -> Bool {
  at.beside(side) is some(next) and @is_transparent(next)
}

pub spec fn World.is_transparent(self, at: Position) -> Bool {
  @true_block(at) is some(block) and @catalog.kind(block) == :transparent
}

pub spec fn World.is_secret(self, at: Position) -> Bool {
  @true_block(at) is some(block) and @catalog.kind(block) == :secret
}

pub spec fn World.is_rock_or_secret(self, at: Position) -> Bool {
  @true_block(at) == @catalog.rock or @is_secret(at)
}

// Whether a world has no chunks, and treats each block type as these lists say.
pub spec fn World.is_new(self, rock: Block, transparent: [Block], secret: [Block]) -> Bool {
  @chunks.is_empty() and @catalog.rock == rock and every block: Block {
    (@catalog.kind(block) == :transparent) == transparent.has(block)
      and (@catalog.kind(block) == :secret) == (secret.has(block) and block != rock)
  }
}

pub spec fn World.has_lists_of(self, other: World) -> Bool { identical(@catalog, other.catalog) }

// Whether this is the chunk that the world has there.
spec fn World.holds(self, at: ChunkPosition, chunk: Chunk) -> Bool {
  @chunks.get(at) is some(loaded)
    and identical(loaded.blocks, chunk.blocks)
    and chunk.agrees_with(@catalog)
}

// Whether an update has the new look of each block that two worlds both have and show differently,
// in order, and nothing else.
pub spec fn is_difference(update: [Change], before: World, after: World) -> Bool {
  is_in_order(update)
    and (every change in update {
      after.should_show(change.at) == change.block and looks_different(change.at, before, after)
    })
    and every at: Position {
      if looks_different(at, before, after) { mentions(update, at) }
    }
}

// Whether the positions ascend, so that none is there twice.
pub spec fn is_in_order(changes: [Change]) -> Bool {
  every j in 0..changes.size {
    every i in 0..j { sort_key(changes[i].at) < sort_key(changes[j].at) }
  }
}

pub spec fn looks_different(at: Position, before: World, after: World) -> Bool {
  before.is_loaded(at.chunk())
    and after.is_loaded(at.chunk())
    and before.should_show(at) != after.should_show(at)
}

pub spec fn mentions(changes: [Change], at: Position) -> Bool {
  any change in changes { change.at == at }
}

// What's at a position after some edits, of which the last to it wins.
pub spec fn after_edits(block: Block?, at: Position, edits: [Change]) -> Block? {
  claim if not mentions(edits, at) { result == block }

  last = edits.last() else return block
  if last.at == at { last.block } else { after_edits(block, at, edits[..edits.size - 1]) }
}

pub spec fn World.is_result_of(self, edits: [Change], before: World) -> Bool {
  @has_lists_of(before)
    and (every chunk: ChunkPosition { @is_loaded(chunk) == before.is_loaded(chunk) })
    and every at: Position {
      @true_block(at) == after_edits(before.true_block(at), at, edits)
    }
}

spec fn World.shows_all(self, changes: [Change]) -> Bool {
  every change in changes { @should_show(change.at) == change.block }
}

// Whether a list has a position, and each secret beside it.
spec fn World.covers(self, watched: [Change], at: Position) -> Bool {
  mentions(watched, at) and every side: Side {
    if at.beside(side) is some(next) and @is_secret(next) { mentions(watched, next) }
  }
}

proof fn only_nearby_blocks_change(edits: [Change], before: World, after: World, at: Position) {
  require after.is_result_of(edits, before)
  claim if looks_different(at, before, after) {
    mentions(edits, at)
      or before.is_secret(at) and any side: Side {
        at.beside(side) is some(next)
          and next.beside(side.opposite()) == at
          and mentions(edits, next)
      }
  }
}

// Whether this world is another with one more chunk.
pub spec fn World.is_one_chunk_more(self, added: ChunkPosition, without: World) -> Bool {
  @has_lists_of(without)
    and @is_loaded(added)
    and not without.is_loaded(added)
    and every at: Position {
      at.chunk() == added or @true_block(at) == without.true_block(at)
    }
}

// Whether a position is a hidden secret that a chunk with these open cells would expose from a gap.
spec fn World.would_expose(self, gap: ChunkPosition, open: Mask, at: Position) -> Bool {
  any side: Side { @would_expose_on(gap, open, side, at) }
}

spec fn World.would_expose_on(
  self,
  gap: ChunkPosition,
  open: Mask,
  side: Side,
  at: Position,
) -> Bool {
  gap.beside(side) == at.chunk()
    and @is_hidden(at)
    and open.touches_across(at.cell(), side.opposite())
}

spec fn World.differs_by_gap(
  self,
  filled: World,
  gap: ChunkPosition,
  open: Mask,
  at: Position,
) -> Bool {
  filled.should_show(at)
    == if @would_expose(gap, open, at) { @true_block(at) } else { @should_show(at) }
}

proof fn arrival_only_exposes(
  without: World,
  filled: World,
  gap: ChunkPosition,
  chunk: Chunk,
  at: Position,
) {
  require filled.is_one_chunk_more(gap, without), filled.holds(gap, chunk)
  claim if without.is_loaded(at.chunk()) { without.differs_by_gap(filled, gap, chunk.open, at) }

  if without.is_loaded(at.chunk()) {
    prove every side: Side {
      filled.is_open_on(at, side)
        == (without.is_open_on(at, side)
          or gap.beside(side.opposite()) == at.chunk()
            and chunk.open.touches_across(at.cell(), side))
    } by {
      grid.steps_agree(at.chunk(), at.cell(), side)
      grid.position_splits(gap, grid.cell_beside(at.cell(), side))
    }
  }
}
