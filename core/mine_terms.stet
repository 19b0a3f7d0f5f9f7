// The terms in which a mine's claims are written. They see it a block at a time, so that the proofs
// about loads and edits needn't know how a chunk is kept.
part of mine

// Whether all that a mine keeps, besides its true blocks, agrees with the rule.
pub spec fn Mine.is_consistent(self) -> Bool {
  @is_sound() and every at: Position {
    @is_flagged(at) == @should_hide(at) and (@is_ringed(at) or not @is_secret(at))
  }
}

// The part of that which each chunk keeps by itself. It holds between the steps of a call too.
pub spec fn Mine.is_sound(self) -> Bool {
  opaque

  every at: ChunkPosition {
    if @chunks.mixed(at) is some(chunk) {
      chunk.is_consistent(@catalog)
    } else {
      @chunks.uniform(at) is not some(block) or @catalog.kind(block) != :secret
    }
  }
}

// ## The true blocks

pub spec fn Mine.block_at(self, at: Position) -> Block? {
  opaque

  @true_block(at)
}

// What a secret shows while it's hidden. For any other block, or none, that's rock.
pub spec fn Mine.host_at(self, at: Position) -> Block {
  opaque

  if @chunks.mixed(at.chunk()) is some(chunk) { chunk.host(at.cell()) } else { @catalog.rock }
}

pub spec fn Mine.is_open(self, at: Position) -> Bool {
  @block_at(at) is some(block) and @catalog.kind(block) == :transparent
}

pub spec fn Mine.is_secret(self, at: Position) -> Bool {
  @block_at(at) is some(block) and @catalog.kind(block) == :secret
}

pub spec fn Mine.is_exposed(self, at: Position) -> Bool {
  opaque

  any next: Position { touches(at, next) and @is_open(next) }
}

pub spec fn Mine.should_hide(self, at: Position) -> Bool { @is_secret(at) and not @is_exposed(at) }

// ## The flags

// Whether a block has the hidden flag.
pub spec fn Mine.is_flagged(self, at: Position) -> Bool {
  opaque

  @chunks.mixed(at.chunk()) is some(chunk) and chunk.is_hidden(at.cell())
}

// What the flags make a block look like.
pub spec fn Mine.look(self, at: Position) -> Block? {
  if @is_flagged(at) { @host_at(at) } else { @block_at(at) }
}

spec fn Mine.has_cells(self, at: Position) -> Bool {
  opaque

  @chunks.mixed(at.chunk()) is not none
}

// Whether an edit to a block would ignore its neighbors.
spec fn Mine.is_unwatched(self, at: Position) -> Bool {
  opaque

  @chunks.mixed(at.chunk()) is some(chunk) and not chunk.is_watched(at.cell())
}

// Whether an edit to any of a block's neighbors would look at it.
spec fn Mine.is_ringed(self, at: Position) -> Bool {
  opaque

  every next: Position { not touches(at, next) or not @is_unwatched(next) }
}

// ## How a step leaves a mine

// Every step keeps this much.
spec fn Mine.follows(self, before: Mine) -> Bool {
  @is_sound() and identical(@catalog, before.catalog) and every at: Position {
    (@has_cells(at) or not before.has_cells(at))
      and (@is_ringed(at) or not before.is_ringed(at) or not before.is_secret(at))
  }
}

// Whether only flags have changed.
spec fn Mine.has_blocks_of(self, before: Mine) -> Bool {
  @follows(before) and every at: Position {
    @block_at(at) == before.block_at(at)
      and @host_at(at) == before.host_at(at)
      and @is_exposed(at) == before.is_exposed(at)
  }
}

spec fn Mine.only_flags(self, edited: Position, is_hidden: Bool, before: Mine) -> Bool {
  @has_blocks_of(before) and every at: Position {
    @is_flagged(at) == if at == edited { is_hidden } else { before.is_flagged(at) }
  }
}

spec fn Mine.only_watches_more_than(self, before: Mine) -> Bool {
  @has_blocks_of(before) and every at: Position {
    @is_flagged(at) == before.is_flagged(at) and (before.is_unwatched(at) or not @is_unwatched(at))
  }
}

// Whether the only change is that these blocks, whose flags were wrong, now have the right ones.
spec fn Mine.has_settled(self, changes: [Change], before: Mine) -> Bool {
  @has_blocks_of(before)
    and (every change in changes {
      @is_flagged(change.at) == @should_hide(change.at)
        and @is_flagged(change.at) != before.is_flagged(change.at)
        and @look(change.at) == change.block
    })
    and every at: Position {
      @is_flagged(at) == before.is_flagged(at) or mentions(changes, at)
    }
}

// Whether an update has the new look of each block that two mines both have and show differently,
// in order, and nothing else.
pub spec fn Mine.is_reached_by(self, update: [Change], before: Mine) -> Bool {
  is_in_order(update)
    and (every change in update {
      @look(change.at) == change.block and @looks_unlike(before, change.at)
    })
    and every at: Position { not @looks_unlike(before, at) or mentions(update, at) }
}

pub spec fn Mine.looks_unlike(self, other: Mine, at: Position) -> Bool {
  @block_at(at) is not none and other.block_at(at) is not none and @look(at) != other.look(at)
}

// ## From chunks to blocks

spec fn Mine.holds(self, at: ChunkPosition, chunk: Chunk) -> Bool {
  @chunks.mixed(at) is some(kept) and identical(kept, chunk)
}

// What a sound mine has at one position.
pub proof fn is_sound_at(mine: Mine, at: Position) {
  require mine.is_sound()
  claim mine.chunks.has(at.chunk()) == (mine.block_at(at) is not none)
  claim mine.block_at(at) == mine.true_block(at) and mine.look(at) == mine.shown_block(at)
  claim mine.is_secret(at) or not mine.is_flagged(at)
  claim mine.catalog.kind(mine.host_at(at)) == :ordinary
  claim mine.is_secret(at) or mine.host_at(at) == mine.catalog.rock
  claim mine.ground_block(at)
    == if mine.is_secret(at) { mine.host_at(at) } else { mine.block_at(at) }
  claim if mine.is_secret(at) { mine.has_cells(at) and not mine.is_unwatched(at) }
  claim if mine.chunks.mixed(at.chunk()) is some(chunk) {
    chunk.is_consistent(mine.catalog)
      and chunk.is_sound()
      and mine.has_cells(at)
      and mine.host_at(at) == chunk.host(at.cell())
      and mine.is_flagged(at) == chunk.is_hidden(at.cell())
      and mine.is_unwatched(at) == not chunk.is_watched(at.cell())
  } else {
    not mine.has_cells(at) and not mine.is_unwatched(at)
  }
}

proof fn only_secrets_are_flagged(mine: Mine) {
  require mine.is_sound()
  claim every at: Position { mine.is_secret(at) or not mine.is_flagged(at) }
}

// What follows from putting a chunk at one position, or from editing the one that's there.
proof fn chunk_replaced(before: Mine, after: Mine, home: ChunkPosition) {
  require before.is_sound(), identical(after.catalog, before.catalog)
  require after.chunks.is_same_apart_from(home, before.chunks)
  require if after.chunks.mixed(home) is some(chunk) {
    chunk.is_consistent(after.catalog)
  } else {
    after.chunks.uniform(home) is not some(block) or after.catalog.kind(block) != :secret
  }

  claim after.is_sound()
  claim every at: Position {
    at.chunk() == home
      or after.block_at(at) == before.block_at(at)
        and after.host_at(at) == before.host_at(at)
        and after.is_flagged(at) == before.is_flagged(at)
        and after.has_cells(at) == before.has_cells(at)
        and after.is_unwatched(at) == before.is_unwatched(at)
  }
}

proof fn chunk_edited(before: Mine, after: Mine, home: ChunkPosition, was: Chunk, now: Chunk) {
  require before.is_sound(), identical(after.catalog, before.catalog)
  require after.chunks.is_same_apart_from(home, before.chunks)
  require before.holds(home, was), after.holds(home, now), now.is_consistent(after.catalog)
  require every cell: Cell { now.is_watched(cell) or not was.is_watched(cell) }
  claim after.follows(before)
  claim every at: Position { before.is_unwatched(at) or not after.is_unwatched(at) }
  claim every at: Position {
    if at.chunk() == home {
      before.block_at(at) == was.true_block(at.cell())
        and after.block_at(at) == now.true_block(at.cell())
        and before.host_at(at) == was.host(at.cell())
        and after.host_at(at) == now.host(at.cell())
        and before.is_flagged(at) == was.is_hidden(at.cell())
        and after.is_flagged(at) == now.is_hidden(at.cell())
        and after.is_unwatched(at) == not now.is_watched(at.cell())
    } else {
      after.block_at(at) == before.block_at(at)
        and after.host_at(at) == before.host_at(at)
        and after.is_flagged(at) == before.is_flagged(at)
    }
  }

  chunk_replaced(before, after, home)
}

proof fn same_blocks_same_exposure(before: Mine, after: Mine) {
  require identical(after.catalog, before.catalog)
  require every at: Position { after.block_at(at) == before.block_at(at) }
  claim every at: Position { after.is_exposed(at) == before.is_exposed(at) }
}
