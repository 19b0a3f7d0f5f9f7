// The terms in which a mine's claims are written. They see it a block at a time, so that the proofs
// about loads and edits needn't know how a chunk is kept.
part of mine

// Whether all that a mine keeps, besides its true blocks, agrees with the rule.
pub spec fn Mine.is_consistent(self) -> Bool {
  @is_sound() and every at: Position {
    @is_flagged(at) == @should_hide(at) and (@is_ringed(at) or not @is_secret(at))
  }
}

// The part of that which each chunk keeps by itself. It holds between the steps of a call too.
pub spec fn Mine.is_sound(self) -> Bool {
  opaque

  every at: ChunkPosition {
    if @chunks.mixed(at) is some(chunk) {
      chunk.is_consistent(@catalog)
    } else {
      @chunks.uniform(at) is not some(block) or @catalog.kind(block) != :secret
    }
  }
}

// ## The true blocks

pub spec fn Mine.block_at(self, at: Position) -> Block? {
  opaque

  @true_block(at)
}

// What a secret shows while it's hidden. For any other block, or none, that's rock.
pub spec fn Mine.host_at(self, at: Position) -> Block {
  opaque

  if @chunks.mixed(at.chunk()) is some(chunk) { chunk.host(at.cell()) } else { @catalog.rock }
}

// Whether a block, if it's a secret, has the host that it should when the game gives it this one.
pub spec fn Mine.has_host(self, at: Position, given: Block?) -> Bool {
  not @is_secret(at) or @host_at(at) == @catalog.host_from(given else @catalog.rock)
}

pub spec fn Mine.is_open(self, at: Position) -> Bool {
  @block_at(at) is some(block) and @catalog.kind(block) == :transparent
}

pub spec fn Mine.is_secret(self, at: Position) -> Bool {
  @block_at(at) is some(block) and @catalog.kind(block) == :secret
}

pub spec fn Mine.is_exposed(self, at: Position) -> Bool {
  opaque

  any next: Position { touches(at, next) and @is_open(next) }
}

pub spec fn Mine.should_hide(self, at: Position) -> Bool { @is_secret(at) and not @is_exposed(at) }

// ## The flags

// Whether a block has the hidden flag.
pub spec fn Mine.is_flagged(self, at: Position) -> Bool {
  opaque

  @chunks.mixed(at.chunk()) is some(chunk) and chunk.is_hidden(at.cell())
}

// What the flags make a block look like.
pub spec fn Mine.look(self, at: Position) -> Block? {
  if @is_flagged(at) { @host_at(at) } else { @block_at(at) }
}

spec fn Mine.has_cells(self, at: Position) -> Bool {
  opaque

  @chunks.mixed(at.chunk()) is not none
}

// Whether an edit to a block would ignore its neighbors.
spec fn Mine.is_unwatched(self, at: Position) -> Bool {
  opaque

  @chunks.mixed(at.chunk()) is some(chunk) and not chunk.is_watched(at.cell())
}

// Whether an edit to any of a block's neighbors would look at it.
spec fn Mine.is_ringed(self, at: Position) -> Bool {
  opaque

  every next: Position { not touches(at, next) or not @is_unwatched(next) }
}

// ## How a step leaves a mine

// Every step keeps this much.
spec fn Mine.follows(self, before: Mine) -> Bool {
  @is_sound() and identical(@catalog, before.catalog) and every at: Position {
    (@has_cells(at) or not before.has_cells(at))
      and (@is_ringed(at) or not before.is_ringed(at) or not before.is_secret(at))
  }
}

// Whether only flags have changed.
spec fn Mine.has_blocks_of(self, before: Mine) -> Bool {
  @follows(before) and every at: Position {
    @block_at(at) == before.block_at(at)
      and @host_at(at) == before.host_at(at)
      and @is_exposed(at) == before.is_exposed(at)
  }
}

spec fn Mine.only_flags(self, edited: Position, is_hidden: Bool, before: Mine) -> Bool {
  @has_blocks_of(before) and every at: Position {
    @is_flagged(at) == if at == edited { is_hidden } else { before.is_flagged(at) }
  }
}

spec fn Mine.only_watches_more_than(self, before: Mine) -> Bool {
  @has_blocks_of(before) and every at: Position {
    @is_flagged(at) == before.is_flagged(at) and (before.is_unwatched(at) or not @is_unwatched(at))
  }
}

// Whether the only change is that these blocks, whose flags were wrong, now have the right ones.
spec fn Mine.has_settled(self, changes: [Change], before: Mine) -> Bool {
  @has_blocks_of(before)
    and (every change in changes {
      @is_flagged(change.at) == @should_hide(change.at)
        and @is_flagged(change.at) != before.is_flagged(change.at)
        and @look(change.at) == change.block
    })
    and every at: Position {
      @is_flagged(at) == before.is_flagged(at) or mentions(changes, at)
    }
}

// ## How a whole call leaves a mine

// Whether an update has the new look of each block that two mines both have and show differently,
// in order, and nothing else.
pub spec fn Mine.is_reached_by(self, update: [Change], before: Mine) -> Bool {
  is_in_order(update)
    and (every change in update {
      @look(change.at) == change.block and @looks_unlike(before, change.at)
    })
    and every at: Position { not @looks_unlike(before, at) or mentions(update, at) }
}

pub spec fn Mine.looks_unlike(self, other: Mine, at: Position) -> Bool {
  @block_at(at) is not none and other.block_at(at) is not none and @look(at) != other.look(at)
}

// Whether two mines have the same lists, and the same true blocks and hosts but for one chunk's.
pub spec fn Mine.has_same_blocks_outside(self, at: ChunkPosition, other: Mine) -> Bool {
  identical(@catalog, other.catalog) and every there: Position {
    there.chunk() == at
      or @block_at(there) == other.block_at(there) and @host_at(there) == other.host_at(there)
  }
}

pub spec fn Mine.has_loaded(
  self,
  at: ChunkPosition,
  blocks: [Block],
  ground: [Block]?,
  before: Mine,
) -> Bool {
  require blocks.size == chunk_cells

  @has_same_blocks_outside(at, before) and every there: Position {
    there.chunk() != at
      or @block_at(there) == blocks[there.cell()] and @has_host(there, ground?.get(there.cell()))
  }
}

// Whether one edit has been made and settled, and gave this update.
pub spec fn Mine.has_edited(self, change: Change, update: [Change], before: Mine) -> Bool {
  @is_consistent()
    and @is_reached_by(update, before)
    and identical(@catalog, before.catalog)
    and every at: Position {
      @block_at(at) == if at == change.at { change.block } else { before.block_at(at) }
        and (at == change.at or @host_at(at) == before.host_at(at))
    }
}

pub spec fn Mine.is_result_of(self, edits: [Change], before: Mine) -> Bool {
  identical(@catalog, before.catalog) and every at: Position {
    @block_at(at) == (last_block(edits, at) else before.block_at(at))
      and (mentions(edits, at) or @host_at(at) == before.host_at(at))
  }
}
