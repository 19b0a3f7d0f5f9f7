// What a chunk, or a change to one, means for a mine's blocks. Loads and edits both build on these
// proofs, and none of this is compiled.
part of mine

spec fn Mine.holds(self, at: ChunkPosition, chunk: Chunk) -> Bool {
  @chunks.mixed(at) is some(kept) and identical(kept, chunk)
}

// What a sound mine has at one position.
pub proof fn is_sound_at(mine: Mine, at: Position) {
  require mine.is_sound()
  claim mine.chunks.has(at.chunk()) == (mine.block_at(at) is not none)
  claim mine.block_at(at) == mine.true_block(at) and mine.look(at) == mine.shown_block(at)
  claim mine.is_secret(at) or not mine.is_flagged(at)
  claim mine.catalog.kind(mine.host_at(at)) == :ordinary
  claim mine.is_secret(at) or mine.host_at(at) == mine.catalog.rock
  claim mine.ground_block(at)
    == if mine.is_secret(at) { mine.host_at(at) } else { mine.block_at(at) }
  claim if mine.is_secret(at) { mine.has_cells(at) and not mine.is_unwatched(at) }
  claim if mine.chunks.mixed(at.chunk()) is some(chunk) {
    chunk.is_consistent(mine.catalog)
      and chunk.is_sound()
      and mine.has_cells(at)
      and mine.host_at(at) == chunk.host(at.cell())
      and mine.is_flagged(at) == chunk.is_hidden(at.cell())
      and mine.is_unwatched(at) == not chunk.is_watched(at.cell())
  } else {
    not mine.has_cells(at) and not mine.is_unwatched(at)
  }
}

proof fn only_secrets_are_flagged(mine: Mine) {
  require mine.is_sound()
  claim every at: Position { mine.is_secret(at) or not mine.is_flagged(at) }
}

// What follows from putting a chunk at one position, or from editing the one that's there.
proof fn chunk_replaced(before: Mine, after: Mine, home: ChunkPosition) {
  require before.is_sound(), identical(after.catalog, before.catalog)
  require after.chunks.is_same_apart_from(home, before.chunks)
  require if after.chunks.mixed(home) is some(chunk) {
    chunk.is_consistent(after.catalog)
  } else {
    after.chunks.uniform(home) is not some(block) or after.catalog.kind(block) != :secret
  }

  claim after.is_sound()
  claim every at: Position {
    at.chunk() == home
      or after.block_at(at) == before.block_at(at)
        and after.host_at(at) == before.host_at(at)
        and after.is_flagged(at) == before.is_flagged(at)
        and after.has_cells(at) == before.has_cells(at)
        and after.is_unwatched(at) == before.is_unwatched(at)
  }
}

proof fn chunk_edited(before: Mine, after: Mine, home: ChunkPosition, was: Chunk, now: Chunk) {
  require before.is_sound(), identical(after.catalog, before.catalog)
  require after.chunks.is_same_apart_from(home, before.chunks)
  require before.holds(home, was), after.holds(home, now), now.is_consistent(after.catalog)
  require every cell: Cell { now.is_watched(cell) or not was.is_watched(cell) }
  claim after.follows(before)
  claim every at: Position { before.is_unwatched(at) or not after.is_unwatched(at) }
  claim every at: Position {
    if at.chunk() == home {
      before.block_at(at) == was.true_block(at.cell())
        and after.block_at(at) == now.true_block(at.cell())
        and before.host_at(at) == was.host(at.cell())
        and after.host_at(at) == now.host(at.cell())
        and before.is_flagged(at) == was.is_hidden(at.cell())
        and after.is_flagged(at) == now.is_hidden(at.cell())
        and after.is_unwatched(at) == not now.is_watched(at.cell())
    } else {
      after.block_at(at) == before.block_at(at)
        and after.host_at(at) == before.host_at(at)
        and after.is_flagged(at) == before.is_flagged(at)
    }
  }

  chunk_replaced(before, after, home)
}

proof fn chunk_watched(before: Mine, after: Mine, home: ChunkPosition, was: Chunk, now: Chunk) {
  require before.is_sound(), identical(after.catalog, before.catalog)
  require after.chunks.is_same_apart_from(home, before.chunks)
  require before.holds(home, was), after.holds(home, now), now.is_consistent(after.catalog)
  require now.only_watches_more_than(was)
  claim after.only_watches_more_than(before)

  chunk_edited(before, after, home, was, now)
}

proof fn flag_set(before: Mine, after: Mine, at: Position, was: Chunk, now: Chunk) {
  require before.is_sound(), identical(after.catalog, before.catalog)
  require after.chunks.is_same_apart_from(at.chunk(), before.chunks)
  require before.holds(at.chunk(), was),
    after.holds(at.chunk(), now),
    now.is_consistent(after.catalog)
  require now.is_same_apart_from(at.cell(), was),
    now.true_block(at.cell()) == was.true_block(at.cell()),
    now.host(at.cell()) == was.host(at.cell())
  claim after.only_flags(at, now.is_hidden(at.cell()), before)

  chunk_edited(before, after, at.chunk(), was, now)
  same_blocks_same_exposure(before, after)
}

proof fn same_blocks_same_exposure(before: Mine, after: Mine) {
  require identical(after.catalog, before.catalog)
  require every at: Position { after.block_at(at) == before.block_at(at) }
  claim every at: Position { after.is_exposed(at) == before.is_exposed(at) }
}
