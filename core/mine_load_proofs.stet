// Why a load or an unload leaves every flag right. These are the proofs for mine_loads.stet,
// with the terms for its steps, and none of this is compiled.
part of mine

// Whether a chunk has been added with the right flags, and its neighbors haven't been revealed yet.
spec fn Mine.has_arrived(self, at: ChunkPosition, before: Mine) -> Bool {
  @is_sound() and @has_same_blocks_outside(at, before) and every there: Position {
    (@is_ringed(there) or not @is_secret(there))
      and @is_flagged(there)
        == if there.chunk() == at { @should_hide(there) } else { before.is_flagged(there) }
  }
}

spec fn Mine.is_open_mask(self, at: ChunkPosition, open: Mask) -> Bool {
  every there: Position {
    there.chunk() != at or open.has(there.cell()) == @is_open(there)
  }
}

// Whether a block is a secret outside a chunk that touches something open inside it.
spec fn Mine.is_exposed_by(self, at: ChunkPosition, there: Position) -> Bool {
  @is_secret(there) and there.chunk() != at and any inside: Position {
    inside.chunk() == at and touches(there, inside) and @is_open(inside)
  }
}

// ## Across a border

// The block of the next chunk that touches a cell, if the cell is on that side's face.
spec fn across(at: ChunkPosition, cell: Cell, side: Side) -> Position? {
  opaque

  claim (result is not none) == (is_on_face(cell, side) and at.beside(side) is not none)
  claim if result is some(there) {
    at.beside(side) == there.chunk()
      and there.chunk() != at
      and there.cell() == cell_across(cell, side)
      and there.cell() == cell_beside(cell, side)
      and is_on_face(there.cell(), side.opposite())
      and cell_across(there.cell(), side.opposite()) == cell
  } by {
    grid.step_from(at.position_of(cell), side)
    grid.position_splits(at, cell)
  }

  if is_on_face(cell, side) { at.position_of(cell).beside(side) } else { none }
}

// In the next two, `sides` says how many of `Side.all` are meant.
spec fn Mine.is_open_across(self, at: ChunkPosition, cell: Cell, sides: Int) -> Bool {
  any side: Side {
    Int(side) < sides and across(at, cell, side) is some(there) and @is_open(there)
  }
}

spec fn Mine.is_watched_by(self, chunk: Chunk, at: ChunkPosition, sides: Int) -> Bool {
  every cell: Cell {
    every side: Side {
      if Int(side) < sides and across(at, cell, side) is some(there) and @is_secret(there) {
        chunk.is_watched(cell)
      }
    }
  }
}

spec fn Mine.watches_across(self, at: ChunkPosition, side: Side, secrets: Face) -> Bool {
  every cell: Cell {
    if secrets.has(side, cell) and across(at, cell, side) is some(there) {
      not @is_unwatched(there)
    }
  }
}

spec fn Mine.lists_secrets_across(
  self,
  found: [Position],
  at: ChunkPosition,
  side: Side,
  open: Mask,
) -> Bool {
  every cell: Cell {
    if open.has(cell) and across(at, cell, side) is some(there) and @is_secret(there) {
      found.has(there)
    }
  }
}

spec fn has_noted(chunk: Chunk, cell: Cell, catalog: Catalog, open: Mask) -> Bool {
  chunk.is_watched(cell)
    and open.has(cell) == (catalog.kind(chunk.true_block(cell)) == :transparent)
}

// A block's neighbors are those that a mask finds inside its chunk, and those across its borders.
proof fn neighbors_of(at: Position) {
  claim every next: Position {
    touches(at, next) == any side: Side {
      if is_on_face(at.cell(), side) {
        across(at.chunk(), at.cell(), side) == next
      } else {
        next.chunk() == at.chunk() and next.cell() == cell_beside(at.cell(), side)
      }
    }
  } by {
    prove every side: Side {
      (at.beside(side) == next)
        == if is_on_face(at.cell(), side) {
          across(at.chunk(), at.cell(), side) == next
        } else {
          next.chunk() == at.chunk() and next.cell() == cell_beside(at.cell(), side)
        }
    } by {
      grid.step_from(at, side)
    }
  }
}

proof fn crossing_back(at: ChunkPosition, side: Side, cell: Cell) {
  spec inside = at.position_of(cell_across(cell, side.opposite()))

  claim if at.beside(side) is some(next) and is_on_face(cell, side.opposite()) {
    touches(next.position_of(cell), inside)
      and inside.chunk() == at
      and inside.cell() == cell_across(cell, side.opposite())
  }

  if at.beside(side) is some(next) {
    prove not is_on_face(cell, side.opposite())
      or cell_beside(cell, side.opposite()) == cell_across(cell, side.opposite())
  }
}

proof fn secrets_are_listed(mine: Mine, at: ChunkPosition, side: Side) {
  require mine.is_sound()
  claim every cell: Cell {
    if across(at, cell, side) is some(there) and mine.is_secret(there) {
      mine.chunks.mixed(there.chunk()) is some(chunk)
        and chunk.secrets_on(side.opposite()).has(side.opposite(), there.cell())
    }
  }
}

proof fn exposed_across_a_side(mine: Mine, at: ChunkPosition, there: Position) {
  claim if mine.is_exposed_by(at, there) {
    any inside: Position {
      inside.chunk() == at
        and mine.is_open(inside)
        and any side: Side { across(at, inside.cell(), side) == there }
    }
  }
}

// ## Whole chunks

// A chunk that watches the cells beside its neighbors' secrets leaves those secrets ringed.
proof fn rings_are_kept(before: Mine, after: Mine, at: ChunkPosition, chunk: Chunk) {
  require before.is_sound(), identical(after.catalog, before.catalog)
  require after.chunks.is_same_apart_from(at, before.chunks)
  require after.holds(at, chunk),
    chunk.is_consistent(after.catalog),
    before.is_watched_by(chunk, at, 6)
  claim every there: Position {
    if there.chunk() != at and before.is_secret(there) and before.is_ringed(there) {
      after.is_ringed(there)
    }
  }

  chunk_replaced(before, after, at)
  grid.touching_is_mutual()
  prove every inside: Position {
    every there: Position {
      if inside.chunk() == at
          and there.chunk() != at
          and touches(inside, there)
          and before.is_secret(there) {
        not after.is_unwatched(inside)
      }
    }
  } by {
    neighbors_of(inside)
  }
}

// `watching` is the mine just before the chunk is put in it.
proof fn chunk_arrived(
  before: Mine,
  watching: Mine,
  after: Mine,
  at: ChunkPosition,
  chunk: Chunk,
  open: Mask,
  secret: Mask,
) {
  require before.is_consistent(), watching.only_watches_more_than(before)
  require identical(after.catalog, before.catalog),
    after.chunks.is_same_apart_from(at, watching.chunks)
  require after.holds(at, chunk),
    chunk.is_consistent(after.catalog),
    watching.is_watched_by(chunk, at, 6)
  require every cell: Cell {
    open.has(cell) == (after.catalog.kind(chunk.true_block(cell)) == :transparent)
      and secret.has(cell) == (after.catalog.kind(chunk.true_block(cell)) == :secret)
  }

  require every cell: Cell {
    chunk.is_hidden(cell)
      == (secret.has(cell)
        and not open.touches_inside(cell)
        and not before.is_open_across(at, cell, 6))
  }

  require every cell: Cell { chunk.is_watched(cell) or not secret.touches_inside(cell) }
  require every cell: Cell {
    every side: Side {
      if secret.has(cell) and across(at, cell, side) is some(there) {
        not watching.is_unwatched(there)
      }
    }
  }

  claim after.has_arrived(at, before) and after.is_open_mask(at, open)
  claim every there: Position {
    there.chunk() != at
      or after.block_at(there) == chunk.true_block(there.cell())
        and after.host_at(there) == chunk.host(there.cell())
  }

  chunk_replaced(watching, after, at)
  rings_are_kept(watching, after, at, chunk)
  grid.touching_is_mutual()
  prove every there: Position {
    there.chunk() != at
      or after.block_at(there) == chunk.true_block(there.cell())
        and after.host_at(there) == chunk.host(there.cell())
        and after.is_flagged(there) == chunk.is_hidden(there.cell())
        and after.is_unwatched(there) == not chunk.is_watched(there.cell())
  } by {
    is_sound_at(after, there)
  }

  prove after.is_open_mask(at, open)
  prove every there: Position {
    if there.chunk() == at {
      after.is_exposed(there)
        == (open.touches_inside(there.cell()) or before.is_open_across(at, there.cell(), 6))
    }
  } by {
    exposure_by_masks(after, there, open)
  }

  prove every there: Position {
    if there.chunk() == at and after.is_secret(there) { after.is_ringed(there) }
  } by {
    neighbors_of(there)
    prove every next: Position {
      if next.chunk() == at and touches(next, there) { secret.touches_inside(next.cell()) }
    } by {
      touching_inside(next, there, secret)
    }
  }
}

proof fn touching_inside(at: Position, next: Position, mask: Mask) {
  claim if touches(at, next) and next.chunk() == at.chunk() and mask.has(next.cell()) {
    mask.touches_inside(at.cell())
  }
}

proof fn exposure_by_masks(mine: Mine, at: Position, open: Mask) {
  require mine.is_open_mask(at.chunk(), open)
  claim mine.is_exposed(at)
    == (open.touches_inside(at.cell()) or mine.is_open_across(at.chunk(), at.cell(), 6))

  prove every side: Side {
    (at.beside(side) is some(next) and mine.is_open(next))
      == (open.has_beside(at.cell(), side)
        or across(at.chunk(), at.cell(), side) is some(there) and mine.is_open(there))
  } by {
    grid.step_from(at, side)
  }

  prove mine.is_exposed(at)
    == any side: Side { at.beside(side) is some(next) and mine.is_open(next) }
}

proof fn arrival_is_settled(
  before: Mine,
  arrived: Mine,
  after: Mine,
  at: ChunkPosition,
  update: [Change],
) {
  require before.is_consistent(), not before.chunks.has(at), arrived.has_arrived(at, before)
  require after.has_settled(update, arrived), is_in_order(update)
  require every there: Position {
    not arrived.is_exposed_by(at, there) or not after.is_flagged(there)
  }

  claim after.is_consistent() and after.is_reached_by(update, before)

  only_the_border_differs(before, arrived, at)
}

proof fn departure_is_settled(
  before: Mine,
  left: Mine,
  after: Mine,
  at: ChunkPosition,
  update: [Change],
) {
  require before.is_consistent(), not left.chunks.has(at), identical(left.catalog, before.catalog)
  require left.chunks.is_same_apart_from(at, before.chunks)
  require after.has_settled(update, left), is_in_order(update)
  require every there: Position {
    if before.is_exposed_by(at, there) and after.should_hide(there) { after.is_flagged(there) }
  }

  claim after.is_consistent() and after.is_reached_by(update, before)
  claim not after.chunks.has(at) and before.has_same_blocks_outside(at, after)

  chunk_replaced(before, left, at)
  only_the_border_differs(left, before, at)
  only_secrets_are_flagged(left)
  prove every there: Position { before.is_unwatched(there) or not left.is_unwatched(there) } by {
    is_sound_at(left, there)
  }

  grid.position_splits(at, 0)
  is_sound_at(after, at.position_of(0))
}

// A chunk's arrival only changes the rule's answer for the secrets that it exposes.
proof fn only_the_border_differs(without: Mine, filled: Mine, at: ChunkPosition) {
  require without.is_sound(),
    not without.chunks.has(at),
    filled.has_same_blocks_outside(at, without)
  claim every there: Position { there.chunk() != at or without.block_at(there) is none }
  claim every there: Position {
    there.chunk() == at
      or filled.should_hide(there)
        == (without.should_hide(there) and not filled.is_exposed_by(at, there))
  }
}
