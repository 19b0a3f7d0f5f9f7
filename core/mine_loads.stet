// Chunks that arrive and leave.
part of mine

// Adds a chunk that isn't loaded, and returns the secrets that it exposes in the chunks around it.
pub fn Mine.load(
  edit self,
  at: ChunkPosition,
  blocks: [Block],
  ground: [Block]? = none,
) -> List<Change> {
  require blocks.size == chunk_cells, (ground?.size else chunk_cells) == chunk_cells
  proved require @is_consistent(), not @chunks.has(at)
  claim @is_consistent() and @is_reached_by(result, old self)
  claim @has_loaded(at, blocks, ground, old self)

  spec before = self
  @prefetch_neighbors(at)
  for layer in 0..layers_ahead { prefetch_layer(blocks, u8(layer)) }
  kind = @catalog.kind(blocks[0])
  if kind != :secret and blocks[1..] == blocks[..chunk_cells - 1] {
    prove every cell in 0..chunk_cells { blocks[cell] == blocks[0] }
    @put_uniform(at, blocks[0])
    spec arrived = self
    update = if kind == :transparent { @reveal_around(at, Mask.full()) } else { [] }
    proof arrival_is_settled(before, arrived, self, at, update)
    return update
  }

  open = @put_mixed(at, blocks, ground)
  spec arrived = self
  update = @reveal_around(at, open)

  // Only the secrets across its borders could still have had the wrong flag.
  proof arrival_is_settled(before, arrived, self, at, update)
  update
}

inline fn Mine.put_uniform(edit self, at: ChunkPosition, block: Block) {
  proved require @is_consistent(), not @chunks.has(at), @catalog.kind(block) != :secret
  claim @has_arrived(at, old self)
  claim every there: Position { there.chunk() != at or @block_at(there) == block }

  spec before = self
  @chunks.put_uniform(at, block)
  proof chunk_replaced(before, self, at)
  prove every there: Position { before.is_unwatched(there) or not @is_unwatched(there) }
}

// Adds a chunk with its own flags set, and returns its open cells.
inline fn Mine.put_mixed(edit self, at: ChunkPosition, blocks: [Block], ground: [Block]?) -> Mask {
  require blocks.size == chunk_cells, (ground?.size else chunk_cells) == chunk_cells
  proved require @is_consistent(), not @chunks.has(at)
  claim @has_arrived(at, old self)
    and @has_loaded(at, blocks, ground, old self)
    and @is_open_mask(at, result)

  spec before = self
  var chunk = Chunk.new(blocks, @catalog.rock)
  (open, secret) = chunk.open_and_secret(@catalog)
  if ground is some(hosts) { prefetch_ground(hosts, secret) }
  faces = faces_of(secret)
  @prefetch_across(at, faces)

  var hidden = copy secret
  hidden.remove_touching(open)
  @meet_neighbors(at, faces, edit hidden)
  chunk.disguise(secret, faces, hidden, @catalog)
  if ground is some(hosts) { chunk.give_hosts(secret, hosts, @catalog) }
  @watch_borders(at, edit chunk.value)
  spec watching = self
  spec added = chunk.value
  @chunks.put_mixed(at, chunk)
  proof chunk_arrived(before, watching, self, at, added, open, secret)
  open
}

// Starts to fetch each line of a ground that has a secret's host, with no branch on which they are.
inline fn prefetch_ground(ground: [Block], secret: Mask) {
  for line in 0..128 {
    ground.prefetch(
      if (secret.rows[2 * line] | secret.rows[2 * line + 1]) != 0 { 32 * line } else { 0 }
    )
  }
}

inline fn Mine.prefetch_across(self, at: ChunkPosition, faces: [Face; 6]) {
  for side in Side.all {
    neighbor = @chunks.mixed(at.beside(side) else continue) else continue
    for cell in faces[Int(side)].cells(side) { neighbor.cells.prefetch(cell_across(cell, side)) }
  }
}

// Has the chunks around `at` watch the cells that touch these secrets, and takes the secrets that
// those expose out of `hidden`.
inline fn Mine.meet_neighbors(edit self, at: ChunkPosition, secrets: [Face; 6], edit hidden: Mask) {
  proved require @is_sound()
  proved require every cell: Cell {
    every side: Side {
      if hidden.has(cell) and is_on_face(cell, side) { secrets[Int(side)].has(side, cell) }
    }
  }

  claim @only_watches_more_than(old self)
  claim every side: Side { @watches_across(at, side, secrets[Int(side)]) }
  claim every cell: Cell {
    hidden.has(cell) == ((old hidden).has(cell) and not (old self).is_open_across(at, cell, 6))
  }

  for done, side in Side.all {
    invariant @only_watches_more_than(old self)

    invariant every cell: Cell {
      hidden.has(cell) == ((old hidden).has(cell) and not (old self).is_open_across(at, cell, done))
    }

    hidden.remove_touching_across(side, @watch_across(at, side, secrets[Int(side)]))
  }
}

// The neighbors are seldom in the cache, so this starts to fetch all six at once.
fn Mine.prefetch_neighbors(self, at: ChunkPosition) {
  for side in Side.all {
    neighbor = @chunks.mixed(at.beside(side) else continue) else continue
    neighbor.prefetch_face(side.opposite())
  }
}

// Has the chunk on one side of `at` watch the cells that touch these secrets. Returns a mask of its
// open cells, which may leave out any but those.
fn Mine.watch_across(edit self, at: ChunkPosition, side: Side, secrets: Face) -> Mask {
  proved require @is_sound()
  claim @only_watches_more_than(old self) and @watches_across(at, side, secrets)
  claim every cell: Cell {
    if secrets.has(side, cell) {
      result.touches_across(cell, side)
        == (across(at, cell, side) is some(there) and (old self).is_open(there))
    }
  }

  spec before = self
  var open = Mask {}
  next = at.beside(side) else return open
  prove every cell: Cell {
    across(at, cell, side) is not some(there) or there.chunk() == next
  }

  if edit @chunks.mixed(next) is some(neighbor) {
    spec was = neighbor
    watch_face(edit neighbor, side, secrets, @catalog, edit open)
    spec now = neighbor
    proof chunk_watched(before, self, next, was, now)
  } else if @is_all_open(next) {
    open = Mask.full()
  }

  open
}

inline fn watch_face(
  edit neighbor: Chunk,
  side: Side,
  secrets: Face,
  catalog: Catalog,
  edit open: Mask,
) {
  proved require neighbor.is_consistent(catalog)
  claim neighbor.is_consistent(catalog) and neighbor.only_watches_more_than(old neighbor)
  claim every secret: Cell {
    if secrets.has(side, secret) {
      has_noted(neighbor, cell_across(secret, side), catalog, open)
    }
  }

  for secret in secrets.cells(side) {
    invariant every done: Cell {
      if secrets.has(side, done) and not _rest.has(done) {
        has_noted(neighbor, cell_across(done, side), catalog, open)
      }
    }

    cell = cell_across(secret, side)
    neighbor.watch(cell)
    open.set(cell, catalog.kind(neighbor.true_block(cell)) == :transparent)
  }
}

// Has a chunk that's about to go at `at` watch the cells that touch its neighbors' secrets.
fn Mine.watch_borders(self, at: ChunkPosition, edit chunk: Chunk) {
  proved require @is_sound(), chunk.is_consistent(@catalog)
  claim chunk.is_consistent(@catalog) and chunk.only_watches_more_than(old chunk)
  claim @is_watched_by(chunk, at, 6)

  for done, side in Side.all {
    // Each side that's done has a watch on the cells that touch a secret across it.
    invariant @is_watched_by(chunk, at, done)

    proof secrets_are_listed(self, at, side)
    neighbor = @chunks.mixed(at.beside(side) else continue) else continue
    facing = side.opposite()
    spec earlier = chunk
    for secret in neighbor.secrets_on(facing).cells(facing) {
      invariant chunk.is_consistent(@catalog) and chunk.only_watches_more_than(earlier)
      invariant every cell: Cell {
        if neighbor.secrets_on(facing).has(facing, cell) and not _rest.has(cell) {
          chunk.is_watched(cell_across(cell, facing))
        }
      }

      chunk.watch(cell_across(secret, facing))
    }

    prove every cell: Cell {
      if across(at, cell, side) is some(there) and @is_secret(there) { chunk.is_watched(cell) }
    } by {
      if across(at, cell, side) is some(there) {
        prove neighbor.secrets_on(facing).has(facing, there.cell())
      }
    }
  }
}

// Returns the blocks around a chunk that may be secrets and that touch its open cells, in order.
fn Mine.secrets_touching(self, at: ChunkPosition, open: Mask) -> List<Position> {
  proved require @is_sound(), @is_open_mask(at, open)
  claim result.sorted((a, b) => sort_key(a) < sort_key(b))
  claim every there in result { @is_exposed(there) }
  claim every there: Position { not @is_exposed_by(at, there) or result.has(there) }

  var found = List<Position>()
  open_faces = faces_of(open)
  for done, side in Side.all {
    invariant every there in found { @is_exposed(there) }
    invariant every other: Side {
      Int(other) >= done or @lists_secrets_across(found, at, other, open)
    }

    proof secrets_are_listed(self, at, side)
    next = at.beside(side) else continue
    neighbor = @chunks.mixed(next) else continue
    facing = side.opposite()
    secrets = neighbor.secrets_on(facing).shared_with(open_faces[Int(side)])
    prove every cell: Cell {
      not secrets.has(facing, cell) or @is_exposed(next.position_of(cell))
    } by {
      crossing_back(at, side, cell)
    }

    spec earlier = found
    for cell in secrets.cells(facing) {
      invariant every there in earlier { found.has(there) }
      invariant every other: Cell {
        if secrets.has(facing, other) {
          _rest.has(other) or found.has(next.position_of(other))
        } else {
          not _rest.has(other)
        }
      }

      neighbor.prefetch_around(cell)
      neighbor.cells.prefetch(cell)
      found.push(next.position_of(cell))
    }

    prove every cell: Cell {
      not secrets.has(facing, cell) or found.has(next.position_of(cell))
    }

    prove every cell: Cell {
      if open.has(cell) and across(at, cell, side) is some(there) and @is_secret(there) {
        found.has(there)
      }
    } by {
      if across(at, cell, side) is some(there) and open.has(cell) and @is_secret(there) {
        prove neighbor.secrets_on(facing).has(facing, there.cell())
        prove secrets.has(facing, there.cell()) and next.position_of(there.cell()) == there
      }
    }
  }

  prove every there: Position { not @is_exposed_by(at, there) or found.has(there) } by {
    exposed_across_a_side(self, at, there)
  }

  found.sort_by(sort_key)
  found
}

// Reveals the secrets around a new chunk that touch its open cells, and returns them.
fn Mine.reveal_around(edit self, at: ChunkPosition, open: Mask) -> List<Change> {
  proved require @is_sound(), @is_open_mask(at, open)
  claim @has_settled(result, old self) and is_in_order(result)
  claim every there: Position {
    not (old self).is_exposed_by(at, there) or not @is_flagged(there)
  }

  secrets = @secrets_touching(at, open)
  var update = List<Change>()
  for done, secret in secrets {
    invariant every change in update { secrets[..done].has(change.at) }
    invariant every i in 0..done { not @is_flagged(secrets[i]) }

    if @reveal_if_hidden(secret) is some(change) { update.push(change) }
  }

  update
}

// Removes a chunk, and returns the hosts that now stand in for the secrets that only it exposed.
pub fn Mine.unload(edit self, at: ChunkPosition) -> List<Change> {
  proved require @is_consistent()
  claim @is_consistent() and @is_reached_by(result, old self)
  claim not @chunks.has(at) and (old self).has_same_blocks_outside(at, self)

  spec before = self
  @prefetch_neighbors(at)
  touching = if @chunks.mixed(at) is some(chunk) {
    @secrets_touching(at, chunk.open_and_secret(@catalog).0)
  } else if @is_all_open(at) {
    @secrets_touching(at, Mask.full())
  } else {
    []
  }

  prove every there: Position { not @is_exposed_by(at, there) or touching.has(there) }
  @chunks.remove(at)
  spec left = self
  update = @hide_covered(touching)
  proof departure_is_settled(before, left, self, at, update)
  update
}

inline fn Mine.hide_covered(edit self, secrets: [Position]) -> List<Change> {
  proved require @is_sound(), secrets.sorted((a, b) => sort_key(a) < sort_key(b))
  claim @has_settled(result, old self) and is_in_order(result)
  claim every secret in secrets { @is_flagged(secret) or not @should_hide(secret) }

  var update = List<Change>()
  for done, secret in secrets {
    invariant every change in update { secrets[..done].has(change.at) and @is_flagged(change.at) }

    if @hide_if_covered(secret) is some(change) { update.push(change) }
  }

  update
}

inline fn Mine.is_all_open(self, at: ChunkPosition) -> Bool {
  @chunks.uniform(at) is some(block) and @catalog.kind(block) == :transparent
}
