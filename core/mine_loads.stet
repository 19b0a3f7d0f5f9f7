// Chunks that arrive and leave.
part of mine

// Adds a chunk that isn't loaded, and returns the secrets that it exposes in the chunks around it.
pub fn Mine.load(edit self, at: ChunkPosition, blocks: [Block]) -> List<Change> {
  require blocks.size == chunk_cells

  @prefetch_neighbors(at)
  for layer in 0..layers_ahead { prefetch_layer(blocks, u8(layer)) }
  kind = @catalog.kind(blocks[0])
  if kind != :secret and blocks[1..] == blocks[..chunk_cells - 1] {
    @chunks.put_uniform(at, blocks[0])
    return if kind == :transparent { @reveal_around(at, Mask.full()) } else { [] }
  }

  var chunk = Chunk.new(blocks, @catalog.rock)
  (open, secret) = chunk.open_and_secret(@catalog)
  faces = faces_of(secret)
  for side in Side.all {
    neighbor = @chunks.mixed(at.beside(side) else continue) else continue
    for cell in faces[Int(side)].cells(side) { neighbor.cells.prefetch(cell_across(cell, side)) }
  }

  var hidden = copy secret
  hidden.remove_touching(open)
  for side in Side.all {
    hidden.remove_touching_across(side, @watch_across(at, side, faces[Int(side)]))
  }

  chunk.disguise(secret, faces, hidden, @catalog)
  @watch_borders(at, edit chunk.value)
  @chunks.put_mixed(at, chunk)
  @reveal_around(at, open)
}

// The neighbors are seldom in the cache, so this starts to fetch all six at once.
fn Mine.prefetch_neighbors(self, at: ChunkPosition) {
  for side in Side.all {
    neighbor = @chunks.mixed(at.beside(side) else continue) else continue
    neighbor.prefetch_face(side.opposite())
  }
}

// Has the chunk on one side of `at` watch the cells that touch these secrets. Returns a mask of its
// open cells, which may leave out any but those.
fn Mine.watch_across(edit self, at: ChunkPosition, side: Side, secrets: Face) -> Mask {
  var open = Mask {}
  next = at.beside(side) else return open
  if edit @chunks.mixed(next) is some(neighbor) {
    for secret in secrets.cells(side) {
      cell = cell_across(secret, side)
      neighbor.watch(cell)
      open.set(cell, @catalog.kind(neighbor.true_block(cell)) == :transparent)
    }
  } else if @is_all_open(next) {
    open = Mask.full()
  }

  open
}

// Has a chunk that's about to go at `at` watch the cells that touch its neighbors' secrets.
fn Mine.watch_borders(self, at: ChunkPosition, edit chunk: Chunk) {
  for side in Side.all {
    neighbor = @chunks.mixed(at.beside(side) else continue) else continue
    facing = side.opposite()
    for secret in neighbor.secrets_on(facing).cells(facing) {
      chunk.watch(cell_across(secret, facing))
    }
  }
}

// Returns the blocks around a chunk that may be secrets and that touch its open cells, in order.
fn Mine.secrets_touching(self, at: ChunkPosition, open: Mask) -> List<Position> {
  var found = List<Position>()
  open_faces = faces_of(open)
  for side in Side.all {
    next = at.beside(side) else continue
    neighbor = @chunks.mixed(next) else continue
    facing = side.opposite()
    for cell in neighbor.secrets_on(facing).shared_with(open_faces[Int(side)]).cells(facing) {
      neighbor.prefetch_around(cell)
      neighbor.cells.prefetch(cell)
      found.push(next.position_of(cell))
    }
  }

  found.sort_by(sort_key)
  found
}

// Reveals the secrets around a new chunk that touch its open cells, and returns them.
fn Mine.reveal_around(edit self, at: ChunkPosition, open: Mask) -> List<Change> {
  @secrets_touching(at, open).filter_map(secret => @reveal_if_hidden(secret))
}

// Removes a chunk, and returns the rock that now stands in for the secrets that only it exposed.
pub fn Mine.unload(edit self, at: ChunkPosition) -> List<Change> {
  @prefetch_neighbors(at)
  touching = if @chunks.mixed(at) is some(chunk) {
    @secrets_touching(at, chunk.open_and_secret(@catalog).0)
  } else if @is_all_open(at) {
    @secrets_touching(at, Mask.full())
  } else {
    []
  }

  @chunks.remove(at)
  touching.filter_map(secret => @hide_if_covered(secret))
}

inline fn Mine.is_all_open(self, at: ChunkPosition) -> Bool {
  @chunks.uniform(at) is some(block) and @catalog.kind(block) == :transparent
}
