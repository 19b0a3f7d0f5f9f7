// Chunks that arrive and leave.
part of mine

// Adds a chunk that isn't loaded, and returns the secrets that it exposes in the chunks around it.
pub fn Mine.load(edit self, at: ChunkPosition, blocks: [Block]) -> List<Change> {
  require blocks.size == chunk_cells

  @prefetch_neighbors(at)
  for layer in 0..layers_ahead { prefetch_layer(blocks, layer) }
  kind = @catalog.kind(blocks[0])
  if kind != :secret and blocks[1..] == blocks[..chunk_cells - 1] {
    @chunks.put_uniform(at, blocks[0])
    return if kind == :transparent { @reveal_around(at, Mask.full()) } else { [] }
  }

  var chunk = Chunk.new(blocks, @catalog.rock)
  open = chunk.cells_of(:transparent, @catalog)
  secret = chunk.cells_of(:secret, @catalog)
  for side in Side.all {
    neighbor = @chunks.mixed(at.beside(side) else continue) else continue
    secret.face(side).each(side, cell => neighbor.cells.prefetch(cell_across(cell, side)))
  }

  var hidden = copy secret
  hidden.remove_touching(open)
  for side in Side.all {
    hidden.remove_touching_across(side, @watch_across(at, side, secret.face(side)))
  }

  chunk.disguise(secret, hidden, @catalog)
  @watch_borders(at, edit chunk.value)
  @chunks.put_mixed(at, chunk)
  @reveal_around(at, open)
}

// The neighbors are seldom in the cache, so this starts to fetch all six at once.
fn Mine.prefetch_neighbors(self, at: ChunkPosition) {
  for side in Side.all {
    neighbor = @chunks.mixed(at.beside(side) else continue) else continue
    neighbor.prefetch_face(side.opposite())
  }
}

// Has the chunk on one side of `at` watch the cells that touch these secrets. Returns a mask of its
// open cells, which may leave out any but those.
fn Mine.watch_across(edit self, at: ChunkPosition, side: Side, secrets: Face) -> Mask {
  var open = Mask {}
  next = at.beside(side) else return open
  if edit @chunks.mixed(next) is some(neighbor) {
    secrets.each(side, secret => {
      cell = cell_across(secret, side)
      neighbor.watch(cell)
      open.set(cell, @catalog.kind(neighbor.true_block(cell)) == :transparent)
    })
  } else if @chunks.uniform(next) is some(block) and @catalog.kind(block) == :transparent {
    open = Mask.full()
  }

  open
}

// Has a chunk that's about to go at `at` watch the cells that touch its neighbors' secrets.
fn Mine.watch_borders(self, at: ChunkPosition, edit chunk: Chunk) {
  for side in Side.all {
    neighbor = @chunks.mixed(at.beside(side) else continue) else continue
    facing = side.opposite()
    neighbor.secrets_on(facing).each(facing, secret => chunk.watch(cell_across(secret, facing)))
  }
}

// Reveals the secrets around a new chunk that touch its open cells, and returns them.
fn Mine.reveal_around(edit self, at: ChunkPosition, open: Mask) -> List<Change> {
  var update = List<Change>()
  for side in Side.all {
    next = at.beside(side) else continue
    edit neighbor = @chunks.mixed(next) else continue
    facing = side.opposite()
    exposed = neighbor.secrets_on(facing).shared_with(open.face(side))
    exposed.each(facing, cell => {
      if neighbor.is_hidden(cell) {
        neighbor.set_hidden(cell, false)
        update.push(Change { at: next.position_of(cell), block: neighbor.true_block(cell) })
      }
    })
  }

  update.sort_by(change => sort_key(change.at))
  update
}

// Removes a chunk, and returns the rock that now stands in for the secrets that only it exposed.
pub fn Mine.unload(edit self, at: ChunkPosition) -> List<Change> {
  @prefetch_neighbors(at)
  @chunks.remove(at)

  var exposed = List<Position>()
  for side in Side.all {
    next = at.beside(side) else continue
    neighbor = @chunks.mixed(next) else continue
    neighbor.secrets_on(side.opposite()).each(side.opposite(), cell => {
      if not neighbor.is_hidden(cell) { exposed.push(next.position_of(cell)) }
    })
  }

  var update = exposed.filter_map(secret => @hide_if_covered(secret))
  update.sort_by(change => sort_key(change.at))
  update
}
