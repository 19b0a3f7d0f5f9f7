// Keeps buried treasure secret from a mining game's clients.
//
// A secret block is exposed if one of its six faces touches a transparent block in a loaded chunk.
// Clients are shown plain rock in place of any other secret, and the truth about everything else.
//
// Each call that changes the world returns an update: the blocks that clients should now see
// differently, and no others, sorted by y, then z, then x.

pub module

part rule

// A panic would take down the game, so every index and sum in the package has to be proved safe.
must not panic

import ./core/catalog { Catalog }
import ./core/chunk { Chunk }
import ./core/grid { sort_key }
import ./core/client
import ./core/mask { Mask }
import ./core/wire

pub type Block = grid.Block
pub type Position = grid.Position
pub type ChunkPosition = grid.ChunkPosition
pub type ChunkCoordinate = grid.ChunkCoordinate
pub type Cell = grid.Cell
pub type Offset = grid.Offset
pub type Side = grid.Side
pub type Change = grid.Change
pub type BadLists = catalog.BadLists
pub type Client = client.Client
pub type Packet = wire.Packet
pub type Damaged = wire.Damaged

pub const chunk_cells = grid.chunk_cells

// Returns where a block is in its chunk's list of blocks.
pub fn cell_at(x: Offset, y: Offset, z: Offset) -> Cell { grid.cell_at(x, y, z) }

pub type Refused = not_loaded(ChunkPosition) | already_loaded(ChunkPosition) | wrong_size(Size)

Refused is Shown {
  fn text(self) -> Text {
    match self {
      :not_loaded(at) => "the chunk at {at.x}, {at.y}, {at.z} isn't loaded"
      :already_loaded(at) => "the chunk at {at.x}, {at.y}, {at.z} is already loaded"
      :wrong_size(size) => "a chunk has {chunk_cells} blocks, and not {size}"
    }
  }
}

// The loaded chunks, as they really are.
pub type World { catalog: Catalog, chunks: Map<ChunkPosition, Box<Chunk>> }
  claim every _, chunk in @chunks { chunk.agrees_with(@catalog) }

// A block type that's on neither list is solid, and is always sent as it is.
pub fn World.new(rock: Block, transparent: [Block], secret: [Block]) -> World fails BadLists {
  claim fails == (transparent.has(rock) or secret.any(block => transparent.has(block)))
  claim if succeeds { result.is_new(rock, transparent, secret) }

  World { catalog: Catalog.new(rock, transparent, secret), chunks: Map() }
}

pub fn World.is_loaded(self, at: ChunkPosition) -> Bool { @chunks.has(at) }

// Returns what's really at a position, or none if it isn't loaded. Don't send this to a client.
pub fn World.true_block(self, at: Position) -> Block? {
  (try @chunks.get(at.chunk())).blocks[at.cell()]
}

// Adds a chunk, whose blocks are in the order that `cell_at` gives. Returns the secrets that it
// exposes in the chunks around it.
pub fn World.load(edit self, at: ChunkPosition, blocks: [Block]) -> List<Change> fails Refused {
  claim succeeds == (blocks.size == chunk_cells and not (old self).is_loaded(at))
  claim if fails { identical(self, old self) }
  claim if succeeds {
    every cell: Cell { @true_block(at.position_of(cell)) == blocks[cell] }
  }

  claim if succeeds {
    @is_one_chunk_more(at, old self) and is_difference(result, old self, self)
  }

  if blocks.size != chunk_cells { fail :wrong_size(blocks.size) }

  // Replacing a chunk would leave the clients that have it with its old blocks.
  if @chunks.has(at) { fail :already_loaded(at) }
  spec before = self
  chunk = Chunk.new(blocks, @catalog)
  reveals = @exposed_only_by(at, chunk.open)
  @chunks[at] = chunk
  prove every there: Position {
    if before.is_loaded(there.chunk()) { before.differs_by_gap(self, at, @chunks[at].open, there) }
  } by {
    arrival_only_exposes(before, self, at, @chunks[at], there)
  }

  reveals
}

// Removes a chunk, which then counts as solid again. Returns the rock that now stands in for the
// secrets that only it exposed.
pub fn World.unload(edit self, at: ChunkPosition) -> List<Change> fails Refused {
  claim succeeds == (old self).is_loaded(at)
  claim if fails { identical(self, old self) }
  claim if succeeds {
    (old self).is_one_chunk_more(at, self) and is_difference(result, old self, self)
  }

  spec before = self
  chunk = @chunks.swap_remove(at) else fail :not_loaded(at)
  prove every there: Position {
    if @is_loaded(there.chunk()) { @differs_by_gap(before, at, chunk.open, there) }
  } by {
    arrival_only_exposes(self, before, at, chunk, there)
  }

  @exposed_only_by(at, chunk.open).map(secret => Change { at: secret.at, block: @catalog.rock })
}

// Changes one block, and returns an update of at most seven: itself and its neighbors. Send that in
// place of the edit, which may be a secret.
pub fn World.set_block(edit self, at: Position, block: Block) -> List<Change> fails Refused {
  claim succeeds == (old self).is_loaded(at.chunk())
  claim if fails { identical(self, old self) }
  claim if succeeds { @is_result_of([Change { at, block }], old self) }
  claim if succeeds { is_difference(result, old self, self) and result.size <= 7 }

  @set_blocks([Change { at, block }])
}

// Makes several edits at once, as for an explosion. The last edit to a position wins, and nothing
// that's only exposed partway through is revealed.
pub fn World.set_blocks(edit self, edits: [Change]) -> List<Change> fails Refused {
  claim succeeds == every change in edits { (old self).is_loaded(change.at.chunk()) }
  claim if fails { identical(self, old self) }
  claim if succeeds {
    @is_result_of(edits, old self) and is_difference(result, old self, self)
  }

  claim if succeeds { result.size <= 7 * edits.size }

  spec before = self
  watched = @at_stake(edits)
  @write(edits)
  prove every at: Position {
    if looks_different(at, before, self) { mentions(watched, at) }
  } by {
    only_nearby_blocks_change(edits, before, self, at)
  }

  // Only a difference is sent. To echo every edit would give away where a secret was buried.
  @changed_since(watched)
}

// Makes the edits, in order.
fn World.write(edit self, edits: [Change]) {
  proved require every change in edits { @is_loaded(change.at.chunk()) }
  claim @is_result_of(edits, old self)

  for done, change in edits {
    invariant @is_result_of(edits[..done], old self)

    @chunks[change.at.chunk()].set(change.at.cell(), change.block, @catalog)
  }
}

// Returns the new look of each of these blocks that has one.
fn World.changed_since(self, watched: [Change]) -> List<Change> {
  proved require every before in watched { @is_loaded(before.at.chunk()) }
  proved require is_in_order(watched)
  claim result.size <= watched.size and is_in_order(result)
  claim every change in result {
    @should_show(change.at) == change.block
      and any before in watched { before.at == change.at and before.block != change.block }
  }

  claim every before in watched {
    @should_show(before.at) == before.block or mentions(result, before.at)
  }

  var update = List<Change>()
  for done, before in watched {
    invariant every change in update {
      every later in watched[done..] { sort_key(change.at) < sort_key(later.at) }
    }

    block = @shown_in(@chunks[before.at.chunk()], before.at)
    if block != before.block { update.push(Change { at: before.at, block }) }
  }

  update
}

// Returns a block as clients may see it, or none if it isn't loaded.
pub fn World.shown_block(self, at: Position) -> Block? {
  claim result == @should_show(at)

  @shown_in(try @chunks.get(at.chunk()), at)
}

// Returns a chunk's blocks as clients may see them.
pub fn World.shown_blocks(self, at: ChunkPosition) -> [Block; chunk_cells] fails Refused {
  claim succeeds == @is_loaded(at)
  claim if succeeds {
    every cell: Cell { result[cell] == @should_show(at.position_of(cell)) }
  }

  chunk = @chunks.get(at) else fail :not_loaded(at)
  chunk.disguised(@hidden_cells(at, chunk), @catalog.rock)
}

// Returns the bytes that give a client this chunk.
pub fn World.chunk_packet(self, at: ChunkPosition) -> List<u8> fails Refused {
  claim succeeds == @is_loaded(at)

  wire.encode_chunk(at, @shown_blocks(at))
}

// Returns the bytes that give a client an update, or the part of one that concerns it.
pub fn update_packet(update: [Change]) -> List<u8> { wire.encode_update(update) }

// Reads one whole packet, as a client would.
pub fn decode(packet: [u8]) -> Packet fails Damaged { wire.decode(packet) }

// Returns the secrets of a chunk that touch nothing transparent.
fn World.hidden_cells(self, at: ChunkPosition, chunk: Chunk) -> Mask {
  proved require @holds(at, chunk)
  claim every cell: Cell { result.has(cell) == @is_hidden(at.position_of(cell)) }

  var hidden = chunk.secret
  hidden.remove_touching(chunk.open)
  for side in Side.all {
    if at.beside(side) is some(next) and @chunks.get(next) is some(neighbor) {
      hidden.remove_touching_across(side, neighbor.open)
    }
  }

  hidden
}

// Returns the secrets that are hidden now, but that a chunk with these open cells would expose if
// it were put in the gap.
fn World.exposed_only_by(self, gap: ChunkPosition, open: Mask) -> List<Change> {
  claim is_in_order(result)
  claim every secret in result {
    @true_block(secret.at) == secret.block and @would_expose(gap, open, secret.at)
  }

  claim every at: Position {
    if @would_expose(gap, open, at) { mentions(result, at) }
  }

  var secrets = List<Change>()
  if open.is_empty() { return secrets }

  for done, side in Side.all {
    invariant every secret in secrets {
      @true_block(secret.at) == secret.block and @would_expose(gap, open, secret.at)
    }

    invariant every at: Position {
      every other: Side {
        if Int(other) < done and @would_expose_on(gap, open, other, at) { mentions(secrets, at) }
      }
    }

    secrets.append(@exposed_across(gap, open, side))
  }

  put_in_order(edit secrets)
  secrets
}

// Returns those of them that are in the chunk on one side of the gap.
fn World.exposed_across(self, gap: ChunkPosition, open: Mask, side: Side) -> List<Change> {
  claim every secret in result {
    @true_block(secret.at) == secret.block and @would_expose_on(gap, open, side, secret.at)
  }

  claim every at: Position {
    if @would_expose_on(gap, open, side, at) { mentions(result, at) }
  }

  next = gap.beside(side) else return []
  neighbor = @chunks.get(next) else return []
  var exposed = @hidden_cells(next, neighbor), still_hidden = copy exposed
  still_hidden.remove_touching_across(side.opposite(), open)
  exposed.remove_all(still_hidden)
  prove every at: Position {
    if @would_expose_on(gap, open, side, at) {
      next.position_of(at.cell()) == at and exposed.has(at.cell())
    }
  }

  cells = exposed.cells()
  found = cells.map(cell => Change { at: next.position_of(cell), block: neighbor.blocks[cell] })
  prove every cell in cells { mentions(found, next.position_of(cell)) }
  found
}

// Returns what clients see now of each block that these edits could change for them, in order.
// Those are the edited blocks and the secrets beside them.
fn World.at_stake(self, edits: [Change]) -> List<Change> fails Refused {
  claim succeeds == every change in edits { @is_loaded(change.at.chunk()) }
  claim if succeeds {
    result.size <= 7 * edits.size and @shows_all(result) and is_in_order(result)
  }

  claim if succeeds {
    every change in edits { @covers(result, change.at) }
  }

  var watched = List<Change>()
  for done, change in edits {
    invariant watched.size <= 7 * done and @shows_all(watched)
    invariant every earlier in edits[..done] {
      @is_loaded(earlier.at.chunk()) and @covers(watched, earlier.at)
    }

    home = @chunks.get(change.at.chunk()) else fail :not_loaded(change.at.chunk())
    @watch_around(home, change.at, edit watched)
  }

  put_in_order(edit watched)
  watched
}

// Sorts changes by position, and drops the repeats.
fn put_in_order(edit changes: List<Change>) {
  proved require every a in changes {
    every b in changes {
      if a.at == b.at { a == b }
    }
  }

  claim changes.size <= old changes.size and is_in_order(changes)
  claim every change in changes { (old changes).has(change) }
  claim every change in old changes { changes.has(change) }

  changes.sort_by(change => sort_key(change.at))
  changes.dedup()
}

// Adds what clients see now of a block and the secrets beside it. `home` is the chunk that `at` is
// in, here and below.
fn World.watch_around(self, home: Chunk, at: Position, edit watched: List<Change>) {
  proved require @holds(at.chunk(), home), @shows_all(watched)
  claim watched.size <= old watched.size + 7 and @shows_all(watched) and @covers(watched, at)
  claim every earlier in old watched { mentions(watched, earlier.at) }

  watched.push(Change { at, block: @shown_in(home, at) })
  for done, side in Side.all {
    invariant watched.size <= old watched.size + 1 + done
      and @shows_all(watched)
      and mentions(watched, at)
    invariant every earlier in old watched { mentions(watched, earlier.at) }
    invariant every other: Side {
      if Int(other) < done and at.beside(other) is some(next) and @is_secret(next) {
        mentions(watched, next)
      }
    }

    next = at.beside(side) else continue
    if @chunk_near(home, at, next) is some(chunk) and chunk.secret.has(next.cell()) {
      watched.push(Change { at: next, block: @shown_in(chunk, next) })
    }
  }
}

fn World.shown_in(self, home: Chunk, at: Position) -> Block {
  proved require @holds(at.chunk(), home)
  claim result == @should_show(at)

  is_hidden = home.secret.has(at.cell()) and not @touches_open(home, at)
  if is_hidden { @catalog.rock } else { home.blocks[at.cell()] }
}

fn World.touches_open(self, home: Chunk, at: Position) -> Bool {
  proved require @holds(at.chunk(), home)
  claim result == @is_exposed(at)

  for side in Side.all {
    next = at.beside(side) else continue
    if @chunk_near(home, at, next) is some(chunk) and chunk.open.has(next.cell()) { return true }
  }

  false
}

// Returns the chunk that `next` is in. That's usually `home`, which saves a lookup.
inline fn World.chunk_near(self, home: Chunk, at: Position, next: Position) -> read Chunk? {
  if next.chunk() == at.chunk() { home } else { try @chunks.get(next.chunk()) }
}
