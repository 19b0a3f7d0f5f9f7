// Keeps buried treasure secret from a mining game's clients.
//
// A secret block is exposed if one of its six faces touches a transparent block in a loaded chunk.
// In place of any other secret, clients are shown its host, which is the block type that it's
// buried in. They're shown the truth about everything else.
//
// A secret's host is plain rock unless the game gives it one that's neither transparent nor secret.
//
// Each call that changes the world returns an update: the blocks that clients should now see
// differently, and no others, sorted by y, then z, then x.

pub module

part rule, proofs/world

// A panic would take down the game, so every index and sum in the package has to be proved safe.
must not panic

import ./core/catalog { Catalog }
import ./core/chunk { uniform_blocks }
import ./core/edit_shapes { changes_of, last_edit }
import ./core/fingerprint
import ./core/format { fingerprint_of, is_chunk_packet, update_bytes }
import ./core/grid { sort_key }
import ./core/client
import ./core/mine { Mine, NotLoaded }
import ./core/wire

pub type Block = grid.Block
pub type Position = grid.Position
pub type ChunkPosition = grid.ChunkPosition
pub type ChunkCoordinate = grid.ChunkCoordinate
pub type Cell = grid.Cell
pub type Offset = grid.Offset
pub type Side = grid.Side
pub type Change = grid.Change
pub type Edit = grid.Edit
pub type BadLists = catalog.BadLists
pub type Client = client.Client
pub type Packet = wire.Packet
pub type Damaged = wire.Damaged

pub const chunk_cells = grid.chunk_cells

// Returns where a block is in its chunk's list of blocks.
pub fn cell_at(x: Offset, y: Offset, z: Offset) -> Cell { grid.cell_at(x, y, z) }

pub type Refused =
  | not_loaded(ChunkPosition)
  | already_loaded(ChunkPosition)
  | wrong_size(Size)
  | would_differ(Block)

Refused is Shown {
  fn text(self) -> Text {
    match self {
      :not_loaded(at) => "the chunk at {at.x}, {at.y}, {at.z} isn't loaded"
      :already_loaded(at) => "the chunk at {at.x}, {at.y}, {at.z} is already loaded"
      :wrong_size(size) => "a chunk has {chunk_cells} blocks, and not {size}"
      :would_differ(block) => "with these lists, block type {block} wouldn't keep its saved ground"
    }
  }
}

// The loaded chunks, as they really are.
pub type World { mine: Mine }
  claim @mine.is_consistent()

// A block type that's on neither list is solid, and is always sent as it is.
pub fn World.new(rock: Block, transparent: [Block], secret: [Block]) -> World fails BadLists {
  claim fails == (transparent.has(rock) or secret.any(block => transparent.has(block)))
  claim if fails :transparent_rock(block) { block == rock and transparent.has(block) }
  claim if fails :transparent_secret(block) { secret.has(block) and transparent.has(block) }
  claim if succeeds { result.is_new(rock, transparent, secret) }

  World { mine: Mine.new(Catalog.new(rock, transparent, secret)) }
}

pub fn World.is_loaded(self, at: ChunkPosition) -> Bool { @mine.chunks.has(at) }

// Returns what's really at a position, or none if it isn't loaded. Never send this to a client.
pub fn World.true_block(self, at: Position) -> Block? {
  claim (result is not none) == @is_loaded(at.chunk())

  @mine.true_block(at)
}

// Returns a secret's host, any other block itself, or none if it isn't loaded. Never send this to a
// client.
pub fn World.ground_block(self, at: Position) -> Block? {
  claim @is_secret(at) or result == @true_block(at)
  claim if @is_secret(at) { result is some(host) and @can_be_host(host) }

  proof follows_the_rule_at(self, at)
  @mine.ground_block(at)
}

// Returns a chunk's real blocks, for saving it. Never send these to a client.
pub fn World.true_blocks(self, at: ChunkPosition) -> [Block; chunk_cells] fails Refused {
  claim terminates
  claim succeeds == @is_loaded(at)
  claim if fails refusal { refusal == :not_loaded(at) }
  claim if succeeds {
    every cell: Cell { result[cell] == @true_block(at.position_of(cell)) }
  }

  if @mine.chunks.mixed(at) is some(chunk) { return chunk.true_blocks() }
  uniform_blocks(@mine.chunks.uniform(at) else fail :not_loaded(at))
}

// Returns a chunk's ground, to be saved and loaded with its real blocks. Never send this to a
// client.
pub fn World.ground_blocks(self, at: ChunkPosition) -> [Block; chunk_cells] fails Refused {
  claim terminates
  claim succeeds == @is_loaded(at)
  claim if fails refusal { refusal == :not_loaded(at) }
  claim if succeeds {
    every cell: Cell { result[cell] == @ground_block(at.position_of(cell)) }
  }

  if @mine.chunks.mixed(at) is some(chunk) { return chunk.ground_blocks(@mine.catalog) }
  uniform_blocks(@mine.chunks.uniform(at) else fail :not_loaded(at))
}

// Returns a block as clients may see it, or none if it isn't loaded.
pub fn World.shown_block(self, at: Position) -> Block? {
  claim result == @should_show(at)

  proof follows_the_rule_at(self, at)
  @mine.shown_block(at)
}

// Returns a chunk's blocks as clients may see them.
pub fn World.shown_blocks(self, at: ChunkPosition) -> [Block; chunk_cells] fails Refused {
  claim terminates
  claim succeeds == @is_loaded(at)
  claim if fails refusal { refusal == :not_loaded(at) }
  claim if succeeds {
    every cell: Cell { result[cell] == @should_show(at.position_of(cell)) }
  }

  proof chunk_follows_the_rule(self, at)
  if @mine.chunks.mixed(at) is some(chunk) { return chunk.shown_blocks() }
  uniform_blocks(@mine.chunks.uniform(at) else fail :not_loaded(at))
}

// Returns the bytes that give a client this chunk.
pub fn World.chunk_packet(self, at: ChunkPosition) -> List<u8> fails Refused {
  claim terminates
  claim succeeds == @is_loaded(at)
  claim if fails refusal { refusal == :not_loaded(at) }
  claim if succeeds { is_chunk_packet(result, at, @shown_blocks(at)) }

  if @mine.chunks.mixed(at) is some(chunk) { return chunk.packet(at) }
  wire.encode_uniform(at, @mine.chunks.uniform(at) else fail :not_loaded(at))
}

// Returns a number that tells a player whether a packet that they kept for this chunk is still
// good. It's made from the blocks as clients may see them, since the real ones would give secrets
// away.
pub fn World.fingerprint(self, at: ChunkPosition) -> u64 fails Refused {
  claim terminates
  claim succeeds == @is_loaded(at)
  claim if fails refusal { refusal == :not_loaded(at) }
  claim if succeeds { result == fingerprint_of(@shown_blocks(at)) }

  fingerprint.of(@shown_blocks(at))
}

// Returns the bytes that give a client an update, or the part of one that concerns it.
pub fn update_packet(update: [Change]) -> List<u8> {
  claim terminates
  claim result == update_bytes(update)

  wire.encode_update(update)
}

// Reads one whole packet, as a client would.
pub fn decode(packet: [u8]) -> Packet fails Damaged {
  claim terminates

  wire.decode(packet)
}

// Adds a chunk, whose blocks are in the order that `cell_at` gives. Returns the secrets that it
// exposes in the chunks around it. The ground has each secret's host, in the same order, and is
// normally the terrain from before the treasure went in.
pub fn World.load(
  edit self,
  at: ChunkPosition,
  blocks: [Block],
  ground: [Block]? = none,
) -> List<Change> fails Refused {
  claim terminates
  claim succeeds == (are_right_size(blocks, ground) and not (old self).is_loaded(at))
  claim if fails refusal { refusal == load_refusal(at, blocks, ground) }
  claim if fails { identical(self, old self) }
  claim if succeeds {
    every cell: Cell {
      @true_block(at.position_of(cell)) == blocks[cell]
        and @ground_block(at.position_of(cell)) == @ground_under(blocks[cell], ground?.get(cell))
    }
  }

  claim if succeeds {
    @is_one_chunk_more(at, old self) and is_difference(result, old self, self)
  }

  @check_load(at, blocks, ground)
  spec before = self
  update = @mine.load(at, blocks, ground)
  proof is_an_update(before, self, update)
  update
}

inline fn World.check_load(self, at: ChunkPosition, blocks: [Block], ground: [Block]?)
    fails Refused {
  if blocks.size != chunk_cells { fail :wrong_size(blocks.size) }
  if ground is some(hosts) and hosts.size != chunk_cells { fail :wrong_size(hosts.size) }

  // Replacing a chunk would leave the clients that have it with its old blocks.
  if @is_loaded(at) { fail :already_loaded(at) }
}

// Loads a chunk from the two lists that were saved for it, unless saving it again would give other
// ones. That means that this world's lists aren't those it was saved with, and hosts would be lost.
pub fn World.restore(edit self, at: ChunkPosition, blocks: [Block], ground: [Block]) -> List<Change>
    fails Refused {
  spec can_load = are_right_size(blocks, ground) and not (old self).is_loaded(at)

  claim terminates
  claim succeeds == (can_load and every cell: Cell { @keeps_ground(blocks[cell], ground[cell]) })
  claim if fails refusal {
    if can_load {
      any cell: Cell {
        refusal == :would_differ(blocks[cell])
          and not @keeps_ground(blocks[cell], ground[cell])
          and every earlier in 0..cell { @keeps_ground(blocks[earlier], ground[earlier]) }
      }
    } else {
      refusal == load_refusal(at, blocks, ground)
    }
  }

  // Saving straight afterwards gives the same lists.
  claim if succeeds {
    are_right_size(blocks, ground) and every cell: Cell {
      @true_block(at.position_of(cell)) == blocks[cell]
        and @ground_block(at.position_of(cell)) == ground[cell]
    }
  }

  claim if fails { identical(self, old self) }
  claim if succeeds {
    @is_one_chunk_more(at, old self) and is_difference(result, old self, self)
  }

  @check_load(at, blocks, ground)
  for cell, block in blocks {
    if @mine.catalog.ground_from(block, ground[cell]) != ground[cell] { fail :would_differ(block) }
  }

  @load(at, blocks, ground)
}

// Removes a chunk, which then counts as solid again. Returns the hosts that now stand in for the
// secrets that only it exposed.
pub fn World.unload(edit self, at: ChunkPosition) -> List<Change> fails Refused {
  claim terminates
  claim succeeds == (old self).is_loaded(at)
  claim if fails refusal { refusal == :not_loaded(at) }
  claim if fails { identical(self, old self) }
  claim if succeeds {
    (old self).is_one_chunk_more(at, self) and is_difference(result, old self, self)
  }

  if not @is_loaded(at) { fail :not_loaded(at) }
  spec before = self
  update = @mine.unload(at)
  proof is_an_update(before, self, update)
  update
}

// Changes one block, and returns an update of at most seven: itself and its neighbors. Send that in
// place of the edit, which may be a secret. A secret's host is the one that's given here, and never
// the one that was there before.
pub fn World.set_block(edit self, at: Position, block: Block, host: Block? = none) -> List<Change>
    fails Refused {
  claim terminates
  claim succeeds == (old self).is_loaded(at.chunk())
  claim if fails refusal { refusal == :not_loaded(at.chunk()) }
  claim if fails { identical(self, old self) }
  claim if succeeds { @is_result_of([Edit { at, block, host }], old self) }
  claim if succeeds { is_difference(result, old self, self) and result.size <= 7 }

  spec before = self
  update = @mine.set_block(at, block, host) else fail :not_loaded(at.chunk())
  proof is_an_edit(before, self, [Edit { at, block, host }], update)
  update
}

// Makes several edits at once, as for an explosion. The last edit to a position wins, and nothing
// that's only exposed partway through is revealed.
pub fn World.set_blocks(edit self, edits: [Change]) -> List<Change> fails Refused {
  claim terminates
  claim succeeds == every change in edits { (old self).is_loaded(change.at.chunk()) }
  claim if fails refusal {
    refusal is :not_loaded(at)
      and not @is_loaded(at)
      and any change in edits { change.at.chunk() == at }
  }

  claim if fails { identical(self, old self) }
  claim if succeeds {
    @is_result_of(without_hosts(edits), old self) and is_difference(result, old self, self)
  }

  claim if succeeds { result.size <= 7 * edits.size }

  spec before = self
  update = @mine.set_blocks(edits) catch NotLoaded(stray) { fail :not_loaded(stray.at) }
  proof is_an_edit(before, self, without_hosts(edits), update)
  update
}

// The same, for edits that may give hosts. The last edit to a position wins with its host.
pub fn World.set_blocks_with_hosts(edit self, edits: [Edit]) -> List<Change> fails Refused {
  claim terminates
  claim succeeds == every change in edits { (old self).is_loaded(change.at.chunk()) }
  claim if fails refusal {
    refusal is :not_loaded(at)
      and not @is_loaded(at)
      and any change in edits { change.at.chunk() == at }
  }

  claim if fails { identical(self, old self) }
  claim if succeeds {
    @is_result_of(edits, old self) and is_difference(result, old self, self)
  }

  claim if succeeds { result.size <= 7 * edits.size }

  spec before = self
  (changes, hosts) = edit_shapes.split(edits, @mine.catalog)
  update = @mine.set_blocks(changes, hosts) catch NotLoaded(stray) { fail :not_loaded(stray.at) }
  proof is_an_edit(before, self, edits, update)
  update
}
