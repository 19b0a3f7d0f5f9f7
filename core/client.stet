// The other end of the wire: what one player has been told about the world.
import ./fingerprint
import ./format { fingerprint_of }
import ./grid { Block, Change, ChunkPosition, Position, chunk_cells }
import ./order { last_block }
import ./wire { Damaged, Packet }

pub type Client { chunks: Map<ChunkPosition, List<Block>>, limit: Size? }
  claim every _, blocks in @chunks { blocks.size == chunk_cells }
  claim @limit is not some(most) or @chunks.size <= most
  claim every method { @limit == old @limit }

// The limit is the most chunks that it may hold. Each takes 8 KB, however short its packet was.
pub fn Client.new(limit: Size? = none) -> Client {
  claim result.limit == limit
  claim every at: Position { result.block(at) is none }

  Client { chunks: Map(), limit }
}

// Applies a packet from the server. A change to a chunk that this client doesn't have is skipped,
// since any packet that the server sends for that chunk later will include it.
pub fn Client.receive(edit self, packet: [u8]) fails Damaged {
  claim terminates
  claim succeeds == (wire.decode(packet) returns contents and (old self).can_take(contents))
  claim if succeeds and wire.decode(packet) returns contents { @has_taken(contents, old self) }
  claim if fails refusal and wire.decode(packet) returns :chunk(at, _) {
    refusal == :too_many_chunks(at)
  }

  claim if fails { identical(self, old self) }

  @apply(wire.decode(packet))
}

// The same, but returns the chunks whose changes were skipped, each once, in the order of their
// first changes. A packet that was stored for one of those is now out of date.
pub fn Client.receive_reporting_skips(edit self, packet: [u8]) -> List<ChunkPosition>
    fails Damaged {
  // These five are the claims of `receive`, word for word.
  claim terminates
  claim succeeds == (wire.decode(packet) returns contents and (old self).can_take(contents))
  claim if succeeds and wire.decode(packet) returns contents { @has_taken(contents, old self) }
  claim if fails refusal and wire.decode(packet) returns :chunk(at, _) {
    refusal == :too_many_chunks(at)
  }

  claim if fails { identical(self, old self) }

  claim if succeeds and wire.decode(packet) returns contents {
    if contents is :update(changes) { (old self).skips(changes, result) } else { result.is_empty() }
  }

  // No change is lost without the game being told.
  claim if wire.decode(packet) returns :update(changes) {
    succeeds and every change in changes {
      @block(change.at) == last_block(changes, change.at) or result.has(change.at.chunk())
    }
  }

  contents = wire.decode(packet)
  skipped = if contents is :update(changes) { @lacked_chunks(changes) } else { [] }
  @apply(contents)
  skipped
}

// Applies a packet that the player kept for a chunk, if its blocks have the fingerprint that the
// server has offered. If it's refused, the player has to download the chunk.
pub fn Client.receive_stored(edit self, packet: [u8], at: ChunkPosition, offered: u64)
    fails Damaged {
  claim terminates
  claim succeeds == (is_packet_for(packet, at, offered) and (old self).has_room_for(at))
  claim if fails refusal and wire.decode(packet) returns _ {
    (refusal == :too_many_chunks(at)) == is_packet_for(packet, at, offered)
  }

  claim if succeeds { @has_chunk_with(at, offered) }
  claim if succeeds and wire.decode(packet) returns contents { @has_taken(contents, old self) }
  claim every there: Position {
    there.chunk() == at or @block(there) == (old self).block(there)
  }

  claim if fails { identical(self, old self) }

  :chunk(found, blocks) = wire.decode(packet) else fail :not_a_chunk
  if found != at { fail :wrong_position }
  if fingerprint.of(blocks) != offered { fail :wrong_fingerprint }
  @put(at, blocks)
}

// Drops a chunk, as when it's out of range or the server has unloaded it.
pub fn Client.forget(edit self, at: ChunkPosition) {
  claim every there: Position {
    @block(there) == if there.chunk() == at { none } else { (old self).block(there) }
  }

  claim if (old self).chunks.has(at) {
    every other: ChunkPosition { @has_room_for(other) }
  }

  @chunks.swap_remove(at)
}

// Returns none if this client doesn't have the position's chunk.
pub fn Client.block(self, at: Position) -> Block? { (try @chunks.get(at.chunk()))[at.cell()] }

inline fn Client.apply(edit self, take contents: Packet) fails Damaged {
  proved require contents is not :chunk(_, blocks) or blocks.size == chunk_cells
  claim succeeds == (old self).can_take(old contents)
  claim if succeeds { @has_taken(old contents, old self) }

  match take contents {
    :chunk(at, blocks) => @put(at, blocks)
    :update(changes) => for done, change in changes {
      invariant every at: Position {
        @block(at) == after_changes((old self).block(at), at, changes[..done])
      }

      if edit @chunks.get(change.at.chunk()) is some(blocks) {
        blocks[change.at.cell()] = change.block
      }
    }
  }
}

inline fn Client.put(edit self, at: ChunkPosition, take blocks: List<Block>) fails Damaged {
  proved require blocks.size == chunk_cells

  if @limit is some(most) and @chunks.size >= most and not @chunks.has(at) {
    fail :too_many_chunks(at)
  }

  @chunks[at] = blocks
}

fn Client.lacked_chunks(self, changes: [Change]) -> List<ChunkPosition> {
  claim @skips(changes, result)

  var lacked = Set<ChunkPosition>()
  for done, change in changes {
    invariant @skips(changes[..done], lacked.keys())

    if not @chunks.has(change.at.chunk()) { lacked.add(change.at.chunk()) }
  }

  lacked.keys()
}

// ## The terms of the claims

// Whether a client has the blocks that it had before, with a packet applied to them.
pub spec fn Client.has_taken(self, packet: Packet, before: Client) -> Bool {
  every at: Position { @block(at) == after_packet(before.block(at), at, packet) }
}

// What a client that had this block at a position has there after a packet.
pub spec fn after_packet(block: Block?, at: Position, packet: Packet) -> Block? {
  match packet {
    :chunk(chunk, blocks) => if at.chunk() == chunk { blocks.get(at.cell()) } else { block }
    :update(changes) => after_changes(block, at, changes)
  }
}

pub spec fn after_changes(block: Block?, at: Position, changes: [Change]) -> Block? {
  if block is none { none } else { last_block(changes, at) else block }
}

pub spec fn Client.can_take(self, packet: Packet) -> Bool {
  packet is not :chunk(at, _) or @has_room_for(at)
}

pub spec fn Client.has_room_for(self, at: ChunkPosition) -> Bool {
  @limit is not some(most) or @chunks.has(at) or @chunks.size + 1 <= most
}

pub spec fn is_packet_for(packet: [u8], at: ChunkPosition, number: u64) -> Bool {
  wire.decode(packet) returns :chunk(found, blocks)
    and found == at
    and fingerprint_of(blocks) == number
}

// Whether this client has a chunk, and its own blocks there give this fingerprint.
pub spec fn Client.has_chunk_with(self, at: ChunkPosition, number: u64) -> Bool {
  @chunks.get(at) is some(blocks) and fingerprint_of(blocks) == number
}

// Whether a list has just the chunks that have changes and that this client lacks, each once, in
// the order of their first changes.
pub spec fn Client.skips(self, changes: [Change], chunks: [ChunkPosition]) -> Bool {
  (every change in changes { chunks.has(change.at.chunk()) == (@block(change.at) is none) })
    and (every chunk in chunks { first_change(changes, chunk) < changes.size })
    and every j in 0..chunks.size {
      every i in 0..j {
        first_change(changes, chunks[i]) < first_change(changes, chunks[j])
      }
    }
}

pub spec fn first_change(changes: [Change], chunk: ChunkPosition) -> Int {
  changes.find_where(change => change.at.chunk() == chunk) else changes.size
}
