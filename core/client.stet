// The other end of the wire: what one player has been told about the world.
import ./grid { Block, ChunkPosition, Position, chunk_cells }
import ./wire { Damaged }

pub type Client { chunks: Map<ChunkPosition, List<Block>> }
  claim every _, blocks in @chunks { blocks.size == chunk_cells }

pub fn Client.new() -> Client { Client { chunks: Map() } }

// Applies a packet. A change to a chunk that this client doesn't have is skipped, since that
// chunk's own packet will include it.
pub fn Client.receive(edit self, packet: [u8]) fails Damaged {
  match take wire.decode(packet) {
    :chunk(at, blocks) => @chunks[at] = blocks
    :update(changes) => for change in changes {
      if edit @chunks.get(change.at.chunk()) is some(blocks) {
        blocks[change.at.cell()] = change.block
      }
    }
  }
}

// Drops a chunk, as when it's out of range or the server has unloaded it.
pub fn Client.forget(edit self, at: ChunkPosition) { @chunks.swap_remove(at) }

// Returns none if this client doesn't have the position's chunk.
pub fn Client.block(self, at: Position) -> Block? { (try @chunks.get(at.chunk()))[at.cell()] }
