// The loaded chunks, by position.
import ./chunk { Chunk }
import ./grid { Block, ChunkPosition }

// A chunk that's all one type, and not a secret, needs no cells until it's edited.
pub type Slot = uniform(Block) | mixed(Box<Chunk>)

pub type Atlas { slots: Map<ChunkPosition, Slot> }

pub fn Atlas.new() -> Atlas { Atlas { slots: Map() } }

pub inline fn Atlas.get(self, at: ChunkPosition) -> edit Slot? { @slots.get(at) }

pub inline fn Atlas.mixed(self, at: ChunkPosition) -> edit Chunk? {
  if edit @slots.get(at) is some(:mixed(chunk)) { chunk.value } else { none }
}

pub fn Atlas.put(edit self, at: ChunkPosition, take slot: Slot) { @slots[at] = slot }

pub fn Atlas.remove(edit self, at: ChunkPosition) { @slots.swap_remove(at) }
