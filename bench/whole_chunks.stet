// Times a game's own loop over each list of a chunk's blocks, for a chunk of eight types and for
// one of a single type. slow/one-type.sh compares the two.
import veil { Block, ChunkPosition, World, chunk_cells }

const passes = 20_000

type Call = shown_blocks | true_blocks | ground_blocks

// Each step waits for the one before, so the loop takes as long whatever the blocks are.
inline fn checksum(blocks: [Block; chunk_cells]) -> u64 {
  var number: u64 = 1
  for block in blocks { number = (number ^ block) *% 1_000_003 }
  number
}

fn main() {
  var world = World.new(1, transparent: [0], secret: [2, 3])
  mixed = List.filled_by(chunk_cells, cell => Block(10 + cell % 8))
  _ = world.load(ChunkPosition { x: 0, y: 0, z: 0 }, mixed)
  _ = world.load(ChunkPosition { x: 1, y: 0, z: 0 }, List.filled(chunk_cells, Block(4)))

  for call in Call.all {
    for x in 0..2 {
      (at, start) = (ChunkPosition { x: i32(x), y: 0, z: 0 }, Clock.monotonic())
      var sum: u64 = 0
      match call {
        :shown_blocks => for _ in 0..passes { sum = sum +% checksum(world.shown_blocks(at)) }
        :true_blocks => for _ in 0..passes { sum = sum +% checksum(world.true_blocks(at)) }
        :ground_blocks => for _ in 0..passes { sum = sum +% checksum(world.ground_blocks(at)) }
      }

      Console.print("{call.name} {x} {sum} {1000 * (Clock.monotonic() - start).micros() / passes}")
    }
  }
}
