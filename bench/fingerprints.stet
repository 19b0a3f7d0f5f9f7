// Times the fingerprints of a chunk of eight types and of three of one type, for slow/one-type.sh.
// The time depends on how the compiler inlines the call, so the loop has to stay in `main`.
import veil { Block, ChunkPosition, World, chunk_cells }

const passes = 20_000

fn main() {
  var world = World.new(1, transparent: [0], secret: [2, 3])
  for x in 0..4 {
    blocks = List.filled_by(chunk_cells, cell => Block(if x == 0 { 10 + cell % 8 } else { 3 + x }))
    _ = world.load(ChunkPosition { x: i32(x), y: 0, z: 0 }, blocks)
  }

  for x in 0..4 {
    (at, start) = (ChunkPosition { x: i32(x), y: 0, z: 0 }, Clock.monotonic())
    var sum: u64 = 0
    for _ in 0..passes { sum = sum +% world.fingerprint(at) }
    Console.print("fingerprint {x} {sum} {1000 * (Clock.monotonic() - start).micros() / passes}")
  }
}
