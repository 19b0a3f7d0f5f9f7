// The world that the benchmarks dig in.
import random
import veil { Block, ChunkPosition, World, chunk_cells }

pub const air: Block = 0
pub const rock: Block = 1
pub const dirt: Block = 3
pub const water: Block = 34
pub const torch: Block = 290
pub const ores: [Block; 8] = [41, 42, 43, 97, 188, 189, 412, 733]
pub const transparent = [air, water, torch]

// The world is 1,024 by 256 by 1,024 blocks, and its top quarter is air.
pub const chunks_across = 64
pub const chunks_high = 16
pub const ground_chunks = 12

// The chunks are drawn from samples, so that making them isn't what's timed.
pub type Terrain { sky: List<Block>, bedrock: List<Block>, samples: List<List<Block>> }

pub fn Terrain.new(edit rng: random.Rng) -> Terrain {
  Terrain {
    sky: List.filled(chunk_cells, air),
    bedrock: List.filled(chunk_cells, rock),
    samples: List.filled_by(1021, _ => underground(rng.between(5, 40), edit rng)),
  }
}

pub fn Terrain.blocks(self, at: ChunkPosition) -> [Block] {
  if at.y >= ground_chunks { return @sky }
  draw = ((Int(at.z) * chunks_across + at.x) * chunks_high + at.y) * 2_654_435_761 / 4096

  // Two in 15 of the chunks under the ground are a tenth of them all.
  if draw % 15 < 2 { @bedrock } else { @samples[draw % @samples.size] }
}

pub fn new_world() -> World { World.new(rock, transparent, ores) }

pub fn all_chunks() -> List<ChunkPosition> {
  List.filled_by(chunks_across * chunks_across * chunks_high, n => ChunkPosition {
    x: i32(n / chunks_high % chunks_across),
    y: i32(n % chunks_high),
    z: i32(n / chunks_high / chunks_across),
  })
}

// Returns rock with a bed of dirt, caves, water, veins of ore and specks of other types.
fn underground(type_count: Int, edit rng: random.Rng) -> List<Block> {
  var blocks = List.filled(chunk_cells, rock)
  bed = 256 * rng.below(14)
  blocks[bed..bed + 256 * rng.between(1, 2)].fill(dirt)
  for _ in 0..rng.between(1, 3) { scribble(air, 250, edit blocks, edit rng) }
  scribble(water, 80, edit blocks, edit rng)

  veins = rng.sample(ores, min(type_count - 4, 5))
  for n in 0..16 { scribble(veins[n % veins.size], 7, edit blocks, edit rng) }

  others = List.filled_by(120, n => Block(5 + 7 * n)).filter(block => not ores.has(block))
  for block in rng.sample(others, type_count - 4 - veins.size) {
    scribble(block, rng.between(4, 60), edit blocks, edit rng)
  }

  blocks
}

// Lays a block type along a random walk.
fn scribble(block: Block, steps: Int, edit blocks: [Block], edit rng: random.Rng) {
  var cell = rng.below(chunk_cells)
  for _ in 0..steps {
    blocks[cell] = block
    cell = (cell + [1, -1, 16, -16, 256, -256][rng.below(6)]).floor_mod(chunk_cells)
  }
}
