// The world that the benchmarks dig in.
import random
import veil { Block, ChunkPosition, World, chunk_cells }

pub const air: Block = 0
pub const rock: Block = 1
pub const dirt: Block = 3
pub const water: Block = 34
pub const torch: Block = 290
pub const ores: [Block; 8] = [41, 42, 43, 97, 188, 189, 412, 733]
pub const transparent = [air, water, torch]

// None of them is plain rock, which is the cheapest host.
pub const layers: [Block; 4] = [2, dirt, 4, 6]

// The world is 1,024 by 256 by 1,024 blocks, and its top quarter is air.
pub const chunks_across = 64
pub const chunks_high = 16
pub const ground_chunks = 12

// The chunks are drawn from samples, so that making them isn't what's timed.
pub type Terrain {
  sky: List<Block>,
  bedrock: List<Block>,
  samples: List<List<Block>>,

  // Each sample's ground, in a terrain that gives hosts.
  grounds: List<List<Block>> = [],
}

pub fn Terrain.new(edit rng: random.Rng) -> Terrain {
  Terrain {
    sky: List.filled(chunk_cells, air),
    bedrock: List.filled(chunk_cells, rock),
    samples: List.filled_by(1021, _ => underground(rng.between(5, 40), edit rng)),
  }
}

// Every sample of this one has all eight ores in each of four layers.
pub fn Terrain.layered(gives_hosts: Bool, edit rng: random.Rng) -> Terrain {
  grounds = List.filled_by(1021, _ => layered_ground(rng.between(14, 40), edit rng))
  Terrain {
    sky: List.filled(chunk_cells, air),
    bedrock: List.filled(chunk_cells, rock),
    samples: grounds.map(ground => with_ores(ground, edit rng)),
    grounds: if gives_hosts { grounds } else { [] },
  }
}

pub fn Terrain.blocks(self, at: ChunkPosition) -> [Block] {
  if at.y >= ground_chunks { return @sky }
  @samples[@sample_at(at) else return @bedrock]
}

pub fn Terrain.ground(self, at: ChunkPosition) -> [Block]? {
  if at.y >= ground_chunks { return none }
  (try @grounds.get(try @sample_at(at)))[..]
}

fn Terrain.sample_at(self, at: ChunkPosition) -> Int? {
  draw = ((Int(at.z) * chunks_across + at.x) * chunks_high + at.y) * 2_654_435_761 / 4096

  // Two in 15 of the chunks under the ground are a tenth of them all.
  if draw % 15 < 2 { none } else { draw % @samples.size }
}

pub fn new_world() -> World { World.new(rock, transparent, ores) }

pub fn all_chunks() -> List<ChunkPosition> {
  List.filled_by(chunks_across * chunks_across * chunks_high, n => ChunkPosition {
    x: i32(n / chunks_high % chunks_across),
    y: i32(n % chunks_high),
    z: i32(n / chunks_high / chunks_across),
  })
}

// Returns rock with a bed of dirt, caves, water, veins of ore and specks of other types.
fn underground(type_count: Int, edit rng: random.Rng) -> List<Block> {
  var blocks = List.filled(chunk_cells, rock)
  bed = 256 * rng.below(14)
  blocks[bed..bed + 256 * rng.between(1, 2)].fill(dirt)
  for _ in 0..rng.between(1, 3) { scribble(air, 250, edit blocks, edit rng) }
  scribble(water, 80, edit blocks, edit rng)

  veins = rng.sample(ores, min(type_count - 4, 5))
  for n in 0..16 { scribble(veins[n % veins.size], 7, edit blocks, edit rng) }

  add_specks(type_count - 4 - veins.size, edit blocks, edit rng)
  blocks
}

// Returns four layers with ragged borders, and caves, water and specks. The count includes the ores
// that are still to come.
fn layered_ground(type_count: Int, edit rng: random.Rng) -> List<Block> {
  var blocks = List.filled_by(chunk_cells, cell => {
    layers[(cell / 256 + rng.between(-1, 1)).clamp(0, 15) / 4]
  })

  for _ in 0..rng.between(1, 3) { scribble(air, 250, edit blocks, edit rng) }
  scribble(water, 80, edit blocks, edit rng)
  add_specks(type_count - 14, edit blocks, edit rng)
  blocks
}

// Starts a short vein of each ore in each layer. There's about as much ore as `underground` has.
fn with_ores(ground: [Block], edit rng: random.Rng) -> List<Block> {
  var blocks = copy ground
  for layer in layers {
    for ore in ores {
      var cell = rng.below(chunk_cells)
      while blocks[cell] != layer { cell = rng.below(chunk_cells) }
      for _ in 0..4 {
        if layers.has(blocks[cell]) { blocks[cell] = ore }
        cell = step_from(cell, edit rng)
      }
    }
  }

  blocks
}

fn add_specks(type_count: Int, edit blocks: [Block], edit rng: random.Rng) {
  others = List.filled_by(120, n => Block(5 + 7 * n)).filter(block => not ores.has(block))
  for block in rng.sample(others, type_count) {
    scribble(block, rng.between(4, 60), edit blocks, edit rng)
  }
}

// Lays a block type along a random walk.
fn scribble(block: Block, steps: Int, edit blocks: [Block], edit rng: random.Rng) {
  var cell = rng.below(chunk_cells)
  for _ in 0..steps {
    blocks[cell] = block
    cell = step_from(cell, edit rng)
  }
}

fn step_from(cell: Int, edit rng: random.Rng) -> Int {
  (cell + [1, -1, 16, -16, 256, -256][rng.below(6)]).floor_mod(chunk_cells)
}
