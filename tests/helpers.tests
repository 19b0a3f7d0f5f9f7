// What the tests share: ways to build worlds, chunks and edits, by hand or at random.
import random
import ../veil { Block, Change, ChunkPosition, Edit, Position, World, cell_at }
import ./plain {
  PlainEdit, Point, air, dirt, gem, gold, rock, ruby, secret, slate, transparent, water,
}

pub const origin = ChunkPosition { x: 0, y: 0, z: 0 }

// This one is on two of the world's edges.
pub const far_chunk = ChunkPosition { x: 134217727, y: -134217728, z: 0 }

// The fingerprint of a chunk of plain rock.
pub const all_rock: u64 = 1387419958238343973

pub fn new_world() -> World { World.new(rock, transparent, secret) }

// Returns a new world that has just the chunk at the origin.
pub fn world_of(blocks: [Block], ground: [Block]? = none) -> World {
  var world = new_world()
  _ = world.load(origin, blocks, ground)
  world
}

pub fn position(at: Point) -> Position {
  (x, y, z) = at
  Position { x: i32(x), y: i32(y), z: i32(z) }
}

pub fn chunk_position(at: Point) -> ChunkPosition {
  (x, y, z) = at
  ChunkPosition { x: i32(x), y: i32(y), z: i32(z) }
}

pub fn change(at: Point, block: Block) -> Change { Change { at: position(at), block } }

pub fn changes(blocks: [(Point, Block)]) -> List<Change> {
  blocks.map(((at, block)) => change(at, block))
}

pub fn with_hosts(edits: [PlainEdit]) -> List<Edit> {
  edits.map(((at, block, host)) => Edit { at: position(at), block, host })
}

// Returns the blocks of a chunk that's all of one type, but for some others.
pub fn filled(block: Block, others: [(Point, Block)] = []) -> List<Block> {
  var blocks = List.filled(4096, block)
  for ((x, y, z), other) in others { blocks[cell_at(x, y, z)] = other }
  blocks
}

// Edits three positions twice each, and leaves gold in slate, slate, and a gem in plain rock.
pub fn mixed_batch() -> List<Edit> {
  with_hosts([
    ((6, 5, 5), gem, dirt),
    ((5, 5, 5), air, none),
    ((8, 8, 8), gold, slate),
    ((6, 5, 5), gold, slate),
    ((5, 5, 5), slate, none),
    ((8, 8, 8), gem, none),
  ])
}

// From one chunk to the next, secrets and transparent blocks go from absent to everywhere.
pub fn random_chunk(edit rng: random.Rng) -> List<Block> {
  open_share = [0, 1, 10, 10, 30, 100][rng.below(6)]
  secret_share = [0, 2, 10, 10, 50][rng.below(5)]
  List.filled_by(4096, _ => {
    choices = if rng.below(100) < open_share {
      [air, water]
    } else if rng.below(100) < secret_share {
      [gold, ruby]
    } else {
      [rock, dirt]
    }

    choices[rng.below(2)]
  })
}

pub fn random_block(edit rng: random.Rng) -> Block {
  [air, air, water, rock, dirt, gold, ruby][rng.below(7)]
}

// Eight chunks meet here, and there are few enough points that edits often touch each other.
pub fn random_point_near_origin(edit rng: random.Rng) -> Point {
  (rng.below(4) - 2, rng.below(4) - 2, rng.below(4) - 2)
}
