import random
import ../veil { Block, Change, ChunkCoordinate, ChunkPosition, Edit, Position, World, cell_at }
import ./plain { PlainEdit, Point, air, dirt, gem, glass, gold, rock, secret, transparent }

pub const origin = ChunkPosition { x: 0, y: 0, z: 0 }

pub fn new_world() -> World { World.new(rock, transparent, secret) }

pub fn position(at: Point) -> Position {
  (x, y, z) = at
  Position { x: i32(x), y: i32(y), z: i32(z) }
}

pub fn chunk_position(at: Point) -> ChunkPosition {
  (x, y, z) = at
  ChunkPosition { x: i32(x), y: i32(y), z: i32(z) }
}

pub fn change(at: Point, block: Block) -> Change { Change { at: position(at), block } }

pub fn changes(blocks: [(Point, Block)]) -> List<Change> {
  blocks.map(((at, block)) => change(at, block))
}

pub fn with_hosts(edits: [PlainEdit]) -> List<Edit> {
  edits.map(((at, block, host)) => Edit { at: position(at), block, host })
}

pub fn filled(block: Block) -> List<Block> { List.filled(4096, block) }

// Returns a chunk of rock, with these blocks in it.
pub fn rock_with(blocks: [(Point, Block)]) -> List<Block> {
  var chunk = filled(rock)
  for ((x, y, z), block) in blocks { chunk[cell_at(x, y, z)] = block }
  chunk
}

// From one chunk to the next, secrets and transparent blocks go from absent to everywhere.
pub fn random_chunk(edit rng: random.Rng) -> List<Block> {
  open_share = [0, 1, 10, 10, 30, 100][rng.below(6)]
  secret_share = [0, 2, 10, 10, 50][rng.below(5)]
  List.filled_by(4096, _ => {
    choices = if rng.below(100) < open_share {
      [air, glass]
    } else if rng.below(100) < secret_share {
      [gold, gem]
    } else {
      [rock, dirt]
    }

    choices[rng.below(2)]
  })
}

pub fn random_block(edit rng: random.Rng) -> Block {
  [air, air, glass, rock, dirt, gold, gem][rng.below(7)]
}

// Eight chunks meet here, and there are few enough points that edits often touch each other.
pub fn random_point_near_origin(edit rng: random.Rng) -> Point {
  (rng.below(4) - 2, rng.below(4) - 2, rng.below(4) - 2)
}
