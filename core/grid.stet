// Where things are: blocks in the world, chunks in the world, and cells in a chunk.

// A block type. What each number means is up to the game.
pub type Block = u16

// A chunk is a cube with 16 cells along each edge.
pub const chunk_cells = 4096

// A place in a chunk, numbered 256 * y + 16 * z + x.
pub type Cell = Int where 0 <= it < chunk_cells
pub type Offset = Int where 0 <= it < 16

// These are the chunks whose blocks have coordinates that fit in an i32.
pub type ChunkCoordinate = i32 where -(1 << 27) <= it < 1 << 27

pub data Position { x: i32, y: i32, z: i32 }
pub data ChunkPosition { x: ChunkCoordinate, y: ChunkCoordinate, z: ChunkCoordinate }

// A block type at a position. It's both what a server asks for and what its clients are told.
pub data Change { at: Position, block: Block }

// What a server asks for when it may give a secret's host. A Change has none, so an update can't
// give one away. edit_shapes.stet goes between the two.
pub data Edit { at: Position, block: Block, host: Block? = none }

// The sides are in the order in which the blocks on them are sorted.
pub table Side | x: i32 | y: i32 | z: i32 {
  down         | 0      | -1     | 0
  north        | 0      | 0      | -1
  west         | -1     | 0      | 0
  east         | 1      | 0      | 0
  south        | 0      | 0      | 1
  up           | 0      | 1      | 0
}

pub table Side.opposite(self) -> Side {
  :down  => :up
  :north => :south
  :west  => :east
  :east  => :west
  :south => :north
  :up    => :down
}

// Returns where a block is in its chunk's list of blocks.
pub fn cell_at(x: Offset, y: Offset, z: Offset) -> Cell { 256 * y + 16 * z + x }

pub fn Position.chunk(self) -> ChunkPosition {
  claim result.position_of(@cell()) == self

  ChunkPosition { x: @x >> 4, y: @y >> 4, z: @z >> 4 }
}

pub fn Position.cell(self) -> Cell { cell_at(@x & 15, @y & 15, @z & 15) }

// Returns none past the edge of the world, which doesn't wrap around.
pub inline fn Position.beside(self, side: Side) -> Position? {
  Position {
    x: try @x.checked_add(side.x),
    y: try @y.checked_add(side.y),
    z: try @z.checked_add(side.z),
  }
}

// Updates are sorted by this, so that their order says nothing about how they came about.
pub fn sort_key(at: Position) -> (i32, i32, i32) { (at.y, at.z, at.x) }

pub fn ChunkPosition.position_of(self, cell: Cell) -> Position {
  Position {
    x: 16 * @x + i32(cell % 16),
    y: 16 * @y + i32(cell / 256),
    z: 16 * @z + i32(cell / 16 % 16),
  }
}

pub fn ChunkPosition.beside(self, side: Side) -> ChunkPosition? {
  ChunkPosition {
    x: try ChunkCoordinate.of(@x + side.x),
    y: try ChunkCoordinate.of(@y + side.y),
    z: try ChunkCoordinate.of(@z + side.z),
  }
}

// Whether a step to this side leaves the chunk.
pub inline fn is_on_face(cell: Cell, side: Side) -> Bool {
  match side {
    :down => cell < 256
    :north => cell / 16 % 16 == 0
    :west => cell % 16 == 0
    :east => cell % 16 == 15
    :south => cell / 16 % 16 == 15
    :up => cell >= 3840
  }
}

// Returns where a cell's number has its four bits for a side's axis.
pub table axis_shift(side: Side) -> Int {
  :west or :east   => 0
  :north or :south => 4
  :down or :up     => 8
}

// Returns the cell of the next chunk that touches one on that side's face.
pub fn cell_across(cell: Cell, side: Side) -> Cell { cell ^ (15 << axis_shift(side)) }

// The cell that a step leads to, which is in the next chunk if the step starts on that face.
pub inline fn cell_beside(cell: Cell, side: Side) -> Cell {
  steps = if is_on_face(cell, side) { -15 } else { 1 }
  match side {
    :down => cell - 256 * steps
    :north => cell - 16 * steps
    :west => cell - steps
    :east => cell + steps
    :south => cell + 16 * steps
    :up => cell + 256 * steps
  }
}

pub proof fn position_splits(chunk: ChunkPosition, cell: Cell) {
  claim chunk.position_of(cell).chunk() == chunk and chunk.position_of(cell).cell() == cell
}

// A step between cells, as the masks make it, is the same as a step between positions.
pub proof fn steps_agree(chunk: ChunkPosition, cell: Cell, side: Side) {
  spec next = chunk.position_of(cell).beside(side)

  claim if not is_on_face(cell, side) {
    next == chunk.position_of(cell_beside(cell, side))
  } else if chunk.beside(side) is some(neighbor) {
    next == neighbor.position_of(cell_beside(cell, side))
  } else {
    next is none
  }
}

// This is `steps_agree`, starting from a position in place of a chunk and a cell.
pub proof fn step_from(at: Position, side: Side) {
  claim if at.beside(side) is some(next) {
    next.cell() == cell_beside(at.cell(), side)
      and if is_on_face(at.cell(), side) {
        at.chunk().beside(side) == next.chunk() and next.cell() == cell_across(at.cell(), side)
      } else {
        at.chunk() == next.chunk()
      }
  } else {
    is_on_face(at.cell(), side) and at.chunk().beside(side) is none
  }

  steps_agree(at.chunk(), at.cell(), side)
}

// Whether two blocks share a face.
pub spec fn touches(a: Position, b: Position) -> Bool {
  opaque

  any side: Side { a.beside(side) == b }
}

pub proof fn touching_is_mutual() {
  claim every a: Position {
    not touches(a, a) and every b: Position { touches(a, b) == touches(b, a) }
  }
}

pub proof fn sides_are_in_order(at: Position, side: Side) {
  claim every later: Side {
    if Int(later) > Int(side) and at.beside(side) is some(a) and at.beside(later) is some(b) {
      sort_key(a) < sort_key(b)
    }
  }
}
