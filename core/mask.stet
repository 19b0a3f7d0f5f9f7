// A set of a chunk's cells, with one bit for each, so that all of them can be shifted at once.
import masks
import ./grid { Cell, Side, cell_beside, chunk_cells, is_on_face }

pub const row_count = 256

// Row 16 * y + z has a bit for each x. A step along x is then a shift within each row, a step along
// z is one row, and a step along y is 16 rows, which is one 32-byte vector.
pub data Mask { rows: [u16; row_count] = [0; row_count] }

pub fn Mask.full() -> Mask {
  claim every cell: Cell { result.has(cell) }

  Mask { rows: [0xffff; row_count] }
}

pub inline fn Mask.of(is_member: fn(Cell) -> Bool) -> Mask {
  claim every cell: Cell { result.has(cell) == is_member(cell) }

  var mask = Mask {}
  for row in 0..row_count {
    mask.rows[row] = masks.bitmask_x16(x => is_member(16 * row + x))
  }

  mask
}

// A line is 64 cells in a row, which as bytes would fill a cache line.
pub type Line = Int where 0 <= it < 64

pub inline fn Mask.line(self, line: Line) -> u64 {
  claim every k in 0..64 { has_bit(result, k) == @has(64 * line + k) }

  var bits = u64(0)
  for k in 0..4 { bits |= u64(@rows[4 * line + k]) << (16 * k) }
  bits
}

pub inline fn Mask.set_line(edit self, line: Line, bits: u64) {
  claim every cell: Cell {
    @has(cell) == if cell / 64 == line { has_bit(bits, cell % 64) } else { (old self).has(cell) }
  }

  for k in 0..4 { @rows[4 * line + k] = u16.wrap(bits >> (16 * k)) }
}

pub fn Mask.has(self, cell: Cell) -> Bool { (@rows[cell / 16] >> (cell % 16)) & 1 == 1 }

pub fn Mask.set(edit self, cell: Cell, is_member: Bool) {
  claim every other: Cell {
    @has(other) == if other == cell { is_member } else { (old self).has(other) }
  }

  bit = u16(1) << (cell % 16)
  edit row = @rows[cell / 16]
  row = if is_member { row | bit } else { row & ~bit }
}

// Returns the cells, for a `for`.
pub inline fn Mask.cells(self) -> MaskCells {
  claim every cell: Cell { result.has(cell) == @has(cell) }

  var left = [u64(0); 64]
  for line in 0..64 { left[line] = @line(line) }
  MaskCells { left, lines: masks.bitmask_x64(line => left[line] != 0) }
}

// The cells that are left in each line, and the lines that have any. With those, a step needs no
// branch on where a line ends. `from` is only there to show that a loop over them ends.
pub type MaskCells { left: [u64; 64], lines: u64, from: Int = 0 }
  claim every line: Line { has_bit(@lines, line) == (@left[line] != 0) }
  claim every cell: Cell { cell >= @from or not @has(cell) }

pub MaskCells is Iterator {
  inline fn next(edit self) -> Cell? {
    claim every cell: Cell { (old self).has(cell) == (@has(cell) or result == cell) }
    claim if result is some(cell) { not @has(cell) and old @from < @from <= chunk_cells }
    claim every cell: Cell { result is not none or not @has(cell) }

    if @lines == 0 { return none }
    line = masks.first_set_bit(@lines)
    cell = 64 * line + masks.first_set_bit(@left[line])
    @left[line] = masks.clear_first_set_bit(@left[line])
    @lines &= ~(u64(Int(@left[line] == 0)) << line)
    @from = cell + 1
    cell
  }
}

pub spec fn MaskCells.has(self, cell: Cell) -> Bool { has_bit(@left[cell / 64], cell % 64) }

// Removes the cells that share a face with one of `open`, which are cells of the same chunk.
pub simd fn Mask.remove_touching(edit self, open: Mask) {
  claim every cell: Cell {
    @has(cell) == ((old self).has(cell) and not open.touches_inside(cell))
  }

  for row in 0..row_count {
    @rows[row] &= ~((open.rows[row] <<% 1) | (open.rows[row] >> 1))
  }

  // A step along z mustn't run over into the next layer.
  for row in 1..row_count {
    @rows[row] &= if row % 16 == 0 { 0xffff } else { ~open.rows[row - 1] }
  }

  for row in 0..row_count - 1 {
    @rows[row] &= if row % 16 == 15 { 0xffff } else { ~open.rows[row + 1] }
  }

  for row in 16..row_count { @rows[row] &= ~open.rows[row - 16] }
  for row in 0..row_count - 16 { @rows[row] &= ~open.rows[row + 16] }
}

// Removes the cells that share a face with one of `open`, which are cells of the chunk on that
// side.
pub simd fn Mask.remove_touching_across(edit self, side: Side, open: Mask) {
  claim every cell: Cell {
    @has(cell) == ((old self).has(cell) and not open.touches_across(cell, side))
  }

  match side {
    :west => for row in 0..row_count { @rows[row] &= ~(open.rows[row] >> 15) }
    :east => for row in 0..row_count { @rows[row] &= ~(open.rows[row] <<% 15) }
    :north => for y in 0..16 { @rows[16 * y] &= ~open.rows[16 * y + 15] }
    :south => for y in 0..16 { @rows[16 * y + 15] &= ~open.rows[16 * y] }
    :down => for z in 0..16 { @rows[z] &= ~open.rows[240 + z] }
    :up => for z in 0..16 { @rows[240 + z] &= ~open.rows[z] }
  }
}

// Returns these cells and all that share a face with one.
pub simd fn Mask.with_touching(self) -> Mask {
  claim every cell: Cell { result.has(cell) == (@has(cell) or @touches_inside(cell)) }

  var apart = Mask.full()
  apart.remove_touching(self)
  for row in 0..row_count { apart.rows[row] = ~apart.rows[row] | @rows[row] }
  apart
}

// Whether this mask has the cell on that side of one in the same chunk.
pub spec fn Mask.has_beside(self, cell: Cell, side: Side) -> Bool {
  not is_on_face(cell, side) and @has(cell_beside(cell, side))
}

pub spec fn Mask.touches_inside(self, cell: Cell) -> Bool {
  @has_beside(cell, :down)
    or @has_beside(cell, :north)
    or @has_beside(cell, :west)
    or @has_beside(cell, :east)
    or @has_beside(cell, :south)
    or @has_beside(cell, :up)
}

// Whether this mask, of the chunk on that side, has the cell across the border from one.
pub spec fn Mask.touches_across(self, cell: Cell, side: Side) -> Bool {
  is_on_face(cell, side) and @has(cell_beside(cell, side))
}
