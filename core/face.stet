// A set of the 256 cells on one face of a chunk. The same bit is the cell on each side of a border.
import masks
import ./grid { Cell, Side, axis_shift, is_on_face }
import ./mask { Mask }

pub data Face { words: [u64; 4] = [0; 4] }

type Bit = Int where 0 <= it < 256

// Drops the four bits that all the cells of a face share.
inline fn bit_of(cell: Cell, side: Side) -> Bit {
  shift = axis_shift(side)
  ((cell >> (shift + 4)) << shift) | (cell & ((1 << shift) - 1))
}

inline fn cell_of(bit: Bit, side: Side) -> Cell {
  shift = axis_shift(side)
  layer = if side is :east | :south | :up { 15 } else { 0 }
  ((((bit >> shift) << 4) | layer) << shift) | (bit & ((1 << shift) - 1))
}

// Returns a mask's cells on each side.
pub simd fn faces_of(mask: Mask) -> [Face; 6] {
  [
    face_of(mask, :down),
    face_of(mask, :north),
    face_of(mask, :west),
    face_of(mask, :east),
    face_of(mask, :south),
    face_of(mask, :up),
  ]
}

inline fn face_of(mask: Mask, side: Side) -> Face {
  var face = Face {}
  for word in 0..4 {
    face.words[word] = match side {
      :down => mask.line(word)
      :up => mask.line(60 + word)
      :west => masks.bitmask_x64(k => mask.rows[64 * word + k] & 1 != 0)
      :east => masks.bitmask_x64(k => mask.rows[64 * word + k] & 0x8000 != 0)
      :north | :south => {
        var bits = u64(0)
        first = 64 * word + if side == :south { 15 } else { 0 }
        for k in 0..4 { bits |= u64(mask.rows[first + 16 * k]) << (16 * k) }
        bits
      }
    }
  }

  face
}

// Adds a cell if it's on that side's face.
pub inline fn Face.add_if_on(edit self, side: Side, cell: Cell) {
  if not is_on_face(cell, side) { return }
  bit = bit_of(cell, side)
  @words[bit / 64] |= u64(1) << (bit % 64)
}

pub fn Face.shared_with(self, other: Face) -> Face {
  var both = Face {}
  for word in 0..4 { both.words[word] = @words[word] & other.words[word] }
  both
}

// Calls `visit` with each cell, in ascending order.
pub inline fn Face.each(self, side: Side, visit: fn(Cell)) {
  for word, bits in @words {
    var left = bits
    while left != 0 {
      visit(cell_of(64 * word + masks.first_set_bit(left), side))
      left = masks.clear_first_set_bit(left)
    }
  }
}

pub spec fn Face.has(self, side: Side, cell: Cell) -> Bool {
  has_bit(@words[bit_of(cell, side) / 64], bit_of(cell, side) % 64)
}
