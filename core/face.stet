// A set of the 256 cells on one face of a chunk. The same bit is the cell on each side of a border.
import masks
import ./grid { Cell, Side, axis_shift, cell_across, is_on_face }
import ./mask { Mask }

pub data Face { words: [u64; 4] = [0; 4] }

type Bit = Int where 0 <= it < 256
type Word = Int where 0 <= it < 4

// Drops the four bits that all the cells of a face share.
inline fn bit_of(cell: Cell, side: Side) -> Bit {
  shift = axis_shift(side)
  ((cell >> (shift + 4)) << shift) | (cell & ((1 << shift) - 1))
}

inline fn cell_of(bit: Bit, side: Side) -> Cell {
  claim is_on_face(result, side) and bit_of(result, side) == bit
  claim every cell: Cell {
    if is_on_face(cell, side) and bit_of(cell, side) == bit { cell == result }
  }

  shift = axis_shift(side)
  layer = if side is :east | :south | :up { 15 } else { 0 }
  ((((bit >> shift) << 4) | layer) << shift) | (bit & ((1 << shift) - 1))
}

// Returns a mask's cells on each side.
pub simd fn faces_of(mask: Mask) -> [Face; 6] {
  claim are_faces_of(result, mask)

  [
    face_of(mask, :down),
    face_of(mask, :north),
    face_of(mask, :west),
    face_of(mask, :east),
    face_of(mask, :south),
    face_of(mask, :up),
  ]
}

inline fn face_of(mask: Mask, side: Side) -> Face {
  claim result.is_face_of(mask, side)

  var face = Face {}
  for word in 0..4 {
    invariant every bit in 0..64 * word { face.has_bit(bit) == mask.has(cell_of(bit, side)) }

    face.words[word] = word_of_face(mask, side, word)
  }

  face
}

inline fn word_of_face(mask: Mask, side: Side, word: Word) -> u64 {
  claim every k in 0..64 { has_bit(result, k) == mask.has(cell_of(64 * word + k, side)) }

  match side {
    :down => mask.line(word)
    :up => mask.line(60 + word)
    :west => masks.bitmask_x64(k => mask.rows[64 * word + k] & 1 != 0)
    :east => masks.bitmask_x64(k => mask.rows[64 * word + k] & 0x8000 != 0)
    :north | :south => {
      var bits = u64(0)
      first = 64 * word + if side == :south { 15 } else { 0 }
      for k in 0..4 { bits |= u64(mask.rows[first + 16 * k]) << (16 * k) }

      prove every k in 0..64 {
        cell_of(64 * word + k, side) == 16 * (first + 16 * (k / 16)) + k % 16
      }

      bits
    }
  }
}

// Adds a cell if it's on that side's face.
pub inline fn Face.add_if_on(edit self, side: Side, cell: Cell) {
  claim @is_one_more(side, cell, old self)

  if not is_on_face(cell, side) { return }
  bit = bit_of(cell, side)
  @words[bit / 64] |= u64(1) << (bit % 64)
}

pub fn Face.shared_with(self, other: Face) -> Face {
  claim every side: Side {
    every cell: Cell {
      result.has(side, cell)
        == (@has(side, cell) and other.has(side.opposite(), cell_across(cell, side)))
    }
  }

  var both = Face {}
  for word in 0..4 { both.words[word] = @words[word] & other.words[word] }
  both
}

// Returns the cells, for a `for`.
pub inline fn Face.cells(self, side: Side) -> FaceCells {
  claim every cell: Cell { result.has(cell) == @has(side, cell) }

  FaceCells { face: self, side, word: 0, left: @words[0] }
}

// The cells that are left are some bits of one word, and all those of the words after it. Each
// step moves `from`, which is only there to show that a loop over them ends.
pub type FaceCells { face: Face, side: Side, word: Word, left: u64, from: Int = 0 }
  where from <= 64 * word + masks.first_set_bit(left)

pub FaceCells is Iterator {
  inline fn next(edit self) -> Cell? {
    claim every cell: Cell { (old self).has(cell) == (@has(cell) or result == cell) }
    claim result is none or old @from < @from <= 256
    claim every cell: Cell { result is not none or not @has(cell) }

    while @left == 0 {
      if @word == 3 { return none }
      (@word, @left) = (@word + 1, @face.words[@word + 1])
    }

    bit = 64 * @word + masks.first_set_bit(@left)
    @left = masks.clear_first_set_bit(@left)
    @from = bit + 1
    cell_of(bit, @side)
  }
}

pub spec fn FaceCells.has(self, cell: Cell) -> Bool {
  bit = bit_of(cell, @side)
  is_on_face(cell, @side)
    and (bit / 64 == @word and has_bit(@left, bit % 64) or bit / 64 > @word and @face.has_bit(bit))
}

pub spec fn Face.has(self, side: Side, cell: Cell) -> Bool {
  is_on_face(cell, side) and @has_bit(bit_of(cell, side))
}

spec fn Face.has_bit(self, bit: Bit) -> Bool { has_bit(@words[bit / 64], bit % 64) }

pub spec fn Face.is_face_of(self, mask: Mask, side: Side) -> Bool {
  every cell: Cell {
    @has(side, cell) == (is_on_face(cell, side) and mask.has(cell))
  }
}

pub spec fn are_faces_of(faces: [Face; 6], mask: Mask) -> Bool {
  every side: Side { faces[Int(side)].is_face_of(mask, side) }
}

pub spec fn Face.is_one_more(self, side: Side, added: Cell, before: Face) -> Bool {
  every cell: Cell {
    @has(side, cell) == (before.has(side, cell) or cell == added and is_on_face(cell, side))
  }
}
