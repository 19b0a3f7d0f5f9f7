// A chunk's cells at a byte each, and the vector passes over them. Here every host is rock, and
// pairs.stet adds the others.
import masks
import ./format { is_index_in, plane_has, spells }
import ./grid { Block, Cell, chunk_cells }
import ./mask { Line, Mask }

// A cell's low six bits pick an entry of its chunk's table of block types. One shuffle can look up
// a whole vector of cells in a table of this size.
pub const entry_count = 64
pub type Entry = Int where 0 <= it < entry_count

// This entry is the plain rock in every chunk.
pub const rock_entry: Entry = 0

// The cell is a secret that touches nothing transparent.
pub const hidden_flag: u8 = 128

// The cell may be a secret or touch one. An edit to any other cell changes the look of no other.
pub const watched_flag: u8 = 64

pub type Cells = [u8; chunk_cells]

// A line is 64 cells, which is a cache line, and has one u64 in a plane.
const line_count = chunk_cells / 64

pub inline fn true_entry(cell: u8) -> u8 { cell & 63 }

pub inline fn shown_entry(cell: u8) -> u8 {
  if cell & hidden_flag != 0 { 0 } else { cell & 63 }
}

pub spec fn shows(cells: Cells, entry: Int) -> Bool {
  any cell in cells { shown_entry(cell) == entry }
}

// Returns the cells whose entries have one mark, and those whose entries have another.
pub simd fn marked(cells: Cells, marks: [u8; entry_count], first: u8, second: u8) -> (Mask, Mask) {
  claim every cell: Cell {
    result.0.has(cell) == (marks[true_entry(cells[cell])] == first)
  }

  claim every cell: Cell {
    result.1.has(cell) == (marks[true_entry(cells[cell])] == second)
  }

  var firsts = Mask {}, seconds = Mask {}
  for line in 0..line_count {
    invariant every cell in 0..64 * line {
      firsts.has(cell) == (marks[true_entry(cells[cell])] == first)
        and seconds.has(cell) == (marks[true_entry(cells[cell])] == second)
    }

    var found = [u8(0); 64]
    for k in 0..64 { found[k] = marks[true_entry(cells[64 * line + k])] }
    firsts.set_line(line, masks.bitmask_x64(k => found[k] == first))
    seconds.set_line(line, masks.bitmask_x64(k => found[k] == second))
  }

  (firsts, seconds)
}

// Gives the cells of each mask its flag, and takes it from the others.
pub simd fn set_flags(edit cells: Cells, hidden: Mask, watched: Mask) {
  claim every cell: Cell {
    cells[cell] == with_flags((old cells)[cell], hidden.has(cell), watched.has(cell))
  }

  for line in 0..line_count {
    (hidden_bits, watched_bits) = (hidden.line(line), watched.line(line))
    var row = [u8(0); 64]
    for k in 0..64 { row[k] = true_entry(cells[64 * line + k]) }
    for k in 0..64 {
      row[k] |= if (hidden_bits >> k) & 1 != 0 { hidden_flag } else { 0 }
    }

    for k in 0..64 {
      row[k] |= if (watched_bits >> k) & 1 != 0 { watched_flag } else { 0 }
    }

    for k in 0..64 { cells[64 * line + k] = row[k] }
  }
}

pub spec fn with_flags(cell: u8, is_hidden: Bool, is_watched: Bool) -> u8 {
  claim true_entry(result) == true_entry(cell)
  claim (result & hidden_flag != 0) == is_hidden and (result & watched_flag != 0) == is_watched

  true_entry(cell)
    | (if is_hidden { hidden_flag } else { 0 })
    | (if is_watched { watched_flag } else { 0 })
}

// Returns those of a set of entries that some cell shows.
pub simd fn shown_among(cells: Cells, entries: u64) -> u64 {
  claim every entry: Entry {
    has_bit(result, entry) == (has_bit(entries, entry) and shows(cells, entry))
  }

  var left = entries, found = u64(0)
  while left != 0 {
    invariant every entry: Entry {
      if has_bit(left, entry) {
        has_bit(entries, entry) and not has_bit(found, entry)
      } else {
        has_bit(found, entry) == (has_bit(entries, entry) and shows(cells, entry))
      }
    }

    entry = masks.first_set_bit(left)
    left = masks.clear_first_set_bit(left)
    if is_shown(cells, entry) { found |= u64(1) << entry }
  }

  found
}

inline fn is_shown(cells: Cells, entry: Entry) -> Bool {
  claim result == shows(cells, entry)

  for group in 0..line_count / 8 {
    var least = [u8(255); 64]
    for line in 0..8 {
      invariant every k in 0..64 { least[k] != 0 or shows(cells, entry) }
      invariant every cell in 512 * group..512 * group + 64 * line {
        shown_entry(cells[cell]) != entry or least[cell % 64] == 0
      }

      for k in 0..64 {
        least[k] = min(least[k], shown_entry(cells[512 * group + 64 * line + k]) ^ u8(entry))
      }
    }

    if masks.bitmask_x64(k => least[k] == 0) != 0 { return true }
  }

  false
}

// Returns the set of entries that some cell really has.
pub fn entries_in_use(cells: Cells) -> u64 {
  claim every cell in cells { has_bit(result, true_entry(cell)) }

  var found = u64(0)
  for cell in cells { found |= u64(1) << true_entry(cell) }

  found
}

// Fills a plane for each bit of the indexes that the cells' shown entries have.
pub simd fn write_planes(cells: Cells, indexes: [u8; entry_count], edit planes: [u8]) {
  proved require planes.size < 7 * 512
  claim every cell: Cell { spells(planes, cell, indexes[shown_entry(cells[cell])]) }

  match planes.size / 512 {
    1 => write_n_planes<1>(cells, indexes, edit planes)
    2 => write_n_planes<2>(cells, indexes, edit planes)
    3 => write_n_planes<3>(cells, indexes, edit planes)
    4 => write_n_planes<4>(cells, indexes, edit planes)
    5 => write_n_planes<5>(cells, indexes, edit planes)
    6 => write_n_planes<6>(cells, indexes, edit planes)
    else => {}
  }
}

inline fn write_n_planes<n>(cells: Cells, indexes: [u8; entry_count], edit planes: [u8]) {
  claim every cell: Cell {
    every bit in 0..n {
      plane_has(planes, bit, cell) == has_bit(indexes[shown_entry(cells[cell])], bit)
    }
  }

  table = copy indexes
  for line in 0..line_count {
    invariant every cell in 0..64 * line {
      every bit in 0..n {
        plane_has(planes, bit, cell) == has_bit(indexes[shown_entry(cells[cell])], bit)
      }
    }

    var index = [u8(0); 64]
    for k in 0..64 { index[k] = table[shown_entry(cells[64 * line + k])] }
    for bit in 0..n {
      invariant every cell in 0..64 * line + 64 {
        every plane in 0..n {
          if cell < 64 * line or plane < bit {
            plane_has(planes, plane, cell) == has_bit(indexes[shown_entry(cells[cell])], plane)
          }
        }
      }

      store_line(edit planes, bit, line, masks.bitmask_x64(k => index[k] & (u8(1) << bit) != 0))
    }
  }
}

inline fn store_line(edit planes: [u8], plane: Size, line: Line, bits: u64) {
  require plane < planes.size / 512
  claim every cell: Cell {
    every other in 0..planes.size / 512 {
      plane_has(planes, other, cell)
        == if other == plane and cell / 64 == line {
          has_bit(bits, cell % 64)
        } else {
          plane_has(old planes, other, cell)
        }
    }
  }

  planes.store_le64(512 * plane + 8 * line, bits)
}

// Sets each cell's entry from up to six planes, and returns the highest.
pub simd fn read_planes(planes: [u8], edit cells: Cells) -> u8 {
  require planes.size <= 6 * 512
  claim every cell: Cell { is_index_in(planes, cell, cells[cell]) }
  claim result == 0 or cells.has(result)

  var highest = [u8(0); 64]
  for line in 0..line_count {
    invariant every k in 0..64 {
      highest[k] == 0 or any cell in 0..64 * line { cells[cell] == highest[k] }
    }

    row = read_line(planes, line)
    for k in 0..64 { cells[64 * line + k] = row[k] }
    for k in 0..64 { highest[k] = max(highest[k], row[k]) }
  }

  var top = u8(0)
  for entry in highest { top = max(top, entry) }

  top
}

inline fn read_line(planes: [u8], line: Line) -> [u8; 64] {
  require planes.size <= 6 * 512
  claim every k in 0..64 { is_index_in(planes, 64 * line + k, result[k]) }

  var row = [u8(0); 64]
  for bit in 0..planes.size / 512 {
    invariant every k in 0..64 {
      every plane in 0..16 {
        has_bit(row[k], plane) == (plane < bit and plane_has(planes, plane, 64 * line + k))
      }
    }

    (bits, weight) = (load_line(planes, bit, line), u8(1) << bit)
    for k in 0..64 {
      row[k] |= if (bits >> k) & 1 != 0 { weight } else { 0 }
    }
  }

  row
}

inline fn load_line(planes: [u8], plane: Size, line: Line) -> u64 {
  require plane < planes.size / 512
  claim every k in 0..64 {
    has_bit(result, k) == plane_has(planes, plane, 64 * line + k)
  }

  planes.load_le64(512 * plane + 8 * line)
}

// Writes the block type that each cell shows.
pub simd fn write_blocks(cells: Cells, types: [Block; entry_count], edit blocks: [Block]) {
  require blocks.size == chunk_cells
  claim every cell: Cell { blocks[cell] == types[shown_entry(cells[cell])] }

  var low = [u8(0); 64], high = [u8(0); 64]
  for k in 0..64 { (low[k], high[k]) = (u8(types[k] & 255), u8(types[k] >> 8)) }

  for line in 0..line_count {
    var entry = [u8(0); 64], lows = [u8(0); 64], highs = [u8(0); 64]
    for k in 0..64 { entry[k] = shown_entry(cells[64 * line + k]) & 63 }
    for k in 0..64 { (lows[k], highs[k]) = (low[entry[k]], high[entry[k]]) }

    for k in 0..64 {
      blocks[64 * line + k] = Block(lows[k]) | (Block(highs[k]) << 8)
    }
  }
}
