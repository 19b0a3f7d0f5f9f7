// Puts changes in the order of an update, which is by y, then z, then x.
import masks
import ./grid { Change, Position, sort_key }

// Up to this many edits are sorted by comparing them.
const few = 12

// A box of positions, with both its corners.
pub data Bounds { low: Position, high: Position }
  where low.x <= high.x and low.y <= high.y and low.z <= high.z

// Returns the smallest box that holds some edits.
pub simd fn Bounds.of(edits: [Change]) -> Bounds? {
  claim (result is none) == edits.is_empty()
  claim if result is some(bounds) {
    every change in edits { bounds.has(change.at) }
  }

  first = try edits.first()
  var low = first.at, high = first.at
  for change in edits {
    at = change.at
    low = Position { x: min(low.x, at.x), y: min(low.y, at.y), z: min(low.z, at.z) }
    high = Position { x: max(high.x, at.x), y: max(high.y, at.y), z: max(high.z, at.z) }
  }

  Bounds { low, high }
}

pub spec fn Bounds.has(self, at: Position) -> Bool {
  @low.x <= at.x <= @high.x and @low.y <= at.y <= @high.y and @low.z <= at.z <= @high.z
}

type Extent = Int where 1 <= it <= 1 << 32

inline fn Bounds.width(self) -> Extent { Int(@high.x) - @low.x + 1 }
inline fn Bounds.depth(self) -> Extent { Int(@high.z) - @low.z + 1 }
inline fn Bounds.height(self) -> Extent { Int(@high.y) - @low.y + 1 }

inline fn Bounds.volume(self) -> i128 {
  claim result >= 1

  i128(@height()) * @depth() * @width()
}

// Numbers the positions of a box in order.
inline fn Bounds.number_of(self, at: Position) -> Int {
  proved require @has(at), @volume() < 1 << 62
  claim 0 <= result < @volume()

  (x, y, z) = (Int(at.x) - @low.x, Int(at.y) - @low.y, Int(at.z) - @low.z)
  proof row_major(y, @height(), z, @depth())
  proof row_major(y * @depth() + z, @height() * @depth(), x, @width())
  (y * @depth() + z) * @width() + x
}

proof fn row_major(row: Int, rows: Int, column: Int, columns: Int) {
  require 0 <= row < rows, 0 <= column < columns
  claim 0 <= row * columns and row * columns + column < rows * columns and rows <= rows * columns
}

// Returns the last edit to each position, in order.
pub simd fn last_edits(edits: [Change], bounds: Bounds) -> List<Change> {
  proved require every change in edits { bounds.has(change.at) }

  volume = bounds.volume()
  if edits.size > few and volume <= 256 * edits.size and volume < 1 << 32 {
    return by_bitmap(edits, edits.map(change => u32(bounds.number_of(change.at))), u32(volume))
  }

  var ordered = edits.reversed()
  if edits.size > few and volume < 1 << 62 {
    ordered.sort_by_int(change => bounds.number_of(change.at))
  } else {
    ordered.sort_by(change => sort_key(change.at))
  }

  ordered.dedup_by(change => change.at)
  ordered
}

// Sets a bit for each edit's number. Its place is then how many bits come before its own.
inline fn by_bitmap(edits: [Change], numbers: [u32], limit: u32) -> List<Change> {
  proved require numbers.size == edits.size, every number in numbers { number < limit }

  word_count = Int(limit) / 64 + 1
  var words = List.filled(word_count, u64(0))
  for done, number in numbers {
    invariant every earlier in numbers[..done] { has_bit(words[earlier / 64], earlier % 64) }

    words[number / 64] |= u64(1) << (number % 64)
  }

  var bits_before = List.filled(word_count, 0), count = 0
  for done, word in words {
    invariant 0 <= count <= 64 * done
    invariant every i in 0..done { 0 <= bits_before[i] <= count - words[i].count_ones() }

    bits_before[done] = count
    count += word.count_ones()
  }

  // This leaves room for the secrets that a blast usually reveals.
  var ordered = List<Change>()
  ordered.reserve(count + count / 8)
  ordered.grow_by(count, Change { at: Position { x: 0, y: 0, z: 0 }, block: 0 })
  for i, number in numbers {
    ordered[bits_before[number / 64] + bits_below(words[number / 64], number % 64)] = edits[i]
  }

  ordered
}

inline fn bits_below(word: u64, bit: masks.Lane64) -> Int {
  claim result >= 0 and if has_bit(word, bit) { result < word.count_ones() } by bits

  (word & ((u64(1) << bit) - 1)).count_ones()
}

// Adds changes at other positions to an update, and keeps it in order.
pub fn merge(edit update: List<Change>, others: [Change]) {
  bounds = Bounds.of(others) else return
  ordered = last_edits(others, bounds)
  var end = update.size
  update.extend(ordered)
  for before, change in reverse ordered {
    start = update[..end].partition_point(other => sort_key(other.at) < sort_key(change.at))
    update.copy_items(start, start + before + 1, end - start)
    update[start + before] = change
    end = start
  }
}

// Whether the positions ascend, so that none is there twice.
pub spec fn is_in_order(changes: [Change]) -> Bool {
  every j in 0..changes.size {
    every i in 0..j { sort_key(changes[i].at) < sort_key(changes[j].at) }
  }
}
