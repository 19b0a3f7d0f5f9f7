// Puts changes in the order of an update, which is by y, then z, then x.
import ./grid { Change, Position, sort_key }

// Up to this many edits are sorted by comparing them.
const few = 12

// The smallest box that holds some positions.
pub data Bounds { low: Position, high: Position }

pub simd fn Bounds.of(edits: [Change]) -> Bounds? {
  first = try edits.first()
  var low = first.at, high = first.at
  for change in edits {
    at = change.at
    low = Position { x: min(low.x, at.x), y: min(low.y, at.y), z: min(low.z, at.z) }
    high = Position { x: max(high.x, at.x), y: max(high.y, at.y), z: max(high.z, at.z) }
  }

  Bounds { low, high }
}

// Returns the last edit to each position, in order. The edits have to be within the bounds.
pub simd fn last_edits(edits: [Change], bounds: Bounds) -> List<Change> {
  Bounds { low, high } = bounds
  (width, depth) = (Int(high.x) - low.x + 1, Int(high.z) - low.z + 1)
  volume = i128(width) * depth * (Int(high.y) - low.y + 1)
  if edits.size > few and volume <= 256 * edits.size and volume < 1 << 32 {
    return by_bitmap(edits, low, width, depth, Int(volume))
  }

  var ordered = edits.reversed()
  if edits.size > few and volume < 1 << 62 {
    ordered.sort_by_int(change => number_in(low, width, depth, change.at))
  } else {
    ordered.sort_by(change => sort_key(change.at))
  }

  ordered.dedup_by(change => change.at)
  ordered
}

// Numbers the positions of a box in order.
inline fn number_in(low: Position, width: Int, depth: Int, at: Position) -> Int {
  ((Int(at.y) - low.y) * depth + (Int(at.z) - low.z)) * width + (Int(at.x) - low.x)
}

data Word { bits: u64 = 0, bits_before: Int = 0 }

// Sets a bit for each position that's edited. An edit's place is then the number of bits before its
// own.
inline fn by_bitmap(
  edits: [Change],
  low: Position,
  width: Int,
  depth: Int,
  volume: Int,
) -> List<Change> {
  var words = List.filled(volume / 64 + 1, Word {})
  numbers = edits.map(change => u32(number_in(low, width, depth, change.at)))
  for number in numbers { words[number / 64].bits |= u64(1) << (number % 64) }

  var count = 0
  for edit word in words {
    word.bits_before = count
    count += word.bits.count_ones()
  }

  var ordered = List<Change>()
  ordered.reserve(count + count / 8)
  ordered.grow_by(count, Change { at: Position { x: 0, y: 0, z: 0 }, block: 0 })
  for i, number in numbers {
    word = words[number / 64]
    ordered[word.bits_before + (word.bits & ((u64(1) << (number % 64)) - 1)).count_ones()] =
      edits[i]
  }

  ordered
}

// Adds changes at other positions to an update, and keeps it in order.
pub fn merge(edit update: List<Change>, others: [Change]) {
  bounds = Bounds.of(others) else return
  ordered = last_edits(others, bounds)
  var end = update.size
  update.extend(ordered)
  for before, change in reverse ordered {
    start = update[..end].partition_point(other => sort_key(other.at) < sort_key(change.at))
    update.copy_items(start, start + before + 1, end - start)
    update[start + before] = change
    end = start
  }
}
