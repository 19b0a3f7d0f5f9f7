// Puts changes in the order of an update, which is by y, then z, then x.
import masks
import ./grid { Block, Change, Position, sort_key }

// Up to this many edits are sorted by comparing them.
const few = 12

// A box of positions, with both its corners.
pub data Bounds { low: Position, high: Position }
  where low.x <= high.x and low.y <= high.y and low.z <= high.z

// Returns the smallest box that holds some edits.
pub simd fn Bounds.of(edits: [Change]) -> Bounds? {
  claim (result is none) == edits.is_empty()
  claim if result is some(bounds) {
    every change in edits { bounds.has(change.at) }
  }

  first = try edits.first()
  var low = first.at, high = first.at
  for change in edits {
    at = change.at
    low = Position { x: min(low.x, at.x), y: min(low.y, at.y), z: min(low.z, at.z) }
    high = Position { x: max(high.x, at.x), y: max(high.y, at.y), z: max(high.z, at.z) }
  }

  Bounds { low, high }
}

pub spec fn Bounds.has(self, at: Position) -> Bool {
  @low.x <= at.x <= @high.x and @low.y <= at.y <= @high.y and @low.z <= at.z <= @high.z
}

type Extent = Int where 1 <= it <= 1 << 32

inline fn Bounds.width(self) -> Extent { Int(@high.x) - @low.x + 1 }
inline fn Bounds.depth(self) -> Extent { Int(@high.z) - @low.z + 1 }
inline fn Bounds.height(self) -> Extent { Int(@high.y) - @low.y + 1 }

inline fn Bounds.volume(self) -> i128 {
  claim result >= 1

  i128(@height()) * @depth() * @width()
}

// Numbers the positions of a box in order. A sort's key has to be defined for any position, so it
// wraps for those that the claim leaves out.
inline fn Bounds.number_of(self, at: Position) -> Int {
  claim if @has(at) and @volume() < 1 << 62 {
    0 <= result < @volume() and result == @exact_number_of(at)
  }

  (x, y, z) = (Int(at.x) - @low.x, Int(at.y) - @low.y, Int(at.z) - @low.z)
  proof if @has(at) {
    row_major(y * @depth() + z, @height() * @depth(), x, @width())
  }

  (y *% @depth() +% z) *% @width() +% x
}

spec fn Bounds.exact_number_of(self, at: Position) -> Int {
  opaque

  ((at.y - @low.y) * @depth() + (at.z - @low.z)) * @width() + (at.x - @low.x)
}

proof fn numbers_are_in_order(bounds: Bounds, a: Position, b: Position) {
  require bounds.has(a), bounds.has(b)
  claim (bounds.exact_number_of(a) < bounds.exact_number_of(b)) == (sort_key(a) < sort_key(b))
}

proof fn row_major(row: Int, rows: Int, column: Int, columns: Int) {
  require 0 <= row < rows, 0 <= column < columns
  claim 0 <= row * columns and row * columns + column < rows * columns and rows <= rows * columns
}

// Returns the last edit to each position, in order.
pub simd fn last_edits(edits: [Change], bounds: Bounds) -> List<Change> {
  proved require every change in edits { bounds.has(change.at) }
  claim are_last_edits(result, edits)

  volume = bounds.volume()
  prove every a in edits {
    every b in edits {
      (bounds.exact_number_of(a.at) < bounds.exact_number_of(b.at))
        == (sort_key(a.at) < sort_key(b.at))
    }
  } by {
    numbers_are_in_order(bounds, a.at, b.at)
  }

  if edits.size > few and volume <= 256 * edits.size and volume < 1 << 32 {
    return by_bitmap(edits, edits.map(change => u32(bounds.number_of(change.at))), u32(volume))
  }

  var ordered = edits.reversed()
  if edits.size > few and volume < 1 << 62 {
    sort_by_number(edit ordered, bounds)
  } else {
    ordered.sort_by(change => sort_key(change.at))
  }

  proof first_of_each_is_last(ordered, edits)
  ordered.dedup_by(change => change.at)
  ordered
}

inline fn sort_by_number(edit changes: [Change], bounds: Bounds) {
  proved require bounds.volume() < 1 << 62, every change in changes { bounds.has(change.at) }
  claim is_stable_sort_of(changes, old changes)

  changes.sort_by_int(change => bounds.number_of(change.at))
  prove every i in 0..changes.size {
    every j in 0..changes.size {
      (bounds.number_of(changes[i].at) < bounds.number_of(changes[j].at))
        == (sort_key(changes[i].at) < sort_key(changes[j].at))
    }
  } by {
    numbers_are_in_order(bounds, changes[i].at, changes[j].at)
  }
}

// Whether a list has some edits in order, and those to one position are still as they were.
spec fn is_stable_sort_of(ordered: [Change], edits: [Change]) -> Bool {
  ordered.sorted((a, b) => sort_key(a.at) < sort_key(b.at))
    and keeps_ties(ordered, edits, (a, b) => sort_key(a.at) < sort_key(b.at))
}

proof fn first_of_each_is_last(ordered: [Change], edits: [Change]) {
  require is_stable_sort_of(ordered, edits.reversed())
  claim are_last_edits(ordered.deduped_by(change => change.at), edits)

  keeps_first_of_each(ordered)
  prove every change in edits {
    first_block(ordered, change.at) == last_block(edits, change.at)
  } by {
    sorting_keeps_first(ordered, edits.reversed(), change.at)
    last_is_first_in_reverse(edits, change.at)
  }
}

spec fn first_block(edits: [Change], at: Position) -> Block? {
  edits[try edits.find_where(change => change.at == at)].block
}

proof fn keeps_first_of_each(ordered: [Change]) {
  spec kept = ordered.deduped_by(change => change.at)

  require ordered.sorted((a, b) => sort_key(a.at) < sort_key(b.at))

  claim is_in_order(kept)
  claim every change in ordered { mentions(kept, change.at) }
  claim every change in kept {
    ordered.has(change) and first_block(ordered, change.at) == change.block
  }

  if ordered.size > 0 { keeps_first_of_each(ordered[..ordered.size - 1]) }
}

proof fn sorting_keeps_first(ordered: [Change], edits: [Change], at: Position) {
  require keeps_ties(ordered, edits, (a, b) => sort_key(a.at) < sort_key(b.at))
  claim first_block(ordered, at) == first_block(edits, at)
}

proof fn last_is_first_in_reverse(edits: [Change], at: Position) {
  claim last_block(edits, at) == first_block(edits.reversed(), at)

  if edits.size > 0 { last_is_first_in_reverse(edits[..edits.size - 1], at) }
}

// Sets a bit for each edit's number. Its place is then how many bits come before its own.
inline fn by_bitmap(edits: [Change], numbers: [u32], limit: u32) -> List<Change> {
  proved require numbers.size == edits.size, every number in numbers { number < limit }
  proved require every i in 0..edits.size {
    every j in 0..edits.size {
      (numbers[i] < numbers[j]) == (sort_key(edits[i].at) < sort_key(edits[j].at))
    }
  }

  claim are_last_edits(result, edits)

  word_count = Int(limit) / 64 + 1
  var words = List.filled(word_count, u64(0))
  for done, number in numbers {
    invariant every earlier in numbers[..done] { has_bit(words[earlier / 64], earlier % 64) }
    invariant every n in 0..64 * word_count {
      not has_bit(words[n / 64], n % 64) or has_number(numbers, n)
    }

    words[number / 64] |= u64(1) << (number % 64)
  }

  var bits_before = List.filled(word_count, 0), count = 0
  for done, word in words {
    invariant 0 <= count <= 64 * done
    invariant count == rank(numbers, 64 * done)
    invariant every i in 0..done { bits_before[i] == rank(numbers, 64 * i) }

    proof ranks_in_word(numbers, 64 * done, word)
    bits_before[done] = count
    count += word.count_ones()
  }

  // This leaves room for the secrets that a blast usually reveals.
  var ordered = List<Change>()
  ordered.reserve(count + count / 8)
  ordered.grow_by(count, Change { at: Position { x: 0, y: 0, z: 0 }, block: 0 })
  proof ranks_are_in_order(numbers, 64 * word_count)
  for i, number in numbers {
    invariant every j in 0..i {
      ordered[rank(numbers, numbers[j])].at == edits[j].at
        and last_block(edits[..i], edits[j].at) == ordered[rank(numbers, numbers[j])].block
    }

    proof ranks_in_word(numbers, 64 * (number / 64), words[number / 64])
    ordered[bits_before[number / 64] + bits_below(words[number / 64], number % 64)] = edits[i]
  }

  ordered
}

spec fn has_number(numbers: [u32], n: Int) -> Bool {
  any number in numbers { number == n }
}

// How many different numbers are lower than n.
spec fn rank(numbers: [u32], n: Int) -> Int {
  claim result >= 0

  if n <= 0 { 0 } else { rank(numbers, n - 1) + Int(has_number(numbers, n - 1)) }
}

proof fn ranks_are_in_order(numbers: [u32], limit: Int) {
  claim every a in numbers { a >= limit or rank(numbers, a) < rank(numbers, limit) }
  claim every a in numbers {
    every b in numbers {
      if a < b < limit { rank(numbers, a) < rank(numbers, b) }
    }
  }

  claim every place in 0..rank(numbers, limit) {
    any number in numbers { rank(numbers, number) == place }
  }

  if limit > 0 { ranks_are_in_order(numbers, limit - 1) }
}

proof fn ranks_in_word(numbers: [u32], start: Int, word: u64) {
  require start >= 0, every bit in 0..64 { has_bit(word, bit) == has_number(numbers, start + bit) }
  claim every bit in 0..64 {
    rank(numbers, start + bit) == rank(numbers, start) + bits_below(word, bit)
  }

  claim rank(numbers, start + 64) == rank(numbers, start) + word.count_ones()

  prove bits_below(word, 0) == 0 by bits
  prove every bit in 1..64 {
    bits_below(word, bit) == bits_below(word, bit - 1) + Int(has_bit(word, bit - 1))
  } by bits

  prove word.count_ones() == bits_below(word, 63) + Int(has_bit(word, 63)) by bits
}

inline fn bits_below(word: u64, bit: masks.Lane64) -> Int {
  claim result >= 0 and if has_bit(word, bit) { result < word.count_ones() } by bits

  (word & ((u64(1) << bit) - 1)).count_ones()
}

// Adds a change at another position to a short update, and keeps it in order.
pub inline fn insert(edit update: List<Change>, change: Change) {
  spec given = old update

  proved require is_in_order(update), not mentions(update, change.at)
  claim is_merge_of(update, given, [change])

  update.push(change)
  var last = update.size - 1
  while last > 0 and sort_key(change.at) < sort_key(update[last - 1].at) {
    invariant 0 <= last <= given.size and update == given[..last] + [change] + given[last..]

    update.swap(last - 1, last)
    last -= 1
  }
}

// Adds changes at other positions to an update, and keeps it in order.
pub fn merge(edit update: List<Change>, others: [Change]) {
  proved require is_in_order(update), every other in others { not mentions(update, other.at) }
  claim is_in_order(update)
  claim every change in update { (old update).has(change) or others.has(change) }
  claim every change in old update { update.has(change) }
  claim every other in others { mentions(update, other.at) }

  bounds = Bounds.of(others) else return
  ordered = last_edits(others, bounds)
  merge_in_order(edit update, ordered)
}

// Fills the longer list from its end, so that each change is moved once.
inline fn merge_in_order(edit update: List<Change>, ordered: [Change]) {
  spec given = old update

  proved require is_in_order(update), is_in_order(ordered)
  proved require every other in ordered { not mentions(update, other.at) }
  claim is_merge_of(update, given, ordered)

  var end = update.size
  spec var merged = given[..0]
  update.extend(ordered)
  for before, change in reverse ordered {
    invariant update[..end] == given[..end] and update[end + before..] == merged
    invariant is_merge_of(merged, given[end..], ordered[before..])
    invariant all_before(given[..end], merged) and all_before(ordered[..before], merged)

    start = update[..end].partition_point(other => sort_key(other.at) < sort_key(change.at))
    update.copy_items(start, start + before + 1, end - start)
    update[start + before] = change
    spec merged = [change] + given[start..end] + merged
    end = start
  }
}

spec fn is_merge_of(merged: [Change], a: [Change], b: [Change]) -> Bool {
  is_in_order(merged)
    and (every change in merged { a.has(change) or b.has(change) })
    and (every change in a { merged.has(change) })
    and every change in b { merged.has(change) }
}

spec fn all_before(earlier: [Change], later: [Change]) -> Bool {
  every a in earlier {
    every b in later { sort_key(a.at) < sort_key(b.at) }
  }
}

// Whether the positions ascend, so that none is there twice.
pub spec fn is_in_order(changes: [Change]) -> Bool {
  every j in 0..changes.size {
    every i in 0..j { sort_key(changes[i].at) < sort_key(changes[j].at) }
  }
}

pub spec fn mentions(changes: [Change], at: Position) -> Bool {
  any change in changes { change.at == at }
}

// Whether a list has the last edit to each position, in order, and nothing else.
pub spec fn are_last_edits(last: [Change], edits: [Change]) -> Bool {
  is_in_order(last)
    and (every change in edits { mentions(last, change.at) })
    and every change in last { last_block(edits, change.at) == change.block }
}

// Which of some edits wins at a position.
pub spec fn last_index(edits: [Change], at: Position) -> Int? {
  edits.find_last_where(change => change.at == at)
}

// That edit's block.
pub spec fn last_block(edits: [Change], at: Position) -> Block? {
  claim if result is some(block) {
    any change in edits { change.at == at and change.block == block }
  } else {
    not mentions(edits, at)
  }

  edits[try last_index(edits, at)].block
}
