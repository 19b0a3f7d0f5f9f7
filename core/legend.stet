// What the entries in a chunk's cells stand for. Every edit reads it, so it's one
// record, whose fields stay together in memory.
import masks
import ./catalog { Catalog }
import ./cells { Cells, Entry, entry_count, rock_entry, shown_entry, shows, true_entry }
import ./format { is_ascending }
import ./grid { Block }
import ./pairs { Pair, Pairs, has_no_pairs, hidden_cell }

pub type Legend {
  // The type of each entry. One that's free has rock.
  pub readonly types: [Block; entry_count],

  pub readonly pairs: Pairs,

  // Two sets of entries. Some cell shows each of the first, and no cell shows any but the second.
  // A packet only has to search the cells for those in between.
  surely_shown: u64,
  maybe_shown: u64,
}

pub fn Legend.new(rock: Block) -> Legend {
  Legend {
    types: [rock; entry_count],
    surely_shown: 0,
    maybe_shown: 1 << rock_entry,
    pairs: Pairs.new(),
  }
}

pub inline fn Legend.rock(self) -> Block { @types[rock_entry] }

pub inline fn Legend.true_type(self, cell: u8) -> Block { @types[@pairs.true_entry(cell)] }

pub inline fn Legend.host_type(self, cell: u8) -> Block { @types[@pairs.host_entry(cell)] }

// Starts to fetch the legend's four lines. The last has the chunk's own last fields too.
pub inline fn Legend.prefetch(self) {
  for entry in [0, 32, 64, 96] { @types.prefetch(entry) }
}

// Returns the set of entries that have this type.
pub inline fn Legend.entries_of(self, block: Block) -> u64 {
  claim every entry: Entry { has_bit(result, entry) == (@types[entry] == block) }

  var entries = u64(0)
  for half in 0..2 {
    invariant every entry: Entry {
      has_bit(entries, entry) == (entry < 32 * half and @types[entry] == block)
    }

    var row = [Block(0); 32]
    for k in 0..32 { row[k] = @types[32 * half + k] }
    entries |= u64(masks.bitmask_x32(k => row[k] == block)) << (32 * half)
  }

  entries
}

// Gives a type an entry that no cell has.
pub inline fn Legend.assign(edit self, entry: Entry, block: Block) { @types[entry] = block }

// Finds or makes a type's entry. Returns none if all of them are in use.
pub inline fn Legend.entry_for(edit self, block: Block, all_cells: Cells) -> Entry? {
  proved require @agrees_with(all_cells)
  claim @agrees_with(all_cells) and @names_alike(all_cells, old self)
  claim if result is some(entry) { @types[entry] == block and @is_taken(entry) }

  found = @entries_of(block)
  if found != 0 { return masks.first_set_bit(found) }

  var free = @entries_of(@rock()) & ~1
  if free == 0 { free = @free_unused(all_cells) }
  if free == 0 { return none }
  entry = masks.first_set_bit(free)
  @assign(entry, block)
  entry
}

// Finds or makes the pair for a cell's secret in a host. Returns none if there's no room for it.
pub inline fn Legend.pair_for(edit self, secret: Entry, host: Block, all_cells: Cells) -> Pair? {
  proved require @agrees_with(all_cells)
  proved require any cell in all_cells { @pairs.true_entry(cell) == secret }
  claim @agrees_with(all_cells) and @names_alike(all_cells, old self)
  claim if result is some(pair) {
    @knows(hidden_cell(pair))
      and @true_type(hidden_cell(pair)) == (old @types)[secret]
      and @host_type(hidden_cell(pair)) == host
  }

  @pairs.pair_for(secret, try @entry_for(host, all_cells), all_cells)
}

// Frees the entries that no cell has any more, and returns them.
fn Legend.free_unused(edit self, all_cells: Cells) -> u64 {
  proved require @pairs.covers(all_cells)
  claim @surely_shown == old @surely_shown and @maybe_shown == old @maybe_shown
  claim not has_bit(result, rock_entry)
  claim every cell in all_cells {
    not has_bit(result, @pairs.true_entry(cell)) and not has_bit(result, @pairs.host_entry(cell))
  }

  claim every entry: Entry {
    @types[entry] == if has_bit(result, entry) { (old self).rock() } else { (old @types)[entry] }
  }

  unused = ~@pairs.entries_in_use(all_cells) & ~1
  for entry in 0..entry_count {
    if (unused >> entry) & 1 != 0 { @assign(entry, @rock()) }
  }

  unused
}

// Records that some cell shows each of these entries.
pub inline fn Legend.note_shown(edit self, entries: u64) {
  @surely_shown |= entries
  @maybe_shown |= entries
}

// Works out which entries a new chunk shows. Each of its types is in some cell, but for the rock.
pub fn Legend.find_shown(edit self, all_cells: Cells, catalog: Catalog) {
  proved require @is_fresh(), has_no_pairs(all_cells)
  proved require every cell in all_cells { @is_taken(true_entry(cell)) }
  proved require every entry: Entry {
    @types[entry] == @rock() or catalog.kind(@types[entry]) == :secret or shows(all_cells, entry)
  }

  claim @types == old @types and @knows_shown(all_cells)

  for entry, block in @types {
    invariant every other: Entry {
      has_bit(@maybe_shown, other) == (other == rock_entry or other < entry and @is_taken(other))
        and (not has_bit(@surely_shown, other) or shows(all_cells, other))
    }

    is_used = block != @rock()
    @maybe_shown |= u64(Int(is_used)) << entry
    @surely_shown |= u64(Int(is_used & (catalog.kind(block) != :secret))) << entry
  }

  @surely_shown = @shown(all_cells)
  @maybe_shown = @surely_shown
}

// Records that a cell which showed one entry now shows another.
pub inline fn Legend.note_change(edit self, before: Entry, after: Entry) {
  claim @types == old @types
  claim every entry: Entry {
    @is_sure(entry) == (entry == after or entry != before and (old self).is_sure(entry))
      and @is_possible(entry) == (entry == after or (old self).is_possible(entry))
  }

  @surely_shown &= ~(u64(1) << before)
  @note_shown(u64(1) << after)
}

// The same, for cells which showed any of a set of entries.
pub inline fn Legend.note_changes(edit self, before: u64, after: Entry) {
  claim @types == old @types
  claim every entry: Entry {
    @is_sure(entry) == (entry == after or not has_bit(before, entry) and (old self).is_sure(entry))
      and @is_possible(entry) == (entry == after or (old self).is_possible(entry))
  }

  @surely_shown &= ~before
  @note_shown(u64(1) << after)
}

// Returns the set of entries that some cell shows.
inline fn Legend.shown(self, all_cells: Cells) -> u64 {
  claim result != 0
  claim if @knows_shown(all_cells) and has_no_pairs(all_cells) {
    every entry: Entry { has_bit(result, entry) == shows(all_cells, entry) }
  }

  sure = @surely_shown | (u64(1) << shown_entry(all_cells[0]))
  sure | cells.shown_among(all_cells, @maybe_shown & ~sure)
}

// The first `size` types are those that are shown, in ascending order, and `indexes` has the place
// of each shown entry among them.
pub data Palette { types: [Block; entry_count + 1], size: Int, indexes: [u8; entry_count] }
  where 1 <= size <= entry_count

// Builds a palette from scratch, so that it has no trace of what's hidden or was dug out.
pub inline fn Legend.palette(self, all_cells: Cells) -> Palette {
  proved require @agrees_with(all_cells), has_no_pairs(all_cells)
  claim is_ascending(result.types[..result.size])
  claim every entry: Entry {
    if shows(all_cells, entry) {
      result.types[..result.size].get(result.indexes[entry]) == @types[entry]
    }
  }

  claim every block in result.types[..result.size] {
    any entry: Entry { shows(all_cells, entry) and @types[entry] == block }
  }

  shown = @shown(all_cells)
  size = shown.count_ones()

  // An entry's place is the number of shown types that are lower.
  var lower = [u16(0); entry_count], left = shown
  own = copy @types
  spec var seen = own[..0]
  for done in 0..size {
    invariant left.count_ones() == size - done
    invariant seen.size == done and @has_seen(seen, shown, left)
    invariant every k in 0..entry_count { lower[k] == count_below(seen, own[k]) }

    block = @types[masks.first_set_bit(left)]
    for k in 0..entry_count { lower[k] += u16(Int(own[k] > block)) }
    spec seen = seen + [block]
    left = masks.clear_first_set_bit(left)
  }

  prove left == 0
  spec sorted = seen.sorted()
  proof counts_are_places(seen)
  var indexes = [u8(0); entry_count], types = [Block(0); entry_count + 1]
  for k in 0..entry_count { indexes[k] = u8(lower[k]) }
  left = shown
  while left != 0 {
    invariant every entry: Entry {
      if has_bit(shown, entry) {
        has_bit(left, entry) or types[lower[entry]] == own[entry]
      } else {
        not has_bit(left, entry)
      }
    }

    entry = masks.first_set_bit(left)
    types[lower[entry]] = @types[entry]
    left = masks.clear_first_set_bit(left)
  }

  prove every i in 0..size { types[i] == sorted[i] } by { prove seen.has(sorted[i]) }
  Palette { types, size, indexes }
}

// Whether a list has the type of each entry that's no longer left of a set, once.
spec fn Legend.has_seen(self, seen: [Block], entries: u64, left: u64) -> Bool {
  seen.all_distinct(block => block)
    and (every entry: Entry {
      if has_bit(entries, entry) {
        has_bit(left, entry) != seen.has(@types[entry])
      } else {
        not has_bit(left, entry)
      }
    })
    and every block in seen {
      any entry: Entry { has_bit(entries, entry) and @types[entry] == block }
    }
}

spec fn count_below(types: [Block], block: Block) -> Int { types.count(other => other < block) }

proof fn counts_are_places(types: [Block]) {
  spec sorted = types.sorted()

  require types.all_distinct(block => block)

  claim is_ascending(sorted) and sorted.size == types.size
  claim every block in types { sorted.get(count_below(types, block)) == block }
  claim every i, block in sorted { types.has(block) and count_below(types, block) == i }

  prove every i, block in sorted { count_below(types, block) == i } by {
    prove count_below(sorted[..i], block) == i and count_below(sorted[i..], block) == 0
  }
}

// Whether each type has one entry, no cell has a free one, and the two sets are as they should be.
pub spec fn Legend.agrees_with(self, all_cells: Cells) -> Bool {
  @has_no_repeats() and (every cell in all_cells { @knows(cell) }) and @knows_shown(all_cells)
}

// Whether a cell's entries are taken, and its pair if it has one.
pub spec fn Legend.knows(self, cell: u8) -> Bool {
  @pairs.has(cell) and @is_taken(@pairs.true_entry(cell)) and @is_taken(@pairs.host_entry(cell))
}

pub spec fn Legend.is_taken(self, entry: Entry) -> Bool {
  entry == rock_entry or @types[entry] != @rock()
}

pub spec fn Legend.has_no_repeats(self) -> Bool {
  every a: Entry {
    every b: Entry { a == b or @types[a] != @types[b] or @types[a] == @rock() }
  }
}

// Whether the two sets are as they should be.
pub spec fn Legend.knows_shown(self, all_cells: Cells) -> Bool {
  (every cell in all_cells { @is_possible(@pairs.shown_entry(cell)) })
    and every entry: Entry { not @is_sure(entry) or @pairs.shows(all_cells, entry) }
}

pub spec fn Legend.is_sure(self, entry: Entry) -> Bool { has_bit(@surely_shown, entry) }

pub spec fn Legend.is_possible(self, entry: Entry) -> Bool { has_bit(@maybe_shown, entry) }

// Whether the two sets are still those of a new legend.
pub spec fn Legend.is_fresh(self) -> Bool { @surely_shown == 0 and @maybe_shown == 1 << rock_entry }

// Whether a new legend has taken just its first `count` entries, for types among these blocks.
pub spec fn Legend.is_filled_from(self, blocks: [Block], count: Int) -> Bool {
  @is_fresh() and @has_no_repeats() and every entry: Entry {
    @is_taken(entry) == (entry < count) and (@types[entry] == @rock() or blocks.has(@types[entry]))
  }
}

// Whether a new legend has taken just the entries that these cells have, and the rock's.
pub spec fn Legend.has_all_of(self, all_cells: Cells) -> Bool {
  @is_fresh()
    and @has_no_repeats()
    and has_no_pairs(all_cells)
    and (every cell in all_cells { @is_taken(true_entry(cell)) })
    and every entry: Entry {
      @types[entry] == @rock() or any cell in all_cells { true_entry(cell) == entry }
    }
}

// Whether two legends give each of these cells the same type and host.
pub spec fn Legend.names_alike(self, all_cells: Cells, other: Legend) -> Bool {
  @rock() == other.rock() and every cell in all_cells {
    @true_type(cell) == other.true_type(cell) and @host_type(cell) == other.host_type(cell)
  }
}
