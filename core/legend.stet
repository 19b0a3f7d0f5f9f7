// What the entries in a chunk's cells stand for. Every edit reads it, so it's one
// record, whose fields stay together in memory.
import masks
import ./catalog { Catalog }
import ./cells { Cells, Entry, entry_count, rock_entry, shown_entry, true_entry }
import ./grid { Block }

pub type Legend {
  // The type of each entry. One that's free has rock.
  pub readonly types: [Block; entry_count],

  // Two sets of entries. Some cell shows each of the first, and no cell shows any but the second.
  // A packet only has to search the cells for those in between.
  surely_shown: u64,
  maybe_shown: u64,
}

pub fn Legend.new(rock: Block) -> Legend {
  Legend { types: [rock; entry_count], surely_shown: 0, maybe_shown: 1 << rock_entry }
}

pub inline fn Legend.rock(self) -> Block { @types[rock_entry] }

// Starts to fetch the legend. The sets come just after the types.
pub inline fn Legend.prefetch(self) {
  for entry in [0, entry_count / 2, entry_count] { @types.prefetch(entry) }
}

// Returns the set of entries that have this type.
pub inline fn Legend.entries_of(self, block: Block) -> u64 {
  var entries = u64(0)
  for half in 0..2 {
    var row = [Block(0); 32]
    for k in 0..32 { row[k] = @types[32 * half + k] }
    entries |= u64(masks.bitmask_x32(k => row[k] == block)) << (32 * half)
  }

  entries
}

// Gives a type an entry that no cell has.
pub inline fn Legend.assign(edit self, entry: Entry, block: Block) { @types[entry] = block }

// Finds or makes a type's entry. Returns none if all of them are in use.
pub inline fn Legend.entry_for(edit self, block: Block, all_cells: Cells) -> Entry? {
  found = @entries_of(block)
  if found != 0 { return masks.first_set_bit(found) }

  var free = @entries_of(@rock()) & ~1
  if free == 0 { free = @free_unused(all_cells) }
  if free == 0 { return none }
  entry = masks.first_set_bit(free)
  @assign(entry, block)
  entry
}

// Frees the entries that no cell has any more, and returns them.
fn Legend.free_unused(edit self, all_cells: Cells) -> u64 {
  unused = ~cells.entries_in_use(all_cells) & ~1
  for entry in 0..entry_count {
    if (unused >> entry) & 1 != 0 { @assign(entry, @rock()) }
  }

  unused
}

// Records that some cell shows each of these entries.
pub inline fn Legend.note_shown(edit self, entries: u64) {
  @surely_shown |= entries
  @maybe_shown |= entries
}

// Works out which entries a new chunk shows. Each of its types is in some cell, but for the rock.
pub fn Legend.find_shown(edit self, all_cells: Cells, kinds: Catalog) {
  for entry, block in @types {
    is_used = block != @rock()
    @maybe_shown |= u64(Int(is_used)) << entry
    @surely_shown |= u64(Int(is_used & (kinds.kind(block) != :secret))) << entry
  }

  @surely_shown = @shown(all_cells)
  @maybe_shown = @surely_shown
}

// Records that a cell which showed one entry now shows another.
pub inline fn Legend.note_change(edit self, before: Entry, after: Entry) {
  @surely_shown &= ~(u64(1) << before)
  @note_shown(u64(1) << after)
}

// The same, for cells which showed any of a set of entries.
pub inline fn Legend.note_changes(edit self, before: u64, after: Entry) {
  @surely_shown &= ~before
  @note_shown(u64(1) << after)
}

// Returns the set of entries that some cell shows.
inline fn Legend.shown(self, all_cells: Cells) -> u64 {
  claim result != 0

  sure = @surely_shown | (u64(1) << shown_entry(all_cells[0]))
  sure | cells.shown_among(all_cells, @maybe_shown & ~sure)
}

// The first `size` types are those that are shown, in ascending order, and `indexes` has the place
// of each shown entry among them.
pub data Palette { types: [Block; entry_count + 1], size: Int, indexes: [u8; entry_count] }
  where 1 <= size <= entry_count

// Builds a palette from scratch, so that it has no trace of what's hidden or was dug out.
pub inline fn Legend.palette(self, all_cells: Cells) -> Palette {
  shown = @shown(all_cells)
  size = shown.count_ones()

  // An entry's place is the number of shown types that are lower.
  var lower = [u16(0); entry_count], left = shown
  own = copy @types
  for done in 0..size {
    invariant every k in 0..entry_count { lower[k] <= done }
    invariant left.count_ones() == size - done

    block = @types[masks.first_set_bit(left)]
    for k in 0..entry_count { lower[k] += u16(Int(own[k] > block)) }
    left = masks.clear_first_set_bit(left)
  }

  var indexes = [u8(0); entry_count], types = [Block(0); entry_count + 1]
  for k in 0..entry_count { indexes[k] = u8(lower[k]) }
  left = shown
  while left != 0 {
    entry = masks.first_set_bit(left)
    types[lower[entry]] = @types[entry]
    left = masks.clear_first_set_bit(left)
  }

  Palette { types, size, indexes }
}

// Whether each cell has the first entry of its type, and the two sets are as they should be.
pub spec fn Legend.agrees_with(self, all_cells: Cells) -> Bool {
  (every cell in all_cells {
    @types.find(@types[true_entry(cell)]) == Int(true_entry(cell))
      and has_bit(@maybe_shown, shown_entry(cell))
  })
    and every entry in 0..entry_count {
      not has_bit(@surely_shown, entry) or all_cells.any(cell => shown_entry(cell) == entry)
    }
}
