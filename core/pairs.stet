// How a chunk keeps hosts with no more than its byte for each cell.
//
// A secret is always watched, so the 64 bytes that have the hidden flag without the watched flag
// are spare. A secret whose host isn't rock has one of those, and is "paired": five bits pick a
// pair of entries, its own and its host's, and the sixth says that it's hidden.
import masks
import ./cells { Cells, Entry, entry_count, hidden_flag, rock_entry, watched_flag }
import ./grid { Cell, chunk_cells }

// That's enough for eight secret types in each of four hosts.
const pair_count = 32
pub type Pair = Int where 0 <= it < pair_count

const pair_hidden_flag: u8 = 32

type EntryByte = u8 where it < entry_count

pub type Pairs {
  // Each pair's secret, and then each pair's host. So a paired cell's low six bits pick the entry
  // that it shows.
  entries: [EntryByte; 2 * pair_count],

  // No cell has any pair but these.
  taken: u64,
}

pub fn Pairs.new() -> Pairs { Pairs { entries: [0; 2 * pair_count], taken: 0 } }

inline fn is_paired(cell: u8) -> Bool { cell & (hidden_flag | watched_flag) == hidden_flag }

// Returns the byte of a hidden secret that has this pair.
pub inline fn hidden_cell(pair: Pair) -> u8 { hidden_flag | pair_hidden_flag | u8(pair) }

// These three take any cell, paired or not.
pub inline fn is_hidden(cell: u8) -> Bool { cell >= (hidden_flag | pair_hidden_flag) }
pub inline fn is_watched(cell: u8) -> Bool { cell >= watched_flag }

pub inline fn with_hidden(cell: u8, is_now_hidden: Bool) -> u8 {
  claim is_hidden(result) == is_now_hidden and is_watched(result)
  claim is_paired(result) == is_paired(cell) and result & 31 == cell & 31
  claim is_paired(cell) or cells.true_entry(result) == cells.true_entry(cell)

  if is_paired(cell) {
    (cell & ~pair_hidden_flag) | if is_now_hidden { pair_hidden_flag } else { 0 }
  } else {
    (cell & ~hidden_flag) | watched_flag | if is_now_hidden { hidden_flag } else { 0 }
  }
}

// Returns the byte of a cell that isn't paired.
pub inline fn plain_cell(entry: Entry, is_now_hidden: Bool, is_now_watched: Bool) -> u8 {
  claim not is_paired(result) and cells.true_entry(result) == entry
  claim is_hidden(result) == is_now_hidden
    and is_watched(result) == (is_now_hidden or is_now_watched)

  watched = if is_now_watched { watched_flag } else { 0 }
  u8(entry) | if is_now_hidden { hidden_flag | watched_flag } else { watched }
}

pub inline fn Pairs.prefetch(self) { @entries.prefetch(0) }

pub inline fn Pairs.is_empty(self) -> Bool { @taken == 0 }

pub inline fn Pairs.true_entry(self, cell: u8) -> Entry {
  if is_paired(cell) { @entries[cell & 31] } else { cells.true_entry(cell) }
}

pub inline fn Pairs.host_entry(self, cell: u8) -> Entry {
  if is_paired(cell) { @entries[pair_count + (cell & 31)] } else { rock_entry }
}

pub inline fn Pairs.shown_entry(self, cell: u8) -> Entry {
  claim result == if is_hidden(cell) { @host_entry(cell) } else { @true_entry(cell) }

  if is_paired(cell) { @entries[cell & 63] } else { cells.shown_entry(cell) }
}

// Finds or makes the pair of two entries. Returns none if all of them are in use.
pub inline fn Pairs.pair_for(edit self, secret: Entry, host: Entry, all_cells: Cells) -> Pair? {
  proved require @covers(all_cells)
  claim @covers(all_cells) and @reads_alike(all_cells, old self)
  claim if result is some(pair) {
    @true_entry(hidden_cell(pair)) == secret
      and @host_entry(hidden_cell(pair)) == host
      and @has(hidden_cell(pair))
  }

  var secrets = [u8(0); pair_count], hosts = [u8(0); pair_count]
  for k in 0..pair_count {
    (secrets[k], hosts[k]) = (@entries[k], @entries[pair_count + k])
  }

  found = @taken & masks.bitmask_x32(k => (secrets[k] == u8(secret)) & (hosts[k] == u8(host)))
  if found != 0 { return masks.first_set_bit(found) }

  if masks.first_set_bit(~@taken) >= pair_count { @taken = pairs_in_use(all_cells) }
  pair = try Pair.of(masks.first_set_bit(~@taken))
  (@entries[pair], @entries[pair_count + pair]) = (u8(secret), u8(host))
  @taken |= u64(1) << pair
  pair
}

fn pairs_in_use(all_cells: Cells) -> u64 {
  claim every cell in all_cells { not is_paired(cell) or has_bit(result, cell & 31) }

  var found = u64(0)
  for cell in all_cells { found |= u64(Int(is_paired(cell))) << (cell & 31) }

  found
}

// Returns the set of entries that some cell really has, or has as its host.
pub fn Pairs.entries_in_use(self, all_cells: Cells) -> u64 {
  proved require @covers(all_cells)
  claim every cell in all_cells {
    has_bit(result, @true_entry(cell))
      and (has_bit(result, @host_entry(cell)) or @host_entry(cell) == rock_entry)
  }

  if @is_empty() { return cells.entries_in_use(all_cells) }

  var found = u64(0)
  for cell in all_cells {
    found |= (u64(1) << @true_entry(cell)) | (u64(1) << @host_entry(cell))
  }

  found
}

// The passes in cells.stet know nothing of pairs. So they're given a copy of the cells, in which
// each that's paired has the entry that it shows.
pub inline fn Pairs.shown_cells(self, all_cells: Cells) -> Cells {
  claim has_no_pairs(result)
  claim every cell: Cell {
    cells.shown_entry(result[cell]) == @shown_entry(all_cells[cell])
  }

  claim every cell: Cell {
    cells.true_entry(result[cell]) == @true_entry(all_cells[cell])
      or cells.true_entry(result[cell]) == @host_entry(all_cells[cell])
  }

  unpaired(all_cells, @entries)
}

// The same, with the entry that it really has.
pub inline fn Pairs.true_cells(self, all_cells: Cells) -> Cells {
  claim every cell: Cell {
    cells.true_entry(result[cell]) == @true_entry(all_cells[cell])
  }

  var secrets = copy @entries
  for pair in 0..pair_count { secrets[pair_count + pair] = @entries[pair] }
  unpaired(all_cells, secrets)
}

simd fn unpaired(all_cells: Cells, entries: [EntryByte; 2 * pair_count]) -> Cells {
  claim every cell: Cell {
    result[cell]
      == if is_paired(all_cells[cell]) { entries[all_cells[cell] & 63] } else { all_cells[cell] }
  }

  table = copy entries
  var plain = [u8(0); chunk_cells]
  for line in 0..chunk_cells / 64 {
    var row = [u8(0); 64], found = [u8(0); 64]
    for k in 0..64 { row[k] = all_cells[64 * line + k] }
    for k in 0..64 { found[k] = table[row[k] & 63] }
    for k in 0..64 {
      plain[64 * line + k] = if is_paired(row[k]) { found[k] } else { row[k] }
    }
  }

  plain
}

pub spec fn has_no_pairs(all_cells: Cells) -> Bool {
  every cell in all_cells { not is_paired(cell) }
}

// Whether a cell isn't paired, or has a pair that's taken.
pub spec fn Pairs.has(self, cell: u8) -> Bool { not is_paired(cell) or has_bit(@taken, cell & 31) }

pub spec fn Pairs.covers(self, all_cells: Cells) -> Bool {
  every cell in all_cells { @has(cell) }
}

pub spec fn Pairs.shows(self, all_cells: Cells, entry: Int) -> Bool {
  any cell in all_cells { @shown_entry(cell) == entry }
}

// Whether two sets of pairs give each of these cells the same entries.
pub spec fn Pairs.reads_alike(self, all_cells: Cells, other: Pairs) -> Bool {
  every cell in all_cells {
    @true_entry(cell) == other.true_entry(cell) and @host_entry(cell) == other.host_entry(cell)
  }
}
