// Makes a chunk, and numbers its types. It gets its flags and hosts afterward.
part of chunk

// Returns a chunk of one type that isn't a secret, with no cell watched.
pub fn Chunk.filled(block: Block, rock: Block) -> Box<Chunk> {
  claim every cell: Cell {
    result.true_block(cell) == block and result.host(cell) == rock and not result.is_hidden(cell)
  }

  claim every catalog: Catalog {
    if catalog.rock == rock and catalog.kind(block) != :secret { result.is_consistent(catalog) }
  }

  var chunk = Box.of(Chunk { legend: Legend.new(rock), cells: [0; chunk_cells] })
  if block != rock {
    chunk.legend.assign(1, block)
    chunk.legend.note_shown(1 << 1)
    chunk.cells.fill(1)
  }

  chunk
}

// Returns a chunk that has no flags yet.
pub fn Chunk.new(blocks: [Block], rock: Block) -> Box<Chunk> {
  require blocks.size == chunk_cells
  claim every cell: Cell { result.true_block(cell) == blocks[cell] }
  claim result.legend.rock() == rock and result.is_new()

  var chunk = Chunk.filled(rock, rock)
  if not chunk.number(blocks) {
    var in_full = Box.of([Block(0); chunk_cells])
    in_full.value.copy_from(blocks)
    chunk.overflow = Overflow.new(in_full)
  }

  chunk
}

// ## Numbering the types

// A new chunk's blocks are seldom in the cache, so they're fetched this many layers ahead.
pub const layers_ahead = 5

pub inline fn prefetch_layer(blocks: [Block], layer: u8) {
  for line in 0..8 { blocks.prefetch(256 * Int(layer) + 32 * line) }
}

// A cell's entry, or `entry_count` if it has none yet.
type Numbered = u16 where it <= entry_count

type Layer = [[Numbered; 32]; 8]

// Gives each type an entry, and each cell its type's. Returns false if there are too many.
simd fn Chunk.number(edit self, blocks: [Block]) -> Bool {
  require blocks.size == chunk_cells
  proved require @legend.is_filled_from(blocks, 1)
  claim @legend.rock() == old @legend.rock() and identical(@overflow, old @overflow)
  claim if result { @legend.has_all_of(@cells) }
  claim if result {
    every cell: Cell { @legend.types[true_entry(@cells[cell])] == blocks[cell] }
  }

  // A layer stays in registers while it's compared with each type in turn.
  var count = 1
  for layer in 0..16 {
    invariant every cell in 0..256 * layer {
      @cells[cell] < count and @legend.types[@cells[cell]] == blocks[cell]
    }

    start = 256 * layer
    prefetch_layer(blocks, u8(layer + layers_ahead))
    var rows = [[Block(0); 32]; 8], entry = 0
    var entries = [[Numbered(entry_count); 32]; 8]
    for row in 0..8 {
      invariant every i in 0..32 * row { rows[i / 32][i % 32] == blocks[start + i] }

      for k in 0..32 { rows[row][k] = blocks[start + 32 * row + k] }
    }

    loop {
      invariant 0 <= entry < count <= entry_count
      invariant @legend.is_filled_from(blocks, count) and @legend.rock() == old @legend.rock()

      invariant every i in 0..256 {
        is_place_in(@legend.types, entry, blocks[start + i], entries[i / 32][i % 32])
      }

      block = @legend.types[entry]
      mark_type(rows, block, entry, edit entries)

      entry += 1
      if entry < count { continue }
      unknown = find_unknown(entries)
      if unknown == 256 { break }
      if count == entry_count { return false }
      @legend.assign(count, blocks[start + unknown])
      count += 1
    }

    store_layer(entries, start, edit @cells)
  }

  true
}

// Gives an entry to each cell of a layer that has its type.
inline fn mark_type(rows: [[Block; 32]; 8], block: Block, entry: Entry, edit entries: Layer) {
  claim every row in 0..8 {
    every k in 0..32 {
      entries[row][k] == if rows[row][k] == block { entry } else { (old entries)[row][k] }
    }
  }

  for row in 0..8 {
    for k in 0..32 {
      entries[row][k] = if rows[row][k] == block { Numbered(entry) } else { entries[row][k] }
    }
  }
}

// Returns a cell of a layer that has no entry yet, or 256 if they all have one.
inline fn find_unknown(entries: Layer) -> Int {
  claim 0 <= result <= 256
  claim if result < 256 {
    entries[result / 32][result % 32] == entry_count
  } else {
    every i in 0..256 { entries[i / 32][i % 32] != entry_count }
  }

  var unknown = 256
  for row in reverse 0..8 {
    bits = masks.bitmask_x32(k => entries[row][k] == entry_count)
    unknown = if bits != 0 { 32 * row + bits.trailing_zeros() } else { unknown }
  }

  unknown
}

inline fn store_layer(entries: Layer, start: Int, edit all_cells: Cells) {
  require 0 <= start <= chunk_cells - 256
  claim every cell in 0..start { all_cells[cell] == (old all_cells)[cell] }
  claim every i in 0..256 { all_cells[start + i] == entries[i / 32][i % 32] }

  for row in 0..8 {
    for k in 0..32 { all_cells[start + 32 * row + k] = u8(entries[row][k]) }
  }
}

// Whether a number is a block's place among the first `count` types, or says that it has none.
spec fn is_place_in(
  types: [Block; entry_count],
  count: Int,
  block: Block,
  number: Numbered,
) -> Bool {
  if number == entry_count {
    every entry: Entry { entry >= count or types[entry] != block }
  } else {
    number < count and types[number] == block
  }
}
