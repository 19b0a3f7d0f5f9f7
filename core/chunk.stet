// A chunk's true blocks and their hosts, with a flag on each secret that's hidden. This file
// reads a chunk, and its parts make it, change it and send it.
part chunk_new, chunk_flags, chunk_edits, chunk_hosts, chunk_overflow, chunk_packets, chunk_terms

import masks
import ./catalog { Catalog, Kind }
import ./cells {
  Cells, Entry, entry_count, hidden_flag, rock_entry, shown_entry, true_entry, watched_flag,
}
import ./face { Face, are_faces_of }
import ./format { is_chunk_packet, is_palette_of }
import ./grid { Block, Cell, Change, ChunkPosition, Side, chunk_cells }
import ./legend { Legend }
import ./mask { Mask }
import ./order { is_in_order }
import ./overflow { Overflow }
import ./pairs { has_no_pairs }
import ./wire

pub type Chunk {
  pub readonly legend: Legend,
  pub readonly cells: Cells,

  // The cells of each face that may be secrets.
  secret_faces: [Face; 6] = [Face {}; 6],

  // The blocks and hosts of a chunk that has run out of entries or of pairs. Its cells then only
  // have their flags, and all of them are watched.
  overflow: Overflow? = none,
}

// ## Reading a cell

pub inline fn Chunk.true_block(self, cell: Cell) -> Block {
  if @overflow is some(full) { full.blocks[cell] } else { @legend.true_type(@cells[cell]) }
}

// Returns what a secret shows while it's hidden. For any other block, that's rock.
pub inline fn Chunk.host(self, cell: Cell) -> Block {
  @overflow?.host(cell) else @legend.host_type(@cells[cell])
}

pub inline fn Chunk.ground_block(self, cell: Cell, catalog: Catalog) -> Block {
  block = @true_block(cell)
  if catalog.kind(block) == :secret { @host(cell) } else { block }
}

pub inline fn Chunk.shown_block(self, cell: Cell) -> Block {
  if @is_hidden(cell) { @host(cell) } else { @true_block(cell) }
}

pub inline fn Chunk.is_hidden(self, cell: Cell) -> Bool { pairs.is_hidden(@cells[cell]) }

pub inline fn Chunk.is_watched(self, cell: Cell) -> Bool { pairs.is_watched(@cells[cell]) }

pub inline fn Chunk.secrets_on(self, side: Side) -> Face { @secret_faces[Int(side)] }

// ## Reading all the cells

pub fn Chunk.true_blocks(self) -> [Block; chunk_cells] {
  claim every cell: Cell { result[cell] == @true_block(cell) }

  each_cell(cell => @true_block(cell))
}

pub fn Chunk.ground_blocks(self, catalog: Catalog) -> [Block; chunk_cells] {
  claim every cell: Cell { result[cell] == @ground_block(cell, catalog) }

  each_cell(cell => @ground_block(cell, catalog))
}

pub simd fn Chunk.shown_blocks(self) -> [Block; chunk_cells] {
  proved require @is_sound()
  claim every cell: Cell { result[cell] == @shown_block(cell) }

  var shown = [Block(0); chunk_cells]
  if @overflow is some(full) {
    full.write_shown(@cells, @legend.rock(), edit shown)
  } else if @legend.pairs.is_empty() {
    cells.write_blocks(@cells, @legend.types, edit shown)
  } else {
    cells.write_blocks(@legend.pairs.shown_cells(@cells), @legend.types, edit shown)
  }

  shown
}

inline fn each_cell(block_of: fn(Cell) -> Block) -> [Block; chunk_cells] {
  claim every cell: Cell { result[cell] == block_of(cell) }

  var blocks = [Block(0); chunk_cells]
  for cell in 0..chunk_cells { blocks[cell] = block_of(cell) }
  blocks
}

// Returns the blocks of a chunk that has no cells.
pub fn uniform_blocks(block: Block) -> [Block; chunk_cells] {
  claim every cell: Cell { result[cell] == block }

  // The write changes nothing, but keep it. The compiler may build an array that's never written to
  // again on each pass of a caller's loop over it, which slow/one-type.sh checks for.
  var blocks = [block; chunk_cells]
  blocks[0] = block
  blocks
}

// ## Fetching ahead

// Starts to fetch what an edit to this cell would read.
pub inline fn Chunk.prefetch(self, cell: Cell) {
  @legend.prefetch()
  @cells.prefetch(cell)
}

// Starts to fetch all that's read of a neighbor before its cells.
pub inline fn Chunk.prefetch_face(self, side: Side) {
  @legend.prefetch()
  @secret_faces.prefetch(Int(side))
}

// Starts a pass over the cells. More prefetches than this would be dropped.
inline fn Chunk.prefetch_start(self) {
  @legend.prefetch()
  for line in 0..24 { @cells.prefetch(64 * line) }
}

// Starts to fetch the lines beside a cell's, and the pairs, which are read along with any block.
pub inline fn Chunk.prefetch_around(self, cell: Cell) {
  @legend.pairs.prefetch()
  for step in [-256, -64, 64, 256] { @cells.prefetch(cell + step) }
}
