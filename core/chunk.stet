// A chunk's true blocks, with a flag on each secret that's hidden.
import masks
import ./catalog { Catalog }
import ./cells {
  Cells, Entry, entry_count, hidden_flag, rock_entry, shown_entry, true_entry, watched_flag,
}
import ./grid { Block, Cell, ChunkPosition, Side, chunk_cells }
import ./mask { Face, Mask }
import ./wire

pub type Chunk {
  // Two sets of entries. Some cell shows each of the first, and no cell shows any but the second.
  // A packet only has to search the cells for those in between.
  surely_shown: u64 = 0,
  maybe_shown: u64 = 1,

  // The block type of each entry. One that's free has rock.
  types: [Block; entry_count],
  cells: Cells,

  // The cells of each face that may be secrets.
  secret_faces: [Face; 6] = [Face {}; 6],

  // The true blocks of a chunk with more types than entries. Its cells then only have their flags,
  // and all of them are watched.
  overflow: Box<[Block; chunk_cells]>? = none,
}

// Scratch space with a byte for every block type. It's all zeros between loads.
pub type Scratch { entries: Box<[u8; 1 << 16]> = Box.of([0; 1 << 16]) }

pub fn Scratch.new() -> Scratch { Scratch {} }

pub spec fn Scratch.is_clear(self) -> Bool { @entries.all(entry => entry == 0) }

// Returns a chunk of one type, which has no flags yet.
pub fn Chunk.filled(block: Block, rock: Block) -> Box<Chunk> {
  var chunk = Box.of(Chunk { types: [rock; entry_count], cells: [0; chunk_cells] })
  if block != rock {
    chunk.types[1] = block
    chunk.cells.fill(1)
    chunk.maybe_shown |= 2
  }

  chunk
}

// Returns a chunk that has no flags yet.
pub fn Chunk.new(blocks: [Block], rock: Block, edit scratch: Scratch) -> Box<Chunk> {
  require blocks.size == chunk_cells

  var chunk = Chunk.filled(rock, rock)
  if not chunk.number(blocks, edit scratch.entries.value) {
    chunk.overflow = Box.of([Block(0); chunk_cells])
    if edit chunk.overflow is some(overflow) { overflow.value.copy_from(blocks) }
  }

  for block in chunk.types { scratch.entries[block] = 0 }
  chunk
}

// Gives each type an entry, and each cell its type's. Returns false if there are too many.
fn Chunk.number(edit self, blocks: [Block], edit entries: [u8; 1 << 16]) -> Bool {
  require blocks.size == chunk_cells

  // The flag tells entry 0 from a type that hasn't been seen.
  entries[@types[rock_entry]] = watched_flag
  var count = 1
  for group in 0..chunk_cells / 8 {
    for k in 0..8 {
      block = blocks[8 * group + k]
      var entry = entries[block]
      if entry == 0 {
        if count == entry_count { return false }
        @types[count] = block
        entry = u8(count) | watched_flag
        entries[block] = entry
        count += 1
      }

      @cells[8 * group + k] = entry
    }
  }

  true
}

// Returns a mask of the cells whose blocks are of some kind.
pub fn Chunk.cells_of(self, kind: catalog.Kind, kinds: Catalog) -> Mask {
  if @overflow is some(blocks) { return Mask.of(cell => kinds.kind(blocks[cell]) == kind) }

  var marks = [u8(0); entry_count]
  for entry, block in @types { marks[entry] = u8(Int(kinds.kind(block) == kind)) }
  cells.marked(@cells, marks)
}

// Sets a new chunk's flags, apart from those that are for its neighbors' secrets.
pub fn Chunk.disguise(edit self, secret: Mask, hidden: Mask, kinds: Catalog) {
  for side in Side.all { @secret_faces[Int(side)] = secret.face(side) }
  if @overflow is not none {
    cells.set_flags(edit @cells, hidden, Mask.full())
    return
  }

  cells.set_flags(edit @cells, hidden, secret.with_touching())
  for entry, block in @types {
    @surely_shown |= u64(Int(block != kinds.rock and kinds.kind(block) != :secret)) << entry
  }

  var exposed = copy secret
  exposed.remove_all(hidden)
  for cell in exposed.cells() { @surely_shown |= u64(1) << true_entry(@cells[cell]) }
  @maybe_shown |= @surely_shown
}

pub inline fn Chunk.true_block(self, cell: Cell) -> Block {
  if @overflow is some(blocks) { blocks[cell] } else { @types[true_entry(@cells[cell])] }
}

pub inline fn Chunk.shown_block(self, cell: Cell) -> Block {
  if @is_hidden(cell) { @types[rock_entry] } else { @true_block(cell) }
}

pub inline fn Chunk.is_hidden(self, cell: Cell) -> Bool { @cells[cell] & hidden_flag != 0 }

pub inline fn Chunk.is_watched(self, cell: Cell) -> Bool { @cells[cell] & watched_flag != 0 }

pub inline fn Chunk.watch(edit self, cell: Cell) { @cells[cell] |= watched_flag }

pub inline fn Chunk.secrets_on(self, side: Side) -> Face { @secret_faces[Int(side)] }

// Returns the set of entries that have this type.
inline fn Chunk.entries_of(self, block: Block) -> u64 {
  masks.bitmask_x64(entry => @types[entry] == block)
}

// Makes an edit that involves no secret and no new type, and returns whether it changed the block.
// Returns none, and changes nothing, for any other. The new block mustn't be a secret.
pub inline fn Chunk.set_quickly(edit self, cell: Cell, block: Block) -> Bool? {
  (before, entries) = (@cells[cell], @entries_of(block))
  if before >= entry_count or entries == 0 { return none }

  entry = masks.first_set_bit(entries)
  @cells[cell] = u8(entry)
  @note_change(before, u8(entry))
  before != entry
}

// Records that a cell which showed one entry now shows another.
inline fn Chunk.note_change(edit self, before: u8, after: u8) {
  require before < entry_count, after < entry_count

  @surely_shown = (@surely_shown & ~(u64(1) << before)) | (u64(1) << after)
  @maybe_shown |= u64(1) << after
}

// Makes any edit. A new secret starts out hidden, and it's up to the caller to watch its neighbors.
pub simd fn Chunk.set(edit self, cell: Cell, block: Block, is_secret: Bool) {
  entry = @entry_for(block)
  if edit @overflow is some(blocks) { blocks[cell] = block }

  flags = if is_secret { hidden_flag | watched_flag } else { @cells[cell] & watched_flag }
  @replace(cell, u8(entry) | flags)
  if is_secret {
    for side in Side.all { @secret_faces[Int(side)].add_if_on(side, cell) }
  }
}

pub inline fn Chunk.set_hidden(edit self, cell: Cell, is_hidden: Bool) {
  @replace(cell, (@cells[cell] & ~hidden_flag) | if is_hidden { hidden_flag } else { 0 })
}

inline fn Chunk.replace(edit self, cell: Cell, byte: u8) {
  @note_change(shown_entry(@cells[cell]), shown_entry(byte))
  @cells[cell] = byte
}

// Finds or makes a type's entry. If there's no room, the chunk overflows, and any entry will do.
inline fn Chunk.entry_for(edit self, block: Block) -> Entry {
  if @overflow is not none { return rock_entry }
  found = @entries_of(block)
  if found != 0 { return masks.first_set_bit(found) }

  var free = @entries_of(@types[rock_entry]) & ~1
  if free == 0 { free = ~cells.entries_in_use(@cells) & ~1 }
  if free == 0 {
    @start_overflow()
    return rock_entry
  }

  entry = masks.first_set_bit(free)
  @types[entry] = block
  entry
}

fn Chunk.start_overflow(edit self) {
  var blocks = Box.of([Block(0); chunk_cells])
  for cell in 0..chunk_cells {
    blocks[cell] = @true_block(cell)
    @watch(cell)
  }

  @overflow = blocks
}

pub simd fn Chunk.shown_blocks(self) -> [Block; chunk_cells] {
  blocks = @overflow else return cells.shown_blocks(@cells, @types)
  var shown = [Block(0); chunk_cells]
  rock = @types[rock_entry]
  for cell in 0..chunk_cells {
    block = blocks[cell]
    shown[cell] = if @is_hidden(cell) { rock } else { block }
  }

  shown
}

// Returns the chunk's packet, with a palette of just the types that it shows now.
pub simd fn Chunk.packet(self, at: ChunkPosition) -> List<u8> {
  if @overflow is not none { return wire.encode_chunk(at, @shown_blocks()) }

  shown = @surely_shown | cells.shown_among(@cells, @maybe_shown & ~@surely_shown)

  // An entry's place in the palette is the number of shown types that are lower.
  var lower = [u16(0); entry_count], left = shown
  types = copy @types
  while left != 0 {
    block = @types[masks.first_set_bit(left)]
    for k in 0..entry_count { lower[k] = lower[k] +% u16(Int(types[k] > block)) }
    left = masks.clear_first_set_bit(left)
  }

  var indexes = [u8(0); entry_count], palette = [Block(0); entry_count]
  for k in 0..entry_count { indexes[k] = u8.wrap(lower[k]) }
  left = shown
  while left != 0 {
    entry = masks.first_set_bit(left)
    palette[indexes[entry]] = @types[entry]
    left = masks.clear_first_set_bit(left)
  }

  var packet = wire.start_chunk(at, palette[..shown.count_ones()])
  start = packet.size
  packet.grow_by(wire.plane_size * wire.plane_count(shown.count_ones()), 0)
  cells.write_planes(@cells, indexes, edit packet[start..])
  packet
}

// Whether the chunk keeps the rules that its fields' comments give.
pub spec fn Chunk.is_consistent(self, kinds: Catalog) -> Bool {
  @types[rock_entry] == kinds.rock
    and (every cell: Cell {
      kinds.kind(@true_block(cell)) != :secret or every side: Side {
        not grid.is_on_face(cell, side) or @secrets_on(side).has(side, cell)
      }
    })
    and if @overflow is not none {
      every cell: Cell { @is_watched(cell) }
    } else {
      (every cell: Cell {
        @types.find(@true_block(cell)) == Int(true_entry(@cells[cell]))
          and has_bit(@maybe_shown, shown_entry(@cells[cell]))
      })
        and every entry: Entry {
          not has_bit(@surely_shown, entry) or @cells.any(cell => shown_entry(cell) == entry)
        }
    }
}
