// A chunk's true blocks and their hosts, with a flag on each secret that's hidden.
import masks
import ./catalog { Catalog, Kind }
import ./cells {
  Cells, Entry, entry_count, hidden_flag, rock_entry, shown_entry, true_entry, watched_flag,
}
import ./face { Face, are_faces_of }
import ./format { is_chunk_packet, is_palette_of }
import ./grid { Block, Cell, Change, ChunkPosition, Side, chunk_cells }
import ./legend { Legend }
import ./mask { Mask }
import ./order { is_in_order }
import ./overflow { Overflow }
import ./pairs { has_no_pairs }
import ./wire

pub type Chunk {
  pub readonly legend: Legend,
  pub readonly cells: Cells,

  // The cells of each face that may be secrets.
  secret_faces: [Face; 6] = [Face {}; 6],

  // The blocks and hosts of a chunk that has run out of entries or of pairs. Its cells then only
  // have their flags, and all of them are watched.
  overflow: Overflow? = none,
}

// Returns a chunk of one type that isn't a secret, with no cell watched.
pub fn Chunk.filled(block: Block, rock: Block) -> Box<Chunk> {
  claim every cell: Cell {
    result.true_block(cell) == block and result.host(cell) == rock and not result.is_hidden(cell)
  }

  claim every catalog: Catalog {
    if catalog.rock == rock and catalog.kind(block) != :secret { result.is_consistent(catalog) }
  }

  var chunk = Box.of(Chunk { legend: Legend.new(rock), cells: [0; chunk_cells] })
  if block != rock {
    chunk.legend.assign(1, block)
    chunk.legend.note_shown(1 << 1)
    chunk.cells.fill(1)
  }

  chunk
}

// Returns a chunk that has no flags yet.
pub fn Chunk.new(blocks: [Block], rock: Block) -> Box<Chunk> {
  require blocks.size == chunk_cells
  claim every cell: Cell { result.true_block(cell) == blocks[cell] }
  claim result.legend.rock() == rock and result.is_new()

  var chunk = Chunk.filled(rock, rock)
  if not chunk.number(blocks) {
    var in_full = Box.of([Block(0); chunk_cells])
    in_full.value.copy_from(blocks)
    chunk.overflow = Overflow.new(in_full)
  }

  chunk
}

// A new chunk's blocks are seldom in the cache, so they're fetched this many layers ahead.
pub const layers_ahead = 5

pub inline fn prefetch_layer(blocks: [Block], layer: u8) {
  for line in 0..8 { blocks.prefetch(256 * Int(layer) + 32 * line) }
}

// A cell's entry, or `entry_count` if it has none yet.
type Numbered = u16 where it <= entry_count
type Layer = [[Numbered; 32]; 8]

// Gives each type an entry, and each cell its type's. Returns false if there are too many.
simd fn Chunk.number(edit self, blocks: [Block]) -> Bool {
  require blocks.size == chunk_cells
  proved require @legend.is_filled_from(blocks, 1)
  claim @legend.rock() == old @legend.rock() and identical(@overflow, old @overflow)
  claim if result { @legend.has_all_of(@cells) }
  claim if result {
    every cell: Cell { @legend.types[true_entry(@cells[cell])] == blocks[cell] }
  }

  // A layer stays in registers while it's compared with each type in turn.
  var count = 1
  for layer in 0..16 {
    invariant every cell in 0..256 * layer {
      @cells[cell] < count and @legend.types[@cells[cell]] == blocks[cell]
    }

    start = 256 * layer
    prefetch_layer(blocks, u8(layer + layers_ahead))
    var rows = [[Block(0); 32]; 8], entry = 0
    var entries = [[Numbered(entry_count); 32]; 8]
    for row in 0..8 {
      invariant every i in 0..32 * row { rows[i / 32][i % 32] == blocks[start + i] }

      for k in 0..32 { rows[row][k] = blocks[start + 32 * row + k] }
    }

    loop {
      invariant 0 <= entry < count <= entry_count
      invariant @legend.is_filled_from(blocks, count) and @legend.rock() == old @legend.rock()

      invariant every i in 0..256 {
        is_place_in(@legend.types, entry, blocks[start + i], entries[i / 32][i % 32])
      }

      block = @legend.types[entry]
      mark_type(rows, block, entry, edit entries)

      entry += 1
      if entry < count { continue }
      unknown = find_unknown(entries)
      if unknown == 256 { break }
      if count == entry_count { return false }
      @legend.assign(count, blocks[start + unknown])
      count += 1
    }

    store_layer(entries, start, edit @cells)
  }

  true
}

// Gives an entry to each cell of a layer that has its type.
inline fn mark_type(rows: [[Block; 32]; 8], block: Block, entry: Entry, edit entries: Layer) {
  claim every row in 0..8 {
    every k in 0..32 {
      entries[row][k] == if rows[row][k] == block { entry } else { (old entries)[row][k] }
    }
  }

  for row in 0..8 {
    for k in 0..32 {
      entries[row][k] = if rows[row][k] == block { Numbered(entry) } else { entries[row][k] }
    }
  }
}

// Returns a cell of a layer that has no entry yet, or 256 if they all have one.
inline fn find_unknown(entries: Layer) -> Int {
  claim 0 <= result <= 256
  claim if result < 256 {
    entries[result / 32][result % 32] == entry_count
  } else {
    every i in 0..256 { entries[i / 32][i % 32] != entry_count }
  }

  var unknown = 256
  for row in reverse 0..8 {
    bits = masks.bitmask_x32(k => entries[row][k] == entry_count)
    unknown = if bits != 0 { 32 * row + bits.trailing_zeros() } else { unknown }
  }

  unknown
}

inline fn store_layer(entries: Layer, start: Int, edit all_cells: Cells) {
  require 0 <= start <= chunk_cells - 256
  claim every cell in 0..start { all_cells[cell] == (old all_cells)[cell] }
  claim every i in 0..256 { all_cells[start + i] == entries[i / 32][i % 32] }

  for row in 0..8 {
    for k in 0..32 { all_cells[start + 32 * row + k] = u8(entries[row][k]) }
  }
}

// Whether a number is a block's place among the first `count` types, or says that it has none.
spec fn is_place_in(
  types: [Block; entry_count],
  count: Int,
  block: Block,
  number: Numbered,
) -> Bool {
  if number == entry_count {
    every entry: Entry { entry >= count or types[entry] != block }
  } else {
    number < count and types[number] == block
  }
}

// Returns masks of the cells that are transparent, and of those that are secrets.
pub simd fn Chunk.open_and_secret(self, catalog: Catalog) -> (Mask, Mask) {
  proved require @is_sound() or @is_new()
  claim every cell: Cell {
    result.0.has(cell) == (catalog.kind(@true_block(cell)) == :transparent)
  }

  claim every cell: Cell {
    result.1.has(cell) == (catalog.kind(@true_block(cell)) == :secret)
  }

  @prefetch_start()
  if @overflow is some(full) {
    var cell_kinds = [Kind.ordinary; chunk_cells]
    for cell in 0..chunk_cells { cell_kinds[cell] = catalog.kind(full.blocks[cell]) }
    return (
      Mask.of(cell => cell_kinds[cell] == :transparent),
      Mask.of(cell => cell_kinds[cell] == :secret),
    )
  }

  var entry_kinds = [u8(0); entry_count]
  for entry, block in @legend.types { entry_kinds[entry] = u8(Int(catalog.kind(block))) }
  (open, secret) = (u8(Int(Kind.transparent)), u8(Int(Kind.secret)))
  if @legend.pairs.is_empty() { return cells.marked(@cells, entry_kinds, open, secret) }
  cells.marked(@legend.pairs.true_cells(@cells), entry_kinds, open, secret)
}

// Sets a new chunk's flags, apart from those that are for its neighbors' secrets.
pub fn Chunk.disguise(edit self, secret: Mask, faces: [Face; 6], hidden: Mask, catalog: Catalog) {
  proved require @is_new(), @legend.rock() == catalog.rock, are_faces_of(faces, secret)
  proved require every cell: Cell {
    secret.has(cell) == (catalog.kind(@true_block(cell)) == :secret)
  }

  proved require every cell: Cell { secret.has(cell) or not hidden.has(cell) }
  claim @is_consistent(catalog)
  claim every cell: Cell {
    @true_block(cell) == (old self).true_block(cell)
      and @host(cell) == catalog.rock
      and @is_hidden(cell) == hidden.has(cell)
      and (@is_watched(cell) or not secret.touches_inside(cell))
  }

  @secret_faces = faces
  if @overflow is not none {
    cells.set_flags(edit @cells, hidden, Mask.full())
    return
  }

  cells.set_flags(edit @cells, hidden, secret.with_touching())
  @legend.find_shown(@cells, catalog)
}

pub inline fn Chunk.true_block(self, cell: Cell) -> Block {
  if @overflow is some(full) { full.blocks[cell] } else { @legend.true_type(@cells[cell]) }
}

// Returns what a secret shows while it's hidden. For any other block, that's rock.
pub inline fn Chunk.host(self, cell: Cell) -> Block {
  @overflow?.host(cell) else @legend.host_type(@cells[cell])
}

pub inline fn Chunk.ground_block(self, cell: Cell, catalog: Catalog) -> Block {
  block = @true_block(cell)
  if catalog.kind(block) == :secret { @host(cell) } else { block }
}

pub inline fn Chunk.shown_block(self, cell: Cell) -> Block {
  if @is_hidden(cell) { @host(cell) } else { @true_block(cell) }
}

pub inline fn Chunk.is_hidden(self, cell: Cell) -> Bool { pairs.is_hidden(@cells[cell]) }

pub inline fn Chunk.is_watched(self, cell: Cell) -> Bool { pairs.is_watched(@cells[cell]) }

pub inline fn Chunk.watch(edit self, cell: Cell) {
  claim @is_watched(cell) and @only_watches_more_than(old self)
  claim every catalog: Catalog {
    @is_consistent(catalog) or not (old self).is_consistent(catalog)
  }

  @cells[cell] |= if @is_watched(cell) { 0 } else { watched_flag }
}

pub inline fn Chunk.secrets_on(self, side: Side) -> Face { @secret_faces[Int(side)] }

// Starts to fetch what an edit to this cell would read.
pub inline fn Chunk.prefetch(self, cell: Cell) {
  @legend.prefetch()
  @cells.prefetch(cell)
}

// Starts to fetch all that's read of a neighbor before its cells.
pub inline fn Chunk.prefetch_face(self, side: Side) {
  @legend.prefetch()
  @secret_faces.prefetch(Int(side))
}

// Starts a pass over the cells. More prefetches than this would be dropped.
inline fn Chunk.prefetch_start(self) {
  @legend.prefetch()
  for line in 0..24 { @cells.prefetch(64 * line) }
}

// Starts to fetch the lines beside a cell's, and the pairs, which are read along with any block.
pub inline fn Chunk.prefetch_around(self, cell: Cell) {
  @legend.pairs.prefetch()
  for step in [-256, -64, 64, 256] { @cells.prefetch(cell + step) }
}

// Makes an edit that involves no secret and no new type, and returns whether it changed the block.
// Returns none, and changes nothing, for any other. The new block mustn't be a secret.
pub inline fn Chunk.set_quickly(edit self, cell: Cell, block: Block) -> Bool? {
  proved require @is_sound()
  claim if result is some(is_changed) {
    not (old self).is_watched(cell)
      and not (old self).is_hidden(cell)
      and is_changed == ((old self).true_block(cell) != block)
      and @true_block(cell) == block
      and not @is_hidden(cell)
      and @is_same_apart_from(cell, old self)
  } else {
    identical(self, old self)
  }

  claim every catalog: Catalog {
    if (old self).is_consistent(catalog) and catalog.kind(block) != :secret {
      @is_consistent(catalog)
    }
  }

  (before, entries) = (@cells[cell], @legend.entries_of(block))
  if before >= entry_count or entries == 0 { return none }

  entry = masks.first_set_bit(entries)
  @cells[cell] = u8(entry)
  @legend.note_change(before, entry)
  before != entry
}

// Does the same for the edits from `start` on, for as long as they have the first one's chunk and
// type. Those that change a block are moved down to `kept`. Returns where both have got to.
pub inline fn Chunk.set_run_quickly(
  edit self,
  edit edits: [Change],
  start: Size,
  kept: Size,
) -> (Size, Size) {
  spec given = old edits
  spec before_run = old self

  proved require kept <= start < edits.size
  proved require @is_sound(), is_in_order(edits[start..])
  claim result.1 <= result.0 <= edits.size and result.0 >= start
  claim @has_made_run(given[start..result.0], before_run)
  claim edits[result.0..] == given[result.0..]
  claim edits[..result.1]
    == given[..kept] + given[start..result.0].filter(
      change => before_run.true_block(change.at.cell()) != change.block
    )
  claim every change in given[start..result.0] {
    change.at.chunk() == given[start].at.chunk() and change.block == given[start].block
  }

  claim every catalog: Catalog {
    if before_run.is_consistent(catalog) and catalog.kind(given[start].block) != :secret {
      @is_consistent(catalog)
    }
  }

  first = edits[start]
  entries = @legend.entries_of(first.block)
  if entries == 0 { return (start, kept) }

  entry = masks.first_set_bit(entries)
  var done = start, size = kept, replaced = u64(0)
  while done < edits.size {
    invariant every i in done..edits.size { edits[i] == given[i] }
    invariant edits[..size]
      == given[..kept] + given[start..done].filter(
        change => before_run.true_block(change.at.cell()) != change.block
      )
    invariant every i in start..done {
      given[i].at.chunk() == first.at.chunk()
        and given[i].block == first.block
        and before_run.cells[given[i].at.cell()] < entry_count
        and @cells[given[i].at.cell()] == entry
        and has_bit(replaced, before_run.cells[given[i].at.cell()])
    }

    invariant every cell: Cell {
      @cells[cell] == before_run.cells[cell] or any i in start..done { given[i].at.cell() == cell }
    }

    change = edits[done]
    apart =
      ((change.at.x ^ first.at.x) | (change.at.y ^ first.at.y) | (change.at.z ^ first.at.z)) >> 4
    if (apart | i32(change.block ^ first.block)) != 0 { break }
    cell = change.at.cell()
    before = @cells[cell]
    prove change.at.chunk() == first.at.chunk() and change.block == first.block
    if before >= entry_count { break }

    @cells[cell] = u8(entry)
    replaced |= u64(1) << before
    edits[size] = change
    size += Int(before != entry)
    done += 1
  }

  if done > start { @legend.note_changes(replaced, entry) }
  prove every cell: Cell {
    @cells[cell] == before_run.cells[cell]
      or @cells[cell] == entry
        and has_bit(replaced, @legend.pairs.shown_entry(before_run.cells[cell]))
  }

  prove done == start or @legend.pairs.shown_entry(@cells[given[start].at.cell()]) == entry
  prove @overflow is not none or @legend.knows_shown(@cells)
  (done, size)
}

// Makes any edit. A new secret starts out hidden in rock, and it's up to the caller to watch its
// neighbors.
pub inline fn Chunk.set(edit self, cell: Cell, block: Block, is_secret: Bool) {
  proved require @is_sound()
  claim @true_block(cell) == block and @is_hidden(cell) == is_secret
  claim @host(cell) == (old @legend).rock()
  claim @is_same_apart_from(cell, old self)
  claim every catalog: Catalog {
    if (old self).is_consistent(catalog) and is_secret == (catalog.kind(block) == :secret) {
      @is_consistent(catalog)
    }
  }

  entry = @entry_for(block)
  if edit @overflow is some(full) { full.set(cell, block, @legend.rock()) }

  @replace(cell, pairs.plain_cell(entry, is_secret, @is_watched(cell)))
  if is_secret { add_to_faces(cell, edit @secret_faces) }
}

// Gives a secret a host other than rock.
inline fn Chunk.set_host(edit self, cell: Cell, host: Block) {
  proved require @is_sound()
  claim @is_sound() and @only_rehosts(cell, host, old self)
  claim every catalog: Catalog {
    if (old self).is_consistent(catalog)
        and catalog.kind(@true_block(cell)) == :secret
        and catalog.kind(host) == :ordinary {
      @is_consistent(catalog)
    }
  }

  if edit @overflow is some(full) {
    full.set_host(cell, host, @legend.rock())
  } else if not @pair_up(cell, host) {
    @start_overflow()
    if edit @overflow is some(full) { full.set_host(cell, host, @legend.rock()) }
  }
}

// Returns false if there's no room for the host, or for the pair.
inline fn Chunk.pair_up(edit self, cell: Cell, host: Block) -> Bool {
  proved require @is_sound(), @overflow is none
  claim @is_sound() and @overflow is none and @legend.rock() == old @legend.rock()
  claim if result { @only_rehosts(cell, host, old self) } else { @only_watches_more_than(old self) }

  pair = @legend.pair_for(@legend.pairs.true_entry(@cells[cell]), host, @cells) else return false
  @replace(cell, pairs.with_hidden(pairs.hidden_cell(pair), @is_hidden(cell)))
  true
}

// Gives a secret that's in rock so far the host that the game asks for, if that can be one.
pub inline fn Chunk.give_host(edit self, cell: Cell, given: Block, catalog: Catalog) {
  proved require @is_consistent(catalog),
    catalog.kind(@true_block(cell)) == :secret,
    @host(cell) == catalog.rock
  claim @is_consistent(catalog) and @only_rehosts(cell, catalog.host_from(given), old self)

  host = catalog.host_from(given)
  if host != catalog.rock { @set_host(cell, host) }
}

// The same for each of a set of secrets, with a ground that has their hosts.
pub simd fn Chunk.give_hosts(edit self, secrets: Mask, ground: [Block], catalog: Catalog) {
  require ground.size == chunk_cells
  proved require @is_consistent(catalog),
    every cell: Cell {
      not secrets.has(cell)
        or catalog.kind(@true_block(cell)) == :secret and @host(cell) == catalog.rock
    }

  claim @is_consistent(catalog) and @has_hosts(secrets, ground, catalog, old self)

  for cell in secrets.cells() {
    invariant every other: Cell {
      @true_block(other) == (old self).true_block(other)
        and @is_hidden(other) == (old self).is_hidden(other)
        and (@is_watched(other) or not (old self).is_watched(other))
        and (secrets.has(other) or not _rest.has(other))
        and @host(other)
          == if secrets.has(other) and not _rest.has(other) {
            catalog.host_from(ground[other])
          } else {
            (old self).host(other)
          }
    }

    @give_host(cell, ground[cell], catalog)
  }
}

inline fn add_to_faces(cell: Cell, edit faces: [Face; 6]) {
  claim every side: Side {
    faces[Int(side)].is_one_more(side, cell, (old faces)[Int(side)])
  }

  for done, side in Side.all {
    invariant every other: Side {
      if Int(other) < done {
        faces[Int(other)].is_one_more(other, cell, (old faces)[Int(other)])
      } else {
        faces[Int(other)] == (old faces)[Int(other)]
      }
    }

    faces[Int(side)].add_if_on(side, cell)
  }
}

pub inline fn Chunk.set_hidden(edit self, cell: Cell, is_hidden: Bool) {
  claim @true_block(cell) == (old self).true_block(cell) and @is_hidden(cell) == is_hidden
  claim @host(cell) == (old self).host(cell) and @is_same_apart_from(cell, old self)
  claim every catalog: Catalog {
    if (old self).is_consistent(catalog) and catalog.kind(@true_block(cell)) == :secret {
      @is_consistent(catalog)
    }
  }

  byte = pairs.with_hidden(@cells[cell], is_hidden)
  prove @legend.knows(byte) == @legend.knows(@cells[cell])
  @replace(cell, byte)
}

inline fn Chunk.replace(edit self, cell: Cell, byte: u8) {
  claim @legend.types == old @legend.types and identical(@legend.pairs, old @legend.pairs)
  claim every other: Cell {
    @cells[other] == if other == cell { byte } else { (old @cells)[other] }
  }

  claim @legend.knows_shown(@cells) or not (old @legend).knows_shown(old @cells)
  claim if (old @legend).agrees_with(old @cells) and (old @legend).knows(byte) {
    @legend.agrees_with(@cells)
  }

  claim if pairs.is_watched(byte) or not (old self).is_watched(cell) {
    @is_same_apart_from(cell, old self)
  }

  @legend.note_change(@legend.pairs.shown_entry(@cells[cell]), @legend.pairs.shown_entry(byte))
  @cells[cell] = byte
}

// If there's no room for a type, the chunk overflows, and then any entry will do.
inline fn Chunk.entry_for(edit self, block: Block) -> Entry {
  proved require @is_sound()
  claim @is_sound() and @only_watches_more_than(old self) and @legend.rock() == old @legend.rock()
  claim @overflow is not none or @legend.types[result] == block and @legend.is_taken(result)

  if @overflow is none {
    if @legend.entry_for(block, @cells) is some(entry) { return entry }
    @start_overflow()
  }

  rock_entry
}

fn Chunk.start_overflow(edit self) {
  proved require @overflow is none, @is_sound()
  claim @overflow is not none and @is_sound() and @only_watches_more_than(old self)

  blocks = Box.of(@true_blocks())
  @overflow = if @legend.pairs.is_empty() {
    Overflow.new(blocks)
  } else {
    Overflow.new(blocks, Box.of(each_cell(cell => @host(cell))))
  }

  cells.set_flags(edit @cells, Mask.of(cell => @is_hidden(cell)), Mask.full())
}

inline fn each_cell(block_of: fn(Cell) -> Block) -> [Block; chunk_cells] {
  claim every cell: Cell { result[cell] == block_of(cell) }

  var blocks = [Block(0); chunk_cells]
  for cell in 0..chunk_cells { blocks[cell] = block_of(cell) }
  blocks
}

// Returns the blocks of a chunk that has no cells.
pub fn uniform_blocks(block: Block) -> [Block; chunk_cells] {
  claim every cell: Cell { result[cell] == block }

  // The write changes nothing, but keep it. The compiler may build an array that's never written to
  // again on each pass of a caller's loop over it, which slow/one-type.sh checks for.
  var blocks = [block; chunk_cells]
  blocks[0] = block
  blocks
}

pub inline fn Chunk.has_overflowed(self) -> Bool { @overflow is not none }

// Takes a chunk that has overflowed back to a byte a cell, if its types and hosts now fit.
pub fn Chunk.repack(edit self, catalog: Catalog) {
  proved require @is_consistent(catalog)
  claim @is_consistent(catalog) and @only_watches_more_than(old self)

  full = @overflow else return
  var packed = Chunk.new(full.blocks.value, @legend.rock())
  if packed.has_overflowed() { return }

  cells.set_flags(edit packed.cells, Mask.of(cell => @is_hidden(cell)), Mask.full())
  packed.legend.find_shown(packed.cells, catalog)
  packed.secret_faces = @secret_faces
  prove every cell: Cell {
    packed.true_block(cell) == @true_block(cell)
      and packed.is_hidden(cell) == @is_hidden(cell)
      and packed.is_watched(cell)
      and packed.host(cell) == catalog.rock
  }

  prove packed.is_consistent(catalog)
  if full.hosts is some(hosts) {
    packed.give_hosts(Mask.of(cell => hosts[cell] != catalog.rock), hosts.value, catalog)
    if packed.has_overflowed() { return }
  }

  prove every cell: Cell { packed.host(cell) == @host(cell) }
  prove packed.only_watches_more_than(self) and packed.is_consistent(catalog)
  self = take packed.value
}

pub fn Chunk.true_blocks(self) -> [Block; chunk_cells] {
  claim every cell: Cell { result[cell] == @true_block(cell) }

  each_cell(cell => @true_block(cell))
}

pub fn Chunk.ground_blocks(self, catalog: Catalog) -> [Block; chunk_cells] {
  claim every cell: Cell { result[cell] == @ground_block(cell, catalog) }

  each_cell(cell => @ground_block(cell, catalog))
}

pub simd fn Chunk.shown_blocks(self) -> [Block; chunk_cells] {
  proved require @is_sound()
  claim every cell: Cell { result[cell] == @shown_block(cell) }

  var shown = [Block(0); chunk_cells]
  if @overflow is some(full) {
    full.write_shown(@cells, @legend.rock(), edit shown)
  } else if @legend.pairs.is_empty() {
    cells.write_blocks(@cells, @legend.types, edit shown)
  } else {
    cells.write_blocks(@legend.pairs.shown_cells(@cells), @legend.types, edit shown)
  }

  shown
}

// Returns the chunk's packet, with a palette of just the types that it shows now.
pub simd fn Chunk.packet(self, at: ChunkPosition) -> List<u8> {
  proved require @is_sound()
  claim never panics
  claim is_chunk_packet(result, at, @shown_blocks())

  @prefetch_start()
  if @overflow is not none { return wire.encode_chunk(at, @shown_blocks()) }
  if @legend.pairs.is_empty() { return @packet_of(@cells, at) }
  @packet_of(@legend.pairs.shown_cells(@cells), at)
}

// `shown` looks as the chunk's own cells do, and has no pairs.
simd fn Chunk.packet_of(self, shown: Cells, at: ChunkPosition) -> List<u8> {
  proved require @is_sound(), @legend.agrees_with(shown), has_no_pairs(shown)
  proved require every cell: Cell {
    @shown_block(cell) == @legend.types[shown_entry(shown[cell])]
  }

  claim never panics
  claim is_chunk_packet(result, at, @shown_blocks())

  palette = @legend.palette(shown)
  var packet = wire.start_chunk(at, palette.types[..palette.size])
  start = packet.size
  packet.grow_by(wire.plane_size * wire.plane_count(palette.size), 0)
  cells.write_planes(shown, palette.indexes, edit packet[start..])
  spec indexes =
    range_list(0, chunk_cells).map(cell => u16(palette.indexes[shown_entry(shown[cell])]))
  prove every cell: Cell {
    @shown_blocks()[cell] == @legend.types[shown_entry(shown[cell])]
      and cells.shows(shown, shown_entry(shown[cell]))
  }

  prove is_palette_of(palette.types[..palette.size], @shown_blocks())
  proof format.is_written(packet, at, palette.types[..palette.size], @shown_blocks(), indexes)
  packet
}

// Whether the chunk keeps the rules that its fields' comments give, and only hides secrets,
// which are in ordinary blocks.
pub spec fn Chunk.is_consistent(self, catalog: Catalog) -> Bool {
  opaque

  @is_sound() and @legend.rock() == catalog.rock and every cell: Cell {
    if catalog.kind(@true_block(cell)) == :secret {
      @guards(cell) and catalog.kind(@host(cell)) == :ordinary
    } else {
      not @is_hidden(cell) and @host(cell) == catalog.rock
    }
  }
}

// The part of that which doesn't depend on what's a secret.
pub spec fn Chunk.is_sound(self) -> Bool {
  if @overflow is not none {
    has_no_pairs(@cells) and every cell: Cell { @is_watched(cell) }
  } else {
    @legend.agrees_with(@cells)
  }
}

// Whether a cell is watched, and is listed on each face that it's on.
pub spec fn Chunk.guards(self, cell: Cell) -> Bool {
  @is_watched(cell) and every side: Side {
    not grid.is_on_face(cell, side) or @secrets_on(side).has(side, cell)
  }
}

// Whether a chunk is ready for `disguise`.
pub spec fn Chunk.is_new(self) -> Bool {
  opaque

  if @overflow is some(full) { full.hosts is none } else { @legend.has_all_of(@cells) }
}

pub spec fn Chunk.only_watches_more_than(self, before: Chunk) -> Bool {
  every cell: Cell {
    @true_block(cell) == before.true_block(cell)
      and @host(cell) == before.host(cell)
      and @is_hidden(cell) == before.is_hidden(cell)
      and (@is_watched(cell) or not before.is_watched(cell))
  }
}

// Whether these secrets have their hosts from a ground, and nothing else is changed but watches.
pub spec fn Chunk.has_hosts(
  self,
  secrets: Mask,
  ground: [Block],
  catalog: Catalog,
  before: Chunk,
) -> Bool {
  require ground.size == chunk_cells

  every cell: Cell {
    @true_block(cell) == before.true_block(cell)
      and @host(cell)
        == (if secrets.has(cell) { catalog.host_from(ground[cell]) } else { before.host(cell) })
      and @is_hidden(cell) == before.is_hidden(cell)
      and (@is_watched(cell) or not before.is_watched(cell))
  }
}

// Whether no other cell has changed, unless it's now watched, and no cell has stopped being.
pub spec fn Chunk.is_same_apart_from(self, edited: Cell, before: Chunk) -> Bool {
  every cell: Cell {
    (cell == edited
        or @true_block(cell) == before.true_block(cell)
          and @host(cell) == before.host(cell)
          and @is_hidden(cell) == before.is_hidden(cell))
      and (@is_watched(cell) or not before.is_watched(cell))
  }
}

// Whether one cell has this host, and nothing else has changed but watches.
pub spec fn Chunk.only_rehosts(self, edited: Cell, host: Block, before: Chunk) -> Bool {
  @host(edited) == host
    and @true_block(edited) == before.true_block(edited)
    and @is_hidden(edited) == before.is_hidden(edited)
    and @is_same_apart_from(edited, before)
}

// Whether these edits, to cells that have no flags, are all that has changed.
pub spec fn Chunk.has_made_run(self, run: [Change], before: Chunk) -> Bool {
  (every change in run {
    @true_block(change.at.cell()) == change.block
      and not before.is_watched(change.at.cell())
      and not before.is_hidden(change.at.cell())
  })
    and every cell: Cell {
      @is_hidden(cell) == before.is_hidden(cell)
        and @host(cell) == before.host(cell)
        and @is_watched(cell) == before.is_watched(cell)
        and (@true_block(cell) == before.true_block(cell)
          or any change in run { change.at.cell() == cell })
    }
}
