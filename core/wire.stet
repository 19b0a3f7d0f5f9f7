// The bytes that go to clients. README.md describes the format.
//
// The encoders are only given blocks that have been disguised, and know nothing else of the world.
import cursor { Cursor }
import leb128
import masks
import ./cells { entry_count }
import ./format {
  change_bytes, changes_bytes, has_header, holds_blocks, is_bit_count, is_chunk_packet, plane_has,
  update_bytes,
}
import ./grid { Block, Cell, Change, ChunkCoordinate, ChunkPosition, Position, chunk_cells }
import ./overflow_palette

const chunk_tag = 1
const update_tag = 2

// An update's first position is relative to this.
const origin = Position { x: 0, y: 0, z: 0 }

// A plane has one bit of each cell's palette index.
pub const plane_size = chunk_cells / 8

pub type Packet = chunk(ChunkPosition, List<Block>) | update(List<Change>)

// Why a packet was refused. `decode` gives the first four reasons, and a client may give any.
pub type Damaged =
  | truncated
  | unknown_tag
  | out_of_range
  | trailing_bytes
  | not_a_chunk
  | wrong_position
  | wrong_fingerprint
  | too_many_chunks(ChunkPosition)

Damaged is Shown {
  fn text(self) -> Text {
    match self {
      :truncated => "the packet is incomplete"
      :unknown_tag => "the packet isn't a chunk or an update"
      :out_of_range => "the packet has a number that's out of range"
      :trailing_bytes => "there's more data after the packet"
      :not_a_chunk => "the stored packet is an update, and not a chunk"
      :wrong_position => "the stored packet is for another chunk"
      :wrong_fingerprint => "the stored packet's blocks don't have the offered fingerprint"
      :too_many_chunks(at) => "too many chunks are held to add the one at {at.x}, {at.y}, {at.z}"
    }
  }
}

// This takes any blocks, but only a chunk that has overflowed needs it. `Chunk.packet` writes the
// others straight from their cells.
pub fn encode_chunk(at: ChunkPosition, blocks: [Block; chunk_cells]) -> List<u8> {
  claim never panics
  claim is_chunk_packet(result, at, blocks)

  var indexes = [u16(0); chunk_cells]
  types = overflow_palette.build(blocks, edit indexes)
  var packet = start_chunk(at, types)
  for bit in 0..plane_count(types.size) { packet.extend(plane_of(indexes, u16(1) << bit)) }
  proof format.is_written(packet, at, types, blocks, indexes)
  packet
}

// A chunk that's all of one type has no planes.
pub inline fn encode_uniform(at: ChunkPosition, block: Block) -> List<u8> {
  claim is_chunk_packet(result, at, [block; chunk_cells])

  start_chunk(at, [block])
}

// Returns a chunk's packet up to the end of its palette, with room for the planes.
pub fn start_chunk(at: ChunkPosition, types: [Block]) -> List<u8> {
  require 1 <= types.size <= chunk_cells
  claim result.size == 15 + 2 * types.size and has_header(result, at, types)

  var packet = List<u8>()
  packet.reserve(15 + 2 * types.size + plane_count(types.size) * plane_size)
  packet.push(chunk_tag)
  for coordinate in [at.x, at.y, at.z] { packet.put_le32(u32.wrap(coordinate)) }
  packet.put_le16(u16(types.size))
  packet.put_le16s(types, block => block)
  packet
}

// Returns how many bits an index into a palette of this size needs.
pub fn plane_count(palette_size: Int) -> Int {
  require 1 <= palette_size <= chunk_cells
  claim is_bit_count(result, palette_size)

  u64(palette_size - 1).bit_width()
}

simd fn plane_of(indexes: [u16; chunk_cells], bit: u16) -> [u8; plane_size] {
  claim every cell: Cell { plane_has(result, 0, cell) == (indexes[cell] & bit != 0) }

  var plane = [u8(0); plane_size]
  for word in 0..plane_size / 4 {
    invariant every cell in 0..32 * word { plane_has(plane, 0, cell) == (indexes[cell] & bit != 0) }

    plane.store_le32(4 * word, masks.bitmask_x32(k => indexes[32 * word + k] & bit != 0))
  }

  plane
}

pub inline fn encode_update(changes: [Change]) -> List<u8> {
  claim result == update_bytes(changes)

  // A dig's packet is built in one go.
  if changes is [only] and short_change(step_to(only, origin)) is some(short) {
    var packet = List.filled(10, u8(0))
    packet.store_le16(0, update_tag | (1 << 8))
    packet.store_le64(2, short.bytes)
    packet.truncate(2 + short.size)
    packet
  } else if changes.is_empty() {
    [update_tag, 0]
  } else {
    encode_any_update(changes)
  }
}

fn encode_any_update(changes: [Change]) -> List<u8> {
  claim result == update_bytes(changes)

  // Most changes are near the one before, and take four bytes.
  var packet = List<u8>(), last = origin
  packet.reserve(16 + 5 * changes.size)
  packet.push(update_tag)
  leb128.put(edit packet, u64(changes.size))
  for done, change in changes {
    // What's written and what's left make up the whole packet.
    invariant packet + changes_bytes(changes[done..], last) == update_bytes(changes)

    put_step(edit packet, step_to(change, last))
    last = change.at
  }

  packet
}

inline fn put_step(edit packet: List<u8>, step: Step) {
  claim packet == old packet + step.bytes()

  if (step.x | step.y | step.z | step.block) < 128 {
    word = u32(step.x | (step.y << 8) | (step.z << 16) | (step.block << 24))
    packet.put_le32(word)
  } else if short_change(step) is some(short) {
    end = packet.size + short.size
    packet.put_le64(short.bytes)
    packet.truncate(end)
  } else {
    leb128.put(edit packet, step.x)
    leb128.put(edit packet, step.y)
    leb128.put(edit packet, step.z)
    leb128.put(edit packet, step.block)
  }
}

// The four numbers that stand for a change.
data Step { x: u64, y: u64, z: u64, block: u64 }

spec fn Step.bytes(self) -> List<u8> {
  leb128.encoding(@x) + leb128.encoding(@y) + leb128.encoding(@z) + leb128.encoding(@block)
}

inline fn step_to(change: Change, last: Position) -> Step {
  claim result.bytes() == change_bytes(change, last)

  // std's zigzag is the one that the format describes.
  proof {
    zigzags_agree(Int(change.at.x) - last.x)
    zigzags_agree(Int(change.at.y) - last.y)
    zigzags_agree(Int(change.at.z) - last.z)
  }

  Step {
    x: leb128.zigzag(Int(change.at.x) - last.x),
    y: leb128.zigzag(Int(change.at.y) - last.y),
    z: leb128.zigzag(Int(change.at.z) - last.z),
    block: change.block,
  }
}

proof fn zigzags_agree(step: Int) {
  require -(1 << 32) < step < 1 << 32
  claim leb128.zigzag(step) == format.zigzag(step)
}

// Up to eight bytes of a packet, with the first in the lowest bits.
data Short { bytes: u64, size: Int } where 0 <= size <= 8

spec fn Short.list(self) -> List<u8> {
  opaque

  bytes_in(@bytes)[..@size]
}

spec fn bytes_in(word: u64) -> List<u8> {
  [
    u8.wrap(word),
    u8.wrap(word >> 8),
    u8.wrap(word >> 16),
    u8.wrap(word >> 24),
    u8.wrap(word >> 32),
    u8.wrap(word >> 40),
    u8.wrap(word >> 48),
    u8.wrap(word >> 56),
  ]
}

// Encodes a change with no branch on its numbers' lengths, unless one needs more than two bytes.
inline fn short_change(step: Step) -> Short? {
  claim if result is some(short) { short.list() == step.bytes() }

  if (step.x | step.y | step.z | step.block) >= 1 << 14 { return none }
  Short { bytes: 0, size: 0 }
    .and_then(step.x)
    .and_then(step.y)
    .and_then(step.z)
    .and_then(step.block)
}

inline fn Short.and_then(self, number: u64) -> Short {
  require @size <= 6, number < 1 << 14
  claim result.size <= @size + 2
  claim if @bytes < 1 << (8 * @size) {
    result.bytes < 1 << (8 * result.size) and result.list() == @list() + leb128.encoding(number)
  } by {
    cases @size, number >= 128
  }

  // 0x3f80 picks bits 7 to 13. Adding them to the number moves them up by one, into the second
  // byte, and leaves bit 7 free to say that there is one.
  is_long = u64(Int(number >= 128))
  Short {
    bytes: @bytes | ((number + (number & 0x3f80) + 128 * is_long) << (8 * @size)),
    size: @size + 1 + Int(is_long),
  }
}

// Reads one whole packet.
pub fn decode(bytes: [u8]) -> Packet fails Damaged {
  claim never panics
  claim if succeeds and result is :chunk(_, blocks) { blocks.size == chunk_cells }
  claim every at: ChunkPosition {
    every blocks: List<Block> {
      if is_chunk_packet(bytes, at, blocks) { succeeds and result == :chunk(at, blocks) }
    }
  }

  claim every changes: List<Change> {
    if bytes == update_bytes(changes) { succeeds and result == :update(changes) }
  }

  var input = cursor.new(bytes)
  packet = read_packet(edit input) catch cursor.Error(error) {
    fail if error.kind == :truncated { Damaged.truncated } else { Damaged.out_of_range }
  }

  if not input.is_at_end() { fail :trailing_bytes }
  packet
}

fn read_packet(edit input: Cursor) -> Packet {
  claim every at: ChunkPosition {
    every blocks: List<Block> {
      if is_chunk_packet(old input.rest, at, blocks) {
        succeeds and result == :chunk(at, blocks) and input.is_at_end()
      }
    }
  }

  claim every changes: List<Change> {
    if old input.rest == update_bytes(changes) {
      succeeds and result == :update(changes) and input.is_at_end()
    }
  }

  match input.u8() {
    wire.chunk_tag => read_chunk(edit input)
    wire.update_tag => read_update(edit input)
    else => fail Damaged.unknown_tag
  }
}

fn read_chunk(edit input: Cursor) -> Packet {
  spec packet = [u8(chunk_tag)] + old input.rest

  claim every home: ChunkPosition {
    every blocks: List<Block> {
      if is_chunk_packet(packet, home, blocks) {
        succeeds and result == :chunk(home, blocks) and input.is_at_end()
      }
    }
  }

  prove every home: ChunkPosition {
    every blocks: List<Block> {
      spec types = format.palette_of(blocks)
      if is_chunk_packet(packet, home, blocks) {
        has_header(packet, home, types)
          and is_rest_of_chunk(packet[15 + 2 * types.size..], types, blocks)
      }
    }
  }

  (at, types) = read_header(edit input)
  :chunk(at, read_blocks(edit input, types))
}

spec fn is_rest_of_chunk(planes: [u8], types: [Block], blocks: [Block]) -> Bool {
  planes.size == plane_size * plane_count(types.size) and holds_blocks(planes, types, blocks)
}

inline fn read_header(edit input: Cursor) -> (ChunkPosition, List<Block>) {
  spec packet = [u8(chunk_tag)] + old input.rest

  claim if succeeds { 1 <= result.1.size <= chunk_cells }
  claim every home: ChunkPosition {
    every types: List<Block> {
      if has_header(packet, home, types) {
        succeeds and result == (home, types) and input.rest == packet[15 + 2 * types.size..]
      }
    }
  }

  at = ChunkPosition {
    x: read_chunk_coordinate(edit input),
    y: read_chunk_coordinate(edit input),
    z: read_chunk_coordinate(edit input),
  }

  palette_size = Int(input.le16())
  if not (1 <= palette_size <= chunk_cells) { fail Damaged.out_of_range }
  (at, input.bytes(2 * palette_size).load_le16s(block => block))
}

inline fn read_blocks(edit input: Cursor, types: [Block]) -> List<Block> {
  require 1 <= types.size <= chunk_cells
  claim if succeeds { result.size == chunk_cells }
  claim every blocks: List<Block> {
    if is_rest_of_chunk(old input.rest, types, blocks) {
      succeeds and result == blocks and input.is_at_end()
    }
  }

  planes = input.bytes(plane_size * plane_count(types.size))
  if types.size <= entry_count {
    blocks_of_few(types, planes)
  } else {
    blocks_of_many(types, planes)
  }
}

fn blocks_of_few(types: [Block], planes: [u8]) -> List<Block> {
  require 1 <= types.size <= entry_count, planes.size <= 6 * plane_size
  claim every sent: List<Block> {
    if holds_blocks(planes, types, sent) { succeeds and result == sent }
  }

  var blocks = List.filled(chunk_cells, types[0])
  if types.size == 1 { return blocks }

  var entries = [u8(0); chunk_cells], padded = [Block(0); entry_count]
  highest = cells.read_planes(planes, edit entries)
  prove every sent: List<Block> {
    every cell: Cell {
      if holds_blocks(planes, types, sent) {
        sent.size == chunk_cells and types.get(entries[cell]) == sent[cell]
      }
    }
  } by {
    format.is_read(planes, types, sent, cell, entries[cell])
  }

  if highest >= types.size { fail Damaged.out_of_range }
  padded[..types.size].copy_from(types)
  cells.write_blocks(entries, padded, edit blocks)
  blocks
}

fn blocks_of_many(types: [Block], planes: [u8]) -> List<Block> {
  require planes.size <= 12 * plane_size
  claim every sent: List<Block> {
    if holds_blocks(planes, types, sent) { succeeds and result == sent }
  }

  var indexes = [u16(0); chunk_cells]
  for bit in 0..planes.size / plane_size {
    invariant every cell: Cell {
      every plane in 0..16 {
        has_bit(indexes[cell], plane) == (plane < bit and plane_has(planes, plane, cell))
      }
    }

    add_plane(planes[plane_size * bit..plane_size * (bit + 1)], u16(1) << bit, edit indexes)
  }

  prove every sent: List<Block> {
    every cell: Cell {
      if holds_blocks(planes, types, sent) {
        sent.size == chunk_cells and types.get(indexes[cell]) == sent[cell]
      }
    }
  } by {
    format.is_read(planes, types, sent, cell, indexes[cell])
  }

  indexes.map(index => types.get(index) else fail Damaged.out_of_range)
}

fn read_chunk_coordinate(edit input: Cursor) -> ChunkCoordinate {
  claim every coordinate: ChunkCoordinate {
    if (old input.rest).starts_with(format.bytes_of(coordinate)) {
      succeeds and result == coordinate and input.rest == (old input.rest)[4..]
    }
  }

  ChunkCoordinate.of(i32.wrap(input.le32())) else fail Damaged.out_of_range
}

simd fn add_plane(plane: [u8], bit: u16, edit indexes: [u16; chunk_cells]) {
  require plane.size == plane_size
  claim every cell: Cell {
    indexes[cell] == (old indexes)[cell] | if plane_has(plane, 0, cell) { bit } else { 0 }
  }

  for row in 0..plane_size / 2 {
    invariant every cell: Cell {
      indexes[cell]
        == (old indexes)[cell] | if cell < 16 * row and plane_has(plane, 0, cell) { bit } else { 0 }
    }

    bits = plane.load_le16(2 * row)
    prove every k in 0..16 {
      (bits & (u16(1) << k) != 0) == plane_has(plane, 0, 16 * row + k)
    }

    for k in 0..16 {
      indexes[16 * row + k] |= if bits & (u16(1) << k) != 0 { bit } else { 0 }
    }
  }
}

fn read_update(edit input: Cursor) -> Packet {
  spec packet = [u8(update_tag)] + old input.rest

  claim every sent: List<Change> {
    if packet == update_bytes(sent) { succeeds and result == :update(sent) and input.is_at_end() }
  }

  // Nothing is reserved for the count, which may be a lie.
  var changes = List<Change>(), at = origin
  count = input.varint_size()
  for done in 0..count {
    invariant every sent: List<Change> {
      if packet == update_bytes(sent) {
        count == sent.size
          and changes == sent[..done]
          and input.rest == changes_bytes(sent[done..], at)
      }
    }

    change = read_change(edit input, at)
    changes.push(change)
    at = change.at
  }

  :update(changes)
}

inline fn read_change(edit input: Cursor, last: Position) -> Change {
  claim every sent: Change {
    if (old input.rest).starts_with(change_bytes(sent, last)) {
      succeeds and result == sent and old input.rest == change_bytes(sent, last) + input.rest
    }
  }

  at = Position {
    x: read_coordinate(edit input, last.x),
    y: read_coordinate(edit input, last.y),
    z: read_coordinate(edit input, last.z),
  }

  Change { at, block: Block.of(input.varint()) else fail Damaged.out_of_range }
}

fn read_coordinate(edit input: Cursor, last: i32) -> i32 {
  claim every sent: i32 {
    if (old input.rest).starts_with(format.step_bytes(sent - last)) {
      succeeds and result == sent and old input.rest == format.step_bytes(sent - last) + input.rest
    }
  }

  prove every sent: i32 {
    if input.rest.starts_with(format.step_bytes(sent - last)) {
      leb128.end(input.rest, 0) == format.step_bytes(sent - last).size
        and leb128.from_zigzag(leb128.first(input.rest)) == sent - last
    }
  } by {
    zigzags_agree(sent - last)
  }

  i32.of(i128(last) + input.zigzag_varint()) else fail Damaged.out_of_range
}
