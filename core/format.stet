// The packets and the fingerprint that README.md describes, for the claims on the code that writes
// and reads them.
import leb128
import ./grid { Block, Cell, Change, ChunkPosition, Position, chunk_cells }

// ## An update

pub spec fn update_bytes(changes: [Change]) -> List<u8> {
  [2] + leb128.encoding(changes.size) + changes_bytes(changes, Position { x: 0, y: 0, z: 0 })
}

pub spec fn changes_bytes(changes: [Change], last: Position) -> List<u8> {
  first = changes.first() else return []
  change_bytes(first, last) + changes_bytes(changes[1..], first.at)
}

pub spec fn change_bytes(change: Change, last: Position) -> List<u8> {
  opaque

  step_bytes(change.at.x - last.x)
    + step_bytes(change.at.y - last.y)
    + step_bytes(change.at.z - last.z)
    + leb128.encoding(change.block)
}

pub spec fn step_bytes(step: Int) -> List<u8> { leb128.encoding(zigzag(step)) }

pub spec fn zigzag(step: Int) -> Int {
  if step < 0 { -2 * step - 1 } else { 2 * step }
}

// ## A chunk

// This says what every byte is, in terms of the blocks alone.
pub spec fn is_chunk_packet(packet: [u8], at: ChunkPosition, blocks: [Block]) -> Bool {
  opaque

  has_layout(packet, at, palette_of(blocks), blocks)
}

pub spec fn has_layout(packet: [u8], at: ChunkPosition, types: [Block], blocks: [Block]) -> Bool {
  has_header(packet, at, types) and are_planes_of(packet[15 + 2 * types.size..], types, blocks)
}

pub spec fn has_header(packet: [u8], at: ChunkPosition, types: [Block]) -> Bool {
  1 <= types.size <= chunk_cells
    and packet.size >= 15 + 2 * types.size
    and packet[..13] == [1] + bytes_of(at.x) + bytes_of(at.y) + bytes_of(at.z)
    and has_le16(packet, 13, u16(types.size))
    and every i in 0..types.size { has_le16(packet, 15 + 2 * i, types[i]) }
}

pub spec fn bytes_of(coordinate: i32) -> List<u8> {
  n = u32.wrap(coordinate)
  [u8.wrap(n), u8.wrap(n >> 8), u8.wrap(n >> 16), u8.wrap(n >> 24)]
}

pub spec fn are_planes_of(planes: [u8], types: [Block], blocks: [Block]) -> Bool {
  blocks.size == chunk_cells
    and types.size <= chunk_cells
    and planes.size % 512 == 0
    and is_bit_count(planes.size / 512, types.size)
    and every cell: Cell {
      every index in 0..types.size {
        types[index] != blocks[cell] or spells(planes, cell, u16(index))
      }
    }
}

// Whether this is the fewest bits that tell `count` things apart.
pub spec fn is_bit_count(bits: Int, count: Int) -> Bool {
  0 <= bits <= 12 and count <= 1 << bits and (bits == 0 or 1 << (bits - 1) < count)
}

// Whether each plane has its bit of a cell's index.
pub spec fn spells(planes: [u8], cell: Cell, index: u16) -> Bool {
  every bit in 0..planes.size / 512 { plane_has(planes, bit, cell) == has_bit(index, bit) }
}

pub spec fn plane_has(planes: [u8], plane: Int, cell: Cell) -> Bool {
  planes.get(512 * plane + cell / 8) is some(byte) and has_bit(byte, cell % 8)
}

// Whether a list has each type that's among some blocks, in ascending order, and no other.
pub spec fn is_palette_of(types: [Block], blocks: [Block]) -> Bool {
  is_ascending(types)
    and (every block in types { blocks.has(block) })
    and every block in blocks { types.has(block) }
}

pub spec fn is_ascending(types: [Block]) -> Bool {
  every j in 0..types.size {
    every i in 0..j { types[i] < types[j] }
  }
}

pub spec fn palette_of(blocks: [Block]) -> List<Block> {
  opaque

  claim is_palette_of(result, blocks)

  types_below(blocks, 1 << 16)
}

spec fn types_below(blocks: [Block], limit: Int) -> List<Block> {
  require 0 <= limit <= 1 << 16
  claim is_ascending(result)
  claim every block in result { block < limit and blocks.has(block) }
  claim every block in blocks { block >= limit or result.has(block) }

  if limit == 0 { return [] }
  last = Block(limit - 1)
  types_below(blocks, limit - 1) + if blocks.has(last) { [last][..] } else { [] }
}

// An encoder needs to find a palette, and give each cell its type's place there.
pub proof fn is_written(
  packet: [u8],
  at: ChunkPosition,
  types: [Block],
  blocks: [Block],
  indexes: [u16],
) {
  spec planes = packet[15 + 2 * types.size..]

  require has_header(packet, at, types), is_palette_of(types, blocks)
  require blocks.size == chunk_cells, indexes.size == chunk_cells
  require planes.size % 512 == 0, is_bit_count(planes.size / 512, types.size)
  require every cell: Cell {
    types.get(indexes[cell]) == blocks[cell] and spells(planes, cell, indexes[cell])
  }

  claim is_chunk_packet(packet, at, blocks)

  same_members_sorted(types, palette_of(blocks), (a, b) => a < b)
}

// Whether the planes give a cell this index, and no bit of it is beyond them.
pub spec fn is_index_in(planes: [u8], cell: Cell, index: u16) -> Bool {
  every bit in 0..16 {
    has_bit(index, bit) == (bit < planes.size / 512 and plane_has(planes, bit, cell))
  }
}

pub spec fn holds_blocks(planes: [u8], types: [Block], blocks: [Block]) -> Bool {
  opaque

  are_planes_of(planes, types, blocks) and every block in blocks { types.has(block) }
}

// A decoder needs to find each cell's index, and look it up.
pub proof fn is_read(planes: [u8], types: [Block], blocks: [Block], cell: Cell, index: u16) {
  claim if holds_blocks(planes, types, blocks) and is_index_in(planes, cell, index) {
    blocks.size == chunk_cells and types.get(index) == blocks[cell]
  }

  if holds_blocks(planes, types, blocks)
      and is_index_in(planes, cell, index)
      and types.find(blocks[cell]) is some(place) {
    prove every bit in planes.size / 512..16 { not has_bit(u16(place), bit) }
    bits_decide(index, u16(place))
  }
}

// So nothing but the blocks can have a say in a packet's bytes.
pub proof fn packet_is_unique(a: [u8], b: [u8], at: ChunkPosition, blocks: [Block]) {
  require is_chunk_packet(a, at, blocks), is_chunk_packet(b, at, blocks)
  claim a == b

  types = palette_of(blocks)
  start = 15 + 2 * types.size
  planes_are_unique(a[start..], b[start..], types, blocks)
}

proof fn planes_are_unique(a: [u8], b: [u8], types: [Block], blocks: [Block]) {
  require are_planes_of(a, types, blocks),
    are_planes_of(b, types, blocks),
    is_palette_of(types, blocks)
  claim a == b

  prove every i in 0..a.size { a[i] == b[i] } by {
    prove every k in 0..8 { has_bit(a[i], k) == has_bit(b[i], k) } by {
      prove plane_has(a, i / 512, 8 * (i % 512) + k) == plane_has(b, i / 512, 8 * (i % 512) + k)
    }
  }
}

proof fn bits_decide(a: u16, b: u16) {
  require every k in 0..16 { has_bit(a, k) == has_bit(b, k) }
  claim a == b
}

// ## A fingerprint

pub spec fn fingerprint_of(blocks: [Block]) -> u64 {
  last = blocks.last() else return 14695981039346656037
  u64((fingerprint_of(blocks[..blocks.size - 1]) ^ last) * 1099511628211 % (1 << 64))
}
