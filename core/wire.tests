import ../tests/plain { chunk_bytes }

const somewhere = ChunkPosition { x: 1, y: -2, z: 258 }
const header: List<u8> = [1, 1, 0, 0, 0, 254, 255, 255, 255, 2, 1, 0, 0]

fn blocks_by(block_at: fn(Int) -> Int) -> [Block; chunk_cells] {
  var blocks = [Block(0); chunk_cells]
  for cell in 0..chunk_cells { blocks[cell] = Block(block_at(cell)) }
  blocks
}

test "a chunk's format, worked by hand" {
  expect encode_chunk(somewhere, blocks_by(_ => 300)) == header + [1, 0, 44, 1]

  // Cell 0 has index 2, cell 9 has index 1, and the rest have 0.
  blocks = blocks_by(cell => if cell == 0 { 9 } else if cell == 9 { 7 } else { 5 })
  rest = List.filled(510, u8(0))
  expect encode_chunk(somewhere, blocks)
    == header + [3, 0, 5, 0, 7, 0, 9, 0] + [0, 2] + rest + [1, 0] + rest
}

test "chunks of every width match the plain encoder, and read back" {
  size = min((1 << each(0..13)) + each(0, 1), chunk_cells)
  blocks = blocks_by(cell => 65_535 - cell * 1237 % 4096 % size * 13)
  packet = encode_chunk(somewhere, blocks)
  expect packet == chunk_bytes((somewhere.x, somewhere.y, somewhere.z), blocks)
  expect decode(packet) == :chunk(somewhere, blocks.list())
}

test "any chunk reads back" (at: ChunkPosition, first: Block, others: [Block]) {
  types = [first] + others
  blocks = blocks_by(cell => types[cell * cell / 7 % types.size])
  expect decode(encode_chunk(at, blocks)) == :chunk(at, blocks.list())
}

test "a chunk that's cut short or runs on is refused" {
  packet = encode_chunk(somewhere, blocks_by(cell => cell % 3))
  for size in 0..packet.size { expect decode(packet[..size]) fails :truncated }
  expect decode(packet + [0]) fails :trailing_bytes
}

test "a chunk with an impossible number is refused" {
  expect decode([0]) fails :unknown_tag
  expect decode([1, 0, 0, 0, 8]) fails :out_of_range
  expect decode(header + [0, 0]) fails :out_of_range
  expect decode(header + [1, 16]) fails :out_of_range
  expect decode(header + [3, 0, 5, 0, 7, 0, 9, 0] + List.filled(1024, u8(255))) fails :out_of_range
}

test "one cell that's just past the palette's end is refused, at every width" {
  (size, cell) = ((1 << each(1..12)) + 1, each(0, 77, chunk_cells - 1))
  var packet = encode_chunk(somewhere, blocks_by(other => if other == cell {
    size - 1
  } else {
    (other + 1) % 2048 % size
  }))

  // The cell has the last index, which is a power of two, and this adds 1 to it.
  packet[15 + 2 * size + cell / 8] |= u8(1) << (cell % 8)
  expect decode(packet) fails :out_of_range
}

test "an update's format, worked by hand" {
  update = [
    Change { at: Position { x: 64, y: -1, z: 0 }, block: 0 },
    Change { at: Position { x: 65, y: -1, z: -2 }, block: 300 },
  ]

  expect encode_update(update) == [2, 2, 128, 1, 1, 0, 0, 2, 0, 3, 172, 2]
  expect encode_update([]) == [2, 0]
}

test "any update reads back, unless it's cut short or runs on" (update: List<Change>) {
  packet = encode_update(update)
  expect decode(packet) == :update(update)
  for size in 0..min(packet.size, 60) { expect decode(packet[..size]) fails :truncated }
  expect decode(packet[..packet.size - 1]) fails :truncated
  expect decode(packet + [0]) fails :trailing_bytes
}

test "an update with an impossible number is refused" {
  expect decode([2, 1, 128, 128, 128, 128, 16, 0, 0, 0]) fails :out_of_range  // x is 2^31.
  expect decode([2, 1, 0, 0, 0, 128, 128, 4]) fails :out_of_range  // The block is 65,536.
  expect decode([2, 255, 255, 255, 255, 255, 1, 0, 0, 0, 0]) fails :truncated
}

test "a packet that no encoder would write is read, if it has only one meaning" {
  // These palettes are out of order, repeat a type, or have one that no cell uses.
  types: [u8; 4] = each([7, 0, 5, 0], [7, 0, 7, 0], [7, 0, 9, 0])
  expect decode(header + [2, 0] + types[..] + List.filled(plane_size, u8(0)))
    == :chunk(somewhere, List.filled(chunk_cells, Block(7)))

  // The count and the block each take a byte more than they need.
  expect decode([2, 129, 0, 0, 0, 0, 135, 0]) == :update([Change { at: origin, block: 7 }])
}

test "a number may be padded to ten bytes, and no further" {
  // This is the count, x, y, z or the block.
  which = each(0..5)
  numbers: [u8; 5] = [1, 0, 0, 0, 7]
  (before, after) = ([2] + numbers[..which] + [128 + numbers[which]], [0] + numbers[which + 1..])
  expect decode(before + List.filled(8, u8(128)) + after)
    == :update([Change { at: origin, block: 7 }])
  expect decode(before + List.filled(9, u8(128)) + after) fails :out_of_range
}
