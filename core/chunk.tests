// The claims would also hold of a chunk that overflowed sooner, which would be slower and larger.
import ./mine { Mine }

const home = ChunkPosition { x: 0, y: 0, z: 0 }

fn blocks_with(type_count: Int) -> List<Block> {
  List.filled_by(chunk_cells, cell => Block(1 + cell % (type_count + 1)))
}

test "a chunk only overflows with more than 63 types besides rock" {
  expect Chunk.new(blocks_with(63), 1).overflow is none
  expect Chunk.new(blocks_with(64), 1).overflow is not none

  var chunk = Chunk.filled(1, 1)
  for cell in 0..63 { chunk.set(cell, Block(100 + cell), false) }
  expect chunk.overflow is none
  chunk.set(63, 163, false)
  expect chunk.overflow is not none
}

test "types that come and go don't overflow a chunk" {
  var chunk = Chunk.filled(1, 1)
  for n in 0..500 { chunk.set(n % 62, Block(100 + n), false) }
  expect chunk.overflow is none
}

fn has_byte_cells(world: Mine, at: ChunkPosition) -> Bool {
  world.chunks.mixed(at) is some(chunk) and chunk.overflow is none
}

test "a chunk with 63 types can trade the last block of one for a new type" {
  var world = Mine.new(Catalog.new(1, [], []))
  _ = world.load(
    home,
    List.filled_by(chunk_cells, cell => Block(if cell < 63 { 100 + cell } else { 1 })),
  )
  _ = world.set_block(home.position_of(5), 999)
  expect has_byte_cells(world, home)
}

test "a batch can replace a chunk's 40 types with 40 others" {
  var world = Mine.new(Catalog.new(1, [], []))
  _ = world.load(home, blocks_with(40))
  _ = world.set_blocks(List.filled_by(chunk_cells, cell => {
    Change { at: home.position_of(cell), block: Block(100 + cell % 40) }
  }))

  expect has_byte_cells(world, home)
}
