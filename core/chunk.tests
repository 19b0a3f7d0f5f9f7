// The claims would also hold of a chunk that overflowed sooner, which would be slower and larger.

fn blocks_with(type_count: Int) -> List<Block> {
  List.filled_by(chunk_cells, cell => Block(1 + cell % (type_count + 1)))
}

test "a chunk only overflows with more than 63 types besides rock" {
  expect Chunk.new(blocks_with(63), 1).overflow is none
  expect Chunk.new(blocks_with(64), 1).overflow is not none

  var chunk = Chunk.filled(1, 1)
  for cell in 0..63 { chunk.set(cell, Block(100 + cell), false) }
  expect chunk.overflow is none
  chunk.set(63, 163, false)
  expect chunk.overflow is not none
}

test "types that come and go don't overflow a chunk" {
  var chunk = Chunk.filled(1, 1)
  for n in 0..500 { chunk.set(n % 62, Block(100 + n), false) }
  expect chunk.overflow is none
}
