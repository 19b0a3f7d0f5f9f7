// The claims would also hold of a chunk that overflowed sooner, which would be slower and larger.
import ../tests/helpers { origin }

fn blocks_with(type_count: Int) -> List<Block> {
  List.filled_by(chunk_cells, cell => Block(1 + cell % (type_count + 1)))
}

test "a chunk only overflows with more than 63 types besides rock" {
  expect Chunk.new(blocks_with(63), 1).overflow is none
  expect Chunk.new(blocks_with(64), 1).overflow is not none

  var chunk = Chunk.filled(1, 1)
  for cell in 0..63 { chunk.set(cell, Block(100 + cell), false) }
  expect chunk.overflow is none
  chunk.set(63, 163, false)
  expect chunk.overflow is not none
}

test "types that come and go don't overflow a chunk" {
  var chunk = Chunk.filled(1, 1)
  for n in 0..500 { chunk.set(n % 62, Block(100 + n), false) }
  expect chunk.overflow is none
}

// Buries a secret of one of eight types.
fn Chunk.bury(edit self, cell: Cell, secret: Int, host: Int) {
  @set(cell, Block(2 + secret % 8), true)
  @set_host(cell, Block(host))
}

test "a chunk with 63 types has room for eight secrets in each of four hosts, and no more" {
  var chunk = Chunk.filled(1, 1)
  for n in 0..55 { chunk.set(1000 + n, Block(100 + n), false) }
  for cell in 0..1000 { chunk.bury(cell, cell, 100 + cell / 8 % 4) }

  // A secret in plain rock needs no pair.
  chunk.set(2000, 2, true)
  expect chunk.overflow is none
  chunk.bury(2001, 0, 104)
  expect chunk.overflow is not none

  for cell in 0..1000 {
    expect chunk.true_block(cell) == 2 + cell % 8 and chunk.host(cell) == 100 + cell / 8 % 4
  }

  expect chunk.shown_blocks()[2000..2002] == [1, 104]
}

test "hosts that come and go don't overflow a chunk, or disturb those that stay" {
  var chunk = Chunk.filled(1, 1)
  chunk.bury(99, 0, 50)
  chunk.set_hidden(99, false)
  for n in 0..500 { chunk.bury(n % 31, n, 100 + n) }
  expect chunk.overflow is none
  expect chunk.shown_block(99) == 2 and chunk.host(99) == 50
  for n in 469..500 {
    expect chunk.true_block(n % 31) == 2 + n % 8 and chunk.shown_block(n % 31) == 100 + n
  }
}

test "a chunk's packet has the hosts of its hidden secrets, and no others" {
  var chunk = Chunk.filled(1, 1), shown = [Block(1); chunk_cells]
  for cell in 0..each(3, 32, 33, 200) {
    chunk.bury(cell, 0, 100 + cell)
    if cell % 3 == 0 { chunk.set_hidden(cell, false) }
    shown[cell] = Block(if cell % 3 == 0 { 2 } else { 100 + cell })
  }

  expect chunk.shown_blocks() == shown and chunk.packet(origin) == wire.encode_chunk(origin, shown)
}

test "a chunk that overflows with no hosts takes no room for them" {
  var chunk = Chunk.filled(1, 1)
  for cell in 0..100 { chunk.set(cell, Block(100 + cell), true) }
  expect chunk.overflow is some(full) and full.hosts is none
}
