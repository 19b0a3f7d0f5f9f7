fn expect_right_palette(blocks: [Block; chunk_cells]) {
  var indexes = [u16(9); chunk_cells]
  palette = build(blocks, edit indexes)
  expect palette == Set.of(blocks).keys().sorted()
  expect indexes.map(index => palette[index]) == blocks[..]
}

fn repeating(types: [Block]) -> [Block; chunk_cells] {
  var blocks = [Block(0); chunk_cells]
  for cell in 0..chunk_cells { blocks[cell] = types[cell % types.size] }
  blocks
}

test "a palette has each of the chunk's types once, in order" (first: Block, others: [Block]) {
  expect_right_palette(repeating([first] + others))
}

test "palettes on both sides of the switch to a table, and the largest" {
  size = each(1, 2, max_passes - 1, max_passes, max_passes + 1, 257, chunk_cells)
  expect_right_palette(repeating(List.filled_by(size, i => Block(i))))
  expect_right_palette(repeating(List.filled_by(size, i => Block(65_535 - 16 * i))))
}

test "a type that's only in the first or the last cell is found" {
  var blocks = [Block(7); chunk_cells]
  blocks[each(0, chunk_cells - 1)] = each(0, 65_535)
  expect_right_palette(blocks)
}
