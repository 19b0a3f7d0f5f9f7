test "a block type is ordinary unless it's listed" {
  catalog = Catalog.new(1, [0, 65_535, 0], [7, 7])
  expect catalog.kind(0) == :transparent and catalog.kind(65_535) == :transparent
  expect catalog.kind(7) == :secret
  expect catalog.kind(1) == :ordinary and catalog.kind(8) == :ordinary
}

test "lists that would give a secret away are refused" {
  expect Catalog.new(1, [0, 1], [7]) fails :transparent_rock(1)
  expect Catalog.new(1, [0, 7], [6, 7]) fails :transparent_secret(7)
}

test "the lists may be empty, and listing the rock as a secret makes no difference" {
  expect Catalog.new(1, [], []).kind(0) == :ordinary
  expect Catalog.new(1, [0], [1]).kind(1) == :ordinary
}

test "a host that's transparent or secret stands for plain rock" {
  catalog = Catalog.new(1, [0], [7])
  expect [0, 1, 7, 8].map(given => catalog.host_from(Block(given))) == [1, 1, 1, 8]
}
