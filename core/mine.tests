// When a mine's calls leave a chunk overflowed. The claims would also hold if it overflowed sooner,
// which would be slower and larger.
import random
import ../tests/helpers { origin }
import ./grid { Edit }

fn has_byte_cells(world: Mine, at: ChunkPosition) -> Bool {
  world.chunks.mixed(at) is some(chunk) and not chunk.has_overflowed()
}

test "a chunk with 63 types can trade the last block of one for a new type" {
  var world = Mine.new(Catalog.new(1, [], []))
  _ = world.load(
    origin,
    List.filled_by(chunk_cells, cell => Block(if cell < 63 { 100 + cell } else { 1 })),
  )
  _ = world.set_block(origin.position_of(5), 999)
  expect has_byte_cells(world, origin)
}

test "a batch can replace a chunk's 40 types with 40 others" {
  var world = Mine.new(Catalog.new(1, [], []))
  _ = world.load(origin, List.filled_by(chunk_cells, cell => Block(1 + cell % 41)))
  _ = world.set_blocks(List.filled_by(chunk_cells, cell => {
    Change { at: origin.position_of(cell), block: Block(100 + cell % 40) }
  }))

  expect has_byte_cells(world, origin)
}

fn is_crowded(blocks: [Block]) -> Bool { Set.of(blocks).count(block => block != 1) > 63 }

// Each edit is to one of a chunk's first few cells, so their number limits its types. One type in
// ten is transparent, and three in ten are secrets.
test "a chunk has overflowed just if some call left it with more than 63 types" (seed: u64) {
  var rng = random.new(seed)
  types = List.filled_by([100, 3000][rng.below(2)], n => Block(1 + n))
  var world =
    Mine.new(Catalog.new(1, types.filter(n => n % 10 == 0), types.filter(n => n % 10 > 6)))

  homes = [origin, ChunkPosition { ..origin, x: 1 }]
  spans = homes.map(_ => [40, 62, 63, 63, 64, 66][rng.below(6)])
  var model =
    spans.map(span => rng.sample(types, min(span, 63)) + List.filled(max(span - 63, 0), Block(1)))
  var was_crowded = [false, false]
  for n, at in homes {
    _ = world.load(at, model[n] + List.filled(chunk_cells - spans[n], Block(1)))
  }

  for _ in 0..12 {
    var edits = List<Change>()
    for _ in 0..[1, 1, 1, 5, 300][rng.below(5)] {
      n = rng.below(2)
      (cell, block) = (rng.below(spans[n]), types[rng.below(types.size)])
      model[n][cell] = block
      edits.push(Change { at: homes[n].position_of(cell), block })
    }

    if edits is [only] {
      _ = world.set_block(only.at, only.block)
    } else {
      _ = world.set_blocks(edits)
    }

    for n, at in homes {
      if is_crowded(model[n]) { was_crowded[n] = true }
      expect has_byte_cells(world, at) == not was_crowded[n]
      for cell, block in model[n] { expect world.true_block(at.position_of(cell)) == block }
    }
  }
}

// Whether some blocks, each with its host, need more entries or more pairs than a chunk has. The
// types from 2 to 9 are secrets.
fn is_crowded_with_hosts(blocks: [(Block, Block)]) -> Bool {
  pairs = Set.of(blocks.filter(((block, host)) => block <= 9 and host != 1))
  pairs.size > 32 or is_crowded(blocks.map(one => one.0) + pairs.map(pair => pair.1))
}

test "a chunk with hosts has overflowed just if some call left it with too many" (seed: u64) {
  var rng = random.new(seed), world = Mine.new(Catalog.new(1, [], [2, 3, 4, 5, 6, 7, 8, 9]))

  // The chunk starts at or near both limits, with up to 33 secrets and then some other types.
  (secrets, others) = (rng.between(30, 33), [0, 20, 22, 24, 50][rng.below(5)])
  host_count = [4, 5, 500][rng.below(3)]
  var model = List.filled_by(secrets, n => (Block(2 + n % 8), Block(1000 + n / 8)))
    + List.filled_by(others, n => (Block(100 + n), Block(1)))
  rest = List.filled(chunk_cells - model.size, Block(1))
  _ = world.load(origin, model.map(one => one.0) + rest, model.map(one => one.1) + rest)

  var was_crowded = is_crowded_with_hosts(model)
  for _ in 0..12 {
    var edits = List<Edit>()
    for _ in 0..[1, 1, 1, 5, 100][rng.below(5)] {
      cell = rng.below(model.size)
      block = Block(if cell < secrets { rng.between(2, 9) } else { rng.between(100, 600) })
      host = Block(1000 + rng.below(host_count))
      model[cell] = (block, if cell < secrets { host } else { 1 })
      edits.push(Edit { at: origin.position_of(cell), block, host })
    }

    if edits is [only] {
      _ = world.set_block(only.at, only.block, only.host)
    } else {
      (changes, hosts) = edit_shapes.split(edits, world.catalog)
      _ = world.set_blocks(changes, hosts)
    }

    if is_crowded_with_hosts(model) { was_crowded = true }
    expect has_byte_cells(world, origin) == not was_crowded
    for cell, (block, host) in model {
      expect world.true_block(origin.position_of(cell)) == block
      expect world.shown_block(origin.position_of(cell))
        == if cell < secrets { host } else { block }
    }
  }
}
