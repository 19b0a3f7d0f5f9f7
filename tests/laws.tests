// The spec's two promises, on worlds whose secrets change how their chunks are kept.
import random
import ../veil { Block, Edit, Side, World, chunk_cells, update_packet }
import ./helpers { chunk_position, filled, new_world, origin, position }
import ./plain { PlainWorld, air, dirt, point_in, rock }

// With 100 secret types, a chunk that has them can overflow its legend while its twin doesn't.
const many_secrets = List.filled_by(100, n => Block(1000 + n))

fn expect_sent_alike(world: World, twin: World) {
  expect world.chunk_packet(origin) == twin.chunk_packet(origin)
  expect world.fingerprint(origin) == twin.fingerprint(origin)
}

test "no packet tells two worlds apart that differ only in buried secrets" (seed: u64) {
  var rng = random.new(seed), blocks = filled(rock), twin_blocks = filled(rock)
  secrets = many_secrets[..[1, 5, 62, 63, 64, 100][rng.below(6)]]
  others = List.filled_by([0, 1, 30, 63][rng.below(4)], n => Block(2 * n))

  // The bottom layer has what's transparent, so nothing above the second is exposed.
  for cell in 0..chunk_cells {
    if cell < 256 and not others.is_empty() {
      blocks[cell] = others[rng.below(others.size)]
      twin_blocks[cell] = blocks[cell]
    } else if cell >= 512 and rng.chance(0.3) {
      twin_blocks[cell] = secrets[rng.below(secrets.size)]
    }
  }

  var world = World.new(rock, [air], many_secrets), twin = copy world
  expect world.load(origin, blocks) == twin.load(origin, twin_blocks)
  for block in [rock, dirt, air, secrets[0], rock] {
    at = position((rng.below(16), 0, rng.below(16)))
    expect_sent_alike(world, twin)
    expect update_packet(world.set_block(at, block)) == update_packet(twin.set_block(at, block))

    // Only the twin has a secret buried here.
    buried = position((rng.below(16), 2 + rng.below(14), rng.below(16)))
    expect twin.set_block(buried, many_secrets[rng.below(100)]) == []
  }

  expect_sent_alike(world, twin)
}

// One world has only ground. Its twin has secrets in that ground, which may overflow its chunk.
test "no packet of a session tells a buried secret from its host" (seed: u64) {
  var rng = random.new(seed), world = World.new(rock, [air], many_secrets), twin = copy world
  secrets = many_secrets[..[1, 8, 9, 100][rng.below(4)]]
  hosts = List.filled_by([1, 5, 6, 70][rng.below(4)], n => Block(1 + n))
  ground = List.filled_by(chunk_cells, _ => hosts[rng.below(hosts.size)])

  // Only the bottom layer is dug, so nothing above the second is exposed.
  share = [0.002, 0.3, 1.0][rng.below(3)]
  blocks = List.filled_by(chunk_cells, cell => {
    if cell >= 512 and rng.chance(share) { secrets[rng.below(secrets.size)] } else { ground[cell] }
  })

  expect world.load(origin, ground) == twin.load(origin, blocks, ground)
  for block in [air, secrets[0], dirt, air, secrets[0], air] {
    expect_sent_alike(world, twin)
    dig = Edit { at: position((rng.below(3), 0, 0)), block, host: hosts[rng.below(hosts.size)] }
    var edits: List<Edit> = [dig], twin_edits = copy edits
    for _ in 0..[0, 1, 40][rng.below(3)] {
      (at, host) = (origin.position_of(rng.between(512, 600)), hosts[rng.below(hosts.size)])
      edits.push(Edit { at, block: host })
      twin_edits.push(Edit { at, block: secrets[rng.below(secrets.size)], host })
    }

    expect update_packet(world.set_blocks_with_hosts(edits))
      == update_packet(twin.set_blocks_with_hosts(twin_edits))

    (at, host) = (origin.position_of(rng.between(512, 600)), Block(200 + rng.below(3)))
    expect world.set_block(at, host) == twin.set_block(at, secrets[0], host)
  }

  expect_sent_alike(world, twin)
}

test "a block that's exposed, or isn't a secret, is shown as it really is" (seed: u64) {
  var rng = random.new(seed), world = new_world(), model = PlainWorld {}
  side = Side.all[rng.below(6)]
  for at in [(0, 0, 0), (Int(side.x), Int(side.y), Int(side.z))] {
    model.chunks[at] = helpers.random_chunk(edit rng)
    _ = world.load(chunk_position(at), model.chunks[at])
  }

  for index, block in model.chunks[(0, 0, 0)] {
    at = point_in((0, 0, 0), index)
    if model.is_exposed(at) or not plain.secret.has(block) {
      expect world.shown_block(position(at)) == block
    }
  }
}
