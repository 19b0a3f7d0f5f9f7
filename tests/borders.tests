// Secrets that are exposed or covered from the other side of a chunk's border.
import random
import ../veil { Side }
import ./helpers {
  change, changes, chunk_position, filled, new_world, origin, position, random_chunk,
}
import ./plain { PlainWorld, air, differences, dirt, gem, gold, rock, water }

test "an arriving chunk reveals what it touches, and hides it again when it leaves" {
  var world = new_world()
  east = chunk_position((1, 0, 0))
  expect world.load(origin, filled(rock, [((15, 3, 4), gem), ((15, 3, 5), gold)])) == []
  expect world.load(east, filled(rock, [((0, 3, 4), air)])) == [change((15, 3, 4), gem)]
  expect world.unload(east) == [change((15, 3, 4), rock)]
  expect world.unload(east) fails :not_loaded(_)
}

test "a secret that's exposed from elsewhere is neither revealed twice nor hidden" {
  var world = new_world()
  (east, above) = (chunk_position((1, 0, 0)), chunk_position((0, 1, 0)))
  _ = world.load(origin, filled(rock, [((15, 15, 4), gem)]))
  expect world.load(east, filled(air)) == [change((15, 15, 4), gem)]
  expect world.load(above, filled(air)) == []
  expect world.unload(east) == []
  expect world.unload(above) == [change((15, 15, 4), rock)]
}

test "a chunk of air among six of gems reveals a whole face of each" {
  var world = new_world()
  for side in Side.all {
    _ = world.load(chunk_position((side.x, side.y, side.z)), filled(gem))
  }

  expect world.load(origin, filled(air)).size == 6 * 256
}

test "the world doesn't wrap around" {
  (x, y, z) = each((1, 0, 0), (0, 1, 0), (0, 0, 1))
  (first, last) = (-(1 << 27), (1 << 27) - 1)
  var world = new_world()
  _ = world.load(chunk_position((x * last, y * last, z * last)), filled(gem))
  expect world.load(chunk_position((x * first, y * first, z * first)), filled(air)) == []
  expect world.shown_blocks(chunk_position((x * last, y * last, z * last)))[..] == filled(rock)
}

test "a secret beside a chunk of one type is revealed and hidden by edits to that chunk" {
  side = each(Side.all)
  var world = new_world()
  (home, next) = (chunk_position((0, 0, 0)), chunk_position((side.x, side.y, side.z)))
  inside = (7 + 15 * side.x, 7 + 15 * side.y, 7 + 15 * side.z)
  edge = (Int(inside.0.clamp(0, 15)), Int(inside.1.clamp(0, 15)), Int(inside.2.clamp(0, 15)))
  across = (edge.0 + side.x, edge.1 + side.y, edge.2 + side.z)

  // The secret is there from the start, or is placed before or after its neighbor gets cells.
  order = each(0..3)
  _ = world.load(next, filled(dirt))
  _ = world.load(home, filled(rock, if order == 0 { [(edge, gem)][..] } else { [] }))
  if order == 2 { _ = world.set_block(position(across), rock) }
  expect world.set_block(position(edge), gem) == []

  expect world.set_block(position(across), air).has(change(edge, gem))
  expect world.set_block(position(across), dirt).has(change(edge, rock))
}

test "a short session across one border" {
  var world = new_world()
  east = chunk_position((1, 0, 0))
  _ = world.load(origin, filled(rock, [((15, 3, 4), gem), ((15, 3, 5), gold), ((2, 2, 2), air)]))
  expect world.load(east, filled(water)).size == 2
  expect world.set_block(position((16, 3, 4)), dirt).size == 2
  expect world.set_blocks([change((14, 3, 4), air), change((16, 3, 5), gold)]).size == 4
  expect world.shown_blocks(origin).count(block => block == gem) == 1
  expect world.set_block(position((16, 3, 5)), air).size == 2
  expect world.unload(east) == [change((15, 3, 5), rock)]
}

test "chunks that come and go agree with the plain version" (seed: u64) {
  var rng = random.new(seed), world = new_world(), model = PlainWorld {}, before = model.picture()
  for _ in 0..10 {
    at = (-rng.below(2), -rng.below(2), -rng.below(2))
    update = if model.chunks.swap_remove(at) is not none {
      world.unload(chunk_position(at))
    } else {
      model.chunks[at] = random_chunk(edit rng)
      world.load(chunk_position(at), model.chunks[at])
    }

    after = model.picture()
    expect update == changes(differences(before, after))
    before = after
  }
}
