import random
import ../veil { Side }
import ./helpers { change, changes, chunk_position, filled, new_world, origin, random_chunk }
import ./plain { PlainWorld, air, differences, gem, gold, rock }

test "an arriving chunk reveals what it touches, and hides it again when it leaves" {
  var world = new_world()
  east = chunk_position((1, 0, 0))
  expect world.load(origin, filled(rock, [((15, 3, 4), gem), ((15, 3, 5), gold)])) == []
  expect world.load(east, filled(rock, [((0, 3, 4), air)])) == [change((15, 3, 4), gem)]
  expect world.unload(east) == [change((15, 3, 4), rock)]
  expect world.unload(east) fails :not_loaded(_)
}

test "a secret that's exposed from elsewhere is neither revealed twice nor hidden" {
  var world = new_world()
  (east, above) = (chunk_position((1, 0, 0)), chunk_position((0, 1, 0)))
  _ = world.load(origin, filled(rock, [((15, 15, 4), gem)]))
  expect world.load(east, filled(air)) == [change((15, 15, 4), gem)]
  expect world.load(above, filled(air)) == []
  expect world.unload(east) == []
  expect world.unload(above) == [change((15, 15, 4), rock)]
}

test "a chunk of air among six of gems reveals a whole face of each" {
  var world = new_world()
  for side in Side.all {
    _ = world.load(chunk_position((side.x, side.y, side.z)), filled(gem))
  }

  expect world.load(origin, filled(air)).size == 6 * 256
}

test "the world doesn't wrap around" {
  (x, y, z) = each((1, 0, 0), (0, 1, 0), (0, 0, 1))
  (first, last) = (-(1 << 27), (1 << 27) - 1)
  var world = new_world()
  _ = world.load(chunk_position((x * last, y * last, z * last)), filled(gem))
  expect world.load(chunk_position((x * first, y * first, z * first)), filled(air)) == []
  expect world.shown_blocks(chunk_position((x * last, y * last, z * last)))[..] == filled(rock)
}

test "chunks that come and go agree with the plain version" (seed: u64) {
  var rng = random.new(seed), world = new_world(), model = PlainWorld {}, before = model.picture()
  for _ in 0..10 {
    at = (-rng.below(2), -rng.below(2), -rng.below(2))
    update = if model.chunks.swap_remove(at) is not none {
      world.unload(chunk_position(at))
    } else {
      model.chunks[at] = random_chunk(edit rng)
      world.load(chunk_position(at), model.chunks[at])
    }

    after = model.picture()
    expect update == changes(differences(before, after))
    before = after
  }
}
