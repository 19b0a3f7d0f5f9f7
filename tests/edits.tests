// The updates that edits return, one at a time and in batches.
import random
import ../veil { Side }
import ./helpers {
  change, changes, chunk_position, filled, new_world, origin, position, random_block, random_chunk,
  random_point_near_origin, world_of,
}
import ./plain { PlainWorld, air, chunk_of, dirt, gem, gold, rock, water }

test "digging reveals the secret behind, and filling the hole hides it again" {
  var world = world_of(filled(rock, [((6, 5, 5), gem), ((7, 5, 5), gold)]))
  hole = position((5, 5, 5))
  expect world.set_block(hole, air) == changes([((5, 5, 5), air), ((6, 5, 5), gem)])
  expect world.set_block(hole, water) == [change((5, 5, 5), water)]
  expect world.set_block(hole, water) == []
  expect world.set_block(hole, dirt) == changes([((5, 5, 5), dirt), ((6, 5, 5), rock)])
}

test "digging in a corner reveals secrets in four chunks" {
  var world = new_world()
  for at in [(0, 0, 0), (-1, 0, 0), (0, -1, 0), (0, 0, -1)] {
    _ = world.load(chunk_position(at), filled(gem))
  }

  gems = Side.all.map(side => change((side.x, side.y, side.z), gem))
  expect world.set_block(position((0, 0, 0)), air)
    == gems[..3] + [change((0, 0, 0), air)] + gems[3..]
}

test "burying a secret in rock, or taking one out, sends nothing" {
  var world = world_of(filled(rock))
  at = position((5, 5, 5))
  for block in [gem, gold, rock] {
    expect world.set_block(at, block) == []
    expect world.true_block(at) == block and world.shown_block(at) == rock
  }
}

test "a secret that's swapped while it's covered is seen for what it has become" {
  var world = world_of(filled(rock, [((5, 5, 5), air), ((6, 5, 5), gem)]))
  _ = world.set_block(position((5, 5, 5)), rock)
  _ = world.set_block(position((6, 5, 5)), gold)
  expect world.set_block(position((5, 5, 5)), air) == changes([((5, 5, 5), air), ((6, 5, 5), gold)])
}

test "a secret that's only exposed partway through a batch isn't revealed" {
  var world = world_of(filled(rock, [((6, 5, 5), gem)]))
  expect world.set_blocks(changes([((5, 5, 5), air), ((5, 5, 5), dirt)]))
    == [change((5, 5, 5), dirt)]
  expect world.set_blocks(changes([((7, 5, 5), air), ((6, 5, 5), air)]))
    == changes([((6, 5, 5), air), ((7, 5, 5), air)])
  expect world.set_blocks([]) == []
}

test "an edit to an unloaded chunk changes nothing" {
  var world = new_world()
  expect world.set_block(position((0, 0, 0)), air) fails :not_loaded(_)
  expect not world.is_loaded(origin)
}

test "a batch that reaches an unloaded chunk changes nothing" {
  var world = world_of(filled(rock))
  expect world.set_blocks(changes([((15, 0, 0), air), ((16, 0, 0), air)])) fails :not_loaded(_)
  expect world.true_block(position((15, 0, 0))) == rock
  expect world.shown_block(position((16, 0, 0))) is none
}

test "digging at the edge of the world reveals nothing on its far side" {
  var world = new_world()
  (first, last) = (-(1 << 31), (1 << 31) - 1)
  for x in [first, last] {
    _ = world.load(chunk_position(chunk_of((x, 0, 0))), filled(gem))
  }

  expect world.set_block(position((last, 0, 0)), air).all(change => change.at.x > 0)
  expect world.shown_block(position((first, 0, 0))) == rock
}

test "edits around a corner of eight chunks agree with the plain version" (seed: u64) {
  var rng = random.new(seed), world = new_world(), model = PlainWorld {}
  for number in 0..8 {
    at = (-(number % 2), -(number / 2 % 2), -(number / 4))
    if rng.chance(0.2) { continue }
    model.chunks[at] = random_chunk(edit rng)
    _ = world.load(chunk_position(at), model.chunks[at])
  }

  var before = model.shown_near_origin()
  for _ in 0..30 {
    wanted = List.filled_by([1, 1, 2, 9][rng.below(4)], _ => {
      (random_point_near_origin(edit rng), random_block(edit rng))
    })

    edits = wanted.filter(((at, _)) => model.block(at) is not none)
    for (at, block) in edits { model.set(at, block) }
    after = model.shown_near_origin()
    expect world.set_blocks(changes(edits)) == changes(after.filter(now => not before.has(now)))
    before = after
  }

  for at, blocks in model.picture() { expect world.shown_blocks(chunk_position(at))[..] == blocks }
}
