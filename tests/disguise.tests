// Which blocks of a loaded chunk are shown as they are, and which as plain rock.
import random
import ../veil { Side, cell_at, decode }
import ./helpers {
  change, chunk_position, filled, new_world, origin, position, random_chunk, world_of,
}
import ./plain { PlainWorld, air, dirt, gem, gold, rock, water }

test "a buried secret is shown as rock, and other blocks as they are" {
  var world = new_world()
  _ = world.load(origin, filled(rock, [((5, 5, 5), gem), ((5, 5, 6), gold), ((5, 6, 5), dirt)]))
  expect world.shown_blocks(origin)[..] == filled(rock, [((5, 6, 5), dirt)])
  expect world.true_block(position((5, 5, 5))) == gem
}

test "a packet's palette has no trace of a secret that's buried or was dug out" {
  var world = new_world()
  _ = world.load(origin, filled(rock, [((5, 5, 5), gem), ((9, 9, 9), gold), ((9, 9, 10), air)]))
  _ = world.set_blocks([change((9, 9, 9), rock), change((9, 9, 10), rock)])

  // That's the size of a packet with one block type.
  expect world.chunk_packet(origin).size == 17
  expect decode(world.chunk_packet(origin)) == :chunk(origin, filled(rock))
}

test "a secret is exposed by a face, and not by an edge or a corner" {
  (x, y, z) = (each(-1..2), each(-1..2), each(-1..2))
  steps = x.abs() + y.abs() + z.abs()
  if steps == 0 { return }

  world = world_of(filled(rock, [((5, 5, 5), gem), ((5 + x, 5 + y, 5 + z), each(air, water))]))
  expect world.shown_blocks(origin)[cell_at(5, 5, 5)] == if steps == 1 { gem } else { rock }
}

test "a neighbor counts as solid until it arrives" {
  side = each(Side.all)
  var world = new_world()
  _ = world.load(origin, filled(gem))
  expect world.shown_blocks(origin)[..] == filled(rock)

  _ = world.load(chunk_position((side.x, side.y, side.z)), filled(air))
  expect world.shown_blocks(origin).count(block => block == gem) == 256
}

test "a chunk among some of its neighbors agrees with the plain version" (seed: u64) {
  var rng = random.new(seed), world = new_world(), model = PlainWorld {}
  center = (rng.between(-2, 2), rng.between(-2, 2), rng.between(-2, 2))
  around = Side.all.map(side => (center.0 + side.x, center.1 + side.y, center.2 + side.z))
  for at in [center] + around.filter(_ => rng.chance(0.7)) {
    model.chunks[at] = random_chunk(edit rng)
    _ = world.load(chunk_position(at), model.chunks[at])
  }

  expect world.shown_blocks(chunk_position(center))[..] == model.shown_blocks(center)
}
