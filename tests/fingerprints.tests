// Fingerprints, with numbers that were worked out by another program.
import ../veil { Block, ChunkPosition, World }
import ./helpers {
  all_rock, changes, chunk_position, filled, new_world, origin, position, world_of,
}
import ./plain { air, dirt, gem, rock, slate }

const all_slate: u64 = 10859607046566834981

// Asks the package, where `plain.fingerprint_of` works it out.
fn offered_for(blocks: [Block]) -> u64 { world_of(blocks).fingerprint(origin) }

test "plain rock has the same fingerprint wherever it is" {
  var world = world_of(filled(rock))
  away = chunk_position((-3, 2, 7))
  _ = world.load(away, filled(rock))
  expect world.fingerprint(origin) == all_rock and world.fingerprint(away) == all_rock
}

test "the lowest and the highest block types have their own fingerprints" {
  expect offered_for(filled(air)) == 13346994205906133797

  // With no secrets, the highest type is shown as it is.
  var world = World.new(rock, [air], [])
  _ = world.load(origin, filled(65_535))
  expect world.fingerprint(origin) == 4779502476919264037
}

test "a fingerprint changes with an edit, and comes back when that's undone" {
  var world = world_of(filled(rock))
  _ = world.set_block(position((5, 5, 5)), air)
  expect world.fingerprint(origin) == 4902506842006746038
  _ = world.set_block(position((5, 5, 5)), rock)
  expect world.fingerprint(origin) == all_rock
}

test "a fingerprint takes the cells in their usual order" {
  expect offered_for(filled(rock, [((1, 0, 0), dirt)])) == 6028636396127834802
  expect offered_for(filled(rock, [((0, 0, 1), dirt)])) == 17955718061938338944
  expect offered_for(filled(rock, [((0, 1, 0), dirt)])) == 3498865945612675360
}

test "a chunk that's edited in a batch has the same fingerprint after a restart" {
  var world = world_of(filled(rock))
  _ = world.set_blocks(changes([((5, 5, 5), air), ((6, 5, 5), gem)]))
  expect world.fingerprint(origin) == 17710203139833208821

  restarted = world_of(world.true_blocks(origin), world.ground_blocks(origin))
  expect restarted.fingerprint(origin) == 17710203139833208821
}

test "a chunk of 4,096 types has a fingerprint" {
  expect offered_for(List.filled_by(4096, cell => Block(1000 + cell))) == 630467734581670693
}

test "chunks of eight types and of one have the sums that slow/one-type.sh expects" {
  expect offered_for(List.filled_by(4096, cell => Block(10 + cell % 8))) *% 20_000
    == 10593531024155060896
  expect offered_for(filled(4)) *% 20_000 == 8385685141882251936
  expect offered_for(filled(5)) *% 20_000 == 8449921488443910816
  expect offered_for(filled(6)) *% 20_000 == 15608611440699746976
}

test "a chunk that isn't loaded has no fingerprint" {
  var world = new_world()
  expect world.fingerprint(origin) fails :not_loaded(ChunkPosition { x: 0, y: 0, z: 0 })
  _ = world.load(origin, filled(rock))
  expect world.fingerprint(chunk_position((-3, 2, 7))) fails :not_loaded(ChunkPosition {
    x: -3,
    y: 2,
    z: 7,
  })

  _ = world.unload(origin)
  expect world.fingerprint(origin) fails :not_loaded(ChunkPosition { x: 0, y: 0, z: 0 })
}

test "a hidden secret counts as its host, before and after a restart" {
  expect offered_for(filled(rock, [((6, 5, 5), gem)])) == all_rock

  var world = world_of(filled(slate))
  _ = world.set_block(position((6, 5, 5)), gem, host: slate)
  restarted = world_of(world.true_blocks(origin), world.ground_blocks(origin))
  expect world.fingerprint(origin) == all_slate and restarted.fingerprint(origin) == all_slate
}

// In these two, the chunk's real blocks stay the same while a stored packet goes out of date.
test "a fingerprint changes when a hidden secret gets another host" {
  var world = world_of(filled(rock, [((6, 5, 5), gem)]))
  _ = world.set_block(position((6, 5, 5)), gem, host: slate)
  expect world.fingerprint(origin) == 11437610456617022647
}

test "a fingerprint changes when the next chunk exposes a secret, or covers it" {
  var world = world_of(filled(rock, [((15, 5, 5), gem)]))
  (east, with_gem) = (chunk_position((1, 0, 0)), u64(8793036703949904460))
  expect world.fingerprint(origin) == all_rock
  _ = world.load(east, filled(air))
  expect world.fingerprint(origin) == with_gem
  _ = world.set_block(position((16, 5, 5)), dirt)
  expect world.fingerprint(origin) == all_rock
  _ = world.set_block(position((16, 5, 5)), air)
  expect world.fingerprint(origin) == with_gem
  _ = world.unload(east)
  expect world.fingerprint(origin) == all_rock
}
