// Which reason a refused call gives.
import ../veil { Block, ChunkPosition }
import ./helpers { chunk_position, filled, new_world, origin, position }
import ./plain { air, dirt, gem, rock, slate }

test "a chunk that's refused changes nothing" {
  var world = new_world()
  size = each(0, 4095, 4097)
  expect world.load(origin, List.filled(size, rock)) fails :wrong_size(_)
  expect not world.is_loaded(origin) and world.true_block(position((0, 0, 0))) is none
  expect world.shown_blocks(origin) fails :not_loaded(_)
  expect world.chunk_packet(origin) fails :not_loaded(_)

  _ = world.load(origin, filled(dirt))
  expect world.load(origin, filled(air)) fails :already_loaded(_)
  expect world.is_loaded(origin) and world.shown_blocks(origin)[..] == filled(dirt)
}

test "a load checks the blocks, then the ground, then whether the chunk is loaded" {
  var world = new_world()
  (empty, short) = (List<Block>(), List.filled(4095, slate))
  expect world.load(origin, filled(slate), empty) fails :wrong_size(0)
  expect world.load(origin, short[..10], short) fails :wrong_size(10)
  expect not world.is_loaded(origin) and world.ground_block(position((0, 0, 0))) is none

  _ = world.load(origin, filled(slate))
  expect world.load(origin, filled(gem), filled(dirt) + [dirt]) fails :wrong_size(4097)
  expect world.load(origin, filled(gem), filled(dirt)) fails :already_loaded(_)
  expect world.ground_block(position((0, 0, 0))) == slate
}

test "a refusal names the chunk or the size that's at fault" {
  var world = new_world()
  (here, away) = (chunk_position((1, -2, 3)), chunk_position((-1, 0, 2)))
  _ = world.load(here, filled(rock))

  expect world.load(away, [rock, rock]) fails :wrong_size(2)
  expect world.load(here, filled(air)) fails :already_loaded(ChunkPosition { x: 1, y: -2, z: 3 })
  expect world.unload(away) fails :not_loaded(ChunkPosition { x: -1, y: 0, z: 2 })
  expect world.shown_blocks(away) fails :not_loaded(ChunkPosition { x: -1, y: 0, z: 2 })
  expect world.chunk_packet(away) fails :not_loaded(ChunkPosition { x: -1, y: 0, z: 2 })
  expect world.set_block(position((-1, 5, 40)), air) fails :not_loaded(ChunkPosition {
    x: -1,
    y: 0,
    z: 2,
  })
}
