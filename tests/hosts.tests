// Secrets in hosts other than plain rock, on cases that were worked by hand.
import ../veil { Block }
import ./helpers {
  change, changes, chunk_position, filled, mixed_batch, origin, position, with_hosts, world_of,
}
import ./plain { air, dirt, gem, gold, rock, slate }

test "a gem in slate is sent as slate, and with no ground as plain rock" {
  blocks = filled(slate, [((6, 5, 5), gem)])
  expect world_of(blocks, filled(slate)).chunk_packet(origin)
    == [1, 0, 0, 0, 0, 0, 0, 0, 0, 0, 0, 0, 0, 1, 0, 7, 0]
  expect world_of(blocks).shown_blocks(origin)[..] == filled(slate, [((6, 5, 5), rock)])
}

test "a gem that's covered up again shows its host" {
  var world = world_of(filled(slate, [((6, 5, 5), gem)]), filled(slate))
  hole = position((5, 5, 5))
  expect world.set_block(hole, air) == changes([((5, 5, 5), air), ((6, 5, 5), gem)])
  expect world.ground_block(position((6, 5, 5))) == slate
  expect world.set_block(hole, dirt) == changes([((5, 5, 5), dirt), ((6, 5, 5), slate)])
}

test "a ground that's transparent or secret is plain rock, and only counts under secrets" {
  world = world_of(filled(slate, [((6, 5, 5), gem)]), filled(each(air, gem, gold)))
  expect world.shown_blocks(origin)[..] == filled(slate, [((6, 5, 5), rock)])
  expect world.ground_block(position((6, 5, 5))) == rock
  expect world.ground_block(position((7, 5, 5))) == slate
}

test "an edit replaces both the block and its host" {
  var world = world_of(filled(slate))
  at = position((8, 8, 8))
  expect world.set_block(at, gold, host: slate) == []
  expect world.set_block(at, gold, host: dirt) == [change((8, 8, 8), dirt)]
  expect world.set_block(at, gem) == [change((8, 8, 8), rock)]
  expect world.set_block(at, gem, host: air) == []
  expect world.set_block(at, gem, host: gold) == [] and world.ground_block(at) == rock
  expect world.set_block(at, slate, host: dirt) == [change((8, 8, 8), slate)]
  expect world.ground_block(at) == slate

  // The dirt wasn't remembered.
  expect world.set_block(at, gem) == [change((8, 8, 8), rock)]
}

test "a secret takes a new host while it's exposed, and shows it when its neighbor is unloaded" {
  var world = world_of(filled(slate, [((15, 5, 5), gem)]), filled(dirt))
  east = chunk_position((1, 0, 0))
  expect world.shown_blocks(origin)[..] == filled(slate, [((15, 5, 5), dirt)])
  expect world.load(east, filled(air)) == [change((15, 5, 5), gem)]
  expect world.set_block(position((15, 5, 5)), gem, host: slate) == []
  expect world.unload(east) == [change((15, 5, 5), slate)]
}

test "in a batch, the last edit to a position wins with its host" {
  var world = world_of(filled(slate))
  expect world.set_blocks_with_hosts(mixed_batch()) == [change((8, 8, 8), rock)]
  expect world.set_blocks([change((6, 5, 5), gold)]) == [change((6, 5, 5), rock)]
}

test "a batch that reaches an unloaded chunk changes no host" {
  var world = world_of(filled(gem), filled(slate))
  edits = with_hosts([((15, 0, 0), gem, dirt), ((16, 0, 0), gem, dirt)])
  expect world.set_blocks_with_hosts(edits) fails :not_loaded(_)
  expect world.ground_block(position((15, 0, 0))) == slate
}

test "every cell may have a host of its own" {
  ground = List.filled_by(4096, cell => Block(1000 + cell))
  var world = world_of(filled(gem), ground)
  packet = world.chunk_packet(origin)
  expect packet.size == 14_351 and packet == world_of(ground).chunk_packet(origin)
  expect world.set_block(position((0, 0, 0)), air)
    == changes([((0, 0, 0), air), ((1, 0, 0), gem), ((0, 0, 1), gem), ((0, 1, 0), gem)])
}
