// What a client makes of the packets that it's sent, and the changes that it has to skip.
import ../veil { Client, update_packet }
import ./helpers { change, changes, chunk_position, filled, new_world, origin, position, world_of }
import ./plain { air, dirt, gem, rock, slate }

test "a client sees a gem in the update that exposes it" {
  var world = new_world(), client = Client.new()
  _ = world.load(origin, filled(rock, [((6, 5, 5), gem)]))
  client.receive(world.chunk_packet(origin))
  expect client.block(position((6, 5, 5))) == rock

  client.receive(update_packet(world.set_block(position((5, 5, 5)), air)))
  expect client.block(position((5, 5, 5))) == air and client.block(position((6, 5, 5))) == gem

  client.forget(origin)
  expect client.block(position((6, 5, 5))) is none
}

test "a client skips chunks that it doesn't have, and all of a damaged packet" {
  var world = new_world(), client = Client.new()
  _ = world.load(origin, filled(rock))
  client.receive(world.chunk_packet(origin))

  packet = update_packet(changes([((-1, 0, 0), dirt), ((0, 0, 0), dirt)]))
  expect client.receive(packet + [0]) fails :trailing_bytes
  expect client.block(position((0, 0, 0))) == rock

  client.receive(packet)
  expect client.block(position((-1, 0, 0))) is none and client.block(position((0, 0, 0))) == dirt
}

test "a client tells that it skipped a chunk once, and only if it lacks it" {
  var world = world_of(filled(slate, [((6, 5, 5), gem)]), filled(slate))
  var early = Client.new(), late = Client.new()
  stored = world.chunk_packet(origin)
  update = update_packet(world.set_block(position((5, 5, 5)), air))
  expect late.receive_reporting_skips(update) == [origin]
  expect late.block(position((6, 5, 5))) is none

  expect early.receive_reporting_skips(stored) == []
  expect early.receive_reporting_skips(update + [0]) fails :trailing_bytes
  expect early.block(position((6, 5, 5))) == slate
  expect early.receive_reporting_skips(update) == [] and early.block(position((6, 5, 5))) == gem
}

test "skipped chunks are in the order of their first changes" {
  var world = world_of(filled(rock)), client = Client.new()
  (west, east) = (chunk_position((-1, 0, 0)), chunk_position((1, 0, 0)))
  for at in [west, east] { _ = world.load(at, filled(rock)) }
  client.receive(world.chunk_packet(origin))

  digs = [(16, 1, 0), (0, 2, 0), (-1, 3, 0), (17, 4, 0)].map(at => change(at, air))
  expect client.receive_reporting_skips(update_packet(world.set_blocks(digs))) == [east, west]
  expect client.block(position((0, 2, 0))) == air
}

test "a full client tells of each update's own skips, in whatever order its changes are" {
  var client = Client.new(limit: 1)
  client.receive(world_of(filled(rock)).chunk_packet(origin))
  packet = update_packet(changes([
    ((0, 0, 16), air),
    ((0, 0, 0), air),
    ((0, -1, 0), air),
    ((0, 0, 0), dirt),
    ((0, 0, 17), air),
  ]))

  for _ in 0..2 {
    expect client.receive_reporting_skips(packet)
      == [chunk_position((0, 0, 1)), chunk_position((0, -1, 0))]
    expect client.block(position((0, 0, 0))) == dirt
  }

  expect client.receive_reporting_skips(update_packet([])) == []
}
