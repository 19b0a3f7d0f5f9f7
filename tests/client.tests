import ../veil { Client, update_packet }
import ./helpers { changes, filled, new_world, origin, position }
import ./plain { air, dirt, gem, rock }

test "a client sees a gem in the update that exposes it" {
  var world = new_world(), client = Client.new()
  _ = world.load(origin, filled(rock, [((6, 5, 5), gem)]))
  client.receive(world.chunk_packet(origin))
  expect client.block(position((6, 5, 5))) == rock

  client.receive(update_packet(world.set_block(position((5, 5, 5)), air)))
  expect client.block(position((5, 5, 5))) == air and client.block(position((6, 5, 5))) == gem

  client.forget(origin)
  expect client.block(position((6, 5, 5))) is none
}

test "a client skips chunks that it doesn't have, and all of a damaged packet" {
  var world = new_world(), client = Client.new()
  _ = world.load(origin, filled(rock))
  client.receive(world.chunk_packet(origin))

  packet = update_packet(changes([((-1, 0, 0), dirt), ((0, 0, 0), dirt)]))
  expect client.receive(packet + [0]) fails :trailing_bytes
  expect client.block(position((0, 0, 0))) == rock

  client.receive(packet)
  expect client.block(position((-1, 0, 0))) is none and client.block(position((0, 0, 0))) == dirt
}
