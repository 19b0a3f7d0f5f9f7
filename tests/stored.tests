// A player who comes back with a packet that they kept.
import random
import ../veil { Block, Client, World, cell_at, update_packet }
import ./helpers { change, chunk_position, filled, origin, position, random_chunk, rock_with }

const air: Block = 0
const rock: Block = 1
const gem: Block = 2
const gold: Block = 3
const slate: Block = 7

const all_rock: u64 = 1387419958238343973
const with_hole: u64 = 4902506842006746038

fn world_of(blocks: [Block], ground: [Block]? = none) -> World {
  var world = World.new(rock, [air], [gem, gold])
  _ = world.load(origin, blocks, ground)
  world
}

fn flipped(packet: [u8], byte: Int, bit: Int = 0) -> List<u8> {
  var damaged = copy packet
  damaged[byte] ^= u8(1) << bit
  damaged
}

// Uses a stored packet, or downloads the chunk if that's refused.
fn come_back(stored: [u8], world: World) -> Client {
  var client = Client.new()
  client.receive_stored(stored, origin, world.fingerprint(origin)) catch _ {
    client.receive(world.chunk_packet(origin))
  }

  client
}

test "a player whose stored packet is damaged still sees what's there" {
  world = world_of(rock_with([((5, 5, 5), air)]))
  client = come_back(flipped(world.chunk_packet(origin), 100), world)
  expect client.block(position((8, 2, 8))) == rock
}

fn packet_with_hole() -> List<u8> { world_of(rock_with([((5, 5, 5), air)])).chunk_packet(origin) }

test "a stored packet is taken with its own position and fingerprint" {
  var client = Client.new()
  expect packet_with_hole().size == 531
  client.receive_stored(packet_with_hole(), origin, with_hole)
  expect client.block(position((5, 5, 5))) == air and client.block(position((8, 2, 8))) == rock
}

test "a stored packet that's damaged, stale or an update is refused, and changes nothing" {
  var client = Client.new()
  has_chunk = each(false, true)
  if has_chunk { client.receive(world_of(filled(9)).chunk_packet(origin)) }

  (packet, update) = (packet_with_hole(), update_packet([change((5, 5, 5), air)]))
  expect client.receive_stored(flipped(packet, 100), origin, with_hole) fails :wrong_fingerprint
  expect client.receive_stored(flipped(packet, 1), origin, with_hole) fails :wrong_position
  expect client.receive_stored(packet, chunk_position((0, 0, 1)), with_hole) fails :wrong_position
  expect client.receive_stored(packet, origin, all_rock) fails :wrong_fingerprint
  expect client.receive_stored(update, origin, with_hole) fails :not_a_chunk
  expect client.receive_stored(packet[..530], origin, with_hole) fails :truncated

  expect client.block(position((5, 5, 5))) == if has_chunk { some(Block(9)) } else { none }
  expect client.block(position((16, 0, 0))) is none and client.block(position((0, 0, 16))) is none
}

test "no one bit of that packet can be flipped unnoticed" {
  var client = Client.new()
  packet = packet_with_hole()
  for byte in 0..packet.size {
    for bit in 0..8 {
      expect client.receive_stored(flipped(packet, byte, bit), origin, with_hole) fails _
    }
  }
}

test "whatever happened to a stored packet, the player ends up with the chunk" (seed: u64) {
  var rng = random.new(seed)
  world = world_of(random_chunk(edit rng))
  var stored = world.chunk_packet(origin)
  for _ in 0..rng.below(3) {
    stored = flipped(stored, rng.below(stored.size), rng.below(8))
  }

  client = come_back(stored, world)
  for cell, block in world.shown_blocks(origin) {
    expect client.block(origin.position_of(cell)) == block
  }
}

fn gem_in_slate() -> World {
  var blocks = filled(slate)
  blocks[cell_at(6, 5, 5)] = gem
  world_of(blocks, filled(slate))
}

test "a player who gets an update before their stored packet is read sees what it exposed" {
  var world = gem_in_slate(), client = Client.new()
  (stored, offered) = (world.chunk_packet(origin), world.fingerprint(origin))
  update = update_packet(world.set_block(position((5, 5, 5)), air))
  if client.receive_reporting_skips(update).has(origin) {
    client.receive(world.chunk_packet(origin))
  } else {
    client.receive_stored(stored, origin, offered)
  }

  expect client.block(position((6, 5, 5))) == gem
}
