// A player who comes back with a packet that they kept.
import random
import ../veil { Block, ChunkPosition, Client, World, update_packet }
import ./helpers {
  all_rock, change, chunk_position, far_chunk, filled, new_world, origin, position, random_chunk,
  world_of,
}
import ./plain { air, gem, rock, slate }

const with_hole: u64 = 4902506842006746038

fn flipped(packet: [u8], byte: Int, bit: Int = 0) -> List<u8> {
  var damaged = copy packet
  damaged[byte] ^= u8(1) << bit
  damaged
}

// Uses a stored packet, or downloads the chunk if that's refused.
fn come_back(stored: [u8], world: World) -> Client {
  var client = Client.new()
  client.receive_stored(stored, origin, world.fingerprint(origin)) catch _ {
    client.receive(world.chunk_packet(origin))
  }

  client
}

test "a player whose stored packet is damaged still sees what's there" {
  world = world_of(filled(rock, [((5, 5, 5), air)]))
  client = come_back(flipped(world.chunk_packet(origin), 100), world)
  expect client.block(position((8, 2, 8))) == rock
}

fn packet_with_hole() -> List<u8> {
  world_of(filled(rock, [((5, 5, 5), air)])).chunk_packet(origin)
}

test "a stored packet is taken with its own position and fingerprint" {
  var client = Client.new()
  expect packet_with_hole().size == 531
  client.receive_stored(packet_with_hole(), origin, with_hole)
  expect client.block(position((5, 5, 5))) == air and client.block(position((8, 2, 8))) == rock
}

test "a stored packet is taken though its palette is out of order and has a spare entry" {
  var client = Client.new()
  packet = [1] + List.filled(12, u8(0)) + [2, 0, 7, 0, 1, 0] + List.filled(512, u8(255))
  client.receive_stored(packet, origin, all_rock)
  for cell in 0..4096 { expect client.block(origin.position_of(cell)) == rock }
}

test "a stored packet is taken for a chunk at the edge of the world" {
  var world = new_world(), client = Client.new()
  _ = world.load(far_chunk, filled(rock))
  packet = world.chunk_packet(far_chunk)
  expect packet == [1, 255, 255, 255, 7, 0, 0, 0, 248, 0, 0, 0, 0, 1, 0, 1, 0]

  client.receive_stored(packet, far_chunk, all_rock)
  expect client.block(position((2147483647, -2147483648, 0))) == rock
}

test "a stored packet that's damaged, stale or an update is refused, and changes nothing" {
  var client = Client.new()
  has_chunk = each(false, true)
  if has_chunk { client.receive(world_of(filled(9)).chunk_packet(origin)) }

  (packet, update) = (packet_with_hole(), update_packet([change((5, 5, 5), air)]))
  expect client.receive_stored(flipped(packet, 100), origin, with_hole) fails :wrong_fingerprint
  expect client.receive_stored(flipped(packet, 1), origin, with_hole) fails :wrong_position
  expect client.receive_stored(packet, chunk_position((0, 0, 1)), with_hole) fails :wrong_position
  expect client.receive_stored(packet, origin, all_rock) fails :wrong_fingerprint
  expect client.receive_stored(update, origin, with_hole) fails :not_a_chunk
  expect client.receive_stored(packet[..530], origin, with_hole) fails :truncated

  expect client.block(position((5, 5, 5))) == if has_chunk { some(Block(9)) } else { none }
  expect client.block(position((16, 0, 0))) is none and client.block(position((0, 0, 16))) is none
}

test "no one bit of that packet can be flipped unnoticed" {
  var client = Client.new()
  packet = packet_with_hole()
  for byte in 0..packet.size {
    for bit in 0..8 {
      expect client.receive_stored(flipped(packet, byte, bit), origin, with_hole) fails _
    }
  }
}

test "whatever happened to a stored packet, the player ends up with the chunk" (seed: u64) {
  var rng = random.new(seed)
  world = world_of(random_chunk(edit rng))
  var stored = world.chunk_packet(origin)
  for _ in 0..rng.below(3) {
    stored = flipped(stored, rng.below(stored.size), rng.below(8))
  }

  client = come_back(stored, world)
  for cell, block in world.shown_blocks(origin) {
    expect client.block(origin.position_of(cell)) == block
  }
}

// ## README.md's player

// `offers` has a fingerprint for each chunk whose stored packet is still being read.
type Player { client: Client, offers: Map<ChunkPosition, u64>, to_download: List<ChunkPosition> }

// The server has offered a chunk, and the game starts to read its packet from the disk.
fn Player.on_offer(edit self, chunk: ChunkPosition, fingerprint: u64) {
  @client.forget(chunk)
  @offers[chunk] = fingerprint
}

// The server has sent an update, or a chunk that the game should also keep on the disk.
fn Player.on_packet(edit self, packet: [u8]) {
  for chunk in @client.receive_reporting_skips(packet) {
    // The stored packet doesn't have this change, even if it matches the offer.
    if @offers.swap_remove(chunk) is not none { @to_download.push(chunk) }
  }
}

// The read has finished. If there was nothing on the disk, the packet is empty.
fn Player.on_read(edit self, chunk: ChunkPosition, stored: [u8]) {
  offered = @offers.swap_remove(chunk) else return
  if @client.block(chunk.position_of(0)) is not none { return }  // A download got here first.
  @client.receive_stored(stored, chunk, offered) catch _ { @to_download.push(chunk) }
}

fn new_player() -> Player {
  Player { client: Client.new(), offers: Map(), to_download: [] }
}

test "a player who gets an update before their stored packet is read sees what it exposed" {
  var world = world_of(filled(slate, [((6, 5, 5), gem)]), filled(slate)), player = new_player()
  stored = world.chunk_packet(origin)
  player.on_offer(origin, world.fingerprint(origin))
  player.on_packet(update_packet(world.set_block(position((5, 5, 5)), air)))
  player.on_read(origin, stored)
  expect player.to_download == [origin]

  player.on_packet(world.chunk_packet(origin))
  expect player.client.block(position((6, 5, 5))) == gem
}

type Message = offer(u64) | packet(List<u8>)

test "whenever the disk and the network answer, a player ends up with the chunk" (seed: u64) {
  var rng = random.new(seed), player = new_player()
  var world = world_of(filled(slate, [((6, 5, 5), gem)]), filled(slate))
  var stored = world.chunk_packet(origin), sent = Deque<Message>(), turn = 0
  sent.push_back(:offer(world.fingerprint(origin)))

  // The player may still hold a copy from an earlier visit, which has missed some updates.
  if rng.chance(0.5) {
    player.on_packet(world_of(filled(rock)).chunk_packet(origin))
  }

  // The server digs, fills and offers for 30 turns, and then all that's under way is finished.
  while turn < 30 or sent.size + player.offers.size + player.to_download.size > 0 {
    turn += 1
    match rng.below(8) {
      0 if turn < 30 => {
        update = world.set_block(position((5, 5, 5)), [air, slate][rng.below(2)])
        sent.push_back(:packet(update_packet(update)))
      }
      1 if turn < 30 => sent.push_back(:offer(world.fingerprint(origin)))
      2 => player.on_read(origin, stored)
      3 => if player.to_download.pop() is some(at) {
        sent.push_back(:packet(world.chunk_packet(at)))
      }
      else => match sent.pop_front() else continue {
        :offer(fingerprint) => player.on_offer(origin, fingerprint)
        :packet(packet) => {
          player.on_packet(packet)
          if packet[0] == 1 and rng.chance(0.5) { stored = packet }
        }
      }
    }
  }

  for at in [position((5, 5, 5)), position((6, 5, 5))] {
    expect player.client.block(at) == world.shown_block(at)
  }
}
