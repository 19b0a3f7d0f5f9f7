// A player who comes back with a packet that they kept.
import ../veil { Block, Client, World }
import ./helpers { origin, position, rock_with }

const air: Block = 0
const rock: Block = 1
const gem: Block = 2
const gold: Block = 3

fn world_of(blocks: [Block], ground: [Block]? = none) -> World {
  var world = World.new(rock, [air], [gem, gold])
  _ = world.load(origin, blocks, ground)
  world
}

fn flipped(packet: [u8], byte: Int, bit: Int = 0) -> List<u8> {
  var damaged = copy packet
  damaged[byte] ^= u8(1) << bit
  damaged
}

// Uses a stored packet, or downloads the chunk if that's refused.
fn come_back(stored: [u8], world: World) -> Client {
  var client = Client.new()
  client.receive_stored(stored, origin, world.fingerprint(origin)) catch _ {
    client.receive(world.chunk_packet(origin))
  }

  client
}

test "a player whose stored packet is damaged still sees what's there" {
  world = world_of(rock_with([((5, 5, 5), air)]))
  client = come_back(flipped(world.chunk_packet(origin), 100), world)
  expect client.block(position((8, 2, 8))) == rock
}
