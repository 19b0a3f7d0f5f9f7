// A digger tunnels east across a chunk's border. Each picture is a slice through the mine: on the
// left as the server knows it, and on the right as a client with x-ray vision would see it.
import veil { Block, ChunkPosition, Client, Position, World, cell_at, chunk_cells, update_packet }

const air: Block = 0
const rock: Block = 1
const gem: Block = 2

const west_half = [
  "################",
  "##*#####**######",
  "#....####*####*#",
  "#...............",
  "#....*######*###",
  "#########**#####",
  "################",
]

const east_half = [
  "################",
  "###**######**###",
  "####*#######*###",
  "*###############",
  "##*####**#######",
  "########*####*##",
  "################",
]

// Returns a chunk of rock, with the picture in its middle.
fn chunk_from(picture: [Str]) -> List<Block> {
  var blocks = List.filled(chunk_cells, rock)
  for z, line in picture {
    for x, symbol in line.bytes {
      blocks[cell_at(x, 8, z)] = match symbol {
        '.' => air
        '*' => gem
        else => rock
      }
    }
  }

  blocks
}

fn symbol_of(block: Block?) -> Str {
  known = block else return "?"
  if known == air { "." } else if known == gem { "*" } else { "#" }
}

fn draw(title: Str, world: World, client: Client) {
  Console.print("\n{title}")
  for z in 0..7 {
    var truth = "", seen = ""
    for x in 0..32 {
      at = Position { x: i32(x), y: 8, z: i32(z) }
      truth.add(symbol_of(world.true_block(at)))
      seen.add(symbol_of(client.block(at)))
    }

    Console.print("{truth}   {seen}")
  }
}

// A real server would send these packets to each player who's near enough.
fn load(at: ChunkPosition, picture: [Str], edit world: World, edit client: Client) {
  reveals = world.load(at, chunk_from(picture))
  client.receive(update_packet(reveals))
  client.receive(world.chunk_packet(at))
}

fn main() {
  var world = World.new(rock, transparent: [air], secret: [gem]), client = Client.new()
  Console.print("{"The server's world".pad_end(32)}   All that a client is told")

  load(ChunkPosition { x: 0, y: 0, z: 0 }, west_half, edit world, edit client)
  draw("Only the gems on the walls are sent.", world, client)

  load(ChunkPosition { x: 1, y: 0, z: 0 }, east_half, edit world, edit client)
  draw("The next chunk arrives, with a gem at the end of the tunnel.", world, client)

  var sent = 0
  for x in 16..26 {
    packet = update_packet(world.set_block(Position { x: i32(x), y: 8, z: 3 }, air))
    client.receive(packet)
    sent += packet.size
  }

  draw("Ten digs later, in {sent} bytes of updates.", world, client)
}
