// A digger tunnels east across a chunk's border. Each picture is a slice through the mine: on the
// left as the server knows it, and on the right as a client with x-ray vision would see it.
// The gems (*) are in plain rock (#) to the north, and in slate (=) to the south.
import veil { Block, ChunkPosition, Client, Position, World, cell_at, chunk_cells, update_packet }

const air: Block = 0
const rock: Block = 1
const gem: Block = 2
const slate: Block = 7

const west_half = [
  "################",
  "##*#####**######",
  "#....####*####*#",
  "#...............",
  "=....*======*===",
  "=========**=====",
  "================",
]

const east_half = [
  "################",
  "###**######**###",
  "####*#######*###",
  "*###############",
  "==*====**=======",
  "========*====*==",
  "================",
]

// Returns a chunk as it was before the gems went in, and before anyone dug.
fn ground() -> List<Block> {
  List.filled_by(chunk_cells, cell => if cell / 16 % 16 < 4 { rock } else { slate })
}

// Returns that ground, with the picture in its middle.
fn chunk_from(picture: [Str]) -> List<Block> {
  var blocks = ground()
  for z, line in picture {
    for x, symbol in line.bytes {
      blocks[cell_at(x, 8, z)] = match symbol {
        '.' => air
        '*' => gem
        '=' => slate
        else => rock
      }
    }
  }

  blocks
}

fn symbol_of(block: Block?) -> Str {
  known = block else return "?"
  if known == air { "." } else if known == gem { "*" } else if known == slate { "=" } else { "#" }
}

fn draw(title: Str, world: World, client: Client) {
  Console.print("\n{title}")
  for z in 0..7 {
    var truth = "", seen = ""
    for x in 0..32 {
      at = Position { x: i32(x), y: 8, z: i32(z) }
      truth.add(symbol_of(world.true_block(at)))
      seen.add(symbol_of(client.block(at)))
    }

    Console.print("{truth}   {seen}")
  }
}

// A real server would send these packets to each player who's near enough.
fn load(at: ChunkPosition, picture: [Str], edit world: World, edit client: Client) {
  reveals = world.load(at, chunk_from(picture), ground())
  client.receive(update_packet(reveals))
  client.receive(world.chunk_packet(at))
}

fn main() {
  var world = World.new(rock, transparent: [air], secret: [gem]), client = Client.new()
  Console.print("{"The server's world".pad_end(32)}   All that a client is told")

  load(ChunkPosition { x: 0, y: 0, z: 0 }, west_half, edit world, edit client)
  draw(
    "Only the gems on the walls are sent. The others look like the rock or slate that they're in.",
    world,
    client,
  )

  load(ChunkPosition { x: 1, y: 0, z: 0 }, east_half, edit world, edit client)
  draw("The next chunk arrives, with a gem at the end of the tunnel.", world, client)

  var sent = 0
  for x in 16..26 {
    packet = update_packet(world.set_block(Position { x: i32(x), y: 8, z: 3 }, air))
    client.receive(packet)
    sent += packet.size
  }

  draw("Ten digs later, in {sent} bytes of updates.", world, client)

  for x in 20..26 {
    client.receive(update_packet(world.set_block(Position { x: i32(x), y: 8, z: 3 }, rock)))
  }

  client.receive(update_packet(world.set_block(Position { x: 17, y: 8, z: 6 }, gem, host: slate)))
  draw("The tunnel's end is filled in, and a new gem is buried in the slate.", world, client)

  // The saved lists have every secret, so they never leave the server.
  east = ChunkPosition { x: 1, y: 0, z: 0 }
  (saved_blocks, saved_ground) = (world.true_blocks(east), world.ground_blocks(east))
  client.receive(update_packet(world.unload(east)))
  client.forget(east)
  client.receive(update_packet(world.restore(east, saved_blocks, saved_ground)))
  client.receive(world.chunk_packet(east))
  draw("The east chunk is saved and restored, and looks as it did.", world, client)
}
