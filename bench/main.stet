// Times a busy server's work: it loads and sends a large world, and then 500 players dig in it. At
// the end, it checks every block that a client holds against the rule.
import random
import veil {
  Block, Change, ChunkPosition, Client, Position, Side, World, chunk_cells, update_packet,
}

const air: Block = 0
const rock: Block = 1
const ores: [Block; 6] = [100, 101, 102, 103, 104, 105]

// The world is 512 by 256 by 512 blocks.
const chunks_across = 32
const chunks_high = 16

const digger_count = 500
const ticks = 2000

fn all_chunks() -> List<ChunkPosition> {
  List.filled_by(chunks_across * chunks_across * chunks_high, n => ChunkPosition {
    x: i32(n / chunks_high % chunks_across),
    y: i32(n % chunks_high),
    z: i32(n / chunks_high / chunks_across),
  })
}

// Returns rock with pockets of air, of ore and of four ordinary types.
fn underground(edit rng: random.Rng) -> List<Block> {
  var blocks = List.filled(chunk_cells, rock)
  for (types, count, size) in [
    ([Block(2), 3, 4, 5][..], 8, 60),
    (ores[..], 20, 8),
    ([air][..], 3, 120),
  ] {
    for _ in 0..count {
      var cell = rng.below(chunk_cells)
      block = types[rng.below(types.size)]
      for _ in 0..size {
        blocks[cell] = block
        cell = (cell + [1, -1, 16, -16, 256, -256][rng.below(6)]).floor_mod(chunk_cells)
      }
    }
  }

  blocks
}

fn timed<E>(job: Str, count: Int, work: fn() -> Int fails E) fails E {
  start = Clock.monotonic()
  size = work()
  each_us = (Clock.monotonic() - start).float_seconds() * 1e6 / F64(count)
  Console.print("{job.pad_end(44)}{each_us.to_fixed(2).pad_start(9)} us each, {size / count} bytes")
}

fn dig(edit world: World, edit rng: random.Rng, edit sent: List<List<u8>>) -> Int {
  var diggers = List.filled_by(digger_count, _ => (random_position(edit rng), Side.east)), size = 0
  for _ in 0..ticks {
    for edit digger in diggers {
      if rng.below(8) == 0 { digger.1 = Side.all[rng.below(6)] }
      if digger.0.beside(digger.1) is some(next) and world.is_loaded(next.chunk()) {
        digger.0 = next
      } else {
        digger.0 = random_position(edit rng)
      }

      packet = update_packet(world.set_block(digger.0, air))
      size += packet.size
      sent.push(packet)
    }
  }

  size
}

// Keeps away from the world's edges, so that there's room for an explosion.
fn random_position(edit rng: random.Rng) -> Position {
  Position {
    x: i32(rng.below(16 * chunks_across - 8)),
    y: i32(rng.below(16 * chunks_high - 8)),
    z: i32(rng.below(16 * chunks_across - 8)),
  }
}

fn explode(edit world: World, corner: Position) -> List<u8> {
  edits = List.filled_by(512, n => Change {
    at: Position {
      x: corner.x + i32(n % 8),
      y: corner.y + i32(n / 64),
      z: corner.z + i32(n / 8 % 8),
    },
    block: air,
  })

  update_packet(world.set_blocks(edits))
}

fn check_client(world: World, client: Client) {
  for chunk in all_chunks() {
    for cell in 0..chunk_cells {
      at = chunk.position_of(cell)
      block = world.true_block(at) else panic("every chunk is loaded")
      is_hidden = ores.has(block)
        and not Side.all.any(
          side => at.beside(side) is some(next) and world.true_block(next) == air
        )
      if client.block(at) != (if is_hidden { rock } else { block }) { panic("the client is wrong") }
    }
  }

  Console.print("The client has the right block in all {all_chunks().size * chunk_cells} places.")
}

fn main() {
  var rng = random.new(1), world = World.new(rock, [air], ores), sent = List<List<u8>>()
  samples = List.filled_by(61, _ => underground(edit rng))
  chunks = all_chunks()

  timed("load a chunk, and encode its reveals", chunks.size, () => {
    var size = 0
    for n, at in chunks {
      size += update_packet(world.load(at, samples[n % samples.size])).size
    }

    size
  })

  timed(
    "disguise and encode a chunk",
    chunks.size,
    () => chunks.sum(at => world.chunk_packet(at).size),
  )

  var client = Client.new()
  for at in chunks { client.receive(world.chunk_packet(at)) }

  timed(
    "dig a block, and encode the update",
    digger_count * ticks,
    () => dig(edit world, edit rng, edit sent),
  )

  timed("blast 512 blocks, and encode the update", 2000, () => {
    blasts = List.filled_by(2000, _ => explode(edit world, random_position(edit rng)))
    sent.extend(blasts)
    blasts.sum(packet => packet.size)
  })

  for packet in sent { client.receive(packet) }
  check_client(world, client)

  // The worst chunk has 4,096 types, in no order.
  var noise = List.filled_by(chunk_cells, n => Block(16 * n + 15))
  rng.shuffle(edit noise)
  _ = world.unload(chunks[0])
  _ = world.load(chunks[0], noise)
  timed("encode a chunk of 4,096 types", 1000, () => {
    var size = 0
    for _ in 0..1000 { size += world.chunk_packet(chunks[0]).size }
    size
  })
}
