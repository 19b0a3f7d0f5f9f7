// Times work that's unlike the busy server's, to show that tuning for that hasn't slowed it.
import random
import veil {
  Block, Change, ChunkPosition, Client, Edit, Position, World, chunk_cells, update_packet,
}
import ./terrain { Terrain, air, dirt, layers, new_world, ores, rock }

const origin = ChunkPosition { x: 0, y: 0, z: 0 }

// The work returns a number, which is printed so that two builds can be compared.
fn timed<E>(job: Str, count: Int, work: fn() -> Int fails E) fails E {
  start = Clock.monotonic()
  var total = 0
  for _ in 0..count { total += work() }
  each_us = (Clock.monotonic() - start).float_seconds() * 1e6 / F64(count)
  Console.print("{job.pad_end(48)}{each_us.to_fixed(3).pad_start(11)} us  {total}")
}

fn chunk_number(n: Int) -> ChunkPosition {
  ChunkPosition { x: i32(n % 8), y: i32(n / 8 % 8), z: i32(n / 64 % 8) }
}

fn anywhere(edit rng: random.Rng) -> Position {
  chunk_number(rng.below(512)).position_of(rng.below(chunk_cells))
}

fn ground_of(sample: Int, grounds: [List<Block>]) -> [Block]? { (try grounds.get(sample))[..] }

// Times every call on a cube of 512 chunks, which come from `samples`. If there are `grounds`,
// each sample is loaded with its own.
fn time_calls(title: Str, samples: [List<Block>], placed: [Block], grounds: [List<Block>] = []) {
  Console.print("\n{title}")
  var rng = random.new(1), world = new_world(), client = Client.new(), n = 0
  timed("  load a chunk", 512, () => {
    n += 1
    world.load(
      chunk_number(n),
      samples[n % samples.size],
      ground_of(n % samples.size, grounds),
    ).size
  })

  timed("  unload and reload a chunk", 2000, () => {
    (at, sample) = (chunk_number(rng.below(512)), rng.below(samples.size))
    world.unload(at).size + world.load(at, samples[sample], ground_of(sample, grounds)).size
  })

  timed("  chunk_packet", 5000, () => world.chunk_packet(chunk_number(rng.below(512))).size)
  timed("  shown_blocks", 5000, () => Int(world.shown_blocks(chunk_number(rng.below(512)))[99]))
  timed("  true_blocks and ground_blocks", 512, () => {
    n += 1
    Int(world.true_blocks(chunk_number(n))[99]) + world.ground_blocks(chunk_number(n))[99]
  })

  // This has its own random numbers, so that the other jobs' totals match an older build's.
  var picker = random.new(2)
  timed("  fingerprint", 5000, () => Int(world.fingerprint(chunk_number(picker.below(512))) % 256))

  packet = world.chunk_packet(origin)
  timed("  receive a chunk", 5000, () => {
    client.receive(packet)
    1
  })

  timed("  true_block of a whole chunk", 500, () => {
    var total = 0
    at = chunk_number(rng.below(512))
    for cell in 0..chunk_cells { total += world.true_block(at.position_of(cell)) else 0 }
    total
  })

  timed("  shown_block, anywhere", 500_000, () => Int(world.shown_block(anywhere(edit rng)) else 0))
  timed("  set_block, anywhere", 200_000, () => {
    update_packet(world.set_block(anywhere(edit rng), placed[rng.below(placed.size)])).size
  })

  if not grounds.is_empty() {
    timed("  set_blocks_with_hosts of 300, anywhere", 600, () => {
      edits = List.filled_by(300, k => {
        Edit { at: anywhere(edit rng), block: placed[rng.below(placed.size)], host: layers[k % 4] }
      })

      update_packet(world.set_blocks_with_hosts(edits)).size
    })
  }

  for size in [2, 300, 100_000] {
    timed("  set_blocks of {size}, anywhere", 200_000 / size, () => {
      edits = List.filled_by(size, _ => {
        Change { at: anywhere(edit rng), block: placed[rng.below(placed.size)] }
      })

      update_packet(world.set_blocks(edits)).size
    })
  }

  timed("  set_blocks of a whole chunk", 200, () => {
    (at, block) = (chunk_number(rng.below(512)), placed[rng.below(placed.size)])
    edits = List.filled_by(chunk_cells, cell => Change { at: at.position_of(cell), block })
    update_packet(world.set_blocks(edits)).size
  })
}

fn noise(types: [Block], edit rng: random.Rng) -> List<List<Block>> {
  List.filled_by(16, _ => List.filled_by(chunk_cells, _ => types[rng.below(types.size)]))
}

fn main() {
  var rng = random.new(0)
  terrain = Terrain.new(edit rng)
  timed("A new world, with one chunk, dig and packet", 2000, () => {
    var world = new_world()
    _ = world.load(origin, terrain.blocks(origin))
    world.set_block(origin.position_of(99), air).size + world.chunk_packet(origin).size
  })

  var sky = new_world(), is_placed = false
  _ = sky.load(origin, List.filled(chunk_cells, air))
  timed("Place and dig the only block in a chunk", 200_000, () => {
    is_placed = not is_placed
    sky.set_block(origin.position_of(99), if is_placed { dirt } else { air }).size
  })

  usual = List.filled_by(64, n => copy terrain.blocks(chunk_number(n)))
  time_calls("The usual terrain", usual, [air, air, air, dirt, ores[0]])

  crowded = [air, rock, dirt] + ores[..]
  time_calls("Chunks that are mostly secrets", noise(crowded, edit rng), crowded)

  every_type = List.filled_by(1 << 16, n => Block(n))
  time_calls("Chunks of about 4,000 types", noise(every_type, edit rng), every_type)

  layered = Terrain.layered(true, edit rng)
  chunks = List.filled_by(64, chunk_number).filter(at => layered.ground(at) is not none)
  time_calls(
    "Eight ores in four hosts",
    chunks.map(at => copy layered.blocks(at)),
    [air, air, air, dirt, ores[0]],
    chunks.filter_map(at => layered.ground(at).map(ground => copy ground)),
  )

  time_calls(
    "Mostly secrets, in four hosts",
    noise(crowded, edit rng),
    crowded,
    noise(layers, edit rng),
  )
  time_calls(
    "Mostly secrets, in five hosts",
    noise(crowded, edit rng),
    crowded,
    noise(layers[..] + [9], edit rng),
  )
  time_calls(
    "Only secrets, in about 4,000 hosts",
    noise(ores, edit rng),
    ores,
    noise(every_type, edit rng),
  )

  plain = [air, rock, dirt].map(block => List.filled(chunk_cells, block))
  time_calls("Chunks of one type", plain, [dirt])
}
