// The spec's promises, checked on the bytes that leave the server over a whole session.
import random
import ../veil { Client, update_packet }
import ./helpers {
  changes, chunk_position, new_world, position, random_block, random_chunk,
  random_point_near_origin,
}
import ./plain { PlainWorld, Point, air, chunk_of, gold, point_in, rock, ruby }

type Step = load(Point, List<u16>) | unload(Point) | set(List<(Point, u16)>)

const corner_chunks: [Point; 4] = [(0, 0, 0), (-1, 0, 0), (0, -1, 0), (0, 0, -1)]

// A history around the corner where four chunks meet.
fn random_history(edit rng: random.Rng) -> List<Step> {
  var steps = List<Step>(), loaded = Set<Point>()
  for number in 0..24 {
    if number < 3 or rng.chance(0.15) {
      at = corner_chunks[rng.below(4)]
      if loaded.has(at) {
        loaded.swap_remove(at)
        steps.push(:unload(at))
      } else {
        loaded.add(at)
        steps.push(:load(at, random_chunk(edit rng)))
      }
    } else {
      edits = List.filled_by(1 + rng.below(6), _ => {
        (random_point_near_origin(edit rng), random_block(edit rng))
      })

      steps.push(:set(edits.filter(((at, _)) => loaded.has(chunk_of(at)))))
    }
  }

  steps
}

fn PlainWorld.apply(edit self, step: Step) {
  match step {
    :load(at, blocks) => @chunks[at] = blocks
    :unload(at) => _ = @chunks.swap_remove(at)
    :set(edits) => for (at, block) in edits { @set(at, block) }
  }
}

// Returns all that a server sends, which includes each chunk again at the end.
fn packets_of(history: [Step]) -> List<List<u8>> {
  var world = new_world(), packets = List<List<u8>>(), chunks = Set<Point>()
  for step in history {
    match step {
      :load(at, blocks) => {
        packets.push(update_packet(world.load(chunk_position(at), blocks)))
        packets.push(world.chunk_packet(chunk_position(at)))
        chunks.add(at)
      }
      :unload(at) => packets.push(update_packet(world.unload(chunk_position(at))))
      :set(edits) => packets.push(update_packet(world.set_blocks(changes(edits))))
    }
  }

  for at in chunks.map(chunk_position) {
    if world.is_loaded(at) { packets.push(world.chunk_packet(at)) }
  }

  packets
}

// Returns the points that touch something transparent after any of the steps.
fn ever_exposed(history: [Step]) -> Set<Point> {
  var model = PlainWorld {}, exposed = Set<Point>()
  for step in history {
    model.apply(step)
    opened = match step {
      :load(chunk, _) => List.filled_by(4096, index => point_in(chunk, index))
      :unload(_) => []
      :set(edits) => edits.map(((at, _)) => at)
    }

    for at in opened {
      if model.is_transparent(at) { exposed.extend(plain.around(at)) }
    }
  }

  exposed
}

test "moving the secrets that are never exposed changes no byte that's sent" (seed: u64) {
  var rng = random.new(seed)
  history = random_history(edit rng)
  exposed = ever_exposed(history)

  var twin = copy history
  for edit step in twin {
    if edit step is :load(chunk, blocks) {
      for index in 0..4096 {
        blocks[index] = redrawn(point_in(chunk, index), blocks[index], exposed, edit rng)
      }
    } else if edit step is :set(edits) {
      for edit one in edits { one.1 = redrawn(one.0, one.1, exposed, edit rng) }
    }
  }

  expect packets_of(twin) == packets_of(history)
}

fn redrawn(at: Point, block: u16, exposed: Set<Point>, edit rng: random.Rng) -> u16 {
  choices = [rock, gold, ruby]
  if choices.has(block) and not exposed.has(at) { choices[rng.below(3)] } else { block }
}

test "after each update, a client sees the truth wherever it can look" (seed: u64) {
  var rng = random.new(seed), model = PlainWorld {}, client = Client.new(), next = 0
  history = random_history(edit rng)
  packets = packets_of(history)
  for step in history {
    model.apply(step)
    for _ in 0..(if step is :load(_, _) { 2 } else { 1 }) {
      client.receive(packets[next])
      next += 1
    }

    if step is :unload(at) { client.forget(chunk_position(at)) }
    for (at, _) in model.shown_near_origin() {
      if model.is_exposed(at) { expect client.block(position(at)) == model.block(at) }
    }
  }

  // By the end it has what a newcomer would get, all over the world.
  for chunk, blocks in model.picture() {
    expect List.filled_by(4096, index => client.block(position(point_in(chunk, index))))
      == blocks.map(block => some(block))
  }
}

test "a player who comes back after any step downloads just the chunks that changed" (seed: u64) {
  var rng = random.new(seed), world = new_world(), kept = Map<Point, (u64, List<u8>)>()
  for step in random_history(edit rng) {
    _ = match step {
      :load(at, blocks) => world.load(chunk_position(at), blocks)
      :unload(at) => world.unload(chunk_position(at))
      :set(edits) => world.set_blocks(changes(edits))
    }

    for at in corner_chunks {
      if not world.is_loaded(chunk_position(at)) { continue }
      (number, packet) =
        (world.fingerprint(chunk_position(at)), world.chunk_packet(chunk_position(at)))
      if kept.get(at) is some((kept_number, kept_packet)) {
        expect (number == kept_number) == (packet == kept_packet)
      }

      kept[at] = (number, packet)
    }
  }
}

test "two hundred diggers in one mine, taking turns or all in one tick" {
  var rng = random.new(1), world = new_world(), model = PlainWorld {}, client = Client.new()
  for at in [(0, 0, 0), (1, 0, 0)] {
    model.chunks[at] = List.filled_by(4096, _ => [rock, rock, gold, ruby][rng.below(4)])
    _ = world.load(chunk_position(at), model.chunks[at])
    client.receive(world.chunk_packet(chunk_position(at)))
  }

  is_batched = each(false, true)
  for _ in 0..4 {
    digs = List.filled_by(200, _ => ((rng.below(32), rng.below(16), rng.below(16)), air))
    model.apply(:set(digs))
    if is_batched {
      client.receive(update_packet(world.set_blocks(changes(digs))))
    } else {
      for (at, block) in digs {
        update = world.set_block(position(at), block)
        expect update.size <= 7
        client.receive(update_packet(update))
      }
    }

    for chunk, blocks in model.picture() {
      for index, block in blocks {
        expect client.block(position(point_in(chunk, index))) == block
      }
    }
  }
}
