// Compares every answer with the plain version's, down to the bytes, on the kinds of chunk and of
// batch that fast code is likely to treat differently.
import random
import ../veil { Block, World, cell_at, update_packet }
import ./helpers {
  change, changes, chunk_position, filled, new_world, origin, position, random_block, random_chunk,
  with_hosts,
}
import ./plain {
  PlainEdit, PlainWorld, Point, air, chunk_bytes, chunk_of, differences, dirt, fingerprint_of, gold,
  point_in, rock, ruby, update_bytes, water,
}

// A world and its plain version, which are given the same calls.
type Pair { world: World, model: PlainWorld = PlainWorld {} }

fn Pair.load(edit self, at: Point, blocks: [u16], ground: [u16]? = none) {
  before = @model.picture()
  @model.load(at, blocks, ground)
  expect @world.load(chunk_position(at), blocks, ground)
    == changes(differences(before, @model.picture()))
}

fn Pair.unload(edit self, at: Point) {
  before = @model.picture()
  @model.chunks.swap_remove(at)
  expect @world.unload(chunk_position(at)) == changes(differences(before, @model.picture()))
}

fn Pair.set(edit self, at: Point, block: u16, host: u16? = none) {
  if @model.block(at) is none {
    expect @world.set_block(position(at), block, host) fails :not_loaded(_)
    return
  }

  expect @world.set_block(position(at), block, host)
    == changes(@model.set_all_with_hosts([(at, block, host)]))
}

fn Pair.set_all(edit self, wanted: [(Point, u16)]) {
  edits = wanted.filter(((at, _)) => @model.block(at) is not none)
  expected = @model.set_all(edits)
  update = @world.set_blocks(changes(edits))
  expect update == changes(expected) and update_packet(update) == update_bytes(expected)
}

fn Pair.set_all_with_hosts(edit self, wanted: [PlainEdit]) {
  edits = wanted.filter(((at, _, _)) => @model.block(at) is not none)
  expect @world.set_blocks_with_hosts(with_hosts(edits))
    == changes(@model.set_all_with_hosts(edits))
}

fn Pair.expect_same_chunks(self) {
  for at, shown in @model.picture() {
    expect @world.shown_blocks(chunk_position(at))[..] == shown
    expect @world.chunk_packet(chunk_position(at)) == chunk_bytes(at, shown)
    expect @world.fingerprint(chunk_position(at)) == fingerprint_of(shown)
    expect @world.true_blocks(chunk_position(at))[..] == @model.chunks[at]
    ground = @world.ground_blocks(chunk_position(at))
    for index, block in @model.chunks[at] {
      there = position(point_in(at, index))
      expect @world.true_block(there) == block and @world.shown_block(there) == shown[index]
      expect @world.ground_block(there) == ground[index]
        and ground[index] == @model.ground(point_in(at, index))
    }
  }
}

// Returns rock with veins of secrets, caves and specks of other types, as in a real mine.
fn mine_chunk(edit rng: random.Rng) -> List<u16> {
  var blocks = filled(rock)
  specks = List.filled_by(rng.below(40), _ => u16(rng.below(1000)))
  for block in [air, air, water, dirt] + [gold, ruby].repeat(8) + specks {
    var cell = rng.below(4096)
    for _ in 0..(if block == air { 200 } else { 1 + rng.below(12) }) {
      blocks[cell] = block
      cell = (cell + [1, -1, 16, -16, 256, -256][rng.below(6)]).floor_mod(4096)
    }
  }

  blocks
}

fn any_chunk(edit rng: random.Rng) -> List<u16> {
  match rng.below(6) {
    0 => filled(random_block(edit rng))
    1 => random_chunk(edit rng)
    2 => {
      count = [3, 64, 65, 257, 65_536][rng.below(5)]
      List.filled_by(4096, _ => {
        if rng.chance(0.2) { random_block(edit rng) } else { u16(rng.below(count)) }
      })
    }
    else => mine_chunk(edit rng)
  }
}

fn any_block(edit rng: random.Rng) -> u16 {
  if rng.chance(0.15) { u16(rng.below(65_536)) } else { random_block(edit rng) }
}

fn point_near(center: Point, reach: Int, edit rng: random.Rng) -> Point {
  (
    center.0 + rng.between(-reach, reach),
    center.1 + rng.between(-reach, reach),
    center.2 + rng.between(-reach, reach),
  )
}

test "tunnels, blasts and reloads give the plain version's answers" (seed: u64) {
  set_time_limit(120s)
  var rng = random.new(seed), pair = Pair { world: new_world() }
  chunks = [(0, 0, 0)] + rng.sample(plain.around((0, 0, 0)), 2)
  for at in chunks { pair.load(at, any_chunk(edit rng)) }

  for _ in 0..4 {
    var digger = point_in(chunks[rng.below(3)], rng.below(4096))
    for _ in 0..60 {
      next = plain.around(digger)[rng.below(6)]
      pair.set(next, if rng.chance(0.6) { air } else { any_block(edit rng) })
      if chunks.has(chunk_of(next)) { digger = next }
    }

    (reach, is_blast) = ([1, 3, 7, 9, 30][rng.below(5)], rng.chance(0.5))
    block = any_block(edit rng)
    pair.set_all(List.filled_by(rng.below(300), _ => {
      (point_near(digger, reach, edit rng), if is_blast { block } else { any_block(edit rng) })
    }))

    if rng.chance(0.3) {
      at = chunks[rng.below(3)]
      pair.unload(at)
      pair.load(at, any_chunk(edit rng))
    }
  }

  pair.expect_same_chunks()
}

// With gold and ruby in each, 16 hosts use up a chunk's pairs.
fn any_hosts(edit rng: random.Rng) -> List<u16> {
  [air, rock, ruby] + List.filled_by([1, 4, 16, 17, 70, 3000][rng.below(6)], n => u16(5 + n))
}

fn ground_of(hosts: [u16], edit rng: random.Rng) -> List<u16> {
  List.filled_by(4096, _ => hosts[rng.below(hosts.size)])
}

fn any_edit(at: Point, hosts: [u16], edit rng: random.Rng) -> PlainEdit {
  block = if rng.chance(0.4) { [ruby, gold][rng.below(2)] } else { any_block(edit rng) }
  (at, block, if rng.chance(0.2) { none } else { hosts[rng.below(hosts.size)] })
}

test "a world with hosts gives the plain version's answers" (seed: u64) {
  set_time_limit(120s)
  var rng = random.new(seed), pair = Pair { world: new_world() }
  hosts = any_hosts(edit rng)
  chunks = [(0, 0, 0), plain.around((0, 0, 0))[rng.below(6)]]
  for at in chunks {
    // A chunk may start with few of the hosts, so that it's an edit that overflows it.
    ground = ground_of(hosts.first_items([4, 3000][rng.below(2)]), edit rng)
    pair.load(at, any_chunk(edit rng), ground)
  }

  for _ in 0..3 {
    var digger = point_in(chunks[rng.below(2)], rng.below(4096))
    for _ in 0..80 {
      next = plain.around(digger)[rng.below(6)]
      (_, block, host) = any_edit(next, hosts, edit rng)
      pair.set(next, block, host)
      if chunks.has(chunk_of(next)) { digger = next }
    }

    reach = [1, 3, 9][rng.below(3)]
    pair.set_all_with_hosts(List.filled_by(rng.below(200), _ => {
      any_edit(point_near(digger, reach, edit rng), hosts, edit rng)
    }))

    pair.set_all(List.filled_by(20, _ => (point_near(digger, 2, edit rng), any_block(edit rng))))
  }

  pair.expect_same_chunks()

  // The plain version isn't told that a chunk is saved and loaded again.
  saved = chunk_position(chunks[0])
  (blocks, ground) = (pair.world.true_blocks(saved), pair.world.ground_blocks(saved))
  _ = pair.world.unload(saved)
  _ = pair.world.load(saved, blocks, ground)

  pair.unload(chunks[1])
  pair.load(chunks[1], any_chunk(edit rng))
  pair.expect_same_chunks()
}

// The two pairs of neighbors are 256 chunks apart, so their regions want the same two seats.
test "one session with overflows, reused entries, large batches and shared seats" (seed: u64) {
  set_time_limit(120s)
  var rng = random.new(seed), pair = Pair { world: new_world() }
  borders = [(0, 0, 0), (256, 0, 0)]
  var chunks = borders.flat_map(at => [at, (at.0 - 1, at.1, at.2)])
  rng.shuffle(edit chunks)
  for at in chunks { pair.load(at, mine_chunk(edit rng)) }

  for round, at in chunks {
    center = point_in(borders[round % 2], 256 * 8 + 16 * 8)

    // New types replace each other in a few cells, and then stay in more than a legend has room
    // for.
    for n in 0..100 {
      pair.set((center.0 - n % 2, center.1 + n % 3, center.2), u16(2000 + n))
    }

    pair.set_all(List.filled_by(600, _ => {
      (
        point_near(center, 4, edit rng),
        if round < 2 { random_block(edit rng) } else { u16(rng.below(200)) },
      )
    }))

    pair.set_all(
      List.filled_by(200, _ => (point_near(center, 4, edit rng), random_block(edit rng)))
    )
    pair.expect_same_chunks()
    pair.unload(at)
    pair.load(at, mine_chunk(edit rng))
  }
}

test "a palette grows and shrinks past each power of two, one edit at a time" {
  var pair = Pair { world: new_world() }, rng = random.new(1)
  home = (-1, 2, 3)
  pair.load(home, filled(rock))
  cells = rng.sample(List.filled_by(4096, index => point_in(home, index)), 300)
  for is_growing in [true, false] {
    for count, at in cells {
      pair.set(at, if is_growing { u16(5 + count * 7919 % 60_000) } else { rock })
      extras = if is_growing { count + 1 } else { cells.size - 1 - count }
      if u64(extras).is_power_of_two() or u64(extras + 1).is_power_of_two() {
        expect pair.world.chunk_packet(chunk_position(home))
          == chunk_bytes(home, pair.model.chunks[home])
      }
    }
  }
}

test "a chunk reuses the entries of types that it no longer has" {
  var world = new_world(), blocks = filled(rock, [((1, 1, 1), gold)])
  _ = world.load(origin, blocks)
  for n in 0..200 {
    blocks[cell_at(n % 3, 9, 9)] = Block(500 + n)
    _ = world.set_block(position((n % 3, 9, 9)), Block(500 + n))
  }

  blocks[cell_at(1, 1, 1)] = rock
  expect world.chunk_packet(origin) == chunk_bytes((0, 0, 0), blocks)
  expect world.set_block(position((1, 1, 2)), air).has(change((1, 1, 1), gold))
}

test "a chunk that has 4,096 types can trade them for others" {
  var pair = Pair { world: new_world() }
  pair.load((0, 0, 0), List.filled_by(4096, index => u16(1000 + index * 1237 % 4096 * 3)))
  for index, block in [u16(7), 65_000, 1001, ruby, air, 1003] { pair.set((index, 0, 0), block) }
  pair.set_all(List.filled_by(16, x => ((x, 9, 9), u16(20_000 + x))))
  pair.expect_same_chunks()
}

test "a chunk that's dug out completely has only air in its palette" {
  var rng = random.new(2), pair = Pair { world: new_world() }
  pair.load((0, 0, 0), mine_chunk(edit rng))
  var edits = List.filled_by(4096, index => (point_in((0, 0, 0), index), air))
  rng.shuffle(edit edits)
  if each(false, true) {
    pair.set_all(edits)
  } else {
    for (at, block) in edits { pair.set(at, block) }
  }

  expect pair.world.chunk_packet(chunk_position((0, 0, 0))).size == 17
  pair.expect_same_chunks()
}

test "one batch can reach every corner of the world" {
  var rng = random.new(3), pair = Pair { world: new_world() }, edits = List<(Point, u16)>()
  ends = [-(1 << 31), (1 << 31) - 1]
  for n in 0..8 {
    corner = (ends[n % 2], ends[n / 2 % 2], ends[n / 4])
    pair.model.chunks[chunk_of(corner)] = random_chunk(edit rng)
    _ = pair.world.load(chunk_position(chunk_of(corner)), pair.model.chunks[chunk_of(corner)])
    blast = List.filled_by(200, _ => (point_near(corner, 4, edit rng), air))
    pair.set_all(blast)
    edits.extend(blast.map(((at, _)) => (at, any_block(edit rng))))
  }

  rng.shuffle(edit edits)
  pair.set_all(edits)
}

test "a batch is refused for the first of its edits that isn't loaded" {
  var pair = Pair { world: new_world() }
  pair.load((0, 0, 0), filled(ruby))
  inside = List.filled_by(each(1, 200), n => change((n % 16, n / 16, 15), air))
  failed = pair.world.set_blocks(inside + changes([((16, 9, 9), air), ((9, 0, 16), air)])) catch e {
    expect e == :not_loaded(chunk_position((1, 0, 0)))
    pair.expect_same_chunks()
    return
  }

  panic("the batch made {failed.size} changes")
}

test "any update has the plain version's bytes" (blocks: [(i32, i32, i32, u16)], shift: u8) {
  update = blocks.map(((x, y, z, block)) => {
    ((Int(x) >> (shift % 32), Int(y) >> (shift / 8), Int(z) >> (shift % 32)), block)
  })

  expect update_packet(changes(update)) == update_bytes(update)
}

test "numbers on each side of a byte's limit have the plain version's bytes" {
  for bits in 0..32 {
    for number in [
      (1 << bits) - 1,
      -(1 << bits),
      min(1 << bits, 1 << 30),
      -(1 << min(bits, 30)) - 1,
    ] {
      block = u16(number.abs() % 65_536)
      for update in [
        [((number, 0, 0), u16(0))],
        [((0, number, 0), block)],
        [((0, 0, number), u16(0))],
        [((0, 0, 0), block)],
        [((number, number, number), block)],
      ] {
        expect update_packet(changes(update)) == update_bytes(update)
        twice = update[..] + [((-1 - number, number, 1), block)]
        expect update_packet(changes(twice)) == update_bytes(twice)
      }
    }
  }
}
