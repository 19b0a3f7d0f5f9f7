// A slow and obvious version of the spec, which shares no code with the package. It works on plain
// coordinates, one block at a time, and has no masks.

// The block types of all the tests in this folder. The fingerprints and packets that were worked by
// hand depend on these numbers.
pub const air: u16 = 0
pub const rock: u16 = 1
pub const gem: u16 = 2
pub const gold: u16 = 3
pub const dirt: u16 = 4
pub const glass: u16 = 5  // It's solid, except where a test makes a world with other lists.
pub const slate: u16 = 7

// The drawn tests use these two, since one needs a second byte and the other is the highest type.
pub const water: u16 = 300
pub const ruby: u16 = 65_535

pub const transparent = [air, water]
pub const secret = [gem, gold, ruby]

pub type Point = (Int, Int, Int)

// `grounds` has whatever the game gave as hosts, and is only made sense of when it's read.
pub data PlainWorld {
  chunks: Map<Point, List<u16>> = Map(),
  grounds: Map<Point, List<u16>> = Map(),
}

pub fn chunk_of(at: Point) -> Point {
  (x, y, z) = at
  (x.floor_div(16), y.floor_div(16), z.floor_div(16))
}

fn index_of(at: Point) -> Int {
  (x, y, z) = at
  (y.floor_mod(16) * 16 + z.floor_mod(16)) * 16 + x.floor_mod(16)
}

pub fn point_in(at: Point, index: Int) -> Point {
  (x, y, z) = at
  (16 * x + index % 16, 16 * y + index / 256, 16 * z + index / 16 % 16)
}

pub fn PlainWorld.block(self, at: Point) -> u16? { (try @chunks.get(chunk_of(at)))[index_of(at)] }

pub fn PlainWorld.ground(self, at: Point) -> u16? {
  block = try @block(at)
  if not secret.has(block) { return block }
  given = @grounds.get(chunk_of(at)) else return rock
  host = given[index_of(at)]
  if transparent.has(host) or secret.has(host) { rock } else { host }
}

pub fn PlainWorld.load(edit self, at: Point, blocks: [u16], ground: [u16]?) {
  @chunks[at] = blocks
  if ground is some(hosts) { @grounds[at] = hosts } else { _ = @grounds.swap_remove(at) }
}

pub fn PlainWorld.set(edit self, at: Point, block: u16, host: u16? = none) {
  @chunks[chunk_of(at)][index_of(at)] = block
  @grounds.get_or_insert_by(chunk_of(at), () => List.filled(4096, rock))[index_of(at)] =
    host else rock
}

pub fn around(at: Point) -> [Point; 6] {
  (x, y, z) = at
  [(x - 1, y, z), (x + 1, y, z), (x, y - 1, z), (x, y + 1, z), (x, y, z - 1), (x, y, z + 1)]
}

pub fn PlainWorld.is_transparent(self, at: Point) -> Bool {
  @block(at) is some(block) and transparent.has(block)
}

pub fn PlainWorld.is_exposed(self, at: Point) -> Bool {
  around(at).any(next => @is_transparent(next))
}

pub fn PlainWorld.shown_blocks(self, chunk: Point) -> List<u16> {
  var shown = copy @chunks[chunk]
  for index in 0..4096 {
    if secret.has(shown[index]) and @shown_block(point_in(chunk, index)) is some(block) {
      shown[index] = block
    }
  }

  shown
}

// What a client should have of each loaded chunk.
pub type Picture = Map<Point, List<u16>>

pub fn PlainWorld.picture(self) -> Picture {
  Map.of(@chunks.keys(), chunk => (chunk, @shown_blocks(chunk)))
}

// Returns the blocks that are in both pictures and differ, sorted by y, then z, then x.
pub fn differences(before: Picture, after: Picture) -> List<(Point, u16)> {
  var found = List<(Point, u16)>()
  for chunk, blocks in after {
    earlier = before.get(chunk) else continue
    if blocks == earlier { continue }
    for index, block in blocks {
      if block != earlier[index] { found.push((point_in(chunk, index), block)) }
    }
  }

  found.sorted_by(((at, _)) => (at.1, at.2, at.0))
}

// Returns what's shown within three blocks of the origin, sorted by y, then z, then x.
pub fn PlainWorld.shown_near_origin(self) -> List<(Point, u16)> {
  var found = List<(Point, u16)>()
  for y in -3..3 {
    for z in -3..3 {
      for x in -3..3 {
        found.push(((x, y, z), @shown_block((x, y, z)) else continue))
      }
    }
  }

  found
}

pub fn PlainWorld.shown_block(self, at: Point) -> u16? {
  block = try @block(at)
  if secret.has(block) and not @is_exposed(at) { @ground(at) } else { block }
}

// Makes some edits, and returns the blocks that then look different, sorted by y, then z, then x.
pub fn PlainWorld.set_all(edit self, edits: [(Point, u16)]) -> List<(Point, u16)> {
  @set_all_with_hosts(edits.map(((at, block)) => (at, block, none)))
}

// A point, its new block and maybe a host.
pub type PlainEdit = (Point, u16, u16?)

pub fn PlainWorld.set_all_with_hosts(edit self, edits: [PlainEdit]) -> List<(Point, u16)> {
  nearby = Set.of(edits.flat_map(((at, _, _)) => [at] + around(at)[..])).keys()
  before = Map.of(nearby, at => (at, @shown_block(at)))
  for (at, block, host) in edits { @set(at, block, host) }

  var found = List<(Point, u16)>()
  for at in nearby.sorted_by(at => (at.1, at.2, at.0)) {
    if @shown_block(at) is some(block) and before[at] != block { found.push((at, block)) }
  }

  found
}

// Follows README's format one bit at a time.
pub fn chunk_bytes(at: Point, blocks: [u16]) -> List<u8> {
  types = Set.of(blocks).keys().sorted()
  var packet: List<u8> = [1], weight = 1
  for coordinate in [at.0, at.1, at.2] {
    for k in 0..4 {
      packet.push(u8(coordinate.floor_div(1 << (8 * k)).floor_mod(256)))
    }
  }

  for number in [u16(types.size)] + types { packet.extend([u8(number % 256), u8(number / 256)]) }

  indexes = blocks.map(block => types.partition_point(other => other < block))
  while weight < types.size {
    for eight in indexes.chunks(8) {
      var byte = 0
      for k, index in eight { byte += index / weight % 2 * (1 << k) }
      packet.push(u8(byte))
    }

    weight *= 2
  }

  packet
}

// Follows README's formula in numbers that are wide enough not to wrap.
pub fn fingerprint_of(blocks: [u16]) -> u64 {
  var number: u64 = 14695981039346656037
  for block in blocks {
    number = u64(i128(number ^ u64(block)) * 1099511628211 % (i128(1) << 64))
  }

  number
}

pub fn update_bytes(update: [(Point, u16)]) -> List<u8> {
  var packet = [2] + leb128_of(update.size), last = (0, 0, 0)
  for (at, block) in update {
    for step in [at.0 - last.0, at.1 - last.1, at.2 - last.2] {
      packet.append(leb128_of(if step < 0 { -2 * step - 1 } else { 2 * step }))
    }

    packet.append(leb128_of(block))
    last = at
  }

  packet
}

fn leb128_of(number: Int) -> List<u8> {
  var bytes = List<u8>(), left = number
  while left >= 128 {
    bytes.push(u8(128 + left % 128))
    left /= 128
  }

  bytes + [u8(left)]
}
