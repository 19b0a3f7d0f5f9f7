// The loaded chunks, by position. They're kept in regions of 8 by 8 by 8, so that finding one takes
// no hashing, and its neighbors are found in memory that's already cached.
import ./chunk { Chunk }
import ./grid { Block, ChunkPosition }

const region_chunks = 512
const seat_count = 4096

type Place = Int where 0 <= it < region_chunks
type Seat = Int where 0 <= it < seat_count

type RegionCoordinate = i32 where -(1 << 24) <= it < 1 << 24

data RegionPosition { x: RegionCoordinate, y: RegionCoordinate, z: RegionCoordinate }

// A loaded chunk is in one of the two arrays. One that's all of one type, and not a secret, needs
// no cells until it's edited.
type Region {
  at: RegionPosition,
  mixed: [Box<Chunk>?; region_chunks],
  uniform: [Block?; region_chunks],
}

// A region has the seat that the low bits of its position name, unless another had it first. So
// within any 4,096 by 512 by 4,096 blocks, no two want the same seat.
pub type Atlas { seated: Box<[Box<Region>?; seat_count]>, others: Map<RegionPosition, Box<Region>> }

pub fn Atlas.new() -> Atlas {
  claim every at: ChunkPosition { not result.has(at) }

  Atlas { seated: Box.of([none; seat_count]), others: Map() }
}

inline fn region_of(at: ChunkPosition) -> RegionPosition {
  RegionPosition { x: at.x >> 3, y: at.y >> 3, z: at.z >> 3 }
}

inline fn place_of(at: ChunkPosition) -> Place { 64 * (at.y & 7) + 8 * (at.z & 7) + (at.x & 7) }

inline fn seat_of(at: RegionPosition) -> Seat { 1024 * (at.y & 3) + 32 * (at.z & 31) + (at.x & 31) }

inline fn Atlas.region(self, at: RegionPosition) -> edit Region? {
  if edit @seated[seat_of(at)] is some(region) and region.at == at {
    region.value
  } else {
    (try @others.get(at)).value
  }
}

// Returns a chunk that has cells.
pub inline fn Atlas.mixed(self, at: ChunkPosition) -> edit Chunk? {
  if edit (try @region(region_of(at))).mixed[place_of(at)] is some(chunk) {
    chunk.value
  } else {
    none
  }
}

// Returns the one block type of a chunk that has no cells.
pub inline fn Atlas.uniform(self, at: ChunkPosition) -> Block? {
  (try @region(region_of(at))).uniform[place_of(at)]
}

pub inline fn Atlas.has(self, at: ChunkPosition) -> Bool {
  region = @region(region_of(at)) else return false
  region.mixed[place_of(at)] is not none or region.uniform[place_of(at)] is not none
}

pub fn Atlas.put_mixed(edit self, at: ChunkPosition, take chunk: Box<Chunk>) {
  claim @mixed(at) is some(kept) and identical(kept, chunk.value) and @uniform(at) is none
  claim @is_same_apart_from(at, old self)

  edit region = @region_for(region_of(at))
  region.mixed[place_of(at)] = chunk
  region.uniform[place_of(at)] = none
}

pub fn Atlas.put_uniform(edit self, at: ChunkPosition, block: Block) {
  claim @mixed(at) is none and @uniform(at) == block
  claim @is_same_apart_from(at, old self)

  edit region = @region_for(region_of(at))
  region.mixed[place_of(at)] = none
  region.uniform[place_of(at)] = block
}

// Finds a region, or adds it.
fn Atlas.region_for(edit self, at: RegionPosition) -> edit Region {
  if @seated[seat_of(at)] is none and not @others.has(at) {
    @seated[seat_of(at)] = empty_region(at)
  }

  if edit @seated[seat_of(at)] is some(region) and region.at == at { return region.value }
  @others.get_or_insert_by(at, () => empty_region(at)).value
}

fn empty_region(at: RegionPosition) -> Box<Region> {
  Box.of(Region { at, mixed: [none; region_chunks], uniform: [none; region_chunks] })
}

// Removes a chunk, and its region if that was the last.
pub fn Atlas.remove(edit self, at: ChunkPosition) {
  claim not @has(at)
  claim @is_same_apart_from(at, old self)

  home = region_of(at)
  edit region = @region(home) else return
  region.mixed[place_of(at)] = none
  region.uniform[place_of(at)] = none

  // The XOR visits every place once, starting with those around the chunk that has just gone.
  // Loaded chunks are usually together, so that soon finds one if any is left.
  for place in 0..region_chunks {
    invariant every seen in 0..region_chunks {
      if (seen ^ place_of(at)) < place {
        region.mixed[seen] is none and region.uniform[seen] is none
      }
    }

    other = place ^ place_of(at)
    if region.mixed[other] is not none or region.uniform[other] is not none { return }
  }

  @others.swap_remove(home)
  if @seated[seat_of(home)] is some(seated) and seated.at == home { @seated[seat_of(home)] = none }
}

// Whether two atlases have the same chunks everywhere but at one position.
pub spec fn Atlas.is_same_apart_from(self, at: ChunkPosition, before: Atlas) -> Bool {
  every other: ChunkPosition {
    other == at
      or identical(@mixed(other), before.mixed(other)) and @uniform(other) == before.uniform(other)
  }
}
