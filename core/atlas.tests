// These are few enough to overlap, and the regions of those that are 256 chunks apart share a seat.
const coordinates: [i32; 6] = [-256, -1, 0, 7, 8, 256]

type Pick = Int where 0 <= it < 6
type AtlasCall = put_mixed(Pick, Pick, Block) | put_uniform(Pick, Pick, Block) | remove(Pick, Pick)

fn picked(x: Pick, y: Pick) -> ChunkPosition {
  ChunkPosition { x: coordinates[x], y: coordinates[y % 2 + 4 * (y / 5)], z: -3 }
}

test "an atlas holds what a Map would, and keeps no region that's empty" (calls: [AtlasCall]) {
  var atlas = Atlas.new(), model = Map<ChunkPosition, (Bool, Block)>()
  for call in calls {
    match call {
      :put_mixed(x, y, block) => {
        atlas.put_mixed(picked(x, y), Chunk.filled(block, 1))
        model[picked(x, y)] = (true, block)
      }
      :put_uniform(x, y, block) => {
        atlas.put_uniform(picked(x, y), block)
        model[picked(x, y)] = (false, block)
      }
      :remove(x, y) => {
        atlas.remove(picked(x, y))
        model.swap_remove(picked(x, y))
      }
    }

    for n in 0..36 {
      at = picked(n / 6, n % 6)
      expect atlas.has(at) == model.has(at)
      expect atlas.mixed(at)?.true_block(0)
        == if model.get(at) is some((true, block)) { some(block) } else { none }
      expect atlas.uniform(at)
        == if model.get(at) is some((false, block)) { some(block) } else { none }
    }
  }

  expect atlas.seated.count(seat => seat is not none) + atlas.others.size
    == Set.of(model.keys().map(region_of)).size
}

test "a region that lost its seat is still found when the seat is free again" {
  var atlas = Atlas.new()
  (first, second) = (picked(2, 0), picked(5, 0))
  atlas.put_uniform(first, 1)
  atlas.put_uniform(second, 2)
  atlas.remove(first)
  atlas.put_uniform(ChunkPosition { ..second, z: -4 }, 3)
  expect atlas.uniform(second) == 2 and not atlas.has(first)
}
