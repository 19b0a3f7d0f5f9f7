// Which reason a refused call gives, and in what words.
import ../veil { Block, ChunkPosition, Client, World, update_packet }
import ./helpers { all_rock, chunk_position, far_chunk, filled, new_world, origin, position }
import ./plain { air, chunk_bytes, dirt, gem, rock, slate }

test "a chunk that's refused changes nothing" {
  var world = new_world()
  size = each(0, 4095, 4097)
  expect world.load(origin, List.filled(size, rock)) fails :wrong_size(_)
  expect not world.is_loaded(origin) and world.true_block(position((0, 0, 0))) is none
  expect world.shown_blocks(origin) fails :not_loaded(_)
  expect world.chunk_packet(origin) fails :not_loaded(_)

  _ = world.load(origin, filled(dirt))
  expect world.load(origin, filled(air)) fails :already_loaded(_)
  expect world.is_loaded(origin) and world.shown_blocks(origin)[..] == filled(dirt)
}

test "a load checks the blocks, then the ground, then whether the chunk is loaded" {
  var world = new_world()
  (empty, short) = (List<Block>(), List.filled(4095, slate))
  expect world.load(origin, filled(slate), empty) fails :wrong_size(0)
  expect world.load(origin, short[..10], short) fails :wrong_size(10)
  expect not world.is_loaded(origin) and world.ground_block(position((0, 0, 0))) is none

  _ = world.load(origin, filled(slate))
  expect world.load(origin, filled(gem), filled(dirt) + [dirt]) fails :wrong_size(4097)
  expect world.load(origin, filled(gem), filled(dirt)) fails :already_loaded(_)
  expect world.ground_block(position((0, 0, 0))) == slate
}

test "a refusal names the chunk or the size that's at fault" {
  var world = new_world()
  (here, away) = (chunk_position((1, -2, 3)), chunk_position((-1, 0, 2)))
  _ = world.load(here, filled(rock))

  expect world.load(away, [rock, rock]) fails :wrong_size(2)
  expect world.load(here, filled(air)) fails :already_loaded(ChunkPosition { x: 1, y: -2, z: 3 })
  expect world.unload(away) fails :not_loaded(ChunkPosition { x: -1, y: 0, z: 2 })
  expect world.shown_blocks(away) fails :not_loaded(ChunkPosition { x: -1, y: 0, z: 2 })
  expect world.chunk_packet(away) fails :not_loaded(ChunkPosition { x: -1, y: 0, z: 2 })
  expect world.set_block(position((-1, 5, 40)), air) fails :not_loaded(ChunkPosition {
    x: -1,
    y: 0,
    z: 2,
  })
}

// ## The words

fn words_of<E: Shown>(call: fn() fails E) -> Text {
  call() catch refusal { return "{refusal}" }
  panic("the call wasn't refused")
}

test "the words of a world's refusals" {
  var world = new_world()
  at = chunk_position((1, -2, 3))
  expect words_of(() => { _ = world.unload(at) }) == "the chunk at 1, -2, 3 isn't loaded"
  expect words_of(() => { _ = world.restore(at, filled(air), filled(slate)) })
    == "with these lists, block type 0 wouldn't keep its saved ground"
  expect words_of(() => { _ = world.restore(at, filled(air), List.filled(10, air)) })
    == "a chunk has 4096 blocks, and not 10"

  expect world.restore(at, filled(air), filled(air)) succeeds
  expect words_of(() => { _ = world.restore(at, filled(air), filled(air)) })
    == "the chunk at 1, -2, 3 is already loaded"
}

test "the words for lists that are refused" {
  expect words_of(() => { _ = World.new(rock, [rock], []) })
    == "block type 1 is the plain rock, so it can't be transparent"
  expect words_of(() => { _ = World.new(rock, [gem], [gem]) })
    == "block type 2 can't be both transparent and secret"
}

// Offers a stored packet to a client that has no room.
fn words_for_stored(packet: [u8], at: ChunkPosition = far_chunk, offered: u64 = all_rock) -> Text {
  var client = Client.new(limit: 0)
  words_of(() => client.receive_stored(packet, at, offered))
}

test "the words of a client's refusals" {
  var packet = chunk_bytes((134217727, -134217728, 0), filled(rock))
  expect words_for_stored(packet)
    == "too many chunks are held to add the one at 134217727, -134217728, 0"
  expect words_for_stored(packet, offered: 0)
    == "the stored packet's blocks don't have the offered fingerprint"
  expect words_for_stored(packet, origin) == "the stored packet is for another chunk"
  expect words_for_stored(update_packet([])) == "the stored packet is an update, and not a chunk"
  expect words_for_stored(packet + [0]) == "there's more data after the packet"
  expect words_for_stored([0]) == "the packet isn't a chunk or an update"
  expect words_for_stored([]) == "the packet is incomplete"

  packet[4] = 8
  expect words_for_stored(packet) == "the packet has a number that's out of range"
}
