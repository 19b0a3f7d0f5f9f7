// Saving a chunk, and restoring it in a world that may have other lists.
import random
import ../veil { Block, ChunkPosition, Refused, World }
import ./helpers {
  all_rock, change, chunk_position, filled, mixed_batch, new_world, origin, position, world_of,
}
import ./plain { air, dirt, gem, glass, gold, rock, slate }

data Save { blocks: List<Block>, ground: List<Block> }

fn save_of(world: World, at: ChunkPosition = origin) -> Save {
  Save { blocks: world.true_blocks(at).list(), ground: world.ground_blocks(at).list() }
}

fn world_with_secrets(secrets: [Block]) -> World { World.new(rock, [air], secrets) }

fn saved_with(secrets: [Block], blocks: [Block], ground: [Block]) -> Save {
  var world = world_with_secrets(secrets)
  _ = world.load(origin, blocks, ground)
  save_of(world)
}

test "a chunk that's saved and loaded again looks as it did" {
  var world = world_of(filled(slate))
  _ = world.set_blocks_with_hosts(mixed_batch())
  (blocks, ground) = (world.true_blocks(origin), world.ground_blocks(origin))
  expect blocks[..] == filled(slate, [((6, 5, 5), gold), ((8, 8, 8), gem)])
  expect ground[..] == filled(slate, [((8, 8, 8), rock)])

  packet = world.chunk_packet(origin)
  _ = world.unload(origin)
  _ = world.load(origin, blocks, ground)
  expect world.chunk_packet(origin) == packet
}

test "a chunk that isn't loaded can't be saved" {
  (world, away) = (world_of(filled(slate)), chunk_position((-1, 0, 2)))
  expect new_world().true_blocks(origin) fails :not_loaded(_)
  expect new_world().ground_blocks(origin) fails :not_loaded(_)
  expect world.true_blocks(away) fails :not_loaded(ChunkPosition { x: -1, y: 0, z: 2 })
  expect world.ground_blocks(away) fails :not_loaded(ChunkPosition { x: -1, y: 0, z: 2 })
}

// Starts a server as README.md says, and returns what it has on disk when it stops.
fn after_run(save: Save, secrets: [Block]) -> Save {
  var world = world_with_secrets(secrets)
  _ = world.restore(origin, save.blocks, save.ground) catch _ { return save }
  save_of(world)
}

test "one run with a wrong list of secrets loses no host" {
  first = saved_with([gem, gold], filled(slate, [((6, 5, 5), gold)]), filled(slate))
  save = after_run(first, [gem])
  var world = world_with_secrets([gem, gold])
  _ = world.restore(origin, save.blocks, save.ground)
  expect world.shown_block(position((6, 5, 5))) == slate
}

test "a save is restored with its own lists, and only loaded with one that lacks its secret" {
  save = saved_with([gem, gold], filled(slate, [((6, 5, 5), gold)]), filled(slate))
  var wrong = world_with_secrets([gem]), right = world_with_secrets([gem, gold])
  expect wrong.restore(origin, save.blocks, save.ground) fails :would_differ(3)
  expect not wrong.is_loaded(origin)
  expect wrong.load(origin, save.blocks, save.ground) == []

  expect right.restore(origin, save.blocks, save.ground) == []
  expect right.shown_block(position((6, 5, 5))) == slate and save_of(right) == save
}

test "a save is refused where one of its types has become a secret" {
  save = saved_with([gem], filled(slate, [((6, 5, 5), gold)]), filled(slate))
  var world = world_with_secrets([gem, gold])
  expect world.restore(origin, save.blocks, save.ground) fails :would_differ(3)
}

test "a save is refused where a host has become transparent, naming the first secret in it" {
  save = saved_with([gem, gold], filled(rock, [((6, 5, 5), gem), ((5, 6, 5), gold)]), filled(dirt))
  var world = World.new(rock, [air, dirt], [gem, gold])
  expect world.restore(origin, save.blocks, save.ground) fails :would_differ(2)
}

test "a secret keeps the plain rock that it was saved in, in a world that has another" {
  save = save_of(world_of(filled(rock, [((6, 5, 5), gem)])))
  var world = World.new(slate, [air], [gem, gold])
  expect world.restore(origin, save.blocks, save.ground) == []
  expect world.shown_block(position((6, 5, 5))) == rock and save_of(world) == save
  expect world.set_block(position((6, 5, 5)), gem) == [change((6, 5, 5), slate)]
}

test "a save is restored where a type has stopped being transparent, which hides its secret" {
  var first = World.new(rock, [air, glass], [gem, gold]), world = new_world()
  _ = first.load(origin, filled(slate, [((5, 5, 5), glass), ((6, 5, 5), gem)]), filled(slate))
  expect first.shown_block(position((6, 5, 5))) == gem

  save = save_of(first)
  expect world.restore(origin, save.blocks, save.ground) == []
  expect world.shown_block(position((5, 5, 5))) == glass
  expect world.shown_block(position((6, 5, 5))) == slate and save_of(world) == save
}

test "a type that becomes a secret shows as plain rock, unless its saved ground is changed" {
  var first = world_with_secrets([gem]), restarted = new_world()
  at = position((6, 5, 5))
  _ = first.load(origin, filled(slate, [((6, 5, 5), gold)]))
  var save = save_of(first)
  expect save.ground[at.cell()] == gold
  expect world_of(save.blocks, save.ground).shown_block(at) == rock

  save.ground[at.cell()] = slate
  mended = world_of(save.blocks, save.ground)
  expect mended.shown_block(at) == slate

  again = save_of(mended)
  _ = restarted.restore(origin, again.blocks, again.ground)
  expect restarted.shown_block(at) == slate
}

test "two neighbors come to the same fingerprint, whichever is restored first" {
  var first = world_of(filled(rock, [((15, 5, 5), gem)])), world = new_world(), other = new_world()
  (east, with_gem) = (chunk_position((1, 0, 0)), u64(8793036703949904460))
  _ = first.load(east, filled(air))
  (save, east_save) = (save_of(first), save_of(first, east))

  expect world.restore(origin, save.blocks, save.ground) == []
  expect world.fingerprint(origin) == all_rock
  expect world.restore(east, east_save.blocks, east_save.ground) == [change((15, 5, 5), gem)]
  expect world.fingerprint(origin) == with_gem

  expect other.restore(east, east_save.blocks, east_save.ground) == []
  expect other.restore(origin, save.blocks, save.ground) == []
  expect other.fingerprint(origin) == with_gem
}

test "a load's refusals come first, and only a restore that succeeds reveals anything" {
  var world = world_with_secrets([gem, gold])
  _ = world.load(origin, filled(rock, [((15, 5, 5), gem)]))
  east = chunk_position((1, 0, 0))
  expect world.restore(east, filled(air), filled(slate)) fails :would_differ(0)
  expect world.restore(east, filled(air), []) fails :wrong_size(0)
  expect world.restore(east, [air], [slate, slate]) fails :wrong_size(1)
  expect world.shown_block(position((15, 5, 5))) == rock

  expect world.restore(east, filled(air), filled(air)) == [change((15, 5, 5), gem)]
  expect world.restore(east, filled(air), filled(slate)) fails :already_loaded(_)
}

// There are only six types, and the lists and the rock are any that a world allows.
fn random_world(edit rng: random.Rng) -> World {
  var open = List<Block>(), secrets = List<Block>()
  plain_rock = Block(rng.below(6))
  for block in 0..6 {
    if rng.chance(0.4) {
      secrets.push(Block(block))
    } else if block != plain_rock and rng.chance(0.3) {
      open.push(Block(block))
    }
  }

  World.new(plain_rock, open, secrets)
}

fn refusal_of(edit world: World, save: Save) -> Refused? {
  _ = world.restore(origin, save.blocks, save.ground) catch refusal { return refusal }
  none
}

test "a restore is a load, unless saving after that load would give other lists" (seed: u64) {
  var rng = random.new(seed), blocks = filled(Block(rng.below(6))), ground = copy blocks
  for cell in [0, rng.below(4096), 4095] {
    (blocks[cell], ground[cell]) = (Block(rng.below(6)), Block(rng.below(6)))
  }

  var first = random_world(edit rng), restarted = copy first
  _ = first.load(origin, blocks, ground)
  save = save_of(first)
  expect restarted.restore(origin, save.blocks, save.ground) succeeds

  var world = random_world(edit rng), loaded = copy world
  _ = loaded.load(origin, save.blocks, save.ground)
  again = save_of(loaded)
  for cell, block in save.blocks {
    if again.blocks[cell] != block or again.ground[cell] != save.ground[cell] {
      expect refusal_of(edit world, save) == :would_differ(block) and not world.is_loaded(origin)
      return
    }
  }

  _ = world.restore(origin, save.blocks, save.ground)
  expect save_of(world) == save and world.chunk_packet(origin) == loaded.chunk_packet(origin)
}
