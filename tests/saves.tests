// Saving a chunk, and restoring it in a world that may have other lists.
import ../veil { Block, World, cell_at }
import ./helpers { filled, origin, position }

const air: Block = 0
const rock: Block = 1
const gem: Block = 2
const gold: Block = 3
const slate: Block = 7

data Save { blocks: List<Block>, ground: List<Block> }

fn save_of(world: World) -> Save {
  Save { blocks: world.true_blocks(origin).list(), ground: world.ground_blocks(origin).list() }
}

fn gold_in_slate() -> List<Block> {
  var blocks = filled(slate)
  blocks[cell_at(6, 5, 5)] = gold
  blocks
}

// Starts a server as README.md says, and returns what it has on disk when it stops.
fn after_run(save: Save, secret: [Block]) -> Save {
  var world = World.new(rock, [air], secret)
  _ = world.restore(origin, save.blocks, save.ground) catch _ { return save }
  save_of(world)
}

test "one run with a wrong list of secrets loses no host" {
  var first = World.new(rock, [air], [gem, gold]), last = World.new(rock, [air], [gem, gold])
  _ = first.load(origin, gold_in_slate(), filled(slate))
  save = after_run(save_of(first), [gem])
  _ = last.restore(origin, save.blocks, save.ground)
  expect last.shown_block(position((6, 5, 5))) == slate
}
