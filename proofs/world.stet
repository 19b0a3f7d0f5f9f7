// Carries what's proved of a mine's flags over to the rule.
part of veil

spec fn World.has_ground_at(self, at: Position) -> Bool {
  @ground_block(at) == if @mine.is_secret(at) { @mine.host_at(at) } else { @mine.block_at(at) }
}

proof fn follows_the_rule_at(world: World, at: Position) {
  claim world.true_block(at) == world.mine.block_at(at) and world.has_ground_at(at)
  claim world.is_loaded(at.chunk()) == (world.mine.block_at(at) is not none)
  claim world.should_show(at) == world.mine.look(at)
    and world.should_show(at) == world.mine.shown_block(at)

  mine.is_sound_at(world.mine, at)
  prove every next: Position { world.is_transparent(next) == world.mine.is_open(next) }

  prove world.mine.is_exposed(at) == any side: Side { world.is_open_on(at, side) }
}

proof fn follows_the_rule(world: World) {
  claim every at: Position {
    world.true_block(at) == world.mine.block_at(at)
      and world.has_ground_at(at)
      and world.is_loaded(at.chunk()) == (world.mine.block_at(at) is not none)
      and world.should_show(at) == world.mine.look(at)
  } by {
    follows_the_rule_at(world, at)
  }
}

proof fn chunk_follows_the_rule(world: World, at: ChunkPosition) {
  claim every cell: Cell {
    world.should_show(at.position_of(cell))
      == if world.mine.chunks.mixed(at) is some(chunk) {
        chunk.shown_block(cell)
      } else {
        world.mine.chunks.uniform(at)
      }
  } by {
    follows_the_rule_at(world, at.position_of(cell))
  }
}

proof fn is_an_update(before: World, after: World, update: [Change]) {
  require after.mine.is_reached_by(update, before.mine)
  claim is_difference(update, before, after)
  claim every at: Position {
    before.true_block(at) == before.mine.block_at(at)
      and after.true_block(at) == after.mine.block_at(at)
      and before.has_ground_at(at)
      and after.has_ground_at(at)
  }

  follows_the_rule(before)
  follows_the_rule(after)
}

proof fn is_an_edit(before: World, after: World, edits: [Edit], update: [Change]) {
  require after.mine.is_reached_by(update, before.mine),
    after.mine.is_result_of(changes_of(edits), before.mine)
  require every at: Position {
    if last_edit(edits, at) is some(last) { after.mine.has_host(at, last.host) }
  }

  require every change in edits { before.is_loaded(change.at.chunk()) }
  claim after.is_result_of(edits, before) and is_difference(update, before, after)
  claim update.size <= 7 * edits.size

  is_an_update(before, after, update)
  prove every at: ChunkPosition { after.is_loaded(at) == before.is_loaded(at) } by {
    grid.position_splits(at, 0)
    follows_the_rule_at(before, at.position_of(0))
    follows_the_rule_at(after, at.position_of(0))
  }

  update_is_small(before, after, edits, update)
}

// The edited blocks and their neighbors, with none for each that's past the edge of the world.
spec fn within_reach(edits: [Edit]) -> List<Position?> {
  claim result.size == 7 * edits.size
  claim every change in edits {
    result.has(some(change.at)) and every side: Side { result.has(change.at.beside(side)) }
  }

  last = edits.last() else return []
  at = last.at
  within_reach(edits[..edits.size - 1]) + [
    some(at),
    at.beside(:down),
    at.beside(:north),
    at.beside(:west),
    at.beside(:east),
    at.beside(:south),
    at.beside(:up),
  ]
}

// This follows from the rule alone, whatever the code does.
proof fn update_is_small(before: World, after: World, edits: [Edit], update: [Change]) {
  require after.is_result_of(edits, before), is_difference(update, before, after)
  claim update.size <= 7 * edits.size

  prove every change in update { within_reach(edits).has(some(change.at)) } by {
    only_nearby_blocks_change(before, after, edits, change.at)
  }

  pigeonhole(update, change => some(change.at), within_reach(edits))
}

proof fn only_nearby_blocks_change(before: World, after: World, edits: [Edit], at: Position) {
  require after.is_result_of(edits, before)
  claim if looks_different(at, before, after) {
    last_edit(edits, at) is not none or any side: Side {
      at.beside(side) is some(next)
        and next.beside(side.opposite()) == at
        and last_edit(edits, next) is not none
    }
  }
}
