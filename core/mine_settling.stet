// Why an edit leaves every flag right. This file is only here for its proofs.
part of mine

// Whether one edit has been made and settled, and gave this update.
pub spec fn Mine.has_edited(self, change: Change, update: [Change], before: Mine) -> Bool {
  @is_consistent()
    and @is_reached_by(update, before)
    and identical(@catalog, before.catalog)
    and every at: Position {
      @block_at(at) == if at == change.at { change.block } else { before.block_at(at) }
    }
}

// Whether some edits to different positions have been made, and nothing has been settled yet.
spec fn Mine.has_made(self, edits: [Change], before: Mine) -> Bool {
  @is_sound()
    and identical(@catalog, before.catalog)
    and (every change in edits {
      @block_at(change.at) == change.block and @is_flagged(change.at) == @is_secret(change.at)
    })
    and every at: Position {
      (@has_cells(at) or not before.has_cells(at)) and (mentions(edits, at) or @keeps(at, before))
    }
}

spec fn Mine.keeps(self, at: Position, before: Mine) -> Bool {
  @block_at(at) == before.block_at(at)
    and @is_flagged(at) == before.is_flagged(at)
    and (@is_ringed(at) or not before.is_ringed(at) or not before.is_secret(at))
}

// Whether an edit would open or close a block that's beside a ringed secret.
spec fn Mine.must_settle_around(self, change: Change) -> Bool {
  @is_open(change.at) != (@catalog.kind(change.block) == :transparent) and any next: Position {
    touches(change.at, next) and @is_secret(next) and @is_ringed(next)
  }
}

// Whether an edit places no secret, and can change the look of no other block.
spec fn Mine.is_quick(self, change: Change) -> Bool {
  @catalog.kind(change.block) != :secret and @is_unwatched(change.at)
}

// Whether an open block has no hidden neighbor, or a closed one has none that should be and isn't.
spec fn Mine.is_settled_around(self, at: Position) -> Bool {
  every next: Position {
    if touches(at, next) and (@is_open(at) or @should_hide(next)) {
      @is_flagged(next) == @should_hide(next)
    }
  }
}

proof fn rings_are_watched(mine: Mine, at: Position) {
  claim every next: Position {
    if touches(at, next) and mine.is_ringed(next) { not mine.is_unwatched(at) }
  }

  grid.touching_is_mutual()
}

// A secret only comes to be exposed when a neighbor opens, and to be covered when one closes.
proof fn exposure_follows_neighbors(before: Mine, after: Mine) {
  claim every at: Position {
    after.is_exposed(at) == before.is_exposed(at) or any next: Position {
      touches(next, at)
        and touches(at, next)
        and after.is_open(next) == after.is_exposed(at)
        and before.is_open(next) == before.is_exposed(at)
    }
  }

  grid.touching_is_mutual()
}

proof fn quick_edit_is_settled(before: Mine, after: Mine, change: Change) {
  require before.is_consistent(), before.is_quick(change), after.has_made([change], before)
  claim after.has_edited(
    change,
    if before.look(change.at) != change.block { [change][..] } else { [] },
    before,
  )

  is_sound_at(before, change.at)
  rings_are_watched(before, change.at)
  exposure_follows_neighbors(before, after)
}

// `placed` is the mine once the edited block itself is settled.
proof fn edit_is_settled(
  before: Mine,
  placed: Mine,
  after: Mine,
  change: Change,
  around: [Change],
) {
  require before.is_consistent(), identical(placed.catalog, before.catalog)
  require placed.block_at(change.at) == change.block
  require placed.is_flagged(change.at) == placed.should_hide(change.at)
  require placed.is_ringed(change.at) or not placed.is_secret(change.at)
  require every at: Position { at == change.at or placed.keeps(at, before) }
  require after.has_settled(around, placed)
  require after.is_settled_around(change.at) or not before.must_settle_around(change)
  claim after.is_consistent() and not mentions(around, change.at)
  claim after.look(change.at) == placed.look(change.at)
  claim every look in around { after.looks_unlike(before, look.at) }
  claim every at: Position {
    at == change.at or not after.looks_unlike(before, at) or mentions(around, at)
  }

  exposure_follows_neighbors(before, after)
}
