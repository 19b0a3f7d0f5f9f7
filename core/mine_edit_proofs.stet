// Why an edit leaves every flag right. These are the proofs for mine_edits.stet and
// mine_batches.stet, with the terms for their steps, and none of this is compiled.
part of mine

// Whether some edits to different positions have been made, and nothing has been settled yet.
spec fn Mine.has_made(self, edits: [Change], before: Mine) -> Bool {
  @is_sound()
    and identical(@catalog, before.catalog)
    and (every change in edits {
      @block_at(change.at) == change.block and @is_flagged(change.at) == @is_secret(change.at)
    })
    and every at: Position {
      (@has_cells(at) or not before.has_cells(at)) and (mentions(edits, at) or @keeps(at, before))
    }
}

spec fn Mine.keeps(self, at: Position, before: Mine) -> Bool {
  @block_at(at) == before.block_at(at)
    and @host_at(at) == before.host_at(at)
    and @is_flagged(at) == before.is_flagged(at)
    and (@is_ringed(at) or not before.is_ringed(at) or not before.is_secret(at))
}

// Whether an edit would open or close a block that's beside a ringed secret.
spec fn Mine.must_settle_around(self, change: Change) -> Bool {
  @is_open(change.at) != (@catalog.kind(change.block) == :transparent) and any next: Position {
    touches(change.at, next) and @is_secret(next) and @is_ringed(next)
  }
}

// Whether an edit places no secret, and can change the look of no other block.
spec fn Mine.is_quick(self, change: Change) -> Bool {
  @catalog.kind(change.block) != :secret and @is_unwatched(change.at)
}

// Whether an open block has no hidden neighbor, or a closed one has none that should be and isn't.
spec fn Mine.is_settled_around(self, at: Position) -> Bool {
  every next: Position {
    if touches(at, next) and (@is_open(at) or @should_hide(next)) {
      @is_flagged(next) == @should_hide(next)
    }
  }
}

proof fn rings_are_watched(mine: Mine, at: Position) {
  claim every next: Position {
    if touches(at, next) and mine.is_ringed(next) { not mine.is_unwatched(at) }
  }
}

// A secret only comes to be exposed when a neighbor opens, and to be covered when one closes.
proof fn exposure_follows_neighbors(before: Mine, after: Mine) {
  claim every at: Position {
    after.is_exposed(at) == before.is_exposed(at) or any next: Position {
      touches(next, at)
        and touches(at, next)
        and after.is_open(next) == after.is_exposed(at)
        and before.is_open(next) == before.is_exposed(at)
    }
  }
}

proof fn quick_edit_is_settled(before: Mine, after: Mine, change: Change) {
  require before.is_consistent(), before.is_quick(change), after.has_made([change], before)
  claim after.has_edited(
    change,
    if before.look(change.at) != change.block { [change][..] } else { [] },
    before,
  )

  is_sound_at(before, change.at)
  rings_are_watched(before, change.at)
  exposure_follows_neighbors(before, after)
}

// `placed` is the mine once the edited block itself is settled.
proof fn edit_is_settled(
  before: Mine,
  placed: Mine,
  after: Mine,
  change: Change,
  around: [Change],
) {
  require before.is_consistent(), identical(placed.catalog, before.catalog)
  require placed.block_at(change.at) == change.block
  require placed.is_flagged(change.at) == placed.should_hide(change.at)
  require placed.is_ringed(change.at) or not placed.is_secret(change.at)
  require every at: Position { at == change.at or placed.keeps(at, before) }
  require after.has_settled(around, placed)
  require after.is_settled_around(change.at) or not before.must_settle_around(change)
  claim after.is_consistent() and not mentions(around, change.at)
  claim after.look(change.at) == placed.look(change.at)
  claim every look in around { after.looks_unlike(before, look.at) }
  claim every at: Position {
    at == change.at or not after.looks_unlike(before, at) or mentions(around, at)
  }

  exposure_follows_neighbors(before, after)
}

// ## A batch

// Those of some edits that place no secret, and that clients would notice.
spec fn Mine.plain_differences(self, edits: [Change]) -> List<Change> {
  edits.filter(
    change => @catalog.kind(change.block) != :secret and @look(change.at) != change.block
  )
}

// Whether a list has all that's left to settle of the first `done` edits.
spec fn Mine.must_settle(
  self,
  unsettled: [Unsettled],
  edits: [Change],
  done: Int,
  before: Mine,
) -> Bool {
  (every entry in unsettled {
    edits.has(entry.change)
      and before.look(entry.change.at) == entry.written.shown_before
      and (@has_cells(entry.change.at) or not entry.written.moves_secrets)
  }) and every i, change in edits { i >= done or before.is_listed(change, unsettled, edits) }
}

spec fn Mine.is_listed(self, change: Change, unsettled: [Unsettled], edits: [Change]) -> Bool {
  moves = @is_open(change.at) != (@catalog.kind(change.block) == :transparent)
    and any next: Position {
      touches(change.at, next) and @is_secret(next) and not mentions(edits, next)
    }

  @catalog.kind(change.block) != :secret and not moves or any entry in unsettled {
    entry.change == change and (entry.written.moves_secrets or not moves)
  }
}

// Whether the only change is that the secrets which these edits placed are settled.
spec fn Mine.has_placed(self, unsettled: [Unsettled], before: Mine) -> Bool {
  @has_blocks_of(before) and every at: Position {
    if @is_secret(at) and any entry in unsettled { entry.change.at == at } {
      @is_flagged(at) == @should_hide(at) and @is_ringed(at)
    } else {
      @is_flagged(at) == before.is_flagged(at)
    }
  }
}

// Whether a list has just those of them that don't look like what they replaced.
spec fn Mine.lists_placed(self, secrets: [Change], unsettled: [Unsettled]) -> Bool {
  (every secret in secrets {
    @is_secret(secret.at) and @look(secret.at) == secret.block and any entry in unsettled {
      entry.change.at == secret.at and entry.written.shown_before != secret.block
    }
  })
    and every entry in unsettled {
      not @is_secret(entry.change.at)
        or @look(entry.change.at) == entry.written.shown_before
        or mentions(secrets, entry.change.at)
    }
}

spec fn Mine.is_settled_around_all(self, unsettled: [Unsettled]) -> Bool {
  every entry in unsettled {
    not entry.written.moves_secrets or @is_settled_around(entry.change.at)
  }
}

proof fn run_is_quick(
  before: Mine,
  after: Mine,
  home: ChunkPosition,
  was: Chunk,
  now: Chunk,
  run: [Change],
) {
  require before.is_sound(), identical(after.catalog, before.catalog)
  require after.chunks.is_same_apart_from(home, before.chunks)
  require before.holds(home, was), after.holds(home, now), now.is_consistent(after.catalog)
  require now.has_made_run(run, was)
  require every change in run {
    change.at.chunk() == home and before.catalog.kind(change.block) != :secret
  }

  claim after.has_made(run, before) and every change in run { before.is_quick(change) }
  claim before.plain_differences(run)
    == run.filter(change => was.true_block(change.at.cell()) != change.block)

  chunk_edited(before, after, home, was, now)
}

// `earlier` has made the edits up to `from`, and `after` goes on to `to`.
proof fn edits_add_up(
  before: Mine,
  earlier: Mine,
  after: Mine,
  edits: [Change],
  from: Int,
  to: Int,
) {
  require 0 <= from <= to <= edits.size, is_in_order(edits)
  require earlier.has_made(edits[..from], before), after.has_made(edits[from..to], earlier)
  claim after.has_made(edits[..to], before)
  claim every change in edits[from..to] { earlier.keeps(change.at, before) }
  claim before.plain_differences(edits[..to])
    == before.plain_differences(edits[..from]) + earlier.plain_differences(edits[from..to])

  prove every change in edits[from..to] { earlier.look(change.at) == before.look(change.at) }
  prove earlier.plain_differences(edits[from..to]) == before.plain_differences(edits[from..to])
}

proof fn run_is_made(
  before: Mine,
  earlier: Mine,
  after: Mine,
  edits: [Change],
  from: Int,
  to: Int,
  unsettled: [Unsettled],
) {
  require 0 <= from <= to <= edits.size, is_in_order(edits), before.is_consistent()
  require earlier.has_made(edits[..from], before), after.has_made(edits[from..to], earlier)
  require earlier.must_settle(unsettled, edits, from, before)
  require every change in edits[from..to] { earlier.is_quick(change) }
  claim after.has_made(edits[..to], before) and after.must_settle(unsettled, edits, to, before)
  claim before.plain_differences(edits[..to])
    == before.plain_differences(edits[..from]) + earlier.plain_differences(edits[from..to])

  edits_add_up(before, earlier, after, edits, from, to)
  prove every i in from..to { before.is_listed(edits[i], unsettled, edits) } by {
    rings_are_watched(earlier, edits[i].at)
  }
}

proof fn edit_is_made(
  before: Mine,
  earlier: Mine,
  after: Mine,
  edits: [Change],
  done: Int,
  written: Written,
  listed: [Unsettled],
  unsettled: [Unsettled],
) {
  spec change = edits[done]
  spec is_secret = before.catalog.kind(change.block) == :secret

  require 0 <= done < edits.size, is_in_order(edits), before.is_consistent()
  require earlier.has_made(edits[..done], before), after.has_made([change], earlier)
  require earlier.must_settle(listed, edits, done, before),
    earlier.look(change.at) == written.shown_before
  require if written.moves_secrets {
    after.has_cells(change.at)
  } else {
    not earlier.must_settle_around(change)
  }

  require unsettled
    == if is_secret or written.moves_secrets {
      listed + [Unsettled { change, written }]
    } else {
      listed
    }

  claim after.has_made(edits[..done + 1], before)
    and after.must_settle(unsettled, edits, done + 1, before)
  claim before.plain_differences(edits[..done + 1])
    == before.plain_differences(edits[..done])
      + if not is_secret and change.block != written.shown_before { [change][..] } else { [] }

  edits_add_up(before, earlier, after, edits, done, done + 1)
  prove before.is_listed(change, unsettled, edits)
}

// A batch takes a mine through these four states.
spec fn is_batch(
  before: Mine,
  written: Mine,
  placed: Mine,
  after: Mine,
  edits: [Change],
  unsettled: [Unsettled],
  around: [Change],
) -> Bool {
  before.is_consistent()
    and written.has_made(edits, before)
    and written.must_settle(unsettled, edits, edits.size, before)
    and placed.has_placed(unsettled, written)
    and after.has_settled(around, placed)
    and after.is_settled_around_all(unsettled)
}

proof fn batch_is_settled(
  before: Mine,
  written: Mine,
  placed: Mine,
  after: Mine,
  edits: [Change],
  unsettled: [Unsettled],
  around: [Change],
) {
  require is_batch(before, written, placed, after, edits, unsettled, around)
  claim after.is_consistent()
  claim every change in edits {
    placed.is_flagged(change.at) == placed.should_hide(change.at)
  }

  exposure_follows_neighbors(before, after)
  prove every change in edits {
    placed.is_flagged(change.at) == placed.should_hide(change.at)
      and (placed.is_ringed(change.at) or not placed.is_secret(change.at))
  }

  prove every at: Position { mentions(edits, at) or placed.keeps(at, before) }
  prove every change in edits {
    every at: Position {
      if touches(change.at, at)
          and before.is_secret(at)
          and not mentions(edits, at)
          and before.is_open(change.at) != after.is_open(change.at) {
        after.is_settled_around(change.at)
      }
    }
  }

  prove every at: Position {
    mentions(edits, at) or after.is_flagged(at) == after.should_hide(at)
  }
}

proof fn batch_is_listed(
  before: Mine,
  written: Mine,
  placed: Mine,
  after: Mine,
  edits: [Change],
  unsettled: [Unsettled],
  plain: [Change],
  secrets: [Change],
  around: [Change],
) {
  require is_batch(before, written, placed, after, edits, unsettled, around), is_in_order(edits)
  require every change in edits { before.block_at(change.at) is not none }
  require plain == before.plain_differences(edits), placed.lists_placed(secrets, unsettled)
  claim is_in_order(plain) and every secret in secrets + around { not mentions(plain, secret.at) }
  claim every change in plain + secrets + around {
    after.look(change.at) == change.block and after.looks_unlike(before, change.at)
  }

  claim every at: Position {
    not after.looks_unlike(before, at) or mentions(plain, at) or mentions(secrets + around, at)
  }

  batch_is_settled(before, written, placed, after, edits, unsettled, around)
  prove every change in edits {
    not mentions(around, change.at) and after.look(change.at) == placed.look(change.at)
  }

  prove every change in plain {
    after.look(change.at) == change.block and after.looks_unlike(before, change.at)
  }

  prove every change in secrets {
    after.look(change.at) == change.block and after.looks_unlike(before, change.at)
  }
}
