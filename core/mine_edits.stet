// Edits to blocks, one at a time.
part of mine

// Returns the update, or none if the position isn't loaded.
pub simd fn Mine.set_block(
  edit self,
  at: Position,
  block: Block,
  host: Block? = none,
) -> List<Change>? {
  proved require @is_consistent()
  claim (result is none) == not (old @chunks).has(at.chunk())
  claim if result is some(update) {
    @has_edited(Change { at, block }, update, old self) and @has_host(at, host)
  } else {
    identical(self, old self)
  }

  spec before = self
  @prefetch_next(at)
  change = Change { at, block }
  is_changed = @write_quickly(change) else return @set_with_care(change, host)
  proof quick_edit_is_settled(before, self, change)
  if is_changed { [change] } else { [] }
}

// Makes an edit that involves no secret and no new type, and returns whether it changed the block.
// Returns none, and changes nothing, for any other.
inline fn Mine.write_quickly(edit self, change: Change) -> Bool? {
  proved require @is_sound()
  claim if result is some(is_changed) {
    @has_made([change], old self)
      and (old self).is_quick(change)
      and is_changed == ((old self).look(change.at) != change.block)
  } else {
    identical(self, old self)
  }

  spec before = self
  proof is_sound_at(self, change.at)
  edit chunk = try @chunks.mixed(change.at.chunk())
  chunk.prefetch_around(change.at.cell())
  if @catalog.kind(change.block) == :secret { return none }
  spec was = chunk
  is_changed = try chunk.set_quickly(change.at.cell(), change.block)
  spec now = chunk
  proof chunk_edited(before, self, change.at.chunk(), was, now)
  is_changed
}

// A digger's next edit is usually beside this one, and other players' come first. That's time
// enough to fetch it from memory.
inline fn Mine.prefetch_next(self, at: Position) {
  if step_out(at.x) is some(x) { @prefetch(Position { ..at, x }) }
  if step_out(at.y) is some(y) { @prefetch(Position { ..at, y }) }
  if step_out(at.z) is some(z) { @prefetch(Position { ..at, z }) }
}

// Returns the coordinate across the border, if this one is at either end of its chunk.
inline fn step_out(coordinate: i32) -> i32? {
  // One test, and not two, is what keeps this cheap.
  past = (Int(coordinate) + 1) & 15
  if past < 2 { i32.of(Int(coordinate) + 1 - 2 * past) } else { none }
}

inline fn Mine.prefetch(self, at: Position) {
  if @chunks.mixed(at.chunk()) is some(chunk) { chunk.prefetch(at.cell()) }
}

// Makes an edit that may involve a secret, a new type or a chunk with no cells.
simd fn Mine.set_with_care(edit self, change: Change, host: Block?) -> List<Change>? {
  proved require @is_consistent()
  claim (result is none) == not (old @chunks).has(change.at.chunk())
  claim if result is some(update) {
    @has_edited(change, update, old self) and @has_host(change.at, host)
  } else {
    identical(self, old self)
  }

  spec before = self
  written = try @write(change, host)
  if written.overflows { @repack(change.at.chunk()) }

  var own = change, update = List<Change>()
  if @catalog.kind(change.block) == :secret { own.block = @settle_new_secret(change) }

  spec placed = self
  update.reserve(4)
  if written.moves_secrets { @settle_around(change, edit update) }
  proof edit_is_settled(before, placed, self, change, update)
  if own.block != written.shown_before { order.insert(edit update, own) }
  update
}

// `moves_secrets` says that the block has opened or closed, and may have a secret beside it.
// `overflows` says that this edit was the one to overflow its chunk.
data Written { shown_before: Block, moves_secrets: Bool, overflows: Bool = false }

// Changes a block, but not yet the look of any secret. Returns none if it isn't loaded.
inline fn Mine.write(edit self, change: Change, given_host: Block?) -> Written? {
  proved require @is_sound()
  claim (result is none) == not (old @chunks).has(change.at.chunk())
  claim if result is some(written) {
    @has_made([change], old self)
      and @has_host(change.at, given_host)
      and (old self).look(change.at) == written.shown_before
      and if written.moves_secrets {
        @has_cells(change.at)
      } else {
        not (old self).must_settle_around(change)
      }
  } else {
    identical(self, old self)
  }

  proof is_sound_at(self, change.at)
  (home, cell) = (change.at.chunk(), change.at.cell())
  if @chunks.mixed(home) is none {
    block = try @chunks.uniform(home)
    if block == change.block { return Written { shown_before: block, moves_secrets: false } }
    @give_cells(home, block)
  }

  spec before = self
  proof is_sound_at(self, change.at)
  proof rings_are_watched(self, change.at)
  edit chunk = try @chunks.mixed(home)
  spec was = chunk
  (shown_before, kind) = (chunk.shown_block(cell), @catalog.kind(change.block))
  was_open = @catalog.kind(shown_before) == :transparent
  moves_secrets = chunk.is_watched(cell) & (was_open != (kind == :transparent))
  had_room = not chunk.has_overflowed()
  chunk.set(cell, change.block, kind == :secret)
  if kind == :secret and given_host is some(given) { chunk.give_host(cell, given, @catalog) }

  overflows = had_room and chunk.has_overflowed()
  spec now = chunk
  proof chunk_edited(before, self, home, was, now)
  Written { shown_before, moves_secrets, overflows }
}

// A new type needs its entry before the type that it replaces has gone. So a chunk that overflows
// during a call may fit again once all of the call's edits are made.
fn Mine.repack(edit self, at: ChunkPosition) {
  proved require @is_sound()
  claim @only_watches_more_than(old self)

  spec before = self
  edit chunk = @chunks.mixed(at) else return
  spec was = chunk
  chunk.repack(@catalog)
  spec now = chunk
  proof chunk_watched(before, self, at, was, now)
}

fn Mine.give_cells(edit self, at: ChunkPosition, block: Block) {
  proved require @is_sound(), @chunks.mixed(at) is none, @chunks.uniform(at) == block
  claim @chunks.mixed(at) is not none and @has_made([], old self)

  spec before = self
  var chunk = Chunk.filled(block, @catalog.rock)
  @watch_borders(at, edit chunk.value)
  spec added = chunk.value
  @chunks.put_mixed(at, chunk)
  proof chunk_replaced(before, self, at)
  proof rings_are_kept(before, self, at, added)
}

// Watches the cells around a secret that was just placed, and returns how it looks.
fn Mine.settle_new_secret(edit self, secret: Change) -> Block {
  proved require @is_sound(), @block_at(secret.at) == secret.block, @is_secret(secret.at)
  proved require @is_flagged(secret.at) or @is_exposed(secret.at)
  claim @only_flags(secret.at, (old self).should_hide(secret.at), old self)
  claim @is_ringed(secret.at) and @look(secret.at) == result

  at = secret.at
  for done, side in Side.all {
    invariant @only_watches_more_than(old self)
    invariant every other: Side {
      if Int(other) < done and at.beside(other) is some(next) { not @is_unwatched(next) }
    }

    @watch(at.beside(side) else continue)
  }

  prove @is_ringed(at)
  proof is_sound_at(self, at)
  home = @chunks.mixed(at.chunk()) else return @catalog.rock
  if not @touches_open(home, at) { return home.host(at.cell()) }
  _ = @reveal_if_hidden(at)
  secret.block
}

inline fn Mine.watch(edit self, at: Position) {
  proved require @is_sound()
  claim @only_watches_more_than(old self) and not @is_unwatched(at)

  spec before = self
  proof is_sound_at(self, at)
  edit chunk = @chunks.mixed(at.chunk()) else return
  spec was = chunk
  chunk.watch(at.cell())
  spec now = chunk
  proof chunk_watched(before, self, at.chunk(), was, now)
}

// Updates the secrets around a block that has opened or closed, and adds their changes in order.
inline fn Mine.settle_around(edit self, change: Change, edit update: List<Change>) {
  proved require @is_sound(), @has_cells(change.at), @block_at(change.at) == change.block
  claim (old update).is_prefix_of(update)
  claim @has_settled(update[old update.size..], old self) and @is_settled_around(change.at)
  claim is_in_order(update[old update.size..])
  claim every look in update[old update.size..] { touches(change.at, look.at) }

  at = change.at
  is_open = @catalog.kind(change.block) == :transparent
  var sides = @sides_to_settle(at, is_open)
  spec var added = update[..0]
  proof grid.touching_is_mutual()
  proof only_secrets_are_flagged(self)
  while sides != 0 {
    invariant @has_settled(added, old self) and is_in_order(added)
    invariant every side: Side {
      if at.beside(side) is some(next) {
        if has_bit(sides, Int(side)) {
          every look in added { sort_key(look.at) < sort_key(next) }
        } else {
          @is_flagged(next) != is_open or not is_open and not @should_hide(next)
        }
      }
    }

    side = Side.all[masks.first_set_bit(sides)]

    // Taking the lowest side first is what keeps the changes in order.
    proof grid.sides_are_in_order(at, side)
    sides = masks.clear_first_set_bit(sides)
    next = at.beside(side) else continue
    prove touches(at, next) and (@is_exposed(next) or not is_open)
    if (if is_open { @reveal_if_hidden(next) } else { @hide_if_covered(next) }) is some(look) {
      update.push(look)
      spec added = added + [look]
    }
  }

  prove update[old update.size..] == added
}

// Returns a bit for each side that has a hidden secret if the block is open, or else a shown one.
inline fn Mine.sides_to_settle(self, at: Position, is_open: Bool) -> u64 {
  proved require @is_sound(), @has_cells(at)
  claim result < 64
  claim every side: Side {
    has_bit(result, Int(side))
      == (at.beside(side) is some(next) and @is_secret(next) and @is_flagged(next) == is_open)
  } by {
    if at.beside(side) is some(next) { is_sound_at(self, next) }
  }

  home = @chunks.mixed(at.chunk()) else return 0
  if is_open {
    @sides_where(home, at, (chunk, cell) => chunk.is_hidden(cell), _ => false)
  } else {
    @sides_where(
      home,
      at,
      (chunk, cell) => @catalog.kind(chunk.shown_block(cell)) == :secret,
      _ => false,
    )
  }
}
