// Edits to blocks, one at a time or in a batch.
part of mine

// Returns the update, or none if the position isn't loaded.
pub simd fn Mine.set_block(edit self, at: Position, block: Block) -> List<Change>? {
  @prefetch_next(at)
  if edit @chunks.mixed(at.chunk()) is some(chunk) {
    chunk.prefetch_around(at.cell())
    if @catalog.kind(block) != :secret and chunk.set_quickly(at.cell(), block) is some(is_changed) {
      return if is_changed { [Change { at, block }] } else { [] }
    }
  }

  @set_with_care(Change { at, block })
}

// A digger's next edit is usually beside this one, and other players' come first. That's time
// enough to fetch it from memory.
inline fn Mine.prefetch_next(self, at: Position) {
  (x, y, z) = ((at.x +% 1) & 15, (at.y +% 1) & 15, (at.z +% 1) & 15)
  if x < 2 { @prefetch(Position { ..at, x: at.x +% (1 - 2 * x) }) }
  if y < 2 { @prefetch(Position { ..at, y: at.y +% (1 - 2 * y) }) }
  if z < 2 { @prefetch(Position { ..at, z: at.z +% (1 - 2 * z) }) }
}

inline fn Mine.prefetch(self, at: Position) {
  if @chunks.mixed(at.chunk()) is some(chunk) { chunk.prefetch(at.cell()) }
}

fn Mine.set_with_care(edit self, change: Change) -> List<Change>? {
  Change { at, block } = change
  written = try @write(change)
  var shown = block
  if @catalog.kind(block) == :secret { shown = @settle_new_secret(at, block) }

  var update = List<Change>()
  update.reserve(4)
  for side in Side.all {
    if side == :east and shown != written.shown_before { update.push(Change { at, block: shown }) }
    if written.moves_secrets and @settle_beside(change, side) is some(next) { update.push(next) }
  }

  update
}

// Makes some edits to loaded chunks, and returns the update.
pub simd fn Mine.set_blocks(edit self, edits: [Change]) -> List<Change> {
  var ordered = edits.reversed().sorted_by(change => sort_key(change.at))
  ordered.dedup_by(change => change.at)

  // Only a difference is sent. To echo every edit would give away where a secret was buried.
  var update = List<Change>(), unsettled = List<(Change, Written)>()
  update.reserve(ordered.size + 16)
  for change in ordered {
    is_secret = @catalog.kind(change.block) == :secret
    if not is_secret
        and edit @chunks.mixed(change.at.chunk()) is some(chunk)
        and chunk.set_quickly(change.at.cell(), change.block) is some(is_changed) {
      if is_changed { update.push(change) }
    } else if @write(change) is some(written) {
      if not is_secret and change.block != written.shown_before { update.push(change) }
      if is_secret or written.moves_secrets { unsettled.push((change, written)) }
    }
  }

  // Secrets wait until every edit is made.
  var secrets = List<Change>()
  for (change, written) in unsettled {
    if @catalog.kind(change.block) != :secret { continue }
    block = @settle_new_secret(change.at, change.block)
    if block != written.shown_before { secrets.push(Change { at: change.at, block }) }
  }

  for (change, written) in unsettled {
    if not written.moves_secrets { continue }
    for side in Side.all {
      if @settle_beside(change, side) is some(next) { secrets.push(next) }
    }
  }

  update.append(secrets)
  update.sort_by(change => sort_key(change.at))
  update
}

data Written { shown_before: Block, moves_secrets: Bool }

// Changes a block, but not yet the look of any secret. Returns none if it isn't loaded.
fn Mine.write(edit self, change: Change) -> Written? {
  (home, cell) = (change.at.chunk(), change.at.cell())
  if @chunks.uniform(home) is some(block) {
    if block == change.block { return Written { shown_before: block, moves_secrets: false } }
    var chunk = Chunk.filled(block, @catalog.rock)
    @watch_borders(home, edit chunk.value)
    @chunks.put_mixed(home, chunk)
  }

  edit chunk = try @chunks.mixed(home)
  (shown_before, kind) = (chunk.shown_block(cell), @catalog.kind(change.block))
  was_open = @catalog.kind(shown_before) == :transparent
  moves_secrets = chunk.is_watched(cell) and was_open != (kind == :transparent)
  chunk.set(cell, change.block, kind == :secret)
  Written { shown_before, moves_secrets }
}

// Watches the cells around a secret that was just placed, and returns how it looks.
fn Mine.settle_new_secret(edit self, at: Position, secret: Block) -> Block {
  for side in Side.all {
    next = at.beside(side) else continue
    if edit @chunks.mixed(next.chunk()) is some(chunk) { chunk.watch(next.cell()) }
  }

  if not @touches_open(at) { return @catalog.rock }
  _ = @reveal_if_hidden(at)
  secret
}

// Updates the look of a secret on one side of a block that has just opened or closed.
inline fn Mine.settle_beside(edit self, change: Change, side: Side) -> Change? {
  next = try change.at.beside(side)
  if @catalog.kind(change.block) == :transparent {
    @reveal_if_hidden(next)
  } else {
    @hide_if_covered(next)
  }
}
