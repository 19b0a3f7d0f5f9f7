// Edits to blocks, one at a time or in a batch.
part of mine

// Returns the update, or none if the position isn't loaded.
pub simd fn Mine.set_block(edit self, at: Position, block: Block) -> List<Change>? {
  @prefetch_next(at)
  if edit @chunks.mixed(at.chunk()) is some(chunk) {
    chunk.prefetch_around(at.cell())
    if @catalog.kind(block) != :secret and chunk.set_quickly(at.cell(), block) is some(is_changed) {
      return if is_changed { [Change { at, block }] } else { [] }
    }
  }

  @set_with_care(Change { at, block })
}

// A digger's next edit is usually beside this one, and other players' come first. That's time
// enough to fetch it from memory.
inline fn Mine.prefetch_next(self, at: Position) {
  (x, y, z) = ((at.x +% 1) & 15, (at.y +% 1) & 15, (at.z +% 1) & 15)
  if x < 2 { @prefetch(Position { ..at, x: at.x +% (1 - 2 * x) }) }
  if y < 2 { @prefetch(Position { ..at, y: at.y +% (1 - 2 * y) }) }
  if z < 2 { @prefetch(Position { ..at, z: at.z +% (1 - 2 * z) }) }
}

inline fn Mine.prefetch(self, at: Position) {
  if @chunks.mixed(at.chunk()) is some(chunk) { chunk.prefetch(at.cell()) }
}

simd fn Mine.set_with_care(edit self, change: Change) -> List<Change>? {
  written = try @write(change)
  var own = change, update = List<Change>()
  if @catalog.kind(change.block) == :secret { own.block = @settle_new_secret(change) }

  update.reserve(4)
  if written.moves_secrets { @settle_around(change, edit update) }
  if own.block != written.shown_before {
    update.push(own)
    var last = update.size - 1
    while last > 0 and sort_key(own.at) < sort_key(update[last - 1].at) {
      update.swap(last - 1, last)
      last -= 1
    }
  }

  update
}

// Returns the update, or none if an edit isn't loaded, and then changes nothing.
pub simd fn Mine.set_blocks(edit self, edits: [Change]) -> List<Change>? {
  bounds = Bounds.of(edits) else return []
  if not @prefetch_box(bounds, edits.size) {
    for change in edits {
      if not @chunks.has(change.at.chunk()) { return none }
      @prefetch(change.at)
    }
  }

  // Only a difference is sent. To echo every edit would give away where a secret was buried.
  var update = order.last_edits(edits, bounds), size = 0, unsettled = List<(Change, Written)>()
  var done = 0
  while done < update.size {
    first = update[done]
    if @catalog.kind(first.block) != :secret
        and edit @chunks.mixed(first.at.chunk()) is some(chunk) {
      from = done
      (done, size) = chunk.set_run_quickly(edit update, done, size)
      if done > from { continue }
    }

    done += 1
    update[size] = first
    written = @write(first) else continue
    is_secret = @catalog.kind(first.block) == :secret
    size += Int(not is_secret and first.block != written.shown_before)
    if is_secret or written.moves_secrets { unsettled.push((first, written)) }
  }

  // Secrets wait until every edit is made.
  var secrets = List<Change>()
  for (change, written) in unsettled {
    if @catalog.kind(change.block) != :secret { continue }
    block = @settle_new_secret(change)
    if block != written.shown_before { secrets.push(Change { at: change.at, block }) }
  }

  for (change, written) in unsettled {
    if written.moves_secrets { @settle_around(change, edit secrets) }
  }

  update.truncate(size)
  order.merge(edit update, secrets)
  update
}

// Starts to fetch a box that some edits mostly fill, as a blast does. Returns false if they're too
// few for that, or if it isn't all loaded.
inline fn Mine.prefetch_box(self, bounds: Bounds, edit_count: Int) -> Bool {
  Bounds { low, high } = bounds
  (first, last) = (low.chunk(), high.chunk())
  lines =
    i128(last.x - first.x + 1) * ((high.z >> 2) - (low.z >> 2) + 1) * (Int(high.y) - low.y + 1)
  if lines > edit_count { return false }

  for y in first.y..=last.y {
    for z in first.z..=last.z {
      for x in first.x..=last.x {
        at = ChunkPosition { x, y, z }
        if not @chunks.has(at) { return false }
        chunk = @chunks.mixed(at) else continue
        chunk.legend.prefetch()
        for layer in max(Int(low.y) - 16 * y, 0)..=min(Int(high.y) - 16 * y, 15) {
          for line in max(Int(low.z) - 16 * z, 0) / 4..=min(Int(high.z) - 16 * z, 15) / 4 {
            chunk.cells.prefetch(256 * layer + 64 * line + 32)
          }
        }
      }
    }
  }

  true
}

data Written { shown_before: Block, moves_secrets: Bool }

// Changes a block, but not yet the look of any secret. Returns none if it isn't loaded.
inline fn Mine.write(edit self, change: Change) -> Written? {
  (home, cell) = (change.at.chunk(), change.at.cell())
  if @chunks.mixed(home) is none {
    block = try @chunks.uniform(home)
    if block == change.block { return Written { shown_before: block, moves_secrets: false } }
    @give_cells(home, block)
  }

  edit chunk = try @chunks.mixed(home)
  (shown_before, kind) = (chunk.shown_block(cell), @catalog.kind(change.block))
  was_open = @catalog.kind(shown_before) == :transparent
  moves_secrets = chunk.is_watched(cell) & (was_open != (kind == :transparent))
  chunk.set(cell, change.block, kind == :secret)
  Written { shown_before, moves_secrets }
}

fn Mine.give_cells(edit self, at: ChunkPosition, block: Block) {
  var chunk = Chunk.filled(block, @catalog.rock)
  @watch_borders(at, edit chunk.value)
  @chunks.put_mixed(at, chunk)
}

// Watches the cells around a secret that was just placed, and returns how it looks.
fn Mine.settle_new_secret(edit self, secret: Change) -> Block {
  at = secret.at
  for side in Side.all {
    next = at.beside(side) else continue
    if edit @chunks.mixed(next.chunk()) is some(chunk) { chunk.watch(next.cell()) }
  }

  if @chunks.mixed(at.chunk()) is some(home) and @touches_open(home, at) {
    _ = @reveal_if_hidden(at)
    secret.block
  } else {
    @catalog.rock
  }
}

// Updates the secrets around a block that has opened or closed, and adds their changes in order.
inline fn Mine.settle_around(edit self, change: Change, edit update: List<Change>) {
  at = change.at
  home = @chunks.mixed(at.chunk()) else return
  is_open = @catalog.kind(change.block) == :transparent
  var sides = if is_open {
    @sides_where(home, at, (chunk, cell) => chunk.is_hidden(cell), _ => false)
  } else {
    @sides_where(
      home,
      at,
      (chunk, cell) => @catalog.kind(chunk.shown_block(cell)) == :secret,
      _ => false,
    )
  }

  while sides != 0 {
    side = Side.all[masks.first_set_bit(sides)]
    sides = masks.clear_first_set_bit(sides)
    next = at.beside(side) else continue
    if (if is_open { @reveal_if_hidden(next) } else { @hide_if_covered(next) }) is some(look) {
      update.push(look)
    }
  }
}
