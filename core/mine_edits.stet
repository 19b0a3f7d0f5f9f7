// Edits to blocks, one at a time or in a batch.
part of mine

// Returns the update, or none if the position isn't loaded.
pub simd fn Mine.set_block(edit self, at: Position, block: Block) -> List<Change>? {
  claim (result is none) == not (old @chunks).has(at.chunk())
  claim if result is none { identical(self, old self) }

  @prefetch_next(at)
  if edit @chunks.mixed(at.chunk()) is some(chunk) {
    chunk.prefetch_around(at.cell())
    if @catalog.kind(block) != :secret and chunk.set_quickly(at.cell(), block) is some(is_changed) {
      return if is_changed { [Change { at, block }] } else { [] }
    }
  }

  @set_with_care(Change { at, block })
}

// A digger's next edit is usually beside this one, and other players' come first. That's time
// enough to fetch it from memory.
inline fn Mine.prefetch_next(self, at: Position) {
  if step_out(at.x) is some(x) { @prefetch(Position { ..at, x }) }
  if step_out(at.y) is some(y) { @prefetch(Position { ..at, y }) }
  if step_out(at.z) is some(z) { @prefetch(Position { ..at, z }) }
}

// Returns the coordinate across the border, if this one is at either end of its chunk.
inline fn step_out(coordinate: i32) -> i32? {
  // One test, and not two, is what keeps this cheap.
  past = (Int(coordinate) + 1) & 15
  if past < 2 { i32.of(Int(coordinate) + 1 - 2 * past) } else { none }
}

inline fn Mine.prefetch(self, at: Position) {
  if @chunks.mixed(at.chunk()) is some(chunk) { chunk.prefetch(at.cell()) }
}

// Makes an edit that may involve a secret, a new type or a chunk with no cells.
simd fn Mine.set_with_care(edit self, change: Change) -> List<Change>? {
  claim (result is none) == not (old @chunks).has(change.at.chunk())
  claim if result is none { identical(self, old self) }

  written = try @write(change)
  var own = change, update = List<Change>()
  if @catalog.kind(change.block) == :secret { own.block = @settle_new_secret(change) }

  update.reserve(4)
  if written.moves_secrets { @settle_around(change, edit update) }
  if own.block != written.shown_before {
    update.push(own)
    var last = update.size - 1
    while last > 0 and sort_key(own.at) < sort_key(update[last - 1].at) {
      update.swap(last - 1, last)
      last -= 1
    }
  }

  update
}

// Returns the update. It checks that every edit is loaded before it makes any.
pub simd fn Mine.set_blocks(edit self, edits: [Change]) -> List<Change> fails NotLoaded {
  claim succeeds == every change in edits { (old @chunks).has(change.at.chunk()) }
  claim if fails { identical(self, old self) }

  bounds = Bounds.of(edits) else return []
  if not @prefetch_box(bounds, edits.size) {
    for change in edits {
      if not @chunks.has(change.at.chunk()) { fail NotLoaded { at: change.at.chunk() } }
      @prefetch(change.at)
    }
  }

  // Only a difference is sent. To echo every edit would give away where a secret was buried.
  var update = order.last_edits(edits, bounds), size = 0, unsettled = List<(Change, Written)>()
  var done = 0
  while done < update.size {
    first = update[done]
    is_secret = @catalog.kind(first.block) == :secret
    if not is_secret and edit @chunks.mixed(first.at.chunk()) is some(chunk) {
      from = done
      (done, size) = chunk.set_run_quickly(edit update, done, size)
      if done > from { continue }
    }

    done += 1
    update[size] = first
    written = @write(first) else continue
    size += Int(not is_secret and first.block != written.shown_before)
    if is_secret or written.moves_secrets { unsettled.push((first, written)) }
  }

  // Secrets wait until every edit is made.
  var secrets = List<Change>()
  for (change, written) in unsettled {
    if @catalog.kind(change.block) != :secret { continue }
    block = @settle_new_secret(change)
    if block != written.shown_before { secrets.push(Change { at: change.at, block }) }
  }

  for (change, written) in unsettled {
    if written.moves_secrets { @settle_around(change, edit secrets) }
  }

  update.truncate(size)
  order.merge(edit update, secrets)
  update
}

// Starts to fetch a box that some edits mostly fill, as a blast does. Returns false if they're too
// few for that, or if it isn't all loaded.
inline fn Mine.prefetch_box(self, bounds: Bounds, edit_count: Int) -> Bool {
  claim if result {
    every at: Position {
      if bounds.has(at) { @chunks.has(at.chunk()) }
    }
  }

  Bounds { low, high } = bounds
  (first, last) = (low.chunk(), high.chunk())
  lines =
    i128(last.x - first.x + 1) * ((high.z >> 2) - (low.z >> 2) + 1) * (Int(high.y) - low.y + 1)
  if lines > edit_count { return false }

  for y in Int(first.y)..last.y + 1 {
    invariant every at: ChunkPosition {
      if first.y <= at.y < y and first.z <= at.z <= last.z and first.x <= at.x <= last.x {
        @chunks.has(at)
      }
    }

    for z in Int(first.z)..last.z + 1 {
      invariant every at: ChunkPosition {
        if at.y == y and first.z <= at.z < z and first.x <= at.x <= last.x { @chunks.has(at) }
      }

      for x in Int(first.x)..last.x + 1 {
        invariant every at: ChunkPosition {
          if at.y == y and at.z == z and first.x <= at.x < x { @chunks.has(at) }
        }

        home = ChunkPosition { x: i32(x), y: i32(y), z: i32(z) }
        if not @chunks.has(home) { return false }
        @prefetch_part(home, bounds)
      }
    }
  }

  true
}

// Starts to fetch the part of a box that's in one chunk.
inline fn Mine.prefetch_part(self, home: ChunkPosition, bounds: Bounds) {
  chunk = @chunks.mixed(home) else return
  Bounds { low, high } = bounds
  (y, z) = (16 * Int(home.y), 16 * Int(home.z))
  chunk.legend.prefetch()
  for layer in max(low.y - y, 0)..=min(high.y - y, 15) {
    for line in max(low.z - z, 0) / 4..=min(high.z - z, 15) / 4 {
      chunk.cells.prefetch(256 * layer + 64 * line + 32)
    }
  }
}

// `moves_secrets` says that the block has opened or closed, and may have a secret beside it.
data Written { shown_before: Block, moves_secrets: Bool }

// Changes a block, but not yet the look of any secret. Returns none if it isn't loaded.
inline fn Mine.write(edit self, change: Change) -> Written? {
  claim (result is none) == not (old @chunks).has(change.at.chunk())
  claim if result is none { identical(self, old self) }

  (home, cell) = (change.at.chunk(), change.at.cell())
  if @chunks.mixed(home) is none {
    block = try @chunks.uniform(home)
    if block == change.block { return Written { shown_before: block, moves_secrets: false } }
    @give_cells(home, block)
  }

  edit chunk = try @chunks.mixed(home)
  (shown_before, kind) = (chunk.shown_block(cell), @catalog.kind(change.block))
  was_open = @catalog.kind(shown_before) == :transparent
  moves_secrets = chunk.is_watched(cell) & (was_open != (kind == :transparent))
  chunk.set(cell, change.block, kind == :secret)
  Written { shown_before, moves_secrets }
}

fn Mine.give_cells(edit self, at: ChunkPosition, block: Block) {
  claim @chunks.mixed(at) is not none

  var chunk = Chunk.filled(block, @catalog.rock)
  @watch_borders(at, edit chunk.value)
  @chunks.put_mixed(at, chunk)
}

// Watches the cells around a secret that was just placed, and returns how it looks.
fn Mine.settle_new_secret(edit self, secret: Change) -> Block {
  at = secret.at
  for side in Side.all {
    next = at.beside(side) else continue
    if edit @chunks.mixed(next.chunk()) is some(chunk) { chunk.watch(next.cell()) }
  }

  if @chunks.mixed(at.chunk()) is some(home) and @touches_open(home, at) {
    _ = @reveal_if_hidden(at)
    secret.block
  } else {
    @catalog.rock
  }
}

// Updates the secrets around a block that has opened or closed, and adds their changes in order.
inline fn Mine.settle_around(edit self, change: Change, edit update: List<Change>) {
  at = change.at
  home = @chunks.mixed(at.chunk()) else return
  is_open = @catalog.kind(change.block) == :transparent
  var sides = if is_open {
    @sides_where(home, at, (chunk, cell) => chunk.is_hidden(cell), _ => false)
  } else {
    @sides_where(
      home,
      at,
      (chunk, cell) => @catalog.kind(chunk.shown_block(cell)) == :secret,
      _ => false,
    )
  }

  while sides != 0 {
    side = Side.all[masks.first_set_bit(sides)]
    sides = masks.clear_first_set_bit(sides)
    next = at.beside(side) else continue
    if (if is_open { @reveal_if_hidden(next) } else { @hide_if_covered(next) }) is some(look) {
      update.push(look)
    }
  }
}
