// Edits that are made together, as for an explosion.
part of mine

// An edit that placed a secret, or may have changed the look of one.
data Unsettled { change: Change, written: Written }

// Returns the update. It checks that every edit is loaded before it makes any.
pub simd fn Mine.set_blocks(edit self, edits: [Change], hosts: Hosts = Hosts()) -> List<Change>
    fails NotLoaded {
  proved require @is_consistent()
  claim succeeds == every change in edits { (old @chunks).has(change.at.chunk()) }
  claim if fails stray {
    not @chunks.has(stray.at) and any change in edits { change.at.chunk() == stray.at }
  }

  claim if fails { identical(self, old self) }
  claim if succeeds {
    @is_consistent() and @is_reached_by(result, old self) and @is_result_of(edits, old self)
  }

  claim if succeeds {
    every change in edits { @has_host(change.at, hosts.get(change.at)) }
  }

  // A blast's chunks are checked once each. Any other batch is checked an edit at a time, and so is
  // one whose box has a chunk missing, since that may have none of the edits.
  bounds = Bounds.of(edits) else return []
  if not (is_dense(bounds, edits.size) and @is_box_loaded(bounds)) {
    for change in edits {
      if not @chunks.has(change.at.chunk()) { fail NotLoaded { at: change.at.chunk() } }
      @prefetch(change.at)
    }
  }

  spec before = self
  var update = order.last_edits(edits, bounds)
  spec last = update
  prove every change in last { @block_at(change.at) is not none } by {
    is_sound_at(self, change.at)
  }

  unsettled = @write_all(edit update, hosts)

  // Secrets wait until every edit is made.
  spec written = self
  var secrets = @settle_new_secrets(unsettled)
  spec placed = self
  spec new_secrets = secrets
  @settle_neighbors(unsettled, edit secrets)
  proof batch_is_settled(
    before,
    written,
    placed,
    self,
    last,
    unsettled,
    secrets[new_secrets.size..],
  )
  proof batch_is_listed(
    before,
    written,
    placed,
    self,
    last,
    unsettled,
    update,
    new_secrets,
    secrets[new_secrets.size..],
  )
  order.merge(edit update, secrets)
  update
}

// Makes some edits, and returns those that still have to be settled. Only a difference is left in
// the list to be sent. To echo every edit would give away where a secret was buried.
inline fn Mine.write_all(edit self, edit edits: List<Change>, hosts: Hosts) -> List<Unsettled> {
  spec given = old edits
  spec before = old self

  proved require @is_consistent(), is_in_order(edits)
  proved require every change in edits { @block_at(change.at) is not none }
  claim @has_made(given, before) and @must_settle(result, given, given.size, before)
  claim edits == before.plain_differences(given)
  claim every change in given { @has_host(change.at, hosts.get(change.at)) }

  var unsettled = List<Unsettled>(), overflowed = List<ChunkPosition>(), done = 0, size = 0
  while done < edits.size {
    invariant 0 <= size <= done <= edits.size
      and edits[done..] == given[done..]
      and edits.size == given.size
    invariant edits[..size] == before.plain_differences(given[..done])
    invariant @has_made(given[..done], before) and @must_settle(unsettled, given, done, before)
    invariant every change in given[..done] { @has_host(change.at, hosts.get(change.at)) }

    spec earlier = self
    spec listed = unsettled
    first = edits[done]
    from = done
    is_secret = @catalog.kind(first.block) == :secret
    if not is_secret { (done, size) = @write_run(edit edits, done, size) }
    if done > from {
      proof run_is_made(before, earlier, self, given, from, done, unsettled)
      continue
    }

    done += 1
    edits[size] = first
    proof is_sound_at(self, first.at)
    prove not mentions(given[..from], first.at)
    written = @write(first, if is_secret { hosts.get(first.at) } else { none }) else continue
    size += Int(not is_secret and first.block != written.shown_before)
    if is_secret or written.moves_secrets { unsettled.push(Unsettled { change: first, written }) }
    if written.overflows { overflowed.push(first.at.chunk()) }
    proof edit_is_made(before, earlier, self, given, from, written, listed, unsettled)
  }

  for at in overflowed { @repack(at) }
  edits.truncate(size)
  unsettled
}

// Makes the quick edits from `start` on, as `Chunk.set_run_quickly` does.
inline fn Mine.write_run(edit self, edit edits: [Change], start: Size, kept: Size) -> (Size, Size) {
  spec given = old edits
  spec before = old self

  proved require kept <= start < edits.size
  proved require @is_sound(),
    is_in_order(edits[start..]),
    @catalog.kind(edits[start].block) != :secret
  claim result.1 <= result.0 <= edits.size and result.0 >= start
  claim edits[result.0..] == given[result.0..]
  claim edits[..result.1] == given[..kept] + before.plain_differences(given[start..result.0])
  claim @has_made(given[start..result.0], before)
  claim every change in given[start..result.0] { before.is_quick(change) }

  home = edits[start].at.chunk()
  edit chunk = @chunks.mixed(home) else return (start, kept)
  spec was = chunk
  ends = chunk.set_run_quickly(edit edits, start, kept)
  spec now = chunk
  proof run_is_quick(before, self, home, was, now, given[start..ends.0])
  ends
}

// Returns the new look of each secret that was just placed, if it isn't what was there before.
inline fn Mine.settle_new_secrets(edit self, unsettled: [Unsettled]) -> List<Change> {
  proved require @is_sound(),
    every entry in unsettled {
      @block_at(entry.change.at) == entry.change.block
        and @is_flagged(entry.change.at) == @is_secret(entry.change.at)
    }

  claim @has_placed(unsettled, old self) and @lists_placed(result, unsettled)

  var secrets = List<Change>()
  for done, entry in unsettled {
    invariant @has_placed(unsettled[..done], old self) and @lists_placed(secrets, unsettled[..done])

    change = entry.change
    if @catalog.kind(change.block) != :secret { continue }
    block = @settle_new_secret(change)
    if block != entry.written.shown_before { secrets.push(Change { at: change.at, block }) }
  }

  secrets
}

// Settles the secrets around the blocks that have opened or closed, and adds their changes.
inline fn Mine.settle_neighbors(edit self, unsettled: [Unsettled], edit secrets: List<Change>) {
  proved require @is_sound(),
    every entry in unsettled {
      @block_at(entry.change.at) == entry.change.block
        and (@has_cells(entry.change.at) or not entry.written.moves_secrets)
    }

  claim (old secrets).is_prefix_of(secrets) and @has_settled(secrets[old secrets.size..], old self)
  claim @is_settled_around_all(unsettled)

  spec var added = secrets[..0]
  for entry in unsettled {
    invariant secrets == old secrets + added and @has_settled(added, old self)

    if not entry.written.moves_secrets { continue }
    spec size = secrets.size
    @settle_around(entry.change, edit secrets)
    spec added = added + secrets[size..]
  }
}

// Whether there's at least one edit for each cache line of cells in their box, as in a blast.
inline fn is_dense(bounds: Bounds, edit_count: Int) -> Bool {
  Bounds { low, high } = bounds
  across = high.chunk().x - low.chunk().x + 1
  lines = i128(across) * ((high.z >> 2) - (low.z >> 2) + 1) * (Int(high.y) - low.y + 1)
  lines <= edit_count
}

// Whether every chunk that a box reaches is loaded. It also starts to fetch the box's cells.
inline fn Mine.is_box_loaded(self, bounds: Bounds) -> Bool {
  claim if result {
    every at: Position {
      if bounds.has(at) { @chunks.has(at.chunk()) }
    }
  }

  (first, last) = (bounds.low.chunk(), bounds.high.chunk())
  for y in Int(first.y)..last.y + 1 {
    invariant every at: ChunkPosition {
      if first.y <= at.y < y and first.z <= at.z <= last.z and first.x <= at.x <= last.x {
        @chunks.has(at)
      }
    }

    for z in Int(first.z)..last.z + 1 {
      invariant every at: ChunkPosition {
        if at.y == y and first.z <= at.z < z and first.x <= at.x <= last.x { @chunks.has(at) }
      }

      for x in Int(first.x)..last.x + 1 {
        invariant every at: ChunkPosition {
          if at.y == y and at.z == z and first.x <= at.x < x { @chunks.has(at) }
        }

        home = ChunkPosition { x: i32(x), y: i32(y), z: i32(z) }
        if not @chunks.has(home) { return false }
        @prefetch_part(home, bounds)
      }
    }
  }

  true
}

// Starts to fetch the part of a box that's in one chunk.
inline fn Mine.prefetch_part(self, home: ChunkPosition, bounds: Bounds) {
  chunk = @chunks.mixed(home) else return
  Bounds { low, high } = bounds
  (y, z) = (16 * Int(home.y), 16 * Int(home.z))
  chunk.legend.prefetch()
  for layer in max(low.y - y, 0)..=min(high.y - y, 15) {
    for line in max(low.z - z, 0) / 4..=min(high.z - z, 15) / 4 {
      chunk.cells.prefetch(256 * layer + 64 * line + 32)
    }
  }
}
