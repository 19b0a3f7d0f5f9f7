// Changes to a chunk's blocks.
part of chunk

// ## Quick edits

// Makes an edit that involves no secret and no new type, and returns whether it changed the block.
// Returns none, and changes nothing, for any other. The new block mustn't be a secret.
pub inline fn Chunk.set_quickly(edit self, cell: Cell, block: Block) -> Bool? {
  proved require @is_sound()
  claim if result is some(is_changed) {
    not (old self).is_watched(cell)
      and not (old self).is_hidden(cell)
      and is_changed == ((old self).true_block(cell) != block)
      and @true_block(cell) == block
      and not @is_hidden(cell)
      and @is_same_apart_from(cell, old self)
  } else {
    identical(self, old self)
  }

  claim every catalog: Catalog {
    if (old self).is_consistent(catalog) and catalog.kind(block) != :secret {
      @is_consistent(catalog)
    }
  }

  (before, entries) = (@cells[cell], @legend.entries_of(block))
  if before >= entry_count or entries == 0 { return none }

  entry = masks.first_set_bit(entries)
  @cells[cell] = u8(entry)
  @legend.note_change(before, entry)
  before != entry
}

// Does the same for the edits from `start` on, for as long as they have the first one's chunk and
// type. Those that change a block are moved down to `kept`. Returns where both have got to.
pub inline fn Chunk.set_run_quickly(
  edit self,
  edit edits: [Change],
  start: Size,
  kept: Size,
) -> (Size, Size) {
  spec given = old edits
  spec before_run = old self

  proved require kept <= start < edits.size
  proved require @is_sound(), is_in_order(edits[start..])
  claim result.1 <= result.0 <= edits.size and result.0 >= start
  claim @has_made_run(given[start..result.0], before_run)
  claim edits[result.0..] == given[result.0..]
  claim edits[..result.1]
    == given[..kept] + given[start..result.0].filter(
      change => before_run.true_block(change.at.cell()) != change.block
    )
  claim every change in given[start..result.0] {
    change.at.chunk() == given[start].at.chunk() and change.block == given[start].block
  }

  claim every catalog: Catalog {
    if before_run.is_consistent(catalog) and catalog.kind(given[start].block) != :secret {
      @is_consistent(catalog)
    }
  }

  first = edits[start]
  entries = @legend.entries_of(first.block)
  if entries == 0 { return (start, kept) }

  entry = masks.first_set_bit(entries)
  var done = start, size = kept, replaced = u64(0)
  while done < edits.size {
    invariant every i in done..edits.size { edits[i] == given[i] }
    invariant edits[..size]
      == given[..kept] + given[start..done].filter(
        change => before_run.true_block(change.at.cell()) != change.block
      )
    invariant every i in start..done {
      given[i].at.chunk() == first.at.chunk()
        and given[i].block == first.block
        and before_run.cells[given[i].at.cell()] < entry_count
        and @cells[given[i].at.cell()] == entry
        and has_bit(replaced, before_run.cells[given[i].at.cell()])
    }

    invariant every cell: Cell {
      @cells[cell] == before_run.cells[cell] or any i in start..done { given[i].at.cell() == cell }
    }

    change = edits[done]

    // Two positions are in one chunk if they differ only in each coordinate's low four bits, and
    // then `apart` is 0. With the type's bits added, one branch does the work of four.
    apart =
      ((change.at.x ^ first.at.x) | (change.at.y ^ first.at.y) | (change.at.z ^ first.at.z)) >> 4
    if (apart | i32(change.block ^ first.block)) != 0 { break }
    cell = change.at.cell()
    before = @cells[cell]
    prove change.at.chunk() == first.at.chunk() and change.block == first.block
    if before >= entry_count { break }

    @cells[cell] = u8(entry)
    replaced |= u64(1) << before
    edits[size] = change
    size += Int(before != entry)
    done += 1
  }

  if done > start { @legend.note_changes(replaced, entry) }
  prove every cell: Cell {
    @cells[cell] == before_run.cells[cell]
      or @cells[cell] == entry
        and has_bit(replaced, @legend.pairs.shown_entry(before_run.cells[cell]))
  }

  prove done == start or @legend.pairs.shown_entry(@cells[given[start].at.cell()]) == entry
  prove @overflow is not none or @legend.knows_shown(@cells)
  (done, size)
}

// ## Any edit

// Makes any edit. A new secret starts out hidden in rock, and it's up to the caller to watch its
// neighbors.
pub inline fn Chunk.set(edit self, cell: Cell, block: Block, is_secret: Bool) {
  proved require @is_sound()
  claim @true_block(cell) == block and @is_hidden(cell) == is_secret
  claim @host(cell) == (old @legend).rock()
  claim @is_same_apart_from(cell, old self)
  claim every catalog: Catalog {
    if (old self).is_consistent(catalog) and is_secret == (catalog.kind(block) == :secret) {
      @is_consistent(catalog)
    }
  }

  entry = @entry_for(block)
  if edit @overflow is some(full) { full.set(cell, block, @legend.rock()) }

  @replace(cell, pairs.plain_cell(entry, is_secret, @is_watched(cell)))
  if is_secret { add_to_faces(cell, edit @secret_faces) }
}

// If there's no room for a type, the chunk overflows, and then any entry will do.
inline fn Chunk.entry_for(edit self, block: Block) -> Entry {
  proved require @is_sound()
  claim @is_sound() and @only_watches_more_than(old self) and @legend.rock() == old @legend.rock()
  claim @overflow is not none or @legend.types[result] == block and @legend.is_taken(result)

  if @overflow is none {
    if @legend.entry_for(block, @cells) is some(entry) { return entry }
    @start_overflow()
  }

  rock_entry
}

inline fn Chunk.replace(edit self, cell: Cell, byte: u8) {
  claim @legend.types == old @legend.types and identical(@legend.pairs, old @legend.pairs)
  claim every other: Cell {
    @cells[other] == if other == cell { byte } else { (old @cells)[other] }
  }

  claim @legend.knows_shown(@cells) or not (old @legend).knows_shown(old @cells)
  claim if (old @legend).agrees_with(old @cells) and (old @legend).knows(byte) {
    @legend.agrees_with(@cells)
  }

  claim if pairs.is_watched(byte) or not (old self).is_watched(cell) {
    @is_same_apart_from(cell, old self)
  }

  @legend.note_change(@legend.pairs.shown_entry(@cells[cell]), @legend.pairs.shown_entry(byte))
  @cells[cell] = byte
}

inline fn add_to_faces(cell: Cell, edit faces: [Face; 6]) {
  claim every side: Side {
    faces[Int(side)].is_one_more(side, cell, (old faces)[Int(side)])
  }

  for done, side in Side.all {
    invariant every other: Side {
      if Int(other) < done {
        faces[Int(other)].is_one_more(other, cell, (old faces)[Int(other)])
      } else {
        faces[Int(other)] == (old faces)[Int(other)]
      }
    }

    faces[Int(side)].add_if_on(side, cell)
  }
}
