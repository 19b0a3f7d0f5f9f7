// The terms in which a chunk's claims are written. None of this is compiled.
part of chunk

// ## What a chunk keeps true

// Whether the chunk keeps the rules that its fields' comments give, and only hides secrets,
// which are in ordinary blocks.
pub spec fn Chunk.is_consistent(self, catalog: Catalog) -> Bool {
  opaque

  @is_sound() and @legend.rock() == catalog.rock and every cell: Cell {
    if catalog.kind(@true_block(cell)) == :secret {
      @guards(cell) and catalog.kind(@host(cell)) == :ordinary
    } else {
      not @is_hidden(cell) and @host(cell) == catalog.rock
    }
  }
}

// The part of that which doesn't depend on what's a secret.
pub spec fn Chunk.is_sound(self) -> Bool {
  if @overflow is not none {
    has_no_pairs(@cells) and every cell: Cell { @is_watched(cell) }
  } else {
    @legend.agrees_with(@cells)
  }
}

// Whether a cell is watched, and is listed on each face that it's on.
pub spec fn Chunk.guards(self, cell: Cell) -> Bool {
  @is_watched(cell) and every side: Side {
    not grid.is_on_face(cell, side) or @secrets_on(side).has(side, cell)
  }
}

// Whether a chunk is ready for `disguise`.
pub spec fn Chunk.is_new(self) -> Bool {
  opaque

  if @overflow is some(full) { full.hosts is none } else { @legend.has_all_of(@cells) }
}

// ## How a step leaves a chunk

pub spec fn Chunk.only_watches_more_than(self, before: Chunk) -> Bool {
  every cell: Cell {
    @true_block(cell) == before.true_block(cell)
      and @host(cell) == before.host(cell)
      and @is_hidden(cell) == before.is_hidden(cell)
      and (@is_watched(cell) or not before.is_watched(cell))
  }
}

// Whether these secrets have their hosts from a ground, and nothing else is changed but watches.
pub spec fn Chunk.has_hosts(
  self,
  secrets: Mask,
  ground: [Block],
  catalog: Catalog,
  before: Chunk,
) -> Bool {
  require ground.size == chunk_cells

  every cell: Cell {
    @true_block(cell) == before.true_block(cell)
      and @host(cell)
        == (if secrets.has(cell) { catalog.host_from(ground[cell]) } else { before.host(cell) })
      and @is_hidden(cell) == before.is_hidden(cell)
      and (@is_watched(cell) or not before.is_watched(cell))
  }
}

// Whether no other cell has changed, unless it's now watched, and no cell has stopped being.
pub spec fn Chunk.is_same_apart_from(self, edited: Cell, before: Chunk) -> Bool {
  every cell: Cell {
    (cell == edited
        or @true_block(cell) == before.true_block(cell)
          and @host(cell) == before.host(cell)
          and @is_hidden(cell) == before.is_hidden(cell))
      and (@is_watched(cell) or not before.is_watched(cell))
  }
}

// Whether one cell has this host, and nothing else has changed but watches.
pub spec fn Chunk.only_rehosts(self, edited: Cell, host: Block, before: Chunk) -> Bool {
  @host(edited) == host
    and @true_block(edited) == before.true_block(edited)
    and @is_hidden(edited) == before.is_hidden(edited)
    and @is_same_apart_from(edited, before)
}

// Whether these edits, to cells that have no flags, are all that has changed.
pub spec fn Chunk.has_made_run(self, run: [Change], before: Chunk) -> Bool {
  (every change in run {
    @true_block(change.at.cell()) == change.block
      and not before.is_watched(change.at.cell())
      and not before.is_hidden(change.at.cell())
  })
    and every cell: Cell {
      @is_hidden(cell) == before.is_hidden(cell)
        and @host(cell) == before.host(cell)
        and @is_watched(cell) == before.is_watched(cell)
        and (@true_block(cell) == before.true_block(cell)
          or any change in run { change.at.cell() == cell })
    }
}
