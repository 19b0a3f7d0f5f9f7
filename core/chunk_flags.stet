// Which of a chunk's cells are hidden, and which are watched. The mine decides, since that depends
// on the chunks around it too.
part of chunk

// ## A new chunk

// Returns masks of the cells that are transparent, and of those that are secrets.
pub simd fn Chunk.open_and_secret(self, catalog: Catalog) -> (Mask, Mask) {
  proved require @is_sound() or @is_new()
  claim every cell: Cell {
    result.0.has(cell) == (catalog.kind(@true_block(cell)) == :transparent)
  }

  claim every cell: Cell {
    result.1.has(cell) == (catalog.kind(@true_block(cell)) == :secret)
  }

  @prefetch_start()
  if @overflow is some(full) {
    var cell_kinds = [Kind.ordinary; chunk_cells]
    for cell in 0..chunk_cells { cell_kinds[cell] = catalog.kind(full.blocks[cell]) }
    return (
      Mask.of(cell => cell_kinds[cell] == :transparent),
      Mask.of(cell => cell_kinds[cell] == :secret),
    )
  }

  var entry_kinds = [u8(0); entry_count]
  for entry, block in @legend.types { entry_kinds[entry] = u8(Int(catalog.kind(block))) }
  (open, secret) = (u8(Int(Kind.transparent)), u8(Int(Kind.secret)))
  if @legend.pairs.is_empty() { return cells.marked(@cells, entry_kinds, open, secret) }
  cells.marked(@legend.pairs.true_cells(@cells), entry_kinds, open, secret)
}

// Sets a new chunk's flags, apart from those that are for its neighbors' secrets.
pub fn Chunk.disguise(edit self, secret: Mask, faces: [Face; 6], hidden: Mask, catalog: Catalog) {
  proved require @is_new(), @legend.rock() == catalog.rock, are_faces_of(faces, secret)
  proved require every cell: Cell {
    secret.has(cell) == (catalog.kind(@true_block(cell)) == :secret)
  }

  proved require every cell: Cell { secret.has(cell) or not hidden.has(cell) }
  claim @is_consistent(catalog)
  claim every cell: Cell {
    @true_block(cell) == (old self).true_block(cell)
      and @host(cell) == catalog.rock
      and @is_hidden(cell) == hidden.has(cell)
      and (@is_watched(cell) or not secret.touches_inside(cell))
  }

  @secret_faces = faces
  if @overflow is not none {
    cells.set_flags(edit @cells, hidden, Mask.full())
    return
  }

  cells.set_flags(edit @cells, hidden, secret.with_touching())
  @legend.find_shown(@cells, catalog)
}

// ## One cell

pub inline fn Chunk.watch(edit self, cell: Cell) {
  claim @is_watched(cell) and @only_watches_more_than(old self)
  claim every catalog: Catalog {
    @is_consistent(catalog) or not (old self).is_consistent(catalog)
  }

  @cells[cell] |= if @is_watched(cell) { 0 } else { watched_flag }
}

pub inline fn Chunk.set_hidden(edit self, cell: Cell, is_hidden: Bool) {
  claim @true_block(cell) == (old self).true_block(cell) and @is_hidden(cell) == is_hidden
  claim @host(cell) == (old self).host(cell) and @is_same_apart_from(cell, old self)
  claim every catalog: Catalog {
    if (old self).is_consistent(catalog) and catalog.kind(@true_block(cell)) == :secret {
      @is_consistent(catalog)
    }
  }

  byte = pairs.with_hidden(@cells[cell], is_hidden)
  prove @legend.knows(byte) == @legend.knows(@cells[cell])
  @replace(cell, byte)
}
