// Moves a chunk's blocks and hosts into an Overflow when its legend has no more room, and back.
part of chunk

pub inline fn Chunk.has_overflowed(self) -> Bool { @overflow is not none }

fn Chunk.start_overflow(edit self) {
  proved require @overflow is none, @is_sound()
  claim @overflow is not none and @is_sound() and @only_watches_more_than(old self)

  blocks = Box.of(@true_blocks())
  @overflow = if @legend.pairs.is_empty() {
    Overflow.new(blocks)
  } else {
    Overflow.new(blocks, Box.of(each_cell(cell => @host(cell))))
  }

  cells.set_flags(edit @cells, Mask.of(cell => @is_hidden(cell)), Mask.full())
}

// Takes a chunk that has overflowed back to a byte a cell, if its types and hosts now fit.
pub fn Chunk.repack(edit self, catalog: Catalog) {
  proved require @is_consistent(catalog)
  claim @is_consistent(catalog) and @only_watches_more_than(old self)

  full = @overflow else return
  var packed = Chunk.new(full.blocks.value, @legend.rock())
  if packed.has_overflowed() { return }

  cells.set_flags(edit packed.cells, Mask.of(cell => @is_hidden(cell)), Mask.full())
  packed.legend.find_shown(packed.cells, catalog)
  packed.secret_faces = @secret_faces
  prove every cell: Cell {
    packed.true_block(cell) == @true_block(cell)
      and packed.is_hidden(cell) == @is_hidden(cell)
      and packed.is_watched(cell)
      and packed.host(cell) == catalog.rock
  }

  prove packed.is_consistent(catalog)
  if full.hosts is some(hosts) {
    packed.give_hosts(Mask.of(cell => hosts[cell] != catalog.rock), hosts.value, catalog)
    if packed.has_overflowed() { return }
  }

  prove every cell: Cell { packed.host(cell) == @host(cell) }
  prove packed.only_watches_more_than(self) and packed.is_consistent(catalog)
  self = take packed.value
}
