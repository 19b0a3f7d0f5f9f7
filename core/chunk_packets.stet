// The bytes that give a client a chunk.
part of chunk

// Returns the chunk's packet, with a palette of just the types that it shows now.
pub simd fn Chunk.packet(self, at: ChunkPosition) -> List<u8> {
  proved require @is_sound()
  claim never panics
  claim is_chunk_packet(result, at, @shown_blocks())

  @prefetch_start()
  if @overflow is not none { return wire.encode_chunk(at, @shown_blocks()) }
  if @legend.pairs.is_empty() { return @packet_of(@cells, at) }
  @packet_of(@legend.pairs.shown_cells(@cells), at)
}

// `shown` looks as the chunk's own cells do, and has no pairs.
simd fn Chunk.packet_of(self, shown: Cells, at: ChunkPosition) -> List<u8> {
  proved require @is_sound(), @legend.agrees_with(shown), has_no_pairs(shown)
  proved require every cell: Cell {
    @shown_block(cell) == @legend.types[shown_entry(shown[cell])]
  }

  claim never panics
  claim is_chunk_packet(result, at, @shown_blocks())

  palette = @legend.palette(shown)
  var packet = wire.start_chunk(at, palette.types[..palette.size])
  start = packet.size
  packet.grow_by(wire.plane_size * wire.plane_count(palette.size), 0)
  cells.write_planes(shown, palette.indexes, edit packet[start..])
  spec indexes =
    range_list(0, chunk_cells).map(cell => u16(palette.indexes[shown_entry(shown[cell])]))
  prove every cell: Cell {
    @shown_blocks()[cell] == @legend.types[shown_entry(shown[cell])]
      and cells.shows(shown, shown_entry(shown[cell]))
  }

  prove is_palette_of(palette.types[..palette.size], @shown_blocks())
  proof format.is_written(packet, at, palette.types[..palette.size], @shown_blocks(), indexes)
  packet
}
