// The spec's rule, one block at a time and with no masks. The claims are written in these terms,
// and none of this is compiled.
part of veil

pub spec fn World.should_show(self, at: Position) -> Block? {
  if @is_hidden(at) { @catalog.rock } else { @true_block(at) }
}

pub spec fn World.is_hidden(self, at: Position) -> Bool { @is_secret(at) and not @is_exposed(at) }

pub spec fn World.is_exposed(self, at: Position) -> Bool {
  @is_open_on(at, :down)
    or @is_open_on(at, :north)
    or @is_open_on(at, :west)
    or @is_open_on(at, :east)
    or @is_open_on(at, :south)
    or @is_open_on(at, :up)
}

pub spec fn World.is_open_on(self, at: Position, side: Side) -> Bool {
  at.beside(side) is some(next) and @is_transparent(next)
}

pub spec fn World.is_transparent(self, at: Position) -> Bool {
  @true_block(at) is some(block) and @catalog.kind(block) == :transparent
}

pub spec fn World.is_secret(self, at: Position) -> Bool {
  @true_block(at) is some(block) and @catalog.kind(block) == :secret
}

pub spec fn World.is_rock_or_secret(self, at: Position) -> Bool {
  @true_block(at) == @catalog.rock or @is_secret(at)
}

pub spec fn World.has_lists_of(self, other: World) -> Bool { identical(@catalog, other.catalog) }

// Whether this is the chunk that the world has there.
spec fn World.holds(self, at: ChunkPosition, chunk: Chunk) -> Bool {
  @chunks.get(at) is some(loaded)
    and identical(loaded.blocks, chunk.blocks)
    and chunk.agrees_with(@catalog)
}
