// The spec's rule, one block at a time and with no masks. The claims are written in these terms,
// and none of this is compiled.
part of veil

pub spec fn World.should_show(self, at: Position) -> Block? {
  if @is_hidden(at) { @ground_block(at) } else { @true_block(at) }
}

pub spec fn World.is_hidden(self, at: Position) -> Bool { @is_secret(at) and not @is_exposed(at) }

pub spec fn World.is_exposed(self, at: Position) -> Bool {
  @is_open_on(at, :down)
    or @is_open_on(at, :north)
    or @is_open_on(at, :west)
    or @is_open_on(at, :east)
    or @is_open_on(at, :south)
    or @is_open_on(at, :up)
}

pub spec fn World.is_open_on(self, at: Position, side: Side) -> Bool {
  at.beside(side) is some(next) and @is_transparent(next)
}

pub spec fn World.is_transparent(self, at: Position) -> Bool {
  @true_block(at) is some(block) and @mine.catalog.kind(block) == :transparent
}

pub spec fn World.is_secret(self, at: Position) -> Bool {
  @true_block(at) is some(block) and @mine.catalog.kind(block) == :secret
}

// What the ground is where the game has put a block, and may have given it a host.
pub spec fn World.ground_under(self, block: Block, given: Block?) -> Block {
  if not @is_secret_type(block) { return block }
  if given is some(host) and @can_be_host(host) { host } else { @mine.catalog.rock }
}

pub spec fn World.keeps_ground(self, block: Block, given: Block) -> Bool {
  @ground_under(block, given) == given
}

pub spec fn World.can_be_host(self, block: Block) -> Bool {
  not @is_transparent_type(block) and not @is_secret_type(block)
}

pub spec fn are_right_size(blocks: [Block], ground: [Block]?) -> Bool {
  blocks.size == chunk_cells and (ground is not some(hosts) or hosts.size == chunk_cells)
}

// The reason that a load gives, if it's refused.
pub spec fn load_refusal(at: ChunkPosition, blocks: [Block], ground: [Block]?) -> Refused {
  if blocks.size != chunk_cells {
    :wrong_size(blocks.size)
  } else if ground is some(hosts) and hosts.size != chunk_cells {
    :wrong_size(hosts.size)
  } else {
    :already_loaded(at)
  }
}

pub spec fn World.is_transparent_type(self, block: Block) -> Bool {
  @mine.catalog.kind(block) == :transparent
}

pub spec fn World.is_secret_type(self, block: Block) -> Bool {
  @mine.catalog.kind(block) == :secret
}

// Whether a world has no chunks, and treats each block type as these lists say.
pub spec fn World.is_new(self, rock: Block, transparent: [Block], secret: [Block]) -> Bool {
  (every at: ChunkPosition { not @is_loaded(at) })
    and @mine.catalog.rock == rock
    and every block: Block {
      (@mine.catalog.kind(block) == :transparent) == transparent.has(block)
        and (@mine.catalog.kind(block) == :secret) == (secret.has(block) and block != rock)
    }
}

pub spec fn World.has_lists_of(self, other: World) -> Bool {
  identical(@mine.catalog, other.mine.catalog)
}

// Whether an update has the new look of each block that two worlds both have and show differently,
// in order, and nothing else.
pub spec fn is_difference(update: [Change], before: World, after: World) -> Bool {
  is_in_order(update)
    and (every change in update {
      after.should_show(change.at) == change.block and looks_different(change.at, before, after)
    })
    and every at: Position {
      if looks_different(at, before, after) { mentions(update, at) }
    }
}

// Whether the positions ascend, so that none is there twice.
pub spec fn is_in_order(changes: [Change]) -> Bool {
  every j in 0..changes.size {
    every i in 0..j { sort_key(changes[i].at) < sort_key(changes[j].at) }
  }
}

pub spec fn looks_different(at: Position, before: World, after: World) -> Bool {
  before.is_loaded(at.chunk())
    and after.is_loaded(at.chunk())
    and before.should_show(at) != after.should_show(at)
}

pub spec fn mentions(changes: [Change], at: Position) -> Bool {
  any change in changes { change.at == at }
}

pub spec fn without_hosts(edits: [Change]) -> List<Edit> { edit_shapes.without_hosts(edits) }

// The last edit to a position replaces both its block and its host.
pub spec fn World.is_result_of(self, edits: [Edit], before: World) -> Bool {
  @has_lists_of(before)
    and (every chunk: ChunkPosition { @is_loaded(chunk) == before.is_loaded(chunk) })
    and every at: Position {
      if last_edit(edits, at) is some(last) {
        @true_block(at) == last.block and @ground_block(at) == @ground_under(last.block, last.host)
      } else {
        @true_block(at) == before.true_block(at) and @ground_block(at) == before.ground_block(at)
      }
    }
}

// Whether this world is another with one more chunk.
pub spec fn World.is_one_chunk_more(self, added: ChunkPosition, without: World) -> Bool {
  @has_lists_of(without)
    and @is_loaded(added)
    and not without.is_loaded(added)
    and every at: Position {
      at.chunk() == added
        or @true_block(at) == without.true_block(at)
          and @ground_block(at) == without.ground_block(at)
    }
}
