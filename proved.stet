// The spec's promises, as laws about the package's calls. This file is only here for its proofs.
import ./core/grid
import ./veil { Cell, ChunkPosition, Position, World }

// Whether two worlds with the same lists differ only in which unexposed blocks are rock or secrets.
pub spec fn differ_only_in_secrets(a: World, b: World) -> Bool {
  a.has_lists_of(b) and every at: Position {
    a.true_block(at) == b.true_block(at)
      or (a.is_rock_or_secret(at) and b.is_rock_or_secret(at) and not a.is_exposed(at))
  }
}

pub proof fn shown_alike(a: World, b: World, at: Position) {
  require differ_only_in_secrets(a, b)
  claim a.should_show(at) == b.should_show(at)
}

pub proof fn no_packet_tells_them_apart(a: World, b: World, chunk: ChunkPosition) {
  require differ_only_in_secrets(a, b), a.is_loaded(chunk)
  claim b.is_loaded(chunk)
  claim a.chunk_packet(chunk) == b.chunk_packet(chunk)

  grid.position_splits(chunk, 0)
  prove a.true_block(chunk.position_of(0)) is not none
  prove b.is_loaded(chunk)
  prove every cell: Cell {
    a.should_show(chunk.position_of(cell)) == b.should_show(chunk.position_of(cell))
  } by {
    shown_alike(a, b, chunk.position_of(cell))
  }

  prove a.shown_blocks(chunk) == b.shown_blocks(chunk)
}

pub proof fn exposed_blocks_are_true(world: World, at: Position) {
  require world.is_exposed(at) or not world.is_secret(at)
  claim world.shown_block(at) == world.true_block(at)
}
