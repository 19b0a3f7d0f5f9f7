// The spec's promises, as laws about the package's calls. This file is only here for its proofs.
import ./core/format
import ./core/grid
import ./veil { Cell, Change, ChunkPosition, Position, World, decode, is_difference, update_packet }

// Whether two worlds with the same lists differ only in which unexposed blocks are rock or secrets.
pub spec fn differ_only_in_secrets(a: World, b: World) -> Bool {
  a.has_lists_of(b) and every at: Position {
    a.true_block(at) == b.true_block(at)
      or (a.is_rock_or_secret(at) and b.is_rock_or_secret(at) and not a.is_exposed(at))
  }
}

pub proof fn shown_alike(a: World, b: World, at: Position) {
  require differ_only_in_secrets(a, b)
  claim a.should_show(at) == b.should_show(at)
}

pub proof fn no_packet_tells_them_apart(a: World, b: World, chunk: ChunkPosition) {
  require differ_only_in_secrets(a, b), a.is_loaded(chunk)
  claim b.is_loaded(chunk)
  claim a.chunk_packet(chunk) == b.chunk_packet(chunk)

  grid.position_splits(chunk, 0)
  prove b.is_loaded(chunk)
  prove every cell: Cell {
    a.should_show(chunk.position_of(cell)) == b.should_show(chunk.position_of(cell))
  } by {
    shown_alike(a, b, chunk.position_of(cell))
  }

  prove a.shown_blocks(chunk) == b.shown_blocks(chunk)
  format.packet_is_unique(
    a.chunk_packet(chunk),
    b.chunk_packet(chunk),
    chunk,
    a.shown_blocks(chunk),
  )
}

pub proof fn exposed_blocks_are_true(world: World, at: Position) {
  require world.is_exposed(at) or not world.is_secret(at)
  claim world.shown_block(at) == world.true_block(at)
}

// Each call that changes a world claims that it returns the difference. So this covers all of them:
// if two worlds differ only in their secrets before a call and after it, they send the same update.
pub proof fn no_update_tells_them_apart(
  a: World,
  a_after: World,
  a_update: [Change],
  b: World,
  b_after: World,
  b_update: [Change],
) {
  require differ_only_in_secrets(a, b), differ_only_in_secrets(a_after, b_after)
  require is_difference(a_update, a, a_after), is_difference(b_update, b, b_after)
  claim a_update == b_update

  prove every at: Position { a.should_show(at) == b.should_show(at) } by { shown_alike(a, b, at) }

  // The worlds look alike afterward too, so the two updates have the same changes.
  prove every at: Position { a_after.should_show(at) == b_after.should_show(at) } by {
    shown_alike(a_after, b_after, at)
  }

  prove every change in a_update { b_update.has(change) }
  prove every change in b_update { a_update.has(change) }

  same_members_sorted(a_update, b_update, (x, y) => grid.sort_key(x.at) < grid.sort_key(y.at))
}

pub proof fn chunk_reads_back(world: World, chunk: ChunkPosition) {
  require world.is_loaded(chunk)
  claim decode(world.chunk_packet(chunk)) is :chunk(at, blocks)
    and at == chunk
    and blocks == world.shown_blocks(chunk)[..]
}

pub proof fn update_reads_back(update: List<Change>) {
  claim decode(update_packet(update)) == :update(update)
}

// The rule and the code both find neighbors with `beside`, so this says on its own what they are.
pub proof fn sides_are_the_six_faces(at: Position, other: Position) {
  spec distance =
    (Int(other.x) - at.x).abs() + (Int(other.y) - at.y).abs() + (Int(other.z) - at.z).abs()

  claim (distance == 1)
    == (at.beside(:down) == other
      or at.beside(:north) == other
      or at.beside(:west) == other
      or at.beside(:east) == other
      or at.beside(:south) == other
      or at.beside(:up) == other)
}
