// The spec's promises, as laws about the package's calls. This file is only here for its proofs.
import ./core/client { after_changes }
import ./core/edit_shapes { last_edit }
import ./core/format
import ./core/grid
import ./veil {
  Block, Cell, Change, ChunkPosition, Client, Edit, Offset, Position, Side, World, are_right_size,
  cell_at, without_hosts, chunk_cells, decode, is_difference, looks_different, mentions,
  update_packet,
}

// Whether two worlds with the same lists differ only in which secrets, if any, are in the unexposed
// blocks of the same ground.
pub spec fn differ_only_in_secrets(a: World, b: World) -> Bool {
  a.has_lists_of(b) and every at: Position {
    a.ground_block(at) == b.ground_block(at)
      and (a.true_block(at) == b.true_block(at) or not a.is_exposed(at))
  }
}

pub proof fn shown_alike(a: World, b: World, at: Position) {
  require differ_only_in_secrets(a, b)
  claim a.should_show(at) == b.should_show(at)
}

pub proof fn no_packet_tells_them_apart(a: World, b: World, chunk: ChunkPosition) {
  require differ_only_in_secrets(a, b), a.is_loaded(chunk)
  claim b.is_loaded(chunk)
  claim a.chunk_packet(chunk) == b.chunk_packet(chunk)

  prove every cell: Cell {
    a.should_show(chunk.position_of(cell)) == b.should_show(chunk.position_of(cell))
  } by {
    shown_alike(a, b, chunk.position_of(cell))
  }

  look_decides_packet(a, b, chunk)
}

proof fn look_decides_packet(a: World, b: World, chunk: ChunkPosition) {
  require a.is_loaded(chunk), b.is_loaded(chunk)
  require every cell: Cell {
    a.should_show(chunk.position_of(cell)) == b.should_show(chunk.position_of(cell))
  }

  claim a.chunk_packet(chunk) == b.chunk_packet(chunk)

  format.packet_is_unique(
    a.chunk_packet(chunk),
    b.chunk_packet(chunk),
    chunk,
    a.shown_blocks(chunk),
  )
}

// This covers a restart too, since a world that's restored has the same blocks and ground.
pub proof fn no_fingerprint_tells_them_apart(a: World, b: World, chunk: ChunkPosition) {
  require differ_only_in_secrets(a, b), a.is_loaded(chunk)
  claim b.is_loaded(chunk)
  claim a.fingerprint(chunk) == b.fingerprint(chunk)

  no_packet_tells_them_apart(a, b, chunk)
  packet_decides_fingerprint(a, b, chunk)  // The same packet means the same fingerprint.
}

// The harm itself: in any two worlds, a fingerprint tells a player nothing that the packet doesn't.
// So it also never makes them download a packet that they have.
pub proof fn packet_decides_fingerprint(a: World, b: World, chunk: ChunkPosition) {
  require a.is_loaded(chunk), b.is_loaded(chunk)
  claim if a.chunk_packet(chunk) == b.chunk_packet(chunk) {
    a.fingerprint(chunk) == b.fingerprint(chunk)
  }

  // Equal packets decode to the same blocks.
  chunk_reads_back(a, chunk)
  chunk_reads_back(b, chunk)  // Those are what the other world shows too.
}

pub proof fn exposed_blocks_are_true(world: World, at: Position) {
  require world.is_exposed(at) or not world.is_secret(at)
  claim world.shown_block(at) == world.true_block(at)
}

// Each call that changes a world claims that it returns the difference. So this covers all of them:
// if two worlds differ only in their secrets before a call and after it, they send the same update.
pub proof fn no_update_tells_them_apart(
  a: World,
  a_after: World,
  a_update: [Change],
  b: World,
  b_after: World,
  b_update: [Change],
) {
  require differ_only_in_secrets(a, b), differ_only_in_secrets(a_after, b_after)
  require is_difference(a_update, a, a_after), is_difference(b_update, b, b_after)
  claim a_update == b_update

  prove every at: Position { a.should_show(at) == b.should_show(at) } by { shown_alike(a, b, at) }

  // The worlds look alike afterward too, so the two updates have the same changes.
  prove every at: Position { a_after.should_show(at) == b_after.should_show(at) }

  prove every change in a_update { b_update.has(change) }
  prove every change in b_update { a_update.has(change) }

  same_members_sorted(a_update, b_update, (x, y) => grid.sort_key(x.at) < grid.sort_key(y.at))
}

// The harm itself: a secret type is only ever shown for a block that has an open face.
pub proof fn shown_secrets_can_be_seen(world: World, at: Position) {
  claim if world.shown_block(at) is some(block) and world.is_secret_type(block) {
    world.true_block(at) == block and any side: Side { world.is_open_on(at, side) }
  }
}

// Nor can a host open a hole in the world, or fill one.
pub proof fn shown_space_is_real(world: World, at: Position) {
  claim world.is_transparent(at)
    == (world.shown_block(at) is some(block) and world.is_transparent_type(block))
}

// A modified client can read a palette without decoding a single cell.
pub proof fn palette_has_only_shown_types(world: World, chunk: ChunkPosition, index: Size) {
  spec packet = world.chunk_packet(chunk)

  require world.is_loaded(chunk)

  claim packet.le16(13) is some(size)
    and (index >= size or any cell: Cell {
      packet.le16(15 + 2 * index) == world.should_show(chunk.position_of(cell))
    })

  blocks = world.shown_blocks(chunk)
  types = format.palette_of(blocks)
  prove format.has_header(packet, chunk, types)
  if index < types.size and blocks.find(types[index]) is some(cell) {
    prove packet.le16(15 + 2 * index) == world.should_show(chunk.position_of(cell))
  }
}

pub proof fn chunk_reads_back(world: World, chunk: ChunkPosition) {
  require world.is_loaded(chunk)
  claim decode(world.chunk_packet(chunk)) is :chunk(at, blocks)
    and at == chunk
    and blocks == world.shown_blocks(chunk)[..]
}

pub proof fn update_reads_back(update: List<Change>) {
  claim decode(update_packet(update)) == :update(update)
}

// The rule and the code both find neighbors with `beside`, so this says on its own what they are.
pub proof fn sides_are_the_six_faces(at: Position, other: Position) {
  spec distance =
    (Int(other.x) - at.x).abs() + (Int(other.y) - at.y).abs() + (Int(other.z) - at.z).abs()

  claim (distance == 1)
    == (at.beside(:down) == other
      or at.beside(:north) == other
      or at.beside(:west) == other
      or at.beside(:east) == other
      or at.beside(:south) == other
      or at.beside(:up) == other)
}

// They share the numbering of cells too.
pub proof fn cells_are_where_readme_says(chunk: ChunkPosition, x: Offset, y: Offset, z: Offset) {
  spec at = chunk.position_of(cell_at(x, y, z))

  claim cell_at(x, y, z) == 256 * y + 16 * z + x
  claim at.x == 16 * chunk.x + x and at.y == 16 * chunk.y + y and at.z == 16 * chunk.z + z
}

// And they share the order of an update.
pub proof fn order_is_by_y_then_z_then_x(a: Position, b: Position) {
  claim (grid.sort_key(a) < grid.sort_key(b))
    == (a.y < b.y or a.y == b.y and (a.z < b.z or a.z == b.z and a.x < b.x))
}

// Saves a chunk, unloads it and loads what was saved.
pub fn saving_loses_nothing(edit world: World, chunk: ChunkPosition) {
  proved require world.is_loaded(chunk)
  claim succeeds and world.has_lists_of(old world)
  claim every at: Position {
    world.true_block(at) == (old world).true_block(at)
      and world.ground_block(at) == (old world).ground_block(at)
      and world.shown_block(at) == (old world).shown_block(at)
  }

  claim world.is_loaded(chunk) and world.chunk_packet(chunk) == (old world).chunk_packet(chunk)
  claim world.fingerprint(chunk) == (old world).fingerprint(chunk)

  spec before = world
  (blocks, ground) = (world.true_blocks(chunk), world.ground_blocks(chunk))
  _ = world.unload(chunk)
  _ = world.load(chunk, blocks, ground)
  prove every at: Position {
    world.true_block(at) == before.true_block(at)
      and world.ground_block(at) == before.ground_block(at)
  }

  proof no_packet_tells_them_apart(before, world, chunk)
}

// Restores a chunk that was saved in any world whose lists say the same, as after a restart.
pub fn a_save_is_restored(saved: World, edit world: World, chunk: ChunkPosition) {
  proved require saved.is_loaded(chunk), not world.is_loaded(chunk)
  proved require every block: Block {
    world.is_secret_type(block) == saved.is_secret_type(block)
      and world.is_transparent_type(block) == saved.is_transparent_type(block)
  }

  claim succeeds and world.is_loaded(chunk)
  claim world.true_blocks(chunk) == saved.true_blocks(chunk)
  claim world.ground_blocks(chunk) == saved.ground_blocks(chunk)

  _ = world.restore(chunk, saved.true_blocks(chunk), saved.ground_blocks(chunk))
}

// ## A whole session

// Each call that changes a world.
pub type Call =
  | load(ChunkPosition, List<Block>, List<Block>?)
  | restore(ChunkPosition, List<Block>, List<Block>)
  | unload(ChunkPosition)
  | set_block(Position, Block, Block?)
  | set_blocks(List<Change>)
  | set_blocks_with_hosts(List<Edit>)

// Makes a call, and returns its update, or none if it's refused.
fn make(edit world: World, call: Call) -> List<Change>? {
  claim (result is not none) == is_allowed(call, old world) and is_after(world, call, old world)
  claim if result is some(update) { is_difference(update, old world, world) }

  match call {
    :load(at, blocks, ground) => world.load(at, blocks, ground) catch _ { return none }
    :restore(at, blocks, ground) => world.restore(at, blocks, ground) catch _ { return none }
    :unload(at) => world.unload(at) catch _ { return none }
    :set_block(at, block, host) => world.set_block(at, block, host) catch _ { return none }
    :set_blocks(edits) => world.set_blocks(edits) catch _ { return none }
    :set_blocks_with_hosts(edits) => world.set_blocks_with_hosts(edits) catch _ { return none }
  }
}

spec fn is_after(world: World, call: Call, before: World) -> Bool {
  if not is_allowed(call, before) { return identical(world, before) }
  world.has_lists_of(before) and every at: Position {
    if placed_by(call, at) is some(placed) {
      world.true_block(at) == placed.block
        and world.ground_block(at) == world.ground_under(placed.block, placed.host)
    } else if call == :unload(at.chunk()) {
      world.true_block(at) is none and world.ground_block(at) is none
    } else {
      world.true_block(at) == before.true_block(at)
        and world.ground_block(at) == before.ground_block(at)
    }
  }
}

spec fn is_allowed(call: Call, world: World) -> Bool {
  match call {
    :load(at, blocks, ground) => are_right_size(blocks, ground) and not world.is_loaded(at)
    :restore(at, blocks, ground) => are_right_size(blocks, ground[..])
      and not world.is_loaded(at)
      and every cell: Cell { world.keeps_ground(blocks[cell], ground[cell]) }
    :unload(at) => world.is_loaded(at)
    :set_block(at, _, _) => world.is_loaded(at.chunk())
    :set_blocks(edits) => every change in edits { world.is_loaded(change.at.chunk()) }
    :set_blocks_with_hosts(edits) => every change in edits { world.is_loaded(change.at.chunk()) }
  }
}

// What a call that isn't refused puts at a position, and the host that it gives.
spec fn placed_by(call: Call, at: Position) -> Edit? {
  match call {
    :load(chunk, blocks, ground) => placed_by_load(chunk, blocks, ground, at)
    :restore(chunk, blocks, ground) => placed_by_load(chunk, blocks, ground[..], at)
    :unload(_) => none
    :set_block(edited, block, host) => if at == edited { Edit { at, block, host } } else { none }
    :set_blocks(edits) => last_edit(without_hosts(edits), at)
    :set_blocks_with_hosts(edits) => last_edit(edits, at)
  }
}

spec fn placed_by_load(
  chunk: ChunkPosition,
  blocks: [Block],
  ground: [Block]?,
  at: Position,
) -> Edit? {
  if at.chunk() != chunk { return none }
  Edit { at, block: try blocks.get(at.cell()), host: ground?.get(at.cell()) }
}

// Whether two calls load, restore, unload or edit the same places, and leave the same ground in
// them. So one may place any secret where the other places its host, or another secret in that
// host.
pub spec fn calls_are_alike(world: World, a: Call, b: Call) -> Bool {
  is_allowed(a, world) == is_allowed(b, world)
    and (every chunk: ChunkPosition { (a == :unload(chunk)) == (b == :unload(chunk)) })
    and every at: Position { ground_left_by(a, at, world) == ground_left_by(b, at, world) }
}

spec fn ground_left_by(call: Call, at: Position, world: World) -> Block? {
  placed = try placed_by(call, at)
  world.ground_under(placed.block, placed.host)
}

// Placing a secret in a host is like placing the host.
pub proof fn burying_is_like_filling(world: World, at: Position, secret: Block, host: Block) {
  require world.is_secret_type(secret), world.can_be_host(host)
  claim calls_are_alike(world, :set_block(at, secret, host), :set_block(at, host, none))
}

// And loading a chunk with secrets in its ground is like loading the ground alone.
pub proof fn treasure_is_like_its_ground(
  world: World,
  chunk: ChunkPosition,
  blocks: List<Block>,
  ground: List<Block>,
) {
  require are_right_size(blocks, ground[..])
  require every cell: Cell {
    if world.is_secret_type(blocks[cell]) {
      world.can_be_host(ground[cell])
    } else {
      blocks[cell] == ground[cell]
    }
  }

  claim calls_are_alike(world, :load(chunk, blocks, ground), :load(chunk, ground, none))
}

// The spec's first promise, a call at a time. A world and its copy are alike, and they stay so,
// whichever secrets they're given, until a call exposes a block where they differ. Returns what
// each sends, which is nothing if the call is refused.
pub fn twins_stay_alike(
  edit a: World,
  edit b: World,
  a_call: Call,
  b_call: Call,
) -> (List<u8>?, List<u8>?) {
  proved require differ_only_in_secrets(a, b), calls_are_alike(a, a_call, b_call)
  claim is_after(a, a_call, old a) and is_after(b, b_call, old b)
  claim (result.0 is not none) == is_allowed(a_call, old a)
  claim if every at: Position { a.true_block(at) == b.true_block(at) or not a.is_exposed(at) } {
    differ_only_in_secrets(a, b) and result.0 == result.1
  }

  // The same call makes no new difference, so it only has to leave the old ones buried.
  claim if a_call == b_call and every at: Position {
    (old a).true_block(at) == (old b).true_block(at) or not a.is_exposed(at)
  } {
    differ_only_in_secrets(a, b) and result.0 == result.1
  }

  spec a_before = a
  spec b_before = b
  proof refused_alike(a, b, a_call, b_call)
  (a_update, b_update) = (make(edit a, a_call), make(edit b, b_call))
  (some(a_changes), some(b_changes)) = (a_update, b_update) else return (none, none)
  prove every at: Position { a.ground_block(at) == b.ground_block(at) }
  proof if differ_only_in_secrets(a, b) {
    no_update_tells_them_apart(a_before, a, a_changes, b_before, b, b_changes)
  }

  (update_packet(a_changes), update_packet(b_changes))
}

proof fn refused_alike(a: World, b: World, a_call: Call, b_call: Call) {
  require differ_only_in_secrets(a, b), calls_are_alike(a, a_call, b_call)
  claim is_allowed(a_call, a) == is_allowed(b_call, b)

  prove every at: ChunkPosition { a.is_loaded(at) == b.is_loaded(at) } by {
    grid.position_splits(at, 0)
  }
}

// Whether all that a client has is what a newcomer would be sent. A new one has nothing.
pub spec fn is_up_to_date(client: Client, world: World) -> Bool {
  every at: Position {
    client.block(at) is none or client.block(at) == world.should_show(at)
  }
}

pub fn client_gets_chunk(edit client: Client, world: World, chunk: ChunkPosition) {
  proved require world.is_loaded(chunk), client.has_room_for(chunk)
  claim succeeds
  claim every at: Position {
    client.block(at)
      == if at.chunk() == chunk { world.should_show(at) } else { (old client).block(at) }
  }

  client.receive(world.chunk_packet(chunk))
}

// A stored packet that's undamaged and current has the bytes that the server would send now.
pub fn client_uses_stored_packet(edit client: Client, world: World, chunk: ChunkPosition) {
  proved require world.is_loaded(chunk), client.has_room_for(chunk)
  claim succeeds
  claim every at: Position {
    client.block(at)
      == if at.chunk() == chunk { world.should_show(at) } else { (old client).block(at) }
  }

  client.receive_stored(world.chunk_packet(chunk), chunk, world.fingerprint(chunk))
}

// The client may be sent the whole update, or just the changes to the chunks that it has.
pub fn client_keeps_up(edit client: Client, edit world: World, call: Call, is_trimmed: Bool) {
  proved require is_up_to_date(client, world)
  claim succeeds and is_after(world, call, old world) and is_up_to_date(client, world)

  // It keeps every chunk that stays loaded.
  claim every at: Position {
    (client.block(at) is none)
      == ((old client).block(at) is none or not world.is_loaded(at.chunk()))
  }

  // What its player can see is real.
  claim every at: Position {
    if world.is_exposed(at) and client.block(at) is some(block) { world.true_block(at) == block }
  }

  spec before = world
  spec was = client
  var update = make(edit world, call) else return
  if is_trimmed { update.retain(change => client.block(change.at) is not none) }
  prove every change in update { world.should_show(change.at) == change.block }
  prove every at: Position {
    if client.block(at) is not none and looks_different(at, before, world) { mentions(update, at) }
  }

  proof update_reads_back(update)
  client.receive(update_packet(update))
  prove every at: Position { client.block(at) == after_changes(was.block(at), at, update) }
  prove every at: Position {
    if was.block(at) is not none {
      before.is_loaded(at.chunk())
        and world.is_loaded(at.chunk()) == (call != :unload(at.chunk()))
        and (not world.is_loaded(at.chunk()) or client.block(at) == world.should_show(at))
    }
  } by {
    update_catches_up(was.block(at), at, update, before, world)
  }

  if call is :unload(at) { client.forget(at) }
}

proof fn update_catches_up(
  block: Block?,
  at: Position,
  update: [Change],
  before: World,
  after: World,
) {
  claim if block is not none and block == before.should_show(at) { before.is_loaded(at.chunk()) }

  claim if block is not none
      and block == before.should_show(at)
      and after.is_loaded(at.chunk())
      and (every change in update { after.should_show(change.at) == change.block })
      and (mentions(update, at) or not looks_different(at, before, after)) {
    after_changes(block, at, update) == after.should_show(at)
  }
}
