// Times a busy mining server's work: it loads a large world, and 500 players tunnel through it.
//
// It takes the number of rounds. With `check` after that, it also hashes every byte that's sent, so
// that two builds can be compared, and checks the blocks of the client against the rule.
//
// With `hosts`, the world has eight ores in four layers, and chunks are loaded with their ground.
// With `layers`, it's the same world, but no hosts are given.
import io
import random
import veil {
  Block, Change, ChunkPosition, Client, Position, Side, World, chunk_cells, update_packet,
}
import ./terrain {
  Terrain, air, all_chunks, chunks_across, chunks_high, dirt, ground_chunks, new_world, ores, rock,
  torch, transparent,
}

// In each tick, every player makes one edit.
const player_count = 500
const ticks = 20_000
const packets_per_tick = 25
const reloads_per_two_ticks = 5

// The first player's client has the chunks that are up to this many from its own.
const view = 2

const headings = [Side.east, :west, :north, :south, :east, :west, :north, :south, :up, :down]
const building_blocks: [Block; 4] = [rock, dirt, torch, 12]

table Job | title: Str                  | count: Int {
  load    | "load a chunk"              | 65_536
  dig     | "dig or place a block"      | 10_000_000
  blast   | "blast 100 to 500 blocks"   | 20_000
  send    | "send a chunk"              | 500_000
  reload  | "unload and reload a chunk" | 50_000
}

data Player { at: Position, heading: Side }

type Server {
  world: World,
  rng: random.Rng,
  players: List<Player>,
  client: Client = Client.new(),
  view_center: ChunkPosition = ChunkPosition { x: -9, y: -9, z: -9 },
  is_checked: Bool,
  bytes: Int = 0,
  hash: u64 = 0,
}

fn is_within(reach: Int, a: ChunkPosition, b: ChunkPosition) -> Bool {
  (a.x - b.x).abs() <= reach and (a.z - b.z).abs() <= reach and (a.y - b.y).abs() <= reach
}

fn is_underground(at: Position) -> Bool {
  0 <= at.x < 16 * chunks_across
    and 0 <= at.z < 16 * chunks_across
    and 0 <= at.y < 16 * ground_chunks
}

// Sends a packet about the chunks up to `reach` from this one.
fn Server.send(edit self, packet: [u8], about: ChunkPosition, reach: Int) {
  @bytes += packet.size
  if @is_checked {
    for byte in packet { @hash = (@hash ^ byte) *% 0x100_0000_01b3 }
  }

  if is_within(view + reach, about, @view_center) { @client.receive(packet) }
}

fn Server.load(edit self, at: ChunkPosition, terrain: Terrain) {
  @send(update_packet(@world.load(at, terrain.blocks(at), terrain.ground(at))), at, 1)
}

// Each player digs the block ahead and steps into it, or one time in ten, places one where it
// stands.
fn Server.edit_blocks(edit self) {
  for number in 0..player_count {
    Player { at, heading } = @players[number]
    dice = @rng.next()
    var block = air, target = at
    if dice % 10 == 0 {
      block = building_blocks[Int(dice >> 62)]
    } else if at.beside(heading) is some(next) and is_underground(next) {
      target = next
    } else {
      @players[number].heading = heading.opposite()
    }

    @players[number].at = target
    if (dice >> 32) % 16 == 0 {
      @players[number].heading = headings[@rng.below(headings.size)]
    }

    @send(update_packet(@world.set_block(target, block)), target.chunk(), 1)
  }
}

fn Server.blast(edit self, ball: [Position]) {
  center = @players[@rng.below(player_count)].at
  var edits = List<Change>()
  for offset in ball[..@rng.between(100, 500)] {
    at = Position { x: center.x + offset.x, y: center.y + offset.y, z: center.z + offset.z }
    if is_underground(at) { edits.push(Change { at, block: air }) }
  }

  @send(update_packet(@world.set_blocks(edits)), center.chunk(), 2)
}

// Returns the offsets of a ball's blocks, nearest first.
fn ball_offsets() -> List<Position> {
  List
    .filled_by(11 * 11 * 11, n => {
      Position { x: i32(n / 121 - 5), y: i32(n / 11 % 11 - 5), z: i32(n % 11 - 5) }
    })
    .sorted_by(at => at.x * at.x + at.y * at.y + at.z * at.z)
}

fn Server.chunk_near_a_player(edit self, reach: Int) -> ChunkPosition {
  home = @players[@rng.below(player_count)].at.chunk()
  ChunkPosition {
    x: i32((home.x + @rng.between(-reach, reach)).clamp(0, chunks_across - 1)),
    y: i32((home.y + @rng.between(-reach, reach)).clamp(0, chunks_high - 1)),
    z: i32((home.z + @rng.between(-reach, reach)).clamp(0, chunks_across - 1)),
  }
}

// A third of the chunks are ones that a player is digging in.
fn Server.send_chunks(edit self) {
  for number in 0..packets_per_tick {
    at = @chunk_near_a_player(if number % 3 == 0 { 0 } else { 3 })
    @send(@world.chunk_packet(at), at, 0)
  }

  (before, now) = (@view_center, @players[0].at.chunk())
  if before == now { return }
  @view_center = now
  for at in chunks_in_view(before) {
    if not is_within(view, at, now) { @client.forget(at) }
  }

  for at in chunks_in_view(now) {
    if @world.is_loaded(at) and not is_within(view, at, before) {
      @send(@world.chunk_packet(at), at, 0)
    }
  }
}

fn chunks_in_view(center: ChunkPosition) -> List<ChunkPosition> {
  width = 2 * view + 1
  List.filled_by(width * width * width, n => ChunkPosition {
    x: center.x + i32(n % width - view),
    y: center.y + i32(n / width % width - view),
    z: center.z + i32(n / width / width - view),
  })
}

fn Server.reload(edit self, terrain: Terrain) {
  at = @chunk_near_a_player(4)
  @send(update_packet(@world.unload(at)), at, 1)
  @load(at, terrain)
  if is_within(view, at, @view_center) { @send(@world.chunk_packet(at), at, 0) }
}

fn Server.check_client(self, terrain: Terrain) {
  for chunk in chunks_in_view(@view_center) {
    for cell in 0..chunk_cells {
      at = chunk.position_of(cell)
      block = @world.true_block(at) else continue
      is_hidden = ores.has(block) and not Side.all.any(side => {
        at.beside(side) is some(next)
          and @world.true_block(next) is some(other)
          and transparent.has(other)
      })

      // No player places an ore, so each is still in the host that it was loaded in.
      host = terrain.ground(chunk)?.get(cell) else rock
      if @client.block(at) != (if is_hidden { host } else { block }) {
        panic("the client is wrong")
      }
    }
  }
}

type Stopwatch { since: MonotonicTime, totals: [Duration; 5] = [0s; 5] }

// Charges a job for the time since the last one.
fn Stopwatch.charge(edit self, job: Job) {
  now = Clock.monotonic()
  @totals[Int(job)] += now - @since
  @since = now
}

fn play_round(seed: Int, terrain: Terrain, is_checked: Bool, edit watch: Stopwatch) {
  var rng = random.new(seed)
  players = List.filled_by(player_count, _ => Player {
    at: Position {
      x: i32(rng.below(16 * chunks_across)),
      y: i32(rng.below(16 * ground_chunks)),
      z: i32(rng.below(16 * chunks_across)),
    },
    heading: headings[rng.below(headings.size)],
  })

  ball = ball_offsets()
  var server = Server { world: new_world(), rng, players, is_checked }
  for at in all_chunks() { server.load(at, terrain) }
  watch.charge(:load)

  for tick in 0..ticks {
    server.edit_blocks()
    watch.charge(:dig)
    server.blast(ball)
    watch.charge(:blast)
    server.send_chunks()
    watch.charge(:send)
    for _ in 0..(reloads_per_two_ticks + tick % 2) / 2 { server.reload(terrain) }
    watch.charge(:reload)
  }

  if is_checked { server.check_client(terrain) }
  Console.print(
    "{server.bytes} bytes were sent{if is_checked { ", hash {server.hash}" } else { "" }}"
  )
}

fn main() {
  args = Env.args()
  rounds = args.first()?.to_int() else 5
  var rng = random.new(0)
  words = args.map(arg => "{arg}")
  terrain = if words.has("hosts") or words.has("layers") {
    Terrain.layered(words.has("hosts"), edit rng)
  } else {
    Terrain.new(edit rng)
  }

  var watch = Stopwatch { since: Clock.monotonic() }
  for round in 0..rounds { play_round(round, terrain, words.has("check"), edit watch) }

  for job in Job.all {
    seconds = watch.totals[Int(job)].float_seconds() / F64(rounds)
    each_us = (seconds * 1e6 / F64(job.count)).to_fixed(3)
    io.print_error(
      "{job.title.pad_end(28)}{seconds.to_fixed(3)} s a round,{each_us.pad_start(8)} us each"
    )
  }
}
