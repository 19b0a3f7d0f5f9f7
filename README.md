# veil

veil is a Stet package that keeps a mining game's buried treasure secret from modified clients. The
server gives veil its real chunks, and sends players only what veil returns. A secret block is sent
as its *host*, the block type that it's buried in, until one of its six faces touches something
transparent. Each call that changes the world returns an *update*, which lists the blocks that players
should now see differently. So a secret is revealed in the very update that exposes it.

The package also reads its own packets on the player's side, saves and restores chunks, and gives
each chunk a *fingerprint*, so that a returning player can reuse a packet that they stored.

## Run the example
You need `stet` on your PATH. These commands make a program in a new folder, beside a copy of this
package that's named veil. If your copy is somewhere else, give its path in place of `../veil`.

```sh
mkdir game
cd game
stet new . tool empty
stet add ../veil games/veil
```

Replace src/main.stet with this program, which buries a gem in slate and then digs beside it.

```stet
import games/veil { ChunkPosition, Client, Position, World, cell_at, chunk_cells, update_packet }

const air: u16 = 0
const rock: u16 = 1
const gem: u16 = 2
const slate: u16 = 7

fn main() {
  var world = World.new(rock, transparent: [air], secret: [gem]), client = Client.new()

  // The ground is the terrain from before the treasure goes in.
  ground = List.filled(chunk_cells, slate)
  var blocks = copy ground
  blocks[cell_at(6, 5, 5)] = gem

  // A new chunk may expose secrets in its neighbors, so loading one returns an update too.
  home = ChunkPosition { x: 0, y: 0, z: 0 }
  client.receive(update_packet(world.load(home, blocks, ground)))
  client.receive(world.chunk_packet(home))

  treasure = Position { x: 6, y: 5, z: 5 }
  Console.print("Before the dig, the client sees slate: {client.block(treasure) == slate}")

  // Send the update that comes back, and never the edit itself.
  update = world.set_block(Position { x: 5, y: 5, z: 5 }, air)
  client.receive(update_packet(update))
  Console.print("After the dig, it sees the gem: {client.block(treasure) == gem}")
}
```

Then build it and run it.

```sh
stet build --dev
tmp/main
```

It prints these two lines.

```text
Before the dig, the client sees slate: true
After the dig, it sees the gem: true
```

That build takes a few seconds, and isn't optimized. Leave out `--dev` for a real server, or to time
anything, but **a first optimized build takes minutes.** This example takes two or three with
nothing cached, and later builds are quicker.

There's also a demo, which draws a mine beside what a client is told of it. In this package's own
folder, run `stet run demo/main.stet`. In the same folder, `stet prove` checks the proofs, and
`stet test --scripts` runs the tests.

## What's proved
These are proved of the code that runs, for every world that its calls can build. rule.stet states the
rule a block at a time, core/format.stet states the packets and the fingerprint, and the claims are in
veil.stet, core/client.stet and proved.stet. The calls that are named here are described under
[Calls](#calls).

**Buried secrets stay secret.**
- Call two worlds twins if they're the same but for unexposed blocks, where one has a secret and the
  other has its host, or another secret in that host. Twins give identical bytes and the same
  fingerprint for each chunk, however they came to be as they are.
- Give twins the same load, restore, unload or edit, or let one place a secret where the other places
  its host or another secret in that host. Unless that exposes a block where they differ, both refuse
  it or both give identical bytes for the update, and they're still twins. So it holds for a session
  of any length.
- A chunk's palette has each type that the chunk shows, in ascending order, and no other.

**What players can see is real.**
- `shown_block` and `shown_blocks` give the host of a secret that shares no face with a transparent
  block in a loaded chunk, and the truth for every other block. A host is never transparent or secret.
- A load, a restore, an unload or an edit changes just the blocks and hosts that it was asked to. A
  secret gets the host that was given, or plain rock if that's missing, transparent or secret.
- Among the chunks that stay loaded, such a call's update has every block whose look changed, with
  its new look, in order, and nothing else. That's at most seven blocks for each edit.
- A chunk's packet and an update's have the format under [Packets](#packets), and `decode` gives back
  what they were made from.
- Send a `Client` that has room a chunk's current packet, and then every update, whole or cut down to
  its chunks. After each, it has just what a newcomer would be sent. It has to forget a chunk that's
  unloaded.
- `receive_reporting_skips` changes a client just as `receive` does. It returns the chunks that the
  update changes and the client lacks, each once, in the order of their first changes, and no others.

**Saving loses nothing.**
- Unloading a chunk, and loading what `true_blocks` and `ground_blocks` gave for it, leaves every block,
  host and look in the world as it was, and the chunk's packet and fingerprint too.
  That's within one world. After a restart, its look also depends on the lists and on its neighbors.
- After a restore that isn't refused, saving gives the same two lists, whatever lists the world has.
  It changes no other chunk, and its update is the one that a load would return.
- A restore is refused only if a load would be, and then for the same reason, or if a load wouldn't keep
  some cell's ground. Then it names the block in the first such cell, and changes nothing.
- A chunk that's saved is never refused for its contents by a world with the same lists.

**A fingerprint tells no more than the packet.**
- It's the number that the formula under [Fingerprints](#fingerprints) gives for `shown_blocks`, however
  the chunk came to be as it is.
- If a chunk has the same packet in any two worlds, it has the same fingerprint.
- Asking for one can't change the world. The compiler sees to that, since the call only reads it.

**A stored packet is checked.**
- `receive_stored` takes a packet only if `decode` reads it as the chunk at that position, with blocks
  that have the offered fingerprint. The client then has those blocks there, and nothing else changes.
- It always takes the packet that the server would send now, with the fingerprint that it would offer,
  if there's room.

**A client keeps to its limit.**
- It never holds more chunks than the limit that it was given.
- A good packet is refused only if it's for a further chunk and the client is full, and the refusal
  names that chunk. Forgetting a chunk that it holds makes room.

**Calls are safe to make.**
- No call can panic, whatever packet it's given, short of running out of memory. Your own code can,
  if it makes a `ChunkPosition` that's out of range, gives `cell_at` a number outside 0 to 15, or
  gives a client a limit that's negative or over 2⁵⁶.
- Loading, restoring, unloading, editing, saving, taking a fingerprint, and writing or reading a packet
  always come to an end.
- Apart from a restore, a call on a world is refused only if it needs a chunk that isn't loaded, loads
  one that already is, or is given blocks or a ground that aren't 4,096 long. Then it changes nothing.
- A packet that a `Client` refuses changes nothing in it.
- When `World.new` or a call on a world is refused, it names a block type, a chunk or a size that it
  was given, and that's really at fault.
- A new world has no chunks, and treats each block type as its lists say.

The proofs stop at the bytes that the calls return. Getting those to each player, whole and in order,
is up to the game. They say nothing about time or bytes of memory, and they trust Stet's compiler and
the claims of its libraries.

## What's only tested
- Tests check which packets `decode` refuses, the reason that it or `receive_stored` gives, and the
  words of every refusal.
- They check that core/format.stet has the format and the formula that this page gives, with packets
  that were worked by hand and fingerprints from another program.
- They check that a stored packet which `receive_stored` takes has the server's blocks. That can't
  always hold, since two chunks can share a fingerprint.
- They check that the `Player` under [Fingerprints](#fingerprints) ends up with the server's blocks,
  however late its disk and network are.
- They check that a chunk keeps to a byte a cell for as long as it has at most 63 types besides rock
  and 32 pairs of a secret and a host, and that an empty region is freed.
- They compare whole sessions, down to the bytes, with a plain version of the package in
  tests/plain.tests. test/busy-server.sh also checks the bytes that a round of the benchmark sends.
- slow/optimized.sh checks that the optimized builds, with and without AVX-512, do what the source
  says. It plays that round on each, with hosts and without, and runs the tests optimized. It takes
  minutes, so `stet test --scripts` leaves it out. Run it after you change core/ or the toolchain.
- slow/one-type.sh checks that a chunk of one type takes no longer than a mixed one, for a fingerprint
  or for a game's own loop over its blocks. That depends on the calling program, so it times two of
  them. slow/optimized.sh runs it too.

No rule is left to a check at run time.

## Calls
A block type is any u16, a chunk is 16 by 16 by 16 blocks, and a block's coordinates are any i32s.
So a chunk's are from -2²⁷ to 2²⁷ - 1, and making a `ChunkPosition` with any other panics. Check a
coordinate that a player sent with `ChunkCoordinate.of(x)`, which returns none if it's out of range.

| Call | What it does |
|-|-|
| `World.new(rock, transparent, secret)` | Makes an empty world. It refuses rock or a secret that's transparent. |
| `world.load(chunk, blocks, ground)` | Adds a chunk, and returns an update. The ground may be left out. It refuses one that's already loaded. |
| `world.restore(chunk, blocks, ground)` | Loads a chunk that was saved. It also refuses one that wouldn't be saved as the same two lists again. |
| `world.unload(chunk)` | Removes a chunk, which then counts as solid, and returns an update. |
| `world.set_block(at, block, host)` | Edits a block, and returns an update of at most seven. The host may be left out. |
| `world.set_blocks(edits)` | Makes all of some edits or none, as for an explosion, and returns one update. |
| `world.set_blocks_with_hosts(edits)` | Does the same for a list of `Edit { at, block, host }`, in which any host may be left out. |
| `world.chunk_packet(chunk)`, `update_packet(update)` | Return the bytes to send. |
| `world.shown_blocks(chunk)`, `world.shown_block(at)` | Return disguised blocks, for a game with its own protocol. Build its palette from these alone. |
| `world.fingerprint(chunk)` | Returns a u64 that tells a player whether a packet that they kept is still good. It refuses a chunk that isn't loaded. |
| `world.is_loaded(chunk)` | Says whether a chunk is loaded. |
| `world.true_block(at)`, `world.ground_block(at)` | Tell the server what's really there, and what it's buried in. **Never send these to a client.** |
| `world.true_blocks(chunk)`, `world.ground_blocks(chunk)` | Return the same for a whole chunk, to save it. **Never send these to a client.** |
| `decode(packet)` | Reads a packet. |
| `Client.new(limit)`, `receive(packet)`, `block(at)`, `forget(chunk)` | Keep a player's copy of the world. The limit may be left out. |
| `client.receive_reporting_skips(packet)` | Does what `receive` does, and returns the chunks whose changes it skipped because it lacks them: each once, in the order of their first changes. |
| `client.receive_stored(packet, chunk, fingerprint)` | Takes a packet that the player kept, if it's a readable packet for that chunk whose blocks have that fingerprint. |

An update is a list of `Change { at, block }`. Send each change, in order, to every player who has
the chunk `change.at.chunk()`. When you unload a chunk, have its players forget it.

A `Client` takes 8 KB for each chunk, and a chunk's packet can be 17 bytes. So unless players trust
the server, give it a limit of zero or more chunks, as in `Client.new(limit: 1000)`, which is about
8 MB. At the limit, an otherwise good packet for a further chunk, fresh or stored, is refused with
`too_many_chunks`, which names that chunk. Updates and packets for the chunks that it holds still
work, and forgetting one makes room. By default there's no limit. Reading a packet also takes memory
for a moment, in proportion to its length, so have your transport limit that. The game's own lists,
such as the `offers` under Fingerprints, need their own limits.

## Hosts
A gem that's sent as plain rock stands out in a layer of slate, so tell veil what each secret is in.
- **When you load a chunk,** give its ground: a second list of 4,096 block types, in the same order.
  Each secret's host is the ground's entry for its cell.
- **When you place a secret,** give its host, as in `world.set_block(at, gem, host: slate)`. An edit
  replaces both block and host, so one that gives no host means plain rock, whatever was there. To
  keep what was there, pass `host: world.ground_block(at)`.

A secret keeps its host while it's exposed. It shows that host again in the update that covers it, or
that unloads the only chunk that exposed it. A host that's transparent or secret means plain rock, and
one that's given for a block that isn't secret is ignored, and isn't remembered. A game that gives no
hosts has every secret in plain rock.

## Saves
To save a chunk, keep both of its lists, and bring it back with `restore`. The ground has each
secret's host, and any other block itself. The two lists give away every secret, so they must never
go to a client, and nor must the answers for a single position. To try it, add these lines at the end
of the example's `main`.

```stet
(saved_blocks, saved_ground) = (world.true_blocks(home), world.ground_blocks(home))
client.receive(update_packet(world.unload(home)))
client.forget(home)

client.receive(update_packet(world.restore(home, saved_blocks, saved_ground)))
client.receive(world.chunk_packet(home))
Console.print("After a restore, it still sees the gem: {client.block(treasure) == gem}")
```

A save doesn't have the rock or the lists that `World.new` was given, so give it the same ones on each
run. If other lists would lose any of a chunk's ground, `restore` refuses with `would_differ`, and
names the saved block type in the first such cell. Keep the save, and put the lists right. Don't fall
back on `load`, which would lose it. Wrong lists that lose nothing from a chunk aren't noticed.

**To change the lists on purpose,** back up your saves. Then, in a world with the new lists, give each
save to `load` once, and save the chunk again. From then on it can be restored. This is what's lost,
and going back to the old lists doesn't bring it back:

| If a type | Then |
|-|-|
| Stops being secret | Its blocks are sent as they are, and lose their hosts. |
| Becomes secret | Its blocks have no hosts in the save, so they show as plain rock, which marks them in any other ground. |
| Becomes transparent or secret, and was a host | The secrets that were in it are now in plain rock. |

To avoid specks of plain rock, put the hosts that you want in the saved ground before you load it.

## Fingerprints
A player can keep chunks' packets on disk, and skip the download when they come back. Have the
server offer `world.fingerprint(chunk)` in place of the packet, in a message of your own.
`receive_stored` checks the kept packet against it, and refuses one that's out of date or damaged.
This is the player's side, which can go in the same file as the example.

```stet
// `offers` has a fingerprint for each chunk whose stored packet is still being read.
type Player { client: Client, offers: Map<ChunkPosition, u64>, to_download: List<ChunkPosition> }

// The server has offered a chunk, and the game starts to read its packet from the disk.
fn Player.on_offer(edit self, chunk: ChunkPosition, fingerprint: u64) {
  @client.forget(chunk)
  @offers[chunk] = fingerprint
}

// The server has sent an update, or a chunk that the game should also keep on the disk.
fn Player.on_packet(edit self, packet: [u8]) {
  for chunk in @client.receive_reporting_skips(packet) {
    // The stored packet doesn't have this change, even if it matches the offer.
    if @offers.swap_remove(chunk) is not none { @to_download.push(chunk) }
  }
}

// The read has finished. If there was nothing on the disk, the packet is empty.
fn Player.on_read(edit self, chunk: ChunkPosition, stored: [u8]) {
  offered = @offers.swap_remove(chunk) else return
  if @client.block(chunk.position_of(0)) is not none { return }  // A download got here first.
  @client.receive_stored(stored, chunk, offered) catch _ { @to_download.push(chunk) }
}
```

- **Send a chunk's updates from the moment that you send its fingerprint,** and answer a download with
  the chunk's packet as it is by then.
- **Download a chunk whose changes were skipped.** A client skips changes to a chunk that it lacks, so
  one that arrives before the stored packet is read would otherwise be lost.
- **Never give a stored packet to `receive`,** which can't tell that it's damaged or out of date.

**The formula** is fixed. Start with 14695981039346656037. For each of the chunk's 4,096 blocks, in
the order of cells (c = 256y + 16z + x), XOR the number with the block's whole 16-bit type, and then
multiply it by 1099511628211, keeping the low 64 bits. A chunk that's all type 1 has
1387419958238343973.

**The blocks are the ones in the packet,** which `shown_blocks` gives, so a hidden secret counts as its
host. Never send a number that's made from `true_blocks`: a cheat could try guesses at where the gems
are against it. Like the packet, a fingerprint changes when the next chunk exposes or covers a secret
on the border. So after a restart, load a chunk's neighbors first, or a player may download it
needlessly.

**Different chunks can, rarely, share a fingerprint,** and a player would then use a packet that's out
of date or damaged. Some patterned chunks do, such as certain stacks of flat layers. It's no defense
against someone who builds such a pair on purpose.

**One takes about 5.5 µs** on the machine under Speed, and no more for a chunk that's all of one type.
That's longer than making most packets, so it saves the download and not the server's time. It's
worked out on each call, and nothing is kept, so a game that never asks pays nothing.

## What it doesn't hide
- **Secrets on the walls of a sealed cave.** They touch air, so they're sent.
- **A secret whose host doesn't match what's around it.** A gem in a bed of dirt shows as a speck of
  rock, unless you give it dirt as its host.
- **What a player digs for.** Check that they can reach a block before you edit it for them.
- **Anything else that the server gives away,** such as its world's seed, or how long a call takes.
  Buried secrets do change that, so send packets on the game's tick, and not as each call returns.

## Packets
Fixed-size numbers are little-endian. The transport has to say where each packet ends. A LEB128 number
may be padded, but one of more than ten bytes is refused.

| A chunk | |
|-|-|
| 1 byte | 1 |
| 3 × i32 | The chunk's x, y and z |
| u16 | The palette's size, n, from 1 to 4,096 |
| n × u16 | The block types that the disguised chunk has, in ascending order |
| ⌈log₂ n⌉ × 512 bytes | A plane for each bit of the cells' palette indexes, lowest first. Cell c = 256y + 16z + x is bit c % 8 of byte c / 8 |

| An update | |
|-|-|
| 1 byte | 2 |
| LEB128 | The number of changes |
| For each | Its x, y and z less those of the one before (or 0) in zigzag LEB128, and its block type in LEB128 |

## Speed
bench/main.stet plays a busy server. It loads 1,024 by 256 by 1,024 blocks, and has 500 players make
10 million edits while chunks are sent, blasted and reloaded. After `stet build bench/main.stet`,
`tmp/main 3` plays three rounds in a world of one rock. With `hosts` after that, the world's chunks
have eight ores in each of four layers, none of them plain rock, and are loaded with their ground.
With `layers`, it's that world with no hosts given.

These are medians on one core of a shared EPYC server with AVX-512, and vary by about a tenth. They
include encoding, and much of each is spent waiting for memory.

| Job | Times a round | One rock | Layers, no hosts | Layers, with hosts |
|-|-|-|-|-|
| Load a chunk, and find its reveals | 65,536 | 2.4 µs | 2.7 µs | 4.3 µs |
| Dig or place a block | 10 million | 73 ns | 76 ns | 80 ns |
| Blast 100 to 500 blocks | 20,000 | 8.1 µs | 8.7 µs | 9.0 µs |
| Send a chunk | 500,000 | 0.92 µs | 0.94 µs | 1.2 µs |
| Unload a chunk and load it again | 50,000 | 5.4 µs | 5.8 µs | 8.1 µs |
| A whole round | | 1.8 s | 1.9 s | 2.2 s |
| A whole round, with only AVX2 | | 2.4 s | 2.6 s | 2.9 s |
| Memory | | 235 MB | 235 MB | 243 MB, of which 8 are the benchmark's grounds |

A loaded chunk takes 4.6 KB, with hosts or without. One that's all of one type, and not a secret,
takes nothing until it's edited. Each region of 8 by 8 by 8 chunks that has any of them takes 6 KB.
Saving a chunk's two lists takes about 7 µs, and a restore takes a few µs more than a load. A `Client`
keeps 8 KB for each chunk that it takes, however short the packet, until it forgets it. Checking a
stored packet adds the time of a fingerprint.

**When a chunk costs more.** Any mix of types and hosts works, and bench/odd.stet times these.
- A load takes 10 to 15 ns more for each secret that has a host. The chunks above have about 110. One
  with 3,000 takes 32 µs to load, against 6 with no ground.
- A chunk has room for 63 types besides rock, counting its hosts, and for 32 different pairs of a
  secret type and a host other than rock. That's eight secret types in each of four hosts, as well as
  in plain rock. One that goes past either limit takes 21 KB until it's unloaded, or 12.6 KB if it
  has had no hosts, and up to about 30 µs to send.

## How it works
A chunk keeps a byte for each cell (core/cells.stet). Six bits pick one of the chunk's block types,
one says that the cell is a hidden secret, and one that it may be a secret or touch one. A secret
always has that second flag, which leaves 64 bytes spare. They stand for 32 pairs of a secret and a
host other than rock, each hidden or not (core/pairs.stet). A chunk that needs more
entries or pairs than that overflows, and keeps its blocks and hosts in full (core/overflow.stet).
- **A load** shifts opacity masks, within the chunk and across its borders, to set those flags.
- **An edit** to a cell with neither flag changes that one byte. Any other looks at its neighbors.
- **A packet** gets a palette of the types that the cells show now, and vector shuffles turn the
  cells into its planes.

core/mine_terms.stet says what the flags have to mean between calls, which the proofs build on.
