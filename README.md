# veil

Keeps a mining game's buried treasure secret from modified clients. The server gives veil its real
chunks, and sends players only what veil returns. A secret block is sent as plain rock until one of
its six faces touches something transparent, and is revealed in the very update that exposes it.

Add it to a program with `stet add PATH/TO/THIS/FOLDER games/veil`.

```stet
import games/veil { ChunkPosition, Client, Position, World, cell_at, chunk_cells, update_packet }

const air: u16 = 0
const rock: u16 = 1
const gem: u16 = 2

fn main() {
  var world = World.new(rock, transparent: [air], secret: [gem]), client = Client.new()
  var blocks = List.filled(chunk_cells, rock)
  blocks[cell_at(6, 5, 5)] = gem

  // A new chunk may expose secrets in its neighbors, so loading one returns an update too.
  home = ChunkPosition { x: 0, y: 0, z: 0 }
  client.receive(update_packet(world.load(home, blocks)))
  client.receive(world.chunk_packet(home))

  treasure = Position { x: 6, y: 5, z: 5 }
  Console.print("{client.block(treasure) == gem}")  // false

  // Send the update that comes back, and never the edit itself.
  update = world.set_block(Position { x: 5, y: 5, z: 5 }, air)
  client.receive(update_packet(update))
  Console.print("{client.block(treasure) == gem}")  // true
}
```

The demo draws a mine beside what a client is told of it:

    stet build demo/main.stet && tmp/main

## Calls
A block type is any u16, a chunk is 16 by 16 by 16 blocks, and a block's coordinates are any i32s.

| Call | What it does |
|-|-|
| `World.new(rock, transparent, secret)` | Makes an empty world. It refuses rock or a secret that's transparent. |
| `world.load(chunk, blocks)` | Adds a chunk, and returns an update. It refuses one that's already loaded. |
| `world.unload(chunk)` | Removes a chunk, which then counts as solid, and returns an update. |
| `world.set_block(at, block)` | Edits a block, and returns an update of at most seven. |
| `world.set_blocks(edits)` | Makes all of some edits or none, as for an explosion, and returns one update. |
| `world.chunk_packet(chunk)`, `update_packet(update)` | Return the bytes to send. |
| `world.shown_blocks(chunk)`, `world.shown_block(at)` | Return disguised blocks, for a game with its own protocol. Build its palette from these alone. |
| `world.true_block(at)`, `world.is_loaded(chunk)` | Tell the server what's really there. |
| `decode(packet)` | Reads a packet. |
| `Client.new()`, `receive(packet)`, `block(at)`, `forget(chunk)` | Keep a player's copy of the world. |

An update is a list of `Change { at, block }`. Send each change, in order, to every player who has
the chunk `change.at.chunk()`. When you unload a chunk, have its players forget it.

## What it doesn't hide
- **Secrets on the walls of a sealed cave.** They touch air, so they're sent.
- **A secret among other blocks.** A gem in a bed of dirt shows as a speck of rock. List dirt as a
  secret too, and the whole bed shows as rock.
- **What a player digs for.** Check that they can reach a block before you edit it for them.
- **Anything else that the server gives away,** such as its world's seed, or how long a call takes.

## Packets
Fixed-size numbers are little-endian. The transport has to say where each packet ends.

| A chunk | |
|-|-|
| 1 byte | 1 |
| 3 × i32 | The chunk's x, y and z |
| u16 | The palette's size, n, from 1 to 4,096 |
| n × u16 | The block types that the disguised chunk has, in ascending order |
| ⌈log₂ n⌉ × 512 bytes | A plane for each bit of the cells' palette indexes, lowest first. Cell c = 256y + 16z + x is bit c % 8 of byte c / 8 |

| An update | |
|-|-|
| 1 byte | 2 |
| LEB128 | The number of changes |
| For each | Its x, y and z less those of the one before (or 0) in zigzag LEB128, and its block type in LEB128 |

## Speed
bench/main.stet, which is built like the demo, loads 512 by 256 by 512 blocks and has 500 players
dig a million times. These times are for one core of a Xeon server, and include encoding. A loaded
chunk takes 9 KB.

| Job | Time | Packet |
|-|-|-|
| Dig a block | 0.3 µs | 7 bytes |
| Blast 512 blocks | 60 µs | 1.9 KB |
| Load a chunk, and find its reveals | 6 µs | 8 bytes |
| Disguise and send a chunk | 6 µs | 2 KB |
| The same, with 4,096 block types | 45 µs | 14 KB |

## What's proved
rule.stet states the rule a block at a time, and proved.stet has the laws about two worlds.
- Two worlds that differ only in which unexposed blocks are rock or secrets give identical chunk
  packets. If that's still all that differs after a load, an unload or an edit of each, their
  updates are identical too.
- `shown_block` and `shown_blocks` give rock for a secret that touches nothing transparent in a
  loaded chunk, and the truth for every other block.
- A load, an unload or an edit changes just the blocks that it was asked to. Among the chunks that
  stay loaded, its update has every block whose look changed, with its new look, and nothing else.
  That's at most seven blocks for each edit.
- A call on a world is refused only for the reasons above, for a chunk that isn't loaded or for a
  list that isn't 4,096 blocks long, and then it changes nothing.
- No call can panic, whatever packet it's given, short of running out of memory.

## What's only tested
- That a packet holds the blocks or the update that it was made from, in the format above. So the
  truth is proved as far as the encoder, and tested from there on.
- That a `Client` that applies every packet ends up with what a newcomer would be sent.

The tests also run whole sessions against a plain version that has no masks.
