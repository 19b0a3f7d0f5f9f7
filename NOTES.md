# Notes

## Rules that must always hold
1. A modified client can't tell a secret that was never exposed from its host. Two worlds that differ
   only in that way send identical bytes, for chunks, updates and fingerprints, over a whole session.
   Where SPEC.md has plain rock standing in for a secret, read the secret's host.
2. What a player can see is real. Every block that touches transparent space is sent truthfully,
   whatever its host, in the same update that exposes it, even across a chunk's border. A chunk that
   isn't loaded counts as solid, and its arrival reveals whatever it exposes.
3. A player who applies every update has exactly what one who joins now would be sent.
4. An edit's update is small: at most the edited block and its six neighbors.
5. A call that's refused changes nothing, and no packet can crash a client that reads it.
6. A restore never loses a block or a host. A chunk that was saved with the same rock and lists is
   never refused for its contents, and whether it's restored or loaded, it has every block and host
   that it had. Among the same neighbors, it looks as it did.
7. A fingerprint is the number that the formula gives for the blocks in the chunk's packet, however
   the chunk came to be as it is, and asking for one changes nothing.
8. A stored packet that passes the check gives the client that chunk, with the offered fingerprint,
   and touches no other. An undamaged, current one always passes, if there's room.
9. A client never holds more chunks than its limit.

## Other rules
- Listing the plain rock as a secret, or a block type twice, makes no difference.
- The world doesn't wrap around. Past the last i32 coordinate, it counts as solid.
- A load checks the blocks' length, then the ground's, then whether the chunk is already loaded. An
  empty ground is the wrong size, and not the same as no ground. A restore makes those checks before
  it looks at the contents.
- In a batch, the last edit to a position wins, with its host, and what's only exposed partway
  through isn't sent.
- An update is sorted by y, then z, then x, and has each position at most once.
- `decode` refuses a packet that's cut short, runs on, or has an unknown tag or a number out of
  range, which includes one that's padded too far. It reads one whose palette is out of order or has
  spare entries. There's no checksum, so damage that leaves a packet readable is for the transport to
  catch, unless the packet was stored.
- A client reports skipped chunks only for the update in hand, and remembers none.
- A stored packet is checked for being readable, then a chunk's, then for its position, its
  fingerprint, and last for room. One that passes replaces the chunk, if the client has it.
