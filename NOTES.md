# Notes

## Open questions about the spec
None.

SPEC.md is the owner's first brief, from before hosts: where it has plain rock standing in for a
secret, read the secret's host.

## Rules that must always hold
1. A modified client can't tell a secret that was never exposed from its host. Two worlds that differ
   only in that way send identical bytes, for chunks, updates and fingerprints, over a whole session.
2. What I can see is real. Every block that touches transparent space is sent truthfully, whatever
   its host, in the same update that exposes it, even across a chunk's border.
3. A chunk that isn't loaded counts as solid, and its arrival reveals whatever it exposes.
4. If I apply every update, I have exactly what a player who joins now would be sent.
5. An edit's update is small: at most the edited block and its six neighbors.
6. A call that's refused changes nothing, and no packet can crash a client that reads it.
7. A chunk that's saved and loaded again has every block and host that it had, and looks as it did.
8. A fingerprint is the number that the formula gives for the blocks in the chunk's packet, however
   the chunk came to be as it is: loaded, edited, or restored from a save after a restart.
9. Asking for a fingerprint changes nothing.
10. A restore never loses a block or a host, and a chunk that was saved with the same rock and lists is
    never refused for its contents.
11. A stored packet that passes the check gives the client that chunk, with the offered fingerprint,
    and touches no other. An undamaged, current one always passes, if there's room.
12. A client never holds more chunks than its limit.

## Other rules
- Touching means sharing one of the six faces. An edge or a corner exposes nothing.
- A secret keeps its host while it's exposed. It's disguised as that host again in the update that
  covers it, or that unloads the only chunk that exposed it.
- A secret's host is plain rock if none is given, or if the one given is transparent or secret.
- A host that's given for a block that isn't secret is ignored, and isn't remembered.
- An edit replaces both block and host, so one that gives no host means plain rock.
- A load checks the blocks' length, then the ground's, then whether the chunk is already loaded. An
  empty ground is the wrong size, and not the same as no ground. A restore makes those checks before
  it looks at the contents.
- Lists that make a secret or the plain rock transparent are refused.
- A sealed cave exposes its walls.
- Only the bytes have to be secret, and not the time that a call takes.
- An update is sorted by y, then z, then x, and has each position at most once.
- An edit that clients can't see, such as burying a gem in its host, returns an empty update.
- In a batch, the last edit to a position wins, with its host, and what's only exposed partway
  through isn't sent.
- Listing the plain rock as a secret, or a block type twice, makes no difference.
- The world doesn't wrap around. Past the last i32 coordinate, it counts as solid.
- A client skips a change to a chunk that it doesn't have, and all of a packet that `decode`
  refuses. It reports skipped chunks only for the update in hand, and remembers none.
- `decode` refuses a packet that's cut short, runs on, or has an unknown tag or a number out of
  range. It reads one whose palette is out of order or has spare entries, or whose LEB128 is padded
  to at most ten bytes. A number that's padded past ten bytes is refused, as out of range. There's no
  checksum, so damage that leaves a packet readable is for the transport to catch, unless the packet
  was stored.
- A stored packet is checked for being readable, then a chunk's, then for its position, its
  fingerprint, and last for room. One that passes replaces the chunk, if the client has it.
