# Notes

## Open questions about the spec
- **What is "touching"?** It's taken to mean sharing one of the six faces. A block that meets air
  only at an edge or a corner can't be seen, so it stays disguised.
- **What becomes of a secret that's covered up again?** The spec only speaks of those that were
  never exposed. It's disguised again, in the update that covers it, so a player who joins later
  doesn't learn of it. The same goes for one that only touched a chunk that has been unloaded.
- **May a block type be both transparent and secret?** No, such lists are refused. A buried one
  would have to expose its neighbors, which plain rock doesn't, so the spec's two promises couldn't
  both be kept. Transparent rock is refused for the same reason.
- **Should a secret among other blocks be harder to spot?** It's sent as plain rock, as the spec
  says, so a cheat can find a gem in a bed of dirt by looking for a speck of rock. Listing dirt as a
  secret stops that. The alternative is a disguise that matches the blocks around it.
- **Should a sealed cave expose its walls?** It does, as the spec says, so a cheat sees each gem that
  touches any pocket of air. The alternative is to count only space that a player can reach.
- **Does the time that a call takes have to be secret too?** Only the bytes are. An edit beside a
  buried gem takes about 10 ns longer. A player who brings a chunk's visible types to 63 makes it
  take 8 µs to send if it hides another type, and 0.2 µs if not. Equal times would cost most of the
  tuning.

## Rules that must always hold
1. A modified client can't tell a gem that was never exposed from plain rock. Two worlds that differ
   only in that way send identical bytes, for chunks and for updates.
2. What I can see is real. Every block that touches transparent space is sent truthfully, in the
   same update that exposes it, even across a chunk's border.
3. A chunk that isn't loaded counts as solid, and its arrival reveals whatever it exposes.
4. If I apply every update, I have exactly what a player who joins now would be sent.
5. An edit's update is small: at most the edited block and its six neighbors.
6. A call that's refused changes nothing, and no packet can crash a client that reads it.

## Other rules
- An update is sorted by y, then z, then x, and has each position at most once.
- An edit that clients can't see, such as burying a gem in rock, returns an empty update.
- In a batch, the last edit to a position wins, and what's only exposed partway through isn't sent.
- Listing the plain rock as a secret, or a block type twice, makes no difference.
- The world doesn't wrap around. Past the last i32 coordinate, it counts as solid.
- A client skips a change to a chunk that it doesn't have, and all of a packet that `decode`
  refuses.
- `decode` refuses a packet that's cut short, runs on, or has an unknown tag or a number out of
  range. It reads one whose palette is out of order or has spare entries, or whose LEB128 is padded.
  There's no checksum, so damage that leaves a packet readable is for the transport to catch.
