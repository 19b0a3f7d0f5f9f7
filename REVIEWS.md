# Reviews

## 2027-01-09, of 5a17c2e
**No bug found:** no wrong answer, leak in the bytes, lost data, or panic in a call.

### What I tried
All of it was from a program that adds the package with `stet add`.
- 600 random sessions, about 427,000 steps, against a new model in Python that was written from
  README.md. Every update, packet, fingerprint, saved list and client's copy matched, in a development
  build and in optimized ones with and without AVX-512. The sessions had chunks on both sides of 63
  types and of 32 pairs, transparent and secret hosts, the world's edges, far-apart regions, repeated
  positions in a batch, refused calls, saving and reloading, and damaged packets.
- README's three examples, and a restore into a new world.
- Times, for batches of up to two million edits in several orders, 30,000 chunks at regular spacings,
  and edits that trade a full chunk's last type or pair. The slowest call took a second.

### Small things
- **A fingerprint can take four times what README said,** which was about 5.5 µs "for any chunk". Load
  chunks (0..3, 0, 0), the first of eight types and the others each of one, and ask for each one's
  fingerprint 20,000 times in a loop in `main`, in an optimized build. The first takes 4.6 µs, and the
  others 19 to 20. It depends on the caller: two of my programs showed it, and a third took 4.7 µs for
  every chunk. bench/odd.stet doesn't time a chunk of one type. README now gives both times.
- **`ChunkPosition { x, y: 0, z: 0 }` panics in the caller if x is 134217728.** That's its type's
  range, but README gave no range and said that no call can panic. It matters now that players ask
  for chunks by position. README now says how to check one.
- `decode` refuses a LEB128 that's padded past ten bytes, where NOTES.md gives no limit. No encoder
  here writes one.

### For the owner to decide
These are gaps that README.md or NOTES.md names. I tried each, and each could hurt a user.
1. **Should a player be able to check a stored packet?** Flip the lowest bit of byte 100 in a packet of
   two types, and `Client.receive` takes it, with one wrong block. NOTES.md leaves damage to the
   transport, but packets now sit on a player's disk. The fingerprint that's kept beside a damaged one
   still matches, so the player goes on using it until the chunk changes. The package has no call that
   gives the fingerprint of a packet or of a client's chunk.
2. **Is it all right that a collision takes no search?** Put rock (1) in each cell whose number has an
   odd count of 1 bits, and air (0) in the rest. That chunk and its exact opposite both have
   14505387022042309413, so a returning player would see every block wrong. The ticket accepts pairs
   that are built on purpose, and fixes the formula. I found none among about 14,000 ordinary chunks:
   one type, slabs, stripes, checkerboards and single edits.
3. **Is a fingerprint of the blocks as they're sent what you meant?** This is NOTES.md's open question,
   and I agree with its choice. The cost is to the ticket's "restored from a save": rock with a gem at
   (15, 5, 5), beside a chunk of air, has 8793036703949904460. Restored alone it has
   1387419958238343973, until the air is loaded too. A player only downloads it needlessly.
4. **Are the leaks under "What it doesn't hide" acceptable?** A gem on the wall of a sealed one-block
   cave is sent as a gem. One that's placed in slate with no host is sent as a speck of rock, which
   marks the spot. And the same packet took 0.05 µs to make with no buried secrets, and 0.54 µs with
   33 types of them.

## 2027-01-09, of aae9fe8
**No bug found.** This review looked where the one above didn't, and its four questions are still open.

### What I tried
- **Players whose messages arrive late.** Four of them came and went, and kept packets as README.md
  says, over 560 sessions of 5,000 steps. Every 250 steps, the world and each caught-up client matched
  a new model. They reused about 36,000 stored packets. The sessions had random types for rock and air,
  rock that's listed as a secret, and restarts that restore the chunks in any order.
- **Copies and threads.** Editing a copy of a world left the original alone, and several threads that
  read one world got the same packets and fingerprints as one thread.
- **Other builds.** 28 shorter sessions gave the same bytes in development, optimized, `--no-avx512`,
  `--min` and release builds. The tests pass as Wasm and as JavaScript, and `stet release` passes. I
  couldn't run an ARM build.
- **Memory.** README's sizes for each kind of chunk, a region and a client's chunk are right. Keeping
  2,000 chunks loaded while two million came and went took 53 MB, against 51 MB for 20,000.
- **Times.** The benchmark matches README's columns for one rock and for hosts. Shuffled batches of
  eight million edits, even with a random host for each, took at most 4.3 s. Loading 300,000 chunks
  that are each in a region of their own took 1.5 s.

### For the owner to decide
README.md names each of these gaps. I tried each, and each could hurt a user.
1. **Should a save survive a change to the list of secrets?** Load slate (7) with gold (3) at
   (6, 5, 5), on a ground of slate. Save it, restore it in a world that doesn't list gold as secret,
   save it again, and restore it with the first list. The gold now shows as a speck of plain rock,
   where it showed slate. So one run with a wrong list loses the hosts of every chunk that it saves,
   with no warning, and the specks mark the treasure. Making an existing ore secret gives the same
   specks. It follows from the rule that only a secret's host is kept. README says to restore with the
   same lists, but not what's lost otherwise.
2. **Is it all right that chunks of flat layers can share a fingerprint?** This adds to question 2
   above. From y = 0 up, fill whole layers with the types 6006666600000660, one digit to a layer. That
   chunk and 0666600066600006 both have 3580685615122146085. Of the 1,128 pairs of types below 48, 408
   have such a collision. Each that I found differs in at least eight whole layers, so it's unlikely
   by accident. No two chunks of one type collide, nor any two of two strata with types below 256.
3. **Should a `Client` say when it skips a change?** Load slate with a gem at (6, 5, 5), keep its
   packet, and dig (5, 5, 5). Give a new client that update and then the kept packet, as a game that
   reads its disk in the background might. Both are accepted, and the client goes on showing slate for
   the exposed gem. README gives the right order, but nothing notices the wrong one.
4. **Should a `Client` have a limit?** It keeps 8 KB for a 17-byte packet, so 100,000 of those, which
   are 1.7 MB, took 800 MB. That matters if players join servers that they don't trust.
