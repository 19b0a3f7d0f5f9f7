// The short number by which a player can tell that a stored chunk is still good. Tools in other
// languages work it out too, so the formula can never change.
import ./format { fingerprint_of }
import ./grid { Block }

const start: u64 = 14_695_981_039_346_656_037
const multiplier: u64 = 1_099_511_628_211

// This is FNV-1a with a whole block type in each step, where std's `fnv` takes a byte.
pub fn of(blocks: [Block]) -> u64 {
  claim result == fingerprint_of(blocks)

  var number = start
  for block in blocks { number = (number ^ block) *% multiplier }

  number
}
