import random

// Returns edits in a box of this width, whose blocks tell them apart.
fn edits_within(width: Int, count: Int, edit rng: random.Rng) -> List<Change> {
  low = rng.between(-(1 << 31), (1 << 31) - width)
  List.filled_by(count, n => Change {
    at: Position {
      x: i32(low + rng.below(width)),
      y: i32(low + rng.below(width)),
      z: i32(low + rng.below(width)),
    },
    block: u16(n),
  })
}

fn plain_last_edits(edits: [Change]) -> List<Change> {
  Map.of(edits, change => (change.at, change)).values().sorted_by(change => sort_key(change.at))
}

test "each way of sorting keeps the last edit to each position" (seed: u64) {
  var rng = random.new(seed)
  for width in [1, 3, 10, 40, 1000, 1 << 20, 1 << 21, 1 << 32] {
    var edits = edits_within(width, [1, few, few + 1, 200][rng.below(4)], edit rng)
    edits.extend(edits[..rng.below(edits.size)].map(change => Change { ..change, block: 999 }))
    bounds = Bounds.of(edits) else panic("there are edits")
    expect last_edits(edits, bounds) == plain_last_edits(edits)
  }
}

test "merging two updates gives all their changes in order" (seed: u64, count: u8) {
  var rng = random.new(seed), update = List<Change>(), others = List<Change>()
  all = plain_last_edits(edits_within(8, count, edit rng))
  share = rng.float()
  for change in all {
    if rng.chance(share) { update.push(change) } else { others.push(change) }
  }

  rng.shuffle(edit others)
  merge(edit update, others)
  expect update == all
}
