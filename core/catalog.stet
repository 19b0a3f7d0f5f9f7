// What the operator has said about each block type.
import ./grid { Block }

// A type that's on neither list is ordinary: it's solid, and is always sent as it is.
pub type Kind = ordinary | transparent | secret

pub type BadLists = transparent_rock(Block) | transparent_secret(Block)

BadLists is Shown {
  fn text(self) -> Text {
    match self {
      :transparent_rock(block) => "block type {block} is the plain rock, so it can't be transparent"
      :transparent_secret(block) => "block type {block} can't be both transparent and secret"
    }
  }
}

// There's an entry for every block type, so a lookup is one load with no test.
pub type Catalog { pub readonly rock: Block, kinds: Box<[Kind; 1 << 16]> }
  claim @kinds[@rock] == :ordinary

// A buried secret and the rock that stands in for it have to treat their neighbors alike, or the
// neighbors would tell them apart. So neither may be transparent.
pub fn Catalog.new(rock: Block, transparent: [Block], secret: [Block]) -> Catalog fails BadLists {
  claim fails == (transparent.has(rock) or secret.any(block => transparent.has(block)))
  claim if fails :transparent_rock(block) { block == rock and transparent.has(block) }
  claim if fails :transparent_secret(block) { secret.has(block) and transparent.has(block) }
  claim if succeeds { result.rock == rock }
  claim if succeeds {
    every block: Block {
      (result.kind(block) == :transparent) == transparent.has(block)
        and (result.kind(block) == :secret) == (secret.has(block) and block != rock)
    }
  }

  if transparent.has(rock) { fail :transparent_rock(rock) }

  var kinds = Box.of([Kind.ordinary; 1 << 16])
  for block in transparent { kinds[block] = :transparent }
  for block in secret {
    if kinds[block] == :transparent { fail :transparent_secret(block) }

    // Rock looks the same in disguise, so there's never anything to reveal about it.
    if block != rock { kinds[block] = :secret }
  }

  Catalog { rock, kinds }
}

pub fn Catalog.kind(self, block: Block) -> Kind { @kinds[block] }

// Returns the host of a secret that the game says is in this type. A transparent one would have to
// expose its neighbors, and a secret one would show as treasure.
pub inline fn Catalog.host_from(self, given: Block) -> Block {
  claim @kind(result) == :ordinary

  if @kind(given) == :ordinary { given } else { @rock }
}

// Returns the ground that's kept for a block that the game says is in this type.
pub inline fn Catalog.ground_from(self, block: Block, given: Block) -> Block {
  if @kind(block) == :secret { @host_from(given) } else { block }
}
