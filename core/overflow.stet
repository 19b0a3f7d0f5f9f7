// The true blocks and hosts of a chunk that has run out of entries or of pairs, kept in full.
//
// A call that needs the plain rock is given it, since the chunk's legend already has it.
import ./cells { Cells }
import ./grid { Block, Cell, chunk_cells }
import ./pairs { is_hidden }

pub type Overflow {
  pub readonly blocks: Box<[Block; chunk_cells]>,

  // They take no room until some host isn't rock.
  pub readonly hosts: Box<[Block; chunk_cells]>?,
}

pub inline fn Overflow.new(
  take blocks: Box<[Block; chunk_cells]>,
  take hosts: Box<[Block; chunk_cells]>? = none,
) -> Overflow {
  Overflow { blocks, hosts }
}

// Returns none if every host is rock.
pub inline fn Overflow.host(self, cell: Cell) -> Block? { (try @hosts)[cell] }

// Replaces a block, whose host is then rock.
pub inline fn Overflow.set(edit self, cell: Cell, block: Block, rock: Block) {
  @blocks[cell] = block
  if edit @hosts is some(hosts) { hosts[cell] = rock }
}

pub inline fn Overflow.set_host(edit self, cell: Cell, host: Block, rock: Block) {
  if edit @hosts is some(hosts) {
    hosts[cell] = host
  } else {
    var hosts = Box.of([rock; chunk_cells])
    hosts[cell] = host
    @hosts = hosts
  }
}

// Writes the block type that each cell shows. The chunk's cells say which of them are hidden.
pub inline fn Overflow.write_shown(
  self,
  flags: Cells,
  rock: Block,
  edit shown: [Block; chunk_cells],
) {
  claim every cell: Cell {
    shown[cell] == if is_hidden(flags[cell]) { @host(cell) else rock } else { @blocks[cell] }
  }

  // Each loop reads both of its choices before it picks one, so that it can be done in vectors.
  if @hosts is some(hosts) {
    for cell in 0..chunk_cells {
      (block, host) = (@blocks[cell], hosts[cell])
      shown[cell] = if is_hidden(flags[cell]) { host } else { block }
    }
  } else {
    for cell in 0..chunk_cells {
      block = @blocks[cell]
      shown[cell] = if is_hidden(flags[cell]) { rock } else { block }
    }
  }
}
