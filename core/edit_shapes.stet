// An edit has two shapes, and this is the one place that goes between them.
//
// The rule is stated for an Edit, which may have a host. A mine works on Changes, which have none,
// and that's for speed. It sorts a batch into a list that then becomes the update, and Edits would
// be more to move and would have to be copied again at the end. So a batch's hosts are kept apart,
// and one that gives none pays nothing for them.
import ./catalog { Catalog }
import ./grid { Block, Change, Edit, Position }
import ./order { last_index }

// The hosts that a batch gives to the secrets that it places.
pub type Hosts = Map<Position, Block>

// Takes some edits apart, for `Mine.set_blocks`.
pub inline fn split(edits: [Edit], catalog: Catalog) -> (List<Change>, Hosts) {
  claim result.0 == changes_of(edits) and are_hosts_of(result.1, edits, catalog)

  (edits.map(one => Change { at: one.at, block: one.block }), hosts_in(edits, catalog))
}

fn hosts_in(edits: [Edit], catalog: Catalog) -> Hosts {
  claim are_hosts_of(result, edits, catalog)

  var hosts = Hosts()
  for one in edits {
    if catalog.kind(one.block) == :secret { hosts[one.at] = one.host else catalog.rock }
  }

  hosts
}

// ## The terms of the claims

pub spec fn changes_of(edits: [Edit]) -> List<Change> {
  edits.map(one => Change { at: one.at, block: one.block })
}

pub spec fn without_hosts(changes: [Change]) -> List<Edit> {
  claim changes_of(result) == changes

  changes.map(change => Edit { at: change.at, block: change.block })
}

// The edit that wins at a position is the one whose change does.
pub spec fn last_edit(edits: [Edit], at: Position) -> Edit? {
  claim if result is some(found) {
    found.at == at and edits.has(found)
  } else {
    every other in edits { other.at != at }
  }

  edits[try last_index(changes_of(edits), at)]
}

pub spec fn are_hosts_of(hosts: Hosts, edits: [Edit], catalog: Catalog) -> Bool {
  every at: Position {
    if last_edit(edits, at) is some(last) and catalog.kind(last.block) == :secret {
      hosts.get(at) == (last.host else catalog.rock)
    }
  }
}
