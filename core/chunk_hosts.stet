// Gives secrets their hosts. Each starts out in rock.
part of chunk

// Gives a secret that's in rock so far the host that the game asks for, if that can be one.
pub inline fn Chunk.give_host(edit self, cell: Cell, given: Block, catalog: Catalog) {
  proved require @is_consistent(catalog),
    catalog.kind(@true_block(cell)) == :secret,
    @host(cell) == catalog.rock
  claim @is_consistent(catalog) and @only_rehosts(cell, catalog.host_from(given), old self)

  host = catalog.host_from(given)
  if host != catalog.rock { @set_host(cell, host) }
}

// The same for each of a set of secrets, with a ground that has their hosts.
pub simd fn Chunk.give_hosts(edit self, secrets: Mask, ground: [Block], catalog: Catalog) {
  require ground.size == chunk_cells
  proved require @is_consistent(catalog),
    every cell: Cell {
      not secrets.has(cell)
        or catalog.kind(@true_block(cell)) == :secret and @host(cell) == catalog.rock
    }

  claim @is_consistent(catalog) and @has_hosts(secrets, ground, catalog, old self)

  for cell in secrets.cells() {
    invariant every other: Cell {
      @true_block(other) == (old self).true_block(other)
        and @is_hidden(other) == (old self).is_hidden(other)
        and (@is_watched(other) or not (old self).is_watched(other))
        and (secrets.has(other) or not _rest.has(other))
        and @host(other)
          == if secrets.has(other) and not _rest.has(other) {
            catalog.host_from(ground[other])
          } else {
            (old self).host(other)
          }
    }

    @give_host(cell, ground[cell], catalog)
  }
}

// Gives a secret a host other than rock.
inline fn Chunk.set_host(edit self, cell: Cell, host: Block) {
  proved require @is_sound()
  claim @is_sound() and @only_rehosts(cell, host, old self)
  claim every catalog: Catalog {
    if (old self).is_consistent(catalog)
        and catalog.kind(@true_block(cell)) == :secret
        and catalog.kind(host) == :ordinary {
      @is_consistent(catalog)
    }
  }

  if edit @overflow is some(full) {
    full.set_host(cell, host, @legend.rock())
  } else if not @pair_up(cell, host) {
    @start_overflow()
    if edit @overflow is some(full) { full.set_host(cell, host, @legend.rock()) }
  }
}

// Returns false if there's no room for the host, or for the pair.
inline fn Chunk.pair_up(edit self, cell: Cell, host: Block) -> Bool {
  proved require @is_sound(), @overflow is none
  claim @is_sound() and @overflow is none and @legend.rock() == old @legend.rock()
  claim if result { @only_rehosts(cell, host, old self) } else { @only_watches_more_than(old self) }

  pair = @legend.pair_for(@legend.pairs.true_entry(@cells[cell]), host, @cells) else return false
  @replace(cell, pairs.with_hidden(pairs.hidden_cell(pair), @is_hidden(cell)))
  true
}
