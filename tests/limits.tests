// A client that may hold only so many chunks.
import ../veil { ChunkPosition, Client, Damaged, update_packet }
import ./helpers { all_rock, change, chunk_position, filled, position }
import ./plain { air, chunk_bytes, rock }

// Returns the 17 bytes for a chunk of plain rock on the x axis.
fn rock_packet(x: Int) -> List<u8> {
  [1] + u32(x).le_bytes()[..] + [0, 0, 0, 0, 0, 0, 0, 0, 1, 0, u8(rock), 0]
}

expect rock_packet(300) == chunk_bytes((300, 0, 0), filled(rock))

fn holds(client: Client, x: Int) -> Bool { client.block(position((16 * x, 0, 0))) is not none }

test "a server can't make a client hold more than the 1,000 chunks that its game wants" {
  var client = Client.new(limit: 1000)
  for x in 0..100_000 {
    client.receive(rock_packet(x)) catch _ {}
    expect holds(client, x) == (x < 1000)
  }
}

test "a client has no limit unless it's given one" {
  var client = Client.new()
  for x in 0..5000 { client.receive(rock_packet(x)) }
  expect holds(client, 0) and holds(client, 4999)
}

// Each call that can give a client a chunk.
type Way = fresh | reporting_skips | stored

// Returns the reason, if the chunk is refused.
fn give(edit client: Client, x: Int, way: Way) -> Damaged? {
  {
    match way {
      :fresh => client.receive(rock_packet(x))
      :reporting_skips => _ = client.receive_reporting_skips(rock_packet(x))
      :stored => client.receive_stored(rock_packet(x), chunk_position((x, 0, 0)), all_rock)
    }
  } catch reason {
    return reason
  }

  none
}

test "a full client refuses a further chunk, and takes all else, until it forgets one" {
  var client = Client.new(limit: 2)
  way = each(Way.all)
  for x in 0..2 { client.receive(rock_packet(x)) }
  expect give(edit client, 2, way) == :too_many_chunks(ChunkPosition { x: 2, y: 0, z: 0 })
  expect not holds(client, 2)

  client.receive(update_packet([change((5, 5, 5), air), change((37, 5, 5), air)]))
  expect client.block(position((5, 5, 5))) == air
  expect give(edit client, 0, way) is none and client.block(position((5, 5, 5))) == rock

  client.forget(chunk_position((7, 0, 0)))
  expect give(edit client, 2, way) is not none
  client.forget(chunk_position((1, 0, 0)))
  expect give(edit client, 2, way) is none and holds(client, 2)
}

test "a client with a limit of 0 refuses every chunk" {
  var client = Client.new(limit: 0)
  x = each(0..3)
  expect give(edit client, x, each(Way.all)) == :too_many_chunks(chunk_position((x, 0, 0)))
}

test "a full client gives any other reason first" {
  var client = Client.new(limit: 0)
  home = chunk_position((0, 0, 0))
  expect client.receive(rock_packet(0) + [0]) fails :trailing_bytes
  expect client.receive_stored(rock_packet(1), home, all_rock) fails :wrong_position
  expect client.receive_stored(rock_packet(0), home, all_rock + 1) fails :wrong_fingerprint
}
