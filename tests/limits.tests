// A client that may hold only so many chunks.
import ../veil { Client }
import ./helpers { filled, position }
import ./plain { chunk_bytes, rock }

// Returns the 17 bytes for a chunk of plain rock on the x axis.
fn rock_packet(x: Int) -> List<u8> {
  [1] + u32(x).le_bytes()[..] + [0, 0, 0, 0, 0, 0, 0, 0, 1, 0, u8(rock), 0]
}

expect rock_packet(300) == chunk_bytes((300, 0, 0), filled(rock))

fn holds(client: Client, x: Int) -> Bool { client.block(position((16 * x, 0, 0))) is not none }

test "a server can't make a client hold more than the 1,000 chunks that its game wants" {
  var client = Client.new(limit: 1000)
  for x in 0..100_000 {
    client.receive(rock_packet(x)) catch _ {}
    expect holds(client, x) == (x < 1000)
  }
}
