import random
import ./queue { Multicast }
import ./tape { max_header_size }

fn packet_of(id: Int, take contents: Contents) -> Packet {
  Packet { id, cells: 3, sent_at: Int.max_value() - id, contents }
}

test "a header or a packet may fall anywhere about the end of a chunk" {
  var spill = Spill.new(), rng = random.new(1)
  sizes = [each(chunk_size - 2 * max_header_size..=chunk_size + 2), 0, 30, 0]
  packets = List.filled_by(sizes.size, id => packet_of(id, :unicast(rng.bytes(sizes[id]))))
  for packet in packets { spill.push(packet) }
  for packet in packets { expect spill.pop() == packet }
  expect spill.is_empty()
}

type PacketSize = Int where 0 <= it <= 5000
type Step = unicast(PacketSize) | multicast(Multicast) | pop
type Steps = List<Step> where it.size <= 40

test "packets come out as they went in" (steps: Steps) {
  var spill = Spill.new(), list = List<Packet>(), rng = random.new(1)
  for id, step in steps {
    match step {
      :unicast(size) => list.push(packet_of(id, :unicast(rng.bytes(size))))
      :multicast(multicast) => list.push(packet_of(id, :multicast(Frozen.of(multicast))))
      :pop => if not list.is_empty() { expect spill.pop() == list.remove(0) }
    }

    if step is not :pop { spill.push(list[list.size - 1]) }
    expect spill.is_empty() == list.is_empty()
    expect spill.tape.chunks.all(chunk => 1 <= chunk.size <= chunk_size)
  }

  for packet in list { expect spill.pop() == packet }
  expect spill.is_empty() and spill.set_aside.is_empty()
}
