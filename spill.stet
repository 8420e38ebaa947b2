// The far end of a deep queue. Its packets won't be needed for a long time, so they're packed end
// to end, which saves a slot for each and the rounding of its allocation.

import ./queue { Contents, Packet }
import ./tape { Tape, chunk_size, header }

// Takes the place of a size, for a packet whose contents are in `set_aside`.
const not_packed = chunk_size + 1

pub type Spill {
  // Each packet is a header of four numbers, and then its bytes if they're packed.
  tape: Tape = Tape.new(),
  // Bytes that are shared with other queues, or too many to be worth copying.
  set_aside: Deque<Contents> = Deque(),
  // The packets that it holds, oldest first.
  pub readonly packets: ProofOnly<List<Packet>> = proof_only([]),
}
  claim every packet in @packets { packet.id >= 0 and packet.sent_at >= 0 }
  claim @tape.unread() == @packets.flat_map(packet => on_tape(packet))
  claim @set_aside.items() == @packets.flat_map(packet => off_tape(packet))

spec fn on_tape(packet: Packet) -> [u8] {
  claim result.size > 0

  if packet.contents is :unicast(bytes) and bytes.size <= chunk_size {
    header(packet.id, packet.cells, packet.sent_at, bytes.size) + bytes
  } else {
    header(packet.id, packet.cells, packet.sent_at, not_packed)
  }
}

spec fn off_tape(packet: Packet) -> [Contents] {
  if size_field(packet) == not_packed { [packet.contents] } else { [] }
}

spec fn size_field(packet: Packet) -> Int {
  if packet.contents is :unicast(bytes) and bytes.size <= chunk_size {
    bytes.size
  } else {
    not_packed
  }
}

pub fn Spill.new() -> Spill {
  claim result.packets == []

  Spill {}
}

pub fn Spill.is_empty(self) -> Bool {
  claim result == (@packets.size == 0)

  @tape.is_empty()
}

pub fn Spill.push(edit self, take packet: Packet) {
  claim @packets == old @packets + [packet]

  @packets = proof_only(@packets + [packet])
  Packet { id, cells, sent_at, contents } = take packet
  if contents is :unicast(bytes) and bytes.size <= chunk_size {
    @tape.write_header([id, cells, sent_at, bytes.size])
    @tape.write(bytes)
  } else {
    @tape.write_header([id, cells, sent_at, not_packed])
    @set_aside.push_back(contents)
  }
}

pub fn Spill.pop(edit self) -> Packet {
  require not @is_empty()
  claim old @packets == [result] + @packets

  spec first = @packets[0]
  prove @packets == [first] + @packets[1..]
  @packets = proof_only(@packets[1..])
  spec rest = @packets.flat_map(packet => on_tape(packet))
  prove @tape.unread() == on_tape(first) + rest
  prove @set_aside.items() == off_tape(first) + @packets.flat_map(packet => off_tape(packet))
  id = @tape.read_number(proof_only(first.id))
  cells = @tape.read_number(proof_only(first.cells))
  sent_at = @tape.read_number(proof_only(first.sent_at))
  size = @tape.read_number(proof_only(size_field(first)))
  contents: Contents = if size == not_packed {
    @set_aside.pop_front() else panic("a packet's contents weren't set aside")
  } else {
    :unicast(@tape.read(size))
  }

  Packet { id, cells, sent_at, contents }
}
