// The far end of a deep queue. Its packets won't be needed for a long time, so they're packed end
// to end, which saves a slot for each and the rounding of its allocation.

import ./queue { Contents, Packet }
import ./tape { Tape, chunk_size }

// Takes the place of a size, for a packet whose contents are in `set_aside`.
const not_packed = chunk_size + 1

pub type Spill {
  // Each packet is a header of four numbers, and then its bytes if they're packed.
  tape: Tape = Tape.new(),
  // Bytes that are shared with other queues, or too many to be worth copying.
  set_aside: Deque<Contents> = Deque(),
}

pub fn Spill.new() -> Spill { Spill {} }

pub fn Spill.is_empty(self) -> Bool { @tape.is_empty() }

pub fn Spill.push(edit self, take packet: Packet) {
  Packet { id, cells, sent_at, contents } = take packet
  if contents is :unicast(bytes) and bytes.size <= chunk_size {
    @tape.write_header([id, cells, sent_at, bytes.size])
    @tape.write(bytes)
  } else {
    @tape.write_header([id, cells, sent_at, not_packed])
    @set_aside.push_back(contents)
  }
}

pub fn Spill.pop(edit self) -> Packet {
  require not @is_empty()

  id = @tape.read_number()
  cells = @tape.read_number()
  sent_at = @tape.read_number()
  size = @tape.read_number()
  contents: Contents = if size == not_packed {
    @set_aside.pop_front() else panic("a packet's contents weren't set aside")
  } else {
    :unicast(@tape.read(size))
  }

  Packet { id, cells, sent_at, contents }
}
