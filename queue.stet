// The packets on their way from one input to one output. They leave a cell at a time, and are put
// together again as they arrive.

pub type CellSize = Int where it >= 1

pub data Packet { id: Int, contents: Contents, cells: Size, sent_at: Int }

// A multicast packet is in the queue for each of its outputs, but its bytes are stored once. Its
// cells are numbered in order from `first_serial`.
pub type Contents = unicast(List<u8>) | multicast(Multicast)
pub data Multicast { bytes: Frozen<List<u8>>, first_serial: Int }

fn Contents.bytes(self) -> [u8] {
  match self {
    :unicast(bytes) => bytes
    :multicast(multicast) => multicast.bytes.value
  }
}

// A last cell that isn't full takes as long to cross as any other, and an empty packet needs one
// cell to say that it was sent.
pub fn cells_for(bytes: Size, cell_size: CellSize) -> Size {
  claim result >= 1 and result * cell_size >= bytes
  claim result == 1 or (result - 1) * cell_size < bytes

  if bytes <= cell_size { 1 } else { bytes.ceil_div(cell_size) }
}

pub type Queue {
  packets: Deque<Packet>,
  // The cells that have yet to cross, in all of those packets.
  pub readonly cells: Size,
  // How many of the first packet's cells have crossed, and the bytes that they carried.
  crossed: Size,
  received: List<u8>,
}

pub fn Queue.new() -> Queue {
  Queue { packets: Deque(), cells: 0, crossed: 0, received: [] }
}

pub fn Queue.push(edit self, take packet: Packet) {
  @cells += packet.cells
  @packets.push_back(packet)
}

// The serial number of the next cell to cross, if that's part of a multicast packet.
pub fn Queue.next_serial(self) -> Int? {
  :multicast(multicast) = (try @packets.first()).contents else return none
  multicast.first_serial + @crossed
}

pub data Moved {
  packet: Int,
  // The cell's position in its packet.
  cell: Size,
  // Only a packet's last cell has this.
  arrival: Arrival?,
}

pub data Arrival { bytes: List<u8>, sent_at: Int }

// Carries the first cell across to the output.
pub fn Queue.move_cell(edit self, cell_size: CellSize) -> Moved {
  edit packet = @packets.first() else panic("an empty queue was matched")
  (id, sent_at, cell) = (packet.id, packet.sent_at, @crossed)
  @cells -= 1
  @crossed += 1

  if edit packet.contents is :unicast(bytes) and bytes.size <= cell_size {
    // The cell is the whole packet, and no other output needs it, so it's moved and not copied.
    swap(edit @received, edit bytes)
  } else {
    bytes = packet.contents.bytes()
    if cell == 0 { @received.reserve_exact(bytes.size) }
    @received.extend(bytes[@received.size..].first_items(cell_size))
  }

  if @crossed < packet.cells { return Moved { packet: id, cell, arrival: none } }
  @crossed = 0
  @packets.pop_front()
  Moved { packet: id, cell, arrival: Arrival { bytes: @received.take(), sent_at } }
}
