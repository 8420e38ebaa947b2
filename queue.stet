// The packets on their way from one input to one output. They leave a cell at a time, and are put
// together again as they arrive.

pub type CellSize = Int where it >= 1

pub data Packet {
  id: Int,
  bytes: List<u8>,
  cells: Size,
  sent_at: Int,
  // The serial number of a multicast packet's first cell. Its other cells have the next ones.
  first_serial: Int? = none,
}

// A last cell that isn't full takes as long to cross as any other, and an empty packet needs one
// cell to say that it was sent.
pub fn cells_for(bytes: Size, cell_size: CellSize) -> Size {
  claim result >= 1 and result * cell_size >= bytes
  claim result == 1 or (result - 1) * cell_size < bytes

  if bytes <= cell_size { 1 } else { bytes.ceil_div(cell_size) }
}

pub type Queue {
  // A multicast packet is stored once, and is in the queue for each of its outputs.
  packets: Deque<Frozen<Packet>>,
  // The cells that have yet to cross, in all of those packets.
  pub readonly cells: Size,
  // How many of the first packet's cells have crossed, and the bytes that they carried.
  crossed: Size,
  received: List<u8>,
}

pub fn Queue.new() -> Queue {
  Queue { packets: Deque(), cells: 0, crossed: 0, received: [] }
}

pub fn Queue.push(edit self, take packet: Frozen<Packet>) {
  @cells += packet.cells
  @packets.push_back(packet)
}

// The serial number of the next cell to cross, if that's part of a multicast packet.
pub fn Queue.next_serial(self) -> Int? { (try @packets.first()?.first_serial) + @crossed }

pub data Moved {
  packet: Int,
  // The cell's position in its packet.
  cell: Size,
  // Only a packet's last cell has this.
  arrival: Packet?,
}

// Carries the first cell across to the output.
pub fn Queue.move_cell(edit self, cell_size: CellSize) -> Moved {
  packet = @packets.first() else panic("an empty queue was matched")
  cell = @crossed
  start = @received.size
  if cell == 0 { @received.reserve_exact(packet.bytes.size) }
  @received.extend(packet.bytes[start..].first_items(cell_size))
  @cells -= 1
  @crossed += 1
  if @crossed < packet.cells { return Moved { packet: packet.id, cell, arrival: none } }

  arrival = Packet {
    id: packet.id,
    bytes: @received.take(),
    cells: packet.cells,
    sent_at: packet.sent_at,
  }

  @crossed = 0
  @packets.pop_front()
  Moved { packet: arrival.id, cell, arrival }
}
