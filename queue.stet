// The packets on their way from each input to each output, oldest first.
//
// A packet's cells are consecutive slices of its bytes, and cross in order. So an output puts them
// together where they already are, and takes the whole buffer when the last one has crossed.

import ./port_set { Port }
import ./spill { Spill }

pub type CellSize = Int where it >= 1

pub data Packet { id: Int, cells: Size, sent_at: Int, contents: Contents }

// A multicast packet is in the queue for each of its outputs, but its bytes are stored once.
pub type Contents = unicast(List<u8>) | multicast(Frozen<List<u8>>)

// The last output to get a multicast packet takes its bytes, and the others copy them.
pub fn Contents.into_bytes(take self) -> List<u8> {
  match take self {
    :unicast(bytes) => bytes
    :multicast(bytes) => bytes.into_owned()
  }
}

// A last cell that isn't full takes as long to cross as any other, and an empty packet needs one
// cell to say that it was sent.
pub fn cells_for(bytes: Size, cell_size: CellSize) -> Size {
  claim result >= 1 and result * cell_size >= bytes
  claim result == 1 or (result - 1) * cell_size < bytes

  if bytes <= cell_size { 1 } else { bytes.ceil_div(cell_size) }
}

// Each queue is a chain of slots, and a spill behind that if it's deep.
pub type Queues {
  pub readonly ports: Size,
  pool: Pool,
  // The packets behind a chain, by its index. None of these is empty.
  spills: Map<Int, Spill>,
}

// The chains all draw on one list, and use the slot that was freed last, which is likely to be in
// the cache.
type Pool {
  // By input, and then by output.
  chains: List<Chain>,
  slots: List<Slot>,
  // The start of the chain of free slots.
  free: Int = no_slot,
}

// Ends a chain. The slot with this index never holds a packet.
const no_slot = 0

// A queue that holds this many cells puts further packets in a spill.
const deep = 256

// Takes the place of a chain's last slot while its queue has a spill.
const spilled = -1

// `cells` counts the spilled packets too. A queue's first packet is always in a slot.
type Chain { first: Int = no_slot, last: Int = no_slot, cells: Int = 0 }

type Slot { packet: Packet, next: Int = no_slot }

fn no_packet() -> Packet {
  Packet { id: 0, cells: 0, sent_at: 0, contents: :unicast([]) }
}

pub fn Queues.new(ports: Size) -> Queues {
  pool = Pool {
    chains: List.filled(ports * ports, Chain {}),
    slots: [Slot { packet: no_packet() }],
  }

  Queues { ports, pool, spills: Map() }
}

// The cells in a queue's packets, including those of its first packet that have crossed.
pub fn Queues.cells(self, input: Port, output: Port) -> Int {
  @pool.chains[input * @ports + output].cells
}

pub fn Queues.first(self, input: Port, output: Port) -> read Packet? {
  first = @pool.chains[input * @ports + output].first
  if first == no_slot { none } else { @pool.slots[first].packet }
}

pub inline fn Queues.push(edit self, input: Port, output: Port, take packet: Packet) {
  at = input * @ports + output
  edit chain = @pool.chains[at]
  is_deep = chain.cells >= deep or chain.last == spilled
  chain.cells += packet.cells
  if is_deep {
    chain.last = spilled
    push_to_spill(edit @spills, at, packet)
  } else {
    @pool.link(at, packet)
  }
}

pub inline fn Queues.pop(edit self, input: Port, output: Port) -> Packet {
  at = input * @ports + output
  packet = @pool.unlink(at)
  edit chain = @pool.chains[at]
  chain.cells -= packet.cells
  if chain.last == spilled and chain.first == no_slot { @pool.refill(at, edit @spills) }
  packet
}

// Puts a packet in a slot at the end of a chain.
inline fn Pool.link(edit self, at: Int, take packet: Packet) {
  if @free == no_slot {
    @free = @slots.size
    @slots.push(Slot { packet: no_packet() })
  }

  edit chain = @chains[at]
  slot = @free
  @free = @slots[slot].next
  @slots[slot] = Slot { packet }
  if chain.first == no_slot { chain.first = slot } else { @slots[chain.last].next = slot }
  chain.last = slot
}

// Takes the packet from the start of a chain, and frees its slot.
inline fn Pool.unlink(edit self, at: Int) -> Packet {
  edit chain = @chains[at]
  slot = chain.first
  if slot == no_slot { panic("an empty queue was matched") }
  Slot { packet, next } = replace(edit @slots[slot], Slot { packet: no_packet(), next: @free })
  @free = slot
  chain.first = next
  packet
}

fn push_to_spill(edit spills: Map<Int, Spill>, at: Int, take packet: Packet) {
  spills.get_or_insert_by(at, () => Spill.new()).push(packet)
}

// Moves the oldest spilled packet to a chain that has run out.
fn Pool.refill(edit self, at: Int, edit spills: Map<Int, Spill>) {
  edit spill = spills.get(at) else panic("the queue has no spill")
  packet = spill.pop()
  has_more = not spill.is_empty()
  @link(at, packet)
  if has_more { @chains[at].last = spilled } else { spills.swap_remove(at) }
}

// Starts loading what a push reads.
pub fn Queues.prefetch_chain(self, input: Port, output: Port) {
  @pool.chains.prefetch(input * @ports + output)
}

// Starts loading what a pop reads.
pub fn Queues.prefetch_first(self, input: Port, output: Port) {
  @pool.slots.prefetch(@pool.chains[input * @ports + output].first)
}
