// The packets on their way from each input to each output, oldest first.
//
// A packet's cells are consecutive slices of its bytes, and cross in order. So an output puts them
// together where they already are, and takes the whole buffer when the last one has crossed.

part proofs/queue

import ./port_set { Port, PortSet }
import ./spill { Spill }

pub type CellSize = Int where it >= 1

pub data Packet { id: Int, cells: Size, sent_at: Int, contents: Contents }

// A multicast packet is in the queue for each of its outputs, but its bytes are stored once.
pub type Contents = unicast(List<u8>) | multicast(Frozen<Multicast>)

// `group` is all the outputs that accepted the packet, even those that now have it.
pub data Multicast { bytes: List<u8>, group: PortSet }

pub fn Contents.group(self) -> PortSet? {
  if self is :multicast(multicast) { multicast.group } else { none }
}

pub spec fn Contents.bytes(self) -> [u8] {
  match self {
    :unicast(bytes) => bytes
    :multicast(multicast) => multicast.bytes
  }
}

// The last output to get a multicast packet takes its bytes, and the others copy them.
pub fn Contents.into_bytes(take self) -> List<u8> {
  claim result == @bytes()

  match take self {
    :unicast(bytes) => bytes
    :multicast(multicast) => multicast.into_owned().bytes
  }
}

// A last cell that isn't full takes as long to cross as any other, and an empty packet needs one
// cell to say that it was sent.
pub fn cells_for(bytes: Size, cell_size: CellSize) -> Size {
  claim result >= 1 and result * cell_size >= bytes
  claim result == 1 or (result - 1) * cell_size < bytes

  if bytes <= cell_size { 1 } else { bytes.ceil_div(cell_size) }
}

// Each queue is a chain of slots, and a spill behind that if it's deep.
pub type Queues {
  pub readonly ports: Size,
  pool: Pool,
  // The packets behind a chain, by its index.
  spills: Map<Int, Spill>,
}
  claim @pool.chains.size == @ports * @ports
  claim every at in 0..@pool.chains.size {
    @pool.chains[at].agrees_with(spilled_at(@spills, at), @spills.has(at))
  }

// The packets that an input holds for an output, oldest first.
pub spec fn Queues.packets(self, input: Port, output: Port) -> [Packet] {
  at = input * @ports + output
  if input < @ports and output < @ports and at < @pool.chains.size {
    @pool.chains[at].packets + spilled_at(@spills, at)
  } else {
    []
  }
}

// Every queue but this one is as it was.
pub spec fn Queues.differs_only_at(self, before: Queues, input: Port, output: Port) -> Bool {
  @ports == before.ports and every i: Port, o: Port {
    (i == input and o == output) or @packets(i, o) == before.packets(i, o)
  }
}

pub spec fn cells_in(packets: [Packet]) -> Int { packets.sum(packet => Int(packet.cells)) }

spec fn spilled_at(spills: Map<Int, Spill>, at: Int) -> [Packet] {
  if spills.get(at) is some(spill) { spill.packets } else { [] }
}

// The chains all draw on one list, and use the slot that was freed last, which is likely to be in
// the cache.
type Pool {
  // By input, and then by output.
  chains: List<Chain>,
  slots: List<Slot>,
  // The start of the chain of free slots.
  free: Int = no_slot,
  free_slots: ProofOnly<List<Int>> = proof_only([]),
}
  claim @slots.size > 0
  claim is_linked(@slots, @free, @free_slots, nobody)
  claim every at in 0..@chains.size { @chains[at].is_in(@slots, at) }

// Ends a chain. The slot with this index never holds a packet.
const no_slot = 0

// A queue that holds this many cells puts further packets in a spill.
const deep = 256

// Takes the place of a chain's last slot while its queue has a spill.
const spilled = -1

// `cells` counts the spilled packets too. A queue's first packet is always in a slot.
type Chain {
  first: Int = no_slot,
  last: Int = no_slot,
  cells: Int = 0,
  // The slots that the links lead through, and the packets in them.
  slots: ProofOnly<List<Int>> = proof_only([]),
  packets: ProofOnly<List<Packet>> = proof_only([]),
}

// `owner` is the index of the chain that it's in.
type Slot { packet: Packet, next: Int = no_slot, owner: ProofOnly<Int> = proof_only(nobody) }

// The owner of a free slot.
const nobody = -1

fn no_packet() -> Packet {
  Packet { id: 0, cells: 0, sent_at: 0, contents: :unicast([]) }
}

pub fn Queues.new(ports: Size) -> Queues {
  claim result.ports == ports
  claim every input: Port, output: Port { result.packets(input, output) == [] }

  pool = Pool {
    chains: List.filled(ports * ports, Chain {}),
    slots: [Slot { packet: no_packet() }],
  }

  Queues { ports, pool, spills: Map() }
}

// The cells in a queue's packets, including those of its first packet that have crossed.
internal fn Queues.cells(self, input: Port, output: Port) -> Int {
  proved require input < @ports and output < @ports
  claim result == cells_in(@packets(input, output))

  @pool.chains[input * @ports + output].cells
}

internal fn Queues.first(self, input: Port, output: Port) -> read Packet? {
  proved require input < @ports and output < @ports
  claim result == @packets(input, output).first()

  first = @pool.chains[input * @ports + output].first
  if first == no_slot { none } else { @pool.slots[first].packet }
}

internal inline fn Queues.push(edit self, input: Port, output: Port, take packet: Packet) {
  proved require input < @ports and output < @ports
  claim @packets(input, output) == (old self).packets(input, output) + [packet]
  claim @differs_only_at(old self, input, output)

  proof own_index(@ports, input, output)
  at = input * @ports + output
  edit chain = @pool.chains[at]
  is_deep = chain.cells >= deep or chain.last == spilled
  chain.cells += packet.cells
  if is_deep {
    chain.last = spilled
    push_to_spill(edit @spills, at, packet)
  } else {
    @pool.link(at, packet)
  }
}

internal inline fn Queues.pop(edit self, input: Port, output: Port) -> Packet {
  proved require input < @ports and output < @ports
  claim (old self).packets(input, output) == [result] + @packets(input, output)
  claim @differs_only_at(old self, input, output)

  at = input * @ports + output
  packet = @pool.unlink(at)
  edit chain = @pool.chains[at]
  chain.cells -= packet.cells
  if chain.last == spilled and chain.first == no_slot { @pool.refill(at, edit @spills) }
  packet
}

// Puts a packet in a slot at the end of a chain.
inline fn Pool.link(edit self, at: Int, take packet: Packet) {
  proved require 0 <= at < @chains.size
  proved require @chains[at].first == no_slot or @chains[at].last != spilled
  claim @differs_only_at(old self, at)
  claim @chains[at].packets == (old @chains)[at].packets + [packet]
  claim @chains[at].last != spilled

  if @free == no_slot {
    @free = @slots.size
    @free_slots = proof_only([@free])
    @slots.push(Slot { packet: no_packet() })
  }

  edit chain = @chains[at]
  slot = @free
  @free = @slots[slot].next
  @free_slots = proof_only(@free_slots[1..])
  chain.slots = proof_only(chain.slots + [slot])
  chain.packets = proof_only(chain.packets + [packet])
  @slots[slot] = Slot { packet, owner: proof_only(at) }
  if chain.first == no_slot { chain.first = slot } else { @slots[chain.last].next = slot }
  chain.last = slot
}

// Takes the packet from the start of a chain, and frees its slot.
inline fn Pool.unlink(edit self, at: Int) -> Packet {
  proved require 0 <= at < @chains.size
  claim @differs_only_at(old self, at)
  claim (old @chains)[at].packets == [result] + @chains[at].packets
  claim @chains[at].last == (old @chains)[at].last

  edit chain = @chains[at]
  slot = chain.first
  if slot == no_slot { panic("an empty queue was matched") }
  Slot { packet, next, .. } = replace(edit @slots[slot], Slot { packet: no_packet(), next: @free })
  @free = slot
  @free_slots = proof_only([slot] + @free_slots)
  chain.first = next
  chain.slots = proof_only(chain.slots[1..])
  chain.packets = proof_only(chain.packets[1..])
  packet
}

fn push_to_spill(edit spills: Map<Int, Spill>, at: Int, take packet: Packet) {
  claim spills.has(at) and spilled_at(spills, at) == spilled_at(old spills, at) + [packet]
  claim other_spills_stay(old spills, spills, at)

  spills.get_or_insert_by(at, () => Spill.new()).push(packet)
}

// Moves the oldest spilled packet to a chain that has run out.
fn Pool.refill(edit self, at: Int, edit spills: Map<Int, Spill>) {
  proved require 0 <= at < @chains.size and @chains[at].first == no_slot
  claim @differs_only_at(old self, at) and other_spills_stay(old spills, spills, at)
  claim @chains[at].packets.size == 1
  claim spilled_at(old spills, at) == @chains[at].packets + spilled_at(spills, at)
  claim spills.has(at) == (@chains[at].last == spilled)
  claim spills.has(at) == (spilled_at(spills, at).size > 0)

  edit spill = spills.get(at) else panic("the queue has no spill")
  packet = spill.pop()
  has_more = not spill.is_empty()
  @link(at, packet)
  if has_more { @chains[at].last = spilled } else { spills.swap_remove(at) }
}

// Starts loading what a push reads.
pub fn Queues.prefetch_chain(self, input: Port, output: Port) {
  @pool.chains.prefetch(input * @ports + output)
}

// Starts loading what a pop reads.
pub fn Queues.prefetch_first(self, input: Port, output: Port) {
  @pool.slots.prefetch(@pool.chains[input * @ports + output].first)
}
