// A simulated crossbar switch of up to 64 ports.
//
// Each input keeps a queue for every output, so when rounds run to completion, a crowded output
// never leaves it idle while it holds a cell for an idle one. Packets cross a cell at a time, and
// each tick pairs inputs with outputs by rounds of request, grant and accept, with rotating
// priorities (iSLIP).

pub module

part proofs/crossbar, proofs/pace, proofs/places

import ./admission { Verdict, lists_drops }
import ./arbiter {
  Arbiter, Matching, leaves_none_behind, newcomers_keep_countdown, turn_comes_nearer,
}
import ./ledger { Ledger }
import ./places { has_yet_to_take, inputs_freeing, is_needed_later, tells_if_freed }
import ./port_set { Port, PortSet, max_ports, no_ports }
import ./queue { Contents, Multicast, Packet, Queues, cells_for, cells_in }
import ./requests { Head, Requests }
import ./waits

// A switch has this many inputs, and as many outputs. Each side is numbered from 0.
pub type PortCount = Int where 1 <= it <= max_ports

// The bytes that one cell carries, which is at least 1.
pub type CellSize = queue.CellSize

// How many rounds a tick may take: `:to_completion`, or `:at_most(n)` for an n of at least 1.
pub type Rounds = arbiter.Rounds
pub type RoundLimit = arbiter.RoundLimit

// Exact statistics of waiting times. A switch keeps one for all of its deliveries. For a single
// output or flow, make your own with `Waits.new()`, and `record` each delivery's wait.
pub type Waits = waits.Waits
pub type Percent = waits.Percent

// A finite buffer for each input: its `size` in cells, and how its queues share it.
pub type Buffer = admission.Buffer
pub type BufferSize = admission.BufferSize

// When an output accepts a packet that fits in the buffer:
// - `:free`: always.
// - `:fixed(cap)`: if its queue, with the packet, would hold at most `cap` cells.
// - `:dynamic(factor)`: if its queue, without the packet, holds fewer cells than `factor` times the
//   input's free places. That's a power of two from 1/64 to 64. The default is `:dynamic(1.0)`.
pub type Sharing = admission.Sharing
pub type QueueCap = admission.QueueCap
pub type Factor = admission.Factor

// An `output` that drops its copy of a packet, and the `reason`: `:full` or `:over_limit`.
pub type Drop = admission.Drop
pub type DropReason = admission.DropReason

// The places that an input has in use (`used`), and the most that it has had (`peak`).
pub type Occupancy = ledger.Occupancy

// What was `offered`, and what was dropped as `full` and as `over_limit`. Each is a Tally of
// `copies` and their `cells`. A copy is one packet for one of its distinct outputs.
pub type Counts = ledger.Counts
pub type Tally = ledger.Tally

pub type Problem = no_such_input(Int) | no_such_output(Int) | no_outputs

Problem is Shown {
  fn text(self) -> Text {
    match self {
      :no_such_input(input) => "the switch has no input {input}"
      :no_such_output(output) => "the switch has no output {output}"
      :no_outputs => "a packet needs at least one output"
    }
  }
}

// Why a buffer can't be changed. With `:too_small`, `input` is the one with the most places in use,
// so `used` is the smallest size that would do.
pub type BufferProblem = no_buffer | too_small(input: Int, used: Int)

BufferProblem is Shown {
  fn text(self) -> Text {
    match self {
      :no_buffer => "a switch that was made without a buffer can't be given one"
      :too_small(input, used) => "the new buffer can't hold the {used} cells at input {input}"
    }
  }
}

// One cell, taken by one output. A cell that several outputs take has a Crossing for each.
pub data Crossing {
  input: Int,
  output: Int,
  // The number that `send` or `multicast` returned.
  packet: Int,
  // The cell's position in that packet, from 0.
  cell: Int,
}

// A packet whose last cell has reached an output.
pub data Delivery {
  input: Int,
  output: Int,
  // The number that `send` or `multicast` returned.
  packet: Int,
  bytes: List<u8>,
  cells: Int,
  // The switch's `now` when the packet was sent.
  sent_at: Int,
  // The ticks since then in which none of its cells crossed to this output. It took `wait + cells`
  // ticks in all.
  wait: Int,
}

// What happened in one tick. Both lists are in order of output.
pub data Tick {
  crossings: List<Crossing>,
  deliveries: List<Delivery>,
  // The rounds that added to the matching.
  rounds: Int,
}

spec fn Tick.pairs_up(self, input: Int, output: Int) -> Bool {
  any crossing in @crossings { crossing.input == input and crossing.output == output }
}

spec fn Tick.delivers(self, input: Int, output: Int) -> Bool {
  any delivery in @deliveries { delivery.input == input and delivery.output == output }
}

pub type Switch {
  pub readonly ports: PortCount,
  pub readonly cell_size: CellSize,
  pub readonly rounds: Rounds,
  // Without one, queues have no limit.
  pub readonly buffer: Buffer?,
  // The ticks so far.
  pub readonly now: Int,
  // The waits of the deliveries so far. A multicast packet counts once for each output.
  pub readonly waits: Waits,
  packets_sent: Int,
  queues: Queues,
  requests: Requests,
  arbiter: Arbiter,
  // It stays blank if there's no buffer.
  ledger: Ledger,
}
  claim @queues.ports == @ports
  // The arbiter sees what the queues hold: a request for each one that isn't empty, with the next
  // cell of its first packet.
  claim every input: Port, output: Port { mirrors(@requests, @queues, input, output) }
  // Packets wait in the order that they were sent.
  claim every input: Port, output: Port { is_in_order(@queued(input, output), @packets_sent) }
  claim @packets_sent >= 0
  // The copies of a packet are in the queues of its own outputs, until those have moved past it.
  claim every input: Port { all_copies_agree(@queues, input) }
  // An input's places in use are the cells that it still has to send, and fit in its buffer.
  claim if @buffer is some(buffer) {
    every input: Port {
      @ledger.occupancy[input].used == @cells_to_send(input) <= buffer.size
    }
  }
  claim if @buffer is none {
    every output: Port { @dropped(output) is none }
  }
  claim every method {
    @ports == old @ports and @cell_size == old @cell_size and @rounds == old @rounds
  }
  claim every method except [change_buffer] { identical(@buffer, old @buffer) }
  claim every method except [tick] { @arbiter == old @arbiter }
  // Only the first three add, move or drop a packet, or set the clock. The last two change just
  // figures or the buffer, as their own claims say.
  claim every pub method except [send, multicast, tick, reset_counts, change_buffer] {
    identical(self, Switch { ..old self, waits: @waits })
  }

// The packets on their way from an input to an output, oldest first.
spec fn Switch.queued(self, input: Port, output: Port) -> [Packet] {
  @queues.packets(input, output)
}

// How many cells of the first of those have crossed.
spec fn Switch.crossed(self, input: Port, output: Port) -> Int {
  @requests.head(input, output).cell
}

// How many different cells an input has yet to send to one output or more.
spec fn Switch.cells_to_send(self, input: Port) -> Int {
  cells_held(@queues, @requests, input, @packets_sent)
}

spec fn cells_held(queues: Queues, requests: Requests, input: Port, packets_sent: Int) -> Int {
  opaque

  range_list(0, packets_sent).sum(id => cells_held_of(queues, requests, input, id))
}

// No packet has more, since that's the largest Size.
const most_cells = 1 << 56

spec fn cells_held_of(queues: Queues, requests: Requests, input: Port, id: Int) -> Int {
  opaque

  range_list(0, most_cells).count(cell => holds(queues, requests, input, id, cell))
}

spec fn holds(queues: Queues, requests: Requests, input: Port, id: Int, cell: Int) -> Bool {
  opaque

  any output: Port {
    owes(queues.packets(input, output), requests.head(input, output).cell, id, cell)
  }
}

// A queue has this cell of the packet numbered `id`, when `crossed` of its first packet's have
// gone.
spec fn owes(packets: [Packet], crossed: Int, id: Int, cell: Int) -> Bool {
  opaque

  any k in 0..packets.size {
    packets[k].id == id and (if k == 0 { crossed } else { 0 }) <= cell < packets[k].cells
  }
}

// Why an output dropped the last packet that was sent, if it did.
spec fn Switch.dropped(self, output: Port) -> DropReason? { @ledger.last.reason(output) }

// Why an output would drop a packet of `size` bytes that an input sent to it now, if it would.
spec fn Switch.fate(self, input: Port, output: Port, size: Size) -> DropReason? {
  buffer = @buffer else return none
  free = buffer.size - @cells_to_send(input)
  waiting = cells_in(@queued(input, output)) - @crossed(input, output)
  buffer.fate(free, waiting, cells_for(size, @cell_size))
}

// The most ticks that may pass before the one in which a queue's next cell crosses.
spec fn Switch.ticks_left(self, input: Port, output: Port) -> Int {
  @arbiter.ticks_left(@requests, input, output)
}

// No queue that held a packet before has had its countdown raised.
spec fn Switch.keeps_countdowns(self, before: Switch) -> Bool {
  every input: Port, output: Port {
    if before.queued(input, output).size > 0 {
      @ticks_left(input, output) <= before.ticks_left(input, output)
    }
  }
}

// In a tick that left an input with `cells_left`, one of its cells reached the last of its outputs,
// or else the input missed. It misses only when it has no sure ticks, and then has seven again.
spec fn keeps_pace(before: Switch, after: Arbiter, cells_left: Int, input: Port) -> Bool {
  finished = before.cells_to_send(input) - cells_left
  had = before.arbiter.sure_ticks(input)
  has = after.sure_ticks(input)

  // This 7 is the rule's own, and is what checks the arbiter's `give_way_limit`.
  (finished == 1 and has >= had - 1) or (finished == 0 and had <= 0 and has >= 7)
}

// Eight ticks in a row that each keep pace finish at least seven cells. `starts` and `ends` are the
// switch on either side of each. Other calls may come between, since they leave the arbiter alone.
internal proof fn finishes_seven_in_eight(starts: [Switch], ends: [Switch], input: Port) {
  require starts.size == 8 and ends.size == 8
  require every k in 1..8 { starts[k].arbiter == ends[k - 1].arbiter }
  require every k in 0..8 {
    keeps_pace(starts[k], ends[k].arbiter, ends[k].cells_to_send(input), input)
  }

  claim range_list(0, 8).sum(k => starts[k].cells_to_send(input) - ends[k].cells_to_send(input))
    >= 7

  misses_once_at_most(starts, ends, input, 8)
}

spec fn mirrors(requests: Requests, queues: Queues, input: Port, output: Port) -> Bool {
  packets = queues.packets(input, output)
  head = requests.head(input, output)
  requests.has(input, output) == (packets.size > 0)
    and if packets.size > 0 {
      head.packet == packets[0].id
        and head.cells == packets[0].cells
        and 0 <= head.cell < head.cells
        and requests.group(input, output) == packets[0].contents.group()
    }
}

spec fn is_in_order(packets: [Packet], packets_sent: Int) -> Bool {
  every k in 0..packets.size {
    packets[k].cells >= 1
      and 0 <= packets[k].id < packets_sent
      and every earlier in 0..k { packets[earlier].id < packets[k].id }
  }
}

pub fn Switch.new(
  ports: PortCount,
  cell_size: CellSize = 64,
  rounds: Rounds = :to_completion,
  buffer: Buffer? = none,
) -> Switch {
  claim result.ports == ports and result.cell_size == cell_size and result.rounds == rounds
  claim identical(result.buffer, buffer)
  claim result.now == 0 and result.packets_sent == 0
  claim every input: Port, output: Port { result.queued(input, output) == [] }

  Switch {
    ports,
    cell_size,
    rounds,
    buffer,
    now: 0,
    waits: Waits.new(),
    packets_sent: 0,
    queues: Queues.new(ports),
    requests: Requests.new(ports),
    arbiter: Arbiter.new(),
    ledger: Ledger.new(if buffer is none { 0 } else { ports }),
  }
}

// Queues a packet, and returns its number. Packets are numbered from 0, in the order they're sent.
// Its first cell can cross in the next tick. A buffer may drop it, which isn't a failure: see
// `last_drops`.
pub inline fn Switch.send(edit self, input: Int, output: Int, bytes: [u8]) -> ignorable Int
    fails Problem {
  claim succeeds == (0 <= input < @ports and 0 <= output < @ports)
  claim if fails { identical(self, old self) }
  claim if succeeds {
    @has_queued(old self, result, input, o => o == output, bytes)
  }

  claim @keeps_countdowns(old self)

  from = @input_port(input)
  to = @output_port(output)

  // The queue is seldom in the cache, and can be loaded while the bytes are copied.
  @requests.prefetch(from, to)
  @queues.prefetch_chain(from, to)
  if @buffer is not none { return @offer(from, PortSet.only(to), bytes) }

  packet = @next_packet(bytes.size, :unicast(bytes))
  spec sent = packet
  push(edit @queues, edit @requests, from, to, packet)
  proof send_takes_places(old self, @queues, @requests, from, PortSet.only(to), sent)
  @packets_sent += 1
  proof longer_queues_keep_countdowns(old self, self)
  @packets_sent - 1
}

// Like `send`, for a packet that goes to several outputs. Each gets one copy, even if it's listed
// twice. Outputs that are ready for a cell take it in the same tick, and the rest take it later.
pub fn Switch.multicast(edit self, input: Int, outputs: [Int], bytes: [u8]) -> ignorable Int
    fails Problem {
  claim succeeds
    == (0 <= input < @ports
      and outputs.size > 0
      and every output in outputs { 0 <= output < @ports })
  claim if fails { identical(self, old self) }
  claim if succeeds {
    @has_queued(old self, result, input, o => outputs.has(o), bytes)
  }

  claim @keeps_countdowns(old self)

  from = @input_port(input)
  to = @output_ports(outputs)
  proof has_one_member(to, outputs[0])
  if to.count() == 1 { @send(input, outputs[0], bytes) } else { @offer(from, to, bytes) }
}

// Queues a packet for those of `outputs` that accept it, as if it had been sent to them alone.
fn Switch.offer(edit self, input: Port, outputs: PortSet, bytes: [u8]) -> Int {
  proved require input < @ports and @has_outputs(outputs)
  claim @has_queued(old self, result, input, o => outputs.has(o), bytes)
  claim @keeps_countdowns(old self)

  verdict = @judge(input, outputs, bytes.size)
  accepted = outputs.without(verdict.dropped())
  if accepted.is_empty() {
    proof drop_takes_no_places(self)
  } else {
    packet = @next_packet(bytes.size, contents_for(accepted, bytes))
    spec sent = packet
    push_to_all(edit @queues, edit @requests, input, accepted, packet)
    proof send_takes_places(old self, @queues, @requests, input, accepted, sent)
  }

  if @buffer is not none {
    @ledger.record(input, outputs, cells_for(bytes.size, @cell_size), verdict)
  }

  @packets_sent += 1
  prove every o: Port { accepted.has(o) == (outputs.has(o) and @dropped(o) is none) }
  proof longer_queues_keep_countdowns(old self, self)
  @packets_sent - 1
}

inline fn contents_for(outputs: PortSet, bytes: [u8]) -> Contents {
  proved require not outputs.is_empty()
  claim result.bytes() == bytes
  claim every o: Port {
    if outputs.has(o) { is_group_for(result.group(), o, other => outputs.has(other)) }
  }

  proof has_one_member(outputs, outputs.first_from(0))
  if outputs.count() == 1 { return :unicast(bytes) }
  :multicast(Frozen.of(Multicast { bytes, group: outputs }))
}

// Which of `outputs` would drop a packet of `size` bytes that was sent now.
inline fn Switch.judge(self, input: Port, outputs: PortSet, size: Size) -> Verdict {
  proved require input < @ports and @has_outputs(outputs)
  claim every output: Port {
    result.reason(output) == if outputs.has(output) { @fate(input, output, size) } else { none }
  }

  buffer = @buffer else return Verdict {}
  cells = cells_for(size, @cell_size)
  free = buffer.size - @ledger.occupancy[input].used
  if cells > free { return Verdict { full: outputs } }

  var over_limit = no_ports
  for output in outputs.members() {
    invariant every o: Port {
      if _rest.left.has(o) { outputs.has(o) }
    }

    invariant every o: Port {
      over_limit.has(o)
        == (outputs.has(o) and not _rest.left.has(o) and @fate(input, o, size) is not none)
    }

    waiting = @cells_waiting(input, output)
    over_limit.add_if(output, not buffer.is_within_limit(free, waiting, cells))
  }

  Verdict { over_limit }
}

// What `last_drops` would say if a packet of `size` bytes were sent now, for a source that holds
// back instead of losing packets. It fails as the send would.
pub fn Switch.would_drop(self, input: Int, outputs: [Int], size: Size) -> List<Drop> fails Problem {
  claim succeeds
    == (0 <= input < @ports
      and outputs.size > 0
      and every output in outputs { 0 <= output < @ports })
  claim if succeeds {
    lists_drops(result, o => if outputs.has(o) { @fate(input, o, size) } else { none })
  }

  @judge(@input_port(input), @output_ports(outputs), size).drops()
}

// The outputs that dropped the last packet that was sent, in order, and why.
pub fn Switch.last_drops(self) -> List<Drop> {
  claim lists_drops(result, output => @dropped(output))

  @ledger.last.drops()
}

spec fn Switch.has_outputs(self, outputs: PortSet) -> Bool {
  every output: Port {
    if outputs.has(output) { output < @ports }
  }
}

// A packet with the next number has been judged by each output that it `is_for`, on the state
// before. It has joined the end of the input's queue, once, for each of them that isn't reported to
// have dropped it. No other queue has changed, and no cell has moved.
spec fn Switch.has_queued(
  self,
  before: Switch,
  id: Int,
  input: Port,
  is_for: fn(Port) -> Bool,
  bytes: [u8],
) -> Bool {
  id == before.packets_sent
    and @packets_sent == id + 1
    and @now == before.now
    and (every o: Port {
      @dropped(o) == if is_for(o) { before.fate(input, o, bytes.size) } else { none }
    })
    and every i: Port, o: Port {
      was = before.queued(i, o)
      packets = @queued(i, o)
      @crossed(i, o) == before.crossed(i, o)
        and if i == input and is_for(o) and @dropped(o) is none {
          packets.size == was.size + 1
            and packets[..was.size] == was
            and packets[was.size].id == id
            and packets[was.size].contents.bytes() == bytes
            and is_group_for(
              packets[was.size].contents.group(),
              o,
              other => is_for(other) and @dropped(other) is none,
            )
            and packets[was.size].cells == cells_for(bytes.size, @cell_size)
            and packets[was.size].sent_at == @now
        } else {
          packets == was
        }
    }
}

// A packet that `output` accepted is multicast just if another output did too, and its group is
// then all that did.
spec fn is_group_for(group: PortSet?, output: Port, accepts: fn(Port) -> Bool) -> Bool {
  if group is some(members) {
    members.count() > 1 and every other: Port { members.has(other) == accepts(other) }
  } else {
    every other: Port { accepts(other) == (other == output) }
  }
}

inline fn Switch.next_packet(self, size: Size, take contents: Contents) -> Packet {
  Packet { id: @packets_sent, cells: cells_for(size, @cell_size), sent_at: @now, contents }
}

inline fn push_to_all(
  edit queues: Queues,
  edit requests: Requests,
  input: Port,
  outputs: PortSet,
  take packet: Packet,
) {
  proved require input < queues.ports and packet.cells >= 1 and not outputs.is_empty()
  proved require every o: Port {
    if outputs.has(o) {
      o < queues.ports and is_in_order(queues.packets(input, o), packet.id)
    }
  }

  proved require every i: Port, o: Port { mirrors(requests, queues, i, o) }
  claim has_pushed(old queues, old requests, queues, requests, input, outputs, packet)

  // The only output can have the packet itself, where the loop would copy a unicast one's bytes.
  if outputs.count() == 1 {
    proof has_one_member(outputs, outputs.first_from(0))
    push(edit queues, edit requests, input, outputs.first_from(0), packet)
    return
  }

  for output in outputs.members() {
    spec done = outputs.without(_rest.left)

    invariant every o: Port {
      if _rest.left.has(o) { outputs.has(o) }
    }

    invariant has_pushed(old queues, old requests, queues, requests, input, done, packet)

    push(edit queues, edit requests, input, output, packet)
  }
}

inline fn push(
  edit queues: Queues,
  edit requests: Requests,
  input: Port,
  output: Port,
  take packet: Packet,
) {
  proved require input < queues.ports and output < queues.ports
  proved require packet.cells >= 1 and is_in_order(queues.packets(input, output), packet.id)
  proved require mirrors(requests, queues, input, output)
  claim queues.packets(input, output) == (old queues).packets(input, output) + [packet]
  claim mirrors(requests, queues, input, output)
  claim requests.head(input, output).cell == (old requests).head(input, output).cell
  claim queues.differs_only_at(old queues, input, output)
  claim requests.differs_only_at(old requests, input, output)

  // Every packet has a cell, so a queue with no cells has no packets.
  prove cells_in(queues.packets(input, output)) >= queues.packets(input, output).size
  if queues.cells(input, output) == 0 {
    requests.raise(input, output, packet.id, packet.cells, packet.contents.group())
  }

  queues.push(input, output, packet)
}

// Pairs inputs with outputs, and moves a cell across each pair.
pub fn Switch.tick(edit self) -> ignorable Tick {
  spec before = old self

  // Each output takes at most one cell, and at most one packet.
  claim every k in 0..result.crossings.size {
    every earlier in 0..k {
      result.crossings[earlier].output < result.crossings[k].output
    }
  }

  claim every k in 0..result.deliveries.size {
    every earlier in 0..k {
      result.deliveries[earlier].output < result.deliveries[k].output
    }
  }

  // Each input offers at most one cell.
  claim every a in result.crossings {
    every b in result.crossings {
      if a.input == b.input { a.packet == b.packet and a.cell == b.cell }
    }
  }

  // After complete rounds, no idle input holds a cell for an idle output.
  claim if @rounds is :to_completion {
    every input: Port, output: Port {
      if before.queued(input, output).size > 0 {
        any crossing in result.crossings { crossing.input == input or crossing.output == output }
      }
    }
  }

  // What crosses is the next cell of a queue's first packet, and what arrives is that packet.
  claim every crossing in result.crossings { before.has_next(crossing) }
  claim every delivery in result.deliveries { delivery.is_first_in(before.queues, @now) }

  // A packet arrives, and leaves its queue, just when its last cell crosses. Nothing else moves.
  claim every input: Port, output: Port {
    has_moved(before, @queues, @requests, result, input, output)
  }

  // No packet overtakes another between the same two ports, whether that's queued or yet to be
  // sent.
  claim every delivery in result.deliveries {
    delivery.packet < @packets_sent
      and every packet in @queued(delivery.input, delivery.output) { delivery.packet < packet.id }
  }

  // No queue waits forever. It's served before its countdown runs out, which sending can't raise.
  claim every input: Port, output: Port {
    if before.queued(input, output).size > 0 and not result.pairs_up(input, output) {
      @ticks_left(input, output) < before.ticks_left(input, output)
    }
  }

  // An input with no rival finishes a cell in at least seven ticks of any eight.
  claim every input: Port {
    if before.requests.is_unrivaled(input) {
      keeps_pace(before, @arbiter, @cells_to_send(input), input)
    }
  }

  // A tick ends, and moves a cell if there's one to move.
  claim terminates
  claim result.crossings.is_empty() == before.is_empty()
  claim if @rounds is :at_most(limit) { result.rounds <= limit }
  claim @now == before.now + 1 and @packets_sent == before.packets_sent

  matching = @arbiter.match_ports(@requests, @rounds)
  @now += 1
  if @buffer is not none { @ledger.release(inputs_freeing(@requests, matching)) }

  var crossings = List<Crossing>()
  finished = cross(edit @requests, matching, edit crossings)
  spec advanced = @requests
  deliveries = deliver_all(edit @queues, edit @requests, edit @waits, matching, finished, @now)
  tick = Tick { crossings, deliveries, rounds: matching.rounds }
  proof {
    prove every input: Port, output: Port {
      mirrors(@requests, @queues, input, output)
        and is_in_order(@queues.packets(input, output), @packets_sent)
        and has_moved(before, @queues, @requests, tick, input, output)
    } by {
      moves_one_queue(before, advanced, @queues, @requests, tick, matching, finished, input, output)
    }

    prove every input: Port { all_copies_agree(@queues, input) } by {
      tick_keeps_agreeing(before, @queues, @requests, tick, matching, input)
    }

    prove every input: Port {
      if before.requests.is_unrivaled(input) {
        keeps_pace(before, @arbiter, cells_held(@queues, @requests, input, @packets_sent), input)
      }
    } by {
      tick_keeps_pace(before, @arbiter, @queues, @requests, tick, matching, input)
    }

    if @buffer is not none {
      prove every input: Port {
        @ledger.occupancy[input].used == cells_held(@queues, @requests, input, @packets_sent)
      } by {
        is_freed = @ledger.occupancy[input].used < before.ledger.occupancy[input].used
        tick_frees_places(before, @queues, @requests, tick, matching, is_freed, input)
      }
    }

    crosses_next_cells(before, tick, matching)
    if @rounds is :to_completion { leaves_no_idle_pair(before, tick, matching) }
    nothing_overtakes(before, @queues, @requests, tick)
    counts_down(before, @arbiter, advanced, @queues, @requests, tick, matching, finished)
  }

  tick
}

// A queue's first packet has moved on by a cell if the tick paired its ports. If that was its last
// cell, it has been delivered and has left the queue, and otherwise the queue is as it was.
spec fn has_moved(
  before: Switch,
  queues: Queues,
  requests: Requests,
  tick: Tick,
  input: Port,
  output: Port,
) -> Bool {
  packets = before.queued(input, output)
  crossed = before.crossed(input, output) + Int(tick.pairs_up(input, output))
  is_over = packets.size > 0 and crossed == packets[0].cells
  tick.delivers(input, output) == is_over
    and queues.packets(input, output) == (if is_over { packets[1..] } else { packets })
    and requests.head(input, output).cell == if is_over { 0 } else { crossed }
}

spec fn Switch.has_next(self, crossing: Crossing) -> Bool {
  0 <= crossing.input < @ports
    and 0 <= crossing.output < @ports
    and @queued(crossing.input, crossing.output).size > 0
    and crossing.packet == @queued(crossing.input, crossing.output)[0].id
    and crossing.cell == @crossed(crossing.input, crossing.output)
}

spec fn Delivery.is_first_in(self, queues: Queues, now: Int) -> Bool {
  0 <= @input < max_ports
    and 0 <= @output < max_ports
    and queues.packets(@input, @output).size > 0
    and @is_of(queues.packets(@input, @output)[0], @input, @output, now)
}

// Moves the next cell across each pair. Returns the outputs at which that was a packet's last.
inline fn cross(
  edit requests: Requests,
  matching: Matching,
  edit crossings: List<Crossing>,
) -> PortSet {
  proved require crossings.size == 0
  proved require is_requested(matching, requests)

  claim has_crossed(old requests, requests, matching, matching.outputs, result)
  claim lists_crossings(crossings, old requests, matching, matching.outputs)

  // Whether a cell is its packet's last is too hard to predict to branch on, so it goes in a set.
  var finished = no_ports
  crossings.reserve_exact(matching.outputs.count())
  for output in matching.outputs.members() {
    spec done = matching.outputs.without(_rest.left)

    invariant every o: Port {
      if _rest.left.has(o) { matching.outputs.has(o) }
    }

    invariant has_crossed(old requests, requests, matching, done, finished)
    invariant lists_crossings(crossings, old requests, matching, done)
    invariant every crossing in crossings {
      every o: Port {
        if _rest.left.has(o) { crossing.output < o }
      }
    }

    input = matching.source[output]
    Head { packet, cell, cells, .. } = requests.advance(input, output)
    crossings.push(Crossing { input, output, packet, cell })
    finished.add_if(output, cell + 1 == cells)
  }

  finished
}

// Hands over the packets whose last cells have reached the `finished` outputs.
inline fn deliver_all(
  edit queues: Queues,
  edit requests: Requests,
  edit recorded: Waits,
  matching: Matching,
  finished: PortSet,
  now: Int,
) -> List<Delivery> {
  proved require can_deliver(queues, matching, finished)
  claim has_delivered(old queues, old requests, queues, requests, matching, finished)
  claim lists_deliveries(result, old queues, matching, finished, now)

  var deliveries = List<Delivery>()
  deliveries.reserve_exact(finished.count())
  for output in finished.members() {
    decreases _rest.left.bits()

    queues.prefetch_first(matching.source[output], output)
  }

  for output in finished.members() {
    spec done = finished.without(_rest.left)

    decreases _rest.left.bits()

    invariant every o: Port {
      if _rest.left.has(o) { finished.has(o) }
    }

    invariant has_delivered(old queues, old requests, queues, requests, matching, done)
    invariant lists_deliveries(deliveries, old queues, matching, done, now)
    invariant every delivery in deliveries {
      every o: Port {
        if _rest.left.has(o) { delivery.output < o }
      }
    }

    input = matching.source[output]
    prove queues.packets(input, output) == (old queues).packets(input, output)
    delivery = deliver(edit queues, edit requests, input, output, now)
    recorded.record(delivery.wait)
    deliveries.push(delivery)
  }

  deliveries
}

// Hands over a packet whose last cell has crossed, and requests for the one behind it.
inline fn deliver(
  edit queues: Queues,
  edit requests: Requests,
  input: Port,
  output: Port,
  now: Int,
) -> Delivery {
  proved require queues.packets(input, output).size > 0
  proved require every packet in queues.packets(input, output) { packet.cells >= 1 }
  claim result.is_of((old queues).packets(input, output)[0], input, output, now)
  claim queues.packets(input, output) == (old queues).packets(input, output)[1..]
  claim mirrors(requests, queues, input, output) and requests.head(input, output).cell == 0
  claim queues.differs_only_at(old queues, input, output)
  claim requests.differs_only_at(old requests, input, output)

  Packet { id, cells, sent_at, contents } = queues.pop(input, output)
  if queues.first(input, output) is some(next) {
    requests.raise(input, output, next.id, next.cells, next.contents.group())
  } else {
    requests.withdraw(input, output)
  }

  bytes = contents.into_bytes()
  bytes.prefetch(0)  // The caller is about to read them, or to free them.
  Delivery { input, output, packet: id, bytes, cells, sent_at, wait: now - sent_at - cells }
}

// It reports this packet, as it arrives when the clock has reached `now`.
spec fn Delivery.is_of(self, packet: Packet, input: Port, output: Port, now: Int) -> Bool {
  @input == input
    and @output == output
    and @packet == packet.id
    and @bytes == packet.contents.bytes()
    and @cells == packet.cells
    and @sent_at == packet.sent_at
    and @sent_at + @wait + @cells == now
}

// The cells that an input holds for an output, multicast ones included.
pub fn Switch.queued_cells(self, input: Int, output: Int) -> Int fails Problem {
  claim succeeds == (0 <= input < @ports and 0 <= output < @ports)
  claim if succeeds {
    result == cells_in(@queued(input, output)) - @crossed(input, output)
  }

  @cells_waiting(@input_port(input), @output_port(output))
}

inline fn Switch.cells_waiting(self, input: Port, output: Port) -> Int {
  proved require input < @ports and output < @ports
  claim result == cells_in(@queued(input, output)) - @crossed(input, output)

  @queues.cells(input, output) - @requests.crossed(input, output)
}

// An input's places in use, and their peak. This and the two below are none without a buffer.
pub fn Switch.occupancy(self, input: Int) -> Occupancy? fails Problem {
  claim succeeds == (0 <= input < @ports)
  claim if succeeds {
    result?.used == if @buffer is none { none } else { @cells_to_send(input) }
  }

  from = @input_port(input)
  if @buffer is none { none } else { @ledger.occupancy[from] }
}

// What an input has offered to an output, and what that output has dropped.
pub fn Switch.counts(self, input: Int, output: Int) -> Counts? fails Problem {
  (from, to) = (@input_port(input), @output_port(output))
  if @buffer is none { none } else { @ledger.counts[from][to] }
}

// The same for the whole switch.
pub fn Switch.total_counts(self) -> Counts? {
  if @buffer is none { none } else { @ledger.total }
}

// Whether everything that was sent has been delivered or dropped.
pub fn Switch.is_empty(self) -> Bool {
  claim result == every input: Port, output: Port { @queued(input, output) == [] }

  // If anything is requested, this queue holds a packet.
  proof if not @requests.is_empty() {
    output = @requests.wanted.first_from(0)
    input = @requests.inputs_for[output].first_from(0)
    prove @queued(input, output).size > 0
  }

  @requests.is_empty()
}

// Forgets the waits so far, as after a warm-up. Packets that are still queued keep their whole
// wait.
pub fn Switch.reset_waits(edit self) { @waits = Waits.new() }

// Clears the counts, as after a warm-up, and sets each peak to the places now in use.
pub fn Switch.reset_counts(edit self) {
  claim identical(self, Switch { ..old self, ledger: @ledger })

  @ledger.reset_counts()
}

// Gives every input a new buffer, which judges the packets that are sent from now on. What's queued
// stays, even over a new cap or threshold, so it has to fit in the new size.
pub fn Switch.change_buffer(edit self, buffer: Buffer) fails BufferProblem {
  spec before = old self

  claim succeeds
    == (before.buffer is not none
      and every input: Port { before.cells_to_send(input) <= buffer.size })

  // Only the buffer changes. Sending and asking both go by `fate`, which reads it.
  claim if succeeds { identical(self, Switch { ..before, buffer }) }
  claim if fails or before.buffer == buffer { identical(self, before) }

  if @buffer is none { fail :no_buffer }
  fullest = @ledger.fullest_input()
  used = @ledger.occupancy[fullest].used
  if used > buffer.size { fail :too_small(fullest, used) }
  @buffer = buffer
}

fn Switch.input_port(self, input: Int) -> Port {
  if not (0 <= input < @ports) { fail Problem.no_such_input(input) }
  input
}

fn Switch.output_port(self, output: Int) -> Port {
  if not (0 <= output < @ports) { fail Problem.no_such_output(output) }
  output
}

inline fn Switch.output_ports(self, outputs: [Int]) -> PortSet {
  claim succeeds == (outputs.size > 0 and every output in outputs { 0 <= output < @ports })
  claim if succeeds {
    every output: Port { result.has(output) == outputs.has(output) }
  }

  var ports = no_ports
  for output in outputs { ports.add(@output_port(output)) }

  prove if outputs.size > 0 { ports.has(outputs[0]) }
  if ports.is_empty() { fail Problem.no_outputs }
  ports
}
