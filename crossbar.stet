// A simulated crossbar switch of up to 64 ports.
//
// Each input keeps a queue for every output, so when rounds run to completion, a crowded output
// never leaves it idle while it holds a cell for an idle one. Packets cross a cell at a time, and
// each tick pairs inputs with outputs by rounds of request, grant and accept, with rotating
// priorities (iSLIP).
//
// All of the switch's calls are in this file, and each begins with the claims that it promises.
// switch/terms.stet defines the words in those claims.

pub module

part switch/sending, switch/terms, switch/ticking
part proofs/crossbar, proofs/pace, proofs/places

import ./admission { Verdict, lists_drops }
import ./arbiter {
  Arbiter, Matching, leaves_none_behind, newcomers_keep_countdown, turn_comes_nearer,
}
import ./ledger { Ledger }
import ./places { has_yet_to_take, inputs_freeing, is_needed_later, tells_if_freed }
import ./port_set { Port, PortSet, max_ports, no_ports }
import ./queue { Contents, Multicast, Packet, Queues, cells_for, cells_in }
import ./requests { Head, Requests }
import ./waits

// A switch has this many inputs, and as many outputs. Each side is numbered from 0.
pub type PortCount = Int where 1 <= it <= max_ports

// The bytes that one cell carries, which is at least 1.
pub type CellSize = queue.CellSize

// How many rounds a tick may take: `:to_completion`, or `:at_most(n)` for an n of at least 1.
pub type Rounds = arbiter.Rounds
pub type RoundLimit = arbiter.RoundLimit

// Exact statistics of waiting times. A switch keeps one for all of its deliveries. For a single
// output or flow, make your own with `Waits.new()`, and `record` each delivery's wait.
pub type Waits = waits.Waits
pub type Percent = waits.Percent

// A finite buffer for each input: its `size` in cells, and how its queues share it.
pub type Buffer = admission.Buffer
pub type BufferSize = admission.BufferSize

// When an output accepts a packet that fits in the buffer:
// - `:free`: always.
// - `:fixed(cap)`: if its queue, with the packet, would hold at most `cap` cells.
// - `:dynamic(factor)`: if its queue, without the packet, holds fewer cells than `factor` times the
//   input's free places. That's a power of two from 1/64 to 64. The default is `:dynamic(1.0)`.
pub type Sharing = admission.Sharing
pub type QueueCap = admission.QueueCap
pub type Factor = admission.Factor

// An `output` that drops its copy of a packet, and the `reason`: `:full` or `:over_limit`.
pub type Drop = admission.Drop
pub type DropReason = admission.DropReason

// The places that an input has in use (`used`), and the most that it has had (`peak`).
pub type Occupancy = ledger.Occupancy

// What was `offered`, and what was dropped as `full` and as `over_limit`. Each is a Tally of
// `copies` and their `cells`. A copy is one packet for one of its distinct outputs.
pub type Counts = ledger.Counts
pub type Tally = ledger.Tally

pub type Problem = no_such_input(Int) | no_such_output(Int) | no_outputs

Problem is Shown {
  fn text(self) -> Text {
    match self {
      :no_such_input(input) => "the switch has no input {input}"
      :no_such_output(output) => "the switch has no output {output}"
      :no_outputs => "a packet needs at least one output"
    }
  }
}

// Why a buffer can't be changed. With `:too_small`, `input` is the one with the most places in use,
// so `used` is the smallest size that would do.
pub type BufferProblem = no_buffer | too_small(input: Int, used: Int)

BufferProblem is Shown {
  fn text(self) -> Text {
    match self {
      :no_buffer => "a switch that was made without a buffer can't be given one"
      :too_small(input, used) => "the new buffer can't hold the {used} cells at input {input}"
    }
  }
}

// One cell, taken by one output. A cell that several outputs take has a Crossing for each.
pub data Crossing {
  input: Int,
  output: Int,
  // The number that `send` or `multicast` returned.
  packet: Int,
  // The cell's position in that packet, from 0.
  cell: Int,
}

// A packet whose last cell has reached an output.
pub data Delivery {
  input: Int,
  output: Int,
  // The number that `send` or `multicast` returned.
  packet: Int,
  bytes: List<u8>,
  cells: Int,
  // The switch's `now` when the packet was sent.
  sent_at: Int,
  // The ticks since then in which none of its cells crossed to this output. It took `wait + cells`
  // ticks in all.
  wait: Int,
}

// What happened in one tick. Both lists are in order of output.
pub data Tick {
  crossings: List<Crossing>,
  deliveries: List<Delivery>,
  // The rounds that added to the matching.
  rounds: Int,
}

pub type Switch {
  pub readonly ports: PortCount,
  pub readonly cell_size: CellSize,
  pub readonly rounds: Rounds,
  // Without one, queues have no limit.
  pub readonly buffer: Buffer?,
  // The ticks so far.
  pub readonly now: Int,
  // The waits of the deliveries so far. A multicast packet counts once for each output.
  pub readonly waits: Waits,
  packets_sent: Int,
  queues: Queues,
  requests: Requests,
  arbiter: Arbiter,
  // The buffer's figures.
  ledger: Ledger?,
}
  claim @queues.ports == @ports
  // The arbiter sees what the queues hold: a request for each one that isn't empty, with the next
  // cell of its first packet.
  claim every input: Port, output: Port { mirrors(@requests, @queues, input, output) }
  // Packets wait in the order that they were sent.
  claim every input: Port, output: Port { is_in_order(@queued(input, output), @packets_sent) }
  claim @packets_sent >= 0
  // The copies of a packet are in the queues of its own outputs, until those have moved past it.
  claim every input: Port { all_copies_agree(@queues, input) }
  claim (@ledger is none) == (@buffer is none)
  // An input's places in use are the cells that it still has to send, and fit in its buffer.
  claim if @buffer is some(buffer) and @ledger is some(ledger) {
    every input: Port {
      ledger.occupancy[input].used == @cells_to_send(input) <= buffer.size
    }
  }
  claim if @buffer is none {
    every output: Port { @dropped(output) is none }
  }
  claim every method {
    @ports == old @ports and @cell_size == old @cell_size and @rounds == old @rounds
  }
  claim every method except [change_buffer] { identical(@buffer, old @buffer) }
  claim every method except [tick] { @arbiter == old @arbiter }
  // Only the first three add, move or drop a packet, or set the clock. The last two change just
  // figures or the buffer, as their own claims say.
  claim every pub method except [send, multicast, tick, reset_counts, change_buffer] {
    identical(self, Switch { ..old self, waits: @waits })
  }

// Running a switch.

pub fn Switch.new(
  ports: PortCount,
  cell_size: CellSize = 64,
  rounds: Rounds = :to_completion,
  buffer: Buffer? = none,
) -> Switch {
  claim result.ports == ports and result.cell_size == cell_size and result.rounds == rounds
  claim identical(result.buffer, buffer)
  claim result.now == 0 and result.packets_sent == 0
  claim every input: Port, output: Port { result.queued(input, output) == [] }

  Switch {
    ports,
    cell_size,
    rounds,
    buffer,
    now: 0,
    waits: Waits.new(),
    packets_sent: 0,
    queues: Queues.new(ports),
    requests: Requests.new(ports),
    arbiter: Arbiter.new(),
    ledger: if buffer is none { none } else { Ledger.new(ports) },
  }
}

// Queues a packet, and returns its number. Packets are numbered from 0, in the order they're sent.
// Its first cell can cross in the next tick. A buffer may drop it, which isn't a failure: see
// `last_drops`.
pub inline fn Switch.send(edit self, input: Int, output: Int, bytes: [u8]) -> ignorable Int
    fails Problem {
  claim succeeds == (0 <= input < @ports and 0 <= output < @ports)
  claim if fails { identical(self, old self) }
  claim if succeeds {
    @has_queued(old self, result, input, o => o == output, bytes)
  }

  claim @keeps_countdowns(old self)

  @admit(@input_port(input), :one(@output_port(output)), bytes)
}

// Like `send`, for a packet that goes to several outputs. Each gets one copy, even if it's listed
// twice. Outputs that are ready for a cell take it in the same tick, and the rest take it later.
pub inline fn Switch.multicast(edit self, input: Int, outputs: [Int], bytes: [u8]) -> ignorable Int
    fails Problem {
  claim succeeds
    == (0 <= input < @ports
      and outputs.size > 0
      and every output in outputs { 0 <= output < @ports })
  claim if fails { identical(self, old self) }
  claim if succeeds {
    @has_queued(old self, result, input, o => outputs.has(o), bytes)
  }

  claim @keeps_countdowns(old self)

  from = @input_port(input)
  to = match outputs {
    // This arm is only for speed, since the other would give the same answer.
    [output] => Fanout.one(@output_port(output))
    else => Fanout.of(@output_ports(outputs))
  }

  @admit(from, to, bytes)
}

// Pairs inputs with outputs, and moves a cell across each pair.
pub fn Switch.tick(edit self) -> ignorable Tick {
  spec before = old self

  // Each output takes at most one cell, and at most one packet.
  claim every k in 0..result.crossings.size {
    every earlier in 0..k {
      result.crossings[earlier].output < result.crossings[k].output
    }
  }

  claim every k in 0..result.deliveries.size {
    every earlier in 0..k {
      result.deliveries[earlier].output < result.deliveries[k].output
    }
  }

  // Each input offers at most one cell.
  claim every a in result.crossings {
    every b in result.crossings {
      if a.input == b.input { a.packet == b.packet and a.cell == b.cell }
    }
  }

  // After complete rounds, no idle input holds a cell for an idle output.
  claim if @rounds is :to_completion {
    every input: Port, output: Port {
      if before.queued(input, output).size > 0 {
        any crossing in result.crossings { crossing.input == input or crossing.output == output }
      }
    }
  }

  // What crosses is the next cell of a queue's first packet, and what arrives is that packet.
  claim every crossing in result.crossings { before.has_next(crossing) }
  claim every delivery in result.deliveries { delivery.is_first_in(before.queues, @now) }

  // A packet arrives, and leaves its queue, just when its last cell crosses. Nothing else moves.
  claim every input: Port, output: Port {
    has_moved(before, @queues, @requests, result, input, output)
  }

  // No packet overtakes another between the same two ports, whether that's queued or yet to be
  // sent.
  claim every delivery in result.deliveries {
    delivery.packet < @packets_sent
      and every packet in @queued(delivery.input, delivery.output) { delivery.packet < packet.id }
  }

  // No queue waits forever. It's served before its countdown runs out, which sending can't raise.
  claim every input: Port, output: Port {
    if before.queued(input, output).size > 0 and not result.pairs_up(input, output) {
      @ticks_left(input, output) < before.ticks_left(input, output)
    }
  }

  // An input with no rival finishes a cell in at least seven ticks of any eight.
  claim every input: Port {
    if before.requests.is_unrivaled(input) {
      keeps_pace(before, @arbiter, @cells_to_send(input), input)
    }
  }

  // A tick ends, and moves a cell if there's one to move.
  claim terminates
  claim result.crossings.is_empty() == before.is_empty()
  claim if @rounds is :at_most(limit) { result.rounds <= limit }
  claim @now == before.now + 1 and @packets_sent == before.packets_sent

  matching = @arbiter.match_ports(@requests, @rounds)
  @now += 1
  if edit @ledger is some(ledger) { ledger.release(inputs_freeing(@requests, matching)) }

  var crossings = List<Crossing>()
  finished = cross(edit @requests, matching, edit crossings)
  spec advanced = @requests
  deliveries = deliver_all(edit @queues, edit @requests, edit @waits, matching, finished, @now)
  tick = Tick { crossings, deliveries, rounds: matching.rounds }
  proof {
    moves_every_queue(before, advanced, @queues, @requests, tick, matching, finished)
    settles_every_input(before, @arbiter, @queues, @requests, tick, matching)
    crosses_next_cells(before, tick, matching)
    if @rounds is :to_completion { leaves_no_idle_pair(before, tick, matching) }
    nothing_overtakes(before, @queues, @requests, tick)
    counts_down(before, @arbiter, advanced, @queues, @requests, tick, matching, finished)
  }

  tick
}

// Whether everything that was sent has been delivered or dropped.
pub fn Switch.is_empty(self) -> Bool {
  claim result == every input: Port, output: Port { @queued(input, output) == [] }

  // If anything is requested, this queue holds a packet.
  proof if not @requests.is_empty() {
    output = @requests.wanted.first_from(0)
    input = @requests.inputs_for[output].first_from(0)
    prove @queued(input, output).size > 0
  }

  @requests.is_empty()
}

// The cells that an input holds for an output, multicast ones included.
pub fn Switch.queued_cells(self, input: Int, output: Int) -> Int fails Problem {
  claim succeeds == (0 <= input < @ports and 0 <= output < @ports)
  claim if succeeds {
    result == cells_in(@queued(input, output)) - @crossed(input, output)
  }

  @cells_waiting(@input_port(input), @output_port(output))
}

// Forgets the waits so far, as after a warm-up. Packets that are still queued keep their whole
// wait.
pub fn Switch.reset_waits(edit self) { @waits = Waits.new() }

// Its buffer.

// The outputs that dropped the last packet that was sent, in order, and why.
pub fn Switch.last_drops(self) -> List<Drop> {
  claim lists_drops(result, output => @dropped(output))

  ledger = @ledger else return []
  ledger.last.drops()
}

// What `last_drops` would say if a packet of `size` bytes were sent now, for a source that holds
// back instead of losing packets. It fails as the send would.
pub fn Switch.would_drop(self, input: Int, outputs: [Int], size: Size) -> List<Drop> fails Problem {
  claim succeeds
    == (0 <= input < @ports
      and outputs.size > 0
      and every output in outputs { 0 <= output < @ports })
  claim if succeeds {
    lists_drops(result, o => if outputs.has(o) { @fate(input, o, size) } else { none })
  }

  @judge(@input_port(input), @output_ports(outputs), size).drops()
}

// An input's places in use, and their peak. This and the two below are none without a buffer.
pub fn Switch.occupancy(self, input: Int) -> Occupancy? fails Problem {
  claim succeeds == (0 <= input < @ports)
  claim if succeeds {
    result?.used == if @buffer is none { none } else { @cells_to_send(input) }
  }

  from = @input_port(input)
  @ledger.map(ledger => ledger.occupancy[from])
}

// What an input has sent to an output, and what that output has dropped.
pub fn Switch.counts(self, input: Int, output: Int) -> Counts? fails Problem {
  (from, to) = (@input_port(input), @output_port(output))
  @ledger.map(ledger => ledger.counts[from][to])
}

// The same for the whole switch.
pub fn Switch.total_counts(self) -> Counts? { @ledger?.total }

// Clears the counts, as after a warm-up, and sets each peak to the places now in use.
pub fn Switch.reset_counts(edit self) {
  claim identical(self, Switch { ..old self, ledger: @ledger })

  if edit @ledger is some(ledger) { ledger.reset_counts() }
}

// Gives every input a new buffer, which judges the packets that are sent from now on. What's queued
// stays, even over a new cap or threshold, so it has to fit in the new size.
pub fn Switch.change_buffer(edit self, buffer: Buffer) fails BufferProblem {
  spec before = old self

  claim succeeds
    == (before.buffer is not none
      and every input: Port { before.cells_to_send(input) <= buffer.size })

  // Only the buffer changes. Sending and asking both go by `fate`, which reads it.
  claim if succeeds { identical(self, Switch { ..before, buffer }) }
  claim if fails or before.buffer == buffer { identical(self, before) }

  ledger = @ledger else fail :no_buffer
  fullest = ledger.fullest_input()
  used = ledger.occupancy[fullest].used
  if used > buffer.size { fail :too_small(fullest, used) }
  @buffer = buffer
}

// Helpers that several calls share.

fn Switch.input_port(self, input: Int) -> Port {
  if not (0 <= input < @ports) { fail Problem.no_such_input(input) }
  input
}

fn Switch.output_port(self, output: Int) -> Port {
  if not (0 <= output < @ports) { fail Problem.no_such_output(output) }
  output
}

inline fn Switch.output_ports(self, outputs: [Int]) -> PortSet {
  claim succeeds == (outputs.size > 0 and every output in outputs { 0 <= output < @ports })
  claim if succeeds {
    every output: Port { result.has(output) == outputs.has(output) }
  }

  var ports = no_ports
  for output in outputs { ports.add(@output_port(output)) }

  prove if outputs.size > 0 { ports.has(outputs[0]) }
  if ports.is_empty() { fail Problem.no_outputs }
  ports
}

inline fn Switch.cells_waiting(self, input: Port, output: Port) -> Int {
  proved require input < @ports and output < @ports
  claim result == cells_in(@queued(input, output)) - @crossed(input, output)

  @queues.cells(input, output) - @requests.crossed(input, output)
}
