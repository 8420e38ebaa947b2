// A simulated crossbar switch of up to 64 ports.
//
// Each input keeps a queue for every output, so a crowded output doesn't hold up the traffic for
// the others. Packets cross a cell at a time, and each tick pairs inputs with outputs by rounds of
// request, grant and accept, with rotating priorities (iSLIP).

pub module

import ./arbiter { Arbiter }
import ./port_set { Port, PortSet, max_ports, no_ports }
import ./queue { Contents, Packet, Queues, cells_for }
import ./requests { Head, Requests }
import ./waits

// A switch has this many inputs, and as many outputs. Each side is numbered from 0.
pub type PortCount = Int where 1 <= it <= max_ports

// The bytes that one cell carries, which is at least 1.
pub type CellSize = queue.CellSize

// How many rounds a tick may take: `:to_completion`, or `:at_most(n)` for an n of at least 1.
pub type Rounds = arbiter.Rounds
pub type RoundLimit = arbiter.RoundLimit

// Exact statistics of waiting times. A switch keeps one for all of its deliveries. For a single
// output or flow, make your own with `Waits.new()`, and `record` each delivery's wait.
pub type Waits = waits.Waits
pub type Percent = waits.Percent

pub type Problem = no_such_input(Int) | no_such_output(Int) | no_outputs

Problem is Shown {
  fn text(self) -> Text {
    match self {
      :no_such_input(input) => "the switch has no input {input}"
      :no_such_output(output) => "the switch has no output {output}"
      :no_outputs => "a packet needs at least one output"
    }
  }
}

// One cell, taken by one output. A cell that several outputs take has a Crossing for each.
pub data Crossing {
  input: Int,
  output: Int,
  // The number that `send` or `multicast` returned.
  packet: Int,
  // The cell's position in that packet, from 0.
  cell: Int,
}

// A packet whose last cell has reached an output.
pub data Delivery {
  input: Int,
  output: Int,
  // The number that `send` or `multicast` returned.
  packet: Int,
  bytes: List<u8>,
  cells: Int,
  // The switch's `now` when the packet was sent.
  sent_at: Int,
  // The ticks since then in which none of its cells crossed to this output. It took `wait + cells`
  // ticks in all.
  wait: Int,
}

// What happened in one tick. Both lists are in order of output.
pub data Tick {
  crossings: List<Crossing>,
  deliveries: List<Delivery>,
  // The rounds that added to the matching.
  rounds: Int,
}

pub type Switch {
  pub readonly ports: PortCount,
  pub readonly cell_size: CellSize,
  pub readonly rounds: Rounds,
  // The ticks so far.
  pub readonly now: Int,
  // The waits of the deliveries so far. A multicast packet counts once for each output.
  pub readonly waits: Waits,
  packets_sent: Int,
  queues: Queues,
  requests: Requests,
  arbiter: Arbiter,
}
  claim @queues.ports == @ports
  claim every input: Port, output: Port {
    if @requests.has(input, output) { input < @ports and output < @ports }
  }

pub fn Switch.new(
  ports: PortCount,
  cell_size: CellSize = 64,
  rounds: Rounds = :to_completion,
) -> Switch {
  Switch {
    ports,
    cell_size,
    rounds,
    now: 0,
    waits: Waits.new(),
    packets_sent: 0,
    queues: Queues.new(ports),
    requests: Requests.new(ports),
    arbiter: Arbiter.new(),
  }
}

// Queues a packet, and returns its number. Packets are numbered from 0, in the order they're sent.
// Its first cell can cross in the next tick.
pub inline fn Switch.send(edit self, input: Int, output: Int, bytes: [u8]) -> ignorable Int
    fails Problem {
  from = @input_port(input)
  to = @output_port(output)

  // The queue is seldom in the cache, and can be loaded while the bytes are copied.
  @requests.prefetch(from, to)
  @queues.prefetch_chain(from, to)
  packet = @new_packet(bytes.size, :unicast(bytes))
  @push(from, to, packet)
  @packets_sent - 1
}

// Like `send`, for a packet that goes to several outputs. Each gets one copy, even if it's listed
// twice. Outputs that are ready for a cell take it in the same tick, and the rest take it later.
pub fn Switch.multicast(edit self, input: Int, outputs: [Int], bytes: [u8]) -> ignorable Int
    fails Problem {
  from = @input_port(input)
  var to = no_ports
  for output in outputs {
    invariant every o: Port {
      if to.has(o) { o < @ports }
    }

    to.add(@output_port(output))
  }

  if to.is_empty() { fail :no_outputs }
  if to.count() == 1 { return @send(input, outputs[0], bytes) }

  packet = @new_packet(bytes.size, :multicast(Frozen.of(copy bytes)))
  for output in to.members() {
    invariant every o: Port {
      if _rest.left.has(o) { o < @ports }
    }

    @push(from, output, packet)
  }

  packet.id
}

inline fn Switch.new_packet(edit self, size: Size, take contents: Contents) -> Packet {
  @packets_sent += 1
  Packet { id: @packets_sent - 1, cells: cells_for(size, @cell_size), sent_at: @now, contents }
}

inline fn Switch.push(edit self, input: Port, output: Port, take packet: Packet) {
  proved require input < @ports and output < @ports

  if @queues.cells(input, output) == 0 {
    @requests.raise(input, output, packet.id, packet.cells, packet.contents is :multicast(_))
  }

  @queues.push(input, output, packet)
}

// Pairs inputs with outputs, and moves a cell across each pair.
pub fn Switch.tick(edit self) -> ignorable Tick {
  matching = @arbiter.match_ports(@requests, @rounds)
  @now += 1

  // Whether a cell is its packet's last is too hard to predict to branch on, so it goes in a set.
  var crossings = List<Crossing>(), finished = no_ports
  crossings.reserve_exact(matching.outputs.count())
  for output in matching.outputs.members() {
    invariant every o: Port {
      if _rest.left.has(o) or finished.has(o) { matching.outputs.has(o) }
    }

    input = matching.source[output]
    Head { packet, cell, cells } = @requests.advance(input, output)
    crossings.push(Crossing { input, output, packet, cell })
    finished.add_if(output, cell + 1 == cells)
  }

  var deliveries = List<Delivery>()
  deliveries.reserve_exact(finished.count())
  for output in finished.members() { @queues.prefetch_first(matching.source[output], output) }
  for output in finished.members() {
    invariant every o: Port {
      if _rest.left.has(o) { finished.has(o) }
    }

    deliveries.push(@deliver(matching.source[output], output))
  }

  Tick { crossings, deliveries, rounds: matching.rounds }
}

// Hands over a packet whose last cell has crossed, and requests for the one behind it.
inline fn Switch.deliver(edit self, input: Port, output: Port) -> Delivery {
  proved require input < @ports and output < @ports

  Packet { id, cells, sent_at, contents } = @queues.pop(input, output)
  if @queues.first(input, output) is some(next) {
    @requests.raise(input, output, next.id, next.cells, next.contents is :multicast(_))
  } else {
    @requests.withdraw(input, output)
  }

  wait = @now - sent_at - cells
  @waits.record(wait)
  bytes = contents.into_bytes()
  bytes.prefetch(0)  // The caller is about to read them, or to free them.
  Delivery { input, output, packet: id, bytes, cells, sent_at, wait }
}

// The cells that an input holds for an output. Queues have no limit, so to model a finite buffer,
// look at this before you send.
pub fn Switch.queued_cells(self, input: Int, output: Int) -> Int fails Problem {
  (from, to) = (@input_port(input), @output_port(output))
  @queues.cells(from, to) - @requests.crossed(from, to)
}

// Whether everything that was sent has been delivered.
pub fn Switch.is_empty(self) -> Bool { @requests.is_empty() }

// Forgets the waits so far, as after a warm-up. Packets that are still queued keep their whole
// wait.
pub fn Switch.reset_waits(edit self) { @waits = Waits.new() }

fn Switch.input_port(self, input: Int) -> Port {
  if not (0 <= input < @ports) { fail Problem.no_such_input(input) }
  input
}

fn Switch.output_port(self, output: Int) -> Port {
  if not (0 <= output < @ports) { fail Problem.no_such_output(output) }
  output
}
