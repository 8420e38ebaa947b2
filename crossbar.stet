// A simulated crossbar switch of up to 64 ports.
//
// Each input keeps a queue for every output, so a crowded output doesn't hold up the traffic for
// the others. Packets cross a cell at a time, and each tick pairs inputs with outputs by rounds of
// request, grant and accept, with rotating priorities (iSLIP).

pub module

import ./arbiter { Arbiter, Requests }
import ./port_set { Port, PortSet, max_ports, no_ports }
import ./queue { Arrival, Multicast, Packet, Queue, cells_for }
import ./waits

// A switch has this many inputs, and as many outputs. Each side is numbered from 0.
pub type PortCount = Int where 1 <= it <= max_ports

// The bytes that one cell carries, which is at least 1.
pub type CellSize = queue.CellSize

// How many rounds a tick may take: `:to_completion`, or `:at_most(n)` for an n of at least 1.
pub type Rounds = arbiter.Rounds
pub type RoundLimit = arbiter.RoundLimit

// Exact statistics of waiting times. A switch keeps one for all of its deliveries. For a single
// output or flow, make your own with `Waits.new()`, and `record` each delivery's wait.
pub type Waits = waits.Waits
pub type Percent = waits.Percent

pub type Problem = no_such_input(Int) | no_such_output(Int) | no_outputs

Problem is Shown {
  fn text(self) -> Text {
    match self {
      :no_such_input(input) => "the switch has no input {input}"
      :no_such_output(output) => "the switch has no output {output}"
      :no_outputs => "a packet needs at least one output"
    }
  }
}

// One cell, taken by one output. A cell that several outputs take has a Crossing for each.
pub data Crossing {
  input: Int,
  output: Int,
  // The number that `send` or `multicast` returned.
  packet: Int,
  // The cell's position in that packet, from 0.
  cell: Int,
}

// A packet whose last cell has reached an output.
pub data Delivery {
  input: Int,
  output: Int,
  // The number that `send` or `multicast` returned.
  packet: Int,
  bytes: List<u8>,
  cells: Int,
  // The switch's `now` when the packet was sent.
  sent_at: Int,
  // The ticks since then in which none of its cells crossed to this output. It took `wait + cells`
  // ticks in all.
  wait: Int,
}

// What happened in one tick. Both lists are in order of output.
pub data Tick {
  crossings: List<Crossing>,
  deliveries: List<Delivery>,
  // The rounds that added to the matching.
  rounds: Int,
}

pub type Switch {
  pub readonly ports: PortCount,
  pub readonly cell_size: CellSize,
  pub readonly rounds: Rounds,
  // The ticks so far.
  pub readonly now: Int,
  // The waits of the deliveries so far. A multicast packet counts once for each output.
  pub readonly waits: Waits,
  packets_sent: Int,
  multicast_cells_sent: Int,
  // One for each pair of ports, at `queue_index`.
  queues: List<Queue>,
  requests: Requests,
  arbiter: Arbiter,
}

pub fn Switch.new(
  ports: PortCount,
  cell_size: CellSize = 64,
  rounds: Rounds = :to_completion,
) -> Switch {
  Switch {
    ports,
    cell_size,
    rounds,
    now: 0,
    waits: Waits.new(),
    packets_sent: 0,
    multicast_cells_sent: 0,
    queues: List.filled_by(ports * ports, _ => Queue.new()),
    requests: Requests.new(),
    arbiter: Arbiter.new(),
  }
}

// Queues a packet, and returns its number. Packets are numbered from 0, in the order they're sent.
// Its first cell can cross in the next tick.
pub fn Switch.send(edit self, input: Int, output: Int, bytes: [u8]) -> ignorable Int fails Problem {
  from = @input_port(input)
  @enqueue(from, PortSet.only(@output_port(output)), bytes)
}

// Like `send`, for a packet that goes to several outputs. Each gets one copy, even if it's listed
// twice. Outputs that are ready for a cell take it in the same tick, and the rest take it later.
pub fn Switch.multicast(edit self, input: Int, outputs: [Int], bytes: [u8]) -> ignorable Int
    fails Problem {
  from = @input_port(input)
  var to = no_ports
  for output in outputs { to.add(@output_port(output)) }
  if to.is_empty() { fail :no_outputs }
  @enqueue(from, to, bytes)
}

fn Switch.enqueue(edit self, input: Port, outputs: PortSet, bytes: [u8]) -> Int {
  id = @packets_sent
  @packets_sent += 1
  cells = cells_for(bytes.size, @cell_size)
  if outputs.count() == 1 {
    @push(input, outputs.first_from(0), Packet {
      id,
      contents: :unicast(bytes),
      cells,
      sent_at: @now,
    })

    return id
  }

  multicast = Multicast { bytes: Frozen.of(copy bytes), first_serial: @multicast_cells_sent }
  @multicast_cells_sent += cells
  for output in outputs.members() {
    @push(input, output, Packet { id, contents: :multicast(multicast), cells, sent_at: @now })
  }

  id
}

fn Switch.push(edit self, input: Port, output: Port, take packet: Packet) {
  edit queue = @queues[queue_index(@ports, input, output)]
  was_empty = queue.cells == 0
  queue.push(packet)
  if was_empty { @requests.raise(input, output, queue.next_serial()) }
}

// Pairs inputs with outputs, and moves a cell across each pair.
pub fn Switch.tick(edit self) -> ignorable Tick {
  matching = @arbiter.match_ports(@requests, @rounds)
  @now += 1

  var tick = Tick { crossings: [], deliveries: [], rounds: matching.rounds }
  tick.crossings.reserve_exact(matching.outputs.count())
  for output in matching.outputs.members() {
    input = matching.source[output]
    edit queue = @queues[queue_index(@ports, input, output)]
    moved = queue.move_cell(@cell_size)
    if queue.cells == 0 {
      @requests.withdraw(input, output)
    } else {
      @requests.raise(input, output, queue.next_serial())
    }

    tick.crossings.push(Crossing { input, output, packet: moved.packet, cell: moved.cell })

    Arrival { bytes, sent_at } = take moved.arrival else continue
    cells = moved.cell + 1
    wait = @now - sent_at - cells
    @waits.record(wait)
    tick.deliveries.push(Delivery {
      input,
      output,
      packet: moved.packet,
      bytes,
      cells,
      sent_at,
      wait,
    })
  }

  tick
}

// The cells that an input holds for an output. Queues have no limit, so to model a finite buffer,
// look at this before you send.
pub fn Switch.queued_cells(self, input: Int, output: Int) -> Int fails Problem {
  @queues[queue_index(@ports, @input_port(input), @output_port(output))].cells
}

// Whether everything that was sent has been delivered.
pub fn Switch.is_empty(self) -> Bool { @requests.is_empty() }

// Forgets the waits so far, as after a warm-up. Packets that are still queued keep their whole
// wait.
pub fn Switch.reset_waits(edit self) { @waits = Waits.new() }

fn Switch.input_port(self, input: Int) -> Port {
  if not (0 <= input < @ports) { fail Problem.no_such_input(input) }
  input
}

fn Switch.output_port(self, output: Int) -> Port {
  if not (0 <= output < @ports) { fail Problem.no_such_output(output) }
  output
}

fn queue_index(ports: PortCount, input: Port, output: Port) -> Int { input * ports + output }
