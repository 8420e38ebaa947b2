// The terms in which crossbar.stet says what a switch and its calls promise. None of them runs.
part of crossbar

// What a switch holds.

// The packets on their way from an input to an output, oldest first.
spec fn Switch.queued(self, input: Port, output: Port) -> [Packet] {
  @queues.packets(input, output)
}

// How many cells of the first of those have crossed.
spec fn Switch.crossed(self, input: Port, output: Port) -> Int {
  @requests.head(input, output).cell
}

spec fn mirrors(requests: Requests, queues: Queues, input: Port, output: Port) -> Bool {
  packets = queues.packets(input, output)
  head = requests.head(input, output)
  requests.has(input, output) == (packets.size > 0)
    and if packets.size > 0 {
      head.packet == packets[0].id
        and head.cells == packets[0].cells
        and 0 <= head.cell < head.cells
        and requests.group(input, output) == packets[0].contents.group()
    }
}

spec fn is_in_order(packets: [Packet], packets_sent: Int) -> Bool {
  every k in 0..packets.size {
    packets[k].cells >= 1
      and 0 <= packets[k].id < packets_sent
      and every earlier in 0..k { packets[earlier].id < packets[k].id }
  }
}

// An input's places.

// How many different cells an input has yet to send to one output or more.
spec fn Switch.cells_to_send(self, input: Port) -> Int {
  cells_held(@queues, @requests, input, @packets_sent)
}

spec fn cells_held(queues: Queues, requests: Requests, input: Port, packets_sent: Int) -> Int {
  opaque

  range_list(0, packets_sent).sum(id => cells_held_of(queues, requests, input, id))
}

// No packet has more, since that's the largest Size.
const most_cells = 1 << 56

spec fn cells_held_of(queues: Queues, requests: Requests, input: Port, id: Int) -> Int {
  opaque

  range_list(0, most_cells).count(cell => holds(queues, requests, input, id, cell))
}

spec fn holds(queues: Queues, requests: Requests, input: Port, id: Int, cell: Int) -> Bool {
  opaque

  any output: Port {
    owes(queues.packets(input, output), requests.head(input, output).cell, id, cell)
  }
}

// A queue has this cell of the packet numbered `id`, when `crossed` of its first packet's have
// gone.
spec fn owes(packets: [Packet], crossed: Int, id: Int, cell: Int) -> Bool {
  opaque

  any k in 0..packets.size {
    packets[k].id == id and (if k == 0 { crossed } else { 0 }) <= cell < packets[k].cells
  }
}

// What a send does.

spec fn Switch.has_outputs(self, outputs: PortSet) -> Bool {
  every output: Port {
    if outputs.has(output) { output < @ports }
  }
}

// Why an output dropped the last packet that was sent, if it did.
spec fn Switch.dropped(self, output: Port) -> DropReason? {
  ledger = @ledger else return none
  ledger.last.reason(output)
}

// Why an output would drop a packet of `size` bytes that an input sent to it now, if it would.
spec fn Switch.fate(self, input: Port, output: Port, size: Size) -> DropReason? {
  buffer = @buffer else return none
  free = buffer.size - @cells_to_send(input)
  waiting = cells_in(@queued(input, output)) - @crossed(input, output)
  buffer.fate(free, waiting, cells_for(size, @cell_size))
}

// A packet with the next number has been judged by each output that it `is_for`, on the state
// before. It has joined the end of the input's queue, once, for each of them that isn't reported to
// have dropped it. No other queue has changed, and no cell has moved.
spec fn Switch.has_queued(
  self,
  before: Switch,
  id: Int,
  input: Port,
  is_for: fn(Port) -> Bool,
  bytes: [u8],
) -> Bool {
  id == before.packets_sent
    and @packets_sent == id + 1
    and @now == before.now
    and (every o: Port {
      @dropped(o) == if is_for(o) { before.fate(input, o, bytes.size) } else { none }
    })
    and every i: Port, o: Port {
      was = before.queued(i, o)
      packets = @queued(i, o)
      @crossed(i, o) == before.crossed(i, o)
        and if i == input and is_for(o) and @dropped(o) is none {
          packets.size == was.size + 1
            and packets[..was.size] == was
            and packets[was.size].id == id
            and packets[was.size].contents.bytes() == bytes
            and is_group_for(
              packets[was.size].contents.group(),
              o,
              other => is_for(other) and @dropped(other) is none,
            )
            and packets[was.size].cells == cells_for(bytes.size, @cell_size)
            and packets[was.size].sent_at == @now
        } else {
          packets == was
        }
    }
}

// A packet that `output` accepted is multicast just if another output did too, and its group is
// then all that did.
spec fn is_group_for(group: PortSet?, output: Port, accepts: fn(Port) -> Bool) -> Bool {
  if group is some(members) {
    members.count() > 1 and every other: Port { members.has(other) == accepts(other) }
  } else {
    every other: Port { accepts(other) == (other == output) }
  }
}

// What a tick does.

spec fn Tick.pairs_up(self, input: Int, output: Int) -> Bool {
  any crossing in @crossings { crossing.input == input and crossing.output == output }
}

spec fn Tick.delivers(self, input: Int, output: Int) -> Bool {
  any delivery in @deliveries { delivery.input == input and delivery.output == output }
}

// A queue's first packet has moved on by a cell if the tick paired its ports. If that was its last
// cell, it has been delivered and has left the queue, and otherwise the queue is as it was.
spec fn has_moved(
  before: Switch,
  queues: Queues,
  requests: Requests,
  tick: Tick,
  input: Port,
  output: Port,
) -> Bool {
  packets = before.queued(input, output)
  crossed = before.crossed(input, output) + Int(tick.pairs_up(input, output))
  is_over = packets.size > 0 and crossed == packets[0].cells
  tick.delivers(input, output) == is_over
    and queues.packets(input, output) == (if is_over { packets[1..] } else { packets })
    and requests.head(input, output).cell == if is_over { 0 } else { crossed }
}

spec fn Switch.has_next(self, crossing: Crossing) -> Bool {
  0 <= crossing.input < @ports
    and 0 <= crossing.output < @ports
    and @queued(crossing.input, crossing.output).size > 0
    and crossing.packet == @queued(crossing.input, crossing.output)[0].id
    and crossing.cell == @crossed(crossing.input, crossing.output)
}

spec fn Delivery.is_first_in(self, queues: Queues, now: Int) -> Bool {
  0 <= @input < max_ports
    and 0 <= @output < max_ports
    and queues.packets(@input, @output).size > 0
    and @is_of(queues.packets(@input, @output)[0], @input, @output, now)
}

// It reports this packet, as it arrives when the clock has reached `now`.
spec fn Delivery.is_of(self, packet: Packet, input: Port, output: Port, now: Int) -> Bool {
  @input == input
    and @output == output
    and @packet == packet.id
    and @bytes == packet.contents.bytes()
    and @cells == packet.cells
    and @sent_at == packet.sent_at
    and @sent_at + @wait + @cells == now
}

// That no queue waits forever.

// The most ticks that may pass before the one in which a queue's next cell crosses.
spec fn Switch.ticks_left(self, input: Port, output: Port) -> Int {
  @arbiter.ticks_left(@requests, input, output)
}

// No queue that held a packet before has had its countdown raised.
spec fn Switch.keeps_countdowns(self, before: Switch) -> Bool {
  every input: Port, output: Port {
    if before.queued(input, output).size > 0 {
      @ticks_left(input, output) <= before.ticks_left(input, output)
    }
  }
}

// The pace of an input with no rival.

// In a tick that left an input with `cells_left`, one of its cells reached the last of its outputs,
// or else the input missed. It misses only when it has no sure ticks, and then has seven again.
spec fn keeps_pace(before: Switch, after: Arbiter, cells_left: Int, input: Port) -> Bool {
  finished = before.cells_to_send(input) - cells_left
  had = before.arbiter.sure_ticks(input)
  has = after.sure_ticks(input)

  // This 7 is the rule's own, and is what checks the arbiter's `give_way_limit`.
  (finished == 1 and has >= had - 1) or (finished == 0 and had <= 0 and has >= 7)
}

// Eight ticks in a row that each keep pace finish at least seven cells. `starts` and `ends` are the
// switch on either side of each. Other calls may come between, since they leave the arbiter alone.
internal proof fn finishes_seven_in_eight(starts: [Switch], ends: [Switch], input: Port) {
  require starts.size == 8 and ends.size == 8
  require every k in 1..8 { starts[k].arbiter == ends[k - 1].arbiter }
  require every k in 0..8 {
    keeps_pace(starts[k], ends[k].arbiter, ends[k].cells_to_send(input), input)
  }

  claim range_list(0, 8).sum(k => starts[k].cells_to_send(input) - ends[k].cells_to_send(input))
    >= 7

  misses_once_at_most(starts, ends, input, 8)
}
