// The work behind `send`, `multicast` and `would_drop`: judging a packet, and queuing it.
part of crossbar

// The outputs that a packet is for. It's unicast if there's just one, which has its own case so
// that `send` needn't make a set and search it. That would cost a switch with no buffer 1% to 2%.
type Fanout = nowhere | one(Port) | several(PortSet)

inline fn Fanout.of(outputs: PortSet) -> Fanout {
  claim every o: Port { result.outputs().has(o) == outputs.has(o) }
  claim if result is :several(group) { group.count() > 1 }

  proof if not outputs.is_empty() { has_one_member(outputs, outputs.first_from(0)) }
  if outputs.count() == 1 { return :one(outputs.first_from(0)) }
  if outputs.is_empty() { :nowhere } else { :several(outputs) }
}

inline fn Fanout.outputs(self) -> PortSet {
  match self {
    :nowhere => no_ports
    :one(output) => PortSet.only(output)
    :several(outputs) => outputs
  }
}

// Numbers a packet, and queues it for those of its outputs that accept it, as if it had been sent
// to them alone.
//
// It's `inline`, as `send` and `multicast` are, since a call costs a unicast packet about 2%.
inline fn Switch.admit(edit self, input: Port, fanout: Fanout, bytes: [u8]) -> Int {
  proved require input < @ports and @has_outputs(fanout.outputs())
  proved require if fanout is :several(group) { group.count() > 1 }
  claim @has_queued(old self, result, input, o => fanout.outputs().has(o), bytes)
  claim @keeps_countdowns(old self)

  var accepted = fanout
  if @buffer is not none {
    outputs = fanout.outputs()
    verdict = @judge(input, outputs, bytes.size)
    @ledger?.record(input, outputs, cells_for(bytes.size, @cell_size), verdict)
    accepted = Fanout.of(outputs.without(verdict.dropped()))
    proof accepted_packet_fits(old self, input, outputs, bytes.size, verdict, accepted.outputs())
  }

  // Each arm counts the cells for itself, since doing that first is about 1% slower.
  match accepted {
    :nowhere => {
      proof drop_takes_no_places(old self)
    }
    :one(output) => {
      // The queue is seldom in the cache, and can be loaded while the bytes are copied.
      @requests.prefetch(input, output)
      @queues.prefetch_chain(input, output)
      contents = Contents.unicast(bytes)
      cells = cells_for(bytes.size, @cell_size)
      packet = Packet { id: @packets_sent, cells, sent_at: @now, contents }
      spec sent = packet
      push(edit @queues, edit @requests, input, output, packet)
      proof send_takes_places(old self, @queues, @requests, input, accepted.outputs(), sent)
    }
    :several(group) => {
      contents = Contents.multicast(Frozen.of(Multicast { bytes, group }))
      cells = cells_for(bytes.size, @cell_size)
      packet = Packet { id: @packets_sent, cells, sent_at: @now, contents }
      spec sent = packet
      push_to_all(edit @queues, edit @requests, input, group, packet)
      proof send_takes_places(old self, @queues, @requests, input, group, sent)
    }
  }

  @packets_sent += 1
  prove every o: Port {
    accepted.outputs().has(o) == (fanout.outputs().has(o) and @dropped(o) is none)
  }

  proof longer_queues_keep_countdowns(old self, self)
  @packets_sent - 1
}

// Which of `outputs` would drop a packet of `size` bytes that was sent now.
//
// Being `simd` keeps it out of line. Inlined wherever a packet is sent, it slows the multicast runs
// in bench/main.stet by 2% to 4%.
simd fn Switch.judge(self, input: Port, outputs: PortSet, size: Size) -> Verdict {
  proved require input < @ports and @has_outputs(outputs)
  claim every output: Port {
    result.reason(output) == if outputs.has(output) { @fate(input, output, size) } else { none }
  }

  (some(buffer), some(ledger)) = (@buffer, @ledger) else return Verdict {}
  cells = cells_for(size, @cell_size)
  free = buffer.size - ledger.occupancy[input].used
  if cells > free { return Verdict { full: outputs } }

  var over_limit = no_ports
  for output in outputs.members() {
    invariant every o: Port {
      if _rest.left.has(o) { outputs.has(o) }
    }

    invariant every o: Port {
      over_limit.has(o)
        == (outputs.has(o) and not _rest.left.has(o) and @fate(input, o, size) is not none)
    }

    waiting = @cells_waiting(input, output)
    over_limit.add_if(output, not buffer.is_within_limit(free, waiting, cells))
  }

  Verdict { over_limit }
}

inline fn push_to_all(
  edit queues: Queues,
  edit requests: Requests,
  input: Port,
  outputs: PortSet,
  take packet: Packet,
) {
  proved require input < queues.ports and packet.cells >= 1
  proved require every o: Port {
    if outputs.has(o) {
      o < queues.ports and is_in_order(queues.packets(input, o), packet.id)
    }
  }

  proved require every i: Port, o: Port { mirrors(requests, queues, i, o) }
  claim has_pushed(old queues, old requests, queues, requests, input, outputs, packet)

  for output in outputs.members() {
    spec done = outputs.without(_rest.left)

    invariant every o: Port {
      if _rest.left.has(o) { outputs.has(o) }
    }

    invariant has_pushed(old queues, old requests, queues, requests, input, done, packet)

    push(edit queues, edit requests, input, output, packet)
  }
}

inline fn push(
  edit queues: Queues,
  edit requests: Requests,
  input: Port,
  output: Port,
  take packet: Packet,
) {
  proved require input < queues.ports and output < queues.ports
  proved require packet.cells >= 1 and is_in_order(queues.packets(input, output), packet.id)
  proved require mirrors(requests, queues, input, output)
  claim queues.packets(input, output) == (old queues).packets(input, output) + [packet]
  claim mirrors(requests, queues, input, output)
  claim requests.head(input, output).cell == (old requests).head(input, output).cell
  claim queues.differs_only_at(old queues, input, output)
  claim requests.differs_only_at(old requests, input, output)

  // Every packet has a cell, so a queue with no cells has no packets.
  prove cells_in(queues.packets(input, output)) >= queues.packets(input, output).size
  if queues.cells(input, output) == 0 {
    requests.raise(input, output, packet.id, packet.cells, packet.contents.group())
  }

  queues.push(input, output, packet)
}
