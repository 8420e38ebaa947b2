// The work behind `send`, `multicast` and `would_drop`: judging a packet, and queuing it.
part of crossbar

// Queues a packet for those of `outputs` that accept it, as if it had been sent to them alone.
fn Switch.offer(edit self, input: Port, outputs: PortSet, bytes: [u8]) -> Int {
  proved require input < @ports and @has_outputs(outputs)
  claim @has_queued(old self, result, input, o => outputs.has(o), bytes)
  claim @keeps_countdowns(old self)

  verdict = @judge(input, outputs, bytes.size)
  accepted = outputs.without(verdict.dropped())
  if accepted.is_empty() {
    proof drop_takes_no_places(self)
  } else {
    packet = @next_packet(bytes.size, contents_for(accepted, bytes))
    spec sent = packet
    push_to_all(edit @queues, edit @requests, input, accepted, packet)
    proof send_takes_places(old self, @queues, @requests, input, accepted, sent)
  }

  if edit @ledger is some(ledger) {
    ledger.record(input, outputs, cells_for(bytes.size, @cell_size), verdict)
  }

  @packets_sent += 1
  prove every o: Port { accepted.has(o) == (outputs.has(o) and @dropped(o) is none) }
  proof longer_queues_keep_countdowns(old self, self)
  @packets_sent - 1
}

// Which of `outputs` would drop a packet of `size` bytes that was sent now.
inline fn Switch.judge(self, input: Port, outputs: PortSet, size: Size) -> Verdict {
  proved require input < @ports and @has_outputs(outputs)
  claim every output: Port {
    result.reason(output) == if outputs.has(output) { @fate(input, output, size) } else { none }
  }

  (some(buffer), some(ledger)) = (@buffer, @ledger) else return Verdict {}
  cells = cells_for(size, @cell_size)
  free = buffer.size - ledger.occupancy[input].used
  if cells > free { return Verdict { full: outputs } }

  var over_limit = no_ports
  for output in outputs.members() {
    invariant every o: Port {
      if _rest.left.has(o) { outputs.has(o) }
    }

    invariant every o: Port {
      over_limit.has(o)
        == (outputs.has(o) and not _rest.left.has(o) and @fate(input, o, size) is not none)
    }

    waiting = @cells_waiting(input, output)
    over_limit.add_if(output, not buffer.is_within_limit(free, waiting, cells))
  }

  Verdict { over_limit }
}

inline fn Switch.next_packet(self, size: Size, take contents: Contents) -> Packet {
  Packet { id: @packets_sent, cells: cells_for(size, @cell_size), sent_at: @now, contents }
}

inline fn contents_for(outputs: PortSet, bytes: [u8]) -> Contents {
  proved require not outputs.is_empty()
  claim result.bytes() == bytes
  claim every o: Port {
    if outputs.has(o) { is_group_for(result.group(), o, other => outputs.has(other)) }
  }

  proof has_one_member(outputs, outputs.first_from(0))
  if outputs.count() == 1 { return :unicast(bytes) }
  :multicast(Frozen.of(Multicast { bytes, group: outputs }))
}

inline fn push_to_all(
  edit queues: Queues,
  edit requests: Requests,
  input: Port,
  outputs: PortSet,
  take packet: Packet,
) {
  proved require input < queues.ports and packet.cells >= 1 and not outputs.is_empty()
  proved require every o: Port {
    if outputs.has(o) {
      o < queues.ports and is_in_order(queues.packets(input, o), packet.id)
    }
  }

  proved require every i: Port, o: Port { mirrors(requests, queues, i, o) }
  claim has_pushed(old queues, old requests, queues, requests, input, outputs, packet)

  // The only output can have the packet itself, where the loop would copy a unicast one's bytes.
  if outputs.count() == 1 {
    proof has_one_member(outputs, outputs.first_from(0))
    push(edit queues, edit requests, input, outputs.first_from(0), packet)
    return
  }

  for output in outputs.members() {
    spec done = outputs.without(_rest.left)

    invariant every o: Port {
      if _rest.left.has(o) { outputs.has(o) }
    }

    invariant has_pushed(old queues, old requests, queues, requests, input, done, packet)

    push(edit queues, edit requests, input, output, packet)
  }
}

inline fn push(
  edit queues: Queues,
  edit requests: Requests,
  input: Port,
  output: Port,
  take packet: Packet,
) {
  proved require input < queues.ports and output < queues.ports
  proved require packet.cells >= 1 and is_in_order(queues.packets(input, output), packet.id)
  proved require mirrors(requests, queues, input, output)
  claim queues.packets(input, output) == (old queues).packets(input, output) + [packet]
  claim mirrors(requests, queues, input, output)
  claim requests.head(input, output).cell == (old requests).head(input, output).cell
  claim queues.differs_only_at(old queues, input, output)
  claim requests.differs_only_at(old requests, input, output)

  // Every packet has a cell, so a queue with no cells has no packets.
  prove cells_in(queues.packets(input, output)) >= queues.packets(input, output).size
  if queues.cells(input, output) == 0 {
    requests.raise(input, output, packet.id, packet.cells, packet.contents.group())
  }

  queues.push(input, output, packet)
}
