// Why the ledger's places in use are the cells that an input still has to send.
part of crossbar

// Two of an input's queues agree about the packets in the first. A packet is in the second only if
// it's for that output too, and then it is unless that output has moved past it.
spec fn copies_agree(packets: [Packet], others: [Packet], other: Port) -> Bool {
  opaque

  every packet in packets {
    is_shared = packet.contents.group() is some(group) and group.has(other)
    (every twin in others {
      if twin.id == packet.id { is_shared and twin.cells == packet.cells }
    })
      and if is_shared and others.size > 0 and others[0].id <= packet.id {
        any twin in others { twin.id == packet.id }
      }
  }
}

spec fn all_copies_agree(queues: Queues, input: Port) -> Bool {
  opaque

  every a: Port, b: Port {
    a == b or copies_agree(queues.packets(input, a), queues.packets(input, b), b)
  }
}

proof fn counts_first(count: Int, limit: Int, f: fn(Int) -> Bool) {
  require 0 <= count <= limit, every n in 0..limit { f(n) == (n < count) }
  claim range_list(0, limit).count(f) == count

  count_join(range_list(0, count), range_list(count, limit), f)
}

// Sending.

proof fn push_keeps_agreeing(
  packets: [Packet],
  others: [Packet],
  other: Port,
  packet: Packet,
  joins: Bool,
  joins_other: Bool,
) {
  require copies_agree(packets, others, other)
  require is_in_order(packets, packet.id) and is_in_order(others, packet.id)
  require if joins {
    joins_other == (packet.contents.group() is some(group) and group.has(other))
  }

  claim copies_agree(
    if joins { packets + [packet] } else { packets },
    if joins_other { others + [packet] } else { others },
    other,
  )
}

// `accepted` have queued the next packet, and it has taken a place for each of its cells.
proof fn send_takes_places_at(
  before: Switch,
  queues: Queues,
  requests: Requests,
  from: Port,
  accepted: PortSet,
  packet: Packet,
  input: Port,
) {
  require packet.id == before.packets_sent
  require has_pushed(before.queues, before.requests, queues, requests, from, accepted, packet)
  require every o: Port {
    if accepted.has(o) {
      is_group_for(packet.contents.group(), o, other => accepted.has(other))
    }
  }

  claim all_copies_agree(queues, input)
  claim cells_held(queues, requests, input, packet.id + 1)
    == before.cells_to_send(input)
      + if input == from and not accepted.is_empty() { packet.cells } else { 0 }

  prove all_copies_agree(before.queues, input)
  prove every a: Port, b: Port {
    a == b or copies_agree(queues.packets(input, a), queues.packets(input, b), b)
  } by {
    if a != b {
      joins = input == from and accepted.has(a)
      joins_other = input == from and accepted.has(b)
      push_keeps_agreeing(
        before.queued(input, a),
        before.queued(input, b),
        b,
        packet,
        joins,
        joins_other,
      )
    }
  }

  prove every id in 0..packet.id {
    cells_held_of(queues, requests, input, id)
      == cells_held_of(before.queues, before.requests, input, id)
  } by {
    prove every cell in 0..most_cells {
      holds(queues, requests, input, id, cell)
        == holds(before.queues, before.requests, input, id, cell)
    } by {
      send_holds(before, queues, requests, from, accepted, packet, input, id, cell)
    }
  }

  added = if input == from and not accepted.is_empty() { packet.cells } else { 0 }
  prove every cell in 0..most_cells {
    holds(queues, requests, input, packet.id, cell) == (cell < added)
  } by {
    send_holds(before, queues, requests, from, accepted, packet, input, packet.id, cell)
  }

  counts_first(added, most_cells, cell => holds(queues, requests, input, packet.id, cell))
  prove cells_held_of(queues, requests, input, packet.id) == added
  sum_same(
    range_list(0, packet.id),
    id => cells_held_of(queues, requests, input, id),
    id => cells_held_of(before.queues, before.requests, input, id),
  )
}

proof fn send_takes_places(
  before: Switch,
  queues: Queues,
  requests: Requests,
  from: Port,
  accepted: PortSet,
  packet: Packet,
) {
  require packet.id == before.packets_sent
  require has_pushed(before.queues, before.requests, queues, requests, from, accepted, packet)
  require every o: Port {
    if accepted.has(o) {
      is_group_for(packet.contents.group(), o, other => accepted.has(other))
    }
  }

  claim every input: Port {
    all_copies_agree(queues, input)
      and cells_held(queues, requests, input, packet.id + 1)
        == before.cells_to_send(input)
          + if input == from and not accepted.is_empty() { packet.cells } else { 0 }
  } by {
    send_takes_places_at(before, queues, requests, from, accepted, packet, input)
  }
}

proof fn accepted_packet_fits(
  before: Switch,
  input: Port,
  outputs: PortSet,
  size: Size,
  verdict: Verdict,
  accepted: PortSet,
) {
  require every o: Port {
    verdict.reason(o) == if outputs.has(o) { before.fate(input, o, size) } else { none }
  }

  require every o: Port { accepted.has(o) == outputs.without(verdict.dropped()).has(o) }
  claim every o: Port {
    accepted.has(o) == (outputs.has(o) and verdict.reason(o) is none)
  }

  claim if before.buffer is some(buffer) and not accepted.is_empty() {
    before.cells_to_send(input) + cells_for(size, before.cell_size) <= buffer.size
  }
}

proof fn drop_takes_no_places(switch: Switch) {
  claim every input: Port {
    if switch.buffer is not none {
      cells_held(switch.queues, switch.requests, input, switch.packets_sent + 1)
        == switch.cells_to_send(input)
    }
  }

  packet = Packet { id: switch.packets_sent, cells: 1, sent_at: 0, contents: :unicast([]) }
  send_takes_places(switch, switch.queues, switch.requests, 0, no_ports, packet)
}

proof fn send_holds(
  before: Switch,
  queues: Queues,
  requests: Requests,
  from: Port,
  accepted: PortSet,
  packet: Packet,
  input: Port,
  id: Int,
  cell: Int,
) {
  require packet.id == before.packets_sent
  require has_pushed(before.queues, before.requests, queues, requests, from, accepted, packet)
  claim holds(queues, requests, input, id, cell)
    == if id == packet.id {
      input == from and not accepted.is_empty() and 0 <= cell < packet.cells
    } else {
      holds(before.queues, before.requests, input, id, cell)
    }

  prove every o: Port {
    owes(queues.packets(input, o), requests.head(input, o).cell, id, cell)
      == if id == packet.id {
        input == from and accepted.has(o) and 0 <= cell < packet.cells
      } else {
        owes(before.queued(input, o), before.crossed(input, o), id, cell)
      }
  }
}

// Ticking.

proof fn crossing_owes(packets: [Packet], crossed: Int, packets_sent: Int, id: Int, cell: Int) {
  require packets.size > 0 and 0 <= crossed < packets[0].cells
  require is_in_order(packets, packets_sent)

  spec is_over = crossed + 1 == packets[0].cells
  claim (if is_over {
    owes(packets[1..], 0, id, cell)
  } else {
    owes(packets, crossed + 1, id, cell)
  }) == (owes(packets, crossed, id, cell) and not (id == packets[0].id and cell == crossed))
}

proof fn pop_keeps_agreeing(
  packets: [Packet],
  others: [Packet],
  other: Port,
  packets_sent: Int,
  pops: Bool,
  pops_other: Bool,
) {
  require copies_agree(packets, others, other) and is_in_order(others, packets_sent)
  require (if pops { packets.size > 0 }) and if pops_other { others.size > 0 }
  claim copies_agree(
    if pops { packets[1..] } else { packets },
    if pops_other { others[1..] } else { others },
    other,
  )
}

// Another queue owes the cell that's next in this one just if the packet is for its output too, and
// its own next cell is no newer.
proof fn heads_tell(before: Switch, input: Port, output: Port, other: Port) {
  require other != output and before.requests.has(input, output)

  spec head = before.requests.head(input, output)
  claim owes(before.queued(input, other), before.crossed(input, other), head.packet, head.cell)
    == has_yet_to_take(before.requests, input, output, other)

  prove is_in_order(before.queued(input, other), before.packets_sent)
  prove all_copies_agree(before.queues, input)
  prove copies_agree(before.queued(input, output), before.queued(input, other), other)
}

spec fn has_ticked(
  before: Switch,
  queues: Queues,
  requests: Requests,
  tick: Tick,
  matching: Matching,
  input: Port,
) -> Bool {
  every o: Port {
    has_moved(before, queues, requests, tick, input, o)
      and tick.pairs_up(input, o) == matching.pairs_up(input, o)
      and if matching.pairs_up(input, o) { before.requests.has(input, o) }
  }
}

proof fn tick_owes(
  before: Switch,
  queues: Queues,
  requests: Requests,
  tick: Tick,
  matching: Matching,
  input: Port,
  output: Port,
  id: Int,
  cell: Int,
) {
  require has_ticked(before, queues, requests, tick, matching, input)

  spec head = before.requests.head(input, output)
  claim owes(queues.packets(input, output), requests.head(input, output).cell, id, cell)
    == (owes(before.queued(input, output), head.cell, id, cell)
      and not (matching.pairs_up(input, output) and id == head.packet and cell == head.cell))

  prove mirrors(before.requests, before.queues, input, output)
  if matching.pairs_up(input, output) {
    crossing_owes(before.queued(input, output), head.cell, before.packets_sent, id, cell)
  }
}

// Only the cell that crossed to `output` can have left the input, and it has unless it's needed.
proof fn tick_holds(
  before: Switch,
  queues: Queues,
  requests: Requests,
  tick: Tick,
  matching: Matching,
  input: Port,
  output: Port,
  id: Int,
  cell: Int,
) {
  require has_ticked(before, queues, requests, tick, matching, input)
  require matching.pairs_up(input, output)
  require matching.offers_one_cell_each(before.requests)

  spec head = before.requests.head(input, output)
  claim if id == head.packet and cell == head.cell {
    holds(before.queues, before.requests, input, id, cell)
      and holds(queues, requests, input, id, cell)
        == is_needed_later(before.requests, matching, input, output)
  } else {
    holds(queues, requests, input, id, cell)
      == holds(before.queues, before.requests, input, id, cell)
  }

  prove owes(before.queued(input, output), head.cell, head.packet, head.cell)
  prove every o: Port {
    owes(queues.packets(input, o), requests.head(input, o).cell, id, cell)
      == if id == head.packet and cell == head.cell {
        has_yet_to_take(before.requests, input, output, o) and not matching.pairs_up(input, o)
      } else {
        owes(before.queued(input, o), before.crossed(input, o), id, cell)
      }
  } by {
    tick_owes(before, queues, requests, tick, matching, input, o, id, cell)
    if o != output { heads_tell(before, input, output, o) }
  }
}

proof fn paired_input_holds(
  before: Switch,
  queues: Queues,
  requests: Requests,
  tick: Tick,
  matching: Matching,
  input: Port,
  output: Port,
) {
  require has_ticked(before, queues, requests, tick, matching, input)
  require matching.pairs_up(input, output)
  require matching.offers_one_cell_each(before.requests)

  claim cells_held(queues, requests, input, before.packets_sent)
    == before.cells_to_send(input)
      - Int(not is_needed_later(before.requests, matching, input, output))

  head = before.requests.head(input, output)
  prove mirrors(before.requests, before.queues, input, output)
  prove is_in_order(before.queued(input, output), before.packets_sent)
  prove every id in 0..before.packets_sent {
    id == head.packet
      or cells_held_of(queues, requests, input, id)
        == cells_held_of(before.queues, before.requests, input, id)
  } by {
    if id != head.packet {
      prove every cell in 0..most_cells {
        holds(queues, requests, input, id, cell)
          == holds(before.queues, before.requests, input, id, cell)
      } by {
        tick_holds(before, queues, requests, tick, matching, input, output, id, cell)
      }
    }
  }

  prove every cell in 0..most_cells {
    cell == head.cell
      or holds(queues, requests, input, head.packet, cell)
        == holds(before.queues, before.requests, input, head.packet, cell)
  } by {
    tick_holds(before, queues, requests, tick, matching, input, output, head.packet, cell)
  }

  tick_holds(before, queues, requests, tick, matching, input, output, head.packet, head.cell)
  count_differs_at(
    range_list(0, most_cells),
    head.cell,
    cell => holds(queues, requests, input, head.packet, cell),
    cell => holds(before.queues, before.requests, input, head.packet, cell),
  )

  sum_differs_at(
    range_list(0, before.packets_sent),
    head.packet,
    id => cells_held_of(queues, requests, input, id),
    id => cells_held_of(before.queues, before.requests, input, id),
  )
}

proof fn idle_input_holds(
  before: Switch,
  queues: Queues,
  requests: Requests,
  tick: Tick,
  matching: Matching,
  input: Port,
) {
  require has_ticked(before, queues, requests, tick, matching, input)
  require not matching.uses_input(input)
  claim cells_held(queues, requests, input, before.packets_sent) == before.cells_to_send(input)

  prove every id in 0..before.packets_sent {
    cells_held_of(queues, requests, input, id)
      == cells_held_of(before.queues, before.requests, input, id)
  } by {
    prove every cell in 0..most_cells {
      holds(queues, requests, input, id, cell)
        == holds(before.queues, before.requests, input, id, cell)
    } by {
      prove every o: Port {
        owes(queues.packets(input, o), requests.head(input, o).cell, id, cell)
          == owes(before.queued(input, o), before.crossed(input, o), id, cell)
      }
    }
  }
}

proof fn tick_keeps_agreeing(
  before: Switch,
  queues: Queues,
  requests: Requests,
  tick: Tick,
  matching: Matching,
  input: Port,
) {
  require has_ticked(before, queues, requests, tick, matching, input)
  claim all_copies_agree(queues, input)

  prove all_copies_agree(before.queues, input)
  prove every a: Port, b: Port {
    a == b or copies_agree(queues.packets(input, a), queues.packets(input, b), b)
  } by {
    if a != b {
      pop_keeps_agreeing(
        before.queued(input, a),
        before.queued(input, b),
        b,
        before.packets_sent,
        tick.delivers(input, a),
        tick.delivers(input, b),
      )
    }
  }
}

proof fn tick_frees_places(
  before: Switch,
  queues: Queues,
  requests: Requests,
  tick: Tick,
  matching: Matching,
  is_freed: Bool,
  input: Port,
) {
  require has_ticked(before, queues, requests, tick, matching, input)
  require matching.offers_one_cell_each(before.requests)
  require tells_if_freed(before.requests, matching, input, is_freed)
  claim cells_held(queues, requests, input, before.packets_sent)
    == before.cells_to_send(input) - Int(is_freed)

  if not matching.uses_input(input) {
    idle_input_holds(before, queues, requests, tick, matching, input)
  }

  prove every output: Port {
    if matching.pairs_up(input, output) {
      cells_held(queues, requests, input, before.packets_sent)
        == before.cells_to_send(input)
          - Int(not is_needed_later(before.requests, matching, input, output))
    }
  } by {
    paired_input_holds(before, queues, requests, tick, matching, input, output)
  }
}
