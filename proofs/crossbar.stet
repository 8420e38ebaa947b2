// What a send and the two halves of a tick do, from which the switch's claims follow.
part of crossbar

// The packet has joined the end of the input's queue for each of `done`, and nothing else has
// moved.
spec fn has_pushed(
  old_queues: Queues,
  old_requests: Requests,
  queues: Queues,
  requests: Requests,
  input: Port,
  done: PortSet,
  packet: Packet,
) -> Bool {
  queues.ports == old_queues.ports and every i: Port, o: Port {
    was = old_queues.packets(i, o)
    queues.packets(i, o) == (if i == input and done.has(o) { was + [packet] } else { was })
      and requests.head(i, o).cell == old_requests.head(i, o).cell
      and mirrors(requests, queues, i, o)
  }
}

// A cell has crossed to each of `done`, and `finished` has those at which it was a packet's last.
spec fn has_crossed(
  before: Requests,
  after: Requests,
  matching: Matching,
  done: PortSet,
  finished: PortSet,
) -> Bool {
  (every input: Port, output: Port {
    was = before.head(input, output)
    head = after.head(input, output)
    after.has(input, output) == before.has(input, output)
      and after.group(input, output) == before.group(input, output)
      and head.packet == was.packet
      and head.cells == was.cells
      and head.cell == was.cell + Int(done.has(output) and matching.source[output] == input)
  })
    and every output: Port {
      was = before.head(matching.source[output], output)
      finished.has(output) == (done.has(output) and was.cell + 1 == was.cells)
    }
}

// There's a crossing for each of `done`, in order, with the cell that was next in `before`.
spec fn lists_crossings(
  crossings: [Crossing],
  before: Requests,
  matching: Matching,
  done: PortSet,
) -> Bool {
  (every crossing in crossings {
    0 <= crossing.output < max_ports
      and done.has(crossing.output)
      and crossing.input == matching.source[crossing.output]
      and crossing.packet == before.head(crossing.input, crossing.output).packet
      and crossing.cell == before.head(crossing.input, crossing.output).cell
  })
    and (every output: Port {
      if done.has(output) {
        any crossing in crossings { crossing.output == output }
      }
    })
    and every k in 0..crossings.size {
      every earlier in 0..k { crossings[earlier].output < crossings[k].output }
    }
}

spec fn can_deliver(queues: Queues, matching: Matching, finished: PortSet) -> Bool {
  every output: Port {
    packets = queues.packets(matching.source[output], output)
    if finished.has(output) {
      packets.size > 0 and every packet in packets { packet.cells >= 1 }
    }
  }
}

// The first packet for each of `done` has left its queue, whose request is now for the next one.
spec fn has_delivered(
  old_queues: Queues,
  old_requests: Requests,
  queues: Queues,
  requests: Requests,
  matching: Matching,
  done: PortSet,
) -> Bool {
  queues.ports == old_queues.ports and every input: Port, output: Port {
    was = old_queues.packets(input, output)
    if done.has(output) and matching.source[output] == input {
      was.size > 0
        and queues.packets(input, output) == was[1..]
        and requests.head(input, output).cell == 0
        and mirrors(requests, queues, input, output)
    } else {
      queues.packets(input, output) == was and requests.agrees_at(old_requests, input, output)
    }
  }
}

// There's a delivery for each of `done`, in order, with the packet that was first in `before`.
spec fn lists_deliveries(
  deliveries: [Delivery],
  before: Queues,
  matching: Matching,
  done: PortSet,
  now: Int,
) -> Bool {
  (every delivery in deliveries {
    delivery.is_first_in(before, now)
      and done.has(delivery.output)
      and delivery.input == matching.source[delivery.output]
  })
    and (every output: Port {
      if done.has(output) {
        any delivery in deliveries { delivery.output == output }
      }
    })
    and every k in 0..deliveries.size {
      every earlier in 0..k { deliveries[earlier].output < deliveries[k].output }
    }
}

spec fn is_requested(matching: Matching, requests: Requests) -> Bool {
  every output: Port {
    if matching.outputs.has(output) { requests.has(matching.source[output], output) }
  }
}

// `advanced` is the requests between the tick's halves, and `queues` and `requests` are at its end.
proof fn moves_every_queue(
  before: Switch,
  advanced: Requests,
  queues: Queues,
  requests: Requests,
  tick: Tick,
  matching: Matching,
  finished: PortSet,
) {
  require is_requested(matching, before.requests)
  require has_crossed(before.requests, advanced, matching, matching.outputs, finished)
  require has_delivered(before.queues, advanced, queues, requests, matching, finished)
  require lists_crossings(tick.crossings, before.requests, matching, matching.outputs)
  require lists_deliveries(tick.deliveries, before.queues, matching, finished, before.now + 1)
  claim every input: Port, output: Port {
    mirrors(requests, queues, input, output)
      and is_in_order(queues.packets(input, output), before.packets_sent)
      and has_moved(before, queues, requests, tick, input, output)
  } by {
    prove mirrors(before.requests, before.queues, input, output)
  }
}

// What a tick leaves at each input: copies that still agree, its pace, and its places in use.
proof fn settles_every_input(
  before: Switch,
  after: Arbiter,
  queues: Queues,
  requests: Requests,
  tick: Tick,
  matching: Matching,
) {
  require is_requested(matching, before.requests) and matching.offers_one_cell_each(before.requests)
  require after.has_kept_pace(before.arbiter, before.requests, matching.outputs)
  require every input: Port { has_ticked(before, queues, requests, tick, matching, input) }

  claim every input: Port { all_copies_agree(queues, input) } by {
    tick_keeps_agreeing(before, queues, requests, tick, matching, input)
  }

  claim every input: Port {
    if before.requests.is_unrivaled(input) {
      keeps_pace(before, after, cells_held(queues, requests, input, before.packets_sent), input)
    }
  } by {
    tick_keeps_pace(before, after, queues, requests, tick, matching, input)
  }

  claim every input: Port {
    cells_held(queues, requests, input, before.packets_sent)
      == before.cells_to_send(input) - Int(inputs_freeing(before.requests, matching).has(input))
  } by {
    is_freed = inputs_freeing(before.requests, matching).has(input)
    tick_frees_places(before, queues, requests, tick, matching, is_freed, input)
  }
}

proof fn crosses_next_cells(before: Switch, tick: Tick, matching: Matching) {
  require is_requested(matching, before.requests)
  require matching.offers_one_cell_each(before.requests)
  require lists_crossings(tick.crossings, before.requests, matching, matching.outputs)
  claim tick.crossings.is_empty() == matching.outputs.is_empty()
  claim every crossing in tick.crossings { before.has_next(crossing) }

  claim every a in tick.crossings {
    every b in tick.crossings {
      if a.input == b.input { a.packet == b.packet and a.cell == b.cell }
    }
  }
}

proof fn leaves_no_idle_pair(before: Switch, tick: Tick, matching: Matching) {
  require every input: Port, output: Port {
    if before.requests.has(input, output) {
      matching.outputs.has(output) or matching.uses_input(input)
    }
  }

  require lists_crossings(tick.crossings, before.requests, matching, matching.outputs)
  claim every input: Port, output: Port {
    if before.queued(input, output).size > 0 {
      any crossing in tick.crossings { crossing.input == input or crossing.output == output }
    }
  }
}

proof fn nothing_overtakes(before: Switch, queues: Queues, requests: Requests, tick: Tick) {
  require every delivery in tick.deliveries { delivery.is_first_in(before.queues, before.now + 1) }
  require every input: Port, output: Port {
    has_moved(before, queues, requests, tick, input, output)
  }

  claim every delivery in tick.deliveries {
    delivery.packet < before.packets_sent
      and every packet in queues.packets(delivery.input, delivery.output) {
        delivery.packet < packet.id
      }
  } by {
    prove has_moved(before, queues, requests, tick, delivery.input, delivery.output)
  }
}

proof fn counts_down(
  before: Switch,
  after: Arbiter,
  advanced: Requests,
  queues: Queues,
  requests: Requests,
  tick: Tick,
  matching: Matching,
  finished: PortSet,
) {
  require after.has_taken_turns(before.arbiter, before.requests, matching)
  require is_requested(matching, before.requests)
  require has_crossed(before.requests, advanced, matching, matching.outputs, finished)
  require has_delivered(before.queues, advanced, queues, requests, matching, finished)
  require lists_crossings(tick.crossings, before.requests, matching, matching.outputs)
  claim every input: Port, output: Port {
    if before.queued(input, output).size > 0 and not tick.pairs_up(input, output) {
      after.ticks_left(requests, input, output) < before.ticks_left(input, output)
    }
  } by {
    prove mirrors(before.requests, before.queues, input, output)
    turn_comes_nearer(before.arbiter, after, before.requests, requests, matching, input, output)
  }
}

proof fn longer_queues_keep_countdowns(before: Switch, after: Switch) {
  require after.arbiter == before.arbiter
  require every input: Port, output: Port {
    after.queued(input, output).size >= before.queued(input, output).size
  }

  claim after.keeps_countdowns(before)

  prove every input: Port, output: Port {
    if before.queued(input, output).size > 0 {
      after.ticks_left(input, output) <= before.ticks_left(input, output)
    }
  } by {
    newcomers_keep_countdown(before.arbiter, before.requests, after.requests, input, output)
  }
}

proof fn has_one_member(set: PortSet, member: Port) {
  require set.has(member)
  claim set.count() >= 1 by bits
  claim (set.count() == 1) == every port: Port { set.has(port) == (port == member) } by bits
}
