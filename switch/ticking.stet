// The two halves of a tick, once its ports are paired: moving cells, and handing over packets.
part of crossbar

// Moves the next cell across each pair. Returns the outputs at which that was a packet's last.
inline fn cross(
  edit requests: Requests,
  matching: Matching,
  edit crossings: List<Crossing>,
) -> PortSet {
  proved require crossings.size == 0
  proved require is_requested(matching, requests)

  claim has_crossed(old requests, requests, matching, matching.outputs, result)
  claim lists_crossings(crossings, old requests, matching, matching.outputs)

  // Whether a cell is its packet's last is too hard to predict to branch on, so it goes in a set.
  var finished = no_ports
  crossings.reserve_exact(matching.outputs.count())
  for output in matching.outputs.members() {
    spec done = matching.outputs.without(_rest.left)

    invariant every o: Port {
      if _rest.left.has(o) { matching.outputs.has(o) }
    }

    invariant has_crossed(old requests, requests, matching, done, finished)
    invariant lists_crossings(crossings, old requests, matching, done)
    invariant every crossing in crossings {
      every o: Port {
        if _rest.left.has(o) { crossing.output < o }
      }
    }

    input = matching.source[output]
    Head { packet, cell, cells, .. } = requests.advance(input, output)
    crossings.push(Crossing { input, output, packet, cell })
    finished.add_if(output, cell + 1 == cells)
  }

  finished
}

// Hands over the packets whose last cells have reached the `finished` outputs.
inline fn deliver_all(
  edit queues: Queues,
  edit requests: Requests,
  edit recorded: Waits,
  matching: Matching,
  finished: PortSet,
  now: Int,
) -> List<Delivery> {
  proved require can_deliver(queues, matching, finished)
  claim has_delivered(old queues, old requests, queues, requests, matching, finished)
  claim lists_deliveries(result, old queues, matching, finished, now)

  var deliveries = List<Delivery>()
  deliveries.reserve_exact(finished.count())
  for output in finished.members() {
    decreases _rest.left.bits()

    queues.prefetch_first(matching.source[output], output)
  }

  for output in finished.members() {
    spec done = finished.without(_rest.left)

    decreases _rest.left.bits()

    invariant every o: Port {
      if _rest.left.has(o) { finished.has(o) }
    }

    invariant has_delivered(old queues, old requests, queues, requests, matching, done)
    invariant lists_deliveries(deliveries, old queues, matching, done, now)
    invariant every delivery in deliveries {
      every o: Port {
        if _rest.left.has(o) { delivery.output < o }
      }
    }

    input = matching.source[output]
    prove queues.packets(input, output) == (old queues).packets(input, output)
    delivery = deliver(edit queues, edit requests, input, output, now)
    recorded.record(delivery.wait)
    deliveries.push(delivery)
  }

  deliveries
}

// Hands over a packet whose last cell has crossed, and requests for the one behind it.
inline fn deliver(
  edit queues: Queues,
  edit requests: Requests,
  input: Port,
  output: Port,
  now: Int,
) -> Delivery {
  proved require queues.packets(input, output).size > 0
  proved require every packet in queues.packets(input, output) { packet.cells >= 1 }
  claim result.is_of((old queues).packets(input, output)[0], input, output, now)
  claim queues.packets(input, output) == (old queues).packets(input, output)[1..]
  claim mirrors(requests, queues, input, output) and requests.head(input, output).cell == 0
  claim queues.differs_only_at(old queues, input, output)
  claim requests.differs_only_at(old requests, input, output)

  Packet { id, cells, sent_at, contents } = queues.pop(input, output)
  if queues.first(input, output) is some(next) {
    requests.raise(input, output, next.id, next.cells, next.contents.group())
  } else {
    requests.withdraw(input, output)
  }

  bytes = contents.into_bytes()
  bytes.prefetch(0)  // The caller is about to read them, or to free them.
  Delivery { input, output, packet: id, bytes, cells, sent_at, wait: now - sent_at - cells }
}
