// Sends very large packets and very long queues through 64 ports, and checks all that arrives.
import crossbar { Switch }
import random

const ports = 64

fn broadcast_a_large_packet() {
  var switch = Switch.new(ports), rng = random.new(1), copies = 0
  bytes = rng.bytes(2_000_001)
  switch.multicast(7, List.filled_by(ports, output => output), bytes)
  while not switch.is_empty() {
    for delivery in switch.tick().deliveries {
      if delivery.bytes != bytes or delivery.wait != 0 { panic("a large packet went wrong") }
      copies += 1
    }
  }

  if copies != ports { panic("{copies} copies of the large packet arrived") }
}

// Each packet holds its position in its queue.
fn drain_deep_queues() {
  depth = 250
  var switch = Switch.new(ports, cell_size: 2), arrived = List.filled(ports * ports, 0)
  for position in 0..depth {
    for pair in 0..ports * ports {
      switch.send(pair / ports, pair % ports, u32(position).be_bytes())
    }
  }

  while not switch.is_empty() {
    for delivery in switch.tick().deliveries {
      pair = delivery.input * ports + delivery.output
      if delivery.bytes != u32(arrived[pair]).be_bytes() { panic("a packet is out of order") }
      arrived[pair] += 1
    }
  }

  if arrived.any(count => count != depth) { panic("a packet was lost") }
  if switch.now > 2 * depth * ports + ports { panic("full queues took {switch.now} ticks") }
}

fn main() {
  broadcast_a_large_packet()
  drain_deep_queues()
}
