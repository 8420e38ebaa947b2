// Sends very large packets and very long queues through 64 ports, and checks all that arrives.
import crossbar { Buffer, Rounds, Sharing, Switch }
import random

const ports = 64

fn broadcast_a_large_packet() {
  var switch = Switch.new(ports), rng = random.new(1), copies = 0
  bytes = rng.bytes(2_000_001)
  switch.multicast(7, List.filled_by(ports, output => output), bytes)
  while not switch.is_empty() {
    for delivery in switch.tick().deliveries {
      if delivery.bytes != bytes or delivery.wait != 0 { panic("a large packet went wrong") }
      copies += 1
    }
  }

  if copies != ports { panic("{copies} copies of the large packet arrived") }
}

// Each packet holds its position in its queue.
fn drain_deep_queues() {
  depth = 250
  var switch = Switch.new(ports, cell_size: 2), arrived = List.filled(ports * ports, 0)
  for position in 0..depth {
    for pair in 0..ports * ports {
      switch.send(pair / ports, pair % ports, u32(position).be_bytes())
    }
  }

  while not switch.is_empty() {
    for delivery in switch.tick().deliveries {
      pair = delivery.input * ports + delivery.output
      if delivery.bytes != u32(arrived[pair]).be_bytes() { panic("a packet is out of order") }
      arrived[pair] += 1
    }
  }

  if arrived.any(count => count != depth) { panic("a packet was lost") }
  if switch.now > 2 * depth * ports + ports { panic("full queues took {switch.now} ticks") }
}

// A packet that an output has yet to get. Its bytes are `noise[start..][..size]`.
data Owed { packet: Int, start: Int, size: Int, sent_at: Int }

// Each input floods four outputs in waves, so its queues spill, drain and spill again while they're
// being fed. A few packets are for two outputs, or too large to be packed.
fn feed_deep_queues_as_they_drain() {
  var switch = Switch.new(ports), rng = random.new(1), deep_sends = 0
  var owed = List.filled(ports * ports, Deque<Owed>())
  noise = rng.bytes(16_384)
  ticks = 40_000
  while switch.now < ticks or not switch.is_empty() {
    chance = if switch.now >= ticks { 0.0 } else if switch.now % 8000 < 3000 { 0.12 } else { 0.01 }
    for input in 0..ports {
      if not rng.chance(chance) { continue }
      start = rng.below(8192)
      size = if rng.chance(0.05) { 4000 + rng.below(200) } else { rng.below(1501) }
      var outputs: List<Int> = [(input + 7 * rng.below(4)) % ports]
      if rng.chance(0.1) { outputs.push_unique((input + 7 * rng.below(4)) % ports) }
      if switch.queued_cells(input, outputs[0]) > 256 { deep_sends += 1 }
      packet = switch.multicast(input, outputs, noise[start..][..size])
      for output in outputs {
        owed[input * ports + output].push_back(Owed { packet, start, size, sent_at: switch.now })
      }
    }

    for delivery in switch.tick().deliveries {
      next = owed[delivery.input * ports + delivery.output].pop_front()
        else panic("a packet arrived that nobody sent")
      if delivery.packet != next.packet { panic("a packet is out of order") }
      if delivery.bytes != noise[next.start..][..next.size] { panic("a packet's bytes changed") }
      if delivery.sent_at != next.sent_at { panic("a packet has the wrong time") }
    }
  }

  if owed.any(packets => not packets.is_empty()) { panic("a packet was lost") }
  if deep_sends < 50_000 { panic("only {deep_sends} packets joined a deep queue") }
}

// Each input is offered more than it can send, some of it for every output, so its buffer fills.
fn overload_large_buffers(sharing: Sharing) {
  size = 20_000
  var switch = Switch.new(ports, buffer: Buffer { size, sharing }), rng = random.new(1)
  var owed = List.filled(ports * ports, Deque<Int>()), offered = 0, dropped = 0
  noise = rng.bytes(1500)
  everyone = List.filled_by(ports, output => output)
  ticks = 20_000
  while switch.now < ticks or not switch.is_empty() {
    for input in 0..ports {
      if switch.now >= ticks or not rng.chance(0.2) { continue }
      outputs = if rng.chance(0.01) { everyone[..] } else { everyone[rng.below(ports)..][..1] }
      bytes = noise[..rng.below(1501)]
      drops = switch.would_drop(input, outputs, bytes.size)
      packet = switch.multicast(input, outputs, bytes)
      if switch.last_drops() != drops { panic("asking and sending disagree") }
      if (switch.occupancy(input)?.used else panic("no buffer")) > size { panic("it overflowed") }
      offered += outputs.size
      dropped += drops.size
      for output in outputs {
        if not drops.any(drop => drop.output == output) {
          owed[input * ports + output].push_back(packet)
        }
      }
    }

    for delivery in switch.tick().deliveries {
      next = owed[delivery.input * ports + delivery.output].pop_front()
      if next != delivery.packet { panic("a packet is out of order, or was said to be dropped") }
    }
  }

  counts = switch.total_counts() else panic("no buffer")
  if counts.offered.copies != offered { panic("the copies offered are miscounted") }
  if counts.full.copies + counts.over_limit.copies != dropped { panic("drops are miscounted") }
  if dropped < 10_000 { panic("only {dropped} copies were dropped") }
  if owed.any(packets => not packets.is_empty()) { panic("a packet was lost") }
  if everyone.any(input => switch.occupancy(input)?.used != 0) { panic("a place wasn't freed") }
}

// Full buffers are squeezed in every tick as they drain, from 20,000 places to one.
fn shrink_large_buffers_as_they_drain() {
  size = 20_000
  var switch = Switch.new(ports, buffer: Buffer { size: 1 }), arrived = 0
  switch.change_buffer(Buffer { size: Int.max_value() })
  for n in 0..size {
    for input in 0..ports { switch.send(input, n % ports, "x") }
  }

  inputs = List.filled_by(ports, input => input)
  while not switch.is_empty() {
    used = inputs.filter_map(input => switch.occupancy(input)?.used).max() else panic("no buffer")
    switch.change_buffer(Buffer { size: used })
    if used > 1 {
      switch.change_buffer(Buffer { size: used - 1 }) catch :too_small(_, _) {}
    }

    if switch.buffer?.size != used { panic("a buffer shrank below its places in use") }
    arrived += switch.tick().deliveries.size
  }

  if arrived != size * ports { panic("a packet was lost") }
}

// One input holds a million cells, for one output, a few or all of them. The buffer is there to
// count those that are left.
fn drain_a_lone_input(rounds: Rounds) {
  var switch = Switch.new(ports, rounds: rounds, buffer: Buffer { size: Int.max_value() })
  var rng = random.new(1), recent = Deque<Int>()
  noise = rng.bytes(1500)
  for _ in 0..85_000 {
    first = rng.below(ports)
    outputs = List.filled_by([1, 1, 2, 8, ports][rng.below(5)], step => (first + step) % ports)
    switch.multicast(63, outputs, noise[..rng.below(1501)])
  }

  while not switch.is_empty() {
    used = switch.occupancy(63)?.used else panic("no buffer")
    recent.push_back(used)
    if recent.size > 8 and recent.pop_front() is some(earlier) and earlier - used < 7 {
      panic("only {earlier - used} cells were finished in eight ticks")
    }

    switch.tick()
  }
}

fn main() {
  broadcast_a_large_packet()
  drain_deep_queues()
  feed_deep_queues_as_they_drain()
  overload_large_buffers(:free)
  overload_large_buffers(:fixed(400))
  overload_large_buffers(:dynamic(1))
  shrink_large_buffers_as_they_drain()
  drain_a_lone_input(:at_most(1))
  drain_a_lone_input(:to_completion)
}
