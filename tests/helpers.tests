// What several files of tests share. It has no tests of its own.
import crossbar { Buffer, Counts, Delivery, Drop, Sharing, Switch, Tally }
import random

pub fn zeros(size: Size) -> List<u8> { List.filled(size, u8(0)) }

// One output, or in `multicast_share` of the draws, from two to `most`, which may repeat.
pub fn draw_outputs(
  ports: Int,
  multicast_share: F64,
  most: Int,
  edit rng: random.Rng,
) -> List<Int> {
  fanout = if rng.chance(multicast_share) { 2 + rng.below(most - 1) } else { 1 }
  List.filled_by(fanout, _ => rng.below(ports))
}

pub fn drain(edit switch: Switch) -> List<Delivery> {
  var deliveries = List<Delivery>()
  while not switch.is_empty() { deliveries.append(switch.tick().deliveries) }
  deliveries
}

// The (packet, output) pairs that the next tick delivers, in order of output.
pub fn next_arrivals(edit switch: Switch) -> List<(Int, Int)> {
  switch.tick().deliveries.map(delivery => (delivery.packet, delivery.output))
}

pub fn arrivals_by_tick(edit switch: Switch) -> List<List<(Int, Int)>> {
  var ticks = List<List<(Int, Int)>>()
  while not switch.is_empty() { ticks.push(next_arrivals(edit switch)) }
  ticks
}

// Its cells are one byte, so a packet's size is its cells.
pub fn buffered(ports: Int, size: Int, sharing: Sharing) -> Switch {
  Switch.new(ports, cell_size: 1, buffer: Buffer { size, sharing })
}

pub fn full(output: Int) -> Drop { Drop { output, reason: :full } }

pub fn over_limit(output: Int) -> Drop { Drop { output, reason: :over_limit } }

pub fn tally(copies: Int, cells: Int) -> Tally { Tally { copies, cells } }

// The places in use at each input.
pub fn used(switch: Switch) -> List<Int> {
  ports_of(switch).map(input => switch.occupancy(input)?.used else panic("no buffer"))
}

pub fn peaks(switch: Switch) -> List<Int> {
  ports_of(switch).map(input => switch.occupancy(input)?.peak else panic("no buffer"))
}

// The counts for each pair of ports, and then for the whole switch.
pub fn all_counts(switch: Switch) -> List<Counts?> {
  pairs =
    ports_of(switch).flat_map(input => ports_of(switch).map(output => switch.counts(input, output)))
  pairs + [switch.total_counts()]
}

pub fn ports_of(switch: Switch) -> List<Int> { List.filled_by(switch.ports, port => port) }
