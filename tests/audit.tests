// Runs a switch, and checks each tick in two ways: against the plain switch, and against the rules
// in NOTES.md, which hold whichever way the ports are paired.
import crossbar {
  Buffer, Counts, Crossing, Drop, DropReason, Occupancy, Rounds, Switch, Tally, Tick,
}
import ./plain { PlainSwitch }

// A packet that an output has yet to get.
data Owed { packet: Int, bytes: List<u8>, sent_at: Int, crossed: Int = 0, waited: Int = 0 }

// One packet for one of its outputs, and why it was dropped, if it was.
data Offer { input: Int, output: Int, cells: Int, reason: DropReason? }

pub type Audit {
  pub readonly switch: Switch,
  plain: PlainSwitch,
  // The audit counts the ticks for itself, and doesn't trust the switch's clock.
  ticks: Int,
  // By input and output, oldest first. A pair with nothing owed has no entry.
  owed: Map<(Int, Int), List<Owed>>,
  // How many deliveries have had each wait.
  waits: Map<Int, Int>,
  // Since the counts were cleared: every copy, and the most places that each input has used.
  offers: List<Offer>,
  peaks: List<Int>,
  // For each input, the last tick in which it finished no cell, if it has been unrivaled since.
  last_misses: List<Int?>,
}

pub fn Audit.new(ports: Int, cell_size: Int, rounds: Rounds, buffer: Buffer? = none) -> Audit {
  Audit {
    switch: Switch.new(ports, cell_size, rounds, buffer),
    plain: PlainSwitch.new(ports, cell_size, rounds, buffer),
    ticks: 0,
    owed: Map(),
    waits: Map(),
    offers: [],
    peaks: List.filled(ports, 0),
    last_misses: List.filled(ports, none),
  }
}

pub fn Audit.send(edit self, input: Int, outputs: [Int], bytes: [u8]) {
  answer = @switch.would_drop(input, outputs, bytes.size)
  packet = match outputs {
    [output] => @switch.send(input, output, bytes)
    else => @switch.multicast(input, outputs, bytes)
  }

  drops = @switch.last_drops()
  expect drops == answer and (packet, drops) == @plain.send(input, outputs, bytes)
  cells = max(bytes.size.ceil_div(@switch.cell_size), 1)
  for output in Set.of(outputs) {
    reason = drops.first_where(drop => drop.output == output)?.reason
    @offers.push(Offer { input, output, cells, reason })
    if reason is none {
      @owed.get_or_insert((input, output), []).push(Owed { packet, bytes, sent_at: @ticks })
    }

    expect @switch.queued_cells(input, output) == @plain.queued_cells(input, output)
  }

  @check_places(input)
}

fn Audit.check_places(edit self, input: Int) {
  buffer = @switch.buffer else return
  used = @plain.places_used(input)
  @peaks[input] = max(@peaks[input], used)
  expect used <= buffer.size
  expect @switch.occupancy(input) == Occupancy { used, peak: @peaks[input] }
}

fn Audit.check_counts(self) {
  if @switch.buffer is none { return }
  expect @switch.total_counts() == counts_of(@offers)
  by_pair = @offers.group_by(offer => (offer.input, offer.output))
  for input in 0..@switch.ports {
    for output in 0..@switch.ports {
      expect @switch.counts(input, output) == counts_of(by_pair.get((input, output)) else [])
    }
  }
}

fn counts_of(offers: [Offer]) -> Counts {
  Counts {
    offered: tally_of(offers),
    full: tally_of(offers.filter(offer => offer.reason == :full)),
    over_limit: tally_of(offers.filter(offer => offer.reason == :over_limit)),
  }
}

fn tally_of(offers: [Offer]) -> Tally {
  Tally { copies: offers.size, cells: offers.sum(offer => offer.cells) }
}

pub fn Audit.reset_counts(edit self) {
  @check_counts()
  @switch.reset_counts()
  @offers.clear()
  @peaks = List.filled(@switch.ports, 0)
  for input in 0..@switch.ports { @check_places(input) }
}

// Returns whether the change was made.
pub fn Audit.change_buffer(edit self, buffer: Buffer) -> ignorable Bool {
  drops = @switch.last_drops()
  refusal = @plain.change_buffer(buffer)
  match refusal {
    none => @switch.change_buffer(buffer)
    some(problem) => expect @switch.change_buffer(buffer) fails problem
  }

  expect @switch.buffer == @plain.buffer and @switch.last_drops() == drops
  for input in 0..@switch.ports { @check_places(input) }
  refusal is none
}

pub fn Audit.tick(edit self) {
  tick = @switch.tick()
  @ticks += 1
  expect @switch.now == @ticks
  expect_one_cell_per_port(tick)
  if @switch.rounds is :to_completion { @expect_no_idle_pair(tick) }
  unrivaled = @unrivaled_inputs()
  @settle(tick)
  @check_pace(tick, unrivaled)
  expect @switch.is_empty() == @owed.is_empty()
  expect tick == @plain.tick()
  for input in 0..@switch.ports { @check_places(input) }
}

// Ticks until every packet has arrived.
pub fn Audit.drain(edit self) {
  while not @owed.is_empty() { @tick() }
  expect Map.of_pairs(@switch.waits.histogram()) == @waits
  @check_counts()
}

fn expect_one_cell_per_port(tick: Tick) {
  var outputs = Set<Int>(), offers = Map<Int, (Int, Int)>()
  for crossing in tick.crossings {
    expect not outputs.has(crossing.output)
    outputs.add(crossing.output)
    cell = (crossing.packet, crossing.cell)
    expect offers.get_or_insert(crossing.input, cell) == cell
  }
}

fn Audit.expect_no_idle_pair(self, tick: Tick) {
  busy_inputs = Set.of(tick.crossings.map(crossing => crossing.input))
  busy_outputs = Set.of(tick.crossings.map(crossing => crossing.output))
  for (input, output), _ in @owed { expect busy_inputs.has(input) or busy_outputs.has(output) }
}

// The inputs that hold cells, and only for outputs that no other input holds one for.
fn Audit.unrivaled_inputs(self) -> Set<Int> {
  pairs = @owed.keys()
  var holders = Map<Int, Int>()
  for (_, output) in pairs { holders.increment(output) }
  rivaled = pairs.filter(pair => holders[pair.1] > 1)
  Set.of(pairs.map(pair => pair.0)).difference(Set.of(rivaled.map(pair => pair.0)))
}

// In any eight ticks in a row in which an input is unrivaled, at least seven of its cells reach the
// last of their outputs.
fn Audit.check_pace(edit self, tick: Tick, unrivaled: Set<Int>) {
  for input in 0..@switch.ports {
    if not unrivaled.has(input) {
      @last_misses[input] = none
    } else if not tick.crossings.any(crossing => crossing.input == input and not @owes(crossing)) {
      if @last_misses[input] is some(last_miss) { expect @ticks - last_miss >= 8 }
      @last_misses[input] = @ticks
    }
  }
}

// Whether some output has yet to get the cell that crossed.
fn Audit.owes(self, crossing: Crossing) -> Bool {
  @owed.any((pair, packets) => {
    pair.0 == crossing.input
      and packets.any(owed => owed.packet == crossing.packet and owed.crossed <= crossing.cell)
  })
}

// Only the next cell of a pair's oldest packet may cross, and only that packet may arrive. Waits
// are counted a tick at a time, where the switch works them out from its clock.
fn Audit.settle(edit self, tick: Tick) {
  for _, edit packets in @owed {
    for edit packet in packets { packet.waited += 1 }
  }

  var arrivals = 0
  for crossing in tick.crossings {
    pair = (crossing.input, crossing.output)
    edit packets = @owed.get(pair) else panic("a cell crossed that nobody sent")
    expect (crossing.packet, crossing.cell) == (packets[0].packet, packets[0].crossed)
    packets[0].crossed += 1
    packets[0].waited -= 1
    if packets[0].crossed * @switch.cell_size < packets[0].bytes.size { continue }

    owed = packets.remove(0)
    delivery = tick.deliveries[arrivals]
    arrivals += 1
    expect (delivery.input, delivery.output) == pair and delivery.packet == owed.packet
    expect delivery.bytes == owed.bytes and delivery.sent_at == owed.sent_at
    expect delivery.cells == owed.crossed and delivery.wait == owed.waited
    @waits.increment(owed.waited)
  }

  expect tick.deliveries.size == arrivals
  @owed.retain((_, packets) => not packets.is_empty())
}
