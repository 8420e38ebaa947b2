// Finite buffers, case by case. In a `buffered` switch, a packet's size is its cells.
import crossbar { Buffer, Counts, Factor, Sharing, Switch }
import ./helpers {
  all_counts, arrivals_by_tick, buffered, drain, full, over_limit, peaks, ports_of, tally, used,
  zeros,
}

test "a packet is accepted or dropped whole" {
  var switch = buffered(2, 4, :free)
  switch.send(0, 0, zeros(3))
  expect switch.last_drops() == []
  switch.send(0, 1, zeros(2))
  expect switch.last_drops() == [full(1)]
  switch.send(1, 1, zeros(4))
  expect switch.last_drops() == []
  switch.tick()
  expect used(switch) == [2, 3]
  expect switch.send(0, 1, zeros(2)) == 3 and switch.last_drops() == []
  expect switch.total_counts() == Counts { offered: tally(4, 11), full: tally(1, 2) }
  expect switch.counts(0, 1) == Counts { offered: tally(2, 4), full: tally(1, 2) }
  expect peaks(switch) == [4, 4]
  switch.reset_counts()
  expect all_counts(switch).all(counts => counts == Counts {}) and peaks(switch) == [4, 3]
  expect drain(edit switch).map(delivery => delivery.packet).sorted() == [0, 2, 3]
  expect switch.waits.count == 3
}

test "a cell is stored once, until its last output takes it" {
  var switch = buffered(3, 4, :free)
  switch.send(0, 2, zeros(1))
  switch.multicast(1, [0, 1, 2], zeros(2))
  expect used(switch) == [1, 2, 0]

  // Each crossing from input 1, as (output, cell), and the places that it then uses.
  ticks: List<(List<(Int, Int)>, Int)> = [
    ([(0, 0), (1, 0)], 2),
    ([(2, 0)], 1),
    ([(0, 1), (1, 1), (2, 1)], 0),
  ]
  for (taken, places) in ticks {
    crossings = switch.tick().crossings.filter(crossing => crossing.input == 1)
    expect crossings.map(crossing => (crossing.output, crossing.cell)) == taken
    expect used(switch) == [0, places, 0]
  }
}

test "a fixed cap counts the packet itself, and a full buffer comes first" {
  var switch = buffered(3, 10, :fixed(3))
  switch.send(0, 0, zeros(2))
  switch.multicast(0, [0, 1, 2, 0], zeros(2))
  expect switch.last_drops() == [over_limit(0)]
  switch.send(0, 0, zeros(1))
  expect switch.last_drops() == []
  switch.multicast(0, [0, 1], zeros(6))
  expect switch.last_drops() == [full(0), full(1)] and used(switch) == [5, 0, 0]
  expect switch.total_counts()
    == Counts { offered: tally(7, 21), full: tally(2, 12), over_limit: tally(1, 2) }
  expect drain(edit switch).size == 4
}

test "a dynamic threshold falls as the buffer fills" {
  (factor, first, second) = each((1.0, 6, 3), (2.0, 8, 3), (0.5, 4, 3))
  var switch = buffered(2, 12, :dynamic(factor))
  for output in 0..2 {
    for _ in 0..12 {
      switch.send(0, output, zeros(1))
      expect switch.last_drops().all(drop => drop == over_limit(output))
    }
  }

  expect switch.queued_cells(0, 0) == first and switch.queued_cells(0, 1) == second
}

expect Buffer { size: 8 }.sharing == :dynamic(1.0)

test "a factor is a power of two from 1/64 to 64" {
  for power in -8..=8 {
    expect (Factor.of(F64(2).powi(power)) is not none) == (power.abs() <= 6)
  }

  for number in [
    0.0,
    -1.0,
    3.0,
    0.75,
    0.02,
    1.0 + F64.epsilon(),
    1e300,
    F64.infinity(),
    0.0 / 0.0,
  ] {
    expect Factor.of(number) is none
  }
}

test "a threshold isn't rounded, however small or large it is" {
  // One free place gives a threshold of 1/64, which an empty queue is under.
  var small = buffered(1, 1, :dynamic(1.0 / 64.0))
  small.send(0, 0, zeros(1))
  expect small.last_drops() == []

  // With one cell queued, 64 free places give a threshold of just 1, and 65 give more.
  for (size, drops) in [(65, 1), (66, 0)] {
    var switch = buffered(1, size, :dynamic(1.0 / 64.0))
    for _ in 0..2 { switch.send(0, 0, zeros(1)) }
    expect switch.last_drops().size == drops
  }

  var huge = buffered(1, Int.max_value(), each(Sharing.dynamic(64.0), :fixed(Int.max_value())))
  for _ in 0..2 { huge.send(0, 0, zeros(3)) }
  expect used(huge) == [6]
}

test "one packet can fill a buffer under any threshold, and an empty one needs a place" {
  buffer = Buffer { size: 10, sharing: :dynamic(1.0 / 64.0) }
  var switch = Switch.new(2, cell_size: 64, buffer: buffer)
  switch.send(0, 0, zeros(640))
  expect switch.last_drops() == []
  switch.send(0, 1, "")
  expect switch.last_drops() == [full(1)]
  switch.tick()
  switch.multicast(0, [0, 1], "")
  expect switch.last_drops() == [over_limit(0)] and used(switch) == [10, 0]
  expect switch.total_counts()
    == Counts { offered: tally(4, 13), full: tally(1, 1), over_limit: tally(1, 1) }
}

test "every output is judged at one moment, whether it's asked or sent to" {
  var switch = buffered(3, 8, :dynamic(1))
  switch.send(0, 0, zeros(4))
  before = all_counts(switch)
  expect switch.would_drop(0, [0, 1, 2], 4) == [over_limit(0)]
  expect all_counts(switch) == before and peaks(switch) == [4, 0, 0]
  expect used(switch) == [4, 0, 0] and switch.last_drops() == []
  expect switch.multicast(0, [0, 1, 2], zeros(4)) == 1
  expect switch.last_drops() == [over_limit(0)] and used(switch) == [8, 0, 0]
  after = all_counts(switch)
  expect switch.would_drop(0, [1], 0) == [full(1)]
  expect switch.would_drop(0, [3], 1) fails :no_such_output(3)
  expect switch.multicast(0, [1, 3], zeros(1)) fails :no_such_output(3)
  expect all_counts(switch) == after and peaks(switch) == [8, 0, 0]
  expect switch.last_drops() == [over_limit(0)] and used(switch) == [8, 0, 0]
}

test "a question's length is in bytes" {
  switch = Switch.new(1, cell_size: 64, buffer: Buffer { size: 2 })
  expect switch.would_drop(0, [0], 128) == []
  expect switch.would_drop(0, [0], each(129, 1 << 56)) == [full(0)]
}

test "a packet that one output accepts is unicast, and doesn't give way" {
  var switch = buffered(2, 10, :fixed(1))
  a = switch.send(0, 1, "A")
  b = switch.multicast(0, [0, 1], "B")
  expect switch.last_drops() == [over_limit(1)]
  expect arrivals_by_tick(edit switch) == [[(b, 0)], [(a, 1)]]
}

test "a multicast cell doesn't give way for an output that dropped it" {
  var switch = buffered(3, 10, :fixed(1))
  switch.send(0, 2, "A")
  b = switch.multicast(0, [0, 1, 2], "B")
  expect switch.last_drops() == [over_limit(2)]
  expect switch.tick().deliveries.map(delivery => delivery.packet) == [b, b]
}

test "beside a crowded output, a dynamic threshold loses none of the others' packets" {
  (sharing, lost, expected_peaks) =
    each((Sharing.free, [969, 242, 242], [16, 16, 0]), (:dynamic(1), [985, 0, 0], [9, 8, 0]))
  var switch = buffered(3, 16, sharing)
  for t in 0..1000 {
    for input in 0..2 { switch.send(input, 0, zeros(1)) }
    if t % 4 == 0 { switch.multicast(0, [1, 2], zeros(1)) }
    switch.tick()
  }

  for output in 0..3 {
    column = ports_of(switch).filter_map(input => switch.counts(input, output))
    expect column.sum(counts => counts.offered.copies) == if output == 0 { 2000 } else { 250 }
    expect column.sum(counts => counts.full.copies + counts.over_limit.copies) == lost[output]
  }

  expect peaks(switch) == expected_peaks
}

test "clearing the counts and forgetting the waits don't affect each other" {
  var switch = buffered(2, 4, :free)
  for _ in 0..5 { switch.send(0, 0, zeros(1)) }
  switch.tick()
  counts = all_counts(switch)
  switch.reset_waits()
  expect all_counts(switch) == counts and peaks(switch) == [4, 0]
  switch.tick()
  switch.reset_counts()
  expect switch.waits.histogram() == [(1, 1)] and switch.last_drops() == [full(0)]
}

// This runs out of time if a look goes through the queue, which grows to 200,000 packets.
test "a run can look at the figures, and ask about a packet, in every tick" {
  var switch = buffered(64, 1_000_000, :dynamic(1))
  for t in 0..200_000 {
    for _ in 0..2 { switch.send(0, 0, "x") }
    switch.tick()
    expect switch.occupancy(0)?.used == t + 1 and switch.would_drop(0, [0, 1], 1) == []
    expect switch.total_counts() == switch.counts(0, 0)
  }
}

test "the last drops are kept until another packet gets a number" {
  var switch = buffered(2, 1, :free)
  expect switch.last_drops() == []
  switch.multicast(0, [1, 0], zeros(2))
  switch.tick()
  expect switch.send(0, 2, "x") fails :no_such_output(2)
  expect switch.multicast(0, [], "x") fails :no_outputs
  expect switch.last_drops() == [full(0), full(1)] and switch.is_empty()
  expect switch.send(0, 0, "x") == 1 and switch.last_drops() == []
}

test "a switch without a buffer drops nothing, and has no figures" {
  var switch = Switch.new(2, cell_size: 1)
  switch.multicast(0, [0, 1], zeros(1000))
  expect switch.last_drops() == [] and switch.occupancy(0) is none
  expect switch.would_drop(0, [0, 1], 1 << 56) == []
  switch.reset_counts()
  expect all_counts(switch).all(counts => counts is none)
}

test "figures and questions for a port that the switch lacks are refused" {
  switch = each(Switch.new(4), buffered(4, 8, :free))
  port = each(-1, 4, 64, Int.max_value(), Int.min_value())
  expect switch.occupancy(port) fails :no_such_input(port)
  expect switch.counts(port, 0) fails :no_such_input(port)
  expect switch.counts(0, port) fails :no_such_output(port)
  expect switch.would_drop(port, [port], 1) fails :no_such_input(port)
  expect switch.would_drop(0, [0, port], 1) fails :no_such_output(port)
  expect switch.would_drop(0, [], 1) fails :no_outputs
}
