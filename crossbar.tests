import ./tests/helpers { drain, zeros }

test "a packet crosses a cell at a time, and arrives whole" {
  var switch = Switch.new(4, cell_size: 4)
  expect switch.tick() == Tick { crossings: [], deliveries: [], rounds: 0 }
  expect switch.send(1, 2, "crossbars") == 0
  for cell in 0..3 {
    expect switch.queued_cells(1, 2) == 3 - cell
    tick = switch.tick()
    expect tick.crossings == [Crossing { input: 1, output: 2, packet: 0, cell }]
    expect tick.deliveries.size == if cell == 2 { 1 } else { 0 }
    for delivery in tick.deliveries {
      expect delivery == Delivery {
        input: 1,
        output: 2,
        packet: 0,
        bytes: copy "crossbars".bytes,
        cells: 3,
        sent_at: 1,
        wait: 0,
      }
    }
  }

  expect switch.is_empty() and switch.now == 4
}

test "an empty packet takes one cell" {
  var switch = Switch.new(1)
  switch.send(0, 0, "")
  expect drain(edit switch).map(delivery => (delivery.bytes.size, delivery.cells)) == [(0, 1)]
}

test "cells that reach an output in turns aren't mixed up" {
  var switch = Switch.new(64, cell_size: 2)
  switch.send(0, 63, "aabbc")
  switch.send(63, 63, "xxyy")
  arrivals = drain(edit switch).map(delivery => (delivery.bytes.utf8_lossy(), delivery.wait))
  expect arrivals == [("xxyy", 2), ("aabbc", 2)]
}

test "a port that the switch lacks is refused, and nothing changes" {
  var switch = Switch.new(4)
  port = each(-1, 4, 64, Int.max_value(), Int.min_value())
  expect switch.send(port, 0, "x") fails :no_such_input(port)
  expect switch.send(0, port, "x") fails :no_such_output(port)
  expect switch.multicast(port, [0, 1], "x") fails :no_such_input(port)
  expect switch.multicast(0, [0, 1, port], "x") fails :no_such_output(port)
  expect switch.queued_cells(port, 0) fails :no_such_input(port)
  expect switch.queued_cells(0, port) fails :no_such_output(port)
  expect switch.is_empty() and switch.send(3, 3, "x") == 0
}

test "a packet with no outputs is refused" {
  var switch = Switch.new(4)
  expect switch.multicast(0, [], "x") fails :no_outputs
}

test "a refusal says what's wrong with the first bad argument, and takes no number" {
  var switch = Switch.new(4), texts = List<Text>()
  _ = switch.send(4, 5, "x") catch problem { texts.push("{problem}") }
  _ = switch.multicast(0, [1, 9, -1], "x") catch problem { texts.push("{problem}") }
  _ = switch.multicast(-1, [], "x") catch problem { texts.push("{problem}") }
  _ = switch.multicast(0, [], "x") catch problem { texts.push("{problem}") }
  expect texts == [
    "the switch has no input 4",
    "the switch has no output 9",
    "the switch has no input -1",
    "a packet needs at least one output",
  ]
  expect switch.send(0, 0, "x") == 0
}

test "idle ticks move no priority" {
  var switch = Switch.new(3)
  switch.send(0, 0, "")
  for _ in 0..6 { switch.tick() }
  for input in 0..3 { switch.send(input, 0, "") }
  for input_and_wait in [(1, 0), (2, 1), (0, 2)] {
    deliveries = switch.tick().deliveries
    expect deliveries.map(delivery => (delivery.input, delivery.wait)) == [input_and_wait]
  }
}

// The (packet, wait) pairs that the next tick delivers.
fn Switch.next_waits(edit self) -> List<(Int, Int)> {
  @tick().deliveries.map(delivery => (delivery.packet, delivery.wait))
}

test "a copy of a busy switch goes its own way" {
  var original = Switch.new(2)
  a = original.send(0, 0, zeros(128))
  original.tick()

  var twin = copy original
  b = twin.send(1, 0, "B")
  expect twin.next_waits() == [(b, 0)] and twin.now == 2
  expect twin.next_waits() == [(a, 1)]

  expect original.now == 1 and original.waits.count == 0
  expect original.queued_cells(0, 0) == 1 and original.queued_cells(1, 0) == 0
  expect original.next_waits() == [(a, 0)]
}

// The (input, output) pairs of the next tick.
fn Switch.next_pairs(edit self) -> List<(Int, Int)> {
  @tick().crossings.map(crossing => (crossing.input, crossing.output))
}

test "one cell reaches all 64 outputs in a tick" {
  var switch = Switch.new(64, rounds: :at_most(1))
  switch.multicast(9, List.filled_by(64, output => output), "all")
  expect switch.next_pairs() == List.filled_by(64, output => (9, output))
  expect switch.is_empty()
}

test "an output that's listed twice gets one copy" {
  var switch = Switch.new(4)
  switch.multicast(0, [3, 1, 3], "x")
  expect drain(edit switch).map(delivery => delivery.output) == [1, 3]
}

test "a busy output takes its copy in a later installment" {
  var switch = Switch.new(4)
  switch.send(0, 2, "rival")
  switch.multicast(1, [1, 2, 3], "news")
  expect switch.next_pairs() == [(1, 1), (0, 2), (1, 3)]
  expect switch.next_pairs() == [(1, 2)]
}

test "an output whose grant was refused can join a cell that's on offer" {
  var switch = Switch.new(4)
  switch.send(0, 0, "a")
  switch.send(0, 2, "b")
  switch.multicast(1, [1, 2], "news")
  expect switch.next_pairs() == [(0, 0), (1, 1), (1, 2)]
}

test "multicast and other packets keep their order" {
  var switch = Switch.new(4, cell_size: 2)
  switch.send(0, 1, "before")
  switch.multicast(0, [1, 2], "both")
  switch.send(0, 1, "x")
  arrivals = drain(edit switch).filter(delivery => delivery.output == 1)
  expect arrivals.map(delivery => delivery.bytes.utf8_lossy()) == ["before", "both", "x"]
}

test "the switch reports its waits, and can forget a warm-up" {
  var switch = Switch.new(4)
  for input in 0..4 { switch.send(input, 0, "x") }
  switch.tick()
  switch.tick()
  expect switch.waits.histogram() == [(0, 1), (1, 1)]
  switch.reset_waits()
  _ = drain(edit switch)
  expect switch.waits.count == 2 and switch.waits.mean() == 2.5 and switch.waits.longest() == 3
}

// The queues and waits at an overloaded output keep growing, so this runs out of time if a look
// goes through all of them. With large packets, the waits are too long for the list of counters.
test "a run can look at its queues, and its mean and longest wait, in every tick" {
  cells = each(1, 4)
  var switch = Switch.new(2, cell_size: 1), longest: Int? = none, total = 0, count = 0
  bytes = zeros(cells)
  for tick in 0..500_000 {
    if tick % cells == 0 {
      for input in 0..2 { switch.send(input, 0, bytes) }
    }

    for delivery in switch.tick().deliveries {
      longest = max(longest else 0, delivery.wait)
      total += delivery.wait
      count += 1
    }

    sent = 2 * cells * (tick / cells + 1)
    expect switch.queued_cells(0, 0) + switch.queued_cells(1, 0) == sent - switch.now
    expect not switch.is_empty() and switch.waits.longest() == longest
    if count > 0 { expect switch.waits.mean() == F64(total) / F64(count) }
  }
}

// The arbiter looks for outputs that share a cell by the low bytes of their packets' numbers.
test "multicast packets whose numbers are 256 apart aren't taken for one" {
  var switch = Switch.new(8)
  switch.multicast(0, [0, 1], "old")
  for _ in 0..255 { switch.send(7, 7, "") }
  expect switch.multicast(0, [2, 3], "new") == 256
  expect switch.next_pairs() == [(0, 0), (0, 1), (7, 7)]
  expect switch.next_pairs() == [(0, 2), (0, 3), (7, 7)]
}
