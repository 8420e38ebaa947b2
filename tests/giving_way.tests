// Which cell an input offers when a multicast one may give way. Every packet here is one cell.
import crossbar { Switch }
import ./helpers { arrivals_by_tick, next_arrivals }

test "a unicast cell keeps its turn, though a multicast cell is older" {
  var switch = Switch.new(3)
  m = switch.multicast(0, [1, 2], "M")
  a = switch.send(0, 0, "A")
  expect arrivals_by_tick(edit switch) == [[(a, 0)], [(m, 1), (m, 2)]]
  expect switch.waits.histogram() == [(0, 1), (1, 2)]
}

test "a multicast cell gives way to an older unicast cell for one of its own outputs" {
  var switch = Switch.new(2)
  a = switch.send(0, 1, "A")
  b = switch.multicast(0, [0, 1], "B")
  expect arrivals_by_tick(edit switch) == [[(a, 1)], [(b, 0), (b, 1)]]
}

test "a multicast cell doesn't give way to a unicast cell for another output" {
  var switch = Switch.new(3)
  a = switch.send(0, 2, "A")
  b = switch.multicast(0, [0, 1], "B")
  expect arrivals_by_tick(edit switch) == [[(b, 0), (b, 1)], [(a, 2)]]
}

test "an input gives way seven times at most" {
  var switch = Switch.new(2)
  for _ in 0..9 { switch.send(0, 1, "") }
  m = switch.multicast(0, [0, 1], "M")
  for packet in 0..7 { expect next_arrivals(edit switch) == [(packet, 1)] }
  expect arrivals_by_tick(edit switch) == [[(m, 0)], [(7, 1)], [(8, 1)], [(m, 1)]]
}

test "giving way to unicast and to multicast cells counts toward the same seven" {
  var switch = Switch.new(3)
  for _ in 0..4 {
    switch.send(0, 1, "")
    switch.multicast(0, [1, 2], "")
  }

  m = switch.multicast(0, [0, 1], "M")
  for packet in [0, 2, 4] {
    expect next_arrivals(edit switch) == [(packet, 1)]
    expect next_arrivals(edit switch) == [(packet + 1, 1), (packet + 1, 2)]
  }

  expect arrivals_by_tick(edit switch) == [[(6, 1)], [(m, 0)], [(7, 1), (7, 2)], [(m, 1)]]
}

test "the outputs that count are those of the oldest multicast packet granted" {
  var switch = Switch.new(4)
  a = switch.send(0, 3, "A")
  b = switch.multicast(0, [2, 3], "B")
  c = switch.send(0, 1, "C")
  d = switch.multicast(0, [0, 1], "D")
  expect arrivals_by_tick(edit switch) == [[(a, 3)], [(b, 2), (b, 3)], [(c, 1)], [(d, 0), (d, 1)]]
}

test "the outputs of a newer multicast packet don't count, though it's in turn" {
  var switch = Switch.new(4)
  c = switch.send(0, 1, "C")
  b = switch.multicast(0, [2, 3], "B")
  d = switch.multicast(0, [0, 1], "D")
  expect arrivals_by_tick(edit switch) == [[(b, 2), (b, 3)], [(c, 1)], [(d, 0), (d, 1)]]
}

test "the oldest multicast cell goes first if nothing holds it up" {
  var switch = Switch.new(4)
  b = switch.multicast(0, [2, 3], "B")
  c = switch.send(0, 1, "C")
  d = switch.multicast(0, [0, 1], "D")
  expect arrivals_by_tick(edit switch) == [[(b, 2), (b, 3)], [(c, 1)], [(d, 0), (d, 1)]]
}

test "a multicast cell gives way to a unicast cell in a later round" {
  var switch = Switch.new(3)
  for output in 0..3 { switch.send(0, output, "") }
  a = switch.send(1, 2, "A")
  switch.multicast(1, [1, 2], "B")
  expect next_arrivals(edit switch) == [(0, 0), (a, 2)]
}

test "an input that has given way seven times still gives way in a later round" {
  var switch = Switch.new(3)
  for _ in 0..9 { switch.send(1, 2, "") }
  m = switch.multicast(1, [1, 2], "M")
  for packet in 0..7 { expect next_arrivals(edit switch) == [(packet, 2)] }

  a = switch.send(0, 0, "A")
  b = switch.send(0, 1, "B")
  c = switch.send(0, 2, "C")
  eighth = switch.tick()
  expect eighth.rounds == 2
  expect eighth.deliveries.map(delivery => (delivery.packet, delivery.output)) == [(a, 0), (7, 2)]
  expect arrivals_by_tick(edit switch) == [[(b, 1), (8, 2)], [(m, 1), (c, 2)], [(m, 2)]]
}
