// An input that mixes multicast and unicast packets. Every packet here is one cell.
import crossbar { Rounds, Switch }
import random
import ./helpers { arrivals_by_tick, next_arrivals }

test "one rival cell costs a mixed stream one tick" {
  var switch = Switch.new(2)
  for tick in 0..20_000 {
    if tick % 2 == 0 {
      switch.send(0, 0, "")
    } else if tick % 20 != 19 {
      switch.multicast(0, [0, 1], "")
    }

    if tick == 100 { switch.send(1, 0, "") }
    switch.tick()
  }

  expect (switch.waits.count, switch.waits.longest()) == (28_001, 1)
}

test "a mixed stream at 70% load hardly waits beside a trickle from other inputs" {
  var switch = Switch.new(8), rng = random.new(each(0..3))
  for _ in 0..100_000 {
    if rng.chance(0.7) {
      if rng.chance(0.5) {
        switch.multicast(0, [0, 1, 2, 3, 4, 5, 6, 7], "")
      } else {
        switch.send(0, rng.below(8), "")
      }
    }

    if rng.chance(0.05) { switch.send(1 + rng.below(7), rng.below(8), "") }
    switch.tick()
  }

  mean = switch.waits.mean() else panic("nothing arrived")
  expect mean < 1.0
}

test "a unicast cell keeps its turn, though a multicast cell is older" {
  var switch = Switch.new(3)
  m = switch.multicast(0, [1, 2], "M")
  a = switch.send(0, 0, "A")
  expect arrivals_by_tick(edit switch) == [[(a, 0)], [(m, 1), (m, 2)]]
  expect switch.waits.histogram() == [(0, 1), (1, 2)]
}

test "a multicast cell gives way to an older unicast cell for one of its own outputs" {
  var switch = Switch.new(2)
  a = switch.send(0, 1, "A")
  b = switch.multicast(0, [0, 1], "B")
  expect arrivals_by_tick(edit switch) == [[(a, 1)], [(b, 0), (b, 1)]]
}

test "a multicast cell doesn't give way to a unicast cell for another output" {
  var switch = Switch.new(3)
  a = switch.send(0, 2, "A")
  b = switch.multicast(0, [0, 1], "B")
  expect arrivals_by_tick(edit switch) == [[(b, 0), (b, 1)], [(a, 2)]]
}

test "an input gives way seven times at most" {
  var switch = Switch.new(2)
  for _ in 0..9 { switch.send(0, 1, "") }
  m = switch.multicast(0, [0, 1], "M")
  for packet in 0..7 { expect next_arrivals(edit switch) == [(packet, 1)] }
  expect arrivals_by_tick(edit switch) == [[(m, 0)], [(7, 1)], [(8, 1)], [(m, 1)]]
}

test "giving way to unicast and to multicast cells counts toward the same seven" {
  var switch = Switch.new(3)
  for _ in 0..4 {
    switch.send(0, 1, "")
    switch.multicast(0, [1, 2], "")
  }

  m = switch.multicast(0, [0, 1], "M")
  for packet in [0, 2, 4] {
    expect next_arrivals(edit switch) == [(packet, 1)]
    expect next_arrivals(edit switch) == [(packet + 1, 1), (packet + 1, 2)]
  }

  expect arrivals_by_tick(edit switch) == [[(6, 1)], [(m, 0)], [(7, 1), (7, 2)], [(m, 1)]]
}

test "the outputs that count are those of the oldest multicast packet granted" {
  var switch = Switch.new(4)
  a = switch.send(0, 3, "A")
  b = switch.multicast(0, [2, 3], "B")
  c = switch.send(0, 1, "C")
  d = switch.multicast(0, [0, 1], "D")
  expect arrivals_by_tick(edit switch) == [[(a, 3)], [(b, 2), (b, 3)], [(c, 1)], [(d, 0), (d, 1)]]
}

test "the outputs of a newer multicast packet don't count, though it's in turn" {
  var switch = Switch.new(4)
  c = switch.send(0, 1, "C")
  b = switch.multicast(0, [2, 3], "B")
  d = switch.multicast(0, [0, 1], "D")
  expect arrivals_by_tick(edit switch) == [[(b, 2), (b, 3)], [(c, 1)], [(d, 0), (d, 1)]]
}

test "the oldest multicast cell goes first if nothing holds it up" {
  var switch = Switch.new(4)
  b = switch.multicast(0, [2, 3], "B")
  c = switch.send(0, 1, "C")
  d = switch.multicast(0, [0, 1], "D")
  expect arrivals_by_tick(edit switch) == [[(b, 2), (b, 3)], [(c, 1)], [(d, 0), (d, 1)]]
}

test "a multicast cell gives way to a unicast cell in a later round" {
  var switch = Switch.new(3)
  for output in 0..3 { switch.send(0, output, "") }
  a = switch.send(1, 2, "A")
  switch.multicast(1, [1, 2], "B")
  expect next_arrivals(edit switch) == [(0, 0), (a, 2)]
}

test "an input that has given way seven times still gives way in a later round" {
  var switch = Switch.new(3)
  for _ in 0..9 { switch.send(1, 2, "") }
  m = switch.multicast(1, [1, 2], "M")
  for packet in 0..7 { expect next_arrivals(edit switch) == [(packet, 2)] }

  a = switch.send(0, 0, "A")
  b = switch.send(0, 1, "B")
  c = switch.send(0, 2, "C")
  eighth = switch.tick()
  expect eighth.rounds == 2
  expect eighth.deliveries.map(delivery => (delivery.packet, delivery.output)) == [(a, 0), (7, 2)]
  expect arrivals_by_tick(edit switch) == [[(b, 1), (8, 2)], [(m, 1), (c, 2)], [(m, 2)]]
}

test "a backlog for a crowded output elsewhere doesn't hold up a multicast stream" {
  var switch = Switch.new(3)
  for tick in 0..20_000 {
    for input in 0..2 { switch.send(input, 0, "") }
    if tick % 2 == 0 { switch.multicast(0, [1, 2], "") }
    switch.tick()
  }

  expect switch.queued_cells(0, 1) == 0 and switch.queued_cells(0, 2) == 0
}

// Up to three groups of outputs, which may overlap.
fn draw_groups(ports: Int, edit rng: random.Rng) -> List<List<Int>> {
  List.filled_by(rng.between(1, 3), _ => {
    var outputs = List.filled_by(ports, output => output)
    rng.shuffle(edit outputs)
    outputs.truncate(rng.between(2, ports))
    outputs
  })
}

// The outputs that an input sends to in each tick: a whole group, one member of it or, in a fifth
// of the ticks, none.
fn draw_stream(ports: Int, ticks: Int, edit rng: random.Rng) -> List<List<Int>> {
  groups = draw_groups(ports, edit rng)
  multicast_share = 0.1 + 0.8 * rng.float()
  var stream = List.filled(ticks / 5, List<Int>())
  while stream.size < ticks {
    group = groups[rng.below(groups.size)]
    stream.push(if rng.chance(multicast_share) { group } else { [group[rng.below(group.size)]] })
  }

  rng.shuffle(edit stream)
  stream
}

// This says nothing of how an input chooses. A stream is either a short pattern that repeats, or
// as long as the run.
test "a mixed stream with time to spare catches up once its rivals stop" {
  rounds: Rounds = each(:at_most(1), :to_completion)
  period = each(5, 20, 2000)
  var rng = random.new(each(0..60))
  ports = [2, 3, 4, 8, 16, 64][rng.below(6)]
  input = rng.below(ports)
  stream = draw_stream(ports, period, edit rng)

  var switch = Switch.new(ports, rounds: rounds)
  while switch.now < 1000 or not switch.is_empty() {
    outputs = stream[switch.now % period]
    if not outputs.is_empty() {
      switch.multicast(input, outputs, "")
      if switch.now < 100 and rng.chance(0.05) {
        rival = (input + rng.between(1, ports - 1)) % ports
        switch.send(rival, outputs[rng.below(outputs.size)], "")
      }
    }

    switch.tick()
    expect switch.now < 2000
  }
}
