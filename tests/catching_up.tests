// A multicast stream that rivals have split comes together again, and an input with no rival
// catches up at any load below 87.5%.
import crossbar { Rounds, Switch }
import random
import ./audit { Audit }
import ./helpers { zeros }

// Served by rotation alone, the two groups of outputs would stay a cell apart for good. Each cell
// would then take two ticks, and the queues would grow without end.
test "a multicast stream that's been split comes together again" {
  rounds: Rounds = each(:at_most(1), :to_completion)
  var switch = Switch.new(4, rounds: rounds)
  switch.send(0, 3, "rival")
  for _ in 0..100 { switch.multicast(1, [0, 1, 2, 3], "news") }
  while not switch.is_empty() { switch.tick() }
  expect switch.now == 101
}

test "one rival cell costs a mixed stream one tick" {
  var switch = Switch.new(2)
  for tick in 0..20_000 {
    if tick % 2 == 0 {
      switch.send(0, 0, "")
    } else if tick % 20 != 19 {
      switch.multicast(0, [0, 1], "")
    }

    if tick == 100 { switch.send(1, 0, "") }
    switch.tick()
  }

  expect (switch.waits.count, switch.waits.longest()) == (28_001, 1)
}

test "a mixed stream at 70% load hardly waits beside a trickle from other inputs" {
  var switch = Switch.new(8), rng = random.new(each(0..3))
  for _ in 0..100_000 {
    if rng.chance(0.7) {
      if rng.chance(0.5) {
        switch.multicast(0, [0, 1, 2, 3, 4, 5, 6, 7], "")
      } else {
        switch.send(0, rng.below(8), "")
      }
    }

    if rng.chance(0.05) { switch.send(1 + rng.below(7), rng.below(8), "") }
    switch.tick()
  }

  mean = switch.waits.mean() else panic("nothing arrived")
  expect mean < 1.0
}

test "one rival packet doesn't leave a stream at 80% load behind" {
  var switch = Switch.new(4)
  lists: List<List<Int>> = [[3], [0, 1, 3], [0, 2]]
  for tick in 0..60_000 {
    if tick % 5 < 4 { switch.multicast(0, lists[(tick / 5) % 3], "") }
    if tick == 0 { switch.send(1, 0, zeros(1500)) }
    switch.tick()
  }

  expect (switch.waits.count, switch.waits.longest()) == (96_001, 14)
}

// Input 0 sends 24 cells every `gap` ticks, going round `lists`. Input 1 sends 200 at the start.
fn longest_wait(ports: Int, gap: Int, lists: List<List<Int>>, rival_output: Int) -> Int? {
  var switch = Switch.new(ports)
  for tick in 0..60_000 {
    if tick % gap == 0 {
      switch.multicast(0, lists[(tick / gap) % lists.size], zeros(1500))
    }

    if tick == 0 { switch.send(1, rival_output, zeros(12_800)) }
    switch.tick()
  }

  switch.waits.longest()
}

test "a stream of long packets at 75% load catches up" {
  expect longest_wait(ports: 3, gap: 32, lists: [[2], [0, 2], [0, 1]], rival_output: 0) == 113
}

test "a stream of long packets that are all multicast catches up" {
  lists: List<List<Int>> = [[1, 4], [0, 4], [2, 3, 4]]
  expect longest_wait(ports: 5, gap: 30, lists: lists, rival_output: 4) == 191
}

test "an input that's alone keeps up with random broadcasts and unicast packets at 80% load" {
  set_time_limit(120s)
  var switch = Switch.new(16), rng = random.new(each(1..=3))
  everyone = List.filled_by(16, output => output)
  for _quarter in 0..4 {
    switch.reset_waits()
    for _ in 0..250_000 {
      if rng.chance(1.0 / 30.0) {
        outputs = if rng.chance(0.3) { everyone[..] } else { everyone[rng.below(16)..][..1] }
        switch.multicast(0, outputs, zeros(1500))
      }

      switch.tick()
    }

    mean = switch.waits.mean() else panic("nothing arrived")
    expect mean < 200.0
  }
}

data Send { outputs: List<Int>, cells: Size }

// A few packets to send over and over, each for one output, a few or many.
fn draw_pattern(ports: Int, edit rng: random.Rng) -> List<Send> {
  most_cells = [1, 4, 24][rng.below(3)]
  List.filled_by(rng.between(2, 8), _ => {
    fanout = [1, 2, 3, ports][rng.below(4)]
    outputs = List.filled_by(fanout, _ => rng.below(ports))
    Send { outputs, cells: rng.between(1, most_cells) }
  })
}

// This says nothing of how an input chooses. The audit checks its pace in each tick without a
// rival.
test "any backlog drains by seven cells in every eight ticks once its rivals stop" {
  set_time_limit(120s)
  rounds: Rounds = each(:at_most(1), :at_most(2), :to_completion)
  var rng = random.new(each(0..40))
  ports = [2, 3, 4, 5, 16, 64][rng.below(6)]
  input = rng.below(ports)
  pattern = draw_pattern(ports, edit rng)

  var audit = Audit.new(ports, 1, rounds)
  for n in 0..24 {
    Send { outputs, cells } = pattern[n % pattern.size]
    audit.send(input, outputs, zeros(cells))
    if rng.chance(0.1) {
      rival = (input + rng.between(1, ports - 1)) % ports
      audit.send(rival, outputs.first_items(rng.between(1, 2)), zeros(rng.below(30)))
    }

    if rng.chance(0.5) { audit.tick() }
  }

  audit.drain()
}

test "any stream at 85% load empties its queues again after a long rival packet" {
  set_time_limit(120s)
  rounds: Rounds = each(:at_most(1), :to_completion)
  var rng = random.new(each(0..150))
  ports = [2, 3, 4, 5, 16, 64][rng.below(6)]
  pattern = draw_pattern(ports, edit rng)

  var switch = Switch.new(ports, cell_size: 1, rounds: rounds), packets = 0, cells_sent = 0
  switch.send(1, pattern[0].outputs[0], zeros(200))
  while not switch.is_empty() {
    if 100 * cells_sent <= 85 * switch.now {
      Send { outputs, cells } = pattern[packets % pattern.size]
      switch.multicast(0, outputs, zeros(cells))
      packets += 1
      cells_sent += cells
    }

    switch.tick()
    expect switch.now < 20_000
  }
}

// Up to three groups of outputs, which may overlap.
fn draw_groups(ports: Int, edit rng: random.Rng) -> List<List<Int>> {
  List.filled_by(rng.between(1, 3), _ => {
    var outputs = List.filled_by(ports, output => output)
    rng.shuffle(edit outputs)
    outputs.truncate(rng.between(2, ports))
    outputs
  })
}

// The outputs that an input sends to in each tick: a whole group, one member of it or, in a fifth
// of the ticks, none.
fn draw_stream(ports: Int, ticks: Int, edit rng: random.Rng) -> List<List<Int>> {
  groups = draw_groups(ports, edit rng)
  multicast_share = 0.1 + 0.8 * rng.float()
  var stream = List.filled(ticks / 5, List<Int>())
  while stream.size < ticks {
    group = groups[rng.below(groups.size)]
    stream.push(if rng.chance(multicast_share) { group } else { [group[rng.below(group.size)]] })
  }

  rng.shuffle(edit stream)
  stream
}

// This says nothing of how an input chooses. A stream is either a short pattern that repeats, or
// as long as the run.
test "a mixed stream with time to spare catches up once its rivals stop" {
  rounds: Rounds = each(:at_most(1), :to_completion)
  period = each(5, 20, 2000)
  var rng = random.new(each(0..60))
  ports = [2, 3, 4, 8, 16, 64][rng.below(6)]
  input = rng.below(ports)
  stream = draw_stream(ports, period, edit rng)

  var switch = Switch.new(ports, rounds: rounds)
  while switch.now < 1000 or not switch.is_empty() {
    outputs = stream[switch.now % period]
    if not outputs.is_empty() {
      switch.multicast(input, outputs, "")
      if switch.now < 100 and rng.chance(0.05) {
        rival = (input + rng.between(1, ports - 1)) % ports
        switch.send(rival, outputs[rng.below(outputs.size)], "")
      }
    }

    switch.tick()
    expect switch.now < 2000
  }
}
