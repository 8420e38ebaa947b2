import crossbar { Rounds, Switch }
import random

// Served by rotation alone, the two groups of outputs would stay a cell apart for good. Each cell
// would then take two ticks, and the queues would grow without end.
test "a multicast stream that's been split comes together again" {
  rounds: Rounds = each(:at_most(1), :to_completion)
  var switch = Switch.new(4, rounds: rounds)
  switch.send(0, 3, "rival")
  for _ in 0..100 { switch.multicast(1, [0, 1, 2, 3], "news") }
  while not switch.is_empty() { switch.tick() }
  expect switch.now == 101
}

test "an output that's ahead isn't held up until the others have caught up" {
  var switch = Switch.new(8)
  for input in 1..8 {
    for _ in 0..20 { switch.send(input, 0, "crowd") }
  }

  // Output 0 falls about 140 cells behind, and then has only this input to serve.
  for _ in 0..400 { switch.multicast(0, [0, 1], "news") }
  var last_served = 0
  while switch.queued_cells(0, 1) > 0 {
    if switch.tick().crossings.any(crossing => crossing.output == 1) { last_served = switch.now }

    // Output 0 gets its own turn, and three more while output 1's is put off.
    expect switch.now - last_served <= 4
  }
}

test "a crowded output doesn't slow a multicast stream's other output" {
  rounds: Rounds = each(:at_most(1), :to_completion)
  var switch = Switch.new(16, rounds: rounds)
  for _ in 0..160 {
    switch.multicast(0, [0, 1], "news")
    for input in 1..16 { switch.send(input, 0, "crowd") }
    switch.tick()
  }

  // It loses only the ticks in which its input is serving the crowded output: one in 16.
  expect switch.queued_cells(0, 1) <= 10
}

// Each input has a few fixed flows, and sends more than the switch can carry for the whole run.
test "no queue starves under endless traffic" {
  ports = 6
  rounds: Rounds = each(:at_most(1), :at_most(2), :to_completion)
  var switch = Switch.new(ports, rounds: rounds), rng = random.new(each(0..12))
  flows = List.filled_by(14, _ => {
    (rng.below(ports), List.filled_by(1 + rng.below(3), _ => rng.below(ports)))
  })

  var unserved = List.filled(ports, List.filled(ports, 0))
  for _ in 0..600 {
    for (input, outputs) in flows {
      if rng.chance(0.7) { switch.multicast(input, outputs, "") }
    }

    for crossing in switch.tick().crossings { unserved[crossing.input][crossing.output] = 0 }
    for input in 0..ports {
      for output in 0..ports {
        if switch.queued_cells(input, output) > 0 { unserved[input][output] += 1 }
        expect unserved[input][output] <= 4 * ports * ports
      }
    }
  }
}
