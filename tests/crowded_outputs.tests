// A crowded output leaves an input free to serve its others. For where that ends, see
// falling_behind.tests.
import crossbar { Rounds, Switch }

test "a packet for a quiet output passes those for a crowded one" {
  var switch = Switch.new(8)
  for input in 0..8 {
    for _ in 0..20 { switch.send(input, 0, "crowd") }
  }

  quiet = switch.send(5, 1, "quiet")
  expect switch.tick().deliveries.any(delivery => delivery.packet == quiet)
}

test "a backlog for a crowded output elsewhere doesn't hold up a multicast stream" {
  var switch = Switch.new(3)
  for tick in 0..20_000 {
    for input in 0..2 { switch.send(input, 0, "") }
    if tick % 2 == 0 { switch.multicast(0, [1, 2], "") }
    switch.tick()
  }

  expect switch.queued_cells(0, 1) == 0 and switch.queued_cells(0, 2) == 0
}

test "an output that's ahead isn't held up until the others have caught up" {
  var switch = Switch.new(8)
  for input in 1..8 {
    for _ in 0..20 { switch.send(input, 0, "crowd") }
  }

  // Output 0 falls about 140 cells behind, and then has only this input to serve.
  for _ in 0..400 { switch.multicast(0, [0, 1], "news") }
  var last_served = 0
  while switch.queued_cells(0, 1) > 0 {
    if switch.tick().crossings.any(crossing => crossing.output == 1) { last_served = switch.now }

    // Output 0 gets its own turn, and seven more while the cell for output 1 gives way.
    expect switch.now - last_served <= 8
  }
}

test "an output that seldom grants a multicast stream costs its other output only those ticks" {
  rounds: Rounds = each(:at_most(1), :to_completion)
  var switch = Switch.new(16, rounds: rounds)
  for _ in 0..160 {
    switch.multicast(0, [0, 1], "news")
    for input in 1..16 { switch.send(input, 0, "crowd") }
    switch.tick()
  }

  // It loses only the ticks in which its input is serving the crowded output: one in 16.
  expect switch.queued_cells(0, 1) <= 10
}
