// The traffic that README.md says a switch falls behind with, while an input has rivals.
import crossbar { Buffer, Rounds, Sharing, Switch, Waits }
import random
import ./helpers { zeros }

// Input 0 multicasts to both outputs at 60% load, and input 1 sends output 0 a cell every
// `rival_gap` ticks. Returns the waits at output 1.
fn run_beside_rival(edit switch: Switch, rival_gap: Int) -> ignorable Waits {
  var quiet = Waits.new()
  for tick in 0..60_000 {
    if tick % 5 < 3 { switch.multicast(0, [0, 1], "") }
    if tick % rival_gap == 0 { switch.send(1, 0, "") }
    for delivery in switch.tick().deliveries {
      if delivery.output == 1 { quiet.record(delivery.wait) }
    }
  }

  quiet
}

test "a crowded output can hold a multicast stream's quiet one to its own pace" {
  var switch = Switch.new(2)
  quiet = run_beside_rival(edit switch, rival_gap: 2)
  expect (switch.queued_cells(0, 0), switch.queued_cells(0, 1)) == (6000, 5999)
  expect quiet.longest() == 10_000
}

test "with a buffer, that quiet output drops copies under every sharing rule" {
  (sharing, dropped) = each((Sharing.free, 5489), (:fixed(256), 5635), (:dynamic(1), 5689))
  var switch = Switch.new(2, buffer: Buffer { size: 512, sharing })
  run_beside_rival(edit switch, rival_gap: 2)
  counts = switch.counts(0, 1) else panic("no buffer")
  expect counts.offered.copies == 36_000
  expect counts.full.copies + counts.over_limit.copies == dropped
}

test "a stream recovers beside an output that's only busy, since its quiet one waits" {
  var switch = Switch.new(2)
  switch.send(1, 0, zeros(12_800))
  run_beside_rival(edit switch, rival_gap: 3)
  expect (switch.queued_cells(0, 0), switch.queued_cells(0, 1)) == (0, 0)
  expect (switch.waits.count, switch.waits.longest()) == (92_001, 401)
}

// Input 0 broadcasts a cell every `gap` ticks, and each other input sends unicast cells at
// `rival_load`.
test "a broadcast on 64 ports can fall behind at a low load, which its waits and queues show" {
  set_time_limit(120s)
  (gap, rival_load, rounds) = each(
    (2, 0.05, Rounds.to_completion),
    (5, 0.5, :to_completion),
    (20, 0.9, :to_completion),
    (10, 0.5, :at_most(1)),
    (50, 0.9, :at_most(1)),
  )

  var switch = Switch.new(64, rounds: rounds), rng = random.new(1)
  var last_longest = 0, last_queued = 0
  everyone = List.filled_by(64, output => output)
  for _stretch in 0..3 {
    switch.reset_waits()
    for tick in 0..10_000 {
      if tick % gap == 0 { switch.multicast(0, everyone, "") }
      for input in 1..64 {
        if rng.chance(rival_load) { switch.send(input, rng.below(64), "") }
      }

      switch.tick()
    }

    longest = switch.waits.longest() else panic("nothing arrived")
    queued = everyone.sum(output => switch.queued_cells(0, output))
    expect longest > last_longest + 100 and queued > last_queued + 500
    last_longest = longest
    last_queued = queued
  }
}
