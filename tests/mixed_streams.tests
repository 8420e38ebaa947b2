// An input that mixes multicast and unicast packets. Every packet here is one cell.
import crossbar { Switch }
import random

test "one rival cell costs a mixed stream one tick" {
  var switch = Switch.new(2)
  for tick in 0..20_000 {
    if tick % 2 == 0 {
      switch.send(0, 0, "")
    } else if tick % 20 != 19 {
      switch.multicast(0, [0, 1], "")
    }

    if tick == 100 { switch.send(1, 0, "") }
    switch.tick()
  }

  expect (switch.waits.count, switch.waits.longest()) == (28_001, 1)
}

test "a mixed stream at 70% load hardly waits beside a trickle from other inputs" {
  var switch = Switch.new(8), rng = random.new(each(0..3))
  for _ in 0..100_000 {
    if rng.chance(0.7) {
      if rng.chance(0.5) {
        switch.multicast(0, [0, 1, 2, 3, 4, 5, 6, 7], "")
      } else {
        switch.send(0, rng.below(8), "")
      }
    }

    if rng.chance(0.05) { switch.send(1 + rng.below(7), rng.below(8), "") }
    switch.tick()
  }

  mean = switch.waits.mean() else panic("nothing arrived")
  expect mean < 1.0
}
