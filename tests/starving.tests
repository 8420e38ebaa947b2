// No queue waits forever, and each is served far sooner than the proved bound.
import crossbar { Rounds, Switch }
import random

// Each of `ports` has a few fixed flows, and sends more than the switch can carry for the whole
// run. Returns how many ticks began with cells waiting for at least eight outputs.
fn expect_no_starving(
  edit switch: Switch,
  ports: [Int],
  flow_count: Int,
  ticks: Int,
  edit rng: random.Rng,
) -> Int {
  flows = List.filled_by(flow_count, _ => {
    input = ports[rng.below(ports.size)]
    (input, List.filled_by(1 + rng.below(3), _ => ports[rng.below(ports.size)]))
  })

  var unserved = Map<(Int, Int), Int>(), busy_ticks = 0
  for _ in 0..ticks {
    for (input, outputs) in flows {
      if rng.chance(0.7) { switch.multicast(input, outputs, "") }
    }

    if ports.count(output => ports.any(input => switch.queued_cells(input, output) > 0)) >= 8 {
      busy_ticks += 1
    }

    for crossing in switch.tick().crossings { unserved[(crossing.input, crossing.output)] = 0 }
    for input in ports {
      for output in ports {
        if switch.queued_cells(input, output) == 0 { continue }
        unserved.increment((input, output))
        expect unserved[(input, output)] <= 4 * ports.size * ports.size
      }
    }
  }

  busy_ticks
}

test "no queue starves under endless traffic" {
  rounds: Rounds = each(:at_most(1), :at_most(2), :to_completion)
  var switch = Switch.new(6, rounds: rounds), rng = random.new(each(0..12))
  _ = expect_no_starving(edit switch, [0, 1, 2, 3, 4, 5], 14, 600, edit rng)
}

// Only a dozen of the ports are used, so that the run is much longer than a queue may wait. They're
// enough for every tick's first round, which moves the priorities, to run in vector code.
test "no queue starves in a large switch's vector rounds" {
  set_time_limit(120s)
  rounds: Rounds = each(:at_most(1), :at_most(2), :to_completion)
  var switch = Switch.new(64, rounds: rounds), rng = random.new(each(0..3))
  ports = [0, 1, 7, 8, 18, 29, 31, 32, 44, 53, 62, 63]
  expect expect_no_starving(edit switch, ports, 48, 1500, edit rng) == 1500
}

// An input's own outputs grant it in every tick, so it serves the others only because its priority
// moves. Likewise, only the shared output's priority takes that to the higher inputs.
test "in vector rounds, outputs that nobody else wants don't starve a shared one" {
  rounds: Rounds = each(:at_most(1), :to_completion)
  shared = each(0, 63)
  inputs = 16
  var switch = Switch.new(64, rounds: rounds), last_served = Map<(Int, Int), Int>()
  for n in 0..inputs {
    for output in [1 + 3 * n, 2 + 3 * n, 3 + 3 * n, shared] { last_served[(4 * n + 3, output)] = 0 }
  }

  for _ in 0..300 {
    for (input, output), served in last_served {
      if switch.queued_cells(input, output) == 0 { switch.send(input, output, "") }

      // Each input takes at most four ticks to come round to an output that's granting it.
      expect switch.now - served < if output == shared { 4 * inputs } else { 4 }
    }

    for crossing in switch.tick().crossings {
      last_served[(crossing.input, crossing.output)] = switch.now
    }
  }
}
