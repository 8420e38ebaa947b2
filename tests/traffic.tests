// Heavy traffic through a switch with no buffer, with every send and tick audited.
import crossbar { Rounds }
import random
import ./audit { Audit }
import ./helpers { draw_outputs }

// Two bursts of more than the switch can carry, so that its queues fill, empty and are used again.
test "heavy traffic keeps the rules" {
  set_time_limit(120s)
  ports = each(5, 33, 64)
  rounds: Rounds = each(:at_most(1), :at_most(2), :to_completion)
  multicast_share = each(0.0, 0.3)
  var audit = Audit.new(ports, 4, rounds), rng = random.new(ports)
  for _ in 0..2 {
    for _ in 0..400 / ports {
      for input in 0..ports {
        outputs = draw_outputs(ports, multicast_share, 9, edit rng)
        audit.send(input, outputs, rng.bytes(rng.below(13)))
      }

      audit.tick()
    }

    audit.drain()
  }
}

// With only three inputs sending, each has many grants to choose from in a round: unicast and
// multicast, older and newer, and inside and outside the group of the oldest multicast cell.
test "a few inputs that mix unicast and wide multicast keep the rules" {
  set_time_limit(120s)
  ports = each(4, 12, 64)
  rounds: Rounds = each(:at_most(1), :to_completion)
  var audit = Audit.new(ports, 4, rounds), rng = random.new(ports)
  for _ in 0..100 {
    for input in [0, 1, ports - 1] {
      if not rng.chance(0.5) { continue }
      outputs = draw_outputs(ports, 0.4, ports / 2 + 1, edit rng)
      audit.send(input, outputs, rng.bytes(rng.below(9)))
    }

    audit.tick()
  }

  audit.drain()
}

// The queues for output 0 grow deep enough to be packed, and are still fed as they drain.
test "deep queues keep the rules" {
  set_time_limit(120s)
  var audit = Audit.new(3, 2, :to_completion), rng = random.new(1)
  for tick in 0..1500 {
    for input in 0..3 {
      if not rng.chance(if tick < 200 { 0.8 } else { 0.02 }) { continue }
      outputs: List<Int> = if rng.chance(0.2) { [0, 1 + rng.below(2)] } else { [0] }
      audit.send(input, outputs, rng.bytes(rng.below(20)))
    }

    audit.tick()
  }

  expect audit.switch.queued_cells(0, 0) > 256
  audit.drain()
}

// Ten inputs each flood two outputs, so that twenty queues share the slots and have spills at once,
// and the rounds run in vector code. They fall below the depth that spills, and pass it again.
test "many deep queues of large packets keep the rules" {
  set_time_limit(120s)
  ports = 10
  rounds: Rounds = each(:at_most(1), :to_completion)
  var audit = Audit.new(ports, 64, rounds), rng = random.new(1)
  noise = rng.bytes(10_000)
  for depth in [400, 100, 400] {
    for _ in 0..600 {
      for input in 0..ports {
        pair = [input, (input + 3) % ports]
        if audit.switch.queued_cells(input, pair[0]) >= depth { continue }

        // A spill packs up to 4,096 bytes, in chunks of that size, and sets larger packets aside.
        size = if rng.chance(0.1) { 4000 + rng.below(200) } else { rng.below(1600) }
        bytes = noise[rng.below(5000)..].first_items(size)
        audit.send(input, if rng.chance(0.2) { pair[..] } else { pair[..1] }, bytes)
        audit.send(input, pair[1..], bytes[size / 8..])
      }

      audit.tick()
    }

    for input in 0..ports {
      expect (audit.switch.queued_cells(input, input) > 256) == (depth > 256)
    }
  }

  audit.drain()
}
