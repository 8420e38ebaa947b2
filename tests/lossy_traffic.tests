// Traffic that's more than the buffers can hold, with every send and tick audited.
import crossbar { Buffer, Rounds, Sharing, Switch }
import random
import ./audit { Audit }
import ./helpers { draw_outputs }

// A third of the packets include output 0, so multicast cells wait there long after their other
// outputs have moved on.
test "heavy traffic beside a crowded output keeps the rules" {
  set_time_limit(120s)
  (ports, ticks) = each((3, 200), (12, 60), (64, 20))
  rounds: Rounds = each(:at_most(1), :to_completion)
  sharing: Sharing = each(:free, :fixed(5), :dynamic(0.25), :dynamic(2))
  var audit = Audit.new(ports, 4, rounds, Buffer { size: 16, sharing }), rng = random.new(ports)
  for tick in 0..ticks {
    if tick == ticks / 4 { audit.reset_counts() }
    for input in 0..ports {
      var outputs = draw_outputs(ports, 0.3, 9, edit rng)
      if rng.chance(0.33) { outputs[0] = 0 }
      audit.send(input, outputs, rng.bytes(rng.below(13)))
    }

    audit.tick()
  }

  counts = audit.switch.total_counts() else panic("no buffer")
  expect (if sharing is :free { counts.full } else { counts.over_limit }).copies > 0
  audit.drain()
}

test "heavy traffic keeps the rules while the buffer keeps changing" {
  set_time_limit(120s)
  (ports, ticks) = each((3, 300), (64, 20))
  rules: List<Sharing> = [:free, :fixed(2), :fixed(5), :dynamic(0.25), :dynamic(2)]
  var audit = Audit.new(ports, 4, :to_completion, Buffer { size: 16 }), rng = random.new(ports)
  var outcomes = List<Bool>()
  for _ in 0..ticks {
    for input in 0..ports {
      outputs = List.filled_by(1 + rng.below(3), _ => rng.below(ports))
      audit.send(input, outputs, rng.bytes(rng.below(13)))
      if not rng.chance(3.0 / F64(ports)) { continue }
      buffer = Buffer { size: 1 + rng.below(32), sharing: rules[rng.below(rules.size)] }
      outcomes.push(audit.change_buffer(buffer))
    }

    audit.tick()
  }

  expect outcomes.has(true) and outcomes.has(false)
  audit.drain()
}

test "a buffer that's large enough for queues to spill keeps the rules" {
  set_time_limit(120s)
  var audit = Audit.new(3, 2, :to_completion, Buffer { size: 400, sharing: :free })
  var rng = random.new(1)
  for _ in 0..300 {
    for input in 0..2 {
      outputs: List<Int> = if rng.chance(0.3) { [0, 1 + rng.below(2)] } else { [0] }
      audit.send(input, outputs, rng.bytes(rng.below(20)))
    }

    audit.tick()
  }

  expect audit.switch.queued_cells(0, 0) > 256
  audit.drain()
}

test "a buffer that never drops anything gives the same run as none" {
  ports = each(5, 64)
  sharing: Sharing = each(:free, :fixed(10_000), :dynamic(1))
  var without = Switch.new(ports, 4), rng = random.new(ports)
  var roomy = Switch.new(ports, 4, buffer: Buffer { size: 100_000, sharing })
  while without.now < 100 or not without.is_empty() {
    for input in 0..if without.now < 100 { ports } else { 0 } {
      outputs = List.filled_by(1 + rng.below(3), _ => rng.below(ports))
      bytes = rng.bytes(rng.below(9))
      expect roomy.multicast(input, outputs, bytes) == without.multicast(input, outputs, bytes)
    }

    expect roomy.tick() == without.tick()
  }
}
