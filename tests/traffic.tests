import crossbar { Rounds }
import random
import ./audit { Audit }

// With so few ports, generated packets often compete.
type Small = Int where 1 <= it <= 4
type Step = send(u8, u8, List<u8>) | multicast(u8, u8, List<u8>, List<u8>) | tick

test "any traffic on a small switch keeps the rules" (
  ports: Small,
  cell_size: Small,
  limit: Small?,
  steps: List<Step>,
) {
  var audit =
    Audit.new(ports, cell_size, if limit is some(n) { :at_most(n) } else { :to_completion })
  for step in steps {
    match step {
      :send(input, output, bytes) => audit.send(Int(input) % ports, [Int(output) % ports], bytes)
      :multicast(input, output, others, bytes) => {
        audit.send(Int(input) % ports, concat([[output], others]).map(n => Int(n) % ports), bytes)
      }
      :tick => audit.tick()
    }
  }

  audit.drain()
}

// Two bursts of more than the switch can carry, so that its queues fill, empty and are used again.
test "heavy traffic keeps the rules" {
  set_time_limit(120s)
  ports = each(5, 33, 64)
  rounds: Rounds = each(:at_most(1), :at_most(2), :to_completion)
  multicast_share = each(0.0, 0.3)
  var audit = Audit.new(ports, 4, rounds), rng = random.new(ports)
  for _ in 0..2 {
    for _ in 0..400 / ports {
      for input in 0..ports {
        fanout = if rng.chance(multicast_share) { 2 + rng.below(8) } else { 1 }
        outputs = List.filled_by(fanout, _ => rng.below(ports))
        audit.send(input, outputs, rng.bytes(rng.below(13)))
      }

      audit.tick()
    }

    audit.drain()
  }
}

// With only three inputs sending, each has many grants to choose from in a round: unicast and
// multicast, older and newer, and inside and outside the outputs of the packet in turn.
test "a few inputs that mix unicast and wide multicast keep the rules" {
  set_time_limit(120s)
  ports = each(4, 12, 64)
  rounds: Rounds = each(:at_most(1), :to_completion)
  var audit = Audit.new(ports, 4, rounds), rng = random.new(ports)
  for _ in 0..100 {
    for input in [0, 1, ports - 1] {
      if not rng.chance(0.5) { continue }
      fanout = if rng.chance(0.4) { 2 + rng.below(ports / 2) } else { 1 }
      audit.send(input, List.filled_by(fanout, _ => rng.below(ports)), rng.bytes(rng.below(9)))
    }

    audit.tick()
  }

  audit.drain()
}

// The queues for output 0 grow deep enough to be packed, and are still fed as they drain.
test "deep queues keep the rules" {
  set_time_limit(120s)
  var audit = Audit.new(3, 2, :to_completion), rng = random.new(1)
  for tick in 0..1500 {
    for input in 0..3 {
      if not rng.chance(if tick < 200 { 0.8 } else { 0.02 }) { continue }
      outputs: List<Int> = if rng.chance(0.2) { [0, 1 + rng.below(2)] } else { [0] }
      audit.send(input, outputs, rng.bytes(rng.below(20)))
    }

    audit.tick()
  }

  expect audit.switch.queued_cells(0, 0) > 256
  audit.drain()
}

// Ten inputs each flood two outputs, so that twenty queues share the slots and have spills at once,
// and the rounds run in vector code. They fall below the depth that spills, and pass it again.
test "many deep queues of large packets keep the rules" {
  set_time_limit(120s)
  ports = 10
  rounds: Rounds = each(:at_most(1), :to_completion)
  var audit = Audit.new(ports, 64, rounds), rng = random.new(1)
  noise = rng.bytes(10_000)
  for depth in [400, 100, 400] {
    for _ in 0..600 {
      for input in 0..ports {
        pair = [input, (input + 3) % ports]
        if audit.switch.queued_cells(input, pair[0]) >= depth { continue }

        // A spill packs up to 4,096 bytes, in chunks of that size, and sets larger packets aside.
        size = if rng.chance(0.1) { 4000 + rng.below(200) } else { rng.below(1600) }
        bytes = noise[rng.below(5000)..].first_items(size)
        audit.send(input, if rng.chance(0.2) { pair[..] } else { pair[..1] }, bytes)
        audit.send(input, pair[1..], bytes[size / 8..])
      }

      audit.tick()
    }

    for input in 0..ports {
      expect (audit.switch.queued_cells(input, input) > 256) == (depth > 256)
    }
  }

  audit.drain()
}
