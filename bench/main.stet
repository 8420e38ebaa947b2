// Times a switch of 64 ports under several kinds of traffic. The times include making the traffic.
import crossbar { Buffer, Rounds, Switch }
import random

const ports = 64
const ticks = 200_000

// In each tick, each input sends a packet of `bytes` to `fanout` outputs with this chance.
data Traffic { name: Text, chance: F64, bytes: Size = 64, fanout: Size = 1 }

fn run(traffic: Traffic, rounds: Rounds, buffer: Buffer? = none) {
  var switch = Switch.new(ports, rounds: rounds, buffer: buffer), rng = random.new(1)
  var outputs = List.filled(traffic.fanout, 0), crossings = 0
  payload = rng.bytes(traffic.bytes)

  start = Clock.monotonic()
  for _ in 0..ticks {
    for input in 0..ports {
      if not rng.chance(traffic.chance) { continue }
      first = rng.below(ports)
      for step, edit output in outputs { output = (first + step) % ports }
      switch.multicast(input, outputs, payload)
    }

    crossings += switch.tick().crossings.size
  }

  nanoseconds = (Clock.monotonic() - start).float_seconds() * 1e9
  per_tick = (nanoseconds / F64(ticks)).to_fixed(0).pad_start(6)
  per_cell = (nanoseconds / F64(crossings)).to_fixed(0).pad_start(4)
  busy = (100.0 * F64(crossings) / F64(ticks * ports)).to_fixed(0).pad_start(3)
  Console.print("{traffic.name.pad_end(32)} {per_tick} ns a tick {per_cell} ns a cell {busy}% busy")
}

fn main() {
  run(Traffic { name: "one cell, light", chance: 0.1 }, :to_completion)
  run(Traffic { name: "one cell, heavy", chance: 0.95 }, :to_completion)
  run(Traffic { name: "one cell, heavy, one round", chance: 0.95 }, :at_most(1))
  run(Traffic { name: "1,500 bytes, heavy", chance: 0.95 / 24.0, bytes: 1500 }, :to_completion)
  run(Traffic { name: "one cell to 8 outputs", chance: 0.1, fanout: 8 }, :to_completion)
  run(Traffic { name: "one cell to all outputs", chance: 0.0125, fanout: 64 }, :to_completion)

  buffer = Buffer { size: 512 }
  run(Traffic { name: "buffered, heavy", chance: 0.95 }, :to_completion, buffer)
  run(Traffic { name: "buffered, to 8 outputs", chance: 0.1, fanout: 8 }, :to_completion, buffer)
  run(
    Traffic { name: "buffered, to all, overloaded", chance: 0.1, fanout: 64 },
    :to_completion,
    buffer,
  )
}
