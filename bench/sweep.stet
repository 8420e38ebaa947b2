// A researcher's sweep: seven runs of a 64-port switch under packets of mixed sizes, a few of them
// for several outputs. The figures go to standard output, so that two builds can be compared, and
// the times, which include making the traffic, go to standard error.
import crossbar { Rounds, Switch }
import random

const ports = 64
const ticks = 200_000
const warm_up = 20_000

const sizes = [64, 64, 64, 64, 64, 64, 64, 576, 576, 576, 576, 1500]
const mean_cells = (7.0 * 1.0 + 4.0 * 9.0 + 24.0) / 12.0

const multicast_share = 0.05
const mean_fanout = (1.0 - multicast_share) + multicast_share * 5.0

// `hot_share` of the single-output packets go to output 0.
fn run(load: F64, rounds: Rounds, hot_share: F64 = 0.0) {
  start = Clock.monotonic()
  var switch = Switch.new(ports, cell_size: 64, rounds: rounds), rng = random.new(1)
  var outputs = List<Int>(), digest: u64 = 0
  noise = rng.bytes(8192)
  chance = load / (mean_cells * mean_fanout)

  for tick in 0..ticks {
    if tick == warm_up { switch.reset_waits() }
    for input in 0..ports {
      if not rng.chance(chance) { continue }
      bytes = noise[rng.below(4096)..].first_items(sizes[rng.below(sizes.size)])
      if rng.chance(multicast_share) {
        fanout = rng.between(2, 8)
        outputs.clear()
        while outputs.size < fanout { outputs.push_unique(rng.below(ports)) }
        switch.multicast(input, outputs, bytes)
      } else {
        switch.send(input, if rng.chance(hot_share) { 0 } else { rng.below(ports) }, bytes)
      }
    }

    for delivery in switch.tick().deliveries {
      digest = digest *% 31 +% u64(checksum(delivery.bytes))
    }
  }

  mean = switch.waits.mean() else panic("nothing arrived")
  tail = switch.waits.percentile(99.0) else panic("nothing arrived")
  name = "load {load.to_fixed(2)}, {hot_share.to_fixed(2)} hot, {rounds}"
  Console.print("{name}: mean wait {mean.to_fixed(3)}, 99% within {tail}, digest {digest}")
  Log.line("{(Clock.monotonic() - start).ms()} ms")
}

simd fn checksum(bytes: [u8]) -> u16 {
  var sum: u16 = 0
  for byte in bytes { sum = sum +% u16(byte) }
  sum
}

fn main() {
  for load in [0.5, 0.8, 0.95] {
    run(load, :to_completion)
    run(load, :at_most(4))
  }

  run(0.8, :to_completion, hot_share: 0.03)
}
