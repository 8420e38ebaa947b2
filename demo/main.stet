// Four small experiments with the package.
import crossbar { Buffer, Rounds, Sharing, Switch, Waits }
import random

const ports = 16

fn show_each_tick() {
  Console.print("Input 0 sends to output 2, while input 1 sends to outputs 1, 2 and 3:")
  var switch = Switch.new(4, cell_size: 4)
  switch.send(0, 2, "ping")
  switch.multicast(1, [1, 2, 3], "hello")
  while not switch.is_empty() {
    tick = switch.tick()
    cells = tick.crossings.map(crossing => "{crossing.input}->{crossing.output}")
    Console.print("  tick {switch.now}: {cells.join(" ")}")
    for delivery in tick.deliveries {
      text = delivery.bytes.utf8_lossy()
      Console.print("    output {delivery.output} has \"{text}\", which waited {delivery.wait}")
    }
  }
}

fn show_crowded_output() {
  Console.print("\nOutput 0 is offered 4 cells a tick, and each of the others about half a cell:")
  var switch = Switch.new(ports), rng = random.new(1), crowded = Waits.new(), quiet = Waits.new()
  for _ in 0..2000 {
    for input in 0..ports {
      if rng.chance(0.25) { switch.send(input, 0, "crowded") }
      if rng.chance(0.5) { switch.send(input, 1 + rng.below(ports - 1), "quiet") }
    }

    for delivery in switch.tick().deliveries {
      edit waits = if delivery.output == 0 { crowded } else { quiet }
      waits.record(delivery.wait)
    }
  }

  Console.print("  mean wait at output 0: {mean_text(crowded)}")
  Console.print("  mean wait elsewhere:   {mean_text(quiet)}")
}

// Each input sends a one-cell packet to a random output, in this share of the ticks.
fn waits_under(load: F64, rounds: Rounds) -> Waits {
  var switch = Switch.new(ports, rounds: rounds), rng = random.new(1)
  for tick in 0..10_000 {
    if tick == 2000 { switch.reset_waits() }
    for input in 0..ports {
      if rng.chance(load) { switch.send(input, rng.below(ports), "") }
    }

    switch.tick()
  }

  switch.waits
}

fn show_waits_by_load() {
  Console.print("\nMean wait under even traffic:")
  Console.print("  load    1 round   2 rounds   complete")
  choices: List<Rounds> = [:at_most(1), :at_most(2), :to_completion]
  for load in [0.3, 0.5, 0.7, 0.9] {
    means = choices.map(rounds => mean_text(waits_under(load, rounds)).pad_start(11))
    Console.print("  {load.to_fixed(2)}{means.join("")}")
  }
}

const buffer_size = 512

// The percentage of cells that were dropped, at the crowded output and at the others.
data Loss { crowded: F64, elsewhere: F64 }

// Output 0 is offered about 2 cells a tick, and each of the others about 0.6.
fn loss_under(sharing: Sharing) -> Loss {
  var switch = Switch.new(ports, buffer: Buffer { size: buffer_size, sharing }), rng = random.new(1)
  sizes = [64, 64, 64, 576, 576, 1500]
  mean_cells = 7.5
  noise = rng.bytes(1500)
  for tick in 0..50_000 {
    if tick == 10_000 { switch.reset_counts() }
    for input in 0..ports {
      bytes = noise[..sizes[rng.below(sizes.size)]]
      if rng.chance(2.0 / F64(ports) / mean_cells) { switch.send(input, 0, bytes) }
      if rng.chance(0.6 / mean_cells) { switch.send(input, 1 + rng.below(ports - 1), bytes) }
    }

    switch.tick()
  }

  Loss { crowded: percent_lost(switch, 0, 1), elsewhere: percent_lost(switch, 1, ports) }
}

// Of the cells for the outputs from `first` up to `end`.
fn percent_lost(switch: Switch, first: Int, end: Int) -> F64 {
  var offered = 0, lost = 0
  for input in 0..ports {
    for output in first..end {
      counts = switch.counts(input, output) else panic("the switch has no buffer")
      offered += counts.offered.cells
      lost += counts.full.cells + counts.over_limit.cells
    }
  }

  100.0 * F64(lost) / F64(offered)
}

fn show_loss_by_sharing() {
  Console.print("\nCells lost with {buffer_size} places an input, when output 0 is crowded:")
  Console.print("  sharing             output 0  elsewhere")
  choices: List<(Text, Sharing)> = [
    ("free", :free),
    ("fixed, even caps", :fixed(buffer_size / ports)),
    ("dynamic", :dynamic(1)),
  ]
  for (name, sharing) in choices {
    loss = loss_under(sharing)
    columns = [loss.crowded, loss.elsewhere].map(lost => "{lost.to_fixed(1)}%".pad_start(11))
    Console.print("  {name.pad_end(17)}{columns.join("")}")
  }
}

fn mean_text(waits: Waits) -> Text { waits.mean().map(mean => mean.to_fixed(1)) else "none" }

fn main() {
  show_each_tick()
  show_crowded_output()
  show_waits_by_load()
  show_loss_by_sharing()
}
