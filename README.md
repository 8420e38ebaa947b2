# crossbar
A simulated crossbar switch of up to 64 ports, as a Stet package. Each input keeps a queue for every output, so a crowded output doesn't block traffic for the others. Packets are cut into equal cells and reassembled at the output. Every tick pairs inputs with outputs by rounds of request, grant and accept, with rotating priorities. For packets with one output, that's McKeown's iSLIP. The same calls always give the same run.

## Using it
In your project, run `stet add PATH/TO/THIS/FOLDER net/crossbar`, and then:

```stet
import net/crossbar { Switch }

fn main() {
  var switch = Switch.new(16, cell_size: 4, rounds: :to_completion)
  switch.send(0, 2, "ping")
  switch.multicast(1, [2, 3], "hello")

  while not switch.is_empty() {
    for delivery in switch.tick().deliveries {
      Console.print("output {delivery.output} has {delivery.bytes.utf8_lossy()}")
    }
  }

  if switch.waits.mean() is some(mean) { Console.print("mean wait: {mean.to_fixed(2)} ticks") }
}
```

| Call | What it does |
|-|-|
| `Switch.new(ports, cell_size, rounds)` | Makes a switch with 1 to 64 inputs, and as many outputs, numbered from 0. Cells are 64 bytes by default. `rounds` is `:to_completion`, the default, or `:at_most(n)`. |
| `send(input, output, bytes)` | Queues a packet, and returns its number. |
| `multicast(input, outputs, bytes)` | The same, for several outputs. Each gets one copy, even if it's listed twice. |
| `tick()` | Runs one tick. Returns the cells that crossed (`crossings`), the packets that arrived (`deliveries`) and how many `rounds` it took. |
| `queued_cells(input, output)` | Counts the cells in one queue. Queues have no limit, so to model a finite buffer, look at this before you send. |
| `is_empty()`, `now` | Whether everything has arrived, and the ticks so far. |
| `waits` | Has `count`, `mean()`, `longest()`, `percentile(99.9)` and `histogram()` for the deliveries so far. They aren't estimates. For one output or flow, `record` its waits in a `Waits.new()` of your own. |
| `reset_waits()` | Forgets the waits so far, as after a warm-up. |

A call that names a port that the switch lacks, or no outputs, fails and changes nothing. A size, limit or percentage outside its type's range is a panic, so check one from outside first, as with `PortCount.of(n)`.

- **Cells.** A last cell that isn't full takes a whole tick, and so does an empty packet. Cells are slices of their packet, and cross in order, so the bytes are put together where they are and handed over with the last cell.
- **Waits.** A delivery's `wait` is the ticks since it was sent in which none of its cells crossed to that output. A packet alone in the switch waits 0, and any packet takes `wait + cells` ticks in all.
- **Multicast.** The cell that an input offers goes to all the outputs that grant it and need that cell next. The others get it in later installments, so a quiet output can run ahead of a crowded one. NOTES.md says how an input chooses.

demo/main.stet has three experiments to start from. Build it with `stet build demo/main.stet -o tmp/demo`, and run `tmp/demo`. The benchmarks in bench/ are built the same way.

## Speed
bench/sweep.stet makes seven runs of 200,000 ticks on 64 ports, with packets of mixed sizes, at loads of 50% to 95%. On one core of a 2 GHz server it takes about 2.7 s, or 2 microseconds a tick, and about a third of that is the caller making traffic and reading bytes. Without AVX-512 it takes about 15% longer. It peaks at 15 MB, of which 13 MB is the bytes queued for an overloaded output. bench/main.stet times other kinds of traffic.

## What's proved
- A packet is counted as the fewest cells that hold it, and at least one.
- In a round with fewer than eight outputs to pair, a rotating priority picks the nearest candidate at or after it. Busier rounds use vector code, which is only tested against those.

## What's only tested
- That an output is paired only with an input that has requested it, and an input with several outputs only if the same multicast cell is next for all of them.
- That when rounds run to completion, no idle input has a request for an idle output.
- That the requests agree with what the queues hold, and that a tick moves just the cells that were matched.
- That packets between two ports keep their order, and that each reaches each of its outputs once, with the right bytes.
- That the rounds end, that priorities move as iSLIP's do, and that no queue starves.
- Waiting times and their statistics.

The tests run generated traffic, and check each tick against these rules and against a plain switch that uses no masks (tests/). The first two are also claims on `Arbiter.match_ports`, which have no proof yet. Indexes and sums that aren't proved safe are checked at run time.
