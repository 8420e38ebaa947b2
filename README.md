# crossbar
A simulated crossbar switch of up to 64 ports, as a Stet package. Each input keeps a queue for every output, so a crowded output doesn't block traffic for the others. Packets are cut into equal cells and reassembled at the output. Every tick pairs inputs with outputs by rounds of request, grant and accept, with rotating priorities. For packets with one output, that's McKeown's iSLIP. The same calls always give the same run.

## Using it
In your project, run `stet add PATH/TO/THIS/FOLDER net/crossbar`, and then:

```stet
import net/crossbar { Switch }

fn main() {
  var switch = Switch.new(16, cell_size: 4, rounds: :to_completion)
  switch.send(0, 2, "ping")
  switch.multicast(1, [2, 3], "hello")

  while not switch.is_empty() {
    for delivery in switch.tick().deliveries {
      Console.print("output {delivery.output} has {delivery.bytes.utf8_lossy()}")
    }
  }

  if switch.waits.mean() is some(mean) { Console.print("mean wait: {mean.to_fixed(2)} ticks") }
}
```

| Call | What it does |
|-|-|
| `Switch.new(ports, cell_size, rounds)` | Makes a switch with 1 to 64 inputs, and as many outputs, numbered from 0. Cells are 64 bytes by default. `rounds` is `:to_completion`, the default, or `:at_most(n)`. |
| `send(input, output, bytes)` | Queues a packet, and returns its number. |
| `multicast(input, outputs, bytes)` | The same, for several outputs. Each gets one copy, even if it's listed twice. |
| `tick()` | Runs one tick. Returns the cells that crossed (`crossings`), the packets that arrived (`deliveries`) and how many `rounds` it took. |
| `queued_cells(input, output)` | Counts the cells in one queue. Queues have no limit, so to model a finite buffer, look at this before you send. |
| `is_empty()`, `now` | Whether everything has arrived, and the ticks so far. |
| `waits` | Has `count`, `mean()`, `longest()`, `percentile(99.9)` and `histogram()` for the deliveries so far. They aren't estimates. For one output or flow, `record` its waits in a `Waits.new()` of your own. |
| `reset_waits()` | Forgets the waits so far, as after a warm-up. |

A call that names a port that the switch lacks, or no outputs, fails and changes nothing. A size, limit or percentage outside its type's range is a panic, so check one from outside first, as with `PortCount.of(n)`. It's also a panic to `record` a negative wait.

- **Cells.** A last cell that isn't full takes a whole tick, and so does an empty packet. Cells are slices of their packet, and cross in order, so the bytes are put together where they are and handed over with the last cell.
- **Waits.** A delivery's `wait` is the ticks since it was sent in which none of its cells crossed to that output. A packet alone in the switch waits 0, and any packet takes `wait + cells` ticks in all.
- **Multicast.** The cell that an input offers goes to all the outputs that grant it and need that cell next. The others get it in later installments, so a quiet output can run ahead of a crowded one. NOTES.md says how an input chooses. Each extra installment costs the input a tick, so an input near full load can fall behind. For example, on 8 ports, with half of an input's one-cell packets for every output and a rival cell in 5% of ticks, the mean wait is under 1 at 90% load, but keeps growing at 95%.

demo/main.stet has three experiments to start from. Build it with `stet build demo/main.stet -o tmp/demo`, and run `tmp/demo`. The benchmarks in bench/ are built the same way.

## Speed
bench/sweep.stet makes seven runs of 200,000 ticks on 64 ports, with packets of mixed sizes, at loads of 50% to 95%. On one core of a 2 GHz server it takes about 2.7 s, or 2 microseconds a tick, and about a third of that is the caller making traffic and reading bytes. Without AVX-512 it takes about 15% longer. It peaks at 15 MB, of which 13 MB is the bytes queued for an overloaded output. bench/main.stet times other kinds of traffic.

`percentile` and `histogram` go through every length of wait, so they get slower as an overloaded output's waits grow. Call them now and then, and not in every tick. The other figures are cheap at any time.

## What's proved
These hold for every switch and any series of calls, of the code that really runs, with its vector rounds, multicast, shared slots and spills. They're claims on `Switch` and its methods, in crossbar.stet, unless another file is named.

- **One cell a port.** In a tick, each output takes at most one cell, and all the outputs that take from one input take the same cell of the same packet.
- **No needless idling.** When rounds run to completion, no idle input holds a cell for an idle output. With any limit on rounds, a tick moves a cell if the switch holds one.
- **Order.** Packets from one input to one output arrive in the order that they were sent, whether they're for one output or for several.
- **Nothing is lost, repeated or changed.** A packet with at least one output is always accepted if its ports exist. It joins the end of the queue for each of its outputs, once, and no other queue. A tick moves just the cells that it reports, each the next of its queue's first packet. A packet is delivered just when its last cell crosses, with the bytes that were sent. A call that's refused changes nothing.
- **No queue waits forever.** Whatever else is sent, a queue's next cell crosses within 1,048,576 ticks, which is 4 × 64³. That bound is loose, and only rules out starving.
- **A delivery's times.** Its `sent_at` is the switch's `now` when it was sent, and `wait + cells` is the ticks since. `cells` is the fewest that hold it, and at least one (queue.stet).
- **The counts.** `queued_cells` and `is_empty` agree with what the queues hold, and so do the requests that the arbiter sees.
- **The rounds end.** A tick always ends, and the arbiter never panics (arbiter.stet). The `rounds` that a tick reports is within its limit. That the pairing really stops at the limit, and no sooner, is only tested.
- **The rotating pick.** In every round, however busy, each output grants the nearest requester at or after its priority, and each input accepts the nearest grant. The one exception is giving way (arbiter.stet).
- **Giving way.** A cell gives up its turn only if it's multicast, and only to an older cell that's either multicast or bound for one of the outputs that its own packet was sent to. It always gives way to the oldest such cell that's granted in that round, except in a first round once its input has counted three times (arbiter.stet). That the count is kept exactly as NOTES.md says is only tested.

Outside the arbiter, the proofs are about calls that return, and don't rule out a panic. Indexes and sums that aren't proved safe are checked at run time. So are a wait's not being negative, and a spilled packet's header being in one chunk. The proofs take the compiler and the claims of Stet's standard library on trust.

## What's only tested
- That a tick makes exactly the pairs that iSLIP and the rules in NOTES.md would, and that `rounds` is exactly how many that took.
- That queues are served far sooner than the proved bound, and that a split multicast stream comes together again, alone or mixed with unicast packets at up to 80% load.
- The statistics: that `waits` records each delivery's wait, and its count, mean, longest, percentiles and histogram.
- That `queued_cells`, `is_empty`, `mean` and `longest` stay cheap in a long run.
- That ordinary use doesn't panic, that a refusal names the right problem, and that slots are used again.

The tests in tests/ run generated and heavy traffic, and check each tick against the rules and against a plain switch that uses no masks. test/full_size.stet runs large packets and deep queues through 64 ports, and feeds them as they drain.
