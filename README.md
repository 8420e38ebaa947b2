# crossbar
This Stet package simulates a crossbar switch, which is the part of a network switch or router that carries packets from its inputs to its outputs. It's for network researchers and students who want to see how a switch of up to 64 ports copes with some pattern of traffic. Your program sends the packets and runs the clock, and the switch reports what arrived, how long it waited and what was dropped. The same calls always give the same run.

## How the switch works
The switch cuts each packet into pieces of equal size, called *cells*, and puts them together again at the output.

Time passes in steps, called *ticks*. In a tick, each input can offer one cell, and each output can take one. Cells that can't cross yet wait at their input, which keeps a separate queue for each output, so that cells for a crowded output don't stand in front of the others. An input's *load* is the cells that it's sent per tick, and at 100% it has no tick to spare.

Each tick pairs inputs with outputs in one or more *rounds*, and each round has three steps:
1. Each unpaired input *requests* every unpaired output that it holds a cell for.
2. Each of those outputs *grants* one of its requests.
3. Each input that got any grants *accepts* one of them.

A port chooses by going round the other side's ports, from a starting point called its *priority*. A pair that's made in a tick's first round moves both priorities on, so that the ports take turns. Rounds *run to completion* if they go on until another would add no pair. You can also limit them, as real hardware does. For packets with one output, this method is McKeown's iSLIP.

A *unicast* packet is for one output, and a *multicast* packet is for several. A multicast packet waits in the input's ordinary queue for each of its outputs, though its cells count only once in the input's load. The cell that an input offers goes at once to all the outputs that grant it and need that cell next. The others get it in later ticks, or *installments*. To bring those outputs back in step, a multicast cell may *give way* to an older cell. NOTES.md says exactly how multicast changes the rounds.

## Running a simulation
Make a project, and add this package to it:

```sh
stet new study tool empty
cd study
stet add PATH/TO/THIS/FOLDER net/crossbar
```

Each example on this page is a whole program. Save one in that folder as example.stet, and run it with `stet run example.stet`. For a long simulation, `stet build example.stet -o tmp/example` makes a much faster program.

In this first one, two inputs compete for output 2. With cells of four bytes, "ping" is one cell and "hello" is two.

```stet
import net/crossbar { Switch }

fn main() {
  var switch = Switch.new(16, cell_size: 4)
  switch.send(0, 2, "ping")
  switch.multicast(1, [2, 3], "hello")

  while not switch.is_empty() {
    tick = switch.tick()
    for delivery in tick.deliveries {
      text = delivery.bytes.utf8_lossy()
      Console.print("tick {switch.now}: output {delivery.output} has {text}, wait {delivery.wait}")
    }
  }
}
```

It prints:

```text
tick 1: output 2 has ping, wait 0
tick 3: output 2 has hello, wait 1
tick 3: output 3 has hello, wait 1
```

A delivery's `wait` is the ticks since it was sent in which none of its cells crossed to that output. A packet alone in the switch waits 0, and any packet takes `wait + cells` ticks in all. A last cell that isn't full takes a whole tick, and so does an empty packet.

Most experiments send random traffic before each tick, and ignore the waits of a warm-up:

```stet
import net/crossbar { Switch }
import random

fn main() {
  for load in [0.5, 0.9] {
    var switch = Switch.new(16), rng = random.new(1)
    for tick in 0..10_000 {
      if tick == 2000 { switch.reset_waits() }
      for input in 0..16 {
        if rng.chance(load) { switch.send(input, rng.below(16), "one cell") }
      }

      switch.tick()
    }

    mean = switch.waits.mean() else panic("nothing arrived")
    tail = switch.waits.percentile(99.0) else panic("nothing arrived")
    Console.print("load {load}: the mean wait is {mean.to_fixed(1)}, and 99% are at most {tail}")
  }
}
```

It prints:

```text
load 0.5: the mean wait is 0.7, and 99% are at most 5
load 0.9: the mean wait is 9.7, and 99% are at most 52
```

demo/main.stet has four more experiments to start from, and the last compares ways of sharing a buffer beside a crowded output. In this folder, build it with `stet build demo/main.stet -o tmp/demo`, and run `tmp/demo`.

### The calls
- `Switch.new(ports, cell_size, rounds, buffer)` makes a switch with 1 to 64 inputs, and as many outputs, numbered from 0. Cells are 64 bytes by default. `rounds` is `:to_completion`, the default, or `:at_most(n)`. Without a `buffer`, queues have no limit.
- `send(input, output, bytes)` queues a packet, and returns its number.
- `multicast(input, outputs, bytes)` does the same for several outputs. Each gets one copy, even if it's listed twice.
- `tick()` runs one tick. It returns the cells that crossed (`crossings`), the packets that arrived (`deliveries`) and how many `rounds` it took.
- `queued_cells(input, output)` counts the cells in one queue, multicast ones included.
- `is_empty()` says whether everything that was accepted has arrived, and `now` is the ticks so far.
- `waits` has `count`, `mean()`, `longest()`, `percentile(99.9)` and `histogram()` for the deliveries so far. They aren't estimates. For one output or flow, `record` its waits in a `Waits.new()` of your own.
- `reset_waits()` forgets the waits so far.

A call that names a port that the switch lacks, or no outputs, fails and changes nothing. A size, limit, factor or percentage outside its type's range is a panic, so check one from outside first, as with `PortCount.of(n)`. It's also a panic to `record` a negative wait.

## Finite buffers
A real input has only so much memory, and drops what it has no room for. To model that, give the switch a `Buffer`. Each input then has `size` *places*, at least 1, which its queues share. A cell takes one place however many outputs it's for, until the tick in which the last of them takes it.

```stet
import net/crossbar { Buffer, Switch }

fn main() {
  var switch = Switch.new(16, buffer: Buffer { size: 8, sharing: :dynamic(0.5) })
  for _ in 0..4 {
    packet = switch.send(0, 2, "ping")
    for drop in switch.last_drops() {
      Console.print("output {drop.output} dropped packet {packet}: {drop.reason}")
    }
  }

  if switch.total_counts() is some(counts) {
    lost = counts.full.cells + counts.over_limit.cells
    Console.print("lost {lost} of {counts.offered.cells} cells")
  }
}
```

It prints:

```text
output 2 dropped packet 3: over_limit
lost 1 of 4 cells
```

A packet is judged when it's sent, by all of its outputs on the state before the send. If it has more cells than its input has free places, they all drop it as `:full`. Otherwise each accepts it whole, or drops it as `:over_limit`:

| `sharing` | An output accepts the packet |
|-|-|
| `:free` | Always. |
| `:fixed(cap)` | If its queue, with the packet, would hold at most `cap` cells. The cap is at least 1. |
| `:dynamic(factor)` | If its queue, without the packet, holds fewer cells than `factor` times the input's free places. The factor is a power of two from `1.0 / 64.0` to `64.0`, and nothing is rounded. `:dynamic(1.0)` is the default. |

From then on it's as if the packet had been sent to the accepting outputs alone. A drop isn't a failure, and the packet still gets its number. A dropped copy never crosses, and has no wait.

- `last_drops()` lists each `output` that dropped the last packet sent, in order, with its `reason`.
- `would_drop(input, outputs, size)` gives the same list for a packet of `size` bytes, without sending it. It fails as the send would.
- `occupancy(input)` has the places in use (`used`), and the most that have been (`peak`).
- `counts(input, output)` and `total_counts()` have what was `offered`, and what was dropped as `full` and as `over_limit`, each in `copies` and in `cells`. A copy is one packet for one of its distinct outputs.
- `reset_counts()` clears the counts, and sets each peak to the places in use, as after a warm-up. This and `reset_waits()` don't affect each other.

Without a buffer, nothing is dropped, and `occupancy`, `counts` and `total_counts` are none.

### Changing the buffer
`switch.change_buffer(Buffer { size: 16, sharing: :free })` gives every input of a running switch a new size and sharing rule. `switch.buffer` then reports it, and it judges each packet that's sent or asked about. Nothing else changes, so a peak may be above the new size. A queue that's over a new cap or threshold keeps its cells, and accepts nothing until the rule allows it. A buffer can't be taken away.

A change that can't be made changes nothing, and fails with a `BufferProblem`:

| Failure | When |
|-|-|
| `:no_buffer` | The switch was made without a buffer. |
| `:too_small(input, used)` | An input is using more places than the new size, since accepted cells are never thrown away. It names the fullest input, so `used` is the smallest size that would do now. |

A buffer that's kept full can't shrink, however often you try, until you hold back traffic or tighten the sharing rule. Here two inputs overload output 0. A change from 512 places to 256 is refused, but a cap of 256 drains the queues while the traffic goes on:

```stet
import net/crossbar { Buffer, Switch }

fn overload_for_a_tick(edit switch: Switch) {
  for input in 0..2 { switch.send(input, 0, "one cell") }
  switch.tick()
}

fn main() {
  var switch = Switch.new(2, buffer: Buffer { size: 512, sharing: :free })
  for _ in 0..2000 { overload_for_a_tick(edit switch) }

  smaller = Buffer { size: 256, sharing: :free }
  switch.change_buffer(smaller) catch problem { Console.print("tick {switch.now}: {problem}") }

  switch.change_buffer(Buffer { size: 512, sharing: :fixed(256) })
  while switch.buffer != smaller {
    overload_for_a_tick(edit switch)
    switch.change_buffer(smaller) catch :too_small(_, _) {}
  }

  Console.print("tick {switch.now}: the buffer has shrunk")
}
```

It prints:

```text
tick 2000: the new buffer can't hold the 512 cells at input 0
tick 2511: the buffer has shrunk
```

What the cap turns away until then is dropped as `:over_limit`. A cap is for each queue, so if an input feeds several, choose one at which they all fit in the new size together.

## Falling behind
An input's *rival* is another input that holds a cell for an output that it holds one for. In any eight ticks in a row in which an input holds cells and has no rival, at least seven of its cells reach the last of their outputs, whatever the limit on rounds. So an input with no rival catches up at any load below 87.5%.

But while an input has rivals, its multicast cells may take several installments each, and it can run out of ticks. Each installment takes one of them, which its other outputs then lack. So a crowded output never leaves an input needlessly idle when rounds run to completion, but that doesn't promise that the input keeps up.

### A crowded output can slow a stream's quiet ones
On 2 ports, input 0 sends a one-cell packet to both outputs in three ticks of every five, and input 1 sends one to output 0 in every other tick. So output 0 is offered 110%, and output 1 only 60%. Yet output 1 keeps to the pace at which output 0 takes the stream, and its waits grow without end. After 60,000 ticks, input 0's queues hold 6,000 and 5,999 cells, and the longest wait at output 1 is 10,000.

With a buffer, output 1 drops copies under every sharing rule. With 512 places, it drops 5,489 of its 36,000 under `:free`, 5,635 under `:fixed(256)` and 5,689 under `:dynamic(1.0)`.

The input can't tell this from an output that's only busy for a while, and there the stream recovers only because the quiet output waits for the other.

### The limit can be far below full load
On 64 ports, input 0 broadcasts one-cell packets at a steady gap, and each other input spreads one-cell unicast packets evenly over the outputs, at random. No port is offered more than it can carry, yet in each of these runs the broadcast's waits keep growing:

| The broadcast's load | Each other input's | Rounds |
|-|-|-|
| 50% | 5% | to completion |
| 20% | 50% | to completion |
| 5% | 90% | to completion |
| 10% | 50% | at most 1 |
| 2% | 90% | at most 1 |

These are examples, and a lower load isn't sure to be safe.

### Seeing that a run isn't keeping up
Cut the run into long stretches of equal length. After each, read `waits.longest()`, add up each input's `queued_cells`, and call `reset_waits()`. If the switch is keeping up, those figures level off, and if it isn't, they rise from one stretch to the next. Don't go by the whole switch's mean alone, since it counts only what has arrived, and other flows can hide a slow one. A buffer limits the queues and the waits, so there look for drops that keep coming, in `counts` or `total_counts()`.

## Speed
A tick on 64 ports takes a few microseconds. These figures are medians of seven runs on one core of a shared Intel Xeon server, and include making the traffic. Single runs there vary by a third or more. To time your own machine, build the programs in bench/ as you would the demo.

bench/sweep.stet makes seven simulations of 200,000 ticks each, with packets of mixed sizes, at loads of 50% to 95%. It takes about 2.7 s, or 2 microseconds a tick, and about a fifth longer without AVX-512. It peaks at 15 MB, most of which is the bytes queued for an overloaded output.

bench/main.stet times other kinds of traffic. In these, rounds run to completion:

| Traffic | Outputs busy | Microseconds a tick | With a buffer |
|-|-|-|-|
| One-cell packets | 10% | 0.6 | |
| One-cell packets | 95% | 4.6 | 6.2 |
| 1,500-byte packets | 95% | 1.1 | |
| One-cell packets for 8 outputs | 80% | 4.1 | 5.7 |

`percentile` and `histogram` go through every length of wait, so they get slower as an overloaded output's waits grow. Call them now and then, and not in every tick. The other figures are cheap at any time.

## What's proved
These are proved of the code that really runs, for every switch and any series of calls. They're claims on `Switch` and its methods, in crossbar.stet, unless another file is named.

- **One cell a port.** In a tick, each output takes at most one cell, and all the outputs that take from one input take the same cell of the same packet.
- **No needless idling.** When rounds run to completion, no idle input holds a cell for an idle output. With any limit on rounds, a tick moves a cell if the switch holds one.
- **Order.** Packets from one input to one output arrive in the order that they were sent, whether they're for one output or for several.
- **Nothing is lost, repeated or changed.** A packet with at least one output always gets a number if its ports exist. For each of its outputs, it's either listed in `last_drops` or joins the end of that output's queue, once. It joins no other queue. A tick moves just the cells that it reports, each the next of its queue's first packet. A packet is delivered just when its last cell crosses, with the bytes that were sent. A call that's refused changes nothing.
- **Drops.** An output drops a packet just when the rules under [Finite buffers](#finite-buffers) say, for the reason that they give, and never without a buffer. `would_drop` lists just the drops that sending would, and fails on just the same calls.
- **Places.** An input's places in use are exactly the different cells that it still has to send, and never more than its buffer's size.
- **Changing the buffer.** A change succeeds just when the switch has a buffer, and every input's places in use fit in the new size. It then changes the buffer and nothing else, and sending and `would_drop` both go by the new one. A change that fails, or is to the same buffer, leaves the switch exactly as it was.
- **No queue waits forever.** Whatever else is sent, the cell at the front of a queue crosses within 2,097,152 ticks, which is 8 × 64³. That bound is loose, and only rules out starving. It doesn't say that the switch keeps up with its traffic, so queues and waits can still grow without limit.
- **Seven cells in eight ticks.** In any eight ticks in a row in which an input holds cells and has no rival, at least seven of its cells reach the last of their outputs, whatever the limit on rounds (switch/terms.stet). Nothing is proved of its pace while it has a rival, beyond the rules above.
- **A delivery's times.** Its `sent_at` is the switch's `now` when it was sent, and `wait + cells` is the ticks since. `cells` is the fewest that hold it, and at least one (queue.stet).
- **The queues' lengths.** `queued_cells` and `is_empty` agree with what the queues hold, and an input has a request for an output just when it holds a cell for it.
- **The rounds end.** A tick always ends, and pairing the ports never panics (arbiter.stet). The `rounds` that a tick reports is within its limit. That the pairing really stops at the limit, and no sooner, is only tested.
- **The rotating pick.** In every round, however busy, each output grants the first requester that it comes to, going round from its priority, and each input accepts a grant in the same way. The one exception is giving way, below (arbiter.stet).
- **Giving way.** A cell gives up its turn only if it's multicast, and only to an older cell: the oldest multicast cell granted to its input in that round, or a still older unicast cell granted by one of the outputs that accepted that one's packet. It always gives way to the oldest of those, except in a tick's first round if its input has already given way seven times since its priority moved (arbiter.stet). That those times are counted exactly as NOTES.md says is only tested.

Apart from pairing the ports, the proofs are about calls that return, and don't rule out a panic. Indexes and sums that aren't proved safe are checked at run time, and so are a few other things, such as that no wait is negative. The proofs take the compiler and the claims of Stet's standard library on trust.

## What's only tested
- A tick makes exactly the pairs that iSLIP and the rules in NOTES.md would, and `rounds` is exactly how many rounds that took.
- Queues are served far sooner than the proved bound, and waits stay short while a split multicast stream catches up.
- The examples on this page print what's shown, and the runs under [Falling behind](#falling-behind) go as it says.
- `waits` records each delivery's wait, and its count, mean, longest, percentiles and histogram are right.
- A buffer's counts and peaks are right, and so is what clearing them does. A factor is refused unless it's a power of two from 1/64 to 64. A buffer that drops nothing gives the same run as none.
- `queued_cells`, `is_empty`, `mean`, `longest`, `would_drop` and a buffer's figures stay cheap in a long run.
- Ordinary use doesn't panic, a refusal names the right problem, and the queues reuse their memory.

The tests in tests/ run generated and heavy traffic, and check each tick against the rules and against a plain switch that uses no masks. test/full_size.stet runs large packets and deep queues through 64 ports, feeds them as they drain, overloads and shrinks large buffers, and checks a lone input's pace through a million cells. test/readme.sh runs the examples.
