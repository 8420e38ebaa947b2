# crossbar
A simulated crossbar switch of up to 64 ports, as a Stet package. Each input keeps a queue for every output, so when rounds run to completion, a crowded output never leaves an input idle while it holds a cell for an idle output. Packets are cut into equal cells and reassembled at the output. Every tick pairs inputs with outputs by rounds of request, grant and accept, with rotating priorities. For packets with one output, that's McKeown's iSLIP. An input can have a finite buffer, which drops what it has no room for. The same calls always give the same run.

## Using it
In your project, run `stet add PATH/TO/THIS/FOLDER net/crossbar`, and then:

```stet
import net/crossbar { Switch }

fn main() {
  var switch = Switch.new(16, cell_size: 4, rounds: :to_completion)
  switch.send(0, 2, "ping")
  switch.multicast(1, [2, 3], "hello")

  while not switch.is_empty() {
    for delivery in switch.tick().deliveries {
      Console.print("output {delivery.output} has {delivery.bytes.utf8_lossy()}")
    }
  }

  if switch.waits.mean() is some(mean) { Console.print("mean wait: {mean.to_fixed(2)} ticks") }
}
```

| Call | What it does |
|-|-|
| `Switch.new(ports, cell_size, rounds, buffer)` | Makes a switch with 1 to 64 inputs, and as many outputs, numbered from 0. Cells are 64 bytes by default. `rounds` is `:to_completion`, the default, or `:at_most(n)`. Without a `buffer`, queues have no limit. |
| `send(input, output, bytes)` | Queues a packet, and returns its number. |
| `multicast(input, outputs, bytes)` | The same, for several outputs. Each gets one copy, even if it's listed twice. |
| `tick()` | Runs one tick. Returns the cells that crossed (`crossings`), the packets that arrived (`deliveries`) and how many `rounds` it took. |
| `queued_cells(input, output)` | Counts the cells in one queue, multicast ones included. |
| `is_empty()`, `now` | Whether everything that was accepted has arrived, and the ticks so far. |
| `waits` | Has `count`, `mean()`, `longest()`, `percentile(99.9)` and `histogram()` for the deliveries so far. They aren't estimates. For one output or flow, `record` its waits in a `Waits.new()` of your own. |
| `reset_waits()` | Forgets the waits so far, as after a warm-up. |

A call that names a port that the switch lacks, or no outputs, fails and changes nothing. A size, limit, factor or percentage outside its type's range is a panic, so check one from outside first, as with `PortCount.of(n)`. It's also a panic to `record` a negative wait.

- **Cells.** A last cell that isn't full takes a whole tick, and so does an empty packet. Cells are slices of their packet, and cross in order, so the bytes are put together where they are and handed over with the last cell.
- **Waits.** A delivery's `wait` is the ticks since it was sent in which none of its cells crossed to that output. A packet alone in the switch waits 0, and any packet takes `wait + cells` ticks in all.
- **Multicast.** A packet for several outputs waits in the input's ordinary queue for each of them. The cell that an input offers goes to all the outputs that grant it and need that cell next. The others get it in later installments. Each installment takes one of the input's ticks, which its other outputs then lack, so see [Falling behind](#falling-behind). NOTES.md says how an input chooses.
- **Catching up.** An input has no rival in a tick if no other input holds a cell for an output that it holds one for. In any eight ticks in a row in which it holds cells and has no rival, at least seven of its cells reach the last of their outputs, whatever the limit on rounds. So an input with no rival catches up at any load below 87.5%. Its load is the cells that it's sent per tick, counting a multicast cell once.

## Falling behind
While an input has rivals, its multicast cells may take several installments each, and it can run out of ticks.

### A crowded output can slow a stream's quiet ones
On 2 ports, input 0 sends a one-cell packet to both outputs in three ticks of every five, and input 1 sends one to output 0 in every other tick. So output 0 is offered 110%, and output 1 only 60%. Yet output 1 keeps to the pace at which output 0 takes the stream, and its waits grow without end. After 60,000 ticks, input 0's queues hold 6,000 and 5,999 cells, and the longest wait at output 1 is 10,000.

With a buffer, output 1 drops copies under every sharing rule. With 512 places, it drops 5,489 of its 36,000 under `:free`, 5,635 under `:fixed(256)` and 5,689 under `:dynamic(1.0)`.

The input can't tell this from an output that's only busy for a while, and there the stream recovers only because the quiet output waits for the other.

### The limit can be far below full load
On 64 ports, input 0 broadcasts one-cell packets at a steady gap, and each other input spreads one-cell unicast packets evenly over the outputs, at random. No port is offered more than it can carry, yet in each of these runs the broadcast's waits keep growing:

| The broadcast's load | Each other input's | Rounds |
|-|-|-|
| 50% | 5% | to completion |
| 20% | 50% | to completion |
| 5% | 90% | to completion |
| 10% | 50% | at most 1 |
| 2% | 90% | at most 1 |

These are examples, and a lower load isn't sure to be safe.

### Seeing that a run isn't keeping up
Cut the run into long stretches of equal length. After each, read `waits.longest()`, add up each input's `queued_cells`, and call `reset_waits()`. If the switch is keeping up, those figures level off, and if it isn't, they rise from one stretch to the next. Don't go by the whole switch's mean alone, since it counts only what has arrived, and other flows can hide a slow one. A buffer limits the queues and the waits, so there look for drops that keep coming, in `counts` or `total_counts()`.

## Finite buffers
```stet
import net/crossbar { Buffer, Switch }

fn main() {
  var switch = Switch.new(16, buffer: Buffer { size: 8, sharing: :dynamic(0.5) })
  for _ in 0..4 {
    packet = switch.send(0, 2, "ping")
    for drop in switch.last_drops() {
      Console.print("output {drop.output} dropped packet {packet}: {drop.reason}")
    }
  }

  if switch.total_counts() is some(counts) {
    lost = counts.full.cells + counts.over_limit.cells
    Console.print("lost {lost} of {counts.offered.cells} cells")
  }
}
```

Each input has `size` places, at least 1, which its queues share. A cell takes one place however many outputs it's for, until the tick in which the last of them takes it.

A packet is judged when it's sent, by all of its outputs on the state before the send. If it has more cells than its input has free places, they all drop it as `:full`. Otherwise each accepts it whole, or drops it as `:over_limit`:

| `sharing` | An output accepts the packet |
|-|-|
| `:free` | Always. |
| `:fixed(cap)` | If its queue, with the packet, would hold at most `cap` cells. The cap is at least 1. |
| `:dynamic(factor)` | If its queue, without the packet, holds fewer cells than `factor` times the input's free places. The factor is a power of two from `1.0 / 64.0` to `64.0`, and nothing is rounded. `:dynamic(1.0)` is the default. |

From then on it's as if the packet had been sent to the accepting outputs alone. A drop isn't a failure, and the packet still gets its number. A dropped copy never crosses, and has no wait.

| Call | What it does |
|-|-|
| `last_drops()` | Lists each `output` that dropped the last packet sent, in order, with its `reason`. |
| `would_drop(input, outputs, size)` | Gives the same list for a packet of `size` bytes, without sending it. It fails as the send would. |
| `occupancy(input)` | Has the places in use (`used`), and the most that have been (`peak`). |
| `counts(input, output)`, `total_counts()` | Have what was `offered`, and what was dropped as `full` and as `over_limit`, each in `copies` and in `cells`. A copy is one packet for one of its distinct outputs. |
| `reset_counts()` | Clears the counts, and sets each peak to the places in use, as after a warm-up. This and `reset_waits()` don't affect each other. |

Without a buffer, nothing is dropped, and `occupancy`, `counts` and `total_counts` are none.

### Changing the buffer
`switch.change_buffer(Buffer { size: 16, sharing: :free })` gives every input of a running switch a new size and sharing rule. `switch.buffer` then reports it, and it judges each packet that's sent or asked about. Nothing else changes, so a peak may be above the new size. A queue that's over a new cap or threshold keeps its cells, and accepts nothing until the rule allows it. A buffer can't be taken away.

A change that can't be made changes nothing, and fails with a `BufferProblem`:

| Failure | When |
|-|-|
| `:no_buffer` | The switch was made without a buffer. |
| `:too_small(input, used)` | An input is using more places than the new size, since accepted cells are never thrown away. It names the fullest input, so `used` is the smallest size that would do now. |

A buffer that's kept full can't shrink, however often you try, until you hold back traffic or tighten the sharing rule. Say that on 2 ports with 512 places under `:free`, both inputs have sent a cell to output 0 before each of 2,000 ticks. A change to 256 is refused, but a cap at the same size drains the queues while the traffic goes on:

```stet
smaller = Buffer { size: 256, sharing: :free }
switch.change_buffer(Buffer { size: 512, sharing: :fixed(256) })
while switch.buffer != smaller {
  for input in 0..2 { switch.send(input, 0, "cell") }
  switch.tick()
  switch.change_buffer(smaller) catch :too_small(_, _) {}
}
```

That ends when the clock is 2,511, and what the cap turns away until then is dropped as `:over_limit`. A cap is for each queue, so if an input feeds several, choose one at which they all fit in the new size together.

## Experiments
demo/main.stet has four experiments to start from, and the last compares the sharing rules beside a crowded output. Build it with `stet build demo/main.stet -o tmp/demo`, and run `tmp/demo`. The benchmarks in bench/ are built the same way.

## Speed
bench/sweep.stet makes seven runs of 200,000 ticks on 64 ports, with packets of mixed sizes, at loads of 50% to 95%. On one core of a 2 GHz server it takes about 2.7 s, or 2 microseconds a tick, and about a third of that is the caller making traffic and reading bytes. Without AVX-512 it takes about 15% longer. It peaks at 15 MB, of which 13 MB is the bytes queued for an overloaded output. bench/main.stet times other kinds of traffic. With a buffer, its heavy runs take 30% to 45% longer.

A switch without a buffer is about 2% slower than it was before the package had buffers. As an importing program on an AMD EPYC core, the sweep takes 1.80 s, against 1.78 s (medians of 16), and 1.6% more CPU time when the two builds share a core, which cancels most noise. Six other ways of writing the same seven runs ranged from 3% faster to 3% slower. One user has measured 7% for theirs, 1.59 s against 1.48 s. Most of the cost measured here goes with the test for a buffer in `send`, which is compiled into the caller's loop. No simple rearrangement won it back for every caller.

`percentile` and `histogram` go through every length of wait, so they get slower as an overloaded output's waits grow. Call them now and then, and not in every tick. The other figures are cheap at any time.

## What's proved
These are proved of the code that really runs, for every switch and any series of calls. They're claims on `Switch` and its methods, in crossbar.stet, unless another file is named.

- **One cell a port.** In a tick, each output takes at most one cell, and all the outputs that take from one input take the same cell of the same packet.
- **No needless idling.** When rounds run to completion, no idle input holds a cell for an idle output. With any limit on rounds, a tick moves a cell if the switch holds one.
- **Order.** Packets from one input to one output arrive in the order that they were sent, whether they're for one output or for several.
- **Nothing is lost, repeated or changed.** A packet with at least one output always gets a number if its ports exist. For each of its outputs, it's either listed in `last_drops` or joins the end of that output's queue, once. It joins no other queue. A tick moves just the cells that it reports, each the next of its queue's first packet. A packet is delivered just when its last cell crosses, with the bytes that were sent. A call that's refused changes nothing.
- **Drops.** An output drops a packet just when the rules above say, for the reason that they give, and never without a buffer. `would_drop` lists just the drops that sending would, and fails on just the same calls.
- **Places.** An input's places in use are exactly the different cells that it still has to send, and never more than its buffer's size.
- **Changing the buffer.** A change succeeds just when the switch has a buffer, and every input's places in use fit in the new size. It then changes the buffer and nothing else, and sending and `would_drop` both go by the new one. A change that fails, or is to the same buffer, leaves the switch exactly as it was.
- **No queue waits forever.** Whatever else is sent, the cell at the front of a queue crosses within 2,097,152 ticks, which is 8 × 64³. That bound is loose, and only rules out starving. It doesn't say that the switch keeps up with its traffic, so queues and waits can still grow without limit.
- **Seven cells in eight ticks.** In any eight ticks in a row in which an input holds cells and has no rival, at least seven of its cells reach the last of their outputs, whatever the limit on rounds. Nothing is proved of its pace while it has a rival, beyond the rules above.
- **A delivery's times.** Its `sent_at` is the switch's `now` when it was sent, and `wait + cells` is the ticks since. `cells` is the fewest that hold it, and at least one (queue.stet).
- **The queues' lengths.** `queued_cells` and `is_empty` agree with what the queues hold, and an input has a request for an output just when it holds a cell for it.
- **The rounds end.** A tick always ends, and pairing the ports never panics (arbiter.stet). The `rounds` that a tick reports is within its limit. That the pairing really stops at the limit, and no sooner, is only tested.
- **The rotating pick.** In every round, however busy, each output grants the first requester that it comes to, going round from its priority, and each input accepts a grant in the same way. The one exception is giving way, below (arbiter.stet).
- **Giving way.** A cell gives up its turn only if it's multicast, and only to an older cell: the oldest multicast cell granted to its input in that round, or a still older unicast cell granted by one of the outputs that accepted that one's packet. It always gives way to the oldest of those, except in a tick's first round if its input has already given way seven times since its priority moved (arbiter.stet). That those times are counted exactly as NOTES.md says is only tested.

Apart from pairing the ports, the proofs are about calls that return, and don't rule out a panic. Indexes and sums that aren't proved safe are checked at run time, and so are a few other things, such as that no wait is negative. The proofs take the compiler and the claims of Stet's standard library on trust.

## What's only tested
- That a tick makes exactly the pairs that iSLIP and the rules in NOTES.md would, and that `rounds` is exactly how many that took.
- That queues are served far sooner than the proved bound, and how short the waits are while a split multicast stream catches up.
- The examples under Falling behind.
- The statistics: that `waits` records each delivery's wait, and its count, mean, longest, percentiles and histogram.
- A buffer's counts and peaks, and what clearing them does. Also that a factor is refused unless it's a power of two from 1/64 to 64, and that a buffer that drops nothing gives the same run as none.
- That `queued_cells`, `is_empty`, `mean`, `longest`, `would_drop` and a buffer's figures stay cheap in a long run.
- That ordinary use doesn't panic, that a refusal names the right problem, and that the queues reuse their memory.

The tests in tests/ run generated and heavy traffic, and check each tick against the rules and against a plain switch that uses no masks. test/full_size.stet runs large packets and deep queues through 64 ports, feeds them as they drain, overloads and shrinks large buffers, and checks a lone input's pace through a million cells.
