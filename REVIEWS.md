# Reviews

## 2027-01-08, of 774f03b
One more bug, again in multicast waits. The code hasn't changed since the review below, so its bug is still open. I saw no lost, repeated, reordered or changed packet, and no panic in the package.

### Bug: one crowded output holds a multicast stream's quiet outputs to its own pace
SPEC.md asks that "one crowded output doesn't block traffic bound for the others". README.md says that "a quiet output can run ahead of a crowded one", and warns only of an input "near full load".

**Input.** On 2 ports, input 0 sends a one-cell packet to both outputs in three ticks of every five. Input 1 sends a cell to output 0 in every other tick. So output 0 is offered 110%, and output 1 and input 0 are each at 60%.

```stet
var switch = Switch.new(2), quiet = Waits.new()
for t in 0..600_000 {
  if t % 5 < 3 { switch.multicast(0, [0, 1], "") }
  if t % 2 == 0 { switch.send(1, 0, "") }
  for delivery in switch.tick().deliveries {
    if delivery.output == 1 { quiet.record(delivery.wait) }
  }
}
```

**Right answer.** Only output 0's queues grow. Waits at output 1 stay short, and a buffer with a cap or a threshold drops nothing there. That's what happens when output 0 is even more crowded: on 3 ports, with input 2 sending just as input 1 does, the longest wait at output 1 is 2, and the default sharing drops none of its copies.

**What it did.** Output 1 gets only half a cell a tick, and is never more than one cell ahead of output 0. Its longest wait is 10,000 after 60,000 ticks, and 100,000 after 600,000. By then input 0's queues hold 60,000 and 59,999 cells. A broadcast on 16 ports gives the same figures, and 1,500-byte packets at the same loads give nearly the same.

With a buffer of 512 places, output 1 drops 16% to 17% of its 360,000 copies under every sharing rule: 59,489 with `:free`, 58,597 with `:fixed(256)` and 59,165 with `:dynamic(1.0)`.

No proved rule is broken, since input 0 isn't idle. Output 0's turns take half of its ticks, and output 1 needs 60%. So the rotating priorities and the promise about a crowded output seem to conflict here, and the owner may have to choose.

### For the owner to decide
- **"Near full load" can be 10% to 50% on a large switch.** README.md names this gap, but its one example is of 8 ports, and copes with 90%. On 64 ports, input 0 broadcasts a one-cell packet at a steady gap. Then in each tick, each other input in turn sends a cell to a drawn output with the chance below, from `random.new(1)`. No output is above 70% load, yet the broadcast's waits keep growing, and seeds 2 and 3 agree.

  | Input 0's load | Each other input's | Rounds | Longest wait after 100,000 and 400,000 ticks |
  |-|-|-|-|
  | 50% | 5% | to completion | 4,715 and 18,829 |
  | 20% | 50% | to completion | 5,822 and 23,565 |
  | 10% | 50% | at most 1 | 36,769 and 147,490 |

  On 32 ports, the first row's longest wait is 9. This differs from the earlier review's bug, since the first two rows catch up once the other inputs stop. If it's accepted, README.md should say how low the limit can be.

### What else I tried
- 600 random runs against a model that I wrote apart from the tests, in Python. They had 2 to 64 ports, mostly over 33, bursts of 255 to 300 packets, packets on either side of 4,096 bytes, every sharing rule, changes of buffer, and cleared counts and waits. Every crossing, delivery, count of rounds, drop, refusal and figure agreed.
- The same runs in four builds of an importing program: plain, without AVX-512, development and JavaScript. That program also passes `stet release`.
- One input alone, sending to drawn groups of 4 to 32 outputs at up to 70% load. It kept up.
- Copies of one busy switch, drained by four tasks, which all gave the same deliveries. A caller can't write to a switch's clock, buffer or waits.
- One wait recorded 200,000 times, and the largest Int as a wait.
- Time and memory with 64 queues held at 1 to 1,000 cells, the demo, and both benchmarks. The sweep took 2.7 s and 15 MB, as README.md says.

## 2027-01-08, of 055ab73
One bug, in waiting times. I saw no lost, repeated, reordered or changed packet, and no panic in the package.

### Bug: a split multicast stream can stay split for good at 80% load or less
README.md says that a split multicast stream comes together again, alone or mixed with unicast packets, at up to 80% load. It warns only that an input "near full load" can fall behind, and its example copes with 90%.

**Input.** On 4 ports, input 0 sends a one-cell packet in four ticks of every five. Input 1 sends a single packet of 1,500 bytes, at the start.

```stet
var switch = Switch.new(4)
lists: List<List<Int>> = [[3], [0, 1, 3], [0, 2]]
for t in 0..600_000 {
  if t % 5 < 4 { switch.multicast(0, lists[(t / 5) % 3], List.filled(64, u8(0))) }
  if t == 0 { switch.send(1, 0, List.filled(1500, u8(0))) }
  switch.tick()
}
```

**Right answer.** The longest wait stops growing soon after the rival packet has gone, and the queues drain. That packet is 24 cells, input 0 has a fifth of its ticks to spare, and no output is above 54% load. Without the rival, every wait is 0.

**What it did.** The longest wait is 2,321 after 60,000 ticks, 4,629 after 120,000 and 23,091 after 600,000. By then input 0's queues hold 12,313, 6,155, 6,157 and 12,312 cells. A researcher would conclude that the switch can't carry this load.

Other traffic does it too. In each row, input 0 sends 1,500 bytes at a steady gap, going round the lists of outputs, and input 1 sends one packet in tick 0, after input 0's. Without that packet, every wait is 0.

| Ports | Lists | Gap and load | Rival | Longest wait after 60,000 and 600,000 ticks |
|-|-|-|-|-|
| 3 | `[2], [0, 2], [0, 1]` | 30 ticks, 80% | 9,000 bytes to output 0 | 6,032 and 60,032 |
| 3 | the same | 32 ticks, 75% | 12,800 bytes to output 0 | 2,468 and 24,068 |
| 5 | `[1, 4], [0, 4], [2, 3, 4]`, all multicast | 30 ticks, 80% | 12,800 bytes to output 4 | 816 and 6,750 |

With random arrivals it needs no rival. On 16 ports, input 0 alone sends 1,500 bytes with a chance of 1 in 30 a tick, which is 80% load. Each packet is for all outputs with a chance of 0.3, or else for one drawn output. Over a million ticks from `random.new(1)`, the four quarters' mean waits are 3,218, 6,034, 6,942 and 12,136, and seeds 2 and 3 grow too. With no multicast, the mean stays under 90.

On the first input, with each four cells sent as one packet, the waits grow just as fast, and the plain switch in tests/ agreed with the real one for the 6,000 ticks that I compared. So the rule in NOTES.md for giving way and the promise in README.md seem to conflict, and the owner may have to choose.

### For the owner to decide
- **A buffer that's kept full can't be shrunk.** This is the open question in NOTES.md. On 2 ports with 512 free-shared places, both inputs send a cell to output 0 in every tick. From tick 2,000, a change to 256 was refused after each of 100,000 ticks. Changing to the `used` that each refusal names got nowhere, since that's always 512. So to see how an overloaded switch responds to less memory, a researcher first has to hold back its traffic or tighten its sharing rule, which alters the experiment.

### What else I tried
- README.md's two examples from an importing project, and its figures for 90% and 95% load.
- 120 random runs against the audit and the plain switch, on 1 to 33 ports, with four limits on rounds, every sharing rule, changes of buffer, cleared counts, and a switch copied while busy.
- The largest cell size, buffer, cap and limit on rounds, a question about 2^56 bytes, factors beside the allowed ones, NaN, bad ports, and empty or repeated outputs.
- Percentiles to two decimal places against known answers, on up to 100,000 waits.
- Time: 64 inputs flooding one output, broadcast overload, and one queue of 16 million packets. Each took under 2 s.
