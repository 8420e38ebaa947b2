# Reviews

## 2027-01-08, of 055ab73
One bug, in waiting times. I saw no lost, repeated, reordered or changed packet, and no panic in the package.

### Bug: a split multicast stream can stay split for good at 80% load or less
README.md says that a split multicast stream comes together again, alone or mixed with unicast packets, at up to 80% load. It warns only that an input "near full load" can fall behind, and its example copes with 90%.

**Input.** On 4 ports, input 0 sends a one-cell packet in four ticks of every five. Input 1 sends a single packet of 1,500 bytes, at the start.

```stet
var switch = Switch.new(4)
lists: List<List<Int>> = [[3], [0, 1, 3], [0, 2]]
for t in 0..600_000 {
  if t % 5 < 4 { switch.multicast(0, lists[(t / 5) % 3], List.filled(64, u8(0))) }
  if t == 0 { switch.send(1, 0, List.filled(1500, u8(0))) }
  switch.tick()
}
```

**Right answer.** The longest wait stops growing soon after the rival packet has gone, and the queues drain. That packet is 24 cells, input 0 has a fifth of its ticks to spare, and no output is above 54% load. Without the rival, every wait is 0.

**What it did.** The longest wait is 2,321 after 60,000 ticks, 4,629 after 120,000 and 23,091 after 600,000. By then input 0's queues hold 12,313, 6,155, 6,157 and 12,312 cells. A researcher would conclude that the switch can't carry this load.

Other traffic does it too. In each row, input 0 sends 1,500 bytes at a steady gap, going round the lists of outputs, and input 1 sends one packet in tick 0, after input 0's. Without that packet, every wait is 0.

| Ports | Lists | Gap and load | Rival | Longest wait after 60,000 and 600,000 ticks |
|-|-|-|-|-|
| 3 | `[2], [0, 2], [0, 1]` | 30 ticks, 80% | 9,000 bytes to output 0 | 6,032 and 60,032 |
| 3 | the same | 32 ticks, 75% | 12,800 bytes to output 0 | 2,468 and 24,068 |
| 5 | `[1, 4], [0, 4], [2, 3, 4]`, all multicast | 30 ticks, 80% | 12,800 bytes to output 4 | 816 and 6,750 |

With random arrivals it needs no rival. On 16 ports, input 0 alone sends 1,500 bytes with a chance of 1 in 30 a tick, which is 80% load. Each packet is for all outputs with a chance of 0.3, or else for one drawn output. Over a million ticks from `random.new(1)`, the four quarters' mean waits are 3,218, 6,034, 6,942 and 12,136, and seeds 2 and 3 grow too. With no multicast, the mean stays under 90.

On the first input, with each four cells sent as one packet, the waits grow just as fast, and the plain switch in tests/ agreed with the real one for the 6,000 ticks that I compared. So the rule in NOTES.md for giving way and the promise in README.md seem to conflict, and the owner may have to choose.

### For the owner to decide
- **A buffer that's kept full can't be shrunk.** This is the open question in NOTES.md. On 2 ports with 512 free-shared places, both inputs send a cell to output 0 in every tick. From tick 2,000, a change to 256 was refused after each of 100,000 ticks. Changing to the `used` that each refusal names got nowhere, since that's always 512. So to see how an overloaded switch responds to less memory, a researcher first has to hold back its traffic or tighten its sharing rule, which alters the experiment.

### What else I tried
- README.md's two examples from an importing project, and its figures for 90% and 95% load.
- 120 random runs against the audit and the plain switch, on 1 to 33 ports, with four limits on rounds, every sharing rule, changes of buffer, cleared counts, and a switch copied while busy.
- The largest cell size, buffer, cap and limit on rounds, a question about 2^56 bytes, factors beside the allowed ones, NaN, bad ports, and empty or repeated outputs.
- Percentiles to two decimal places against known answers, on up to 100,000 waits.
- Time: 64 inputs flooding one output, broadcast overload, and one queue of 16 million packets. Each took under 2 s.
