# Notes

## Open questions about the spec
None.

## Rules that must always hold
1. In a tick, each output takes at most one cell, and each input offers at most one.
2. When rounds run to completion, no idle input holds a cell for an idle output. That's all that's promised beside a crowded output: each installment of a multicast cell takes one of the input's ticks, which its other outputs then lack.
3. Packets from one input to one output arrive in the order they were sent, whether they're for one output or for several.
4. Every copy of a packet is either reported as dropped when it's sent, or reaches its output exactly once, with the bytes that were sent. A dropped copy never crosses, and a packet reaches no other output. A switch without a buffer drops nothing.
5. No queue waits forever, however much other traffic there is.
6. The waiting times that are reported are the ones that the packets had.
7. A cell gives up its turn only if it's multicast, and only to an older cell: the oldest multicast cell granted, or a still older unicast cell for one of that one's outputs.
8. An input's places in use are exactly the cells that it still has to send, each counted once, and never exceed its buffer.
9. Asking beforehand gives the answer that sending would.
10. After a change of buffer succeeds, sending and asking beforehand both go by the new buffer.
11. A change of buffer that fails, or a change to the buffer that the switch already has, makes no difference to the run.
12. An input has no rival in a tick if no other input holds a cell for an output that it holds one for. In any eight ticks in a row in which it holds cells and has no rival, at least seven of its cells reach the last of their outputs, whatever the limit on rounds. So it catches up at any load below 87.5%.

## Other rules
- One cell may go to several outputs in the same tick.
- A packet for several outputs waits in the input's ordinary queue for each of them.
- In every round, an input accepts the grant whose turn it is. But if that one is for a multicast cell, it takes the oldest multicast cell granted to it in that round. It offers the oldest of that cell and the unicast cells granted to it in that round by that packet's outputs.
  - Those outputs are all that accepted the oldest multicast cell's packet, even ones that already have it.
  - Older means from a packet sent earlier, or an earlier cell of the same packet.
  - In first rounds an input gives way at most seven times before its priority moves on, whether to multicast or to unicast cells.
- A packet that just one output accepts is unicast, even if it's sent by `multicast`.
- An input that has accepted a multicast cell goes on requesting, in that tick's later rounds, the free outputs that need the same cell next.
- The drops that a caller can read are those of the last packet that got a number. A tick, a question, a call that fails and clearing the counts all leave them as they are.
- A switch without a buffer has no places or counts to give, and answers none, not 0. Clearing its counts does nothing.
- A change of buffer fails just if the switch has no buffer, or an input is using more places than the new size, since accepted cells are never thrown away. That failure names the input that's using the most, or the lowest-numbered of those that tie, and how many it's using.
- A switch's buffer can be changed, but not taken away.
