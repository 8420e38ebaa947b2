# Notes

## Open questions about the spec
None.

## Rules that must always hold
1. In a tick, each output takes at most one cell, and each input offers at most one.
2. When rounds run to completion, no idle input holds a cell for an idle output.
3. Packets from one input to one output arrive in the order they were sent, whether they're for one output or for several.
4. Every copy of a packet is either reported as dropped when it's sent, or reaches its output exactly once, with the bytes that were sent. Only a buffer drops a copy, a dropped copy never crosses, and a packet reaches no other output.
5. No queue waits forever, however much other traffic there is.
6. The waiting times that are reported are the ones that the packets had.
7. In every round, an input accepts the grant whose turn it is, unless that one's cell gives way. Only a multicast cell gives way, and only to an older cell.
   - If the cell in turn is multicast, the input finds the oldest multicast cell granted to it in that round. It offers the oldest of that cell and the unicast cells granted to it in that round by that cell's group.
   - A cell's group is all the outputs that accepted its packet, even ones that already have it.
   - Older means from a packet sent earlier, or an earlier cell of the same packet.
   - In first rounds an input gives way at most seven times before its priority moves on, whether to multicast or to unicast cells. In a tick's later rounds, giving way is neither counted nor limited.
8. In any eight ticks in a row in which an input holds cells and has no rival, at least seven of its cells reach the last of their outputs, whatever the limit on rounds. A rival is another input that holds a cell for an output that this one holds one for.
9. An input's places in use are exactly the cells that it still has to send, each counted once, and never exceed its buffer.
10. Asking beforehand gives the answer that sending would, and both go by the buffer that the switch has at that moment.
11. A change of buffer that fails, or a change to the buffer that the switch already has, makes no difference to the run.

## Other rules
- An input that has accepted a multicast cell goes on requesting, in that tick's later rounds, the free outputs that need the same cell next.
- A packet that just one output accepts is unicast, even if it's sent by `multicast`.
- The drops that a caller can read are those of the last packet that got a number. A tick, a question, a call that fails and clearing the counts all leave them as they are.
- Clearing the counts of a switch without a buffer does nothing.
- If a new buffer is too small and several inputs tie for the fullest, the failure names the lowest-numbered.
