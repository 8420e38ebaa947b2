# Notes

## Open questions about the spec
- **Should a multicast cell also give way to an older unicast cell?** The spec doesn't say, and today it doesn't. So if a busy input mixes multicast and unicast packets for the same outputs, an output that falls behind may never catch up. Each multicast cell is then offered more than once, and the queues grow without end.
  - For example, input 0 sends a cell to output 0 in even ticks, and one to outputs 0 and 1 in nine of every ten odd ticks. Nothing ever waits. But if another input sends a single cell to output 0, at tick 100, waits pass 6,000 by tick 20,000. Random traffic for eight outputs, half of it multicast, did the same at 80% load.
  - Giving way to any older cell cured both in a trial, but lets a crowded output's backlog take turns from quiet ones. A multicast stream that shared its input with such a backlog got two thirds of its cells through, where today it gets all of them. We kept today's rule, since the spec's first aim is that a crowded output doesn't block the others.
- **May one cell go to several outputs in the same tick?** The spec says that an input offers at most one cell, and that a packet for several outputs may be served in installments. We read that as yes: the one cell is copied to whichever of its outputs take it, and the others get it later.
- **Where does a packet for several outputs wait?** The spec doesn't say. It waits in the input's ordinary queue for each of them. A queue of its own, as many real switches have, would let it pass other packets, and let one crowded output hold up the rest.

## Rules that must always hold
1. In a tick, each output takes at most one cell, and each input offers at most one.
2. When rounds run to completion, no idle input holds a cell for an idle output. So a crowded output never blocks traffic for the others.
3. Packets from one input to one output arrive in the order they were sent, whether they're for one output or for several.
4. Every packet reaches each of its outputs exactly once, with the bytes that were sent, and reaches no other output.
5. No queue waits forever, however much other traffic there is.
6. The waiting times that are reported are the ones that the packets had.

## Other rules
- An input accepts the grant whose turn it is. But if that one is for a multicast cell, and another grant is for an older multicast cell, it offers the older one, so that outputs that have fallen behind catch up. In first rounds it does so at most three times before its priority moves on.
- An input that has accepted a multicast cell goes on requesting, in that tick's later rounds, the free outputs that need the same cell next.
