// What the pool's links and the spills have to do with the packets that a queue holds.
part of queue

// The links from `first` lead through just these slots, and each is marked as `owner`'s. So no slot
// is in two chains.
spec fn is_linked(slots: [Slot], first: Int, path: [Int], owner: Int) -> Bool {
  first == (if path.size == 0 { no_slot } else { path[0] })
    and (every k in 0..path.size {
      no_slot < path[k] < slots.size
        and slots[path[k]].owner == owner
        and slots[path[k]].next == if k + 1 < path.size { path[k + 1] } else { no_slot }
    })
    and every k in 0..path.size {
      every earlier in 0..k { path[earlier] != path[k] }
    }
}

// The chain with index `at` has its packets in these slots.
spec fn Chain.is_in(self, slots: [Slot], at: Int) -> Bool {
  is_linked(slots, @first, @slots, at)
    and @packets.size == @slots.size
    and (every k in 0..@slots.size { slots[@slots[k]].packet == @packets[k] })
    and (@slots.size == 0 or @last == spilled or @last == @slots[@slots.size - 1])
}

// A spill is never empty, and nor is the chain in front of it.
spec fn Chain.agrees_with(self, behind: [Packet], has_spill: Bool) -> Bool {
  has_spill == (@last == spilled)
    and has_spill == (behind.size > 0)
    and (if has_spill { @packets.size > 0 })
    and @cells == cells_in(@packets) + cells_in(behind)
}

// The other chains have the same packets, and no chain's count of cells has changed.
spec fn Pool.differs_only_at(self, before: Pool, at: Int) -> Bool {
  @chains.size == before.chains.size and every other in 0..@chains.size {
    if other == at {
      @chains[at].cells == before.chains[at].cells
    } else {
      @chains[other] == before.chains[other]
    }
  }
}

spec fn other_spills_stay(before: Map<Int, Spill>, after: Map<Int, Spill>, at: Int) -> Bool {
  every other: Int {
    other == at
      or (after.has(other) == before.has(other)
        and spilled_at(after, other) == spilled_at(before, other))
  }
}

// No two pairs of ports have the same chain.
proof fn own_index(ports: Size, input: Port, output: Port) {
  require input < ports and output < ports
  claim 0 <= input * ports + output < ports * ports
  claim every i: Port, o: Port {
    if o < ports and i * ports + o == input * ports + output { i == input and o == output }
  }
}
