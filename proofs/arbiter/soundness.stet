// Why each input offers one cell, and complete rounds leave no request between idle ports.
part of arbiter

// Whether the output takes the input's cell, or would if it granted that input. `paired` has the
// outputs that take a cell so far.
spec fn Arbiter.suits(self, paired: PortSet, input: Port, output: Port) -> Bool {
  (paired.has(output) and @round.source[output] == input) or @on_offer[output].has(input)
}

// A busy input has one cell, which all the outputs that it suits need next, and some output takes.
spec fn Arbiter.is_sound(self, requests: Requests, paired: PortSet, idle_inputs: PortSet) -> Bool {
  (every input: Port, output: Port {
    if @suits(paired, input, output) { requests.has(input, output) and not idle_inputs.has(input) }
  })
    and (every input: Port, a: Port, b: Port {
      if @suits(paired, input, a) and @suits(paired, input, b) { requests.same_cell(input, a, b) }
    })
    and every input: Port {
      idle_inputs.has(input)
        or (any output: Port { paired.has(output) and @round.source[output] == input })
    }
}

// The next round has every request that could still be met, and no others.
spec fn Arbiter.is_ready(
  self,
  requests: Requests,
  paired: PortSet,
  idle_inputs: PortSet,
  open: PortSet,
) -> Bool {
  (every input: Port, output: Port {
    @round.requesters[output].has(input)
      == ((requests.has(input, output) and idle_inputs.has(input)) or @on_offer[output].has(input))
  })
    and every output: Port {
      open.has(output) == (@round.requesters[output] != no_ports and not paired.has(output))
    }
}

// Every request of an idle input is for an output that's paired or still open.
spec fn overlooks_nothing(
  requests: Requests,
  paired: PortSet,
  idle_inputs: PortSet,
  open: PortSet,
) -> Bool {
  every input: Port, output: Port {
    if requests.has(input, output) and idle_inputs.has(input) {
      paired.has(output) or open.has(output)
    }
  }
}

// No offer has been withdrawn, and each new one is of the cell that its input picked.
spec fn Arbiter.offers_picked_cells(
  self,
  before: Arbiter,
  requests: Requests,
  turns: Turns,
) -> Bool {
  every input: Port, output: Port {
    if before.on_offer[output].has(input) {
      @on_offer[output].has(input)
    } else {
      if @on_offer[output].has(input) {
        turns.inputs.has(input)
          and requests.has(input, output)
          and requests.same_cell(input, output, @round.choice[input])
      }
    }
  }
}

// The output granted an input that picked another, which needs the same multicast cell next.
spec fn may_join(
  requests: Requests,
  round: Round,
  turns: Turns,
  unpaired: PortSet,
  output: Port,
) -> Bool {
  input = round.source[output]
  chosen = round.choice[input]
  unpaired.has(output)
    and chosen != output
    and turns.picked.has(chosen)
    and turns.multicast.has(chosen)
    and round.source[chosen] == input
    and requests.same_cell(input, chosen, output)
}

spec fn Sharers.may_share(
  self,
  requests: Requests,
  round: Round,
  turns: Turns,
  unpaired: PortSet,
) -> Bool {
  turns.picked.has(@output) and turns.multicast.has(@output) and every other: Port {
    if @others.has(other) {
      unpaired.has(other) and requests.multicast[round.source[@output]].has(other)
    }
  }
}

spec fn Sharers.lists(self, round: Round, other: Port) -> Bool {
  @others.has(other) and @output == round.choice[round.source[other]]
}

// `before` and `after` are the arbiter at the start and the end of a round.
proof fn round_is_sound(
  before: Arbiter,
  after: Arbiter,
  requests: Requests,
  paired: PortSet,
  idle_inputs: PortSet,
  open: PortSet,
  turns: Turns,
  joined: PortSet,
) {
  require before.is_sound(requests, paired, idle_inputs)
  require before.is_ready(requests, paired, idle_inputs, open)
  require every output: Port {
    if open.has(output) {
      before.round.requesters[output].has(after.round.source[output])
    } else {
      after.round.source[output] == before.round.source[output]
    }
  }

  require after.round.picks_one_each(open, turns)
  require after.offers_picked_cells(before, requests, turns)
  require every output: Port {
    if joined.has(output) {
      open.has(output) and after.on_offer[output].has(after.round.source[output])
    }
  }

  spec now_paired = paired.union(turns.picked).union(joined)
  claim after.is_sound(requests, now_paired, idle_inputs.without(turns.inputs))

  // A busy input picks only an output that its cell already suited.
  prove every input: Port {
    if turns.inputs.has(input) {
      idle_inputs.has(input) or before.suits(paired, input, after.round.choice[input])
    }
  }

  prove every input: Port, output: Port {
    if after.suits(now_paired, input, output) {
      if turns.inputs.has(input) {
        requests.same_cell(input, output, after.round.choice[input])
      } else {
        before.suits(paired, input, output)
      }
    }
  }
}

proof fn sound_matching(
  arbiter: Arbiter,
  requests: Requests,
  idle_inputs: PortSet,
  matching: Matching,
) {
  require arbiter.is_sound(requests, matching.outputs, idle_inputs)
  require matching.source == arbiter.round.source
  claim every input: Port { idle_inputs.has(input) or matching.uses_input(input) }
  claim matching.offers_one_cell_each(requests)
}
