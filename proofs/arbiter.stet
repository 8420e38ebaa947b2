// The facts that the arbiter's rounds keep, from which the claims of `match_ports` follow.
part of arbiter

// Whether the output takes the input's cell, or would if it granted that input. `paired` has the
// outputs that take a cell so far.
spec fn Arbiter.suits(self, paired: PortSet, input: Port, output: Port) -> Bool {
  (paired.has(output) and @round.source[output] == input) or @on_offer[output].has(input)
}

// A busy input has one cell, which all the outputs that it suits need next, and some output takes.
spec fn Arbiter.is_sound(self, requests: Requests, paired: PortSet, idle_inputs: PortSet) -> Bool {
  (every input: Port, output: Port {
    if @suits(paired, input, output) { requests.has(input, output) and not idle_inputs.has(input) }
  })
    and (every input: Port, a: Port, b: Port {
      if @suits(paired, input, a) and @suits(paired, input, b) { requests.same_cell(input, a, b) }
    })
    and every input: Port {
      idle_inputs.has(input)
        or (any output: Port { paired.has(output) and @round.source[output] == input })
    }
}

// The next round has every request that could still be met, and no others.
spec fn Arbiter.is_ready(
  self,
  requests: Requests,
  paired: PortSet,
  idle_inputs: PortSet,
  open: PortSet,
) -> Bool {
  (every input: Port, output: Port {
    @round.requesters[output].has(input)
      == ((requests.has(input, output) and idle_inputs.has(input)) or @on_offer[output].has(input))
  })
    and every output: Port {
      open.has(output) == (@round.requesters[output] != no_ports and not paired.has(output))
    }
}

// Every request of an idle input is for an output that's paired or still open.
spec fn overlooks_nothing(
  requests: Requests,
  paired: PortSet,
  idle_inputs: PortSet,
  open: PortSet,
) -> Bool {
  every input: Port, output: Port {
    if requests.has(input, output) and idle_inputs.has(input) {
      paired.has(output) or open.has(output)
    }
  }
}

// No offer has been withdrawn, and each new one is of the cell that its input picked.
spec fn Arbiter.offers_picked_cells(
  self,
  before: Arbiter,
  requests: Requests,
  turns: Turns,
) -> Bool {
  every input: Port, output: Port {
    if before.on_offer[output].has(input) {
      @on_offer[output].has(input)
    } else {
      if @on_offer[output].has(input) {
        turns.inputs.has(input)
          and requests.has(input, output)
          and requests.same_cell(input, output, @round.choice[input])
      }
    }
  }
}

spec fn Sharers.may_share(
  self,
  requests: Requests,
  round: Round,
  turns: Turns,
  unpaired: PortSet,
) -> Bool {
  turns.picked.has(@output) and turns.multicast.has(@output) and every other: Port {
    if @others.has(other) {
      unpaired.has(other) and requests.multicast[round.source[@output]].has(other)
    }
  }
}

// `before` and `after` are the arbiter at the start and the end of a round.
proof fn round_is_sound(
  before: Arbiter,
  after: Arbiter,
  requests: Requests,
  paired: PortSet,
  idle_inputs: PortSet,
  open: PortSet,
  turns: Turns,
  joined: PortSet,
) {
  require before.is_sound(requests, paired, idle_inputs)
  require before.is_ready(requests, paired, idle_inputs, open)
  require every output: Port {
    if open.has(output) {
      before.round.requesters[output].has(after.round.source[output])
    } else {
      after.round.source[output] == before.round.source[output]
    }
  }

  require after.round.picks_one_each(open, turns)
  require after.offers_picked_cells(before, requests, turns)
  require every output: Port {
    if joined.has(output) {
      open.has(output) and after.on_offer[output].has(after.round.source[output])
    }
  }

  spec now_paired = paired.union(turns.picked).union(joined)
  claim after.is_sound(requests, now_paired, idle_inputs.without(turns.inputs))

  // A busy input picks only an output that its cell already suited.
  prove every input: Port {
    if turns.inputs.has(input) {
      idle_inputs.has(input) or before.suits(paired, input, after.round.choice[input])
    }
  }

  prove every input: Port, output: Port {
    if after.suits(now_paired, input, output) {
      if turns.inputs.has(input) {
        requests.same_cell(input, output, after.round.choice[input])
      } else {
        before.suits(paired, input, output)
      }
    }
  }
}

proof fn sound_matching(
  arbiter: Arbiter,
  requests: Requests,
  idle_inputs: PortSet,
  matching: Matching,
) {
  require arbiter.is_sound(requests, matching.outputs, idle_inputs)
  require matching.source == arbiter.round.source
  claim every input: Port { idle_inputs.has(input) or matching.uses_input(input) }
  claim matching.offers_one_cell_each(requests)
}

// The output granted an input that picked another, which needs the same multicast cell next.
spec fn may_join(
  requests: Requests,
  round: Round,
  turns: Turns,
  unpaired: PortSet,
  output: Port,
) -> Bool {
  input = round.source[output]
  chosen = round.choice[input]
  unpaired.has(output)
    and chosen != output
    and turns.picked.has(chosen)
    and turns.multicast.has(chosen)
    and round.source[chosen] == input
    and requests.same_cell(input, chosen, output)
}

spec fn Sharers.lists(self, round: Round, other: Port) -> Bool {
  @others.has(other) and @output == round.choice[round.source[other]]
}

// The output's unicast cell was passed over, and it's in the group of the cell that was chosen.
spec fn is_unicast_in_group(round: Round, requests: Requests, turns: Turns, output: Port) -> Bool {
  input = round.source[output]
  turns.passed_over.has(output)
    and requests.has(input, output)
    and not turns.multicast.has(output)
    and requests.heads[input][round.choice[input]].group.has(output)
}

spec fn Arbiter.may_give_way(self, is_first_round: Bool, input: Port) -> Bool {
  not is_first_round or @times_given_way[input] < give_way_limit
}

// Each input has kept its choice, or changed it to one of `passed_over` that has an older cell.
spec fn gives_way_only_to(
  before: Round,
  after: Round,
  requests: Requests,
  passed_over: PortSet,
) -> Bool {
  every input: Port {
    chosen = after.choice[input]
    chosen == before.choice[input]
      or (passed_over.has(chosen) and has_older_cell(requests, input, chosen, before.choice[input]))
  }
}

// `in_turn` is the round before any input gave way.
spec fn gives_way_by_rule(
  in_turn: Round,
  after: Round,
  requests: Requests,
  open: PortSet,
  may_give_way: Bool,
  input: Port,
) -> Bool {
  first = in_turn.choice[input]
  chosen = after.choice[input]
  if requests.multicast[input].has(first) and may_give_way {
    (chosen == first or has_older_cell(requests, input, chosen, first))
      and any oldest: Port { gives_way_for(after, requests, open, input, oldest) }
  } else {
    chosen == first
  }
}

// The input that an output granted has chosen a cell at least as old, if it may still give way.
spec fn Arbiter.has_weighed(self, requests: Requests, is_first_round: Bool, output: Port) -> Bool {
  input = @round.source[output]
  if @may_give_way(is_first_round, input) {
    not has_older_cell(requests, input, output, @round.choice[input])
  }
}

// Only the inputs in `gave_way` have changed their choice, and each had the right to.
spec fn Arbiter.gives_way_only_at(
  self,
  in_turn: Round,
  gave_way: PortSet,
  is_first_round: Bool,
) -> Bool {
  every input: Port {
    if gave_way.has(input) {
      @may_give_way(is_first_round, input)
    } else {
      @round.choice[input] == in_turn.choice[input]
    }
  }
}

spec fn Arbiter.has_priorities_of(self, other: Arbiter) -> Bool {
  @priorities == other.priorities and @times_given_way == other.times_given_way
}

spec fn Arbiter.has_moved_priorities(
  self,
  before: Arbiter,
  outputs: PortSet,
  inputs: PortSet,
  gave_way: PortSet,
) -> Bool {
  (every output: Port {
    @priorities.grant[output]
      == if outputs.has(output) {
        (@round.source[output] + 1) % max_ports
      } else {
        before.priorities.grant[output]
      }
  })
    and every input: Port {
      if inputs.has(input) and not gave_way.has(input) {
        @priorities.accept[input] == (@round.choice[input] + 1) % max_ports
          and @times_given_way[input] == 0
      } else {
        @priorities.accept[input] == before.priorities.accept[input]
          and @times_given_way[input] == before.times_given_way[input] + Int(gave_way.has(input))
      }
    }
}

// Each output has been paired with its favorite, or else that input has chosen another cell.
spec fn Arbiter.ends_first_round(
  self,
  start: Arbiter,
  requests: Requests,
  paired: PortSet,
) -> Bool {
  opaque
  every output: Port {
    if requests.wanted.has(output) { @answers_first_grant(start, requests, paired, output) }
  }
}

spec fn Arbiter.answers_first_grant(
  self,
  start: Arbiter,
  requests: Requests,
  paired: PortSet,
  output: Port,
) -> Bool {
  input = start.favorite(requests, output)
  chosen = @round.choice[input]
  if paired.has(output) {
    @round.source[output] == input and @priorities.grant[output] == (input + 1) % max_ports
  } else {
    @priorities.grant[output] == start.priorities.grant[output]
      and @refusals_left(input, output) < start.refusals_left(input, output)
      and paired.has(chosen)
      and @round.source[chosen] == input
      and not requests.same_cell(input, chosen, output)
  }
}

// Later rounds move no priority, and undo none of the first round's pairs.
spec fn Arbiter.keeps_first_round(
  self,
  first: Arbiter,
  first_paired: PortSet,
  paired: PortSet,
) -> Bool {
  @has_priorities_of(first) and every output: Port {
    if first_paired.has(output) {
      paired.has(output) and @round.source[output] == first.round.source[output]
    }
  }
}

// `in_turn` is the round before any input gave way.
proof fn first_round_is_fair(
  start: Arbiter,
  in_turn: Round,
  after: Arbiter,
  requests: Requests,
  turns: Turns,
  gave_way: PortSet,
  joined: PortSet,
) {
  spec open = requests.wanted
  spec paired = turns.picked.union(joined)

  require every input: Port, output: Port {
    in_turn.requesters[output].has(input) == requests.has(input, output)
  }

  require in_turn.grants_in_turn(open, start.priorities)
    and in_turn.chooses_in_turn(open, start.priorities)
  require after.round.source == in_turn.source and after.round.picks_one_each(open, turns)
  require every output: Port {
    if open.has(output) and requests.multicast[in_turn.source[output]].has(output) {
      turns.multicast.has(output)
    }
  }

  require every input: Port {
    if gave_way.has(input) {
      start.times_given_way[input] < give_way_limit
    } else {
      after.round.choice[input] == in_turn.choice[input]
    }
  }

  require every output: Port {
    if may_join(requests, after.round, turns, open.without(turns.picked), output) {
      joined.has(output)
    }
  }

  require after.has_moved_priorities(start, paired, turns.inputs, gave_way)

  claim after.ends_first_round(start, requests, paired)

  prove every output: Port {
    if open.has(output) { after.answers_first_grant(start, requests, paired, output) }
  } by {
    input = in_turn.source[output]
    prove paired.has(output)
      or after.refusals_left(input, output) < start.refusals_left(input, output)
  }
}

proof fn later_rounds_are_fair(
  start: Arbiter,
  first: Arbiter,
  end: Arbiter,
  requests: Requests,
  first_paired: PortSet,
  matching: Matching,
) {
  require first.ends_first_round(start, requests, first_paired)
  require end.keeps_first_round(first, first_paired, matching.outputs)
  require matching.source == end.round.source
  require matching.offers_one_cell_each(requests)

  claim end.has_taken_turns(start, requests, matching)
}

// An input with no rival is granted by every output that it holds a cell for. So when it gives way,
// it sees all that could hold up its oldest multicast cell.
proof fn first_round_keeps_pace(
  start: Arbiter,
  in_turn: Round,
  after: Arbiter,
  requests: Requests,
  turns: Turns,
  gave_way: PortSet,
  joined: PortSet,
) {
  spec open = requests.wanted
  spec paired = turns.picked.union(joined)

  require after.round.picks_one_each(open, turns)
  require every input: Port {
    if gave_way.has(input) { start.times_given_way[input] < give_way_limit }
  }

  require every output: Port {
    input = after.round.source[output]
    if open.has(output) {
      requests.has(input, output)
        and turns.multicast.has(output) == requests.multicast[input].has(output)
    }
  }

  require every input: Port {
    if turns.inputs.has(input) {
      gives_way_by_rule(
        in_turn,
        after.round,
        requests,
        open,
        start.may_give_way(true, input),
        input,
      )
    }
  }

  require every output: Port {
    if may_join(requests, after.round, turns, open.without(turns.picked), output) {
      joined.has(output)
    }
  }

  require after.has_moved_priorities(start, paired, turns.inputs, gave_way)

  claim after.has_kept_pace(start, requests, paired)

  prove every input: Port {
    chosen = after.round.choice[input]
    if requests.is_unrivaled(input) {
      turns.inputs.has(input)
        and requests.has(input, chosen)
        and paired.has(chosen)
        and if start.sure_ticks(input) > 0 { leaves_none_behind(requests, paired, input, chosen) }
    }
  } by {
    if requests.is_unrivaled(input) {
      prove every output: Port {
        if requests.has(input, output) { open.has(output) and after.round.source[output] == input }
      }

      prove turns.inputs.has(input)
      prove open.has(after.round.choice[input])
        and after.round.source[after.round.choice[input]] == input
    }
  }
}

proof fn later_rounds_keep_pace(
  start: Arbiter,
  first: Arbiter,
  end: Arbiter,
  requests: Requests,
  first_paired: PortSet,
  paired: PortSet,
) {
  require first.has_kept_pace(start, requests, first_paired)
  require end.keeps_first_round(first, first_paired, paired)
  claim end.has_kept_pace(start, requests, paired)

  prove every input: Port, chosen: Port {
    if leaves_none_behind(requests, first_paired, input, chosen) {
      leaves_none_behind(requests, paired, input, chosen)
    }
  }
}

// A tick that doesn't serve a request brings its turn nearer. `later` is the requests after that
// tick.
pub proof fn turn_comes_nearer(
  before: Arbiter,
  after: Arbiter,
  requests: Requests,
  later: Requests,
  matching: Matching,
  input: Port,
  output: Port,
) {
  require after.has_taken_turns(before, requests, matching)
  require requests.has(input, output) and not matching.pairs_up(input, output)
  require every other: Port {
    matching.pairs_up(other, output) or later.has(other, output) == requests.has(other, output)
  }

  require every other: Port {
    if later.has(other, output) { requests.has(other, output) }
  }

  claim after.ticks_left(later, input, output) < before.ticks_left(requests, input, output)

  spec favorite = before.favorite(requests, output)
  if matching.pairs_up(favorite, output) {
    // The favorite was nearer than this input, so the priority hasn't passed it.
    prove steps_round(after.priorities.grant[output], input)
      < steps_round(before.priorities.grant[output], input)
  } else {
    // The output has lost no nearer request, and gained none.
    prove after.favorite(later, output) == favorite
  }
}

// New requests never raise the countdown of one that's already there.
pub proof fn newcomers_keep_countdown(
  arbiter: Arbiter,
  requests: Requests,
  later: Requests,
  input: Port,
  output: Port,
) {
  require requests.has(input, output)
  require every other: Port {
    if requests.has(other, output) { later.has(other, output) }
  }

  claim arbiter.ticks_left(later, input, output) <= arbiter.ticks_left(requests, input, output)

  unfold arbiter.ticks_left(requests, input, output)
}
