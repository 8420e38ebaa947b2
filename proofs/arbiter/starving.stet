// Why no request starves: each tick that doesn't serve it lowers its countdown.
part of arbiter

spec fn Arbiter.has_priorities_of(self, other: Arbiter) -> Bool {
  @priorities == other.priorities and @times_given_way == other.times_given_way
}

spec fn Arbiter.has_moved_priorities(
  self,
  before: Arbiter,
  outputs: PortSet,
  inputs: PortSet,
  gave_way: PortSet,
) -> Bool {
  (every output: Port {
    @priorities.grant[output]
      == if outputs.has(output) {
        (@round.source[output] + 1) % max_ports
      } else {
        before.priorities.grant[output]
      }
  })
    and every input: Port {
      if inputs.has(input) and not gave_way.has(input) {
        @priorities.accept[input] == (@round.choice[input] + 1) % max_ports
          and @times_given_way[input] == 0
      } else {
        @priorities.accept[input] == before.priorities.accept[input]
          and @times_given_way[input] == before.times_given_way[input] + Int(gave_way.has(input))
      }
    }
}

// Each output has been paired with its favorite, or else that input has chosen another cell.
spec fn Arbiter.ends_first_round(
  self,
  start: Arbiter,
  requests: Requests,
  paired: PortSet,
) -> Bool {
  opaque
  every output: Port {
    if requests.wanted.has(output) { @answers_first_grant(start, requests, paired, output) }
  }
}

spec fn Arbiter.answers_first_grant(
  self,
  start: Arbiter,
  requests: Requests,
  paired: PortSet,
  output: Port,
) -> Bool {
  input = start.favorite(requests, output)
  chosen = @round.choice[input]
  if paired.has(output) {
    @round.source[output] == input and @priorities.grant[output] == (input + 1) % max_ports
  } else {
    @priorities.grant[output] == start.priorities.grant[output]
      and @refusals_left(input, output) < start.refusals_left(input, output)
      and paired.has(chosen)
      and @round.source[chosen] == input
      and not requests.same_cell(input, chosen, output)
  }
}

// Later rounds move no priority, and undo none of the first round's pairs.
spec fn Arbiter.keeps_first_round(
  self,
  first: Arbiter,
  first_paired: PortSet,
  paired: PortSet,
) -> Bool {
  @has_priorities_of(first) and every output: Port {
    if first_paired.has(output) {
      paired.has(output) and @round.source[output] == first.round.source[output]
    }
  }
}

// `in_turn` is the round before any input gave way.
proof fn first_round_is_fair(
  start: Arbiter,
  in_turn: Round,
  after: Arbiter,
  requests: Requests,
  turns: Turns,
  gave_way: PortSet,
  joined: PortSet,
) {
  spec open = requests.wanted
  spec paired = turns.picked.union(joined)

  require every input: Port, output: Port {
    in_turn.requesters[output].has(input) == requests.has(input, output)
  }

  require in_turn.grants_in_turn(open, start.priorities)
    and in_turn.chooses_in_turn(open, start.priorities)
  require after.round.source == in_turn.source and after.round.picks_one_each(open, turns)
  require every output: Port {
    if open.has(output) and requests.multicast[in_turn.source[output]].has(output) {
      turns.multicast.has(output)
    }
  }

  require every input: Port {
    if gave_way.has(input) {
      start.times_given_way[input] < give_way_limit
    } else {
      after.round.choice[input] == in_turn.choice[input]
    }
  }

  require every output: Port {
    if may_join(requests, after.round, turns, open.without(turns.picked), output) {
      joined.has(output)
    }
  }

  require after.has_moved_priorities(start, paired, turns.inputs, gave_way)

  claim after.ends_first_round(start, requests, paired)

  prove every output: Port {
    if open.has(output) { after.answers_first_grant(start, requests, paired, output) }
  } by {
    input = in_turn.source[output]
    prove paired.has(output)
      or after.refusals_left(input, output) < start.refusals_left(input, output)
  }
}

proof fn later_rounds_are_fair(
  start: Arbiter,
  first: Arbiter,
  end: Arbiter,
  requests: Requests,
  first_paired: PortSet,
  matching: Matching,
) {
  require first.ends_first_round(start, requests, first_paired)
  require end.keeps_first_round(first, first_paired, matching.outputs)
  require matching.source == end.round.source
  require matching.offers_one_cell_each(requests)

  claim end.has_taken_turns(start, requests, matching)
}

// A tick that doesn't serve a request brings its turn nearer. `later` is the requests after that
// tick.
pub proof fn turn_comes_nearer(
  before: Arbiter,
  after: Arbiter,
  requests: Requests,
  later: Requests,
  matching: Matching,
  input: Port,
  output: Port,
) {
  require after.has_taken_turns(before, requests, matching)
  require requests.has(input, output) and not matching.pairs_up(input, output)
  require every other: Port {
    matching.pairs_up(other, output) or later.has(other, output) == requests.has(other, output)
  }

  require every other: Port {
    if later.has(other, output) { requests.has(other, output) }
  }

  claim after.ticks_left(later, input, output) < before.ticks_left(requests, input, output)

  spec favorite = before.favorite(requests, output)
  if matching.pairs_up(favorite, output) {
    // The favorite was nearer than this input, so the priority hasn't passed it.
    prove steps_round(after.priorities.grant[output], input)
      < steps_round(before.priorities.grant[output], input)
  } else {
    // The output has lost no nearer request, and gained none.
    prove after.favorite(later, output) == favorite
  }
}

// New requests never raise the countdown of one that's already there.
pub proof fn newcomers_keep_countdown(
  arbiter: Arbiter,
  requests: Requests,
  later: Requests,
  input: Port,
  output: Port,
) {
  require requests.has(input, output)
  require every other: Port {
    if requests.has(other, output) { later.has(other, output) }
  }

  claim arbiter.ticks_left(later, input, output) <= arbiter.ticks_left(requests, input, output)

  unfold arbiter.ticks_left(requests, input, output)
}
