// Why an input with no rival sends a cell to all of its outputs, while it has sure ticks.
part of arbiter

// An input with no rival is granted by every output that it holds a cell for. So when it gives way,
// it sees all that could hold up its oldest multicast cell.
proof fn first_round_keeps_pace(
  start: Arbiter,
  in_turn: Round,
  after: Arbiter,
  requests: Requests,
  turns: Turns,
  gave_way: PortSet,
  joined: PortSet,
) {
  spec open = requests.wanted
  spec paired = turns.picked.union(joined)

  require after.round.picks_one_each(open, turns)
  require every input: Port {
    if gave_way.has(input) { start.times_given_way[input] < give_way_limit }
  }

  require every output: Port {
    input = after.round.source[output]
    if open.has(output) {
      requests.has(input, output)
        and turns.multicast.has(output) == requests.multicast[input].has(output)
    }
  }

  require every input: Port {
    if turns.inputs.has(input) {
      gives_way_by_rule(
        in_turn,
        after.round,
        requests,
        open,
        start.may_give_way(true, input),
        input,
      )
    }
  }

  require every output: Port {
    if may_join(requests, after.round, turns, open.without(turns.picked), output) {
      joined.has(output)
    }
  }

  require after.has_moved_priorities(start, paired, turns.inputs, gave_way)

  claim after.has_kept_pace(start, requests, paired)

  prove every input: Port {
    chosen = after.round.choice[input]
    if requests.is_unrivaled(input) {
      turns.inputs.has(input)
        and requests.has(input, chosen)
        and paired.has(chosen)
        and if start.sure_ticks(input) > 0 { leaves_none_behind(requests, paired, input, chosen) }
    }
  } by {
    if requests.is_unrivaled(input) {
      prove every output: Port {
        if requests.has(input, output) { open.has(output) and after.round.source[output] == input }
      }

      prove turns.inputs.has(input)
      prove open.has(after.round.choice[input])
        and after.round.source[after.round.choice[input]] == input
    }
  }
}

proof fn later_rounds_keep_pace(
  start: Arbiter,
  first: Arbiter,
  end: Arbiter,
  requests: Requests,
  first_paired: PortSet,
  paired: PortSet,
) {
  require first.has_kept_pace(start, requests, first_paired)
  require end.keeps_first_round(first, first_paired, paired)
  claim end.has_kept_pace(start, requests, paired)

  prove every input: Port, chosen: Port {
    if leaves_none_behind(requests, first_paired, input, chosen) {
      leaves_none_behind(requests, paired, input, chosen)
    }
  }
}
