// Pairs inputs with outputs, by rounds of request, grant and accept. This is McKeown's iSLIP,
// extended to multicast: several outputs may take the one cell that an input offers.
//
// An input accepts the grant whose turn it is, and *passes over* its other grants. But a multicast
// cell in turn may *give way* to an older cell that was passed over, as NOTES.md says. An input's
// *rival* is another input that holds a cell for one of the same outputs.
//
// Little about random traffic can be predicted, so the loops here don't nest, and choose values
// where they could have branched.

part proofs/arbiter/soundness, proofs/arbiter/giving_way
part proofs/arbiter/starving, proofs/arbiter/pace

import ./port_set {
  Port, PortBytes, PortSet, PortSets, after, grows, max_ports, no_ports, steps_round,
}
import ./requests { Requests }
import ./turns { Priorities, Round, Turns }

pub type RoundLimit = Int where it >= 1

// How many rounds a tick may take. Rounds are complete when another would add nothing.
pub type Rounds = to_completion | at_most(RoundLimit)

// How many times an input may give way in first rounds, before its priority has to move on.
// With no rival, only the tick after that many can fail to finish a cell, so at most one in eight.
const give_way_limit = 7

pub data Matching {
  // The outputs that take a cell.
  outputs: PortSet = no_ports,
  // For each of those, the input that it takes it from.
  source: PortBytes = [0; max_ports],
  // The rounds that added a pair.
  rounds: Size = 0,
}

pub spec fn Matching.pairs_up(self, input: Port, output: Port) -> Bool {
  @outputs.has(output) and @source[output] == input
}

pub spec fn Matching.uses_input(self, input: Port) -> Bool {
  any output in 0..max_ports { @pairs_up(input, output) }
}

// All the outputs that are paired with one input need the same cell from it next.
pub spec fn Matching.offers_one_cell_each(self, requests: Requests) -> Bool {
  every a: Port, b: Port {
    if @outputs.has(a) and @pairs_up(@source[a], b) { requests.same_cell(@source[a], a, b) }
  }
}

pub type Arbiter {
  priorities: Priorities = Priorities {},
  // For each input, the first rounds in which it has given way since its priority last moved.
  times_given_way: [u8; max_ports] = [0; max_ports],
  // The rest is working space, and means nothing between ticks.
  round: Round = Round {},
  // For each output, the busy inputs that are offering just the cell that it needs next.
  on_offer: PortSets = [no_ports; max_ports],
  sharers: [Sharers; max_ports] = [Sharers {}; max_ports],
}

pub fn Arbiter.new() -> Arbiter { Arbiter {} }

// The input that an output grants in a tick's first round, if it has any requests.
spec fn Arbiter.favorite(self, requests: Requests, output: Port) -> Port {
  inputs = requests.inputs_for[output]
  if inputs.is_empty() { 0 } else { inputs.first_from(@priorities.grant[output]) }
}

// How many more first rounds an input may refuse an output's grant. It can give way at each turn
// that comes before that output's, and at that one too.
spec fn Arbiter.refusals_left(self, input: Port, output: Port) -> Int {
  claim 0 <= result < (give_way_limit + 1) * max_ports

  (give_way_limit + 1) * steps_round(@priorities.accept[input], output)
    + max(give_way_limit - @times_given_way[input], 0)
}

// For how many more ticks an input is sure to finish a cell, if it has no rival.
pub spec fn Arbiter.sure_ticks(self, input: Port) -> Int {
  give_way_limit - @times_given_way[input]
}

// Each input with no rival has sent a cell to one of `paired`. While it has sure ticks, that cell
// leaves no output behind, and when it has none, it gets them all back.
pub spec fn Arbiter.has_kept_pace(
  self,
  before: Arbiter,
  requests: Requests,
  paired: PortSet,
) -> Bool {
  opaque

  every input: Port {
    if requests.is_unrivaled(input) {
      any chosen: Port {
        requests.has(input, chosen)
          and paired.has(chosen)
          and if before.sure_ticks(input) > 0 {
            @sure_ticks(input) >= before.sure_ticks(input) - 1
              and leaves_none_behind(requests, paired, input, chosen)
          } else {
            @sure_ticks(input) == give_way_limit
          }
      }
    }
  }
}

// Each output that needs the same cell next as `chosen` is paired, and none of that packet's
// outputs has an older cell to take first.
pub spec fn leaves_none_behind(
  requests: Requests,
  paired: PortSet,
  input: Port,
  chosen: Port,
) -> Bool {
  group = requests.group(input, chosen) else return true
  every other: Port {
    (if requests.same_cell(input, chosen, other) { paired.has(other) })
      and if group.has(other) and requests.has(input, other) {
        not has_older_cell(requests, input, other, chosen)
      }
  }
}

// An output's priority moves past its favorite input if they're paired. Otherwise it stays, and
// that input comes nearer to accepting it.
pub spec fn Arbiter.has_taken_turns(
  self,
  before: Arbiter,
  requests: Requests,
  matching: Matching,
) -> Bool {
  every output: Port {
    input = before.favorite(requests, output)
    if requests.wanted.has(output) {
      if matching.pairs_up(input, output) {
        @priorities.grant[output] == (input + 1) % max_ports
      } else {
        @priorities.grant[output] == before.priorities.grant[output]
          and @refusals_left(input, output) < before.refusals_left(input, output)
      }
    }
  }
}

// Each input that one of `outputs` granted has chosen the first such output, going round from its
// priority, unless that one's cell is multicast and gives way. In a first round, it gives way just
// if it has done so fewer than seven times since its priority moved.
spec fn accepts_in_turn(
  round: Round,
  requests: Requests,
  outputs: PortSet,
  before: Arbiter,
  is_first_round: Bool,
) -> Bool {
  every output: Port {
    input = round.source[output]
    start = before.priorities.accept[input]
    is_first = every other: Port {
      if outputs.has(other) and round.source[other] == input {
        steps_round(start, output) <= steps_round(start, other)
      }
    }

    if outputs.has(output) and is_first {
      chosen = round.choice[input]

      // This 7 is the rule's own, and is what checks `give_way_limit`. Don't replace it with that.
      has_to_take_turn = is_first_round and before.times_given_way[input] >= 7
      if has_to_take_turn or not requests.multicast[input].has(output) {
        chosen == output
      } else {
        (chosen == output or has_older_cell(requests, input, chosen, output))
          and any oldest: Port { gives_way_for(round, requests, outputs, input, oldest) }
      }
    }
  }
}

// Of the grants that an input has from `outputs`, the one from `oldest` is for the oldest multicast
// cell. The input has chosen the oldest of that cell and those granted by its packet's outputs.
spec fn gives_way_for(
  round: Round,
  requests: Requests,
  outputs: PortSet,
  input: Port,
  oldest: Port,
) -> Bool {
  group = requests.group(input, oldest) else return false
  chosen = round.choice[input]
  outputs.has(oldest)
    and round.source[oldest] == input
    and (chosen == oldest
      or (group.has(chosen) and has_older_cell(requests, input, chosen, oldest)))
    and every other: Port {
      if outputs.has(other) and round.source[other] == input {
        if requests.multicast[input].has(other) {
          not has_older_cell(requests, input, other, oldest)
        } else {
          not (group.has(other) and has_older_cell(requests, input, other, chosen))
        }
      }
    }
}

// The input's next cell for `output` is from an earlier packet than its next for `other`, or is an
// earlier cell of the same packet.
spec fn has_older_cell(requests: Requests, input: Port, output: Port, other: Port) -> Bool {
  a = requests.head(input, output)
  b = requests.head(input, other)
  a.packet < b.packet or (a.packet == b.packet and a.cell < b.cell)
}

// A countdown for a request, which every tick that doesn't serve it lowers. Its digits are how far
// the output's priority is from this input, how far it is from its favorite input, and how often
// that one may still refuse. A digit rises only when one before it falls.
pub spec fn Arbiter.ticks_left(self, requests: Requests, input: Port, output: Port) -> Int {
  opaque

  claim 0 <= result < 2_097_152

  start = @priorities.grant[output]
  favorite = @favorite(requests, output)
  (steps_round(start, input) * max_ports + steps_round(start, favorite)) * (give_way_limit + 1)
      * max_ports
    + @refusals_left(favorite, output)
}

pub simd fn Arbiter.match_ports(edit self, requests: Requests, rounds: Rounds) -> Matching {
  // An output takes a cell only from an input that holds one for it.
  claim every output in 0..max_ports {
    if result.outputs.has(output) { requests.has(result.source[output], output) }
  }

  // An input offers at most one cell.
  claim result.offers_one_cell_each(requests)

  // After complete rounds, no idle input holds a cell for an idle output.
  claim if rounds is :to_completion {
    every output in 0..max_ports {
      if not result.outputs.has(output) {
        every input in 0..max_ports {
          if requests.has(input, output) { result.uses_input(input) }
        }
      }
    }
  }

  claim @has_taken_turns(old self, requests, result)
  claim @has_kept_pace(old self, requests, result.outputs)

  // Each round adds a pair, so the rounds end. There's at least one if anything is requested.
  claim terminates
  claim never panics
  claim result.outputs.is_empty() == requests.is_empty()
  claim result.rounds <= result.outputs.size()
  claim if rounds is :at_most(limit) { result.rounds <= limit }

  for output in 0..max_ports {
    @round.requesters[output] = requests.inputs_for[output]
    @round.source[output] = 0
    @on_offer[output] = no_ports
  }

  // The open outputs are the idle ones that have a request.
  var open = requests.wanted, idle_inputs = PortSet.below(max_ports), outputs = no_ports
  var count: Size = 0
  spec start = self
  spec var first = self
  spec var first_paired = no_ports
  while not open.is_empty() {
    // The pairs so far keep the rules.
    invariant @is_sound(requests, outputs, idle_inputs)

    // The round has every request that could still be met.
    invariant @is_ready(requests, outputs, idle_inputs, open)
    invariant count <= outputs.size()
    invariant if count == 0 {
      self == start
        and outputs == no_ports
        and open == requests.wanted
        and idle_inputs == PortSet.below(max_ports)
    }

    invariant if count > 0 { first.ends_first_round(start, requests, first_paired) }
    invariant if count > 0 { first.has_kept_pace(start, requests, first_paired) }
    decreases max_ports - count

    @run_round(requests, count == 0, open, edit outputs, edit idle_inputs)
    spec first = if count == 0 { self } else { first }
    spec first_paired = if count == 0 { outputs } else { first_paired }
    count += 1
    if open.without(outputs).is_empty() or (rounds is :at_most(limit) and count >= limit) { break }

    open = @request_again(requests, idle_inputs).without(outputs)
  }

  prove if rounds is :to_completion { overlooks_nothing(requests, outputs, idle_inputs, no_ports) }
  matching = Matching { outputs, source: @round.source, rounds: count }
  proof sound_matching(self, requests, idle_inputs, matching)
  proof if count > 0 {
    later_rounds_are_fair(start, first, self, requests, first_paired, matching)
    later_rounds_keep_pace(start, first, self, requests, first_paired, outputs)
  }

  matching
}

// Pairs some of the `open` outputs, which join `outputs`, and takes their inputs out of
// `idle_inputs`.
inline fn Arbiter.run_round(
  edit self,
  requests: Requests,
  is_first_round: Bool,
  open: PortSet,
  edit outputs: PortSet,
  edit idle_inputs: PortSet,
) {
  proved require not open.is_empty() and @is_sound(requests, outputs, idle_inputs)
  proved require @is_ready(requests, outputs, idle_inputs, open)
  proved require if is_first_round {
    outputs == no_ports and open == requests.wanted and idle_inputs == PortSet.below(max_ports)
  }

  // Every round goes by the arbiter's own priorities.
  claim @round.grants_in_turn(open, old @priorities) and @round.requesters == old @round.requesters
  claim accepts_in_turn(@round, requests, open, old self, is_first_round)

  claim @is_sound(requests, outputs, idle_inputs)
  claim overlooks_nothing(requests, outputs, idle_inputs, open.without(outputs))
  claim outputs.size() > (old outputs).size()
  claim if is_first_round { @ends_first_round(old self, requests, outputs) }
  claim if is_first_round { @has_kept_pace(old self, requests, outputs) }
  claim if not is_first_round { @keeps_first_round(old self, old outputs, outputs) }

  var turns = @round.take_turns(open, @priorities, requests.multicast)
  spec in_turn = @round
  prove every output: Port {
    turns.multicast.has(output)
      == (open.has(output) and requests.multicast[in_turn.source[output]].has(output))
  }

  gave_way = @give_way(requests, is_first_round, edit turns, proof_only(open))
  prove accepts_in_turn(@round, requests, open, old self, is_first_round)
  joined = @share_cells(requests, turns, open.without(turns.picked))
  proof round_is_sound(old self, self, requests, outputs, idle_inputs, open, turns, joined)
  spec added = @round.choice[@round.source[open.first_from(0)]]
  proof grows(outputs, outputs.union(turns.picked).union(joined), added)
  outputs = outputs.union(turns.picked).union(joined)
  idle_inputs = idle_inputs.without(turns.inputs)

  // Priorities move only in the first round. Otherwise a pair that's made late could move one past
  // a queue that's waiting for its turn, every time.
  if is_first_round {
    @move_priorities(outputs, turns.inputs, gave_way)
    proof first_round_is_fair(old self, in_turn, self, requests, turns, gave_way, joined)
    proof first_round_keeps_pace(old self, in_turn, self, requests, turns, gave_way, joined)
  }
}

// Gathers the next round's requests, and returns the outputs that have any.
inline fn Arbiter.request_again(edit self, requests: Requests, idle_inputs: PortSet) -> PortSet {
  claim every output: Port {
    @round.requesters[output]
      == requests.inputs_for[output].intersection(idle_inputs).union(@on_offer[output])
  }

  claim every output: Port {
    result.has(output) == (@round.requesters[output] != no_ports)
  }

  var is_wanted = [u8(0); max_ports]
  for output in 0..max_ports {
    requesters = requests.inputs_for[output].intersection(idle_inputs).union(@on_offer[output])
    @round.requesters[output] = requesters
    is_wanted[output] = u8(min(requesters.bits(), 1))
  }

  PortSet.of(output => is_wanted[output] != 0)
}

// An input offers the cell that's next in turn, except that a multicast cell gives way to the
// oldest multicast cell granted, and that one to a still older unicast cell that holds it up.
// Without that, outputs that had once taken a cell in different ticks would stay out of step, and
// every later cell would have to be offered twice. Returns the inputs that gave way.
inline fn Arbiter.give_way(
  edit self,
  requests: Requests,
  is_first_round: Bool,
  edit turns: Turns,
  open: ProofOnly<PortSet>,
) -> PortSet {
  proved require @round.picks_one_each(open, turns)
  proved require every output: Port {
    if open.has(output) { requests.has(@round.source[output], output) }
  }

  proved require @round.finds_passed_over(open, requests.multicast, turns)

  claim @round.picks_one_each(open, turns)
  claim @gives_way_only_at(old @round, result, is_first_round)
  claim every input: Port {
    if turns.inputs.has(input) {
      gives_way_by_rule(
        old @round,
        @round,
        requests,
        open,
        @may_give_way(is_first_round, input),
        input,
      )
    }
  }

  if turns.passed_over.is_empty() { return no_ports }

  multicast = turns.passed_over.intersection(turns.multicast)
  to_multicast = @give_way_to(requests, is_first_round, multicast, edit turns, open)
  spec oldest = @round.choice
  unicast = unicast_in_group(@round, requests, turns)
  to_unicast = @give_way_to(requests, is_first_round, unicast, edit turns, open)
  prove every input: Port {
    if turns.inputs.has(input)
        and requests.multicast[input].has((old @round).choice[input])
        and @may_give_way(is_first_round, input) {
      gives_way_for(@round, requests, open, input, oldest[input])
    }
  }

  to_multicast.union(to_unicast)
}

// Each input that may still give way chooses the oldest of the cell that it had chosen and those
// that the `passed_over` outputs granted it. Returns the inputs whose choice changed.
inline fn Arbiter.give_way_to(
  edit self,
  requests: Requests,
  is_first_round: Bool,
  passed_over: PortSet,
  edit turns: Turns,
  open: ProofOnly<PortSet>,
) -> PortSet {
  proved require @round.picks_one_each(open, turns)
  proved require every output: Port {
    if open.has(output) { requests.has(@round.source[output], output) }
  }

  proved require every output: Port {
    if passed_over.has(output) { open.has(output) }
  }

  claim @round.picks_one_each(open, turns)
  claim @gives_way_only_at(old @round, result, is_first_round)
  claim gives_way_only_to(old @round, @round, requests, passed_over)
  claim every output: Port {
    if passed_over.has(output) { @has_weighed(requests, is_first_round, output) }
  }

  var gave_way = no_ports
  for output in passed_over.members() {
    invariant every o: Port {
      if _rest.left.has(o) { passed_over.has(o) }
    }

    invariant every o: Port {
      if passed_over.has(o) and not _rest.left.has(o) { @has_weighed(requests, is_first_round, o) }
    }

    input = @round.source[output]
    chosen = @round.choice[input]
    prove requests.has(input, output) and requests.has(input, chosen)
    heads = requests.heads[input]
    may_give_way = (not is_first_round) | (@times_given_way[input] < give_way_limit)
    wins = may_give_way & heads[output].is_older(heads[chosen])
    winner = if wins { u8(output) } else { chosen }
    @round.choice[input] = winner
    turns.picked.remove(chosen)
    turns.picked.add(winner)
    gave_way.add_if(input, wins)
  }

  gave_way
}

// The passed-over outputs with unicast cells that the chosen multicast cell may be waiting behind,
// since they're in its group. Other unicast cells don't hold it up, and a backlog of them for a
// crowded output would take turn after turn.
inline fn unicast_in_group(round: Round, requests: Requests, turns: Turns) -> PortSet {
  proved require every output: Port {
    if turns.passed_over.has(output) { requests.has(round.source[output], output) }
  }

  claim every output: Port {
    result.has(output) == is_unicast_in_group(round, requests, turns, output)
  }

  var found = no_ports
  for output in turns.passed_over.without(turns.multicast).members() {
    invariant every o: Port {
      if _rest.left.has(o) { turns.passed_over.has(o) and not turns.multicast.has(o) }
    }

    invariant every o: Port {
      found.has(o) == (is_unicast_in_group(round, requests, turns, o) and not _rest.left.has(o))
    }

    input = round.source[output]
    found.add_if(output, requests.heads[input][round.choice[input]].group.has(output))
  }

  found
}

// Outputs that may need the same cell as `output`, which has been paired.
data Sharers { output: Port = 0, others: PortSet = no_ports }

// Puts each multicast cell that was picked on offer to the outputs among `unpaired` that need it
// next. Returns those that have granted its input, and so take it in this round.
inline fn Arbiter.share_cells(
  edit self,
  requests: Requests,
  turns: Turns,
  unpaired: PortSet,
) -> PortSet {
  proved require every output: Port {
    if turns.picked.has(output) {
      turns.inputs.has(@round.source[output]) and @round.choice[@round.source[output]] == output
    }
  }

  proved require every output: Port {
    if turns.multicast.has(output) { requests.multicast[@round.source[output]].has(output) }
  }

  claim @offers_picked_cells(old self, requests, turns)
  claim every output: Port {
    if result.has(output) {
      unpaired.has(output) and @on_offer[output].has(@round.source[output])
    }
  }

  claim every output: Port {
    if may_join(requests, @round, turns, unpaired, output) { result.has(output) }
  }

  var count = 0
  for output in turns.picked.intersection(turns.multicast).members() {
    invariant every o: Port {
      if _rest.left.has(o) { turns.picked.has(o) and turns.multicast.has(o) }
    }

    invariant 0 <= count <= max_ports
    invariant every o: Port {
      if _rest.left.has(o) { count <= o }
    }

    invariant every o: Port {
      if may_join(requests, @round, turns, unpaired, o)
          and not _rest.left.has(@round.choice[@round.source[o]]) {
        any k in 0..count { @sharers[k].lists(@round, o) }
      }
    }

    others = requests.likely_to_share(@round.source[output], output).intersection(unpaired)
    @sharers[count] = Sharers { output, others }
    count += Int(not others.is_empty())
  }

  var joined = no_ports, at = 0
  while at < count {
    decreases (count - at, @sharers[min(at, max_ports - 1)].others.bits())
    invariant every k in at..count { not @sharers[k].others.is_empty() }
    invariant every o: Port {
      if may_join(requests, @round, turns, unpaired, o) and not joined.has(o) {
        any k in at..count { @sharers[k].lists(@round, o) }
      }
    }

    invariant every k in 0..count { @sharers[k].may_share(requests, @round, turns, unpaired) }

    edit sharers = @sharers[at]
    other = sharers.others.take_first()
    input = @round.source[sharers.output]
    heads = requests.heads[input]
    shares = heads[other].is_same_cell(heads[sharers.output])
    @on_offer[other].add_if(input, shares)
    joined.add_if(other, shares & (@round.source[other] == input))
    at += Int(sharers.others.is_empty())
  }

  joined
}

// Moves each paired port's priority past its partner, unless it's an input that gave way.
inline fn Arbiter.move_priorities(edit self, outputs: PortSet, inputs: PortSet, gave_way: PortSet) {
  proved require every input: Port {
    if gave_way.has(input) { @times_given_way[input] < give_way_limit }
  }

  claim @has_moved_priorities(old self, outputs, inputs, gave_way)

  in_turn = inputs.without(gave_way)
  edit grant = @priorities.grant
  edit accept = @priorities.accept
  for port in 0..max_ports {
    grant[port] = if outputs.has(port) { after(@round.source[port]) } else { grant[port] }
    accept[port] = if in_turn.has(port) { after(@round.choice[port]) } else { accept[port] }
    @times_given_way[port] = if in_turn.has(port) {
      0
    } else {
      @times_given_way[port] + u8(gave_way.has(port))
    }
  }
}
