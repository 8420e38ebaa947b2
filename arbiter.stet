// Pairs inputs with outputs, by rounds of request, grant and accept. This is McKeown's iSLIP,
// extended to multicast: several outputs may take the one cell that an input offers.

part proofs/arbiter

import ./port_set { Port, PortSet, after, max_ports, no_ports }

pub type RoundLimit = Int where it >= 1

// How many rounds a tick may take. Rounds are complete when another would add nothing.
pub type Rounds = to_completion | at_most(RoundLimit)

// How many times an input may put off the output whose turn it is, to let others catch up.
// In trials on 16 ports, 3 carried nearly as much multicast traffic as no limit did.
const max_deferrals = 3

// The next cell of a queue's first packet, which has `cells` in all.
pub data Head { packet: Int = 0, cell: Int = 0, cells: Int = 0 }

fn Head.is_same_cell(self, other: Head) -> Bool { @packet == other.packet and @cell == other.cell }

fn Head.is_older(self, other: Head) -> Bool { (@packet, @cell) < (other.packet, other.cell) }

// Which queues hold a cell. It's kept up to date as they change, so a tick doesn't scan them.
pub type Requests {
  // For each output, the inputs that hold a cell for it.
  inputs_for: [PortSet; max_ports] = [no_ports; max_ports],
  // The outputs that any input holds a cell for.
  wanted: PortSet = no_ports,
  // For each input, the outputs whose next cell is part of a multicast packet.
  multicast: [PortSet; max_ports] = [no_ports; max_ports],
  // Each queue's next cell, by input and then by output.
  heads: List<[Head; max_ports]>,
}
  claim every input: Port, output: Port {
    if @has(input, output) { @wanted.has(output) }
  }

pub spec fn Requests.has(self, input: Port, output: Port) -> Bool { @inputs_for[output].has(input) }

// Whether one cell is next from the input to both outputs.
pub spec fn Requests.same_cell(self, input: Port, a: Port, b: Port) -> Bool {
  a == b
    or (@multicast[input].has(a)
      and @multicast[input].has(b)
      and @heads[input][a].is_same_cell(@heads[input][b]))
}

pub fn Requests.is_empty(self) -> Bool { @wanted.is_empty() }

// Says which packet is next from an input to an output. Older packets have lower numbers.
pub fn Requests.raise(
  edit self,
  input: Port,
  output: Port,
  packet: Int = 0,
  cells: Int = 1,
  is_multicast: Bool = false,
) {
  @inputs_for[output].add(input)
  @wanted.add(output)
  @heads[input][output] = Head { packet, cells }
  if is_multicast { @multicast[input].add(output) } else { @multicast[input].remove(output) }
}

// Moves on to the packet's next cell, and returns the one that was next.
pub fn Requests.advance(edit self, input: Port, output: Port) -> Head {
  edit head = @heads[input][output]
  head.cell += 1
  Head { ..head, cell: head.cell - 1 }
}

// How many cells of a queue's first packet have crossed.
pub fn Requests.crossed(self, input: Port, output: Port) -> Int {
  if @inputs_for[output].has(input) { @heads[input][output].cell } else { 0 }
}

pub fn Requests.withdraw(edit self, input: Port, output: Port) {
  @inputs_for[output].remove(input)
  @multicast[input].remove(output)
  if @inputs_for[output].is_empty() { @wanted.remove(output) }
}

// The output among `candidates` whose next multicast cell is the oldest, or `output` if none is
// older than its own.
fn Requests.furthest_behind(self, input: Port, output: Port, candidates: PortSet) -> Port {
  claim result == output or candidates.has(result)

  var furthest = output
  heads = @heads[input]
  for other in @multicast[input].intersection(candidates).members() {
    invariant every port: Port {
      if _rest.left.has(port) { candidates.has(port) }
    }

    if heads[other].is_older(heads[furthest]) { furthest = other }
  }

  furthest
}

pub data Matching {
  // The outputs that take a cell.
  outputs: PortSet = no_ports,
  // For each of those, the input that it takes it from.
  source: [Port; max_ports] = [0; max_ports],
  // The rounds that added a pair.
  rounds: Size = 0,
}

pub spec fn Matching.pairs_up(self, input: Port, output: Port) -> Bool {
  @outputs.has(output) and @source[output] == input
}

pub spec fn Matching.uses_input(self, input: Port) -> Bool {
  any output: Port { @pairs_up(input, output) }
}

// Each port's priority is the port on the other side that it favors next.
pub type Arbiter {
  grant_priority: [Port; max_ports] = [0; max_ports],
  accept_priority: [Port; max_ports] = [0; max_ports],
  // For each input, the times that it has put off a turn since its priority last moved.
  deferrals: [Size; max_ports] = [0; max_ports],
}

pub fn Requests.new(ports: Size = max_ports) -> Requests {
  Requests { heads: List.filled(ports, [Head {}; max_ports]) }
}

pub fn Arbiter.new() -> Arbiter { Arbiter {} }

pub fn Arbiter.match_ports(edit self, requests: Requests, rounds: Rounds) -> Matching {
  // An output takes a cell only from an input that holds one for it.
  claim every input: Port, output: Port {
    if result.pairs_up(input, output) { requests.has(input, output) }
  }

  // An input offers at most one cell.
  claim every input: Port, a: Port, b: Port {
    if result.pairs_up(input, a) and result.pairs_up(input, b) { requests.same_cell(input, a, b) }
  }

  // After complete rounds, no idle input holds a cell for an idle output.
  claim if rounds is :to_completion {
    every input: Port, output: Port {
      if requests.has(input, output) { result.uses_input(input) or result.outputs.has(output) }
    }
  }

  var pairing = Pairing { open_outputs: requests.wanted }
  while rounds is not :at_most(limit) or pairing.matching.rounds < limit {
    // Between rounds, every grant has been answered.
    invariant pairing.is_sound(requests) and pairing.grants_are_for(requests, no_ports)

    granted_inputs = pairing.grant(requests, @grant_priority)
    if granted_inputs.is_empty() { break }

    is_first_round = pairing.matching.rounds == 0
    for input in granted_inputs.members() {
      invariant pairing.is_sound(requests) and pairing.grants_are_for(requests, _rest.left)

      @accept(edit pairing, requests, input, is_first_round)
    }

    // Priorities move only in the first round. Otherwise a pair that's made late could move one
    // past a queue that's waiting for its turn, every time.
    if is_first_round { @move_grant_priorities(pairing.matching) }
    pairing.matching.rounds += 1
  }

  pairing.matching
}

fn Arbiter.move_grant_priorities(edit self, matching: Matching) {
  for output in matching.outputs.members() {
    @grant_priority[output] = after(matching.source[output])
  }
}

// An idle input chooses a cell to offer. Any input then accepts each grant that's for its cell.
fn Arbiter.accept(
  edit self,
  edit pairing: Pairing,
  requests: Requests,
  input: Port,
  is_first_round: Bool,
) {
  proved require pairing.is_sound(requests)
    and pairing.grants_are_for(requests, PortSet.below(max_ports))
  claim pairing.is_sound(requests) and pairing.grants_are_for(requests, PortSet.below(max_ports))
  claim every other: Port {
    pairing.grants[other] == if other == input { no_ports } else { (old pairing).grants[other] }
  }

  grants = replace(edit pairing.grants[input], no_ports)
  if pairing.idle_inputs.has(input) {
    pairing.offer(requests, input, @choose(requests, input, grants, is_first_round))
  }

  for output in grants.intersection(requests.multicast[input]).members() {
    invariant pairing.is_sound(requests)
      and pairing.grants_are_for(requests, PortSet.below(max_ports))
    invariant every port: Port {
      if _rest.left.has(port) {
        grants.has(port)
          and (pairing.open_outputs.has(port) or pairing.matching.pairs_up(input, port))
      }
    }

    if pairing.on_offer[output].has(input) { pairing.connect(input, output) }
  }
}

// Picks the grant whose cell an idle input will offer. That's the next in turn, except that a
// multicast cell gives way to an older one. Without that, outputs that had once taken a cell in
// different ticks would stay out of step, and every later cell would have to be offered twice.
fn Arbiter.choose(
  edit self,
  requests: Requests,
  input: Port,
  grants: PortSet,
  is_first_round: Bool,
) -> Port {
  require not grants.is_empty()
  claim grants.has(result)

  in_turn = grants.first_from(@accept_priority[input])
  if requests.multicast[input].has(in_turn) {
    behind = requests.furthest_behind(input, in_turn, grants)
    if not is_first_round { return behind }
    if behind != in_turn and @deferrals[input] < max_deferrals {
      @deferrals[input] += 1
      return behind
    }
  }

  if is_first_round {
    @accept_priority[input] = after(in_turn)
    @deferrals[input] = 0
  }

  in_turn
}

// A matching that's being built.
type Pairing {
  matching: Matching = Matching {},
  idle_inputs: PortSet = PortSet.below(max_ports),
  // The idle outputs that may still get a request.
  open_outputs: PortSet,
  // For each input, the grants that it has yet to answer.
  grants: [PortSet; max_ports] = [no_ports; max_ports],
  // For each output, the busy inputs that are offering just the cell that it needs next.
  on_offer: [PortSet; max_ports] = [no_ports; max_ports],
}

// Each open output grants one of the inputs that request it. Returns the inputs that got a grant.
fn Pairing.grant(edit self, requests: Requests, priority: [Port; max_ports]) -> PortSet {
  proved require @is_sound(requests) and @grants_are_for(requests, no_ports)
  claim @is_sound(requests) and @grants_are_for(requests, result)
  claim if result.is_empty() { @open_outputs.is_empty() }

  var granted_inputs = no_ports
  for output in @open_outputs.members() {
    invariant @is_sound(requests) and @grants_are_for(requests, granted_inputs)
    invariant every input: Port, port: Port {
      if _rest.left.has(port) { @open_outputs.has(port) and not @grants[input].has(port) }
    }

    invariant every port: Port {
      if granted_inputs.is_empty() and @open_outputs.has(port) { _rest.left.has(port) }
    }

    requesters = requests.inputs_for[output].intersection(@idle_inputs.union(@on_offer[output]))
    if requesters.is_empty() {
      // It won't get a request in a later round either.
      @open_outputs.remove(output)
      continue
    }

    input = requesters.first_from(priority[output])
    @grants[input].add(output)
    granted_inputs.add(input)
  }

  granted_inputs
}

// Gives an output an idle input's cell, and puts that on offer to the others that need it next.
fn Pairing.offer(edit self, requests: Requests, input: Port, output: Port) {
  proved require @is_sound(requests) and @idle_inputs.has(input)
  proved require @open_outputs.has(output) and requests.has(input, output)
  claim @is_sound(requests) and @matching.pairs_up(input, output)
  claim every port: Port {
    @open_outputs.has(port) == (port != output and (old self).open_outputs.has(port))
  }

  @idle_inputs.remove(input)
  @connect(input, output)
  if not requests.multicast[input].has(output) { return }

  heads = requests.heads[input]
  for other in requests.multicast[input].intersection(@open_outputs).members() {
    invariant @is_sound(requests)
    invariant every port: Port {
      if _rest.left.has(port) { requests.multicast[input].has(port) }
    }

    if heads[other].is_same_cell(heads[output]) { @on_offer[other].add(input) }
  }
}

fn Pairing.connect(edit self, input: Port, output: Port) {
  @open_outputs.remove(output)
  @matching.outputs.add(output)
  @matching.source[output] = input
}
