// Pairs inputs with outputs, by rounds of request, grant and accept. This is McKeown's iSLIP,
// extended to multicast: several outputs may take the one cell that an input offers.
import ./port_set { Port, PortSet, after, max_ports, no_ports }

pub type RoundLimit = Int where it >= 1

// How many rounds a tick may take. Rounds are complete when another would add nothing.
pub type Rounds = to_completion | at_most(RoundLimit)

// How many times an input may put off the output whose turn it is, to let others catch up.
// In trials on 16 ports, 3 carried nearly as much multicast traffic as no limit did.
const max_deferrals = 3

// Which queues hold a cell. It's kept up to date as they change, so a tick doesn't scan them.
pub type Requests {
  // For each output, the inputs that hold a cell for it.
  inputs_for: [PortSet; max_ports] = [no_ports; max_ports],
  // The outputs that any input holds a cell for.
  wanted: PortSet = no_ports,
  // For each input, the outputs whose next cell is part of a multicast packet.
  multicast: [PortSet; max_ports] = [no_ports; max_ports],
  // The serial numbers of those cells, by input and then by output.
  serials: List<[Int; max_ports]>,
}

pub fn Requests.is_empty(self) -> Bool { @wanted.is_empty() }

// Says which cell is next from an input to an output. Only a multicast cell has a serial number,
// which is the same in each of its queues, and is lower for older cells.
pub fn Requests.raise(edit self, input: Port, output: Port, serial: Int? = none) {
  @inputs_for[output].add(input)
  @wanted.add(output)
  if serial is some(number) {
    @multicast[input].add(output)
    @serials[input][output] = number
  } else {
    @multicast[input].remove(output)
  }
}

pub fn Requests.withdraw(edit self, input: Port, output: Port) {
  @inputs_for[output].remove(input)
  @multicast[input].remove(output)
  if @inputs_for[output].is_empty() { @wanted.remove(output) }
}

// The outputs among `candidates` whose next cell from the input is the same as this output's.
fn Requests.sharing(self, input: Port, output: Port, candidates: PortSet) -> PortSet {
  var outputs = no_ports
  serials = @serials[input]
  for other in @multicast[input].intersection(candidates).members() {
    if serials[other] == serials[output] { outputs.add(other) }
  }

  outputs
}

// The output among `candidates` whose next multicast cell is the oldest, or `output` if none is
// older than its own.
fn Requests.furthest_behind(self, input: Port, output: Port, candidates: PortSet) -> Port {
  var furthest = output
  serials = @serials[input]
  for other in @multicast[input].intersection(candidates).members() {
    if serials[other] < serials[furthest] { furthest = other }
  }

  furthest
}

pub data Matching {
  // The outputs that take a cell.
  outputs: PortSet = no_ports,
  // For each of those, the input that it takes it from.
  source: [Port; max_ports] = [0; max_ports],
  // The rounds that added a pair.
  rounds: Size = 0,
}

// Each port's priority is the port on the other side that it favors next.
pub type Arbiter {
  grant_priority: [Port; max_ports] = [0; max_ports],
  accept_priority: [Port; max_ports] = [0; max_ports],
  // For each input, the times that it has put off a turn since its priority last moved.
  deferrals: [Size; max_ports] = [0; max_ports],
}

pub fn Requests.new() -> Requests { Requests { serials: List.filled(max_ports, [0; max_ports]) } }

pub fn Arbiter.new() -> Arbiter { Arbiter {} }

pub fn Arbiter.match_ports(edit self, requests: Requests, rounds: Rounds) -> Matching {
  var matching = Matching {}, grants = [no_ports; max_ports]
  var idle_inputs = PortSet.below(max_ports), open_outputs = requests.wanted

  // For each output, the busy inputs that are offering just the cell that it needs next.
  var on_offer = [no_ports; max_ports]

  while rounds is not :at_most(limit) or matching.rounds < limit {
    // Request and grant. An output that gets no request now won't get one in a later round.
    var granted_inputs = no_ports
    for output in open_outputs.members() {
      requesters = requests.inputs_for[output].intersection(idle_inputs).union(on_offer[output])
      if requesters.is_empty() {
        open_outputs.remove(output)
        continue
      }

      input = requesters.first_from(@grant_priority[output])
      grants[input].add(output)
      granted_inputs.add(input)
    }

    if granted_inputs.is_empty() { break }

    // Accept. Priorities move only in the first round. Otherwise a pair that's made late could
    // move one past a queue that's waiting for its turn, every time.
    is_first_round = matching.rounds == 0
    for input in granted_inputs.members() {
      // A busy input requested only for the cell that it's offering, so it accepts every grant.
      var accepted = replace(edit grants[input], no_ports)
      if idle_inputs.has(input) {
        idle_inputs.remove(input)
        chosen = @choose(requests, input, accepted, is_first_round)
        if requests.multicast[input].has(chosen) {
          sharing = requests.sharing(input, chosen, open_outputs)
          for output in sharing.members() { on_offer[output].add(input) }
          accepted = accepted.intersection(sharing)
        } else {
          accepted = PortSet.only(chosen)
        }
      }

      for output in accepted.members() {
        open_outputs.remove(output)
        matching.outputs.add(output)
        matching.source[output] = input
        if is_first_round { @grant_priority[output] = after(input) }
      }
    }

    matching.rounds += 1
  }

  matching
}

// Picks the grant whose cell an idle input will offer. That's the next in turn, except that a
// multicast cell gives way to an older one. Without that, outputs that had once taken a cell in
// different ticks would stay out of step, and every later cell would have to be offered twice.
fn Arbiter.choose(
  edit self,
  requests: Requests,
  input: Port,
  grants: PortSet,
  is_first_round: Bool,
) -> Port {
  in_turn = grants.first_from(@accept_priority[input])
  if requests.multicast[input].has(in_turn) {
    behind = requests.furthest_behind(input, in_turn, grants)
    if not is_first_round { return behind }
    if behind != in_turn and @deferrals[input] < max_deferrals {
      @deferrals[input] += 1
      return behind
    }
  }

  if is_first_round {
    @accept_priority[input] = after(in_turn)
    @deferrals[input] = 0
  }

  in_turn
}
