// Pairs inputs with outputs, by rounds of request, grant and accept. This is McKeown's iSLIP.
import ./port_set { Port, PortSet, after, max_ports, no_ports }

pub type RoundLimit = Int where it >= 1

// How many rounds a tick may take. Rounds are complete when another would add nothing.
pub type Rounds = to_completion | at_most(RoundLimit)

// Which queues hold a cell. It's kept up to date as they change, so a tick doesn't scan them.
pub type Requests {
  // For each output, the inputs that hold a cell for it.
  inputs_for: [PortSet; max_ports] = [no_ports; max_ports],
  // The outputs that any input holds a cell for.
  wanted: PortSet = no_ports,
}

pub fn Requests.is_empty(self) -> Bool { @wanted.is_empty() }

pub fn Requests.raise(edit self, input: Port, output: Port) {
  @inputs_for[output].add(input)
  @wanted.add(output)
}

pub fn Requests.withdraw(edit self, input: Port, output: Port) {
  @inputs_for[output].remove(input)
  if @inputs_for[output].is_empty() { @wanted.remove(output) }
}

pub data Matching {
  // The outputs that take a cell.
  outputs: PortSet = no_ports,
  // For each of those, the input that it takes it from.
  source: [Port; max_ports] = [0; max_ports],
  // The rounds that added a pair.
  rounds: Size = 0,
}

// Each port's priority is the port on the other side that it favors next.
pub type Arbiter {
  grant_priority: [Port; max_ports] = [0; max_ports],
  accept_priority: [Port; max_ports] = [0; max_ports],
}

pub fn Requests.new() -> Requests { Requests {} }

pub fn Arbiter.new() -> Arbiter { Arbiter {} }

pub fn Arbiter.match_ports(edit self, requests: Requests, rounds: Rounds) -> Matching {
  var matching = Matching {}, grants = [no_ports; max_ports]
  var idle_inputs = PortSet.below(max_ports), open_outputs = requests.wanted

  while rounds is not :at_most(limit) or matching.rounds < limit {
    // Request and grant. An output that gets no request now won't get one in a later round.
    var granted_inputs = no_ports
    for output in open_outputs.members() {
      requesters = requests.inputs_for[output].intersection(idle_inputs)
      if requesters.is_empty() {
        open_outputs.remove(output)
        continue
      }

      input = requesters.first_from(@grant_priority[output])
      grants[input].add(output)
      granted_inputs.add(input)
    }

    if granted_inputs.is_empty() { break }

    // Accept. Priorities move only in the first round. Otherwise a pair that's made late could
    // move one past a queue that's waiting for its turn, every time.
    is_first_round = matching.rounds == 0
    for input in granted_inputs.members() {
      output = replace(edit grants[input], no_ports).first_from(@accept_priority[input])
      idle_inputs.remove(input)
      open_outputs.remove(output)
      matching.outputs.add(output)
      matching.source[output] = input
      if is_first_round {
        @accept_priority[input] = after(output)
        @grant_priority[output] = after(input)
      }
    }

    matching.rounds += 1
  }

  matching
}
