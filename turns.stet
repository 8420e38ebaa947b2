// The rotating part of a round: each output grants the requester whose turn it is, and each input
// picks the grant whose turn it is.

import ./port_set { PortBytes, PortSet, max_ports, no_ports }

pub data Turns {
  // The inputs that got a grant.
  inputs: PortSet = no_ports,
  // The outputs whose grants were picked.
  picked: PortSet = no_ports,
  // The outputs whose grants are for multicast cells.
  multicast: PortSet = no_ports,
  // Those of them that were passed over for another multicast cell.
  rivals: PortSet = no_ports,
}

// Each port's priority is the port on the other side that it favors next.
pub data Priorities { grant: PortBytes = [0; max_ports], accept: PortBytes = [0; max_ports] }

// Each of `outputs`, which must have a requester, puts the input that it grants in `source`. Each
// of those inputs puts the output that it picks in `choice`.
pub inline fn take_turns(
  outputs: PortSet,
  requesters: [PortSet; max_ports],
  multicast: [PortSet; max_ports],
  priorities: Priorities,
  edit source: PortBytes,
  edit choice: PortBytes,
) -> Turns {
  var turns = Turns {}, grants = [no_ports; max_ports]
  for output in outputs.members() {
    input = requesters[output].first_from(priorities.grant[output])
    source[output] = u8(input)
    grants[input].add(output)
    turns.inputs.add(input)
  }

  for input in turns.inputs.members() {
    output = grants[input].first_from(priorities.accept[input])
    choice[input] = u8(output)
    turns.picked.add(output)
    for_multicast = grants[input].intersection(multicast[input])
    turns.multicast = turns.multicast.union(for_multicast)
    turns.rivals = turns.rivals.union(for_multicast.only_if(for_multicast.has(output)))
  }

  turns.rivals = turns.rivals.without(turns.picked)
  turns
}
