// When a cell's place in its input's buffer is freed.
//
// Nothing is stored for each cell. Queues are in order, so their heads say which outputs have yet
// to take it.

import ./arbiter { Matching }
import ./port_set { Port, PortSet, no_ports }
import ./requests { Requests }

// The inputs whose cell goes to the last of its outputs in this matching. `requests` are as they
// were before any of its cells crossed.
//
// Being `simd` keeps it out of line. Inlined in a tick, it slows a switch with no buffer by 1%.
pub simd fn inputs_freeing(requests: Requests, matching: Matching) -> PortSet {
  claim terminates
  claim every input: Port { tells_if_freed(requests, matching, input, result.has(input)) }

  var seen = no_ports, freeing = no_ports
  for output in matching.outputs.members() {
    decreases _rest.left.bits()

    invariant every o: Port {
      if _rest.left.has(o) {
        matching.outputs.has(o)
      } else if matching.outputs.has(o) {
        seen.has(matching.source[o])
      }
    }

    invariant every i: Port {
      if seen.has(i) {
        tells_if_freed(requests, matching, i, freeing.has(i))
      } else {
        not freeing.has(i)
      }
    }

    input = matching.source[output]
    if seen.has(input) { continue }
    seen.add(input)
    freeing.add_if(input, is_last_installment(requests, matching, input, output))
  }

  freeing
}

// An input's cell may cross to several outputs, and any one of them can answer for it.
pub spec fn tells_if_freed(
  requests: Requests,
  matching: Matching,
  input: Port,
  is_freed: Bool,
) -> Bool {
  if matching.uses_input(input) {
    any output: Port {
      matching.pairs_up(input, output)
        and is_freed != is_needed_later(requests, matching, input, output)
    }
  } else {
    not is_freed
  }
}

// The cell that's crossing to `output` has another output to go to in a later tick.
pub spec fn is_needed_later(
  requests: Requests,
  matching: Matching,
  input: Port,
  output: Port,
) -> Bool {
  any other: Port {
    has_yet_to_take(requests, input, output, other) and not matching.pairs_up(input, other)
  }
}

// The cell that's next for `output` is for `other` too, whose own next cell is no newer.
pub spec fn has_yet_to_take(requests: Requests, input: Port, output: Port, other: Port) -> Bool {
  requests.group(input, output) is some(group)
    and group.has(other)
    and requests.has(input, other)
    and not requests.head(input, output).is_older(requests.head(input, other))
}

fn is_last_installment(requests: Requests, matching: Matching, input: Port, output: Port) -> Bool {
  claim terminates
  claim result != is_needed_later(requests, matching, input, output)

  if not requests.multicast[input].has(output) { return true }
  heads = requests.heads[input]
  for other in heads[output].group.members() {
    decreases _rest.left.bits()

    invariant every o: Port {
      if _rest.left.has(o) {
        heads[output].group.has(o)
      } else {
        not has_yet_to_take(requests, input, output, o) or matching.pairs_up(input, o)
      }
    }

    if not requests.inputs_for[other].has(input) { continue }
    is_served = matching.outputs.has(other) and matching.source[other] == input
    if not is_served and not heads[output].is_older(heads[other]) { return false }
  }

  true
}
