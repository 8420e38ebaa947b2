// When a cell's place in its input's buffer is freed.
//
// Nothing is stored for each cell. Queues are in order, so their heads say which outputs have yet
// to take it.

import hint
import ./arbiter { Matching }
import ./port_set { Port, PortSet, no_ports }
import ./requests { Requests }

// The inputs whose cell goes to the last of its outputs in this matching. `requests` are as they
// were before any of its cells crossed.
pub fn inputs_freeing(requests: Requests, matching: Matching) -> PortSet {
  // Inlined in a tick, this takes registers from a switch that has no buffer.
  hint.no_inline()
  var seen = no_ports, freeing = no_ports
  for output in matching.outputs.members() {
    decreases _rest.left.bits()

    input = matching.source[output]
    if seen.has(input) { continue }
    seen.add(input)
    freeing.add_if(input, not is_needed_later(requests, matching, input, output))
  }

  freeing
}

// Whether the cell that's crossing to `output` has another output to go to in a later tick.
fn is_needed_later(requests: Requests, matching: Matching, input: Port, output: Port) -> Bool {
  if not requests.multicast[input].has(output) { return false }
  heads = requests.heads[input]
  for other in heads[output].group.members() {
    decreases _rest.left.bits()

    if not requests.inputs_for[other].has(input) { continue }
    is_served = matching.outputs.has(other) and matching.source[other] == input
    if not is_served and not heads[output].is_older(heads[other]) { return true }
  }

  false
}
