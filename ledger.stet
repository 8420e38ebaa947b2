// The figures that a switch with a buffer keeps.

import ./admission { Verdict }
import ./port_set { Port, PortSet, max_ports }

// An input's places in use.
pub data Occupancy { used: Int = 0 }

pub type Ledger {
  // By input.
  pub readonly occupancy: List<Occupancy> = List.filled(max_ports, Occupancy {}),
  // The verdict on the last packet that was sent.
  pub readonly last: Verdict = Verdict {},
} where occupancy.size == max_ports

pub fn Ledger.new() -> Ledger { Ledger {} }

// Records a packet that was sent to `outputs`. It takes its places if any of them accepted it.
pub fn Ledger.record(edit self, input: Port, outputs: PortSet, cells: Size, verdict: Verdict) {
  @last = verdict
  if not outputs.without(verdict.dropped()).is_empty() { @occupancy[input].used += cells }
}

// Frees one place at each of `inputs`.
pub fn Ledger.release(edit self, inputs: PortSet) {
  for input in inputs.members() { @occupancy[input].used -= 1 }
}
