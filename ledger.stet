// The figures that a switch with a buffer keeps.

import ./admission { Verdict }
import ./port_set { Port, PortSet, max_ports }

// An input's places in use, and the most that have been since the counts were cleared.
pub data Occupancy { used: Int = 0, peak: Int = 0 }

// A copy is one packet for one of its distinct outputs. `cells` is the cells in those copies.
pub data Tally { copies: Int = 0, cells: Int = 0 }

// What was offered, and how much of that was dropped for each reason.
pub data Counts { offered: Tally = Tally {}, full: Tally = Tally {}, over_limit: Tally = Tally {} }

pub type Ledger {
  // By input.
  pub readonly occupancy: List<Occupancy> = List.filled(max_ports, Occupancy {}),
  // By input, and then by output.
  pub readonly counts: List<[Counts; max_ports]>,
  pub readonly total: Counts = Counts {},
  // The verdict on the last packet that was sent.
  pub readonly last: Verdict = Verdict {},
} where occupancy.size == max_ports

pub fn Ledger.new(inputs: Size) -> Ledger {
  Ledger { counts: List.filled(inputs, [Counts {}; max_ports]) }
}

// Records a packet that was sent to `outputs`. It takes its places if any of them accepted it.
pub fn Ledger.record(edit self, input: Port, outputs: PortSet, cells: Size, verdict: Verdict) {
  spec is_stored = not outputs.without(verdict.dropped()).is_empty()

  claim @last == verdict
  claim every i: Port {
    @occupancy[i].used
      == (old @occupancy)[i].used + if i == input and is_stored { cells } else { 0 }
  }

  @last = verdict
  for output in outputs.members() {
    @counts[input][output].add_copy(output, cells, verdict)
    @total.add_copy(output, cells, verdict)
  }

  if not outputs.without(verdict.dropped()).is_empty() {
    edit occupancy = @occupancy[input]
    occupancy.used += cells
    occupancy.peak = max(occupancy.peak, occupancy.used)
  }
}

inline fn Counts.add_copy(edit self, output: Port, cells: Size, verdict: Verdict) {
  @offered.add_copy(cells)
  if verdict.full.has(output) { @full.add_copy(cells) }
  if verdict.over_limit.has(output) { @over_limit.add_copy(cells) }
}

inline fn Tally.add_copy(edit self, cells: Size) {
  @copies += 1
  @cells += cells
}

// Frees one place at each of `inputs`.
pub fn Ledger.release(edit self, inputs: PortSet) {
  claim terminates
  claim @last == old @last
  claim every i: Port {
    @occupancy[i].used == (old @occupancy)[i].used - Int(inputs.has(i))
  }

  for input in inputs.members() {
    decreases _rest.left.bits()

    invariant every i: Port {
      if _rest.left.has(i) { inputs.has(i) }
    }

    invariant every i: Port {
      @occupancy[i].used == (old @occupancy)[i].used - Int(inputs.has(i) and not _rest.left.has(i))
    }

    @occupancy[input].used -= 1
  }
}

// The input with the most places in use, or the first of those that tie.
pub fn Ledger.fullest_input(self) -> Port {
  claim every i: Port { @occupancy[i].used <= @occupancy[result].used }

  @occupancy.find_max_by(occupancy => occupancy.used) else panic("a ledger has every input")
}

pub fn Ledger.reset_counts(edit self) {
  claim @last == old @last
  claim every i: Port {
    @occupancy[i].used == (old @occupancy)[i].used and @occupancy[i].peak == @occupancy[i].used
  }

  for edit row in @counts { row = [Counts {}; max_ports] }
  @total = Counts {}
  for edit occupancy in @occupancy { occupancy.peak = occupancy.used }
}
