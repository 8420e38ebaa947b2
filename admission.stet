// Which packets an input's finite buffer lets in, and which it drops.

import ./port_set { PortSet, no_ports }

pub type BufferSize = Int where it >= 1

// How an input's queues share its places.
pub type Sharing = free

// Each input has `size` places. A cell takes one, however many outputs it's for.
pub data Buffer { size: BufferSize, sharing: Sharing }

pub type DropReason = full

// One output's copy of a packet, which will never cross.
pub data Drop { output: Int, reason: DropReason }

// The outputs that drop a packet, by reason.
pub data Verdict { full: PortSet = no_ports }

pub fn Verdict.dropped(self) -> PortSet { @full }

// In order of output.
pub fn Verdict.drops(self) -> List<Drop> {
  var drops = List<Drop>()
  for output in @dropped().members() { drops.push(Drop { output, reason: :full }) }
  drops
}

// Judges a packet of `cells` for an input that has `used` places in use.
internal inline fn Buffer.judge(self, used: Int, outputs: PortSet, cells: Size) -> Verdict {
  if cells > @size - used { Verdict { full: outputs } } else { Verdict {} }
}
