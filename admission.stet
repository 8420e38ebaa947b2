// Which packets an input's finite buffer lets in, and which it drops.

import ./port_set { Port, PortSet, no_ports }

pub type BufferSize = Int where it >= 1
pub type QueueCap = Int where it >= 1

// A power of two from 1/64 to 64, all of which a float holds exactly.
pub type Factor = F64 where sixty_fourths(it) > 0

// It's 0 for a number that isn't a Factor.
fn sixty_fourths(factor: F64) -> Int {
  scaled = (factor * 64.0).to_int(1, 64 * 64) else return 0
  if F64(scaled) == factor * 64.0 and scaled & (scaled - 1) == 0 { scaled } else { 0 }
}

// How an input's queues share its places.
pub type Sharing = free | fixed(QueueCap) | dynamic(Factor)

// Each input has `size` places. A cell takes one, however many outputs it's for.
pub data Buffer { size: BufferSize, sharing: Sharing = :dynamic(1.0) }

pub type DropReason = full | over_limit

// One output's copy of a packet, which will never cross.
pub data Drop { output: Int, reason: DropReason }

// The outputs that drop a packet, by reason.
pub data Verdict { full: PortSet = no_ports, over_limit: PortSet = no_ports }

pub fn Verdict.dropped(self) -> PortSet { @full.union(@over_limit) }

// In order of output.
pub fn Verdict.drops(self) -> List<Drop> {
  var drops = List<Drop>()
  for output in @dropped().members() {
    drops.push(Drop { output, reason: if @full.has(output) { :full } else { :over_limit } })
  }

  drops
}

// Judges a packet of `cells` for an input that has `used` places in use, and holds `queued(output)`
// cells for each output.
internal inline fn Buffer.judge(
  self,
  used: Int,
  outputs: PortSet,
  cells: Size,
  queued: fn(Port) -> Int,
) -> Verdict {
  free = @size - used
  if cells > free { return Verdict { full: outputs } }

  var over_limit = no_ports
  for output in outputs.members() {
    over_limit.add_if(output, not admits(@sharing, queued(output), cells, free))
  }

  Verdict { over_limit }
}

// Whether a queue of `queued` cells may take `cells` more, when its input has `free` places.
inline fn admits(sharing: Sharing, queued: Int, cells: Size, free: Int) -> Bool {
  match sharing {
    :free => true
    :fixed(cap) => queued <= cap - cells
    :dynamic(factor) => i128(queued) * 64 < i128(free) * sixty_fourths(factor)
  }
}
