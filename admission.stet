// Which packets an input's finite buffer lets in, and which it drops.

import ./port_set { Port, PortSet, max_ports, no_ports }

pub type BufferSize = Int where it >= 1
pub type QueueCap = Int where it >= 1

// A power of two from 1/64 to 64, all of which a float holds exactly.
pub type Factor = F64 where sixty_fourths(it) > 0

// It's 0 for a number that isn't a Factor.
fn sixty_fourths(factor: F64) -> Int {
  claim result == 0 or F64(result) == factor * 64.0

  scaled = (factor * 64.0).to_int(1, 64 * 64) else return 0
  if F64(scaled) == factor * 64.0 and scaled & (scaled - 1) == 0 { scaled } else { 0 }
}

// How an input's queues share its places.
pub type Sharing = free | fixed(QueueCap) | dynamic(Factor)

// Each input has `size` places. A cell takes one, however many outputs it's for.
pub data Buffer { size: BufferSize, sharing: Sharing = :dynamic(1.0) }

pub type DropReason = full | over_limit

// Why an output whose queue holds `queued` cells drops a packet of `cells`, if it does, when the
// input has `free` places.
internal spec fn Buffer.fate(self, free: Int, queued: Int, cells: Int) -> DropReason? {
  is_within_limit = match @sharing {
    :free => true
    :fixed(cap) => queued + cells <= cap
    :dynamic(factor) => 64 * queued < sixty_fourths(factor) * free
  }

  if cells > free { :full } else if is_within_limit { none } else { :over_limit }
}

// One output's copy of a packet, which will never cross.
pub data Drop { output: Int, reason: DropReason }

// There's one drop for each output that has a reason, in order of output.
pub spec fn lists_drops(drops: [Drop], reason: fn(Port) -> DropReason?) -> Bool {
  (every drop in drops {
    0 <= drop.output < max_ports and reason(drop.output) == drop.reason
  })
    and (every output: Port {
      reason(output) is none or any drop in drops { drop.output == output }
    })
    and every k in 0..drops.size {
      every earlier in 0..k { drops[earlier].output < drops[k].output }
    }
}

// The outputs that drop a packet, by reason.
pub data Verdict { full: PortSet = no_ports, over_limit: PortSet = no_ports }

pub spec fn Verdict.reason(self, output: Port) -> DropReason? {
  if @full.has(output) { :full } else if @over_limit.has(output) { :over_limit } else { none }
}

pub fn Verdict.dropped(self) -> PortSet { @full.union(@over_limit) }

pub fn Verdict.drops(self) -> List<Drop> {
  claim lists_drops(result, output => @reason(output))

  var drops = List<Drop>()
  for output in @dropped().members() {
    invariant every o: Port {
      if _rest.left.has(o) { @dropped().has(o) }
    }

    invariant lists_drops(drops, o => if _rest.left.has(o) { none } else { @reason(o) })
    invariant every drop in drops {
      every o: Port {
        if _rest.left.has(o) { drop.output < o }
      }
    }

    drops.push(Drop { output, reason: if @full.has(output) { :full } else { :over_limit } })
  }

  drops
}

// Whether a queue of `queued` cells may take `cells` more, when its input has `free` places.
internal inline fn Buffer.is_within_limit(self, free: Int, queued: Int, cells: Size) -> Bool {
  claim if cells <= free { result == (@fate(free, queued, cells) is none) }

  match @sharing {
    :free => true
    :fixed(cap) => queued <= cap - cells
    :dynamic(factor) => i128(queued) * 64 < i128(free) * sixty_fourths(factor)
  }
}
