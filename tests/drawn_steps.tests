// Any series of calls on a small switch, with a buffer or without, and with each call audited.
import crossbar { Buffer, Rounds, Sharing }
import ./audit { Audit }

// With so few ports, drawn packets often compete.
type Small = Int where 1 <= it <= 4
data Shape { ports: Small, cell_size: Small, limit: Small? }

type Step = send(u8, u8, List<u8>) | multicast(u8, u8, List<u8>, List<u8>) | tick

fn audit_of(shape: Shape, buffer: Buffer?) -> Audit {
  rounds: Rounds = if shape.limit is some(n) { :at_most(n) } else { :to_completion }
  Audit.new(shape.ports, shape.cell_size, rounds, buffer)
}

// `trim` gives the size that a packet is cut to.
fn take_step(edit audit: Audit, step: Step, trim: fn(Size) -> Size) {
  (input, outputs, bytes) = match step {
    :send(from, output, drawn) => (from, concat([[output]]), drawn)
    :multicast(from, output, others, drawn) => (from, concat([[output], others]), drawn)
    :tick => return audit.tick()
  }

  ports = audit.switch.ports
  audit.send(Int(input) % ports, outputs.map(n => Int(n) % ports), bytes[..trim(bytes.size)])
}

test "any traffic on a small switch keeps the rules" (shape: Shape, steps: List<Step>) {
  var audit = audit_of(shape, none)
  for step in steps { take_step(edit audit, step, size => size) }
  audit.drain()
}

type FewPlaces = Int where 1 <= it <= 12
type Power = Int where -6 <= it <= 6
type Rule = free | fixed(FewPlaces) | dynamic(Power)
type BufferStep = traffic(Burst) | reset_counts | change(FewPlaces, Rule)
type Burst = List<Step> where 1 <= it.size <= 6

fn buffer_of(size: FewPlaces, rule: Rule) -> Buffer {
  sharing: Sharing = match rule {
    :free => :free
    :fixed(cap) => :fixed(cap)
    :dynamic(power) => :dynamic(F64(2).powi(power))
  }

  Buffer { size, sharing }
}

test "any traffic on a small switch with a buffer keeps the rules" (
  shape: Shape,
  places: FewPlaces,
  rule: Rule,
  steps: List<BufferStep>,
) {
  var audit = audit_of(shape, buffer_of(places, rule))
  for buffer_step in steps {
    match buffer_step {
      // Packets have at most six bytes, so that many of them fit.
      :traffic(burst) => for step in burst { take_step(edit audit, step, size => size % 7) }
      :reset_counts => audit.reset_counts()
      :change(new_places, new_rule) => audit.change_buffer(buffer_of(new_places, new_rule))
    }
  }

  audit.drain()
}
