// What the arbiter knows of the queues: which of them hold a cell, and which cell is next in each.
// It's kept up to date as they change, so a tick doesn't scan them.

import ./port_set { Port, PortSet, max_ports, no_ports }

// The next cell of a queue's first packet, which has `cells` in all. If that's a multicast packet,
// `group` is all the outputs that accepted it.
pub data Head { packet: Int = 0, cell: Int = 0, cells: Int = 0, group: PortSet = no_ports }

// These two take no branches, since their answers are hard to predict.
pub fn Head.is_same_cell(self, other: Head) -> Bool {
  (@packet == other.packet) & (@cell == other.cell)
}

pub fn Head.is_older(self, other: Head) -> Bool {
  (@packet < other.packet) | ((@packet == other.packet) & (@cell < other.cell))
}

// The sets are in lists, since arrays would be copied on the way into the arbiter.
pub type Requests {
  // For each output, the inputs that hold a cell for it.
  pub readonly inputs_for: List<PortSet> = List.filled(max_ports, no_ports),
  // For each input, the outputs whose next cell is part of a multicast packet.
  pub readonly multicast: List<PortSet> = List.filled(max_ports, no_ports),
  // The outputs that any input holds a cell for.
  pub readonly wanted: PortSet = no_ports,
  // Each queue's next cell, by input and then by output.
  pub readonly heads: List<[Head; max_ports]>,
  // The low byte of each head's packet number, so that all of an input's can be compared at once.
  tags: List<[u8; max_ports]>,
} where inputs_for.size == max_ports and multicast.size == max_ports
  claim every input: Port, output: Port {
    if @has(input, output) { @wanted.has(output) and input < @heads.size }
  }
  // The arbiter's first round relies on this, and doesn't look.
  claim every output: Port {
    if @wanted.has(output) { @inputs_for[output] != no_ports }
  }
  claim every input: Port, output: Port {
    if @multicast[input].has(output) { @has(input, output) }
  }
  claim @tags.size == @heads.size
  claim every input in 0..@heads.size {
    every output: Port {
      @tags[input][output] == u8.wrap(@heads[input][output].packet)
    }
  }

pub fn Requests.new(ports: Size) -> Requests {
  claim every input: Port, output: Port { not result.has(input, output) }

  Requests {
    heads: List.filled(ports, [Head {}; max_ports]),
    tags: List.filled(ports, [u8(0); max_ports]),
  }
}

pub spec fn Requests.has(self, input: Port, output: Port) -> Bool { @inputs_for[output].has(input) }

// The cell that's next from an input to an output, or a blank one if there's none.
pub spec fn Requests.head(self, input: Port, output: Port) -> Head {
  if @has(input, output) { @heads[input][output] } else { Head {} }
}

// The outputs that accepted a queue's first packet, if it's a multicast one.
pub spec fn Requests.group(self, input: Port, output: Port) -> PortSet? {
  if @multicast[input].has(output) { @heads[input][output].group } else { none }
}

// An input holds cells, and no other input holds one for any of their outputs.
pub spec fn Requests.is_unrivaled(self, input: Port) -> Bool {
  (any output: Port { @has(input, output) }) and every other: Port, output: Port {
    if @has(input, output) and @has(other, output) { other == input }
  }
}

// Whether both say the same about one queue.
pub spec fn Requests.agrees_at(self, other: Requests, input: Port, output: Port) -> Bool {
  @has(input, output) == other.has(input, output)
    and @head(input, output) == other.head(input, output)
    and @group(input, output) == other.group(input, output)
}

pub spec fn Requests.differs_only_at(self, before: Requests, input: Port, output: Port) -> Bool {
  every i: Port, o: Port { (i == input and o == output) or @agrees_at(before, i, o) }
}

// Whether one cell is next from the input to both outputs.
pub spec fn Requests.same_cell(self, input: Port, a: Port, b: Port) -> Bool {
  a == b
    or (@multicast[input].has(a)
      and @multicast[input].has(b)
      and @heads[input][a].packet == @heads[input][b].packet
      and @heads[input][a].cell == @heads[input][b].cell)
}

pub fn Requests.is_empty(self) -> Bool { @wanted.is_empty() }

// Says which packet is next from an input to an output. Older packets have lower numbers.
pub inline fn Requests.raise(
  edit self,
  input: Port,
  output: Port,
  packet: Int,
  cells: Int,
  group: PortSet?,
) {
  claim @has(input, output)
    and @head(input, output) == Head { packet, cells, group: group else no_ports }
  claim @group(input, output) == group
  claim @differs_only_at(old self, input, output)

  @inputs_for[output].add(input)
  @wanted.add(output)
  @multicast[input].remove(output)
  @multicast[input].add_if(output, group is not none)
  @heads[input][output] = Head { packet, cells, group: group else no_ports }
  @tags[input][output] = u8.wrap(packet)
}

pub inline fn Requests.withdraw(edit self, input: Port, output: Port) {
  claim not @has(input, output)
  claim @differs_only_at(old self, input, output)

  @inputs_for[output].remove(input)
  @multicast[input].remove(output)
  if @inputs_for[output].is_empty() { @wanted.remove(output) }
}

// Moves on to the packet's next cell, and returns the one that was next.
pub fn Requests.advance(edit self, input: Port, output: Port) -> Head {
  claim if @has(input, output) {
    result == (old self).head(input, output)
      and @head(input, output) == Head { ..result, cell: result.cell + 1 }
  }

  claim @differs_only_at(old self, input, output)

  edit head = @heads[input][output]
  Head { packet, cell, cells, group } = head
  head.cell = cell + 1
  Head { packet, cell, cells, group }
}

// How many cells of a queue's first packet have crossed.
pub fn Requests.crossed(self, input: Port, output: Port) -> Int {
  if @inputs_for[output].has(input) { @heads[input][output].cell } else { 0 }
}

// Every output that needs the same multicast cell next as this one does, and perhaps a few others.
pub inline fn Requests.likely_to_share(self, input: Port, output: Port) -> PortSet {
  claim every other: Port {
    if result.has(other) { @multicast[input].has(other) }
  }

  claim every other: Port {
    if other != output and @same_cell(input, output, other) { result.has(other) }
  }

  tags = @tags[input]
  PortSet.of(other => tags[other] == tags[output]).intersection(@multicast[input])
}

// Starts loading what `raise` writes.
pub fn Requests.prefetch(self, input: Port, output: Port) { @heads[input].prefetch(output) }
