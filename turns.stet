// The rotating part of a round: each output grants the requester whose turn it is, and each input
// picks the grant whose turn it is.

part proofs/turns

import cpu/simd512
import ./port_set { Port, PortBytes, PortSet, PortSets, max_ports, no_ports, steps_round }

pub data Turns {
  // The inputs that got a grant.
  inputs: PortSet = no_ports,
  // The outputs whose grants were picked.
  picked: PortSet = no_ports,
  // The outputs whose grants are for multicast cells.
  multicast: PortSet = no_ports,
  // The outputs whose grants were passed over for a multicast cell.
  passed_over: PortSet = no_ports,
}

// Each port's priority is the port on the other side whose turn is next.
pub data Priorities { grant: PortBytes = [0; max_ports], accept: PortBytes = [0; max_ports] }

// A round's working space. It's kept between ticks only to save setting it up.
pub data Round {
  // For each output, the inputs that request it.
  requesters: PortSets = [no_ports; max_ports],
  // For each input, the outputs that grant it.
  grants: PortSets = [no_ports; max_ports],
  // For each output that has granted an input, that input.
  source: PortBytes = [0; max_ports],
  // For each input that got a grant, the output whose cell it offers.
  choice: PortBytes = [0; max_ports],
}

// Each of `outputs` has granted the first of its requesters, going round from its priority.
pub spec fn Round.grants_in_turn(self, outputs: PortSet, priorities: Priorities) -> Bool {
  (every output: Port {
    if outputs.has(output) { @requesters[output].has(@source[output]) }
  })
    and every output: Port, input: Port {
      if outputs.has(output) and @requesters[output].has(input) {
        steps_round(priorities.grant[output], @source[output])
          <= steps_round(priorities.grant[output], input)
      }
    }
}

// Each input that one of `outputs` granted has chosen the first such output, going round from its
// priority.
pub spec fn Round.chooses_in_turn(self, outputs: PortSet, priorities: Priorities) -> Bool {
  every output: Port {
    if outputs.has(output) {
      input = @source[output]
      steps_round(priorities.accept[input], @choice[input])
        <= steps_round(priorities.accept[input], output)
    }
  }
}

// The inputs that were granted have each picked just one of their grants, which is their choice.
pub spec fn Round.picks_one_each(self, outputs: PortSet, turns: Turns) -> Bool {
  (every output: Port {
    if outputs.has(output) { turns.inputs.has(@source[output]) }
  })
    and (every input: Port {
      if turns.inputs.has(input) {
        outputs.has(@choice[input]) and @source[@choice[input]] == input
      }
    })
    and every output: Port {
      turns.picked.has(output) == (outputs.has(output) and @choice[@source[output]] == output)
    }
}

// `turns.multicast` and `turns.passed_over` are what their comments say.
pub spec fn Round.finds_passed_over(
  self,
  outputs: PortSet,
  multicast: [PortSet],
  turns: Turns,
) -> Bool {
  require multicast.size == max_ports

  (every output: Port {
    turns.multicast.has(output) == (outputs.has(output) and multicast[@source[output]].has(output))
  })
    and every output: Port {
      turns.passed_over.has(output)
        == (outputs.has(output)
          and not turns.picked.has(output)
          and turns.multicast.has(@choice[@source[output]]))
    }
}

// Below this, it's faster to visit the outputs than to work on all the ports.
const many_outputs = 8

// Sets the source of each of `outputs`, which must all have requesters, and the choice of each of
// those sources. `multicast` has each input's outputs whose next cell is a multicast one.
internal inline fn Round.take_turns(
  edit self,
  outputs: PortSet,
  priorities: Priorities,
  multicast: [PortSet],
) -> Turns {
  proved require multicast.size == max_ports
  proved require every output: Port {
    if outputs.has(output) { @requesters[output] != no_ports }
  }

  claim @grants_in_turn(outputs, priorities)
  claim @chooses_in_turn(outputs, priorities)
  claim @picks_one_each(outputs, result)
  claim @finds_passed_over(outputs, multicast, result)
  claim @requesters == old @requesters
  claim every output: Port {
    outputs.has(output) or @source[output] == (old @source)[output]
  }

  if outputs.count() >= many_outputs {
    @all_at_once(outputs, priorities, multicast)
  } else {
    @one_by_one(outputs, priorities, multicast)
  }
}

inline fn Round.one_by_one(
  edit self,
  outputs: PortSet,
  priorities: Priorities,
  multicast: [PortSet],
) -> Turns {
  proved require multicast.size == max_ports
  proved require every output: Port {
    if outputs.has(output) { @requesters[output] != no_ports }
  }

  claim @grants_in_turn(outputs, priorities)
  claim @chooses_in_turn(outputs, priorities)
  claim @picks_one_each(outputs, result)
  claim @finds_passed_over(outputs, multicast, result)
  claim @requesters == old @requesters
  claim every output: Port {
    outputs.has(output) or @source[output] == (old @source)[output]
  }

  var turns = Turns {}
  for input in 0..max_ports { @grants[input] = no_ports }
  for output in outputs.members() {
    invariant every o: Port {
      if _rest.left.has(o) { outputs.has(o) }
    }

    invariant @grants_in_turn(outputs.without(_rest.left), priorities)
    invariant every o: Port {
      (outputs.has(o) and not _rest.left.has(o)) or @source[o] == (old @source)[o]
    }

    invariant every i: Port, o: Port {
      @grants[i].has(o) == (outputs.has(o) and not _rest.left.has(o) and @source[o] == i)
    }

    invariant every i: Port { turns.inputs.has(i) == (@grants[i] != no_ports) }

    input = @requesters[output].first_from(priorities.grant[output])
    @source[output] = u8(input)
    @grants[input].add(output)
    turns.inputs.add(input)
  }

  for input in turns.inputs.members() {
    spec done = turns.inputs.without(_rest.left)

    invariant every i: Port {
      if _rest.left.has(i) { turns.inputs.has(i) }
    }

    invariant every i: Port {
      if done.has(i) { @grants[i].has(@choice[i]) }
    }

    invariant every o: Port {
      if outputs.has(o) and done.has(@source[o]) {
        steps_round(priorities.accept[@source[o]], @choice[@source[o]])
          <= steps_round(priorities.accept[@source[o]], o)
      }
    }

    invariant every o: Port {
      turns.picked.has(o) == (outputs.has(o) and done.has(@source[o]) and @choice[@source[o]] == o)
    }

    invariant every o: Port {
      turns.multicast.has(o)
        == (outputs.has(o) and done.has(@source[o]) and multicast[@source[o]].has(o))
    }

    invariant every o: Port {
      turns.passed_over.has(o)
        == (outputs.has(o)
          and done.has(@source[o])
          and multicast[@source[o]].has(@choice[@source[o]]))
    }

    output = @grants[input].first_from(priorities.accept[input])
    @choice[input] = u8(output)
    turns.picked.add(output)
    for_multicast = @grants[input].intersection(multicast[input])
    turns.multicast = turns.multicast.union(for_multicast)
    turns.passed_over = turns.passed_over.union(@grants[input].only_if(for_multicast.has(output)))
  }

  turns.passed_over = turns.passed_over.without(turns.picked)
  turns
}

// Does the same in vector code, with a lane for each port.
inline fn Round.all_at_once(
  edit self,
  outputs: PortSet,
  priorities: Priorities,
  multicast: [PortSet],
) -> Turns {
  require multicast.size == max_ports
  proved require every output: Port {
    if outputs.has(output) { @requesters[output] != no_ports }
  }

  claim @grants_in_turn(outputs, priorities)
  claim @chooses_in_turn(outputs, priorities)
  claim @picks_one_each(outputs, result)
  claim @finds_passed_over(outputs, multicast, result)
  claim @requesters == old @requesters
  claim every output: Port {
    outputs.has(output) or @source[output] == (old @source)[output]
  }

  simd512.enable()
  to_requester = steps_to_first(@requesters, priorities.grant)
  var source: PortBytes = [0; max_ports], choice: PortBytes = [0; max_ports]
  for output in 0..max_ports {
    source[output] = (priorities.grant[output] + to_requester[output]) % max_ports
  }

  grants = by_input(outputs, source)
  to_grant = steps_to_first(grants, priorities.accept)
  for input in 0..max_ports {
    choice[input] = (priorities.accept[input] + to_grant[input]) % max_ports
  }

  for port in 0..max_ports {
    @source[port] = if outputs.has(port) { source[port] } else { @source[port] }
    @choice[port] = choice[port]
  }

  var for_multicast = no_ports
  for input in 0..max_ports {
    invariant every o: Port {
      for_multicast.has(o) == (outputs.has(o) and source[o] < input and multicast[source[o]].has(o))
    }

    for_multicast = for_multicast.union(grants[input].intersection(multicast[input]))
  }

  // For each output, the one that its input picked, and whether that's for a multicast cell.
  var winner: PortBytes = [0; max_ports]
  var is_multicast = [u8(0); max_ports], winner_is_multicast = [u8(0); max_ports]
  for output in 0..max_ports { winner[output] = choice[source[output]] }
  for output in 0..max_ports { is_multicast[output] = u8(for_multicast.has(output)) }
  for output in 0..max_ports { winner_is_multicast[output] = is_multicast[winner[output]] }

  picked = PortSet.of(output => winner[output] == u8(output)).intersection(outputs)
  multicast_won = PortSet.of(output => winner_is_multicast[output] != 0)
  Turns {
    inputs: PortSet.of(input => to_grant[input] < max_ports),
    picked,
    multicast: for_multicast,
    passed_over: multicast_won.intersection(outputs).without(picked),
  }
}

type Steps = u8 where it <= max_ports

// How far round each set's first member is from its start, or a whole turn if it has none.
inline fn steps_to_first(sets: PortSets, starts: PortBytes) -> [Steps; max_ports] {
  claim every port: Port { is_steps_to_first(sets[port], starts[port], result[port]) }

  var steps: [Steps; max_ports] = [0; max_ports], back: PortBytes = [0; max_ports]

  // It rotates left, since a rotation to the right takes more vector instructions.
  for port in 0..max_ports { back[port] = (max_ports - starts[port]) % max_ports }
  for port in 0..max_ports {
    proof rotating_finds_first(sets[port], starts[port], back[port])
    steps[port] = u8(sets[port].bits().rotate_left(back[port]).trailing_zeros())
  }

  steps
}

// For each input, those of `outputs` whose source it is. That's the outputs whose sources agree
// with its number in each of six bits, and eight inputs at a time share the upper three.
inline fn by_input(outputs: PortSet, source: PortBytes) -> PortSets {
  claim every input: Port, output: Port {
    result[input].has(output) == (outputs.has(output) and source[output] == input)
  }

  var with_bit = [u64(0); 6]
  for bit in 0..6 {
    with_bit[bit] = PortSet.of(output => source[output] & (u8(1) << bit) != 0).bits()
  }

  var by_low_bits = [outputs.bits(); 8]
  for bit in 0..3 {
    for low in 0..8 { by_low_bits[low] &= with_bit[bit] ^ where_clear[bit][low] }
  }

  prove every low in 0..8 {
    by_low_bits[low] == outputs.bits() & agreeing(with_bit[0], with_bit[1], with_bit[2], low)
  }

  var grants = [no_ports; max_ports]
  for high in 0..8 {
    invariant every i in 0..8 * high {
      grants[i].bits()
        == by_low_bits[i % 8] & agreeing(with_bit[3], with_bit[4], with_bit[5], i / 8)
    }

    var row = copy by_low_bits
    for bit in 0..3 {
      for low in 0..8 { row[low] &= with_bit[3 + bit] ^ where_clear[bit][high] }
    }

    prove every low in 0..8 {
      row[low] == by_low_bits[low] & agreeing(with_bit[3], with_bit[4], with_bit[5], high)
    }

    for low in 0..8 { grants[8 * high + low] = PortSet(row[low]) }
  }

  prove every input: Port, output: Port {
    grants[input].has(output) == (outputs.has(output) and source[output] == input)
  } by {
    six_bits_agree(
      outputs,
      with_bit[0],
      with_bit[1],
      with_bit[2],
      with_bit[3],
      with_bit[4],
      with_bit[5],
      source[output],
      input,
      output,
    )
  }

  grants
}

const ones = u64.max_value()

// For each of three bits and each number below 8, all ones if the number lacks that bit.
const where_clear: [[u64; 8]; 3] = [
  [ones, 0, ones, 0, ones, 0, ones, 0],
  [ones, ones, 0, 0, ones, ones, 0, 0],
  [ones, ones, ones, ones, 0, 0, 0, 0],
]
