import random

// Each port is in the set with a chance of 1 in 2 to the power of `halvings`.
fn any_set(edit rng: random.Rng, halvings: Int) -> PortSet {
  var bits = u64.max_value()
  for _ in 0..halvings { bits &= rng.next() }
  PortSet(bits)
}

test "the vector code takes the same turns as the loops" (seed: u32, priorities: Priorities) {
  var rng = random.new(seed), round = Round {}
  halvings = rng.below(7)
  for edit requesters in round.requesters { requesters = any_set(edit rng, halvings) }
  multicast = List.filled_by(max_ports, _ => any_set(edit rng, rng.below(3)))
  outputs = PortSet
    .of(output => not round.requesters[output].is_empty())
    .intersection(any_set(edit rng, rng.below(4)))

  var plain = copy round
  turns = plain.one_by_one(outputs, priorities, multicast)
  expect round.all_at_once(outputs, priorities, multicast) == turns
  expect round.source == plain.source
  for input in turns.inputs.members() { expect round.choice[input] == plain.choice[input] }
}
