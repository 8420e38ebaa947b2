fn requests_of(pairs: [(Port, Port)]) -> Requests {
  var requests = Requests.new(max_ports)
  for (input, output) in pairs {
    requests.raise(input, output, packet: 0, cells: 1, group: none)
  }

  requests
}

fn every_request(ports: Int) -> Requests {
  var requests = Requests.new(max_ports)
  for input in 0..ports {
    for output in 0..ports {
      requests.raise(input, output, packet: 0, cells: 1, group: none)
    }
  }

  requests
}

// The (input, output) pairs, in order of output.
fn Matching.pairs(self) -> List<(Port, Port)> {
  @outputs.members().map(output => (Int(@source[output]), output))
}

test "a second round pairs ports that the first left idle" {
  requests = requests_of([(0, 0), (0, 1), (2, 1), (2, 3), (3, 3)])

  // Outputs 0 and 1 both grant input 0, which accepts output 0.
  var arbiter = Arbiter.new()
  expect arbiter.match_ports(requests, :at_most(1)).pairs() == [(0, 0), (2, 3)]

  arbiter = Arbiter.new()
  matching = arbiter.match_ports(requests_of([(0, 0), (0, 1), (2, 1)]), :to_completion)
  expect matching.pairs() == [(0, 0), (2, 1)] and matching.rounds == 2

  // The pair from the second round moved no priority.
  expect arbiter.priorities.grant[..3] == [1, 0, 0] and arbiter.priorities.accept[..3] == [1, 0, 0]
}

test "inputs take turns at a crowded output" {
  requests = requests_of([(1, 5), (30, 5), (63, 5)])
  var arbiter = Arbiter.new()
  for input in [1, 30, 63, 1, 30, 63] {
    expect arbiter.match_ports(requests, :to_completion).pairs() == [(input, 5)]
  }
}

test "an input takes its outputs in turn" {
  requests = requests_of([(5, 1), (5, 30), (5, 63)])
  var arbiter = Arbiter.new()
  for output in [1, 30, 63, 1, 30, 63] {
    expect arbiter.match_ports(requests, :to_completion).pairs() == [(5, output)]
  }
}

// This is iSLIP's best-known property, and it's lost if a refused grant moves a priority.
test "under full load, the priorities spread out until one round pairs every port" {
  ports = each(1, 2, 7, 64)
  requests = every_request(ports)
  var arbiter = Arbiter.new()
  for tick in 1..=3 * ports {
    expect arbiter.match_ports(requests, :at_most(1)).outputs.count() == min(tick, ports)
  }
}

test "the worst case takes one round for each port" {
  var arbiter = Arbiter.new()
  matching = arbiter.match_ports(every_request(64), :to_completion)
  expect matching.rounds == 64 and matching.outputs.count() == 64
}

test "a withdrawn request isn't served" {
  var requests = requests_of([(0, 1), (2, 1)]), arbiter = Arbiter.new()
  requests.withdraw(0, 1)
  expect arbiter.match_ports(requests, :to_completion).pairs() == [(2, 1)]
  requests.withdraw(2, 1)
  expect arbiter.match_ports(requests, :to_completion) == Matching {}
}

test "complete rounds leave no request between idle ports" (
  pairs: List<(Port, Port)>,
  start: Arbiter,
) {
  var arbiter = start
  matched = arbiter.match_ports(requests_of(pairs), :to_completion).pairs()
  expect matched.all(pair => pairs.has(pair))
  expect Set.of(matched.map(pair => pair.0)).size == matched.size
  for (input, output) in pairs {
    expect matched.any(pair => pair.0 == input or pair.1 == output)
  }
}
