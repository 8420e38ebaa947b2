fn set_of(ports: [Port]) -> PortSet {
  var set = no_ports
  for port in ports { set.add(port) }
  set
}

test "a set lists what was added and not removed, in rising order" (
  added: List<Port>,
  removed: Port,
) {
  var set = set_of(added)
  set.remove(removed)
  expected = Set.of(added).keys().filter(port => port != removed).sorted()
  expect set.members().list() == expected
  expect set.count() == expected.size
}

test "the priority goes round past the last port" {
  set = set_of([2, 40, 62])
  expect set.first_from(2) == 2
  expect set.first_from(3) == 40
  expect set.first_from(63) == 2
  expect set_of([63]).first_from(0) == 63
  expect after(62) == 63 and after(63) == 0
}

expect PortSet.below(1).members().list() == [0]
expect PortSet.below(64).count() == 64
