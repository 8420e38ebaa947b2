// What the two halves of a tick do, from which the claims of `tick` follow.
part of crossbar

// A cell has crossed to each of `done`, and `finished` has those at which it was a packet's last.
spec fn has_crossed(
  before: Requests,
  after: Requests,
  matching: Matching,
  done: PortSet,
  finished: PortSet,
) -> Bool {
  (every input: Port, output: Port {
    was = before.head(input, output)
    head = after.head(input, output)
    after.has(input, output) == before.has(input, output)
      and after.multicast[input].has(output) == before.multicast[input].has(output)
      and head.packet == was.packet
      and head.cells == was.cells
      and head.cell == was.cell + Int(done.has(output) and matching.source[output] == input)
  })
    and every output: Port {
      was = before.head(matching.source[output], output)
      finished.has(output) == (done.has(output) and was.cell + 1 == was.cells)
    }
}

proof fn has_one_member(set: PortSet, member: Port) {
  require set.count() == 1 and set.has(member)
  claim every port: Port { set.has(port) == (port == member) } by bits
}
