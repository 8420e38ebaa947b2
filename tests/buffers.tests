// Finite buffers, case by case. A cell is one byte here, so a packet's size is its cells.
import crossbar { Buffer, Delivery, Drop, Sharing, Switch }

fn buffered(ports: Int, size: Int, sharing: Sharing) -> Switch {
  Switch.new(ports, cell_size: 1, buffer: Buffer { size, sharing })
}

fn cells(count: Size) -> List<u8> { List.filled(count, u8(0)) }

fn full(output: Int) -> Drop { Drop { output, reason: :full } }

// The places in use at each input.
fn used(switch: Switch) -> List<Int> {
  range(switch).map(input => switch.occupancy(input)?.used else panic("no buffer"))
}

fn range(switch: Switch) -> List<Int> { List.filled_by(switch.ports, port => port) }

fn drain(edit switch: Switch) -> List<Delivery> {
  var deliveries = List<Delivery>()
  while not switch.is_empty() { deliveries.append(switch.tick().deliveries) }
  deliveries
}

test "a packet is accepted or dropped whole" {
  var switch = buffered(2, 4, :free)
  switch.send(0, 0, cells(3))
  expect switch.last_drops() == []
  switch.send(0, 1, cells(2))
  expect switch.last_drops() == [full(1)]
  switch.send(1, 1, cells(4))
  expect switch.last_drops() == []
  switch.tick()
  expect used(switch) == [2, 3]
  expect switch.send(0, 1, cells(2)) == 3 and switch.last_drops() == []
  expect drain(edit switch).map(delivery => delivery.packet).sorted() == [0, 2, 3]
  expect switch.waits.count == 3
}

test "a cell is stored once, until its last output takes it" {
  var switch = buffered(3, 4, :free)
  switch.send(0, 2, cells(1))
  switch.multicast(1, [0, 1, 2], cells(2))
  expect used(switch) == [1, 2, 0]

  // Each crossing from input 1, as (output, cell), and the places that it then uses.
  ticks: List<(List<(Int, Int)>, Int)> = [
    ([(0, 0), (1, 0)], 2),
    ([(2, 0)], 1),
    ([(0, 1), (1, 1), (2, 1)], 0),
  ]
  for (taken, places) in ticks {
    crossings = switch.tick().crossings.filter(crossing => crossing.input == 1)
    expect crossings.map(crossing => (crossing.output, crossing.cell)) == taken
    expect used(switch) == [0, places, 0]
  }
}

test "the last drops are kept until another packet gets a number" {
  var switch = buffered(2, 1, :free)
  expect switch.last_drops() == []
  switch.multicast(0, [1, 0], cells(2))
  switch.tick()
  expect switch.send(0, 2, "x") fails :no_such_output(2)
  expect switch.multicast(0, [], "x") fails :no_outputs
  expect switch.last_drops() == [full(0), full(1)] and switch.is_empty()
  expect switch.send(0, 0, "x") == 1 and switch.last_drops() == []
}

test "a switch without a buffer drops nothing, and has no figures" {
  var switch = Switch.new(2, cell_size: 1)
  switch.multicast(0, [0, 1], cells(1000))
  expect switch.last_drops() == [] and switch.occupancy(0) is none
}

test "the figures for a port that the switch lacks are refused" {
  switch = each(Switch.new(4), buffered(4, 8, :free))
  port = each(-1, 4, 64, Int.max_value(), Int.min_value())
  expect switch.occupancy(port) fails :no_such_input(port)
}
