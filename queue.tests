expect [0, 1, 4, 5, 8, 9].map(bytes => cells_for(bytes, 4)) == [1, 1, 1, 2, 2, 3]
expect cells_for(1500, Int.max_value()) == 1

type SmallCell = Int where 1 <= it <= 5

test "packets come out whole, in order, with their last cells" (
  contents: List<List<u8>>,
  cell_size: SmallCell,
) {
  packets = List.filled_by(contents.size, id => {
    Packet { id, bytes: contents[id], cells: cells_for(contents[id].size, cell_size), sent_at: 7 }
  })

  var queue = Queue.new()
  for packet in packets { queue.push(Frozen.of(packet)) }
  expect queue.cells == packets.sum(packet => packet.cells)

  for packet in packets {
    for cell in 0..packet.cells {
      arrival: Packet? = if cell == packet.cells - 1 { packet } else { none }
      expect queue.move_cell(cell_size) == Moved { packet: packet.id, cell, arrival }
    }
  }

  expect queue.cells == 0
}
