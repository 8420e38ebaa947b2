expect [0, 1, 4, 5, 8, 9].map(bytes => cells_for(bytes, 4)) == [1, 1, 1, 2, 2, 3]
expect cells_for(1500, Int.max_value()) == 1

type SmallCell = Int where 1 <= it <= 5

test "packets come out whole, in order, with their last cells" (
  packets: List<(List<u8>, Bool)>,
  cell_size: SmallCell,
) {
  var queue = Queue.new()
  for id, (bytes, is_multicast) in packets {
    contents: Contents = if is_multicast {
      :multicast(Multicast { bytes: Frozen.of(bytes), first_serial: 100 * id })
    } else {
      :unicast(bytes)
    }

    queue.push(Packet { id, contents, cells: cells_for(bytes.size, cell_size), sent_at: 7 })
  }

  expect queue.cells == packets.sum(packet => cells_for(packet.0.size, cell_size))

  for id, (bytes, is_multicast) in packets {
    cells = cells_for(bytes.size, cell_size)
    for cell in 0..cells {
      expect queue.next_serial() == if is_multicast { some(100 * id + cell) } else { none }
      arrival: Arrival? = if cell == cells - 1 { Arrival { bytes, sent_at: 7 } } else { none }
      expect queue.move_cell(cell_size) == Moved { packet: id, cell, arrival }
    }
  }

  expect queue.cells == 0
}
