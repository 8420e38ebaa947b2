expect [0, 1, 4, 5, 8, 9].map(bytes => cells_for(bytes, 4)) == [1, 1, 1, 2, 2, 3]
expect cells_for(1500, Int.max_value()) == 1

type SmallCell = Int where 1 <= it <= 5
type FewPorts = Int where 0 <= it < 2
type Step = push(List<u8>, Bool) | pop

test "packets come out whole and in order, and their slots are used again" (
  steps: List<(FewPorts, FewPorts, Step)>,
  cell_size: SmallCell,
) {
  var queues = Queues.new(2), lists = List.filled(4, List<Packet>()), most_held = 0
  var was_deep = false
  for id, (input, output, step) in steps {
    edit list = lists[2 * input + output]
    match step {
      :push(bytes, is_multicast) => {
        contents: Contents = if is_multicast {
          :multicast(Frozen.of(Multicast { bytes, group: PortSet.below(2) }))
        } else {
          :unicast(bytes)
        }

        expect contents.into_bytes() == bytes
        packet = Packet { id, cells: cells_for(bytes.size, cell_size), sent_at: 7, contents }
        queues.push(input, output, packet)
        list.push(packet)
      }
      :pop => if not list.is_empty() { expect queues.pop(input, output) == list.remove(0) }
    }

    expect queues.cells(input, output) == list.sum(packet => Int(packet.cells))
    was_deep = was_deep or queues.cells(input, output) >= deep
    most_held = max(most_held, lists.sum(packets => packets.size))
  }

  // A packet that's spilled needs no slot.
  expect queues.pool.slots.size == 1 + most_held
    or (was_deep and queues.pool.slots.size <= most_held)
  for pair, list in lists {
    for packet in list { expect queues.pop(pair / 2, pair % 2) == packet }
    expect queues.cells(pair / 2, pair % 2) == 0
  }
}

test "a deep queue keeps its order as it spills, drains and fills again" {
  var queues = Queues.new(1), sent = 0, taken = 0
  for depth in [3 * deep, deep / 2, deep + 1, 1, 2 * deep, 0, deep + 1, 0] {
    while sent - taken < depth {
      queues.push(0, 0, Packet {
        id: sent,
        cells: 1,
        sent_at: 7,
        contents: :unicast([u8.wrap(sent)]),
      })

      sent += 1
    }

    while sent - taken > depth {
      expect queues.first(0, 0)?.id == taken
      expect queues.pop(0, 0).contents.into_bytes() == [u8.wrap(taken)]
      taken += 1
    }

    expect queues.cells(0, 0) == depth and queues.pool.slots.size == 1 + deep
  }

  expect queues.first(0, 0) is none and queues.spills.is_empty()
}
