expect [0, 1, 4, 5, 8, 9].map(bytes => cells_for(bytes, 4)) == [1, 1, 1, 2, 2, 3]
expect cells_for(1500, Int.max_value()) == 1

type SmallCell = Int where 1 <= it <= 5
type FewPorts = Int where 0 <= it < 2
type Step = push(List<u8>, Bool) | pop

test "packets come out whole and in order, and their slots are used again" (
  steps: List<(FewPorts, FewPorts, Step)>,
  cell_size: SmallCell,
) {
  var queues = Queues.new(2), lists = List.filled(4, List<Packet>()), most_held = 0
  for id, (input, output, step) in steps {
    edit list = lists[2 * input + output]
    match step {
      :push(bytes, is_multicast) => {
        contents: Contents = if is_multicast {
          :multicast(Frozen.of(bytes))
        } else {
          :unicast(bytes)
        }

        expect contents.into_bytes() == bytes
        packet = Packet { id, cells: cells_for(bytes.size, cell_size), sent_at: 7, contents }
        queues.push(input, output, packet)
        list.push(packet)
      }
      :pop => if not list.is_empty() { expect queues.pop(input, output) == list.remove(0) }
    }

    expect queues.cells(input, output) == list.sum(packet => Int(packet.cells))
    most_held = max(most_held, lists.sum(packets => packets.size))
  }

  expect queues.slots.size == 1 + most_held
  for pair, list in lists {
    for packet in list { expect queues.pop(pair / 2, pair % 2) == packet }
    expect queues.cells(pair / 2, pair % 2) == 0
  }
}
