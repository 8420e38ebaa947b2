// A slow, plain switch to compare the real one with. It uses no masks, keeps every cell as a value
// of its own, and calls none of the package's code.
import crossbar { Buffer, BufferProblem, Crossing, Delivery, Drop, Rounds, Tick }

data Cell {
  packet: Int,
  index: Int,
  is_last: Bool,
  bytes: List<u8>,
  sent_at: Int,
  // All the outputs that accepted its packet.
  outputs: Set<Int>,
}

fn Cell.is_multicast(self) -> Bool { @outputs.size > 1 }

pub type PlainSwitch {
  ports: Int,
  cell_size: Int,
  rounds: Rounds,
  pub readonly buffer: Buffer?,
  now: Int,
  packets_sent: Int,
  // Both are by input, and then by output.
  queues: List<List<List<Cell>>>,
  received: List<List<List<u8>>>,
  grant_priority: List<Int>,
  accept_priority: List<Int>,
  times_given_way: List<Int>,
}

pub fn PlainSwitch.new(ports: Int, cell_size: Int, rounds: Rounds, buffer: Buffer?) -> PlainSwitch {
  PlainSwitch {
    ports,
    cell_size,
    rounds,
    buffer,
    now: 0,
    packets_sent: 0,
    queues: List.filled(ports, List.filled(ports, List<Cell>())),
    received: List.filled(ports, List.filled(ports, List<u8>())),
    grant_priority: List.filled(ports, 0),
    accept_priority: List.filled(ports, 0),
    times_given_way: List.filled(ports, 0),
  }
}

// Returns the packet's number, and the outputs that dropped it.
pub fn PlainSwitch.send(edit self, input: Int, outputs: [Int], bytes: [u8]) -> (Int, List<Drop>) {
  var pieces: List<List<u8>> = [[]]
  for byte in bytes {
    if pieces[pieces.size - 1].size == @cell_size { pieces.push([]) }
    pieces[pieces.size - 1].push(byte)
  }

  drops = @judge(input, outputs, pieces.size)
  accepting = Set.of(outputs.filter(output => not drops.any(drop => drop.output == output)))
  packet = @packets_sent
  @packets_sent += 1
  for index, piece in pieces {
    is_last = index == pieces.size - 1
    cell = Cell { packet, index, is_last, bytes: piece, sent_at: @now, outputs: accepting }
    for output in cell.outputs { @queues[input][output].push(cell) }
  }

  (packet, drops)
}

fn PlainSwitch.judge(self, input: Int, outputs: [Int], cells: Int) -> List<Drop> {
  buffer = @buffer else return []
  free = buffer.size - @places_used(input)
  var drops = List<Drop>()
  for output in Set.of(outputs).keys().sorted() {
    queued = @queued_cells(input, output)
    is_within_limit = match buffer.sharing {
      :free => true
      :fixed(cap) => queued + cells <= cap
      :dynamic(factor) => F64(queued) < factor * F64(free)
    }

    if cells > free {
      drops.push(Drop { output, reason: :full })
    } else if not is_within_limit {
      drops.push(Drop { output, reason: :over_limit })
    }
  }

  drops
}

// Returns why the change was refused, if it was.
pub fn PlainSwitch.change_buffer(edit self, buffer: Buffer) -> BufferProblem? {
  if @buffer is none { return :no_buffer }
  var problem: BufferProblem? = none, most: Int = buffer.size
  for input in 0..@ports {
    if @places_used(input) <= most { continue }
    most = @places_used(input)
    problem = :too_small(input, most)
  }

  if problem is none { @buffer = buffer }
  problem
}

// The different cells in an input's queues.
pub fn PlainSwitch.places_used(self, input: Int) -> Int {
  Set.of(@queues[input].flat_map(queue => queue.map(cell => (cell.packet, cell.index)))).size
}

pub fn PlainSwitch.queued_cells(self, input: Int, output: Int) -> Int {
  @queues[input][output].size
}

pub fn PlainSwitch.tick(edit self) -> Tick {
  var sources = List<Int?>.filled(@ports, none), rounds = 0
  while @rounds is not :at_most(limit) or rounds < limit {
    if not @run_round(edit sources, rounds == 0) { break }
    rounds += 1
  }

  var tick = Tick { crossings: [], deliveries: [], rounds }
  for output, source in sources {
    input = source else continue
    cell = @queues[input][output].remove(0)
    tick.crossings.push(Crossing { input, output, packet: cell.packet, cell: cell.index })
    @received[input][output].extend(cell.bytes)
    if cell.is_last {
      tick.deliveries.push(Delivery {
        input,
        output,
        packet: cell.packet,
        bytes: @received[input][output].take(),
        cells: cell.index + 1,
        sent_at: cell.sent_at,
        wait: @now - (cell.sent_at + cell.index),
      })
    }
  }

  @now += 1
  tick
}

// `sources` has the input, if any, that each output is paired with. Returns whether it added one.
fn PlainSwitch.run_round(edit self, edit sources: [Int?], is_first: Bool) -> Bool {
  grants = List.filled_by(@ports, output => {
    @in_turn(@grant_priority[output]).first_where(input => @requests(input, output, sources))
  })

  for input in 0..@ports {
    granting = @in_turn(@accept_priority[input]).filter(output => grants[output] == input)
    in_turn = granting.first() else continue
    cells = granting.map(output => @queues[input][output][0])
    may_give_way = cells[0].is_multicast() and (not is_first or @times_given_way[input] < 7)
    offer = if may_give_way { give_way(cells) } else { cells[0] }
    if is_first and offer == cells[0] {
      @accept_priority[input] = (in_turn + 1) % @ports
      @times_given_way[input] = 0
    } else if is_first {
      @times_given_way[input] += 1
    }

    for output in granting {
      if @queues[input][output][0] != offer { continue }
      sources[output] = input
      if is_first { @grant_priority[output] = (input + 1) % @ports }
    }
  }

  grants.any(grant => grant is not none)
}

// What an input offers when the first of the cells granted to it is multicast.
fn give_way(granted: [Cell]) -> Cell {
  multicast = oldest(granted.filter(cell => cell.is_multicast()))
  unicast =
    granted.filter(cell => not cell.is_multicast() and multicast.outputs.has_all(cell.outputs))
  oldest(unicast + [multicast])
}

fn oldest(cells: [Cell]) -> Cell {
  cells.min_by(cell => (cell.packet, cell.index)) else panic("there are no cells")
}

fn PlainSwitch.requests(self, input: Int, output: Int, sources: [Int?]) -> Bool {
  if sources[output] is not none or @queues[input][output].is_empty() { return false }

  // An input that's already paired can only offer the same cell again.
  partner = sources.find(input) else return true
  @queues[input][output][0] == @queues[input][partner][0]
}

fn PlainSwitch.in_turn(self, first: Int) -> List<Int> {
  List.filled_by(@ports, step => (first + step) % @ports)
}
