// Changing a running switch's buffer, case by case. A packet's size is its cells.
import crossbar { Buffer, BufferProblem, Counts, Sharing, Switch, Tick }
import ./helpers { all_counts, buffered, drain, full, over_limit, peaks, tally, used, zeros }

fn free(size: Int) -> Buffer { Buffer { size, sharing: :free } }

test "a larger buffer accepts what the old one dropped, at every input" {
  var switch = buffered(2, 4, :free)
  switch.send(0, 0, zeros(3))
  switch.send(0, 1, zeros(2))
  switch.change_buffer(free(5))
  expect switch.buffer == free(5)
  expect switch.last_drops() == [full(1)] and switch.would_drop(0, [1], 2) == []
  expect switch.send(0, 1, zeros(2)) == 2 and switch.last_drops() == []
  switch.send(1, 1, zeros(5))
  expect switch.last_drops() == []
  expect switch.total_counts() == Counts { offered: tally(4, 12), full: tally(1, 2) }
  expect peaks(switch) == [5, 5]
}

test "a smaller buffer drops sooner, and may be under the peak" {
  var switch = buffered(2, 8, :free)
  switch.send(0, 0, zeros(6))
  for _ in 0..4 { switch.tick() }
  switch.change_buffer(free(4))
  switch.send(0, 1, zeros(3))
  expect switch.last_drops() == [full(1)]
  switch.send(0, 1, zeros(2))
  expect switch.last_drops() == []
  expect used(switch) == [4, 0] and peaks(switch) == [6, 0] and switch.now == 4
}

test "another sharing rule judges the next packet, and the counts carry on" {
  var switch = buffered(2, 12, :fixed(2))
  for _ in 0..12 { switch.send(0, 0, zeros(1)) }
  expect switch.queued_cells(0, 0) == 2
  for (sharing, queued) in [(Sharing.dynamic(1), 6), (:free, 12)] {
    switch.change_buffer(Buffer { size: 12, sharing })
    for _ in 0..12 { switch.send(0, 0, zeros(1)) }
    expect switch.queued_cells(0, 0) == queued
  }

  expect switch.total_counts()
    == Counts { offered: tally(36, 36), full: tally(6, 6), over_limit: tally(18, 18) }
}

test "a queue over a new cap or threshold keeps its cells, and accepts none until it drains" {
  var switch = buffered(2, 10, :free)
  switch.send(0, 0, zeros(4))
  switch.change_buffer(Buffer { size: 10, sharing: each(Sharing.fixed(2), :dynamic(0.25)) })
  for _ in 0..3 {
    expect switch.would_drop(0, [0, 1], 1) == [over_limit(0)]
    switch.tick()
  }

  expect switch.would_drop(0, [0, 1], 1) == []
  expect switch.tick().deliveries.map(delivery => (delivery.packet, delivery.wait)) == [(0, 0)]
}

test "a switch that was made without a buffer can't be given one" {
  var switch = Switch.new(2, cell_size: 1)
  expect switch.change_buffer(free(4)) fails :no_buffer
  switch.send(0, 0, zeros(5))
  expect switch.last_drops() == [] and switch.queued_cells(0, 0) == 5
  expect switch.buffer is none and all_counts(switch).all(counts => counts is none)
}

test "a change to the same buffer leaves the priorities and the waits alone" {
  var switch = buffered(2, 4, :free), ticks = List<Tick>()
  for input in 0..2 { switch.send(input, 0, zeros(2)) }
  for _ in 0..4 {
    switch.change_buffer(free(4))
    ticks.push(switch.tick())
  }

  expect ticks.flat_map(tick => tick.crossings.map(crossing => crossing.input)) == [0, 1, 0, 1]
  expect ticks.flat_map(tick => tick.deliveries.map(delivery => delivery.wait)) == [1, 2]
  expect switch.waits.histogram() == [(1, 1), (2, 1)]
}

test "a buffer can shrink to the places in use, and no further" {
  input = each(0, 63)
  var switch = buffered(64, 8, :free)
  switch.multicast(input, [0, 1], zeros(6))
  expect switch.change_buffer(Buffer { size: 5, sharing: :fixed(1) }) fails :too_small(input, 6)
  expect switch.buffer == free(8) and switch.would_drop(input, [0], 2) == []
  switch.tick()
  switch.change_buffer(free(5))
  expect switch.would_drop(input, [2], 1) == [full(2)]
  expect drain(edit switch).map(delivery => delivery.output) == [0, 1]
}

test "a buffer that's too small is refused for the first of the fullest inputs" {
  var switch = buffered(4, 8, :free)
  for input, count in [3, 7, 7, 5] { switch.send(input, 0, zeros(count)) }
  expect switch.change_buffer(free(each(1, 6))) fails :too_small(1, 7)
}

fn overload_for_a_tick(edit switch: Switch) {
  for input in 0..2 { switch.send(input, 0, zeros(1)) }
  switch.tick()
}

test "a buffer that's kept full can't shrink, even by way of the size that a refusal names" {
  var switch = buffered(2, 512, :free)
  for _ in 0..2000 { overload_for_a_tick(edit switch) }
  for _ in 0..2000 {
    expect switch.change_buffer(free(256)) fails :too_small(_, 512)
    switch.change_buffer(free(512))
    overload_for_a_tick(edit switch)
  }
}

test "a buffer that's kept full can shrink once a tighter sharing rule has drained it" {
  var switch = buffered(2, 512, :free)
  for _ in 0..2000 { overload_for_a_tick(edit switch) }
  expect switch.change_buffer(free(256)) fails :too_small(0, 512)

  switch.change_buffer(Buffer { size: 512, sharing: :fixed(256) })
  while switch.buffer != free(256) and switch.now < 10_000 {
    overload_for_a_tick(edit switch)
    switch.change_buffer(free(256)) catch :too_small(_, _) {}
  }

  expect switch.now == 2511
}

test "a buffer can go from the smallest size to the largest, and back" {
  var switch = buffered(1, 1, :free)
  sharing: Sharing = each(:free, :fixed(Int.max_value()), :dynamic(64.0))
  switch.change_buffer(Buffer { size: Int.max_value(), sharing })
  for _ in 0..2 { switch.send(0, 0, zeros(300)) }
  expect drain(edit switch).size == 2
  switch.change_buffer(Buffer { size: 1, sharing })
  expect switch.would_drop(0, [0], 1) == [] and switch.would_drop(0, [0], 2) == [full(0)]
}

expect "{BufferProblem.no_buffer}" == "a switch that was made without a buffer can't be given one"
expect "{BufferProblem.too_small(1, 7)}" == "the new buffer can't hold the 7 cells at input 1"
