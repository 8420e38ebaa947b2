// Why an input with no rival finishes seven cells in any eight ticks.
part of crossbar

// An output whose next cell is neither older nor newer than the chosen one needs that same cell.
proof fn takes_last_installment(
  before: Switch,
  matching: Matching,
  input: Port,
  chosen: Port,
  other: Port,
) {
  require before.requests.is_unrivaled(input) and is_requested(matching, before.requests)
  require matching.pairs_up(input, chosen)
  require leaves_none_behind(before.requests, matching.outputs, input, chosen)
  require has_yet_to_take(before.requests, input, chosen, other)
  claim matching.pairs_up(input, other)

  if other != chosen {
    prove all_copies_agree(before.queues, input)
    prove mirrors(before.requests, before.queues, input, chosen)
    prove mirrors(before.requests, before.queues, input, other)
  }
}

proof fn tick_keeps_pace(
  before: Switch,
  after: Arbiter,
  queues: Queues,
  requests: Requests,
  tick: Tick,
  matching: Matching,
  input: Port,
) {
  require before.requests.is_unrivaled(input) and is_requested(matching, before.requests)
  require after.has_kept_pace(before.arbiter, before.requests, matching.outputs)
  require has_ticked(before, queues, requests, tick, matching, input)
  require matching.offers_one_cell_each(before.requests)

  spec cells_left = cells_held(queues, requests, input, before.packets_sent)
  claim keeps_pace(before, after, cells_left, input)

  prove every chosen: Port {
    if before.requests.has(input, chosen) and matching.outputs.has(chosen) {
      cells_left == before.cells_to_send(input) - 1
        or (cells_left == before.cells_to_send(input)
          and not leaves_none_behind(before.requests, matching.outputs, input, chosen))
    }
  } by {
    paired_input_holds(before, queues, requests, tick, matching, input, chosen)
    if leaves_none_behind(before.requests, matching.outputs, input, chosen) {
      prove every other: Port {
        if has_yet_to_take(before.requests, input, chosen, other) {
          matching.pairs_up(input, other)
        }
      } by {
        takes_last_installment(before, matching, input, chosen, other)
      }
    }
  }
}

// After `count` of the ticks, it has missed none, or it has missed one and is sure of the rest.
proof fn misses_once_at_most(starts: [Switch], ends: [Switch], input: Port, count: Int) {
  require starts.size == 8 and ends.size == 8 and 1 <= count <= 8
  require every k in 1..8 { starts[k].arbiter == ends[k - 1].arbiter }
  require every k in 0..8 {
    keeps_pace(starts[k], ends[k].arbiter, ends[k].cells_to_send(input), input)
  }

  spec finished =
    range_list(0, count).sum(k => starts[k].cells_to_send(input) - ends[k].cells_to_send(input))
  claim finished == count
    or (finished == count - 1 and ends[count - 1].arbiter.sure_ticks(input) >= 8 - count)

  last = count - 1
  prove keeps_pace(starts[last], ends[last].arbiter, ends[last].cells_to_send(input), input)
  if count > 1 { misses_once_at_most(starts, ends, input, last) }
}
