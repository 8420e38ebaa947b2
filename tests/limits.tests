// The traffic that README.md says a switch falls behind with, while an input has rivals.
import crossbar { Buffer, Sharing, Switch, Waits }

// Input 0 multicasts to both outputs at 60% load, and input 1 sends output 0 a cell every
// `rival_gap` ticks. Returns the waits at output 1.
fn run_beside_rival(edit switch: Switch, rival_gap: Int) -> ignorable Waits {
  var quiet = Waits.new()
  for tick in 0..60_000 {
    if tick % 5 < 3 { switch.multicast(0, [0, 1], "") }
    if tick % rival_gap == 0 { switch.send(1, 0, "") }
    for delivery in switch.tick().deliveries {
      if delivery.output == 1 { quiet.record(delivery.wait) }
    }
  }

  quiet
}

test "a crowded output can hold a multicast stream's quiet one to its own pace" {
  var switch = Switch.new(2)
  quiet = run_beside_rival(edit switch, rival_gap: 2)
  expect (switch.queued_cells(0, 0), switch.queued_cells(0, 1)) == (6000, 5999)
  expect quiet.longest() == 10_000
}

test "with a buffer, that quiet output drops copies under every sharing rule" {
  (sharing, dropped) = each((Sharing.free, 5489), (:fixed(256), 5635), (:dynamic(1), 5689))
  var switch = Switch.new(2, buffer: Buffer { size: 512, sharing })
  run_beside_rival(edit switch, rival_gap: 2)
  counts = switch.counts(0, 1) else panic("no buffer")
  expect counts.offered.copies == 36_000
  expect counts.full.copies + counts.over_limit.copies == dropped
}

test "a stream recovers beside an output that's only busy, since its quiet one waits" {
  var switch = Switch.new(2)
  switch.send(1, 0, List.filled(12_800, u8(0)))
  run_beside_rival(edit switch, rival_gap: 3)
  expect (switch.queued_cells(0, 0), switch.queued_cells(0, 1)) == (0, 0)
  expect (switch.waits.count, switch.waits.longest()) == (92_001, 401)
}
