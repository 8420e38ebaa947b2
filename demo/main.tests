import system { FakeStdout }

test "the demo shows a late output catching up" {
  var stdout = FakeStdout.new()
  with Console = edit stdout { show_each_tick() }
  ticks = stdout.out.utf8_lossy().lines().filter(line => line.starts_with("  tick")).join("\n")
  expect ticks == "  tick 1: 1->1 0->2 1->3\n  tick 2: 1->2\n  tick 3: 1->1 1->2 1->3"
}

test "more rounds mean shorter waits" {
  one_round = waits_under(0.7, :at_most(1)).mean() else panic("nothing arrived")
  complete = waits_under(0.7, :to_completion).mean() else panic("nothing arrived")
  expect complete < 3.0 and one_round > 10.0
}

test "beside a crowded output, only a dynamic threshold loses nothing elsewhere" {
  expect loss_under(:free).elsewhere > 20.0
  expect 1.0 < loss_under(:fixed(buffer_size / ports)).elsewhere < 10.0
  dynamic = loss_under(:dynamic(1))
  expect dynamic.elsewhere == 0.0 and 45.0 < dynamic.crowded < 55.0
}
