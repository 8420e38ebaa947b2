fn waits_of(values: [Int]) -> Waits {
  var waits = Waits.new()
  for value in values { waits.record(value) }
  waits
}

test "there are no figures until something is recorded" {
  waits = Waits.new()
  expect waits.count == 0 and waits.histogram().is_empty()
  expect waits.mean() is none and waits.longest() is none and waits.percentile(0.0) is none
}

test "a percentile that falls exactly on a wait is that wait" {
  waits = waits_of(List.filled_by(1000, n => n + 1))
  for tenths in 1..=1000 { expect waits.percentile(F64(tenths) / 10.0) == tenths }
  expect waits.percentile(0.0) == 1 and waits.percentile(99.91) == 1000
}

test "short and long waits are counted together" {
  huge = Int.max_value()
  waits = waits_of([huge, 1024, 0, huge, 1023, 1024])
  expect waits.histogram() == [(0, 1), (1023, 1), (1024, 2), (huge, 2)]
  expect waits.longest() == huge and waits.percentile(50.0) == 1024
  expect waits_of([huge, huge]).mean() == F64(huge)
}

test "a wait is counted more often than its counter holds" {
  times = each(65_535, 65_536, 131_071)
  waits = waits_of(List.filled(times, 3) + [5, 1])
  expect waits.histogram() == [(1, 1), (3, times), (5, 1)]
  expect waits.percentile(99.99) == 3 and waits.longest() == 5
}

test "a long wait is counted together from before and after the list reached it" {
  waits = waits_of([1500, 2000, 9000] + List.filled(2000, 0) + [2000, 1999])
  expect waits.short.size == 2001
  expect waits.histogram() == [(0, 2000), (1500, 1), (1999, 1), (2000, 2), (9000, 1)]
}

type WholePercent = Int where 1 <= it <= 100

test "the figures are those of a sorted list" (first: u16, rest: List<u16>, percent: WholePercent) {
  values = (rest + [first]).map(value => Int(value))
  waits = waits_of(values)
  expect waits.count == values.size and waits.longest() == values.max()
  expect waits.mean() == F64(values.sum()) / F64(values.size)
  expect waits.percentile(F64(percent))
    == values.sorted()[(values.size * percent).ceil_div(100) - 1]
}
