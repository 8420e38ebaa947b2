// Exact statistics of waiting times.

// Waits shorter than this are counted in a list, which is faster than a map. The others are in a
// map, so that one very long wait doesn't cost a counter for every shorter one.
const short_wait = 1024

pub type Percent = F64 where 0.0 <= it <= 100.0

pub type Waits { pub readonly count: Int, total: i128, short: List<Int>, long: Map<Int, Int> }

pub fn Waits.new() -> Waits { Waits { count: 0, total: 0, short: [], long: Map() } }

pub fn Waits.record(edit self, wait: Int) {
  require wait >= 0

  @count += 1
  @total += wait
  if wait < short_wait {
    if wait >= @short.size { @short.grow_to(wait + 1, 0) }
    @short[wait] += 1
  } else {
    @long.increment(wait)
  }
}

// Each wait that was recorded and how often it was, shortest first.
pub fn Waits.histogram(self) -> List<(Int, Int)> {
  var rows = List<(Int, Int)>()
  for wait, times in @short {
    if times > 0 { rows.push((wait, times)) }
  }

  rows + @long.map((wait, times) => (wait, times)).sorted()
}

// This and the functions below return none if nothing has been recorded.
pub fn Waits.mean(self) -> F64? {
  if @count == 0 { none } else { F64(@total) / F64(@count) }
}

pub fn Waits.longest(self) -> Int? { (try @histogram().last()).0 }

// The shortest recorded wait that at least this percentage of the waits are no longer than.
pub fn Waits.percentile(self, percent: Percent) -> Int? {
  var seen = 0
  for (wait, times) in @histogram() {
    seen += times

    // One rounding on each side, so that 999 in 1,000 compares equal to 99.9.
    if F64(i128(seen) * 100) / F64(@count) >= percent { return wait }
  }

  none
}
