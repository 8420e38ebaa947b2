// Exact statistics of waiting times.

// Waits are counted in a list, which is faster and smaller than a map. So that one very long wait
// doesn't cost a counter for every shorter one, the list is no longer than this, or than the number
// of waits if that's more.
const short_wait = 1024

pub type Percent = F64 where 0.0 <= it <= 100.0

// The times that a wait was recorded are its entry in `short` plus its entry in `rest`, which holds
// what was too long for the list or too many for its counter.
pub type Waits {
  pub readonly count: Int,
  total: i128,
  peak: Int,
  short: List<u16>,
  rest: Map<Int, Int>,
}

pub fn Waits.new() -> Waits {
  Waits { count: 0, total: 0, peak: 0, short: [], rest: Map() }
}

pub inline fn Waits.record(edit self, wait: Int) {
  require wait >= 0

  @count += 1
  @total += wait
  @peak = max(@peak, wait)
  if wait < @short.size and @short[wait] < u16.max_value() {
    @short[wait] += 1
  } else {
    @make_room_and_count(wait)
  }
}

fn Waits.make_room_and_count(edit self, wait: Int) {
  if wait >= @short.size and wait >= max(short_wait, @count) {
    @rest.increment(wait)
    return
  }

  if wait >= @short.size { @short.grow_to(wait + 1, 0) }
  if @short[wait] > 0 { @rest.get_or_insert(wait, 0) += Int(@short[wait]) }
  @short[wait] = 1
}

// Passes on each wait that was recorded and how often it was, shortest first.
fn Waits.each_row(self, visit: fn(Int, Int)) {
  rest = @rest.map((wait, times) => (wait, times)).sorted()
  var next = 0
  for wait, counter in @short {
    var times = Int(counter)
    if next < rest.size and rest[next].0 == wait {
      times += rest[next].1
      next += 1
    }

    if times > 0 { visit(wait, times) }
  }

  for (wait, times) in rest[next..] { visit(wait, times) }
}

// Each wait that was recorded and how often it was, shortest first.
pub fn Waits.histogram(self) -> List<(Int, Int)> {
  var rows = List<(Int, Int)>()
  @each_row((wait, times) => rows.push((wait, times)))
  rows
}

// This and the functions below return none if nothing has been recorded.
pub fn Waits.mean(self) -> F64? {
  if @count == 0 { none } else { F64(@total) / F64(@count) }
}

pub fn Waits.longest(self) -> Int? {
  if @count == 0 { none } else { @peak }
}

// The shortest recorded wait that at least this percentage of the waits are no longer than. Like
// `histogram`, it goes through every length of wait.
pub fn Waits.percentile(self, percent: Percent) -> Int? {
  var seen = 0, found: Int? = none
  @each_row((wait, times) => {
    seen += times

    // One rounding on each side, so that 999 in 1,000 compares equal to 99.9.
    if found is none and F64(i128(seen) * 100) / F64(@count) >= percent { found = wait }
  })

  found
}
