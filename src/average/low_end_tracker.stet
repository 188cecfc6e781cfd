// The low end of an average's range, kept up to date as calls settle the terms one by one. It's
// only for planning. To follow the high end, give it the negated terms.
import ../amounts { Value }
import ../estimates { Fraction }
import ../terms { Term }

// A turbine that may pass the filter, with the low end of its range.
data Undecided { index: Size, low: Value }

// `pooled` has the value that each turbine adds to `total`, if it's in the average. The undecided
// ones are in two stacks whose tops meet at the average: those below it are `taken` in, and the
// rest are `waiting`. One that has been settled is dropped when it comes to the top.
pub type LowEndTracker {
  pooled: List<Value?>,
  is_settled: List<Bool>,
  total: i128 = 0,
  count: Int = 0,
  taken: List<Undecided> = [],
  waiting: List<Undecided> = [],
}

pub fn LowEndTracker.new(terms: [Term]) -> LowEndTracker {
  var tracker = LowEndTracker {
    pooled: List.filled(terms.size, none),
    is_settled: List.filled(terms.size, false),
  }

  for index, term in terms {
    match term {
      :excluded => {}
      :maybe(range) => tracker.waiting.push(Undecided { index, low: range.low })
      :sure(range) => tracker.pool(index, range.low)
    }
  }

  tracker.waiting.sort_by_int(each => -each.low)
  tracker.rebalance()
  tracker
}

// Returns none if no turbine can pass the filter.
pub fn LowEndTracker.average(self) -> Fraction? {
  if @count == 0 { none } else { Fraction { total: @total, count: @count } }
}

// Takes in a turbine's reply: its value, or none if it fails the filter.
pub fn LowEndTracker.settle(edit self, index: Size, value: Value?) {
  @is_settled[index] = true
  @pool(index, value)
  @rebalance()
}

fn LowEndTracker.pool(edit self, index: Size, value: Value?) {
  if @pooled[index] is some(before) { (@total, @count) = (@total - before, @count - 1) }
  if value is some(after) { (@total, @count) = (@total + after, @count + 1) }
  @pooled[index] = value
}

// A reply usually raises the average, but one that breaks its bounds may lower it.
fn LowEndTracker.rebalance(edit self) {
  while @taken.last() is some(top) and (@is_settled[top.index] or @is_below(top.low)) {
    _ = @taken.pop()
    if @is_settled[top.index] { continue }
    @pool(top.index, none)
    @waiting.push(top)
  }

  while @waiting.last() is some(top) and (@is_settled[top.index] or not @is_below(top.low)) {
    _ = @waiting.pop()
    if @is_settled[top.index] { continue }
    @pool(top.index, top.low)
    @taken.push(top)
  }
}

// Whether there's an average, and it's below this value.
fn LowEndTracker.is_below(self, value: Value) -> Bool { @total < i128(value) * @count }
