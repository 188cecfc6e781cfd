// Follows an average through a round, without looking at the whole fleet after each call. It only
// decides when the round ends.
import ../amounts { Value }
import ../estimates { Fraction }
import ../fleet { Cost }
import ../planning { Budget, Candidate, Tolerance, can_afford }
import ../terms { Term }
import ./low_end_tracker { LowEndTracker }

// `candidates` is up to date with the calls so far, but marks none as too dear.
//
// `mirrored_low_end` and `blocked_below` hold negated values. `blocked_above` has the low ends of
// the blocked turbines that are undecided, and `blocked_below` has their high ends.
//
// Under a budget, the open turbines are in `affordable`, with the dearest last. One that's never
// called counts as blocked once it costs more than what's `left`.
pub type Progress {
  pub readonly candidates: List<Candidate>,
  low_end: LowEndTracker,
  mirrored_low_end: LowEndTracker,
  sure_count: Int,
  possible_count: Int,
  blocked_width: i128 = 0,
  blocked_above: Excess = Excess {},
  blocked_below: Excess = Excess {},
  left: Budget?,
  affordable: List<Open> = [],
}

data Open { index: Size, cost: Cost }

pub fn Progress.new(take candidates: List<Candidate>, left: Budget?) -> Progress {
  terms = candidates.map(candidate => candidate.term)
  var progress = Progress {
    candidates,
    low_end: LowEndTracker(terms),
    mirrored_low_end: LowEndTracker(terms.map(term => term.negated())),
    sure_count: terms.count(term => term is :sure(_)),
    possible_count: terms.count(term => term is not :excluded),
    left,
  }

  for index in 0..terms.size {
    candidate = progress.candidates[index]
    if candidate.is_blocked() { progress.add_blocked(candidate.term) }
    if left is not none and candidate.is_open() {
      progress.affordable.push(Open { index, cost: candidate.cost })
    }
  }

  progress.affordable.sort_by_int(each => each.cost)
  progress.drop_unaffordable()
  progress
}

pub fn Progress.can_afford(self, cost: Cost) -> Bool { can_afford(@left, cost) }

// Whether it's known which turbines pass the filter.
pub fn Progress.is_known(self) -> Bool { @sure_count == @possible_count }

// Takes in the outcome of a call to an open turbine: its new term, or none if it didn't answer.
pub fn Progress.record(edit self, index: Size, outcome: Term?) {
  Candidate { term: before, cost, .. } = @candidates[index]
  match outcome {
    some(after) => @settle(index, before, after)
    none => {
      @candidates[index].access = :unreachable
      @add_blocked(before)
    }
  }

  if @left is some(left) { @left = left - cost }
  @drop_unaffordable()
}

fn Progress.settle(edit self, index: Size, before: Term, after: Term) {
  @candidates[index].term = after
  @low_end.settle(index, after.sure_range()?.low)
  @mirrored_low_end.settle(index, after.negated().sure_range()?.low)

  // Even one that was sure to pass may not, if it has broken its bounds.
  if before is :sure(_) { @sure_count -= 1 }
  if after is :sure(_) { @sure_count += 1 } else { @possible_count -= 1 }
}

fn Progress.drop_unaffordable(edit self) {
  while @affordable.last() is some(dearest) and not @can_afford(dearest.cost) {
    _ = @affordable.pop()
    candidate = @candidates[dearest.index]
    if candidate.is_open() { @add_blocked(candidate.term) }
  }
}

fn Progress.add_blocked(edit self, term: Term) {
  if term.range() is some(range) { @blocked_width += range.high - range.low }
  if term is :maybe(range) {
    @blocked_above.add(range.low)
    @blocked_below.add(-range.high)
  }
}

fn Progress.ends(self) -> (Fraction, Fraction)? {
  (try @low_end.average(), (try @mirrored_low_end.average()).negated())
}

pub fn Progress.suffices(self, tolerance: Tolerance) -> Bool {
  (low, high) = @ends() else return true
  @sure_count > 0 and high.minus(low).is_at_most(tolerance)
}

// What `average.quick_floor` would now give, with the turbines that are too dear as blocked.
pub fn Progress.tracked_floor(edit self) -> Fraction {
  (low, high) = @ends() else return Fraction { total: 0 }
  total = @blocked_width + @blocked_above.over(high.ceiling()) + @blocked_below.over(-low.floor())
  Fraction { total, count: @possible_count }
}

// Values that are split at a limit which moves. `total` adds up those that are `above` it.
type Excess { above: Heap<Value> = Heap(), rest: Heap<Value> = Heap(), total: i128 = 0 }

fn is_lower(a: Value, b: Value) -> Bool { a < b }
fn is_higher(a: Value, b: Value) -> Bool { a > b }

fn Excess.add(edit self, value: Value) { @rest.push(value, is_higher) }

// How far the values are above the limit, in all.
fn Excess.over(edit self, limit: i128) -> i128 {
  while @above.peek() is some(lowest) and lowest < limit {
    value = @above.pop(is_lower) else panic("it was just seen")
    @total -= value
    @rest.push(value, is_higher)
  }

  while @rest.peek() is some(highest) and highest > limit {
    value = @rest.pop(is_higher) else panic("it was just seen")
    @total += value
    @above.push(value, is_lower)
  }

  @total - limit * @above.size
}
