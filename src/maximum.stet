// Maximums.
import ./amounts { Range, Value }
import ./estimates { Estimate, Fraction }
import ./fleet { Cost }
import ./planning { Candidate, Round, may_follow }
import ./terms { Term, all_admit }
import ./truth { covers, is_exact_enough, is_no_better }

// Returns none if no turbine can pass the filter.
pub fn estimate(terms: [Term]) -> Estimate? {
  claim every values: List<Value?> {
    if all_admit(terms, values) { covers(result, :max, values) }
  }

  claim if (every term in terms { term.is_settled() }) { is_exact_enough(result, 0) }

  claim every term in terms {
    if term.range() is some(range) {
      result is some(found) and found.high.count == 1 and range.high <= found.high.total
    }
  }

  claim if result is some(found) and not found.may_be_empty {
    found.low.count == 1
      and any term in terms { term is :sure(range) and range.low == found.low.total }
  }

  high = try terms.filter_map(term => term.range()?.high).max()
  assured = sure_low(terms)

  // If no turbine is sure to pass, the lowest may be the only one that does.
  low = try (assured else terms.filter_map(term => term.range()?.low).min())
  Estimate {
    low: Fraction { total: low },
    high: Fraction { total: high },
    may_be_empty: assured is none,
  }
}

// The value that the maximum is sure to reach: the highest low end of the turbines that are sure to
// pass. It's none if there's no such turbine.
fn sure_low(terms: [Term]) -> Value? { terms.filter_map(term => term.sure_range()?.low).max() }

// Whether there's sure to be an answer, and the term can't be above its low end.
pub fn is_too_low(term: Term, found: Estimate?) -> Bool {
  (some(range), some(bounds)) = (term.range(), found) else return false
  not bounds.may_be_empty and range.high <= bounds.low.floor()
}

// The top can't come down below a blocked turbine's, nor the bottom go up above what the others
// allow.
pub fn least_width(candidates: [Candidate]) -> Fraction {
  claim every later: List<Term> {
    if may_follow(later, candidates) { is_no_better(estimate(later), result) }
  }

  top = blocked_high(candidates) else return Fraction { total: 0 }
  bottom = candidates.filter_map(candidate => best_low(candidate)).max()
    else return Fraction { total: 0 }
  Fraction { total: max(top - bottom, 0) }
}

// The most that this turbine could raise the bottom of the range to.
fn best_low(candidate: Candidate) -> Value? {
  if candidate.is_open() { candidate.term.range()?.high } else { candidate.term.sure_range()?.low }
}

fn blocked_high(candidates: [Candidate]) -> Value? {
  candidates
    .filter_map(each => if each.is_blocked() { each.term.range()?.high } else { none })
    .max()
}

// A turbine that's worth a call, with the high end of its range.
data Contender { index: Size, cost: Cost, high: Value }

fn is_cheaper(a: Contender, b: Contender) -> Bool { (a.cost, b.high) < (b.cost, a.high) }

// What a round has learned. `low` is a value that the maximum is sure to reach.
type Search { low: Value?, blocked_high: Value?, called: Set<Size> = Set() }

fn Search.ask(edit self, contender: Contender, call: fn(Size) -> Term?) {
  @called.add(contender.index)
  match call(contender.index) {
    some(:sure(range)) => @low = max(range.low, @low else range.low)
    some(:excluded | :maybe(_)) => {}
    none => @blocked_high = max(contender.high, @blocked_high else contender.high)
  }
}

fn Search.reaches(self, goal: Int) -> Bool { @low is some(low) and low >= goal }

// Calls the turbine that may be highest, then the next, and so on. Each call lowers the top of the
// range and may raise the bottom, so this often stops well short of a plan that's fixed in advance.
//
// A cheaper rival whose value turns out to be near enough the top would save a dear call. So up to
// half of each call's cost is first spent on rivals, which bounds what that gamble can lose.
pub fn narrow(round: Round, call: fn(Size) -> Term?) {
  contenders = contenders_of(round.candidates)
  var search = Search {
    low: sure_low(round.candidates.map(each => each.term)),
    blocked_high: blocked_high(round.candidates),
  }

  var rivals = Heap<Contender>(), next_rival = 0
  for leader in contenders {
    if search.called.has(leader.index) { continue }
    goal = max(leader.high, search.blocked_high else leader.high) - round.tolerance
    if search.reaches(goal) or leader.high < goal { return }
    while contenders.get(next_rival) is some(rival) and rival.high >= goal {
      rivals.push(rival, is_cheaper)
      next_rival += 1
    }

    var allowance = leader.cost / 2
    while rivals.peek() is some(cheapest) and cheapest.cost <= allowance {
      rival = rivals.pop(is_cheaper) else panic("it was just seen")
      if rival.index == leader.index or search.called.has(rival.index) { continue }
      allowance -= rival.cost
      search.ask(rival, call)
      if search.reaches(goal) { return }
    }

    search.ask(leader, call)
  }
}

// Whether a turbine may be above the sure low. No other can affect it.
pub fn may_narrow(candidates: [Candidate]) -> Bool {
  claim every later: List<Term> {
    if not result and may_follow(later, candidates) {
      estimate(later) == estimate(candidates.map(each => each.term))
    }
  } by {
    if not result and may_follow(later, candidates) {
      terms = candidates.map(each => each.term)
      match sure_low(terms) {
        some(assured) => low_changes_are_unseen(terms, later, assured)
        none => prove later == terms
      }
    }
  }

  low = sure_low(candidates.map(each => each.term))
  candidates.any(
    each => each.is_open() and each.term.range() is some(range) and is_above(range.high, low)
  )
}

fn is_above(high: Value, low: Value?) -> Bool { high > (low else return true) }

// Works down from the turbine that may be highest. Once the top is held up by one that can't be
// afforded or reached, the next highest is still the best hope of raising the bottom.
//
// A contender counts toward `low` only after its turn, since its call may break its bounds. Before
// then it's too low to rule out those that are ahead of it.
pub fn spend(candidates: [Candidate], call: fn(Size) -> Term?) {
  var low = candidates.filter_map(each => if each.is_open() { none } else { best_low(each) }).max()
  for contender in contenders_of(candidates) {
    if not is_above(contender.high, low) { return }
    term = call(contender.index) else candidates[contender.index].term
    if term is :sure(range) { low = max(range.low, low else range.low) }
  }
}

// The highest comes first, and of equals the cheapest.
fn contenders_of(candidates: [Candidate]) -> List<Contender> {
  var contenders = List<Contender>()
  for index, candidate in candidates {
    if candidate.is_open() and candidate.term.range() is some(range) {
      contenders.push(Contender { index, cost: candidate.cost, high: range.high })
    }
  }

  contenders.sort_by(contender => (-contender.high, contender.cost))
  contenders
}

spec fn is_under(term: Term, assured: Value) -> Bool {
  (term.range()?.high else assured) <= assured
}

// Terms that can't be above the sure low may change, so long as that value itself stays.
proof fn low_changes_are_unseen(terms: [Term], later: [Term], assured: Value) {
  require terms.size == later.size
  require sure_low(terms) == assured
  require every i in 0..later.size {
    later[i] == terms[i]
      or (is_under(terms[i], assured)
        and is_under(later[i], assured)
        and terms[i] != :sure(Range { low: assured, high: assured }))
  }

  claim estimate(later) == estimate(terms)

  prove any i in 0..terms.size {
    terms[i].sure_range()?.low == assured and later[i] == terms[i]
  }

  prove sure_low(later) == assured
  prove later.filter_map(term => term.range()?.high).max()
    == terms.filter_map(term => term.range()?.high).max()
}

// Whatever the other turbines go on to tell, replies from those that are too low now change
// nothing. `later` has those replies, and `kept` doesn't.
pub proof fn too_low_replies_are_unseen(terms: [Term], kept: [Term], later: [Term]) {
  require kept.size == terms.size, later.size == terms.size
  require every i, term in terms { kept[i] == term or term.may_settle_as(kept[i]) }
  require every i, term in terms {
    later[i] == kept[i]
      or (kept[i] == term and is_too_low(term, estimate(terms)) and term.may_settle_as(later[i]))
  }

  claim estimate(later) == estimate(kept)

  if sure_low(terms) is some(assured) {
    prove any i in 0..terms.size { kept[i] is :sure(range) and range.low >= assured }
    low_changes_are_unseen(kept, later, sure_low(kept) else assured)
  } else {
    prove later == kept
  }
}
