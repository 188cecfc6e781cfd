// What the executor and the planners pass each other.
//
// Each aggregate has a planner, which makes one round of calls. The executor starts a round only if
// a call could help, so it has to make at least one. pacing.stet says when the round ends. Planners
// only decide what's spent: the executor works out the answer, and when to give up, by itself.
//
// A planner's `narrow` aims at a tolerance, and its `spend` has only a budget.
import ./amounts { Value }
import ./fleet { Cost }
import ./pacing { Pace }
import ./terms { Term }

// The greatest width, high minus low, that the operator accepts.
pub type Tolerance = Value where it >= 0

// The most that a question's calls may cost, or what's left of that.
pub type Budget = Int where 0 <= it <= 1_000_000_000_000_000

pub type Goal =
  | within(tolerance: Tolerance, budget: Budget?)
  | narrowest(budget: Budget)  // As narrow a range as the budget will buy.

// The width that leaves nothing more to buy.
pub fn Goal.tolerance(self) -> Tolerance {
  match self {
    :within(tolerance, _) => tolerance
    :narrowest(_) => 0
  }
}

pub fn Goal.budget(self) -> Budget? {
  match self {
    :within(_, budget) => budget
    :narrowest(budget) => budget
  }
}

// The same goal, with what's left of its budget.
pub fn Goal.after_spending(self, spent: Int) -> Goal {
  match self {
    :within(_, none) => self
    :within(tolerance, some(budget)) => :within(tolerance, budget - spent)
    :narrowest(budget) => :narrowest(budget - spent)
  }
}

pub fn can_afford(left: Budget?, cost: Int) -> Bool { cost <= (left else return true) }

// Whether a turbine can be called for this question, or else why not.
pub type Access =
  | callable
  | unreachable  // It was called, and didn't answer.
  | skipped      // The operator said not to call it.
  | too_dear     // It costs more than what's left of the budget. Only `within_means` marks these.

pub data Candidate { term: Term, cost: Cost, access: Access }

// Whether it can't be called, for whichever reason, so that its term will stay as it is.
pub fn Candidate.is_blocked(self) -> Bool { @access is not :callable }

// Whether a call could tell anything new.
pub fn Candidate.is_open(self) -> Bool { not @is_blocked() and @term.is_in_doubt() }

// What's left only shrinks, so a turbine that costs more than that will never be called.
pub fn within_means(candidates: [Candidate], left: Budget) -> List<Candidate> {
  claim result.map(each => each.term) == candidates.map(each => each.term)
  claim every later: List<Term> {
    if may_buy(later, candidates, left) { may_follow(later, result) }
  }

  candidates.map(each => {
    is_too_dear = each.access is :callable and not can_afford(left, each.cost)
    if is_too_dear { Candidate { ..each, access: :too_dear } } else { each }
  })
}

// Whether more calls could lead to these terms. Each is as it is now, unless its turbine isn't
// blocked, and has told a value that it admitted.
pub spec fn may_follow(later: [Term], candidates: [Candidate]) -> Bool {
  later.size == candidates.size and every i in 0..later.size {
    later[i] == candidates[i].term
      or (not candidates[i].is_blocked() and candidates[i].term.may_settle_as(later[i]))
  }
}

// The same, with no call to a turbine that costs more than what's left.
pub spec fn may_buy(later: [Term], candidates: [Candidate], left: Int) -> Bool {
  may_follow(later, candidates)
    and every i in 0..later.size { candidates[i].cost <= left or later[i] == candidates[i].term }
}

// A plan takes no account of what's `left`, so that a budget that's enough changes no call. A call
// that costs more than that isn't made, and comes back as if it weren't answered.
pub data Round { candidates: List<Candidate>, tolerance: Tolerance, left: Budget?, pace: Pace }
