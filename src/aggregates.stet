// Hands each job of planning to the question's aggregate. bounds.stet does that for the range.
import ./average
import ./bounds { is_relevant }
import ./estimates { Estimate, Fraction }
import ./maximum
import ./pacing { Pace }
import ./planning { Candidate, Goal, Round, Tolerance, may_follow }
import ./query { Aggregate }
import ./terms { Term }
import ./total
import ./truth { is_no_better }

// Whether it's known in advance what each call will remove.
pub fn has_price(aggregate: Aggregate, candidates: [Candidate]) -> Bool {
  divisor(aggregate, candidates) is not none
}

// What the cheapest calls cost that meet the tolerance, which has to be within reach.
pub fn price(aggregate: Aggregate, candidates: [Candidate], tolerance: Tolerance) -> Int? {
  total.price(candidates, i128(tolerance) * try divisor(aggregate, candidates))
}

// A question has a price just if its answer is a sum divided by a known number, which this returns.
fn divisor(aggregate: Aggregate, candidates: [Candidate]) -> Int? {
  match aggregate {
    :sum => 1
    :max => none
    :avg => average.known_count(candidates)
  }
}

// A width that no calls could get below. It's the best that's known, for judging this tolerance.
pub fn least_width(
  aggregate: Aggregate,
  candidates: [Candidate],
  tolerance: Tolerance,
) -> Fraction {
  claim if bounds.of_terms(aggregate, candidates.map(each => each.term)) returns now {
    result.total == 0 or has_obstacle(aggregate, candidates, now)
  }

  claim every later: List<Term> {
    if bounds.of_terms(aggregate, later) returns found {
      if may_follow(later, candidates) { is_no_better(found, result) }
    }
  }

  match aggregate {
    :sum | :max => quick_floor(aggregate, candidates)
    :avg => average.exact_floor_above(candidates, tolerance) else quick_floor(aggregate, candidates)
  }
}

// The same, without the search that may find a higher floor for an average.
pub fn quick_floor(aggregate: Aggregate, candidates: [Candidate]) -> Fraction {
  claim if bounds.of_terms(aggregate, candidates.map(each => each.term)) returns now {
    result.total == 0 or has_obstacle(aggregate, candidates, now)
  }

  claim every later: List<Term> {
    if bounds.of_terms(aggregate, later) returns found {
      if may_follow(later, candidates) { is_no_better(found, result) }
    }
  }

  match aggregate {
    :sum => Fraction { total: total.least_width(candidates) }
    :max => maximum.least_width(candidates)
    :avg => average.quick_floor(candidates)
  }
}

// Some turbine that's relevant can't be called.
pub spec fn has_obstacle(
  aggregate: Aggregate,
  candidates: [Candidate],
  estimate: Estimate?,
) -> Bool {
  any each in candidates {
    each.is_blocked() and is_relevant(aggregate, each.term, estimate)
  }
}

// Whether anything that this turbine could tell might matter to the question.
pub fn may_matter(aggregate: Aggregate, term: Term, estimate: Estimate?) -> Bool {
  claim result == is_relevant(aggregate, term, estimate)

  term.is_in_doubt() and not (aggregate is :max and maximum.is_too_low(term, estimate))
}

// Whether a call could narrow a range that isn't exact, or settle whether there's an answer.
pub fn may_narrow(aggregate: Aggregate, candidates: [Candidate]) -> Bool {
  claim every later: List<Term> {
    if not result and may_follow(later, candidates) {
      bounds.of_terms(aggregate, later)
        == bounds.of_terms(aggregate, candidates.map(each => each.term))
    }
  }

  match aggregate {
    :sum => total.may_narrow(candidates)
    :max => maximum.may_narrow(candidates)
    :avg => average.may_narrow(candidates)
  }
}

// `call` calls the turbine at an index, and returns its new term, or none if there's no reply.
pub fn run_round(
  aggregate: Aggregate,
  take candidates: List<Candidate>,
  goal: Goal,
  pace: Pace,
  call: fn(Size) -> Term?,
) {
  match goal {
    :within(tolerance, left) => {
      round = Round { candidates, tolerance, left, pace }
      match aggregate {
        :sum => total.narrow(round, call)
        :max => maximum.narrow(round, call)
        :avg => average.narrow(round, call)
      }
    }
    :narrowest(left) => match aggregate {
      :sum => total.spend(candidates, left, call)
      :max => maximum.spend(candidates, call)
      :avg => average.spend(candidates, left, pace, call)
    }
  }
}
