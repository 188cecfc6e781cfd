// What the executor and the planners pass each other.
//
// Each aggregate has a planner, which makes one round of calls. The executor starts a round only if
// a call could help, so it has to make at least one. It ends the round as soon as the range may be
// narrow enough. Planners only decide what's spent: the executor works out the answer, and when to
// give up, by itself.
import ./amounts { Value }
import ./fleet { Cost }
import ./terms { Term }

// The greatest width, high minus low, that the operator accepts.
pub type Tolerance = Value where it >= 0

// A turbine is stuck if it didn't answer, so that its term can't be narrowed.
pub data Candidate { term: Term, cost: Cost, is_stuck: Bool }

// Whether a call could tell anything new.
pub fn Candidate.is_open(self) -> Bool {
  not @is_stuck and match @term {
    :excluded => false
    :maybe(_) => true
    :sure(range) => range.low < range.high
  }
}

// Whether more calls could lead to these terms. Each is as it is now, unless its turbine isn't
// stuck, and has told a value that it admitted.
pub spec fn may_follow(later: [Term], candidates: [Candidate]) -> Bool {
  later.size == candidates.size and every i in 0..later.size {
    later[i] == candidates[i].term
      or (not candidates[i].is_stuck and candidates[i].term.may_settle_as(later[i]))
  }
}

// `patience` is how many outcomes that the plan didn't foresee end the round, for a new plan.
pub data Round { candidates: List<Candidate>, tolerance: Tolerance, patience: Int }
