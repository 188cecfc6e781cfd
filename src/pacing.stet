// When a plan is dropped for a new one.
//
// A round always ends once its planner can tell that the question is settled, for better or worse.
// Short of that, dropping the plan at each surprise would pay the least. But a new plan takes a
// look at the whole fleet, so a large outage would then take a look for every turbine. So:
//
// - In a small fleet, a question that has a price drops its plan at every surprise. That keeps it
//   to the cheapest set.
// - Any other does so for its first rounds, and then puts up with twice as many in each round.
// - An average that aims at a tolerance also drops its guesses as soon as it has a price, which
//   happens at most once.
//
// Each planner says what counts as a surprise. A maximum has none, since it adapts as it goes, and
// nor has a sum with a budget alone. But a maximum may end its round too soon if a turbine turns
// out to be below its bounds, and then it takes another.

// A fleet is small if it has at most `small_fleet` turbines. Only tests change these numbers.
pub data Pacing { careful_rounds: Int = 32, small_fleet: Int = 1000 }

// How one round is paced. It ends at its `patience`th surprise. If `checks_exact_floor`, an average
// can afford to look at the whole fleet after each call, to see if the precision is out of reach.
pub data Pace { patience: Int, checks_exact_floor: Bool }

pub fn Pacing.pace(self, rounds_done: Int, fleet_size: Size, has_price: Bool) -> Pace {
  is_small = fleet_size <= @small_fleet
  doublings = if is_small and has_price { 0 } else { max(rounds_done + 1 - @careful_rounds, 0) }

  // A patience that's too large to count never runs out.
  Pace {
    patience: Int(2).checked_pow(doublings) else Int.max_value(),
    checks_exact_floor: is_small,
  }
}

pub fn Pace.drops_plan(self, surprises: Int, has_new_price: Bool = false) -> Bool {
  surprises >= @patience or has_new_price
}
