import ../amounts { Range }
import ../average
import ../planning { within_means }

type Level = Int where -20 <= it <= 20
type Slack = Int where 0 <= it <= 20
type Reply = passes(Level) | is_left_out | no_answer | was_skipped
data Guess { ends: (Level, Level), is_sure: Bool, cost: Slack, reply: Reply }

fn Guess.candidate(self) -> Candidate {
  range = Range { low: min(@ends.0, @ends.1), high: max(@ends.0, @ends.1) }
  term: Term = if @is_sure { :sure(range) } else { :maybe(range) }
  Candidate { term, cost: @cost, access: if @reply is :was_skipped { :skipped } else { :callable } }
}

// What the executor would find, by looking at the whole fleet.
fn really_suffices(candidates: [Candidate], tolerance: Tolerance) -> Bool {
  found = average.estimate(candidates.map(each => each.term)) else return true
  not found.may_be_empty and found.width().is_at_most(tolerance)
}

test "progress agrees with a fresh look after each call, whatever the turbines tell" (
  guesses: List<Guess>,
  tolerance: Slack,
  budget: u8?,
) {
  var candidates = guesses.map(guess => guess.candidate()), left = budget.map(each => Budget(each))
  var progress = Progress(candidates, left)
  for index, guess in guesses {
    expect progress.can_afford(guess.cost) == (guess.cost <= (left else guess.cost))
    if not progress.can_afford(guess.cost) { continue }
    outcome: Term? = match guess.reply {
      :passes(value) => :sure(Range { low: value, high: value })
      :is_left_out => :excluded
      :no_answer => none
      :was_skipped => continue
    }

    progress.record(index, outcome)
    left = left.map(each => Budget(each - guess.cost))
    edit candidate = candidates[index]
    if outcome is some(term) { candidate.term = term } else { candidate.access = :unreachable }
    expect progress.candidates == candidates
    expect progress.is_known() == average.is_known(candidates)
    reachable = if left is some(most) { within_means(candidates, most) } else { candidates }
    expect progress.suffices(tolerance) == really_suffices(candidates, tolerance)
    expect progress.tracked_floor() == average.quick_floor(reachable)
  }
}
