import ../amounts { Range }
import ../average
import ../model { Small }

data Guess { ends: (Small, Small), is_sure: Bool, reply: Small? }

fn Guess.term(self) -> Term {
  range = Range { low: min(@ends.0, @ends.1), high: max(@ends.0, @ends.1) }
  if @is_sure { :sure(range) } else { :maybe(range) }
}

test "it's the estimate's low end after each reply, even one that breaks its bounds" (
  guesses: List<Guess>,
) {
  var terms = guesses.map(guess => guess.term())
  var tracker = LowEndTracker(terms)
  for index, guess in guesses {
    terms[index] = if guess.reply is some(value) {
      :sure(Range { low: value, high: value })
    } else {
      :excluded
    }

    tracker.settle(index, terms[index].sure_range()?.low)
    match (tracker.average(), average.estimate(terms)) {
      (some(low), some(found)) => expect low.minus(found.low).total == 0
      (low, found) => expect low is none and found is none
    }
  }
}
