// Answers as the operator reads them.
import ./amounts { format }
import ./blame { Blame }
import ./estimates { Estimate, Fraction }
import ./executor { Answer }
import ./fleet { DroppedRange, Tick }
import ./planning { Tolerance }
import ./sea { Contradiction, Report }
import ./verdicts { Shortage }

pub fn estimate(found: Estimate?) -> Text {
  claim if found?.rounded() is some(shown) {
    range = "range: {format(shown.low)}..{format(shown.high)}"
    (result.starts_with("{range}\n")
        or result.starts_with("{range} (")
        or result.starts_with("{range}, "))
      and result.ends_with("\nwidth: {format(shown.width)}\n")
  }

  some(estimate) = found else return "range: none, since no turbine passes the filter\n"
  rounded = estimate.rounded()
  var text = "range: {format(rounded.low)}..{format(rounded.high)}"
  if not (estimate.low.is_whole() and estimate.high.is_whole()) {
    text.add(" (exactly {exactly(estimate.low)}..{exactly(estimate.high)})")
  }

  if estimate.may_be_empty { text.add(", if any turbine passes the filter") }
  text + "\nwidth: {format(rounded.width)}\n"
}

pub fn holders(names: [Text]) -> Text {
  if names.is_empty() { "" } else { "turbine: {names.join(" or ")}\n" }
}

fn exactly(fraction: Fraction) -> Text {
  if fraction.is_whole() { return format(fraction.floor()) }
  "{format(fraction.total)}/{fraction.count}"
}

pub fn reports(reports: [Report]) -> Text {
  var text = ""
  for report in reports {
    text.add("tick {report.tick}: {report.turbine} reported {report.sensor}={format(report.value)}")
    text.add(", so its range is now {report.agreed}\n")
  }

  text
}

pub fn dropped_ranges(drops: [DroppedRange]) -> Text {
  var text = ""
  for drop in drops {
    text.add("warning: {drop.turbine} had {drop.sensor}={drop.before}, which is now {drop.after}\n")
  }

  text
}

pub fn contradiction(found: Contradiction, tick: Tick) -> Text {
  "{found.turbine} has {found.sensor}={format(found.real)} at tick {tick}, "
    + "but {format(found.exact)} is stored as exact: a change belongs at a later tick"
}

pub fn answer(answer: Answer, holder_names: [Text], tolerance: Tolerance) -> Text {
  // The range, the cost and the verdict that are printed are the answer's own.
  claim result.ends_with(summary(answer, holder_names, tolerance))
  claim result.contains("cost: {answer.calls.sum(call => call.cost)} for ")

  var text = ""
  for call in answer.calls {
    outcome = if call.is_answered { "" } else { ": no answer" }
    text.add("called {call.turbine} for {call.cost}{outcome}\n")
    for breach in call.breaches {
      text.add("warning: {call.turbine} has {breach.sensor}={format(breach.value)}, ")
      text.add("and never reported leaving {breach.bounds}\n")
    }
  }

  text + reliance(answer) + summary(answer, holder_names, tolerance)
}

// A turbine that's down can't report, so it's the likeliest to have left its bounds. An answer that
// they put out of reach names such turbines in its verdict.
fn reliance(answer: Answer) -> Text {
  missing = answer.calls.filter(call => not call.is_answered).map(call => call.turbine)
  if missing.is_empty() or answer.verdict is :out_of_reach(_) { return "" }
  "warning: the range relies on the stored bounds of {missing.join(", ")}, which couldn't be reached\n"
}

fn summary(answer: Answer, holder_names: [Text], tolerance: Tolerance) -> Text {
  claim result.starts_with(estimate(answer.estimate))
  claim result.contains("cost: {answer.calls.sum(call => call.cost)} for ")
  claim result.ends_with("\n{verdict(answer, tolerance)}\n")

  bill = cost(answer)
  "{estimate(answer.estimate)}{holders(holder_names)}{bill}\n{verdict(answer, tolerance)}\n"
}

pub fn cost(answer: Answer) -> Text {
  claim result.starts_with("cost: {answer.calls.sum(call => call.cost)} for ")

  "cost: {answer.cost()} for {answer.calls.size.with_noun("call", "calls")}"
}

fn verdict(answer: Answer, tolerance: Tolerance) -> Text {
  claim match answer.verdict {
    :met => result == "precision: met"
    :out_of_reach(_) | :over_budget(_) => result.starts_with("precision: NOT met, because ")
    :spent(left) => result == "budget: {left} left"
  }

  match answer.verdict {
    :met => "precision: met"
    :out_of_reach(least_width) => {
      text = "precision: NOT met, because {obstacles(answer.blame)}"
      if least_width.is_at_most(tolerance) { return text }
      "{text}, which leaves a width of at least {format(least_width.ceiling())}"
    }
    :over_budget(Shortage { left, price }) => {
      text = "precision: NOT met, because the budget has {left} left"
      if price is some(needed) { return "{text}, and the calls that are needed cost {needed}" }
      if answer.blame.is_empty() { return text }
      "{text}, and more may not help, since {obstacles(answer.blame)}"
    }
    :spent(left) => "budget: {left} left"
  }
}

// The turbines that are in the way of the precision.
fn obstacles(blame: Blame) -> Text {
  Blame { unreachable, skipped } = blame
  var reasons = List<Text>()
  if not unreachable.is_empty() { reasons.push("{unreachable.join(", ")} couldn't be reached") }
  if not skipped.is_empty() {
    verb = if skipped.size == 1 { "was" } else { "were" }
    reasons.push("{skipped.join(", ")} {verb} skipped")
  }

  reasons.join(" and ")
}
