import ./amounts { max_value }
import ./display
import ./fleet_file
import ./model { Conditions, Question, Sketches, parts, turbines_of }

test "the bounds are the lowest and highest answers that could be true" (
  question: Question,
  sketches: Sketches,
) {
  answers = question.answers(sketches)
  numbers = answers.filter_map(answer => answer)
  found = estimate(question.query(), turbines_of(sketches)) else {
    expect numbers.is_empty()
    return
  }

  expect numbers.min().map(low => i128(low) * found.low.count) == found.low.total * parts
  expect numbers.max().map(high => i128(high) * found.high.count) == found.high.total * parts
  expect found.may_be_empty == answers.has(none)
}

test "the largest values don't overflow" {
  turbine = fleet_file.parse("A cost=1 p=-1e12..1e12")[0]
  turbines = List.filled(20_000, turbine)
  (question, high) = each(("sum p", i128(max_value) * 20_000), ("avg p", i128(max_value)))
  found = estimate(Query.parse(question), turbines) else panic("they all pass")
  expect (found.low.floor(), found.high.ceiling()) == (-high, high)
  expect found.width().ceiling() == 2 * high
}

test "an average is rounded outward, and its exact ends are shown too" {
  turbines = fleet_file.parse("A cost=1 p=-1..0\nB cost=1 p=0..1\nC cost=1 p=0..1")
  expect display.estimate(estimate(Query.parse("avg p"), turbines))
    == "range: -0.334..0.667 (exactly -1/3..2/3)\nwidth: 1\n"
}

test "a turbine that could only tie for the maximum is named too" {
  turbines = fleet_file.parse("A cost=1 p=0..4.999\nB cost=1 p=5..6\nC cost=1 p=0..5")
  query = Query.parse("max p")
  expect possible_holders(query, turbines, estimate(query, turbines)) == ["B", "C"]
}

test "the turbines that are named are just those that could have the maximum" (
  conditions: Conditions,
  sketches: Sketches,
) {
  question = Question { aggregate: each(Aggregate.all), conditions }
  (query, turbines) = (question.query(), turbines_of(sketches))
  expect possible_holders(query, turbines, estimate(query, turbines))
    == question.holders(sketches).map(index => "T{index}")
}
