import ./bounds
import ./estimates { Fraction }
import ./fleet_file
import ./planning { Access }
import ./query { Query }
import ./terms { term_of }
import ./verdicts { Shortage }

// C and D are sure to pass the filter, and the others are undecided.
const farm = """
  A cost=1 p=0..9 w=0..9
  B cost=1 p=0..9 w=0..9
  C cost=1 p=0..9 w=9..9
  D cost=1 p=0..9 w=9..9
  E cost=1 p=0..9 w=0..9
  F cost=1 p=0..9 w=0..9
  """

fn missed_call(index: Size, turbine: Str) -> Call {
  Call { index, turbine, cost: 1, reply: proof_only(:no_answer) }
}

// A, C and E were skipped, and then F, D and B didn't answer.
fn blame_for(verdict: Verdict, aggregate: Str) -> Blame {
  (query, turbines) = (Query.parse("{aggregate} p where w > 5"), fleet_file.parse(farm))
  candidates = List.filled_by(turbines.size, at => {
    access: Access = if at % 2 == 0 { :skipped } else { :unreachable }
    Candidate { term: term_of(query, turbines[at]), cost: 1, access }
  })

  calls = [5, 3, 1].map(index => missed_call(index, turbines[index].name))
  Blame(verdict, query.aggregate, bounds.estimate(query, turbines), candidates, turbines, calls)
}

test "the unreachable are named in the order of their calls, and the skipped in order of name" {
  expect blame_for(:out_of_reach(Fraction { total: 2000 }), each("sum", "max", "avg"))
    == Blame { unreachable: ["F", "D", "B"], skipped: ["A", "C", "E"] }
}

test "an average that's short of money names only the undecided, and other questions name none" {
  short: Verdict = :over_budget(Shortage { left: 5, price: none })
  expect blame_for(short, "avg") == Blame { unreachable: ["F", "B"], skipped: ["A", "E"] }
  expect blame_for(short, each("sum", "max")).is_empty()
}
