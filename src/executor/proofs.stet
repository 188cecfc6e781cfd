// Lemmas that carry what's proved about candidates and their terms over to the fleet.
part of executor

spec fn describes(
  candidates: [Candidate],
  query: Query,
  turbines: [Turbine],
  ledger: Ledger,
) -> Bool {
  candidates.size == turbines.size
    and ledger.call_of.size == turbines.size
    and every i, candidate in candidates {
      is_skipped = ledger.skipped.has(turbines[i].name)
      is_missed = ledger.call_of[i] is some(at) and ledger.calls.get(at)?.is_answered == false
      candidate.term == term_of(query, turbines[i])
        and candidate.cost == turbines[i].cost
        and match candidate.access {
          :skipped => is_skipped
          :unreachable => is_missed and not is_skipped
          :callable => not is_missed and not is_skipped
          :too_dear => false
        }
    }
}

proof fn candidates_agree_with_calls(
  query: Query,
  fleet: Fleet,
  start: Fleet,
  ledger: Ledger,
  candidates: [Candidate],
) {
  require ledger.accounts_for(fleet, start), ledger.keeps_skips()
  require describes(candidates, query, fleet.turbines, ledger)
  claim agree_with(candidates, ledger.calls)
}

// The terms after further calls, if the blocked turbines hadn't been among them.
spec fn without_blocked(later: [Term], candidates: [Candidate]) -> [Term] {
  claim result.size == later.size
  claim every i in 0..later.size {
    result[i]
      == if candidates.get(i) is some(each) and each.is_blocked() { each.term } else { later[i] }
  }

  range_list(0, later.size).map(i => if candidates.get(i) is some(each) and each.is_blocked() {
    each.term
  } else {
    later[i]
  })
}

// Whatever further calls could lead to, calls to the open candidates alone could too.
proof fn later_terms_follow(
  query: Query,
  fleet: Fleet,
  start: Fleet,
  ledger: Ledger,
  candidates: [Candidate],
  found: Answer,
) {
  require ledger.accounts_for(fleet, start), describes(candidates, query, fleet.turbines, ledger)
  require identical(found.calls, ledger.calls)
  require found.estimate == bounds.of_terms(query.aggregate, candidates.map(each => each.term))
  claim every later: List<Turbine> {
    if found.may_learn(later, fleet.turbines, query, ledger.skipped) {
      terms = later.map(turbine => term_of(query, turbine))
      kept = without_blocked(terms, candidates)
      found.verdict.may_lead_to(kept, candidates)
        and if query.aggregate is :max {
          maximum.estimate(kept) == maximum.estimate(terms)
        } else {
          kept == terms
        }
    }
  } by {
    if found.may_learn(later, fleet.turbines, query, ledger.skipped) {
      terms = later.map(turbine => term_of(query, turbine))
      kept = without_blocked(terms, candidates)
      prove every i, each in candidates {
        terms[i] == each.term or each.term.may_settle_as(terms[i])
      }

      prove every i, each in candidates {
        terms[i] == kept[i] or not is_relevant(query.aggregate, each.term, found.estimate)
      }

      if query.aggregate is :max {
        maximum.too_low_replies_are_unseen(candidates.map(each => each.term), kept, terms)
      }
    }
  }
}
