// Lemmas that show that no true average is outside the range.
part of average

proof fn surplus_is_least(terms: [Term], values: [Value?], guess: Fraction) {
  claim if all_admit(terms, values) {
    terms.sum(term => surplus(term, guess))
      <= sum_of(values) * guess.count - guess.total * count_of(values)
  }

  if all_admit(terms, values) and terms.size > 0 {
    last = terms.size - 1
    surplus_is_least(terms[..last], values[..last], guess)
  }
}

spec fn negated(values: [Value?]) -> [Value?] {
  claim sum_of(result) == -sum_of(values) and count_of(result) == count_of(values)

  values.map(value => if value is some(number) { some(Value(-number)) } else { none })
}

proof fn headroom_mirrors_surplus(terms: [Term], mirrored_low: Fraction, high: Fraction) {
  require high.total == -mirrored_low.total, high.count == mirrored_low.count
  claim terms.sum(term => headroom(term, high))
    == terms.map(term => term.negated()).sum(term => surplus(term, mirrored_low))

  if terms.size > 0 {
    headroom_mirrors_surplus(terms[..terms.size - 1], mirrored_low, high)
  }
}
