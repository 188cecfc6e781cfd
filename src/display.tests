// Reads a printed number as thousandths, without the program's own parser.
fn thousandths(text: Str) -> i128 {
  (whole, places) = text.trim_prefix("-").cut('.')
  expect (places else "").size <= 3 and not whole.is_empty()
  var size: i128 = 0
  for digit in "{whole}{(places else "").pad_end(3, '0')}".bytes {
    size = size * 10 + (digit.to_digit(10) else panic("it's a digit"))
  }

  if text.starts_with("-") { -size } else { size }
}

// Reads an exact end, such as "2.5" or "-1/3".
fn fraction(text: Str) -> Fraction {
  (total, count) = text.cut('/')
  Fraction { total: thousandths(total), count: (count else "1").to_int() else panic("it's whole") }
}

fn text_between(text: Str, start: Str, end: Str) -> Str {
  (text.cut_text(start).1 else panic("it has {start}")).cut_text(end).0
}

type Count = Int where 1 <= it <= 1_000_000

// A sum can be beyond an Int, which `scale` reaches.
data End { total: Int, scale: u16, count: Count }

fn End.fraction(self) -> Fraction {
  Fraction { total: i128(@total) * (Int(@scale) + 1), count: @count }
}

test "the printed range is the tightest one that holds the exact range" (
  first: End,
  second: End,
  may_be_empty: Bool,
) {
  var low = first.fraction(), high = second.fraction()
  if low.total * high.count > high.total * low.count { swap(edit low, edit high) }
  text = estimate(Estimate { low, high, may_be_empty })
  expect text.contains(", if any turbine passes the filter\n") == may_be_empty

  line = text_between(text, "range: ", "\n").cut(',').0
  range = line.cut(' ').0
  shown_low = thousandths(range.cut_text("..").0)
  shown_high = thousandths(text_between(range, "..", " "))
  expect shown_low * low.count <= low.total < (shown_low + 1) * low.count
  expect (shown_high - 1) * high.count < high.total <= shown_high * high.count

  width = thousandths(text_between(text, "width: ", "\n"))
  (span, count) = (high.total * low.count - low.total * high.count, low.count * high.count)
  expect (width - 1) * count < span <= width * count

  // The exact ends are printed just when rounding has moved one.
  is_exact = shown_low * low.count == low.total and shown_high * high.count == high.total
  expect (line == range) == is_exact
  if not is_exact {
    exact_low = fraction(text_between(line, "(exactly ", ".."))
    exact_high = fraction(text_between(text_between(line, "(", ")"), "..", ")"))
    expect exact_low.total * low.count == low.total * exact_low.count
    expect exact_high.total * high.count == high.total * exact_high.count
  }
}

test "an answer that's out of reach names who didn't answer, and then who was skipped" {
  (blame, reason) = each(
    (Blame { unreachable: ["B"] }, "B couldn't be reached"),
    (Blame { skipped: ["A"] }, "A was skipped"),
    (
      Blame { unreachable: ["D", "B"], skipped: ["A", "C"] },
      "D, B couldn't be reached and A, C were skipped",
    ),
  )

  found = Answer {
    estimate: none,
    verdict: :out_of_reach(Fraction { total: 2000 }),
    calls: [],
    blame,
  }

  expect verdict(found, 1000)
    == "precision: NOT met, because {reason}, which leaves a width of at least 2"
}

test "an answer that's short of money names those that it blames in the same form" {
  found = Answer {
    estimate: none,
    verdict: :over_budget(Shortage { left: 5, price: none }),
    calls: [],
    blame: Blame { unreachable: ["F", "B"], skipped: ["A", "E"] },
  }

  expect verdict(found, 1000)
    == "precision: NOT met, because the budget has 5 left, and more may not help, "
      + "since F, B couldn't be reached and A, E were skipped"
}
