fn mistake_in(text: Str) -> Text {
  _ = Query.parse(text) catch mistake { return mistake.message }
  "no mistake"
}

expect Query.parse(" sum  power ") == Query { aggregate: :sum, sensor: "power" }

test "a comparison may have spaces around it" {
  (comparison, gap) = (each(Comparison.all), each("", " "))
  query = Query.parse("sum power where wind{gap}{comparison.symbol}{gap}-1.5 and pitch > 2")
  expect query.conditions == [
    Condition { sensor: "wind", comparison, threshold: -1500 },
    Condition { sensor: "pitch", comparison: :above, threshold: 2000 },
  ]
}

expect mistake_in(each("", "sum", "sum power if wind > 1")).starts_with("a question is like")
expect mistake_in("median power").starts_with("'median' isn't one of sum")
expect mistake_in(each("sum p where", "sum p where wind = 3")).contains("isn't a condition")
expect mistake_in("sum p where a > 1 {each("and", "or b > 2")}").contains("isn't a number")
expect mistake_in("sum p where > 1").contains("isn't a name")
