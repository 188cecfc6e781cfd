import ./fleet_file

fn term_where(filter: Str) -> Term {
  term_of(
    Query.parse("sum power where {filter}"),
    fleet_file.parse("A cost=1 power=1..9 wind=4..6")[0],
  )
}

const whole = Range { low: 1000, high: 9000 }

expect term_where(each("wind >= 4", "wind <= 6", "wind > 3.999", "wind < 6.001")) == :sure(whole)
expect term_where(each("wind > 4", "wind < 6", "wind >= 6", "wind <= 4")) == :maybe(whole)
expect term_where(each("wind > 6", "wind < 4", "wind > 5 and wind <= 5", "pitch > 0")) == :excluded
expect term_where("power > 2 and power <= 3") == :maybe(Range { low: 2001, high: 3000 })
