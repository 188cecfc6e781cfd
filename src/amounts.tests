expect parse_value("-12.5") == -12_500
expect parse_value("1000000000000") == max_value
expect parse_value(each("", "x", "1.0005", "1000000000000.001", "-1000000000000.001")) is none

expect format(0) == "0"
expect format(-1) == "-0.001"
expect format(100_000) == "100"
expect format(i128(max_value) * 100_000) == "100000000000000000"

expect Range.parse("-2..7.5") == Range { low: -2000, high: 7500 }
expect Range.parse(each("3", "3..", "..3", "4..3", "0...5", "1..2..3")) is none

test "a range reads back as it's written" (range: Range) { expect Range.parse("{range}") == range }

expect Range { low: 0, high: 10 }.centered_on(100) == Range { low: 95, high: 105 }
expect Range { low: 0, high: 10 }.centered_on(max_value).high == max_value
