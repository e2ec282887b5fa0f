test "millimeters print as meters" {
  expect meters(52_400) == "52.400"
  expect meters(0) == "0.000"
  expect meters(-50) == "-0.050"
}

test "a number finer than a millimeter is refused, and not rounded" {
  expect read_thousandths("-1.25") == -1250
  expect read_thousandths("1.2345") is none
  expect read_thousandths("1,5") is none
}

test "a slope is a ratio or a percentage" {
  expect Slope.read("1:150") == Slope { fall: 1000, run: 150_000 }
  expect Slope.read("0.5%") == Slope { fall: 500, run: 100_000 }
}

test "a slope that's level, uphill, beyond 1:1 or bare is refused" {
  expect Slope.read(each("0%", "-1%", "1:0", "1:-5", "1:0.5", "101%", "150", "1:", "")) is none
}

test "falls round toward the permitted side" {
  slope = Slope { fall: 1, run: 150 }
  expect slope.least_fall(40_000) == 267 and slope.greatest_fall(40_000) == 266
  expect slope.least_fall(45_000) == 300 and slope.greatest_fall(45_000) == 300
}
