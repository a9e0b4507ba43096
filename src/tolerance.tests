import ./length { micrometer }

fn micrometers(upper: Int, lower: Int) -> Tolerance {
  Tolerance { upper: upper * micrometer, lower: lower * micrometer }
}

fn kept(text: Str) -> Tolerance? { parse(text)?.kept() }

expect kept("0.05") == micrometers(50, -50)
expect kept("±0.05") == micrometers(50, -50)
expect kept("+0.05/-0.05") == micrometers(50, -50)
expect kept("+0 / -0.02") == micrometers(0, -20)
expect kept("-0.02/-0.04") == micrometers(-20, -40)
expect kept("+0.04/+0.02") == micrometers(40, 20)
expect kept("5.0000000000000003E-002") == micrometers(50, -50)
expect kept("+0/-0.10000000000000001") == micrometers(0, -100)

test "half of a ninth decimal widens a tolerance alike, however it's written" {
  expect kept(each("5e-10", "±5e-10", "+5e-10/-5e-10")) == Tolerance { upper: 1, lower: -1 }
}

test "limits are checked as they're kept" {
  expect kept("+0.1/+0.10000000000000001") == micrometers(100, 100)
  expect kept("+0.1/3.5527136788005009E-015") == micrometers(100, 0)
  expect parse(each("+0.1/+0.1000000005", "+0.1/5e-10")) is none
}

test "a tolerance over a kilometer is refused, and is never infinite" {
  size = each("1000000.0000000001", "1e10", "1e300", "inf")
  expect parse(each("{size}", "+{size}/-0", "+0/-{size}")) is none
}

test "a tolerance that could be misread is refused" {
  expect parse(each("+0.05", "-0.05", "0.1/0.05", "-0.1/+0.1", "1%", "0.1/", "1/0/-1")) is none
}

fn sum(first: Str, second: Str) -> Tolerance? { (try parse(first)).plus(try parse(second))?.kept() }

expect sum("0.05", "+0/-0.02") == micrometers(50, -70)
expect sum("4e-10", "+0/-4e-10") == Tolerance { upper: 0, lower: -1 }
expect sum("+0/+4e-10", "+0/+4e-10") == Tolerance { upper: 1, lower: 0 }
