import ./length { micrometer }

fn micrometers(upper: Int, lower: Int) -> Tolerance {
  Tolerance { upper: upper * micrometer, lower: lower * micrometer }
}

expect parse("0.05") == micrometers(50, -50)
expect parse("±0.05") == micrometers(50, -50)
expect parse("+0.05/-0.05") == micrometers(50, -50)
expect parse("+0 / -0.02") == micrometers(0, -20)
expect parse("-0.02/-0.04") == micrometers(-20, -40)
expect parse("+0.04/+0.02") == micrometers(40, 20)
expect parse("5.0000000000000003E-002") == micrometers(50, -50)
expect parse("+0/-0.10000000000000001") == micrometers(0, -100)

test "half of a ninth decimal widens a tolerance alike, however it's written" {
  expect parse(each("5e-10", "±5e-10", "+5e-10/-5e-10")) == Tolerance { upper: 1, lower: -1 }
}

test "limits are checked as they're kept" {
  expect parse("+0.1/+0.10000000000000001") == micrometers(100, 100)
  expect parse("+0.1/3.5527136788005009E-015") == micrometers(100, 0)
  expect parse(each("+0.1/+0.1000000005", "+0.1/5e-10")) is none
}

test "a tolerance over a kilometer is refused, and is never infinite" {
  size = each("1000000.0000000001", "1e10", "1e300", "inf")
  expect parse(each("{size}", "+{size}/-0", "+0/-{size}")) is none
}

test "a tolerance that could be misread is refused" {
  expect parse(each("+0.05", "-0.05", "0.1/0.05", "-0.1/+0.1", "1%", "0.1/", "1/0/-1")) is none
}

expect micrometers(50, -50).plus(micrometers(0, -20)) == micrometers(50, -70)
