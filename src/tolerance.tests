import ./length { micrometer }

fn micrometers(upper: Int, lower: Int) -> Tolerance {
  Tolerance { upper: upper * micrometer, lower: lower * micrometer }
}

expect parse("0.05") == micrometers(50, -50)
expect parse("±0.05") == micrometers(50, -50)
expect parse("+0.05/-0.05") == micrometers(50, -50)
expect parse("+0 / -0.02") == micrometers(0, -20)
expect parse("-0.02/-0.04") == micrometers(-20, -40)
expect parse("+0.04/+0.02") == micrometers(40, 20)

test "a tolerance that could be misread is refused" {
  expect parse(each("+0.05", "-0.05", "0.1/0.05", "-0.1/+0.1", "1%", "0.1/", "1/0/-1")) is none
}

expect micrometers(50, -50).plus(micrometers(0, -20)) == micrometers(50, -70)
