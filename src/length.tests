expect parse("12.5") == 12_500 * micrometer
expect parse("-0.000000001") == -1
expect parse("1e6") == kilometer
expect parse("1000000.001") is none
expect parse("0.0000000001") is none
expect parse("12,5") is none
expect parse("") is none

expect text(100 * millimeter) == "100"
expect text(-50 * micrometer) == "-0.05"

expect to_whole_micrometers(1_499_999) == micrometer
expect to_whole_micrometers(1_500_000) == 2 * micrometer
expect to_whole_micrometers(-1_500_001) == -2 * micrometer

test "a length reads back as it was written" (length: Length) {
  expect parse(text(length)) == length
}
