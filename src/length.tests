expect text(100 * millimeter) == "100"
expect text(-50 * micrometer) == "-0.05"

expect to_whole_micrometers(1_499_999) == micrometer
expect to_whole_micrometers(1_500_000) == 2 * micrometer
expect to_whole_micrometers(-1_500_001) == -2 * micrometer
