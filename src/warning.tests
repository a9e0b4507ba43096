import ./samples { warnings_for }

test "a lens that runs out twice gets one warning, in each place where it's used" {
  window: List<Str> = ["0,20,1,F2,,,+0/-1", "0,20,5,"]
  lost = "the lower limit of -1 leaves nothing of the lens's center (1) or edge (1)"
  expect warnings_for([window, window].flat_map(rows => rows))
    == ["line 2: {lost}", "line 4: {lost}"]
}

test "a distance that's split has the sum of its limits, and starts at its real surface" {
  expect warnings_for([
    "inf,,inf,", "50,20,4,F2", "-50,20,1,,,,0.5", "0,5,1,,,,1.5", "50,20,4,F2", "0,20,,",
  ]) == ["line 4: the lower limit of -2 leaves nothing of the ring's air gap (2)"]
}

// A radius of 13 is 1 deep at a diameter of 10.
test "an edge counts as the catalog rounds it" {
  expect warnings_for(["13,10,1.0504,F2,,,0.05", "0,10,,"])
    == ["line 2: the lower limit of -0.05 leaves nothing of the lens's edge (0.05)"]
  expect warnings_for(["13,10,1.0496,F2,,,0.0498", "0,10,,"]) == []
}

test "no other tolerance gets a warning" {
  expect warnings_for(["13,10,1.001,F2,9,9,+9/-0", "0,10,0.001,,9,9", "0,10,1,F2", "0,10,1,,,,9"])
    == []
}

test "only a face's own aperture stops the warning about blocked light" {
  expect warnings_for(["0,50,6,K7", "0,50,9,,,,,8", "0,10,2,F2", "0,10,,"]) == []
  expect warnings_for(["0,50,6,K7,,,,8", "0,50,9,", "0,10,2,F2,,,,8", "0,10,,"])
    == ["line 3: a ring of diameter 10 rests well inside this surface, and may block light"]
}

test "a taper is warned of like any ring" {
  expect warnings_for(["0,30,5,F2", "0,30,1,,,,1,25", "0,20,5,F2", "0,20,,"])
    == ["line 3: the lower limit of -1 leaves nothing of the ring's length (1) or air gap (1)"]
}

test "a reference surface is curved if its radius is, as it's kept" {
  (radius, count) = each((each("5e-10", "-5e-10", "1e6"), 1), (each("4e-10", "-0", "1e10"), 0))
  expect warnings_for(["0,20,5,F2", "0,20,30,", "{radius},,,"]).size == count
}
