import ./samples { real_surfaces }

fn verdict(rows: [Str]) -> Text {
  check(real_surfaces(rows)) catch problem { return problem.message() }
  "clear"
}

// A radius of 13 is 1 deep at a diameter of 10, and 8 deep at 24.
test "a lens needs an edge of at least a micrometer" {
  expect verdict(["13,10,2.001,F2", "-13,10,,"]) == "clear"
  expect verdict(["13,10,{each("2.0009", "2", "1.5")},F2", "-13,10,,"])
    == "the surfaces on lines 2 and 3 touch or cross within a diameter of 10 mm"
}

test "surfaces can't meet or swap places on the axis" {
  expect verdict(["0,10,3,F2", "-13,10,{each("0", "-0.5")},", "13,10,3,F2", "0,10,,"])
    == "the surfaces on lines 3 and 4 touch or cross on the axis"
}

test "two concave faces can meet across the air" {
  expect verdict(["0,10,3,F2", "13,10,2.001,", "-13,10,3,F2", "0,10,,"]) == "clear"
  expect verdict(["0,10,3,F2", "13,10,1.9,", "-13,10,3,F2", "0,10,,"])
    == "the surfaces on lines 3 and 4 touch or cross within a diameter of 10 mm"
}

test "a narrow lens can sit inside a wide one's hollow, unless its other face makes it wide" {
  expect verdict(["0,24,3,F2", "13,24,2,", "0,10,3,F2", "0,10,,"]) == "clear"
  expect verdict(["0,24,3,F2", "13,24,2,", "0,10,30,F2", "0,24,,"])
    == "the surfaces on lines 3 and 4 touch or cross within a diameter of 24 mm"
}

test "two wide lenses can meet around a narrow one" {
  expect verdict(["0,24,3,F2", "13,24,2,", "0,10,3,F2", "0,10,2,", "0,24,3,F2", "0,24,,"])
    == "the surfaces on lines 3 and 6 touch or cross within a diameter of 24 mm"
}

test "surfaces can cross at the smaller rim, though they're apart at the larger one" {
  expect verdict(["5,8,1,F2", "13,24,,"])
    == "the surfaces on lines 2 and 3 touch or cross within a diameter of 8 mm"
}
