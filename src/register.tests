import ./element
import ./samples { real_surfaces }

// Enters each design's one element, and says which numbers they got.
fn numbers(designs: [List<Str>]) -> Text {
  var register = Register.new(), said = List<Text>()
  for rows in designs {
    use = register.enter(:optic(element.form(real_surfaces(rows))[0].element))
    said.push(register.number(use.index) + if use.is_reversed { " reversed" } else { "" })
  }

  said.join(", ")
}

const meniscus: List<Str> = ["50,20,4,F2,0.1,+0/-0.1,0.05", "80,18,,,0.2,0.3"]

test "a lens is recognized either way round, however its numbers are written" {
  respelled: List<Str> = ["5e1,20.0,4.000,f2,±0.1,0/-0.10,+0.05/-0.05", "80,18,9,air,0.2,0.3,1"]
  backward: List<Str> = ["-80,18,4,F2,0.2,0.3,0.05", "-50,20,,,0.1,+0/-0.1"]
  expect numbers([meniscus, respelled, backward]) == "L-0001, L-0001, L-0001 reversed"
}

test "any difference makes another lens" {
  (from, to) = each(
    ("50,", "50.000000001,"),
    ("80,", "-80,"),
    ("20,", "21,"),
    ("18,", "19,"),
    (",4,", ",4.001,"),
    ("F2", "F5"),
    (",0.1,", ",,"),
    ("+0/-0.1", "+0.1/-0"),
    ("0.05", "0.06"),
    ("0.2", "0"),
    ("0.3", "0.4"),
  )
  changed = meniscus.map(row => row.replace(from, to))
  expect numbers([meniscus, changed.map(row => row[..])]) == "L-0001, L-0002"
}

test "a tolerance has to turn around with its face" {
  curves_only_turned: List<Str> = ["-80,18,4,F2,0.1,0.3,0.05", "-50,20,,,0.2,+0/-0.1"]
  expect numbers([meniscus, curves_only_turned]) == "L-0001, L-0002"
}

test "a symmetric lens is never called reversed" {
  expect numbers([["50,20,4,F2", "-50,20,,"], ["50,20,4,F2", "-50,20,,"]]) == "L-0001, L-0001"
}

test "a group is recognized backward, but not with its glasses swapped" {
  expect numbers([
    ["60,25,4,K7", "-45,25,2,SF5", "0,25,,"],
    ["0,25,2,SF5", "45,25,4,K7", "-60,25,,"],
    ["0,25,2,K7", "45,25,4,SF5", "-60,25,,"],
  ]) == "G-0001, G-0001 reversed, G-0002"
}
