import ./catalog_text { compact }
import ./samples { objective, relay, stack_of, tapered_catalog }

fn sample() -> Catalog {
  var both = Catalog()
  both.record("objective", stack_of(objective))
  both.record("relay", stack_of(relay))
  both
}

fn compact_sample() -> Text { compact(encode(sample())) }

test "the file has each kind of part, and the assembly lists" {
  expect compact_sample().contains(
    each(
      `{"kind":"lens","number":"L-0005","glass":"F2","diameter":24.000000000,`
        + `"center_thickness":3.000000000,"edge_thickness":0.495000000,`
        + `"front":{"shape":"convex","radius":30.000000000,"diameter":24.000000000},`
        + `"back":{"shape":"flat","diameter":24.000000000}}`,
      `"diameter_tolerance":{"upper":0.000000000,"lower":-0.050000000}`,
      `{"kind":"group","number":"G-0003",`
        + `"lenses":[{"part":"L-0001","reversed":false},{"part":"L-0002","reversed":false}]}`,
      `{"kind":"spacer","number":"S-0006","diameter":24.000000000,`
        + `"bore":21.600000000,"length":5.449000000}`,
      `{"design":"relay","items":[{"part":"L-0005","reversed":false,"position":0.000000000},`
        + `{"part":"S-0006","reversed":false},`
        + `{"part":"G-0003","reversed":true,"position":8.000000000}]}`,
    )
  )
}

test "a group says which of its lenses go in backward" {
  var parts = Catalog()
  parts.record("flint", stack_of(["130,25,2.5,SF5", "45,25,,"]))
  parts.record("objective", stack_of(objective))
  expect compact(encode(parts))
    .contains(`"lenses":[{"part":"L-0002","reversed":false},{"part":"L-0001","reversed":true}]`)
  expect decode(encode(parts)) == parts
}

test "a catalog reads back" { expect decode(encode(sample())) == sample() }

fn refusal(from: Str, to: Str) -> Text { verdict_on(compact_sample().replace(from, to)) }

fn verdict_on(contents: Str) -> Text {
  _ = decode(contents) catch damaged { return damaged.reason }
  "accepted"
}

test "a saved number is never rounded, or taken for infinity" {
  radius = each("30.000000000000001", "29.9999999999", "1e10")
  expect refusal(`"radius":30.000000000`, `"radius":` + radius) != "accepted"
}

test "a file that isn't consistent is refused" {
  expect refusal(`"number":"L-0002"`, `"number":"L-0001"`)
    == "entry 2 of its parts isn't consistent"
  expect refusal(`"lower":-0.1`, `"lower":0.2`) == "entry 1 of its parts isn't consistent"
  expect refusal(`"part":"L-0002"`, `"part":"L-0005"`) == "entry 3 of its parts isn't consistent"
  expect refusal(`"radius":30.`, each(`"radius":31.`, `"radius":3.`, `"radius":-30.`))
    == "entry 5 of its parts isn't consistent"
  expect refusal(`"part":"S-0006"`, each(`"part":"S-0007"`, `"part":"L-0006"`))
    == `the assembly "relay" isn't consistent`
  expect refusal(`"objective"`, `"relay"`) == `the assembly "relay" isn't consistent`
}

test "a glass is refused unless it's spelled as a design's would be" {
  spelling = each("f2", " F2", "F2\u{a0}")
  expect refusal(`"F2"`, "\"{spelling}\"") == "entry 5 of its parts isn't consistent"
}

// Earlier versions saved these, and parts are never removed.
test "a glass whose name would withhold a design is still read" {
  name = each("-", `F2\u200b`, "1.0", "1.0E+000", "1,0", "N/A", "NONE", "OIL", "CEMENT")
  expect refusal(`"F2"`, "\"{name}\"") == "accepted"
}

test "a ring that can't be made is refused" {
  (from, to) = each(
    (`"bore":21.6`, `"bore":31.6`),
    (`"bore":21.6`, `"bore":24.0`),
    (`"bore":21.6`, `"bore":0.0`),
    (`"length":12.461`, `"length":0.000`),
    (`"length":12.4610`, `"length":12.4611`),
  )
  expect refusal(from, to) == "entry 4 of its parts isn't consistent"
}

test "a lens with no edge is refused, even if its entry says so" {
  expect refusal(`3.000000000,"edge_thickness":0.495`, `2.000000000,"edge_thickness":-0.505`)
    == "entry 5 of its parts isn't consistent"
}

test "a lens with no center is refused, though it has an edge" {
  var hollow = Catalog()
  hollow.record("hollow", stack_of(["-13,10,1,F2", "13,10,,"]))
  contents =
    compact(encode(hollow)).replace(`1.000000000,"edge_thickness":3`, `0,"edge_thickness":2`)
  expect decode(contents) fails Damaged { reason: "entry 1 of its parts isn't consistent" }
}

test "a group whose cemented faces don't mate is refused" {
  member = each(`"part":"L-0001"`, `"part":"L-0002"`)
  expect refusal(member + `,"reversed":false`, member + `,"reversed":true`)
    == "entry 3 of its parts isn't consistent"
}

test "cemented faces may differ in their diameter's tolerance, but not in their radius's" {
  face = `"shape":"concave",`
  (field, verdict) = each(
    ("radius_tolerance", "entry 3 of its parts isn't consistent"),
    ("diameter_tolerance", "accepted"),
  )
  expect refusal(face, face + "\"{field}\":" + `{"upper":0.1,"lower":0},`) == verdict
}

test "cemented flats may differ in their radius's tolerance" {
  var windows = Catalog()
  windows.record("pair", stack_of(["0,20,3,F2", "0,20,3,K7", "0,20,,"]))
  flat = `"back":{"shape":"flat",`
  contents = compact(encode(windows))
    .replace(flat, flat + `"radius_tolerance":{"upper":0.100000000,"lower":0.000000000},`)
  expect compact(encode(decode(contents))) == contents
}

const objective_refused = `the assembly "objective" isn't consistent`

test "a list that no longer restacks is refused" {
  (from, to) = each(
    (`"length":12.461`, each(`"length":12.961`, `"length":12.462`, `"length":12.460`)),
    (`"bore":21.6`, `"bore":21.0`),
    (`"position":16.500`, each(`"position":16.501`, `"position":16.499`)),
    (`"G-0003","reversed":false`, `"G-0003","reversed":true`),
    (`false,"position":16.5`, `true,"position":16.5`),
    (`"G-0003","reversed":false,"position":0.0`, `"G-0003","reversed":false,"position":1.0`),
    (`"part":"S-0004"`, `"part":"S-0006"`),
  )
  expect refusal(from, to) == objective_refused
}

test "a ring that's wider than both lenses it touches is refused, though it restacks" {
  (diameter, verdict) = each(("25.000000000", "accepted"), ("25.000000001", objective_refused))
  expect refusal(`"S-0004","diameter":24.000000000`, `"S-0004","diameter":` + diameter) == verdict
}

test "a list has to have a ring between each two elements, and none at its ends" {
  group = `{"part":"G-0003","reversed":false,"position":0.000000000}`
  spacer = `{"part":"S-0004","reversed":false}`
  single = `{"part":"L-0005","reversed":false,"position":16.500000000}`
  items = each(
    "",
    spacer,
    "{group},{spacer}",
    "{group},{single}",
    "{group},{single},{single}",
    "{group},{spacer},{spacer}",
    "{group},{spacer.replace("false", `false,"position":6.5`)},{single}",
    "{group},{spacer},{single.replace(`,"position":16.500000000`, "")}",
  )
  expect refusal("{group},{spacer},{single}", items) == objective_refused
}

test "a group that's too deep for an Int is refused without a panic" {
  var windows = Catalog()
  windows.record("deep", stack_of(["0,9,999990,F2", "0,9,1,K7", "0,9,1,", "0,9,1,K7", "0,9,,"]))
  member = `{"part":"L-0001","reversed":false},`
  expect decode(compact(encode(windows)).replace(member, member.repeat(10_000))) fails Damaged {
    reason: `the assembly "deep" isn't consistent`,
  }
}

test "a field that would be lost by saving is refused" {
  expect refusal(`"glass":"F2"`, `"glass":"F2","price":9`).starts_with(`"parts[4].*": isn't known`)
}

test "a file that's cut short is refused" (position: u16) {
  contents = compact_sample()
  cut = contents[..Int(position) % contents.size]
  expect decode(cut) fails Damaged { .. }
}

test "a file with one wrong digit is refused, or else is kept exactly as it is" {
  intact = compact_sample()
  for index, byte in intact.bytes {
    if not byte.is_digit() { continue }
    changed = "{intact[..index]}{if byte == '9' { 8 } else { 9 }}{intact[index + 1..]}"
    loaded = decode(changed) catch _ { continue }
    expect compact(encode(loaded)) == changed
  }
}

test "a lens is refused if its glass is a name for air" {
  expect refusal(`"F2"`, each(`""`, `"AIR"`, `"VACUUM"`)) == "entry 5 of its parts isn't consistent"
}

test "a lens is refused if either face, or each, has a diameter of 0" {
  var windows = Catalog()
  windows.record("window", stack_of(["0,20,3,F2", "0,20,,"]))
  contents = compact(encode(windows))
  damaged = each(
    contents.replace(`20.000000000},"back"`, `0},"back"`),
    contents.replace(`20.000000000}}`, `0}}`),
    contents.replace("20.000000000", "0"),
  )
  expect decode(damaged) fails Damaged { reason: "entry 1 of its parts isn't consistent" }
}

test "a taper reads back, with its tolerance" {
  contents = tapered_catalog.replace(
    "15.453000000",
    "15.453000000" + each("", `,"length_tolerance":{"upper":0.000000000,"lower":-0.050000000}`),
  )
  expect compact(encode(decode(contents))) == contents
}

test "a taper needs a length of whole micrometers, and two different bores that leave a wall" {
  (from, to) = each(
    ("15.4530", each("15.4531", "0.0000", "-15.4530")),
    (`"front_bore":37.`, `"front_bore":` + each("18.", "0.", "-37.", "40.", "41.")),
    (`"back_bore":18.`, `"back_bore":` + each("37.", "0.", "-18.", "40.", "41.")),
    (`"number":"T-`, `"number":"S-`),
  )
  expect verdict_on(tapered_catalog.replace(from, to)) == "entry 2 of its parts isn't consistent"
}

test "a taper can't be saved again backward" {
  backward = `{"kind":"taper","number":"T-0004","diameter":40,`
    + `"front_bore":18,"back_bore":37,"length":15.453}`
  expect verdict_on(tapered_catalog.replace(`],"assemblies"`, ",{backward}],\"assemblies\""))
    == "entry 4 of its parts isn't consistent"
}

const forward_refused = `the assembly "forward" isn't consistent`

test "a list restacks with its taper turned as it says" {
  is_reversed = each(false, true)
  (front_bore, back_bore) = each((37, 18), (18, 37), (36, 18), (18, 36))
  contents = tapered_catalog
    .replace(`37.000000000,"back_bore":18`, "{front_bore},\"back_bore\":{back_bore}")
    .replace(`"T-0002","reversed":false`, "\"T-0002\",\"reversed\":{is_reversed}")
  expect verdict_on(contents)
    == if (if is_reversed { back_bore } else { front_bore }) == 37 {
      "accepted"
    } else {
      forward_refused
    }
}

// The narrow lens is concave, so its bore makes no difference to the stack.
test "a bore has to be smaller than the lens that it touches, whichever end that is" {
  (bore, verdict) = each(("19.999999999", "accepted"), ("20", forward_refused))
  forward = tapered_catalog.replace("18.000000000", bore)
  backward = forward.cut_text(`"items":`).0
    + `"items":[{"part":"L-0003","reversed":true,"position":0},{"part":"T-0002","reversed":true},`
    + `{"part":"L-0001","reversed":false,"position":17}]}]}`
  expect verdict_on(each(forward, backward)) == verdict
}
