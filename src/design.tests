import ./length { micrometer, millimeter }

const header = "radius,diameter,distance,material\n"
const limits = "millimeters up to 1000000 with at most 40 decimals"

fn refusal(contents: [u8]) -> Text {
  _ = parse(contents) catch problem { return problem.message() }
  "accepted"
}

test "each row is a surface" {
  expect parse(header + "51.68,25,4,n-bk7\n\nInfinity,25,,\n") == [
    Surface {
      line: 2,
      radius: Precise { picometers: 51_680 * micrometer },
      diameter: 25 * millimeter,
      distance: Precise { picometers: 4 * millimeter },
      material: :glass("N-BK7"),
    },
    Surface {
      line: 4,
      radius: precise.zero,
      diameter: 25 * millimeter,
      distance: none,
      material: :air,
    },
  ]
}

test "a spreadsheet's file is read, with its columns in any order" {
  surfaces = parse(
    "\u{feff}Surface, Material ,Distance,Diameter,Radius,Diameter_tol,Note\r\n"
      + "OBJ, Air\u{a0},inf,,0,+0/-0.1,\"far, far away\"\r\n,,,,,,\r\n"
  )
  expect surfaces == [
    Surface {
      line: 2,
      radius: precise.zero,
      diameter: none,
      distance: none,
      material: :air,
      diameter_tolerance: Tolerance { upper: 0, lower: -100 * micrometer },
    },
  ]
}

test "a mistake is named, with its line" {
  number = "must be inf, a size of 1e10 or more for inf, or {limits}"
  expect refusal([0xff]) == "the file isn't UTF-8 text"
  expect refusal("") == `the column "radius" is missing`
  expect refusal("radius,diameter,material\n") == `the column "distance" is missing`
  expect refusal("conic," + header) == `the column "conic" is unknown`
  expect refusal(header + "1,1,1,\"F2\n") == "line 2: a quote isn't closed"
  expect refusal(header + ",25,4,F2\n") == "line 2: radius {number}"
  expect refusal(header + "50,25,1e9,F2\n") == "line 2: distance {number}"
  expect refusal(header + "50,-25,4,F2\n") == "line 2: diameter must be positive"
  expect refusal(header + "50,25,-4,Mirror\n")
    == "line 2: a mirror can't be made from lenses and spacers"
  expect refusal("radius_tol," + header + "1%,50,25,4,F2\n")
    == "line 2: radius_tol must be written like 0.05 or +0/-0.05, in {limits}"
}

test "a number that's too long or too large is named, with its line and column" {
  column =
    each("radius", "diameter", "aperture", "distance", "radius_tol", "diameter_tol", "distance_tol")
  number = each("1e-41", "3.{"0".repeat(40)}1", "1000000.0000000001", "9999999999.9999999999")
  message = refusal(reference_surface_with(column, number))
  expect message.starts_with("line 2: {column} must be ") and message.ends_with(limits)
}

test "a size of 1e10 or more is read just as inf is" {
  column = each("radius", "diameter", "aperture", "distance")
  number = each("1e10", "-1E+010", "+10000000000", "1e1000")
  expect parse(reference_surface_with(column, number))
    == parse(reference_surface_with(column, "inf"))
}

fn reference_surface_with(column: Str, text: Str) -> Text {
  names = Column.all.map(known => known.name)
  cells = names.map(name => match name {
    _ if name == column => text
    "radius" => "0"
    else => ""
  })

  "{names.join(",")}\n{cells.join(",")}\n"
}

// Every character that has this Unicode property.
fn characters(property: Str) -> List<Char> {
  ranges = unicode.property_ranges(property) else panic("{property} is a property")
  var found = List<Char>()
  for range in ranges.chunks(2) {
    for code in range[0]..=range[1] { found.push(Char.of(u32(code)) else continue) }
  }

  found
}

fn surfaces_of(cells: [Text]) -> List<Surface> {
  parse("distance_tol,{header}{cells.map(cell => "\"{cell.replace("\"", "\"\"")}\"").join(",")}\n")
}

test "a character that can't be seen never changes a surface, whichever cell it's in" {
  cells: List<Text> = ["0.05", "50", "20", "4", each("", "air", "N-BK7")]
  wanted = surfaces_of(cells)
  for hidden in characters(each("Control", "Format", "Default_Ignorable_Code_Point")) {
    for column, cell in cells {
      for at in [0, cell.size / 2, cell.size] {
        var changed = copy cells
        changed[column] = "{cell[..at]}{hidden}{cell[at..]}"
        found = surfaces_of(changed) catch _ { continue }
        expect found == wanted
      }
    }
  }
}

test "punctuation and symbols alone are never a glass" {
  for mark in characters(each("Punctuation", "Symbol")) {
    for material in ["{mark}", "{mark} {mark}"] {
      expect surfaces_of(["", "50", "20", "4", material]) fails Problem.bad_cell(2, "material", _)
    }
  }
}

test "a glass may be named as any maker names it" {
  name =
    each("N-BK7", "S-LAH58", "FUSED SILICA", "F_SILICA", "517642", "1.5168/64.2", "ТФ1", "石英")
  expect surfaces_of(["", "50", "20", "4", name])[0].material == :glass(name)
}

type Note = plain | quoted | ditto | opens | closes | inches | doubled
type Notes = List<(Note, Note)> where it.size <= 6

table note_text(note: Note) -> Str {
  :plain   => "coat"
  :quoted  => `"coat, edge"`
  :ditto   => `"`
  :opens   => `"coat`
  :closes  => `coat"`
  :inches  => `1" stock`
  :doubled => `""`
}

test "each line of an accepted design is a surface, whatever its notes are" (notes: Notes) {
  var text = "surface,radius,diameter,distance,material,note\n"
  for (first, last) in notes {
    text.add("{note_text(first)},50,20,4,F2,{note_text(last)}\n")
  }

  surfaces = parse(text) catch _ {
    expect notes.any(
      ((first, last)) => [first, last].any(note => note is not :plain | :quoted | :doubled)
    )
    return
  }

  expect surfaces.map(surface => surface.line) == List.filled_by(notes.size, i => i + 2)
}

test "a line break in any cell withholds a design, and its row's first line is named" {
  var rows: List<List<Text>> = [
    Column.all.map(column => "{column.name}"),
    ["50", "20", "4", "F2", "0.1", "0.1", "0.1", "18", "1", "coat"],
    List.filled(Column.all.size, ""),
    ["0", "20", "", "", "", "", "", "", "", ""],
  ]
  row = each(0..4)
  line_break = each("\n", "\r\n", "\r")
  edit broken = rows[row][each(0..10)]
  broken = each("\"{broken}{line_break}\"", "\"{line_break}{broken}\"")

  // There's an empty line before each row.
  expect refusal(rows.map(cells => "\n{cells.join(",")}\n").join(""))
    == "line {2 * row + 2}: a cell holds a line break, as it does after a lone quote"
}

test "a row that runs over several lines is named by its first, whatever else is wrong with it" {
  ending = each(`"coat"`, `",extra`, `","`)
  expect refusal("{header}50,20,4,F2\n0,20,4,\"\n50,20,4,F2\n0,20,4,{ending}\n")
    == "line 3: a cell holds a line break, as it does after a lone quote"
}

type Digit = Int where 0 <= it <= 9
type Digits = List<Digit> where it.size <= 24

test "a plain number is a glass code from 10 up, and never a glass below" (
  whole: u8,
  fraction: Digits,
) {
  digits = fraction.map(digit => "{digit}").join("")
  for number in ["{whole}", "{whole}.{digits}", "00{whole}.{digits}", "+{whole}.{digits}"] {
    cells: List<Text> = ["", "50", "20", "4", number]
    if whole < 10 {
      expect surfaces_of(cells) fails Problem.bad_cell(2, "material", _)
    } else {
      expect surfaces_of(cells)[0].material == :glass(number)
    }
  }
}

type Shift = Int where -50 <= it <= 50

test "a number's value decides whether it's a glass, wherever its exponent puts its point" (
  whole: u8,
  fraction: Digits,
  shift: Shift,
) {
  zeros = "0".repeat(50)
  digits = "{zeros}{whole}{fraction.map(digit => "{digit}").join("")}{zeros}"
  at = "{zeros}{whole}".size - shift
  exponent = each("E{shift}", "e{if shift < 0 { "-" } else { "+" }}{shift.abs().zero_pad(3)}")
  sign = each("", "+", "-")
  number = "{sign}{digits[..at]}{each(".", ",")}{digits[at..]}{exponent}"
  cells: List<Text> = ["", "50", "20", "4", number]
  if whole < 10 or sign == "-" {
    expect surfaces_of(cells) fails Problem.bad_cell(2, "material", _)
  } else {
    expect surfaces_of(cells)[0].material == :glass(number.upper_ascii())
  }
}

test "an index is never a glass, however it's written" {
  index = each(
    "0",
    ".5",
    "-1",
    "-1.5168",
    " 1.0 ",
    "9.99999999999999999999999",
    "1E0",
    "1,5",
    ",5",
    "1,000",
    "-1e300",
    "0e99",
    "9,{"9".repeat(400)}",
    "{"9".repeat(400)}e-399",
    "1e-{"9".repeat(30)}",
  )
  expect surfaces_of(["", "50", "20", "4", index]) fails Problem.bad_cell(2, "material", _)
}

test "a word for no glass is refused in every mix of cases, but not as part of a name" {
  word = each("n/a", "none", "oil", "cement")
  for capitals in 0..(1 << word.size) {
    var spelled = ""
    for at in 0..word.size {
      letter = word[at..at + 1]
      spelled.add(if ((capitals >> at) & 1) == 1 { letter.upper_ascii() } else { "{letter}" })
    }

    expect surfaces_of(["", "50", "20", "4", spelled]) fails Problem.bad_cell(2, "material", _)
    expect surfaces_of(["", "50", "20", "4", "{spelled}2"])[0].material is :glass(_)
  }
}

test "a name that's near to an index is still a glass" {
  name = each(
    each("10", "10.0", "517.642", "517,642", "1E1", "1E10", "0,1E2", "1E{"9".repeat(30)}"),
    each("1.5.2", "1,5,2", "1,5.2", "1E", "E0", "1E0,5", "1E0E0", "7980 0F", "5-1", "+-1"),
  )
  expect surfaces_of(["", "50", "20", "4", name])[0].material == :glass(name)
}

test "a radius tolerance that can't be read withholds a design, even on a flat" {
  expect parse(
    "radius_tol,{header}{each("1%", "+0.05", "1e10")},inf,20,4,F2\n"
  ) fails Problem.bad_cell(2, "radius_tol", _)
}
