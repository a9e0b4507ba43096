// Writes a catalog's JSON without the program's code, in the form that `compact` gives a saved one.
// Sizes are millimeters.

// JSON without its line breaks and spaces.
pub fn compact(contents: Str) -> Text { contents.words().list().join("") }

// The upper and lower limits of a tolerance, in micrometers.
pub type Limits = (Int, Int)

// The radius is positive if the face is convex, and 0 if it's flat.
pub data SavedFace {
  radius: Int,
  diameter: Int,
  radius_limits: Limits? = none,
  diameter_limits: Limits? = none,
}

pub data SavedLens { glass: Text, center: F64, edge: F64, front: SavedFace, back: SavedFace }

pub fn catalog_json(parts: [Text], lists: [Text]) -> Text {
  object([array("parts", parts), array("assemblies", lists)])
}

pub fn lens_json(number: Str, lens: SavedLens) -> Text {
  part_json("lens", number, [
    string("glass", lens.glass),
    size("diameter", F64(max(lens.front.diameter, lens.back.diameter))),
    size("center_thickness", lens.center),
    size("edge_thickness", lens.edge),
    member("front", face_json(lens.front)),
    member("back", face_json(lens.back)),
  ])
}

fn face_json(face: SavedFace) -> Text {
  shape = if face.radius == 0 { "flat" } else if face.radius > 0 { "convex" } else { "concave" }
  object([
    string("shape", shape),
    if face.radius == 0 { none } else { size("radius", F64(face.radius.abs())) },
    tolerance("radius_tolerance", face.radius_limits),
    size("diameter", F64(face.diameter)),
    tolerance("diameter_tolerance", face.diameter_limits),
  ])
}

pub fn group_json(number: Str, lenses: [Text]) -> Text {
  part_json("group", number, [array("lenses", lenses)])
}

pub fn spacer_json(number: Str, diameter: F64, bore: F64, length: F64) -> Text {
  part_json("spacer", number, [
    size("diameter", diameter),
    size("bore", bore),
    size("length", length),
  ])
}

pub fn taper_json(number: Str, diameter: F64, bores: (F64, F64), length: F64) -> Text {
  part_json("taper", number, [
    size("diameter", diameter),
    size("front_bore", bores.0),
    size("back_bore", bores.1),
    size("length", length),
  ])
}

pub fn list_json(design: Str, items: [Text]) -> Text {
  object([string("design", design), array("items", items)])
}

// An item of a list, or a lens of a group.
pub fn item_json(number: Str, is_reversed: Bool = false, position: F64? = none) -> Text {
  object([
    string("part", number),
    member("reversed", "{is_reversed}"),
    position.map(at => size("position", at)),
  ])
}

fn part_json(kind: Str, number: Str, members: [Text?]) -> Text {
  start: List<Text?> = [string("kind", kind), string("number", number)]
  object(start + members)
}

// A member that's none is left out.
fn object(members: [Text?]) -> Text { "\{{members.filter_map(given => given).join(",")}}" }

fn member(name: Str, value: Str) -> Text { "\"{name}\":{value}" }
fn string(name: Str, value: Str) -> Text { member(name, "\"{value}\"") }
fn size(name: Str, value: F64) -> Text { member(name, value.to_fixed(9)) }
fn array(name: Str, items: [Text]) -> Text { member(name, "[{items.join(",")}]") }

fn tolerance(name: Str, limits: Limits?) -> Text? {
  (upper, lower) = try limits
  member(name, object([size("upper", F64(upper) / 1000.0), size("lower", F64(lower) / 1000.0)]))
}
