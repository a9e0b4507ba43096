// The catalog as JSON. The production system reads it, and so does the next run of this program.
import json { Json }
import ./assembly { Item }
import ./catalog { Catalog }
import ./curve { Curve }
import ./element { Element }
import ./length { Extent, Length, Millimeters }
import ./lens { Face, Lens }
import ./part { Part }
import ./register { Register, Use }
import ./ring { Ring }
import ./tolerance { Tolerance }

data File { parts: List<Entry>, assemblies: List<Assembly> }
File is Json { is_saved = true }

type Entry = lens(LensEntry) | group(GroupEntry) | spacer(SpacerEntry)
Entry is Json { tag = :member("kind") }

data LensEntry {
  number: Text,
  glass: Text,
  diameter: Millimeters,
  center_thickness: Millimeters,
  center_thickness_tolerance: Limits?,
  edge_thickness: Millimeters,
  front: FaceEntry,
  back: FaceEntry,
}

data FaceEntry {
  shape: Shape,
  radius: Millimeters?,
  radius_tolerance: Limits?,
  diameter: Millimeters,
  diameter_tolerance: Limits?,
}

type Shape = convex | concave | flat

data GroupEntry { number: Text, lenses: List<Reference> }

data SpacerEntry {
  number: Text,
  diameter: Millimeters,
  bore: Millimeters,
  length: Millimeters,
  length_tolerance: Limits?,
}

data Limits { upper: Millimeters, lower: Millimeters }
data Assembly { design: Text, items: List<Reference> }
data Reference { part: Text, reversed: Bool, position: Millimeters? = none }

// Writing

pub fn encode(saved: Catalog) -> Text {
  known = saved.register
  file = File {
    parts: List.filled_by(known.parts.size, index => entry(known, index)),
    assemblies: saved.assemblies.map((design, items) => Assembly {
      design,
      items: items.map(item => reference(known, item.use, item.position)),
    }),
  }

  json.pretty(json.encode(file)) + "\n"
}

fn entry(known: Register, index: Size) -> Entry {
  number = known.number(index)
  match known.parts[index] {
    :optic(optic) if optic.lenses.size == 1 => :lens(lens_entry(number, optic.first_lens()))
    :optic(optic) => :group(GroupEntry {
      number,
      lenses: optic.lenses.map(member => reference(known, known.find_member(member), none)),
    })
    :spacer(spacer) => :spacer(SpacerEntry {
      number,
      diameter: Millimeters.units(spacer.diameter),
      bore: Millimeters.units(spacer.bore),
      length: Millimeters.units(spacer.length),
      length_tolerance: limits(spacer.length_tolerance),
    })
  }
}

fn lens_entry(number: Str, single: Lens) -> LensEntry {
  LensEntry {
    number,
    glass: single.glass,
    diameter: Millimeters.units(single.diameter()),
    center_thickness: Millimeters.units(single.thickness),
    center_thickness_tolerance: limits(single.thickness_tolerance),
    edge_thickness: Millimeters.units(length.to_whole_micrometers(single.edge_thickness())),
    front: face_entry(single.front),
    back: face_entry(single.back),
  }
}

fn face_entry(face: Face) -> FaceEntry {
  radius = face.curve.radius
  FaceEntry {
    shape: if radius > 0 { :convex } else if radius < 0 { :concave } else { :flat },
    radius: if radius == 0 { none } else { Millimeters.units(radius.abs()) },
    radius_tolerance: limits(face.radius_tolerance),
    diameter: Millimeters.units(face.curve.diameter),
    diameter_tolerance: limits(face.diameter_tolerance),
  }
}

fn limits(given: Tolerance?) -> Limits? {
  Tolerance { upper, lower } = try given
  Limits { upper: Millimeters.units(upper), lower: Millimeters.units(lower) }
}

fn reference(known: Register, use: Use, position: Length?) -> Reference {
  Reference {
    part: known.number(use.index),
    reversed: use.is_reversed,
    position: position.map(at => Millimeters.units(at)),
  }
}

// Reading

pub data Damaged { reason: Text }

// Refuses a file that doesn't agree with itself. To go on from one that has had a part deleted
// could give a number a second meaning, and a list that doesn't restack would make a wrong
// instrument.
pub fn decode(contents: [u8]) -> Catalog {
  file = json.decode_saved<File>(contents) catch e { fail Damaged { reason: "{e}" } }
  var loaded = Catalog(read_parts(file.parts))
  for saved in file.assemblies {
    items = saved.items.filter_map(item => read_item(loaded.register, item))
    if items.size < saved.items.size or not loaded.restore(saved.design, items) {
      fail Damaged { reason: "the assembly \"{saved.design}\" isn't consistent" }
    }
  }

  loaded
}

fn read_parts(entries: [Entry]) -> Register {
  var known = Register.new()
  for index, saved in entries {
    is_intact = read_part(known, saved) is some(found)
      and found.can_be_made()
      and known.enter(found).index == index
      and entry(known, index) == saved
    if not is_intact {
      fail Damaged { reason: "entry {index + 1} of its parts isn't consistent" }
    }
  }

  known
}

// What this skips or can't read is noticed when `decode` writes the part again and compares.
fn read_part(known: Register, saved: Entry) -> Part? {
  match saved {
    :lens(single) => part.of_lens(Lens {
      glass: single.glass,
      front: try read_face(single.front),
      back: try read_face(single.back),
      thickness: try Extent.of(single.center_thickness.units),
      thickness_tolerance: read_limits(single.center_thickness_tolerance),
    })
    :group(group) => {
      lenses = group.lenses.filter_map(member => read_member(known, member))
      if lenses.is_empty() { none } else { :optic(Element { lenses }) }
    }
    :spacer(spacer) => :spacer(Ring {
      diameter: try Extent.of(spacer.diameter.units),
      bore: try Extent.of(spacer.bore.units),
      length: try Extent.of(spacer.length.units),
      length_tolerance: read_limits(spacer.length_tolerance),
    })
  }
}

fn read_face(saved: FaceEntry) -> Face? {
  size = try Extent.of((saved.radius else 0).units)
  radius = if saved.shape is :concave { -size } else { size }
  diameter = try Extent.of(saved.diameter.units)
  if not curve.fits_on_sphere(radius, diameter) { return none }
  Face {
    curve: Curve { radius, diameter },
    radius_tolerance: read_limits(saved.radius_tolerance),
    diameter_tolerance: read_limits(saved.diameter_tolerance),
  }
}

fn read_limits(saved: Limits?) -> Tolerance? {
  upper = try Length.of((try saved).upper.units)
  lower = try Length.of((try saved).lower.units)
  if lower <= upper { Tolerance { upper, lower } } else { none }
}

fn read_member(known: Register, saved: Reference) -> Lens? {
  :optic(optic) = known.get(try read_use(known, saved)) else return none
  optic.first_lens()
}

fn read_item(known: Register, saved: Reference) -> Item? {
  use = try read_use(known, saved)
  position = saved.position else return Item { use, position: none }
  Item { use, position: try Length.of(position.units) }
}

fn read_use(known: Register, saved: Reference) -> Use? {
  Use { index: try known.index_of(saved.part), is_reversed: saved.reversed }
}
