// The catalog as JSON. The production system reads it, and so does the next run of this program.
import json { Json }
import ./assembly { Item }
import ./catalog { Catalog }
import ./curve { Curve }
import ./element { Element }
import ./glass { Glass }
import ./length { Extent, Length, Millimeters, micrometer }
import ./lens { Face, Lens }
import ./part { Part }
import ./register { Register, Use }
import ./ring { Ring }
import ./tolerance { Tolerance }

data File { parts: List<Entry>, assemblies: List<Assembly> }
File is Json { is_saved = true }

type Entry = lens(LensEntry) | group(GroupEntry) | spacer(SpacerEntry) | taper(TaperEntry)
Entry is Json { tag = :member("kind") }

data LensEntry {
  number: Text,
  glass: Text,
  diameter: Millimeters,
  center_thickness: Millimeters,
  center_thickness_tolerance: Limits?,
  edge_thickness: Millimeters,
  front: FaceEntry,
  back: FaceEntry,
}

data FaceEntry {
  shape: Shape,
  radius: Millimeters?,
  radius_tolerance: Limits?,
  diameter: Millimeters,
  diameter_tolerance: Limits?,
}

type Shape = convex | concave | flat

data GroupEntry { number: Text, lenses: List<Reference> }

data SpacerEntry {
  number: Text,
  diameter: Millimeters,
  bore: Millimeters,
  length: Millimeters,
  length_tolerance: Limits?,
}

data TaperEntry {
  number: Text,
  diameter: Millimeters,
  front_bore: Millimeters,
  back_bore: Millimeters,
  length: Millimeters,
  length_tolerance: Limits?,
}

data Limits { upper: Millimeters, lower: Millimeters }
data Assembly { design: Text, items: List<Reference> }
data Reference { part: Text, reversed: Bool, position: Millimeters? = none }

// What a file says

// The text is JSON with exactly the catalog's parts and lists.
pub spec fn holds(contents: [u8], saved: Catalog) -> Bool {
  any file: File {
    json.means_as_saved(contents, file) and describes(file, saved)
  }
}

spec fn describes(file: File, saved: Catalog) -> Bool {
  describes_parts(file.parts, saved.register) and describes_lists(file.assemblies, saved)
}

spec fn describes_parts(entries: [Entry], known: Register) -> Bool {
  entries.size == known.parts.size
    and every index, written in entries { describes_part(written, known, index) }
}

spec fn describes_lists(written: [Assembly], saved: Catalog) -> Bool {
  written.size == saved.assemblies.size and every i, list in saved.assemblies.entry_list() {
    written[i].design == list.key and describes_items(written[i].items, saved.register, list.value)
  }
}

spec fn describes_part(written: Entry, known: Register, index: Int) -> Bool {
  if not (0 <= index < known.parts.size) { return false }
  match (written, known.parts[index]) {
    (:lens(single), :optic(optic)) => single.number == known.number(index)
      and optic.lenses.size == 1
      and describes_lens(single, optic.lenses[0])
    (:group(group), :optic(optic)) => group.number == known.number(index)
      and group.lenses.size == optic.lenses.size
      and every k, member in optic.lenses { names_lens(group.lenses[k], known, member) }
    (:spacer(spacer), :ring(ring)) =>
      spacer.number == known.number(index) and describes_spacer(spacer, ring)
    (:taper(taper), :ring(ring)) =>
      taper.number == known.number(index) and describes_taper(taper, ring)
    else => false
  }
}

spec fn describes_lens(written: LensEntry, single: Lens) -> Bool {
  written.glass == single.glass
    and written.diameter.units == single.diameter()
    and written.center_thickness.units == single.thickness
    and describes_limits(written.center_thickness_tolerance, single.thickness_tolerance)
    and written.edge_thickness.units % micrometer == 0
    and -micrometer / 2 < written.edge_thickness.units - single.edge_thickness() <= micrometer / 2
    and describes_face(written.front, single.front)
    and describes_face(written.back, single.back)
}

spec fn describes_face(written: FaceEntry, face: Face) -> Bool {
  has_radius = match written.shape {
    :convex => written.radius is some(size) and size.units > 0 and face.curve.radius == size.units
    :concave => written.radius is some(size) and size.units > 0 and face.curve.radius == -size.units
    :flat => written.radius is none and face.curve.radius == 0
  }

  has_radius
    and written.diameter.units == face.curve.diameter
    and describes_limits(written.radius_tolerance, face.radius_tolerance)
    and describes_limits(written.diameter_tolerance, face.diameter_tolerance)
}

spec fn describes_spacer(written: SpacerEntry, ring: Ring) -> Bool {
  written.diameter.units == ring.diameter
    and written.bore.units == ring.front_bore
    and written.bore.units == ring.back_bore
    and written.length.units == ring.length
    and describes_limits(written.length_tolerance, ring.length_tolerance)
}

spec fn describes_taper(written: TaperEntry, ring: Ring) -> Bool {
  written.diameter.units == ring.diameter
    and written.front_bore.units == ring.front_bore
    and written.back_bore.units == ring.back_bore
    and written.front_bore.units != written.back_bore.units
    and written.length.units == ring.length
    and describes_limits(written.length_tolerance, ring.length_tolerance)
}

spec fn describes_limits(written: Limits?, given: Tolerance?) -> Bool {
  stated = written else return given is none
  given is some(wanted)
    and stated.upper.units == wanted.upper
    and stated.lower.units == wanted.lower
}

spec fn describes_items(written: [Reference], known: Register, items: [Item]) -> Bool {
  written.size == items.size
    and every at, item in items { describes_item(written[at], known, item) }
}

spec fn describes_item(written: Reference, known: Register, item: Item) -> Bool {
  names(written, known, item.use)
    and (written.position is none) == (item.position is none)
    and (written.position?.units else 0) == (item.position else 0)
}

// The entry that's named, turned the way that's said, is this lens.
spec fn names_lens(written: Reference, known: Register, member: Lens) -> Bool {
  any use: Use {
    names(written, known, use) and register.is_exactly(use, known.parts, part.of_lens(member))
  }
}

spec fn names(written: Reference, known: Register, use: Use) -> Bool {
  use.index < known.parts.size
    and written.part == known.number(use.index)
    and written.reversed == use.is_reversed
}

// However many parts are added, an entry stands for the same part, under the same number.
proof fn an_entry_keeps_its_meaning(
  written: Entry,
  index: Size,
  before: Register,
  after: Register,
) {
  require describes_part(written, before, index), register.extends(after.parts, before.parts)
  claim describes_part(written, after, index)
}

// Writing

pub fn encode(saved: Catalog) -> Text {
  claim holds(result, saved)

  json.pretty(json.encode(file_of(saved))) + "\n"
}

fn file_of(saved: Catalog) -> File {
  claim describes(result, saved)

  known = saved.register
  File {
    parts: List.filled_by(known.parts.size, index => entry(known, index)),
    assemblies: saved.assemblies.map((design, items) => Assembly {
      design,
      items: items.map(item => reference(known, item.use, item.position)),
    }),
  }
}

fn entry(known: Register, index: Size) -> Entry {
  claim describes_part(result, known, index)

  number = known.number(index)
  match known.parts[index] {
    :optic(optic) if optic.lenses.size == 1 => :lens(lens_entry(number, optic.first_lens()))
    :optic(optic) => :group(GroupEntry {
      number,
      lenses: optic.lenses.map(member => reference(known, known.find_member(member), none)),
    })
    :ring(ring) if ring.is_tapered() => :taper(TaperEntry {
      number,
      diameter: Millimeters.units(ring.diameter),
      front_bore: Millimeters.units(ring.front_bore),
      back_bore: Millimeters.units(ring.back_bore),
      length: Millimeters.units(ring.length),
      length_tolerance: limits(ring.length_tolerance),
    })
    :ring(ring) => :spacer(SpacerEntry {
      number,
      diameter: Millimeters.units(ring.diameter),
      bore: Millimeters.units(ring.front_bore),
      length: Millimeters.units(ring.length),
      length_tolerance: limits(ring.length_tolerance),
    })
  }
}

fn lens_entry(number: Str, single: Lens) -> LensEntry {
  LensEntry {
    number,
    glass: single.glass,
    diameter: Millimeters.units(single.diameter()),
    center_thickness: Millimeters.units(single.thickness),
    center_thickness_tolerance: limits(single.thickness_tolerance),
    edge_thickness: Millimeters.units(single.listed_edge_thickness()),
    front: face_entry(single.front),
    back: face_entry(single.back),
  }
}

fn face_entry(face: Face) -> FaceEntry {
  radius = face.curve.radius
  FaceEntry {
    shape: if radius > 0 { :convex } else if radius < 0 { :concave } else { :flat },
    radius: if radius == 0 { none } else { Millimeters.units(radius.abs()) },
    radius_tolerance: limits(face.radius_tolerance),
    diameter: Millimeters.units(face.curve.diameter),
    diameter_tolerance: limits(face.diameter_tolerance),
  }
}

fn limits(given: Tolerance?) -> Limits? {
  Tolerance { upper, lower } = try given
  Limits { upper: Millimeters.units(upper), lower: Millimeters.units(lower) }
}

fn reference(known: Register, use: Use, position: Length?) -> Reference {
  Reference {
    part: known.number(use.index),
    reversed: use.is_reversed,
    position: position.map(at => Millimeters.units(at)),
  }
}

// Reading

pub data Damaged { reason: Text }

// Refuses a file that doesn't agree with itself. To go on from one that has had a part deleted
// could give a number a second meaning, and a list that doesn't restack would make a wrong
// instrument.
pub fn decode(contents: [u8]) -> Catalog {
  claim if succeeds { holds(json.unmarked(contents), result) }

  file = json.decode_saved<File>(contents) catch e { fail Damaged { reason: "{e}" } }
  read_file(file)
}

fn read_file(file: File) -> Catalog {
  claim if succeeds { describes(file, result) }

  var loaded = Catalog(read_parts(file.parts))
  for saved in file.assemblies {
    is_intact = read_items(loaded.register, saved.items) is some(items)
      and loaded.restore(saved.design, items)
    if not is_intact {
      fail Damaged { reason: "the assembly \"{saved.design}\" isn't consistent" }
    }
  }

  loaded
}

fn read_parts(entries: [Entry]) -> Register {
  claim if succeeds { describes_parts(entries, result) }

  var known = Register.new()
  for index, saved in entries {
    // The register holds just the entries that have been read.
    invariant describes_parts(entries[..index], known)

    spec before = known
    is_intact = read_part(known, saved) is some(found)
      and found.can_be_made()
      and known.restore(found)
      and entry(known, index) == saved
    if not is_intact {
      fail Damaged { reason: "entry {index + 1} of its parts isn't consistent" }
    }

    prove every done in 0..index { describes_part(entries[done], known, done) } by {
      an_entry_keeps_its_meaning(entries[done], done, before, known)
    }
  }

  known
}

// What this skips or can't read is noticed when `read_parts` writes the part again and compares.
fn read_part(known: Register, saved: Entry) -> Part? {
  match saved {
    :lens(single) => part.of_lens(Lens {
      glass: try Glass.of(single.glass),
      front: try read_face(single.front),
      back: try read_face(single.back),
      thickness: try Extent.of(single.center_thickness.units),
      thickness_tolerance: read_limits(single.center_thickness_tolerance),
    })
    :group(group) => {
      lenses = group.lenses.filter_map(member => read_member(known, member))
      if lenses.is_empty() { none } else { :optic(Element { lenses }) }
    }
    :spacer(spacer) => :ring(Ring {
      diameter: try Extent.of(spacer.diameter.units),
      front_bore: try Extent.of(spacer.bore.units),
      back_bore: try Extent.of(spacer.bore.units),
      length: try Extent.of(spacer.length.units),
      length_tolerance: read_limits(spacer.length_tolerance),
    })
    :taper(taper) => :ring(Ring {
      diameter: try Extent.of(taper.diameter.units),
      front_bore: try Extent.of(taper.front_bore.units),
      back_bore: try Extent.of(taper.back_bore.units),
      length: try Extent.of(taper.length.units),
      length_tolerance: read_limits(taper.length_tolerance),
    })
  }
}

fn read_face(saved: FaceEntry) -> Face? {
  size = try Extent.of((saved.radius else 0).units)
  radius = if saved.shape is :concave { -size } else { size }
  diameter = try Extent.of(saved.diameter.units)
  if diameter == 0 or not curve.fits_on_sphere(radius, diameter) { return none }
  Face {
    curve: Curve { radius, diameter },
    radius_tolerance: read_limits(saved.radius_tolerance),
    diameter_tolerance: read_limits(saved.diameter_tolerance),
  }
}

fn read_limits(saved: Limits?) -> Tolerance? {
  upper = try Length.of((try saved).upper.units)
  lower = try Length.of((try saved).lower.units)
  if lower <= upper { Tolerance { upper, lower } } else { none }
}

fn read_member(known: Register, saved: Reference) -> Lens? {
  :optic(optic) = known.get(try read_use(known, saved)) else return none
  optic.first_lens()
}

fn read_items(known: Register, saved: [Reference]) -> List<Item>? {
  claim if result is some(items) { describes_items(saved, known, items) }

  var items = List<Item>()
  for item in saved { items.push(try read_item(known, item)) }
  items
}

fn read_item(known: Register, saved: Reference) -> Item? {
  use = try read_use(known, saved)
  position = saved.position else return Item { use, position: none }
  Item { use, position: try Length.of(position.units) }
}

fn read_use(known: Register, saved: Reference) -> Use? {
  Use { index: try known.index_of(saved.part), is_reversed: saved.reversed }
}
