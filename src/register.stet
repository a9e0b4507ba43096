// Gives each distinct part a number, which it keeps for good.
import ./element { Element }
import ./lens { Face, Lens }
import ./part { Part }

// A saved catalog may give a rim's tolerance on just one face, or a radius tolerance on a flat, and
// so have one part under several numbers. Its entries are kept as they were written, and the lowest
// is the one that's used.
pub type Register {
  pub readonly parts: List<Part> = [],  // Each is the way round that it was first seen.
  indexes: Map<Part, Size> = Map(),
  lowest: Map<Part, Size> = Map(),  // The keys are normalized.
}
  claim every index, part in @parts { @indexes.get(part) == index }
  claim every part, index in @indexes { index < @parts.size and @parts[index] == part }

  claim every index, part in @parts {
    @lowest.get(part.normalized()) is some(first) and first <= index
  }
  claim every part, index in @lowest { index < @parts.size and @parts[index].normalized() == part }

  claim every part in @parts { part.can_be_made() }

  // No entry is here twice, either way round.
  claim every i in 0..@parts.size {
    every j in 0..@parts.size {
      if @parts[i] == @parts[j] or @parts[i] == @parts[j].reversed() { i == j }
    }
  }

// One of the register's parts, and which way round it goes. A symmetric part is never reversed.
pub data Use { index: Size, is_reversed: Bool }

// The entry, turned as the use says, is this part.
pub spec fn stands_for(use: Use, parts: [Part], wanted: Part) -> Bool {
  use.index < parts.size
    and parts[use.index].normalized()
      == if use.is_reversed { wanted.normalized().reversed() } else { wanted.normalized() }
}

// It also has each tolerance written on the same faces.
pub spec fn is_exactly(use: Use, parts: [Part], wanted: Part) -> Bool {
  use.index < parts.size
    and parts[use.index] == if use.is_reversed { wanted.reversed() } else { wanted }
}

// Every part in `before` is still there, with the same number.
pub spec fn extends(parts: [Part], before: [Part]) -> Bool {
  before.size <= parts.size and every index, kept in before { parts[index] == kept }
}

pub fn Register.new() -> Register { Register {} }

fn Register.find_exactly(self, wanted: Part) -> Use? {
  claim if result is some(use) { is_exactly(use, @parts, wanted) }
  claim if result is none { not @parts.has(wanted) and not @parts.has(wanted.reversed()) }

  if @indexes.get(wanted) is some(index) { return Use { index, is_reversed: false } }
  Use { index: try @indexes.get(wanted.reversed()), is_reversed: true }
}

// Finds a lens of one of the register's groups.
pub fn Register.find_member(self, member: Lens) -> Use {
  claim is_exactly(result, @parts, part.of_lens(member))

  @find_exactly(part.of_lens(member)) else panic("a group's lenses are entered before it")
}

// Finds the lowest entry that stands for the part.
fn Register.find(self, wanted: Part) -> Use? {
  claim if result is some(use) { stands_for(use, @parts, wanted) }
  claim every other: Use {
    if stands_for(other, @parts, wanted) { result is some(use) and use.index <= other.index }
  }

  key = wanted.normalized()
  forward = @lowest.get(key)
  if @lowest.get(key.reversed()) is some(index) and index < (forward else @parts.size) {
    return Use { index, is_reversed: true }
  }

  Use { index: try forward, is_reversed: false }
}

// Finds the part, or adds it if it's new.
pub fn Register.enter(edit self, wanted: Part) -> Use {
  proved require wanted.can_be_made()
  claim stands_for(result, @parts, wanted) and extends(@parts, old @parts)

  // A part that's here already gets no new number, and the lowest of those that it has.
  claim every other: Use {
    if stands_for(other, old @parts, wanted) {
      result.index <= other.index and @parts == old @parts
    }
  }

  if @find(wanted) is some(use) { return use }
  entry = @new_entry(wanted)
  proof part.normalizing_works_either_way_round(entry)
  prove not @lowest.has(entry.reversed().normalized())
  Use { index: @add(entry), is_reversed: false }
}

// A group is made of the entries that its lenses have, as they're written. Any other lens is new,
// and is normalized.
fn Register.new_entry(self, wanted: Part) -> Part {
  claim result.normalized() == wanted.normalized()

  :optic(optic) = wanted else return wanted
  :optic(Element { lenses: optic.lenses.map(lens => @as_entered(lens) else lens.normalized()) })
}

fn Register.as_entered(self, lens: Lens) -> Lens? {
  claim if result is some(found) { found.normalized() == lens.normalized() }

  :optic(optic) = @get(try @find(part.of_lens(lens))) else panic("only a lens stands for a lens")
  optic.first_lens()
}

// Puts back an entry that was saved. Returns false if there's one just like it.
pub fn Register.restore(edit self, take saved: Part) -> Bool {
  proved require saved.can_be_made()
  claim @parts == if result { old @parts + [old saved] } else { old @parts }

  if @find_exactly(saved) is not none { return false }
  _ = @add(saved)
  true
}

fn Register.add(edit self, take entry: Part) -> Size {
  proved require entry.can_be_made() and not @parts.has(entry) and not @parts.has(entry.reversed())
  claim result == (old @parts).size and @parts == old @parts + [old entry]

  index = @parts.size
  _ = @lowest.get_or_insert(entry.normalized(), index)
  @indexes[entry] = index
  @parts.push(entry)
  index
}

// The part as it goes into an assembly.
pub fn Register.get(self, use: Use) -> Part {
  require use.index < @parts.size

  if use.is_reversed { @parts[use.index].reversed() } else { @parts[use.index] }
}

// The digits alone tell parts apart. The letter is for people: a lens, group, spacer or taper.
pub fn Register.number(self, index: Size) -> Text {
  require index < @parts.size

  letter = match @parts[index] {
    :optic(optic) => if optic.lenses.size == 1 { "L" } else { "G" }
    :ring(ring) => if ring.is_tapered() { "T" } else { "S" }
  }

  "{letter}-{(index + 1).zero_pad(4)}"
}

pub fn Register.index_of(self, number: Str) -> Size? {
  ordinal = try (try number.cut('-').1).to_int()
  if 1 <= ordinal <= @parts.size and @number(ordinal - 1) == number { ordinal - 1 } else { none }
}

pub proof fn no_two_parts_have_one_number(known: Register, a: Size, b: Size) {
  require a < known.parts.size, b < known.parts.size
  claim if known.number(a) == known.number(b) { a == b }

  int_reads_back(a + 1, 4)  // The digits give the index back,
  int_reads_back(b + 1, 4)  // however many of them there are.
}

// Said without `reversed` or `normalized`: two lenses with one number have the same glass,
// thickness and faces.
pub proof fn lenses_that_share_a_number_match(
  parts: [Part],
  a: Lens,
  a_use: Use,
  b: Lens,
  b_use: Use,
) {
  require stands_for(a_use, parts, part.of_lens(a)), stands_for(b_use, parts, part.of_lens(b))
  require a_use.index == b_use.index
  claim a.glass == b.glass
    and a.thickness == b.thickness
    and a.thickness_tolerance == b.thickness_tolerance
  claim if a_use.is_reversed == b_use.is_reversed {
    has_faces(a, b.front, b.back)
  } else {
    has_faces(a, b.back, b.front)
  }
}

// And the other way: whatever entry stands for a lens does so wherever its rim's tolerance is
// given, and whatever radius tolerance its flats have.
pub proof fn lenses_that_match_share_a_number(parts: [Part], use: Use, a: Lens, b: Lens) {
  require b == Lens { ..a, front: b.front, back: b.back }, has_faces(a, b.front, b.back)
  require not a.has_rim_conflict()
  claim stands_for(use, parts, part.of_lens(a)) == stands_for(use, parts, part.of_lens(b))
}

// The lens has these faces, except that a single rim's tolerance may be on either, or on both.
spec fn has_faces(single: Lens, front: Face, back: Face) -> Bool {
  if not (has_curve(single.front, front) and has_curve(single.back, back)) { return false }
  own = [single.front.diameter_tolerance, single.back.diameter_tolerance]
  given = [front.diameter_tolerance, back.diameter_tolerance]
  if front.curve.diameter != back.curve.diameter { return own == given }
  (every limits in own { limits is none or given.has(limits) })
    and every limits in given { limits is none or own.has(limits) }
}

// The faces have one curve, and one tolerance of its radius unless it's flat.
spec fn has_curve(face: Face, other: Face) -> Bool {
  face.curve == other.curve
    and (face.curve.radius == 0 or face.radius_tolerance == other.radius_tolerance)
}
