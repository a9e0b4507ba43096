// Gives each distinct part a number, which it keeps for good.
import ./lens { Lens }
import ./part { Part }

pub type Register {
  pub readonly parts: List<Part> = [],  // Each is the way round that it was first seen.
  indexes: Map<Part, Size> = Map(),
}
  claim every index, part in @parts { @indexes.get(part) == index }
  claim every part, index in @indexes { index < @parts.size and @parts[index] == part }

  claim every part in @parts { part.can_be_made() }

  // No part is here twice, either way round.
  claim every i in 0..@parts.size {
    every j in 0..@parts.size {
      if @parts[i] == @parts[j] or @parts[i] == @parts[j].reversed() { i == j }
    }
  }

// One of the register's parts, and which way round it goes. A symmetric part is never reversed.
pub data Use { index: Size, is_reversed: Bool }

pub spec fn stands_for(use: Use, parts: [Part], wanted: Part) -> Bool {
  use.index < parts.size
    and parts[use.index] == if use.is_reversed { wanted.reversed() } else { wanted }
}

// Every part in `before` is still there, with the same number.
pub spec fn extends(parts: [Part], before: [Part]) -> Bool {
  before.size <= parts.size and every index, kept in before { parts[index] == kept }
}

pub fn Register.new() -> Register { Register {} }

pub fn Register.find(self, wanted: Part) -> Use? {
  claim if result is some(use) { stands_for(use, @parts, wanted) }
  claim if result is none { not @parts.has(wanted) and not @parts.has(wanted.reversed()) }

  if @indexes.get(wanted) is some(index) { return Use { index, is_reversed: false } }
  Use { index: try @indexes.get(wanted.reversed()), is_reversed: true }
}

// Finds a lens of one of the register's groups.
pub fn Register.find_member(self, member: Lens) -> Use {
  claim stands_for(result, @parts, part.of_lens(member))

  @find(part.of_lens(member)) else panic("a group's lenses are entered before it")
}

// Finds the part, or adds it if it's new.
pub fn Register.enter(edit self, wanted: Part) -> Use {
  proved require wanted.can_be_made()
  claim stands_for(result, @parts, wanted) and extends(@parts, old @parts)

  if @find(wanted) is some(use) { return use }
  prove every known in @parts { wanted != known.reversed() }

  index = @parts.size
  @parts.push(wanted)
  @indexes[wanted] = index
  Use { index, is_reversed: false }
}

// The part as it goes into an assembly.
pub fn Register.get(self, use: Use) -> Part {
  require use.index < @parts.size

  if use.is_reversed { @parts[use.index].reversed() } else { @parts[use.index] }
}

// The digits alone tell parts apart. The letter is for people: a lens, a group or a spacer.
pub fn Register.number(self, index: Size) -> Text {
  require index < @parts.size

  letter = match @parts[index] {
    :optic(optic) => if optic.lenses.size == 1 { "L" } else { "G" }
    :spacer(_) => "S"
  }

  "{letter}-{(index + 1).zero_pad(4)}"
}

pub fn Register.index_of(self, number: Str) -> Size? {
  ordinal = try (try number.cut('-').1).to_int()
  if 1 <= ordinal <= @parts.size and @number(ordinal - 1) == number { ordinal - 1 } else { none }
}

pub proof fn no_two_parts_have_one_number(known: Register, a: Size, b: Size) {
  require a < known.parts.size, b < known.parts.size
  claim if known.number(a) == known.number(b) { a == b }

  int_reads_back(a + 1, 4)  // The digits give the index back,
  int_reads_back(b + 1, 4)  // however many of them there are.
}

// Said without `reversed`: two lenses with one number have the same glass, thickness and faces.
pub proof fn lenses_that_share_a_number_match(
  parts: [Part],
  a: Lens,
  a_use: Use,
  b: Lens,
  b_use: Use,
) {
  require stands_for(a_use, parts, part.of_lens(a)), stands_for(b_use, parts, part.of_lens(b))
  require a_use.index == b_use.index
  claim a.glass == b.glass
    and a.thickness == b.thickness
    and a.thickness_tolerance == b.thickness_tolerance
  claim if a_use.is_reversed == b_use.is_reversed {
    a.front == b.front and a.back == b.back
  } else {
    a.front == b.back and a.back == b.front
  }
}
