// Something that has a part number. Two are the same part if they're equal once they're normalized,
// one way round or the other.
import ./element { Element }
import ./lens { Lens }
import ./ring { Ring }

pub type Part = optic(Element) | ring(Ring)

pub fn of_lens(lens: Lens) -> Part { :optic(Element { lenses: [lens] }) }

pub fn Part.reversed(self) -> Part {
  match self {
    :optic(optic) => :optic(optic.reversed())
    :ring(ring) => :ring(ring.reversed())
  }
}

pub fn Part.normalized(self) -> Part {
  match self {
    :optic(optic) => :optic(Element { lenses: optic.lenses.map(lens => lens.normalized()) })
    :ring(_) => self
  }
}

pub fn Part.can_be_made(self) -> Bool {
  match self {
    :optic(optic) => optic.can_be_made()
    :ring(ring) => ring.can_be_made()
  }
}

pub proof fn reversing_twice_changes_nothing(part: Part) {
  claim part.reversed().reversed() == part
}

pub proof fn normalizing_works_either_way_round(part: Part) {
  claim part.reversed().normalized() == part.normalized().reversed()
}
