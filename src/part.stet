// Something that has a part number. It's equal to another only if every dimension, tolerance and
// glass is.
import ./element { Element }
import ./lens { Lens }
import ./ring { Ring }

pub type Part = optic(Element) | spacer(Ring)

pub fn of_lens(lens: Lens) -> Part { :optic(Element { lenses: [lens] }) }

pub fn Part.reversed(self) -> Part {
  match self {
    :optic(optic) => :optic(optic.reversed())
    :spacer(_) => self
  }
}

pub fn Part.can_be_made(self) -> Bool {
  match self {
    :optic(optic) => optic.can_be_made()
    :spacer(spacer) => spacer.can_be_made()
  }
}

pub proof fn reversing_twice_changes_nothing(part: Part) {
  claim part.reversed().reversed() == part
}
