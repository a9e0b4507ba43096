// Something that has a part number. It's equal to another only if every dimension, tolerance and
// glass is.
import ./element { Element }
import ./lens { Lens }
import ./ring { Ring }

pub type Part = optic(Element) | spacer(Ring)

pub fn of_lens(lens: Lens) -> Part { :optic(Element { lenses: [lens] }) }

pub fn Part.reversed(self) -> Part {
  match self {
    :optic(optic) => :optic(optic.reversed())
    :spacer(_) => self
  }
}

pub proof fn reversing_twice_changes_nothing(part: Part) {
  claim part.reversed().reversed() == part
}
