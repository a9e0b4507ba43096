// The shared parts, and each design's assembly list.
import ./length { Length }
import ./part { Part }
import ./register { Register, Use }
import ./stack { Stack }

// A lens or a group has the designed position of its front vertex. A ring has none.
pub data Item { use: Use, position: Length? }

pub data Catalog { register: Register = Register.new(), assemblies: Map<Text, List<Item>> = Map() }

// The items are the stack's elements from front to back, with its rings between them.
spec fn lists(items: [Item], parts: [Part], design: Stack) -> Bool {
  items.size == design.elements.size + design.rings.size
    and every i, placed in design.elements {
      register.stands_for(items[2 * i].use, parts, :optic(placed.element))
    }
    and every i, spacer in design.rings {
      register.stands_for(items[2 * i + 1].use, parts, :spacer(spacer))
    }
}

fn part_at(design: Stack, at: Size) -> Part {
  require at < design.elements.size + design.rings.size
  claim result.can_be_made()

  if at % 2 == 0 { :optic(design.elements[at / 2].element) } else { :spacer(design.rings[at / 2]) }
}

// Adds a design, in place of any that had this name. Parts that only the old one used are kept,
// since the workshop may have made them.
pub fn Catalog.record(edit self, name: Str, design: Stack) {
  claim @assemblies.get(name) is some(items) and lists(items, @register.parts, design)
  claim register.extends(@register.parts, old @register.parts)
  claim every other: Text {
    other == name or @assemblies.get(other) == (old @assemblies).get(other)
  }

  @assemblies[name] = list_items(edit @register, design)
}

fn list_items(edit known: Register, design: Stack) -> List<Item> {
  claim lists(result, known.parts, design) and register.extends(known.parts, old known.parts)

  var items = List<Item>()
  for at in 0..design.elements.size + design.rings.size {
    invariant items.size == at and register.extends(known.parts, old known.parts)
    invariant every done, item in items {
      register.stands_for(item.use, known.parts, part_at(design, done))
    }

    wanted = part_at(design, at)
    enter_lenses(edit known, wanted)
    position: Length? = if at % 2 == 0 {
      design.surfaces[design.elements[at / 2].first].position
    } else {
      none
    }

    items.push(Item { use: known.enter(wanted), position })
  }

  items
}

// The lenses of a cemented group are parts too, and get their numbers before it does.
fn enter_lenses(edit known: Register, wanted: Part) {
  proved require wanted.can_be_made()
  claim register.extends(known.parts, old known.parts)

  :optic(optic) = wanted else return
  for lens in optic.lenses { _ = known.enter(part.of_lens(lens)) }
}
