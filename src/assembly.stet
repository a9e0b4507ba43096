// A design's assembly list, and what the workshop gets when it stacks the parts that are listed.
import ./length { Length, micrometer }
import ./lens { Lens }
import ./part { Part }
import ./register { Use }
import ./ring { Ring }
import ./stack { Stack, depth }

// A lens or a group has the designed position of its front vertex. A ring has none.
pub data Item { use: Use, position: Length? }

// The item's lenses from front to back, once it's turned the way that the list says.
spec fn lenses_of(item: Item, parts: [Part]) -> [Lens] {
  :optic(optic) = parts.get(item.use.index) else return []
  if item.use.is_reversed {
    optic.lenses.reversed().map(lens => lens.reversed())
  } else {
    optic.lenses
  }
}

spec fn ring_of(item: Item, parts: [Part]) -> Ring? {
  :spacer(spacer) = parts.get(item.use.index) else return none
  spacer
}

// Stacks the listed parts, going by their own dimensions and not by the list's positions. Returns
// where that puts the front vertex of the element that's behind this many rings.
spec fn restacked(items: [Item], parts: [Part], rings: Int) -> Int {
  if rings <= 0 or 2 * rings >= items.size { return 0 }
  front = lenses_of(items[2 * rings - 2], parts)
  back = lenses_of(items[2 * rings], parts)
  spacer = ring_of(items[2 * rings - 1], parts) else return 0
  if front.size == 0 or back.size == 0 { return 0 }
  restacked(items, parts, rings - 1) + depth(front) + spacer.air_gap(front[front.size - 1], back[0])
}

// The items are the stack's elements from front to back, with its rings between them.
pub spec fn lists(items: [Item], parts: [Part], design: Stack) -> Bool {
  items.size == design.elements.size + design.rings.size
    and every i, placed in design.elements {
      register.stands_for(items[2 * i].use, parts, :optic(placed.element))
        and items[2 * i].position == design.surfaces[placed.first].position
    }
    and every i, spacer in design.rings {
      register.stands_for(items[2 * i + 1].use, parts, :spacer(spacer))
        and items[2 * i + 1].position is none
    }
}

// Stacking the catalog's parts as a design's list says puts every real surface where it was
// designed.
pub proof fn listed_parts_restack_as_designed(items: [Item], parts: [Part], design: Stack) {
  require lists(items, parts, design)
  claim every i, placed in design.elements {
    lenses_of(items[2 * i], parts) == placed.element.lenses
      and every k in 0..=placed.element.lenses.size {
        stack.is_in_place(
          restacked(items, parts, i) + depth(lenses_of(items[2 * i], parts)[..k]),
          design.surfaces,
          placed.first + k,
        )
      }
  }

  prove every i in 0..design.elements.size {
    restacked(items, parts, i) == stack.restacked(design.elements, design.rings[..i])
  } by {
    restacks_like_the_stack(items, parts, design, i)
  }

  prove every i, placed in design.elements {
    lenses_of(items[2 * i], parts) == placed.element.lenses
  }
}

proof fn restacks_like_the_stack(items: [Item], parts: [Part], design: Stack, rings: Int) {
  require lists(items, parts, design), 0 <= rings <= design.rings.size
  claim restacked(items, parts, rings) == stack.restacked(design.elements, design.rings[..rings])

  if rings > 0 {
    restacks_like_the_stack(items, parts, design, rings - 1)
    prove lenses_of(items[2 * rings - 2], parts) == design.elements[rings - 1].element.lenses
    prove lenses_of(items[2 * rings], parts) == design.elements[rings].element.lenses
    prove ring_of(items[2 * rings - 1], parts) == design.rings[rings - 1]
  }
}
