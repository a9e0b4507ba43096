// A design's assembly list, and what the workshop gets when it stacks the parts that are listed.
import ./element { Element }
import ./length { Length, micrometer }
import ./lens { Lens }
import ./part { Part }
import ./register { Register, Use }
import ./ring { Ring }
import ./stack { Stack, depth }

// A lens or a group has the designed position of its front vertex. A ring has none.
pub data Item { use: Use, position: Length? }

// The item's lenses from front to back, once it's turned the way that the list says.
spec fn lenses_of(item: Item, parts: [Part]) -> [Lens] {
  :optic(optic) = parts.get(item.use.index) else return []
  if item.use.is_reversed {
    optic.lenses.reversed().map(lens => lens.reversed())
  } else {
    optic.lenses
  }
}

spec fn ring_of(item: Item, parts: [Part]) -> Ring? {
  :ring(ring) = parts.get(item.use.index) else return none
  if item.use.is_reversed { ring.reversed() } else { ring }
}

// Stacks the listed parts, going by their own dimensions and not by the list's positions. Returns
// where that puts the front vertex of the element that's behind this many rings.
spec fn restacked(items: [Item], parts: [Part], rings: Int) -> Int {
  if rings <= 0 or 2 * rings >= items.size { return 0 }
  front = lenses_of(items[2 * rings - 2], parts)
  back = lenses_of(items[2 * rings], parts)
  ring = ring_of(items[2 * rings - 1], parts) else return 0
  if front.size == 0 or back.size == 0 { return 0 }
  restacked(items, parts, rings - 1) + depth(front) + ring.air_gap(front[front.size - 1], back[0])
}

// The item is a lens or a group, and restacking puts it at its listed position.
spec fn lands_where_listed(items: [Item], parts: [Part], rings: Int) -> Bool {
  0 <= 2 * rings < items.size
    and lenses_of(items[2 * rings], parts).size > 0
    and items[2 * rings].position is some(listed)
    and -micrometer / 2 < restacked(items, parts, rings) - listed <= micrometer / 2
}

// The item is a ring that can go between its neighbors.
spec fn is_ring_between(items: [Item], parts: [Part], at: Int) -> Bool {
  if not (0 < at < items.size - 1) { return false }
  front = lenses_of(items[at - 1], parts)
  back = lenses_of(items[at + 1], parts)
  front.size > 0
    and back.size > 0
    and items[at].position is none
    and ring_of(items[at], parts) is some(ring)
    and ring.goes_between(front[front.size - 1], back[0])
}

// Elements and rings take turns, and stacking them puts each element where the list says it is.
pub spec fn restacks(items: [Item], parts: [Part]) -> Bool {
  items.size % 2 == 1
    and every rings in 0..=items.size / 2 { lands_where_listed(items, parts, rings) }
    and every rings in 0..items.size / 2 { is_ring_between(items, parts, 2 * rings + 1) }
}

// Checks a list that was read from a file.
pub fn is_consistent(items: [Item], known: Register) -> Bool {
  claim result == restacks(items, known.parts)

  if items.size % 2 == 0 or not items[0].is_listed_at(0) { return false }
  var front = look_up_element(items[0], known) else return false
  var position = i128(0)
  for passed in 0..items.size / 2 {
    invariant position == restacked(items, known.parts, passed)
    invariant front.lenses == lenses_of(items[2 * passed], known.parts)
    invariant every done in 0..=passed { lands_where_listed(items, known.parts, done) }
    invariant every done in 0..passed { is_ring_between(items, known.parts, 2 * done + 1) }

    between = items[2 * passed + 1]
    ring = look_up_ring(between, known) else return false
    behind = items[2 * passed + 2]
    back = look_up_element(behind, known) else return false
    if between.position is not none or not ring.goes_between(front.last_lens(), back.first_lens()) {
      return false
    }

    position += front.lenses.sum(lens => i128(lens.thickness))
      + ring.air_gap(front.last_lens(), back.first_lens())
    if not behind.is_listed_at(position) { return false }
    front = back
  }

  true
}

fn look_up_element(item: Item, known: Register) -> Element? {
  claim if result is some(optic) { optic.lenses == lenses_of(item, known.parts) }
  claim if result is none { lenses_of(item, known.parts).size == 0 }

  :optic(optic) = known.parts.get(item.use.index) else return none
  if item.use.is_reversed { optic.reversed() } else { optic }
}

fn look_up_ring(item: Item, known: Register) -> Ring? {
  claim result == ring_of(item, known.parts)

  :ring(ring) = known.parts.get(item.use.index) else return none
  if item.use.is_reversed { ring.reversed() } else { ring }
}

fn Item.is_listed_at(self, position: i128) -> Bool {
  @position is some(listed) and listed - micrometer / 2 < position <= listed + micrometer / 2
}

// The items are the stack's elements from front to back, with its rings between them.
pub spec fn lists(items: [Item], parts: [Part], design: Stack) -> Bool {
  items.size == design.elements.size + design.rings.size
    and every i, placed in design.elements {
      register.stands_for(items[2 * i].use, parts, :optic(placed.element))
        and items[2 * i].position == design.surfaces[placed.first].position
    }
    and every i, ring in design.rings {
      register.stands_for(items[2 * i + 1].use, parts, :ring(ring))
        and items[2 * i + 1].position is none
    }
}

// They differ at most in which faces give a rim's tolerance, and in a flat's radius tolerance.
spec fn are_alike(lenses: [Lens], others: [Lens]) -> Bool {
  lenses.size == others.size
    and every k, lens in lenses { lens.normalized() == others[k].normalized() }
}

proof fn listed_lenses_are_as_designed(items: [Item], parts: [Part], design: Stack, i: Int) {
  require lists(items, parts, design), 0 <= i < design.elements.size
  claim are_alike(lenses_of(items[2 * i], parts), design.elements[i].element.lenses)
}

proof fn alike_lenses_are_as_deep(lenses: [Lens], others: [Lens], count: Int) {
  require are_alike(lenses, others), 0 <= count <= lenses.size
  claim depth(lenses[..count]) == depth(others[..count])

  if count > 0 { alike_lenses_are_as_deep(lenses, others, count - 1) }
}

// Stacking the catalog's parts as a design's list says puts every real surface where it was
// designed.
pub proof fn listed_parts_restack_as_designed(items: [Item], parts: [Part], design: Stack) {
  require lists(items, parts, design)
  claim every i, placed in design.elements {
    are_alike(lenses_of(items[2 * i], parts), placed.element.lenses)
      and every k in 0..=placed.element.lenses.size {
        stack.rounds_to_designed_position(
          restacked(items, parts, i) + depth(lenses_of(items[2 * i], parts)[..k]),
          design.surfaces,
          placed.first + k,
        )
      }
  }

  prove every i in 0..design.elements.size {
    restacked(items, parts, i) == stack.restacked(design.elements, design.rings[..i])
  } by {
    restacks_like_the_stack(items, parts, design, i)
  }

  prove every i, placed in design.elements {
    are_alike(lenses_of(items[2 * i], parts), placed.element.lenses)
  } by {
    listed_lenses_are_as_designed(items, parts, design, i)
  }

  prove every i, placed in design.elements {
    every k in 0..=placed.element.lenses.size {
      depth(lenses_of(items[2 * i], parts)[..k]) == depth(placed.element.lenses[..k])
    }
  } by {
    alike_lenses_are_as_deep(lenses_of(items[2 * i], parts), placed.element.lenses, k)
  }
}

// So a list that this program makes is never refused for not restacking.
pub proof fn a_design_restacks(items: [Item], parts: [Part], design: Stack) {
  require lists(items, parts, design)
  claim restacks(items, parts)

  listed_parts_restack_as_designed(items, parts, design)
}

pub proof fn new_parts_change_no_list(items: [Item], parts: [Part], before: [Part]) {
  require restacks(items, before), register.extends(parts, before)
  claim restacks(items, parts)

  prove every rings in 0..=items.size / 2 {
    restacked(items, parts, rings) == restacked(items, before, rings)
  } by {
    same_parts_restack_alike(items, parts, before, rings)
  }
}

proof fn same_parts_restack_alike(items: [Item], parts: [Part], others: [Part], rings: Int) {
  require every item in items { parts.get(item.use.index) == others.get(item.use.index) }
  claim restacked(items, parts, rings) == restacked(items, others, rings)

  if rings > 0 { same_parts_restack_alike(items, parts, others, rings - 1) }
}

proof fn restacks_like_the_stack(items: [Item], parts: [Part], design: Stack, rings: Int) {
  require lists(items, parts, design), 0 <= rings <= design.rings.size
  claim restacked(items, parts, rings) == stack.restacked(design.elements, design.rings[..rings])

  if rings > 0 {
    restacks_like_the_stack(items, parts, design, rings - 1)
    listed_lenses_are_as_designed(items, parts, design, rings - 1)
    listed_lenses_are_as_designed(items, parts, design, rings)
    spec front = design.elements[rings - 1].element.lenses
    alike_lenses_are_as_deep(lenses_of(items[2 * rings - 2], parts), front, front.size)
    prove ring_of(items[2 * rings - 1], parts) == design.rings[rings - 1]
  }
}
