// The shared parts, and each design's assembly list.
import ./assembly { Item, lists }
import ./length { Length }
import ./part { Part }
import ./register { Register }
import ./stack { Stack }

pub type Catalog { pub readonly register: Register, pub readonly assemblies: Map<Text, List<Item>> }
  // Every list restacks, whether it comes from this run or from a file.
  claim every _, items in @assemblies { assembly.restacks(items, @register.parts) }

pub fn Catalog.new(take register: Register = Register.new()) -> Catalog {
  Catalog { register, assemblies: Map() }
}

// Puts back a list that was saved. Returns false if it doesn't restack, or if its name is taken.
pub fn Catalog.restore(edit self, name: Str, take items: List<Item>) -> Bool {
  claim result
    == (assembly.restacks(old items, @register.parts) and not (old @assemblies).has(name))
  claim identical(@register, old @register)
  claim if result {
    @assemblies.entry_list()
      == (old @assemblies).entry_list() + [MapEntry { key: name, value: old items }]
  }

  if @assemblies.has(name) or not assembly.is_consistent(items, @register) { return false }
  @assemblies[name] = items
  true
}

fn part_at(design: Stack, at: Size) -> Part {
  require at < design.elements.size + design.rings.size
  claim result.can_be_made()

  if at % 2 == 0 { :optic(design.elements[at / 2].element) } else { :ring(design.rings[at / 2]) }
}

fn position_at(design: Stack, at: Size) -> Length? {
  require at < design.elements.size + design.rings.size

  if at % 2 == 0 { design.surfaces[design.elements[at / 2].first].position } else { none }
}

pub spec fn Catalog.has_list_of(self, name: Str, design: Stack) -> Bool {
  @assemblies.get(name) is some(items) and lists(items, @register.parts, design)
}

// Adds a design, in place of any that had this name. Parts that only the old one used are kept,
// since the workshop may have made them.
pub fn Catalog.record(edit self, name: Str, design: Stack) {
  claim @has_list_of(name, design)
  claim register.extends(@register.parts, old @register.parts)
  claim every other: Text {
    other == name or @assemblies.get(other) == (old @assemblies).get(other)
  }

  items = list_items(edit @register, design)
  proof assembly.a_design_restacks(items, @register.parts, design)
  prove every _, earlier in @assemblies { assembly.restacks(earlier, @register.parts) } by {
    assembly.new_parts_change_no_list(earlier, @register.parts, old @register.parts)
  }

  @assemblies[name] = items
}

fn list_items(edit known: Register, design: Stack) -> List<Item> {
  claim lists(result, known.parts, design) and register.extends(known.parts, old known.parts)

  var items = List<Item>()
  for at in 0..design.elements.size + design.rings.size {
    invariant items.size == at and register.extends(known.parts, old known.parts)
    invariant every done, item in items {
      register.stands_for(item.use, known.parts, part_at(design, done))
        and item.position == position_at(design, done)
    }

    wanted = part_at(design, at)
    enter_lenses(edit known, wanted)
    items.push(Item { use: known.enter(wanted), position: position_at(design, at) })
  }

  items
}

// The lenses of a cemented group are parts too, and get their numbers before it does.
fn enter_lenses(edit known: Register, wanted: Part) {
  proved require wanted.can_be_made()
  claim register.extends(known.parts, old known.parts)

  :optic(optic) = wanted else return
  for lens in optic.lenses { _ = known.enter(part.of_lens(lens)) }
}
