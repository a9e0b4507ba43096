// Checks the numbers that lenses and groups get against a plain list, starting from a catalog that
// was saved while each face had its own diameter tolerance, and a flat could have a radius
// tolerance. The list uses none of the program's code.
import random
import ../catalog_file
import ../catalog_text {
  SavedFace, SavedLens, catalog_json, compact, group_json, item_json, lens_json, list_json,
}
import ../samples { stack_of }
import ./designs { Allowance }

// A curve is so shallow that it changes no edge thickness. Its radius is signed as in a design.
data Side { radius: Int, width: Int, radius_allowance: Allowance, width_allowance: Allowance }
data Window { glass: Text, front: Side, back: Side }

// One window, or several that are cemented.
type Optic = List<Window>

fn Side.turned(self) -> Side { Side { ..self, radius: -@radius } }

fn turned_around(optic: [Window]) -> Optic {
  optic.reversed()
    .map(window => Window { ..window, front: window.back.turned(), back: window.front.turned() })
}

// The different tolerances that are given for the window's rim, if it has just one rim.
fn Window.rim_allowances(self) -> List<Allowance> {
  given = [@front.width_allowance, @back.width_allowance]
  Allowance.all.filter(one => @front.width == @back.width and one != :blank and given.has(one))
}

fn Side.as_ground(self, rim_allowances: [Allowance]) -> Side {
  Side {
    ..self,
    radius_allowance: if @radius == 0 { :blank } else { @radius_allowance },
    width_allowance: if rim_allowances is [only] { only } else { @width_allowance },
  }
}

fn Window.as_ground(self) -> Window {
  rim = @rim_allowances()
  Window { ..self, front: @front.as_ground(rim), back: @back.as_ground(rim) }
}

fn Side.as_front_face(self) -> SavedFace {
  SavedFace {
    radius: @radius,
    diameter: @width,
    radius_limits: @radius_allowance.limits,
    diameter_limits: @width_allowance.limits,
  }
}

fn Window.as_saved(self) -> SavedLens {
  SavedLens {
    glass: @glass,
    center: 5.0,
    edge: 5.0,
    front: @front.as_front_face(),
    back: @back.turned().as_front_face(),
  }
}

fn Side.row(self, material: Str) -> Text {
  "{@radius},{@width},5,{material},{@radius_allowance.cell},{@width_allowance.cell}"
}

data Shop {
  knows_twins: Bool = false,
  optics: List<Optic> = [],
  entries: List<Text> = [],
  lists: List<Text> = [],
}

fn Shop.as_understood(self, optic: [Window]) -> Optic {
  optic.map(window => if @knows_twins { window.as_ground() } else { window })
}

// Returns an item that names the first entry for this optic, after adding one if there's none.
fn Shop.item(edit self, optic: [Window], position: F64? = none) -> Text {
  wanted = @as_understood(optic)
  letter = if optic.size == 1 { "L" } else { "G" }
  for index, saved in @optics {
    known = @as_understood(saved)
    if known == wanted or turned_around(known) == wanted {
      return item_json("{letter}-{(index + 1).zero_pad(4)}", known != wanted, position)
    }
  }

  var members = List<Text>()
  if optic.size > 1 {
    for window in optic { members.push(@item([window])) }
  }

  @optics.push(wanted)
  number = "{letter}-{@optics.size.zero_pad(4)}"
  @entries.push(
    if optic.size == 1 {
      lens_json(number, wanted[0].as_saved())
    } else {
      group_json(number, members)
    }
  )

  @item(optic, position)
}

// Adds a design that has just this optic, and returns the design's name.
fn Shop.add(edit self, optic: [Window]) -> Text {
  design = "{@lists.size}"
  item = @item(optic, position: 0.0)
  @lists.push(list_json(design, [item]))
  design
}

fn Shop.json(self) -> Text { catalog_json(@entries, @lists) }

// There are few choices, so that the same optic often comes up with its tolerances on other rows.
fn draw_optic(edit rng: random.Rng) -> Optic {
  var sides = List<Side>()
  for _ in 0..2 + rng.below(3) {
    sides.push(Side {
      radius: if rng.below(6) == 0 { 1_000_000 } else { 0 },
      width: if rng.below(8) == 0 { 20 } else { 25 },
      radius_allowance: [Allowance.blank, :blank, :under, :exact][rng.below(4)],
      width_allowance: [Allowance.blank, :blank, :under, :under, :exact][rng.below(5)],
    })
  }

  optic = List.filled_by(sides.size - 1, k => Window {
    glass: if k % 2 == 0 { "F2" } else { "K7" },
    front: sides[k],
    back: sides[k + 1],
  })

  if rng.below(2) == 0 { optic } else { turned_around(optic) }
}

test "saved entries stay as they are, and an optic gets the lowest that fits it" (seed: u32) {
  var rng = random.new(seed), shop = Shop {}
  for _ in 0..rng.below(30) { _ = shop.add(draw_optic(edit rng)) }
  var parts = catalog_file.decode(shop.json())

  shop.knows_twins = true
  for _ in 0..30 {
    optic = draw_optic(edit rng)
    if optic.any(window => window.rim_allowances().size > 1) { continue }
    rows =
      optic.map(window => window.front.row(window.glass)) + [optic[optic.size - 1].back.row("")]
    parts.record(shop.add(optic), stack_of(rows.map(row => row[..])))
  }

  saved = catalog_file.encode(parts)
  expect compact(saved) == shop.json()
  expect catalog_file.decode(saved) == parts
}
