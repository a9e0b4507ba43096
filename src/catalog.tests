import ./samples { objective, relay, stack_of }

fn Catalog.listing(self, name: Str) -> Text {
  items = @assemblies.get(name) else return "missing"
  items
    .map(item => @register.number(item.use.index) + if item.use.is_reversed { "r" } else { "" })
    .join(" ")
}

test "two designs share their lenses and groups" {
  var catalog = Catalog()
  catalog.record("objective", stack_of(objective))
  catalog.record("relay", stack_of(relay))
  expect catalog.listing("objective") == "G-0003 S-0004 L-0005"
  expect catalog.listing("relay") == "L-0005 S-0006 G-0003r"
  expect catalog.assemblies["relay"].map(item => item.position) == [0, none, 8 * length.millimeter]
}

test "a lens from a group keeps its number when it's used alone" {
  var catalog = Catalog()
  catalog.record("objective", stack_of(objective))
  catalog.record("flint", stack_of(["130,25,2.5,SF5", "45,25,,"]))
  expect catalog.listing("flint") == "L-0002r"
}

test "a revised design replaces its list, and its old numbers aren't used again" {
  var catalog = Catalog()
  catalog.record("window", stack_of(["0,20,3,F2", "0,20,,"]))
  catalog.record("window", stack_of(["0,20,4,F2", "0,20,,"]))
  expect catalog.listing("window") == "L-0002"
  expect catalog.assemblies.size == 1
}
