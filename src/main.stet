// lensparts --catalog FILE DESIGN...
//
// Turns each design into parts, and adds them and its assembly list to the catalog.
import cli
import io
import json
import printf
import system
import ./catalog { Catalog }
import ./catalog_file { Damaged }
import ./design
import ./real
import ./register
import ./report
import ./stack { Stack }
import ./warning

// Only `add_to_catalog` writes, and it replaces the whole file while other runs wait.
claim never uses files except [files.read, io.update]
claim never uses io.update except [add_to_catalog]

// Turns optical designs into lenses, cemented groups and spacer rings.
data Options {
  catalog: cli.File,  // the JSON file of parts and assembly lists to create or add to
  designs: Designs,   // CSV files with the columns radius, diameter, distance and material
}

type Designs = List<cli.File> where it.size > 0

Options is cli.Cli { catalog as "-c --catalog FILE", designs as "DESIGN" }

// Why a run stops with nothing done. Each holds the message for the user.
type Failure = bad_input(Text) | bad_catalog(Text)

// By name, the designs that can be made, their warnings, and why the others are withheld.
data Batch {
  accepted: Map<Text, Stack> = Map(),
  warnings: Map<Text, List<Text>> = Map(),
  withheld: Map<Text, Text> = Map(),
}

// A design is named after its file, without the folder or the extension.
fn design_name(path: Str) -> Str {
  file_name = path.cut_last('/').1 else path
  stem = file_name.cut_last('.').0
  if stem.is_empty() { file_name } else { stem }
}

fn read_designs(files: [cli.File]) -> Batch {
  var batch = Batch {}
  for file in files {
    name = design_name(file.text())
    if batch.accepted.has(name) or batch.withheld.has(name) {
      fail Failure.bad_input("two of the designs are named {name}")
    }

    contents = io.read(file.path()) catch e { fail Failure.bad_input("{e}") }
    (built, warnings) = build_design(contents) catch problem {
      batch.withheld[name] = problem.message()
      continue
    }

    batch.accepted[name] = built
    batch.warnings[name] = warnings
  }

  batch
}

// Returns the design's parts, and its warnings.
fn build_design(contents: [u8]) -> (Stack, List<Text>) {
  rows = design.parse(contents)
  built = stack.build(real.find(rows))
  warnings = warning.find_all(rows, built)
  (built, warnings)
}

// The catalog as it was saved, and the designs whose earlier lists have changed.
data Update { catalog: Catalog = Catalog(), replaced: List<Text> = [] }

// `after` is `before` with these designs' lists. No part and no other list is lost or changed.
spec fn adds(before: Catalog, designs: Map<Text, Stack>, after: Catalog) -> Bool {
  register.extends(after.register.parts, before.register.parts)
    and every name, built in designs { after.has_list_of(name, built) }
    and every other: Text {
      designs.has(other) or after.assemblies.get(other) == before.assemblies.get(other)
    }
}

fn with_designs(take catalog: Catalog, designs: Map<Text, Stack>) -> Update {
  claim adds(old catalog, designs, result.catalog)

  var replaced = List<Text>()
  for name, built in designs {
    invariant every done, design in designs { _rest.has(done) or catalog.has_list_of(done, design) }
    invariant every other: Text {
      designs.has(other) or catalog.assemblies.get(other) == (old catalog).assemblies.get(other)
    }

    earlier = copy catalog.assemblies.get(name)
    catalog.record(name, built)
    if earlier is some(items) and items != catalog.assemblies[name] { replaced.push(name) }
  }

  Update { catalog, replaced }
}

// A missing file stands for an empty catalog.
spec fn was_saved(before: Catalog, contents: [u8]?) -> Bool {
  saved = contents else return before.register.parts.is_empty() and before.assemblies.is_empty()
  catalog_file.holds(json.unmarked(saved), before)
}

// Other runs wait their turn, so no two give out the same number.
fn add_to_catalog(path: Path, designs: Map<Text, Stack>) -> Update {
  var update = Update {}
  io.update(path, contents => {
    // What's saved is what the file held, with the designs added.
    claim if succeeds {
      catalog_file.holds(result, update.catalog) and any before: Catalog {
        was_saved(before, contents) and adds(before, designs, update.catalog)
      }
    }

    before = if contents is some(saved) { catalog_file.decode(saved) } else { Catalog() }
    update = with_designs(before, designs)
    catalog_file.encode(update.catalog).into_bytes()
  }) catch e {
    fail Failure.bad_catalog(match e {
      Damaged(damaged) => "the catalog is damaged, and was left alone: {damaged.reason}"
      io.Error(reason) => "the catalog couldn't be updated: {reason}"
    })
  }

  update
}

fn run(options: Options) -> u8 {
  // Printing a table ends the run if nobody is reading, so every warning comes before the first.
  claim before Log.line(_) { Console.print never called }

  batch = read_designs(options.designs)
  for name, reason in batch.withheld { complain("{name} is withheld: {reason}") }

  Update { catalog: saved, replaced } = add_to_catalog(options.catalog.path(), batch.accepted)
  for name in replaced { complain("{name}: its earlier assembly list was replaced") }
  for name, _ in batch.withheld {
    if saved.assemblies.has(name) {
      complain("{name}: its earlier assembly list is still in the catalog")
    }
  }

  for name, warnings in batch.warnings {
    for message in warnings { complain("{name}: {message}") }
  }

  for name, _ in batch.accepted {
    Console.print(printf.replace_control_chars(name))
    Console.print(report.assembly(saved.register, saved.assemblies[name]))
  }

  if batch.withheld.is_empty() { 0 } else { 1 }
}

fn complain(message: Str) { Log.line("lensparts: {system.unquoted_line(message)}") }

fn main() -> u8 {
  options = cli.read<Options>("lensparts") catch e { return cli.report(e) }
  run(options) catch failure {
    (code, message) = match failure {
      :bad_input(message) => (u8(2), message)
      :bad_catalog(message) => (u8(3), message)
    }

    complain(message)
    code
  }
}
