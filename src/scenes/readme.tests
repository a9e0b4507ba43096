// The examples in README.md run as they're shown.
import server/scenarios { run_command, write_file }
import ../main { with_tool }

const readme: Str = embed "../../README.md"
const examples = embed "../../examples/"

// True if README.md has this command, and then this output and no more.
fn is_shown(command: Str, output: Str) -> Bool {
  lines = output.trim_end().lines().map(line => "    {line}")
  readme.contains("\n    $ {command}\n{lines.join("\n")}\n\n")
}

test "README.md shows each example, and the table that it gets" with scenarios {
  with_tool(() => {
    write_file("tmp/main", "")  // This makes the folder, as a build does.
    for (name, contents) in examples {
      write_file("examples/{name}", contents)
      expect is_shown("cat examples/{name}", contents.utf8_lossy())
    }

    for (catalog, design) in [("parts", "objective"), ("parts", "relay"), ("cooke", "cooke")] {
      arguments = "--catalog tmp/{catalog}.json examples/{design}.csv"
      result = run_command(arguments)
      expect result.exit_code == 0 and result.stderr == ""
      expect is_shown("tmp/main {arguments}", result.stdout)
    }
  })
}
