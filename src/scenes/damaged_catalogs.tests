// A run refuses a damaged catalog, and leaves it as it was.
import server/scenarios { read_file, run_command, write_file }
import ../catalog_text { SavedFace, SavedLens, catalog_json, item_json, lens_json, list_json }
import ../main { saved_text, with_tool }
import ../samples { design_text, plano_convex, relay, tapered_backward, tapered_catalog }

// Tries to add a design to this catalog, and expects it to be left alone. Returns the reason that's
// given.
fn refusal(catalog: Str, rows: [Str]) -> Text {
  write_file("damaged.json", catalog)
  write_file("new.csv", design_text(rows))
  result = run_command("-c damaged.json new.csv")
  expect result.exit_code == 3 and result.stdout == ""
  expect read_file("damaged.json") == catalog

  start = "lensparts: the catalog is damaged, and was left alone: "
  expect result.stderr.starts_with(start) and result.stderr.ends_with("\n")
  result.stderr.trim_prefix(start).trim_suffix("\n")
}

fn objective_catalog() -> Text {
  _ = run_command("-c parts.json objective.csv")
  saved_text("parts.json")
}

test "a file that isn't a catalog is left alone" with scenarios {
  with_tool(() => {
    expect refusal(each("", "\{}", "radius,diameter,distance,material\n"), relay) != ""
  })
}

test "a catalog that no longer restacks is left alone" with scenarios {
  with_tool(() => {
    (from, to, culprit) = each(
      ("12.461", "12.961", `the assembly "objective"`),
      ("21.6", "31.6", "entry 4 of its parts"),
      (
        `"G-0003",` + "\n          \"reversed\": false",
        `"G-0003", "reversed": true`,
        `the assembly "objective"`,
      ),
    )
    expect refusal(objective_catalog().replace(from, to), relay) == "{culprit} isn't consistent"
  })
}

test "respelling a glass in the catalog doesn't give its lens a second number" with scenarios {
  with_tool(() => {
    respelled = objective_catalog().replace("SF5", each("Sf5", "SF5 "))
    expect refusal(respelled, relay) == "entry 2 of its parts isn't consistent"
  })
}

test "a catalog with a lens of no glass, or a face of no size, is left alone" with scenarios {
  with_tool(() => {
    lens = each(
      SavedLens { ..plano_convex, glass: "AIR" },
      SavedLens { ..plano_convex, back: SavedFace { radius: 0, diameter: 0 } },
    )
    damaged = catalog_json(
      [lens_json("L-0001", lens)],
      [list_json("old", [item_json("L-0001", position: 0.0)])],
    )
    expect refusal(damaged, ["50,25,5,BK7", "inf,25,,"]) == "entry 1 of its parts isn't consistent"
  })
}

test "a catalog whose taper is listed the wrong way round is left alone" with scenarios {
  with_tool(() => {
    damaged = tapered_catalog.replace(item_json("T-0002"), item_json("T-0002", is_reversed: true))
    expect refusal(damaged, tapered_backward) == `the assembly "forward" isn't consistent`
  })
}
