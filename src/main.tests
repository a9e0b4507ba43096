// These tests run the real main on a simulated machine.
import server/scenarios {
  CommandResult, check_all_or_nothing, check_concurrent, read_file, run_command, start_command,
  write_file,
}
import ./catalog_text {
  SavedFace, SavedLens, catalog_json, compact, item_json, lens_json, list_json, spacer_json,
}
import ./samples { design_text, objective, plano_convex, relay }

const knife_edge: List<Str> = ["13,10,1.5,F2", "-13,10,,"]

// Runs the scene on a machine that has objective.csv, relay.csv and knife.csv.
pub fn with_tool(scene: fn()) {
  scenarios.run(main, autostart: false, () => {
    write_file("objective.csv", design_text(objective))
    write_file("relay.csv", design_text(relay))
    write_file("knife.csv", design_text(knife_edge))
    scene()
  })
}

pub fn saved_text(path: Str) -> Text { read_file(path) else panic("the run saves it") }

expect design_name("lenses/v1.2/tessar.f4.csv") == "tessar.f4"
expect design_name("lenses.old/tessar") == "tessar"
expect design_name(".csv") == ".csv"

const objective_list = """
  objective
  position  part      description
         0  G-0003    cemented group
              L-0001  N-BK7, convex 60 / convex 45, diameter 25, center 4, edge 0.913
              L-0002  SF5, concave 45 / convex 130, diameter 25, center 2.5, edge 3.669
            S-0004    spacer ring, diameter 24, bore 21.6, length 12.461
      16.5  L-0005    F2, convex 30 / flat, diameter 24, center 3, edge 0.495


  """

const relay_list = """
  relay
  position  part               description
         0  L-0005             F2, convex 30 / flat, diameter 24, center 3, edge 0.495
            S-0006             spacer ring, diameter 24, bore 21.6, length 5.449
         8  G-0003 reversed    cemented group
              L-0002 reversed  SF5, convex 130 / concave 45, diameter 25, center 2.5, edge 3.669
              L-0001 reversed  N-BK7, convex 45 / convex 60, diameter 25, center 4, edge 0.913


  """

const knife_withheld = "lensparts: knife is withheld: "
  + "the surfaces on lines 2 and 3 touch or cross within a diameter of 10 mm\n"

test "designs share parts, whether they come in one run or two" with scenarios {
  with_tool(() => {
    expect run_command("-c one.json objective.csv relay.csv")
      == CommandResult { stdout: objective_list + relay_list }
    expect run_command("-c two.json objective.csv") == CommandResult { stdout: objective_list }
    expect run_command("-c two.json relay.csv") == CommandResult { stdout: relay_list }
    expect read_file("two.json") == read_file("one.json")

    // Running them again, in another order, changes nothing.
    expect run_command("-c two.json relay.csv objective.csv")
      == CommandResult { stdout: relay_list + objective_list }
    expect read_file("two.json") == read_file("one.json")
  })
}

test "a withheld design leaves no trace, and doesn't hold up the others" with scenarios {
  with_tool(() => {
    expect run_command("-c one.json knife.csv")
      == CommandResult { exit_code: 1, stderr: knife_withheld }
    expect read_file("one.json") == "\{\n  \"parts\": [],\n  \"assemblies\": []\n}\n"
    expect run_command("-c one.json knife.csv objective.csv")
      == CommandResult { exit_code: 1, stdout: objective_list, stderr: knife_withheld }
    _ = run_command("-c two.json objective.csv")
    expect read_file("one.json") == read_file("two.json")
  })
}

test "a withheld revision leaves the earlier assembly list in place" with scenarios {
  with_tool(() => {
    _ = run_command("-c parts.json objective.csv relay.csv")
    before = read_file("parts.json")
    write_file("relay.csv", design_text(knife_edge))
    expect run_command("-c parts.json relay.csv") == CommandResult {
      exit_code: 1,
      stderr: knife_withheld.replace("knife", "relay")
        + "lensparts: relay: its earlier assembly list is still in the catalog\n",
    }

    expect read_file("parts.json") == before
  })
}

test "the user is told when a list is replaced" with scenarios {
  with_tool(() => {
    _ = run_command("-c parts.json objective.csv relay.csv")
    write_file("relay.csv", design_text(objective))
    expect run_command("-c parts.json relay.csv") == CommandResult {
      stdout: objective_list.replace("objective", "relay"),
      stderr: "lensparts: relay: its earlier assembly list was replaced\n",
    }
  })
}

test "a mistake on the command line changes nothing" with scenarios {
  with_tool(() => {
    expect run_command("-c parts.json relay.csv x.csv")
      == CommandResult { exit_code: 2, stderr: "lensparts: \"x.csv\": no such file or folder\n" }
    expect run_command("-c parts.json relay.csv old/relay.csv")
      == CommandResult { exit_code: 2, stderr: "lensparts: two of the designs are named relay\n" }
    expect run_command("-c parts.json").exit_code == 2
    expect run_command("relay.csv").exit_code == 2
    expect read_file("parts.json") is none
  })
}

test "two runs at once act as if one ran after the other" with scenarios {
  with_tool(() => check_concurrent("-c parts.json objective.csv", "-c parts.json relay.csv"))
}

test "whatever fails, the catalog is the old one or the new one" with scenarios {
  with_tool(() => {
    _ = run_command("-c parts.json objective.csv")
    check_all_or_nothing("-c parts.json relay.csv")
  })
}

test "a reader that goes away ends the tool with 141" with scenarios {
  with_tool(() => {
    process = start_command("-c parts.json relay.csv")
    process.close_output()
    expect process.wait_for_exit(1m) == 141
  })
}

test "designs whose names differ only in case each keep their own list" with scenarios {
  with_tool(() => {
    write_file("Relay.csv", design_text(objective))
    expect run_command("-c parts.json Relay.csv relay.csv")
      == CommandResult { stdout: objective_list.replace("objective", "Relay") + relay_list }
  })
}

test "a lens keeps its number, whichever of its rows has the rim's tolerance" with scenarios {
  with_tool(() => {
    write_file("pair.csv", design_text([
      "50,25,5,BK7,,+0/-0.05", "inf,25,10,", "inf,25,5,BK7,,+0/-0.05", "-50,25,,",
    ]))
    expect run_command("-c c.json pair.csv") == CommandResult {
      stdout: """
        pair
        position  part             description
               0  L-0001           BK7, convex 50 / flat, diameter 25, center 5, edge 3.412
                  S-0002           spacer ring, diameter 25, bore 22.5, length 10
              15  L-0001 reversed  BK7, flat / convex 50, diameter 25, center 5, edge 3.412


        """,
    }

    lens = SavedLens {
      ..plano_convex,
      front: with_rim_limits(plano_convex.front),
      back: with_rim_limits(plano_convex.back),
    }

    expect compact(saved_text("c.json"))
      .starts_with(`{"parts":[` + lens_json("L-0001", lens) + `,{"kind":"sp`)
  })
}

fn with_rim_limits(face: SavedFace) -> SavedFace { SavedFace { ..face, diameter_limits: (0, -50) } }

test "a cemented row's diameter tolerance counts for both lenses, and no further" with scenarios {
  with_tool(() => {
    write_file("joint.csv", design_text(["60,25,4,N-BK7", "-45,25,2.5,SF5,,+0/-0.05", "-130,25,,"]))
    write_file("back.csv", design_text([
      "130,25,2.5,SF5,,+0/-0.05", "45,25,4,N-BK7", "-60,25,,,,+0/-0.05",
    ]))
    write_file("crown.csv", design_text(["60,25,4,N-BK7,,+0/-0.05", "-45,25,2.5,SF5", "-130,25,,"]))
    expect run_command("-c c.json joint.csv back.csv crown.csv") == CommandResult {
      stdout: """
        joint
        position  part      description
               0  G-0003    cemented group
                    L-0001  N-BK7, convex 60 / convex 45, diameter 25, center 4, edge 0.913
                    L-0002  SF5, concave 45 / convex 130, diameter 25, center 2.5, edge 3.669

        back
        position  part               description
               0  G-0003 reversed    cemented group
                    L-0002 reversed  SF5, convex 130 / concave 45, diameter 25, center 2.5, edge 3.669
                    L-0001 reversed  N-BK7, convex 45 / convex 60, diameter 25, center 4, edge 0.913

        crown
        position  part      description
               0  G-0005    cemented group
                    L-0001  N-BK7, convex 60 / convex 45, diameter 25, center 4, edge 0.913
                    L-0004  SF5, concave 45 / convex 130, diameter 25, center 2.5, edge 3.669


        """,
    }
  })
}

test "two diameter tolerances withhold a design, unless its faces differ in size" with scenarios {
  with_tool(() => {
    write_file("clash.csv", design_text(["50,25,5,BK7,,+0.1/+0.05", "inf,25,,,,+0/-0.05"]))
    write_file("stepped.csv", design_text(["50,25,5,BK7,,+0.1/+0.05", "inf,20,,,,+0/-0.05"]))
    expect run_command("-c c.json clash.csv stepped.csv") == CommandResult {
      exit_code: 1,
      stdout: """
        stepped
        position  part    description
               0  L-0001  BK7, convex 50 / flat, diameter 25, center 5, edge 3.412


        """,
      stderr: "lensparts: clash is withheld: "
        + "line 2 and line 3 give one rim different values of diameter_tol\n",
    }
  })
}

test "a lens that was saved under two numbers keeps both, and the lowest is used" with scenarios {
  with_tool(() => {
    parts = [
      lens_json("L-0001", SavedLens { ..plano_convex, front: with_rim_limits(plano_convex.front) }),
      spacer_json("S-0002", diameter: 25.0, bore: 22.5, length: 10.0),
      lens_json("L-0003", SavedLens {
        ..plano_convex,
        front: with_rim_limits(plano_convex.back),
        back: plano_convex.front,
      }),
    ]
    old_list = list_json("old", [
      item_json("L-0001", position: 0.0),
      item_json("S-0002"),
      item_json("L-0003", position: 15.0),
    ])
    write_file("c.json", catalog_json(parts, [old_list]))
    write_file("new.csv", design_text(["inf,25,5,BK7,,+0/-0.05", "-50,25,,"]))
    expect run_command("-c c.json new.csv") == CommandResult {
      stdout: """
        new
        position  part             description
               0  L-0001 reversed  BK7, flat / convex 50, diameter 25, center 5, edge 3.412


        """,
    }

    new_list = list_json("new", [item_json("L-0001", is_reversed: true, position: 0.0)])
    expect compact(saved_text("c.json")) == catalog_json(parts, [old_list, new_list])
  })
}

test "ditto marks withhold a design, and don't swallow a lens" with scenarios {
  with_tool(() => {
    write_file(
      "ditto.csv",
      """
        radius,diameter,distance,material,note
        50,25,5,BK7,coat
        -50,25,10,,"
        30,24,3,F2,"
        inf,24,,,

        """,
    )
    expect run_command("-c c.json ditto.csv") == CommandResult {
      exit_code: 1,
      stderr: "lensparts: ditto is withheld: line 3: "
        + "a cell holds a line break, as it does after a lone quote\n",
    }
  })
}

test "a radius tolerance on a flat gives no new number, and isn't saved" with scenarios {
  with_tool(() => {
    write_file("column.csv", design_text(["50,20,5,F2,0.1", "inf,20,,,0.1"]))
    write_file("curve.csv", design_text(["0,20,5,F2", "-50,20,,,0.1"]))
    write_file("joint.csv", design_text(["50,20,5,F2,0.1", "1e10,20,3,BK7,0.2", "-80,20,,"]))
    write_file("finer.csv", design_text(["50,20,5,F2,0.05", "inf,20,,,0.1"]))
    expect run_command("-c c.json column.csv curve.csv joint.csv finer.csv") == CommandResult {
      stdout: """
        column
        position  part    description
               0  L-0001  F2, convex 50 / flat, diameter 20, center 5, edge 3.99

        curve
        position  part             description
               0  L-0001 reversed  F2, flat / convex 50, diameter 20, center 5, edge 3.99

        joint
        position  part      description
               0  G-0003    cemented group
                    L-0001  F2, convex 50 / flat, diameter 20, center 5, edge 3.99
                    L-0002  BK7, flat / convex 80, diameter 20, center 3, edge 2.373

        finer
        position  part    description
               0  L-0004  F2, convex 50 / flat, diameter 20, center 5, edge 3.99


        """,
    }

    expect not compact(saved_text("c.json")).contains(`"flat","radius_tolerance"`)
  })
}

test "a saved flat keeps its radius tolerance, and matches as if it had none" with scenarios {
  with_tool(() => {
    lens = SavedLens {
      glass: "F2",
      center: 5.0,
      edge: 3.99,
      front: SavedFace { radius: 50, diameter: 20, radius_limits: (100, -100) },
      back: SavedFace { radius: 0, diameter: 20 },
    }

    toleranced_flat = SavedFace { ..lens.back, radius_limits: (100, -100) }
    parts = [
      lens_json("L-0001", SavedLens { ..lens, back: toleranced_flat }),
      spacer_json("S-0002", diameter: 20.0, bore: 18.0, length: 5.817),
      lens_json("L-0003", lens),
    ]
    old_list = list_json("old", [
      item_json("L-0001", position: 0.0),
      item_json("S-0002"),
      item_json("L-0003", position: 10.0),
    ])
    write_file("c.json", catalog_json(parts, [old_list]))
    write_file("new.csv", design_text(["inf,20,5,F2", "-50,20,,,0.1"]))
    expect run_command("-c c.json new.csv") == CommandResult {
      stdout: """
        new
        position  part             description
               0  L-0001 reversed  F2, flat / convex 50, diameter 20, center 5, edge 3.99


        """,
    }

    new_list = list_json("new", [item_json("L-0001", is_reversed: true, position: 0.0)])
    expect compact(saved_text("c.json")) == catalog_json(parts, [old_list, new_list])
  })
}
