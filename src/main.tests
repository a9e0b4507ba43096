// These tests run the real main on a simulated machine.
import server/scenarios {
  CommandResult, check_all_or_nothing, check_concurrent, read_file, run_command, start_command,
  write_file,
}
import ./catalog_text {
  SavedFace, SavedLens, catalog_json, compact, item_json, lens_json, list_json, spacer_json,
}
import ./samples {
  cooke, design_text, objective, plano_convex, relay, tapered_backward, tapered_catalog,
}

const knife_edge: List<Str> = ["13,10,1.5,F2", "-13,10,,"]

// Runs the scene on a machine that has objective.csv, relay.csv and knife.csv.
pub fn with_tool(scene: fn()) {
  scenarios.run(main, autostart: false, () => {
    write_file("objective.csv", design_text(objective))
    write_file("relay.csv", design_text(relay))
    write_file("knife.csv", design_text(knife_edge))
    scene()
  })
}

pub fn saved_text(path: Str) -> Text { read_file(path) else panic("the run saves it") }

expect design_name("lenses/v1.2/tessar.f4.csv") == "tessar.f4"
expect design_name("lenses.old/tessar") == "tessar"
expect design_name(".csv") == ".csv"

const objective_list = """
  objective
  position  part      description
         0  G-0003    cemented group
              L-0001  N-BK7, convex 60 / convex 45, diameter 25, center 4, edge 0.913
              L-0002  SF5, concave 45 / convex 130, diameter 25, center 2.5, edge 3.669
            S-0004    spacer ring, diameter 24, bore 21.6, length 12.461
      16.5  L-0005    F2, convex 30 / flat, diameter 24, center 3, edge 0.495


  """

const relay_list = """
  relay
  position  part               description
         0  L-0005             F2, convex 30 / flat, diameter 24, center 3, edge 0.495
            S-0006             spacer ring, diameter 24, bore 21.6, length 5.449
         8  G-0003 reversed    cemented group
              L-0002 reversed  SF5, convex 130 / concave 45, diameter 25, center 2.5, edge 3.669
              L-0001 reversed  N-BK7, convex 45 / convex 60, diameter 25, center 4, edge 0.913


  """

const knife_withheld = "lensparts: knife is withheld: "
  + "the surfaces on lines 2 and 3 touch or cross within a diameter of 10 mm\n"

test "designs share parts, whether they come in one run or two" with scenarios {
  with_tool(() => {
    expect run_command("-c one.json objective.csv relay.csv")
      == CommandResult { stdout: objective_list + relay_list }
    expect run_command("-c two.json objective.csv") == CommandResult { stdout: objective_list }
    expect run_command("-c two.json relay.csv") == CommandResult { stdout: relay_list }
    expect read_file("two.json") == read_file("one.json")

    // Running them again, in another order, changes nothing.
    expect run_command("-c two.json relay.csv objective.csv")
      == CommandResult { stdout: relay_list + objective_list }
    expect read_file("two.json") == read_file("one.json")
  })
}

test "a withheld design leaves no trace, and doesn't hold up the others" with scenarios {
  with_tool(() => {
    expect run_command("-c one.json knife.csv")
      == CommandResult { exit_code: 1, stderr: knife_withheld }
    expect read_file("one.json") == "\{\n  \"parts\": [],\n  \"assemblies\": []\n}\n"
    expect run_command("-c one.json knife.csv objective.csv")
      == CommandResult { exit_code: 1, stdout: objective_list, stderr: knife_withheld }
    _ = run_command("-c two.json objective.csv")
    expect read_file("one.json") == read_file("two.json")
  })
}

test "a withheld revision leaves the earlier assembly list in place" with scenarios {
  with_tool(() => {
    _ = run_command("-c parts.json objective.csv relay.csv")
    before = read_file("parts.json")
    write_file("relay.csv", design_text(knife_edge))
    expect run_command("-c parts.json relay.csv") == CommandResult {
      exit_code: 1,
      stderr: knife_withheld.replace("knife", "relay")
        + "lensparts: relay: its earlier assembly list is still in the catalog\n",
    }

    expect read_file("parts.json") == before
  })
}

test "the user is told when a list is replaced" with scenarios {
  with_tool(() => {
    _ = run_command("-c parts.json objective.csv relay.csv")
    write_file("relay.csv", design_text(objective))
    expect run_command("-c parts.json relay.csv") == CommandResult {
      stdout: objective_list.replace("objective", "relay"),
      stderr: "lensparts: relay: its earlier assembly list was replaced\n",
    }
  })
}

test "a mistake on the command line changes nothing" with scenarios {
  with_tool(() => {
    expect run_command("-c parts.json relay.csv x.csv")
      == CommandResult { exit_code: 2, stderr: "lensparts: \"x.csv\": no such file or folder\n" }
    expect run_command("-c parts.json relay.csv old/relay.csv")
      == CommandResult { exit_code: 2, stderr: "lensparts: two of the designs are named relay\n" }
    expect run_command("-c parts.json").exit_code == 2
    expect run_command("relay.csv").exit_code == 2
    expect read_file("parts.json") is none
  })
}

test "two runs at once act as if one ran after the other" with scenarios {
  with_tool(() => check_concurrent("-c parts.json objective.csv", "-c parts.json relay.csv"))
}

test "whatever fails, the catalog is the old one or the new one" with scenarios {
  with_tool(() => {
    _ = run_command("-c parts.json objective.csv")
    check_all_or_nothing("-c parts.json relay.csv")
  })
}

test "a reader that goes away ends the tool with 141" with scenarios {
  with_tool(() => {
    process = start_command("-c parts.json relay.csv")
    process.close_output()
    expect process.wait_for_exit(1m) == 141
  })
}

test "designs whose names differ only in case each keep their own list" with scenarios {
  with_tool(() => {
    write_file("Relay.csv", design_text(objective))
    expect run_command("-c parts.json Relay.csv relay.csv")
      == CommandResult { stdout: objective_list.replace("objective", "Relay") + relay_list }
  })
}

test "a lens keeps its number, whichever of its rows has the rim's tolerance" with scenarios {
  with_tool(() => {
    write_file("pair.csv", design_text([
      "50,25,5,BK7,,+0/-0.05", "inf,25,10,", "inf,25,5,BK7,,+0/-0.05", "-50,25,,",
    ]))
    expect run_command("-c c.json pair.csv") == CommandResult {
      stdout: """
        pair
        position  part             description
               0  L-0001           BK7, convex 50 / flat, diameter 25, center 5, edge 3.412
                  S-0002           spacer ring, diameter 25, bore 22.5, length 10
              15  L-0001 reversed  BK7, flat / convex 50, diameter 25, center 5, edge 3.412


        """,
    }

    lens = SavedLens {
      ..plano_convex,
      front: with_rim_limits(plano_convex.front),
      back: with_rim_limits(plano_convex.back),
    }

    expect compact(saved_text("c.json"))
      .starts_with(`{"parts":[` + lens_json("L-0001", lens) + `,{"kind":"sp`)
  })
}

fn with_rim_limits(face: SavedFace) -> SavedFace { SavedFace { ..face, diameter_limits: (0, -50) } }

test "a cemented row's diameter tolerance counts for both lenses, and no further" with scenarios {
  with_tool(() => {
    write_file("joint.csv", design_text(["60,25,4,N-BK7", "-45,25,2.5,SF5,,+0/-0.05", "-130,25,,"]))
    write_file("back.csv", design_text([
      "130,25,2.5,SF5,,+0/-0.05", "45,25,4,N-BK7", "-60,25,,,,+0/-0.05",
    ]))
    write_file("crown.csv", design_text(["60,25,4,N-BK7,,+0/-0.05", "-45,25,2.5,SF5", "-130,25,,"]))
    expect run_command("-c c.json joint.csv back.csv crown.csv") == CommandResult {
      stdout: """
        joint
        position  part      description
               0  G-0003    cemented group
                    L-0001  N-BK7, convex 60 / convex 45, diameter 25, center 4, edge 0.913
                    L-0002  SF5, concave 45 / convex 130, diameter 25, center 2.5, edge 3.669

        back
        position  part               description
               0  G-0003 reversed    cemented group
                    L-0002 reversed  SF5, convex 130 / concave 45, diameter 25, center 2.5, edge 3.669
                    L-0001 reversed  N-BK7, convex 45 / convex 60, diameter 25, center 4, edge 0.913

        crown
        position  part      description
               0  G-0005    cemented group
                    L-0001  N-BK7, convex 60 / convex 45, diameter 25, center 4, edge 0.913
                    L-0004  SF5, concave 45 / convex 130, diameter 25, center 2.5, edge 3.669


        """,
    }
  })
}

test "two diameter tolerances withhold a design, unless its faces differ in size" with scenarios {
  with_tool(() => {
    write_file("clash.csv", design_text(["50,25,5,BK7,,+0.1/+0.05", "inf,25,,,,+0/-0.05"]))
    write_file("stepped.csv", design_text(["50,25,5,BK7,,+0.1/+0.05", "inf,20,,,,+0/-0.05"]))
    expect run_command("-c c.json clash.csv stepped.csv") == CommandResult {
      exit_code: 1,
      stdout: """
        stepped
        position  part    description
               0  L-0001  BK7, convex 50 / flat, diameter 25, center 5, edge 3.412


        """,
      stderr: "lensparts: clash is withheld: "
        + "line 2 and line 3 give one rim different values of diameter_tol\n",
    }
  })
}

test "a lens that was saved under two numbers keeps both, and the lowest is used" with scenarios {
  with_tool(() => {
    parts = [
      lens_json("L-0001", SavedLens { ..plano_convex, front: with_rim_limits(plano_convex.front) }),
      spacer_json("S-0002", diameter: 25.0, bore: 22.5, length: 10.0),
      lens_json("L-0003", SavedLens {
        ..plano_convex,
        front: with_rim_limits(plano_convex.back),
        back: plano_convex.front,
      }),
    ]
    old_list = list_json("old", [
      item_json("L-0001", position: 0.0),
      item_json("S-0002"),
      item_json("L-0003", position: 15.0),
    ])
    write_file("c.json", catalog_json(parts, [old_list]))
    write_file("new.csv", design_text(["inf,25,5,BK7,,+0/-0.05", "-50,25,,"]))
    expect run_command("-c c.json new.csv") == CommandResult {
      stdout: """
        new
        position  part             description
               0  L-0001 reversed  BK7, flat / convex 50, diameter 25, center 5, edge 3.412


        """,
    }

    new_list = list_json("new", [item_json("L-0001", is_reversed: true, position: 0.0)])
    expect compact(saved_text("c.json")) == catalog_json(parts, [old_list, new_list])
  })
}

test "ditto marks withhold a design, and don't swallow a lens" with scenarios {
  with_tool(() => {
    write_file(
      "ditto.csv",
      """
        radius,diameter,distance,material,note
        50,25,5,BK7,coat
        -50,25,10,,"
        30,24,3,F2,"
        inf,24,,,

        """,
    )
    expect run_command("-c c.json ditto.csv") == CommandResult {
      exit_code: 1,
      stderr: "lensparts: ditto is withheld: line 3: "
        + "a cell holds a line break, as it does after a lone quote\n",
    }
  })
}

test "an aperture changes a ring only if it would be covered, and never a lens" with scenarios {
  with_tool(() => {
    write_file("blank.csv", design_text(["50,25,5,BK7", "-50,25,10,", "50,25,5,BK7", "-50,25,,"]))
    write_file("roomy.csv", design_text([
      "50,25,5,BK7,,,,25", "-50,25,4,,,,,20", "inf,,6,,,,,40", "50,25,5,BK7,,,,22.5", "-50,25,,",
    ]))
    write_file("tight.csv", design_text([
      "50,25,5,BK7", "-50,25,10,,,,,23", "50,25,5,BK7,,,,23.501", "-50,25,,",
    ]))
    expect run_command("-c c.json blank.csv roomy.csv tight.csv") == CommandResult {
      stdout: """
        blank
        position  part    description
               0  L-0001  BK7, convex 50 / convex 50, diameter 25, center 5, edge 1.825
                  S-0002  spacer ring, diameter 25, bore 22.5, length 12.564
              15  L-0001  BK7, convex 50 / convex 50, diameter 25, center 5, edge 1.825

        roomy
        position  part    description
               0  L-0001  BK7, convex 50 / convex 50, diameter 25, center 5, edge 1.825
                  S-0002  spacer ring, diameter 25, bore 22.5, length 12.564
              15  L-0001  BK7, convex 50 / convex 50, diameter 25, center 5, edge 1.825

        tight
        position  part    description
               0  L-0001  BK7, convex 50 / convex 50, diameter 25, center 5, edge 1.825
                  S-0003  spacer ring, diameter 25, bore 23.502, length 12.801
              15  L-0001  BK7, convex 50 / convex 50, diameter 25, center 5, edge 1.825


        """,
      stderr: "lensparts: roomy: line 4: a ring of bore 22.5 may cover some of this aperture\n",
    }
  })
}

test "an aperture that's impossible, or leaves no wall, withholds a design" with scenarios {
  with_tool(() => {
    write_file("wide.csv", design_text(["50,25,5,BK7", "inf,20,,,,,,21"]))
    write_file("full.csv", design_text([
      "50,25,5,BK7", "-50,25,10,,,,,25", "50,25,5,BK7", "-50,25,,",
    ]))
    write_file("zero.csv", design_text(["50,25,5,BK7,,,,0", "inf,25,,"]))
    impossible = "aperture must be blank, or above 0 and at most the diameter, at 9 decimals"
    expect run_command("-c c.json wide.csv full.csv zero.csv") == CommandResult {
      exit_code: 1,
      stderr: "lensparts: wide is withheld: line 3: {impossible}\n"
        + "lensparts: full is withheld: no ring between line 3 and line 4 can leave the aperture open\n"
        + "lensparts: zero is withheld: line 2: {impossible}\n",
    }
  })
}

test "a taper that's used backward keeps its number" with scenarios {
  with_tool(() => {
    write_file("c.json", tapered_catalog)
    write_file("backward.csv", design_text(tapered_backward))
    expect run_command("-c c.json backward.csv") == CommandResult {
      stdout: """
        backward
        position  part             description
               0  L-0003 reversed  F2, flat / concave 30, diameter 20, center 2, edge 3.716
                  T-0002 reversed  tapered ring, diameter 40, bore 18 / 37, length 15.453
              17  L-0001           BK7, convex 80 / convex 80, diameter 40, center 8, edge 2.919


        """,
    }

    expect compact(saved_text("c.json"))
      .starts_with(tapered_catalog.trim_suffix("]}") + `,{"design":"backward"`)
  })
}

test "a Cooke triplet gets tapers that leave its apertures open" with scenarios {
  with_tool(() => {
    write_file("cooke.csv", cooke)
    expect run_command("-c c.json cooke.csv") == CommandResult {
      stdout: """
        cooke
         position  part    description
                0  L-0001  SK16, convex 22.01359 / convex 435.76044, diameter 19, center 3.258956, edge 1
                   T-0002  tapered ring, diameter 19, bore 17.5 / 9, length 5.525
         9.266507  L-0003  F2, concave 22.21328 / concave 20.29192, diameter 10, center 0.999975, edge 2.196
                   T-0004  tapered ring, diameter 15, bore 9 / 13.5, length 4.412
        15.016891  L-0005  SK16, convex 79.6836 / convex 18.39533, diameter 15, center 2.952076, edge 1


        """,
    }
  })
}

test "a wide ring is tried above 95%, and is a spacer if its bores are equal" with scenarios {
  with_tool(() => {
    write_file("at.csv", design_text([
      "inf,30,5,BK7", "inf,30,10,,,,,19", "inf,20,5,BK7", "inf,20,,",
    ]))
    write_file("over.csv", design_text([
      "inf,30,5,BK7", "inf,30,10,,,,,19.001", "inf,20,5,BK7", "inf,20,,",
    ]))
    write_file("level.csv", design_text([
      "inf,25.4,5,BK7", "inf,25.4,10,,,,,24", "inf,25,5,BK7,,,,24", "inf,25,,",
    ]))
    write_file("equal.csv", design_text([
      "inf,25.4,5,BK7", "inf,25.4,10,,,,,24", "inf,25.4,5,BK7", "inf,25.4,,",
    ]))
    expect run_command("-c c.json at.csv over.csv level.csv equal.csv") == CommandResult {
      stdout: """
        at
        position  part    description
               0  L-0001  BK7, flat / flat, diameter 30, center 5, edge 5
                  S-0002  spacer ring, diameter 20, bore 19, length 10
              15  L-0003  BK7, flat / flat, diameter 20, center 5, edge 5

        over
        position  part    description
               0  L-0001  BK7, flat / flat, diameter 30, center 5, edge 5
                  T-0004  tapered ring, diameter 30, bore 27 / 18, length 10
              15  L-0003  BK7, flat / flat, diameter 20, center 5, edge 5

        level
        position  part    description
               0  L-0005  BK7, flat / flat, diameter 25.4, center 5, edge 5
                  S-0006  spacer ring, diameter 25.4, bore 24, length 10
              15  L-0007  BK7, flat / flat, diameter 25, center 5, edge 5

        equal
        position  part    description
               0  L-0005  BK7, flat / flat, diameter 25.4, center 5, edge 5
                  S-0006  spacer ring, diameter 25.4, bore 24, length 10
              15  L-0005  BK7, flat / flat, diameter 25.4, center 5, edge 5


        """,
    }
  })
}

test "a wide ring whose cone would cut its face gives way to a straight one" with scenarios {
  with_tool(() => {
    write_file("close.csv", design_text([
      "inf,20,3,F2", "inf,20,0.5,", "25,40,12,BK7,,,,19.5", "inf,40,,",
    ]))
    write_file("far.csv", design_text([
      "inf,20,3,F2", "inf,20,5,", "25,40,12,BK7,,,,19.5", "inf,40,,",
    ]))
    expect run_command("-c c.json close.csv far.csv") == CommandResult {
      stdout: """
        close
        position  part    description
               0  L-0001  F2, flat / flat, diameter 20, center 3, edge 3
                  S-0002  spacer ring, diameter 20, bore 19.5, length 2.48
             3.5  L-0003  BK7, convex 25 / flat, diameter 40, center 12, edge 2

        far
        position  part    description
               0  L-0001  F2, flat / flat, diameter 20, center 3, edge 3
                  T-0004  tapered ring, diameter 40, bore 18 / 36, length 12.651
               8  L-0003  BK7, convex 25 / flat, diameter 40, center 12, edge 2


        """,
    }
  })
}

test "a wide ring isn't put through another lens" with scenarios {
  with_tool(() => {
    write_file("hollow.csv", design_text([
      "inf,40,3,BK7", "25,40,2,", "inf,12,2,F2", "inf,12,20,", "inf,40,5,BK7,,,,30", "inf,40,,",
    ]))
    write_file("outside.csv", design_text([
      "inf,40,3,BK7", "25,40,9,", "inf,12,2,F2", "inf,12,20,", "inf,40,5,BK7,,,,30", "inf,40,,",
    ]))
    expect run_command("-c c.json hollow.csv outside.csv") == CommandResult {
      exit_code: 1,
      stdout: """
        outside
        position  part    description
               0  L-0001  BK7, flat / concave 25, diameter 40, center 3, edge 13
                  S-0002  spacer ring, diameter 12, bore 10.8, length 8.269
              12  L-0003  F2, flat / flat, diameter 12, center 2, edge 2
                  T-0004  tapered ring, diameter 40, bore 10.8 / 36, length 20
              34  L-0005  BK7, flat / flat, diameter 40, center 5, edge 5


        """,
      stderr: "lensparts: hollow is withheld: "
        + "no ring between line 5 and line 6 can leave the aperture open\n"
        + "lensparts: outside: line 3: "
        + "a ring of diameter 12 rests well inside this surface, and may block light\n",
    }
  })
}

test "a radius tolerance on a flat gives no new number, and isn't saved" with scenarios {
  with_tool(() => {
    write_file("column.csv", design_text(["50,20,5,F2,0.1", "inf,20,,,0.1"]))
    write_file("curve.csv", design_text(["0,20,5,F2", "-50,20,,,0.1"]))
    write_file("joint.csv", design_text(["50,20,5,F2,0.1", "1e10,20,3,BK7,0.2", "-80,20,,"]))
    write_file("finer.csv", design_text(["50,20,5,F2,0.05", "inf,20,,,0.1"]))
    expect run_command("-c c.json column.csv curve.csv joint.csv finer.csv") == CommandResult {
      stdout: """
        column
        position  part    description
               0  L-0001  F2, convex 50 / flat, diameter 20, center 5, edge 3.99

        curve
        position  part             description
               0  L-0001 reversed  F2, flat / convex 50, diameter 20, center 5, edge 3.99

        joint
        position  part      description
               0  G-0003    cemented group
                    L-0001  F2, convex 50 / flat, diameter 20, center 5, edge 3.99
                    L-0002  BK7, flat / convex 80, diameter 20, center 3, edge 2.373

        finer
        position  part    description
               0  L-0004  F2, convex 50 / flat, diameter 20, center 5, edge 3.99


        """,
    }

    expect not compact(saved_text("c.json")).contains(`"flat","radius_tolerance"`)
  })
}

test "a saved flat keeps its radius tolerance, and matches as if it had none" with scenarios {
  with_tool(() => {
    lens = SavedLens {
      glass: "F2",
      center: 5.0,
      edge: 3.99,
      front: SavedFace { radius: 50, diameter: 20, radius_limits: (100, -100) },
      back: SavedFace { radius: 0, diameter: 20 },
    }

    toleranced_flat = SavedFace { ..lens.back, radius_limits: (100, -100) }
    parts = [
      lens_json("L-0001", SavedLens { ..lens, back: toleranced_flat }),
      spacer_json("S-0002", diameter: 20.0, bore: 18.0, length: 5.817),
      lens_json("L-0003", lens),
    ]
    old_list = list_json("old", [
      item_json("L-0001", position: 0.0),
      item_json("S-0002"),
      item_json("L-0003", position: 10.0),
    ])
    write_file("c.json", catalog_json(parts, [old_list]))
    write_file("new.csv", design_text(["inf,20,5,F2", "-50,20,,,0.1"]))
    expect run_command("-c c.json new.csv") == CommandResult {
      stdout: """
        new
        position  part             description
               0  L-0001 reversed  F2, flat / convex 50, diameter 20, center 5, edge 3.99


        """,
    }

    new_list = list_json("new", [item_json("L-0001", is_reversed: true, position: 0.0)])
    expect compact(saved_text("c.json")) == catalog_json(parts, [old_list, new_list])
  })
}
