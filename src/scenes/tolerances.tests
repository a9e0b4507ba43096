// How the tolerances of rims and flats count toward a lens's number.
import server/scenarios { CommandResult, run_command, write_file }
import ../catalog_text {
  SavedFace, SavedLens, catalog_json, compact, item_json, lens_json, list_json, spacer_json,
}
import ../main { saved_text, with_tool }
import ../samples { design_text, plano_convex }

fn with_rim_limits(face: SavedFace) -> SavedFace { SavedFace { ..face, diameter_limits: (0, -50) } }

test "a lens keeps its number, whichever of its rows has the rim's tolerance" with scenarios {
  with_tool(() => {
    write_file("pair.csv", design_text([
      "50,25,5,BK7,,+0/-0.05", "inf,25,10,", "inf,25,5,BK7,,+0/-0.05", "-50,25,,",
    ]))
    expect run_command("-c c.json pair.csv") == CommandResult {
      stdout: """
        pair
        position  part             description
               0  L-0001           BK7, convex 50 / flat, diameter 25, center 5, edge 3.412
                  S-0002           spacer ring, diameter 25, bore 22.5, length 10
              15  L-0001 reversed  BK7, flat / convex 50, diameter 25, center 5, edge 3.412


        """,
    }

    lens = SavedLens {
      ..plano_convex,
      front: with_rim_limits(plano_convex.front),
      back: with_rim_limits(plano_convex.back),
    }

    expect compact(saved_text("c.json"))
      .starts_with(`{"parts":[` + lens_json("L-0001", lens) + `,{"kind":"sp`)
  })
}

test "a cemented row's diameter tolerance counts for both lenses, and no further" with scenarios {
  with_tool(() => {
    write_file("joint.csv", design_text(["60,25,4,N-BK7", "-45,25,2.5,SF5,,+0/-0.05", "-130,25,,"]))
    write_file("back.csv", design_text([
      "130,25,2.5,SF5,,+0/-0.05", "45,25,4,N-BK7", "-60,25,,,,+0/-0.05",
    ]))
    write_file("crown.csv", design_text(["60,25,4,N-BK7,,+0/-0.05", "-45,25,2.5,SF5", "-130,25,,"]))
    expect run_command("-c c.json joint.csv back.csv crown.csv") == CommandResult {
      stdout: """
        joint
        position  part      description
               0  G-0003    cemented group
                    L-0001  N-BK7, convex 60 / convex 45, diameter 25, center 4, edge 0.913
                    L-0002  SF5, concave 45 / convex 130, diameter 25, center 2.5, edge 3.669

        back
        position  part               description
               0  G-0003 reversed    cemented group
                    L-0002 reversed  SF5, convex 130 / concave 45, diameter 25, center 2.5, edge 3.669
                    L-0001 reversed  N-BK7, convex 45 / convex 60, diameter 25, center 4, edge 0.913

        crown
        position  part      description
               0  G-0005    cemented group
                    L-0001  N-BK7, convex 60 / convex 45, diameter 25, center 4, edge 0.913
                    L-0004  SF5, concave 45 / convex 130, diameter 25, center 2.5, edge 3.669


        """,
    }
  })
}

test "two diameter tolerances withhold a design, unless its faces differ in size" with scenarios {
  with_tool(() => {
    write_file("clash.csv", design_text(["50,25,5,BK7,,+0.1/+0.05", "inf,25,,,,+0/-0.05"]))
    write_file("stepped.csv", design_text(["50,25,5,BK7,,+0.1/+0.05", "inf,20,,,,+0/-0.05"]))
    expect run_command("-c c.json clash.csv stepped.csv") == CommandResult {
      exit_code: 1,
      stdout: """
        stepped
        position  part    description
               0  L-0001  BK7, convex 50 / flat, diameter 25, center 5, edge 3.412


        """,
      stderr: "lensparts: clash is withheld: "
        + "line 2 and line 3 give one rim different values of diameter_tol\n",
    }
  })
}

test "a lens that was saved under two numbers keeps both, and the lowest is used" with scenarios {
  with_tool(() => {
    parts = [
      lens_json("L-0001", SavedLens { ..plano_convex, front: with_rim_limits(plano_convex.front) }),
      spacer_json("S-0002", diameter: 25.0, bore: 22.5, length: 10.0),
      lens_json("L-0003", SavedLens {
        ..plano_convex,
        front: with_rim_limits(plano_convex.back),
        back: plano_convex.front,
      }),
    ]
    old_list = list_json("old", [
      item_json("L-0001", position: 0.0),
      item_json("S-0002"),
      item_json("L-0003", position: 15.0),
    ])
    write_file("c.json", catalog_json(parts, [old_list]))
    write_file("new.csv", design_text(["inf,25,5,BK7,,+0/-0.05", "-50,25,,"]))
    expect run_command("-c c.json new.csv") == CommandResult {
      stdout: """
        new
        position  part             description
               0  L-0001 reversed  BK7, flat / convex 50, diameter 25, center 5, edge 3.412


        """,
    }

    new_list = list_json("new", [item_json("L-0001", is_reversed: true, position: 0.0)])
    expect compact(saved_text("c.json")) == catalog_json(parts, [old_list, new_list])
  })
}

test "a radius tolerance on a flat gives no new number, and isn't saved" with scenarios {
  with_tool(() => {
    write_file("column.csv", design_text(["50,20,5,F2,0.1", "inf,20,,,0.1"]))
    write_file("curve.csv", design_text(["0,20,5,F2", "-50,20,,,0.1"]))
    write_file("joint.csv", design_text(["50,20,5,F2,0.1", "1e10,20,3,BK7,0.2", "-80,20,,"]))
    write_file("finer.csv", design_text(["50,20,5,F2,0.05", "inf,20,,,0.1"]))
    expect run_command("-c c.json column.csv curve.csv joint.csv finer.csv") == CommandResult {
      stdout: """
        column
        position  part    description
               0  L-0001  F2, convex 50 / flat, diameter 20, center 5, edge 3.99

        curve
        position  part             description
               0  L-0001 reversed  F2, flat / convex 50, diameter 20, center 5, edge 3.99

        joint
        position  part      description
               0  G-0003    cemented group
                    L-0001  F2, convex 50 / flat, diameter 20, center 5, edge 3.99
                    L-0002  BK7, flat / convex 80, diameter 20, center 3, edge 2.373

        finer
        position  part    description
               0  L-0004  F2, convex 50 / flat, diameter 20, center 5, edge 3.99


        """,
    }

    expect not compact(saved_text("c.json")).contains(`"flat","radius_tolerance"`)
  })
}

test "a saved flat keeps its radius tolerance, and matches as if it had none" with scenarios {
  with_tool(() => {
    lens = SavedLens {
      glass: "F2",
      center: 5.0,
      edge: 3.99,
      front: SavedFace { radius: 50, diameter: 20, radius_limits: (100, -100) },
      back: SavedFace { radius: 0, diameter: 20 },
    }

    toleranced_flat = SavedFace { ..lens.back, radius_limits: (100, -100) }
    parts = [
      lens_json("L-0001", SavedLens { ..lens, back: toleranced_flat }),
      spacer_json("S-0002", diameter: 20.0, bore: 18.0, length: 5.817),
      lens_json("L-0003", lens),
    ]
    old_list = list_json("old", [
      item_json("L-0001", position: 0.0),
      item_json("S-0002"),
      item_json("L-0003", position: 10.0),
    ])
    write_file("c.json", catalog_json(parts, [old_list]))
    write_file("new.csv", design_text(["inf,20,5,F2", "-50,20,,,0.1"]))
    expect run_command("-c c.json new.csv") == CommandResult {
      stdout: """
        new
        position  part             description
               0  L-0001 reversed  F2, flat / convex 50, diameter 20, center 5, edge 3.99


        """,
    }

    new_list = list_json("new", [item_json("L-0001", is_reversed: true, position: 0.0)])
    expect compact(saved_text("c.json")) == catalog_json(parts, [old_list, new_list])
  })
}
