// Which material cells name a glass, and which withhold a design.
import server/scenarios { CommandResult, read_file, run_command, write_file }
import ../main { with_tool }
import ../samples { design_text, relay }

test "a material that names no glass doesn't fill an air gap with a lens" with scenarios {
  with_tool(() => {
    material = each("\u{200b}", "air\u{200b}", "-", "—")
    write_file("pair.csv", design_text(["50,20,4,F2", "0,20,3,{material}", "50,20,4,F2", "0,20,,"]))
    expect run_command("-c parts.json pair.csv") == CommandResult {
      exit_code: 1,
      stderr: "lensparts: pair is withheld: line 3: "
        + "material must be blank, or a name with a letter or digit and no invisible characters\n",
    }
  })
}

test "an invisible character in its glass doesn't give a lens a second number" with scenarios {
  with_tool(() => {
    _ = run_command("-c parts.json relay.csv")
    before = read_file("parts.json")
    write_file("relay.csv", design_text(relay).replace("N-BK7", "N-BK7\u{200b}"))
    expect run_command("-c parts.json relay.csv").exit_code == 1
    expect read_file("parts.json") == before
  })
}

test "an index or a word for no glass withholds a design, but a glass code doesn't" with scenarios {
  with_tool(() => {
    write_file("index.csv", design_text(["50,25,5,BK7", "-50,25,10,1.0", "30,24,3,F2", "inf,24,,"]))
    write_file("na.csv", design_text(["50,25,5,BK7", "-50,25,10,n/a", "30,24,3,F2", "inf,24,,"]))
    write_file("code.csv", design_text(["50,25,5,517.642", "inf,25,,"]))
    expect run_command("-c c.json index.csv na.csv code.csv") == CommandResult {
      exit_code: 1,
      stdout: """
        code
        position  part    description
               0  L-0001  517.642, convex 50 / flat, diameter 25, center 5, edge 3.412


        """,
      stderr: "lensparts: index is withheld: line 3: "
        + "material must be a glass, or blank for air, and not an index\n"
        + "lensparts: na is withheld: line 3: material must be a glass, or blank for air, and not N/A\n",
    }
  })
}

test "an index withholds a design, though it has an exponent or a comma" with scenarios {
  with_tool(() => {
    indexes = [("export", "1.0000000000000000E+000"), ("comma", `"1,0"`), ("both", `"99,9e-1"`)]
    var withheld = ""
    for (name, index) in indexes {
      write_file(
        "{name}.csv",
        "radius,diameter,distance,material\n50,20,5,BK7\n-50,20,5,{index}\n50,20,5,F2\n1e10,20,1e10,\n",
      )
      withheld.add(
        "lensparts: {name} is withheld: line 3: "
          + "material must be a glass, or blank for air, and not an index\n"
      )
    }

    write_file("code.csv", design_text(["50,20,5,1E1", "inf,20,,"]))
    expect run_command("-c c.json export.csv comma.csv both.csv code.csv") == CommandResult {
      exit_code: 1,
      stdout: """
        code
        position  part    description
               0  L-0001  1E1, convex 50 / flat, diameter 20, center 5, edge 3.99


        """,
      stderr: withheld,
    }
  })
}

test "a material's case doesn't matter, and a pupil in a vacuum is dropped" with scenarios {
  with_tool(() => {
    write_file("pupil.csv", design_text([
      "inf,,inf,vacuum", "50,20,5,n-bk7", "inf,20,-30,Air", "inf,,38,VACUUM", "inf,20,5,N-BK7",
      "-50,20,,",
    ]))
    expect run_command("--catalog c.json pupil.csv") == CommandResult {
      stdout: """
        pupil
        position  part             description
               0  L-0001           N-BK7, convex 50 / flat, diameter 20, center 5, edge 3.99
                  S-0002           spacer ring, diameter 20, bore 18, length 8
              13  L-0001 reversed  N-BK7, flat / convex 50, diameter 20, center 5, edge 3.99


        """,
    }
  })
}
