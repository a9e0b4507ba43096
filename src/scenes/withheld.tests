// Designs that are withheld for their shape, or for the form of their file.
import server/scenarios { CommandResult, run_command, write_file }
import ../main { with_tool }
import ../samples { design_text }

test "ditto marks withhold a design, and don't swallow a lens" with scenarios {
  with_tool(() => {
    write_file(
      "ditto.csv",
      """
        radius,diameter,distance,material,note
        50,25,5,BK7,coat
        -50,25,10,,"
        30,24,3,F2,"
        inf,24,,,

        """,
    )
    expect run_command("-c c.json ditto.csv") == CommandResult {
      exit_code: 1,
      stderr: "lensparts: ditto is withheld: line 3: "
        + "a cell holds a line break, as it does after a lone quote\n",
    }
  })
}

test "surfaces that come within a micrometer withhold a design, even around another lens"
    with scenarios {
  with_tool(() => {
    write_file("around.csv", design_text([
      "inf,24,3,F2", "13,24,2,", "inf,10,3,K7", "inf,10,2,", "inf,24,3,F2", "inf,24,,",
    ]))
    write_file("knife.csv", design_text(["13,10,2.0009,F2", "-13,10,,"]))
    write_file("edge.csv", design_text(["13,10,2.001,F2", "-13,10,,"]))
    expect run_command("--catalog c.json around.csv knife.csv edge.csv") == CommandResult {
      exit_code: 1,
      stdout: """
        edge
        position  part    description
               0  L-0001  F2, convex 13 / convex 13, diameter 10, center 2.001, edge 0.001


        """,
      stderr: "lensparts: around is withheld: "
        + "the surfaces on lines 3 and 6 touch or cross within a diameter of 24 mm\n"
        + "lensparts: knife is withheld: "
        + "the surfaces on lines 2 and 3 touch or cross within a diameter of 10 mm\n",
    }
  })
}

test "an unknown column, a lone limit or a stop's radius of 1e-41 withholds a design"
    with scenarios {
  with_tool(() => {
    write_file("conic.csv", "radius,diameter,distance,material,conic\n50,20,5,F2,-1\ninf,20,,,\n")
    write_file("lone.csv", design_text(["50,20,5,F2,,,+0.05", "inf,20,,"]))
    write_file("faint.csv", design_text(["50,20,5,F2", "inf,20,30,", "1e-41,,,"]))
    limits = "millimeters up to 1000000 with at most 40 decimals"
    expect run_command("--catalog c.json conic.csv lone.csv faint.csv") == CommandResult {
      exit_code: 1,
      stderr: "lensparts: conic is withheld: the column \"conic\" is unknown\n"
        + "lensparts: lone is withheld: line 2: "
        + "distance_tol must be written like 0.05 or +0/-0.05, in {limits}\n"
        + "lensparts: faint is withheld: line 4: "
        + "radius must be inf, a size of 1e10 or more for inf, or {limits}\n",
    }
  })
}
