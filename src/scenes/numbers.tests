// How a design's numbers are read: their decimals, their limits and infinity.
import server/scenarios { CommandResult, run_command, write_file }
import ../main { with_tool }
import ../samples { design_text }

test "an export at full precision gets the parts of the design as it was typed" with scenarios {
  with_tool(() => {
    write_file("typed.csv", design_text(["22.01359,19,3.258956,SK16", "-435.76044,19,,"]))
    write_file("export.csv", design_text([
      "22.013590000000001,19.000000000000004,3.2589559999999997,SK16",
      "-4.3576044000000002E+002,18.999999999999996,,",
    ]))
    expect run_command("-c c.json typed.csv export.csv") == CommandResult {
      stdout: """
        typed
        position  part    description
               0  L-0001  SK16, convex 22.01359 / convex 435.76044, diameter 19, center 3.258956, edge 1

        export
        position  part    description
               0  L-0001  SK16, convex 22.01359 / convex 435.76044, diameter 19, center 3.258956, edge 1


        """,
    }
  })
}

test "an exported achromat is read as it comes" with scenarios {
  with_tool(() => {
    write_file("achromat.csv", design_text([
      "62.753218946127813,25.400000000000002,4.1234567891234567,N-BK7",
      "-45.712345678876543,25.400000000000002,2.5000000000000004,SF5",
      "-128.23456789049999,25.400000000000002,12.333333333333334,", "30.999999999912345,24,3,F2",
      "1e10,24,,",
    ]))
    expect run_command("-c c.json achromat.csv") == CommandResult {
      stdout: """
        achromat
            position  part      description
                   0  G-0003    cemented group
                        L-0001  N-BK7, convex 62.753218946 / convex 45.712345679, diameter 25.4, center 4.123456789, edge 1.025
                        L-0002  SF5, concave 45.712345679 / convex 128.23456789, diameter 25.4, center 2.5, edge 3.669
                      S-0004    spacer ring, diameter 24, bore 21.6, length 14.731
        18.956790122  L-0005    F2, convex 31 / flat, diameter 24, center 3, edge 0.583


        """,
    }
  })
}

test "an exported stop is dropped, and rings go by the apertures that are kept" with scenarios {
  with_tool(() => {
    write_file("stop.csv", design_text([
      "22.01359,19,3.258956,SK16,,,,18.000000000000004",
      "-435.76044,19,6.0075509999999997,,,,,17.500000000000004",
      "1e10,9.3817264500918273,3.5527136788005009E-015,",
      "-22.21328,10,0.99997499999999995,F2,,,,9", "20.29192,10,,,,,,9",
    ]))
    expect run_command("-c c.json stop.csv") == CommandResult {
      stdout: """
        stop
        position  part    description
               0  L-0001  SK16, convex 22.01359 / convex 435.76044, diameter 19, center 3.258956, edge 1
                  T-0002  tapered ring, diameter 19, bore 17.5 / 9, length 5.525
        9.266507  L-0003  F2, concave 22.21328 / concave 20.29192, diameter 10, center 0.999975, edge 2.196


        """,
    }
  })
}

test "long tolerances are kept to 9 decimals too, and a half makes another lens" with scenarios {
  with_tool(() => {
    write_file("typed.csv", design_text(["30,24,3,F2,0.05,,+0/-0.1", "inf,24,,"]))
    write_file("export.csv", design_text([
      "30,24,3,F2,5.0000000000000003E-002,,+0/-0.10000000000000001", "inf,24,,",
    ]))
    write_file("other.csv", design_text(["30.0000000005,24,3,F2,0.05,,+0/-0.1", "inf,24,,"]))
    expect run_command("-c c.json typed.csv export.csv other.csv") == CommandResult {
      stdout: """
        typed
        position  part    description
               0  L-0001  F2, convex 30 / flat, diameter 24, center 3, edge 0.495

        export
        position  part    description
               0  L-0001  F2, convex 30 / flat, diameter 24, center 3, edge 0.495

        other
        position  part    description
               0  L-0002  F2, convex 30.000000001 / flat, diameter 24, center 3, edge 0.495


        """,
    }
  })
}

test "a lens keeps its number, backward or around a reference surface, however its numbers round"
    with scenarios {
  with_tool(() => {
    write_file("whole.csv", design_text(["30.0000000005,24,3.0000000008,F2", "1e10,24,,"]))
    write_file("split.csv", design_text([
      "1e10,24,1.0000000004,F2", "1e10,,2.0000000004,F2", "-30.0000000005,24,,",
    ]))
    expect run_command("-c c.json whole.csv split.csv") == CommandResult {
      stdout: """
        whole
        position  part    description
               0  L-0001  F2, convex 30.000000001 / flat, diameter 24, center 3.000000001, edge 0.495

        split
        position  part             description
               0  L-0001 reversed  F2, flat / convex 30.000000001, diameter 24, center 3.000000001, edge 0.495


        """,
    }
  })
}

test "a number may have 40 decimals, but not a size over a kilometer" with scenarios {
  with_tool(() => {
    write_file("big.csv", design_text(["30,24,3,F2", "9999999999,24,,"]))
    write_file("good.csv", design_text([
      "30,24,3.0000000000000000000000000000000000000001,F2", "inf,24,,",
    ]))
    expect run_command("-c c.json big.csv good.csv") == CommandResult {
      exit_code: 1,
      stdout: """
        good
        position  part    description
               0  L-0001  F2, convex 30 / flat, diameter 24, center 3, edge 0.495


        """,
      stderr: "lensparts: big is withheld: line 3: radius must be inf, a size of 1e10 or more for inf, or "
        + "millimeters up to 1000000 with at most 40 decimals\n",
    }
  })
}

test "a number with 41 decimals withholds a design, even after the last lens" with scenarios {
  with_tool(() => {
    write_file("tiny.csv", design_text(["30,24,3,F2", "inf,24,1e-41,", "inf,,,"]))
    expect run_command("-c c.json tiny.csv") == CommandResult {
      exit_code: 1,
      stderr: "lensparts: tiny is withheld: line 3: distance must be inf, a size of 1e10 or more for inf, or "
        + "millimeters up to 1000000 with at most 40 decimals\n",
    }
  })
}

test "a tiny radius withholds a design, unless it's on a reference surface" with scenarios {
  with_tool(() => {
    write_file("tiny.csv", design_text(["1e-12,20,5,F2", "-50,20,,"]))
    write_file("zero.csv", design_text([
      "0.0000000000000000E+000,20,5,F2", "-50,20,30,", "1e-12,,,",
    ]))
    expect run_command("-c c.json tiny.csv zero.csv") == CommandResult {
      exit_code: 1,
      stdout: """
        zero
        position  part    description
               0  L-0001  F2, flat / convex 50, diameter 20, center 5, edge 3.99


        """,
      stderr: "lensparts: tiny is withheld: line 2: "
        + "radius must be 0 or inf for a flat, and not so small that it rounds to 0 at 9 decimals\n",
    }
  })
}

test "a size of 1e10 or more is infinite in any cell" with scenarios {
  with_tool(() => {
    write_file("infinite.csv", design_text([
      "1e10,1e10,1.0000000000000000E+010,", "30,24,3,F2", "-1E+018,24,10000000000,",
      "1e300,,,,,,,1e20",
    ]))
    expect run_command("-c c.json infinite.csv") == CommandResult {
      stdout: """
        infinite
        position  part    description
               0  L-0001  F2, convex 30 / flat, diameter 24, center 3, edge 0.495


        """,
    }
  })
}

test "a distance of 1e10 between real surfaces withholds a design" with scenarios {
  with_tool(() => {
    write_file("far.csv", design_text(["30,24,3,F2", "inf,24,1e10,", "30,24,3,F2", "inf,24,,"]))
    expect run_command("-c c.json far.csv") == CommandResult {
      exit_code: 1,
      stderr: "lensparts: far is withheld: line 3: "
        + "a distance between real surfaces must be given, and finite (1e10 or more is inf)\n",
    }
  })
}
