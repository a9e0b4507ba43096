// Which ring each air gap gets.
import server/scenarios { CommandResult, run_command, write_file }
import ../catalog_text { compact }
import ../main { saved_text, with_tool }
import ../samples { cooke, design_text, tapered_backward, tapered_catalog }

test "an aperture changes a ring only if it would be covered, and never a lens" with scenarios {
  with_tool(() => {
    write_file("blank.csv", design_text(["50,25,5,BK7", "-50,25,10,", "50,25,5,BK7", "-50,25,,"]))
    write_file("roomy.csv", design_text([
      "50,25,5,BK7,,,,25", "-50,25,4,,,,,20", "inf,,6,,,,,40", "50,25,5,BK7,,,,22.5", "-50,25,,",
    ]))
    write_file("tight.csv", design_text([
      "50,25,5,BK7", "-50,25,10,,,,,23", "50,25,5,BK7,,,,23.501", "-50,25,,",
    ]))
    expect run_command("-c c.json blank.csv roomy.csv tight.csv") == CommandResult {
      stdout: """
        blank
        position  part    description
               0  L-0001  BK7, convex 50 / convex 50, diameter 25, center 5, edge 1.825
                  S-0002  spacer ring, diameter 25, bore 22.5, length 12.564
              15  L-0001  BK7, convex 50 / convex 50, diameter 25, center 5, edge 1.825

        roomy
        position  part    description
               0  L-0001  BK7, convex 50 / convex 50, diameter 25, center 5, edge 1.825
                  S-0002  spacer ring, diameter 25, bore 22.5, length 12.564
              15  L-0001  BK7, convex 50 / convex 50, diameter 25, center 5, edge 1.825

        tight
        position  part    description
               0  L-0001  BK7, convex 50 / convex 50, diameter 25, center 5, edge 1.825
                  S-0003  spacer ring, diameter 25, bore 23.502, length 12.801
              15  L-0001  BK7, convex 50 / convex 50, diameter 25, center 5, edge 1.825


        """,
      stderr: "lensparts: roomy: line 4: a ring of bore 22.5 may cover some of this aperture\n",
    }
  })
}

test "an aperture that's impossible, or leaves no wall, withholds a design" with scenarios {
  with_tool(() => {
    write_file("wide.csv", design_text(["50,25,5,BK7", "inf,20,,,,,,21"]))
    write_file("full.csv", design_text([
      "50,25,5,BK7", "-50,25,10,,,,,25", "50,25,5,BK7", "-50,25,,",
    ]))
    write_file("zero.csv", design_text(["50,25,5,BK7,,,,0", "inf,25,,"]))
    impossible = "aperture must be blank, or above 0 and at most the diameter, at 9 decimals"
    expect run_command("-c c.json wide.csv full.csv zero.csv") == CommandResult {
      exit_code: 1,
      stderr: "lensparts: wide is withheld: line 3: {impossible}\n"
        + "lensparts: full is withheld: no ring between line 3 and line 4 can leave the aperture open\n"
        + "lensparts: zero is withheld: line 2: {impossible}\n",
    }
  })
}

test "a Cooke triplet gets tapers that leave its apertures open" with scenarios {
  with_tool(() => {
    write_file("cooke.csv", cooke)
    expect run_command("-c c.json cooke.csv") == CommandResult {
      stdout: """
        cooke
         position  part    description
                0  L-0001  SK16, convex 22.01359 / convex 435.76044, diameter 19, center 3.258956, edge 1
                   T-0002  tapered ring, diameter 19, bore 17.5 / 9, length 5.525
         9.266507  L-0003  F2, concave 22.21328 / concave 20.29192, diameter 10, center 0.999975, edge 2.196
                   T-0004  tapered ring, diameter 15, bore 9 / 13.5, length 4.412
        15.016891  L-0005  SK16, convex 79.6836 / convex 18.39533, diameter 15, center 2.952076, edge 1


        """,
    }
  })
}

test "a taper that's used backward keeps its number" with scenarios {
  with_tool(() => {
    write_file("c.json", tapered_catalog)
    write_file("backward.csv", design_text(tapered_backward))
    expect run_command("-c c.json backward.csv") == CommandResult {
      stdout: """
        backward
        position  part             description
               0  L-0003 reversed  F2, flat / concave 30, diameter 20, center 2, edge 3.716
                  T-0002 reversed  tapered ring, diameter 40, bore 18 / 37, length 15.453
              17  L-0001           BK7, convex 80 / convex 80, diameter 40, center 8, edge 2.919


        """,
    }

    expect compact(saved_text("c.json"))
      .starts_with(tapered_catalog.trim_suffix("]}") + `,{"design":"backward"`)
  })
}

test "a wide ring is tried above 95%, and is a spacer if its bores are equal" with scenarios {
  with_tool(() => {
    write_file("at.csv", design_text([
      "inf,30,5,BK7", "inf,30,10,,,,,19", "inf,20,5,BK7", "inf,20,,",
    ]))
    write_file("over.csv", design_text([
      "inf,30,5,BK7", "inf,30,10,,,,,19.001", "inf,20,5,BK7", "inf,20,,",
    ]))
    write_file("level.csv", design_text([
      "inf,25.4,5,BK7", "inf,25.4,10,,,,,24", "inf,25,5,BK7,,,,24", "inf,25,,",
    ]))
    write_file("equal.csv", design_text([
      "inf,25.4,5,BK7", "inf,25.4,10,,,,,24", "inf,25.4,5,BK7", "inf,25.4,,",
    ]))
    expect run_command("-c c.json at.csv over.csv level.csv equal.csv") == CommandResult {
      stdout: """
        at
        position  part    description
               0  L-0001  BK7, flat / flat, diameter 30, center 5, edge 5
                  S-0002  spacer ring, diameter 20, bore 19, length 10
              15  L-0003  BK7, flat / flat, diameter 20, center 5, edge 5

        over
        position  part    description
               0  L-0001  BK7, flat / flat, diameter 30, center 5, edge 5
                  T-0004  tapered ring, diameter 30, bore 27 / 18, length 10
              15  L-0003  BK7, flat / flat, diameter 20, center 5, edge 5

        level
        position  part    description
               0  L-0005  BK7, flat / flat, diameter 25.4, center 5, edge 5
                  S-0006  spacer ring, diameter 25.4, bore 24, length 10
              15  L-0007  BK7, flat / flat, diameter 25, center 5, edge 5

        equal
        position  part    description
               0  L-0005  BK7, flat / flat, diameter 25.4, center 5, edge 5
                  S-0006  spacer ring, diameter 25.4, bore 24, length 10
              15  L-0005  BK7, flat / flat, diameter 25.4, center 5, edge 5


        """,
    }
  })
}

test "a wide ring whose cone would cut its face gives way to a straight one" with scenarios {
  with_tool(() => {
    write_file("close.csv", design_text([
      "inf,20,3,F2", "inf,20,0.5,", "25,40,12,BK7,,,,19.5", "inf,40,,",
    ]))
    write_file("far.csv", design_text([
      "inf,20,3,F2", "inf,20,5,", "25,40,12,BK7,,,,19.5", "inf,40,,",
    ]))
    expect run_command("-c c.json close.csv far.csv") == CommandResult {
      stdout: """
        close
        position  part    description
               0  L-0001  F2, flat / flat, diameter 20, center 3, edge 3
                  S-0002  spacer ring, diameter 20, bore 19.5, length 2.48
             3.5  L-0003  BK7, convex 25 / flat, diameter 40, center 12, edge 2

        far
        position  part    description
               0  L-0001  F2, flat / flat, diameter 20, center 3, edge 3
                  T-0004  tapered ring, diameter 40, bore 18 / 36, length 12.651
               8  L-0003  BK7, convex 25 / flat, diameter 40, center 12, edge 2


        """,
    }
  })
}

test "a wide ring isn't put through another lens" with scenarios {
  with_tool(() => {
    write_file("hollow.csv", design_text([
      "inf,40,3,BK7", "25,40,2,", "inf,12,2,F2", "inf,12,20,", "inf,40,5,BK7,,,,30", "inf,40,,",
    ]))
    write_file("outside.csv", design_text([
      "inf,40,3,BK7", "25,40,9,", "inf,12,2,F2", "inf,12,20,", "inf,40,5,BK7,,,,30", "inf,40,,",
    ]))
    expect run_command("-c c.json hollow.csv outside.csv") == CommandResult {
      exit_code: 1,
      stdout: """
        outside
        position  part    description
               0  L-0001  BK7, flat / concave 25, diameter 40, center 3, edge 13
                  S-0002  spacer ring, diameter 12, bore 10.8, length 8.269
              12  L-0003  F2, flat / flat, diameter 12, center 2, edge 2
                  T-0004  tapered ring, diameter 40, bore 10.8 / 36, length 20
              34  L-0005  BK7, flat / flat, diameter 40, center 5, edge 5


        """,
      stderr: "lensparts: hollow is withheld: "
        + "no ring between line 5 and line 6 can leave the aperture open\n"
        + "lensparts: outside: line 3: "
        + "a ring of diameter 12 rests well inside this surface, and may block light\n",
    }
  })
}

test "equal gaps may get rings that differ by a micrometer" with scenarios {
  with_tool(() => {
    lens: List<Str> = ["50,20,4,F2", "-50,20,5,"]
    write_file("five.csv", design_text([lens, lens, lens, lens, lens].flat_map(rows => rows)))
    expect run_command("--catalog c.json five.csv") == CommandResult {
      stdout: """
        five
        position  part    description
               0  L-0001  F2, convex 50 / convex 50, diameter 20, center 4, edge 1.98
                  S-0002  spacer ring, diameter 20, bore 18, length 6.633
               9  L-0001  F2, convex 50 / convex 50, diameter 20, center 4, edge 1.98
                  S-0003  spacer ring, diameter 20, bore 18, length 6.634
              18  L-0001  F2, convex 50 / convex 50, diameter 20, center 4, edge 1.98
                  S-0002  spacer ring, diameter 20, bore 18, length 6.633
              27  L-0001  F2, convex 50 / convex 50, diameter 20, center 4, edge 1.98
                  S-0002  spacer ring, diameter 20, bore 18, length 6.633
              36  L-0001  F2, convex 50 / convex 50, diameter 20, center 4, edge 1.98


        """,
    }
  })
}
