// What the user is told of a design that is accepted.
import server/scenarios { CommandResult, run_command, start_command, write_file }
import ../catalog_text { compact }
import ../main { saved_text, with_tool }
import ../samples { cooke, design_text }

const dropped = "curved surface dropped, since it has the same material on both sides"

test "the user is told when a blank material loses a lens" with scenarios {
  with_tool(() => {
    write_file("blank.csv", cooke.replace("F2", ""))
    expect run_command("-c c.json blank.csv") == CommandResult {
      stdout: """
        blank
         position  part    description
                0  L-0001  SK16, convex 22.01359 / convex 435.76044, diameter 19, center 3.258956, edge 1
                   T-0002  tapered ring, diameter 19, bore 17.5 / 13.5, length 12.132
        15.016891  L-0003  SK16, convex 79.6836 / convex 18.39533, diameter 15, center 2.952076, edge 1


        """,
      stderr: "lensparts: blank: line 4: {dropped}\nlensparts: blank: line 5: {dropped}\n",
    }
  })
}

test "the user is told when a glass that's filled down joins two lenses" with scenarios {
  with_tool(() => {
    write_file("filled.csv", design_text(["50,20,5,F2", "-50,20,10,F2", "50,20,5,F2", "-50,20,,"]))
    expect run_command("-c c.json filled.csv") == CommandResult {
      stdout: """
        filled
        position  part    description
               0  L-0001  F2, convex 50 / convex 50, diameter 20, center 20, edge 17.98


        """,
      stderr: "lensparts: filled: line 3: {dropped}\nlensparts: filled: line 4: {dropped}\n",
    }
  })
}

test "the user is told when a ring is narrower than the stop in its gap" with scenarios {
  with_tool(() => {
    write_file("stop.csv", design_text([
      "50,20,5,BK7", "-50,20,5,", "inf,19.5,5,,,,,19.5", "50,20,5,F2", "-50,20,,",
    ]))
    expect run_command("-c c.json stop.csv") == CommandResult {
      stdout: """
        stop
        position  part    description
               0  L-0001  BK7, convex 50 / convex 50, diameter 20, center 5, edge 2.98
                  S-0002  spacer ring, diameter 20, bore 18, length 11.633
              15  L-0003  F2, convex 50 / convex 50, diameter 20, center 5, edge 2.98


        """,
      stderr: "lensparts: stop: line 4: a ring of bore 18 may cover some of this aperture\n",
    }
  })
}

test "a stop in a taper is warned of if it's wider than the narrower bore" with scenarios {
  with_tool(() => {
    write_file("taper.csv", design_text([
      "inf,40,5,BK7", "inf,40,4,,,,,37", "inf,,4,,,,,18", "inf,,4,,,,,18.001", "inf,,4,,,,,inf",
      "inf,20,3,F2", "inf,20,9,", "inf,,,,,,,50",
    ]))
    expect run_command("-c c.json taper.csv") == CommandResult {
      stdout: """
        taper
        position  part    description
               0  L-0001  BK7, flat / flat, diameter 40, center 5, edge 5
                  T-0002  tapered ring, diameter 40, bore 37 / 18, length 16
              21  L-0003  F2, flat / flat, diameter 20, center 3, edge 3


        """,
      stderr: "lensparts: taper: line 5: a ring of bore 18 may cover some of this aperture\n",
    }
  })
}

test "the user is told when a ring may block light" with scenarios {
  with_tool(() => {
    write_file("scope.csv", design_text(["200,50,6,K7", "inf,50,180,", "-20,10,2,F2", "20,10,,"]))
    result = run_command("-c parts.json scope.csv")
    expect result.exit_code == 0
    expect result.stderr
      == "lensparts: scope: line 3: "
        + "a ring of diameter 10 rests well inside this surface, and may block light\n"
  })
}

test "the user is told when a ring has no length at its lower limit" with scenarios {
  with_tool(() => {
    write_file("nested.csv", design_text([
      "60,25,6,BK7", "-30,25,0.1,,,,0.05", "-30,25,2,F2", "inf,25,,",
    ]))
    expect run_command("-c c.json nested.csv") == CommandResult {
      stdout: """
        nested
        position  part    description
               0  L-0001  BK7, convex 60 / convex 30, diameter 25, center 6, edge 1.955
                  S-0002  spacer ring, diameter 25, bore 24.688, length 0.029
             6.1  L-0003  F2, concave 30 / flat, diameter 25, center 2, edge 4.728


        """,
      stderr: "lensparts: nested: line 3: "
        + "the lower limit of -0.05 leaves nothing of the ring's length (0.029)\n",
    }
  })
}

test "a reader that goes away loses no warning of a design that was saved" with scenarios {
  with_tool(() => {
    write_file("field.csv", design_text(["50,20,5,F2", "-50,20,40,", "-30,,,"]))
    process = start_command("-c c.json relay.csv field.csv")
    process.close_output()
    expect process.wait_for_exit(1m) == 141
    expect compact(saved_text("c.json")).contains(`"design":"field"`)
    expect process.stderr() == "lensparts: field: line 4: {dropped}\n"
  })
}
