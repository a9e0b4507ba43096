// These tests run the real main on a simulated machine. They're about a run as a whole: its command
// line, its revisions and how it saves. Those on other subjects are in scenes/.
import server/scenarios {
  CommandResult, check_all_or_nothing, check_concurrent, read_file, run_command, start_command,
  write_file,
}
import ./samples { design_text, objective, relay }

const knife_edge: List<Str> = ["13,10,1.5,F2", "-13,10,,"]

// Runs the scene on a machine that has objective.csv, relay.csv and knife.csv.
pub fn with_tool(scene: fn()) {
  scenarios.run(main, autostart: false, () => {
    write_file("objective.csv", design_text(objective))
    write_file("relay.csv", design_text(relay))
    write_file("knife.csv", design_text(knife_edge))
    scene()
  })
}

pub fn saved_text(path: Str) -> Text { read_file(path) else panic("the run saves it") }

expect design_name("lenses/v1.2/tessar.f4.csv") == "tessar.f4"
expect design_name("lenses.old/tessar") == "tessar"
expect design_name(".csv") == ".csv"

const objective_list = """
  objective
  position  part      description
         0  G-0003    cemented group
              L-0001  N-BK7, convex 60 / convex 45, diameter 25, center 4, edge 0.913
              L-0002  SF5, concave 45 / convex 130, diameter 25, center 2.5, edge 3.669
            S-0004    spacer ring, diameter 24, bore 21.6, length 12.461
      16.5  L-0005    F2, convex 30 / flat, diameter 24, center 3, edge 0.495


  """

const relay_list = """
  relay
  position  part               description
         0  L-0005             F2, convex 30 / flat, diameter 24, center 3, edge 0.495
            S-0006             spacer ring, diameter 24, bore 21.6, length 5.449
         8  G-0003 reversed    cemented group
              L-0002 reversed  SF5, convex 130 / concave 45, diameter 25, center 2.5, edge 3.669
              L-0001 reversed  N-BK7, convex 45 / convex 60, diameter 25, center 4, edge 0.913


  """

const knife_withheld = "lensparts: knife is withheld: "
  + "the surfaces on lines 2 and 3 touch or cross within a diameter of 10 mm\n"

test "designs share parts, whether they come in one run or two" with scenarios {
  with_tool(() => {
    expect run_command("-c one.json objective.csv relay.csv")
      == CommandResult { stdout: objective_list + relay_list }
    expect run_command("-c two.json objective.csv") == CommandResult { stdout: objective_list }
    expect run_command("-c two.json relay.csv") == CommandResult { stdout: relay_list }
    expect read_file("two.json") == read_file("one.json")

    // Running them again, in another order, changes nothing.
    expect run_command("-c two.json relay.csv objective.csv")
      == CommandResult { stdout: relay_list + objective_list }
    expect read_file("two.json") == read_file("one.json")
  })
}

test "a withheld design leaves no trace, and doesn't hold up the others" with scenarios {
  with_tool(() => {
    expect run_command("-c one.json knife.csv")
      == CommandResult { exit_code: 1, stderr: knife_withheld }
    expect read_file("one.json") == "\{\n  \"parts\": [],\n  \"assemblies\": []\n}\n"
    expect run_command("-c one.json knife.csv objective.csv")
      == CommandResult { exit_code: 1, stdout: objective_list, stderr: knife_withheld }
    _ = run_command("-c two.json objective.csv")
    expect read_file("one.json") == read_file("two.json")
  })
}

test "a withheld revision leaves the earlier assembly list in place" with scenarios {
  with_tool(() => {
    _ = run_command("-c parts.json objective.csv relay.csv")
    before = read_file("parts.json")
    write_file("relay.csv", design_text(knife_edge))
    expect run_command("-c parts.json relay.csv") == CommandResult {
      exit_code: 1,
      stderr: knife_withheld.replace("knife", "relay")
        + "lensparts: relay: its earlier assembly list is still in the catalog\n",
    }

    expect read_file("parts.json") == before
  })
}

test "the user is told when a list is replaced" with scenarios {
  with_tool(() => {
    _ = run_command("-c parts.json objective.csv relay.csv")
    write_file("relay.csv", design_text(objective))
    expect run_command("-c parts.json relay.csv") == CommandResult {
      stdout: objective_list.replace("objective", "relay"),
      stderr: "lensparts: relay: its earlier assembly list was replaced\n",
    }
  })
}

test "a revision gets new numbers for what changed, and a withheld one changes nothing"
    with scenarios {
  with_tool(() => {
    blocks_light = "lensparts: scope: line 3: "
      + "a ring of diameter 10 rests well inside this surface, and may block light\n"
    write_file("scope.csv", design_text(["200,50,6,K7", "inf,50,180,", "-20,10,2,F2", "20,10,,"]))
    expect run_command("--catalog c.json scope.csv") == CommandResult {
      stdout: """
        scope
        position  part    description
               0  L-0001  K7, convex 200 / flat, diameter 50, center 6, edge 4.431
                  S-0002  spacer ring, diameter 10, bore 9, length 179.365
             186  L-0003  F2, concave 20 / concave 20, diameter 10, center 2, edge 3.27


        """,
      stderr: blocks_light,
    }

    write_file("scope.csv", design_text(["200,50,6,K7", "inf,50,175,", "-20,10,2.5,F2", "20,10,,"]))
    expect run_command("--catalog c.json scope.csv") == CommandResult {
      stdout: """
        scope
        position  part    description
               0  L-0001  K7, convex 200 / flat, diameter 50, center 6, edge 4.431
                  S-0004  spacer ring, diameter 10, bore 9, length 174.365
             181  L-0005  F2, concave 20 / concave 20, diameter 10, center 2.5, edge 3.77


        """,
      stderr: "lensparts: scope: its earlier assembly list was replaced\n" + blocks_light,
    }

    before = saved_text("c.json")
    write_file("scope.csv", design_text(["200,50,1,K7", "inf,50,175,", "-20,10,2.5,F2", "20,10,,"]))
    expect run_command("--catalog c.json scope.csv") == CommandResult {
      exit_code: 1,
      stderr: "lensparts: scope is withheld: "
        + "the surfaces on lines 2 and 3 touch or cross within a diameter of 50 mm\n"
        + "lensparts: scope: its earlier assembly list is still in the catalog\n",
    }

    expect saved_text("c.json") == before
  })
}

test "designs whose names differ only in case each keep their own list" with scenarios {
  with_tool(() => {
    write_file("Relay.csv", design_text(objective))
    expect run_command("-c parts.json Relay.csv relay.csv")
      == CommandResult { stdout: objective_list.replace("objective", "Relay") + relay_list }
  })
}

test "two files of one name in different folders are a mistake" with scenarios {
  with_tool(() => {
    write_file("a/lens.csv", design_text(["50,20,5,F2", "inf,20,,"]))
    write_file("b/lens.csv", design_text(["60,20,5,F2", "inf,20,,"]))
    expect run_command("--catalog c.json a/lens.csv b/lens.csv")
      == CommandResult { exit_code: 2, stderr: "lensparts: two of the designs are named lens\n" }

    expect read_file("c.json") is none
  })
}

test "a mistake on the command line changes nothing" with scenarios {
  with_tool(() => {
    expect run_command("-c parts.json relay.csv x.csv")
      == CommandResult { exit_code: 2, stderr: "lensparts: \"x.csv\": no such file or folder\n" }
    expect run_command("-c parts.json relay.csv old/relay.csv")
      == CommandResult { exit_code: 2, stderr: "lensparts: two of the designs are named relay\n" }
    expect run_command("-c parts.json").exit_code == 2
    expect run_command("relay.csv").exit_code == 2
    expect read_file("parts.json") is none
  })
}

test "two runs at once act as if one ran after the other" with scenarios {
  with_tool(() => check_concurrent("-c parts.json objective.csv", "-c parts.json relay.csv"))
}

test "whatever fails, the catalog is the old one or the new one" with scenarios {
  with_tool(() => {
    _ = run_command("-c parts.json objective.csv")
    check_all_or_nothing("-c parts.json relay.csv")
  })
}

test "a reader that goes away ends the tool with 141" with scenarios {
  with_tool(() => {
    process = start_command("-c parts.json relay.csv")
    process.close_output()
    expect process.wait_for_exit(1m) == 141
  })
}
