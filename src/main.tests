// These tests run the real main on a simulated machine.
import server/scenarios { CommandResult, run_command }

const triangle = "node a 0 10 50\nnode b 10 0 20.5\nnode c 50 20.5 0\n"

fn with_tool(scene: fn()) {
  scenarios.run(main, autostart: false, files: [("triangle", triangle)], scene)
}

test "impossible triples are listed" with scenarios {
  with_tool(() => {
    expect run_command("triangle").stdout.ends_with("""
      Triples that no geometry could fit: 1
      from  to  via  direct ms  detour ms
      a     c   b       50.000     30.500

      """)
    expect run_command("- --triples 0", input: triangle).stdout.ends_with("could fit: 1\n")
  })
}

test "a mistake in the scenario exits with 1, and a missing file with 2" with scenarios {
  with_tool(() => {
    expect run_command("-", input: "\nnode a 5") == CommandResult {
      exit_code: 1,
      stderr: "roundtrips: line 2: a node's delay to itself has to be 0 or -\n",
    }

    expect run_command("-", input: "")
      == CommandResult { exit_code: 1, stderr: "roundtrips: there are no `node` lines\n" }
    expect run_command("x")
      == CommandResult { exit_code: 2, stderr: "roundtrips: \"x\": no such file or folder\n" }
  })
}
