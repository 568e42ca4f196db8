// These tests run the real main on a simulated machine.
import server/scenarios { CommandResult, run_command }

const triangle = "node a 0 10 50\nnode b 10 0 20.5\nnode c 50 20.5 0\n"

fn with_tool(scene: fn()) {
  scenarios.run(main, autostart: false, files: [("triangle", triangle)], scene)
}

test "impossible triples are listed" with scenarios {
  with_tool(() => {
    expect run_command("triangle").stdout.ends_with("""
      Triples that no geometry could fit: 1
      from  to  via  direct ms  detour ms
      a     c   b       50.000     30.500

      """)
    expect run_command("- --triples 0", input: triangle).stdout.ends_with("could fit: 1\n")
  })
}

test "a mistake in the scenario exits with 1, and a missing file with 2" with scenarios {
  with_tool(() => {
    expect run_command("-", input: "\nnode a 5") == CommandResult {
      exit_code: 1,
      stderr: "roundtrips: line 2: a node's delay to itself has to be 0 or -\n",
    }

    expect run_command("-", input: "")
      == CommandResult { exit_code: 1, stderr: "roundtrips: there are no `node` lines\n" }
    expect run_command("x")
      == CommandResult { exit_code: 2, stderr: "roundtrips: \"x\": no such file or folder\n" }
  })
}

test "triples are found in the table as it is at the end" with scenarios {
  with_tool(() => {
    mended = triangle + "at 1m route a c 25"
    expect run_command("- --duration 2m", input: mended).stdout.ends_with("could fit: 0\n")

    early = run_command("- --duration 1m", input: mended).stdout
    expect early.contains("could fit: 1\n")
    expect early.starts_with("""
      3 nodes sent 180 pings in 1m0s.
      Replies: 180 counted, 0 ignored as repeated or late.
      The run ended before 1 change in the scenario.
      """)
  })
}

test "the seed decides the report" with scenarios {
  with_tool(() => {
    lossy = triangle + "loss 30%\nduplicate 30%"
    first = run_command("- --duration 1m --seed 7", input: lossy)
    expect first == run_command("- --duration 1m --seed 7", input: lossy)
    expect first != run_command("- --duration 1m --seed 8", input: lossy)
  })
}

test "an option that's out of range exits with 2" with scenarios {
  with_tool(() => {
    for option in [
      "duration=0s", "duration=1001y", "interval=0s", "timeout=-1s", "threshold=-1ms",
      "neighbors=0", "top=0",
    ] {
      result = run_command("triangle --{option}")
      expect result.exit_code == 2 and result.stderr.contains("--{option.cut('=').0}")
    }
  })
}

test "each node gets its nearest mirrors, apart from one that's cut off" with scenarios {
  scenario = """
    node a 0 30 10 5
    node b 30 0 35 5
    node c 10 35 0 5
    node d 5 5 5 0
    mirrors b c d
    route d a -
    route d b -
    loss 100% d c
    """
  with_tool(() => {
    expect run_command("- --threshold 0s", input: scenario).stdout.contains("""
      Recommended mirrors
      node  mirror  predicted ms  actual ms
      a     c             10.000     10.000
            b             30.000     30.000
      b     c             35.000     35.000
      c     b             35.000     35.000
      d     (none)

      """)
  })
}

test "with a threshold that nobody passes, all predictions are 0 and tie" with scenarios {
  with_tool(() => {
    scenario = triangle + "at 59s route b c -"
    expect run_command("- --threshold 1h --duration 1m", input: scenario).stdout.ends_with("""
      Recommended mirrors
      node  mirror  predicted ms  actual ms
      a     b              0.000     10.000
            c              0.000     50.000
      b     a              0.000     10.000
            c              0.000   no route
      c     a              0.000     50.000
            b              0.000   no route

      Prediction errors
      pairs         count  median ms  90% ms  worst ms
      pinged            2     10.000  50.000    50.000
      never pinged      0
      Left out: 1 pair with no route or no prediction.

      Worst predictions
      from  to  predicted ms  actual ms
      a     c          0.000     50.000
      a     b          0.000     10.000

      Triples that no geometry could fit: 0

      """)
  })
}

test "a pair counts as pinged if either end pinged the other" with scenarios {
  with_tool(() => {
    // Only a has time for a ping, and it's the only one to get a position.
    expect run_command("triangle --duration 1ms").stdout.contains("Left out: 3 pairs")

    // One ping each covers two of the three pairs, or all three if they form a ring.
    even = "node a 0 8 8\nnode b 8 0 8\nnode c 8 8 0"
    var splits = Set<(Bool, Bool)>()
    for seed in 1..=12 {
      report = run_command("- --duration 1s --seed {seed}", input: even).stdout
      _ = splits.add(
        (
          report.contains("\npinged            2") and report.contains("\nnever pinged      1"),
          report.contains("\npinged            3") and report.contains("\nnever pinged      0"),
        )
      )
    }

    expect splits == Set.of([(true, false), (false, true)])
  })
}
