// Runs the real main on a simulated machine. The tests here are of its input and its exit codes,
// and those in command/ are of its options and its report, with a file for each subject.
import server/scenarios { CommandResult, run_command, start_command }
import ./command/reading { listed_for }
import ./command/saved { saved_report }
import ./tables { pair, triangle }

// Runs the command on a new machine, whose only file is `triangle`.
pub fn run_tool(arguments: Str, input: [u8] = []) -> CommandResult {
  var result: CommandResult? = none
  scenarios.run(main, autostart: false, files: [("triangle", triangle)], () => {
    result = run_command(arguments, input)
  })

  result else panic("the scene has run")
}

// Runs a scenario that has to succeed, and returns its report.
pub fn report_of(input: Str, options: Str = "") -> Text {
  result = run_tool("- {options}", input)
  expect result.exit_code == 0 and result.stderr == ""
  result.stdout
}

test "a scenario is read from a file as it is from standard input" with scenarios {
  expect run_tool("triangle") == CommandResult { exit_code: 0, stdout: report_of(triangle) }
}

test "an untidy scenario is read, and its delays are rounded up" with scenarios {
  input = "\u{feff}# Changes may come above the table.\r\nroute a c 100.0001\r\n\r\n"
    + "node a 0 99.9991 5 # rounds up to 100\r\nnode\tb 100 - 0.0004\r\nnode c 5 0.001 0\r\n"
    + "mirrors a\r\nmirrors b b\r\n"
  printed = report_of(input, "--duration 4s --interval 2s --timeout 100ms --threshold 1h")
  expect listed_for("c", printed) == [("a", "100.001"), ("b", "0.001")]
  expect printed == saved_report("untidy-file")
}

test "a mistake in the scenario exits with 1, and a missing file with 2" with scenarios {
  expect run_tool("-", "\nnode a 5") == CommandResult {
    exit_code: 1,
    stderr: "roundtrips: line 2: a node's delay to itself has to be 0 or -\n",
  }

  expect run_tool("-", "")
    == CommandResult { exit_code: 1, stderr: "roundtrips: there are no `node` lines\n" }
  expect run_tool("x")
    == CommandResult { exit_code: 2, stderr: "roundtrips: \"x\": no such file or folder\n" }
}

test "a line with an unknown first word is reported, and not an earlier one" with scenarios {
  (input, line) = each(
    ("node a 0 10 20\nnode b 10 0 30\nnod c 20 30 0\n", 3),
    ("# delays\nnode a 0 10\nnode b 11 0\nmirrors zed\n\nlos 5%\nmirror a\n", 6),
  )
  message = "expected `node`, `mirrors`, or a change such as `at 10m loss 5%`"
  expect run_tool("-", input)
    == CommandResult { exit_code: 1, stderr: "roundtrips: line {line}: {message}\n" }
}

test "of two other mistakes, the earlier one is reported" with scenarios {
  (input, message) = each(
    (
      "node a 0 10 20\nnode b 10 0 30\n\nnode c 20 31 0\nmirrors zed\n",
      "line 4: the delay to b is 31, but line 2 has 30",
    ),
    (pair(10) + "mirrors zed\nat 1s los 5%\n", "line 3: there's no node named zed"),
  )
  expect run_tool("-", input) == CommandResult { exit_code: 1, stderr: "roundtrips: {message}\n" }
}

test "a scenario that isn't UTF-8 exits with 1" with scenarios {
  expect run_tool("-", concat(["node ", [0xff], " 0"]))
    == CommandResult { exit_code: 1, stderr: "roundtrips: the scenario isn't UTF-8\n" }
}

// This one can't use `run_tool`, since it closes the output while the command is running.
test "a report that can't be written exits with 3" with scenarios {
  scenarios.run(main, autostart: false, () => {
    tool = start_command("- --duration 1s")
    tool.close_output()
    tool.type_text(triangle)
    tool.close_input()
    expect tool.wait_for_exit(1m) == 3
    expect tool.stderr().starts_with("roundtrips: the report is incomplete: ")
  })
}
