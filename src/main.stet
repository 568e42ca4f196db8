// The command: it reads the options and the scenario, and prints the report.
import cli
import io
import system
import ./report
import ./scenario
import ./triples

// Simulates nodes that learn their coordinates from pings, and reports what they predict.
data Options {
  file: cli.FileOrDash,  // the delay table, route changes and losses, or - for standard input
  triples: Size = 5,     // how many impossible triples to list
}

Options is cli.Cli { file as "FILE" }

fn complain(exit_code: u8, message: Str) -> u8 {
  io.report(exit_code, "roundtrips: {system.unquoted_line(message)}")
}

fn main() -> u8 {
  options = cli.read<Options>("roundtrips") catch e { return cli.report(e) }
  bytes = io.reader_or_stdin(options.file.path()).read_all() catch e { return complain(2, "{e}") }
  text = bytes.utf8() else return complain(1, "the scenario isn't UTF-8")
  given = scenario.parse(text) catch mistake {
    place = if mistake.line is some(number) { "line {number}: " } else { "" }
    return complain(1, place + mistake.message)
  }

  output = report.impossible_triples(given.names, triples.find(given.delays, options.triples))
  io.write_stdout(output) catch e { return complain(3, "the report is incomplete: {e}") }
  0
}
