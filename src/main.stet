// The command: it reads the options and the scenario, and prints the report.
import cli
import io
import system
import ./accuracy
import ./mirrors
import ./node
import ./prober { Prober }
import ./probing
import ./report
import ./scenario { Scenario }
import ./simulation { PositiveCount, Period, Plan }
import ./triples

type Threshold = Duration where it >= 0s, "can't be negative"

// Simulates nodes that learn their coordinates from pings, and reports what they predict.
data Options {
  file: cli.FileOrDash,  // the delay table, route changes and losses, or - for standard input
  duration: Period = 30m,  // how long the nodes go on pinging, in simulated time
  interval: Period = 1s,  // the time between one node's pings
  timeout: Period = 5s,  // how long a node waits for a reply
  threshold: Threshold = 2ms,  // how far a node moves before it publishes again
  neighbors: PositiveCount = 16,  // how many others each node pings
  seed: Int = 1,  // chooses the neighbors and the losses
  top: PositiveCount = 2,  // how many mirrors to recommend to each node
  probe: Size = 0,  // how many mirrors each node measures before it chooses one
  errors: Size = 5,  // how many of the worst predictions to list
  triples: Size = 5,  // how many impossible triples to list
}

Options is cli.Cli { file as "FILE" }

// With no ports, it can't see a clock or a random number, so its arguments decide the report.
fn simulate_and_report(given: Scenario, options: Options) -> Text uses nothing {
  // Each option reaches the code that it's for, just as the user gave it.
  claim before simulation.run(simulated, plan) {
    identical(simulated, given)
      and plan.duration == options.duration
      and plan.interval == options.interval
      and plan.neighbors == options.neighbors
      and plan.seed == options.seed
      and plan.settings.timeout == options.timeout
      and plan.settings.threshold == options.threshold
  }

  claim before probing.run(done, offered, wanted) {
    identical(offered, given.mirrors)
      and wanted == options.probe
      and last simulation.run(_, _) returned made
      and identical(done, made)
  }

  // Only a mirror that the node has had a route to is probed.
  claim before Prober.probe(from, to, _) {
    given.mirrors.has(to) and simulation.has_route(given, options.duration, from.id, to)
  }

  // Wherever a recommendation is made, it's of a mirror that the node has had a route to.
  claim every mirrors.recommend(client: client) returned picks {
    every pick in picks {
      simulation.has_route(given, options.duration, client, pick.mirror)
    }
  }

  // No mirror is kept from a node for want of a route that it has had.
  claim before mirrors.recommend(_, offered, routes, client, _) {
    identical(offered, given.mirrors) and every mirror in 0..routes.nodes() {
      if simulation.has_route(given, options.duration, client, mirror) {
        routes.had_route(client, mirror)
      }
    }
  }

  claim before mirrors.recommend_to_all(_, _, _, limit) { limit == options.top }
  claim before report.recommendations(_, lists, _) {
    last mirrors.recommend_to_all returned made and identical(lists, made)
  }

  claim before accuracy.judge(_, offered, _, timeout) {
    identical(offered, given.mirrors) and timeout == options.timeout
  }

  claim before report.summary(duration, _) { duration == options.duration }
  claim before report.prediction_errors(_, _, limit) { limit == options.errors }
  claim before triples.find(_, limit) { limit == options.triples }

  plan = Plan {
    duration: options.duration,
    interval: options.interval,
    neighbors: options.neighbors,
    seed: options.seed,
    settings: node.Settings { timeout: options.timeout, threshold: options.threshold },
  }

  run = simulation.run(given, plan)
  recommended = mirrors.recommend_to_all(run.nodes, given.mirrors, run.history, options.top)
  var sections: List<Text> = [
    report.summary(plan.duration, run),
    report.coordinates(given.names, run),
    report.recommendations(given.names, recommended, run.network),
  ]
  if options.probe > 0 {
    probers = probing.run(run, given.mirrors, options.probe)
    firsts = recommended.map(picks => picks.first()?.mirror)
    choices = probers.map(member => member.chosen?.mirror)
    sections.push(report.chosen_mirrors(given.names, probers))
    sections.push(
      report.extra_delay(
        accuracy.judge(firsts, given.mirrors, run.network, options.timeout),
        accuracy.judge(choices, given.mirrors, run.network, options.timeout),
      )
    )
  }

  sections.push(report.prediction_errors(given.names, run, options.errors))
  sections.push(report.impossible_triples(given.names, triples.find(run.delays(), options.triples)))
  sections.join("\n")
}

fn complain(exit_code: u8, message: Str) -> u8 {
  io.report(exit_code, "roundtrips: {system.unquoted_line(message)}")
}

fn main() -> u8 {
  // Nothing changes the options or the scenario on their way to the run, or the report after it.
  claim before simulate_and_report(used_scenario, used_options) {
    (last cli.read<Options>(_, _, _, _, _) returned read_options
        and identical(read_options, used_options))
      and (last scenario.parse(_) returned parsed and identical(parsed, used_scenario))
  }

  claim before io.write_stdout(printed) {
    last simulate_and_report(_, _) returned made and printed == made.bytes
  }

  claim after simulate_and_report(_, _) returned _ { io.write_stdout called }

  options = cli.read<Options>("roundtrips") catch e { return cli.report(e) }
  bytes = io.reader_or_stdin(options.file.path()).read_all() catch e { return complain(2, "{e}") }
  text = bytes.utf8() else return complain(1, "the scenario isn't UTF-8")
  given = scenario.parse(text) catch mistake {
    place = if mistake.line is some(number) { "line {number}: " } else { "" }
    return complain(1, place + mistake.message)
  }

  output = simulate_and_report(given, options)
  io.write_stdout(output) catch e { return complain(3, "the report is incomplete: {e}") }
  0
}
