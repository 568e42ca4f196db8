// Words the results for the user.
import decimal
import time
import unicode
import ./accuracy { Comparison, Verdict }
import ./mirrors { Recommendation }
import ./network { Network }
import ./prober { Prober }
import ./simulation { Simulation }
import ./triples { Findings }

// Nothing is rounded off, so two delays that look tied are tied.
fn milliseconds(delay: Duration) -> Text { decimal.text(delay.micros(), 3) }

// Calling `round_to` first would drop the sign of a zero too, but it rounds some near ties wrongly.
fn tenths(length: F64) -> Text {
  text = length.to_fixed(1)
  if text == "-0.0" { "0.0" } else { text }
}

fn counted(count: Int, one: Str, many: Str) -> Text {
  "{count.with_commas()} {if count == 1 { one } else { many }}"
}

pub fn summary(duration: Duration, run: Simulation) -> Text {
  nodes = counted(run.nodes.size, "node", "nodes")
  pings = counted(run.nodes.sum(node => node.pings_sent), "ping", "pings")
  replies = run.nodes.sum(node => node.replies_counted).with_commas()
  var text = "{nodes} sent {pings} in {time.format_duration(duration)}.\n"
  text += "Replies: {replies} counted, {run.replies_ignored.with_commas()} ignored as repeated or late.\n"
  if run.changes_after_end > 0 {
    text += "The run ended before {counted(run.changes_after_end, "change", "changes")} in the scenario.\n"
  }

  unmoved = run.nodes.count(node => node.replies_counted > 0 and node.publications == 0)
  if unmoved > 0 {
    text += "{counted(unmoved, "node", "nodes")} never moved past the threshold. Try a lower --threshold.\n"
  }

  text
}

pub fn coordinates(names: [Text], run: Simulation) -> Text {
  var rows: List<List<Text>> = [
    ["#", "node", "x ms", "y ms", "z ms", "height ms", "confidence", "replies", "updates"],
  ]
  for node in run.nodes {
    rows.push([
      "{node.id}",
      names[node.id],
      tenths(node.published.position.x),
      tenths(node.published.position.y),
      tenths(node.published.position.z),
      tenths(node.published.height),
      node.working.confidence.to_fixed(2),
      node.replies_counted.with_commas(),
      node.publications.with_commas(),
    ])
  }

  "Published coordinates\n" + unicode.format_table(rows, [
    :right,
    :left,
    :right,
    :right,
    :right,
    :right,
    :right,
    :right,
    :right,
  ])
}

// `lists` has each node's recommendations, and `network` is as it is at the end.
pub fn recommendations(names: [Text], lists: [List<Recommendation>], network: Network) -> Text {
  var rows: List<List<Text>> = [["node", "mirror", "predicted ms", "actual ms"]]
  for client, picks in lists {
    name = names[client]
    if picks.is_empty() { rows.push([name, "(none)"]) }
    for place, pick in picks {
      actual = match network.delays.between(client, pick.mirror) {
        none => "no route"
        some(_) if network.loses_all(client, pick.mirror) => "all lost"
        some(delay) => milliseconds(delay)
      }

      rows.push([
        if place == 0 { name } else { "" },
        names[pick.mirror],
        milliseconds(pick.predicted),
        actual,
      ])
    }
  }

  "Recommended mirrors\n" + unicode.format_table(rows, [:left, :left, :right, :right])
}

pub fn chosen_mirrors(names: [Text], probers: [Prober]) -> Text {
  var rows: List<List<Text>> = [["node", "mirror", "measured ms", "probes"]]
  for prober in probers {
    (name, probes) = (names[prober.id], prober.probes_sent.with_commas())
    rows.push(match prober.chosen {
      some(answer) => [name, names[answer.mirror], milliseconds(answer.measured), probes]
      none => [name, "(none)", "-", probes]
    })
  }

  sent = probers.sum(prober => prober.probes_sent).with_commas()
  answered = probers.sum(prober => prober.probes_answered).with_commas()
  "Chosen mirrors\n"
    + unicode.format_table(rows, [:left, :left, :right, :right])
    + "Probes: {sent} sent, {answered} answered.\n"
}

pub fn extra_delay(recommended: Verdict, chosen: Verdict) -> Text {
  rows: List<List<Text>> = [
    ["pick", "nearest", "further", "failed", "mean ms", "90% ms", "worst ms"],
    verdict_row("recommended", recommended),
    verdict_row("chosen", chosen),
  ]
  "Extra delay over the nearest mirror\n"
    + unicode.format_table(rows, [:left, :right, :right, :right, :right, :right, :right])
}

fn verdict_row(label: Str, verdict: Verdict) -> List<Text> {
  counts: List<Text> = [
    label,
    verdict.nearest.with_commas(),
    verdict.further.with_commas(),
    verdict.failed.with_commas(),
  ]
  extra = verdict.extra else return counts
  counts + [milliseconds(extra.mean), milliseconds(extra.ninetieth), milliseconds(extra.worst)]
}

pub fn prediction_errors(names: [Text], run: Simulation, limit: Size) -> Text {
  pairs = accuracy.compare(run.nodes, run.delays())
  rows: List<List<Text>> = [
    ["pairs", "count", "median ms", "90% ms", "worst ms"],
    error_row("pinged", pairs.filter(pair => run.have_met(pair.a, pair.b))),
    error_row("never pinged", pairs.filter(pair => not run.have_met(pair.a, pair.b))),
  ]
  var text =
    "Prediction errors\n" + unicode.format_table(rows, [:left, :right, :right, :right, :right])

  left_out = names.size * (names.size - 1) / 2 - pairs.size
  if left_out > 0 {
    text += "Left out: {counted(left_out, "pair", "pairs")} with no route or no prediction.\n"
  }

  worst = pairs.first_items(limit)
  if not worst.is_empty() { text += "\n" + worst_predictions(names, worst) }
  text
}

fn error_row(label: Str, pairs: [Comparison]) -> List<Text> {
  errors = accuracy.summarize(pairs) else return [label, "0"]
  [
    label,
    pairs.size.with_commas(),
    milliseconds(errors.median),
    milliseconds(errors.ninetieth),
    milliseconds(errors.worst),
  ]
}

fn worst_predictions(names: [Text], pairs: [Comparison]) -> Text {
  var rows: List<List<Text>> = [["from", "to", "predicted ms", "actual ms"]]
  for pair in pairs {
    rows.push([
      names[pair.a],
      names[pair.b],
      milliseconds(pair.predicted),
      milliseconds(pair.actual),
    ])
  }

  "Worst predictions\n" + unicode.format_table(rows, [:left, :left, :right, :right])
}

pub fn impossible_triples(names: [Text], findings: Findings) -> Text {
  heading = "Triples that no geometry could fit: {findings.count.with_commas()}\n"
  if findings.worst.is_empty() { return heading }

  var rows: List<List<Text>> = [["from", "to", "via", "direct ms", "detour ms"]]
  for triple in findings.worst {
    rows.push([
      names[triple.from],
      names[triple.to],
      names[triple.via],
      milliseconds(triple.direct),
      milliseconds(triple.detour),
    ])
  }

  heading + unicode.format_table(rows, [:left, :left, :left, :right, :right])
}
