// Words the results for the user.
import decimal
import time
import unicode
import ./mirrors
import ./scenario { Scenario }
import ./simulation { Plan, Simulation }
import ./triples { Findings }

// Nothing is rounded off, so two delays that look tied are tied.
fn milliseconds(delay: Duration) -> Text { decimal.text(delay.micros(), 3) }

fn counted(count: Int, one: Str, many: Str) -> Text {
  "{count.with_commas()} {if count == 1 { one } else { many }}"
}

pub fn summary(plan: Plan, run: Simulation) -> Text {
  nodes = counted(run.nodes.size, "node", "nodes")
  pings = counted(run.nodes.sum(node => node.pings_sent), "ping", "pings")
  replies = run.nodes.sum(node => node.replies_counted).with_commas()
  var text = "{nodes} sent {pings} in {time.format_duration(plan.duration)}.\n"
  text += "Replies: {replies} counted, {run.replies_ignored.with_commas()} ignored as repeated or late.\n"
  if run.changes_after_end > 0 {
    text += "The run ended before {counted(run.changes_after_end, "change", "changes")} in the scenario.\n"
  }

  text
}

pub fn coordinates(names: [Text], run: Simulation) -> Text {
  var rows: List<List<Text>> = [
    ["#", "node", "x ms", "y ms", "z ms", "height ms", "confidence", "replies", "published"],
  ]
  for node in run.nodes {
    rows.push([
      "{node.id}",
      names[node.id],
      node.published.position.x.to_fixed(1),
      node.published.position.y.to_fixed(1),
      node.published.position.z.to_fixed(1),
      node.published.height.to_fixed(1),
      node.working.confidence.to_fixed(2),
      node.replies_counted.with_commas(),
      node.publications.with_commas(),
    ])
  }

  "Published coordinates\n" + unicode.format_table(rows, [
    :right,
    :left,
    :right,
    :right,
    :right,
    :right,
    :right,
    :right,
    :right,
  ])
}

pub fn recommendations(given: Scenario, run: Simulation, limit: Size) -> Text {
  var rows: List<List<Text>> = [["node", "mirror", "predicted ms", "actual ms"]]
  for client, name in given.names {
    picks = mirrors.recommend(run.nodes, given.mirrors, client, limit)
    if picks.is_empty() { rows.push([name, "(none)"]) }
    for place, pick in picks {
      actual = if run.delays().between(client, pick.mirror) is some(delay) {
        milliseconds(delay)
      } else {
        "no route"
      }

      rows.push([
        if place == 0 { name } else { "" },
        given.names[pick.mirror],
        milliseconds(pick.predicted),
        actual,
      ])
    }
  }

  "Recommended mirrors\n" + unicode.format_table(rows, [:left, :left, :right, :right])
}

pub fn impossible_triples(names: [Text], findings: Findings) -> Text {
  heading = "Triples that no geometry could fit: {findings.count.with_commas()}\n"
  if findings.worst.is_empty() { return heading }

  var rows: List<List<Text>> = [["from", "to", "via", "direct ms", "detour ms"]]
  for triple in findings.worst {
    rows.push([
      names[triple.from],
      names[triple.to],
      names[triple.via],
      milliseconds(triple.direct),
      milliseconds(triple.detour),
    ])
  }

  heading + unicode.format_table(rows, [:left, :left, :left, :right, :right])
}
