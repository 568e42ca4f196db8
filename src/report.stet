// Words the results for the user.
import decimal
import unicode
import ./triples { Findings }

// Nothing is rounded off, so two delays that look tied are tied.
fn milliseconds(delay: Duration) -> Text { decimal.text(delay.micros(), 3) }

pub fn impossible_triples(names: [Text], findings: Findings) -> Text {
  heading = "Triples that no geometry could fit: {findings.count.with_commas()}\n"
  if findings.worst.is_empty() { return heading }

  var rows: List<List<Text>> = [["from", "to", "via", "direct ms", "detour ms"]]
  for triple in findings.worst {
    rows.push([
      names[triple.from],
      names[triple.to],
      names[triple.via],
      milliseconds(triple.direct),
      milliseconds(triple.detour),
    ])
  }

  heading + unicode.format_table(rows, [:left, :left, :left, :right, :right])
}
