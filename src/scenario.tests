import ./delays { table_of }
import ./network { ScheduledChange }
import ./tables { pair }

fn mistake_in(text: Str) -> Text {
  _ = parse(text) catch mistake { return "{mistake.line else 0}: {mistake.message}" }
  "none"
}

test "a table is read, without its comments and blank lines" {
  scenario =
    parse("\u{feff}# Three cities\r\nnode a 0 10 -\r\n\nnode\tb 10.0 - 7 # b\nnode c - 7 0")
  expect scenario.names == ["a", "b", "c"]
  expect scenario.delays == table_of([[], [10], [none, 7]])
}

test parse_milliseconds {
  "0"            => 0s
  "1.5"          => 1500us
  "0.0126"       => 13us
  "0.0121"       => 13us
  "0.0001"       => 1us
  "2.007"        => 2007us  // As floats, 2.007 * 1000 is just over 2007.
  "1.001"        => 1001us  // This is just under.
  "86400000"     => 24h
  "86400000.001" => none
  "-0.0001"      => none
  "1e300"        => none
  "nan"          => none
  "5ms"          => none
}

test "a whole number of microseconds is read exactly, and any more is rounded up" (seconds: u16) {
  for part in 0..1000 {
    micros = Int(seconds) * 1_000_000 + part * 1001
    written = "{micros / 1000}.{(micros % 1000).zero_pad(3)}"
    expect parse_milliseconds(written) == micros * 1us
    expect parse_milliseconds(written + "0001") == (micros + 1) * 1us
  }
}

test mistake_in {
  "# nothing"                => "0: there are no `node` lines"
  "node"                     => "1: expected a name and 1 delay, one for each node"
  "node a 0 1\nnode b 1"     => "2: expected a name and 2 delays, one for each node"
  "node a 0 1\nnode a 1 0"   => "2: there's already a node named a"
  "node a 3"                 => "1: a node's delay to itself has to be 0 or -"
  "node a 0 1\n\nnode b 2 0" => "3: the delay to a is 2, but line 1 has 1"
  "node a 0 -\nnode b 2 0"   => "2: the delay to a is 2, but line 1 has -"
  "node a x"                 => "1: x isn't a delay: expected milliseconds from 0 up to a day, or -"
}

test "changes are read, even above the table" {
  scenario =
    parse("loss 2.5%\n{pair(1)}at 1m30s route b a 80\nat 2h route a b -\nat 1s duplicate 100% a b")
  expect scenario.schedule.restarts.is_empty()
  expect scenario.schedule.changes == [
    ScheduledChange { at: 0s, change: :loss(:all, 2.5) },
    ScheduledChange { at: 90s, change: :route(1, 0, 80ms) },
    ScheduledChange { at: 2h, change: :route(0, 1, none) },
    ScheduledChange { at: 1s, change: :duplication(:between(0, 1), 100.0) },
  ]
}

test "a restart is read, with or without a time" {
  expect parse("at 10m restart b\n{pair(1)}restart a").schedule
    == Schedule { restarts: [Restart { at: 10m, id: 1 }, Restart { at: 0s, id: 0 }] }
}

test "every node is a mirror, unless some are named" {
  expect parse(pair(1)).mirrors == Set.of([0, 1])
  expect parse(pair(1) + "mirrors b b").mirrors == Set.of([1])
  expect parse(pair(1) + "mirrors b\nmirrors a").mirrors == Set.of([0, 1])
  expect mistake_in(pair(1) + "mirrors") == "3: expected the names of the mirrors"
  expect mistake_in(pair(1) + "mirrors a c") == "3: there's no node named c"
}

test "a wrong change is refused" {
  unknown = "expected `node`, `mirrors`, or a change such as `at 10m loss 5%`"
  (line, message) = each(
    ("route a b", "expected `route NODE NODE DELAY`"),
    ("route a a 5", "a route joins two different nodes"),
    ("route a c 5", "there's no node named c"),
    ("loss 5", "5 isn't a percentage from 0% to 100%"),
    ("loss 101%", "101% isn't a percentage from 0% to 100%"),
    ("duplicate nan%", "nan% isn't a percentage from 0% to 100%"),
    ("loss 5% a", "expected two nodes after the percentage, or none"),
    ("restart", "expected `restart NODE`"),
    ("at 1s restart", "expected `restart NODE`"),
    ("at 1s restart a b", "expected `restart NODE`"),
    ("at 1s restart c", "there's no node named c"),
    ("at -1s loss 5%", "-1s isn't a time: expected one such as 90s or 1h30m"),
    ("at 10 loss 5%", "10 isn't a time: expected one such as 90s or 1h30m"),
    ("loss 5 a c", "there's no node named c"),
    ("at x", "x isn't a time: expected one such as 90s or 1h30m"),
    ("at", unknown),
    ("loss", unknown),
    ("at 1s duplicate", unknown),
    ("at 1s at 2s loss 5%", unknown),
    ("at 1s Loss 5%", unknown),
    ("at 1s", unknown),
    ("at 1s node c 0", unknown),
    ("hello", unknown),
  )
  expect mistake_in(pair(1) + line) == "3: {message}"
}

// Lines that start with each known word, or with none. Some are right, and some are mistakes.
const known_lines: List<Text> = [
  "", "# nod", "node a 0 1", " node b 1 0", "node b 2 0", "node", "mirrors a", "mirrors zed", "at",
  "at 1s nod", "at 1s loss 5%", "route a b 5", "route a", "loss 5%", "loss", "duplicate 5% a b",
  "duplicate x", "restart a", "restart#",
]

const unknown_lines: List<Text> = [
  "nod b 1 0", "Node a 0 1", "nodes", "\tmirror a", "b 1 0", "1s loss 5%", "los 5% # loss", "at1s",
]

test "the first line with an unknown first word is reported, whatever else is wrong" (
  above: List<u8>,
  below: List<u8>,
) {
  any_lines = known_lines + unknown_lines
  lines = above.map(pick => known_lines[Int(pick) % known_lines.size])
    + [unknown_lines[each(0..unknown_lines.size)]]
    + below.map(pick => any_lines[Int(pick) % any_lines.size])
  expect mistake_in(lines.join("\n"))
    == "{above.size + 1}: expected `node`, `mirrors`, or a change such as `at 10m loss 5%`"
}
