import ./delays { table_of }

fn mistake_in(text: Str) -> Text {
  _ = parse(text) catch mistake { return "{mistake.line else 0}: {mistake.message}" }
  "none"
}

test "a table is read, without its comments and blank lines" {
  scenario =
    parse("\u{feff}# Three cities\r\nnode a 0 10 -\r\n\nnode\tb 10.0 - 7 # b\nnode c - 7 0")
  expect scenario.names == ["a", "b", "c"]
  expect scenario.delays == table_of([[], [10], [none, 7]])
}

test parse_milliseconds {
  "0"            => 0s
  "1.5"          => 1500us
  "0.0126"       => 13us
  "86400000"     => 24h
  "86400000.001" => none
  "-0.0001"      => none
  "1e300"        => none
  "nan"          => none
  "5ms"          => none
}

test mistake_in {
  "# nothing"                => "0: there are no `node` lines"
  "node"                     => "1: expected a name and 1 delay, one for each node"
  "node a 0 1\nnode b 1"     => "2: expected a name and 2 delays, one for each node"
  "node a 0 1\nnode a 1 0"   => "2: there's already a node named a"
  "node a 3"                 => "1: a node's delay to itself has to be 0 or -"
  "node a 0 1\n\nnode b 2 0" => "3: the delay to a is 2, but line 1 has 1"
  "node a 0 -\nnode b 2 0"   => "2: the delay to a is 2, but line 1 has -"
  "node a x"                 => "1: x isn't a delay: expected milliseconds from 0 up to a day, or -"
}
