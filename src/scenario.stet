// Reads the user's file, whose format README.md describes.
import time
import ./delays { Delay, DelayTable }
import ./network { Percent, RateScope }
import ./node { NodeId }
import ./schedule { Restart, Schedule }
import ./space

pub data Scenario {
  names: List<Text>,
  delays: DelayTable,
  mirrors: Set<NodeId>,
  schedule: Schedule,
}

// A mistake in the file. `line` is none if no one line is at fault.
pub data Mistake { line: Int?, message: Text }

// The words that name a change.
type Verb = route | loss | duplicate | restart

// What a line is, going by its first word.
type Kind = row | mirrors | timed_change | change(Verb)

fn kind_of(word: Str) -> Kind? {
  match word {
    "node" => :row
    "mirrors" => :mirrors
    "at" => :timed_change
    else => :change(try Verb.from_name(word))
  }
}

// A line that isn't blank, without its comment. `words` begins with the one that gave its kind.
data Line { number: Int, kind: Kind, words: List<Str> }

fn Line.mistake(self, message: Str) -> Mistake { Mistake { line: @number, message } }

const unknown_line = "expected `node`, `mirrors`, or a change such as `at 10m loss 5%`"

pub fn parse(text: Str) -> Scenario {
  // An unknown first word is reported first, since the line may be a row that others depend on.
  lines = split_lines(text)
  rows = lines.filter(line => line.kind is :row)
  numbers = number_nodes(rows)
  delays = parse_table(rows)

  var mirrors = Set<NodeId>(), schedule = Schedule {}
  for line in lines {
    operands = line.words[1..]
    match line.kind {
      :row => {}
      :mirrors => mirrors.extend(line.mirrors(operands, numbers))
      :timed_change => {
        [when, ..] = operands else fail line.mistake(unknown_line)
        at = line.time(when)
        [_, word, ..] = operands else fail line.mistake(unknown_line)
        verb = Verb.from_name(word) else fail line.mistake(unknown_line)
        line.add_to(edit schedule, at, verb, operands[2..], numbers)
      }
      :change(verb) => line.add_to(edit schedule, 0s, verb, operands, numbers)
    }
  }

  if mirrors.is_empty() { mirrors = Set.of(numbers.values()) }
  Scenario { names: numbers.keys(), delays, mirrors, schedule }
}

fn split_lines(text: Str) -> List<Line> {
  var lines = List<Line>()
  for index, line in text.trim_prefix("\u{feff}").lines() {
    words = line.cut('#').0.words().list()
    first = words.first() else continue
    kind = kind_of(first) else fail Mistake { line: index + 1, message: unknown_line }
    lines.push(Line { number: index + 1, kind, words })
  }

  lines
}

// Numbers the nodes in the order of their rows, and checks that the table is square.
fn number_nodes(rows: [Line]) -> Map<Text, NodeId> {
  if rows.is_empty() {
    fail Mistake { line: none, message: "there are no `node` lines" }
  }

  var numbers = Map<Text, NodeId>()
  for number, row in rows {
    if row.words.size != rows.size + 2 {
      fail row.mistake(
        "expected a name and {rows.size.with_noun("delay", "delays")}, one for each node"
      )
    }

    name = row.words[1]
    if numbers.has(name) { fail row.mistake("there's already a node named {name}") }
    numbers[name] = number
  }

  numbers
}

fn parse_table(rows: [Line]) -> DelayTable {
  var delays = DelayTable.new(rows.size)
  for a, row in rows {
    for b, cell in row.words[2..] {
      delay = row.delay(cell)
      if b > a {
        delays.set(a, b, delay)
      } else if b == a {
        if (delay else 0s) != 0s {
          fail row.mistake("a node's delay to itself has to be 0 or -")
        }
      } else if delay != delays.between(a, b) {
        other = rows[b]
        fail row.mistake(
          "the delay to {other.words[1]} is {cell}, but line {other.number} has {other.words[a + 2]}"
        )
      }
    }
  }

  delays
}

fn Line.mirrors(self, names: [Str], numbers: Map<Text, NodeId>) -> List<NodeId> {
  if names.is_empty() { fail @mistake("expected the names of the mirrors") }
  names.map(name => @node(name, numbers))
}

fn Line.add_to(
  self,
  edit schedule: Schedule,
  at: Duration,
  verb: Verb,
  operands: [Str],
  numbers: Map<Text, NodeId>,
) {
  match verb {
    :route => {
      [first, second, delay] = operands else fail @mistake("expected `route NODE NODE DELAY`")
      (a, b) = @route(first, second, numbers)
      schedule.add_change(at, :route(a, b, @delay(delay)))
    }
    :loss => {
      (scope, percent) = @rate(operands, numbers)
      schedule.add_change(at, :loss(scope, percent))
    }
    :duplicate => {
      (scope, percent) = @rate(operands, numbers)
      schedule.add_change(at, :duplication(scope, percent))
    }
    :restart => {
      [name] = operands else fail @mistake("expected `restart NODE`")
      schedule.restarts.push(Restart { at, id: @node(name, numbers) })
    }
  }
}

fn Line.rate(self, operands: [Str], numbers: Map<Text, NodeId>) -> (RateScope, Percent) {
  [share, ..] = operands else fail @mistake(unknown_line)
  (@scope(operands[1..], numbers), @percent(share))
}

fn Line.scope(self, words: [Str], numbers: Map<Text, NodeId>) -> RateScope {
  if words.is_empty() { return :all }
  [first, second] = words else fail @mistake("expected two nodes after the percentage, or none")
  (a, b) = @route(first, second, numbers)
  :between(a, b)
}

fn Line.route(self, first: Str, second: Str, numbers: Map<Text, NodeId>) -> (NodeId, NodeId) {
  if first == second { fail @mistake("a route joins two different nodes") }
  (@node(first, numbers), @node(second, numbers))
}

fn Line.node(self, name: Str, numbers: Map<Text, NodeId>) -> NodeId {
  numbers.get(name) else fail @mistake("there's no node named {name}")
}

fn Line.time(self, word: Str) -> Duration {
  if time.parse_duration(word) is some(at) and at >= 0s { return at }
  fail @mistake("{word} isn't a time: expected one such as 90s or 1h30m")
}

fn Line.percent(self, word: Str) -> Percent {
  parse_percent(word) else fail @mistake("{word} isn't a percentage from 0% to 100%")
}

fn parse_percent(word: Str) -> Percent? { Percent.of(try (try word.strip_suffix("%")).to_float()) }

// Reads milliseconds, or a dash for no route.
fn Line.delay(self, word: Str) -> Delay? {
  if word == "-" { return none }
  delay = parse_milliseconds(word)
    else fail @mistake("{word} isn't a delay: expected milliseconds from 0 up to a day, or -")
  delay
}

// Rounds up to the microsecond. Rounding to the nearest could shorten both legs of a detour and
// lengthen the direct route, and so make an impossible triple out of delays that fit.
fn parse_milliseconds(word: Str) -> Delay? {
  milliseconds = try word.to_float()
  if milliseconds < 0.0 { return none }

  // `ceil` wouldn't do, since 2.007 * 1000.0 comes out just over 2007.
  nearest = try Delay.of((try (milliseconds * 1000.0).round().to_int()) * 1us)
  Delay.of(if space.to_milliseconds(nearest) < milliseconds { nearest + 1us } else { nearest })
}
