// Reads the user's file, whose format README.md describes.
import ./delays { Delay, DelayTable }
import ./node { NodeId }

pub data Scenario { names: List<Text>, delays: DelayTable }

// A mistake in the file. `line` is none if no one line is at fault.
pub data Mistake { line: Int?, message: Text }

// A line that isn't blank, without its comment.
data Line { number: Int, words: List<Str> }

fn Line.mistake(self, message: Str) -> Mistake { Mistake { line: @number, message } }

pub fn parse(text: Str) -> Scenario {
  lines = split_lines(text)
  for line in lines {
    if line.words[0] != "node" { fail line.mistake("expected `node`") }
  }

  numbers = number_nodes(lines)
  Scenario { names: numbers.keys(), delays: parse_table(lines) }
}

fn split_lines(text: Str) -> List<Line> {
  var lines = List<Line>()
  for index, line in text.trim_prefix("\u{feff}").lines() {
    words = line.cut('#').0.words().list()
    if not words.is_empty() { lines.push(Line { number: index + 1, words }) }
  }

  lines
}

// Numbers the nodes in the order of their rows, and checks that the table is square.
fn number_nodes(rows: [Line]) -> Map<Text, NodeId> {
  if rows.is_empty() {
    fail Mistake { line: none, message: "there are no `node` lines" }
  }

  var numbers = Map<Text, NodeId>()
  for number, row in rows {
    if row.words.size != rows.size + 2 {
      fail row.mistake(
        "expected a name and {rows.size.with_noun("delay", "delays")}, one for each node"
      )
    }

    name = row.words[1]
    if numbers.has(name) { fail row.mistake("there's already a node named {name}") }
    numbers[name] = number
  }

  numbers
}

fn parse_table(rows: [Line]) -> DelayTable {
  var delays = DelayTable.new(rows.size)
  for a, row in rows {
    for b, cell in row.words[2..] {
      delay = row.delay(cell)
      if b > a {
        delays.set(a, b, delay)
      } else if b == a {
        if (delay else 0s) != 0s {
          fail row.mistake("a node's delay to itself has to be 0 or -")
        }
      } else if delay != delays.between(a, b) {
        other = rows[b]
        fail row.mistake(
          "the delay to {other.words[1]} is {cell}, but line {other.number} has {other.words[a + 2]}"
        )
      }
    }
  }

  delays
}

// Reads milliseconds, or a dash for no route.
fn Line.delay(self, word: Str) -> Delay? {
  if word == "-" { return none }
  delay = parse_milliseconds(word)
    else fail @mistake("{word} isn't a delay: expected milliseconds from 0 up to a day, or -")
  delay
}

fn parse_milliseconds(word: Str) -> Delay? {
  milliseconds = try word.to_float()
  if milliseconds < 0.0 { return none }
  Delay.of((try (milliseconds * 1000.0).round().to_int()) * 1us)
}
