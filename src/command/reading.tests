// Reads the tables of a printed report, so that a test can ask for a cell by its column's name.

// `label` is the column that says what a row is about.
pub table Section | heading: Str                          | label: Str {
  coordinates     | "Published coordinates"               | "node"
  recommended     | "Recommended mirrors"                 | "node"
  chosen          | "Chosen mirrors"                      | "node"
  extra_delay     | "Extra delay over the nearest mirror" | "pick"
  errors          | "Prediction errors"                   | "pairs"
  worst           | "Worst predictions"                   | "from"
  triples         | "Triples that no geometry could fit"  | "from"
}

// Has a cell for each column, by its name. A blank cell is "".
pub type Row { by_column: Map<Text, Text> }

pub fn Row.cell(self, column: Str) -> Text {
  @by_column.get(column) else panic("there's no column named {column}")
}

pub fn Row.cells(self, columns: [Str]) -> List<Text> { columns.map(column => @cell(column)) }
pub fn Row.all_cells(self) -> List<Text> { @by_column.values() }

pub fn Row.number(self, column: Str) -> F64 {
  @cell(column).to_float() else panic("{@cell(column)} isn't a number")
}

pub type Table { section: Section, pub readonly rows: List<Row> }

pub fn Table.column(self, name: Str) -> List<Text> { @rows.map(row => row.cell(name)) }

// Returns the row with this label, and the rows after it that have no label of their own.
pub fn Table.under(self, label: Str) -> Table {
  labels = @column(@section.label)
  expect labels.count(other => other == label) == 1

  first = labels.find(label) else never
  more = labels[first + 1..].find_where(other => other != "") else labels.size - first - 1
  Table { section: @section, rows: @rows[first..first + 1 + more] }
}

pub fn Table.row(self, label: Str) -> Row {
  [only] = @under(label).rows else panic("{label} has several rows")
  only
}

// The table has no rows if the report doesn't have it.
pub fn table_in(printed: Str, section: Section) -> Table {
  (_, some(rest)) = printed.cut_text(section.heading) else return Table { section, rows: [] }

  // A sentence under the table, such as the count of probes, isn't a row.
  lines = rest.cut_text("\n\n").0.lines()[1..].filter(line => not line.ends_with("."))
  header = lines.first() else return Table { section, rows: [] }
  columns = spans_in(header)
  Table { section, rows: lines[1..].map(line => read_row(line, columns)) }
}

// Some text in a line, and where it starts and ends.
data Span { text: Text, start: Int, end: Int }

// Cells are at least two spaces apart, and may have one inside.
fn spans_in(line: Str) -> List<Span> {
  var spans = List<Span>(), end = 0
  for piece in line.split_text("  ") {
    end += piece.size
    text = piece.trim()
    if not text.is_empty() { spans.push(Span { text, start: end - text.size, end }) }
    end += 2
  }

  spans
}

// A cell lines up with its column's name, on the left or on the right.
fn read_row(line: Str, columns: [Span]) -> Row {
  var by_column = Map.of(columns, column => (column.text, copy ""))
  for cell in spans_in(line) {
    column = columns.first_where(column => column.start == cell.start or column.end == cell.end)
      else panic("{cell.text} isn't under a column's name")
    by_column[column.text] = cell.text
  }

  Row { by_column }
}

// Returns a node's recommended mirrors, best first, each with its `actual ms`.
pub fn listed_for(client: Str, printed: Str) -> List<(Text, Text)> {
  rows = table_in(printed, :recommended).under(client).rows
  if rows.map(row => row.all_cells()) == [[client, "(none)", "", ""]] { return [] }
  rows.map(row => (row.cell("mirror"), row.cell("actual ms")))
}

test "cells are found by their columns, even if they're blank or have a space" {
  printed = """
    Recommended mirrors
    node  mirror  predicted ms  actual ms
    a     b             10.000   no route
          c              5.000      6.000
    b     (none)
    A sentence.

    Prediction errors
    """
  recommended = table_in(printed, :recommended)
  expect recommended.column("node") == ["a", "", "b"]
  expect recommended.under("a").column("predicted ms") == ["10.000", "5.000"]
  expect listed_for("a", printed) == [("b", "no route"), ("c", "6.000")]
  expect listed_for("b", printed) == [] and table_in(printed, :chosen).rows.is_empty()
}
