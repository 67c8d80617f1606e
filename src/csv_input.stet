// What the readers of CSV files share, so that they're equally strict.
import csv

pub data InvalidFile { messages: List<Text> }
pub data InvalidRow { message: Text }

// For each message, the lines that have that mistake.
pub type Mistakes = Map<Text, List<Size>>

// One slip can spoil thousands of rows, so each message is given once.
pub fn refusal(lines_with: Mistakes) -> InvalidFile {
  InvalidFile { messages: lines_with.map((message, lines) => "{describe_lines(lines)}: {message}") }
}

fn describe_lines(lines: [Size]) -> Text {
  if lines.size == 1 { "line {lines[0]}" } else { "line {lines[0]} and {lines.size - 1} more" }
}

pub fn column_mistakes(columns: [Text], required: [Text], optional: [Text] = []) -> List<Text> {
  absent = required.filter(name => not columns.has(name))
  unknown = columns.filter(name => not required.has(name) and not optional.has(name))
  absent.map(name => "there's no column \"{name}\"")
    + unknown.map(name => "unknown column \"{name}\"")
}

// A file that the program wrote has just its own columns, in order.
pub fn header_mistakes(columns: [Text], expected: [Text]) -> List<Text> {
  if columns == expected { [] } else { ["the header isn't {expected.join(",")}"] }
}

pub fn cell(row: csv.Reader, column: Str) -> Str {
  row.get(column) else panic("the columns were checked")
}

// Gives each row to `enter`, and refuses the file if it has any mistake. Each message names a line.
pub fn read_rows(
  text: Str,
  header_mistakes: fn([Text]) -> List<Text>,
  enter: fn(csv.Reader) fails InvalidRow,
) {
  if not text.is_empty() and not text.ends_with("\n") {
    line = text.count("\n") + 1
    fail InvalidFile {
      messages: ["line {line}: there's no line ending, so the file may have been cut short"],
    }
  }

  var lines_with: Mistakes = Map()
  {
    var rows = csv.named_reader(text, ',')
    messages = header_mistakes(rows.names).map(message => "line {rows.line}: {message}")
    if not messages.is_empty() { fail InvalidFile { messages } }

    while rows.next() {
      enter(rows) catch e { lines_with.get_or_insert(e.message, []).push(rows.line) }
    }
  } catch csv.ParseError(e) {
    fail InvalidFile { messages: ["{e}"] }
  }

  if not lines_with.is_empty() { fail refusal(lines_with) }
}
