// What the readers of CSV files share, so that they're equally strict. They all use `read_rows` but
// county_export, which says why it builds its own loop from the same pieces.
import csv
import ./tally { Votes }

pub data InvalidFile { messages: List<Text> }
pub data InvalidRow { message: Text }

// One slip can spoil thousands of rows, so each message is kept once, with the lines that have it.
pub type Mistakes { lines_with: Map<Text, List<Size>> }

pub fn Mistakes.new() -> Mistakes { Mistakes { lines_with: Map() } }

pub fn Mistakes.is_empty(self) -> Bool { @lines_with.is_empty() }

pub fn Mistakes.add(edit self, mistake: InvalidRow, line: Size) {
  @lines_with.get_or_insert(mistake.message, []).push(line)
}

pub fn Mistakes.refuse_if_any(self) {
  if @is_empty() { return }
  fail InvalidFile {
    messages: @lines_with.map((message, lines) => "{describe_lines(lines)}: {message}"),
  }
}

fn describe_lines(lines: [Size]) -> Text {
  if lines.size == 1 { "line {lines[0]}" } else { "line {lines[0]} and {lines.size - 1} more" }
}

// A copy that was cut short could turn 123 votes into 12.
pub fn lacks_last_line_ending(text: Str) -> Bool {
  not text.is_empty() and not text.ends_with("\n")
}

pub fn not_csv(error: csv.ParseError) -> InvalidFile { InvalidFile { messages: ["{error}"] } }

pub fn column_mistakes(columns: [Text], required: [Text], optional: [Text] = []) -> List<Text> {
  absent = required.filter(name => not columns.has(name))
  unknown = columns.filter(name => not required.has(name) and not optional.has(name))
  absent.map(name => "there's no column \"{name}\"")
    + unknown.map(name => "unknown column \"{name}\"")
}

// A file that the program wrote has just its own columns, in order.
pub fn header_mistakes(columns: [Text], expected: [Text]) -> List<Text> {
  if columns == expected { [] } else { ["the header isn't {expected.join(",")}"] }
}

pub fn cell(row: csv.Reader, column: Str) -> Str {
  row.get(column) else panic("the columns were checked")
}

pub fn parse_votes(text: Str) -> Votes {
  claim if succeeds { not text.is_empty() and result == value_of_digits(text, 10) }

  text.parse_digits(10) else fail InvalidRow { message: "\"{text}\" isn't a number of votes" }
}

pub fn parse_votes_or_blank(text: Str) -> Votes? {
  if text.is_empty() { none } else { parse_votes(text) }
}

// Keep a file's total with this. Every later sum is a part of it, so none of them can overflow.
pub fn add_votes(total: Votes, votes: Votes) -> Votes {
  total.checked_add(votes) else fail InvalidRow { message: "there are too many votes to add up" }
}

// Gives each row to `enter`, and refuses the file if it has any mistake. Each message names a line.
pub fn read_rows(
  text: Str,
  header_mistakes: fn([Text]) -> List<Text>,
  enter: fn(csv.Reader) fails InvalidRow,
) {
  if lacks_last_line_ending(text) {
    line = text.count("\n") + 1
    fail InvalidFile {
      messages: ["line {line}: there's no line ending, so the file may have been cut short"],
    }
  }

  var mistakes = Mistakes()
  {
    var rows = csv.named_reader(text, ',')
    messages = header_mistakes(rows.names).map(message => "line {rows.line}: {message}")
    if not messages.is_empty() { fail InvalidFile { messages } }

    while rows.next() {
      enter(rows) catch e { mistakes.add(e, rows.line) }
    }
  } catch csv.ParseError(e) {
    fail not_csv(e)
  }

  mistakes.refuse_if_any()
}
