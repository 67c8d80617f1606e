// Writes changes.csv, and reads the reasons in an earlier run's.
import csv
import ./changes { Change }
import ./comparison { Comparison }
import ./corrections { UsedReason }
import ./csv_input { InvalidRow, cell }
import ./figures
import ./tally { Votes }
import ./writer_terms { rows_written }

const columns: List<Text> = [
  "county", "contest", "unit", "candidate", "change", "was", "now", "reason",
]

// A row for each change.
pub fn write(compared: Comparison, county_name: Str) -> Text {
  // After the header, the rows are the changes, each once and in order.
  claim before csv.Writer.write_row(_, row) {
    not csv.Writer.write_row called or is_change_row(row, county_name, compared, rows_written())
  }

  claim if succeeds { rows_written() == compared.changes.size }

  var out = csv.Writer.for_programs(',', line_ending: :lf)
  out.write_row(columns)
  for at, change in compared.changes {
    invariant rows_written() == at

    row: [Text; 8] = [
      county_name,
      change.id.contest,
      change.id.unit,
      change.id.candidate,
      change.kind().name,
      votes_cell(change.was),
      votes_cell(change.now),
      compared.reasons[at] else "",
    ]
    out.write_row(row)
  }

  out.take_text()
}

fn votes_cell(figure: Votes?) -> Text {
  claim is_cell_of(result, figure)

  if figure is some(votes) { "{votes}" } else { "" }
}

// Refuses a row that the program couldn't have written for this county, since it may be a setback
// that has lost its reason.
pub fn parse(text: Str, county_name: Str) -> List<UsedReason> {
  var used = List<UsedReason>()
  csv_input.read_rows(
    text,
    names => csv_input.header_mistakes(names, columns),
    row => {
      change = parse_change(row, county_name)
      if change.is_setback() {
        used.push(UsedReason { id: change.id, reason: corrections.parse_reason(row) })
      } else if not cell(row, "reason").is_empty() {
        fail InvalidRow { message: "a figure that's {change.kind().name} can't have a reason" }
      }
    },
  )

  used
}

fn parse_change(row: csv.Reader, county_name: Str) -> Change {
  id = figures.parse_id(row, county_name)
  was = csv_input.parse_votes_or_blank(cell(row, "was"))
  now = csv_input.parse_votes_or_blank(cell(row, "now"))
  if was == now { fail InvalidRow { message: "was and now are the same" } }

  change = Change { id, was, now }
  kind = cell(row, "change")
  if kind != change.kind().name {
    fail InvalidRow {
      message: "by was and now, the change is {change.kind().name}, not \"{kind}\"",
    }
  }

  change
}

// The terms that the claims use.

spec fn is_change_row(row: [Text], county_name: Str, compared: Comparison, at: Int) -> Bool {
  [county, contest, unit, candidate, kind, was, now, reason] = row else return false
  change = compared.changes.get(at) else return false
  county == county_name
    and contest == change.id.contest
    and unit == change.id.unit
    and candidate == change.id.candidate
    and kind == change.kind().name
    and is_cell_of(was, compared.earlier.get(change.id))
    and is_cell_of(now, compared.present.get(change.id))
    and reason
      == (compared.given.first_where(
        correction => corrections.matches(correction.scope, change)
      )?.reason else "")
    and reason.is_empty() != changes.shows_setback(change)
}

spec fn is_cell_of(text: [u8], figure: Votes?) -> Bool {
  if figure is some(votes) { parsed_int(text) == votes } else { text.is_empty() }
}
