// Reads the reasons that an earlier run gave, in its changes.csv.
import csv
import ./changes { Change }
import ./comparison { changes_columns }
import ./corrections { UsedReason }
import ./csv_input { InvalidRow, cell }
import ./figures

// Refuses a row that the program couldn't have written for this county, since it may be a setback
// that has lost its reason.
pub fn parse(text: Str, county_name: Str) -> List<UsedReason> {
  var used = List<UsedReason>()
  csv_input.read_rows(
    text,
    names => csv_input.header_mistakes(names, changes_columns),
    row => {
      change = parse_change(row, county_name)
      if change.is_setback() {
        used.push(UsedReason { id: change.id, reason: corrections.parse_reason(row) })
      } else if not cell(row, "reason").is_empty() {
        fail InvalidRow { message: "a figure that's {change.kind().name} can't have a reason" }
      }
    },
  )

  used
}

fn parse_change(row: csv.Reader, county_name: Str) -> Change {
  id = figures.parse_id(row, county_name)
  was = csv_input.parse_votes_or_blank(cell(row, "was"))
  now = csv_input.parse_votes_or_blank(cell(row, "now"))
  if was == now { fail InvalidRow { message: "was and now are the same" } }

  change = Change { id, was, now }
  kind = cell(row, "change")
  if kind != change.kind().name {
    fail InvalidRow {
      message: "by was and now, the change is {change.kind().name}, not \"{kind}\"",
    }
  }

  change
}
