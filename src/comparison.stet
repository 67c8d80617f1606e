// What has changed since an earlier run, once it's known that the run may be saved.
import csv
import ./changes { Change }
import ./figures { Figures }
import ./tally { Votes }

// The writers take nothing but this, and no other module can make or change one.
pub type Comparison {
  pub readonly earlier: Figures,
  pub readonly present: Figures,
  pub readonly changes: List<Change>,
}

pub data Unexplained { setbacks: List<Change> }

pub fn Comparison.new(take earlier: Figures, take present: Figures) -> Comparison {
  found = changes.between(earlier, present)
  setbacks = found.filter(change => change.is_setback())
  if not setbacks.is_empty() { fail Unexplained { setbacks } }
  Comparison { earlier, present, changes: found }
}

// A row for each change.
pub fn Comparison.changes_csv(self, county_name: Str) -> Text {
  var out = csv.Writer.for_programs(',', line_ending: :lf)
  out.write_row(["county", "contest", "unit", "candidate", "change", "was", "now", "reason"])
  for change in @changes {
    row: [Text; 8] = [
      county_name,
      change.id.contest,
      change.id.unit,
      change.id.candidate,
      change.kind().name,
      votes_cell(change.was),
      votes_cell(change.now),
      "",
    ]
    out.write_row(row)
  }

  out.take_text()
}

fn votes_cell(figure: Votes?) -> Text {
  if figure is some(votes) { "{votes}" } else { "" }
}
