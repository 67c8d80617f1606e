// What has changed since an earlier run, once it's known that the run may be saved.
import csv
import ./changes { Change }
import ./corrections { Correction, Reason }
import ./figures { Figures }
import ./tally { Votes }

// The writers take nothing but this, and no other module can make or change one.
pub type Comparison {
  pub readonly earlier: Figures,
  pub readonly present: Figures,
  pub readonly changes: List<Change>,
  reasons: List<Reason?>,  // by change
}

pub type Refusal = unused(List<Correction>) | unexplained(List<Change>)

pub fn Comparison.new(
  take earlier: Figures,
  take present: Figures,
  given: [Correction],
) -> Comparison {
  found = changes.between(earlier, present)
  explained = corrections.explain(found, given)
  if not explained.unused.is_empty() { fail Refusal.unused(explained.unused) }

  var unexplained = List<Change>()
  for at, change in found {
    if change.is_setback() and explained.reasons[at] is none { unexplained.push(change) }
  }

  if not unexplained.is_empty() { fail Refusal.unexplained(unexplained) }
  Comparison { earlier, present, changes: found, reasons: explained.reasons }
}

// A row for each change.
pub fn Comparison.changes_csv(self, county_name: Str) -> Text {
  var out = csv.Writer.for_programs(',', line_ending: :lf)
  out.write_row(["county", "contest", "unit", "candidate", "change", "was", "now", "reason"])
  for at, change in @changes {
    row: [Text; 8] = [
      county_name,
      change.id.contest,
      change.id.unit,
      change.id.candidate,
      change.kind().name,
      votes_cell(change.was),
      votes_cell(change.now),
      @reasons[at] else "",
    ]
    out.write_row(row)
  }

  out.take_text()
}

fn votes_cell(figure: Votes?) -> Text {
  if figure is some(votes) { "{votes}" } else { "" }
}
