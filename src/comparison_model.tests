// A slow model of comparing two runs. It works on the files' cells, which have no commas here.
import random
import ./generated_county { County }

data Figure { contest: Text, unit: Text, candidate: Text, votes: Int }
data Difference { figure: Figure, kind: Text, was: Int?, now: Int? }
pub data Line { contest: Text, precinct: Text, method: Text }

fn figures_in(results: Str) -> List<Figure> {
  results.lines()[1..].filter_map(line => {
    cells = line.split(',').list()
    Figure { contest: cells[1], unit: cells[2], candidate: cells[4], votes: try cells[5].to_int() }
  })
}

fn Figure.votes_in(self, figures: [Figure]) -> Int? {
  figures.first_where(
    other => other.contest == @contest and other.unit == @unit and other.candidate == @candidate
  )?.votes
}

fn differences(earlier: [Figure], present: [Figure]) -> List<Difference> {
  withdrawn = earlier
    .filter(figure => figure.votes_in(present) is none)
    .map(figure => Difference { figure, kind: "withdrawn", was: figure.votes, now: none })
  withdrawn + present.filter_map(figure => {
    was = figure.votes_in(earlier)
    kind = match was {
      none => "new"
      some(votes) if votes < figure.votes => "raised"
      some(votes) if votes > figure.votes => "lowered"
      else => return none
    }

    Difference { figure, kind, was, now: figure.votes }
  })
}

fn Difference.is_setback(self) -> Bool { @kind == "lowered" or @kind == "withdrawn" }

fn Line.matches(self, difference: Difference) -> Bool {
  difference.is_setback()
    and (@contest == "" or @contest == difference.figure.contest)
    and difference.figure.unit.split('+').any(
      cell => (@precinct == "" or cell.starts_with("{@precinct}:"))
        and (@method == "" or cell.ends_with(":{@method}"))
    )
}

// Most files keep only the lines that match, and half of those end in one that matches everything.
pub fn random_lines(earlier: Str, present: Str, edit rng: random.Rng) -> List<Line> {
  var lines = List.filled_by(rng.below(6), _ => Line {
    contest: ["", "", "k0", "k1"][rng.below(4)],
    precinct: ["", "P0", "P1", "P2", "P3"][rng.below(5)],
    method: ["", "M0", "M1"][rng.below(3)],
  })

  if rng.below(4) == 0 { return lines }
  if rng.below(2) == 0 { lines.push(Line { contest: "", precinct: "", method: "" }) }
  found = differences(figures_in(earlier), figures_in(present))
  lines.filter(line => found.any(difference => line.matches(difference)))
}

// Lines with which the run saves.
pub fn sufficient_lines(earlier: Str, present: Str, edit rng: random.Rng) -> List<Line> {
  lines =
    random_lines(earlier, present, edit rng) + [Line { contest: "", precinct: "", method: "" }]
  found = differences(figures_in(earlier), figures_in(present))
  lines.filter(line => found.any(difference => line.matches(difference)))
}

// Each line's reason is its position.
pub fn corrections_csv(lines: [Line]) -> Text {
  var text = "contest,precinct,method,reason\n"
  for at, line in lines {
    text.add("{line.contest},{line.precinct},{line.method},{at}\n")
  }

  text
}

// Whether the earlier changes.csv has a setback that the line matches, with the line's reason.
fn Line.was_used(self, reason: Str, earlier_changes: Str) -> Bool {
  earlier_changes.lines().any(row => {
    cells = row.split(',').list()
    figure = Figure { contest: cells[1], unit: cells[2], candidate: cells[3], votes: 0 }
    cells[7] == reason and @matches(Difference { figure, kind: cells[4], was: none, now: none })
  })
}

pub type Outcome =
  | refused(exit_code: Int, message_count: Size)
  | saved(changes_csv: Text, summary: Text, report_rows: List<Text>)

pub fn outcome(
  county: County,
  earlier_csv: Str,
  earlier_changes: Str,
  present_csv: Str,
  lines: [Line],
) -> Outcome {
  (earlier, present) = (figures_in(earlier_csv), figures_in(present_csv))
  found = differences(earlier, present)
  var mistakes = lines.count(line => not found.any(difference => line.matches(difference)))
  for at, line in lines {
    if line.was_used("{at}", earlier_changes) { mistakes += 1 }
  }

  if mistakes > 0 { return :refused(1, mistakes) }
  unexplained = found.count(each => each.is_setback() and not lines.any(line => line.matches(each)))
  if unexplained > 0 { return :refused(4, unexplained) }

  var text = "county,contest,unit,candidate,change,was,now,reason\n"
  for each in found {
    names = "C,{each.figure.contest},{each.figure.unit},{each.figure.candidate}"
    reason = lines.find_where(line => line.matches(each))
    text.add("{names},{each.kind},{cell(each.was)},{cell(each.now)},{cell(reason)}\n")
  }

  counts = ["new", "raised", "lowered", "withdrawn"].map(
    kind => "{found.count(each => each.kind == kind)} {kind}"
  )
  rows = report_rows(county, earlier, present, found)
  :saved(text, "Since the earlier run: {counts.join(", ")}", rows)
}

fn cell(number: Int?) -> Text {
  if number is some(known) { "{known}" } else { "" }
}

fn Figure.ids(self) -> Text { "{@contest} {@candidate}" }

fn sum_for(ids: Str, figures: [Figure]) -> Text {
  own = figures.filter(figure => figure.ids() == ids)
  if own.is_empty() { "none" } else { own.sum(figure => figure.votes).with_commas() }
}

fn report_rows(
  county: County,
  earlier: [Figure],
  present: [Figure],
  found: [Difference],
) -> List<Text> {
  var in_order = List<Text>()
  for contest, listed in county.contests {
    for at, candidate in listed.candidates {
      if not candidate.is_local { in_order.push("k{contest} n{at}") }
    }
  }

  for figure in earlier { _ = in_order.push_unique(figure.ids()) }
  changed = in_order.filter(ids => found.any(each => each.figure.ids() == ids))
  if changed.is_empty() { return ["none"] }
  changed.map(ids => "{ids} {sum_for(ids, earlier)} {sum_for(ids, present)}")
}
