// Writes results.csv, which leaves out whatever has no state id, and reads the figures in one.
import csv
import ./contests { Candidate, Contest }
import ./csv_input { InvalidFile, InvalidRow, cell }
import ./figures { FigureId, Figures, parse_id }
import ./mapping { Mapping }
import ./remodel { ContestResult }
import ./tally { Subtotal, Status, Unit, Votes }
import ./writer_terms { describes_unit, rows_written, state_unit_count }

const columns: List<Text> = ["county", "contest", "unit", "status", "candidate", "votes"]

// A row for each candidate in each unit.
pub fn write(county: Mapping, results: [ContestResult]) -> Text {
  // After the header, each row has a candidate's exact votes in a complete unit, or else a blank.
  claim before csv.Writer.write_row(_, row) {
    not csv.Writer.write_row called or any race in results {
      any unit in race.units {
        any at in 0..race.contest.candidates.size {
          is_result_row(row, county, race.contest, unit, at)
        }
      }
    }
  }

  // No row is left out or added.
  claim every race in results { has_result_rows(county, race.contest, race.units) }
  claim if succeeds {
    rows_written() == results.sum(race => result_row_count(race))
  }

  var out = csv.Writer.for_programs(',', line_ending: :lf)
  out.write_row(columns)
  for races_done, race in results {
    invariant rows_written() == results[..races_done].sum(done => result_row_count(done))
    invariant every done in results[..races_done] {
      has_result_rows(county, done.contest, done.units)
    }

    contest_id = race.contest.state_id else continue
    for units_done, unit in race.units {
      invariant has_result_rows(county, race.contest, race.units[..units_done])
      invariant rows_written()
        == results[..races_done].sum(done => result_row_count(done))
          + units_done * state_id_count(race.contest.candidates)

      name = county.unit_name(unit.cells())
      status = unit.status().name
      for at, candidate in race.contest.candidates {
        invariant has_first_rows(county, race.contest, unit, at)
        invariant rows_written()
          == results[..races_done].sum(done => result_row_count(done))
            + units_done * state_id_count(race.contest.candidates)
            + state_id_count(race.contest.candidates[..at])

        candidate_id = candidate.state_id else continue
        votes = votes_cell(unit.subtotals[at])
        row: [Text; 6] = [county.county_name, contest_id, name, status, candidate_id, votes]
        prove is_result_row(row, county, race.contest, unit, at)
        out.write_row(row)
      }
    }
  }

  out.take_text()
}

fn votes_cell(subtotal: Subtotal) -> Text {
  claim if subtotal is :exported(votes) { result.to_int() == votes } else { result.is_empty() }

  match subtotal {
    :exported(votes) => "{votes}"
    :withheld(_) | :unreported => ""
  }
}

// Refuses a file that the program couldn't have written for this county. The mapping may have
// changed since then, so nothing else in the file has to agree with it.
pub fn parse(text: Str, county_name: Str) -> Figures {
  rows = parse_rows(text, county_name)
  check_units(rows)

  var figures: Figures = Map()
  figures.reserve(rows.size)
  for (id, row) in take rows.into_list() {
    if row.votes is some(votes) { figures.put(id, votes) }
  }

  figures
}

data ResultRow { line: Size, status: Status, votes: Votes? }

// In the file's order.
type ResultRows = Map<FigureId, ResultRow>

fn parse_rows(text: Str, county_name: Str) -> ResultRows {
  var rows: ResultRows = Map(), total_votes = 0
  csv_input.read_rows(
    text,
    names => csv_input.header_mistakes(names, columns),
    row => {
      id = parse_id(row, county_name)
      if rows.has(id) {
        fail InvalidRow { message: "an earlier row has the same contest, unit and candidate" }
      }

      status = parse_status(cell(row, "status"))
      votes = parse_figure(status, cell(row, "votes"))
      if votes is some(number) { total_votes = csv_input.add_votes(total_votes, number) }
      rows.put(id, ResultRow { line: row.line, status, votes })
    },
  )

  rows
}

// A figure that's lost from the file would come back as new, however far it had fallen.
fn check_units(rows: ResultRows) {
  var messages = List<Text>()
  for contest, summary in summarize_contests(rows) {
    for unit, own in summary.units {
      if not own.has_one_status {
        messages.push("line {own.first_line}: {contest} in {unit} has rows that differ in status")
      }

      // No row is repeated, so a unit with as many rows as the contest has candidates lacks none.
      // That saves looking up every row of a whole file.
      if own.row_count == summary.candidates.size { continue }
      for candidate in summary.candidates {
        if rows.has(FigureId { contest, unit, candidate }) { continue }
        messages.push(
          "line {own.first_line}: {contest} in {unit} has no row for {candidate}, "
            + "but another unit has"
        )
        break
      }
    }
  }

  if not messages.is_empty() { fail InvalidFile { messages } }
}

type ContestSummary { candidates: Set<Text> = Set(), units: Map<Text, UnitSummary> = Map() }

type UnitSummary {
  first_line: Size,
  status: Status,
  has_one_status: Bool = true,
  row_count: Int = 0,
}

fn summarize_contests(rows: ResultRows) -> Map<Text, ContestSummary> {
  var contests = Map<Text, ContestSummary>()
  for id, row in rows {
    edit contest = contests.get_or_insert_by(id.contest, () => ContestSummary {})
    _ = contest.candidates.add(id.candidate)
    edit unit =
      contest.units.get_or_insert(id.unit, UnitSummary { first_line: row.line, status: row.status })
    unit.row_count += 1
    if row.status != unit.status { unit.has_one_status = false }
  }

  contests
}

fn parse_status(name: Str) -> Status {
  Status.from_name(name) else fail InvalidRow { message: "unknown status \"{name}\"" }
}

fn parse_figure(status: Status, votes: Str) -> Votes? {
  // A blank is never read as a zero, nor a number as a blank.
  claim if succeeds {
    match result {
      some(number) => not votes.is_empty() and number == value_of_digits(votes, 10)
      none => votes.is_empty()
    }
  }

  if status is :complete { return csv_input.parse_votes(votes) }
  if not votes.is_empty() {
    fail InvalidRow { message: "a row that's {status.name} can't have votes" }
  }

  none
}

// The terms that the claims use.

spec fn has_result_rows(county: Mapping, contest: Contest, units: [Unit]) -> Bool {
  contest.state_id is none or every unit in units {
    has_first_rows(county, contest, unit, contest.candidates.size)
  }
}

// Whether the unit has a row for each candidate with a state id, among the first `count`.
spec fn has_first_rows(county: Mapping, contest: Contest, unit: Unit, count: Int) -> Bool {
  every at, candidate in contest.candidates {
    if at < count and candidate.state_id is not none {
      any csv.Writer.write_row(_, row) returned _ { is_result_row(row, county, contest, unit, at) }
    }
  }
}

spec fn state_id_count(candidates: [Candidate]) -> Int {
  candidates.count(candidate => candidate.state_id is not none)
}

spec fn result_row_count(race: ContestResult) -> Int {
  state_unit_count(race) * state_id_count(race.contest.candidates)
}

spec fn is_result_row(row: [Text], county: Mapping, contest: Contest, unit: Unit, at: Int) -> Bool {
  [_, _, _, status, candidate_id, votes] = row else return false
  id = contest.candidates.get(at)?.state_id else return false
  describes_unit(row, county, contest, unit)
    and candidate_id == id
    and if status == "complete" {
      parsed_int(votes) == tally.county_votes(unit.sources, at)
    } else {
      votes.is_empty()
    }
}
