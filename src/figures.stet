// Reads the figures in a run's results.csv.
import csv
import ./csv_input { InvalidFile, InvalidRow, cell }
import ./mapping
import ./names { Name }
import ./state_files { results_columns }
import ./tally { Status, Votes }

// The state's names for a figure. They're all that two runs are matched by.
pub data FigureId { contest: Text, unit: Text, candidate: Text }

pub data CandidateId { contest: Text, candidate: Text }

pub fn FigureId.candidate_id(self) -> CandidateId {
  CandidateId { contest: @contest, candidate: @candidate }
}

// The rows that have a number, in the file's order.
pub type Figures = Map<FigureId, Votes>

// A candidate with no figure has no sum.
pub fn sums_by_candidate(figures: Figures) -> Map<CandidateId, Int> {
  var sums = Map<CandidateId, Int>()
  for id, votes in figures { sums.get_or_insert(id.candidate_id(), 0) += votes }
  sums
}

// Refuses a file that the program couldn't have written for this county. The mapping may have
// changed since then, so nothing else in the file has to agree with it.
pub fn parse(text: Str, county_name: Str) -> Figures {
  var figures: Figures = Map(), blanks = Set<FigureId>(), total_votes = 0
  var by_contest = Map<Text, ContestRows>()
  csv_input.read_rows(
    text,
    names => csv_input.header_mistakes(names, results_columns),
    row => {
      id = parse_id(row, county_name)
      if figures.has(id) or blanks.has(id) {
        fail InvalidRow { message: "an earlier row has the same contest, unit and candidate" }
      }

      status = parse_status(cell(row, "status"))
      by_contest.get_or_insert_by(id.contest, () => ContestRows {}).add(id, status, row.line)
      if parse_figure(status, cell(row, "votes")) is some(votes) {
        total_votes = csv_input.add_votes(total_votes, votes)
        figures[id] = votes
      } else {
        _ = blanks.add(id)
      }
    },
  )

  check_units(by_contest, id => figures.has(id) or blanks.has(id))
  figures
}

type ContestRows { candidates: Set<Text> = Set(), units: Map<Text, UnitRows> = Map() }
type UnitRows { first_line: Size, status: Status, has_one_status: Bool = true, count: Int = 0 }

fn ContestRows.add(edit self, id: FigureId, status: Status, line: Size) {
  _ = @candidates.add(id.candidate)
  edit unit = @units.get_or_insert(id.unit, UnitRows { first_line: line, status })
  unit.count += 1
  if status != unit.status { unit.has_one_status = false }
}

// A figure that's lost from the file would come back as new, however far it had fallen.
fn check_units(by_contest: Map<Text, ContestRows>, has_row: fn(FigureId) -> Bool) {
  var messages = List<Text>()
  for contest, rows in by_contest {
    for unit, own in rows.units {
      if not own.has_one_status {
        messages.push("line {own.first_line}: {contest} in {unit} has rows that differ in status")
      }

      if own.count == rows.candidates.size { continue }
      for candidate in rows.candidates {
        if has_row(FigureId { contest, unit, candidate }) { continue }
        messages.push(
          "line {own.first_line}: {contest} in {unit} has no row for {candidate}, "
            + "but another unit has"
        )
        break
      }
    }
  }

  if not messages.is_empty() { fail InvalidFile { messages } }
}

pub fn parse_id(row: csv.Reader, county_name: Str) -> FigureId {
  county = cell(row, "county")
  if county != county_name {
    fail InvalidRow { message: "the county is \"{county}\", not \"{county_name}\"" }
  }

  unit = cell(row, "unit")
  if not mapping.is_unit_name(unit) {
    fail InvalidRow { message: "\"{unit}\" isn't a unit's name" }
  }

  FigureId {
    contest: state_id(cell(row, "contest")),
    unit,
    candidate: state_id(cell(row, "candidate")),
  }
}

fn state_id(text: Str) -> Name {
  Name.of(text) else fail InvalidRow { message: "\"{text}\" isn't a state id" }
}

fn parse_status(name: Str) -> Status {
  Status.from_name(name) else fail InvalidRow { message: "unknown status \"{name}\"" }
}

fn parse_figure(status: Status, votes: Str) -> Votes? {
  // A blank is never read as a zero, nor a number as a blank.
  claim if succeeds {
    match result {
      some(number) => not votes.is_empty() and number == value_of_digits(votes, 10)
      none => votes.is_empty()
    }
  }

  if status is :complete { return csv_input.parse_votes(votes) }
  if not votes.is_empty() {
    fail InvalidRow { message: "a row that's {status.name} can't have votes" }
  }

  none
}
