// Reads the figures in a run's results.csv.
import csv
import ./csv_input { InvalidRow, cell }
import ./mapping
import ./names { Name }
import ./state_files { results_columns }
import ./tally { Status, Votes }

// The state's names for a figure. They're all that two runs are matched by.
pub data FigureId { contest: Text, unit: Text, candidate: Text }

pub data CandidateId { contest: Text, candidate: Text }

pub fn FigureId.candidate_id(self) -> CandidateId {
  CandidateId { contest: @contest, candidate: @candidate }
}

// The rows that have a number, in the file's order.
pub type Figures = Map<FigureId, Votes>

// A candidate with no figure has no sum.
pub fn sums_by_candidate(figures: Figures) -> Map<CandidateId, Int> {
  var sums = Map<CandidateId, Int>()
  for id, votes in figures { sums.get_or_insert(id.candidate_id(), 0) += votes }
  sums
}

// Refuses a file that the program couldn't have written for this county. The mapping may have
// changed since then, so nothing else in the file has to agree with it.
pub fn parse(text: Str, county_name: Str) -> Figures {
  var figures: Figures = Map(), blanks = Set<FigureId>(), total_votes = 0
  csv_input.read_rows(
    text,
    names => csv_input.header_mistakes(names, results_columns),
    row => {
      id = parse_id(row, county_name)
      if figures.has(id) or blanks.has(id) {
        fail InvalidRow { message: "an earlier row has the same contest, unit and candidate" }
      }

      if parse_votes(cell(row, "status"), cell(row, "votes")) is some(votes) {
        // An export with more is refused too. So no later sum can overflow.
        total_votes = total_votes.checked_add(votes)
          else fail InvalidRow { message: "there are too many votes to add up" }
        figures[id] = votes
      } else {
        _ = blanks.add(id)
      }
    },
  )

  figures
}

pub fn parse_id(row: csv.Reader, county_name: Str) -> FigureId {
  county = cell(row, "county")
  if county != county_name {
    fail InvalidRow { message: "the county is \"{county}\", not \"{county_name}\"" }
  }

  unit = cell(row, "unit")
  if not mapping.is_unit_name(unit) {
    fail InvalidRow { message: "\"{unit}\" isn't a unit's name" }
  }

  FigureId {
    contest: state_id(cell(row, "contest")),
    unit,
    candidate: state_id(cell(row, "candidate")),
  }
}

fn state_id(text: Str) -> Name {
  Name.of(text) else fail InvalidRow { message: "\"{text}\" isn't a state id" }
}

fn parse_votes(status: Str, votes: Str) -> Votes? {
  // A blank is never read as a zero, nor a number as a blank.
  claim if succeeds {
    match result {
      some(number) => not votes.is_empty() and number == value_of_digits(votes, 10)
      none => votes.is_empty()
    }
  }

  known = Status.from_name(status) else fail InvalidRow { message: "unknown status \"{status}\"" }
  if known is :complete {
    return votes.parse_digits(10)
      else fail InvalidRow { message: "\"{votes}\" isn't a number of votes" }
  }

  if not votes.is_empty() {
    fail InvalidRow { message: "a row that's {status} can't have votes" }
  }

  none
}
