// The numbers that the state got in one run, and the names that it has for them.
import csv
import ./csv_input { InvalidRow, cell }
import ./mapping
import ./names { Name }
import ./tally { Votes }

// The state's names for a figure. They're all that two runs are matched by.
pub data FigureId { contest: Text, unit: Text, candidate: Text }

pub data CandidateId { contest: Text, candidate: Text }

pub fn FigureId.candidate_id(self) -> CandidateId {
  CandidateId { contest: @contest, candidate: @candidate }
}

// The rows of results.csv that have a number, in the file's order.
pub type Figures = Map<FigureId, Votes>

// A candidate with no figure has no sum.
pub fn sums_by_candidate(figures: Figures) -> Map<CandidateId, Int> {
  var sums = Map<CandidateId, Int>()
  for id, votes in figures { sums.get_or_insert(id.candidate_id(), 0) += votes }
  sums
}

// results.csv and changes.csv name a figure by the same columns.
pub fn parse_id(row: csv.Reader, county_name: Str) -> FigureId {
  county = cell(row, "county")
  if county != county_name {
    fail InvalidRow { message: "the county is \"{county}\", not \"{county_name}\"" }
  }

  unit = cell(row, "unit")
  if not mapping.is_unit_name(unit) {
    fail InvalidRow { message: "\"{unit}\" isn't a unit's name" }
  }

  FigureId {
    contest: state_id(cell(row, "contest")),
    unit,
    candidate: state_id(cell(row, "candidate")),
  }
}

fn state_id(text: Str) -> Name {
  Name.of(text) else fail InvalidRow { message: "\"{text}\" isn't a state id" }
}
