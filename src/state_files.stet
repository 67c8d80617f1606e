// The two CSV files for the state. Both leave out whatever has no state id.
import csv
import ./contests { Candidate, Contest }
import ./mapping { Mapping }
import ./remodel { ContestResult }
import ./tally { Figure, Unit }
import ./writer_terms { rows_written }

pub const results_columns: List<Text> = [
  "county", "contest", "unit", "status", "candidate", "votes",
]

// A row for each candidate in each unit.
pub fn results_csv(county: Mapping, results: [ContestResult]) -> Text {
  // After the header, each row has a candidate's exact votes in a complete unit, or else a blank.
  claim before csv.Writer.write_row(_, row) {
    not csv.Writer.write_row called or any race in results {
      any unit in race.units {
        any at in 0..race.contest.candidates.size {
          is_result_row(row, county, race.contest, unit, at)
        }
      }
    }
  }

  // No row is left out or added.
  claim every race in results { has_result_rows(county, race.contest, race.units) }
  claim if succeeds {
    rows_written() == results.sum(race => result_row_count(race))
  }

  var out = csv.Writer.for_programs(',', line_ending: :lf)
  out.write_row(results_columns)
  for races_done, race in results {
    invariant rows_written() == results[..races_done].sum(done => result_row_count(done))
    invariant every done in results[..races_done] {
      has_result_rows(county, done.contest, done.units)
    }

    contest_id = race.contest.state_id else continue
    for units_done, unit in race.units {
      invariant has_result_rows(county, race.contest, race.units[..units_done])
      invariant rows_written()
        == results[..races_done].sum(done => result_row_count(done))
          + units_done * state_id_count(race.contest.candidates)

      name = county.unit_name(unit.cells())
      status = unit.status().name
      for at, candidate in race.contest.candidates {
        invariant has_first_rows(county, race.contest, unit, at)
        invariant rows_written()
          == results[..races_done].sum(done => result_row_count(done))
            + units_done * state_id_count(race.contest.candidates)
            + state_id_count(race.contest.candidates[..at])

        candidate_id = candidate.state_id else continue
        votes = votes_cell(unit.figures[at])
        row: [Text; 6] = [county.county_name, contest_id, name, status, candidate_id, votes]
        prove is_result_row(row, county, race.contest, unit, at)
        out.write_row(row)
      }
    }
  }

  out.take_text()
}

fn votes_cell(figure: Figure) -> Text {
  claim if figure is :exported(votes) { result.to_int() == votes } else { result.is_empty() }

  match figure {
    :exported(votes) => "{votes}"
    :withheld(_) | :unreported => ""
  }
}

// A row for each unit.
pub fn completeness_csv(county: Mapping, results: [ContestResult]) -> Text {
  // After the header, each row says truly whether its unit is complete, and how many sources are
  // in.
  claim before csv.Writer.write_row(_, row) {
    not csv.Writer.write_row called or any race in results {
      any unit in race.units { is_completeness_row(row, county, race.contest, unit) }
    }
  }

  // No row is left out or added.
  claim every race in results {
    every unit in race.units {
      if race.contest.state_id is not none {
        any csv.Writer.write_row(_, row) returned _ {
          is_completeness_row(row, county, race.contest, unit)
        }
      }
    }
  }

  claim if succeeds {
    rows_written() == results.sum(race => state_unit_count(race))
  }

  var out = csv.Writer.for_programs(',', line_ending: :lf)
  out.write_row(["county", "contest", "unit", "status", "sources", "reported", "waiting_for"])
  for races_done, race in results {
    invariant rows_written() == results[..races_done].sum(done => state_unit_count(done))

    contest_id = race.contest.state_id else continue
    for unit in race.units {
      awaited = unit.awaited_sources()
      row: [Text; 7] = [
        county.county_name,
        contest_id,
        county.unit_name(unit.cells()),
        unit.status().name,
        "{unit.sources.size}",
        "{unit.sources.size - awaited.size}",
        county.source_names(awaited),
      ]
      out.write_row(row)
    }
  }

  out.take_text()
}

// The terms that the claims use.

spec fn has_result_rows(county: Mapping, contest: Contest, units: [Unit]) -> Bool {
  contest.state_id is none or every unit in units {
    has_first_rows(county, contest, unit, contest.candidates.size)
  }
}

// Whether the unit has a row for each candidate with a state id, among the first `count`.
spec fn has_first_rows(county: Mapping, contest: Contest, unit: Unit, count: Int) -> Bool {
  every at, candidate in contest.candidates {
    if at < count and candidate.state_id is not none {
      any csv.Writer.write_row(_, row) returned _ { is_result_row(row, county, contest, unit, at) }
    }
  }
}

spec fn state_unit_count(race: ContestResult) -> Int {
  if race.contest.state_id is none { 0 } else { race.units.size }
}

spec fn state_id_count(candidates: [Candidate]) -> Int {
  candidates.count(candidate => candidate.state_id is not none)
}

spec fn result_row_count(race: ContestResult) -> Int {
  state_unit_count(race) * state_id_count(race.contest.candidates)
}

// It's optional so that a proof needn't show that the calls return.
fn name_of(unit: Unit, county: Mapping) -> Text? { county.unit_name(unit.cells()) }

spec fn describes_unit(row: [Text], county: Mapping, contest: Contest, unit: Unit) -> Bool {
  row is [county_name, contest_id, unit_name, status, ..]
    and county_name == county.county_name
    and contest.state_id is some(id)
    and contest_id == id
    and name_of(unit, county) == unit_name
    and (status == "complete") == tally.have_all_reported(unit.sources)
}

spec fn is_result_row(row: [Text], county: Mapping, contest: Contest, unit: Unit, at: Int) -> Bool {
  [_, _, _, status, candidate_id, votes] = row else return false
  id = contest.candidates.get(at)?.state_id else return false
  describes_unit(row, county, contest, unit)
    and candidate_id == id
    and if status == "complete" {
      parsed_int(votes) == tally.county_votes(unit.sources, at)
    } else {
      votes.is_empty()
    }
}

spec fn is_completeness_row(row: [Text], county: Mapping, contest: Contest, unit: Unit) -> Bool {
  [_, _, _, _, sources, reported, _] = row else return false
  describes_unit(row, county, contest, unit)
    and parsed_int(sources) == unit.sources.size
    and parsed_int(reported) == unit.sources.count(source => tally.have_all_reported([source]))
}
