// The two CSV files for the state. Both leave out whatever has no state id.
import csv
import ./mapping { Mapping }
import ./remodel { ContestResult }
import ./tally { Figure }

// A row for each candidate in each unit.
pub fn results_csv(county: Mapping, results: [ContestResult]) -> Text {
  var out = csv.Writer.for_programs(',', line_ending: :lf)
  out.write_row(["county", "contest", "unit", "status", "candidate", "votes"])
  for race in results {
    contest_id = race.contest.state_id else continue
    for unit in race.units {
      name = county.unit_name(unit.cells())
      status = unit.status().name
      for at, candidate in race.contest.candidates {
        candidate_id = candidate.state_id else continue
        out.write_row([
          county.county_name,
          contest_id,
          name,
          status,
          candidate_id,
          votes_cell(unit.figures[at]),
        ])
      }
    }
  }

  out.take_text()
}

fn votes_cell(figure: Figure) -> Text {
  claim if figure is :exported(votes) { result.to_int() == votes } else { result.is_empty() }

  match figure {
    :exported(votes) => "{votes}"
    :withheld(_) | :unreported => ""
  }
}

// A row for each unit.
pub fn completeness_csv(county: Mapping, results: [ContestResult]) -> Text {
  var out = csv.Writer.for_programs(',', line_ending: :lf)
  out.write_row(["county", "contest", "unit", "status", "sources", "reported", "waiting_for"])
  for race in results {
    contest_id = race.contest.state_id else continue
    for unit in race.units {
      awaited = unit.awaited_sources()
      out.write_row([
        county.county_name,
        contest_id,
        county.unit_name(unit.cells()),
        unit.status().name,
        "{unit.sources.size}",
        "{unit.sources.size - awaited.size}",
        county.source_names(awaited),
      ])
    }
  }

  out.take_text()
}
