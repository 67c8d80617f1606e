// Writes completeness.csv, for the contests that the state takes.
import csv
import ./contests { Contest }
import ./mapping { Mapping }
import ./remodel { ContestResult }
import ./tally { Unit }
import ./writer_terms { describes_unit, rows_written, state_unit_count }

// A row for each unit.
pub fn write(county: Mapping, results: [ContestResult]) -> Text {
  // After the header, each row says truly whether its unit is complete, and how many sources are
  // in.
  claim before csv.Writer.write_row(_, row) {
    not csv.Writer.write_row called or any race in results {
      any unit in race.units { is_completeness_row(row, county, race.contest, unit) }
    }
  }

  // No row is left out or added.
  claim every race in results {
    every unit in race.units {
      if race.contest.state_id is not none {
        any csv.Writer.write_row(_, row) returned _ {
          is_completeness_row(row, county, race.contest, unit)
        }
      }
    }
  }

  claim if succeeds {
    rows_written() == results.sum(race => state_unit_count(race))
  }

  var out = csv.Writer.for_programs(',', line_ending: :lf)
  out.write_row(["county", "contest", "unit", "status", "sources", "reported", "waiting_for"])
  for races_done, race in results {
    invariant rows_written() == results[..races_done].sum(done => state_unit_count(done))

    contest_id = race.contest.state_id else continue
    for unit in race.units {
      awaited = unit.awaited_sources()
      row: [Text; 7] = [
        county.county_name,
        contest_id,
        county.unit_name(unit.cells()),
        unit.status().name,
        "{unit.sources.size}",
        "{unit.sources.size - awaited.size}",
        county.source_names(awaited),
      ]
      out.write_row(row)
    }
  }

  out.take_text()
}

// The terms that the claims use.

spec fn is_completeness_row(row: [Text], county: Mapping, contest: Contest, unit: Unit) -> Bool {
  [_, _, _, _, sources, reported, _] = row else return false
  describes_unit(row, county, contest, unit)
    and parsed_int(sources) == unit.sources.size
    and parsed_int(reported) == unit.sources.count(source => tally.have_all_reported([source]))
}
