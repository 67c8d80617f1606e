// The terms that the claims of the CSV files' writers share.
import csv
import ./contests { Contest }
import ./mapping { Mapping }
import ./remodel { ContestResult }
import ./tally { Unit }

// This doesn't count the header.
pub spec fn rows_written() -> Int { csv.Writer.write_row.calls.size - 1 }

pub spec fn state_unit_count(race: ContestResult) -> Int {
  if race.contest.state_id is none { 0 } else { race.units.size }
}

// It's optional so that a proof needn't show that the calls return.
fn name_of(unit: Unit, county: Mapping) -> Text? { county.unit_name(unit.cells()) }

pub spec fn describes_unit(row: [Text], county: Mapping, contest: Contest, unit: Unit) -> Bool {
  row is [county_name, contest_id, unit_name, status, ..]
    and county_name == county.county_name
    and contest.state_id is some(id)
    and contest_id == id
    and name_of(unit, county) == unit_name
    and (status == "complete") == tally.have_all_reported(unit.sources)
}
