// Turns the county's export into each contest's reporting units.
import ./contests { Contest }
import ./county_export
import ./mapping { Mapping }
import ./tally { Unit }

pub data ContestResult {
  contest: Contest,
  units: List<Unit>,  // in the state's order
}

// Each contest has its own units, so a source only combines cells in the contests on its ballot.
pub fn into_units(export: Str, county: Mapping) -> List<ContestResult> {
  var results = List<ContestResult>()
  for at, sources in county_export.parse(export, county) {
    contest = county.contests[at]
    is_for_state = contest.candidates.map(candidate => candidate.state_id is not none)
    var units = tally.tally(sources, is_for_state)
    units.sort_by(unit => unit.cells()[0])
    results.push(ContestResult { contest, units })
  }

  results
}
