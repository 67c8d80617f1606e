// Turns the county's export into each contest's reporting units.
import ./contests { Contest }
import ./county_export
import ./mapping { Mapping }
import ./spellings { Misspelling }
import ./tally { SourceCounts, Unit }

// The writers take nothing but these, and no other module can make or change one.
pub type ContestResult {
  pub readonly contest: Contest,
  pub readonly units: List<Unit>,                       // in the state's order
  pub readonly sources: ProofOnly<List<SourceCounts>>,  // the counts that were read
}
  claim tally.keeps_the_rules(@units, @sources, has_state_id(@contest))

spec fn has_state_id(contest: Contest) -> [Bool] {
  contest.candidates.map(candidate => candidate.state_id is not none)
}

pub data Remodeled {
  results: List<ContestResult>,  // in the mapping's order
  blanked_source_count: Size,    // how many sources had their zeros treated as blank
  misspellings: List<Misspelling>,
}

// Each contest has its own units, so a source only combines cells in the contests on its ballot.
pub fn into_units(export: Str, county: Mapping) -> Remodeled {
  // Every export that can be read is remodeled, and each contest gets its own counts.
  claim succeeds == (county_export.parse(export, county) succeeds)
  claim if county_export.parse(export, county) returns read {
    succeeds and result.results.size == county.contests.size and every at, race in result.results {
      race.contest == county.contests[at] and race.sources == read.by_contest[at]
    }
  }

  // Each candidate's exported and withheld votes add up to the votes in that candidate's rows.
  claim if succeeds and county_export.parse(export, county) returns read {
    every race in result.results {
      every at, candidate in race.contest.candidates {
        tally.exported_votes(race.units, at) + tally.withheld_votes(race.units, at)
          == county_export.total_of(read.rows, race.contest, candidate)
      }
    }
  }

  // Only the county's word can complete a unit that has a source with no votes at all.
  claim if succeeds and county_export.parse(export, county) returns read {
    county_export.has_reported_column(export) or every race in result.results {
      every unit in race.units {
        not tally.have_all_reported(unit.sources) or every source in unit.sources {
          county.sources.get(source.id) is some(listed)
            and county_export.shows_a_vote(read.rows, listed)
        }
      }
    }
  }

  parsed = county_export.parse(export, county)
  var results = List<ContestResult>()
  for at, sources in parsed.by_contest { results.push(ContestResult(county.contests[at], sources)) }

  Remodeled {
    results,
    blanked_source_count: parsed.blanked_source_count,
    misspellings: parsed.misspellings,
  }
}

fn ContestResult.new(contest: Contest, sources: [SourceCounts]) -> ContestResult {
  claim result.contest == contest and result.sources == sources

  is_for_state = contest.candidates.map(candidate => candidate.state_id is not none)
  var units = tally.tally(sources, is_for_state)
  units.sort_by(unit => unit.cells()[0])
  ContestResult { contest, units, sources: proof_only(sources) }
}
