// Compares what's written with a slow model of SPEC.md, on small generated counties.
import random
import ./generated_county { County, Total }
import ./state_files

// One unit of one contest, with the totals that lie in it.
data ModelUnit { contest: Int, name: Text, totals: List<Total> }

// Grows a unit from one cell, until no total lies partly inside it.
fn unit_around(cell: (Int, Int), totals: [Total]) -> List<(Int, Int)> {
  var unit = Set.of([cell])
  while totals.first_where(total => unit.has_any(total.cells) and not unit.has_all(total.cells))
      is some(divided) {
    unit.add_all(divided.cells)
  }

  unit.keys().sorted()
}

// The units of the contests that the state takes.
fn model_units(county: County, totals: [Total]) -> List<ModelUnit> {
  var units = List<ModelUnit>()
  for contest, listed in county.contests {
    if listed.is_local() { continue }
    in_contest = totals.filter(total => total.contest == contest)
    cells = in_contest.flat_map(total => total.cells.keys())
    for unit in Set.of(cells.map(cell => unit_around(cell, in_contest))).keys().sorted() {
      units.push(ModelUnit {
        contest,
        name: unit.map(((precinct, method)) => "P{precinct}:M{method}").join("+"),
        totals: in_contest.filter(total => unit.any(cell => total.cells.has(cell))),
      })
    }
  }

  units
}

fn has_begun(totals: [Total]) -> Bool { totals.any(total => total.is_reported or total.votes > 0) }
fn votes_of(totals: [Total]) -> Int { totals.sum(total => total.votes) }
fn sources_of(totals: [Total]) -> List<Text> { Set.of(totals.map(total => total.source)).keys() }

fn ModelUnit.is_complete(self) -> Bool { @totals.all(total => total.is_reported) }

fn ModelUnit.awaited(self) -> List<Text> {
  sources_of(@totals.filter(total => not total.is_reported))
}

// The columns that both files begin with.
fn ModelUnit.row_start(self) -> Text {
  status = if @is_complete() {
    "complete"
  } else if has_begun(@totals) {
    "partial"
  } else {
    "unreported"
  }

  "C,k{@contest},{@name},{status}"
}

fn model_results(county: County, units: [ModelUnit]) -> Text {
  var text = "county,contest,unit,status,candidate,votes\n"
  for unit in units {
    for at, candidate in county.contests[unit.contest].candidates {
      if candidate.is_local { continue }
      votes = votes_of(unit.totals.filter(total => total.candidate == at))
      text.add("{unit.row_start()},n{at},{if unit.is_complete() { "{votes}" } else { "" }}\n")
    }
  }

  text
}

fn model_completeness(units: [ModelUnit]) -> Text {
  var text = "county,contest,unit,status,sources,reported,waiting_for\n"
  for unit in units {
    sources = sources_of(unit.totals)
    reported = sources.count(source => not unit.awaited().has(source))
    text.add("{unit.row_start()},{sources.size},{reported},{unit.awaited().join("; ")}\n")
  }

  text
}

test "every file matches the model, and no vote is lost" (county: County, seed: u32) {
  var rng = random.new(seed)
  totals = county.totals(edit rng)
  units = model_units(county, totals)

  parsed = mapping.parse(county.mapping_json())
  results = into_units(generated_county.export_of(totals, edit rng), parsed)

  for contest, listed in county.contests {
    for at in 0..listed.candidates.size {
      figures = results[contest].units.map(unit => unit.figures[at])
      expect figures.sum(figure => figure.exported_votes() + figure.withheld_votes())
        == votes_of(totals.filter(total => total.contest == contest and total.candidate == at))
    }
  }

  expect state_files.results_csv(parsed, results) == model_results(county, units)
  expect state_files.completeness_csv(parsed, results) == model_completeness(units)
}
