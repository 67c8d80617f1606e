// A contest has to cost memory by its rows and units, however much its sources overlap.
import sim
import ./mapping
import ./remodel
import ./report
import ./state_files

fn json_list(count: Size, item: fn(Int) -> Text) -> Text {
  "[" + List.filled_by(count, at => item(at)).join(",") + "]"
}

// There are `size` precincts, and as many vote centers, each of which serves them all.
fn mapping_json(size: Size, contest_count: Size) -> Text {
  precincts = json_list(size, at => "\"P{at}\"")
  contests = json_list(contest_count, at => """
    \{"name": "K{at}", "state_id": "k{at}", "candidates": [\{"name": "N", "state_id": "n"}]}
    """)
  groups = json_list(size, at => """
    \{"name": "G{at}", "methods": ["M"], "precincts": {precincts}}
    """)
  """
    \{"county": "C", "precincts": {precincts}, "methods": ["M"], "contests": {contests},
      "ballot_versions": [\{"name": "V", "precincts": {precincts},
        "contests": {json_list(contest_count, at => "\"K{at}\"")}}],
      "counting_groups": {groups}}
    """
}

fn bytes_to_remodel(mapping_text: Str) -> Int {
  county = mapping.parse(mapping_text)
  var export = "counting_group,ballot_version,contest,candidate,votes\n"

  // The first source is late, so that the report has a unit to withhold.
  for source in county.sources[1..] {
    for contest in county.contests { export.add("{source.group},V,{contest.name},N,1\n") }
  }

  sim.bytes_allocated(() => {
    results = remodel.into_units(export, county)
    _ = state_files.results_csv(county, results)
    _ = state_files.completeness_csv(county, results)
    _ = report.full_text(county, results)
  })
}

fn bytes_per_contest(size: Size) -> Int {
  bytes_to_remodel(mapping_json(size, 2)) - bytes_to_remodel(mapping_json(size, 1))
}

test "a contest with 8 times the rows takes about 8 times the memory" {
  expect bytes_per_contest(256) < 12 * bytes_per_contest(32)
}
