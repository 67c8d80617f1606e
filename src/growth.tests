// A contest has to cost memory by its rows and units, however much its sources overlap.
import sim
import ./completeness_csv
import ./mapping
import ./remodel
import ./report
import ./results_csv

fn json_list(count: Size, item: fn(Int) -> Text) -> Text {
  "[" + List.filled_by(count, at => item(at)).join(",") + "]"
}

type Layout = polling_places | chain | nested | two_districts | vote_centers

fn Layout.serves(self, group: Int, precinct: Int) -> Bool {
  match self {
    :polling_places => precinct == group
    :chain => group <= precinct <= group + 1
    :nested => precinct <= group
    :two_districts => precinct % 2 == group % 2
    :vote_centers => true
  }
}

// There are `size` precincts, and as many groups.
fn mapping_json(layout: Layout, size: Size, contest_count: Size) -> Text {
  precincts = json_list(size, at => "\"P{at}\"")
  contests = json_list(contest_count, at => """
    \{"name": "K{at}", "state_id": "k{at}", "candidates": [\{"name": "N", "state_id": "n"}]}
    """)
  groups = json_list(size, group => {
    served = List.filled_by(size, at => at).filter(precinct => layout.serves(group, precinct))
    names = json_list(served.size, at => "\"P{served[at]}\"")
    """
      \{"name": "G{group}", "methods": ["M"], "precincts": {names}}
      """
  })

  """
    \{"county": "C", "precincts": {precincts}, "methods": ["M"], "contests": {contests},
      "ballot_versions": [\{"name": "V", "precincts": {precincts},
        "contests": {json_list(contest_count, at => "\"K{at}\"")}}],
      "counting_groups": {groups}}
    """
}

fn bytes_to_remodel(mapping_text: Str) -> Int {
  county = mapping.parse(mapping_text)
  var export = "counting_group,ballot_version,contest,candidate,votes\n"

  // The first source is late, so that the report has a unit to withhold.
  for source in county.sources[1..] {
    for contest in county.contests { export.add("{source.group},V,{contest.name},N,1\n") }
  }

  sim.bytes_allocated(() => {
    results = remodel.into_units(export, county).results
    _ = results_csv.write(county, results)
    _ = completeness_csv.write(county, results)
    _ = report.full_text(county, results)
  })
}

fn bytes_per_contest(layout: Layout, size: Size) -> Int {
  bytes_to_remodel(mapping_json(layout, size, 2)) - bytes_to_remodel(mapping_json(layout, size, 1))
}

test "a contest with 8 times the rows takes about 8 times the memory" {
  layout = each(Layout.all)
  expect bytes_per_contest(layout, 256) < 12 * bytes_per_contest(layout, 32)
}
