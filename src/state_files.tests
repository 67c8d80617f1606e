const sample_mapping: Str = embed "../example/mapping.json"
const sample_export: Str = embed "../example/export.csv"
const expected_results: Str = embed "../example/expected/results.csv"
const empty_export = "counting_group,ballot_version,contest,candidate,votes\n"

fn completeness_rows(mapping_text: Str) -> List<List<Text>> {
  county = mapping.parse(mapping_text)
  csv.rows(completeness_csv(county, remodel.into_units(empty_export, county).results), ',')
}

test "a unit is placed by its first cell, even if its last source brings that cell" {
  text = sample_mapping
    .replace(`["mail"], "precincts": ["P3"]`, `["mail"], "precincts": ["P2", "P1"]`)
    .replace(`["P1", "P2", "P3"] }`, `["P2"] }`)
    .replace(`"Alder",`, `"Alder", "left_out": ["P3:mail"],`)
  expect completeness_rows(text).filter(row => row[1] == "GOV").map(row => row[2])
    == ["P1:poll", "P1:mail+P2:mail", "P2:poll", "P3:poll"]
}

test "a comma or a quote in a name doesn't shift the columns" {
  text = sample_mapping.replace("Alder", "Alder, North").replace("School", `\"Old\" School`)
  expect completeness_rows(text)[3]
    == ["Alder, North", "GOV", "P2:poll", "unreported", "1", "0", `"Old" School (A)`]
}

test "wherever an export is cut short, it's refused or gives no figure that the whole one doesn't" {
  county = mapping.parse(sample_mapping)
  var accepted = 0
  for size in 0..=sample_export.size {
    remodeled = remodel.into_units(sample_export.first_bytes(size), county) catch _ { continue }
    accepted += 1
    for row in results_csv(county, remodeled.results).lines() {
      expect row.ends_with(",") or expected_results.lines().has(row)
    }
  }

  expect accepted == sample_export.lines().size
}
