const sample_mapping: Str = embed "../example/mapping.json"
const empty_export = "counting_group,ballot_version,contest,candidate,votes\n"

fn completeness_rows(mapping_text: Str) -> List<List<Text>> {
  county = mapping.parse(mapping_text)
  csv.rows(write(county, remodel.into_units(empty_export, county).results), ',')
}

test "a unit is placed by its first cell, even if its last source brings that cell" {
  text = sample_mapping
    .replace(`["mail"], "precincts": ["P3"]`, `["mail"], "precincts": ["P2", "P1"]`)
    .replace(`["P1", "P2", "P3"] }`, `["P2"] }`)
    .replace(`"Alder",`, `"Alder", "left_out": ["P3:mail"],`)
  expect completeness_rows(text).filter(row => row[1] == "GOV").map(row => row[2])
    == ["P1:poll", "P1:mail+P2:mail", "P2:poll", "P3:poll"]
}

test "a comma or a quote in a name doesn't shift the columns" {
  text = sample_mapping.replace("Alder", "Alder, North").replace("School", `\"Old\" School`)
  expect completeness_rows(text)[3]
    == ["Alder, North", "GOV", "P2:poll", "unreported", "1", "0", `"Old" School (A)`]
}
