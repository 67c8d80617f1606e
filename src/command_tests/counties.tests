// The three counties that the command is tried on.

// Alder is the county in example/.
pub const sample_mapping: Str = embed "../../example/mapping.json"
pub const sample_export: Str = embed "../../example/export.csv"
pub const expected_results: Str = embed "../../example/expected/results.csv"
pub const expected_completeness: Str = embed "../../example/expected/completeness.csv"
pub const expected_report: Str = embed "../../example/expected/report.txt"

// Birch has two ballot versions. Its mail group has a source for each, and the levy is on just one.
pub const birch_mapping = `
  {"county": "Birch", "precincts": ["P1", "P2"], "methods": ["poll", "mail"],
    "contests": [
      {"name": "Governor", "state_id": "GOV", "candidates": [
        {"name": "Reyes", "state_id": "reyes", "parties": ["DEM", "WFP"]},
        {"name": "Stone", "state_id": "stone", "parties": ["REP"]},
        {"name": "Write-in"}]},
      {"name": "Judge", "state_id": "JDG", "candidates": [{"name": "Kim", "state_id": "kim"}]},
      {"name": "Levy", "candidates": [{"name": "Yes"}, {"name": "No"}]}],
    "ballot_versions": [
      {"name": "A", "precincts": ["P1"], "contests": ["Governor", "Judge"]},
      {"name": "B", "precincts": ["P2"], "contests": ["Governor", "Levy"]}],
    "counting_groups": [
      {"name": "Hall", "methods": ["poll"], "precincts": ["P1"]},
      {"name": "School", "methods": ["poll"], "precincts": ["P2"]},
      {"name": "Mail", "methods": ["mail"], "precincts": ["P1", "P2"]}]}
  `

pub fn birch_export(votes_by_source: [Str; 4], has_reported_column: Bool = false) -> Text {
  export_of(["Hall,A", "School,B", "Mail,A", "Mail,B"], votes_by_source, has_reported_column)
}

// Elm has one ballot version, so its mail group can't be divided.
pub const elm_mapping = `
  {"county": "Elm", "precincts": ["P1", "P2"], "methods": ["poll", "mail"],
    "contests": [
      {"name": "Governor", "state_id": "GOV", "candidates": [
        {"name": "Reyes", "state_id": "reyes", "parties": ["DEM", "WFP"]},
        {"name": "Stone", "state_id": "stone", "parties": ["REP"]},
        {"name": "Write-in"}]},
      {"name": "Judge", "state_id": "JDG", "candidates": [{"name": "Kim", "state_id": "kim"}]}],
    "ballot_versions": [{"name": "A", "precincts": ["P1", "P2"], "contests": ["Governor", "Judge"]}],
    "counting_groups": [
      {"name": "Hall", "methods": ["poll"], "precincts": ["P1"]},
      {"name": "School", "methods": ["poll"], "precincts": ["P2"]},
      {"name": "Mail", "methods": ["mail"], "precincts": ["P1", "P2"]}]}
  `

// Puts these candidates in place of Elm's plain write-in.
pub fn elm_mapping_with(candidates: Str) -> Text {
  elm_mapping.replace(`{"name": "Write-in"}`, candidates)
}

pub fn elm_export(votes_by_source: [Str; 3]) -> Text {
  export_of(["Hall,A", "School,A", "Mail,A"], votes_by_source, has_reported_column: false)
}

const governor_lines: List<Text> = [
  "Governor,Reyes,DEM", "Governor,Reyes,WFP", "Governor,Stone,REP", "Governor,Write-in,",
]

// Version A is the same in Birch and in Elm.
const ballot_a: List<Text> = governor_lines + ["Judge,Kim,"]
const ballot_b: List<Text> = governor_lines + ["Levy,Yes,", "Levy,No,"]

// Each source's votes are in the order of its ballot. If they stop early, the rest have no row.
fn export_of(sources: [Str], votes_by_source: [Str], has_reported_column: Bool) -> Text {
  (heading, mark) = if has_reported_column { (",reported", ",yes") } else { ("", "") }
  var text = "counting_group,ballot_version,contest,candidate,party,votes{heading}\n"
  for id, source in sources {
    ballot = if source.ends_with("A") { ballot_a } else { ballot_b }
    for at, votes in votes_by_source[id].split(',').list() {
      text.add("{source},{ballot[at]},{votes}{mark}\n")
    }
  }

  text
}
