const sample: Str = embed "../example/mapping.json"

const mail_group = `"name": "Mail",`
const version_b = `{ "name": "B",`
const overseas = `{ "name": "Abroad", "precincts": ["P2", "P3"], "contests": ["Governor"] },`

fn sources_in(text: Str) -> List<Text> {
  mapping = parse(text)
  mapping.sources.map(source => "{source.name()} {mapping.unit_name(source.cells)}")
}

fn problem_after(old_text: Str, new_text: Str) -> Text {
  _ = parse(sample.replace(old_text, new_text)) catch e { return e.message }
  "none"
}

test "a ballot version narrows a group to the precincts that use it" {
  expect sources_in(sample) == [
    "Town Hall (A) P1:poll",
    "School (A) P2:poll",
    "Firehouse (B) P3:poll",
    "Mail (A) P1:mail+P2:mail",
    "Mail (B) P3:mail",
    "Drop Box (B) P3:mail",
  ]
  expect parse(sample).sources[2].contests == [0, 2]
}

test "a group can cover several methods" {
  text =
    sample.replace(`"Drop Box", "methods": ["mail"]`, `"Drop Box", "methods": ["mail", "poll"]`)
  expect sources_in(text)[5] == "Drop Box (B) P3:poll+P3:mail"
}

test "a group counts every version of its precincts, unless it lists some" {
  text = sample
    .replace(version_b, overseas + version_b)
    .replace(`"School",`, `"School", "ballot_versions": ["A"],`)
  expect sources_in(text).filter(source => source.contains("Abroad"))
    == ["Firehouse (Abroad) P3:poll", "Mail (Abroad) P2:mail+P3:mail", "Drop Box (Abroad) P3:mail"]
}

test "an unknown name is refused" {
  expect problem_after(`["P1"]`, `["P9"]`)
    == `counting group "Town Hall" lists an unknown precinct, "P9"`
  expect problem_after(`["poll"]`, `["fax"]`)
    == `counting group "Town Hall" lists an unknown method, "fax"`
  expect problem_after(`"Assembly 7"]`, `"Mayor"]`)
    == `ballot version "A" lists an unknown contest, "Mayor"`
  expect problem_after(mail_group, mail_group + `"ballot_versions": ["Z"],`)
    == `counting group "Mail" lists an unknown ballot version, "Z"`
}

test "a repeated name is refused" {
  expect problem_after("School", "Mail") == `counting group "Mail" is listed twice`
  expect problem_after(`"B"`, `"A"`) == `ballot version "A" is listed twice`
  expect problem_after("P3", "P1") == `precinct "P1" is listed twice`
  expect problem_after("poll", "mail") == `method "mail" is listed twice`
  expect problem_after(`"Assembly 7"]`, `"Governor"]`)
    == `ballot version "A" lists contest "Governor" twice`
}

test "a mapping that leaves ballots out is refused" {
  expect problem_after(`["P1", "P2"]`, `["P1"]`) == `precinct "P2" has no ballot version`
  expect problem_after(`, "Assembly 7"]`, "]") == `contest "Assembly 7" is on no ballot version`
  text = sample
    .replace(version_b, overseas + version_b)
    .replace(`["P1", "P2", "P3"] }`, `["P1"] }`)
    .replace(`["P2"]`, `["P2"], "ballot_versions": ["A"]`)
  expect parse(text) fails InvalidMapping {
    message: `no counting group counts ballot version "Abroad" in "P2"`,
  }
}

// No group covers this county's early voting.
fn problem_leaving_out(entries: Str) -> Text {
  problem_after(`["poll", "mail"]`, `["poll", "mail", "early"], "left_out": [` + entries + "]")
}

test "left_out has to name every uncovered cell, in any order" {
  unnamed = "left_out has to name each cell that no group covers"
  expect problem_leaving_out(`"P3:early", "P1:early", "P2:early"`) == "none"
  expect problem_leaving_out("") == "{unnamed}: P1:early, P2:early, P3:early"
  expect problem_leaving_out(`"P2:early"`) == "{unnamed}: P1:early, P3:early"
  expect problem_leaving_out(`"P1:early", "P2:early", "P3:erly"`)
    == `left_out lists "P3:erly", which isn't an uncovered cell; ` + "{unnamed}: P3:early"
}

test "left_out can't repeat a cell, or name anything but an uncovered one" {
  uncovered = `"P1:early", "P2:early", "P3:early"`
  expect problem_leaving_out(uncovered + `, "P2:early"`)
    == `the left_out entry "P2:early" is listed twice`
  entry = each("P1:poll", "P9:early", "P1", "p1:early", "P1: early", "P1:early+P2:early", "")
  expect problem_leaving_out("{uncovered}, \"{entry}\"")
    == "left_out lists \"{entry}\", which isn't an uncovered cell"
}

test "a group's precincts and versions have to agree" {
  expect problem_after(mail_group, mail_group + `"ballot_versions": ["A"],`)
    == `counting group "Mail" has no ballot version for "P3"`
  expect problem_after(`"School",`, `"School", "ballot_versions": ["A", "B"],`)
    == `counting group "School" has no precinct that uses "B"`
}

test "a misspelled field can't silently withhold a candidate" {
  expect problem_after(`"state_id": "stone"`, `"stateid": "stone"`).contains("stateid")
}

test "a candidate can't have both a prefix and parties, even a blank one" {
  parties = each(`["REP"]`, `[""]`)
  expect problem_after(`["REP"]`, parties + `, "prefix": "Write-in: "`)
    == `line 12: "contests[0].candidates[1]": can't have both a prefix and parties`
}

test "zero_if_missing can't go with parties or a prefix" {
  fields = each(`"parties": [""]`, `"prefix": "Stone"`, `"parties": ["REP"], "prefix": "Stone"`)
  expect problem_after(`"parties": ["REP"]`, fields + `, "zero_if_missing": true`)
    == `line 12: "contests[0].candidates[1]": can't have zero_if_missing with a prefix or parties`
}

test "a unit's name always splits back into its cells" {
  expect problem_after("P1", each("P+1", "P:1")) == `line 3: "precincts[0]": can't have a + or a :`
}

test "a syntax error is given its line" {
  expect problem_after(`"GOV",`, `"GOV";`).starts_with("line 9: ")
}
