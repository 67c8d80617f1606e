const sample = `
  [
    {"name": "Governor", "aliases": ["Gov."], "state_id": "GOV", "candidates": [
      {"name": "Ada", "state_id": "ada", "parties": ["DEM", "WFP"]},
      {"name": "Bo", "state_id": "bo"},
      {"name": "Write-in"}]},
    {"name": "Senate", "state_id": "SEN", "candidates": [{"name": "Ada", "state_id": "ada"}]},
    {"name": "Levy", "candidates": [{"name": "Yes"}]}
  ]
  `

fn problem_after(old_text: Str, new_text: Str) -> Text {
  contests = json.decode_strict<List<Contest>>(sample.replace(old_text, new_text))
  check_all(contests) catch e { return e.message }
  "none"
}

test "a candidate may run in two contests" { expect problem_after("Levy", "Levy") == "none" }

test "two contests can't share a title or a state id" {
  expect problem_after("Gov.", "Levy") == `contest "Levy" is listed twice`
  expect problem_after("SEN", "GOV") == `the contest state_id "GOV" is listed twice`
}

test "two candidates' votes can't be merged by a slip" {
  expect problem_after(`"bo"`, `"ada"`)
    == `in contest "Governor", the state_id "ada" is listed twice`
  expect problem_after("Bo", "Ada") == `in contest "Governor", candidate "Ada" is listed twice`
  expect problem_after("WFP", "DEM") == `in contest "Governor", party "DEM" is listed twice`
}

test "a contest that's only half mapped is refused" {
  expect problem_after(`"state_id": "SEN",`, "")
    == `in contest "Senate", the contest needs a state_id too`
  expect problem_after(`"Levy",`, `"Levy", "state_id": "L",`)
    == `in contest "Levy", a candidate needs a state_id too`
}

test "each contest may have one candidate with a prefix" {
  expect problem_after(`"ada"}`, `"ada", "prefix": "W: "}`) == "none"
  expect problem_after(`"bo"},`, `"bo", "prefix": "W: "},`) == "none"

  // This gives one to the last candidate of all three contests.
  expect problem_after(`}]}`, `, "prefix": "W: "}]}`) == "none"

  second = each("W: ", "Other: ")
  expect problem_after(
    `"bo"},`,
    `"bo", "prefix": "W: "}, {"name": "X", "prefix": "` + second + `"},`,
  ) == `in contest "Governor", only one candidate can have a prefix`
}

test "a prefix is printable, and isn't blank" {
  prefix = each(`""`, `"  "`, `"W:\t"`, `"W\u0000"`, "null")
  expect problem_after(`"Write-in"`, `"Write-in", "prefix": ` + prefix) fails json.Error {
    path: "[0].candidates[2].prefix",
    ..,
  }
}

// Gives the Governor's race a prefix, and one more candidate with these fields.
fn problem_beside_prefix(fields: Str) -> Text {
  problem_after(`"Write-in"`, `"Write-in", "prefix": "W: "}, {` + fields)
}

test "zero_if_missing is only for a name that begins with its own contest's prefix" {
  expect problem_beside_prefix(`"name": "W: Lee", "zero_if_missing": true`) == "none"
  name = each("Lee", "w: Lee", "W:Lee")
  refusal =
    "\"{name}\" can't have zero_if_missing, since it doesn't begin with the contest's prefix"
  vouched = "\"name\": \"{name}\", \"zero_if_missing\": true"
  expect problem_beside_prefix(vouched) == `in contest "Governor", ` + refusal
  expect problem_after(
    `"Yes"`,
    `"Yes", "prefix": "Y"}]}, {"name": "Bond", "candidates": [{"name": "Yea", "zero_if_missing": true`,
  ).starts_with(`in contest "Bond", "Yea" can't have zero_if_missing`)
}

test "zero_if_missing may be false for anyone, but not null" {
  fields = each(`"name": "Lee"`, `"name": "W: Lee", "parties": ["IND"]`)
  expect problem_beside_prefix(fields + `, "zero_if_missing": false`) == "none"
  expect problem_beside_prefix(
    fields + `, "zero_if_missing": ` + each("null", `"true"`)
  ) fails json.Error { path: "[0].candidates[3].zero_if_missing", .. }
}

test "a state id may be null, but parties may not" {
  expect problem_after(`"bo"`, "null") == "none"
  expect problem_after(`["DEM", "WFP"]`, "null") fails json.Error {
    path: "[0].candidates[0].parties",
    ..,
  }
}

test "names are printable, and lists aren't empty" {
  expect problem_after("Bo", each(" ", `B\no`)) fails json.Error {
    path: "[0].candidates[1].name",
    ..,
  }

  expect problem_after(`"DEM", "WFP"`, "") fails json.Error {
    path: "[0].candidates[0].parties",
    ..,
  }

  expect problem_after(`{"name": "Yes"}`, "") fails json.Error { path: "[2].candidates", .. }
}
