// These tests run the real main on a simulated machine.
import server/scenarios {
  CommandResult, check_all_or_nothing, check_concurrent, main_host, read_file, run_command,
  start_command, write_file,
}
import sim
import ./generated_county { without_last_column }

const sample_mapping: Str = embed "../example/mapping.json"
const sample_export: Str = embed "../example/export.csv"
const expected_results: Str = embed "../example/expected/results.csv"
const expected_completeness: Str = embed "../example/expected/completeness.csv"
const expected_report: Str = embed "../example/expected/report.txt"
const empty_export = "counting_group,ballot_version,contest,candidate,votes\n"

fn with_tool(scene: fn()) {
  scenarios.run(
    main,
    autostart: false,
    files: [("map", sample_mapping), ("export", sample_export), ("empty", empty_export)],
    scene,
  )
}

fn refused(exit_code: Int, message: Str) -> CommandResult {
  CommandResult { exit_code, stderr: "county-results: {message}\n" }
}

fn zeros_warning(sources: Str) -> Text {
  "county-results: the zeros of {sources} with no votes were treated as blank. "
    + "A `reported` column can confirm real zeros\n"
}

test "the example" with scenarios {
  with_tool(() => {
    expect run_command("map export out") == CommandResult {
      stdout: "Alder: 5 of 8 units complete, 1,965 votes exported, 449 withheld\n",
    }

    expect read_file("out/results.csv") == expected_results
    expect read_file("out/completeness.csv") == expected_completeness
    expect read_file("out/report.txt") == expected_report
  })
}

test "without a reported column, an uncounted source doesn't go out as zeros" with scenarios {
  with_tool(() => {
    write_file("export", without_last_column(sample_export))
    result = run_command("map export out")
    expect read_file("out/results.csv") == expected_results
    expect read_file("out/completeness.csv") == expected_completeness
    expect read_file("out/report.txt") == expected_report
    expect result == CommandResult {
      stdout: "Alder: 5 of 8 units complete, 1,965 votes exported, 449 withheld\n",
      stderr: zeros_warning("1 source"),
    }
  })
}

test "a unit is exported once its last source arrives" with scenarios {
  drop_box = `
    Drop Box,B,Governor,"Reyes, Ada",DEM,5,yes
    Drop Box,B,Governor,"Reyes, Ada",WFP,1,yes
    Drop Box,B,Governor,"Stone, Bo",REP,0,yes
    Drop Box,B,Governor,Write-in,,0,yes
    `
  with_tool(() => {
    write_file("export", "{sample_export}{drop_box}\n")
    expect run_command("map export out").exit_code == 0
    expect read_file("out/results.csv")
      == expected_results
        .replace("partial,reyes,", "complete,reyes,70")
        .replace("partial,stone,", "complete,stone,52")
  })
}

test "input that's wrong or absent writes nothing" with scenarios {
  with_tool(() => {
    write_file("bad-map", sample_mapping.replace("School", "Mail"))
    write_file("bad-export", sample_export.replace("School", "Gym"))
    expect run_command("bad-map export out")
      == refused(1, `bad-map: counting group "Mail" is listed twice`)
    expect run_command("map bad-export out")
      == refused(1, `bad-export: line 7 and 4 more: the mapping has no counting group "Gym"`)
    expect run_command("map absent out") == refused(2, "absent: no such file or folder")
    expect run_command("map export").exit_code == 2
    expect read_file("out/results.csv") is none
  })
}

test "neither an earlier run nor an input is replaced" with scenarios {
  with_tool(() => {
    expect run_command("map export out").exit_code == 0
    for target in ["out", "export"] {
      expect run_command("map empty {target}")
        == refused(3, "{target}: it already exists, and each run needs a new folder")
    }

    expect read_file("out/results.csv") == expected_results
    expect read_file("export") == sample_export
  })
}

test "a folder that someone else makes at any point in a run is left alone" with scenarios {
  with_tool(() => {
    last_operation = 120
    operation = each(1..=last_operation)
    (result, was_made) = sim.pause_at_file_operation(
      operation,
      1m,
      () => run_command("map export out"),
      _ => {
        if read_file("out/results.csv") is not none { return false }
        main_host().edit_disk(disk => { disk.folders["out"] = true })
        true
      },
    )

    if operation == last_operation { expect was_made is none }  // So no operation was left out.
    if was_made == true {
      expect result.exit_code == 3 and result.stderr.contains("already exists")
      expect read_file("out/results.csv") is none
    } else {
      expect result.exit_code == 0
    }
  })
}

test "a run that saved its files succeeds, even if nobody reads its summary" with scenarios {
  with_tool(() => {
    tool = start_command("map export out")
    tool.close_output()
    expect tool.wait_for_exit(1m) == 0
    expect tool.stderr().starts_with("county-results: the files were saved, but")
    expect read_file("out/results.csv") == expected_results
  })
}

test "whatever fails, a run's files appear together or not at all" with scenarios {
  with_tool(() => check_all_or_nothing("map export out"))
}

test "two runs into one folder don't mix their files" with scenarios {
  with_tool(() => check_concurrent("map export out", "map empty out"))
}

// A second county, in which one group has two sources and the levy is on just one of their ballots.
const elm_mapping = `
  {"county": "Elm", "precincts": ["P1", "P2"], "methods": ["poll", "mail"],
    "contests": [
      {"name": "Governor", "state_id": "GOV", "candidates": [
        {"name": "Reyes", "state_id": "reyes", "parties": ["DEM", "WFP"]},
        {"name": "Stone", "state_id": "stone", "parties": ["REP"]},
        {"name": "Write-in"}]},
      {"name": "Judge", "state_id": "JDG", "candidates": [{"name": "Kim", "state_id": "kim"}]},
      {"name": "Levy", "candidates": [{"name": "Yes"}, {"name": "No"}]}],
    "ballot_versions": [
      {"name": "A", "precincts": ["P1"], "contests": ["Governor", "Judge"]},
      {"name": "B", "precincts": ["P2"], "contests": ["Governor", "Levy"]}],
    "counting_groups": [
      {"name": "Hall", "methods": ["poll"], "precincts": ["P1"]},
      {"name": "School", "methods": ["poll"], "precincts": ["P2"]},
      {"name": "Mail", "methods": ["mail"], "precincts": ["P1", "P2"]}]}
  `

const elm_sources: List<Text> = ["Hall,A", "School,B", "Mail,A", "Mail,B"]

// Each source's votes are in the order of its ballot. If they stop early, the rest have no row.
fn elm_export(votes_by_source: [Str; 4], has_reported_column: Bool = false) -> Text {
  governor: List<Text> = [
    "Governor,Reyes,DEM", "Governor,Reyes,WFP", "Governor,Stone,REP", "Governor,Write-in,",
  ]
  (heading, mark) = if has_reported_column { (",reported", ",yes") } else { ("", "") }
  var text = "counting_group,ballot_version,contest,candidate,party,votes{heading}\n"
  for id, source in elm_sources {
    others: List<Text> = if source.ends_with("A") {
      ["Judge,Kim,"]
    } else {
      ["Levy,Yes,", "Levy,No,"]
    }

    lines = governor + others
    for at, votes in votes_by_source[id].split(',').list() {
      text.add("{source},{lines[at]},{votes}{mark}\n")
    }
  }

  text
}

fn with_elm(export: Str, scene: fn()) {
  scenarios.run(main, autostart: false, files: [("map", elm_mapping), ("export", export)], scene)
}

fn expect_elm(export: Str, summary: Str, stderr: Str = "") {
  with_elm(export, () => {
    expect run_command("map export out") == CommandResult { stdout: "Elm: {summary}\n", stderr }
  })
}

test "a source with nothing but zeros hasn't reported" with scenarios {
  expect_elm(
    elm_export(["10,2,8,1,15", "0,0,0,0,0,0", "5,1,4,0,7", "6,0,3,0,4,2"]),
    "5 of 6 units complete, 61 votes exported, 7 withheld",
    zeros_warning("1 source"),
  )
}

test "votes on one ballot version don't confirm the group's zeros on another" with scenarios {
  expect_elm(
    elm_export(["10,2,8,1,15", "20,0,30,0,25,5", "0,0,0,0,0", "6,0,3,0,4,2"]),
    "4 of 6 units complete, 94 votes exported, 37 withheld",
    zeros_warning("1 source"),
  )
}

test "a vote in one contest confirms the source's zeros in another" with scenarios {
  expect_elm(
    elm_export(["0,0,0,0,15", "20,0,30,0,25,5", "5,1,4,0,7", "6,0,3,0,4,2"]),
    "6 of 6 units complete, 91 votes exported, 36 withheld",
  )
}

test "a vote that the state doesn't take confirms its source's zeros" with scenarios {
  expect_elm(
    elm_export(["10,2,8,1,15", "0,0,0,0,0,1", "0,0,0,1,0", "6,0,3,0,4,2"]),
    "6 of 6 units complete, 44 votes exported, 9 withheld",
  )
}

test "the reported column confirms a source with no votes" with scenarios {
  expect_elm(
    elm_export(
      ["10,2,8,1,15", "0,0,0,0,0,0", "5,1,4,0,7", "6,0,3,0,4,2"],
      has_reported_column: true,
    ),
    "6 of 6 units complete, 61 votes exported, 7 withheld",
  )
}

test "a blank doesn't confirm its source's zeros" with scenarios {
  expect_elm(
    elm_export(["0,0,0,0,", "20,0,30,0,25,5", "5,1,4,0,7", "6,0,3,0,4,2"]),
    "4 of 6 units complete, 76 votes exported, 36 withheld",
    zeros_warning("1 source"),
  )
}

test "an export of nothing but zeros completes no unit, and warns just once" with scenarios {
  expect_elm(
    elm_export(["0,0,0,0,0", "0,0,0,0,0,0", "0,0,0,0,0", "0,0,0,0,0,0"]),
    "0 of 6 units complete, 0 votes exported, 0 withheld",
    zeros_warning("4 sources"),
  )
}

test "the warning counts only the sources that had a zero, however it's written" with scenarios {
  expect_elm(
    elm_export([",,,,", "", "00", "6,0,3,0,4,2"]),
    "1 of 6 units complete, 9 votes exported, 6 withheld",
    zeros_warning("1 source"),
  )
}

test "a local contest isn't shown as final just because the state's units are" with scenarios {
  export =
    elm_export(["10,2,8,1,15", "20,0,30,0,25,5", "5,1,4,0,7", "6,0,3,0"], has_reported_column: true)
  with_elm(export, () => {
    expect run_command("map export out")
      == CommandResult { stdout: "Elm: 6 of 6 units complete, 111 votes exported, 31 withheld\n" }

    text = read_file("out/report.txt") else panic("the run succeeded")
    lines = text.lines().map(line => line.words().list().join(" "))
    expect lines.has("Governor Reyes 44 44 0")
    expect lines.filter(line => line.starts_with("Levy")) == [
      "Levy Yes 25 so far 0 25",
      "Levy No 5 so far 0 5",
      "Levy Yes 25 so far",
      "Levy No 5 so far",
      "Levy, waiting for Mail (B)",
    ]
  })
}
