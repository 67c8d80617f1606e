// The command's main job, on a simulated machine. command_tests/ has a file for each other topic.
import server/scenarios { CommandResult, read_file, run_command, write_file }
import ./report_lines { squeezed_lines }
import ./command_tests/counties {
  birch_export, birch_mapping, elm_export, elm_mapping, expected_completeness, expected_report,
  expected_results, sample_export, sample_mapping,
}
import ./command_tests/helpers {
  expect_refusal, expect_summary, has_saved_line, refused, saved_text, with_tool,
}

test "the example" with scenarios {
  with_tool(() => {
    expect run_command("map export out") == CommandResult {
      stdout: "Alder: 5 of 8 units complete, 1,965 votes exported, 449 withheld\n",
    }

    expect read_file("out/results.csv") == expected_results
    expect read_file("out/completeness.csv") == expected_completeness
    expect read_file("out/report.txt") == expected_report
  })
}

test "a unit is exported once its last source arrives" with scenarios {
  drop_box = `
    Drop Box,B,Governor,"Reyes, Ada",DEM,5,yes
    Drop Box,B,Governor,"Reyes, Ada",WFP,1,yes
    Drop Box,B,Governor,"Stone, Bo",REP,0,yes
    Drop Box,B,Governor,Write-in,,0,yes
    `
  with_tool(() => {
    write_file("export", "{sample_export}{drop_box}\n")
    expect run_command("map export out").exit_code == 0
    expect read_file("out/results.csv")
      == expected_results
        .replace("partial,reyes,", "complete,reyes,70")
        .replace("partial,stone,", "complete,stone,52")
  })
}

test "input that's wrong or absent writes nothing" with scenarios {
  with_tool(() => {
    write_file("bad-map", sample_mapping.replace("School", "Mail"))
    write_file("bad-export", sample_export.replace("School", "Gym"))
    expect run_command("bad-map export out")
      == refused(1, `bad-map: counting group "Mail" is listed twice`)
    expect run_command("map bad-export out")
      == refused(1, `bad-export: line 7 and 4 more: the mapping has no counting group "Gym"`)
    expect run_command("map absent out") == refused(2, "absent: no such file or folder")
    expect run_command("map export").exit_code == 2
    expect read_file("out/results.csv") is none
  })
}

test "a local contest isn't shown as final just because the state's units are" with scenarios {
  export = birch_export(
    ["10,2,8,1,15", "20,0,30,0,25,5", "5,1,4,0,7", "6,0,3,0"],
    has_reported_column: true,
  )
  with_tool(birch_mapping, export, () => {
    expect_summary("Birch: 6 of 6 units complete, 111 votes exported, 31 withheld")
    lines = squeezed_lines(saved_text("out/report.txt"))
    expect lines.has("Governor Reyes 44 44 0")
    expect lines.filter(line => line.starts_with("Levy")) == [
      "Levy Yes 25 so far 0 25",
      "Levy No 5 so far 0 5",
      "Levy Yes 25 so far",
      "Levy No 5 so far",
      "Levy, waiting for Mail (B)",
    ]
  })
}

test "a chain of groups is one unit, whatever the export's columns and line endings"
    with scenarios {
  map = `
    {"county": "Cedar", "precincts": ["P1", "P2", "P3"], "methods": ["poll", "mail"],
      "contests": [
        {"name": "Governor", "aliases": ["Gov (Vote for 1)"], "state_id": "GOV", "candidates": [
          {"name": "Reyes", "state_id": "reyes", "parties": ["DEM", "WFP"]},
          {"name": "Stone", "state_id": "stone", "parties": ["REP"]}]}],
      "ballot_versions": [{"name": "A", "precincts": ["P1", "P2", "P3"], "contests": ["Governor"]}],
      "counting_groups": [
        {"name": "Hall", "methods": ["poll"], "precincts": ["P1"]},
        {"name": "School", "methods": ["poll"], "precincts": ["P2"]},
        {"name": "Barn", "methods": ["poll", "mail"], "precincts": ["P3"]},
        {"name": "East", "methods": ["mail"], "precincts": ["P1", "P2"]},
        {"name": "West", "methods": ["mail"], "precincts": ["P2", "P3"]}]}
    `
  export = """
    \u{feff}reported,votes,party,candidate,contest,ballot_version,counting_group
    yes,9,DEM,Reyes,Governor,A,Hall
    yes,3,WFP,Reyes,Governor,A,Hall
    yes,8,REP,Stone,Governor,A,Hall
    yes,20,DEM,Reyes,Governor,A,School
    yes,1,WFP,Reyes,Governor,A,School
    no,5,REP,Stone,Governor,A,School
    yes,4,DEM,Reyes,Governor,A,Barn
    yes,0,WFP,Reyes,Governor,A,Barn
    yes,6,REP,Stone,Governor,A,Barn
    yes,11,DEM,Reyes,Gov (Vote for 1),A,East
    yes,1,WFP,Reyes,Gov (Vote for 1),A,East
    yes,9,REP,Stone,Gov (Vote for 1),A,East
    yes,2,DEM,Reyes,Gov (Vote for 1),A,West
    yes,0,WFP,Reyes,Gov (Vote for 1),A,West
    yes,1,REP,Stone,Gov (Vote for 1),A,West

    """
  with_tool(map, export.replace("\n", "\r\n"), () => {
    expect_summary("Cedar: 2 of 3 units complete, 54 votes exported, 26 withheld")
    expect has_saved_line(
      "out/results.csv",
      "Cedar,GOV,P1:mail+P2:mail+P3:poll+P3:mail,complete,reyes,18",
    )
    expect has_saved_line("out/results.csv", "Cedar,GOV,P2:poll,partial,stone,")

    saved = saved_text("out/results.csv")
    expect run_command("map export out")
      == refused(3, "out: it already exists, and each run needs a new folder")
    expect read_file("out/results.csv") == saved
  })
}

test "an export that's cut short or has a misspelled column is refused whole" with scenarios {
  whole = elm_export(["9,3,8,0,15", "20,1,0,0,18", "11,1,9,0,9"])
  (export, problem) = each(
    (
      whole.replace("Kim,,9\n", "Kim,,9"),
      "the last line has no line ending, so its count may have been cut short",
    ),
    (
      whole.replace("\n", ",yes\n").replace("votes,yes", "votes,Reported"),
      `unknown column "Reported"`,
    ),
  )
  with_tool(elm_mapping, export, () => expect_refusal("", 1, ["export: {problem}"]))
}
