// These tests run the real main on a simulated machine.
import server/scenarios {
  CommandResult, check_all_or_nothing, check_concurrent, read_file, run_command, start_command,
  write_file,
}

const sample_mapping: Str = embed "../example/mapping.json"
const sample_export: Str = embed "../example/export.csv"
const expected_results: Str = embed "../example/expected/results.csv"
const expected_completeness: Str = embed "../example/expected/completeness.csv"
const expected_report: Str = embed "../example/expected/report.txt"
const empty_export = "counting_group,ballot_version,contest,candidate,votes\n"

fn with_tool(scene: fn()) {
  scenarios.run(
    main,
    autostart: false,
    files: [("map", sample_mapping), ("export", sample_export), ("empty", empty_export)],
    scene,
  )
}

fn refused(exit_code: Int, message: Str) -> CommandResult {
  CommandResult { exit_code, stderr: "county-results: {message}\n" }
}

test "the example" with scenarios {
  with_tool(() => {
    expect run_command("map export out") == CommandResult {
      stdout: "Alder: 5 of 8 units complete, 1,965 votes exported, 449 withheld\n",
    }

    expect read_file("out/results.csv") == expected_results
    expect read_file("out/completeness.csv") == expected_completeness
    expect read_file("out/report.txt") == expected_report
  })
}

test "a unit is exported once its last source arrives" with scenarios {
  drop_box = `
    Drop Box,B,Governor,"Reyes, Ada",DEM,5,yes
    Drop Box,B,Governor,"Reyes, Ada",WFP,1,yes
    Drop Box,B,Governor,"Stone, Bo",REP,0,yes
    Drop Box,B,Governor,Write-in,,0,yes
    `
  with_tool(() => {
    write_file("export", "{sample_export}{drop_box}\n")
    expect run_command("map export out").exit_code == 0
    expect read_file("out/results.csv")
      == expected_results
        .replace("partial,reyes,", "complete,reyes,70")
        .replace("partial,stone,", "complete,stone,52")
  })
}

test "input that's wrong or absent writes nothing" with scenarios {
  with_tool(() => {
    write_file("bad-map", sample_mapping.replace("School", "Mail"))
    write_file("bad-export", sample_export.replace("School", "Gym"))
    expect run_command("bad-map export out")
      == refused(1, `bad-map: counting group "Mail" is listed twice`)
    expect run_command("map bad-export out")
      == refused(1, `bad-export: line 7 and 4 more: the mapping has no counting group "Gym"`)
    expect run_command("map absent out") == refused(2, "absent: no such file or folder")
    expect run_command("map export").exit_code == 2
    expect read_file("out/results.csv") is none
  })
}

test "neither an earlier run nor an input is replaced" with scenarios {
  with_tool(() => {
    expect run_command("map export out").exit_code == 0
    for target in ["out", "export"] {
      expect run_command("map empty {target}")
        == refused(3, "{target}: it already exists, and each run needs a new or empty folder")
    }

    expect read_file("out/results.csv") == expected_results
    expect read_file("export") == sample_export
  })
}

test "a run that saved its files succeeds, even if nobody reads its summary" with scenarios {
  with_tool(() => {
    tool = start_command("map export out")
    tool.close_output()
    expect tool.wait_for_exit(1m) == 0
    expect tool.stderr().starts_with("county-results: the files were saved, but")
    expect read_file("out/results.csv") == expected_results
  })
}

test "whatever fails, a run's files appear together or not at all" with scenarios {
  with_tool(() => check_all_or_nothing("map export out"))
}

test "two runs into one folder don't mix their files" with scenarios {
  with_tool(() => check_concurrent("map export out", "map empty out"))
}
