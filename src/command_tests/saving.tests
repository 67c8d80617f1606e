// A run's folder appears whole or not at all, and never replaces anything.
import sim
import server/scenarios {
  check_all_or_nothing, check_concurrent, main_host, read_file, run_command, start_command,
  write_file,
}
import ./counties { expected_results, sample_export }
import ./helpers { refused, with_tool }

const empty_export = "counting_group,ballot_version,contest,candidate,votes\n"

test "neither an earlier run nor an input is replaced" with scenarios {
  with_tool(() => {
    expect run_command("map export out").exit_code == 0
    write_file("empty", empty_export)
    for target in ["out", "export"] {
      expect run_command("map empty {target}")
        == refused(3, "{target}: it already exists, and each run needs a new folder")
    }

    expect read_file("out/results.csv") == expected_results
    expect read_file("export") == sample_export
  })
}

test "a folder that someone else makes at any point in a run is left alone" with scenarios {
  with_tool(() => {
    last_operation = 120
    operation = each(1..=last_operation)
    (result, was_made) = sim.pause_at_file_operation(
      operation,
      1m,
      () => run_command("map export out"),
      _ => {
        if read_file("out/results.csv") is not none { return false }
        main_host().edit_disk(disk => { disk.folders["out"] = true })
        true
      },
    )

    if operation == last_operation { expect was_made is none }  // So no operation was left out.
    if was_made == true {
      expect result.exit_code == 3 and result.stderr.contains("already exists")
      expect read_file("out/results.csv") is none
    } else {
      expect result.exit_code == 0
    }
  })
}

test "a run that saved its files succeeds, even if nobody reads its summary" with scenarios {
  with_tool(() => {
    tool = start_command("map export out")
    tool.close_output()
    expect tool.wait_for_exit(1m) == 0
    expect tool.stderr().starts_with("county-results: the files were saved, but")
    expect read_file("out/results.csv") == expected_results
  })
}

test "whatever fails, a run's files appear together or not at all" with scenarios {
  with_tool(() => check_all_or_nothing("map export out"))
}

test "two runs into one folder don't mix their files" with scenarios {
  with_tool(() => {
    write_file("empty", empty_export)
    check_concurrent("map export out", "map empty out")
  })
}
