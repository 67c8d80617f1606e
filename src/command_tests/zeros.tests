// Which of an export's zeros are believed.
import server/scenarios { CommandResult, read_file, run_command, write_file }
import ../generated_county { without_last_column }
import ./counties {
  birch_export, birch_mapping, expected_completeness, expected_report, expected_results,
  sample_export,
}
import ./helpers { expect_summary, with_tool, zeros_warning }

test "without a reported column, an uncounted source doesn't go out as zeros" with scenarios {
  with_tool(() => {
    write_file("export", without_last_column(sample_export))
    result = run_command("map export out")
    expect read_file("out/results.csv") == expected_results
    expect read_file("out/completeness.csv") == expected_completeness
    expect read_file("out/report.txt") == expected_report
    expect result == CommandResult {
      stdout: "Alder: 5 of 8 units complete, 1,965 votes exported, 449 withheld\n",
      stderr: zeros_warning("1 source"),
    }
  })
}

test "a source with nothing but zeros hasn't reported" with scenarios {
  export = birch_export(["10,2,8,1,15", "0,0,0,0,0,0", "5,1,4,0,7", "6,0,3,0,4,2"])
  with_tool(birch_mapping, export, () => {
    expect_summary(
      "Birch: 5 of 6 units complete, 61 votes exported, 7 withheld",
      zeros_warning("1 source"),
    )
  })
}

test "votes on one ballot version don't confirm the group's zeros on another" with scenarios {
  export = birch_export(["10,2,8,1,15", "20,0,30,0,25,5", "0,0,0,0,0", "6,0,3,0,4,2"])
  with_tool(birch_mapping, export, () => {
    expect_summary(
      "Birch: 4 of 6 units complete, 94 votes exported, 37 withheld",
      zeros_warning("1 source"),
    )
  })
}

test "a vote in one contest confirms the source's zeros in another" with scenarios {
  export = birch_export(["0,0,0,0,15", "20,0,30,0,25,5", "5,1,4,0,7", "6,0,3,0,4,2"])
  with_tool(birch_mapping, export, () => {
    expect_summary("Birch: 6 of 6 units complete, 91 votes exported, 36 withheld")
  })
}

test "a vote that the state doesn't take confirms its source's zeros" with scenarios {
  export = birch_export(["10,2,8,1,15", "0,0,0,0,0,1", "0,0,0,1,0", "6,0,3,0,4,2"])
  with_tool(birch_mapping, export, () => {
    expect_summary("Birch: 6 of 6 units complete, 44 votes exported, 9 withheld")
  })
}

test "the reported column confirms a source with no votes" with scenarios {
  export = birch_export(
    ["10,2,8,1,15", "0,0,0,0,0,0", "5,1,4,0,7", "6,0,3,0,4,2"],
    has_reported_column: true,
  )
  with_tool(birch_mapping, export, () => {
    expect_summary("Birch: 6 of 6 units complete, 61 votes exported, 7 withheld")
  })
}

test "a blank doesn't confirm its source's zeros" with scenarios {
  export = birch_export(["0,0,0,0,", "20,0,30,0,25,5", "5,1,4,0,7", "6,0,3,0,4,2"])
  with_tool(birch_mapping, export, () => {
    expect_summary(
      "Birch: 4 of 6 units complete, 76 votes exported, 36 withheld",
      zeros_warning("1 source"),
    )
  })
}

test "an export of nothing but zeros completes no unit, and warns just once" with scenarios {
  export = birch_export(["0,0,0,0,0", "0,0,0,0,0,0", "0,0,0,0,0", "0,0,0,0,0,0"])
  with_tool(birch_mapping, export, () => {
    expect_summary(
      "Birch: 0 of 6 units complete, 0 votes exported, 0 withheld",
      zeros_warning("4 sources"),
    )
  })
}

test "the warning counts only the sources that had a zero, however it's written" with scenarios {
  export = birch_export([",,,,", "", "00", "6,0,3,0,4,2"])
  with_tool(birch_mapping, export, () => {
    expect_summary(
      "Birch: 1 of 6 units complete, 9 votes exported, 6 withheld",
      zeros_warning("1 source"),
    )
  })
}
