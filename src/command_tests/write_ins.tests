// Write-in rows that a prefix takes, and certified write-ins.
import server/scenarios { CommandResult, run_command, write_file }
import ./counties { elm_mapping_with, sample_export }
import ./helpers {
  expect_refusal, expect_summary, has_saved_line, saved_text, with_tool, zeros_warning,
}
import ./write_in_samples {
  certified_lee, export_with_lee, exported_write_ins, sample_mapping_with_lee, withheld_write_ins,
  write_in_export,
}

test "write-in rows are withheld if their candidate has no state id" with scenarios {
  with_tool(elm_mapping_with(withheld_write_ins), write_in_export, () => {
    expect_summary("Elm: 6 of 6 units complete, 104 votes exported, 9 withheld")
    expect has_saved_line("out/report.txt", "Governor Write-in 9 0 9")
  })
}

test "write-in rows are exported with their candidate's, and their names aren't" with scenarios {
  with_tool(elm_mapping_with(exported_write_ins), write_in_export, () => {
    expect_summary("Elm: 6 of 6 units complete, 113 votes exported, 0 withheld")
    expect has_saved_line("out/results.csv", "Elm,GOV,P1:mail+P2:mail,complete,scatter,6")
    for name in ["results.csv", "completeness.csv", "report.txt"] {
      expect not saved_text("out/{name}").contains("Mouse")
    }
  })
}

test "votes that move to a write-in's own row are no change" with scenarios {
  later = write_in_export
    .replace("Mouse,,1", "Mouse,,2")
    .replace("Write-in,,2", "Write-in,,0")
    .replace("Nobody,,3\n", "Nobody,,3\nMail,A,Governor,Write-in: Ann Ash,,1\n")
  with_tool(elm_mapping_with(exported_write_ins), write_in_export, () => {
    expect run_command("map export out").exit_code == 0
    write_file("later", later)
    expect run_command("map later again --since out") == CommandResult {
      stdout: "Elm: 6 of 6 units complete, 113 votes exported, 0 withheld\n"
        + "Since the earlier run: 0 new, 0 raised, 0 lowered, 0 withdrawn\n",
    }
  })
}

test "a name that no prefix takes, or a write-in with a party, stops the run" with scenarios {
  (row, lacking) = each(
    ("Governor,write-in: Goofy,", `candidate "write-in: Goofy" in "Governor"`),
    ("Judge,Write-in: Goofy,", `candidate "Write-in: Goofy" in "Judge"`),
    ("Governor,Write-in: Goofy,DEM", `party "DEM" for "Write-in: Goofy" in "Governor"`),
  )
  with_tool(elm_mapping_with(withheld_write_ins), "{write_in_export}School,A,{row},1\n", () => {
    expect_refusal("", 1, ["export: line 20: the mapping has no {lacking}"])
  })
}

test "two prefixes in one contest stop the run" with scenarios {
  map = elm_mapping_with(withheld_write_ins + `, {"name": "Other", "prefix": "Other: "}`)
  with_tool(map, write_in_export, () => {
    expect_refusal("", 1, [`map: in contest "Governor", only one candidate can have a prefix`])
  })
}

test "a unit waits for its candidate's own row, and for a blank write-in row" with scenarios {
  export = each(
    write_in_export.replace("Hall,A,Governor,Write-in,,1\n", ""),
    write_in_export.replace("Write-in,,1", "Write-in,,2").replace("Mouse,,2", "Mouse,,"),
  )
  with_tool(elm_mapping_with(exported_write_ins), export, () => {
    expect_summary("Elm: 5 of 6 units complete, 90 votes exported, 22 withheld")
    expect has_saved_line("out/results.csv", "Elm,GOV,P1:poll,partial,scatter,")
    expect has_saved_line("out/report.txt", "Write-in 2 so far")
  })
}

test "a write-in row confirms its source's zeros only if it has a vote" with scenarios {
  votes = each(0, 1)
  zeros = write_in_export
    .replace(",20\n", ",0\n")
    .replace(",18\n", ",0\n")
    .replace("School,A,Governor,Reyes,WFP,1", "School,A,Governor,Reyes,WFP,0")
  export = "{zeros}School,A,Governor,Write-in: Goofy,,{votes}\n"
  with_tool(elm_mapping_with(exported_write_ins), export, () => {
    if votes == 0 {
      expect_summary(
        "Elm: 4 of 6 units complete, 74 votes exported, 0 withheld",
        zeros_warning("1 source"),
      )
    } else {
      expect_summary("Elm: 6 of 6 units complete, 75 votes exported, 0 withheld")
    }
  })
}

test "a certified write-in keeps their own figures" with scenarios {
  export = write_in_export
    .replace("Write-in: M. Mouse,,2", "Write-in: Lee,,4\nHall,A,Governor,Write-in: Leeds,,2")
    .replace("Write-in,,0\n", "Write-in,,0\nSchool,A,Governor,Write-in: Lee,,0\n")
    .replace("Mail,A,Governor,Write-in: M. Mouse,,1\n", "")
    .replace("Write-in,,2", "Write-in,,0")
    .replace("Nobody", "Lee")
  map = elm_mapping_with(withheld_write_ins + `, {"name": "Write-in: Lee", "state_id": "lee"}`)
  with_tool(map, export, () => {
    expect_summary("Elm: 6 of 6 units complete, 111 votes exported, 3 withheld")
    expect has_saved_line("out/results.csv", "Elm,GOV,P1:poll,complete,lee,4")
  })
}

test "a certified write-in who has a row in just one source holds back no unit" with scenarios {
  with_tool(() => {
    write_file("map", sample_mapping_with_lee())
    write_file("export", "{sample_export}Town Hall,A,Governor,Write-in: Lee,,4,yes\n")
    expect run_command("map export out") == CommandResult {
      stdout: "Alder: 5 of 8 units complete, 1,969 votes exported, 449 withheld\n",
    }

    expect saved_text("out/results.csv").lines().filter(row => row.contains(",lee,")) == [
      "Alder,GOV,P1:poll,complete,lee,4",
      "Alder,GOV,P1:mail+P2:mail,complete,lee,0",
      "Alder,GOV,P2:poll,unreported,lee,",
      "Alder,GOV,P3:poll,complete,lee,0",
      "Alder,GOV,P3:mail,partial,lee,",
    ]
  })
}

test "a certified write-in's missing row is 0, but their blank one isn't" with scenarios {
  with_tool(elm_mapping_with("{withheld_write_ins}, {certified_lee}"), export_with_lee(), () => {
    expect_summary("Elm: 5 of 6 units complete, 87 votes exported, 24 withheld")
    expect has_saved_line("out/results.csv", "Elm,GOV,P2:poll,complete,lee,0")
    expect has_saved_line("out/results.csv", "Elm,GOV,P1:mail+P2:mail,partial,lee,")
  })
}
