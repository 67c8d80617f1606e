// These tests run the real main on a simulated machine.
import random
import server/scenarios {
  CommandResult, check_all_or_nothing, check_concurrent, main_host, read_file, run_command,
  start_command, write_file,
}
import sim
import ./command_tests/counties {
  birch_export, birch_mapping, elm_export, elm_mapping, elm_mapping_with, expected_results,
  sample_export, sample_mapping, withheld_write_ins,
}
import ./command_tests/helpers {
  expect_refusal, expect_summary, has_saved_line, refused, saved_text, spelling_warning, with_tool,
  zeros_warning,
}
import ./comparison_model
import ./generated_county { County, without_last_column }
import ./report_lines { squeezed_lines }

const expected_completeness: Str = embed "../example/expected/completeness.csv"
const expected_report: Str = embed "../example/expected/report.txt"
const second_export: Str = embed "../example/second-run/export.csv"
const second_corrections: Str = embed "../example/second-run/corrections.csv"
const empty_export = "counting_group,ballot_version,contest,candidate,votes\n"

test "the example" with scenarios {
  with_tool(() => {
    expect run_command("map export out") == CommandResult {
      stdout: "Alder: 5 of 8 units complete, 1,965 votes exported, 449 withheld\n",
    }

    expect read_file("out/results.csv") == expected_results
    expect read_file("out/completeness.csv") == expected_completeness
    expect read_file("out/report.txt") == expected_report
  })
}

test "without a reported column, an uncounted source doesn't go out as zeros" with scenarios {
  with_tool(() => {
    write_file("export", without_last_column(sample_export))
    result = run_command("map export out")
    expect read_file("out/results.csv") == expected_results
    expect read_file("out/completeness.csv") == expected_completeness
    expect read_file("out/report.txt") == expected_report
    expect result == CommandResult {
      stdout: "Alder: 5 of 8 units complete, 1,965 votes exported, 449 withheld\n",
      stderr: zeros_warning("1 source"),
    }
  })
}

test "a unit is exported once its last source arrives" with scenarios {
  drop_box = `
    Drop Box,B,Governor,"Reyes, Ada",DEM,5,yes
    Drop Box,B,Governor,"Reyes, Ada",WFP,1,yes
    Drop Box,B,Governor,"Stone, Bo",REP,0,yes
    Drop Box,B,Governor,Write-in,,0,yes
    `
  with_tool(() => {
    write_file("export", "{sample_export}{drop_box}\n")
    expect run_command("map export out").exit_code == 0
    expect read_file("out/results.csv")
      == expected_results
        .replace("partial,reyes,", "complete,reyes,70")
        .replace("partial,stone,", "complete,stone,52")
  })
}

test "input that's wrong or absent writes nothing" with scenarios {
  with_tool(() => {
    write_file("bad-map", sample_mapping.replace("School", "Mail"))
    write_file("bad-export", sample_export.replace("School", "Gym"))
    expect run_command("bad-map export out")
      == refused(1, `bad-map: counting group "Mail" is listed twice`)
    expect run_command("map bad-export out")
      == refused(1, `bad-export: line 7 and 4 more: the mapping has no counting group "Gym"`)
    expect run_command("map absent out") == refused(2, "absent: no such file or folder")
    expect run_command("map export").exit_code == 2
    expect read_file("out/results.csv") is none
  })
}

test "neither an earlier run nor an input is replaced" with scenarios {
  with_tool(() => {
    expect run_command("map export out").exit_code == 0
    write_file("empty", empty_export)
    for target in ["out", "export"] {
      expect run_command("map empty {target}")
        == refused(3, "{target}: it already exists, and each run needs a new folder")
    }

    expect read_file("out/results.csv") == expected_results
    expect read_file("export") == sample_export
  })
}

test "a folder that someone else makes at any point in a run is left alone" with scenarios {
  with_tool(() => {
    last_operation = 120
    operation = each(1..=last_operation)
    (result, was_made) = sim.pause_at_file_operation(
      operation,
      1m,
      () => run_command("map export out"),
      _ => {
        if read_file("out/results.csv") is not none { return false }
        main_host().edit_disk(disk => { disk.folders["out"] = true })
        true
      },
    )

    if operation == last_operation { expect was_made is none }  // So no operation was left out.
    if was_made == true {
      expect result.exit_code == 3 and result.stderr.contains("already exists")
      expect read_file("out/results.csv") is none
    } else {
      expect result.exit_code == 0
    }
  })
}

test "a run that saved its files succeeds, even if nobody reads its summary" with scenarios {
  with_tool(() => {
    tool = start_command("map export out")
    tool.close_output()
    expect tool.wait_for_exit(1m) == 0
    expect tool.stderr().starts_with("county-results: the files were saved, but")
    expect read_file("out/results.csv") == expected_results
  })
}

test "whatever fails, a run's files appear together or not at all" with scenarios {
  with_tool(() => check_all_or_nothing("map export out"))
}

test "two runs into one folder don't mix their files" with scenarios {
  with_tool(() => {
    write_file("empty", empty_export)
    check_concurrent("map export out", "map empty out")
  })
}

test "a source with nothing but zeros hasn't reported" with scenarios {
  export = birch_export(["10,2,8,1,15", "0,0,0,0,0,0", "5,1,4,0,7", "6,0,3,0,4,2"])
  with_tool(birch_mapping, export, () => {
    expect_summary(
      "Birch: 5 of 6 units complete, 61 votes exported, 7 withheld",
      zeros_warning("1 source"),
    )
  })
}

test "votes on one ballot version don't confirm the group's zeros on another" with scenarios {
  export = birch_export(["10,2,8,1,15", "20,0,30,0,25,5", "0,0,0,0,0", "6,0,3,0,4,2"])
  with_tool(birch_mapping, export, () => {
    expect_summary(
      "Birch: 4 of 6 units complete, 94 votes exported, 37 withheld",
      zeros_warning("1 source"),
    )
  })
}

test "a vote in one contest confirms the source's zeros in another" with scenarios {
  export = birch_export(["0,0,0,0,15", "20,0,30,0,25,5", "5,1,4,0,7", "6,0,3,0,4,2"])
  with_tool(birch_mapping, export, () => {
    expect_summary("Birch: 6 of 6 units complete, 91 votes exported, 36 withheld")
  })
}

test "a vote that the state doesn't take confirms its source's zeros" with scenarios {
  export = birch_export(["10,2,8,1,15", "0,0,0,0,0,1", "0,0,0,1,0", "6,0,3,0,4,2"])
  with_tool(birch_mapping, export, () => {
    expect_summary("Birch: 6 of 6 units complete, 44 votes exported, 9 withheld")
  })
}

test "the reported column confirms a source with no votes" with scenarios {
  export = birch_export(
    ["10,2,8,1,15", "0,0,0,0,0,0", "5,1,4,0,7", "6,0,3,0,4,2"],
    has_reported_column: true,
  )
  with_tool(birch_mapping, export, () => {
    expect_summary("Birch: 6 of 6 units complete, 61 votes exported, 7 withheld")
  })
}

test "a blank doesn't confirm its source's zeros" with scenarios {
  export = birch_export(["0,0,0,0,", "20,0,30,0,25,5", "5,1,4,0,7", "6,0,3,0,4,2"])
  with_tool(birch_mapping, export, () => {
    expect_summary(
      "Birch: 4 of 6 units complete, 76 votes exported, 36 withheld",
      zeros_warning("1 source"),
    )
  })
}

test "an export of nothing but zeros completes no unit, and warns just once" with scenarios {
  export = birch_export(["0,0,0,0,0", "0,0,0,0,0,0", "0,0,0,0,0", "0,0,0,0,0,0"])
  with_tool(birch_mapping, export, () => {
    expect_summary(
      "Birch: 0 of 6 units complete, 0 votes exported, 0 withheld",
      zeros_warning("4 sources"),
    )
  })
}

test "the warning counts only the sources that had a zero, however it's written" with scenarios {
  export = birch_export([",,,,", "", "00", "6,0,3,0,4,2"])
  with_tool(birch_mapping, export, () => {
    expect_summary(
      "Birch: 1 of 6 units complete, 9 votes exported, 6 withheld",
      zeros_warning("1 source"),
    )
  })
}

test "a local contest isn't shown as final just because the state's units are" with scenarios {
  export = birch_export(
    ["10,2,8,1,15", "20,0,30,0,25,5", "5,1,4,0,7", "6,0,3,0"],
    has_reported_column: true,
  )
  with_tool(birch_mapping, export, () => {
    expect_summary("Birch: 6 of 6 units complete, 111 votes exported, 31 withheld")
    lines = squeezed_lines(saved_text("out/report.txt"))
    expect lines.has("Governor Reyes 44 44 0")
    expect lines.filter(line => line.starts_with("Levy")) == [
      "Levy Yes 25 so far 0 25",
      "Levy No 5 so far 0 5",
      "Levy Yes 25 so far",
      "Levy No 5 so far",
      "Levy, waiting for Mail (B)",
    ]
  })
}

const changes_header = "county,contest,unit,candidate,change,was,now,reason\n"

const sent_results = """
  county,contest,unit,status,candidate,votes
  Elm,GOV,P1:poll,complete,reyes,12
  Elm,GOV,P1:poll,complete,stone,8
  Elm,GOV,P1:mail+P2:mail,complete,reyes,12
  Elm,GOV,P1:mail+P2:mail,complete,stone,7
  Elm,GOV,P2:poll,complete,reyes,21
  Elm,GOV,P2:poll,complete,stone,0
  Elm,JDG,P1:poll,complete,kim,15
  Elm,JDG,P1:mail+P2:mail,complete,kim,9
  Elm,JDG,P2:poll,complete,kim,18

  """

fn sent_before_school() -> Text {
  sent_results
    .replace("P2:poll,complete,reyes,21", "P2:poll,unreported,reyes,")
    .replace("P2:poll,complete,stone,0", "P2:poll,unreported,stone,")
    .replace("P2:poll,complete,kim,18", "P2:poll,unreported,kim,")
}

fn export_after_school() -> Text { elm_export(["9,3,8,0,15", "20,1,0,0,18", "11,1,9,0,9"]) }
fn export_with_school_reset() -> Text { elm_export(["10,2,8,1,15", "0,0,0,0,0", "11,1,7,0,9"]) }

fn changes_section(folder: Str) -> Text {
  text = saved_text("{folder}/report.txt")
  text.cut_text("\n\nChanges since the earlier run\n").1 else panic("the report has that section")
}

test "a second run lists what's new or raised, and a third lists nothing" with scenarios {
  with_tool(elm_mapping, export_after_school(), sent_before_school(), () => {
    summary = "Elm: 6 of 6 units complete, 104 votes exported, 0 withheld\n"
    expect run_command("map export out --since sent") == CommandResult {
      stdout: "{summary}Since the earlier run: 3 new, 1 raised, 0 lowered, 0 withdrawn\n",
    }

    expect read_file("out/changes.csv") == changes_header + """
      Elm,GOV,P1:mail+P2:mail,stone,raised,7,9,
      Elm,GOV,P2:poll,reyes,new,,21,
      Elm,GOV,P2:poll,stone,new,,0,
      Elm,JDG,P2:poll,kim,new,,18,

      """

    expect changes_section("out").lines()
      == ["  GOV  reyes  24  45", "  GOV  stone  15  17", "  JDG  kim    24  42"]

    expect run_command("map export again --since out") == CommandResult {
      stdout: "{summary}Since the earlier run: 0 new, 0 raised, 0 lowered, 0 withdrawn\n",
    }

    expect read_file("again/changes.csv") == changes_header
    expect changes_section("again") == "  none\n"
  })
}

test "a setback with no reason is listed, and nothing is written" with scenarios {
  sent = sent_results.replace("kim,15", "kim,1500")
  with_tool(elm_mapping, export_with_school_reset(), sent, () => {
    expect_refusal("--since sent", 4, [
      "GOV in P2:poll, reyes: withdrawn from 21, with no reason",
      "GOV in P2:poll, stone: withdrawn from 0, with no reason",
      "JDG in P2:poll, kim: withdrawn from 18, with no reason",
      "JDG in P1:poll, kim: lowered from 1500 to 15, with no reason",
    ])
  })
}

test "an earlier run that's another county's, or can't be read, writes nothing" with scenarios {
  with_tool(elm_mapping, export_with_school_reset(), sent_results.replace("Elm", "Oak"), () => {
    expect_refusal("--since sent", 1, [
      `sent/results.csv: line 2 and 8 more: the county is "Oak", not "Elm"`,
    ])
    expect_refusal("--since absent", 2, ["absent/results.csv: no such file or folder"])
    write_file("sent/results.csv", [u8(0xff), '\n'])
    expect run_command("map export out --since sent").exit_code == 2
  })
}

test "whatever fails, changes.csv appears with the other files or not at all" with scenarios {
  with_tool(elm_mapping, export_after_school(), sent_before_school(), () => {
    check_all_or_nothing("map export out --since sent")
  })
}

const comparison_options = "--since sent --corrections why.csv"

fn write_corrections(rows: Str) {
  write_file("why.csv", "contest,precinct,method,reason\n{rows}")
}

test "one line explains a source's withdrawn figures in every contest" with scenarios {
  with_tool(elm_mapping, export_with_school_reset(), sent_results, () => {
    write_corrections(",P2,poll,Card reloaded\n")
    expect run_command("map export out {comparison_options}") == CommandResult {
      stdout: "Elm: 4 of 6 units complete, 63 votes exported, 1 withheld\n"
        + "Since the earlier run: 0 new, 0 raised, 0 lowered, 3 withdrawn\n",
      stderr: zeros_warning("1 source"),
    }

    expect read_file("out/changes.csv") == changes_header + """
      Elm,GOV,P2:poll,reyes,withdrawn,21,,Card reloaded
      Elm,GOV,P2:poll,stone,withdrawn,0,,Card reloaded
      Elm,JDG,P2:poll,kim,withdrawn,18,,Card reloaded

      """
  })
}

test "a reason for one setback doesn't let another through" with scenarios {
  export = elm_export(["10,2,6,1,15", "20,1,0,0,18", "11,1,7,0,8"])
  with_tool(elm_mapping, export, sent_results, () => {
    write_corrections(",P1,poll,Hand recount\n")
    expect_refusal(comparison_options, 4, [
      "JDG in P1:mail+P2:mail, kim: lowered from 9 to 8, with no reason",
    ])
  })
}

test "when a mapping joins two units, the old ones are withdrawn" with scenarios {
  apart = """
    county,contest,unit,status,candidate,votes
    Elm,GOV,P1:poll,complete,reyes,12
    Elm,GOV,P1:poll,complete,stone,8
    Elm,GOV,P1:mail,complete,reyes,6
    Elm,GOV,P1:mail,complete,stone,4
    Elm,GOV,P2:poll,complete,reyes,21
    Elm,GOV,P2:poll,complete,stone,0
    Elm,GOV,P2:mail,complete,reyes,6
    Elm,GOV,P2:mail,complete,stone,3
    Elm,JDG,P1:poll,complete,kim,15
    Elm,JDG,P1:mail,complete,kim,7
    Elm,JDG,P2:poll,complete,kim,18
    Elm,JDG,P2:mail,complete,kim,2

    """
  export = elm_export(["10,2,6,1,17", "20,1,0,0,18", "11,1,7,0,9"])
  with_tool(elm_mapping, export, apart, () => {
    write_corrections("GOV,P1,poll,Hand recount\n,,mail,\"Mixed, so counted together\"\n")
    expect run_command("map export out {comparison_options}") == CommandResult {
      stdout: "Elm: 6 of 6 units complete, 102 votes exported, 1 withheld\n"
        + "Since the earlier run: 3 new, 1 raised, 1 lowered, 6 withdrawn\n",
    }

    expect read_file("out/changes.csv") == changes_header + """
      Elm,GOV,P1:mail,reyes,withdrawn,6,,"Mixed, so counted together"
      Elm,GOV,P1:mail,stone,withdrawn,4,,"Mixed, so counted together"
      Elm,GOV,P2:mail,reyes,withdrawn,6,,"Mixed, so counted together"
      Elm,GOV,P2:mail,stone,withdrawn,3,,"Mixed, so counted together"
      Elm,JDG,P1:mail,kim,withdrawn,7,,"Mixed, so counted together"
      Elm,JDG,P2:mail,kim,withdrawn,2,,"Mixed, so counted together"
      Elm,GOV,P1:poll,stone,lowered,8,6,Hand recount
      Elm,GOV,P1:mail+P2:mail,reyes,new,,12,
      Elm,GOV,P1:mail+P2:mail,stone,new,,7,
      Elm,JDG,P1:poll,kim,raised,15,17,
      Elm,JDG,P1:mail+P2:mail,kim,new,,9,

      """
  })
}

test "a mistake in the corrections is refused, and outranks a setback" with scenarios {
  export = elm_export(["10,2,8,1,17", "20,1,0,0,18", "11,1,7,0,8"])
  with_tool(elm_mapping, export, sent_results, () => {
    unused = "it matches no lowered or withdrawn figure"
    write_corrections("JDG,P2,mail,Ballot rejected\nJDG,P1,poll,Hand recount\n")
    expect_refusal(comparison_options, 1, ["why.csv: line 3: {unused}"])
    write_corrections("GOV,,,Stale\n,P2,poll,Stale\n")
    expect_refusal(comparison_options, 1, [
      "why.csv: line 2: {unused}",
      "why.csv: line 3: {unused}",
    ])
    write_corrections("JDG,P2,mail, \n")
    expect_refusal(comparison_options, 1, ["why.csv: line 2: the reason is blank"])
  })
}

test "corrections need an earlier run, and a file that can be read" with scenarios {
  with_tool(elm_mapping, export_with_school_reset(), sent_results, () => {
    expect_refusal(comparison_options, 2, ["why.csv: no such file or folder"])
    write_corrections("")
    result = run_command("map export out --corrections why.csv")
    expect result.exit_code == 2 and result.stderr.contains("--corrections needs --since")
    write_file("why.csv", [u8(0xff), '\n'])
    expect run_command("map export out {comparison_options}").exit_code == 2
    expect read_file("out/results.csv") is none
  })
}

// Saves a run without the options, and leaves its inputs in place.
fn run_county(county: County, seed: u32, folder: Str) -> CommandResult {
  var rng = random.new(seed)
  write_file("map", county.mapping_json())
  write_file("export", generated_county.export_of(county.totals(edit rng), edit rng))
  run_command("map export {folder}")
}

// The only generated name that's another spelling is N0 with a space after it.
fn modeled_warnings(county: County) -> Text {
  var warned = Set<Int>(), warnings = ""
  for at, row in saved_text("export").lines() {
    [_, _, title, "N0 ", ..] = row.split(',').list() else continue
    contest = title.last_bytes(1).to_int() else panic("a title ends in its contest's number")
    if county.contests[contest].prefix_owner() != 0 and warned.add(contest) {
      warnings.add(spelling_warning(at + 1, "K{contest}", "N0 ", "N0"))
    }
  }

  warnings
}

// Runs the county since the run in sent/, with generated corrections.
fn expect_modeled_comparison(county: County, export_seed: u32, corrections_seed: u32) {
  plain = run_county(county, export_seed, "plain")
  (earlier, present) = (saved_text("sent/results.csv"), saved_text("plain/results.csv"))
  earlier_changes = read_file("sent/changes.csv") else ""
  var rng = random.new(corrections_seed)
  lines = comparison_model.random_lines(earlier, present, edit rng)
  write_file("why.csv", comparison_model.corrections_csv(lines))

  result = run_command("map export out {comparison_options}")
  match comparison_model.outcome(county, earlier, earlier_changes, present, lines) {
    :refused(exit_code, message_count) => {
      expect result.exit_code == exit_code and result.stderr.lines().size == message_count
      expect result.stdout == "" and read_file("out/results.csv") is none
    }
    :saved(changes_csv, summary, report_rows) => {
      expect result
        == CommandResult { stdout: "{plain.stdout}{summary}\n", stderr: modeled_warnings(county) }
      expect read_file("out/changes.csv") == changes_csv
      expect squeezed_lines(changes_section("out")) == report_rows
      expect read_file("out/results.csv") == present
      expect read_file("out/completeness.csv") == saved_text("plain/completeness.csv")
      expect saved_text("out/report.txt").starts_with(saved_text("plain/report.txt"))
    }
  }

  expect read_file("plain/changes.csv") is none
}

test "a comparison matches the model, and alters no other file" (
  county: County,
  remapped: County?,
  seeds: [u32; 3],
) with scenarios {
  with_tool(() => {
    _ = run_county(remapped else county, seeds[0], "sent")
    expect_modeled_comparison(county, seeds[1], seeds[2])
  })
}

test "a third run is refused just where it reuses a correction of the second" (
  county: County,
  remapped: County?,
  seed: u32,
) with scenarios {
  with_tool(() => {
    var rng = random.new(seed)
    seeds = List.filled_by(4, _ => u32(rng.below(1 << 32)))
    _ = run_county(remapped else county, seeds[0], "first")
    _ = run_county(county, seeds[1], "second")
    lines = comparison_model.sufficient_lines(
      saved_text("first/results.csv"),
      saved_text("second/results.csv"),
      edit rng,
    )
    write_file("why.csv", comparison_model.corrections_csv(lines))
    expect run_command("map export sent --since first --corrections why.csv").exit_code == 0
    expect_modeled_comparison(county, seeds[2], seeds[3])
  })
}

const write_in_export = """
  counting_group,ballot_version,contest,candidate,party,votes
  Hall,A,Governor,Reyes,DEM,9
  Hall,A,Governor,Reyes,WFP,3
  Hall,A,Governor,Stone,REP,8
  Hall,A,Governor,Write-in,,1
  Hall,A,Governor,Write-in: M. Mouse,,2
  Hall,A,Judge,Kim,,15
  School,A,Governor,Reyes,DEM,20
  School,A,Governor,Reyes,WFP,1
  School,A,Governor,Stone,REP,0
  School,A,Governor,Write-in,,0
  School,A,Judge,Kim,,18
  Mail,A,Governor,Reyes,DEM,11
  Mail,A,Governor,Reyes,WFP,1
  Mail,A,Governor,Stone,REP,9
  Mail,A,Governor,Write-in: M. Mouse,,1
  Mail,A,Governor,Write-in,,2
  Mail,A,Governor,Write-in: Nobody,,3
  Mail,A,Judge,Kim,,9

  """

const exported_write_ins = `{"name": "Write-in", "state_id": "scatter", "prefix": "Write-in: "}`

test "write-in rows are withheld if their candidate has no state id" with scenarios {
  with_tool(elm_mapping_with(withheld_write_ins), write_in_export, () => {
    expect_summary("Elm: 6 of 6 units complete, 104 votes exported, 9 withheld")
    expect has_saved_line("out/report.txt", "Governor Write-in 9 0 9")
  })
}

test "write-in rows are exported with their candidate's, and their names aren't" with scenarios {
  with_tool(elm_mapping_with(exported_write_ins), write_in_export, () => {
    expect_summary("Elm: 6 of 6 units complete, 113 votes exported, 0 withheld")
    expect has_saved_line("out/results.csv", "Elm,GOV,P1:mail+P2:mail,complete,scatter,6")
    for name in ["results.csv", "completeness.csv", "report.txt"] {
      expect not saved_text("out/{name}").contains("Mouse")
    }
  })
}

test "votes that move to a write-in's own row are no change" with scenarios {
  later = write_in_export
    .replace("Mouse,,1", "Mouse,,2")
    .replace("Write-in,,2", "Write-in,,0")
    .replace("Nobody,,3\n", "Nobody,,3\nMail,A,Governor,Write-in: Ann Ash,,1\n")
  with_tool(elm_mapping_with(exported_write_ins), write_in_export, () => {
    expect run_command("map export out").exit_code == 0
    write_file("later", later)
    expect run_command("map later again --since out") == CommandResult {
      stdout: "Elm: 6 of 6 units complete, 113 votes exported, 0 withheld\n"
        + "Since the earlier run: 0 new, 0 raised, 0 lowered, 0 withdrawn\n",
    }
  })
}

test "a certified write-in keeps their own figures" with scenarios {
  export = write_in_export
    .replace("Write-in: M. Mouse,,2", "Write-in: Lee,,4\nHall,A,Governor,Write-in: Leeds,,2")
    .replace("Write-in,,0\n", "Write-in,,0\nSchool,A,Governor,Write-in: Lee,,0\n")
    .replace("Mail,A,Governor,Write-in: M. Mouse,,1\n", "")
    .replace("Write-in,,2", "Write-in,,0")
    .replace("Nobody", "Lee")
  map = elm_mapping_with(withheld_write_ins + `, {"name": "Write-in: Lee", "state_id": "lee"}`)
  with_tool(map, export, () => {
    expect_summary("Elm: 6 of 6 units complete, 111 votes exported, 3 withheld")
    expect has_saved_line("out/results.csv", "Elm,GOV,P1:poll,complete,lee,4")
  })
}

test "a name that no prefix takes, or a write-in with a party, stops the run" with scenarios {
  (row, lacking) = each(
    ("Governor,write-in: Goofy,", `candidate "write-in: Goofy" in "Governor"`),
    ("Judge,Write-in: Goofy,", `candidate "Write-in: Goofy" in "Judge"`),
    ("Governor,Write-in: Goofy,DEM", `party "DEM" for "Write-in: Goofy" in "Governor"`),
  )
  with_tool(elm_mapping_with(withheld_write_ins), "{write_in_export}School,A,{row},1\n", () => {
    expect_refusal("", 1, ["export: line 20: the mapping has no {lacking}"])
  })
}

test "two prefixes in one contest stop the run" with scenarios {
  map = elm_mapping_with(withheld_write_ins + `, {"name": "Other", "prefix": "Other: "}`)
  with_tool(map, write_in_export, () => {
    expect_refusal("", 1, [`map: in contest "Governor", only one candidate can have a prefix`])
  })
}

test "a unit waits for its candidate's own row, and for a blank write-in row" with scenarios {
  export = each(
    write_in_export.replace("Hall,A,Governor,Write-in,,1\n", ""),
    write_in_export.replace("Write-in,,1", "Write-in,,2").replace("Mouse,,2", "Mouse,,"),
  )
  with_tool(elm_mapping_with(exported_write_ins), export, () => {
    expect_summary("Elm: 5 of 6 units complete, 90 votes exported, 22 withheld")
    expect has_saved_line("out/results.csv", "Elm,GOV,P1:poll,partial,scatter,")
    expect has_saved_line("out/report.txt", "Write-in 2 so far")
  })
}

test "a write-in row confirms its source's zeros only if it has a vote" with scenarios {
  votes = each(0, 1)
  zeros = write_in_export
    .replace(",20\n", ",0\n")
    .replace(",18\n", ",0\n")
    .replace("School,A,Governor,Reyes,WFP,1", "School,A,Governor,Reyes,WFP,0")
  export = "{zeros}School,A,Governor,Write-in: Goofy,,{votes}\n"
  with_tool(elm_mapping_with(exported_write_ins), export, () => {
    if votes == 0 {
      expect_summary(
        "Elm: 4 of 6 units complete, 74 votes exported, 0 withheld",
        zeros_warning("1 source"),
      )
    } else {
      expect_summary("Elm: 6 of 6 units complete, 75 votes exported, 0 withheld")
    }
  })
}

test "a precinct that's left off a group doesn't give its votes to its neighbor" with scenarios {
  with_tool(() => {
    write_file("map", sample_mapping.replace(`["P1", "P2", "P3"] }`, `["P1", "P3"] }`))
    expect_refusal("", 1, ["map: left_out has to name each cell that no group covers: P2:mail"])
  })
}

test "a cell that the mapping means to leave out is in no unit, and is reported" with scenarios {
  mail_only = elm_mapping
    .replace(`{"name": "School", "methods": ["poll"], "precincts": ["P2"]},`, "")
    .replace(`"Elm",`, `"Elm", "left_out": ["P2:poll"],`)
  export = elm_export(["9,3,8,0,15", "20,1,0,0,18", "11,1,9,0,9"])
  rows = export.lines().filter(row => not row.starts_with("School"))
  with_tool(mail_only, "{rows.join("\n")}\n", () => {
    expect_summary("Elm: 4 of 4 units complete, 65 votes exported, 0 withheld")
    expect saved_text("out/report.txt").ends_with("no source covers\n  P2:poll\n")
  })
}

const already_used = "that reason was already used for a setback there, in the earlier run"

test "last night's reason doesn't excuse tonight's mistake" with scenarios {
  with_tool(() => {
    expect run_command("map export first").exit_code == 0
    write_file("export", second_export)
    write_file("why.csv", second_corrections)
    expect run_command("map export sent --since first --corrections why.csv").exit_code == 0
    write_file("export", second_export.replace("REP,190", "REP,19"))
    expect_refusal(comparison_options, 1, ["why.csv: line 2: {already_used}"])
  })
}

const sent_changes = changes_header + "Elm,GOV,P1:poll,reyes,lowered,14,12,Hand recount\n"

test "a used reason is refused, but another wording or place is accepted" with scenarios {
  sent = sent_results.replace("stone,7", "stone,9")
  export = elm_export(["9,3,7,0,15", "19,1,0,0,18", "11,1,9,0,9"])
  with_tool(elm_mapping, export, sent, () => {
    write_file("sent/changes.csv", sent_changes)
    write_corrections("GOV,P1,poll,Hand recount\n")
    expect_refusal(comparison_options, 1, ["why.csv: line 2: {already_used}"])
    write_corrections("GOV,P1,poll,Recount by the board\nGOV,P2,poll,Hand recount\n")
    expect run_command("map export out {comparison_options}") == CommandResult {
      stdout: "Elm: 6 of 6 units complete, 102 votes exported, 0 withheld\n"
        + "Since the earlier run: 0 new, 0 raised, 2 lowered, 0 withdrawn\n",
    }
  })
}

test "a damaged changes.csv outranks a setback, but is only read with corrections" with scenarios {
  with_tool(elm_mapping, export_with_school_reset(), sent_results, () => {
    write_corrections("")
    write_file("sent/changes.csv", sent_changes.replace("Elm", "Oak"))
    expect_refusal(comparison_options, 1, [
      `sent/changes.csv: line 2: the county is "Oak", not "Elm"`,
    ])
    expect run_command("map export out --since sent").exit_code == 4
    write_file("sent/changes.csv", [u8(0xff), '\n'])
    expect run_command("map export out {comparison_options}").exit_code == 2
    expect run_command("map export out --since sent").exit_code == 4
  })
}

const certified_lee = `{"name": "Write-in: Lee", "state_id": "lee", "zero_if_missing": true}`

fn write_mapping_with_lee() {
  candidates = "{withheld_write_ins}, {certified_lee}"
  write_file("map", sample_mapping.replace(`{ "name": "Write-in" }`, candidates))
}

test "a certified write-in who has a row in just one source holds back no unit" with scenarios {
  with_tool(() => {
    write_mapping_with_lee()
    write_file("export", "{sample_export}Town Hall,A,Governor,Write-in: Lee,,4,yes\n")
    expect run_command("map export out") == CommandResult {
      stdout: "Alder: 5 of 8 units complete, 1,969 votes exported, 449 withheld\n",
    }

    expect saved_text("out/results.csv").lines().filter(row => row.contains(",lee,")) == [
      "Alder,GOV,P1:poll,complete,lee,4",
      "Alder,GOV,P1:mail+P2:mail,complete,lee,0",
      "Alder,GOV,P2:poll,unreported,lee,",
      "Alder,GOV,P3:poll,complete,lee,0",
      "Alder,GOV,P3:mail,partial,lee,",
    ]
  })
}

// Hall has 4 votes for Lee, School has no row, and Mail has a blank.
fn export_with_lee() -> Text {
  write_in_export
    .replace("Write-in: M. Mouse,,2", "Write-in: Lee,,4")
    .replace("Mail,A,Governor,Write-in: M. Mouse,,1\n", "")
    .replace("Nobody,,3", "Lee,,")
}

test "a certified write-in's missing row is 0, but their blank one isn't" with scenarios {
  with_tool(elm_mapping_with("{withheld_write_ins}, {certified_lee}"), export_with_lee(), () => {
    expect_summary("Elm: 5 of 6 units complete, 87 votes exported, 24 withheld")
    expect has_saved_line("out/results.csv", "Elm,GOV,P2:poll,complete,lee,0")
    expect has_saved_line("out/results.csv", "Elm,GOV,P1:mail+P2:mail,partial,lee,")
  })
}

test "a certified write-in doesn't lose votes to another spelling in silence" with scenarios {
  rows = "Town Hall,A,Governor,Write-in: Lee,,4,yes\nTown Hall,A,Governor,Write-in: lee,,7,yes\n"
  with_tool(() => {
    write_mapping_with_lee()
    write_file("export", sample_export + rows)
    expect run_command("map export out") == CommandResult {
      stdout: "Alder: 5 of 8 units complete, 1,969 votes exported, 456 withheld\n",
      stderr: spelling_warning(30, "Governor", "Write-in: lee", "Write-in: Lee"),
    }

    expect has_saved_line("out/results.csv", "Alder,GOV,P1:poll,complete,lee,4")
  })
}

test "a spelling is warned of only once the files are saved" with scenarios {
  export = export_with_lee()
    .replace("Lee,,4\n", "Lee,,4\nHall,A,Governor,Write-in: LEE,,7\n")
    .replace("Write-in,,0\n", "Write-in,,0\nSchool,A,Governor,Write-in: Lee,,0\n")
    .replace("Lee,,\n", "Lee,,0\n")
  map = elm_mapping_with(withheld_write_ins + `, {"name": "Write-in: Lee", "state_id": "lee"}`)
  with_tool(map, export, () => {
    expect_summary(
      "Elm: 6 of 6 units complete, 108 votes exported, 10 withheld",
      spelling_warning(7, "Governor", "Write-in: LEE", "Write-in: Lee"),
    )
    expect run_command("map export out")
      == refused(3, "out: it already exists, and each run needs a new folder")
  })
}

// Each list has one person's spellings. The first is the one that a mapping would list.
const ways_to_spell: List<List<Text>> = [
  ["W: Lee", "W: lee", "W:  Lee", "W: L E E ", "W: Lee\u{a0}"],
  ["W: Núñez", "W: NÚÑEZ", "W: núñez", "W: Nu\u{301}n\u{303}ez"],
  ["W: Van Strauß", "W: VanStrauß", "W: VAN STRAUSS"],
  ["W: Yılmaz", "W: YILMAZ"],
  ["W: Nunez", "W: NUNEZ"],
  ["W: Lee.", "W: LEE."],
  ["W: Other", "W: OTHER"],
]

// Both contests give their prefix to the last person.
const listed_people: List<(Text, List<Size>)> = [("Governor", [0, 1, 3]), ("Assembly 7", [2, 0])]

fn mapping_with_people() -> Text {
  candidates = listed_people.map(((_, people)) => {
    listed = people.map(person => "\{\"name\": \"{ways_to_spell[person][0]}\"}")
    `{"name": "W: Other", "prefix": "W: "}, ` + listed.join(", ")
  })

  sample_mapping
    .replace(`{ "name": "Write-in" }`, `{ "name": "Write-in" }, ` + candidates[0])
    .replace(`[{ "name": "Okafor`, "[{candidates[1]}, " + `{ "name": "Okafor`)
}

test "each other spelling of a listed name is warned of once, and no other name is" (seed: u32)
    with scenarios {
  var rng = random.new(seed), export = copy sample_export
  var rows = Set<(Text, Text, Text)>(), warned = Set<(Text, Text)>(), stderr = ""
  for _ in 0..rng.below(60) {
    group = ["Town Hall", "School", "Mail"][rng.below(3)]
    (contest, people) = listed_people[rng.below(2)]
    person = rng.below(ways_to_spell.size)
    name = ways_to_spell[person][rng.below(ways_to_spell[person].size)]
    if not rows.add((group, contest, name)) { continue }

    title = if contest == "Governor" and rng.below(2) == 0 {
      "Governor (Vote for 1)"
    } else {
      contest
    }

    export.add("{group},A,{title},{name},,{["7,yes", "0,yes", ",yes", "7,no"][rng.below(4)]}\n")
    listed = ways_to_spell[person][0]
    if people.has(person) and name != listed and warned.add((contest, name)) {
      stderr.add(spelling_warning(export.count("\n"), contest, name, listed))
    }
  }

  with_tool(() => {
    write_file("map", mapping_with_people())
    write_file("export", export)
    result = run_command("map export out")
    expect result.exit_code == 0 and result.stderr == stderr
  })
}

test "a spelling with a line break is still warned of in one line" with scenarios {
  with_tool(() => {
    write_mapping_with_lee()
    write_file("export", "{sample_export}Town Hall,A,Governor,\"Write-in: \nLee\",,7,yes\n")
    expect run_command("map export out").stderr
      == spelling_warning(29, "Governor", `Write-in: \x0aLee`, "Write-in: Lee")
  })
}

test "an earlier results.csv that has lost rows doesn't hide a setback" with scenarios {
  with_tool(() => {
    write_file("sent/results.csv", expected_results.lines()[..4].join("\n") + "\n")
    write_file("export", sample_export.replace("REP,205", "REP,20"))
    expect_refusal("--since sent", 1, [
      "sent/results.csv: line 4: GOV in P1:mail+P2:mail has no row for stone, but another unit has",
    ])
  })
}

test "an earlier unit has every candidate, and one status" with scenarios {
  (sent, problem) = each(
    (sent_results.lines()[..4].join("\n") + "\n", "has no row for stone, but another unit has"),
    (sent_results.replace("complete,stone,7", "partial,stone,"), "has rows that differ in status"),
  )
  export = elm_export(["9,3,8,0,15", "20,1,0,0,18", "11,1,2,0,9"])
  with_tool(elm_mapping, export, sent, () => {
    expect_refusal("--since sent", 1, [
      "sent/results.csv: line 4: GOV in P1:mail+P2:mail {problem}",
    ])
  })
}
