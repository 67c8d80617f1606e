// Comparing a run with an earlier one, by --since.
import server/scenarios { CommandResult, check_all_or_nothing, read_file, run_command, write_file }
import ./counties { elm_export, elm_mapping, expected_results, sample_export }
import ./earlier_run { changes_header, changes_section, export_with_school_reset, sent_results }
import ./helpers { expect_refusal, with_tool }

fn export_after_school() -> Text { elm_export(["9,3,8,0,15", "20,1,0,0,18", "11,1,9,0,9"]) }

fn sent_before_school() -> Text {
  sent_results
    .replace("P2:poll,complete,reyes,21", "P2:poll,unreported,reyes,")
    .replace("P2:poll,complete,stone,0", "P2:poll,unreported,stone,")
    .replace("P2:poll,complete,kim,18", "P2:poll,unreported,kim,")
}

test "a second run lists what's new or raised, and a third lists nothing" with scenarios {
  with_tool(elm_mapping, export_after_school(), sent_before_school(), () => {
    summary = "Elm: 6 of 6 units complete, 104 votes exported, 0 withheld\n"
    expect run_command("map export out --since sent") == CommandResult {
      stdout: "{summary}Since the earlier run: 3 new, 1 raised, 0 lowered, 0 withdrawn\n",
    }

    expect read_file("out/changes.csv") == changes_header + """
      Elm,GOV,P1:mail+P2:mail,stone,raised,7,9,
      Elm,GOV,P2:poll,reyes,new,,21,
      Elm,GOV,P2:poll,stone,new,,0,
      Elm,JDG,P2:poll,kim,new,,18,

      """

    expect changes_section("out").lines()
      == ["  GOV  reyes  24  45", "  GOV  stone  15  17", "  JDG  kim    24  42"]

    expect run_command("map export again --since out") == CommandResult {
      stdout: "{summary}Since the earlier run: 0 new, 0 raised, 0 lowered, 0 withdrawn\n",
    }

    expect read_file("again/changes.csv") == changes_header
    expect changes_section("again") == "  none\n"
  })
}

test "a setback with no reason is listed, and nothing is written" with scenarios {
  sent = sent_results.replace("kim,15", "kim,1500")
  with_tool(elm_mapping, export_with_school_reset(), sent, () => {
    expect_refusal("--since sent", 4, [
      "GOV in P2:poll, reyes: withdrawn from 21, with no reason",
      "GOV in P2:poll, stone: withdrawn from 0, with no reason",
      "JDG in P2:poll, kim: withdrawn from 18, with no reason",
      "JDG in P1:poll, kim: lowered from 1500 to 15, with no reason",
    ])
  })
}

test "whatever fails, changes.csv appears with the other files or not at all" with scenarios {
  with_tool(elm_mapping, export_after_school(), sent_before_school(), () => {
    check_all_or_nothing("map export out --since sent")
  })
}

test "an earlier run that's another county's, or can't be read, writes nothing" with scenarios {
  with_tool(elm_mapping, export_with_school_reset(), sent_results.replace("Elm", "Oak"), () => {
    expect_refusal("--since sent", 1, [
      `sent/results.csv: line 2 and 8 more: the county is "Oak", not "Elm"`,
    ])
    expect_refusal("--since absent", 2, ["absent/results.csv: no such file or folder"])
    write_file("sent/results.csv", [u8(0xff), '\n'])
    expect run_command("map export out --since sent").exit_code == 2
  })
}

test "an earlier results.csv that has lost rows doesn't hide a setback" with scenarios {
  with_tool(() => {
    write_file("sent/results.csv", expected_results.lines()[..4].join("\n") + "\n")
    write_file("export", sample_export.replace("REP,205", "REP,20"))
    expect_refusal("--since sent", 1, [
      "sent/results.csv: line 4: GOV in P1:mail+P2:mail has no row for stone, but another unit has",
    ])
  })
}

test "an earlier unit has every candidate, and one status" with scenarios {
  (sent, problem) = each(
    (sent_results.lines()[..4].join("\n") + "\n", "has no row for stone, but another unit has"),
    (sent_results.replace("complete,stone,7", "partial,stone,"), "has rows that differ in status"),
  )
  export = elm_export(["9,3,8,0,15", "20,1,0,0,18", "11,1,2,0,9"])
  with_tool(elm_mapping, export, sent, () => {
    expect_refusal("--since sent", 1, [
      "sent/results.csv: line 4: GOV in P1:mail+P2:mail {problem}",
    ])
  })
}
