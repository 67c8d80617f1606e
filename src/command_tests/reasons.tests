// Giving the reasons for setbacks, by --corrections.
import server/scenarios { CommandResult, read_file, run_command, write_file }
import ./counties { elm_export, elm_mapping }
import ./earlier_run {
  changes_header, comparison_options, export_with_school_reset, sent_results, write_corrections,
}
import ./helpers { expect_refusal, with_tool, zeros_warning }

const second_export: Str = embed "../../example/second-run/export.csv"
const second_corrections: Str = embed "../../example/second-run/corrections.csv"
const already_used = "that reason was already used for a setback there, in the earlier run"
const sent_changes = changes_header + "Elm,GOV,P1:poll,reyes,lowered,14,12,Hand recount\n"

test "one line explains a source's withdrawn figures in every contest" with scenarios {
  with_tool(elm_mapping, export_with_school_reset(), sent_results, () => {
    write_corrections(",P2,poll,Card reloaded\n")
    expect run_command("map export out {comparison_options}") == CommandResult {
      stdout: "Elm: 4 of 6 units complete, 63 votes exported, 1 withheld\n"
        + "Since the earlier run: 0 new, 0 raised, 0 lowered, 3 withdrawn\n",
      stderr: zeros_warning("1 source"),
    }

    expect read_file("out/changes.csv") == changes_header + """
      Elm,GOV,P2:poll,reyes,withdrawn,21,,Card reloaded
      Elm,GOV,P2:poll,stone,withdrawn,0,,Card reloaded
      Elm,JDG,P2:poll,kim,withdrawn,18,,Card reloaded

      """
  })
}

test "a reason for one setback doesn't let another through" with scenarios {
  export = elm_export(["10,2,6,1,15", "20,1,0,0,18", "11,1,7,0,8"])
  with_tool(elm_mapping, export, sent_results, () => {
    write_corrections(",P1,poll,Hand recount\n")
    expect_refusal(comparison_options, 4, [
      "JDG in P1:mail+P2:mail, kim: lowered from 9 to 8, with no reason",
    ])
  })
}

test "when a mapping joins two units, the old ones are withdrawn" with scenarios {
  apart = """
    county,contest,unit,status,candidate,votes
    Elm,GOV,P1:poll,complete,reyes,12
    Elm,GOV,P1:poll,complete,stone,8
    Elm,GOV,P1:mail,complete,reyes,6
    Elm,GOV,P1:mail,complete,stone,4
    Elm,GOV,P2:poll,complete,reyes,21
    Elm,GOV,P2:poll,complete,stone,0
    Elm,GOV,P2:mail,complete,reyes,6
    Elm,GOV,P2:mail,complete,stone,3
    Elm,JDG,P1:poll,complete,kim,15
    Elm,JDG,P1:mail,complete,kim,7
    Elm,JDG,P2:poll,complete,kim,18
    Elm,JDG,P2:mail,complete,kim,2

    """
  export = elm_export(["10,2,6,1,17", "20,1,0,0,18", "11,1,7,0,9"])
  with_tool(elm_mapping, export, apart, () => {
    write_corrections("GOV,P1,poll,Hand recount\n,,mail,\"Mixed, so counted together\"\n")
    expect run_command("map export out {comparison_options}") == CommandResult {
      stdout: "Elm: 6 of 6 units complete, 102 votes exported, 1 withheld\n"
        + "Since the earlier run: 3 new, 1 raised, 1 lowered, 6 withdrawn\n",
    }

    expect read_file("out/changes.csv") == changes_header + """
      Elm,GOV,P1:mail,reyes,withdrawn,6,,"Mixed, so counted together"
      Elm,GOV,P1:mail,stone,withdrawn,4,,"Mixed, so counted together"
      Elm,GOV,P2:mail,reyes,withdrawn,6,,"Mixed, so counted together"
      Elm,GOV,P2:mail,stone,withdrawn,3,,"Mixed, so counted together"
      Elm,JDG,P1:mail,kim,withdrawn,7,,"Mixed, so counted together"
      Elm,JDG,P2:mail,kim,withdrawn,2,,"Mixed, so counted together"
      Elm,GOV,P1:poll,stone,lowered,8,6,Hand recount
      Elm,GOV,P1:mail+P2:mail,reyes,new,,12,
      Elm,GOV,P1:mail+P2:mail,stone,new,,7,
      Elm,JDG,P1:poll,kim,raised,15,17,
      Elm,JDG,P1:mail+P2:mail,kim,new,,9,

      """
  })
}

test "a mistake in the corrections is refused, and outranks a setback" with scenarios {
  export = elm_export(["10,2,8,1,17", "20,1,0,0,18", "11,1,7,0,8"])
  with_tool(elm_mapping, export, sent_results, () => {
    unused = "it matches no lowered or withdrawn figure"
    write_corrections("JDG,P2,mail,Ballot rejected\nJDG,P1,poll,Hand recount\n")
    expect_refusal(comparison_options, 1, ["why.csv: line 3: {unused}"])
    write_corrections("GOV,,,Stale\n,P2,poll,Stale\n")
    expect_refusal(comparison_options, 1, [
      "why.csv: line 2: {unused}",
      "why.csv: line 3: {unused}",
    ])
    write_corrections("JDG,P2,mail, \n")
    expect_refusal(comparison_options, 1, ["why.csv: line 2: the reason is blank"])
  })
}

test "corrections need an earlier run, and a file that can be read" with scenarios {
  with_tool(elm_mapping, export_with_school_reset(), sent_results, () => {
    expect_refusal(comparison_options, 2, ["why.csv: no such file or folder"])
    write_corrections("")
    result = run_command("map export out --corrections why.csv")
    expect result.exit_code == 2 and result.stderr.contains("--corrections needs --since")
    write_file("why.csv", [u8(0xff), '\n'])
    expect run_command("map export out {comparison_options}").exit_code == 2
    expect read_file("out/results.csv") is none
  })
}

test "last night's reason doesn't excuse tonight's mistake" with scenarios {
  with_tool(() => {
    expect run_command("map export first").exit_code == 0
    write_file("export", second_export)
    write_file("why.csv", second_corrections)
    expect run_command("map export sent --since first --corrections why.csv").exit_code == 0
    write_file("export", second_export.replace("REP,190", "REP,19"))
    expect_refusal(comparison_options, 1, ["why.csv: line 2: {already_used}"])
  })
}

test "a used reason is refused, but another wording or place is accepted" with scenarios {
  sent = sent_results.replace("stone,7", "stone,9")
  export = elm_export(["9,3,7,0,15", "19,1,0,0,18", "11,1,9,0,9"])
  with_tool(elm_mapping, export, sent, () => {
    write_file("sent/changes.csv", sent_changes)
    write_corrections("GOV,P1,poll,Hand recount\n")
    expect_refusal(comparison_options, 1, ["why.csv: line 2: {already_used}"])
    write_corrections("GOV,P1,poll,Recount by the board\nGOV,P2,poll,Hand recount\n")
    expect run_command("map export out {comparison_options}") == CommandResult {
      stdout: "Elm: 6 of 6 units complete, 102 votes exported, 0 withheld\n"
        + "Since the earlier run: 0 new, 0 raised, 2 lowered, 0 withdrawn\n",
    }
  })
}

test "a damaged changes.csv outranks a setback, but is only read with corrections" with scenarios {
  with_tool(elm_mapping, export_with_school_reset(), sent_results, () => {
    write_corrections("")
    write_file("sent/changes.csv", sent_changes.replace("Elm", "Oak"))
    expect_refusal(comparison_options, 1, [
      `sent/changes.csv: line 2: the county is "Oak", not "Elm"`,
    ])
    expect run_command("map export out --since sent").exit_code == 4
    write_file("sent/changes.csv", [u8(0xff), '\n'])
    expect run_command("map export out {comparison_options}").exit_code == 2
    expect run_command("map export out --since sent").exit_code == 4
  })
}

test "a cut changes.csv stops only a run with corrections, even if there are none" with scenarios {
  shuffled = """
    county,contest,unit,status,candidate,votes
    Elm,JDG,P2:poll,unreported,kim,
    Elm,GOV,P1:poll,complete,stone,8
    Elm,GOV,P2:poll,unreported,reyes,
    Elm,JDG,P1:poll,complete,kim,15
    Elm,GOV,P1:mail+P2:mail,complete,reyes,12
    Elm,GOV,P1:poll,complete,reyes,12
    Elm,JDG,P1:mail+P2:mail,complete,kim,8
    Elm,GOV,P2:poll,unreported,stone,
    Elm,GOV,P1:mail+P2:mail,complete,stone,7

    """
  with_tool(elm_mapping, elm_export(["9,3,8,0,15", "20,1,0,0,18", "11,1,9,0,9"]), shuffled, () => {
    write_file("sent/changes.csv", sent_changes.trim_suffix("ount\n"))
    expect run_command("map export plain --since sent") == CommandResult {
      stdout: "Elm: 6 of 6 units complete, 104 votes exported, 0 withheld\n"
        + "Since the earlier run: 3 new, 2 raised, 0 lowered, 0 withdrawn\n",
    }

    write_corrections("")
    expect_refusal(comparison_options, 1, [
      "sent/changes.csv: line 2: there's no line ending, so the file may have been cut short",
    ])
  })
}
