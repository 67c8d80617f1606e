// Cells that no counting group covers.
import server/scenarios { write_file }
import ./counties { elm_export, elm_mapping, sample_mapping }
import ./helpers { expect_refusal, expect_summary, saved_text, with_tool }

test "a precinct that's left off a group doesn't give its votes to its neighbor" with scenarios {
  with_tool(() => {
    write_file("map", sample_mapping.replace(`["P1", "P2", "P3"] }`, `["P1", "P3"] }`))
    expect_refusal("", 1, ["map: left_out has to name each cell that no group covers: P2:mail"])
  })
}

test "a cell that the mapping means to leave out is in no unit, and is reported" with scenarios {
  mail_only = elm_mapping
    .replace(`{"name": "School", "methods": ["poll"], "precincts": ["P2"]},`, "")
    .replace(`"Elm",`, `"Elm", "left_out": ["P2:poll"],`)
  export = elm_export(["9,3,8,0,15", "20,1,0,0,18", "11,1,9,0,9"])
  rows = export.lines().filter(row => not row.starts_with("School"))
  with_tool(mail_only, "{rows.join("\n")}\n", () => {
    expect_summary("Elm: 4 of 4 units complete, 65 votes exported, 0 withheld")
    expect saved_text("out/report.txt").ends_with("no source covers\n  P2:poll\n")
  })
}

test "a cell that a group covers can't be left out" with scenarios {
  map = elm_mapping.replace(`"Elm",`, `"Elm", "left_out": ["P2:poll"],`)
  with_tool(map, elm_export(["9,3,8,0,15", "20,1,0,0,18", "11,1,9,0,9"]), () => {
    expect_refusal("", 1, [`map: left_out lists "P2:poll", which isn't an uncovered cell`])
  })
}
