import ./corrections { Correction, Reason, Scope }
import ./figures { FigureId }

const header = "county,contest,unit,candidate,change,was,now,reason\n"

fn problems_in(text: Str) -> List<Text> {
  _ = parse(text, "Elm") catch e { return e.messages }
  []
}

fn id_in(unit: Str) -> FigureId { FigureId { contest: "GOV", unit, candidate: "reyes" } }

test "each setback has its reason, and no other change has one" {
  rows = `
    Elm,GOV,P1:mail+P2:mail,reyes,withdrawn,0,,"Mixed, so counted together"
    Elm,GOV,P1:poll,reyes,new,,0,
    Elm,GOV,P2:poll,reyes,raised,1,2,
    Elm,GOV,P3:poll,reyes,lowered,2,1, Recount
    `
  text = "{header}{rows}\n"
  expect parse(each(text, "\u{feff}{text}\n".replace("\n", "\r\n")), "Elm") == [
    UsedReason { id: id_in("P1:mail+P2:mail"), reason: "Mixed, so counted together" },
    UsedReason { id: id_in("P3:poll"), reason: " Recount" },
  ]
  expect parse(header, "Elm").is_empty()
}

fn expect_read_back(reason: Reason) {
  anywhere = Correction { line: 2, scope: Scope { contest: "", precinct: "", method: "" }, reason }
  compared = Comparison(Map.of_pairs([(id_in("P1:poll"), 1)]), Map(), [anywhere], [])
  expect parse(write(compared, "Elm"), "Elm") == [UsedReason { id: id_in("P1:poll"), reason }]
}

test "any reason that's saved is read back as it was given" (reason: Reason) {
  expect_read_back(reason)
}

test "so is one with quotes, line breaks or a formula" {
  expect_read_back(Reason(each(`"Lost", then found `, "a\nb", "a\r\n\r\nb\r", "=1+1", "\u{feff}a")))
}

test "the header has to be the program's own" {
  text = each("", header.replace(",reason", ""), header.replace("was,now", "now,was"))
  expect problems_in(text) == ["line 1: the header isn't {header.trim()}"]
}

test "a row that the program couldn't have written is refused" {
  (row, problem) = each(
    ("Oak,GOV,P1:poll,reyes,new,,1,", `the county is "Oak", not "Elm"`),
    ("Elm,,P1:poll,reyes,new,,1,", `"" isn't a state id`),
    ("Elm,GOV,P1,reyes,lowered,2,1,Recount", `"P1" isn't a unit's name`),
    ("Elm,GOV,P1:poll,reyes,lowered,2,-1,Recount", `"-1" isn't a number of votes`),
    ("Elm,GOV,P1:poll,reyes,lowered,2,2,Recount", "was and now are the same"),
    ("Elm,GOV,P1:poll,reyes,new,,,", "was and now are the same"),
    ("Elm,GOV,P1:poll,reyes,raised,2,1,", `by was and now, the change is lowered, not "raised"`),
    ("Elm,GOV,P1:poll,reyes,New,,1,", `by was and now, the change is new, not "New"`),
    ("Elm,GOV,P1:poll,reyes,withdrawn,2,, ", "the reason is blank"),
    ("Elm,GOV,P1:poll,reyes,raised,1,2,Recount", "a figure that's raised can't have a reason"),
  )
  expect problems_in("{header}{row}\n") == ["line 2: {problem}"]
}

test "a row that isn't valid CSV, or has no line ending, is refused" {
  problems = problems_in("{header}Elm,GOV,P1:poll,reyes,lowered,2,1{each("\n", ",a,b\n", ",Reco")}")
  expect problems.size == 1 and problems[0].contains("line 2")
}
