const header = "contest,precinct,method,reason\n"

fn problems_in(text: Str) -> List<Text> {
  _ = parse(text) catch e { return e.messages }
  []
}

fn change_in(unit: Str, was: Size?, now: Size?) -> Change {
  Change { id: FigureId { contest: "GOV", unit, candidate: "reyes" }, was, now }
}

fn is_match(scope: Str) -> Bool {
  explained = explain([change_in("P1:poll+P2:mail", 2, 1)], parse("{header}{scope},Recount\n"))
  expect explained.unused.is_empty() == (explained.reasons == ["Recount"])
  explained.unused.is_empty()
}

test "columns are found by name, and a reason is kept as it's written" {
  text = "\u{feff}reason,method,precinct,contest\r\n\r\n\" Lost, then \"\"found\"\"\",mail,,GOV\r\n"
  scope = Scope { contest: "GOV", precinct: "", method: "mail" }
  expect parse(text) == [Correction { line: 3, scope, reason: ` Lost, then "found"` }]
}

test "a wrong header is refused" {
  expect problems_in(header.replace("method", "Method"))
    == [`line 1: there's no column "method"`, `line 1: unknown column "Method"`]
  expect problems_in("").size == 4
  expect problems_in(header.replace("reason", "reason,reason"))[0].contains("line 1")
}

test "a reason can't be empty or only spaces" {
  expect problems_in("{header},,,Recount\nGOV,P1,poll,{each("", "  ", "\t", "\u{a0}")}\n")
    == ["line 3: the reason is blank"]
}

test "a row that isn't valid CSV, or has no line ending, is refused" {
  damaged = each("GOV,P1,Recount\n", "GOV,P1,poll,Lost, found\n", "GOV,P1,poll,Reco")
  problems = problems_in("{header},,,Recount\n{damaged}")
  expect problems.size == 1 and problems[0].contains("line 3")
}

test "a line matches by its contest and any one cell, and a blank matches anything" {
  expect is_match("{each("GOV", "")},{each("P1,poll", "P2,mail", "P2,", ",poll", ",")}")
}

test "a line doesn't match by halves of two cells, or by a name that's only similar" {
  expect not is_match(
    each(",P1,mail", ",P2,poll", "JDG,,", "gov,,", " ,,", ",P,", ",P1:poll,", ",poll,P1")
  )
}

test "the first matching line gives the reason, and the later ones aren't unused" {
  corrections = parse("{header},,mail,First\nGOV,P1,poll,Second\n,,mail,Third\n,,,Last\n")
  changes = [
    change_in("P1:poll+P2:mail", 2, 1),
    change_in("P1:poll", 0, none),
    change_in("P3:poll", 1, 0),
  ]
  expect explain(changes, corrections)
    == Explanation { reasons: ["First", "Second", "Last"], unused: [] }
}

test "a new or raised figure gets no reason, and doesn't make a line used" {
  corrections = parse("{header},,,Recount\n")
  expect explain([change_in("P1:poll", none, 0), change_in("P2:poll", 1, 2)], corrections)
    == Explanation { reasons: [none, none], unused: corrections }
}

test "a line is reused if it matches an earlier setback, and has exactly that one's reason" {
  used = [
    UsedReason { id: change_in("P1:poll+P2:mail", 2, 1).id, reason: "Recount" },
    UsedReason { id: change_in("P3:poll", 2, 1).id, reason: "Reloaded" },
  ]
  fresh =
    "GOV,P1,poll,recount\nGOV,P1,poll,Recount \nJDG,,,Recount\n,P1,mail,Recount\n,P3,,Recount\n"
  reused = "GOV,P1,poll,Recount\n,,mail,Recount\n,,,Reloaded\n,,,Reloaded\n"
  expect find_reused(parse(header + fresh + reused), used).map(line => line.line) == [7, 8, 9, 10]
}
