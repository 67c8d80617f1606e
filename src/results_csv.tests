import random

const sample_mapping: Str = embed "../example/mapping.json"
const sample_export: Str = embed "../example/export.csv"
const sample_results: Str = embed "../example/expected/results.csv"
const header = "county,contest,unit,status,candidate,votes\n"

fn problems_in(text: Str) -> List<Text> {
  _ = parse(text, "Elm") catch e { return e.messages }
  []
}

test "wherever an export is cut short, it's refused or gives no figure that the whole one doesn't" {
  county = mapping.parse(sample_mapping)
  var accepted = 0
  for size in 0..=sample_export.size {
    remodeled = remodel.into_units(sample_export.first_bytes(size), county) catch _ { continue }
    accepted += 1
    for row in write(county, remodeled.results).lines() {
      expect row.ends_with(",") or sample_results.lines().has(row)
    }
  }

  expect accepted == sample_export.lines().size
}

test "a figure is a row with a number, even 0, and they keep the file's order" {
  rows = `
    Elm,GOV,P2:poll,complete,stone,0
    Elm,GOV,P1:poll,partial,stone,
    Elm,GOV,P3:poll,unreported,stone,
    Elm,"A, B",P 1:mail+P2:by hand,complete,kim,12
    `
  expect parse("{header}{rows}\n", "Elm").into_list() == [
    (FigureId { contest: "GOV", unit: "P2:poll", candidate: "stone" }, 0),
    (FigureId { contest: "A, B", unit: "P 1:mail+P2:by hand", candidate: "kim" }, 12),
  ]
  expect parse(header, "Elm").is_empty()
}

test "a byte-order mark, CR LF and an empty line change no figure" {
  copied = "\u{feff}{sample_results}\n".replace("\n", "\r\n")
  expect parse(copied, "Alder") == parse(sample_results, "Alder")
}

test "the header has to be the program's own" {
  text = each(
    "",
    header.replace(",votes", ""),
    header.replace("votes", "votes,note"),
    header.replace("county,contest", "contest,county"),
  )
  expect problems_in(text) == ["line 1: the header isn't {header.trim()}"]
}

test "every row that the program couldn't have written is reported, with each message once" {
  rows = `
    Oak,GOV,P1:poll,complete,reyes,1
    Elm,,P1:poll,complete,reyes,1
    Elm,GOV,P1:poll,unreported, ,
    Elm,GOV,P1:poll,Complete,reyes,1
    Elm,GOV,P2:poll,partial,reyes,0
    Elm,GOV,P3:poll,unreported,reyes,5
    Oak,GOV,P1:poll,unreported,stone,
    `
  expect problems_in("{header}{rows}\n") == [
    `line 2 and 1 more: the county is "Oak", not "Elm"`,
    `line 3: "" isn't a state id`,
    `line 4: " " isn't a state id`,
    `line 5: unknown status "Complete"`,
    `line 6: a row that's partial can't have votes`,
    `line 7: a row that's unreported can't have votes`,
  ]
}

test "a unit's name is distinct cells, each with one precinct and one method" {
  unit = each(
    "",
    "P1",
    "P1:",
    ":poll",
    " :poll",
    "P1:poll:x",
    "P1:poll+",
    "+P1:poll",
    "P1+P2:poll",
    "P1:poll+P2:poll+P1:poll",
    "P\t1:poll",
  )
  expect problems_in("{header}Elm,GOV,{unit},unreported,reyes,\n")
    == ["line 2: \"{unit}\" isn't a unit's name"]
}

test "a complete row has plain digits" {
  votes = each("", "-1", "+1", "1.5", " 1", "1_000", "9223372036854775808")
  expect problems_in("{header}Elm,GOV,P1:poll,complete,reyes,{votes}\n")
    == ["line 2: \"{votes}\" isn't a number of votes"]
}

test "a repeated row is refused, with a number or without" {
  rows: List<Text> = ["Elm,GOV,P1:poll,complete,reyes,1\n", "Elm,GOV,P1:poll,partial,reyes,\n"]
  expect problems_in(header + rows[each(0, 1)] + rows[each(0, 1)])
    == ["line 3: an earlier row has the same contest, unit and candidate"]
}

test "a repeat is found before a wrong status, but only of a row that was accepted" {
  rows = """
    Elm,GOV,P1:poll,complete,reyes,x
    Elm,GOV,P1:poll,complete,reyes,1
    Elm,GOV,P1:poll,Complete,reyes,1
    """
  expect problems_in("{header}{rows}\n") == [
    `line 2: "x" isn't a number of votes`,
    "line 4: an earlier row has the same contest, unit and candidate",
  ]
}

test "damaged units are listed by contest, each with its first line and first lost candidate" {
  rows = """
    Elm,GOV,P1:poll,partial,stone,
    Elm,JDG,P1:poll,complete,kim,1
    Elm,JDG,P2:poll,complete,ash,1
    Elm,GOV,P2:poll,complete,reyes,1
    Elm,GOV,P1:poll,complete,lee,1
    """
  expect problems_in("{header}{rows}\n") == [
    "line 2: GOV in P1:poll has rows that differ in status",
    "line 2: GOV in P1:poll has no row for reyes, but another unit has",
    "line 5: GOV in P2:poll has no row for stone, but another unit has",
    "line 3: JDG in P1:poll has no row for ash, but another unit has",
    "line 4: JDG in P2:poll has no row for kim, but another unit has",
  ]
}

test "a total that would overflow is refused" {
  rows = "Elm,GOV,P1:poll,complete,reyes,9223372036854775807\nElm,GOV,P2:poll,complete,reyes,1\n"
  expect problems_in(header + rows) == ["line 3: there are too many votes to add up"]
}

test "a row that isn't valid CSV, or has no line ending, is refused" {
  damaged = each(
    "Elm,GOV,P1:poll,unreported,stone\n",
    "Elm,GOV,P1:poll,complete,stone,1,234\n",
    "Elm,\"GOV,P1:poll,complete,stone,1\n",
    "Elm,GOV,P1:poll,complete,stone,12",
  )
  problems = problems_in("{header}Elm,GOV,P1:poll,complete,reyes,1\n{damaged}")
  expect problems.size == 1 and problems[0].contains("line 3")
}

test "a damaged file is read or refused by line, and never panics" (position: u16, byte: u8) {
  var damaged = copy sample_results.replace("Alder", "Elm").bytes
  damaged[Int(position) % damaged.size] = byte
  expect problems_in(damaged.utf8_lossy()).all(problem => problem.contains("line "))
}

data Row { contest: Text, unit: Text, status: Text, candidate: Text }

// A whole file's rows, with a few lost or given another status, and perhaps in another order.
fn damaged_rows(edit rng: random.Rng) -> List<Row> {
  statuses: List<Text> = ["complete", "partial", "unreported"]
  var rows = List<Row>()
  for contest in 0..=rng.below(2) {
    candidate_count = 1 + rng.below(3)
    for unit in 0..=rng.below(3) {
      usual = statuses[rng.below(3)]
      for candidate in 0..candidate_count {
        if rng.below(8) == 0 { continue }
        status = if rng.below(8) == 0 { statuses[rng.below(3)] } else { usual }
        rows.push(Row {
          contest: "k{contest}",
          unit: "P{unit}:poll",
          status,
          candidate: "n{candidate}",
        })
      }
    }
  }

  if rng.below(2) == 0 { rng.shuffle(edit rows) }
  rows
}

fn Row.is_in_damaged_unit(self, rows: [Row]) -> Bool {
  in_contest = rows.filter(row => row.contest == @contest)
  in_unit = in_contest.filter(row => row.unit == @unit)
  in_unit.any(row => row.status != @status)
    or in_contest.any(other => not in_unit.any(row => row.candidate == other.candidate))
}

test "a file is refused for just the units that its other rows show to be damaged" (seed: u32) {
  var rng = random.new(seed)
  rows = damaged_rows(edit rng)
  lines = rows.map(row => {
    votes = if row.status == "complete" { "1" } else { "" }
    "Elm,{row.contest},{row.unit},{row.status},{row.candidate},{votes}\n"
  })

  problems = problems_in(header + lines.join(""))
  expect problems.is_empty() == not rows.any(row => row.is_in_damaged_unit(rows))
  for row in rows {
    is_named = problems.any(problem => problem.contains(": {row.contest} in {row.unit} "))
    expect is_named == row.is_in_damaged_unit(rows)
  }
}
