// The warning about a write-in row that spells a listed name another way.
import random
import server/scenarios { CommandResult, run_command, write_file }
import ./counties { elm_export, elm_mapping_with, sample_export, sample_mapping }
import ./helpers {
  expect_summary, has_saved_line, refused, spelling_warning, with_tool, zeros_warning,
}
import ./write_in_samples {
  certified_lee, export_with_lee, sample_mapping_with_lee, withheld_write_ins,
}

// Each list has one person's spellings. The first is the one that a mapping would list.
const ways_to_spell: List<List<Text>> = [
  ["W: Lee", "W: lee", "W:  Lee", "W: L E E ", "W: Lee\u{a0}"],
  ["W: Núñez", "W: NÚÑEZ", "W: núñez", "W: Nu\u{301}n\u{303}ez"],
  ["W: Van Strauß", "W: VanStrauß", "W: VAN STRAUSS"],
  ["W: Yılmaz", "W: YILMAZ"],
  ["W: Nunez", "W: NUNEZ"],
  ["W: Lee.", "W: LEE."],
  ["W: Other", "W: OTHER"],
]

// Both contests give their prefix to the last person.
const listed_people: List<(Text, List<Size>)> = [("Governor", [0, 1, 3]), ("Assembly 7", [2, 0])]

fn mapping_with_people() -> Text {
  candidates = listed_people.map(((_, people)) => {
    listed = people.map(person => "\{\"name\": \"{ways_to_spell[person][0]}\"}")
    `{"name": "W: Other", "prefix": "W: "}, ` + listed.join(", ")
  })

  sample_mapping
    .replace(`{ "name": "Write-in" }`, `{ "name": "Write-in" }, ` + candidates[0])
    .replace(`[{ "name": "Okafor`, "[{candidates[1]}, " + `{ "name": "Okafor`)
}

test "a certified write-in doesn't lose votes to another spelling in silence" with scenarios {
  rows = "Town Hall,A,Governor,Write-in: Lee,,4,yes\nTown Hall,A,Governor,Write-in: lee,,7,yes\n"
  with_tool(() => {
    write_file("map", sample_mapping_with_lee())
    write_file("export", sample_export + rows)
    expect run_command("map export out") == CommandResult {
      stdout: "Alder: 5 of 8 units complete, 1,969 votes exported, 456 withheld\n",
      stderr: spelling_warning(30, "Governor", "Write-in: lee", "Write-in: Lee"),
    }

    expect has_saved_line("out/results.csv", "Alder,GOV,P1:poll,complete,lee,4")
  })
}

test "a spelling is warned of only once the files are saved" with scenarios {
  export = export_with_lee()
    .replace("Lee,,4\n", "Lee,,4\nHall,A,Governor,Write-in: LEE,,7\n")
    .replace("Write-in,,0\n", "Write-in,,0\nSchool,A,Governor,Write-in: Lee,,0\n")
    .replace("Lee,,\n", "Lee,,0\n")
  map = elm_mapping_with(withheld_write_ins + `, {"name": "Write-in: Lee", "state_id": "lee"}`)
  with_tool(map, export, () => {
    expect_summary(
      "Elm: 6 of 6 units complete, 108 votes exported, 10 withheld",
      spelling_warning(7, "Governor", "Write-in: LEE", "Write-in: Lee"),
    )
    expect run_command("map export out")
      == refused(3, "out: it already exists, and each run needs a new folder")
  })
}

test "the warning about zeros comes before the one about a spelling" with scenarios {
  export = elm_export(["9,3,8,1,15", "0,0,0,0,0", "11,1,9,0,9"])
    + "Hall,A,Governor,Write-in: lee,,7\nMail,A,Governor,Write-in: Lee,,4\n"
  with_tool(elm_mapping_with("{withheld_write_ins}, {certified_lee}"), export, () => {
    expect_summary(
      "Elm: 4 of 6 units complete, 69 votes exported, 8 withheld",
      zeros_warning("1 source")
        + spelling_warning(17, "Governor", "Write-in: lee", "Write-in: Lee"),
    )
    expect has_saved_line("out/results.csv", "Elm,GOV,P1:poll,complete,lee,0")
    expect has_saved_line("out/results.csv", "Elm,GOV,P2:poll,unreported,lee,")
  })
}

test "a spelling with a line break is still warned of in one line" with scenarios {
  with_tool(() => {
    write_file("map", sample_mapping_with_lee())
    write_file("export", "{sample_export}Town Hall,A,Governor,\"Write-in: \nLee\",,7,yes\n")
    expect run_command("map export out").stderr
      == spelling_warning(29, "Governor", `Write-in: \x0aLee`, "Write-in: Lee")
  })
}

test "each other spelling of a listed name is warned of once, and no other name is" (seed: u32)
    with scenarios {
  var rng = random.new(seed), export = copy sample_export
  var rows = Set<(Text, Text, Text)>(), warned = Set<(Text, Text)>(), stderr = ""
  for _ in 0..rng.below(60) {
    group = ["Town Hall", "School", "Mail"][rng.below(3)]
    (contest, people) = listed_people[rng.below(2)]
    person = rng.below(ways_to_spell.size)
    name = ways_to_spell[person][rng.below(ways_to_spell[person].size)]
    if not rows.add((group, contest, name)) { continue }

    title = if contest == "Governor" and rng.below(2) == 0 {
      "Governor (Vote for 1)"
    } else {
      contest
    }

    export.add("{group},A,{title},{name},,{["7,yes", "0,yes", ",yes", "7,no"][rng.below(4)]}\n")
    listed = ways_to_spell[person][0]
    if people.has(person) and name != listed and warned.add((contest, name)) {
      stderr.add(spelling_warning(export.count("\n"), contest, name, listed))
    }
  }

  with_tool(() => {
    write_file("map", mapping_with_people())
    write_file("export", export)
    result = run_command("map export out")
    expect result.exit_code == 0 and result.stderr == stderr
  })
}
