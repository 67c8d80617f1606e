const sample_mapping: Str = embed "../example/mapping.json"
const sample_export: Str = embed "../example/export.csv"
const header = "counting_group,ballot_version,contest,candidate,party,votes,reported\n"

// Okafor's count at the School, after these rows.
fn school_count(rows: Str) -> Count {
  parse(header + rows, mapping.parse(sample_mapping)).by_contest[1][1].counts[0][0]
}

fn problems_in(text: Str) -> List<Text> {
  county = mapping.parse(sample_mapping)
  _ = parse(text, county) catch e { return e.messages }
  []
}

test "each row lands on its source, candidate and party line" {
  governor = parse(sample_export, mapping.parse(sample_mapping)).by_contest[0]
  expect governor.map(source => source.id) == [0, 1, 2, 3, 4, 5]
  expect governor[4].counts == [[:reported(60), :reported(4)], [:reported(52)], [:reported(0)]]
  expect governor[5].counts == [[:missing, :missing], [:missing], [:missing]]
}

test "only a number that the county has reported counts as reported" {
  row = `School,A,Assembly 7,"Okafor, Cy",DEM,`
  expect school_count("") == :missing
  expect school_count(row + each(",yes\n", ",no\n", "0,no\n")) == :missing
  expect school_count(row + "9,no\n") == :provisional(9)
  expect school_count(row + "0,yes\n") == :reported(0)
}

test "columns are found by name, and two are optional" {
  text =
    "\u{feff}votes,candidate,contest,ballot_version,counting_group\r\n4,No,Library Levy,B,Mail\r\n"
  expect parse(text, mapping.parse(sample_mapping)).by_contest[2][1].counts
    == [[:missing], [:reported(4)]]
}

test "every row that the mapping doesn't expect is reported, with each message once" {
  rows = `
    Van,A,Governor,Write-in,,1,yes
    School,B,Governor,Write-in,,1,yes
    School,A,Mayor,Write-in,,1,yes
    School,A,Library Levy,Yes,,1,yes
    Drop Box,B,Assembly 7,"Okafor, Cy",DEM,1,yes
    School,A,Governor,Nobody,,1,yes
    School,A,Governor,"Stone, Bo",CON,1,yes
    Van,B,Governor,Write-in,,1,yes
    School,A,Governor,Write-in,,1,
    `
  expect problems_in("{header}{rows}\n") == [
    `line 2 and 1 more: the mapping has no counting group "Van"`,
    `line 3: the mapping has no ballot version "B" in "School"`,
    `line 4: the mapping has no contest "Mayor"`,
    `line 5: the mapping has no contest "Library Levy" on ballot version "A"`,
    `line 6: the mapping has no contest "Assembly 7" on ballot version "B"`,
    `line 7: the mapping has no candidate "Nobody" in "Governor"`,
    `line 8: the mapping has no party "CON" for "Stone, Bo" in "Governor"`,
    `line 10: reported has to be yes or no, not ""`,
  ]
}

test "a repeated row is refused, even after a blank or under another title" {
  rows =
    "Mail,A,Governor,Write-in,,{each("", "1")},yes\nMail,A,Governor (Vote for 1),Write-in,,1,yes\n"
  expect problems_in(header + rows)
    == ["line 3: an earlier row has the same source, contest, candidate and party"]
}

test "votes are whole numbers" {
  votes = each("-1", "+1", "1.5", " 1", "n/a", "9223372036854775808")
  expect problems_in("{header}Mail,A,Governor,Write-in,,{votes},yes\n")
    == ["line 2: \"{votes}\" isn't a number of votes"]
}

test "a total that would overflow is refused" {
  rows = "Mail,A,Governor,Write-in,,9223372036854775807,yes\nMail,B,Governor,Write-in,,1,no\n"
  expect problems_in(header + rows) == ["line 3: there are too many votes to add up"]
}

test "a row with too many votes can still be repeated, but one with no number can't" {
  most = "Mail,A,Governor,Write-in,,9223372036854775807,yes\n"
  rows = ["x", "1", "0"].map(votes => "Mail,B,Governor,Write-in,,{votes},yes\n").join("")
  expect problems_in(header + most + rows) == [
    `line 3: "x" isn't a number of votes`,
    "line 4: there are too many votes to add up",
    "line 5: an earlier row has the same source, contest, candidate and party",
  ]
}

test "a wrong header is refused" {
  expect problems_in(header.replace("reported", "Reported").replace(",votes", ""))
    == [`there's no column "votes"`, `unknown column "Reported"`]
  expect problems_in("").size == 5
}

test "a file that ends partway through a line is refused" {
  expect problems_in(
    "counting_group,ballot_version,contest,candidate,votes\nMail,A,Governor,Write-in,12"
  ) == ["the last line has no line ending, so its count may have been cut short"]
}

test "a row that isn't valid CSV refuses the export, and doesn't just end it" {
  damaged = each("Mail,A,Governor,Write-in,,1", `Mail,A,Governor,"Write-in"x,,1,yes`)
  problems = problems_in("{header}Mail,B,Governor,Write-in,,1,yes\n{damaged}\n")
  expect problems.size == 1 and problems[0].contains("line 3")
}

// The Governor's race takes write-ins, and lists a certified one who has a party.
fn parse_with_prefix(rows: Str) -> Export {
  candidates = `"Write-in", "prefix": "W: " }, { "name": "W: Lee", "parties": ["IND"]`
  parse(header + rows, mapping.parse(sample_mapping.replace(`"Write-in"`, candidates)))
}

test "each write-in row is a count of its own, after its candidate's row" {
  rows = """
    School,A,Governor,W: Leeds,,2,yes
    Town Hall,A,Governor,W: Leeds,,7,yes
    School,A,Governor,W: Lee,IND,4,yes
    School,A,Governor,Write-in,,1,yes
    School,A,Governor,W: ,,3,no
    School,A,Governor,W: leeds,,,yes

    """
  governor = parse_with_prefix(rows).by_contest[0]
  expect governor[0].counts[2..] == [[:missing, :reported(7)], [:missing]]
  expect governor[1].counts[2..]
    == [[:reported(1), :reported(2), :provisional(3), :missing], [:reported(4)]]
  expect governor[2].counts[2..] == [[:missing], [:missing]]
}

test "a prefix takes only an exact beginning, in its own contest, with no party" {
  rows = """
    School,A,Governor,w: Ash,,1,yes
    School,A,Governor,W:Ash,,1,yes
    School,A,Governor, W: Ash,,1,yes
    School,A,Assembly 7,W: Ash,,1,yes
    School,A,Governor,W: Ash,DEM,1,yes
    School,A,Governor,W: Lee,,1,yes

    """
  expect parse_with_prefix(rows) fails InvalidFile {
    messages: [
      `line 2: the mapping has no candidate "w: Ash" in "Governor"`,
      `line 3: the mapping has no candidate "W:Ash" in "Governor"`,
      `line 4: the mapping has no candidate " W: Ash" in "Governor"`,
      `line 5: the mapping has no candidate "W: Ash" in "Assembly 7"`,
      `line 6: the mapping has no party "DEM" for "W: Ash" in "Governor"`,
      `line 7: the mapping has no party "" for "W: Lee" in "Governor"`,
    ],
  }
}

test "a repeated write-in row is refused, even after a blank or under another title" {
  rows = "Mail,A,Governor,W: Ash,,{each("", "1")},yes\nMail,A,Governor (Vote for 1),W: Ash,,1,yes\n"
  expect parse_with_prefix(rows) fails InvalidFile {
    messages: ["line 3: an earlier row has the same source, contest, candidate and party"],
  }
}

test "write-in rows that would overflow a total are refused" {
  rows = "Mail,A,Governor,W: Ash,,9223372036854775807,yes\nMail,A,Governor,W: Elm,,1,yes\n"
  expect parse_with_prefix(rows) fails InvalidFile {
    messages: ["line 3: there are too many votes to add up"],
  }
}

// Lee's count at the School, if Lee has zero_if_missing. Each row begins with its candidate.
fn vouched_count(rows: [Str]) -> Count {
  candidates = `"Write-in", "prefix": "W: " }, { "name": "W: Lee", "zero_if_missing": true`
  text = header + rows.map(row => "School,A,Governor,{row}\n").join("")
  county = mapping.parse(sample_mapping.replace(`"Write-in"`, candidates))
  parse(text, county).by_contest[0][1].counts[3][0]
}

test "only the reported own row of the prefix's candidate makes a missing row 0" {
  expect vouched_count([each("Write-in,,0,yes", "Write-in,,5,yes")]) == :reported(0)
  expect vouched_count(["Write-in,,0,yes", "W: Ash,,,yes"]) == :reported(0)
  other = each("Write-in,,,yes", "Write-in,,5,no", "W: Ash,,1,yes", `"Stone, Bo",REP,1,yes`)
  expect vouched_count([other]) == :missing
}

test "a row that's there is read as it's written, even with zero_if_missing" {
  expect vouched_count(["Write-in,,1,yes", each("W: Lee,,,yes", "W: Lee,,0,no")]) == :missing
  expect vouched_count(["Write-in,,1,yes", "W: Lee,,4,no"]) == :provisional(4)
  expect vouched_count(["W: Lee,,4,yes"]) == :reported(4)
}

test "a damaged export is read or refused, and never panics" (position: u16, byte: u8) {
  var damaged = copy sample_export.bytes
  damaged[Int(position) % damaged.size] = byte
  _ = problems_in(damaged.utf8_lossy())
}
