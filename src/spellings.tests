import json

test "of two listed names that are alike, the first is named, unless it has the prefix" {
  contest = json.decode_strict<Contest>(`
    {"name": "Mayor", "candidates": [
      {"name": "W: lee", "prefix": "W:"}, {"name": "W: Lee"}, {"name": "W: LEE"}]}
    `)
  var spellings = Spellings([contest])
  spellings.note_write_in(0, "W:Lee", 5)
  expect spellings.misspellings()
    == [Misspelling { contest: "Mayor", written: "W:Lee", listed: "W: Lee", first_line: 5 }]
}
