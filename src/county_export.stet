// Reads the county's export into a count for every party line that the mapping expects.
import csv
import ./mapping { Mapping }
import ./tally { Count, SourceCounts, Votes }

const required_columns: List<Text> = [
  "counting_group", "ballot_version", "contest", "candidate", "votes",
]

const optional_columns: List<Text> = ["party", "reported"]

pub data InvalidExport { messages: List<Text> }
data InvalidRow { message: Text }

// Returns each contest's sources, in the mapping's order. A count with no row is missing.
//
// A row that the mapping doesn't expect refuses the whole export. If it were only set aside, the
// unit that it belongs in would be called complete without it.
pub fn parse(text: Str, county: Mapping) -> List<List<SourceCounts>> {
  if not text.is_empty() and not text.ends_with("\n") {
    fail InvalidExport {
      messages: ["the last line has no line ending, so its count may have been cut short"],
    }
  }

  read_rows(text, county) catch csv.ParseError(e) { fail InvalidExport { messages: ["{e}"] } }
}

fn read_rows(text: Str, county: Mapping) -> List<List<SourceCounts>> {
  var rows = csv.named_reader(text, ',')
  check_columns(rows.names)

  // One slip in the mapping can spoil thousands of rows, so each message is given once.
  var sheet = Sheet(county), lines_with = Map<Text, List<Size>>()
  while rows.next() {
    sheet.enter(rows, county) catch e { lines_with.get_or_insert(e.message, []).push(rows.line) }
  }

  if not lines_with.is_empty() {
    fail InvalidExport {
      messages: lines_with.map((message, lines) => "{describe_lines(lines)}: {message}"),
    }
  }

  take sheet.by_contest
}

fn describe_lines(lines: [Size]) -> Text {
  if lines.size == 1 { "line {lines[0]}" } else { "line {lines[0]} and {lines.size - 1} more" }
}

// An unknown column may be a misspelled `reported`, and skipping that would let its zeros through.
fn check_columns(columns: [Text]) {
  absent = required_columns.filter(name => not columns.has(name))
  unknown =
    columns.filter(name => not required_columns.has(name) and not optional_columns.has(name))
  messages = absent.map(name => "there's no column \"{name}\"")
    + unknown.map(name => "unknown column \"{name}\"")
  if not messages.is_empty() { fail InvalidExport { messages } }
}

// Tabulators print 0 for what they haven't counted, so an unreported 0 is no count at all.
fn to_count(votes: Votes?, is_reported: Bool) -> Count {
  claim (result is :reported(_)) == (is_reported and votes is not none)
  claim result.votes() == (votes else 0)

  known = votes else return :missing
  if is_reported { :reported(known) } else if known == 0 { :missing } else { :provisional(known) }
}

fn parse_count(votes: Str, reported: Str) -> Count {
  is_reported = match reported {
    "yes" => true
    "no" => false
    else => fail InvalidRow { message: "reported has to be yes or no, not \"{reported}\"" }
  }

  if votes.is_empty() { return to_count(none, is_reported) }
  if votes.parse_digits(10) is some(number) and Votes.of(number) is some(known) {
    return to_count(known, is_reported)
  }

  fail InvalidRow { message: "\"{votes}\" isn't a number of votes" }
}

// Where a count is in `Sheet.by_contest`.
data Place { contest: Size, source: Size, candidate: Size, line: Size }

// The counts so far, and the indexes that find a row's place among them.
type Sheet {
  by_contest: List<List<SourceCounts>>,  // each in order of id
  contest_ids: Map<Text, Size> = Map(),
  source_ids: Map<Text, Map<Text, Size>> = Map(),  // by group, and then by version
  filled: Set<Place> = Set(),
  total_votes: Int = 0,
}

fn Sheet.new(county: Mapping) -> Sheet {
  var sheet = Sheet { by_contest: List.filled(county.contests.size, List<SourceCounts>()) }
  for id, contest in county.contests {
    for title in contest.titles() { sheet.contest_ids[title] = id }
  }

  for id, source in county.sources {
    sheet.source_ids.get_or_insert(source.group, Map())[source.version] = id
    for contest in source.contests {
      counts = county.contests[contest].candidates.map(
        candidate => List.filled(candidate.parties.size, Count.missing)
      )
      sheet.by_contest[contest].push(SourceCounts { id, cells: source.cells, counts })
    }
  }

  sheet
}

fn cell(row: csv.Reader, column: Str) -> Str {
  row.get(column) else panic("the columns were checked")
}

fn Sheet.enter(edit self, row: csv.Reader, county: Mapping) {
  place = @locate(row, county)
  count = parse_count(cell(row, "votes"), row.get("reported") else "yes")
  if not @filled.add(place) {
    fail InvalidRow { message: "an earlier row has the same source, contest, candidate and party" }
  }

  // Every later sum is a part of this one, so none of them can overflow.
  @total_votes = @total_votes.checked_add(count.votes())
    else fail InvalidRow { message: "there are too many votes to add up" }
  @by_contest[place.contest][place.source].counts[place.candidate][place.line] = count
}

fn Sheet.locate(self, row: csv.Reader, county: Mapping) -> Place {
  version = cell(row, "ballot_version")
  source_id = @find_source(cell(row, "counting_group"), version)

  title = cell(row, "contest")
  contest = @contest_ids.get(title)
    else fail InvalidRow { message: "the mapping has no contest \"{title}\"" }
  sources = @by_contest[contest]
  source = sources.partition_point(each => each.id < source_id)
  if sources.get(source)?.id != source_id {
    fail InvalidRow {
      message: "the mapping has no contest \"{title}\" on ballot version \"{version}\"",
    }
  }

  name = cell(row, "candidate")
  candidates = county.contests[contest].candidates
  candidate = candidates.find_where(each => each.name == name)
    else fail InvalidRow { message: "the mapping has no candidate \"{name}\" in \"{title}\"" }

  party = row.get("party") else ""
  line = candidates[candidate].parties.find_where(each => each == party) else fail InvalidRow {
    message: "the mapping has no party \"{party}\" for \"{name}\" in \"{title}\"",
  }

  Place { contest, source, candidate, line }
}

fn Sheet.find_source(self, group: Str, version: Str) -> Size {
  versions = @source_ids.get(group)
    else fail InvalidRow { message: "the mapping has no counting group \"{group}\"" }
  versions.get(version) else fail InvalidRow {
    message: "the mapping has no ballot version \"{version}\" in \"{group}\"",
  }
}
