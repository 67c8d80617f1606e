// Reads the county's export into a count for every party line that the mapping expects, and for
// every write-in row.
//
// There are three steps. This file enters the rows, blank_zeros blanks the zeros that nothing
// confirms, and add_zeros adds those that the mapping vouches for. The other parts never run:
// terms defines what `parse` claims, step_terms what the steps claim, and proof has the lemmas.
part county_export_blank_zeros, county_export_add_zeros
part county_export_terms, county_export_step_terms, county_export_proof

import csv
import ./contests { Candidate, Contest, goes_to, titles_of }
import ./csv_input { InvalidFile, InvalidRow, Mistakes, cell }
import ./mapping { Mapping, Source }
import ./spellings { Misspelling, Spellings }
import ./tally { Count, SourceCounts, Votes }

const required_columns: List<Text> = [
  "counting_group", "ballot_version", "contest", "candidate", "votes",
]

const optional_columns: List<Text> = ["party", "reported"]

pub type Export {
  pub readonly by_contest: List<List<SourceCounts>>,  // each in the mapping's order
  pub readonly blanked_source_count: Size,            // how many had their zeros treated as blank
  pub readonly misspellings: List<Misspelling>,
  pub readonly rows: ProofOnly<List<Row>>,
  from_rows: ProofOnly<List<List<SourceCounts>>>,  // the counts, less the vouched zeros
}

// A count with no row is missing, unless the mapping vouches that it's 0.
//
// A row that the mapping doesn't expect refuses the whole export. If it were only set aside, the
// unit that it belongs in would be called complete without it.
pub fn parse(text: Str, county: Mapping) -> Export {
  // Each row lands once, on its own source, contest, candidate and party line.
  claim if succeeds { is_export_of(result, text, county) }

  // Nobody is sent a figure that the county never gave, unless the mapping vouches for it.
  claim if succeeds { invents_no_count(result.by_contest, result.rows, county) }

  if csv_input.lacks_last_line_ending(text) {
    fail InvalidFile {
      messages: ["the last line has no line ending, so its count may have been cut short"],
    }
  }

  read_counts(text, county) catch csv.ParseError(e) { fail csv_input.not_csv(e) }
}

// This can't use `csv_input.read_rows`. The proof that each row is counted once has to follow the
// reader from the header to the end, and that function keeps the reader to itself between rows. The
// export's messages about its header and its last line ending also name no line, unlike those.
fn read_counts(text: Str, county: Mapping) -> Export {
  claim if succeeds { is_export_of(result, text, county) }
  claim if succeeds { invents_no_count(result.by_contest, result.rows, county) }

  var rows = csv.named_reader(text, ',')
  spec start = rows
  spec var seen: List<Row> = []
  check_columns(rows.names)
  can_confirm_zeros = rows.names.has("reported")

  var sheet = Sheet(county), mistakes = Mistakes()
  while rows.next() {
    invariant after_rows(start, seen.size) is some(reader) and identical(reader, rows)
    invariant are_first_rows(seen, start)
    invariant is_sound(sheet, county)
    invariant if mistakes.is_empty() { sheet.rows == seen }

    spec seen = seen + [row_of(rows)]
    sheet.enter(rows, county) catch e { mistakes.add(e, rows.line) }
  }

  mistakes.refuse_if_any()

  prove are_rows_of(seen, text)
  blanked_source_count = if can_confirm_zeros { 0 } else { sheet.blank_unconfirmed_zeros(county) }
  spec from_rows = sheet.by_contest
  sheet.add_vouched_zeros(county)
  Export {
    by_contest: take sheet.by_contest,
    blanked_source_count,
    misspellings: sheet.spellings.misspellings(),
    rows: proof_only(seen),
    from_rows: proof_only(from_rows),
  }
}

// An unknown column may be a misspelled `reported`, and skipping that would let its zeros through.
fn check_columns(columns: [Text]) {
  messages = csv_input.column_mistakes(columns, required_columns, optional_columns)
  if not messages.is_empty() { fail InvalidFile { messages } }
}

// Tabulators print 0 for what they haven't counted, so an unreported 0 is no count at all.
fn to_count(votes: Votes?, is_reported: Bool) -> Count {
  claim (result is :reported(_)) == (is_reported and votes is not none)
  claim result.votes() == (votes else 0)

  known = votes else return :missing
  if is_reported { :reported(known) } else if known == 0 { :missing } else { :provisional(known) }
}

fn parse_count(votes: Str, reported: Str) -> Count {
  claim if succeeds { is_written_as(result, votes, reported) }

  is_reported = match reported {
    "yes" => true
    "no" => false
    else => fail InvalidRow { message: "reported has to be yes or no, not \"{reported}\"" }
  }

  to_count(csv_input.parse_votes_or_blank(votes), is_reported)
}

// Where a count is in `Sheet.by_contest`. A candidate's first slots are their party lines, and any
// others are their write-in rows.
data Place { contest: Size, source: Size, candidate: Size, slot: Size }

// The counts so far, and the indexes that find a row's place among them.
type Sheet {
  by_contest: List<List<SourceCounts>>,  // each in order of id
  contest_ids: Map<Text, Size>,
  source_ids: Map<Text, Map<Text, Size>>,  // by group, and then by version
  spellings: Spellings,
  // The places that have had a row in their candidate's own name. A count can't tell that, since a
  // blank row leaves it missing. This finds a repeated row, and later the places that have no row,
  // where the mapping may vouch for a 0.
  filled: Set<Place> = Set(),
  write_ins: Set<(Place, Text)> = Set(),  // each name, with the place of its candidate's own row
  total_votes: Votes = 0,
  rows: ProofOnly<List<Row>> = proof_only([]),  // those that were entered
}

fn Sheet.new(county: Mapping) -> Sheet {
  claim is_sound(result, county) and result.rows.is_empty()

  by_contest = blank_counts(county)
  Sheet {
    by_contest,
    contest_ids: index_contests(county),
    source_ids: index_sources(county),
    spellings: Spellings(county.contests),
  }
}

fn index_contests(county: Mapping) -> Map<Text, Size> {
  claim indexes_contests(result, county)

  var ids = Map<Text, Size>()
  for id, contest in county.contests {
    for title in contest.titles() { ids[title] = id }
  }

  ids
}

fn index_sources(county: Mapping) -> Map<Text, Map<Text, Size>> {
  claim indexes_sources(result, county)

  var ids = Map<Text, Map<Text, Size>>()
  for id, source in county.sources { ids.get_or_insert(source.group, Map())[source.version] = id }
  ids
}

fn blank_counts(county: Mapping) -> List<List<SourceCounts>> {
  claim is_laid_out(result, county) and are_blank(result) and have_no_write_ins(result, county)

  var by_contest = List.filled(county.contests.size, List<SourceCounts>())
  for id, source in county.sources {
    invariant has_first_sources(by_contest, county, id) and are_blank(by_contest)
    invariant have_no_write_ins(by_contest, county)

    for at, contest in source.contests {
      invariant by_contest.size == county.contests.size and are_blank(by_contest)
      invariant have_no_write_ins(by_contest, county)
      invariant every each, sources in by_contest {
        lists_sources(
          sources,
          county,
          each,
          if source.contests[..at].has(each) { id + 1 } else { id },
        )
      }

      counts = county.contests[contest].candidates.map(
        candidate => List.filled(candidate.parties().size, Count.missing)
      )
      blank = SourceCounts { id, cells: source.cells, counts }
      prove belongs_in(blank, county, contest) and is_blank(blank)
      prove lists_sources(by_contest[contest], county, contest, id)
      by_contest[contest].push(blank)
      prove lists_sources(by_contest[contest], county, contest, id + 1)
    }
  }

  by_contest
}

// A row that overflows the total is entered before it's refused, so `filled` always matches `rows`.
fn Sheet.enter(edit self, row: csv.Reader, county: Mapping) {
  proved require is_sound(self, county)
  claim is_sound(self, county)
  claim if succeeds { @rows == old @rows + [row_of(row)] }

  place = @locate(row, county)
  count = parse_count(cell(row, "votes"), row.get("reported") else "yes")
  candidate = county.contests[place.contest].candidates[place.candidate]

  spec before = @by_contest
  proof row_has_one_place(row_of(row), before, county, place)
  prove is_written_as(count, row_of(row).votes, row_of(row).reported)
  if candidate.prefix() is not none and cell(row, "candidate") != candidate.name {
    name = cell(row, "candidate")
    if not @write_ins.add((place, name)) { fail repeated_row() }
    @spellings.note_write_in(place.contest, name, row.line)
    add_write_in(edit @by_contest, place, count)
    proof write_in_lands(before, @by_contest, @rows, row_of(row), place, count, county)
  } else {
    if not @filled.add(place) { fail repeated_row() }
    prove count_at(before, place) is some(:missing)
    put_count(edit @by_contest, place, count)
    proof row_lands(before, @by_contest, @rows, row_of(row), place, count, county)
  }

  proof layout_is_kept(before, @by_contest, county)
  proof totals_are_kept(before, @by_contest, @rows, row_of(row), place, count, county)
  @rows = proof_only(@rows + [row_of(row)])
  @total_votes = csv_input.add_votes(@total_votes, count.votes())
}

fn repeated_row() -> InvalidRow {
  InvalidRow { message: "an earlier row has the same source, contest, candidate and party" }
}

fn put_count(edit by_contest: List<List<SourceCounts>>, place: Place, count: Count) {
  proved require count_at(by_contest, place) is some(:missing)
  claim gains_count(old by_contest, by_contest, place, count)

  by_contest[place.contest][place.source].counts[place.candidate][place.slot] = count
}

// It stays a count of its own, so that neither it nor the candidate's own row can report for the
// other.
fn add_write_in(edit by_contest: List<List<SourceCounts>>, place: Place, count: Count) {
  proved require count_at(by_contest, place) is not none
  claim gains_write_in(old by_contest, by_contest, place, count)

  by_contest[place.contest][place.source].counts[place.candidate].push(count)
}

// For a write-in row, this is the place of its candidate's own row.
fn Sheet.locate(self, row: csv.Reader, county: Mapping) -> Place {
  proved require is_indexed(self, county)
  claim if succeeds {
    has_label(row_of(row), label_at(@by_contest, county, result))
  }

  version = cell(row, "ballot_version")
  source_id = @find_source(cell(row, "counting_group"), version)

  title = cell(row, "contest")
  contest = @contest_ids.get(title)
    else fail InvalidRow { message: "the mapping has no contest \"{title}\"" }
  sources = @by_contest[contest]
  source = sources.partition_point(each => each.id < source_id)
  if sources.get(source)?.id != source_id {
    fail InvalidRow {
      message: "the mapping has no contest \"{title}\" on ballot version \"{version}\"",
    }
  }

  name = cell(row, "candidate")
  candidates = county.contests[contest].candidates
  candidate = county.contests[contest].find_candidate(name)
    else fail InvalidRow { message: "the mapping has no candidate \"{name}\" in \"{title}\"" }

  party = row.get("party") else ""
  line = candidates[candidate].parties().find_where(each => each == party) else fail InvalidRow {
    message: "the mapping has no party \"{party}\" for \"{name}\" in \"{title}\"",
  }

  Place { contest, source, candidate, slot: line }
}

fn Sheet.find_source(self, group: Str, version: Str) -> Size {
  versions = @source_ids.get(group)
    else fail InvalidRow { message: "the mapping has no counting group \"{group}\"" }
  versions.get(version) else fail InvalidRow {
    message: "the mapping has no ballot version \"{version}\" in \"{group}\"",
  }
}
