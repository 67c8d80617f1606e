// The terms that the claims of `parse` use, which other modules rely on.
part of county_export

pub spec fn is_export_of(export: Export, text: Str, county: Mapping) -> Bool {
  are_rows_of(export.rows, text)
    and is_laid_out(export.by_contest, county)
    and has_totals_of(export.by_contest, export.rows, county)
    and gains_vouched_zeros(export.from_rows, export.by_contest, export.rows, county)
    and if has_reported_column(text) {
      holds_just(export.from_rows, export.rows, county)
    } else {
      holds_just_sources_with_votes(export.from_rows, export.rows, county)
        and every sources in export.by_contest {
          report_only_with_votes(sources, export.rows, county)
        }
    }
}

// One row of the export, as it's written.
pub data Row {
  group: Text,
  version: Text,
  contest: Text,
  candidate: Text,
  party: Text,
  votes: Text,
  reported: Text,
}

spec fn row_of(reader: csv.Reader) -> Row {
  opaque
  Row {
    group: reader.get("counting_group") else "",
    version: reader.get("ballot_version") else "",
    contest: reader.get("contest") else "",
    candidate: reader.get("candidate") else "",
    party: reader.get("party") else "",
    votes: reader.get("votes") else "",
    reported: reader.get("reported") else "yes",
  }
}

// Whether these are all the rows that the csv library finds in the text, in order.
spec fn are_rows_of(rows: [Row], text: Str) -> Bool {
  opaque
  csv.named_reader(text, ',') returns header
    and are_first_rows(rows, header)
    and after_rows(header, rows.size) is some(last)
    and is_at_end(last) == true
}

spec fn are_first_rows(rows: [Row], header: csv.Reader) -> Bool {
  every at, row in rows {
    after_rows(header, at + 1) is some(reader) and row_of(reader) == row
  }
}

spec fn after_rows(header: csv.Reader, count: Int) -> csv.Reader? {
  if count <= 0 { header } else { advanced(try after_rows(header, count - 1)) }
}

// A claim can't call `next` itself, since that edits the reader.
fn advanced(reader: csv.Reader) -> csv.Reader? {
  var next = copy reader
  has_row = next.next() catch _ { return none }
  if has_row { next } else { none }
}

// A damaged row isn't the end. This is optional so that a proof needn't show that the call returns.
fn is_at_end(reader: csv.Reader) -> Bool? {
  var next = copy reader
  has_row = next.next() catch _ { return false }
  not has_row
}

pub spec fn has_reported_column(text: Str) -> Bool {
  csv.named_reader(text, ',') returns header and header.names.has("reported")
}

// Whether any of the source's rows, in any contest, has a vote.
pub spec fn shows_a_vote(rows: [Row], source: Source) -> Bool {
  any row in rows { is_from(row, source) and value_of_digits(row.votes, 10) > 0 }
}

spec fn report_only_with_votes(sources: [SourceCounts], rows: [Row], county: Mapping) -> Bool {
  every source in sources {
    if tally.have_all_reported([source]) {
      county.sources.get(source.id) is some(listed) and shows_a_vote(rows, listed)
    }
  }
}

spec fn is_from(row: Row, source: Source) -> Bool {
  row.group == source.group and row.version == source.version
}

// "The county's total" for a candidate.
pub spec fn total_of(rows: [Row], contest: Contest, candidate: Candidate) -> Int {
  rows.sum(row => if is_for(row, contest, candidate) { value_of_digits(row.votes, 10) } else { 0 })
}

spec fn is_for(row: Row, contest: Contest, candidate: Candidate) -> Bool {
  has_title(contest, row.contest) and goes_to(row.candidate, contest, candidate)
}

spec fn has_title(contest: Contest, title: [u8]) -> Bool {
  any known in titles_of(contest) { known == title }
}

spec fn is_written_as(count: Count, votes: [u8], reported: [u8]) -> Bool {
  number = value_of_digits(votes, 10)
  match count {
    :reported(known) => reported == "yes" and not votes.is_empty() and known == number
    :provisional(known) => reported == "no" and known > 0 and known == number
    :missing => number == 0 and (votes.is_empty() or reported == "no")
  }
}

// Whether each contest has just the sources whose ballots it's on, once each, with their cells and
// with room for each party line.
spec fn is_laid_out(by_contest: [List<SourceCounts>], county: Mapping) -> Bool {
  has_first_sources(by_contest, county, county.sources.size)
}

spec fn has_first_sources(by_contest: [List<SourceCounts>], county: Mapping, count: Int) -> Bool {
  by_contest.size == county.contests.size
    and every contest, sources in by_contest { lists_sources(sources, county, contest, count) }
}

spec fn lists_sources(sources: [SourceCounts], county: Mapping, contest: Int, count: Int) -> Bool {
  every source in sources { source.id < count and belongs_in(source, county, contest) }
    and every at, source in sources {
      every earlier in 0..at { sources[earlier].id < source.id }
    }
    and every id, listed in county.sources {
      if id < count and listed.contests.has(contest) {
        any source in sources { source.id == id }
      }
    }
}

spec fn belongs_in(source: SourceCounts, county: Mapping, contest: Int) -> Bool {
  listed = county.sources.get(source.id) else return false
  candidates = county.contests.get(contest)?.candidates else return false
  listed.contests.has(contest)
    and source.cells == listed.cells
    and source.counts.size == candidates.size
    and every at, counts in source.counts { counts.size >= candidates[at].parties().size }
}

// What the mapping calls one party line in one source.
spec data Label { source: Source, contest: Contest, candidate: Candidate, party: Text }

spec fn label_at(by_contest: [List<SourceCounts>], county: Mapping, place: Place) -> Label? {
  counts = try (try by_contest.get(place.contest)).get(place.source)
  source = try county.sources.get(counts.id)
  contest = try county.contests.get(place.contest)
  candidate = try contest.candidates.get(place.candidate)
  Label { source, contest, candidate, party: try candidate.parties().get(place.slot) }
}

spec fn count_at(by_contest: [List<SourceCounts>], place: Place) -> Count? {
  source = try (try by_contest.get(place.contest)).get(place.source)
  (try source.counts.get(place.candidate)).get(place.slot)
}

// All the counts of the place's candidate, in its source.
spec fn candidate_counts_at(by_contest: [List<SourceCounts>], place: Place) -> [Count] {
  source = by_contest.get(place.contest)?.get(place.source) else return []
  tally.counts_of(source, place.candidate)
}

// A write-in row has the label of its candidate's own row.
spec fn has_label(row: Row, label: Label?) -> Bool {
  known = label else return false
  is_from(row, known.source)
    and is_for(row, known.contest, known.candidate)
    and row.party == known.party
}

// Whether each row lands once, on the count that it names, and no count comes from anywhere else.
spec fn holds_just(by_contest: [List<SourceCounts>], rows: [Row], county: Mapping) -> Bool {
  has_places_for(by_contest, rows, county)
    and repeats_no_write_in(by_contest, rows, county)
    and every place: Place {
      if label_at(by_contest, county, place) is some(label) {
        comes_from(count_at(by_contest, place), rows, label)
          and ends_with_write_ins(candidate_counts_at(by_contest, place), rows, label)
      }
    }
}

// The same, except that a source with no vote in any row has no counts.
spec fn holds_just_sources_with_votes(
  by_contest: [List<SourceCounts>],
  rows: [Row],
  county: Mapping,
) -> Bool {
  has_places_for(by_contest, rows, county)
    and repeats_no_write_in(by_contest, rows, county)
    and every place: Place {
      if label_at(by_contest, county, place) is some(label) {
        counts = candidate_counts_at(by_contest, place)
        if shows_a_vote(rows, label.source) {
          comes_from(count_at(by_contest, place), rows, label)
            and ends_with_write_ins(counts, rows, label)
        } else {
          rows_with(rows, label).size <= 1
            and counts.size == label.candidate.parties().size + write_ins_with(rows, label).size
            and every count in counts { count is :missing }
        }
      }
    }
}

spec fn has_places_for(by_contest: [List<SourceCounts>], rows: [Row], county: Mapping) -> Bool {
  every row in rows {
    any place: Place { has_label(row, label_at(by_contest, county, place)) }
  }
}

// Otherwise a row that was pasted twice would be counted twice.
spec fn repeats_no_write_in(
  by_contest: [List<SourceCounts>],
  rows: [Row],
  county: Mapping,
) -> Bool {
  every place: Place {
    write_ins = write_ins_with(rows, label_at(by_contest, county, place))
    every at, row in write_ins {
      every earlier in 0..at { write_ins[earlier].candidate != row.candidate }
    }
  }
}

spec fn comes_from(count: Count?, rows: [Row], label: Label?) -> Bool {
  match rows_with(rows, label) {
    [] => count is none | some(:missing)
    [row] => count is some(known) and is_written_as(known, row.votes, row.reported)
    else => false
  }
}

// Whether the party lines are followed by one count for each write-in row, in the export's order.
spec fn ends_with_write_ins(counts: [Count], rows: [Row], label: Label) -> Bool {
  first = label.candidate.parties().size
  write_ins = write_ins_with(rows, label)
  counts.size == first + write_ins.size
    and every at, row in write_ins { is_written_as(counts[first + at], row.votes, row.reported) }
}

// The rows that have the candidate's own name.
spec fn rows_with(rows: [Row], label: Label?) -> [Row] {
  rows.filter(row => has_label(row, label) and not is_write_in(row, label))
}

spec fn write_ins_with(rows: [Row], label: Label?) -> [Row] {
  rows.filter(row => has_label(row, label) and is_write_in(row, label))
}

spec fn is_write_in(row: Row, label: Label?) -> Bool {
  label is some(known) and row.candidate != known.candidate.name
}

spec fn has_totals_of(by_contest: [List<SourceCounts>], rows: [Row], county: Mapping) -> Bool {
  by_contest.size == county.contests.size and every id, contest in county.contests {
    every at, candidate in contest.candidates {
      tally.county_votes(by_contest[id], at) == total_of(rows, contest, candidate)
    }
  }
}

// Whether the only change is a reported 0 at each place that the mapping vouches for.
spec fn gains_vouched_zeros(
  before: [List<SourceCounts>],
  after: [List<SourceCounts>],
  rows: [Row],
  county: Mapping,
) -> Bool {
  keeps_layout(before, after) and every place: Place {
    is_zeroed_if(is_vouched_for(place, before, rows, county), place, before, after)
  }
}

spec fn is_zeroed_if(
  is_zeroed: Bool,
  place: Place,
  before: [List<SourceCounts>],
  after: [List<SourceCounts>],
) -> Bool {
  if is_zeroed {
    count_at(after, place) is some(:reported(0))
  } else {
    count_at(after, place) == count_at(before, place)
  }
}

spec fn is_vouched_for(
  place: Place,
  by_contest: [List<SourceCounts>],
  rows: [Row],
  county: Mapping,
) -> Bool {
  label = label_at(by_contest, county, place) else return false
  label.candidate.row_rule.value.zero_if_missing
    and rows_with(rows, label).is_empty()
    and any at, owner in label.contest.candidates {
      owner.row_rule.value.prefix is not none
        and count_at(by_contest, Place { ..place, candidate: at, slot: 0 }) is some(:reported(_))
    }
}

// Whether a count that has no row is unreported, or else is a 0 under zero_if_missing, beside a
// reported row of the prefix's candidate.
spec fn invents_no_count(by_contest: [List<SourceCounts>], rows: [Row], county: Mapping) -> Bool {
  every place: Place {
    if label_at(by_contest, county, place) is some(label) and rows_with(rows, label).is_empty() {
      count_at(by_contest, place) is some(:missing)
        or (count_at(by_contest, place) is some(:reported(0))
          and label.candidate.row_rule.value.zero_if_missing
          and any row in rows { is_reported_own_row(row, label.source, label.contest) })
    }
  }
}

spec fn is_reported_own_row(row: Row, source: Source, contest: Contest) -> Bool {
  is_from(row, source)
    and has_title(contest, row.contest)
    and any owner in contest.candidates {
      owner.row_rule.value.prefix is not none and owner.name == row.candidate
    }
    and row.reported == "yes"
    and not row.votes.is_empty()
}

// Whether every source is where it was, and has at least the counts that it had.
spec fn keeps_layout(before: [List<SourceCounts>], after: [List<SourceCounts>]) -> Bool {
  before.size == after.size and every contest, sources in after {
    sources.size == before[contest].size and every at, source in sources {
      earlier = before[contest][at]
      source.id == earlier.id
        and source.cells == earlier.cells
        and source.counts.size == earlier.counts.size
        and every candidate, counts in source.counts {
          counts.size >= earlier.counts[candidate].size
        }
    }
  }
}
