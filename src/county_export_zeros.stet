// Tabulators print 0 for what they haven't counted. So in an export with no `reported` column, a
// source's zeros are believed only if it has a vote, in any contest.
part of county_export

// Call this after the last row. Returns how many sources had a zero to blank.
fn Sheet.blank_unconfirmed_zeros(edit self, county: Mapping) -> Size {
  proved require is_sound(self, county)
  claim is_laid_out(@by_contest, county) and has_totals_of(@by_contest, @rows, county)
  claim holds_just_sources_with_votes(@by_contest, @rows, county)

  spec as_written = self
  source_count = blank_sources_without_votes(edit @by_contest)
  proof blanking_follows_the_rows(as_written, @by_contest, county)
  source_count
}

fn blank_sources_without_votes(edit by_contest: List<List<SourceCounts>>) -> Size {
  claim are_all_blanked(old by_contest, by_contest)

  with_votes = sources_with_votes(by_contest)
  var blanked = Set<Size>()
  for contest, edit sources in by_contest {
    invariant every rest in contest..by_contest.size { by_contest[rest] == (old by_contest)[rest] }
    invariant every done in 0..contest {
      are_blanked((old by_contest)[done], by_contest[done], old by_contest)
    }

    for at, edit source in sources {
      invariant every rest in at..sources.size { sources[rest] == (old by_contest)[contest][rest] }
      invariant every done in 0..at {
        is_blanked((old by_contest)[contest][done], sources[done], old by_contest)
      }

      if with_votes.has(source.id) { continue }
      if source.counts.any(lines => lines.has(:reported(0))) { _ = blanked.add(source.id) }
      source.counts = source.counts.map(lines => List.filled(lines.size, Count.missing))
    }
  }

  blanked.size
}

fn sources_with_votes(by_contest: [List<SourceCounts>]) -> Set<Size> {
  claim every id: Size { result.has(id) == has_a_vote(by_contest, id) }

  var ids = Set<Size>()
  for sources in by_contest {
    for source in sources {
      if source.counts.any(lines => lines.any(count => count.votes() > 0)) {
        _ = ids.add(source.id)
      }
    }
  }

  ids
}

// The terms that the claims use.

spec fn has_a_vote(by_contest: [List<SourceCounts>], id: Int) -> Bool {
  any sources in by_contest {
    any source in sources {
      source.id == id and any lines in source.counts {
        any count in lines { count.votes() > 0 }
      }
    }
  }
}

// Whether the only change is that the sources with no votes have lost their counts.
spec fn are_all_blanked(before: [List<SourceCounts>], after: [List<SourceCounts>]) -> Bool {
  before.size == after.size
    and every contest, sources in after { are_blanked(before[contest], sources, before) }
}

spec fn are_blanked(
  before: [SourceCounts],
  after: [SourceCounts],
  by_contest: [List<SourceCounts>],
) -> Bool {
  before.size == after.size
    and every at, source in after { is_blanked(before[at], source, by_contest) }
}

spec fn is_blanked(
  before: SourceCounts,
  after: SourceCounts,
  by_contest: [List<SourceCounts>],
) -> Bool {
  if has_a_vote(by_contest, before.id) {
    after == before
  } else {
    have_same_shape(before, after) and is_blank(after)
  }
}

proof fn blanking_follows_the_rows(sheet: Sheet, after: [List<SourceCounts>], county: Mapping) {
  spec before = sheet.by_contest
  spec rows = sheet.rows

  require is_sound(sheet, county) and are_all_blanked(before, after)

  claim is_laid_out(after, county)
  claim holds_just_sources_with_votes(after, rows, county)
  claim has_totals_of(after, rows, county)

  layout_is_kept(before, after, county)
  blanking_loses_no_vote(before, after)
  prove every id, source in county.sources {
    has_a_vote(before, id) == shows_a_vote(rows, source)
  } by {
    votes_come_from_rows(sheet, county, id)
  }
}

proof fn blanking_loses_no_vote(before: [List<SourceCounts>], after: [List<SourceCounts>]) {
  require are_all_blanked(before, after)
  claim keeps_votes(before, after)
}

proof fn votes_come_from_rows(sheet: Sheet, county: Mapping, id: Size) {
  spec by_contest = sheet.by_contest
  spec rows = sheet.rows

  require is_sound(sheet, county) and id < county.sources.size

  claim has_a_vote(by_contest, id) == shows_a_vote(rows, county.sources[id])

  prove every place: Place {
    if count_at(by_contest, place) is some(count) and count.votes() > 0 {
      county.sources.get(by_contest[place.contest][place.source].id) is some(source)
        and shows_a_vote(rows, source)
    }
  } by {
    count_has_a_row(by_contest, rows, county, place)
  }

  prove every row in rows {
    every place: Place {
      if has_label(row, label_at(by_contest, county, place)) {
        any count in lines_at(by_contest, place) { count.votes() == value_of_digits(row.votes, 10) }
      }
    }
  } by {
    row_has_a_count(by_contest, rows, county, place, row)
  }

  prove every contest, sources in by_contest {
    every source, counts in sources {
      every candidate, lines in counts.counts {
        every line, count in lines {
          count_at(by_contest, Place { contest, source, candidate, line }) == count
        }
      }
    }
  }
}

proof fn count_has_a_row(
  by_contest: [List<SourceCounts>],
  rows: [Row],
  county: Mapping,
  place: Place,
) {
  require is_laid_out(by_contest, county) and holds_just(by_contest, rows, county)
  require count_at(by_contest, place) is some(count) and count.votes() > 0
  claim county.sources.get(by_contest[place.contest][place.source].id) is some(source)
    and shows_a_vote(rows, source)

  // A count with no label is a write-in's, whose row has the label of the candidate's own.
  if label_at(by_contest, county, place) is none {
    own = Place { ..place, line: 0 }
    label = label_at(by_contest, county, own) else return
    prove ends_with_write_ins(lines_at(by_contest, own), rows, label)
  }
}

proof fn row_has_a_count(
  by_contest: [List<SourceCounts>],
  rows: [Row],
  county: Mapping,
  place: Place,
  row: Row,
) {
  spec label = label_at(by_contest, county, place)

  require holds_just(by_contest, rows, county) and rows.has(row) and has_label(row, label)

  claim any count in lines_at(by_contest, place) { count.votes() == value_of_digits(row.votes, 10) }

  if is_write_in(row, label) { prove write_ins_with(rows, label).has(row) }
}
