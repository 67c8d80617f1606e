// The lemmas that show why each step keeps the claims true.
part of county_export

// Entering a row.

proof fn row_has_one_place(
  row: Row,
  by_contest: [List<SourceCounts>],
  county: Mapping,
  place: Place,
) {
  require is_laid_out(by_contest, county) and has_label(row, label_at(by_contest, county, place))
  claim every other: Place {
    if has_label(row, label_at(by_contest, county, other)) { other == place }
  } by {
    prove other.contest == place.contest
    prove other.source == place.source
    prove other.candidate == place.candidate
    prove other.slot == place.slot
  }

  claim count_at(by_contest, place) is not none
}

proof fn layout_is_kept(
  before: [List<SourceCounts>],
  after: [List<SourceCounts>],
  county: Mapping,
) {
  require is_laid_out(before, county) and keeps_layout(before, after)
  claim is_laid_out(after, county)
  claim every place: Place {
    label_at(after, county, place) == label_at(before, county, place)
  }
}

proof fn totals_are_kept(
  before: [List<SourceCounts>],
  after: [List<SourceCounts>],
  rows: [Row],
  row: Row,
  place: Place,
  count: Count,
  county: Mapping,
) {
  require has_totals_of(before, rows, county) and has_label(row, label_at(before, county, place))
  require is_written_as(count, row.votes, row.reported) and gains_votes(before, after, place, count)
  claim has_totals_of(after, rows + [row], county)

  prove every id, contest in county.contests {
    every at, candidate in contest.candidates {
      is_for(row, contest, candidate) == (id == place.contest and at == place.candidate)
    }
  }
}

proof fn row_lands(
  before: [List<SourceCounts>],
  after: [List<SourceCounts>],
  rows: [Row],
  row: Row,
  place: Place,
  count: Count,
  county: Mapping,
) {
  spec label = label_at(before, county, place)

  require is_laid_out(before, county) and holds_just(before, rows, county)
  require has_label(row, label)
    and not is_write_in(row, label)
    and rows_with(rows, label).is_empty()
  require is_written_as(count, row.votes, row.reported) and gains_count(before, after, place, count)

  claim holds_just(after, rows + [row], county)
  claim every other: Place {
    other == place
      or rows_with(rows + [row], label_at(after, county, other))
        == rows_with(rows, label_at(before, county, other))
  }

  row_has_one_place(row, before, county, place)
  layout_is_kept(before, after, county)
}

proof fn write_in_lands(
  before: [List<SourceCounts>],
  after: [List<SourceCounts>],
  rows: [Row],
  row: Row,
  place: Place,
  count: Count,
  county: Mapping,
) {
  spec label = label_at(before, county, place)

  require is_laid_out(before, county) and holds_just(before, rows, county)
  require has_label(row, label) and is_write_in(row, label)
  require every earlier in write_ins_with(rows, label) { earlier.candidate != row.candidate }
  require is_written_as(count, row.votes, row.reported)
    and gains_write_in(before, after, place, count)

  claim holds_just(after, rows + [row], county)
  claim every other: Place {
    rows_with(rows + [row], label_at(after, county, other))
      == rows_with(rows, label_at(before, county, other))
  }

  row_has_one_place(row, before, county, place)
  layout_is_kept(before, after, county)
}

// Blanking the unconfirmed zeros.

proof fn blanking_follows_the_rows(sheet: Sheet, after: [List<SourceCounts>], county: Mapping) {
  spec before = sheet.by_contest
  spec rows = sheet.rows

  require is_sound(sheet, county) and are_all_blanked(before, after)

  claim is_laid_out(after, county)
  claim holds_just_sources_with_votes(after, rows, county)
  claim has_totals_of(after, rows, county)

  layout_is_kept(before, after, county)
  blanking_loses_no_vote(before, after)
  prove every id, source in county.sources {
    has_a_vote(before, id) == shows_a_vote(rows, source)
  } by {
    votes_come_from_rows(sheet, county, id)
  }
}

proof fn blanking_loses_no_vote(before: [List<SourceCounts>], after: [List<SourceCounts>]) {
  require are_all_blanked(before, after)
  claim keeps_votes(before, after)
}

proof fn votes_come_from_rows(sheet: Sheet, county: Mapping, id: Size) {
  spec by_contest = sheet.by_contest
  spec rows = sheet.rows

  require is_sound(sheet, county) and id < county.sources.size

  claim has_a_vote(by_contest, id) == shows_a_vote(rows, county.sources[id])

  prove every place: Place {
    if count_at(by_contest, place) is some(count) and count.votes() > 0 {
      county.sources.get(by_contest[place.contest][place.source].id) is some(source)
        and shows_a_vote(rows, source)
    }
  } by {
    count_has_a_row(by_contest, rows, county, place)
  }

  prove every row in rows {
    every place: Place {
      if has_label(row, label_at(by_contest, county, place)) {
        any count in candidate_counts_at(by_contest, place) {
          count.votes() == value_of_digits(row.votes, 10)
        }
      }
    }
  } by {
    row_has_a_count(by_contest, rows, county, place, row)
  }

  prove every contest, sources in by_contest {
    every source, counted in sources {
      every candidate, counts in counted.counts {
        every slot, count in counts {
          count_at(by_contest, Place { contest, source, candidate, slot }) == count
        }
      }
    }
  }
}

proof fn count_has_a_row(
  by_contest: [List<SourceCounts>],
  rows: [Row],
  county: Mapping,
  place: Place,
) {
  require is_laid_out(by_contest, county) and holds_just(by_contest, rows, county)
  require count_at(by_contest, place) is some(count) and count.votes() > 0
  claim county.sources.get(by_contest[place.contest][place.source].id) is some(source)
    and shows_a_vote(rows, source)

  // A count with no label is a write-in's, whose row has the label of the candidate's own.
  if label_at(by_contest, county, place) is none {
    own = Place { ..place, slot: 0 }
    label = label_at(by_contest, county, own) else return
    prove ends_with_write_ins(candidate_counts_at(by_contest, own), rows, label)
  }
}

proof fn row_has_a_count(
  by_contest: [List<SourceCounts>],
  rows: [Row],
  county: Mapping,
  place: Place,
  row: Row,
) {
  spec label = label_at(by_contest, county, place)

  require holds_just(by_contest, rows, county) and rows.has(row) and has_label(row, label)

  claim any count in candidate_counts_at(by_contest, place) {
    count.votes() == value_of_digits(row.votes, 10)
  }

  if is_write_in(row, label) { prove write_ins_with(rows, label).has(row) }
}

// Adding the vouched zeros.

proof fn vouched_zeros_have_rows(
  before: [List<SourceCounts>],
  after: [List<SourceCounts>],
  rows: [Row],
  county: Mapping,
) {
  require is_laid_out(before, county) and gains_vouched_zeros(before, after, rows, county)
  require holds_just(before, rows, county) or holds_just_sources_with_votes(before, rows, county)
  claim invents_no_count(after, rows, county)

  layout_is_kept(before, after, county)
  prove every place: Place {
    if label_at(before, county, place) is some(label)
        and label.candidate.row_rule.value.prefix is not none
        and count_at(before, place) is some(:reported(_)) {
      any row in rows { is_reported_own_row(row, label.source, label.contest) }
    }
  }
}

// Every source has a first count, which would be missing if the source showed no vote.
proof fn reported_sources_show_votes(before: [List<SourceCounts>], sheet: Sheet, county: Mapping) {
  spec after = sheet.by_contest
  spec rows = sheet.rows

  require is_laid_out(before, county) and gains_vouched_zeros(before, after, rows, county)

  claim if holds_just_sources_with_votes(before, rows, county) {
    every sources in after { report_only_with_votes(sources, rows, county) }
  }

  if not holds_just_sources_with_votes(before, rows, county) { return }

  prove every place: Place {
    if label_at(before, county, place) is some(label)
        and count_at(after, place) is some(:reported(_)) {
      shows_a_vote(rows, label.source)
    }
  }

  prove every contest, sources in after { report_only_with_votes(sources, rows, county) } by {
    prove every at, source in sources {
      if tally.have_all_reported([source]) {
        county.sources.get(source.id) is some(listed) and shows_a_vote(rows, listed)
      }
    } by {
      first = Place { contest, source: at, candidate: 0, slot: 0 }
      prove count_at(after, first) == source.counts[0][0]
    }
  }
}
