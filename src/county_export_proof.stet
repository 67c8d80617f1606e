// What's true of a Sheet while it's being filled, and why each row keeps it true.
part of county_export

spec fn indexes_contests(ids: Map<Text, Size>, county: Mapping) -> Bool {
  every title, id in ids {
    county.contests.get(id) is some(contest) and has_title(contest, title)
  }
}

spec fn indexes_sources(ids: Map<Text, Map<Text, Size>>, county: Mapping) -> Bool {
  every group, versions in ids {
    every version, id in versions {
      county.sources.get(id) is some(source) and source.group == group and source.version == version
    }
  }
}

spec fn is_indexed(sheet: Sheet, county: Mapping) -> Bool {
  indexes_contests(sheet.contest_ids, county) and indexes_sources(sheet.source_ids, county)
}

spec fn is_blank(source: SourceCounts) -> Bool {
  every lines in source.counts {
    every count in lines { count is :missing }
  }
}

spec fn are_blank(by_contest: [List<SourceCounts>]) -> Bool {
  every sources in by_contest {
    every source in sources { is_blank(source) }
  }
}

spec fn have_no_write_ins(by_contest: [List<SourceCounts>], county: Mapping) -> Bool {
  every contest, sources in by_contest {
    every source in sources {
      every at, lines in source.counts {
        county.contests.get(contest)?.candidates.get(at) is some(candidate)
          and lines.size == candidate.parties().size
      }
    }
  }
}

spec fn have_same_shape(a: SourceCounts, b: SourceCounts) -> Bool {
  a.id == b.id
    and a.cells == b.cells
    and a.counts.size == b.counts.size
    and every at, lines in b.counts { lines.size == a.counts[at].size }
}

// Whether every source is where it was, and has at least the lines that it had.
spec fn keeps_layout(before: [List<SourceCounts>], after: [List<SourceCounts>]) -> Bool {
  before.size == after.size and every contest, sources in after {
    sources.size == before[contest].size and every at, source in sources {
      earlier = before[contest][at]
      source.id == earlier.id
        and source.cells == earlier.cells
        and source.counts.size == earlier.counts.size
        and every candidate, lines in source.counts { lines.size >= earlier.counts[candidate].size }
    }
  }
}

// Whether the only change is that a missing count has arrived.
spec fn gains_count(
  before: [List<SourceCounts>],
  after: [List<SourceCounts>],
  place: Place,
  count: Count,
) -> Bool {
  keeps_layout(before, after) and gains_votes(before, after, place, count) and every other: Place {
    earlier = lines_at(before, other)
    lines_at(after, other).size == earlier.size and every line, now in lines_at(after, other) {
      now == if are_together(other, place) and line == place.line { count } else { earlier[line] }
    }
  }
}

// Whether the only change is one more count, after those of the place's candidate.
spec fn gains_write_in(
  before: [List<SourceCounts>],
  after: [List<SourceCounts>],
  place: Place,
  count: Count,
) -> Bool {
  keeps_layout(before, after) and gains_votes(before, after, place, count) and every other: Place {
    earlier = lines_at(before, other)
    lines_at(after, other) == if are_together(other, place) { earlier + [count] } else { earlier }
  }
}

// Whether two places are the same candidate's, in the same source.
spec fn are_together(a: Place, b: Place) -> Bool {
  a.contest == b.contest and a.source == b.source and a.candidate == b.candidate
}

spec fn gains_votes(
  before: [List<SourceCounts>],
  after: [List<SourceCounts>],
  place: Place,
  count: Count,
) -> Bool {
  before.size == after.size and every contest, sources in after {
    every candidate: Size {
      tally.county_votes(sources, candidate)
        == tally.county_votes(before[contest], candidate)
          + if contest == place.contest and candidate == place.candidate {
            count.votes()
          } else {
            0
          }
    }
  }
}

spec fn is_sound(sheet: Sheet, county: Mapping) -> Bool {
  is_indexed(sheet, county)
    and is_laid_out(sheet.by_contest, county)
    and holds_just(sheet.by_contest, sheet.rows, county)
    and has_totals_of(sheet.by_contest, sheet.rows, county)
    and knows_its_rows(sheet, county)
    and every place: Place {
      every row in write_ins_with(sheet.rows, label_at(sheet.by_contest, county, place)) {
        sheet.write_ins.has((place, row.candidate))
      }
    }
}

proof fn row_has_one_place(
  row: Row,
  by_contest: [List<SourceCounts>],
  county: Mapping,
  place: Place,
) {
  require is_laid_out(by_contest, county) and has_label(row, label_at(by_contest, county, place))
  claim every other: Place {
    if has_label(row, label_at(by_contest, county, other)) { other == place }
  } by {
    prove other.contest == place.contest
    prove other.source == place.source
    prove other.candidate == place.candidate
    prove other.line == place.line
  }

  claim count_at(by_contest, place) is not none
}

proof fn layout_is_kept(
  before: [List<SourceCounts>],
  after: [List<SourceCounts>],
  county: Mapping,
) {
  require is_laid_out(before, county) and keeps_layout(before, after)
  claim is_laid_out(after, county)
  claim every place: Place {
    label_at(after, county, place) == label_at(before, county, place)
  }
}

proof fn totals_are_kept(
  before: [List<SourceCounts>],
  after: [List<SourceCounts>],
  rows: [Row],
  row: Row,
  place: Place,
  count: Count,
  county: Mapping,
) {
  require has_totals_of(before, rows, county) and has_label(row, label_at(before, county, place))
  require is_written_as(count, row.votes, row.reported) and gains_votes(before, after, place, count)
  claim has_totals_of(after, rows + [row], county)

  prove every id, contest in county.contests {
    every at, candidate in contest.candidates {
      is_for(row, contest, candidate) == (id == place.contest and at == place.candidate)
    }
  }
}

proof fn row_lands(
  before: [List<SourceCounts>],
  after: [List<SourceCounts>],
  rows: [Row],
  row: Row,
  place: Place,
  count: Count,
  county: Mapping,
) {
  spec label = label_at(before, county, place)

  require is_laid_out(before, county) and holds_just(before, rows, county)
  require has_label(row, label)
    and not is_write_in(row, label)
    and rows_with(rows, label).is_empty()
  require is_written_as(count, row.votes, row.reported) and gains_count(before, after, place, count)

  claim holds_just(after, rows + [row], county)
  claim every other: Place {
    other == place
      or rows_with(rows + [row], label_at(after, county, other))
        == rows_with(rows, label_at(before, county, other))
  }

  row_has_one_place(row, before, county, place)
  layout_is_kept(before, after, county)
}

proof fn write_in_lands(
  before: [List<SourceCounts>],
  after: [List<SourceCounts>],
  rows: [Row],
  row: Row,
  place: Place,
  count: Count,
  county: Mapping,
) {
  spec label = label_at(before, county, place)

  require is_laid_out(before, county) and holds_just(before, rows, county)
  require has_label(row, label) and is_write_in(row, label)
  require every earlier in write_ins_with(rows, label) { earlier.candidate != row.candidate }
  require is_written_as(count, row.votes, row.reported)
    and gains_write_in(before, after, place, count)

  claim holds_just(after, rows + [row], county)
  claim every other: Place {
    rows_with(rows + [row], label_at(after, county, other))
      == rows_with(rows, label_at(before, county, other))
  }

  row_has_one_place(row, before, county, place)
  layout_is_kept(before, after, county)
}
