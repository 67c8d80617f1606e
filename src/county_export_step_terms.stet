// The terms for what's true of a Sheet along the way, and for what each step changes.
part of county_export

spec fn is_sound(sheet: Sheet, county: Mapping) -> Bool {
  is_indexed(sheet, county)
    and is_laid_out(sheet.by_contest, county)
    and holds_just(sheet.by_contest, sheet.rows, county)
    and has_totals_of(sheet.by_contest, sheet.rows, county)
    and knows_its_rows(sheet, county)
    and every place: Place {
      every row in write_ins_with(sheet.rows, label_at(sheet.by_contest, county, place)) {
        sheet.write_ins.has((place, row.candidate))
      }
    }
}

// Whether `filled` has just the places that have a row. This clause of `is_sound` has a name
// because it still holds once zeros have been blanked, when the whole no longer does.
spec fn knows_its_rows(sheet: Sheet, county: Mapping) -> Bool {
  every place: Place {
    sheet.filled.has(place)
      != rows_with(sheet.rows, label_at(sheet.by_contest, county, place)).is_empty()
  }
}

spec fn is_indexed(sheet: Sheet, county: Mapping) -> Bool {
  indexes_contests(sheet.contest_ids, county) and indexes_sources(sheet.source_ids, county)
}

spec fn indexes_contests(ids: Map<Text, Size>, county: Mapping) -> Bool {
  every title, id in ids {
    county.contests.get(id) is some(contest) and has_title(contest, title)
  }
}

spec fn indexes_sources(ids: Map<Text, Map<Text, Size>>, county: Mapping) -> Bool {
  every group, versions in ids {
    every version, id in versions {
      county.sources.get(id) is some(source) and source.group == group and source.version == version
    }
  }
}

spec fn is_blank(source: SourceCounts) -> Bool {
  every counts in source.counts {
    every count in counts { count is :missing }
  }
}

spec fn are_blank(by_contest: [List<SourceCounts>]) -> Bool {
  every sources in by_contest {
    every source in sources { is_blank(source) }
  }
}

spec fn have_no_write_ins(by_contest: [List<SourceCounts>], county: Mapping) -> Bool {
  every contest, sources in by_contest {
    every source in sources {
      every at, counts in source.counts {
        county.contests.get(contest)?.candidates.get(at) is some(candidate)
          and counts.size == candidate.parties().size
      }
    }
  }
}

spec fn have_same_shape(a: SourceCounts, b: SourceCounts) -> Bool {
  a.id == b.id
    and a.cells == b.cells
    and a.counts.size == b.counts.size
    and every at, counts in b.counts { counts.size == a.counts[at].size }
}

// Whether the only change is that a missing count has arrived.
spec fn gains_count(
  before: [List<SourceCounts>],
  after: [List<SourceCounts>],
  place: Place,
  count: Count,
) -> Bool {
  keeps_layout(before, after) and gains_votes(before, after, place, count) and every other: Place {
    earlier = candidate_counts_at(before, other)
    candidate_counts_at(after, other).size == earlier.size
      and every slot, now in candidate_counts_at(after, other) {
        now == if are_together(other, place) and slot == place.slot { count } else { earlier[slot] }
      }
  }
}

// Whether the only change is one more count, after those of the place's candidate.
spec fn gains_write_in(
  before: [List<SourceCounts>],
  after: [List<SourceCounts>],
  place: Place,
  count: Count,
) -> Bool {
  keeps_layout(before, after) and gains_votes(before, after, place, count) and every other: Place {
    earlier = candidate_counts_at(before, other)
    candidate_counts_at(after, other)
      == if are_together(other, place) { earlier + [count] } else { earlier }
  }
}

// Whether two places are the same candidate's, in the same source.
spec fn are_together(a: Place, b: Place) -> Bool {
  a.contest == b.contest and a.source == b.source and a.candidate == b.candidate
}

spec fn gains_votes(
  before: [List<SourceCounts>],
  after: [List<SourceCounts>],
  place: Place,
  count: Count,
) -> Bool {
  before.size == after.size and every contest, sources in after {
    every candidate: Size {
      tally.county_votes(sources, candidate)
        == tally.county_votes(before[contest], candidate)
          + if contest == place.contest and candidate == place.candidate {
            count.votes()
          } else {
            0
          }
    }
  }
}

spec fn keeps_votes(before: [List<SourceCounts>], after: [List<SourceCounts>]) -> Bool {
  before.size == after.size and every contest, sources in after {
    every candidate: Size {
      tally.county_votes(sources, candidate) == tally.county_votes(before[contest], candidate)
    }
  }
}

spec fn has_a_vote(by_contest: [List<SourceCounts>], id: Int) -> Bool {
  any sources in by_contest {
    any source in sources {
      source.id == id and any counts in source.counts {
        any count in counts { count.votes() > 0 }
      }
    }
  }
}

// Whether the only change is that the sources with no votes have lost their counts.
spec fn are_all_blanked(before: [List<SourceCounts>], after: [List<SourceCounts>]) -> Bool {
  before.size == after.size
    and every contest, sources in after { are_blanked(before[contest], sources, before) }
}

spec fn are_blanked(
  before: [SourceCounts],
  after: [SourceCounts],
  by_contest: [List<SourceCounts>],
) -> Bool {
  before.size == after.size
    and every at, source in after { is_blanked(before[at], source, by_contest) }
}

spec fn is_blanked(
  before: SourceCounts,
  after: SourceCounts,
  by_contest: [List<SourceCounts>],
) -> Bool {
  if has_a_vote(by_contest, before.id) {
    after == before
  } else {
    have_same_shape(before, after) and is_blank(after)
  }
}
