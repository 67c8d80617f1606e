// A tabulator may print a certified write-in's row only where they have votes. With
// `zero_if_missing`, the mapping vouches that they have none in any other source whose write-ins
// have been counted.
part of county_export

// Call this after any zeros are blanked, so that an unconfirmed zero can't vouch for another.
fn Sheet.add_vouched_zeros(edit self, county: Mapping) {
  proved require is_laid_out(@by_contest, county) and has_totals_of(@by_contest, @rows, county)
  proved require knows_its_rows(self, county)
  proved require holds_just(@by_contest, @rows, county)
    or holds_just_sources_with_votes(@by_contest, @rows, county)
  claim is_laid_out(@by_contest, county) and has_totals_of(@by_contest, @rows, county)
  claim gains_vouched_zeros(old @by_contest, @by_contest, @rows, county)
  claim invents_no_count(@by_contest, @rows, county)
  claim if holds_just_sources_with_votes(old @by_contest, @rows, county) {
    every sources in @by_contest { report_only_with_votes(sources, @rows, county) }
  }

  spec before = @by_contest
  places = @vouched_places(county)
  put_zeros(edit @by_contest, places)
  proof vouched_zeros_have_rows(before, @by_contest, @rows, county)
  proof reported_sources_show_votes(before, self, county)
}

fn Sheet.vouched_places(self, county: Mapping) -> Set<Place> {
  proved require is_laid_out(@by_contest, county) and knows_its_rows(self, county)
  claim every place: Place {
    result.has(place) == is_vouched_for(place, @by_contest, @rows, county)
  }

  var places = Set<Place>()
  for contest, sources in @by_contest {
    invariant every place: Place {
      places.has(place)
        == (place.contest < contest and is_vouched_for(place, @by_contest, @rows, county))
    }

    candidates = county.contests[contest].candidates
    owner = candidates.find_where(each => each.prefix() is not none) else continue
    for candidate, listed in candidates {
      invariant every place: Place {
        places.has(place)
          == ((place.contest, place.candidate) < (contest, candidate)
            and is_vouched_for(place, @by_contest, @rows, county))
      }

      if not listed.is_zero_if_missing() { continue }
      for source, counted in sources {
        invariant every place: Place {
          places.has(place)
            == ((place.contest, place.candidate, place.source) < (contest, candidate, source)
              and is_vouched_for(place, @by_contest, @rows, county))
        }

        place = Place { contest, source, candidate, line: 0 }
        if counted.counts[owner][0] is :reported(_) and not @filled.has(place) {
          _ = places.add(place)
        }
      }
    }
  }

  places
}

fn put_zeros(edit by_contest: List<List<SourceCounts>>, places: Set<Place>) {
  proved require every place in places { count_at(by_contest, place) is some(:missing) }
  claim keeps_layout(old by_contest, by_contest) and keeps_votes(old by_contest, by_contest)
  claim every place: Place {
    is_zeroed_if(places.has(place), place, old by_contest, by_contest)
  }

  for place in places {
    invariant every each: Place {
      is_zeroed_if(places.has(each) and not _rest.has(each), each, old by_contest, by_contest)
    }

    put_count(edit by_contest, place, :reported(0))
  }
}

// The terms that the claims use.

// Whether the only change is a reported 0 at each place that the mapping vouches for.
spec fn gains_vouched_zeros(
  before: [List<SourceCounts>],
  after: [List<SourceCounts>],
  rows: [Row],
  county: Mapping,
) -> Bool {
  keeps_layout(before, after) and every place: Place {
    is_zeroed_if(is_vouched_for(place, before, rows, county), place, before, after)
  }
}

spec fn is_zeroed_if(
  is_zeroed: Bool,
  place: Place,
  before: [List<SourceCounts>],
  after: [List<SourceCounts>],
) -> Bool {
  if is_zeroed {
    count_at(after, place) is some(:reported(0))
  } else {
    count_at(after, place) == count_at(before, place)
  }
}

spec fn is_vouched_for(
  place: Place,
  by_contest: [List<SourceCounts>],
  rows: [Row],
  county: Mapping,
) -> Bool {
  label = label_at(by_contest, county, place) else return false
  label.candidate.lines.value.zero_if_missing
    and rows_with(rows, label).is_empty()
    and any at, owner in label.contest.candidates {
      owner.lines.value.prefix is not none
        and count_at(by_contest, Place { ..place, candidate: at, line: 0 }) is some(:reported(_))
    }
}

spec fn keeps_votes(before: [List<SourceCounts>], after: [List<SourceCounts>]) -> Bool {
  before.size == after.size and every contest, sources in after {
    every candidate: Size {
      tally.county_votes(sources, candidate) == tally.county_votes(before[contest], candidate)
    }
  }
}

// Whether `filled` has just the places that have a row. This clause of `is_sound` has a name
// because it still holds once zeros have been blanked, when the whole no longer does.
spec fn knows_its_rows(sheet: Sheet, county: Mapping) -> Bool {
  every place: Place {
    sheet.filled.has(place)
      != rows_with(sheet.rows, label_at(sheet.by_contest, county, place)).is_empty()
  }
}

// Whether a count that has no row is unreported, or else is a 0 under zero_if_missing, beside a
// reported row of the prefix's candidate.
spec fn invents_no_count(by_contest: [List<SourceCounts>], rows: [Row], county: Mapping) -> Bool {
  every place: Place {
    if label_at(by_contest, county, place) is some(label) and rows_with(rows, label).is_empty() {
      count_at(by_contest, place) is some(:missing)
        or (count_at(by_contest, place) is some(:reported(0))
          and label.candidate.lines.value.zero_if_missing
          and any row in rows { is_reported_own_row(row, label.source, label.contest) })
    }
  }
}

spec fn is_reported_own_row(row: Row, source: Source, contest: Contest) -> Bool {
  is_from(row, source)
    and has_title(contest, row.contest)
    and any owner in contest.candidates {
      owner.lines.value.prefix is not none and owner.name == row.candidate
    }
    and row.reported == "yes"
    and not row.votes.is_empty()
}

proof fn vouched_zeros_have_rows(
  before: [List<SourceCounts>],
  after: [List<SourceCounts>],
  rows: [Row],
  county: Mapping,
) {
  require is_laid_out(before, county) and gains_vouched_zeros(before, after, rows, county)
  require holds_just(before, rows, county) or holds_just_sources_with_votes(before, rows, county)
  claim invents_no_count(after, rows, county)

  layout_is_kept(before, after, county)
  prove every place: Place {
    if label_at(before, county, place) is some(label)
        and label.candidate.lines.value.prefix is not none
        and count_at(before, place) is some(:reported(_)) {
      any row in rows { is_reported_own_row(row, label.source, label.contest) }
    }
  }
}

// Every source has a first count, which would be missing if the source showed no vote.
proof fn reported_sources_show_votes(before: [List<SourceCounts>], sheet: Sheet, county: Mapping) {
  spec after = sheet.by_contest
  spec rows = sheet.rows

  require is_laid_out(before, county) and gains_vouched_zeros(before, after, rows, county)

  claim if holds_just_sources_with_votes(before, rows, county) {
    every sources in after { report_only_with_votes(sources, rows, county) }
  }

  if not holds_just_sources_with_votes(before, rows, county) { return }

  prove every place: Place {
    if label_at(before, county, place) is some(label)
        and count_at(after, place) is some(:reported(_)) {
      shows_a_vote(rows, label.source)
    }
  }

  prove every contest, sources in after { report_only_with_votes(sources, rows, county) } by {
    prove every at, source in sources {
      if tally.have_all_reported([source]) {
        county.sources.get(source.id) is some(listed) and shows_a_vote(rows, listed)
      }
    } by {
      first = Place { contest, source: at, candidate: 0, line: 0 }
      prove count_at(after, first) == source.counts[0][0]
    }
  }
}
