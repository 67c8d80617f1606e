// A tabulator may print a certified write-in's row only where they have votes. With
// `zero_if_missing`, the mapping vouches that they have none in any other source whose write-ins
// have been counted.
part of county_export

// Call this after any zeros are blanked, so that an unconfirmed zero can't vouch for another.
fn Sheet.add_vouched_zeros(edit self, county: Mapping) {
  proved require is_laid_out(@by_contest, county) and has_totals_of(@by_contest, @rows, county)
  proved require knows_its_rows(self, county)
  proved require holds_just(@by_contest, @rows, county)
    or holds_just_sources_with_votes(@by_contest, @rows, county)
  claim is_laid_out(@by_contest, county) and has_totals_of(@by_contest, @rows, county)
  claim gains_vouched_zeros(old @by_contest, @by_contest, @rows, county)
  claim invents_no_count(@by_contest, @rows, county)
  claim if holds_just_sources_with_votes(old @by_contest, @rows, county) {
    every sources in @by_contest { report_only_with_votes(sources, @rows, county) }
  }

  spec before = @by_contest
  places = @vouched_places(county)
  put_zeros(edit @by_contest, places)
  proof vouched_zeros_have_rows(before, @by_contest, @rows, county)
  proof reported_sources_show_votes(before, self, county)
}

fn Sheet.vouched_places(self, county: Mapping) -> Set<Place> {
  proved require is_laid_out(@by_contest, county) and knows_its_rows(self, county)
  claim every place: Place {
    result.has(place) == is_vouched_for(place, @by_contest, @rows, county)
  }

  var places = Set<Place>()
  for contest, sources in @by_contest {
    invariant every place: Place {
      places.has(place)
        == (place.contest < contest and is_vouched_for(place, @by_contest, @rows, county))
    }

    candidates = county.contests[contest].candidates
    owner = candidates.find_where(each => each.prefix() is not none) else continue
    for candidate, listed in candidates {
      invariant every place: Place {
        places.has(place)
          == ((place.contest, place.candidate) < (contest, candidate)
            and is_vouched_for(place, @by_contest, @rows, county))
      }

      if not listed.is_zero_if_missing() { continue }
      for source, counted in sources {
        invariant every place: Place {
          places.has(place)
            == ((place.contest, place.candidate, place.source) < (contest, candidate, source)
              and is_vouched_for(place, @by_contest, @rows, county))
        }

        place = Place { contest, source, candidate, slot: 0 }
        if counted.counts[owner][0] is :reported(_) and not @filled.has(place) {
          _ = places.add(place)
        }
      }
    }
  }

  places
}

fn put_zeros(edit by_contest: List<List<SourceCounts>>, places: Set<Place>) {
  proved require every place in places { count_at(by_contest, place) is some(:missing) }
  claim keeps_layout(old by_contest, by_contest) and keeps_votes(old by_contest, by_contest)
  claim every place: Place {
    is_zeroed_if(places.has(place), place, old by_contest, by_contest)
  }

  for place in places {
    invariant every each: Place {
      is_zeroed_if(places.has(each) and not _rest.has(each), each, old by_contest, by_contest)
    }

    put_count(edit by_contest, place, :reported(0))
  }
}
