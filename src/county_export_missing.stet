// A tabulator may print a certified write-in's row only where they have votes. With
// `zero_if_missing`, the mapping vouches that they have none in any other source whose write-ins
// have been counted.
part of county_export

// Call this after any zeros are blanked, so that an unconfirmed zero can't vouch for another.
fn Sheet.add_vouched_zeros(edit self, county: Mapping) {
  for place in @vouched_places(county) { put_count(edit @by_contest, place, :reported(0)) }
}

fn Sheet.vouched_places(self, county: Mapping) -> List<Place> {
  var places = List<Place>()
  for contest, sources in @by_contest {
    candidates = county.contests[contest].candidates
    owner = candidates.find_where(each => each.prefix() is not none) else continue
    for candidate, listed in candidates {
      if not listed.is_zero_if_missing() { continue }
      for source, counted in sources {
        place = Place { contest, source, candidate, line: 0 }
        if counted.counts[owner][0] is :reported(_) and not @filled.has(place) {
          places.push(place)
        }
      }
    }
  }

  places
}
