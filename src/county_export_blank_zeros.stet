// Tabulators print 0 for what they haven't counted. So in an export with no `reported` column, a
// source's zeros are believed only if it has a vote, in any contest.
part of county_export

// Call this after the last row. Returns how many sources had a zero to blank.
fn Sheet.blank_unconfirmed_zeros(edit self, county: Mapping) -> Size {
  proved require is_sound(self, county)
  claim is_laid_out(@by_contest, county) and has_totals_of(@by_contest, @rows, county)
  claim holds_just_sources_with_votes(@by_contest, @rows, county)

  spec as_written = self
  source_count = blank_sources_without_votes(edit @by_contest)
  proof blanking_follows_the_rows(as_written, @by_contest, county)
  source_count
}

fn blank_sources_without_votes(edit by_contest: List<List<SourceCounts>>) -> Size {
  claim are_all_blanked(old by_contest, by_contest)

  with_votes = sources_with_votes(by_contest)
  var blanked = Set<Size>()
  for contest, edit sources in by_contest {
    invariant every rest in contest..by_contest.size { by_contest[rest] == (old by_contest)[rest] }
    invariant every done in 0..contest {
      are_blanked((old by_contest)[done], by_contest[done], old by_contest)
    }

    for at, edit source in sources {
      invariant every rest in at..sources.size { sources[rest] == (old by_contest)[contest][rest] }
      invariant every done in 0..at {
        is_blanked((old by_contest)[contest][done], sources[done], old by_contest)
      }

      if with_votes.has(source.id) { continue }
      if source.counts.any(counts => counts.has(:reported(0))) { _ = blanked.add(source.id) }
      source.counts = source.counts.map(counts => List.filled(counts.size, Count.missing))
    }
  }

  blanked.size
}

fn sources_with_votes(by_contest: [List<SourceCounts>]) -> Set<Size> {
  claim every id: Size { result.has(id) == has_a_vote(by_contest, id) }

  var ids = Set<Size>()
  for sources in by_contest {
    for source in sources {
      if source.counts.any(counts => counts.any(count => count.votes() > 0)) {
        _ = ids.add(source.id)
      }
    }
  }

  ids
}
