// The report for people: where every vote went, and what the state file doesn't show.
import unicode
import ./changes { Kind }
import ./comparison { Comparison }
import ./figures { CandidateId, sums_by_candidate }
import ./mapping { Mapping }
import ./partition { Cell }
import ./remodel { ContestResult }
import ./tally { Count, SourceCounts, Unit }

pub fn summary(county: Mapping, results: [ContestResult]) -> Text {
  var unit_count = 0, complete_count = 0, exported = 0, withheld = 0
  for race in results {
    for unit in race.units {
      exported += unit.subtotals.sum(subtotal => subtotal.exported_votes())
      withheld += unit.subtotals.sum(subtotal => subtotal.withheld_votes())
    }

    if race.contest.state_id is none { continue }
    unit_count += race.units.size
    complete_count += race.units.count(unit => unit.status() is :complete)
  }

  units = "{complete_count.with_commas()} of {unit_count.with_noun("unit")} complete"
  "{county.county_name}: {units}, {exported.with_noun("vote")} exported, {withheld.with_commas()} withheld"
}

pub fn changes_summary(compared: Comparison) -> Text {
  counts = Kind.all.map(kind => {
    "{compared.changes.count(change => change.kind() == kind).with_commas()} {kind.name}"
  })

  "Since the earlier run: {counts.join(", ")}"
}

pub fn full_text(county: Mapping, results: [ContestResult], compared: Comparison? = none) -> Text {
  var sections: List<Text> = [
    "{summary(county, results)}\n",
    section("Votes received so far", reconciliation(results)),
    section(
      "Lost: precincts and methods that can't be told apart",
      combined_cells(county, results),
    ),
    section(
      "Lost: groups and ballot versions that are added together",
      combined_sources(county, results),
    ),
    section("Lost: party lines that are added together", combined_lines(results)),
    section("Withheld: units that aren't complete", incomplete_units(county, results)),
    section("Withheld: candidates that have no state id", unmapped_candidates(results)),
    section(
      "Still being counted: contests that have no state id",
      incomplete_unmapped_contests(county, results),
    ),
    section(
      "Left out: precincts and methods that no source covers",
      cells_without_sources(county, results),
    ),
  ]
  if compared is some(since) {
    sections.push(section("Changes since the earlier run", changed_candidates(county, since)))
  }

  sections.join("\n")
}

fn section(title: Str, body: Str) -> Text {
  "{title}\n" + indented(if body.is_empty() { "none" } else { body })
}

fn indented(text: Str) -> Text { text.lines().map(line => "  {line}\n").join("") }

fn total_text(counts: [Count]) -> Text {
  claim (result == "unreported") == counts.all(count => count is :missing)

  spec received = counts.sum(count => count.votes())
  spec is_final = are_reported(counts)
  claim result == "unreported" or result == marked_total(received, is_final)

  // Nobody takes a total for final while one of its counts is still out.
  claim if is_plain_number(result) { is_final }

  // Nobody reads that a candidate has no votes, while a count that may have some is still out.
  claim (result == "0") == (counts.size > 0 and counts.all(count => count is :reported(0)))

  if counts.all(count => count is :missing) { return "unreported" }
  votes = counts.sum(count => count.votes()).with_commas()
  if counts.all(count => count is :reported(_)) { votes } else { "{votes} so far" }
}

fn line_counts(race: ContestResult, candidate: Size, line: Size) -> List<Count> {
  claim are_reported(result) == every source in race.sources {
    tally.counts_of(source, candidate).get(line) is some(:reported(_))
  }

  race.units.flat_map(unit => unit.sources.map(source => source.counts[candidate][line]))
}

fn unit_counts(unit: Unit, candidate: Size) -> List<Count> {
  claim result.sum(count => count.votes()) == tally.county_votes(unit.sources, candidate)
  claim are_reported(result) == is_fully_counted(unit.sources, candidate)

  unit.sources.flat_map(source => source.counts[candidate])
}

fn candidate_counts(race: ContestResult, candidate: Size) -> List<Count> {
  require candidate < race.contest.candidates.size
  claim result.sum(count => count.votes()) == tally.county_votes(race.sources, candidate)
  claim are_reported(result) == is_fully_counted(race.sources, candidate)

  var counts = List<Count>()
  for at, unit in race.units {
    invariant counts.sum(count => count.votes())
      == tally.exported_votes(race.units[..at], candidate)
        + tally.withheld_votes(race.units[..at], candidate)
    invariant are_reported(counts)
      == every done in race.units[..at] { is_fully_counted(done.sources, candidate) }

    counts.append(unit_counts(unit, candidate))
  }

  counts
}

// A candidate's county total, and then the exported and withheld votes, if any count has arrived.
fn reconciled_totals(race: ContestResult, candidate: Size) -> List<Text> {
  require candidate < race.contest.candidates.size

  // The three numbers that a reader sees add up, and the first is marked until all its counts are
  // in.
  spec total = tally.county_votes(race.sources, candidate)
  spec exported = tally.exported_votes(race.units, candidate)
  claim if total > 0 {
    result.size == 3
      and result[0] == marked_total(total, is_fully_counted(race.sources, candidate))
      and result[1] == decimal_with_commas(exported)
      and result[2] == decimal_with_commas(total - exported)
  }

  received = total_text(candidate_counts(race, candidate))
  subtotals = race.units.map(unit => unit.subtotals[candidate])
  sent = subtotals.sum(subtotal => subtotal.exported_votes())
  held = subtotals.sum(subtotal => subtotal.withheld_votes())
  prove sent == exported
  prove held == tally.withheld_votes(race.units, candidate)
  if subtotals.all(subtotal => subtotal is :unreported) { return [received] }
  [received, sent.with_commas(), held.with_commas()]
}

fn reconciliation(results: [ContestResult]) -> Text {
  var rows: List<List<Text>> = [["Contest", "Candidate", "County total", "Exported", "Withheld"]]
  for race in results {
    for at, candidate in race.contest.candidates {
      names: List<Text> = [race.contest.name, candidate.name]
      rows.push(names + reconciled_totals(race, at))
    }
  }

  unicode.format_table(rows, [:left, :left, :right, :right, :right])
}

fn combined_cells(county: Mapping, results: [ContestResult]) -> Text {
  list_units(county, results, "counted together by", unit => {
    unit.sources.filter(source => source.cells.size > 1).map(source => source.id)
  })
}

fn combined_sources(county: Mapping, results: [ContestResult]) -> Text {
  list_units(county, results, "the sum of", unit => {
    if unit.sources.size > 1 { unit.sources.map(source => source.id) } else { [] }
  })
}

// Lists the units for which `find_causes` names any sources. Contests in which a unit has the same
// causes share an entry.
fn list_units(
  county: Mapping,
  results: [ContestResult],
  label: Str,
  find_causes: fn(Unit) -> List<Size>,
) -> Text {
  var contests_of = Map<(Text, Text), List<Text>>()
  for race in results {
    if race.contest.state_id is none { continue }
    for unit in race.units {
      causes = find_causes(unit)
      if causes.is_empty() { continue }
      key = (county.unit_name(unit.cells()), county.source_names(causes))
      contests_of.get_or_insert(key, []).push(race.contest.name)
    }
  }

  var text = ""
  for (unit, causes), contests in contests_of {
    text.add("{unit}\n  {label}: {causes}\n  in: {contests.join("; ")}\n")
  }

  text
}

fn combined_lines(results: [ContestResult]) -> Text {
  var rows = List<List<Text>>()
  for race in results {
    for at, candidate in race.contest.candidates {
      if candidate.state_id is none or candidate.parties().size == 1 { continue }
      for line, party in candidate.parties() {
        rows.push([
          race.contest.name,
          candidate.name,
          party,
          total_text(line_counts(race, at, line)),
        ])
      }
    }
  }

  unicode.format_table(rows, [:left, :left, :left, :right])
}

fn incomplete_units(county: Mapping, results: [ContestResult]) -> Text {
  var text = ""
  for race in results {
    if race.contest.state_id is none { continue }
    for unit in race.units {
      if unit.status() is :complete { continue }
      awaited = county.source_names(unit.awaited_sources())
      text.add("{race.contest.name} in {county.unit_name(unit.cells())}, waiting for {awaited}\n")
      if unit.status() is :unreported { continue }

      var rows = List<List<Text>>()
      for at, candidate in race.contest.candidates {
        // The others are listed as having no state id, and no vote should be listed twice.
        if candidate.state_id is not none {
          rows.push([candidate.name, total_text(unit_counts(unit, at))])
        }
      }

      text.add(indented(unicode.format_table(rows, [:left, :right])))
    }
  }

  text
}

fn unmapped_candidates(results: [ContestResult]) -> Text {
  var rows = List<List<Text>>()
  for race in results {
    for at, candidate in race.contest.candidates {
      if candidate.state_id is not none { continue }
      rows.push([race.contest.name, candidate.name, total_text(candidate_counts(race, at))])
    }
  }

  unicode.format_table(rows, [:left, :left, :right])
}

// These contests have no units in the state's files, so nothing else says what they're waiting for.
fn incomplete_unmapped_contests(county: Mapping, results: [ContestResult]) -> Text {
  var text = ""
  for race in results {
    if race.contest.state_id is not none { continue }
    awaited = race.units.flat_map(unit => unit.awaited_sources()).sorted()
    if awaited.is_empty() { continue }
    text.add("{race.contest.name}, waiting for {county.source_names(awaited)}\n")
  }

  text
}

// Lists the uncovered cells, which the mapping names in `left_out`. It also lists each cell that
// has a source in just some of its precinct's contests, which `left_out` can't name.
fn cells_without_sources(county: Mapping, results: [ContestResult]) -> Text {
  var contests_without = Map<Cell, List<Text>>()
  for race in results {
    if race.contest.state_id is none { continue }
    for cell in cells_in_no_unit(county, race) {
      contests_without.get_or_insert(cell, []).push(race.contest.name)
    }
  }

  covered = Set.of(county.sources.flat_map(source => source.cells))
  var text = ""
  for precinct in 0..county.precincts.size {
    for cell in cells_of(county, precinct) {
      if not covered.has(cell) {
        text.add("{county.unit_name([cell])}\n")
      } else if contests_without.get(cell) is some(contests) {
        text.add("{county.unit_name([cell])}\n  in: {contests.join("; ")}\n")
      }
    }
  }

  text
}

// The cells that a contest lacks, in the precincts that vote on it.
fn cells_in_no_unit(county: Mapping, race: ContestResult) -> List<Cell> {
  covered = Set.of(race.units.flat_map(unit => unit.cells()))
  precincts = Set.of(covered.map(cell => cell.precinct)).keys()
  precincts.flat_map(precinct => cells_of(county, precinct)).filter(cell => not covered.has(cell))
}

fn cells_of(county: Mapping, precinct: Size) -> List<Cell> {
  List.filled_by(county.methods.size, method => Cell { precinct, method })
}

fn changed_candidates(county: Mapping, compared: Comparison) -> Text {
  changed = Set.of(compared.changes.map(change => change.id.candidate_id()))
  was = sums_by_candidate(compared.earlier)
  now = sums_by_candidate(compared.present)

  // Those that the mapping no longer has come last.
  in_order = Set.of(state_candidates(county) + was.keys()).keys()
  var rows = List<List<Text>>()
  for id in in_order {
    if not changed.has(id) { continue }
    rows.push([id.contest, id.candidate, sum_text(was.get(id)), sum_text(now.get(id))])
  }

  unicode.format_table(rows, [:left, :left, :right, :right])
}

fn state_candidates(county: Mapping) -> List<CandidateId> {
  county.contests.flat_map(contest => contest.candidates.filter_map(candidate => CandidateId {
    contest: try contest.state_id,
    candidate: try candidate.state_id,
  }))
}

fn sum_text(sum: Int?) -> Text { sum?.with_commas() else "none" }

// The terms that the claims use.

spec fn are_reported(counts: [Count]) -> Bool {
  every count in counts { count is :reported(_) }
}

spec fn is_fully_counted(sources: [SourceCounts], candidate: Int) -> Bool {
  every source in sources { are_reported(tally.counts_of(source, candidate)) }
}

spec fn marked_total(votes: Int, is_final: Bool) -> [u8] {
  if is_final { decimal_with_commas(votes) } else { decimal_with_commas(votes) + " so far" }
}

spec fn is_plain_number(text: [u8]) -> Bool {
  every byte in text { byte is '0'..='9' | ',' }
}
