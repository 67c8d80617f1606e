// Compares what's written with a slow model of SPEC.md, on small generated counties.
import random
import ./completeness_csv
import ./generated_county { County, Total, method_count, precinct_count }
import ./report
import ./report_lines { squeezed }
import ./results_csv

// One unit of one contest, with the totals that lie in it.
data ModelUnit { contest: Int, name: Text, totals: List<Total> }

// Grows a unit from one cell, until no total lies partly inside it.
fn unit_around(cell: (Int, Int), totals: [Total]) -> List<(Int, Int)> {
  var unit = Set.of([cell])
  while totals.first_where(total => unit.has_any(total.cells) and not unit.has_all(total.cells))
      is some(divided) {
    unit.add_all(divided.cells)
  }

  unit.keys().sorted()
}

// The units of the contests that the state takes.
fn model_units(county: County, totals: [Total]) -> List<ModelUnit> {
  var units = List<ModelUnit>()
  for contest, listed in county.contests {
    if listed.is_local() { continue }
    in_contest = totals.filter(total => total.contest == contest)
    cells = in_contest.flat_map(total => total.cells.keys())
    for unit in Set.of(cells.map(cell => unit_around(cell, in_contest))).keys().sorted() {
      units.push(ModelUnit {
        contest,
        name: unit.map(((precinct, method)) => "P{precinct}:M{method}").join("+"),
        totals: in_contest.filter(total => unit.any(cell => total.cells.has(cell))),
      })
    }
  }

  units
}

fn has_begun(totals: [Total]) -> Bool { totals.any(total => total.is_reported or total.votes > 0) }
fn votes_of(totals: [Total]) -> Int { totals.sum(total => total.votes) }
fn sources_of(totals: [Total]) -> List<Text> { Set.of(totals.map(total => total.source)).keys() }

fn ModelUnit.is_complete(self) -> Bool { @totals.all(total => total.is_reported) }

fn ModelUnit.awaited(self) -> List<Text> {
  sources_of(@totals.filter(total => not total.is_reported))
}

// The columns that both files begin with.
fn ModelUnit.row_start(self) -> Text {
  status = if @is_complete() {
    "complete"
  } else if has_begun(@totals) {
    "partial"
  } else {
    "unreported"
  }

  "C,k{@contest},{@name},{status}"
}

fn model_results(county: County, units: [ModelUnit]) -> Text {
  var text = "county,contest,unit,status,candidate,votes\n"
  for unit in units {
    for at, candidate in county.contests[unit.contest].candidates {
      if candidate.is_local { continue }
      votes = votes_of(unit.totals.filter(total => total.candidate == at))
      text.add("{unit.row_start()},n{at},{if unit.is_complete() { "{votes}" } else { "" }}\n")
    }
  }

  text
}

fn model_completeness(units: [ModelUnit]) -> Text {
  var text = "county,contest,unit,status,sources,reported,waiting_for\n"
  for unit in units {
    sources = sources_of(unit.totals)
    reported = sources.count(source => not unit.awaited().has(source))
    text.add("{unit.row_start()},{sources.size},{reported},{unit.awaited().join("; ")}\n")
  }

  text
}

fn exported_totals(county: County, units: [ModelUnit]) -> List<Total> {
  complete = units.filter(unit => unit.is_complete()).flat_map(unit => unit.totals)
  complete.filter(total => not county.contests[total.contest].candidates[total.candidate].is_local)
}

fn model_summary(county: County, totals: [Total], units: [ModelUnit]) -> Text {
  exported = votes_of(exported_totals(county, units))
  withheld = votes_of(totals) - exported
  "C: {units.count(unit => unit.is_complete())} of {units.size.with_noun("unit")} complete, "
    + "{exported.with_noun("vote")} exported, {withheld.with_commas()} withheld"
}

fn shown_total(totals: [Total]) -> Text {
  votes = votes_of(totals).with_commas()
  if totals.all(total => total.is_reported) { return votes }
  if has_begun(totals) { "{votes} so far" } else { "unreported" }
}

// The lines of each of the report's sections that depend on the contests.
data Sections {
  received: List<Text> = ["Contest Candidate County total Exported Withheld"],
  combined_cells: List<Text> = [],
  combined_sources: List<Text> = [],
  combined_lines: List<Text> = [],
  incomplete: List<Text> = [],
  local: List<Text> = [],
}

fn Sections.add_candidates(edit self, county: County, totals: [Total], exported: [Total]) {
  for contest, listed in county.contests {
    for at, candidate in listed.candidates {
      name = "K{contest} N{at}"
      own = totals.filter(total => total.contest == contest and total.candidate == at)
      sent = votes_of(exported.filter(total => total.contest == contest and total.candidate == at))
      split = "{sent.with_commas()} {(votes_of(own) - sent).with_commas()}"
      @received.push("{name} {shown_total(own)} {if has_begun(own) { split } else { "" }}")
      if candidate.is_local {
        @local.push("{name} {shown_total(own)}")
      } else if candidate.parties().size > 1 {
        for party in candidate.parties() {
          on_line = own.filter(total => total.party == party)
          @combined_lines.push("{name} {party} {shown_total(on_line)}")
        }
      }
    }
  }
}

fn Sections.add_unit(edit self, county: County, unit: ModelUnit) {
  wide = sources_of(unit.totals.filter(total => total.cells.size > 1))
  if unit.name.has('+') {
    add_lost_distinction(edit @combined_cells, unit, "counted together by", wide)
  }

  sources = sources_of(unit.totals)
  if sources.size > 1 {
    add_lost_distinction(edit @combined_sources, unit, "the sum of", sources)
  }

  if unit.is_complete() { return }
  @incomplete.push("K{unit.contest} in {unit.name}, waiting for {unit.awaited().join("; ")}")
  for at, candidate in county.contests[unit.contest].candidates {
    if has_begun(unit.totals) and not candidate.is_local {
      @incomplete.push("  N{at} {shown_total(unit.totals.filter(total => total.candidate == at))}")
    }
  }
}

// An entry has three lines. If one has the same first two, the contest is added to its third.
fn add_lost_distinction(edit lines: List<Text>, unit: ModelUnit, label: Str, sources: [Text]) {
  cause = "  {label}: {sources.join("; ")}"
  for at in 0..lines.size by 3 {
    if lines[at] == unit.name and lines[at + 1] == cause {
      lines[at + 2].add("; K{unit.contest}")
      return
    }
  }

  lines.append([unit.name, cause, "  in: K{unit.contest}"])
}

fn model_still_counted(county: County, totals: [Total]) -> List<Text> {
  var lines = List<Text>()
  for contest, listed in county.contests {
    awaited = sources_of(totals.filter(total => total.contest == contest and not total.is_reported))
    if listed.is_local() and not awaited.is_empty() {
      lines.push("K{contest}, waiting for {awaited.join("; ")}")
    }
  }

  lines
}

// Wherever a state contest is on a precinct's ballots, each method is in a unit or is listed here.
fn model_cells_without_sources(county: County, totals: [Total], units: [ModelUnit]) -> List<Text> {
  var lines = List<Text>()
  for precinct in 0..precinct_count {
    for method in 0..method_count {
      cell = "P{precinct}:M{method}"
      if not totals.any(total => total.cells.has((precinct, method))) {
        lines.push(cell)
        continue
      }

      var lacking = List<Text>()
      for contest, listed in county.contests {
        is_due = not listed.is_local() and county.is_voted_in(contest, precinct)
        has_unit = units.any(unit => unit.contest == contest and unit.name.split('+').has(cell))
        if is_due and not has_unit { lacking.push("K{contest}") }
      }

      if not lacking.is_empty() { lines.append([cell, "  in: {lacking.join("; ")}"]) }
    }
  }

  lines
}

fn model_section(title: Str, lines: [Text]) -> Text {
  "\n{title}\n  {if lines.is_empty() { "none" } else { lines.join("\n  ") }}\n"
}

fn model_report(county: County, totals: [Total], units: [ModelUnit]) -> Text {
  var lines = Sections {}
  lines.add_candidates(county, totals, exported_totals(county, units))
  for unit in units { lines.add_unit(county, unit) }
  [
    "{model_summary(county, totals, units)}\n",
    model_section("Votes received so far", lines.received),
    model_section("Lost: precincts and methods that can't be told apart", lines.combined_cells),
    model_section(
      "Lost: groups and ballot versions that are added together",
      lines.combined_sources,
    ),
    model_section("Lost: party lines that are added together", lines.combined_lines),
    model_section("Withheld: units that aren't complete", lines.incomplete),
    model_section("Withheld: candidates that have no state id", lines.local),
    model_section(
      "Still being counted: contests that have no state id",
      model_still_counted(county, totals),
    ),
    model_section(
      "Left out: precincts and methods that no source covers",
      model_cells_without_sources(county, totals, units),
    ),
  ].join("")
}

// Keeps each line's indent and words. The example's report shows how columns are lined up.
fn without_padding(text: Str) -> List<Text> {
  text.lines().map(line => " ".repeat(line.size - line.trim_start().size) + squeezed(line))
}

// With zero_if_missing, a total that has no row is reported just when the own row of the prefix's
// candidate is. That's the first of that candidate's totals.
fn with_vouched_zeros(county: County, totals: [Total]) -> List<Total> {
  totals.map(total => {
    contest = county.contests[total.contest]
    if total.row != "" or not contest.is_zero_if_missing(total.candidate) { return total }
    own = totals.first_where(
      other => other.source == total.source
        and other.contest == total.contest
        and other.candidate == contest.prefix_owner()
    ) else panic("every source owes that row")
    Total { ..total, is_reported: own.is_reported }
  })
}

fn expect_model(county: County, written: [Total], export: Str, blanked_source_count: Size = 0) {
  totals = with_vouched_zeros(county, written)
  units = model_units(county, totals)

  parsed = mapping.parse(county.mapping_json())
  remodeled = into_units(export, parsed)
  results = remodeled.results
  expect remodeled.blanked_source_count == blanked_source_count

  for contest, listed in county.contests {
    for at in 0..listed.candidates.size {
      subtotals = results[contest].units.map(unit => unit.subtotals[at])
      expect subtotals.sum(subtotal => subtotal.exported_votes() + subtotal.withheld_votes())
        == votes_of(totals.filter(total => total.contest == contest and total.candidate == at))
    }
  }

  expect results_csv.write(parsed, results) == model_results(county, units)
  expect completeness_csv.write(parsed, results) == model_completeness(units)
  expect report.summary(parsed, results) == model_summary(county, totals, units)
  expect without_padding(report.full_text(parsed, results))
    == without_padding(model_report(county, totals, units))
}

fn expect_model_with_column(county: County, edit rng: random.Rng) {
  totals = county.totals(edit rng)
  expect_model(county, totals, generated_county.export_of(totals, edit rng))
}

fn expect_model_without_column(county: County, edit rng: random.Rng) {
  totals = county.totals(edit rng)
  with_votes = sources_of(totals.filter(total => total.votes > 0))
  believed = totals.map(total => Total {
    ..total,
    is_reported: total.has_number() and with_votes.has(total.source),
  })

  export = generated_county.without_last_column(generated_county.export_of(totals, edit rng))
  blanked = sources_of(believed.filter(total => total.has_number() and not total.is_reported))
  expect_model(county, believed, export, blanked.size)
}

test "every file matches the model, and no vote is lost" (county: County, seed: u32) {
  var rng = random.new(seed)
  expect_model_with_column(county, edit rng)
}

test "without a reported column, only a source with a vote reports" (county: County, seed: u32) {
  var rng = random.new(seed)
  expect_model_without_column(county, edit rng)
}

test "a missing row is 0 just where the mapping vouches for it" (plain: County, seed: u32) {
  var rng = random.new(seed)
  county = plain.with_certified_write_ins(edit rng)
  expect_model_with_column(county, edit rng)
  expect_model_without_column(county, edit rng)
}
