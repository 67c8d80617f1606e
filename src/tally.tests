// A source for these precincts, in a contest where Ada has two party lines and Bo has one.
fn source(precincts: [Size], ada: [Count; 2], bo: Count) -> SourceCounts {
  cells = precincts.map(precinct => Cell { precinct, method: 0 })
  SourceCounts { id: 0, cells: Frozen.of(cells), counts: [[ada[0], ada[1]], [bo]] }
}

fn reported(precincts: [Size], ada: [Votes; 2], bo: Votes) -> SourceCounts {
  source(precincts, [:reported(ada[0]), :reported(ada[1])], :reported(bo))
}

fn silent(precincts: [Size]) -> SourceCounts { source(precincts, [:missing, :missing], :missing) }

fn only_unit(sources: [SourceCounts], is_for_state: [Bool] = [true, true]) -> Unit {
  units = tally(sources, is_for_state)
  expect units.size == 1
  units[0]
}

test "party lines and overlapping sources are added together" {
  unit = only_unit([reported([2, 1], [10, 1], 5), reported([0, 1], [20, 2], 0)])
  expect unit.status() == :complete and unit.subtotals == [:exported(33), :exported(5)]
  expect unit.cells().map(cell => cell.precinct) == [0, 1, 2]
}

test "a reported zero is exported, and a silent source has no figure" {
  units = tally([reported([0], [0, 0], 0), silent([1])], [true, true])
  expect units.map(unit => unit.status()) == [:complete, :unreported]
  expect units[0].subtotals == [:exported(0), :exported(0)]
  expect units[1].subtotals == [:unreported, :unreported]
}

test "a silent source holds back the unit that it touches" {
  unit = only_unit([reported([0], [7, 1], 0), silent([0, 1])])
  expect unit.status() == :partial and unit.subtotals == [:withheld(8), :withheld(0)]
}

test "one missing party line holds back every candidate" {
  unit = only_unit([source([0], [:reported(7), :missing], :reported(3))])
  expect unit.status() == :partial and unit.subtotals == [:withheld(7), :withheld(3)]
}

test "provisional votes are accounted for, but don't complete a unit" {
  unit = only_unit([source([0], [:reported(7), :provisional(2)], :reported(3))])
  expect unit.status() == :partial and unit.subtotals == [:withheld(9), :withheld(3)]
}

test "a candidate that the state doesn't take is withheld from a complete unit" {
  unit = only_unit([reported([0], [7, 1], 3)], [true, false])
  expect unit.status() == :complete and unit.subtotals == [:exported(8), :withheld(3)]
}
