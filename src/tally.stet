// Adds up one contest's counts into units, and decides which figures the state gets.
import ./partition { Cell, SharedCells }

pub type Votes = Int where it >= 0

// What the county says about one party line, or one write-in name, in one source.
pub type Count =
  | missing
  | provisional(Votes)  // votes in a row that the county marks as not yet reported
  | reported(Votes)

pub fn Count.votes(self) -> Votes {
  match self {
    :missing => 0
    :provisional(votes) | :reported(votes) => votes
  }
}

// One source's counts in one contest.
pub data SourceCounts {
  id: Size,  // its position in the mapping's list of sources
  cells: SharedCells,
  counts: List<List<Count>>,  // for each candidate, the party lines and then any write-in rows
}

pub fn SourceCounts.has_reported(self) -> Bool {
  claim result == every counts in @counts {
    every count in counts { count is :reported(_) }
  }

  @counts.all(counts => counts.all(count => count is :reported(_)))
}

// One candidate's votes in one unit. Only an exported one is a figure, which the state gets.
pub type Subtotal = exported(Votes) | withheld(Votes) | unreported

pub fn Subtotal.exported_votes(self) -> Votes {
  if self is :exported(votes) { votes } else { 0 }
}

pub fn Subtotal.withheld_votes(self) -> Votes {
  if self is :withheld(votes) { votes } else { 0 }
}

pub data Unit {
  sources: List<SourceCounts>,
  subtotals: List<Subtotal>,  // by candidate
}

pub type Status = complete | partial | unreported

pub fn Unit.status(self) -> Status {
  claim (result is :complete) == have_all_reported(@sources)
  claim (result is :unreported)
    == (not have_all_reported(@sources) and @subtotals.all(subtotal => subtotal is :unreported))

  if @sources.all(each => each.has_reported()) { return :complete }
  if @subtotals.all(subtotal => subtotal is :unreported) { :unreported } else { :partial }
}

// The ids of the sources that haven't fully reported.
pub fn Unit.awaited_sources(self) -> List<Size> {
  claim result
    == @sources.filter(source => not have_all_reported([source])).map(source => source.id)
  claim @sources.size - result.size == @sources.count(source => have_all_reported([source]))
  claim result.is_empty() == (@status() is :complete)

  @sources.filter_map(source => if source.has_reported() { none } else { source.id })
}

// The cells that the unit's sources cover, in the state's order.
pub fn Unit.cells(self) -> List<Cell> {
  claim every cell: Cell {
    result.has(cell) == any source in @sources { source.cells.has(cell) }
  }

  claim every at in 1..result.size { result[at - 1] < result[at] }

  var cells = Set<Cell>()
  for at, source in @sources {
    invariant every cell: Cell {
      cells.has(cell) == any done in @sources[..at] { done.cells.has(cell) }
    }

    cells.extend(source.cells)
  }

  cells.keys().sorted()
}

// Rules 1 to 5 of NOTES.md, for one contest's units, once county_export has decided which counts
// are reported. `is_for_state` says, for each candidate, whether the state takes their votes.
pub spec fn keeps_the_rules(units: [Unit], sources: [SourceCounts], is_for_state: [Bool]) -> Bool {
  // No vote is lost or counted twice.
  adds_up = every candidate in 0..is_for_state.size {
    exported_votes(units, candidate) + withheld_votes(units, candidate)
      == county_votes(sources, candidate)
  }

  // Each subtotal comes from its own unit's sources, whole, and is exported just when it's due.
  has_right_subtotals = every unit in units { is_right_unit(unit, is_for_state) }

  // A unit has every source that touches it, so none is overlooked when it's called complete.
  divides_nothing = every unit in units { is_closed(unit.sources, sources) }

  // Cells are combined only where a source forces it.
  is_smallest = every unit in units {
    not unit.sources.is_empty() and is_indivisible(unit.sources, sources)
  }

  // Even a source with no votes has a unit.
  omits_nothing = every source in sources {
    any unit in units { unit.sources.has(source) }
  }

  // No source is listed twice, even with no votes, and no cell is in two units.
  repeats_nothing = lists_each_source_once(units, sources) and are_apart(units)

  adds_up
    and has_right_subtotals
    and divides_nothing
    and is_smallest
    and omits_nothing
    and repeats_nothing
}

pub fn tally(sources: [SourceCounts], is_for_state: [Bool]) -> List<Unit> {
  require every each in sources { has_counts_for(each, is_for_state.size) }
  claim keeps_the_rules(result, sources, is_for_state)

  unit_of = partition.smallest_units(sources.map(each => each.cells))
  groups = group_by_unit(sources, unit_of)
  var units = List<Unit>()
  for at, group in groups {
    invariant every candidate in 0..is_for_state.size {
      exported_votes(units, candidate) + withheld_votes(units, candidate)
        == groups[..at].sum(done => county_votes(done, candidate))
    }

    invariant every source: SourceCounts {
      units.sum(unit => unit.sources.count_of(source))
        == groups[..at].sum(done => done.count_of(source))
    }

    invariant every unit in units {
      any done in 0..at { unit.sources == groups[done] }
    }

    invariant are_apart(units)

    // Groups that shared a cell would have been given the same unit.
    prove every done in 0..at { not overlap(groups[done], group) }
    prove every unit in units { not overlap(unit.sources, group) }
    proof group_is_indivisible(group, sources, unit_of, at)

    // Sources that overlap were given the same unit, and a group has all of its unit's sources.
    prove is_closed(group, sources)
    if not group.is_empty() { units.push(tally_unit(group, is_for_state)) }
  }

  units
}

// A position that names no unit gets an empty group.
fn group_by_unit(sources: [SourceCounts], unit_of: [Size]) -> List<List<SourceCounts>> {
  require unit_of.size == sources.size
  claim every at, source in sources {
    unit_of[at] < result.size and result[unit_of[at]].has(source)
  }

  claim every unit, group in result { is_group_of(group, sources, unit_of, unit, sources.size) }
  claim every candidate: Int {
    result.sum(group => county_votes(group, candidate)) == county_votes(sources, candidate)
  }

  claim every source: SourceCounts {
    result.sum(group => group.count_of(source)) == sources.count_of(source)
  }

  var groups = List.filled(sources.size, List<SourceCounts>())
  for at, source in sources {
    invariant every unit, group in groups { is_group_of(group, sources, unit_of, unit, at) }
    invariant every candidate: Int {
      groups.sum(group => county_votes(group, candidate)) == county_votes(sources[..at], candidate)
    }

    invariant every each: SourceCounts {
      groups.sum(group => group.count_of(each)) == sources[..at].count_of(each)
    }

    groups[unit_of[at]].push(source)
  }

  groups
}

fn tally_unit(sources: [SourceCounts], is_for_state: [Bool]) -> Unit {
  require every each in sources { has_counts_for(each, is_for_state.size) }
  claim result.sources == sources and is_right_unit(result, is_for_state)
  claim every candidate in 0..is_for_state.size {
    subtotal_of(result, candidate).exported_votes()
        + subtotal_of(result, candidate).withheld_votes()
      == county_votes(sources, candidate)
  }

  is_complete = sources.all(each => each.has_reported())
  subtotals = List.filled_by(is_for_state.size, candidate => {
    add_up(sources, candidate, is_exported: is_complete and is_for_state[candidate])
  })

  Unit { sources, subtotals }
}

fn add_up(sources: [SourceCounts], candidate: Size, is_exported: Bool) -> Subtotal {
  require every each in sources { candidate < each.counts.size }

  votes = sources.sum(each => each.counts[candidate].sum(count => count.votes()))
  if is_exported { return :exported(votes) }
  is_missing = sources.all(each => each.counts[candidate].all(count => count is :missing))
  if is_missing { :unreported } else { :withheld(votes) }
}

fn has_counts_for(source: SourceCounts, candidate_count: Size) -> Bool {
  source.counts.size == candidate_count and source.counts.all(counts => not counts.is_empty())
}

// The terms that the claims use.

pub spec fn counts_of(source: SourceCounts, candidate: Int) -> [Count] {
  source.counts.get(candidate) else []
}

spec fn subtotal_of(unit: Unit, candidate: Int) -> Subtotal {
  unit.subtotals.get(candidate) else :unreported
}

pub spec fn exported_votes(units: [Unit], candidate: Int) -> Int {
  units.sum(unit => if subtotal_of(unit, candidate) is :exported(votes) { votes } else { 0 })
}

pub spec fn withheld_votes(units: [Unit], candidate: Int) -> Int {
  units.sum(unit => if subtotal_of(unit, candidate) is :withheld(votes) { votes } else { 0 })
}

spec fn votes_in(count: Count) -> Int {
  if count is :reported(votes) | :provisional(votes) { votes } else { 0 }
}

pub spec fn county_votes(sources: [SourceCounts], candidate: Int) -> Int {
  sources.sum(each => counts_of(each, candidate).sum(count => votes_in(count)))
}

pub spec fn have_all_reported(sources: [SourceCounts]) -> Bool {
  every each in sources {
    every counts in each.counts {
      every count in counts { count is :reported(_) }
    }
  }
}

spec fn is_right_subtotal(
  subtotal: Subtotal,
  sources: [SourceCounts],
  candidate: Int,
  is_for_state: Bool,
) -> Bool {
  is_due = is_for_state and have_all_reported(sources)
  has_no_count = every each in sources {
    every count in counts_of(each, candidate) { count is :missing }
  }

  match subtotal {
    :exported(votes) => is_due and votes == county_votes(sources, candidate)
    :withheld(votes) =>
      not is_due and not has_no_count and votes == county_votes(sources, candidate)
    :unreported => not is_due and has_no_count
  }
}

spec fn is_right_unit(unit: Unit, is_for_state: [Bool]) -> Bool {
  unit.subtotals.size == is_for_state.size and every candidate, subtotal in unit.subtotals {
    is_right_subtotal(subtotal, unit.sources, candidate, is_for_state[candidate])
  }
}

// Whether `group` is drawn from `sources`, and none of the rest shares a cell with it.
spec fn is_closed(group: [SourceCounts], sources: [SourceCounts]) -> Bool {
  every inside in group {
    sources.has(inside) and every other in sources {
      if any cell in inside.cells { other.cells.has(cell) } { group.has(other) }
    }
  }
}

spec fn lists_each_source_once(units: [Unit], sources: [SourceCounts]) -> Bool {
  every source: SourceCounts {
    units.sum(unit => unit.sources.count_of(source)) == sources.count_of(source)
  }
}

spec fn touches(source: SourceCounts, area: [Cell]) -> Bool {
  any cell in source.cells { area.has(cell) }
}

spec fn lies_in(source: SourceCounts, area: [Cell]) -> Bool {
  every cell in source.cells { area.has(cell) }
}

spec fn overlap(group: [SourceCounts], others: [SourceCounts]) -> Bool {
  any source in group {
    any other in others { touches(source, other.cells) }
  }
}

spec fn are_apart(units: [Unit]) -> Bool {
  every a in 0..units.size {
    every b in 0..units.size { a == b or not overlap(units[a].sources, units[b].sources) }
  }
}

spec fn divides_no_source(area: [Cell], sources: [SourceCounts]) -> Bool {
  every source in sources { lies_in(source, area) or not touches(source, area) }
}

// Whether every set of cells that could be given an exact figure has all of `group` or none of it.
spec fn is_indivisible(group: [SourceCounts], sources: [SourceCounts]) -> Bool {
  every area: [Cell] {
    if divides_no_source(area, sources) and any source in group { touches(source, area) } {
      every source in group { lies_in(source, area) }
    }
  }
}

// Whether `group` holds just the sources of `unit`, among the first `count`.
spec fn is_group_of(
  group: [SourceCounts],
  sources: [SourceCounts],
  unit_of: [Size],
  unit: Int,
  count: Int,
) -> Bool {
  count <= sources.size
    and count <= unit_of.size
    and every inside in group {
      any at in 0..count { sources[at] == inside and unit_of[at] == unit }
    }
    and every at in 0..count {
      if unit_of[at] == unit { group.has(sources[at]) }
    }
}

proof fn group_is_indivisible(
  group: [SourceCounts],
  sources: [SourceCounts],
  unit_of: [Size],
  unit: Int,
) {
  require sources.size <= 1 << 48
  require partition.is_finest(sources.map(each => each.cells), unit_of)
  require is_group_of(group, sources, unit_of, unit, sources.size)
  claim is_indivisible(group, sources)

  // An area and the rest of the county are a valid choice of two units.
  prove every area: [Cell] {
    if divides_no_source(area, sources) {
      every a in group {
        every b in group { touches(a, area) == touches(b, area) }
      }
    }
  } by {
    sides = sources.map(each => if touches(each, area) { 1 } else { 0 })
    prove partition.keeps_cells_whole(sources.map(each => each.cells), sides)
    prove every a in 0..sources.size {
      every b in 0..sources.size {
        if unit_of[a] == unit_of[b] { sides[a] == sides[b] }
      }
    }
  }
}
