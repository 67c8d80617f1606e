// Finds the smallest reporting units that can be filled without dividing a source's total.
//
// A cell's votes can't be told apart from those of the other cells in its source. So two sources
// that share a cell have to be in one unit, and so does any chain of them.
import graph

// One precinct and one voting method, by their positions in the state's lists.
pub data Cell { precinct: Size, method: Size }

pub Cell is Ordered

// A source may cover the whole county, so all its contests share one list of its cells.
pub type SharedCells = Frozen<List<Cell>>

// Whether `unit_of`, which names a unit for each source, puts no cell in two units.
pub spec fn keeps_cells_whole(coverage: [SharedCells], unit_of: [Int]) -> Bool {
  unit_of.size == coverage.size and every a in 0..coverage.size {
    every b in 0..coverage.size {
      every cell in coverage[a] {
        if coverage[b].has(cell) { unit_of[a] == unit_of[b] }
      }
    }
  }
}

// Whether sources that share a unit in `unit_of` do so in every other valid choice of units.
pub spec fn is_finest(coverage: [SharedCells], unit_of: [Int]) -> Bool {
  unit_of.size == coverage.size and every other: [Int] {
    if keeps_cells_whole(coverage, other) {
      every a in 0..coverage.size {
        every b in 0..coverage.size {
          if unit_of[a] == unit_of[b] { other[a] == other[b] }
        }
      }
    }
  }
}

// Given the cells that each source covers, returns each source's unit. A unit is named by the
// position of its first source.
pub fn smallest_units(coverage: [SharedCells]) -> List<Size> {
  claim keeps_cells_whole(coverage, result)
  claim is_finest(coverage, result)

  owners = choose_owners(coverage)
  var units = graph.UnionFind.new()
  for source, cells in coverage {
    for at, cell in cells {
      invariant only_joins_what_it_must(coverage, units)
      invariant every done in 0..source {
        every each_cell in coverage[done] { are_joined(units, done, owners[each_cell]) }
      }

      invariant every done in 0..at { are_joined(units, source, owners[cells[done]]) }

      _ = units.union(source, owners[cell])
    }
  }

  units.labels(coverage.size)
}

// For each cell, one of the sources that cover it. All the others are joined to that one.
fn choose_owners(coverage: [SharedCells]) -> Map<Cell, Size> {
  claim every cells in coverage {
    every cell in cells { result.has(cell) }
  }

  claim every cell, owner in result { owner < coverage.size and coverage[owner].has(cell) }

  var owners = Map<Cell, Size>()
  for source, cells in coverage {
    for cell in cells { owners[cell] = source }
  }

  owners
}

spec fn are_joined(units: graph.UnionFind, a: Int, b: Int) -> Bool {
  units.smallest_in_set(a) == units.smallest_in_set(b)
}

spec fn only_joins_what_it_must(coverage: [SharedCells], units: graph.UnionFind) -> Bool {
  every other: [Int] {
    if keeps_cells_whole(coverage, other) {
      every source in 0..coverage.size {
        0 <= units.smallest_in_set(source) < coverage.size
          and other[units.smallest_in_set(source)] == other[source]
      }
    }
  }
}
