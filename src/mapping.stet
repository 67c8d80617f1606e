// Reads the mapping, and works out from it which sources the county should report.
part mapping_terms

import json { Json }
import scan
import ./contests { Contest }
import ./names { InvalidMapping, Name, NameList, Names, has_no_repeats }
import ./partition { Cell, SharedCells }

// Units are named like P1:mail+P2:mail, which has to split back into its cells.
type CellName = Name where not it.has('+') and not it.has(':'), "can't have a + or a :"
type CellNames = List<CellName> where not it.is_empty(), "can't be empty"

data MappingFile {
  county: Name,
  precincts: CellNames,
  methods: CellNames,
  contests: List<Contest>,
  ballot_versions: List<BallotVersion>,
  counting_groups: List<CountingGroup>,
  left_out: List<Text> = [],  // the cells that no group covers, such as P2:poll
}

data BallotVersion { name: Name, precincts: NameList, contests: NameList }

data CountingGroup {
  name: Name,
  methods: NameList,
  precincts: NameList,
  ballot_versions: NameList?,  // none for every version that its precincts use
}

MappingFile is Json

// One counting group's ballots of one version: the finest division that the export has.
pub data Source { group: Name, version: Name, cells: SharedCells, contests: List<Size> }

pub fn Source.name(self) -> Text { "{@group} ({@version})" }

pub type Mapping {
  pub readonly county_name: Name,
  pub readonly precincts: List<Text>,
  pub readonly methods: List<Text>,
  pub readonly contests: List<Contest>,
  pub readonly sources: List<Source>,
}
  // A row of the export can name at most one count.
  claim contests.are_unambiguous(@contests) and have_distinct_names(@sources)
  claim every source in @sources { has_no_repeats(source.contests) }

pub fn parse(text: Str) -> Mapping {
  claim if succeeds {
    json.decode_strict<MappingFile>(text) returns file and is_mapping_of(result, file)
  }

  file = json.decode_strict<MappingFile>(text) catch e {
    offset = e.offset else fail InvalidMapping { message: "{e}" }
    fail InvalidMapping { message: "line {scan.position(text, offset).line}: {e}" }
  }

  Mapping(file)
}

fn Mapping.new(file: MappingFile) -> Mapping {
  claim if succeeds { is_mapping_of(result, file) }

  contests.check_all(file.contests)
  ballots = Ballots(file)
  _ = Names("counting group", file.counting_groups.map(group => group.name))
  sources = ballots.all_sources(file.counting_groups)
  check_every_ballot_is_counted(file, sources)
  check_left_out(file)
  Mapping {
    county_name: file.county,
    precincts: file.precincts,
    methods: file.methods,
    contests: file.contests,
    sources,
  }
}

pub fn Mapping.unit_name(self, cells: [Cell]) -> Text {
  cells.map(cell => "{@precincts[cell.precinct]}:{@methods[cell.method]}").join("+")
}

// Whether `unit_name` could give this name, under some mapping.
pub fn is_unit_name(name: Str) -> Bool {
  cells = name.split('+').list()
  Set.of(cells).size == cells.size and cells.all(cell => {
    (precinct, some(method)) = cell.cut(':') else return false
    CellName.of(precinct) is not none and CellName.of(method) is not none
  })
}

pub fn Mapping.source_names(self, ids: [Size]) -> Text {
  ids.map(id => @sources[id].name()).join("; ")
}

// Which ballot versions are used where, and what's on each.
type Ballots {
  precincts: Names,
  methods: Names,
  versions: Names,
  version_names: List<Name>,
  contests_on: List<List<Size>>,  // by version
  versions_in: List<List<Size>>,  // by precinct
  file: ProofOnly<MappingFile>,
}
  claim @precincts.declared == @file.precincts and @methods.declared == @file.methods
  claim @version_names == @file.ballot_versions.map(version => version.name)
  claim @versions.declared == @version_names
  claim lists_contests(@contests_on, @file, @file.ballot_versions.size)
  claim lists_versions(@versions_in, @file, @file.ballot_versions.size)

fn Ballots.new(file: MappingFile) -> Ballots {
  claim if succeeds { result.file == file }

  precincts = Names("precinct", file.precincts)
  contest_names = Names("contest", file.contests.map(contest => contest.name))
  var contests_on = List<List<Size>>(), versions_in = List.filled(file.precincts.size, List<Size>())
  for at, version in file.ballot_versions {
    invariant lists_contests(contests_on, file, at) and lists_versions(versions_in, file, at)

    owner = "ballot version \"{version.name}\""
    contests_on.push(contest_names.find_all(version.contests, owner))
    add_version(edit versions_in, precincts.find_all(version.precincts, owner), at)
  }

  if versions_in.find_where(versions => versions.is_empty()) is some(at) {
    fail InvalidMapping { message: "precinct \"{file.precincts[at]}\" has no ballot version" }
  }

  for at, contest in file.contests {
    if not contests_on.any(listed => listed.has(at)) {
      fail InvalidMapping { message: "contest \"{contest.name}\" is on no ballot version" }
    }
  }

  version_names = file.ballot_versions.map(version => version.name)
  Ballots {
    precincts,
    methods: Names("method", file.methods),
    versions: Names("ballot version", version_names),
    version_names,
    contests_on,
    versions_in,
    file: proof_only(file),
  }
}

fn add_version(edit versions_in: List<List<Size>>, precincts: [Size], version: Size) {
  claim versions_in.size == old versions_in.size and every precinct, versions in versions_in {
    every other: Size {
      versions.has(other)
        == ((old versions_in)[precinct].has(other)
          or (other == version and precincts.has(precinct)))
    }
  }

  for precinct in precincts { versions_in[precinct].push(version) }
}

fn Ballots.all_sources(self, groups: [CountingGroup]) -> List<Source> {
  proved require has_no_repeats(groups.map(group => group.name))
  claim if succeeds { are_sources_of(result, groups, @file) }

  var sources = List<Source>()
  for group in groups { sources.append(@sources_of(group)) }

  sources
}

fn Ballots.sources_of(self, group: CountingGroup) -> List<Source> {
  claim if succeeds { are_sources_of(result, [group], @file) }

  cells_of = @cells_by_version(group)
  versions = cells_of.keys().sorted()
  sources = versions.map(version => Source {
    group: group.name,
    version: @version_names[version],
    cells: Frozen.of(cells_of[version].sorted()),
    contests: @contests_on[version],
  })

  prove has_no_repeats(versions) and has_no_repeats(@version_names)
  prove every at, version in versions {
    @file.ballot_versions.get(version) is some(listed)
      and is_source_of(sources[at], group, listed, @file)
  }

  prove has_sources_for(sources, group, @file)
  sources
}

// A version's ballots can only come from the precincts that use it. That's what lets a group of
// several precincts be divided exactly.
fn Ballots.cells_by_version(self, group: CountingGroup) -> Map<Size, List<Cell>> {
  claim if succeeds {
    has_right_cells(result, group, @file) and has_every_version(result, group, @file)
  }

  owner = "counting group \"{group.name}\""
  methods = @methods.find_all(group.methods, owner)
  only_versions = @versions.find_all(group.ballot_versions else [], owner)
  var cells_of = Map<Size, List<Cell>>()
  precincts = @precincts.find_all(group.precincts, owner)
  for at, precinct in precincts {
    invariant every _, cells in cells_of { not cells.is_empty() }
    invariant every version: Size {
      every cell: Cell {
        has_cell(cells_of, version, cell)
          == (precincts[..at].has(cell.precinct)
            and methods.has(cell.method)
            and counts_in(group, version, cell.precinct, @file))
      }
    }

    versions = @versions_in[precinct].filter(
      version => group.ballot_versions is none or only_versions.has(version)
    )
    if versions.is_empty() {
      fail InvalidMapping { message: "{owner} has no ballot version for \"{group.precincts[at]}\"" }
    }

    prove every version: Size {
      versions.has(version) == counts_in(group, version, precinct, @file)
    }

    add_cells(edit cells_of, versions, precinct, methods)
  }

  if only_versions.first_where(version => not cells_of.has(version)) is some(unused) {
    fail InvalidMapping {
      message: "{owner} has no precinct that uses \"{@version_names[unused]}\"",
    }
  }

  prove every version, cells in cells_of { has_cell(cells_of, version, cells[0]) }
  prove has_right_cells(cells_of, group, @file)
  prove every version in 0..@file.ballot_versions.size {
    every precinct in precincts {
      if counts_in(group, version, precinct, @file) {
        has_cell(cells_of, version, Cell { precinct, method: methods[0] })
      }
    }
  }

  cells_of
}

fn add_cells(
  edit cells_of: Map<Size, List<Cell>>,
  versions: [Size],
  precinct: Size,
  methods: [Size],
) {
  claim every version: Size {
    cells_of.has(version) == ((old cells_of).has(version) or versions.has(version))
  }

  claim every version: Size {
    every cell: Cell {
      has_cell(cells_of, version, cell)
        == (has_cell(old cells_of, version, cell)
          or (versions.has(version) and cell.precinct == precinct and methods.has(cell.method)))
    }
  }

  cells = methods.map(method => Cell { precinct, method })
  for version in versions { cells_of.get_or_insert(version, []).extend(cells) }
}

// Otherwise a precinct's ballots could be left out, and every unit would still look complete.
fn check_every_ballot_is_counted(file: MappingFile, sources: [Source]) {
  claim if succeeds { counts_every_ballot(sources, file) }

  var counted = Set<(Text, Text)>()
  for source in sources {
    invariant every (version, precinct) in counted { is_counted(version, precinct, sources, file) }

    for cell in source.cells {
      _ = counted.add((source.version, file.precincts[cell.precinct]))
    }
  }

  for version in file.ballot_versions {
    for precinct in version.precincts {
      if not counted.has((version.name, precinct)) {
        fail InvalidMapping {
          message: "no counting group counts ballot version \"{version.name}\" in \"{precinct}\"",
        }
      }
    }
  }
}

// A precinct that's left off a group by mistake would have its votes sent as its neighbor's. So the
// mapping has to say which cells it means to leave out.
fn check_left_out(file: MappingFile) {
  claim succeeds == names_what_it_leaves_out(file)

  _ = Names("the left_out entry", file.left_out)
  uncovered = uncovered_cells(file)
  named = Set.of(file.left_out)
  wrong = file.left_out.filter(entry => not uncovered.has(entry))
  unnamed = uncovered.keys().filter(cell => not named.has(cell))
  if wrong.is_empty() and unnamed.is_empty() { return }

  // Naming a mistake spares the prover a long search for one.
  prove not names_what_it_leaves_out(file) by {
    if not wrong.is_empty() {
      prove not is_uncovered_cell(wrong[0], file)
    } else {
      prove is_uncovered_cell(unnamed[0], file)
    }
  }

  var mistakes = wrong.map(entry => "left_out lists \"{entry}\", which isn't an uncovered cell")
  if not unnamed.is_empty() {
    mistakes.push("left_out has to name each cell that no group covers: {unnamed.join(", ")}")
  }

  fail InvalidMapping { message: mistakes.join("; ") }
}

// Their names, in the state's order.
fn uncovered_cells(file: MappingFile) -> Set<Text> {
  claim every name in result { is_uncovered_cell(name, file) }
  claim every precinct in file.precincts {
    has_uncovered_cells(result.keys(), precinct, file.methods, file)
  }

  covered_by_method = file.methods.map(method => precincts_covered(method, file))
  var names = Set<Text>()
  for done, precinct in file.precincts {
    invariant every name in names { is_uncovered_cell(name, file) }
    invariant every each in file.precincts[..done] {
      has_uncovered_cells(names.keys(), each, file.methods, file)
    }

    for at, method in file.methods {
      invariant every name in names { is_uncovered_cell(name, file) }
      invariant every each in file.precincts[..done] {
        has_uncovered_cells(names.keys(), each, file.methods, file)
      }

      invariant has_uncovered_cells(names.keys(), precinct, file.methods[..at], file)

      if not covered_by_method[at].has(precinct) { _ = names.add("{precinct}:{method}") }
    }
  }

  names
}

fn precincts_covered(method: Name, file: MappingFile) -> Set<Text> {
  claim every precinct: Text { result.has(precinct) == is_covered(precinct, method, file) }

  var precincts = Set<Text>()
  for group in file.counting_groups {
    if group.methods.has(method) { precincts.extend(group.precincts) }
  }

  precincts
}
