// Reads the mapping, and works out from it which sources the county should report.
import json { Json }
import scan
import ./contests { Contest }
import ./names { InvalidMapping, Name, NameList, Names }
import ./partition { Cell }

// Units are named like P1:mail+P2:mail, which has to split back into its cells.
type CellName = Name where not it.has('+') and not it.has(':'), "can't have a + or a :"
type CellNames = List<CellName> where not it.is_empty(), "can't be empty"

data MappingFile {
  county: Name,
  precincts: CellNames,
  methods: CellNames,
  contests: List<Contest>,
  ballot_versions: List<BallotVersion>,
  counting_groups: List<CountingGroup>,
}

data BallotVersion { name: Name, precincts: NameList, contests: NameList }

data CountingGroup {
  name: Name,
  methods: NameList,
  precincts: NameList,
  ballot_versions: NameList?,  // none for every version that its precincts use
}

MappingFile is Json

// One counting group's ballots of one version: the finest division that the export has.
pub data Source { group: Name, version: Name, cells: List<Cell>, contests: List<Size> }

pub fn Source.name(self) -> Text { "{@group} ({@version})" }

pub type Mapping {
  pub readonly county_name: Name,
  pub readonly precincts: List<Text>,
  pub readonly methods: List<Text>,
  pub readonly contests: List<Contest>,
  pub readonly sources: List<Source>,
}

pub fn parse(text: Str) -> Mapping {
  file = json.decode_strict<MappingFile>(text) catch e {
    offset = e.offset else fail InvalidMapping { message: "{e}" }
    fail InvalidMapping { message: "line {scan.position(text, offset).line}: {e}" }
  }

  contests.check_all(file.contests)
  ballots = Ballots(file)
  _ = Names("counting group", file.counting_groups.map(group => group.name))
  sources = file.counting_groups.flat_map(group => ballots.sources_of(group))
  check_every_ballot_is_counted(file, sources)
  Mapping {
    county_name: file.county,
    precincts: file.precincts,
    methods: file.methods,
    contests: file.contests,
    sources,
  }
}

pub fn Mapping.unit_name(self, cells: [Cell]) -> Text {
  cells.map(cell => "{@precincts[cell.precinct]}:{@methods[cell.method]}").join("+")
}

pub fn Mapping.source_names(self, ids: [Size]) -> Text {
  ids.map(id => @sources[id].name()).join("; ")
}

// Which ballot versions are used where, and what's on each.
type Ballots {
  precincts: Names,
  methods: Names,
  versions: Names,
  version_names: List<Name>,
  contests_on: List<List<Size>>,  // by version
  versions_in: List<List<Size>>,  // by precinct
}

fn Ballots.new(file: MappingFile) -> Ballots {
  precincts = Names("precinct", file.precincts)
  contest_names = Names("contest", file.contests.map(contest => contest.name))
  var contests_on = List<List<Size>>(), versions_in = List.filled(file.precincts.size, List<Size>())
  for at, version in file.ballot_versions {
    owner = "ballot version \"{version.name}\""
    contests_on.push(contest_names.find_all(version.contests, owner))
    for precinct in precincts.find_all(version.precincts, owner) { versions_in[precinct].push(at) }
  }

  if versions_in.find_where(versions => versions.is_empty()) is some(at) {
    fail InvalidMapping { message: "precinct \"{file.precincts[at]}\" has no ballot version" }
  }

  for at, contest in file.contests {
    if not contests_on.any(listed => listed.has(at)) {
      fail InvalidMapping { message: "contest \"{contest.name}\" is on no ballot version" }
    }
  }

  version_names = file.ballot_versions.map(version => version.name)
  Ballots {
    precincts,
    methods: Names("method", file.methods),
    versions: Names("ballot version", version_names),
    version_names,
    contests_on,
    versions_in,
  }
}

// A version's ballots can only come from the precincts that use it. That's what lets a group of
// several precincts be divided exactly.
fn Ballots.sources_of(self, group: CountingGroup) -> List<Source> {
  owner = "counting group \"{group.name}\""
  methods = @methods.find_all(group.methods, owner)
  only_versions = @versions.find_all(group.ballot_versions else [], owner)
  var cells_of = Map<Size, List<Cell>>()
  for at, precinct in @precincts.find_all(group.precincts, owner) {
    versions = @versions_in[precinct].filter(
      version => group.ballot_versions is none or only_versions.has(version)
    )
    if versions.is_empty() {
      fail InvalidMapping { message: "{owner} has no ballot version for \"{group.precincts[at]}\"" }
    }

    for version in versions {
      cells_of.get_or_insert(version, []).append(methods.map(method => Cell { precinct, method }))
    }
  }

  if only_versions.first_where(version => not cells_of.has(version)) is some(unused) {
    fail InvalidMapping {
      message: "{owner} has no precinct that uses \"{@version_names[unused]}\"",
    }
  }

  cells_of.keys().sorted().map(version => Source {
    group: group.name,
    version: @version_names[version],
    cells: cells_of[version].sorted(),
    contests: @contests_on[version],
  })
}

// Otherwise a precinct's ballots could be left out, and every unit would still look complete.
fn check_every_ballot_is_counted(file: MappingFile, sources: [Source]) {
  var counted = Set<(Text, Text)>()
  for source in sources {
    for cell in source.cells {
      _ = counted.add((source.version, file.precincts[cell.precinct]))
    }
  }

  for version in file.ballot_versions {
    for precinct in version.precincts {
      if not counted.has((version.name, precinct)) {
        fail InvalidMapping {
          message: "no counting group counts ballot version \"{version.name}\" in \"{precinct}\"",
        }
      }
    }
  }
}
