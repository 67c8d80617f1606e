// The terms that the mapping's claims use.
part of mapping

spec fn is_mapping_of(county: Mapping, file: MappingFile) -> Bool {
  county.county_name == file.county
    and county.precincts == file.precincts
    and county.methods == file.methods
    and county.contests == file.contests
    and are_sources_of(county.sources, file.counting_groups, file)
    and counts_every_ballot(county.sources, file)
    and names_what_it_leaves_out(file)
}

// Whether there's exactly one source for each version that each of the groups counts.
spec fn are_sources_of(sources: [Source], groups: [CountingGroup], file: MappingFile) -> Bool {
  have_distinct_names(sources)
    and every group in groups { has_sources_for(sources, group, file) }
    and every source in sources {
      any group in groups {
        source.group == group.name and comes_from(source, group, file)
      }
    }
}

spec fn comes_from(source: Source, group: CountingGroup, file: MappingFile) -> Bool {
  opaque
  any version in file.ballot_versions { is_source_of(source, group, version, file) }
}

// Whether the source has just the cells and the contests that the file gives it.
spec fn is_source_of(
  source: Source,
  group: CountingGroup,
  version: BallotVersion,
  file: MappingFile,
) -> Bool {
  source.group == group.name
    and source.version == version.name
    and counts_version(group, version)
    and every cell: Cell { source.cells.has(cell) == covers(group, version, cell, file) }
    and are_contests_of(source.contests, version, file)
}

spec fn covers(
  group: CountingGroup,
  version: BallotVersion,
  cell: Cell,
  file: MappingFile,
) -> Bool {
  precinct = file.precincts.get(cell.precinct) else return false
  method = file.methods.get(cell.method) else return false
  group.precincts.has(precinct) and version.precincts.has(precinct) and group.methods.has(method)
}

spec fn are_contests_of(ids: [Size], version: BallotVersion, file: MappingFile) -> Bool {
  has_no_repeats(ids) and every id: Size {
    ids.has(id) == (file.contests.get(id) is some(contest) and version.contests.has(contest.name))
  }
}

spec fn accepts(group: CountingGroup, version: BallotVersion) -> Bool {
  if group.ballot_versions is some(listed) { listed.has(version.name) } else { true }
}

spec fn counts_version(group: CountingGroup, version: BallotVersion) -> Bool {
  accepts(group, version) and any precinct in group.precincts { version.precincts.has(precinct) }
}

spec fn has_sources_for(sources: [Source], group: CountingGroup, file: MappingFile) -> Bool {
  every version in file.ballot_versions {
    if counts_version(group, version) {
      any source in sources {
        source.group == group.name and source.version == version.name
      }
    }
  }
}

spec fn counts_every_ballot(sources: [Source], file: MappingFile) -> Bool {
  every version in file.ballot_versions {
    every precinct in version.precincts { is_counted(version.name, precinct, sources, file) }
  }
}

spec fn is_counted(version: Str, precinct: Str, sources: [Source], file: MappingFile) -> Bool {
  any source in sources {
    source.version == version and any cell in source.cells {
      file.precincts.get(cell.precinct) is some(name) and name == precinct
    }
  }
}

// Whether `left_out` names each cell that no group covers, once, and nothing else.
spec fn names_what_it_leaves_out(file: MappingFile) -> Bool {
  has_no_repeats(file.left_out)
    and every precinct in file.precincts {
      has_uncovered_cells(file.left_out, precinct, file.methods, file)
    }
    and every entry in file.left_out { is_uncovered_cell(entry, file) }
}

spec fn has_uncovered_cells(
  names: [Text],
  precinct: Str,
  methods: [Text],
  file: MappingFile,
) -> Bool {
  every method in methods {
    is_covered(precinct, method, file) or any name in names { is_name_of(name, precinct, method) }
  }
}

spec fn is_uncovered_cell(name: [u8], file: MappingFile) -> Bool {
  any precinct in file.precincts {
    any method in file.methods {
      is_name_of(name, precinct, method) and not is_covered(precinct, method, file)
    }
  }
}

spec fn is_covered(precinct: Str, method: Str, file: MappingFile) -> Bool {
  any group in file.counting_groups {
    any listed in group.precincts { listed == precinct }
      and any listed in group.methods { listed == method }
  }
}

spec fn is_name_of(name: [u8], precinct: [u8], method: [u8]) -> Bool {
  name == precinct + ":" + method
}

spec fn have_distinct_names(sources: [Source]) -> Bool {
  every at, source in sources {
    every earlier in 0..at {
      sources[earlier].group != source.group or sources[earlier].version != source.version
    }
  }
}

// The rest describe the indexes, in which versions and precincts go by their positions.

spec fn lists_contests(contests_on: [List<Size>], file: MappingFile, version_count: Int) -> Bool {
  contests_on.size == version_count
    and version_count <= file.ballot_versions.size
    and every version, ids in contests_on {
      are_contests_of(ids, file.ballot_versions[version], file)
    }
}

spec fn lists_versions(versions_in: [List<Size>], file: MappingFile, version_count: Int) -> Bool {
  versions_in.size == file.precincts.size and every precinct, versions in versions_in {
    every version: Size {
      versions.has(version) == (version < version_count and is_used_in(version, precinct, file))
    }
  }
}

spec fn is_used_in(version: Int, precinct: Int, file: MappingFile) -> Bool {
  file.ballot_versions.get(version) is some(listed)
    and file.precincts.get(precinct) is some(name)
    and listed.precincts.has(name)
}

spec fn counts_in(group: CountingGroup, version: Int, precinct: Int, file: MappingFile) -> Bool {
  is_used_in(version, precinct, file) and accepts(group, file.ballot_versions[version])
}

spec fn has_cell(cells_of: Map<Size, List<Cell>>, version: Size, cell: Cell) -> Bool {
  cells_of.get(version) is some(cells) and cells.has(cell)
}

spec fn has_right_cells(
  cells_of: Map<Size, List<Cell>>,
  group: CountingGroup,
  file: MappingFile,
) -> Bool {
  every version, cells in cells_of {
    file.ballot_versions.get(version) is some(listed)
      and counts_version(group, listed)
      and every cell: Cell { cells.has(cell) == covers(group, listed, cell, file) }
  }
}

spec fn has_every_version(
  cells_of: Map<Size, List<Cell>>,
  group: CountingGroup,
  file: MappingFile,
) -> Bool {
  every version, listed in file.ballot_versions {
    if counts_version(group, listed) { cells_of.has(version) }
  }
}
