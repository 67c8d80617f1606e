// Compares the state file with a slow model of SPEC.md, on small generated counties.
import random
import ./state_files

const precinct_count = 4
const method_count = 2

// Each precinct uses one local version, V0 or V1, and may use the federal one too.
const federal = 2

// Contest K0 is on every version, and K1 is only on V0.
fn is_on_ballot(contest: Int, version: Int) -> Bool { contest == 0 or version == 0 }

// Each contest has the same lines. The state doesn't take the write-ins.
const lines: List<(Text, Text)> = [("ada", "D"), ("ada", "W"), ("bo", "R"), ("write-in", "")]

type Precinct = Int where 0 <= it < precinct_count
type Method = Int where 0 <= it < method_count
data Group { precincts: [Precinct; 2], methods: [Method; 2], counts_federal: Bool }
type Groups = List<Group> where it.size <= 4

// P0 uses V0 and P3 uses V1, and `uses_v1` chooses for the two between them.
data County { uses_v1: [Bool; 2], extra_groups: Groups }

fn County.has_version(self, precinct: Int, version: Int) -> Bool {
  if version == federal { return precinct >= 1 }
  is_v1 = precinct == 3 or (precinct > 0 and @uses_v1[precinct - 1])
  is_v1 == (version == 1)
}

// Every precinct has a polling place, so the mapping is always valid.
fn County.groups(self) -> List<Group> {
  polls = List.filled_by(precinct_count, at => Group {
    precincts: [at, at],
    methods: [0, 0],
    counts_federal: true,
  })

  polls + @extra_groups
}

fn County.versions_of(self, group: Group) -> List<Int> {
  [0, 1, federal].filter(
    version => (version != federal or group.counts_federal)
      and group.precincts.any(precinct => @has_version(precinct, version))
  )
}

fn name_list(prefix: Str, numbers: [Int]) -> Text {
  "[" + Set.of(numbers).keys().map(number => "\"{prefix}{number}\"").join(",") + "]"
}

fn County.mapping_json(self) -> Text {
  contests = [0, 1].map(contest => """
    \{"name": "K{contest}", "state_id": "K{contest}", "candidates": [
      \{"name": "ada", "state_id": "ada", "parties": ["D", "W"]},
      \{"name": "bo", "state_id": "bo", "parties": ["R"]},
      \{"name": "write-in"}]}
    """)
  versions = [0, 1, federal].map(version => """
    \{"name": "V{version}",
      "precincts": {name_list("P", [0, 1, 2, 3].filter(precinct => @has_version(precinct, version)))},
      "contests": {name_list("K", [0, 1].filter(contest => is_on_ballot(contest, version)))}}
    """)
  var groups = List<Text>()
  for at, group in @groups() {
    groups.push("""
      \{"name": "G{at}", "precincts": {name_list("P", group.precincts)},
        "methods": {name_list("M", group.methods)},
        "ballot_versions": {name_list("V", @versions_of(group))}}
      """)
  }

  """
    \{"county": "C", "precincts": ["P0", "P1", "P2", "P3"], "methods": ["M0", "M1"],
      "contests": [{contests.join(",")}],
      "ballot_versions": [{versions.join(",")}],
      "counting_groups": [{groups.join(",")}]}
    """
}

// One total that the county owes, and its row in the export, which may be empty.
data Total {
  contest: Int,
  cells: Set<(Int, Int)>,
  candidate: Text,
  votes: Int,
  is_reported: Bool,
  row: Text,
}

fn County.totals(self, edit rng: random.Rng) -> List<Total> {
  var totals = List<Total>()
  for at, group in @groups() {
    for version in @versions_of(group) {
      precincts = group.precincts.filter(precinct => @has_version(precinct, version))
      cells = Set.of(
        precincts.flat_map(precinct => group.methods.map(method => (Int(precinct), Int(method))))
      )
      is_silent = rng.below(6) == 0
      for contest in [0, 1].filter(contest => is_on_ballot(contest, version)) {
        for (candidate, party) in lines {
          is_reported = not is_silent and rng.below(30) != 0
          votes = if is_silent or rng.below(4) == 0 { 0 } else { rng.below(1000) }
          key = "G{at},V{version},K{contest},{candidate},{party}"
          row = if is_reported {
            "{key},{votes},yes\n"
          } else if votes > 0 {
            "{key},{votes},no\n"
          } else {
            ["{key},0,no\n", "{key},,yes\n", ""][rng.below(3)]
          }

          totals.push(Total { contest, cells, candidate, votes, is_reported, row })
        }
      }
    }
  }

  totals
}

// Grows a unit from one cell, until no total lies partly inside it.
fn unit_around(cell: (Int, Int), totals: [Total]) -> List<(Int, Int)> {
  var unit = Set.of([cell])
  while totals.first_where(total => unit.has_any(total.cells) and not unit.has_all(total.cells))
      is some(divided) {
    unit.add_all(divided.cells)
  }

  unit.keys().sorted()
}

fn model_rows(contest: Int, totals: [Total]) -> Text {
  cells = totals.flat_map(total => total.cells.keys())
  var rows = ""
  for unit in Set.of(cells.map(cell => unit_around(cell, totals))).keys().sorted() {
    name = unit.map(((precinct, method)) => "P{precinct}:M{method}").join("+")
    inside = totals.filter(total => unit.any(cell => total.cells.has(cell)))
    is_complete = inside.all(total => total.is_reported)
    has_begun = inside.any(total => total.is_reported or total.votes > 0)
    status = if is_complete { "complete" } else if has_begun { "partial" } else { "unreported" }
    for candidate in ["ada", "bo"] {
      votes = inside.filter(total => total.candidate == candidate).sum(total => total.votes)
      rows.add(
        "C,K{contest},{name},{status},{candidate},{if is_complete { "{votes}" } else { "" }}\n"
      )
    }
  }

  rows
}

test "the state file matches the model, and no vote is lost" (county: County, seed: u32) {
  var rng = random.new(seed)
  var totals = county.totals(edit rng)
  rng.shuffle(edit totals)
  export = "counting_group,ballot_version,contest,candidate,party,votes,reported\n"
    + totals.map(total => total.row).join("")

  parsed = mapping.parse(county.mapping_json())
  results = into_units(export, parsed)

  var expected = "county,contest,unit,status,candidate,votes\n"
  for contest in [0, 1] {
    in_contest = totals.filter(total => total.contest == contest)
    expected.add(model_rows(contest, in_contest))
    for at, candidate in ["ada", "bo", "write-in"] {
      figures = results[contest].units.map(unit => unit.figures[at])
      expect figures.sum(figure => figure.exported_votes() + figure.withheld_votes())
        == in_contest.filter(total => total.candidate == candidate).sum(total => total.votes)
    }
  }

  expect state_files.results_csv(parsed, results) == expected
}
