// Small counties for the tests to generate, each with its mapping and its export.
import random

pub const precinct_count = 4
pub const method_count = 2

// Each precinct uses one local version, V0 or V1, and may use the federal one too.
const federal = 2

pub type Precinct = Int where 0 <= it < precinct_count
pub type Method = Int where 0 <= it < method_count
pub type Version = Int where 0 <= it <= federal
pub data Group { precincts: [Precinct; 2], methods: [Method; 2], counts_federal: Bool }
pub type Groups = List<Group> where it.size <= 4

pub type RowRule = no_party | write_ins | certified | one_party | two_parties | party_and_blank
pub data Candidate { is_local: Bool, row_rule: RowRule }
pub type Candidates = List<Candidate> where 1 <= it.size <= 3
pub data Contest { candidates: Candidates, versions: [Version; 3] }
pub type Contests = List<Contest> where 1 <= it.size <= 3

// P0 uses V0 and P3 uses V1, and `uses_v1` chooses for the two between them.
pub data County { uses_v1: [Bool; 2], extra_groups: Groups, contests: Contests }

pub fn Candidate.parties(self) -> List<Text> {
  match @row_rule {
    :no_party | :write_ins | :certified => [""]
    :one_party => ["D"]
    :two_parties => ["W", "D"]
    :party_and_blank => ["R", ""]
  }
}

pub fn Contest.is_local(self) -> Bool { @candidates.all(candidate => candidate.is_local) }

// Only one of a contest's candidates can have a prefix.
pub fn Contest.prefix_owner(self) -> Int? {
  @candidates.find_where(candidate => candidate.row_rule is :write_ins)
}

fn Contest.has_prefix(self, at: Int) -> Bool { @prefix_owner() == at }

pub fn Contest.is_zero_if_missing(self, at: Int) -> Bool {
  @candidates[at].row_rule is :certified and @prefix_owner() is not none
}

// The prefix is N, which every listed name begins with too. Another contest may list N1 or N2.
fn Contest.write_in_names(self, edit rng: random.Rng) -> List<Text> {
  unlisted: List<Text> = ["N", "N0 ", "Nobody"]
  names = unlisted + List.filled_by(3, at => "N{at}")[@candidates.size..]
  names.filter(_ => rng.below(3) == 0)
}

// Few generated contests have both a prefix and a certified write-in. This gives each of them both,
// in any order, around its first candidate.
pub fn County.with_certified_write_ins(self, edit rng: random.Rng) -> County {
  contests = @contests.map(contest => {
    var candidates: List<Candidate> = [
      contest.candidates[0],
      Candidate { is_local: rng.below(2) == 0, row_rule: :write_ins },
      Candidate { is_local: rng.below(4) == 0, row_rule: :certified },
    ]
    rng.shuffle(edit candidates)
    Contest { ..contest, candidates }
  })

  County { ..self, contests }
}

// A version can't be empty, so one that no contest chose gets the first.
fn County.is_on_ballot(self, contest: Int, version: Int) -> Bool {
  if @contests[contest].versions.any(chosen => chosen == version) { return true }
  contest == 0 and @contests.all(other => other.versions.all(chosen => chosen != version))
}

fn County.contests_on(self, version: Int) -> List<Int> {
  List.filled_by(@contests.size, at => Int(at)).filter(at => @is_on_ballot(at, version))
}

fn County.has_version(self, precinct: Int, version: Int) -> Bool {
  if version == federal { return precinct >= 1 }
  is_v1 = precinct == 3 or (precinct > 0 and @uses_v1[precinct - 1])
  is_v1 == (version == 1)
}

pub fn County.is_voted_in(self, contest: Int, precinct: Int) -> Bool {
  [0, 1, federal].any(
    version => @has_version(precinct, version) and @is_on_ballot(contest, version)
  )
}

// Every precinct has a polling place, so the mapping is always valid.
fn County.groups(self) -> List<Group> {
  polls = List.filled_by(precinct_count, at => Group {
    precincts: [at, at],
    methods: [0, 0],
    counts_federal: true,
  })

  polls + @extra_groups
}

fn County.versions_of(self, group: Group) -> List<Int> {
  [0, 1, federal].filter(
    version => (version != federal or group.counts_federal)
      and group.precincts.any(precinct => @has_version(precinct, version))
  )
}

// The names are reversed, so that most lists aren't in the order of their declarations.
fn name_list(prefix: Str, numbers: [Int]) -> Text {
  "[" + Set.of(numbers).keys().reversed().map(number => "\"{prefix}{number}\"").join(",") + "]"
}

fn state_id_field(is_local: Bool, id: Str) -> Text {
  if is_local { "" } else { "\"state_id\": \"{id}\"," }
}

// The county's names are in capitals, and the state's ids aren't.
fn Contest.json(self, id: Int) -> Text {
  var candidates = List<Text>()
  for at, candidate in @candidates {
    parties = candidate.parties().map(party => "\"{party}\"").join(",")
    state_id = state_id_field(candidate.is_local, "n{at}")
    row_rule = if @has_prefix(at) {
      "\"prefix\": \"N\""
    } else if candidate.row_rule is :certified {
      "\"zero_if_missing\": {@is_zero_if_missing(at)}"
    } else {
      "\"parties\": [{parties}]"
    }

    candidates.push("\{\"name\": \"N{at}\", {state_id} {row_rule}}")
  }

  """
    \{"name": "K{id}", "aliases": ["Race {id}", "Seat {id}"], {state_id_field(@is_local(), "k{id}")}
      "candidates": [{candidates.join(",")}]}
    """
}

fn County.left_out(self) -> List<Text> {
  var cells = List<Text>()
  for method in 0..method_count {
    for precinct in 0..precinct_count {
      is_covered =
        @groups().any(group => group.precincts.has(precinct) and group.methods.has(method))
      if not is_covered { cells.push("\"P{precinct}:M{method}\"") }
    }
  }

  cells
}

pub fn County.mapping_json(self) -> Text {
  contests = List.filled_by(@contests.size, at => @contests[at].json(at))
  versions = [0, 1, federal].map(version => """
    \{"name": "V{version}",
      "precincts": {name_list("P", [0, 1, 2, 3].filter(precinct => @has_version(precinct, version)))},
      "contests": {name_list("K", @contests_on(version))}}
    """)
  var groups = List<Text>()
  for at, group in @groups() {
    // A group that counts every version may list them or not.
    is_listed = not group.counts_federal or at % 2 == 0
    groups.push("""
      \{"name": "G{at}", "precincts": {name_list("P", group.precincts)},
        {if is_listed { "\"ballot_versions\": {name_list("V", @versions_of(group))}," } else { "" }}
        "methods": {name_list("M", group.methods)}}
      """)
  }

  """
    \{"county": "C", "precincts": ["P0", "P1", "P2", "P3"], "methods": ["M0", "M1"],
      "contests": [{contests.join(",")}],
      "ballot_versions": [{versions.join(",")}],
      "counting_groups": [{groups.join(",")}],
      "left_out": [{@left_out().join(",")}]}
    """
}

// One total that the county owes or has added for a write-in, and its row in the export. An owed
// one's row may be empty.
pub data Total {
  source: Text,
  cells: Set<(Int, Int)>,
  contest: Int,
  candidate: Int,
  party: Text,
  votes: Int,
  is_reported: Bool,
  row: Text,
}

// These are in the mapping's order of sources.
pub fn County.totals(self, edit rng: random.Rng) -> List<Total> {
  // Early in the night most sources are silent, and in a small county many counts are zero.
  silent_sixths = [0, 1, 1, 3, 5, 6][rng.below(6)]
  zero_quarters = [1, 1, 3][rng.below(3)]

  var totals = List<Total>()
  for at, group in @groups() {
    for version in @versions_of(group) {
      source = "G{at} (V{version})"
      precincts = group.precincts.filter(precinct => @has_version(precinct, version))
      cells = Set.of(
        precincts.flat_map(precinct => group.methods.map(method => (Int(precinct), Int(method))))
      )
      is_silent = rng.below(6) < silent_sixths
      for contest in @contests_on(version) {
        for candidate, listed in @contests[contest].candidates {
          own_name = "N{candidate}"
          var row_names = listed.parties().map(party => (own_name, party))
          if @contests[contest].has_prefix(candidate) {
            for name in @contests[contest].write_in_names(edit rng) { row_names.push((name, "")) }
          }

          for (name, party) in row_names {
            votes = if is_silent or rng.below(4) < zero_quarters { 0 } else { rng.below(1000) }
            is_omitted = listed.row_rule is :certified and votes == 0 and rng.below(4) != 0
            is_reported = not is_silent and not is_omitted and rng.below(30) != 0
            title = ["K{contest}", "Race {contest}", "Seat {contest}"][rng.below(3)]
            key = "G{at},V{version},{title},{name},{party}"
            row = if is_omitted { "" } else { export_row(key, votes, is_reported, edit rng) }
            if row.is_empty() and name != own_name { continue }
            totals.push(Total { source, cells, contest, candidate, party, votes, is_reported, row })
          }
        }
      }
    }
  }

  totals
}

fn export_row(key: Str, votes: Int, is_reported: Bool, edit rng: random.Rng) -> Text {
  if is_reported { return "{key},{votes},yes\n" }
  if votes > 0 { return "{key},{votes},no\n" }
  ["{key},0,no\n", "{key},,no\n", "{key},,yes\n", ""][rng.below(4)]
}

pub fn Total.has_number(self) -> Bool { @row.split(',').get(5) is some(votes) and votes != "" }

pub fn export_of(totals: [Total], edit rng: random.Rng) -> Text {
  var rows = totals.map(total => total.row)
  rng.shuffle(edit rows)
  "counting_group,ballot_version,contest,candidate,party,votes,reported\n" + rows.join("")
}

pub fn without_last_column(export: Str) -> Text {
  export.lines().map(line => "{line.cut_last(',').0}\n").join("")
}
