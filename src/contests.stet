// The county's contests, candidates and party lines, and what the state calls them.
import format
import json { Json }
import ./names { InvalidMapping, Name, Names, has_no_repeats }

pub data Contest {
  name: Name,
  aliases: List<Name> = [],  // other titles that the export uses
  state_id: Name?,           // none for a contest that the state doesn't take
  candidates: Candidates,
}

pub data Candidate { name: Name, state_id: Name?, row_rule: format.Flat<RowRule> }

// Which of the export's rows are a candidate's. In JSON these are the candidate's own fields. They
// have a record to themselves because they can't be null, and a state id can.
pub data RowRule {
  parties: Parties?,
  prefix: Name?,  // how the names of write-ins begin
  // for a certified write-in, who has a row only where they have votes
  zero_if_missing: Bool = false,
}
  where not zero_if_missing or (parties is none and prefix is none),
    "can't have zero_if_missing with a prefix or parties",
    parties is none or prefix is none, "can't have both a prefix and parties"

pub type Candidates = List<Candidate> where not it.is_empty(), "can't be empty"
pub type Parties = List<Text> where not it.is_empty(), "can't be empty"

pub Contest is Json
RowRule is Json { null_is_none = false }

// A line with no party has a blank one.
const no_party: Parties = [""]

pub fn Candidate.parties(self) -> [Text] {
  claim if @row_rule.value.parties is some(listed) { result == listed } else { result is [""] }

  @row_rule.value.parties else no_party
}

pub fn Candidate.prefix(self) -> Str? { @row_rule.value.prefix }

pub fn Candidate.is_zero_if_missing(self) -> Bool { @row_rule.value.zero_if_missing }

// Refuses anything that would let two contests, candidates or lines be mistaken for each other.
pub fn check_all(contests: [Contest]) {
  claim if succeeds { are_unambiguous(contests) }

  titles = contests.flat_map(contest => contest.titles())
  _ = Names("contest", titles)
  proof titles_are_distinct(contests)
  _ = Names("the contest state_id", contests.filter_map(contest => contest.state_id))
  for contest in contests {
    check_candidates(contest) catch e {
      fail InvalidMapping { message: "in contest \"{contest.name}\", {e.message}" }
    }
  }
}

pub fn Contest.titles(self) -> List<Name> { [@name] + @aliases }

// Whose votes the export gives under this name. A listed name comes before any prefix.
pub fn Contest.find_candidate(self, name: Str) -> Size? {
  claim (result is not none) == any candidate in @candidates { goes_to(name, self, candidate) }
  claim if result is some(at) {
    at < @candidates.size and goes_to(name, self, @candidates[at])
  }

  // Nobody who's listed loses votes to a prefix, and nobody without one gains another name's.
  claim if @candidates.any(candidate => candidate.name == name) {
    result is some(at) and @candidates[at].name == name
  }

  claim if result is some(at) and @candidates[at].prefix() is none { @candidates[at].name == name }

  @candidates.find_where(each => each.name == name)
    else @candidates.find_where(each => each.prefix() is some(prefix) and name.starts_with(prefix))
}

fn check_candidates(contest: Contest) {
  claim if succeeds {
    has_distinct_candidates(contest) and is_wholly_mapped(contest)
  }

  state_ids = contest.candidates.filter_map(candidate => candidate.state_id)
  if state_ids.is_empty() != (contest.state_id is none) {
    lacking = if state_ids.is_empty() { "a candidate" } else { "the contest" }
    fail InvalidMapping { message: "{lacking} needs a state_id too" }
  }

  _ = Names("the state_id", state_ids)
  _ = Names("candidate", contest.candidates.map(candidate => candidate.name))
  for candidate in contest.candidates { _ = Names("party", candidate.parties()) }
  if contest.candidates.count(candidate => candidate.prefix() is not none) > 1 {
    fail InvalidMapping { message: "only one candidate can have a prefix" }
  }

  for candidate in contest.candidates {
    if candidate.is_zero_if_missing() and not contest.has_prefix_of(candidate.name) {
      fail InvalidMapping {
        message: "\"{candidate.name}\" can't have zero_if_missing, since it doesn't begin with "
          + "the contest's prefix",
      }
    }
  }
}

fn Contest.has_prefix_of(self, name: Str) -> Bool {
  @candidates.any(each => each.prefix() is some(prefix) and name.starts_with(prefix))
}

// The terms that the claims use.

pub spec fn titles_of(contest: Contest) -> List<Name> { [contest.name] + contest.aliases }

// Whether a row with this name, in this contest, has the candidate's votes.
pub spec fn goes_to(name: [u8], contest: Contest, candidate: Candidate) -> Bool {
  if any listed in contest.candidates { listed.name == name } {
    candidate.name == name
  } else {
    candidate.row_rule.value.prefix is some(prefix) and name.starts_with(prefix)
  }
}

// Whether a title, a candidate and a party name at most one line among these contests.
pub spec fn are_unambiguous(contests: [Contest]) -> Bool {
  share_no_title(contests) and every contest in contests {
    has_distinct_candidates(contest) and is_wholly_mapped(contest)
  }
}

spec fn share_no_title(contests: [Contest]) -> Bool {
  every at, contest in contests {
    every earlier in 0..at {
      every title in titles_of(contest) { not titles_of(contests[earlier]).has(title) }
    }
  }
}

spec fn has_distinct_candidates(contest: Contest) -> Bool {
  has_no_repeats(contest.candidates.map(candidate => candidate.name))
    and every candidate in contest.candidates { has_no_repeats(candidate.parties()) }
    and has_one_prefix_at_most(contest.candidates)
}

spec fn has_one_prefix_at_most(candidates: [Candidate]) -> Bool {
  every at, candidate in candidates {
    every earlier in 0..at {
      candidate.prefix() is none or candidates[earlier].prefix() is none
    }
  }
}

// Otherwise votes could be counted as exported, in a contest that the state file leaves out.
spec fn is_wholly_mapped(contest: Contest) -> Bool {
  (contest.state_id is not none)
    == any candidate in contest.candidates { candidate.state_id is not none }
}

proof fn titles_are_distinct(contests: [Contest]) {
  require has_no_repeats(contests.flat_map(contest => titles_of(contest)))
  claim share_no_title(contests)

  last = contests.last() else return
  rest = contests[..contests.size - 1]
  earlier = rest.flat_map(contest => titles_of(contest))
  prove every title in titles_of(last) { not earlier.has(title) }

  titles_are_distinct(rest)
}
