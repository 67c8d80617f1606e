// The county's contests, candidates and party lines, and what the state calls them.
import json { Json }
import ./names { InvalidMapping, Name, Names }

pub data Contest {
  name: Name,
  aliases: List<Name> = [],  // other titles that the export uses
  state_id: Name?,           // none for a contest that the state doesn't take
  candidates: Candidates,
}

pub data Candidate {
  name: Name,
  state_id: Name?,
  parties: Parties = [""],  // A line with no party has a blank one.
}

pub type Candidates = List<Candidate> where not it.is_empty(), "can't be empty"
pub type Parties = List<Text> where not it.is_empty(), "can't be empty"

pub Contest is Json

// Refuses anything that would let two contests, candidates or lines be mistaken for each other.
pub fn check_all(contests: [Contest]) {
  _ = Names("contest", contests.flat_map(contest => contest.titles()))
  _ = Names("the contest state_id", contests.filter_map(contest => contest.state_id))
  for contest in contests {
    check_candidates(contest) catch e {
      fail InvalidMapping { message: "in contest \"{contest.name}\", {e.message}" }
    }
  }
}

pub fn Contest.titles(self) -> List<Name> { [@name] + @aliases }

fn check_candidates(contest: Contest) {
  state_ids = contest.candidates.filter_map(candidate => candidate.state_id)
  if state_ids.is_empty() != (contest.state_id is none) {
    lacking = if state_ids.is_empty() { "a candidate" } else { "the contest" }
    fail InvalidMapping { message: "{lacking} needs a state_id too" }
  }

  _ = Names("the state_id", state_ids)
  _ = Names("candidate", contest.candidates.map(candidate => candidate.name))
  for candidate in contest.candidates { _ = Names("party", candidate.parties) }
}
