// Reads the reasons that the county gives for its setbacks, and finds each setback's.
import ./changes { Change }
import ./csv_input { InvalidRow, cell }
import ./figures { FigureId }

const columns: List<Text> = ["contest", "precinct", "method", "reason"]

// The setbacks that a line is about. An empty field matches any.
pub data Scope { contest: Text, precinct: Text, method: Text }

pub type Reason = Text where not it.is_blank()
pub data Correction { line: Size, scope: Scope, reason: Reason }

pub fn parse(text: Str) -> List<Correction> {
  var corrections = List<Correction>()
  csv_input.read_rows(
    text,
    names => csv_input.column_mistakes(names, columns),
    row => {
      scope = Scope {
        contest: cell(row, "contest"),
        precinct: cell(row, "precinct"),
        method: cell(row, "method"),
      }

      reason = Reason.of(cell(row, "reason"))
        else fail InvalidRow { message: "the reason is blank" }
      corrections.push(Correction { line: row.line, scope, reason })
    },
  )

  corrections
}

pub data Explanation {
  reasons: List<Reason?>,    // by change
  unused: List<Correction>,  // those that match no setback
}

// There may be a line for every precinct, so a setback's lines are looked up, not searched for.
pub fn explain(changes: [Change], corrections: [Correction]) -> Explanation {
  first_with = index_scopes(corrections)
  var reasons = List<Reason?>(), used = Set<Scope>()
  for change in changes {
    scopes = if change.is_setback() { scopes_of(change.id) } else { [] }
    matching = scopes.filter(scope => first_with.has(scope))
    used.extend(matching)
    first = matching.map(scope => first_with[scope]).min()
    reasons.push(first.map(at => corrections[at].reason))
  }

  Explanation { reasons, unused: corrections.filter(correction => not used.has(correction.scope)) }
}

// For each scope, the position of the first correction that has it.
fn index_scopes(corrections: [Correction]) -> Map<Scope, Size> {
  var first_with = Map<Scope, Size>()
  for at, correction in corrections { _ = first_with.get_or_insert(correction.scope, at) }
  first_with
}

// Every scope that matches this figure.
fn scopes_of(id: FigureId) -> List<Scope> {
  id.unit.split('+').list().flat_map(name => {
    (precinct, some(method)) = name.cut(':') else panic("the unit's name was checked")
    cell_scopes(id.contest, precinct, method) + cell_scopes("", precinct, method)
  })
}

fn cell_scopes(contest: Str, precinct: Str, method: Str) -> List<Scope> {
  [
    Scope { contest, precinct, method },
    Scope { contest, precinct, method: "" },
    Scope { contest, precinct: "", method },
    Scope { contest, precinct: "", method: "" },
  ]
}
