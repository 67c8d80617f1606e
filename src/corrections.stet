// Reads the reasons that the county gives for its setbacks, and finds each setback's.
import csv
import ./changes { Change, shows_setback }
import ./csv_input { InvalidRow, cell }
import ./figures { FigureId }

const columns: List<Text> = ["contest", "precinct", "method", "reason"]

// The setbacks that a line is about. An empty field matches any.
pub data Scope { contest: Text, precinct: Text, method: Text }

pub type Reason = Text where not it.is_blank()
pub data Correction { line: Size, scope: Scope, reason: Reason }

pub fn parse(text: Str) -> List<Correction> {
  var corrections = List<Correction>()
  csv_input.read_rows(
    text,
    names => csv_input.column_mistakes(names, columns),
    row => {
      scope = Scope {
        contest: cell(row, "contest"),
        precinct: cell(row, "precinct"),
        method: cell(row, "method"),
      }

      corrections.push(Correction { line: row.line, scope, reason: parse_reason(row) })
    },
  )

  corrections
}

pub fn parse_reason(row: csv.Reader) -> Reason {
  Reason.of(cell(row, "reason")) else fail InvalidRow { message: "the reason is blank" }
}

pub data Explanation {
  reasons: List<Reason?>,    // by change
  unused: List<Correction>,  // those that match no setback
}

// There may be a line for every precinct, so a setback's lines are looked up, not searched for.
pub fn explain(changes: [Change], corrections: [Correction]) -> Explanation {
  claim are_reasons_for(result.reasons, changes, corrections)
  claim every correction: Correction {
    result.unused.has(correction)
      == (corrections.has(correction) and not is_used(correction.scope, changes))
  }

  first_with = index_scopes(corrections)
  var reasons = List<Reason?>(), used = Set<Scope>()
  for at, change in changes {
    invariant are_reasons_for(reasons, changes[..at], corrections)
    invariant every scope: Scope {
      used.has(scope) == (first_with.has(scope) and is_used(scope, changes[..at]))
    }

    scopes = if change.is_setback() { scopes_of(change.id) } else { [] }
    matching = scopes.filter(scope => first_with.has(scope))
    used.extend(matching)
    prove every scope: Scope {
      matching.has(scope) == (first_with.has(scope) and matches(scope, change))
    }

    first = matching.map(scope => first_with[scope]).min()
    prove first == corrections.find_where(correction => matches(correction.scope, change))
    reasons.push(first.map(position => corrections[position].reason))
  }

  Explanation { reasons, unused: corrections.filter(correction => not used.has(correction.scope)) }
}

// For each scope, the position of the first correction that has it.
fn index_scopes(corrections: [Correction]) -> Map<Scope, Size> {
  claim every scope, at in result { at < corrections.size and corrections[at].scope == scope }
  claim every at, correction in corrections {
    result.get(correction.scope) is some(first) and first <= at
  }

  var first_with = Map<Scope, Size>()
  for at, correction in corrections { _ = first_with.get_or_insert(correction.scope, at) }
  first_with
}

// A setback in the earlier run, and the reason that it was given.
pub data UsedReason { id: FigureId, reason: Reason }

// The lines that give an earlier setback's reason again, for the same place.
pub fn find_reused(corrections: [Correction], used: [UsedReason]) -> List<Correction> {
  claim every correction: Correction {
    result.has(correction)
      == (corrections.has(correction) and is_reused(correction.scope, correction.reason, used))
  }

  given = Set.of(corrections.map(correction => (correction.scope, correction.reason)))
  var reused = Set<(Scope, Reason)>()
  for at, earlier in used {
    invariant every scope: Scope {
      every reason: Reason {
        reused.has((scope, reason))
          == (given.has((scope, reason)) and is_reused(scope, reason, used[..at]))
      }
    }

    matching = scopes_of(earlier.id).map(scope => (scope, earlier.reason))
    reused.extend(matching.filter(line => given.has(line)))
  }

  corrections.filter(correction => reused.has((correction.scope, correction.reason)))
}

// Every scope that matches this figure.
fn scopes_of(id: FigureId) -> List<Scope> {
  claim every scope: Scope { result.has(scope) == covers(scope, id) }

  id.unit.split('+').list().flat_map(name => {
    (precinct, some(method)) = name.cut(':') else panic("the unit's name was checked")
    cell_scopes(id.contest, precinct, method) + cell_scopes("", precinct, method)
  })
}

fn cell_scopes(contest: Str, precinct: Str, method: Str) -> List<Scope> {
  claim every scope: Scope {
    result.has(scope)
      == (scope.contest == contest
        and allows(scope.precinct, precinct)
        and allows(scope.method, method))
  }

  [
    Scope { contest, precinct, method },
    Scope { contest, precinct, method: "" },
    Scope { contest, precinct: "", method },
    Scope { contest, precinct: "", method: "" },
  ]
}

// The terms that the claims use.

// Whether the scope names the figure's contest, and the precinct and method of one cell in its
// unit.
pub spec fn covers(scope: Scope, id: FigureId) -> Bool {
  opaque
  allows(scope.contest, id.contest) and any name in id.unit.split('+').remaining() {
    name.cut(':') is (precinct, some(method))
      and allows(scope.precinct, precinct)
      and allows(scope.method, method)
  }
}

spec fn allows(field: [u8], name: [u8]) -> Bool { field.is_empty() or field == name }

pub spec fn matches(scope: Scope, change: Change) -> Bool {
  shows_setback(change) and covers(scope, change.id)
}

pub spec fn is_used(scope: Scope, changes: [Change]) -> Bool {
  any change in changes { matches(scope, change) }
}

pub spec fn is_reused(scope: Scope, reason: Reason, used: [UsedReason]) -> Bool {
  any earlier in used { earlier.reason == reason and covers(scope, earlier.id) }
}

pub spec fn are_reasons_for(
  reasons: [Reason?],
  changes: [Change],
  corrections: [Correction],
) -> Bool {
  reasons.size == changes.size
    and every at, reason in reasons { is_reason_for(reason, changes[at], corrections) }
}

pub spec fn is_reason_for(reason: Reason?, change: Change, corrections: [Correction]) -> Bool {
  reason == corrections.first_where(correction => matches(correction.scope, change))?.reason
}
