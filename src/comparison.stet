// What has changed since an earlier run, once it's known that the run may be saved.
import ./changes { Change }
import ./corrections { Correction, Reason, UsedReason }
import ./figures { FigureId, Figures }

// The writers take nothing but this, and no other module can make or change one.
pub type Comparison {
  pub readonly earlier: Figures,
  pub readonly present: Figures,
  pub readonly changes: List<Change>,
  pub readonly reasons: List<Reason?>,  // by change
  pub readonly given: ProofOnly<List<Correction>>,
  pub readonly used_before: ProofOnly<List<UsedReason>>,
}
  claim changes.are_differences(@changes, @earlier, @present)
  claim corrections.are_reasons_for(@reasons, @changes, @given)

  // No figure that the state has can shrink or vanish, unless a correction is about it.
  claim excuses_every_setback(@given, @earlier, @present)

  // Nor can it be excused by a correction that the earlier run has already used.
  claim reuses_nothing(@given, @used_before)

pub type Refusal =
  | mistaken(reused: List<Correction>, unused: List<Correction>)
  | unexplained(List<Change>)

pub fn Comparison.new(
  take earlier: Figures,
  take present: Figures,
  given: [Correction],
  used_before: [UsedReason],
) -> Comparison {
  claim if succeeds {
    identical(result.earlier, old earlier)
      and identical(result.present, old present)
      and result.given == given
      and result.used_before == used_before
  }

  // A run is stopped just when a line is reused or matches no setback, or else a setback matches no
  // line.
  spec are_lines_right =
    reuses_nothing(given, used_before) and excuses_only_setbacks(given, old earlier, old present)
  claim (fails Refusal.mistaken(_, _)) == not are_lines_right
  claim succeeds == (are_lines_right and excuses_every_setback(given, old earlier, old present))

  found = changes.between(earlier, present)

  prove every scope: corrections.Scope {
    corrections.is_used(scope, found) == any id, was in earlier {
      not is_kept(id, was, present) and corrections.covers(scope, id)
    }
  }

  explained = corrections.explain(found, given)
  reused = corrections.find_reused(given, used_before)
  if not reused.is_empty() or not explained.unused.is_empty() {
    prove reused.is_empty() or reused.has(reused[0])
    prove explained.unused.is_empty() or explained.unused.has(explained.unused[0])
    fail Refusal.mistaken(reused, explained.unused)
  }

  var unexplained = List<Change>()
  for at, change in found {
    invariant unexplained.is_empty() == every done in 0..at {
      not changes.shows_setback(found[done]) or explained.reasons[done] is not none
    }

    if change.is_setback() and explained.reasons[at] is none { unexplained.push(change) }
  }

  if not unexplained.is_empty() { fail Refusal.unexplained(unexplained) }
  Comparison {
    earlier,
    present,
    changes: found,
    reasons: explained.reasons,
    given: proof_only(given),
    used_before: proof_only(used_before),
  }
}

// The terms that the claims use.

spec fn is_kept(id: FigureId, was: Int, present: Figures) -> Bool {
  present.get(id) is some(now) and now >= was
}

spec fn excuses_every_setback(given: [Correction], earlier: Figures, present: Figures) -> Bool {
  every id, was in earlier {
    is_kept(id, was, present)
      or any correction in given { corrections.covers(correction.scope, id) }
  }
}

spec fn excuses_only_setbacks(given: [Correction], earlier: Figures, present: Figures) -> Bool {
  every correction in given {
    any id, was in earlier {
      not is_kept(id, was, present) and corrections.covers(correction.scope, id)
    }
  }
}

spec fn reuses_nothing(given: [Correction], used_before: [UsedReason]) -> Bool {
  every correction in given {
    not corrections.is_reused(correction.scope, correction.reason, used_before)
  }
}
