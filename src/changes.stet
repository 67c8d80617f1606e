// Finds the figures that differ between two runs.
import ./figures { FigureId, Figures }
import ./tally { Votes }

// `was` or `now` is none where that run has no figure.
pub data Change { id: FigureId, was: Votes?, now: Votes? } where was != now

pub type Kind = new | raised | lowered | withdrawn

pub fn Change.kind(self) -> Kind {
  claim match result {
    :new => @was is none and @now is not none
    :raised => @was is some(was) and @now is some(now) and now > was
    :lowered => @was is some(was) and @now is some(now) and now < was
    :withdrawn => @was is not none and @now is none
  }

  was = @was else return :new
  now = @now else return :withdrawn
  if now > was { :raised } else { :lowered }
}

pub fn Change.is_setback(self) -> Bool {
  claim result == shows_setback(self)

  @kind() is :lowered | :withdrawn
}

// Withdrawn figures come first, in the earlier run's order. The rest are in the present run's.
pub fn between(earlier: Figures, present: Figures) -> List<Change> {
  claim are_differences(result, earlier, present)

  // Whoever applies the changes to the earlier figures has exactly the present ones.
  claim every id: FigureId { after_applying(result, earlier, id) == present.get(id) }

  var changes = List<Change>()
  for id, was in earlier {
    invariant every change in changes { not _rest.has(change.id) and not present.has(change.id) }
    invariant every each, _ in earlier {
      _rest.has(each) or present.has(each) or is_listed(each, changes)
    }

    if not present.has(id) { changes.push(Change { id, was, now: none }) }
  }

  for id, now in present {
    invariant are_true(changes, earlier, present) and has_distinct_ids(changes)
    invariant every change in changes { not _rest.has(change.id) }
    invariant every each: FigureId {
      _rest.has(each) or earlier.get(each) == present.get(each) or is_listed(each, changes)
    }

    was = earlier.get(id)
    if was != now { changes.push(Change { id, was, now }) }
  }

  changes
}

// The terms that the claims use.

pub spec fn shows_setback(change: Change) -> Bool {
  change.was is some(was) and not (change.now is some(now) and now >= was)
}

// Whether each figure that differs is listed once, with its two numbers, and no other is.
pub spec fn are_differences(changes: [Change], earlier: Figures, present: Figures) -> Bool {
  are_true(changes, earlier, present)
    and has_distinct_ids(changes)
    and every id: FigureId { earlier.get(id) == present.get(id) or is_listed(id, changes) }
}

spec fn are_true(changes: [Change], earlier: Figures, present: Figures) -> Bool {
  every change in changes {
    change.was == earlier.get(change.id)
      and change.now == present.get(change.id)
      and change.was != change.now
  }
}

spec fn is_listed(id: FigureId, changes: [Change]) -> Bool {
  any change in changes { change.id == id }
}

spec fn has_distinct_ids(changes: [Change]) -> Bool {
  every at, change in changes {
    every before in 0..at { changes[before].id != change.id }
  }
}

spec fn after_applying(changes: [Change], earlier: Figures, id: FigureId) -> Votes? {
  if changes.last_where(change => change.id == id) is some(change) {
    change.now
  } else {
    earlier.get(id)
  }
}
