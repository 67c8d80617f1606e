// Finds the figures that differ between two runs.
import ./figures { FigureId, Figures }
import ./tally { Votes }

// `was` or `now` is none where that run has no figure.
pub data Change { id: FigureId, was: Votes?, now: Votes? } where was != now

pub type Kind = new | raised | lowered | withdrawn

pub fn Change.kind(self) -> Kind {
  was = @was else return :new
  now = @now else return :withdrawn
  if now > was { :raised } else { :lowered }
}

pub fn Change.is_setback(self) -> Bool { @kind() is :lowered | :withdrawn }

// Withdrawn figures come first, in the earlier run's order. The rest are in the present run's.
pub fn between(earlier: Figures, present: Figures) -> List<Change> {
  var changes = List<Change>()
  for id, was in earlier {
    if not present.has(id) { changes.push(Change { id, was, now: none }) }
  }

  for id, now in present {
    was = earlier.get(id)
    if was != now { changes.push(Change { id, was, now }) }
  }

  changes
}
