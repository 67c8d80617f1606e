fn id_in(unit: Str) -> FigureId { FigureId { contest: "GOV", unit, candidate: "reyes" } }
fn figures_of(votes: [(Str, Votes)]) -> Figures { Map.of(votes, ((unit, n)) => (id_in(unit), n)) }

test "withdrawn figures come first, and a zero is a figure like any other" {
  earlier = figures_of([("g", 0), ("a", 5), ("b", 210), ("c", 0), ("f", 3), ("same", 0)])
  present = figures_of([("c", 1), ("d", 0), ("same", 0), ("b", 21), ("a", 0)])
  expect between(earlier, present).map(change => (change.id.unit, change.kind())) == [
    ("g", :withdrawn),
    ("f", :withdrawn),
    ("c", :raised),
    ("d", :new),
    ("b", :lowered),
    ("a", :lowered),
  ]
}
