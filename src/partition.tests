fn poll(precinct: Size) -> Cell { Cell { precinct, method: 0 } }
fn mail(precinct: Size) -> Cell { Cell { precinct, method: 1 } }

fn units_of(coverage: [List<Cell>]) -> List<Size> {
  smallest_units(coverage.map(cells => Frozen.of(cells)))
}

test "no sources make no units" { expect units_of([]).is_empty() }

test "sources of the same cell share a unit" {
  expect units_of([[poll(0)], [poll(1)], [poll(0)]]) == [0, 1, 0]
}

test "a mail group for two precincts leaves their polling places apart" {
  expect units_of([[poll(0)], [poll(1)], [mail(0), mail(1)]]) == [0, 1, 2]
}

test "a later source can join two earlier units" {
  expect units_of([[mail(0), mail(1)], [mail(2), mail(3)], [mail(4)], [mail(1), mail(2)]])
    == [0, 0, 2, 0]
}

test "a chain can cross both precincts and methods" {
  expect units_of([[poll(1)], [mail(0), mail(1)], [poll(0), mail(0)], [poll(0)]]) == [0, 1, 1, 1]
}
