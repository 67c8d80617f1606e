# Notes

A *source* is one counting group's ballots of one ballot version. A *cell* is one state precinct
and one voting method, and it's *uncovered* if no group lists both. A *unit* is a set of cells that
the state gets one figure for. A *setback* is a figure that's lowered or withdrawn since an earlier
run. A *write-in row* is a row of the export whose name the contest doesn't list, and that a
candidate's `prefix` takes.

## Open questions
None.

## Rules that must always hold
1. No vote is lost or counted twice: each candidate's exported and withheld votes add up exactly to
   the county's total.
2. No vote is estimated or shared out: an exported figure is the sum of all the candidate's party
   lines and write-in rows, in every source that touches the unit.
3. No detail is given up needlessly: cells are combined only where a source forces it.
4. A unit is complete only when all its sources have reported, and then the state gets its figures.
   Without a `reported` column, a source that shows no vote anywhere in the export hasn't reported.
5. An unreported count never appears as zero, even in a total whose other counts are reported zeros.
   A missing row is 0 only under `zero_if_missing`, beside a reported row of the prefix's candidate.
   The mapping vouches for that 0, so it counts as reported.
6. A run's files appear together or not at all, and a run never replaces anything.
7. A total of received votes in the report is a plain number only when all its counts are reported.
8. Applying changes.csv to the earlier figures gives exactly this run's figures, and it lists no
   unchanged one.
9. With `--since`, no saved run has a setback without a matching reason, or reuses a correction that
   the earlier changes.csv shows.
10. `--since` and `--corrections` never alter results.csv or completeness.csv.
11. A write-in row adds to its one candidate, in its own contest and source. A name that the contest
    lists is never taken by a prefix.
12. No saved run has an uncovered cell that its mapping doesn't name.

## Other rules
- The county's total for a candidate is the sum of the export's rows.
- No count is withheld just for being small.
- A source has reported in a contest only when every line of every candidate has, including those
  with no state id. An export that omits its zero rows therefore leaves units incomplete, except
  under `zero_if_missing`.
- A write-in row is a count like any other. If it's blank or marked `reported` = `no`, its source
  hasn't reported in that contest. Without a `reported` column, its votes confirm its source's
  zeros.
- The same write-in name twice in one source and contest is a repeated row, and stops the run.
- A name that's just the prefix, with nothing after it, is a write-in row too.
- A candidate with a `prefix` can't have `parties` at all, even `[""]`, and one with
  `zero_if_missing` can't have either. None of the three can be `null`.
- Votes in a row marked `reported` = `no` are part of the county's total, and are withheld.
- The warning about zeros is printed only once the files are saved. It doesn't count a source that
  has only blanks, or no rows.
- The warnings about spellings follow that one. A row gets one even if it has no votes. Any white
  space counts as a space, wherever it is, and an accent is the same whether it's typed as one
  character or two. A warning gives the mapping's name for the contest, and the first listed
  candidate who fits.
- Names match exactly, including case and spaces. Votes are plain digits.
- An unknown column or mapping field is refused, since it may be a misspelled `reported` or
  `state_id`.
- An export whose last line has no line ending is refused, since a copy that was cut short could
  turn 123 votes into 12.
- A mapping is refused if a precinct has no ballot version, a contest is on none, no group counts
  some version in a precinct that uses it, or a group's precincts and listed versions don't agree.
- Contests can't share a state id, and nor can a contest's candidates. A contest has one if and only
  if at least one of its candidates does.
- An uncovered cell is in no unit, and the report lists it. If sources cover a cell in just some of
  its precinct's contests, the report lists it with the state's contests that lack it.
- `left_out` may be empty, and in any order, but it can't be `null`.
- The summary counts a unit once for each contest that the state takes.
- The sums in "Changes since the earlier run" are of figures for the state, and not of received
  votes. So they're plain numbers, like the Exported column, even while other units are out.
- An earlier results.csv is also refused if an id is blank or has a control character, a unit names
  a cell twice, or its votes don't add up in 64 bits. Its rows aren't checked against the mapping,
  and may be in any order. A unit that lacks several candidates is named once, with the first.
- A row of an earlier changes.csv is malformed if a results.csv couldn't have its ids or its unit,
  its `change` doesn't follow from `was` and `now`, or it's a setback with no reason or another
  change with one. A repeated row is accepted. The file isn't checked against its results.csv.
- CR LF, a byte-order mark and empty lines are accepted in an earlier run's files, as in the export.
- A correction's contest, precinct or method is blank only if it's empty. Spaces match nothing.
- A correction that matches a setback is no mistake just because an earlier line gives the reason,
  or is the same line. A reason is copied as it's written.
- A reused correction is refused even if no setback would get its reason. If it matches none, both
  mistakes are listed.
- A run with an unexplained setback exits with 4 even if its folder's name is taken.
