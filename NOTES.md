# Notes

A *source* is one counting group's ballots of one ballot version. A *cell* is one state precinct
and one voting method. A *unit* is a set of cells that the state gets one figure for.

## Open questions
- **Which formats do the county and the state really use?** SPEC.md names none, so the program has
  its own: CSV in and out, and a JSON mapping.
- **Does the state want running totals?** We assume not. A unit's figures are all withheld until it
  is complete, since a partial sum treats the missing sources as zero. The cost is that one late
  mail group holds back the mail figures of every precinct in its unit.
- **Must small counts be withheld for ballot secrecy?** SPEC.md gives no threshold, so none are.
- **What is "the county's total"?** We take it to be the sum of the export's rows for a candidate.
  It isn't compared with a separately published total.

## Rules that must always hold
1. No vote is lost or counted twice: each candidate's exported and withheld votes add up exactly to
   the county's total.
2. No vote is estimated or shared out: an exported figure is the sum of all the candidate's party
   lines, in every source that touches the unit.
3. No detail is given up needlessly: cells are combined only where a source forces it.
4. A unit is complete only when all its sources have reported, and then the state gets its figures.
5. An unreported count never appears as zero.
6. A run's files appear together or not at all, and never replace anything.
