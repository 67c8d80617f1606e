# Notes

The terms are those of README.md.

## Open questions
None.

## Rules that must always hold
1. No vote is lost or counted twice: each candidate's exported and withheld votes add up exactly to
   the county's total.
2. No vote is estimated or shared out: an exported figure is the sum of all the candidate's party
   lines and write-in rows, in every source that touches the unit.
3. No detail is given up needlessly: cells are combined only where a source forces it.
4. A unit is complete only when all its sources have reported, and then the state gets its figures.
   Without a `reported` column, a source that shows no vote anywhere in the export hasn't reported.
5. An unreported count never appears as zero, even in a total whose other counts are reported zeros.
   A missing row is 0 only under `zero_if_missing`, beside a reported row of the prefix's candidate.
   The mapping vouches for that 0, so it counts as reported.
6. A run's files appear together or not at all, and a run never replaces anything.
7. A total of received votes in the report is a plain number only when all its counts are reported.
8. Applying changes.csv to the earlier figures gives exactly this run's figures, and it lists no
   unchanged one.
9. With `--since`, no saved run has a setback without a matching reason, or reuses a correction that
   the earlier changes.csv shows.
10. `--since` and `--corrections` never alter results.csv or completeness.csv.
11. A write-in row adds to its one candidate, in its own contest and source. A name that the contest
    lists is never taken by a prefix.
12. No saved run has an uncovered cell that its mapping doesn't name.

## Other rules
### The mapping
- Names match exactly, including case and spaces, and so does a prefix.
- An unknown field is refused, since it may be a misspelled `state_id`.
- A mapping is refused if a precinct has no ballot version, a contest is on none, no group counts
  some version in a precinct that uses it, or a group's precincts and listed versions don't agree.
- Contests can't share a state id, and nor can a contest's candidates. A contest has one if and only
  if at least one of its candidates does.
- A prefix can't be blank or have a control character, and a contest can have only one.
- `zero_if_missing` is only for a name that begins with its contest's prefix. `false` is like
  leaving it out.
- A candidate with a `prefix` or `zero_if_missing` can't even have the `parties` `[""]`.
- `parties`, `prefix`, `zero_if_missing` and `left_out` can't be `null`. `left_out` may be empty,
  and in any order.

### The export
- Votes are plain digits. An unknown column is refused, since it may be a misspelled `reported`.
- A source has reported in a contest only when all its counts there have, including write-in rows
  and those of candidates with no state id.
- Votes in a row marked `reported` = `no` are part of the county's total, and are withheld.
- A source may have any number of write-in rows, or none. Their `party` has to be blank, and the
  same name twice in one source and contest is a repeated row. A name that's just the prefix is a
  write-in row too.
- Under `zero_if_missing`, a row that's there is read as usual, so a blank one holds back its unit.

### Every CSV file that's read
- One whose last line has no line ending is refused, since a copy that was cut short could turn 123
  votes into 12. CR LF, a byte-order mark and empty lines are accepted.

### What's saved and printed
- No count is withheld just for being small.
- The county's total for a candidate is the sum of the export's rows. A total in the report is
  `unreported` if none of its counts has arrived, and goes by its own counts alone for `so far`.
- The Exported and Withheld columns, the summary and the sums in "Changes since the earlier run" are
  always plain numbers. Those sums are of figures, and not of received votes.
- The summary counts a unit once for each contest that the state takes. A run whose summary can't be
  printed still exits with 0.
- An uncovered cell is in no unit, and the report lists it. If sources cover a cell in just some of
  its precinct's contests, the report lists it with the state's contests that lack it.
- Warnings are printed only once the files are saved. The one about zeros is first, and doesn't
  count a source that has only blanks, or no rows.
- There's one warning about a spelling for each contest and spelling, even with no votes. It gives
  the mapping's name for the contest, the first line that has the spelling, and the first listed
  candidate who fits, other than the prefix's own. Any white space counts as a space, wherever it
  is, and an accent is the same whether it's typed as one character or two.

### A second run
- A figure may be 0. Figures match by their exact contest, unit and candidate, so if a mapping joins
  two units, theirs are withdrawn and the joined one's are new.
- In changes.csv, the withdrawn figures come first. `was` or `now` is blank where there's no figure,
  and only a setback has a `reason`.
- The earlier changes.csv is read only with `--corrections`, and may be absent.
- Either earlier file is refused if it has another header or county, an id that's blank or has a
  control character, a unit that names a cell twice, or any other malformed row.
- An earlier results.csv is also refused if a row is repeated, its votes don't add up in 64 bits, a
  unit's rows differ in status, or a unit lacks a candidate that another unit of its contest has. A
  unit that lacks several is named once, with the first. The rows aren't checked against the
  mapping, and may be in any order.
- A row of an earlier changes.csv is malformed if its `change` doesn't follow from `was` and `now`,
  or it's a setback with no reason or another change with one. A repeated row is accepted. The file
  isn't checked against its results.csv.
- A correction's contest, precinct or method is blank only if it's empty. Spaces match nothing.
- A correction that matches a setback is no mistake just because an earlier line gives the reason,
  or is the same line.
- A reused correction is refused even if no setback would get its reason. If it matches none, both
  mistakes are listed.
- A mistake in an earlier file or the corrections exits with 1, and one of them that can't be read
  with 2, even if a setback has no reason too. An unexplained setback exits with 4 even if the
  folder's name is taken.
