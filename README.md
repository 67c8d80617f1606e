# county-results

Remodels a county's vote totals into the state's precincts, contests and voting methods. Where a
county total covers several precincts or methods, they're reported as one unit. Votes are never
estimated or shared out.

    stet build
    tmp/main example/mapping.json example/export.csv tmp/run-1

That prints `Alder: 5 of 8 units complete, 1,965 votes exported, 449 withheld`, and writes the three
files that you can see in [example/expected](example/expected). Each run reads a whole export, and
needs a new folder, so earlier submissions stay on record. A name that already exists is refused,
and what's there is untouched. To share the files, name a new folder inside a shared one.

The exit code is 0 if the files were saved, even with incomplete units or a summary that couldn't be
printed. It's 1 for a mistake in an input file, 2 for a wrong command line or a file that can't be
read as UTF-8, 3 if the folder's name is taken or it couldn't be saved, and 4 if a figure was lowered
or withdrawn with no reason.

## A second run
`--since` names an earlier run, and compares this run with its results.csv. **The program can't know
which run was really sent,** so name the last one that the state received.

In this later export, the School has reported, and a recount has taken two votes from Reyes:

    tmp/main example/mapping.json example/second-run/export.csv tmp/run-2 --since tmp/run-1

A lowered or withdrawn figure is a *setback*, and needs a reason. So that exits with 4, writes
nothing, and says `GOV in P1:poll, reyes: lowered from 225 to 223, with no reason`. Give the reasons
in a CSV file:

    contest,precinct,method,reason
    GOV,P1,poll,Hand recount

Run it again with `--corrections example/second-run/corrections.csv`, and it prints:

    Alder: 7 of 8 units complete, 2,633 votes exported, 449 withheld
    Since the earlier run: 3 new, 0 raised, 1 lowered, 0 withdrawn

The folder then also has [changes.csv](example/second-run/expected-changes.csv), and report.txt ends
with each changed candidate's earlier and present sums.

- A *figure* is a row of results.csv with a number, even 0. Figures match by their exact contest,
  unit and candidate. So if a mapping joins two units, theirs are withdrawn and the joined one's are
  new.
- A correction matches a setback if it names its contest's state id, and the precinct and method of
  one cell in its unit. A blank matches any, and the first matching line gives the reason.
- A correction with a blank reason, or that matches no setback, is a mistake. So is an earlier
  results.csv with another header or county, a malformed or repeated row, or no final line ending.
  These exit with 1, even if a setback has no reason too.
- An earlier results.csv is refused in the same way if a unit's rows differ in status, or it lacks a
  candidate that another unit of its contest has. That catches only some damage. It can't see a
  changed number, a unit or a contest that's lost whole, or a candidate who's lost from every unit,
  as when the file is cut inside a contest's first unit.
- Write new corrections for each run. With `--corrections`, the earlier folder's changes.csv is read
  too, if it has one. A correction that matches a setback there, and has exactly that setback's
  reason, is `already used`, and exits with 1. So does a changes.csv with another header or county,
  a malformed row or no final line ending. One that can't be read exits with 2. These outrank 4 too.
- That check looks back just one run, at the reasons that its changes.csv shows. Another wording is
  accepted, even another capital, and so is another place. A correction names no candidate or
  number, so it still excuses every setback that it matches in its own run.

## How units are found
A *source* is one counting group's ballots of one ballot version. It covers the group's methods, in
those of the group's precincts that use that version. Sources that overlap form a unit, separately
in each contest. In the example, one mail group serves P1, P2 and P3, but only P3 uses version B.
So the state gets `P3:mail` by itself, and `P1:mail+P2:mail` together.

## The mapping
This is JSON, written before the election. Start from [the example](example/mapping.json).

| Field | What it holds |
|-|-|
| `county`, `precincts`, `methods` | The state's names. A precinct or a method can't have `+` or `:` in it. |
| `contests` | Each has the county's `name`, any `aliases` that the export uses, a `state_id` and `candidates`. |
| a contest's `candidates` | Each has the county's `name`, a `state_id`, and at most one of these: the `parties` whose lines they're on, a `prefix` for write-ins, or `zero_if_missing` for a certified write-in. |
| `ballot_versions` | Each has a `name`, the `precincts` that use it and the `contests` on it. |
| `counting_groups` | Each has a `name`, `methods` and `precincts`. Add `ballot_versions` if it counts only some of those that its precincts use. |
| `left_out` | The cells that no group covers, if there are any, as in `["P2:poll"]`. |

Leave out the `state_id` of a contest or a candidate that the state doesn't take, such as a local
question or scattered write-ins. Those votes are withheld.

### Cells that no group covers
A *cell* is one precinct and one method. It's *uncovered* if no group lists both, as with the polls
of a mail-only precinct. But a precinct that's left off a group by mistake looks the same, and its
votes would go to its neighbor. So `left_out` has to name each uncovered cell once, and nothing
else, or the mapping is refused.

This can't catch a precinct that's left off one group while another covers the same cell, as the
Drop Box does for `P3:mail`, even for just one ballot version. Nor can it tell that a cell in
`left_out` really has no votes.

### Write-in names that you can't list in advance
Some tabulators move each write-in that's been read to a row of its own, such as
`Write-in: M. Mouse`. Give one of the contest's candidates a `prefix` to take those rows:

    { "name": "Write-in", "prefix": "Write-in: " },
    { "name": "Write-in: Lee", "state_id": "lee" }

With these rows, Write-in has 6 votes at the Town Hall, and Lee has 4:

    Town Hall,A,Governor,Write-in,,1,yes
    Town Hall,A,Governor,Write-in: M. Mouse,,2,yes
    Town Hall,A,Governor,Write-in: Leeds,,3,yes
    Town Hall,A,Governor,Write-in: Lee,,4,yes

- A name that the contest lists always goes to that candidate, so a certified write-in keeps their
  own figures. Like any listed candidate, they need a row in every source, even with 0 votes,
  unless they have `zero_if_missing`.
- Any other name that begins with the prefix, in the same case and with the same spaces, is a
  *write-in row*. That includes a certified write-in's name if it's spelled another way.
- If a write-in row's name differs only in case or spaces from a listed candidate's, other than the
  prefix's own, a line on standard error says so once the files are saved. There's one for each
  contest and spelling, with both names and the first line that has it. **The votes still go to the
  prefix's candidate,** and the run exits with 0, so mend the export and run again. There's no
  warning for other letters, as in `Li` for `Lee`, `Nunez` for `Núñez` or an added initial.
- A source may have any number of write-in rows, or none, but their `party` has to be blank. The
  candidate's own row is still expected. A unit isn't complete while that row, or a write-in row
  that the export has, is unreported.
- The votes are exported if the candidate has a `state_id`, and withheld if not. The saved files
  never show the names that voters wrote.
- A prefix can't be blank or have a control character. A candidate with one can't have `parties`,
  and a contest can have only one.

### A certified write-in with no zero rows
If the tabulator prints a certified write-in's row only where they have votes, say so:

    { "name": "Write-in: Lee", "state_id": "lee", "zero_if_missing": true }

Where a source has no row for Lee, Lee then has a reported 0 if Write-in's own row there is
reported, and is otherwise unreported. A row that Lee does have is read as usual, so a blank one
still holds back its unit. It's only for a candidate with no `parties` or `prefix`, whose name
begins with their contest's prefix. `false` is like leaving it out.

**The mapping vouches for that 0, and the program can't check it.** Lee also gets 0 where the
write-ins haven't been read yet, or where Lee's row was lost or is spelled another way.

## The export
This is CSV in UTF-8, with the columns `counting_group`, `ballot_version`, `contest`, `candidate`
and `votes`, and optionally `party` and `reported` (`yes` or `no`).

A count is unreported if its `votes` is blank, its `reported` is `no`, or it has no row and
`zero_if_missing` doesn't make it 0.

Some tabulators print 0 for groups that they haven't counted. So **without a `reported` column, a
source's zeros are believed only if it has a vote in some row,** for any contest or candidate.
Otherwise they're treated as blank. The run still saves and exits with 0, and one line on standard
error says how many sources that happened to. This has two limits, which the column removes:
- A source that truly has no votes never reports.
- A partly counted source's zeros are believed.

A row that's repeated, or that the mapping doesn't expect, stops the run. Each such problem is
listed, and nothing is written.

## The output
- **results.csv** is the state file, with a row for each candidate in each unit. `votes` is blank
  until the unit is complete.
- **completeness.csv** says whether each unit is `complete`, `partial` or `unreported`, and which
  sources it's waiting for.
- **changes.csv** is saved only with `--since`. It has a row for each figure that's `new`, `raised`,
  `lowered` or `withdrawn`, with the withdrawn ones first. `was` or `now` is blank where there's no
  figure, and only a setback has a `reason`.
- **report.txt** sets each candidate's county total beside the exported and withheld votes, and
  lists the distinctions that were lost and the figures that were withheld. Its totals are the votes
  received so far. One is `unreported` if none of its counts has arrived, and otherwise ends in
  `so far` until all its own counts are reported, as in `1,200 so far`. The Exported and Withheld
  columns and the summary are always plain. The summary counts only the state's units, so "Still
  being counted" lists the sources that each contest with no state id is waiting for.

## What's proved, and what's tested
The rules are numbered as in [NOTES.md](NOTES.md). A *count* is one source's votes for one party
line or write-in name. These are proved for every mapping and export that the program accepts:
- **Sources.** There's exactly one for each ballot version that a group counts, with just the
  precincts, methods and contests that the mapping gives it. In every precinct that uses a version,
  at least one group counts it.
- **Uncovered cells (rule 12).** `left_out` names each uncovered cell once, and nothing else.
- **Rows.** Each row of the export is counted once, for its own source, contest, candidate and party
  line. It's reported just when it has a number and is marked `yes`, or, without a `reported`
  column, when it has a number and its source has a vote.
- **Missing rows (rule 5).** A listed candidate's count that has no row is a reported 0 just when
  they have `zero_if_missing` and the own row of the prefix's candidate is reported, in that source
  and contest. Otherwise it's unreported.
- **Write-ins (rule 11).** A name that the contest lists goes to that candidate. Any other goes to
  the one whose prefix it begins with. No source has the same write-in name twice in a contest.
- **No vote is lost (rule 1).** Each candidate's exported and withheld votes add up exactly to the
  votes in that candidate's rows, including write-in rows.
- **No vote is shared out (rule 2).** Each of a contest's sources is in exactly one unit, along with
  all that overlap it. A figure is the exact sum of the candidate's counts in the unit's sources.
- **Units are as small as they can be (rule 3).** None could be split without dividing a source.
  None is empty, and no two overlap.
- **Complete units (rule 4).** A unit is complete just when all its counts are reported. A
  figure is exported just when its unit is complete and its candidate has a state id. Without a
  `reported` column, every source of a complete unit has a vote in some row.
- **No false zeros for the state (rule 5).** A row of results.csv has its candidate's exact votes if
  the unit is complete, and otherwise a blank.
- **The state's files.** In the state's contests, every unit has a row in completeness.csv, and one
  in results.csv for each candidate with a state id. There are no other rows. A row says `complete`
  just when its unit is, and the `sources` and `reported` columns are right.
- **Totals for the report (rule 7).** A total of received votes is a plain number just when all its
  counts are reported, so `0` means reported zeros. For a candidate with any votes, the county
  total, exported and withheld votes are right, and add up. Putting these totals in the right places
  in the report is only tested.
- **Changes (rule 8).** Applying changes.csv to the earlier figures gives exactly this run's. Each
  figure that differs has one row, with the right kind of change and both numbers, and no other
  figure has any.
- **Setbacks (rule 9).** With `--since`, a run saves only if each setback matches a
  correction, each correction matches a setback, and none matches a setback that was read from the
  earlier changes.csv and has its reason. If so, the comparison passes. A setback's row has the
  first matching line's reason, and any other row has a blank.
- **The options (rule 10).** Once the votes are in units, `--since` and `--corrections` have no
  effect on results.csv or completeness.csv. That they have none before then is only tested.
- **Saving.** The program only ever saves a whole folder, and never asks to replace anything. A run
  saves only once its inputs are accepted, and prints its summary after that. It exits with 0 just
  when the save succeeded.

**The proofs can't know that a file is whole.** One that's cut short at the end of a line is usually
accepted. If an export loses a write-in row that way, or a row under `zero_if_missing`, its unit can
be complete with too few votes. If an earlier results.csv loses a row and its other rows don't show
that, the figure counts as `new`, and needs no reason even if it fell. If an earlier changes.csv
loses a row, or is removed, that reason can be used again.

The proofs start from what Stet's JSON and CSV readers return, and stop at the rows that are given
to its CSV writer. They don't rule out a crash. These are only tested:
- That the files named on the command line are the ones that are read, and are used unaltered.
- That a valid mapping and export are accepted, the wording of each refusal, and the refusals that
  the list above doesn't need, such as a shared state id, a misplaced `zero_if_missing` or a missing
  line ending.
- The CSV files' headers and the order of their rows, that a unit's name gives its own precincts
  and methods, whether a row says `partial` or `unreported`, and the `waiting_for` column.
- The summary and the rest of the report, including the votes in a party line's total, the section
  on changes, and what's listed as still being counted or left out.
- That no write-in name is saved.
- The warning about zeros, the number of sources that it gives, and the warnings about spellings.
- Reading the figures from a results.csv, the setbacks from a changes.csv and the lines from the
  corrections, which rules 8 and 9 rely on, and refusing any of those files. That this run's
  results.csv can be read back is checked on every comparison.
- Which exit code a refused comparison gets, and the setbacks that it lists.
- That each file is saved under its own name in the folder that you gave, and that they appear
  together or not at all (rule 6). That's tried with kills, power cuts, disk failures and two runs
  at once.

The CSV files, the summary and every section of the report are compared with slow models, on
generated counties whose groups, contests, candidates, party lines and write-in rows vary, with and
without the `reported` column. For `--since`, those are two or three runs with generated
corrections, with and without a change of mapping.

That the votes fit in 64 bits is checked at run time, and an export with more is refused. A county
of 5,000 precincts and 2.4 million rows takes about 2 seconds and 300 MB. Comparing two of its runs
takes about 3 seconds and 500 MB, or 5 seconds and 700 MB if all 800,000 figures fall and there are
200,000 corrections. If they all fell in the earlier run too, it's 9 seconds and 800 MB. A county
with 700 vote centers that each serve 1,200 precincts, and 60 contests, takes about 2 seconds and
60 MB. An export of 3.5 million rows, half of them write-in rows, takes about 4 seconds and 500 MB.
