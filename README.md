# county-results

This command turns a county's election night totals into the file that the state wants. A county
counts by counting group, ballot version and party line, while the state asks for each candidate's
votes by precinct and voting method. Where one county total covers several precincts or methods,
the command reports them together. It never estimates votes or shares them out.

## A first run
Build the command, and give it a mapping, the county's export and a name for a new folder:

    stet build
    tmp/main example/mapping.json example/export.csv tmp/run-1

That prints `Alder: 5 of 8 units complete, 1,965 votes exported, 449 withheld`, and saves the three
files that you can see in [example/expected](example/expected).

Each run reads a whole export, and needs a new folder, so earlier submissions stay on record. A name
that already exists is refused, and what's there is untouched. To share the files, name a new folder
inside a shared one.

### Sources and units
A *cell* is one precinct and one method, such as `P1:mail`. A *source* is one counting group's
ballots of one ballot version. It covers the group's methods, in those of the group's precincts that
use that version. Sources that share a cell form a *unit*, separately in each contest.

In the example, one mail group serves P1, P2 and P3, but only P3 uses version B. So `P3:mail` is a
unit by itself, and `P1:mail+P2:mail` is another.

A unit is *complete* once all its sources have reported. The state then gets a *figure* for each
candidate, which is the sum of their votes in that unit. All other votes are *withheld*.

### The mapping
The mapping is a JSON file that you write before the election, to relate the county's names to the
state's. Start from [the example](example/mapping.json).

| Field | What it holds |
|-|-|
| `county`, `precincts`, `methods` | These are the state's names. A precinct or a method can't have `+` or `:` in it. |
| `contests` | Each has the county's `name`, any `aliases` that the export uses, a `state_id` and `candidates`. |
| a contest's `candidates` | Each has the county's `name`, a `state_id`, and at most one of these: the `parties` whose lines they're on, a `prefix`, or `zero_if_missing`. The last two are for [write-ins](#write-ins). |
| `ballot_versions` | Each has a `name`, the `precincts` that use it and the `contests` on it. |
| `counting_groups` | Each has a `name`, `methods` and `precincts`. Add `ballot_versions` if it counts only some of those that its precincts use. |
| `left_out` | This lists the uncovered cells, if there are any, as in `["P2:poll"]`. |

Leave out the `state_id` of a contest or a candidate that the state doesn't take, such as a local
question. Those votes are withheld.

A cell is *uncovered* if no group lists both its precinct and its method, as with the polls of a
mail-only precinct. A precinct that's left off a group by mistake looks the same, and its votes
would go to its neighbor. So `left_out` has to name each uncovered cell once, and nothing else.

### The export
The export is CSV in UTF-8, like [the example](example/export.csv). It has the columns
`counting_group`, `ballot_version`, `contest`, `candidate` and `votes`, and may have `party` and
`reported`, which is `yes` or `no`. A row that's repeated, or that the mapping doesn't expect, stops
the run. Each such problem is listed, and nothing is written.

A *count* is one source's votes for one party line or write-in name. It's unreported if its `votes`
is blank, its `reported` is `no`, or it has no row and `zero_if_missing` doesn't make it 0.

Some tabulators print 0 for groups that they haven't counted. So **without a `reported` column, a
source's zeros are believed only if it has a vote in some row,** for any contest or candidate.
Otherwise they're treated as blank, and a warning says how many sources that happened to.

### The saved files
- **results.csv** is the state file, with a row for each candidate in each unit. `votes` is blank
  until the unit is complete.
- **completeness.csv** says whether each unit is `complete`, `partial` or `unreported`, and which
  sources it's waiting for.
- **report.txt** sets each candidate's county total beside the exported and withheld votes. It lists
  the distinctions that were lost, the votes that were withheld, and the sources that local contests
  are waiting for. A total such as `1,200 so far` still has counts to come.

| Exit code | What it means |
|-|-|
| 0 | The files were saved, even if units are incomplete or there's a warning on standard error. |
| 1 | An input file has a mistake. |
| 2 | The command line is wrong, or a file can't be read as UTF-8. |
| 3 | The folder's name is taken, or it couldn't be saved. |
| 4 | A figure was lowered or withdrawn since the earlier run, with no reason. |

## A second run
`--since` compares this run with an earlier run's results.csv. Name the last one that the state
received. In this later export, the School has reported, and a recount has taken two votes from
Reyes:

    tmp/main example/mapping.json example/second-run/export.csv tmp/run-2 --since tmp/run-1

A figure that's lowered or withdrawn is a *setback*, and needs a reason. So that run exits with 4,
writes nothing, and says `GOV in P1:poll, reyes: lowered from 225 to 223, with no reason`. Give the
reasons in a CSV file, with a *correction* on each line:

    contest,precinct,method,reason
    GOV,P1,poll,Hand recount

Then run it again with that file:

    tmp/main example/mapping.json example/second-run/export.csv tmp/run-2 --since tmp/run-1 \
      --corrections example/second-run/corrections.csv

This time it saves, and prints:

    Alder: 7 of 8 units complete, 2,633 votes exported, 449 withheld
    Since the earlier run: 3 new, 0 raised, 1 lowered, 0 withdrawn

The folder also has [changes.csv](example/second-run/expected-changes.csv), with a row for each
figure that's `new`, `raised`, `lowered` or `withdrawn`, and report.txt ends with each changed
candidate's earlier and present sums.

A correction matches a setback if it names its contest's state id, and the precinct and method of
one cell in its unit. A blank matches any, and the first matching line gives the reason. Write new
corrections for each run. One is refused if its reason is blank, if it matches no setback, or if the
earlier run's changes.csv shows exactly its reason for a setback that it matches.

## Write-ins
Some tabulators move each write-in that's been read to a row of its own, such as
`Write-in: M. Mouse`. Give one of the contest's candidates a `prefix` to take those rows, and list
any certified write-in by name:

    { "name": "Write-in", "prefix": "Write-in: " },
    { "name": "Write-in: Lee", "state_id": "lee", "zero_if_missing": true }

A name that the contest lists always goes to that candidate. Any other name that begins with the
prefix is a *write-in row*, and its votes go to the prefix's candidate, whose own row is still
expected. With these rows, Write-in has 6 votes at the Town Hall, and Lee has 4:

    Town Hall,A,Governor,Write-in,,1,yes
    Town Hall,A,Governor,Write-in: M. Mouse,,2,yes
    Town Hall,A,Governor,Write-in: Leeds,,3,yes
    Town Hall,A,Governor,Write-in: Lee,,4,yes

A listed candidate needs a row in every source, even with 0 votes. Give a certified write-in
`zero_if_missing` if the tabulator prints their row only where they have votes. Where a source has
no row for Lee, Lee then has a reported 0 if Write-in's own row there is reported.

If a write-in row's name differs from a listed one only in case or spaces, a warning says so. **The
votes still go to the prefix's candidate,** so mend the export and run again.

## Limits
In the mapping:
- `left_out` misses a precinct that's left off one group while another covers the same cell, as the
  Drop Box does for `P3:mail`, even for just one ballot version. Nor can the program tell that a
  cell in `left_out` really has no votes.
- If a precinct uses two ballot versions, and a group there counts just one, its unit can be
  complete without the other version, as long as some group counts that one in the precinct. The
  report doesn't say so.

In the export:
- Without a `reported` column, a source that truly has no votes never reports, and one vote confirms
  all the zeros of a partly counted source.
- A file that's cut short at the end of a line is usually accepted. If it loses a write-in row that
  way, or a row under `zero_if_missing`, a unit can be complete with too few votes.
- The program can't check the 0 that `zero_if_missing` gives. Lee also gets it where the write-ins
  haven't been read yet, or beside a row such as `Write-in: lee`.
- There's no warning for a name with other letters, as in `Li` for `Lee`, `Nunez` for `Núñez` or an
  added initial.
- A prefix takes a row such as `Write-in: Total` too, and so counts those votes twice.

In a second run:
- The program can't know which run was really sent.
- Only figures are compared, so withheld votes can fall unnoticed, as in a local contest or a
  partial unit.
- A withdrawn figure can come back lower with no reason, since it's then `new`. The same goes for a
  unit that's renamed, even by listing the mapping's precincts in another order.
- Only some damage to an earlier results.csv is caught. A changed number isn't, and nor is a lost
  unit or contest, or a candidate who's lost from every unit. A lost figure counts as `new`, and
  needs no reason even if it fell.
- The check for reused corrections looks back just one run, and misses a reason whose row or
  changes.csv is lost. It accepts another wording, even another capital, and another place.
- A correction names no candidate or number, so it excuses every setback that it matches.
- A reason is copied as it's written, so a spreadsheet may read one that begins with `=`, `+` or `-`
  as a formula.

In saving:
- If the disk fails on the last sync, the run exits with 3 and says `it may or may not have been
  done`, though the whole folder may be there. Look before you send the files or run again.

In size:
- An export is refused if its votes don't add up in 64 bits.
- A county of 5,000 precincts and 2.4 million rows takes about 2 seconds and 300 MB, and comparing
  two of its runs takes about 4 seconds and 500 MB. If all 800,000 figures fall, in this run and the
  earlier one, with 200,000 corrections, it takes up to 9 seconds and 850 MB.
- An export of 3.5 million rows, half of them write-in rows, takes about 4 seconds and 500 MB.
- With 60 contests, 700 vote centers that each serve 1,200 precincts take about 2 seconds and 60 MB,
  but 1,000 that each serve 5,000 precincts by two methods take 30 to 40 seconds.

## What's proved, and what's only tested
[NOTES.md](NOTES.md) numbers the rules that must always hold, and gives the finer points that this
page leaves out. `stet prove` proves the following, for every mapping and export that's accepted:
- **Sources.** There's exactly one for each ballot version that a group counts, with just the
  precincts, methods and contests that the mapping gives it. In every precinct that uses a version,
  at least one group counts it.
- **Uncovered cells (rule 12).** `left_out` names each uncovered cell once, and nothing else.
- **Rows.** Each row of the export is counted once, for its own source, contest, candidate and party
  line. It's reported just when it has a number and is marked `yes`, or, without a `reported`
  column, when it has a number and its source has a vote.
- **Missing rows (rule 5).** A listed candidate's count that has no row is a reported 0 just when
  they have `zero_if_missing` and the own row of the prefix's candidate is reported, in that source
  and contest. Otherwise it's unreported.
- **Write-ins (rule 11).** A name that the contest lists goes to that candidate. Any other goes to
  the one whose prefix it begins with. No source has the same write-in name twice in a contest.
- **No vote is lost (rule 1).** Each candidate's exported and withheld votes add up exactly to the
  votes in that candidate's rows, including write-in rows.
- **No vote is shared out (rule 2).** Each of a contest's sources is in exactly one unit, along with
  all that overlap it. A figure is the exact sum of the candidate's counts in the unit's sources.
- **Units are as small as they can be (rule 3).** None could be split without dividing a source.
  None is empty, and no two overlap.
- **Complete units (rule 4).** A unit is complete just when all its counts are reported. A
  figure is exported just when its unit is complete and its candidate has a state id. Without a
  `reported` column, every source of a complete unit has a vote in some row.
- **No false zeros for the state (rule 5).** A row of results.csv has its candidate's exact votes if
  the unit is complete, and otherwise a blank.
- **The state's files.** In the state's contests, every unit has a row in completeness.csv, and one
  in results.csv for each candidate with a state id. There are no other rows. A row says `complete`
  just when its unit is, and the `sources` and `reported` columns are right.
- **Totals for the report (rule 7).** A total of received votes is a plain number just when all its
  counts are reported, so `0` means reported zeros. For a candidate with any votes, the county
  total, exported and withheld votes are right, and add up. Putting these totals in the right places
  in the report is only tested.
- **Changes (rule 8).** Applying changes.csv to the earlier figures gives exactly this run's. Each
  figure that differs has one row, with the right kind of change and both numbers, and no other
  figure has any.
- **Setbacks (rule 9).** With `--since`, a run saves only if each setback matches a
  correction, each correction matches a setback, and none matches a setback that was read from the
  earlier changes.csv and has its reason. If so, the comparison passes. A setback's row has the
  first matching line's reason, and any other row has a blank.
- **The options (rule 10).** Once the votes are in units, `--since` and `--corrections` have no
  effect on results.csv or completeness.csv. That they have none before then is only tested.
- **Saving.** The program only ever saves a whole folder, and never asks to replace anything. A run
  saves only once its inputs are accepted, and prints its summary after that. It exits with 0 just
  when the save succeeded.

The proofs start from what Stet's JSON and CSV readers return, and stop at the rows that are given
to its CSV writer. They can't know that a file is whole, and they don't rule out a crash.
`stet test --scripts` checks the rest, which is only tested:
- The files named on the command line are the ones that are read, and they're used unaltered.
- A valid mapping and export are accepted, and each refusal has the right words. Refusals that the
  list above doesn't need are made, as for a shared state id, a misplaced `zero_if_missing` or a
  missing line ending.
- The CSV files have the right headers, order of rows, names of units and `waiting_for` column, and
  tell `partial` from `unreported`.
- The summary and the rest of the report are right, including a party line's total, the section on
  changes, and what's listed as still being counted or left out.
- The warnings about zeros and spellings are right, and no write-in name is saved.
- An earlier results.csv, an earlier changes.csv and the corrections are rightly read or refused,
  which rules 8 and 9 rely on. That this run's results.csv can be read back is checked on every
  comparison.
- A refused comparison gets the right exit code, and lists the right setbacks.
- Each file is saved under its own name in the folder that you gave, and they appear together or not
  at all (rule 6). That's tried with kills, power cuts, disk failures and two runs at once.

The tests also compare the CSV files, the summary and the report with slow models, on generated
counties, with and without the `reported` column. For `--since`, they make two or three runs with
generated corrections, with and without a change of mapping.
