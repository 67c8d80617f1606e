# county-results

Remodels a county's vote totals into the state's precincts, contests and voting methods. Where a
county total covers several precincts or methods, they're reported as one unit. Votes are never
estimated or shared out.

    stet build
    tmp/main example/mapping.json example/export.csv tmp/run-1

That prints `Alder: 5 of 8 units complete, 1,965 votes exported, 449 withheld`, and writes the three
files that you can see in [example/expected](example/expected). Each run reads a whole export, and
needs a new or empty folder, so earlier submissions stay on record.

The exit code is 0 if the files were written, even with incomplete units. It's 1 for a mistake in
the mapping or the export, 2 for a wrong command line or an unreadable file, and 3 if the folder
couldn't be saved.

## How units are found
A *source* is one counting group's ballots of one ballot version. It covers the group's methods, in
those of the group's precincts that use that version. Sources that overlap form a unit, separately
in each contest. In the example, one mail group serves P1, P2 and P3, but only P3 uses version B.
So the state gets `P3:mail` by itself, and `P1:mail+P2:mail` together.

## The mapping
This is JSON, written before the election. Start from [the example](example/mapping.json).

| Field | What it holds |
|-|-|
| `county`, `precincts`, `methods` | The state's names. A precinct or a method can't have `+` or `:` in it. |
| `contests` | Each has the county's `name`, any `aliases` that the export uses, a `state_id` and `candidates`. |
| a contest's `candidates` | Each has the county's `name`, a `state_id` and any `parties` whose lines they're on. |
| `ballot_versions` | Each has a `name`, the `precincts` that use it and the `contests` on it. |
| `counting_groups` | Each has a `name`, `methods` and `precincts`. Add `ballot_versions` if it counts only some of those that its precincts use. |

Leave out the `state_id` of a contest or a candidate that the state doesn't take, such as a local
question or scattered write-ins. Those votes are withheld.

## The export
This is CSV in UTF-8, with the columns `counting_group`, `ballot_version`, `contest`, `candidate`
and `votes`, and optionally `party` and `reported` (`yes` or `no`).

A count is unreported if it has no row, its `votes` is blank or its `reported` is `no`. **If your
tabulator prints 0 for groups that it hasn't counted, you need the `reported` column,** since
otherwise a 0 is taken as a real zero.

A row that's repeated, or that the mapping doesn't expect, stops the run. Each such problem is
listed, and nothing is written.

## The output
- **results.csv** is the state file, with a row for each candidate in each unit. `votes` is blank
  until the unit is complete.
- **completeness.csv** says whether each unit is `complete`, `partial` or `unreported`, and which
  sources it's waiting for.
- **report.txt** sets each candidate's county total beside the exported and withheld votes, and
  lists the distinctions that were lost and the figures that were withheld.

## What's proved, and what's tested
These are proved for any contest, from the counts that were read to the figures for its units:
- Each candidate's exported and withheld votes add up exactly to the county's total.
- Every source is in a unit, along with all that overlap it. A figure is the exact sum of a
  candidate's party lines in the unit's sources.
- A unit is complete if and only if every count of every source in it is reported. A figure that
  the state takes is exported then, and only then.
- A candidate with no count in a unit has no figure there, and a figure that isn't exported is
  formatted as a blank.
- The search for units joins two sources only if every choice of units that divides no source would.

The rest is only tested: reading the mapping and the export, working out what each source covers,
connecting the steps, naming the units, and writing the rows and the report. The whole state file is
compared with a slow model on generated counties. Saving is tested with kills, power cuts, disk
failures and two runs at once. A county of 5,000 precincts and 2.4 million rows takes about 3
seconds and 330 MB.
