# Reviews

## 2027-01-08, at 40434b9
**No bug was found.** Six gaps could hurt a user, and are listed for the owner to decide.

### What was tried
All of it was on the built program.
- 1,500 generated counties against an independent model, with overlapping groups, split precincts,
  aliases, prefixes that overlap listed names, blanks and missing rows, with and without `reported`.
  Each had a second run with `--since`, half of them under a new mapping. The figures, the summary's
  votes, the changes and exit 4 all agreed.
- Write-in names with quotes, line breaks, control characters or nothing after the prefix. The same
  row under an alias, the same export twice, odd numbers, and a total of exactly 2^63 - 1.
- Unusable prefixes, and 23 variations on a candidate with no prefix, most of them mistakes. Those
  23 get the same answers and messages as in the build from before prefixes.
- Names with commas, quotes, spaces or a byte-order mark, saved and read back by `--since`.
- Files cut short, links, pipes, a run inside another's folder, results.csv given as the export, a
  failing write, and six runs into one folder at once.
- Large counties: 5,000 ballot versions, 10,000 contests, 1,000 candidates in one contest, and 700
  vote centers with 400 versions (5.5 million rows). Each took about 10 seconds or less. The slowest
  was 1,000 vote centers that each serve 5,000 precincts by two methods, in 60 contests. It took 32
  seconds for just 240,000 rows, and a second run that withdrew every figure took 53.

### For the owner to decide
The worst come first. Each starts from the files in example/, and exits with 0 and no warning.

1. **An export that's cut at the end of a line can give a complete unit too few votes.** Give
   Write-in `"state_id": "scatter", "prefix": "Write-in: "`, and end the export with
   `Town Hall,A,Governor,Write-in: M. Mouse,,30,yes`. The state gets `P1:poll,complete,scatter,32`.
   Lose that line, and it gets `P1:poll,complete,scatter,2`. Before prefixes, a lost row always left
   its unit incomplete, and the test of cut exports still has no prefix. The ticket lets a source
   have no write-in rows, so the program can't tell. `--since` notices only if the figure falls
   below an earlier one. *Can the tabulator give a total or a last line to check against?*
2. **An earlier results.csv that has lost rows lets a setback through.** Change Stone's 205 in Mail
   (A) to 20. Against the example's run, that exits with 4. Keep just the first four lines of that
   run's results.csv, and it saves, with `P1:mail+P2:mail,stone,new,,20,` in changes.csv. The
   program couldn't have written that file, since its second unit lacks a candidate that the first
   has. Nor could it have written a unit with both `complete` and `partial` rows, which is accepted
   too. README.md said that any such file is refused, but the ticket lists the checks, and these
   aren't among them. *Should a file whose rows disagree be refused?* That would catch only some
   cuts.
3. **Last night's correction can excuse tonight's mistake.** Make the second run in README.md. Then
   change Stone's 190 to 19, and run a third with the same corrections.csv. It saves
   `P1:poll,stone,lowered,190,19,Hand recount`, though the recount was about two of Reyes's votes.
   *Should a correction name the candidate or the numbers?*
4. **Listing a certified write-in holds back every source that has no row for them.** Give Write-in
   the prefix, list `Write-in: Lee` as README.md does, and add only
   `Town Hall,A,Governor,Write-in: Lee,,4,yes`. Mail (A) and Firehouse (B) become awaited, and 5 of
   8 complete units become 3 of 8, with Reyes's and Stone's votes withheld too. The ticket's case
   has a zero row for Lee, but its text says that a row appears once a write-in is read. *Does the
   tabulator print a certified write-in's zero rows?* If not, those units never complete.
5. **A certified write-in who's spelled another way loses those votes.** In case 4, also add
   `Town Hall,A,Governor,Write-in: lee,,7,yes`. The state gets `P1:poll,complete,lee,4`, and the 7
   are withheld as Write-in's. README.md says so, but no saved file shows that it happened. *Should
   a name that differs only in case or spaces get a warning?*
6. **Without a `reported` column, one vote confirms all of a source's zeros.** Remove the column,
   and give Reyes one vote at the School. `P2:poll` goes out complete in both contests, with 0 for
   Stone and for Okafor. The owner chose this rule, and README.md gives the limit. *Should the
   column be required where the tabulator has it?*

## 2027-01-08, second review, at 03a3202
**No bug was found.** Seven more gaps are listed for the owner. The six above still stand.

### What was tried
All of it was on the built program, and is what the review above left out.
- 1,000 generated counties, each a chain of four runs with `--since` and corrections, against a new
  independent model. Every section of report.txt, completeness.csv, the order and reasons in
  changes.csv, the summary and the warning about zeros all agreed. That's 3,018 setbacks.
- A disk error or a kill at each sync, rename, write and close of a real save, and then a retry.
  The folder was always whole or absent. It also saved with no file locks, and with no rename that
  refuses to replace.
- Options in other orders and forms, folder names that are long, odd or not UTF-8, a shared folder
  under four umasks, and closed or full output streams.
- Blank, invisible and control characters in precincts and state ids, JSON that's doubled or nested
  a million deep, stray CRs and NULs in the export, and line numbers after a reason of many lines.
- Counties of 5,000 precincts in new shapes: regional groups in five orders, a version and a contest
  for each precinct, a primary with 1,200 versions, 60 local contests, and countywide units with
  1,000 candidates. A run took at most 10 seconds. Withdrawing every figure took at most 16 seconds
  and 1.2 GB.

### For the owner to decide
The worst come first. Each starts from the files in example/. All but the last exit with 0 and
nothing on standard error.

7. **A precinct that's left off a group gives its votes to its neighbor.** Take P2 out of Mail's
   `precincts`. The state gets `P1:mail,complete,reyes,361`, which has P2's mail votes in it, and
   the summary is unchanged. The only warning is `P2:mail` under "Left out", at the end of the
   report, where a precinct with no mail voting is listed too. *Should the mapping have to name the
   cells that it means to leave out?*
8. **A prefix takes a subtotal row too.** Give Write-in `"state_id": "scatter", "prefix":
   "Write-in: "`. At the Town Hall, whose own row has 2, add `Write-in: M. Mouse` with 30 and
   `Write-in: Total` with 32. The state gets `P1:poll,complete,scatter,64`, for 32 votes. That's the
   ticket's rule, and no saved file shows the names. Before prefixes, such a row stopped the run.
   *Does the tabulator print totals or rejected write-ins under the prefix?*
9. **A figure that's withdrawn can come back lower with no reason.** Mark Stone's 190 at the Town
   Hall `no`, and run with `--since` and the correction `GOV,P1,poll,Card reloaded`. Then run again
   since that run, with 19, `yes` and no corrections. It saves `P1:poll,stone,new,,19,`. Renaming a
   unit does the same in one run, and just listing P2 before P1 in `precincts` renames one. With
   that, Stone's 205 changed to 20 and the correction `,P1,mail,Precincts reordered`, it saves
   `P2:mail+P1:mail,stone,new,,20,` and says `0 lowered`. *Should the same cells in another order
   be the same unit, and should a figure that returns be compared with its last number?*
10. **`--since` doesn't watch withheld votes.** Change the Library Levy's 130 Yes votes at the
    Firehouse to 13. Yes falls from 200 to 83, behind No's 130, but the run says `0 lowered` and
    the report's "Changes since the earlier run" says `none`. The same goes for votes in a partial
    unit. The ticket compares only results.csv. *Should local contests be compared too?*
11. **A split precinct can go out complete with one version missing.** Add a version C for P1, with
    Governor and the Library Levy, and give the Town Hall `"ballot_versions": ["A"]`. The mapping is
    accepted, since Mail counts C. Governor's `P1:poll` is `complete` on version A alone, and "Left
    out" says `none`. The slip shows only when a Town Hall row for C stops a later run. *Should the
    report list a cell that lacks one of its precinct's versions?*
12. **A reason can be a spreadsheet formula.** The correction `,,,=1+1` is accepted, and a reason
    is copied as it's written. So one that begins with `=`, `+` or `-` may be read as a formula if
    changes.csv is opened in a spreadsheet. *Does anyone open it that way?*
13. **Exit 3 can leave a whole folder.** If the disk fails on the last sync, after the folder is in
    place, the run exits with 3 and says only `OUT: it may or may not have been done`. The files
    are there and right, and a retry says `already exists`. An uploader that watches for new folders
    would send a run that the clerk thinks has failed, and `--since` would then name the wrong one.
    *Should the message say to look in the folder?*
