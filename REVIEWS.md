# Reviews

## 2027-01-08, at 40434b9
**No bug was found.** Six gaps could hurt a user, and are listed for the owner to decide.

### What was tried
All of it was on the built program.
- 1,500 generated counties against an independent model, with overlapping groups, split precincts,
  aliases, prefixes that overlap listed names, blanks and missing rows, with and without `reported`.
  Each had a second run with `--since`, half of them under a new mapping. The figures, the summary's
  votes, the changes and exit 4 all agreed.
- Write-in names with quotes, line breaks, control characters or nothing after the prefix. The same
  row under an alias, the same export twice, odd numbers, and a total of exactly 2^63 - 1.
- Unusable prefixes, and 23 variations on a candidate with no prefix, most of them mistakes. Those
  23 get the same answers and messages as in the build from before prefixes.
- Names with commas, quotes, spaces or a byte-order mark, saved and read back by `--since`.
- Files cut short, links, pipes, a run inside another's folder, results.csv given as the export, a
  failing write, and six runs into one folder at once.
- Large counties: 5,000 ballot versions, 10,000 contests, 1,000 candidates in one contest, and 700
  vote centers with 400 versions (5.5 million rows). Each took about 10 seconds or less. The slowest
  was 1,000 vote centers that each serve 5,000 precincts by two methods, in 60 contests. It took 32
  seconds for just 240,000 rows, and a second run that withdrew every figure took 53.

### For the owner to decide
The worst come first. Each starts from the files in example/, and exits with 0 and no warning.

1. **An export that's cut at the end of a line can give a complete unit too few votes.** Give
   Write-in `"state_id": "scatter", "prefix": "Write-in: "`, and end the export with
   `Town Hall,A,Governor,Write-in: M. Mouse,,30,yes`. The state gets `P1:poll,complete,scatter,32`.
   Lose that line, and it gets `P1:poll,complete,scatter,2`. Before prefixes, a lost row always left
   its unit incomplete, and the test of cut exports still has no prefix. The ticket lets a source
   have no write-in rows, so the program can't tell. `--since` notices only if the figure falls
   below an earlier one. *Can the tabulator give a total or a last line to check against?*
2. **An earlier results.csv that has lost rows lets a setback through.** Change Stone's 205 in Mail
   (A) to 20. Against the example's run, that exits with 4. Keep just the first four lines of that
   run's results.csv, and it saves, with `P1:mail+P2:mail,stone,new,,20,` in changes.csv. The
   program couldn't have written that file, since its second unit lacks a candidate that the first
   has. Nor could it have written a unit with both `complete` and `partial` rows, which is accepted
   too. README.md said that any such file is refused, but the ticket lists the checks, and these
   aren't among them. *Should a file whose rows disagree be refused?* That would catch only some
   cuts.
3. **Last night's correction can excuse tonight's mistake.** Make the second run in README.md. Then
   change Stone's 190 to 19, and run a third with the same corrections.csv. It saves
   `P1:poll,stone,lowered,190,19,Hand recount`, though the recount was about two of Reyes's votes.
   *Should a correction name the candidate or the numbers?*
4. **Listing a certified write-in holds back every source that has no row for them.** Give Write-in
   the prefix, list `Write-in: Lee` as README.md does, and add only
   `Town Hall,A,Governor,Write-in: Lee,,4,yes`. Mail (A) and Firehouse (B) become awaited, and 5 of
   8 complete units become 3 of 8, with Reyes's and Stone's votes withheld too. The ticket's case
   has a zero row for Lee, but its text says that a row appears once a write-in is read. *Does the
   tabulator print a certified write-in's zero rows?* If not, those units never complete.
5. **A certified write-in who's spelled another way loses those votes.** In case 4, also add
   `Town Hall,A,Governor,Write-in: lee,,7,yes`. The state gets `P1:poll,complete,lee,4`, and the 7
   are withheld as Write-in's. README.md says so, but no saved file shows that it happened. *Should
   a name that differs only in case or spaces get a warning?*
6. **Without a `reported` column, one vote confirms all of a source's zeros.** Remove the column,
   and give Reyes one vote at the School. `P2:poll` goes out complete in both contests, with 0 for
   Stone and for Okafor. The owner chose this rule, and README.md gives the limit. *Should the
   column be required where the tabulator has it?*
