#!/bin/sh
# Runs a county as large as any: 5,000 precincts, 3 methods, 40 contests and 2.4 million rows.
# Each mail group overlaps the next, so that all the mail forms one unit, by the longest chain.
set -eu

awk -v precincts=5000 -v contests=40 '
function names(prefix, count,    i, list) {
  for (i = 1; i <= count; i++) list = list (i > 1 ? "," : "") "\"" prefix i "\""
  return "[" list "]"
}

function map(text) { print text > "mapping.json" }

function row(group_name, contest, candidate, party,    votes) {
  votes = int(rand() * 500)
  print group_name ",V,K" contest "," candidate "," party "," votes > "export.csv"
  total["K" contest " " candidate] += votes
}

function group(name, method, covered,    k) {
  map((groups++ ? "," : "") "{\"name\":\"" name "\",\"methods\":[\"" method "\"],")
  map("\"precincts\":[" covered "]}")
  for (k = 1; k <= contests; k++) {
    row(name, k, "ada", "D"); row(name, k, "ada", "W")
    row(name, k, "bo", "R"); row(name, k, "bo", "C")
  }
}

BEGIN {
  print "counting_group,ballot_version,contest,candidate,party,votes" > "export.csv"
  map("{\"county\":\"Large\",\"methods\":[\"poll\",\"early\",\"mail\"],")
  map("\"precincts\":" names("P", precincts) ",\"contests\":[")
  for (k = 1; k <= contests; k++) {
    map((k > 1 ? "," : "") "{\"name\":\"K" k "\",\"state_id\":\"K" k "\",\"candidates\":[")
    map("{\"name\":\"ada\",\"state_id\":\"ada\",\"parties\":[\"D\",\"W\"]},")
    map("{\"name\":\"bo\",\"state_id\":\"bo\",\"parties\":[\"R\",\"C\"]}]}")
  }
  map("],\"ballot_versions\":[{\"name\":\"V\",\"precincts\":" names("P", precincts))
  map(",\"contests\":" names("K", contests) "}],\"counting_groups\":[")
  for (p = 1; p <= precincts; p++) {
    group("Poll " p, "poll", "\"P" p "\"")
    group("Early " p, "early", "\"P" p "\"")
    if (p > 1) group("Mail " p, "mail", "\"P" (p - 1) "\",\"P" p "\"")
  }
  map("]}")
  for (key in total) print key, total[key] > "county-totals"
}'

"$PROGRAM" mapping.json export.csv out > summary
grep -q '^Large: 400,040 of 400,040 units complete, .* 0 withheld$' summary

awk -F, 'NR > 1 { total[$2 " " $5] += $6 } END { for (key in total) print key, total[key] }' \
  out/results.csv | sort > state-totals
sort county-totals | diff - state-totals

# The worst second run: every count falls, and each precinct has a correction in each contest.
awk -F, -v OFS=, 'NR > 1 { $6 = int($6 / 2) } { print }' export.csv > halved.csv
awk 'BEGIN {
  print "contest,precinct,method,reason"
  for (k = 1; k <= 40; k++) for (p = 1; p <= 5000; p++) print "K" k ",P" p ",,Recount of P" p
}' > corrections.csv
"$PROGRAM" mapping.json halved.csv lowered --since out --corrections corrections.csv > summary

# Both runs have the same rows, so the changes can be worked out line by line.
paste -d, out/results.csv lowered/results.csv | awk -F, -v OFS=, 'NR > 1 && $6 != $12 {
  print $1, $2, $3, $5, "lowered", $6, $12, "Recount of " substr($3, 1, index($3, ":") - 1)
}' > expected-changes
tail -n +2 lowered/changes.csv | cmp - expected-changes
lowered=$(($(wc -l < expected-changes)))
test "$lowered" -gt 790000
tr -d , < summary | grep -qx "Since the earlier run: 0 new 0 raised $lowered lowered 0 withdrawn"

# A third run with the same corrections finds every one of them in that changes.csv.
code=0
"$PROGRAM" mapping.json export.csv reused --since lowered --corrections corrections.csv \
  2> refusal || code=$?
test "$code" = 1
test "$(grep -c 'already used' refusal)" = 200000

# The same votes as write-ins: a million rows take a name that no other source has, and one source
# has half a million more names. The state gets the same figures, and one more for each of those.
# Each contest also has a certified write-in with no rows, whom one of those names misspells.
sed 's/"parties":\["R","C"\]/"prefix":"W: "},{"name":"W: NAME 7","zero_if_missing":true/' \
  mapping.json > prefix.json
awk -F, -v OFS=, '
  $4 == "bo" { print $1, $2, $3, "W: " NR, "", $6; if ($5 == "R") print $1, $2, $3, $4, "", 0; next }
  { print }
  END { for (i = 1; i <= 500000; i++) print "Poll 1,V,K1,W: Name " i ",,1" }
' export.csv > write-ins.csv
"$PROGRAM" prefix.json write-ins.csv write-ins > summary 2> warnings
test "$(($(wc -l < warnings)))" = 1
grep -qF 'in "K1", "W: Name 7" differs from "W: NAME 7"' warnings
awk -F, -v OFS=, '$2 == "K1" && $3 == "P1:poll" && $5 == "bo" { $6 += 500000 } { print }' \
  out/results.csv | cmp - write-ins/results.csv
