import ./corrections
import ./report_lines { squeezed_lines }
import ./results_csv

const sample_mapping: Str = embed "../example/mapping.json"
const header = "counting_group,ballot_version,contest,candidate,party,votes,reported\n"

fn report_on(rows: Str, mapping_text: Str = sample_mapping) -> Text {
  county = mapping.parse(mapping_text)
  full_text(county, remodel.into_units(header + rows, county).results)
}

test "before anything is counted, no candidate is shown with zero" {
  lines = report_on("").lines().map(line => "{line}")
  expect lines[0] == "Alder: 0 of 8 units complete, 0 votes exported, 0 withheld"
  expect lines.has("  Governor      Reyes, Ada    unreported")
  expect not lines[1..].any(line => line.words().has("0"))
}

test "a partial unit tells a reported zero from a missing count" {
  expected = """
    Governor in P1:poll, waiting for Town Hall (A)
      Reyes, Ada  unreported
      Stone, Bo            0
    """
  expect report_on("Town Hall,A,Governor,\"Stone, Bo\",REP,0,yes\n").contains(indented(expected))
}

test "one reported zero doesn't make the missing counts beside it look like zeros" {
  rows = `
    Firehouse,B,Governor,"Reyes, Ada",WFP,0,yes
    Firehouse,B,Library Levy,No,,0,yes
    `
  lines = squeezed_lines(report_on("{rows}\n"))
  expect lines[1..].filter(line => line.words().has("0")) == [
    "Governor Reyes, Ada 0 so far 0 0",
    "Library Levy No 0 so far 0 0",
    "Governor Reyes, Ada WFP 0 so far",
    "Reyes, Ada 0 so far",
    "Library Levy No 0 so far",
  ]
}

test "a total goes by its own counts, and awaited sources go by the mapping's order" {
  rows = `
    Firehouse,B,Library Levy,Yes,,1000,yes
    Mail,B,Library Levy,Yes,,300,yes
    Mail,B,Library Levy,No,,1200,yes
    Drop Box,B,Library Levy,Yes,,0,yes
    `

  // This puts Drop Box's unit before Firehouse's.
  mail_first = sample_mapping.replace(`["poll", "mail"]`, `["mail", "poll"]`)
  lines = squeezed_lines(report_on("{rows}\n", mail_first))
  expect lines.filter(line => line.starts_with("Library Levy")) == [
    "Library Levy Yes 1,300 0 1,300",
    "Library Levy No 1,200 so far 0 1,200",
    "Library Levy Yes 1,300",
    "Library Levy No 1,200 so far",
    "Library Levy, waiting for Firehouse (B); Drop Box (B)",
  ]
}

test "a source that mixes methods is named, in just the contests that it affects" {
  mixed = sample_mapping.replace(`Box", "methods": [`, `Box", "methods": ["poll", `)
  expected = "P3:poll+P3:mail\n  counted together by: Drop Box (B)\n  in: Governor"
  expect report_on("", mixed).contains(indented(expected))
}

test "a method that no group counts is listed" {
  with_early = sample_mapping.replace(
    `["poll", "mail"]`,
    `["poll", "mail", "early"], "left_out": ["P1:early", "P2:early", "P3:early"]`,
  )
  expect report_on("", with_early).ends_with("covers\n  P1:early\n  P2:early\n  P3:early\n")
}

test "a cell that one contest lacks is listed, even if a shorter ballot covers it in another" {
  // The mail group forgets P2, which also has overseas ballots with just the Governor on them.
  abroad = `{ "name": "Abroad", "precincts": ["P2"], "contests": ["Governor"] },`
  overseas = `{ "name": "Overseas", "methods": ["mail"], "precincts": ["P2"], "ballot_versions": ["Abroad"] },`
  text = sample_mapping
    .replace(`["P1", "P2", "P3"] }`, `["P1", "P3"] }`)
    .replace(`"ballot_versions": [`, `"ballot_versions": [` + abroad)
    .replace(`"counting_groups": [`, `"counting_groups": [` + overseas)
  expect report_on("", text).cut_text("no source covers\n").1 == "  P2:mail\n    in: Assembly 7\n"
}

fn figures_in(rows: Str) -> figures.Figures {
  results_csv.parse("county,contest,unit,status,candidate,votes\n{rows}\n", "Alder")
}

test "a changed candidate's sums have all their figures, and a sum of no figures isn't 0" {
  earlier = """
    Alder,AD7,P1:poll,complete,okafor,1000
    Alder,AD7,P2:poll,complete,okafor,200
    Alder,GOV,P1:poll,complete,stone,7
    """
  present = earlier.replace("200", "234") + "\nAlder,GOV,P1:poll,complete,reyes,0"
  compared = Comparison(figures_in(earlier), figures_in(present), [], [])
  expect changed_candidates(mapping.parse(sample_mapping), compared).lines()
    == ["GOV  reyes    none      0", "AD7  okafor  1,200  1,234"]
}

test "ids that the mapping lacks come last, in the earlier file's order" {
  earlier = """
    Alder,SEN,P1:poll,complete,young,1
    Alder,AD7,P1:poll,complete,okafor,2
    Alder,GOV,P1:poll,complete,adams,0
    Alder,GOV,P1:poll,complete,stone,4
    """
  given = corrections.parse("contest,precinct,method,reason\n,,,Ids mended\n")
  compared =
    Comparison(figures_in(earlier), figures_in("Alder,GOV,P1:mail,complete,stone,4"), given, [])
  expect changed_candidates(mapping.parse(sample_mapping), compared).lines() == [
    "GOV  stone   4     4",
    "AD7  okafor  2  none",
    "SEN  young   1  none",
    "GOV  adams   0  none",
  ]
}
