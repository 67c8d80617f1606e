{
  "county": "Alder",
  "precincts": ["P1", "P2", "P3"],
  "methods": ["poll", "mail"],
  "contests": [
    {
      "name": "Governor",
      "aliases": ["Governor (Vote for 1)"],
      "state_id": "GOV",
      "candidates": [
        { "name": "Reyes, Ada", "state_id": "reyes", "parties": ["DEM", "WFP"] },
        { "name": "Stone, Bo", "state_id": "stone", "parties": ["REP"] },
        { "name": "Write-in" }
      ]
    },
    {
      "name": "Assembly 7",
      "state_id": "AD7",
      "candidates": [{ "name": "Okafor, Cy", "state_id": "okafor", "parties": ["DEM"] }]
    },
    { "name": "Library Levy", "candidates": [{ "name": "Yes" }, { "name": "No" }] }
  ],
  "ballot_versions": [
    { "name": "A", "precincts": ["P1", "P2"], "contests": ["Governor", "Assembly 7"] },
    { "name": "B", "precincts": ["P3"], "contests": ["Governor", "Library Levy"] }
  ],
  "counting_groups": [
    { "name": "Town Hall", "methods": ["poll"], "precincts": ["P1"] },
    { "name": "School", "methods": ["poll"], "precincts": ["P2"] },
    { "name": "Firehouse", "methods": ["poll"], "precincts": ["P3"] },
    { "name": "Mail", "methods": ["mail"], "precincts": ["P1", "P2", "P3"] },
    { "name": "Drop Box", "methods": ["mail"], "precincts": ["P3"] }
  ]
}
