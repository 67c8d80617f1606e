// Candidates and exports with write-ins, for Alder and Elm.
import ./counties { sample_mapping }

pub const withheld_write_ins = `{"name": "Write-in", "prefix": "Write-in: "}`
pub const exported_write_ins = `{"name": "Write-in", "state_id": "scatter", "prefix": "Write-in: "}`
pub const certified_lee = `{"name": "Write-in: Lee", "state_id": "lee", "zero_if_missing": true}`

pub fn sample_mapping_with_lee() -> Text {
  sample_mapping.replace(`{ "name": "Write-in" }`, "{withheld_write_ins}, {certified_lee}")
}

// This is Elm's.
pub const write_in_export = """
  counting_group,ballot_version,contest,candidate,party,votes
  Hall,A,Governor,Reyes,DEM,9
  Hall,A,Governor,Reyes,WFP,3
  Hall,A,Governor,Stone,REP,8
  Hall,A,Governor,Write-in,,1
  Hall,A,Governor,Write-in: M. Mouse,,2
  Hall,A,Judge,Kim,,15
  School,A,Governor,Reyes,DEM,20
  School,A,Governor,Reyes,WFP,1
  School,A,Governor,Stone,REP,0
  School,A,Governor,Write-in,,0
  School,A,Judge,Kim,,18
  Mail,A,Governor,Reyes,DEM,11
  Mail,A,Governor,Reyes,WFP,1
  Mail,A,Governor,Stone,REP,9
  Mail,A,Governor,Write-in: M. Mouse,,1
  Mail,A,Governor,Write-in,,2
  Mail,A,Governor,Write-in: Nobody,,3
  Mail,A,Judge,Kim,,9

  """

// Hall has 4 votes for Lee, School has no row, and Mail has a blank.
pub fn export_with_lee() -> Text {
  write_in_export
    .replace("Write-in: M. Mouse,,2", "Write-in: Lee,,4")
    .replace("Mail,A,Governor,Write-in: M. Mouse,,1\n", "")
    .replace("Nobody,,3", "Lee,,")
}
