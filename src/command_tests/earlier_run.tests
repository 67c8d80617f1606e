// Elm's earlier run, in sent/, and what the tests of a later one share.
import server/scenarios { write_file }
import ./counties { elm_export }
import ./helpers { saved_text }

pub const changes_header = "county,contest,unit,candidate,change,was,now,reason\n"
pub const comparison_options = "--since sent --corrections why.csv"

pub const sent_results = """
  county,contest,unit,status,candidate,votes
  Elm,GOV,P1:poll,complete,reyes,12
  Elm,GOV,P1:poll,complete,stone,8
  Elm,GOV,P1:mail+P2:mail,complete,reyes,12
  Elm,GOV,P1:mail+P2:mail,complete,stone,7
  Elm,GOV,P2:poll,complete,reyes,21
  Elm,GOV,P2:poll,complete,stone,0
  Elm,JDG,P1:poll,complete,kim,15
  Elm,JDG,P1:mail+P2:mail,complete,kim,9
  Elm,JDG,P2:poll,complete,kim,18

  """

pub fn export_with_school_reset() -> Text { elm_export(["10,2,8,1,15", "0,0,0,0,0", "11,1,7,0,9"]) }

pub fn write_corrections(rows: Str) {
  write_file("why.csv", "contest,precinct,method,reason\n{rows}")
}

pub fn changes_section(folder: Str) -> Text {
  text = saved_text("{folder}/report.txt")
  text.cut_text("\n\nChanges since the earlier run\n").1 else panic("the report has that section")
}
