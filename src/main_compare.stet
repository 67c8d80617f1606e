// Reads the files that --since and --corrections name, and compares this run with the earlier one.
part of main

// This run's figures are read from its results.csv, just as the next run will read them.
fn compare(
  folder: cli.File,
  corrections_file: cli.File?,
  county_name: Str,
  results_text: Str,
) -> Comparison {
  // What's compared is the earlier file and this run's, with no corrections but those that were
  // read.
  claim if succeeds {
    results_csv.parse(results_text, county_name) returns present
      and identical(result.present, present)
  }

  claim if succeeds {
    any read_text returned text {
      results_csv.parse(text, county_name) returns earlier and identical(result.earlier, earlier)
    }
  }

  claim if succeeds {
    if corrections_file is none {
      result.given.is_empty()
    } else {
      any read_corrections returned given { result.given == given }
        and any read_used_reasons returned used { result.used_before == used }
    }
  }

  earlier_text = read_text("{folder.path()}/results.csv")
  earlier = results_csv.parse(earlier_text, county_name) catch e {
    fail invalid(name_in(folder, "results.csv"), e.messages)
  }

  present = results_csv.parse(results_text, county_name) catch _ {
    panic("the program can read what it writes")
  }

  given = corrections_file.map(file => read_corrections(file)) else []
  used_before = if corrections_file is none { [] } else { read_used_reasons(folder, county_name) }
  Comparison(earlier, present, given, used_before) catch refusal {
    fail match refusal {
      :mistaken(reused, unused) => invalid(
        corrections_file?.text() else panic("those lines came from a file"),
        wording.mistaken_corrections(reused, unused),
      )
      :unexplained(setbacks) => Failure {
        exit_code: unexplained_setback,
        messages: setbacks.map(wording.unexplained_setback),
      }
    }
  }
}

fn read_corrections(file: cli.File) -> List<Correction> {
  text = read_text(file.path())
  corrections.parse(text) catch e { fail invalid(file.text(), e.messages) }
}

// A run without --since saved no changes.csv. A broken link isn't taken for that.
fn read_used_reasons(folder: cli.File, county_name: Str) -> List<UsedReason> {
  claim if succeeds {
    io.exists returned false or any read_text returned text {
      changes_csv.parse(text, county_name) returns used and result == used
    }
  }

  file: Path = "{folder.path()}/changes.csv"
  is_there = io.exists(file) catch e { fail unreadable(e) }
  if not is_there { return [] }
  text = read_text(file)
  changes_csv.parse(text, county_name) catch e {
    fail invalid(name_in(folder, "changes.csv"), e.messages)
  }
}

fn name_in(folder: cli.File, name: Str) -> Text { "{folder.text().trim_suffix("/")}/{name}" }
