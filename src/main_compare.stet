// Reads the files that --since and --corrections name, and compares this run with the earlier one.
part of main

// What's read only with --corrections. Without it there's no line that could be a mistake, so no
// message needs the file's name.
data Reasons {
  file_name: Text = "",
  given: List<Correction> = [],
  used_before: List<UsedReason> = [],
}

// This run's figures are read from its results.csv, just as the next run will read them.
fn compare(
  folder: cli.File,
  corrections_file: cli.File?,
  county_name: Str,
  results_text: Str,
) -> Comparison {
  // What's compared is the earlier file and this run's, with no corrections but those that were
  // read.
  claim if succeeds {
    results_csv.parse(results_text, county_name) returns present
      and identical(result.present, present)
  }

  claim if succeeds {
    any read_text returned text {
      results_csv.parse(text, county_name) returns earlier and identical(result.earlier, earlier)
    }
  }

  claim if succeeds {
    if corrections_file is none {
      result.given.is_empty()
    } else {
      any read_corrections returned given { result.given == given }
        and any read_used_reasons returned used { result.used_before == used }
    }
  }

  earlier = read_earlier_figures(folder, county_name)
  present = results_csv.parse(results_text, county_name) catch _ {
    panic("the program can read what it writes")
  }

  reasons = if corrections_file is some(file) {
    Reasons {
      file_name: file.text(),
      given: read_corrections(file),
      used_before: read_used_reasons(folder, county_name),
    }
  } else {
    Reasons {}
  }

  Comparison(earlier, present, reasons.given, reasons.used_before) catch refusal {
    fail match refusal {
      :mistaken(reused, unused) =>
        invalid(reasons.file_name, wording.mistaken_corrections(reused, unused))
      :unexplained(setbacks) => Failure {
        exit_code: unexplained_setback,
        messages: setbacks.map(wording.unexplained_setback),
      }
    }
  }
}

fn read_earlier_figures(folder: cli.File, county_name: Str) -> Figures {
  file: Path = "{folder.path()}/results.csv"
  text = read_text(file)
  results_csv.parse(text, county_name) catch e { fail invalid(name_in(folder, file), e.messages) }
}

fn read_corrections(file: cli.File) -> List<Correction> {
  text = read_text(file.path())
  corrections.parse(text) catch e { fail invalid(file.text(), e.messages) }
}

// A run without --since saved no changes.csv. A broken link isn't taken for that.
fn read_used_reasons(folder: cli.File, county_name: Str) -> List<UsedReason> {
  claim if succeeds {
    io.exists returned false or any read_text returned text {
      changes_csv.parse(text, county_name) returns used and result == used
    }
  }

  file: Path = "{folder.path()}/changes.csv"
  is_there = io.exists(file) catch e { fail unreadable(e) }
  if not is_there { return [] }
  text = read_text(file)
  changes_csv.parse(text, county_name) catch e { fail invalid(name_in(folder, file), e.messages) }
}

// What a message calls a file of the earlier run. The name comes from the path, and not the other
// way round, since a name that's put into a path counts as data, whose links are treated
// differently.
fn name_in(folder: cli.File, file: Path) -> Text {
  name = file.name() else panic("the path ends in a file's name")
  "{folder.text().trim_suffix("/")}/{name}"
}
