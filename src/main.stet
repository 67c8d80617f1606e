// county-results MAPPING EXPORT OUT [--since FOLDER [--corrections FILE]]
import cli
import file_trees
import io
import system
import ./changes { Change }
import ./changes_csv
import ./comparison { Comparison }
import ./completeness_csv
import ./corrections { Correction, UsedReason }
import ./mapping
import ./remodel
import ./report
import ./results_csv
import ./spellings { Misspelling }

// Remodels a county's vote totals into the state's precincts, contests and voting methods.
data Options {
  mapping: cli.File,  // JSON that relates the county's groups, ballots and contests to the state's
  export: cli.File,  // the county's vote totals, as CSV
  out: cli.File,  // a new folder for this run's files
  since: cli.File?,  // an earlier run's folder, to list what has changed in changes.csv
  corrections: cli.File?,  // CSV that gives the reasons for lowered and withdrawn figures
} where corrections is none or since is not none, "--corrections needs --since"

Options is cli.Cli {
  mapping as "MAPPING",
  export as "EXPORT",
  out as "OUT",
  since as "--since FOLDER",
  corrections as "--corrections FILE"
}

// Nothing is written in any way but as a whole new folder.
claim never uses files except [
  files.read,
  file_trees.save_tree_with,
  file_trees.TreeWriter.add_file,
]

// Nothing is ever replaced, and a saved run is synced.
claim before file_trees.save_tree_with(_, options, _) {
  not options.replace_target and not options.allow_empty_target and options.durable
}

const invalid_input: u8 = 1
const read_failed: u8 = 2
const write_failed: u8 = 3
const unexplained_setback: u8 = 4

data Failure { exit_code: u8, messages: List<Text> } where exit_code != 0

fn unreadable(error: io.Error) -> Failure {
  Failure { exit_code: read_failed, messages: ["{error.unquoted()}"] }
}

fn read_text(file: Path) -> Text {
  io.read_text(file) catch e { fail unreadable(e) }
}

// The folder appears whole or not at all, so nobody sees one run's results with another's report.
fn save_run(out: cli.File, files: [(Str, Text)]) {
  options = system.TreeOptions { max_total_bytes: Size.largest(), mode: 0o666 }
  file_trees.save_tree_with(out.path(), options, folder => {
    for (name, text) in files { folder.add_file(name, fill: add => add(text)) }
  }) catch e {
    reason = if is_name_taken(out.path(), e.code) {
      "it already exists, and each run needs a new folder"
    } else {
      "{e}"
    }

    fail Failure { exit_code: write_failed, messages: ["{out.text()}: {reason}"] }
  }
}

// A save refuses a name such as `.`, or one in a folder that it can't open, without looking for it.
// After other errors, what's there may be this run's own folder.
fn is_name_taken(out: Path, error_code: Str) -> Bool {
  match error_code {
    "exists" => true
    "invalid" | "denied" => io.exists(out) catch _ { false }  // The save's own error is then shown.
    else => false
  }
}

// The summary is in the saved report too, so losing it doesn't fail the run.
fn print_summary(summary: Str) {
  io.write_stdout("{summary}\n") catch e {
    io.print_error("county-results: the files were saved, but the summary was lost: {e.unquoted()}")
  }
}

fn warn_of_blanked_zeros(source_count: Size) {
  io.print_error(
    "county-results: the zeros of {source_count.with_noun("source")} with no votes "
      + "were treated as blank. A `reported` column can confirm real zeros"
  )
}

fn warn_of_misspelling(export: cli.File, found: Misspelling) {
  message = "{export.text()}: line {found.first_line}: in \"{found.contest}\", "
    + "\"{found.written}\" differs from \"{found.listed}\" only in case or spaces, "
    + "but its votes went to the prefix's candidate"
  io.print_error("county-results: {system.unquoted_line(message)}")
}

fn invalid(file_name: Str, messages: [Text]) -> Failure {
  Failure { exit_code: invalid_input, messages: messages.map(message => "{file_name}: {message}") }
}

fn describe_unexplained(setback: Change) -> Text {
  was = setback.was else panic("a setback has an earlier figure")
  what = if setback.now is some(now) {
    "lowered from {was} to {now}"
  } else {
    "withdrawn from {was}"
  }

  "{setback.id.contest} in {setback.id.unit}, {setback.id.candidate}: {what}, with no reason"
}

fn read_corrections(file: cli.File) -> List<Correction> {
  text = read_text(file.path())
  corrections.parse(text) catch e { fail invalid(file.text(), e.messages) }
}

fn name_in(folder: cli.File, name: Str) -> Text { "{folder.text().trim_suffix("/")}/{name}" }

// A run without --since saved no changes.csv. A broken link isn't taken for that.
fn read_used_reasons(folder: cli.File, county_name: Str) -> List<UsedReason> {
  claim if succeeds {
    io.exists returned false or any read_text returned text {
      changes_csv.parse(text, county_name) returns used and result == used
    }
  }

  file: Path = "{folder.path()}/changes.csv"
  is_there = io.exists(file) catch e { fail unreadable(e) }
  if not is_there { return [] }
  text = read_text(file)
  changes_csv.parse(text, county_name) catch e {
    fail invalid(name_in(folder, "changes.csv"), e.messages)
  }
}

fn describe_mistakes(lines: [Correction], mistake: Str) -> List<Text> {
  lines.map(correction => "line {correction.line}: {mistake}")
}

// This run's figures are read from its results.csv, just as the next run will read them.
fn compare(
  folder: cli.File,
  corrections_file: cli.File?,
  county_name: Str,
  results_text: Str,
) -> Comparison {
  // What's compared is the earlier file and this run's, with no corrections but those that were
  // read.
  claim if succeeds {
    results_csv.parse(results_text, county_name) returns present
      and identical(result.present, present)
  }

  claim if succeeds {
    any read_text returned text {
      results_csv.parse(text, county_name) returns earlier and identical(result.earlier, earlier)
    }
  }

  claim if succeeds {
    if corrections_file is none {
      result.given.is_empty()
    } else {
      any read_corrections returned given { result.given == given }
        and any read_used_reasons returned used { result.used_before == used }
    }
  }

  earlier_text = read_text("{folder.path()}/results.csv")
  earlier = results_csv.parse(earlier_text, county_name) catch e {
    fail invalid(name_in(folder, "results.csv"), e.messages)
  }

  present = results_csv.parse(results_text, county_name) catch _ {
    panic("the program can read what it writes")
  }

  given = corrections_file.map(file => read_corrections(file)) else []
  used_before = if corrections_file is none { [] } else { read_used_reasons(folder, county_name) }
  Comparison(earlier, present, given, used_before) catch refusal {
    fail match refusal {
      :mistaken(reused, unused) => invalid(
        corrections_file?.text() else panic("those lines came from a file"),
        describe_mistakes(
          reused,
          "that reason was already used for a setback there, in the earlier run",
        ) + describe_mistakes(unused, "it matches no lowered or withdrawn figure"),
      )
      :unexplained(setbacks) => Failure {
        exit_code: unexplained_setback,
        messages: setbacks.map(describe_unexplained),
      }
    }
  }
}

fn run(options: Options) {
  // A run saves just once, only if both inputs were accepted, and before it prints its summary.
  claim save_run.calls.size <= 1
  claim before save_run(_, _) { mapping.parse returned _ and remodel.into_units returned _ }
  claim before io.write_stdout(_) { save_run returned _ }
  claim succeeds == (file_trees.save_tree_with returned _)

  // The state's two files come from the mapping and the export alone, whatever the options.
  claim before save_run(_, files) {
    any mapping.parse returned county {
      any remodel.into_units returned remodeled {
        files.size >= 2
          and files[0].0 == "results.csv"
          and files[0].1 == results_csv.write(county, remodeled.results)
          and files[1].0 == "completeness.csv"
          and files[1].1 == completeness_csv.write(county, remodeled.results)
      }
    }
  }

  // With --since, the results.csv that's saved has passed the comparison, and its changes go with
  // it.
  claim before save_run(_, files) {
    if options.since is none {
      files.size == 3
    } else {
      any compare(_, _, county_name, results_text) returned compared {
        files.size == 4
          and files[0].1 == results_text
          and files[3].0 == "changes.csv"
          and files[3].1 == changes_csv.write(compared, county_name)
      }
    }
  }

  mapping_text = read_text(options.mapping.path())
  county = mapping.parse(mapping_text) catch e { fail invalid(options.mapping.text(), [e.message]) }
  export = read_text(options.export.path())
  remodeled = remodel.into_units(export, county) catch e {
    fail invalid(options.export.text(), e.messages)
  }

  results = remodeled.results
  results_text = results_csv.write(county, results)
  compared = options.since.map(
    folder => compare(folder, options.corrections, county.county_name, results_text)
  )
  var files: List<(Str, Text)> = [
    ("results.csv", results_text),
    ("completeness.csv", completeness_csv.write(county, results)),
    ("report.txt", report.full_text(county, results, compared)),
  ]
  var summary = report.summary(county, results)
  if compared is some(since) {
    files.push(("changes.csv", changes_csv.write(since, county.county_name)))
    summary.add("\n{report.changes_summary(since)}")
  }

  save_run(options.out, files)
  if remodeled.blanked_source_count > 0 { warn_of_blanked_zeros(remodeled.blanked_source_count) }
  for found in remodeled.misspellings { warn_of_misspelling(options.export, found) }
  print_summary(summary)
}

fn main() -> u8 {
  // A script can tell from the exit code whether it has files to submit.
  claim not run called or (result == 0) == (file_trees.save_tree_with returned _)

  options = cli.read<Options>("county-results") catch e { return cli.report(e) }
  run(options) catch failure {
    for message in failure.messages {
      io.print_error("county-results: {system.unquoted_line(message)}")
    }

    return failure.exit_code
  }

  0
}
