// county-results MAPPING EXPORT OUT [--since FOLDER [--corrections FILE]]
//
// Only this module may use files, so the save and the comparison's reads are parts of it.
part main_compare, main_save

import cli
import file_trees
import io
import system
import ./changes_csv
import ./comparison { Comparison }
import ./completeness_csv
import ./corrections { Correction, UsedReason }
import ./figures { Figures }
import ./mapping
import ./remodel
import ./report
import ./results_csv
import ./wording

// Remodels a county's vote totals into the state's precincts, contests and voting methods.
data Options {
  mapping: cli.File,  // JSON that relates the county's groups, ballots and contests to the state's
  export: cli.File,  // the county's vote totals, as CSV
  out: cli.File,  // a new folder for this run's files
  since: cli.File?,  // an earlier run's folder, to list what has changed in changes.csv
  corrections: cli.File?,  // CSV that gives the reasons for lowered and withdrawn figures
} where corrections is none or since is not none, "--corrections needs --since"

Options is cli.Cli {
  mapping as "MAPPING",
  export as "EXPORT",
  out as "OUT",
  since as "--since FOLDER",
  corrections as "--corrections FILE"
}

// Nothing is written in any way but as a whole new folder.
claim never uses files except [
  files.read,
  file_trees.save_tree_with,
  file_trees.TreeWriter.add_file,
]

// Nothing is ever replaced, and a saved run is synced.
claim before file_trees.save_tree_with(_, options, _) {
  not options.replace_target and not options.allow_empty_target and options.durable
}

const invalid_input: u8 = 1
const read_failed: u8 = 2
const write_failed: u8 = 3
const unexplained_setback: u8 = 4

data Failure { exit_code: u8, messages: List<Text> } where exit_code != 0

fn invalid(file_name: Str, messages: [Text]) -> Failure {
  Failure { exit_code: invalid_input, messages: messages.map(message => "{file_name}: {message}") }
}

fn unreadable(error: io.Error) -> Failure {
  Failure { exit_code: read_failed, messages: ["{error.unquoted()}"] }
}

fn read_text(file: Path) -> Text {
  io.read_text(file) catch e { fail unreadable(e) }
}

fn print_message(message: Str) {
  io.print_error("county-results: {system.unquoted_line(message)}")
}

// The summary is in the saved report too, so losing it doesn't fail the run.
fn print_summary(summary: Str) {
  io.write_stdout("{summary}\n") catch e {
    io.print_error("county-results: the files were saved, but the summary was lost: {e.unquoted()}")
  }
}

fn run(options: Options) {
  // A run saves just once, only if both inputs were accepted, and before it prints its summary.
  claim save_run.calls.size <= 1
  claim before save_run(_, _) { mapping.parse returned _ and remodel.into_units returned _ }
  claim before io.write_stdout(_) { save_run returned _ }
  claim succeeds == (file_trees.save_tree_with returned _)

  // The state's two files come from the mapping and the export alone, whatever the options.
  claim before save_run(_, files) {
    any mapping.parse returned county {
      any remodel.into_units returned remodeled {
        files.size >= 2
          and files[0].0 == "results.csv"
          and files[0].1 == results_csv.write(county, remodeled.results)
          and files[1].0 == "completeness.csv"
          and files[1].1 == completeness_csv.write(county, remodeled.results)
      }
    }
  }

  // With --since, the results.csv that's saved has passed the comparison, and its changes go with
  // it.
  claim before save_run(_, files) {
    if options.since is none {
      files.size == 3
    } else {
      any compare(_, _, county_name, results_text) returned compared {
        files.size == 4
          and files[0].1 == results_text
          and files[3].0 == "changes.csv"
          and files[3].1 == changes_csv.write(compared, county_name)
      }
    }
  }

  mapping_text = read_text(options.mapping.path())
  county = mapping.parse(mapping_text) catch e { fail invalid(options.mapping.text(), [e.message]) }
  export = read_text(options.export.path())
  remodeled = remodel.into_units(export, county) catch e {
    fail invalid(options.export.text(), e.messages)
  }

  results = remodeled.results
  results_text = results_csv.write(county, results)
  compared = options.since.map(
    folder => compare(folder, options.corrections, county.county_name, results_text)
  )
  var files: List<(Str, Text)> = [
    ("results.csv", results_text),
    ("completeness.csv", completeness_csv.write(county, results)),
    ("report.txt", report.full_text(county, results, compared)),
  ]
  var summary = report.summary(county, results)
  if compared is some(since) {
    files.push(("changes.csv", changes_csv.write(since, county.county_name)))
    summary.add("\n{report.changes_summary(since)}")
  }

  save_run(options.out, files)
  if remodeled.blanked_source_count > 0 {
    print_message(wording.blanked_zeros(remodeled.blanked_source_count))
  }

  for found in remodeled.misspellings {
    print_message(wording.misspelling(options.export.text(), found))
  }

  print_summary(summary)
}

fn main() -> u8 {
  // A script can tell from the exit code whether it has files to submit.
  claim not run called or (result == 0) == (file_trees.save_tree_with returned _)

  options = cli.read<Options>("county-results") catch e { return cli.report(e) }
  run(options) catch failure {
    for message in failure.messages { print_message(message) }
    return failure.exit_code
  }

  0
}
