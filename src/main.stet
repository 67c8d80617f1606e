// county-results MAPPING EXPORT OUT
import cli
import file_trees
import io
import system
import ./mapping
import ./remodel
import ./report
import ./state_files

// Remodels a county's vote totals into the state's precincts, contests and voting methods.
data Options {
  mapping: cli.File,  // JSON that relates the county's groups, ballots and contests to the state's
  export: cli.File,   // the county's vote totals, as CSV
  out: cli.File,      // a new folder for this run's files
}

Options is cli.Cli { mapping as "MAPPING", export as "EXPORT", out as "OUT" }

// Nothing is written in any way but as a whole new folder.
claim never uses files except [
  files.read,
  file_trees.save_tree_with,
  file_trees.TreeWriter.add_file,
]

// Nothing is ever replaced, and a saved run is synced.
claim before file_trees.save_tree_with(_, options, _) {
  not options.replace_target and not options.allow_empty_target and options.durable
}

const invalid_input: u8 = 1
const read_failed: u8 = 2
const write_failed: u8 = 3

data Failure { exit_code: u8, messages: List<Text> }

fn read_text(file: cli.File) -> Text {
  io.read_text(file.path()) catch e {
    fail Failure { exit_code: read_failed, messages: ["{e.unquoted()}"] }
  }
}

// The folder appears whole or not at all, so nobody sees one run's results with another's report.
fn save_run(out: cli.File, files: [(Str, Text)]) {
  options = system.TreeOptions { max_total_bytes: Size.largest(), mode: 0o666 }
  file_trees.save_tree_with(out.path(), options, folder => {
    for (name, text) in files { folder.add_file(name, fill: add => add(text)) }
  }) catch e {
    reason = if is_name_taken(out.path(), e.code) {
      "it already exists, and each run needs a new folder"
    } else {
      "{e}"
    }

    fail Failure { exit_code: write_failed, messages: ["{out.text()}: {reason}"] }
  }
}

// A save refuses a name such as `.`, or one in a folder that it can't open, without looking for it.
// After other errors, what's there may be this run's own folder.
fn is_name_taken(out: Path, error_code: Str) -> Bool {
  match error_code {
    "exists" => true
    "invalid" | "denied" => io.exists(out) catch _ { false }  // The save's own error is then shown.
    else => false
  }
}

// The summary is in the saved report too, so losing it doesn't fail the run.
fn print_summary(summary: Str) {
  io.write_stdout("{summary}\n") catch e {
    io.print_error("county-results: the files were saved, but the summary was lost: {e.unquoted()}")
  }
}

fn warn_of_blanked_zeros(source_count: Size) {
  io.print_error(
    "county-results: the zeros of {source_count.with_noun("source")} with no votes "
      + "were treated as blank. A `reported` column can confirm real zeros"
  )
}

fn invalid(file: cli.File, messages: [Text]) -> Failure {
  Failure {
    exit_code: invalid_input,
    messages: messages.map(message => "{file.text()}: {message}"),
  }
}

fn run(options: Options) {
  // A run saves just once, only if both inputs were accepted, and before it prints its summary.
  claim save_run.calls.size <= 1
  claim before save_run(_, _) { mapping.parse returned _ and remodel.into_units returned _ }
  claim before io.write_stdout(_) { save_run returned _ }
  claim if succeeds { file_trees.save_tree_with returned _ }

  mapping_text = read_text(options.mapping)
  county = mapping.parse(mapping_text) catch e { fail invalid(options.mapping, [e.message]) }
  export = read_text(options.export)
  remodeled = remodel.into_units(export, county) catch e {
    fail invalid(options.export, e.messages)
  }

  results = remodeled.results
  save_run(options.out, [
    ("results.csv", state_files.results_csv(county, results)),
    ("completeness.csv", state_files.completeness_csv(county, results)),
    ("report.txt", report.full_text(county, results)),
  ])
  if remodeled.blanked_source_count > 0 { warn_of_blanked_zeros(remodeled.blanked_source_count) }
  print_summary(report.summary(county, results))
}

fn main() -> u8 {
  // A script can tell from the exit code whether it has files to submit.
  claim not run called or (result == 0) == (file_trees.save_tree_with returned _)

  options = cli.read<Options>("county-results") catch e { return cli.report(e) }
  run(options) catch failure {
    for message in failure.messages {
      io.print_error("county-results: {system.unquoted_line(message)}")
    }

    return failure.exit_code
  }

  0
}
