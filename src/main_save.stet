// Saves a run's files in a new folder.
part of main

// The folder appears whole or not at all, so nobody sees one run's results with another's report.
fn save_run(out: cli.File, files: [(Str, Text)]) {
  options = system.TreeOptions { max_total_bytes: Size.largest(), mode: 0o666 }
  file_trees.save_tree_with(out.path(), options, folder => {
    for (name, text) in files { folder.add_file(name, fill: add => add(text)) }
  }) catch e {
    reason = if is_name_taken(out.path(), e.code) {
      "it already exists, and each run needs a new folder"
    } else {
      "{e}"
    }

    fail Failure { exit_code: write_failed, messages: ["{out.text()}: {reason}"] }
  }
}

// A save refuses a name such as `.`, or one in a folder that it can't open, without looking for it.
// After other errors, what's there may be this run's own folder.
fn is_name_taken(out: Path, error_code: Str) -> Bool {
  match error_code {
    "exists" => true
    "invalid" | "denied" => io.exists(out) catch _ { false }  // The save's own error is then shown.
    else => false
  }
}
