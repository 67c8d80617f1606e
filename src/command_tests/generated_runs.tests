// Compares two or three runs of generated counties with the slow model.
import random
import server/scenarios { CommandResult, read_file, run_command, write_file }
import ../comparison_model
import ../generated_county { County }
import ../report_lines { squeezed_lines }
import ./earlier_run { changes_section, comparison_options }
import ./helpers { refused, saved_text, spelling_warning, with_tool }

// Saves a run without the options, and leaves its inputs in place.
fn run_county(county: County, seed: u32, folder: Str) -> CommandResult {
  var rng = random.new(seed)
  write_file("map", county.mapping_json())
  write_file("export", generated_county.export_of(county.totals(edit rng), edit rng))
  run_command("map export {folder}")
}

// The only generated name that's another spelling is N0 with a space after it.
fn modeled_warnings(county: County) -> Text {
  var warned = Set<Int>(), warnings = ""
  for at, row in saved_text("export").lines() {
    [_, _, title, "N0 ", ..] = row.split(',').list() else continue
    contest = title.last_bytes(1).to_int() else panic("a title ends in its contest's number")
    if county.contests[contest].prefix_owner() != 0 and warned.add(contest) {
      warnings.add(spelling_warning(at + 1, "K{contest}", "N0 ", "N0"))
    }
  }

  warnings
}

// Runs the county since the run in sent/, with generated corrections.
fn expect_modeled_comparison(county: County, export_seed: u32, corrections_seed: u32) {
  plain = run_county(county, export_seed, "plain")
  (earlier, present) = (saved_text("sent/results.csv"), saved_text("plain/results.csv"))
  earlier_changes = read_file("sent/changes.csv") else ""
  var rng = random.new(corrections_seed)
  lines = comparison_model.random_lines(earlier, present, edit rng)
  write_file("why.csv", comparison_model.corrections_csv(lines))

  result = run_command("map export out {comparison_options}")
  match comparison_model.outcome(county, earlier, earlier_changes, present, lines) {
    :refused(exit_code, message_count) => {
      expect result.exit_code == exit_code and result.stderr.lines().size == message_count
      expect result.stdout == "" and read_file("out/results.csv") is none
    }
    :saved(changes_csv, summary, report_rows) => {
      expect result
        == CommandResult { stdout: "{plain.stdout}{summary}\n", stderr: modeled_warnings(county) }
      expect read_file("out/changes.csv") == changes_csv
      expect squeezed_lines(changes_section("out")) == report_rows
      expect read_file("out/results.csv") == present
      expect read_file("out/completeness.csv") == saved_text("plain/completeness.csv")
      expect saved_text("out/report.txt").starts_with(saved_text("plain/report.txt"))
    }
  }

  expect read_file("plain/changes.csv") is none
}

test "a comparison matches the model, and alters no other file" (
  county: County,
  remapped: County?,
  seeds: [u32; 3],
) with scenarios {
  with_tool(() => {
    _ = run_county(remapped else county, seeds[0], "sent")
    expect_modeled_comparison(county, seeds[1], seeds[2])
  })
}

test "a third run is refused just where it reuses a correction of the second" (
  county: County,
  remapped: County?,
  seed: u32,
) with scenarios {
  with_tool(() => {
    var rng = random.new(seed)
    seeds = List.filled_by(4, _ => u32(rng.below(1 << 32)))
    _ = run_county(remapped else county, seeds[0], "first")
    _ = run_county(county, seeds[1], "second")
    lines = comparison_model.sufficient_lines(
      saved_text("first/results.csv"),
      saved_text("second/results.csv"),
      edit rng,
    )
    write_file("why.csv", comparison_model.corrections_csv(lines))
    expect run_command("map export sent --since first --corrections why.csv").exit_code == 0
    expect_modeled_comparison(county, seeds[2], seeds[3])
  })
}
