// What the command says about setbacks and corrections, and its warnings.
import ./changes { Change }
import ./corrections { Correction }
import ./spellings { Misspelling }

pub fn unexplained_setback(setback: Change) -> Text {
  was = setback.was else panic("a setback has an earlier figure")
  what = if setback.now is some(now) {
    "lowered from {was} to {now}"
  } else {
    "withdrawn from {was}"
  }

  "{setback.id.contest} in {setback.id.unit}, {setback.id.candidate}: {what}, with no reason"
}

pub fn mistaken_corrections(reused: [Correction], unused: [Correction]) -> List<Text> {
  at_lines(reused, "that reason was already used for a setback there, in the earlier run")
    + at_lines(unused, "it matches no lowered or withdrawn figure")
}

fn at_lines(lines: [Correction], mistake: Str) -> List<Text> {
  lines.map(correction => "line {correction.line}: {mistake}")
}

pub fn blanked_zeros(source_count: Size) -> Text {
  "the zeros of {source_count.with_noun("source")} with no votes were treated as blank. "
    + "A `reported` column can confirm real zeros"
}

pub fn misspelling(export_name: Str, found: Misspelling) -> Text {
  "{export_name}: line {found.first_line}: in \"{found.contest}\", "
    + "\"{found.written}\" differs from \"{found.listed}\" only in case or spaces, "
    + "but its votes went to the prefix's candidate"
}
