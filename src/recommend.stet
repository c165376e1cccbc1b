// The text that `recommend` prints.
import ./advice { Advice }
import ./candidates { Candidate, Standing }
import ./decision { Decision }
import ./report

pub type MacroName = Text
  where is_identifier(it),
    "must be ASCII letters, digits and underscores, and not begin with a digit"

fn is_identifier(name: Str) -> Bool {
  claim result
    == (name.size > 0
      and name[0] is not '0'..='9'
      and every byte in name.bytes { byte is 'A'..='Z' | 'a'..='z' | '0'..='9' | '_' })

  name.get(0) is some(first)
    and not first.is_digit()
    and name.bytes.all(byte => byte.is_letter() or byte.is_digit() or byte == '_')
}

// The line for a C header.
pub fn definition(name: MacroName, threshold: Int) -> Text { "#define {name} {threshold}\n" }

// What the text would have warned of, which the header has no room for.
pub fn warnings(decided: Decision) -> List<Text> {
  var lines = decided.judged.filter(candidate => candidate.standing is :not_timed(_)).map(line_for)
  if noise_warning(decided) is some(warning) { lines.push(warning) }
  lines
}

pub fn text(decided: Decision) -> Text {
  lines = decided.judged.map(candidate => "{line_for(candidate)}\n")
  warning = report.as_line(noise_warning(decided))
  "{lines.join("")}\n{sentence(decided.chosen)}\n{next_step(decided)}{warning}"
}

fn noise_warning(decided: Decision) -> Text? {
  report.noise_warning(decided.sizes, decided.chosen.named())
}

fn sentence(chosen: Advice) -> Text {
  match chosen {
    :use(threshold) => "Use threshold {threshold}."
    :keep(threshold) => "Keep threshold {threshold}."
    :change(current, better) => "Change threshold {current} to {better}."
    :nothing => "No threshold can be recommended."
  }
}

fn next_step(decided: Decision) -> Text {
  advised = decided.chosen.advised() else return ""
  listed = decided.judged.map(candidate => candidate.threshold)
  largest = decided.sizes[decided.sizes.size - 1].limbs
  (first, last) = advice.next_range(listed, advised, largest) else return ""
  "To look for a better one, measure with --thresholds {first}..{last}.\n"
}

fn line_for(candidate: Candidate) -> Text {
  "t={candidate.threshold}: {describe(candidate.standing)}"
}

fn describe(standing: Standing) -> Text {
  match standing {
    :not_tried => "not tried"
    :not_timed(limbs) => "not timed at {limbs} limbs"
    :slower(limbs) => "slower at {limbs} limbs"
    :not_reliably_faster => "not reliably faster"
    :viable(average, worst) => "{average.to_fixed(2)} on average, {worst.to_fixed(2)} at worst"
  }
}
