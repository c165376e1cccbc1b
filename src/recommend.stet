// The text that `recommend` prints.
import ./candidates { Candidate, Standing }

pub fn text(judged: [Candidate]) -> Text {
  judged.map(candidate => "t={candidate.threshold}: {describe(candidate.standing)}\n").join("")
}

fn describe(standing: Standing) -> Text {
  match standing {
    :not_tried => "not tried"
    :not_timed(limbs) => "not timed at {limbs} limbs"
    :slower(limbs) => "slower at {limbs} limbs"
    :not_reliably_faster => "not reliably faster"
    :viable(average, worst) => "{average.to_fixed(2)} on average, {worst.to_fixed(2)} at worst"
  }
}
