// Runs `recommend` on drawn reports, against the plain version and in any order.
import random
import server/scenarios { run_command, write_file }
import ../counts { Count }
import ../made_up { row }
import ../main { refusal, with_tool }
import ../plain_advice { Part }
import ../runs { Row, Run }
import ../saved
import ./define { no_advice }
import ./recommend { recommend_from }

const drawn_sizes: List<Count> = [1, 4, 6, 8, 12]
const drawn_thresholds: List<Count> = [1, 2, 4, 5, 6, 8, 16]

// Against 1000 ns, these are wins that are about 1% and 3% apart.
const close_wins: List<F64> = [803.0, 807.0, 813.0, 823.0, 829.0, 853.0]

// Mostly wins, so that there's often something to advise. The rest repeat one of `oddities`.
fn drawn_run(edit rng: random.Rng, thresholds: [Count], oddities: [List<F64>]) -> Run {
  rounds = [3, 6, 6, 30][rng.below(4)]
  var rows = List<Row>()
  for limbs in drawn_sizes.filter(_ => rng.below(5) > 0) {
    hybrids = thresholds.filter(_ => rng.below(12) > 0).map(threshold => {
      win: List<F64> = [close_wins[rng.below(close_wins.size)]]
      (threshold, if rng.below(5) > 0 { win } else { oddities[rng.below(oddities.size)] })
    })

    rows.push(row(limbs, hybrids, rounds))
  }

  Run { seed: rng.below(2), rows }
}

fn drawn_runs(edit rng: random.Rng, oddities: [List<F64>]) -> List<Run> {
  thresholds = drawn_thresholds.filter(_ => rng.below(3) > 0)
  List.filled_by(1 + rng.below(3), _ => drawn_run(edit rng, thresholds, oddities))
}

// Mostly one of the sizes that are drawn. The rest are spelled in longer ways, and often miss them.
fn drawn_part(edit rng: random.Rng) -> Part {
  limbs = Int(drawn_sizes[rng.below(drawn_sizes.size)])
  (first, step, count) = (1 + rng.below(12), 1 + rng.below(3), 1 + rng.below(4))
  last = first + (count - 1) * step
  match rng.below(8) {
    0 => Part { written: "00{first}", sizes: [first] }
    1 => Part {
      written: "{first}..{last}:{step}",
      sizes: List.filled_by(count, i => first + i * step),
    }
    2 => Part {
      written: "{first}..{last}",
      sizes: List.filled_by(last - first + 1, i => first + i),
    }
    else => Part { written: "{limbs}", sizes: [limbs] }
  }
}

test "recommend agrees with the plain version" with scenarios {
  var rng = random.new(each(0..30))
  oddities: List<List<F64>> = [[1003.0], [1249.0], [1249.0], [631.0, 1601.0], [0.0]]
  with_tool(() => {
    for _ in 0..25 {
      all_runs = drawn_runs(edit rng, oddities)
      part_count = if rng.below(2) == 0 { 1 + rng.below(5) } else { 0 }
      wanted = List.filled_by(part_count, _ => drawn_part(edit rng))
      current: Int? = if rng.below(2) == 0 { drawn_thresholds[rng.below(7)] } else { none }

      var options = ""
      if part_count > 0 { options = "-s {wanted.map(part => part.written).join(",")}" }

      if current is some(used) { options.add(" --current {used}") }
      result = recommend_from(all_runs, options)
      expect (result.stdout, Int(result.exit_code))
        == plain_advice.recommend(all_runs, wanted, current)
      if plain_advice.first_unmeasured(all_runs, wanted) is some(part) {
        expect result == refusal("--sizes names {part.written}, which no report has")
      }

      header = recommend_from(all_runs, "{options} --define T")
      expect (header.stdout, header.exit_code)
        == plain_advice.define("T", result.stdout, result.exit_code)

      warnings = result.stdout.lines()
        .filter(line => line.contains("not timed") or line.contains("too noisy"))
      error: Str = if result.exit_code == 4 { no_advice } else { result.stderr }
      expect header.stderr == warnings.map(line => "karatsuba: {line}\n").join("") + error
    }
  })
}

test "neither the order of the runs nor their repeats change the advice" (seed: u16)
    with scenarios {
  var rng = random.new(seed)
  oddities: List<List<F64>> = [[1000.0], [1250.0], [0.0, 800.0], [-0.0, 900.0], [5e-324, 1.7e308]]
  all_runs = drawn_runs(edit rng, oddities) + drawn_runs(edit rng, oddities)
  var mixed = all_runs + all_runs.filter(_ => rng.below(2) == 0)
  rng.shuffle(edit mixed)
  options = ["", "--current 4", "-s 4..8"][rng.below(3)]
  with_tool(() => {
    result = recommend_from(all_runs, options)
    expect recommend_from(mixed, options) == result

    write_file("together", saved.encode(mixed))
    expect run_command("recommend together together {options}") == result

    header = run_command("recommend together {options} --define T")
    expect (header.stdout, header.exit_code)
      == plain_advice.define("T", result.stdout, result.exit_code)
  })
}
