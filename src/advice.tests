// Thresholds 10, 20, 30 and so on, with these averages unless they're ruled out.
fn with_averages(averages: [F64?]) -> List<Candidate> {
  List.filled_by(averages.size, at => Candidate {
    threshold: 10 * at + 10,
    standing: if averages[at] is some(average) { :viable(average, 1.0) } else { :slower(8) },
  })
}

fn advice_for(averages: [F64?]) -> Advice { advise(with_averages(averages), none) }

test advice_for {
  []                    => :nothing
  [none, none]          => :nothing
  [none, 1.1, none]     => :use(20)
  [2.0, 2.0]            => :use(20)
  [2.019, 2.0]          => :use(20)
  [2.021, 2.0]          => :use(10)
  [2.03, 2.015, 2.0]    => :use(20)
  [2.0, 1.5, none, 2.0] => :use(40)
  [F64.infinity(), 2.0] => :use(10)
}

fn advice_on(current: Int, averages: [F64?]) -> Advice { advise(with_averages(averages), current) }

test advice_on {
  10, [2.0, 2.0]         => :keep(10)
  20, [2.059, 2.0]       => :keep(20)
  20, [2.06, 2.0]        => :keep(20)
  20, [2.061, 2.0]       => :change(20, 10)
  10, [2.0, 2.07, 2.055] => :change(10, 30)
  10, [none, 2.0]        => :change(10, 20)
  10, [none, none]       => :nothing
}

test next_range {
  [8, 16, 32, 64], 16, 48 => (9, 31)
  [8, 16, 32, 64], 8, 48  => (2, 15)
  [8, 16, 32, 64], 32, 48 => (17, 48)
  [8, 16], 16, 48         => (9, 48)
  [16, 17, 18], 17, 48    => none
  [16, 17, 19], 17, 48    => (17, 18)
  [15, 17, 18], 17, 48    => (16, 17)
  [2, 3], 2, 48           => none
  [1, 2, 3], 2, 48        => none
  [1, 2], 1, 48           => none
  [1, 3], 1, 48           => (2, 2)
}
