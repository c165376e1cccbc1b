// Thresholds 10, 20, 30 and so on, with these averages unless they're ruled out.
fn with_averages(averages: [F64?]) -> List<Candidate> {
  List.filled_by(averages.size, at => Candidate {
    threshold: 10 * at + 10,
    standing: if averages[at] is some(average) { :viable(average, 1.0) } else { :slower(8) },
  })
}

fn advice_for(averages: [F64?]) -> Advice { advise(with_averages(averages)) }

test advice_for {
  []                    => :nothing
  [none, none]          => :nothing
  [none, 1.1, none]     => :use(20)
  [2.0, 2.0]            => :use(20)
  [2.019, 2.0]          => :use(20)
  [2.021, 2.0]          => :use(10)
  [2.03, 2.015, 2.0]    => :use(20)
  [2.0, 1.5, none, 2.0] => :use(40)
  [F64.infinity(), 2.0] => :use(10)
}
