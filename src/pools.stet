// Gathers the timings of any number of runs, by size and by method.
import ./contest { Contest, Contests }
import ./counts { Count }
import ./method { Method }
import ./runs { Hybrid, Row, Run, Times }

// All the timings of one size.
pub data Pool { schoolbook: Times, contests: Map<Method, Contests> }

pub fn pools_of(all_runs: [Run]) -> Map<Count, Pool> {
  // Each method has its contest from every run at its size, once, and no others.
  claim every limbs: Count { result.has(limbs) == has_size(all_runs, limbs) }
  claim every limbs: Count {
    every method: Method {
      identical(contests_in(result, limbs, method), met(all_runs, limbs, method))
    }
  }

  var pools = Map<Count, Pool>()
  for run in all_runs { add_rows(edit pools, run.rows) }

  pools
}

fn add_rows(edit pools: Map<Count, Pool>, rows: [Row]) {
  claim every limbs: Count {
    pools.has(limbs) == ((old pools).has(limbs) or rows.any(row => row.limbs == limbs))
  }

  claim every limbs: Count {
    every method: Method {
      identical(
        contests_in(pools, limbs, method),
        contests_in(old pools, limbs, method) + met_in(rows, limbs, method),
      )
    }
  }

  for row in rows { add_row(edit pools, row) }
}

fn add_row(edit pools: Map<Count, Pool>, row: Row) {
  claim every limbs: Count {
    pools.has(limbs) == ((old pools).has(limbs) or limbs == row.limbs)
  }

  claim every limbs: Count {
    every method: Method {
      identical(
        contests_in(pools, limbs, method),
        contests_in(old pools, limbs, method) + row_contests(row, limbs, method),
      )
    }
  }

  if edit pools.get(row.limbs) is some(pool) {
    pool.schoolbook.pool(row.schoolbook)
  } else {
    pools[row.limbs] = Pool { schoolbook: row.schoolbook, contests: Map() }
  }

  pools[row.limbs].add_rivals(row)
}

fn Pool.add_rivals(edit self, row: Row) {
  claim every method: Method {
    identical(@held(method), (old self).held(method) + row_contests(row, row.limbs, method))
  }

  @add(:karatsuba, Contest(row.schoolbook, row.karatsuba))
  spec start = self
  for done, hybrid in row.hybrids {
    invariant every method: Method {
      identical(
        @held(method),
        start.held(method) + hybrid_contests(row.schoolbook, row.hybrids[..done], method),
      )
    }

    @add(:hybrid(hybrid.threshold), Contest(row.schoolbook, hybrid.times))
  }
}

fn Pool.add(edit self, method: Method, take contest: Contest) {
  claim identical(@held(method), (old self).held(method) + [old contest])
  claim every other: Method {
    other == method or identical(@held(other), (old self).held(other))
  }

  if edit @contests.get(method) is some(earlier) {
    earlier.push(contest)
  } else {
    @contests[method] = [contest]
  }
}

pub spec fn Pool.held(self, method: Method) -> [Contest] {
  if @contests.get(method) is some(each_run) { each_run } else { [] }
}

spec fn contests_in(pools: Map<Count, Pool>, limbs: Count, method: Method) -> [Contest] {
  if pools.get(limbs) is some(pool) { pool.held(method) } else { [] }
}

pub spec fn has_size(all_runs: [Run], limbs: Count) -> Bool {
  any run in all_runs { run.rows.any(row => row.limbs == limbs) }
}

// A method's contest with schoolbook at one size, in each run that has one.
pub spec fn met(all_runs: [Run], limbs: Count, method: Method) -> [Contest] {
  all_runs.flat_map(run => met_in(run.rows, limbs, method))
}

spec fn met_in(rows: [Row], limbs: Count, method: Method) -> [Contest] {
  rows.flat_map(row => row_contests(row, limbs, method))
}

spec fn row_contests(row: Row, limbs: Count, method: Method) -> [Contest] {
  if row.limbs != limbs { return [] }
  if method is :karatsuba { return [Contest(row.schoolbook, row.karatsuba)] }
  hybrid_contests(row.schoolbook, row.hybrids, method)
}

spec fn hybrid_contests(schoolbook: Times, hybrids: [Hybrid], method: Method) -> [Contest] {
  hybrids.flat_map(hybrid => if method == :hybrid(hybrid.threshold) {
    [Contest(schoolbook, hybrid.times)]
  } else {
    []
  })
}
