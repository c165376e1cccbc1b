// The command line, the files and the exit codes.
import cli
import io
import system
import extra/timing
import ./advice { Advice }
import ./candidates { Candidate }
import ./compare
import ./contest
import ./counts { Counts }
import ./measure
import ./method { Method }
import ./natural { Disagreement }
import ./output { Output }
import ./recommend { MacroName }
import ./report
import ./runs { Run }
import ./saved
import ./schedule
import ./summary { SizeSummary }
import ./verify { Batch }

// Finds the limb count at which Karatsuba multiplication starts to beat schoolbook.
type Command =
  | measure(Measure)  // time each threshold at each size
  | show(report: cli.File)  // print a saved report
  | merge(reports: Reports, Merge)  // print several saved reports as one
  | recommend(reports: Reports, Recommend)  // choose the threshold to put in your code
  | compare(baseline: cli.File, current: cli.File)  // compare the saved reports of two builds
  | verify(file: cli.FileOrDash, Verify)  // multiply the two numbers on each line, in hexadecimal

data Measure {
  sizes: Counts = default_sizes,            // operand sizes in limbs, as in 8,16,24 or 8..64:4
  thresholds: Counts = default_thresholds,  // the hybrid recurses on this many limbs or more
  time: TimePerCase = 100ms,                // how long to time each method at each size
  rounds: Rounds = 100,                     // how many rounds to divide that time into
  seed: Int?,                               // repeat the operands of a saved run
  save: cli.File?,                          // save the report
}

data Merge {
  save: cli.File?,  // save the merged report
}

// `current` is text, and not a number, so that a refusal can repeat what the user wrote. The parser
// would refuse a value such as 16x by itself, with a message that leaves the value out.
data Recommend {
  sizes: Counts?,      // only these sizes matter, as in 8,16,24 or 8..64:4
  current: Text?,      // the threshold that you use today, to be kept or changed
  define: MacroName?,  // print only a #define of NAME as the advised threshold
}

data Verify {
  thresholds: Counts = default_thresholds,  // thresholds to check, as in 16,24,32 or 8..48:8
}

type Reports = List<cli.File> where it.size > 0
type TimePerCase = Duration where it > 0s, "must be more than 0"
type Rounds = Int where it >= contest.min_rounds

const default_sizes = Counts.range(8, 64, 4)
const default_thresholds = Counts.range(8, 48, 8)

Command is cli.Cli

Measure is cli.Cli {
  sizes as "-s --sizes COUNTS", thresholds as "-t --thresholds COUNTS"
}

Merge is cli.Cli

Recommend is cli.Cli {
  sizes as "-s --sizes COUNTS", current as "--current N", define as "--define NAME"
}

Verify is cli.Cli { thresholds as "-t --thresholds COUNTS" }

// The ways that a run can fail. Each one holds the message for the user.
type Failure = disagreement(Text) | bad_input(Text) | write_failed(Text) | no_advice(Text)

fn describe(disagreement: Disagreement) -> Text {
  sizes = "{disagreement.a_size} and {disagreement.b_size} limbs"
  "{disagreement.method.label()} and schoolbook give different products for operands of {sizes}"
}

fn print(text: Str) {
  io.write_stdout(text) catch e { fail Failure.write_failed("the output is incomplete: {e}") }
}

// The runs of all the reports that have been decoded so far.
spec fn decoded_runs() -> [Run] { saved.decode.calls.flat_map(call => call.result else []) }

fn load_runs(reports: [cli.File]) -> List<Run> {
  claim if fails { fails :bad_input(_) }

  // It decodes each report, and returns all of their runs and no others, once each.
  claim before io.read(path) {
    io.read.calls.size < reports.size and path == reports[io.read.calls.size].path()
  }

  claim before saved.decode(contents) { last io.read returned bytes and contents == bytes }
  claim if succeeds {
    saved.decode.calls.size == reports.size and runs.are_distinct(result)
  }

  claim if succeeds {
    every run in decoded_runs() { result.has(run) }
  }

  claim if succeeds {
    every run in result { decoded_runs().has(run) }
  }

  var all_runs = List<Run>()
  for file in reports {
    invariant identical(all_runs, decoded_runs())

    contents = io.read(file.path()) catch e { fail Failure.bad_input("{e}") }
    all_runs.append(saved.decode(contents) catch e {
      fail Failure.bad_input("{file.text()} isn't a saved report: {e}")
    })
  }

  saved.distinct_runs(all_runs)
}

// `inputs` are the reports that the runs came from.
fn save(all_runs: [Run], path: Path, inputs: [cli.File]) {
  // Two merges into the same input at once would lose the runs of one of them.
  for file in inputs {
    if io.is_same_file(file.path(), path) {
      fail Failure.bad_input("--save names one of the reports to merge")
    }
  }

  io.save(path, saved.encode(all_runs))
}

fn print_report(all_runs: [Run]) {
  proved require runs.are_distinct(all_runs)

  // What's printed is the report of all of these runs.
  claim print called
  claim before summary.summarize(summarized) { identical(summarized, all_runs) }
  claim before report.text(sizes) {
    last summary.summarize returned found and identical(sizes, found)
  }

  claim before print(printed) { last report.text returned made and printed == made }

  print(report.text(summary.summarize(all_runs)))
}

// Measuring takes a while, so a failed save still prints, and a closed pipe can't prevent the save.
fn save_and_print(all_runs: [Run], output: Path?, inputs: [cli.File] = []) {
  proved require runs.are_distinct(all_runs)
  claim before io.save(_, contents) { saved.decode(contents) == all_runs }
  claim if succeeds and output is not none { io.save returned _ }

  // It prints the report of these same runs, and nothing else.
  claim if not fails :bad_input(_) { print called }
  claim before print_report(reported) { identical(reported, all_runs) }
  claim never uses print except [print_report]

  if output is some(path) {
    save(all_runs, path, inputs) catch io.Error(e) {
      unsaved = "the report wasn't saved: {e}"
      print_report(all_runs) catch :write_failed(unprinted) {
        fail Failure.write_failed("{unsaved}, and {unprinted}")
      }

      fail Failure.write_failed(unsaved)
    }
  }

  print_report(all_runs)
}

fn run_measure(options: Measure) {
  seed = options.seed else Random.below(1 << 48)
  thresholds = options.thresholds.list()
  pace = timing.Options { time_per_case: options.time, rounds: options.rounds }
  rows = options.sizes.list()
      .map(size => measure.measure_size(size, thresholds, seed, pace)) catch found {
    fail Failure.disagreement("{describe(found)}, with --seed {seed}")
  }

  save_and_print([Run { seed, rows }], options.save?.path())
}

fn run_merge(reports: [cli.File], options: Merge) {
  claim before load_runs(files) { identical(files, reports) }
  claim before save_and_print(merged, _, _) {
    last load_runs returned loaded and identical(merged, loaded)
  }

  claim if succeeds and options.save is not none { io.save returned _ }

  // A failed save never keeps the report from being printed.
  claim if not fails :bad_input(_) { print called }

  save_and_print(load_runs(reports), options.save?.path(), reports)
}

// The advice could be wrong at a size that matters but wasn't measured.
fn check_measured(wanted: Counts, sizes: [SizeSummary]) {
  if wanted.first_uncovered(sizes.map(size => size.limbs)) is some(part) {
    fail Failure.bad_input("--sizes names {part}, which no report has")
  }
}

// Without its timings, there's no telling whether the threshold in use should change.
fn current_threshold(written: Str, judged: [Candidate]) -> Int {
  current = judged.first_where(candidate => candidate.threshold == written.to_int())
    else fail Failure.bad_input("--current {written} isn't one of the thresholds that were timed")

  if current.standing is :not_timed(limbs) {
    fail Failure.bad_input("--current {written} wasn't timed at {limbs} limbs")
  }

  current.threshold
}

fn print_definition(name: MacroName, sizes: [SizeSummary], judged: [Candidate], chosen: Advice) {
  // It prints the one line, unless there's no advice or the write fails.
  claim (fails :no_advice(_)) == (chosen is :nothing)
  claim if succeeds {
    chosen.advised() is some(threshold) and io.printed() == "#define {name} {threshold}\n".bytes
  }

  for line in recommend.warnings(sizes, judged, chosen) { io.print_error("karatsuba: {line}") }

  threshold = chosen.advised() else fail Failure.no_advice("no threshold can be recommended")
  print(recommend.definition(name, threshold))
}

spec fn is_sound(sizes: [SizeSummary], given: Advice) -> Bool {
  threshold = given.advised() else return true
  margin = if given is :keep(_) { 1.03 } else { 1.01 }
  candidates.is_safe(sizes, threshold)
    and advice.is_within(candidates.judge_all(sizes), threshold, margin)
}

// Returns the exit code.
fn run_recommend(reports: [cli.File], options: Recommend) -> u8 {
  // What's printed advises only a threshold that's safe, and is within 1%, or 3% if it's kept.
  claim before print(printed) {
    if options.define is some(name) {
      last advice.advise returned given
        and given.advised() is some(threshold)
        and printed == "#define {name} {threshold}\n"
    } else {
      last recommend.text returned made and printed == made
    }
  }

  claim before recommend.text(shown, _, _) {
    last summary.summarize returned found and identical(shown, found)
  }

  claim before recommend.text(shown, _, given) {
    last advice.advise returned made and given == made and is_sound(shown, given)
  }

  claim before print_definition(_, shown, _, given) {
    last summary.summarize returned found and identical(shown, found) and is_sound(shown, given)
  }

  // However long the others were, most runs never found that threshold slower where it splits.
  claim before print(_) {
    last summary.summarize(counted) returned found
      and last advice.advise returned given
      and if given.advised() is some(threshold) {
        every size in found {
          not Method.hybrid(threshold).splits(size.limbs)
            or not summary.most_runs_lost(counted, size.limbs, :hybrid(threshold))
        }
      }
  }

  // No part of --sizes is ignored: each names a size at which the thresholds were judged.
  claim before print(_) {
    if options.sizes is some(wanted) {
      last summary.summarize returned found and wanted.are_covered_by(found.map(size => size.limbs))
    }
  }

  claim if fails :bad_input(_) { print never called }
  claim if fails and not fails :write_failed(_) { io.printed() == [] }

  // With --define, the line is all that's printed, and the exit code is 0 once it is.
  claim if succeeds and options.define is some(name) {
    result == 0
      and last advice.advise returned given
      and given.advised() is some(threshold)
      and io.printed() == "#define {name} {threshold}\n".bytes
  }

  var all_runs = load_runs(reports)
  if options.sizes is some(wanted) { all_runs = all_runs.map(run => run.only(wanted)) }

  // Runs that differed only at other sizes are now the same run.
  sizes = summary.summarize(saved.distinct_runs(all_runs))
  if options.sizes is some(wanted) { check_measured(wanted, sizes) }

  judged = candidates.judge_all(sizes)
  current = options.current.map(written => current_threshold(written, judged))
  chosen = advice.advise(judged, current)
  if options.define is some(name) {
    print_definition(name, sizes, judged, chosen)
    return 0  // Even after a change, since the header now has the new threshold.
  }

  print(recommend.text(sizes, judged, chosen))
  match chosen {
    :use(_) | :keep(_) => 0
    :nothing => 4
    :change(_, _) => 5
  }
}

fn read_chunk(edit reader: io.Reader) -> List<u8>? {
  reader.next() catch e { fail Failure.bad_input("{e}") }
}

fn print_batch(edit line_number: Int, take batch: Batch) {
  var output = Output()
  for product in batch.products { product.add_line(edit output, print) }
  output.flush(print)
  line_number += batch.lines_read
  match batch.problem {
    some(:bad_line(bad)) => fail Failure.bad_input("line {line_number}: {bad.message}")
    some(:disagreement(found)) => fail Failure.disagreement("line {line_number}: {describe(found)}")
    none => {}
  }
}

fn run_verify(file: cli.FileOrDash, options: Verify) {
  thresholds = options.thresholds.list()
  reader = io.reader_or_stdin(file.path()) catch e { fail Failure.bad_input("{e}") }
  schedule.run_batches(reader, read_chunk, thresholds, print_batch)
}

// Returns the exit code.
fn run(command: Command) -> u8 {
  match command {
    :measure(options) => run_measure(options)
    :show(file) => print_report(load_runs([file]))
    :merge(reports, options) => run_merge(reports, options)
    :recommend(reports, options) => return run_recommend(reports, options)
    :compare(baseline, current) => print(compare.text(load_runs([baseline]), load_runs([current])))
    :verify(file, options) => run_verify(file, options)
  }

  0
}

// Prints the message on standard error, with any control characters escaped, and returns the code.
fn report_error(exit_code: u8, message: Str) -> u8 {
  io.report(exit_code, "karatsuba: {system.unquoted_line(message)}")
}

// The parser gives no options if it's asked for help, so this looks at the arguments themselves.
fn has_define_option() -> Bool {
  for argument in Env.args() {
    if argument == "--" { return false }
    if argument.cut('=').0 == "--define" { return true }
  }

  false
}

fn main() -> u8 {
  command = cli.read<Command>("karatsuba", reject_repeats: true, prints_help: false) catch e {
    // The help would end up in the header.
    if e.reason is :help and has_define_option() {
      return report_error(2, "--help can't be used with --define")
    }

    return cli.report(e)
  }

  run(command) catch failure {
    match failure {
      :disagreement(message) => report_error(1, message)
      :bad_input(message) => report_error(2, message)
      :write_failed(message) => report_error(3, message)
      :no_advice(message) => report_error(4, message)
    }
  }
}
