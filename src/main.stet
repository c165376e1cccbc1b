// The command line, the files and the exit codes.
import cli
import io
import system
import extra/timing
import ./advice { Advice }
import ./compare
import ./contest
import ./counts { Counts }
import ./decision { Decision, Refusal }
import ./measure
import ./natural { Disagreement }
import ./output { Output }
import ./recommend { MacroName }
import ./report
import ./runs { Run }
import ./saved
import ./schedule
import ./summary
import ./verify { Batch }

// Finds the limb count at which Karatsuba multiplication starts to beat schoolbook.
type Command =
  | measure(Measure)  // time each threshold at each size
  | show(report: cli.File)  // print a saved report
  | merge(reports: Reports, Merge)  // print several saved reports as one
  | recommend(reports: Reports, Recommend)  // choose the threshold to put in your code
  | compare(baseline: cli.File, current: cli.File)  // compare the saved reports of two builds
  | verify(file: cli.FileOrDash, Verify)  // multiply the two numbers on each line, in hexadecimal

data Measure {
  sizes: Counts = default_sizes,            // operand sizes in limbs, as in 8,16,24 or 8..64:4
  thresholds: Counts = default_thresholds,  // the hybrid recurses on this many limbs or more
  time: TimePerCase = 100ms,                // how long to time each method at each size
  rounds: Rounds = 100,                     // how many rounds to divide that time into
  seed: Int?,                               // repeat the operands of a saved run
  save: cli.File?,                          // save the report
}

data Merge {
  save: cli.File?,  // save the merged report
}

// `current` is text, and not a number, so that a refusal can repeat what the user wrote. The parser
// would refuse a value such as 16x by itself, with a message that leaves the value out.
data Recommend {
  sizes: Counts?,      // only these sizes matter, as in 8,16,24 or 8..64:4
  current: Text?,      // the threshold that you use today, to be kept or changed
  define: MacroName?,  // print only a #define of NAME as the advised threshold
}

data Verify {
  thresholds: Counts = default_thresholds,  // thresholds to check, as in 16,24,32 or 8..48:8
}

type Reports = List<cli.File> where it.size > 0
type TimePerCase = Duration where it > 0s, "must be more than 0"
type Rounds = Int where it >= contest.min_rounds

const default_sizes = Counts.range(8, 64, 4)
const default_thresholds = Counts.range(8, 48, 8)

Command is cli.Cli

Measure is cli.Cli {
  sizes as "-s --sizes COUNTS", thresholds as "-t --thresholds COUNTS"
}

Merge is cli.Cli

Recommend is cli.Cli {
  sizes as "-s --sizes COUNTS", current as "--current N", define as "--define NAME"
}

Verify is cli.Cli { thresholds as "-t --thresholds COUNTS" }

// The ways that a run can fail. Each one holds the message for the user.
type Failure = disagreement(Text) | bad_input(Text) | write_failed(Text)

fn describe(disagreement: Disagreement) -> Text {
  sizes = "{disagreement.a_size} and {disagreement.b_size} limbs"
  "{disagreement.method.label()} and schoolbook give different products for operands of {sizes}"
}

fn print(text: Str) {
  io.write_stdout(text) catch e { fail Failure.write_failed("the output is incomplete: {e}") }
}

// The runs of all the reports that have been decoded so far.
spec fn decoded_runs() -> [Run] { saved.decode.calls.flat_map(call => call.result else []) }

fn load_runs(reports: [cli.File]) -> List<Run> {
  claim if fails { fails :bad_input(_) }

  // It decodes each report, and returns all of their runs and no others, once each.
  claim before io.read(path) {
    io.read.calls.size < reports.size and path == reports[io.read.calls.size].path()
  }

  claim before saved.decode(contents) { last io.read returned bytes and contents == bytes }
  claim if succeeds {
    saved.decode.calls.size == reports.size and runs.are_distinct(result)
  }

  claim if succeeds {
    every run in decoded_runs() { result.has(run) }
  }

  claim if succeeds {
    every run in result { decoded_runs().has(run) }
  }

  var all_runs = List<Run>()
  for file in reports {
    invariant identical(all_runs, decoded_runs())

    contents = io.read(file.path()) catch e { fail Failure.bad_input("{e}") }
    all_runs.append(saved.decode(contents) catch e {
      fail Failure.bad_input("{file.text()} isn't a saved report: {e}")
    })
  }

  runs.distinct(all_runs)
}

// `inputs` are the reports that the runs came from.
fn save(all_runs: [Run], path: Path, inputs: [cli.File]) {
  // Two merges into the same input at once would lose the runs of one of them.
  for file in inputs {
    if io.is_same_file(file.path(), path) {
      fail Failure.bad_input("--save names one of the reports to merge")
    }
  }

  io.save(path, saved.encode(all_runs))
}

fn print_report(all_runs: [Run]) {
  proved require runs.are_distinct(all_runs)

  // What's printed is the report of all of these runs.
  claim print called
  claim before summary.summarize(summarized) { identical(summarized, all_runs) }
  claim before report.text(sizes) {
    last summary.summarize returned found and identical(sizes, found)
  }

  claim before print(printed) { last report.text returned made and printed == made }

  print(report.text(summary.summarize(all_runs)))
}

// Measuring takes a while, so a failed save still prints, and a closed pipe can't prevent the save.
fn save_and_print(all_runs: [Run], output: Path?, inputs: [cli.File] = []) {
  proved require runs.are_distinct(all_runs)
  claim before io.save(_, contents) { saved.decode(contents) == all_runs }
  claim if succeeds and output is not none { io.save returned _ }

  // It prints the report of these same runs, and nothing else.
  claim if not fails :bad_input(_) { print called }
  claim before print_report(reported) { identical(reported, all_runs) }
  claim never uses print except [print_report]

  if output is some(path) {
    save(all_runs, path, inputs) catch io.Error(e) {
      unsaved = "the report wasn't saved: {e}"
      print_report(all_runs) catch :write_failed(unprinted) {
        fail Failure.write_failed("{unsaved}, and {unprinted}")
      }

      fail Failure.write_failed(unsaved)
    }
  }

  print_report(all_runs)
}

fn run_measure(options: Measure) {
  seed = options.seed else Random.below(1 << 48)
  thresholds = options.thresholds.list()
  pace = timing.Options { time_per_case: options.time, rounds: options.rounds }
  rows = options.sizes.list()
      .map(size => measure.measure_size(size, thresholds, seed, pace)) catch found {
    fail Failure.disagreement("{describe(found)}, with --seed {seed}")
  }

  save_and_print([Run { seed, rows }], options.save?.path())
}

fn run_merge(reports: [cli.File], options: Merge) {
  claim before load_runs(files) { identical(files, reports) }
  claim before save_and_print(merged, _, _) {
    last load_runs returned loaded and identical(merged, loaded)
  }

  claim if succeeds and options.save is not none { io.save returned _ }

  // A failed save never keeps the report from being printed.
  claim if not fails :bad_input(_) { print called }

  save_and_print(load_runs(reports), options.save?.path(), reports)
}

// Standard output gets the header's line or nothing, so all else goes to standard error.
fn print_definition(name: MacroName, decided: Decision) {
  for line in recommend.warnings(decided) { io.print_error("karatsuba: {line}") }

  match decided.chosen.advised() {
    some(threshold) => print(recommend.definition(name, threshold))
    none => log_error("no threshold can be recommended")
  }
}

// With --define a change is a success, since the header now has the new threshold.
table exit_code_for(chosen: Advice, is_header: Bool) -> u8 {
  :nothing      | _     => 4
  :change(_, _) | false => 5
  _             | _     => 0
}

// Returns the exit code. Whether the advice is sound is claimed by `decide`.
fn run_recommend(reports: [cli.File], options: Recommend) -> u8 {
  // It prints only what was decided for the sizes that were asked for.
  claim before print(printed) {
    last decision.decide(_, wanted, _) returned decided
      and identical(wanted, options.sizes)
      and if options.define is some(name) {
        decided.chosen is not :nothing and printed == header_for(name, decided.chosen)
      } else {
        last recommend.text(shown) returned made and identical(shown, decided) and printed == made
      }
  }

  claim if fails and not fails :write_failed(_) { print never called and io.printed() == [] }

  // With --define, the header is printed once, and the exit code says whether it has its line.
  claim if succeeds and options.define is some(name) {
    last decision.decide returned decided
      and io.printed() == header_for(name, decided.chosen).bytes
      and result == if decided.chosen is :nothing { 4 } else { 0 }
  }

  decided = decision.decide(load_runs(reports), options.sizes, options.current) catch Refusal(e) {
    fail Failure.bad_input(e.message)
  }

  match options.define {
    some(name) => print_definition(name, decided)
    none => print(recommend.text(decided))
  }

  exit_code_for(decided.chosen, options.define is not none)
}

spec fn header_for(name: MacroName, chosen: Advice) -> Text {
  if chosen.advised() is some(threshold) { "#define {name} {threshold}\n" } else { "" }
}

fn read_chunk(edit reader: io.Reader) -> List<u8>? {
  reader.next() catch e { fail Failure.bad_input("{e}") }
}

fn print_batch(edit line_number: Int, take batch: Batch) {
  var output = Output()
  for product in batch.products { product.add_line(edit output, print) }
  output.flush(print)
  line_number += batch.lines_read
  match batch.problem {
    some(:bad_line(bad)) => fail Failure.bad_input("line {line_number}: {bad.message}")
    some(:disagreement(found)) => fail Failure.disagreement("line {line_number}: {describe(found)}")
    none => {}
  }
}

fn run_verify(file: cli.FileOrDash, options: Verify) {
  thresholds = options.thresholds.list()
  reader = io.reader_or_stdin(file.path()) catch e { fail Failure.bad_input("{e}") }
  schedule.run_batches(reader, read_chunk, thresholds, print_batch)
}

// Returns the exit code.
fn run(command: Command) -> u8 {
  match command {
    :measure(options) => run_measure(options)
    :show(file) => print_report(load_runs([file]))
    :merge(reports, options) => run_merge(reports, options)
    :recommend(reports, options) => return run_recommend(reports, options)
    :compare(baseline, current) => print(compare.text(load_runs([baseline]), load_runs([current])))
    :verify(file, options) => run_verify(file, options)
  }

  0
}

// Prints the message on standard error, with any control characters escaped.
fn log_error(message: Str) { Log.line("karatsuba: {system.unquoted_line(message)}") }

fn report_error(exit_code: u8, message: Str) -> u8 {
  log_error(message)
  exit_code
}

// The parser gives no options if it's asked for help, so this looks at the arguments themselves.
fn has_define_option() -> Bool {
  for argument in Env.args() {
    if argument == "--" { return false }
    if argument.cut('=').0 == "--define" { return true }
  }

  false
}

fn main() -> u8 {
  command = cli.read<Command>("karatsuba", reject_repeats: true, prints_help: false) catch e {
    // The help would end up in the header.
    if e.reason is :help and has_define_option() {
      return report_error(2, "--help can't be used with --define")
    }

    return cli.report(e)
  }

  run(command) catch failure {
    match failure {
      :disagreement(message) => report_error(1, message)
      :bad_input(message) => report_error(2, message)
      :write_failed(message) => report_error(3, message)
    }
  }
}
