// slip FILE [--delay NAME=MINUTES]... [--no-compare]
// slip FILE --progress FILE
//
// Reads a timeline, chooses its waits, and prints how far each activity can slip, and how
// delays spread compared with the old Python module. Given the progress so far, it forecasts the
// rest of the day instead.
import cli
import io
import system
import ./comparison
import ./delays { Delay }
import ./forecast
import ./forecast_tables
import ./latest_ends
import ./network { Network }
import ./old_module
import ./plan { Plan }
import ./progress_file
import ./remaining_waits
import ./report
import ./threading
import ./timeline { Timeline }
import ./timeline_file
import ./trouble

// Chooses which activities have to wait for which, so that a timeline can slip.
data Options {
  file: cli.FileOrDash,       // the timeline, as JSON, or - for standard input
  delays: List<Text>,         // try starting this activity late, in place of the usual samples
  no_compare: Bool,           // leave out the old module, which is slow on a long timeline
  progress: cli.FileOrDash?,  // forecast from this progress, as JSON, in place of the report
}
  where progress is none or delays.is_empty(), "--delay can't be used with --progress",
    not (progress is some(other) and other.path() is none and file.path() is none),
    "only one file can be -"

Options is cli.Cli {
  file as "FILE", delays as "--delay NAME=MINUTES", progress as "--progress FILE"
}

data Failure { exit_code: u8, message: Text }

fn choose_delays(timeline: Timeline, asked: [Text]) -> List<Delay> {
  if asked.is_empty() { return delays.samples(timeline) }
  asked.map(text => delays.parse(timeline, text)) catch e {
    fail Failure { exit_code: 2, message: e.message }
  }
}

fn ask_old_module(threaded: Network) -> Network {
  frozen = old_module.frozen_network(threaded.timeline) catch e {
    fail old_module_failure(e.reason)
  }

  if not comparison.check_as_loose(threaded, frozen) {
    fail old_module_failure("it lets an activity go ahead of an earlier user of its equipment")
  }

  frozen
}

fn old_module_failure(reason: Str) -> Failure {
  Failure { exit_code: 3, message: "the old module failed, which --no-compare avoids: {reason}" }
}

fn read_file(file: cli.FileOrDash) -> List<u8> {
  io.reader_or_stdin(file.path()).read_all() catch e {
    fail Failure { exit_code: 2, message: "{e}" }
  }
}

fn parse_timeline(source: [u8]) -> Timeline {
  timeline_file.parse(source) catch e { fail Failure { exit_code: 1, message: e.message } }
}

fn choose_waits(timeline: Timeline) -> Plan {
  threading.make_plan(timeline) catch overload {
    fail Failure { exit_code: 1, message: overload.message(timeline) }
  }
}

fn print(tables: Str) {
  io.write_stdout(tables) catch e {
    fail Failure { exit_code: 3, message: "the output is incomplete: {e}" }
  }
}

fn print_report(source: [u8], options: Options) {
  timeline = parse_timeline(source)
  samples = choose_delays(timeline, options.delays)
  plan = choose_waits(timeline)
  frozen = if options.no_compare { none } else { some(ask_old_module(plan.network)) }
  print(report.full(plan, frozen, samples))
}

// Returns the exit code, which is 4 if there's trouble.
fn print_forecast(source: [u8], progress_source: [u8]) -> u8 {
  claim never uses old_module.OldModule

  timeline = parse_timeline(source)
  progress = progress_file.parse(progress_source, timeline) catch e {
    fail Failure { exit_code: 1, message: "--progress: {e.message}" }
  }

  remaining = remaining_waits.find(choose_waits(timeline), progress)
  outlooks = forecast.make_forecast(remaining) catch refusal {
    fail Failure { exit_code: 1, message: "--progress: {refusal.message(timeline)}" }
  }

  ends = latest_ends.work_back(remaining, outlooks)
  troubles = trouble.find(outlooks, timeline.horizon)
  print(forecast_tables.full(remaining, outlooks, ends, troubles))
  if troubles.is_empty() { 0 } else { 4 }
}

fn run(options: Options) -> u8 {
  source = read_file(options.file)
  if options.progress is some(file) { return print_forecast(source, read_file(file)) }

  print_report(source, options)
  0
}

// std/cli says that an option's `-` is for input or output, but no option here names an output.
fn print_help(help: [LogLine]) {
  for line in help {
    Console.print(line.unquoted().replace("standard input or output", "standard input"))
  }
}

fn main() -> u8 {
  options = cli.read<Options>("slip", reject_repeats: true, prints_help: false) catch e {
    if e.reason is not :help { return cli.report(e) }
    print_help(e.help)
    return 0
  }

  run(options) catch failure {
    io.report(failure.exit_code, "slip: {system.unquoted_line(failure.message)}")
  }
}
