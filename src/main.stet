// slip FILE [--delay NAME=MINUTES]... [--no-compare]
//
// Reads a timeline, chooses its waits, and prints how far each activity can slip, and how
// delays spread compared with the old Python module.
import cli
import io
import system
import ./comparison
import ./delays { Delay }
import ./network { Network }
import ./old_module
import ./report
import ./threading
import ./timeline { Timeline }
import ./timeline_file

// Chooses which activities have to wait for which, so that a timeline can slip.
data Options {
  file: cli.FileOrDash,  // the timeline, as JSON, or - for standard input
  delays: List<Text>,    // try starting this activity late, in place of the usual samples
  no_compare: Bool,      // leave out the old module, which is slow on a long timeline
}

Options is cli.Cli { file as "FILE", delays as "--delay NAME=MINUTES" }

data Failure { exit_code: u8, message: Text }

fn choose_delays(timeline: Timeline, asked: [Text]) -> List<Delay> {
  if asked.is_empty() { return delays.samples(timeline) }
  asked.map(text => delays.parse(timeline, text)) catch e {
    fail Failure { exit_code: 2, message: e.message }
  }
}

fn ask_old_module(threaded: Network) -> Network {
  frozen = old_module.frozen_network(threaded.timeline) catch e {
    fail old_module_failure(e.reason)
  }

  if not comparison.check_as_loose(threaded, frozen) {
    fail old_module_failure("it lets an activity go ahead of an earlier user of its equipment")
  }

  frozen
}

fn old_module_failure(reason: Str) -> Failure {
  Failure { exit_code: 3, message: "the old module failed, which --no-compare avoids: {reason}" }
}

fn run(options: Options) {
  source = io.reader_or_stdin(options.file.path()).read_all() catch e {
    fail Failure { exit_code: 2, message: "{e}" }
  }

  timeline = timeline_file.parse(source) catch e {
    fail Failure { exit_code: 1, message: e.message }
  }

  samples = choose_delays(timeline, options.delays)
  plan = threading.make_plan(timeline) catch overload {
    fail Failure { exit_code: 1, message: report.overload_message(timeline, overload) }
  }

  frozen = if options.no_compare { none } else { some(ask_old_module(plan.network)) }
  io.write_stdout(report.full(plan, frozen, samples)) catch e {
    fail Failure { exit_code: 3, message: "the output is incomplete: {e}" }
  }
}

fn main() -> u8 {
  options = cli.read<Options>("slip") catch e { return cli.report(e) }
  run(options) catch failure {
    return io.report(failure.exit_code, "slip: {system.unquoted_line(failure.message)}")
  }

  0
}
