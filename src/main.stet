// slip FILE [--delay NAME=MINUTES]...
//
// Reads a timeline, chooses its waits, and prints how far each activity can slip.
import cli
import io
import system
import ./delays { Delay }
import ./report
import ./threading
import ./timeline { Timeline }
import ./timeline_file

// Chooses which activities have to wait for which, so that a timeline can slip.
data Options {
  file: cli.FileOrDash,  // the timeline, as JSON, or - for standard input
  delays: List<Text>,    // try starting this activity late, in place of the usual samples
}

Options is cli.Cli { file as "FILE", delays as "--delay NAME=MINUTES" }

data Failure { exit_code: u8, message: Text }

fn choose_delays(timeline: Timeline, asked: [Text]) -> List<Delay> {
  if asked.is_empty() { return delays.samples(timeline) }
  asked.map(text => delays.parse(timeline, text)) catch e {
    fail Failure { exit_code: 2, message: e.message }
  }
}

fn run(options: Options) {
  source = io.reader_or_stdin(options.file.path()).read_all() catch e {
    fail Failure { exit_code: 2, message: "{e}" }
  }

  timeline = timeline_file.parse(source) catch e {
    fail Failure { exit_code: 1, message: e.message }
  }

  samples = choose_delays(timeline, options.delays)
  plan = threading.make_plan(timeline) catch overload {
    fail Failure { exit_code: 1, message: report.overload_message(timeline, overload) }
  }

  tables = [
    report.windows_table(plan.network),
    report.threads_table(plan),
    report.delays_table(plan.network, samples),
  ]
  io.write_stdout(tables.join("\n")) catch e {
    fail Failure { exit_code: 3, message: "the output is incomplete: {e}" }
  }
}

fn main() -> u8 {
  options = cli.read<Options>("slip") catch e { return cli.report(e) }
  run(options) catch failure {
    return io.report(failure.exit_code, "slip: {system.unquoted_line(failure.message)}")
  }

  0
}
