// The command, which reads routes and a history, and prints a report.
import cli
import io
import system
import ./fabs { Fab }
import ./notation
import ./report { Report }

// Replays a history of wafer lots, and says what each lot may do next and what it needs.
data Options {
  routes: cli.File,         // the routes, with their limits and rework loops
  history: cli.FileOrDash,  // the events in order of time, or - for standard input
  at: Moment?,              // report as of this time, and not that of the last event
}

Options is cli.Cli { routes as "ROUTES", history as "HISTORY", at as "--at TIME" }

data BadInput { message: Text }

fn load_routes(file: cli.File) -> Fab {
  text = io.read_text(file.path()) catch e { fail BadInput { message: "{e.unquoted()}" } }
  routes = notation.read_routes(text.trim_prefix("\u{feff}")) catch e {
    fail BadInput { message: "{file.text()}:{e.line_number}: {e.message}" }
  }

  var fab = Fab()
  for route in take routes {
    fab.add_route(route) catch e { fail BadInput { message: "{file.text()}: {e}" } }
  }

  fab
}

// The events after `at` are replayed too. Otherwise an earlier one that was out of order among them
// would be left out of the report unnoticed.
data Replay { fab: Fab, at: Moment?, report: Report? = none }

fn Replay.add_line(edit self, line: [u8]) {
  text = line.utf8() else fail BadInput { message: "the line isn't UTF-8" }
  read = notation.read_event(text) catch e { fail BadInput { message: e.message } }
  event = read else return
  if @report is none and @at is some(at) and event.at > at { @report = @report_at(at) }
  @fab.apply(event) catch e { fail BadInput { message: "lot {event.lot}: {e}" } }
}

fn Replay.finish(take self) -> Report {
  if @report is some(report) { return report }
  now = @at else @fab.latest else return Report { text: "No events\n", needs_engineer: false }
  @report_at(now)
}

fn Replay.report_at(self, now: Moment) -> Report {
  Report(@fab, now) catch _ {
    panic("the report is made before any later event is applied")
  }
}

fn run(options: Options) -> Report fails BadInput {
  var replay = Replay { fab: load_routes(options.routes), at: options.at }, line_number = 0
  io.reader_or_stdin(options.history.path()).each_line(line => {
    line_number += 1
    replay.add_line(line)
  }) catch e {
    fail match e {
      io.Error(error) => BadInput { message: "{error.unquoted()}" }
      BadInput(bad) => BadInput { message: "{options.history.text()}:{line_number}: {bad.message}" }
    }
  }

  replay.finish()
}

fn main() -> u8 {
  options = cli.read<Options>("wafer-lots") catch e { return cli.report(e) }
  report = run(options) catch e {
    return io.report(2, "wafer-lots: {system.unquoted_line(e.message)}")
  }

  io.write_stdout(report.text) catch e { return io.report(3, "wafer-lots: output was lost: {e}") }
  if report.needs_engineer { 1 } else { 0 }
}
