// These tests run the real main on a simulated machine.
import server/scenarios { CommandResult, run_command, start_command }

const routes: Str = embed "../examples/routes.txt"
const history: Str = embed "../examples/history.txt"
const expected_report: Str = embed "../examples/report.txt"

fn with_tool(scene: fn()) {
  files = [
    ("routes", routes),
    ("history", history),
    ("windows", "\u{feff}route r\r\nsteps a\r\n"),
    ("twice", "route r\nsteps a\nroute r\nsteps b\n"),
  ]

  scenarios.run(main, autostart: false, files: files.map(x => (x.0, x.1.bytes)), scene)
}

fn refused(message: Str) -> CommandResult {
  CommandResult { exit_code: 2, stderr: "wafer-lots: {message}\n" }
}

test "the example is reported as of its last event" with scenarios {
  with_tool(() => {
    expected = CommandResult { exit_code: 1, stdout: expected_report }
    expect run_command("routes history") == expected
    expect run_command("routes -", input: history) == expected
  })
}

test "--at looks back or ahead, and counts the events at that very time" with scenarios {
  with_tool(() => {
    before_split = run_command("routes history --at 2027-01-08T09:44:59Z")
    expect not before_split.stdout.contains("Lot A.1")
    expect run_command("routes history --at 2027-01-08T09:45:00Z").stdout.contains("Lot A.1")
    expect run_command("routes history --at 2027-01-08T09:30:00Z").exit_code == 0
    expect run_command("routes history --at 2027-01-08T15:00:00Z").stdout
      .contains("needs scrapping")
    expect run_command("routes history --at 2027-01-01T00:00:00Z")
      == CommandResult { stdout: "As of 2027-01-01T00:00:00Z\n" }
  })
}

test "an event out of order is refused, even behind one that's after --at" with scenarios {
  with_tool(() => {
    input = "{history}2027-01-08T08:00:00Z A hold late-entry\n"
    expect run_command("routes - --at 2027-01-08T09:00:00Z", input: input)
      == refused("-:22: lot A: it's before the last event, at 2027-01-08T14:10:00Z")
  })
}

test "bad input is refused with its place, and nothing is reported" with scenarios {
  with_tool(() => {
    expect run_command("x history") == refused("x: no such file or folder")
    expect run_command("routes x") == refused("x: no such file or folder")
    expect run_command("history history") == refused("history:1: expected `route NAME`")
    expect run_command("twice history") == refused("twice: there's already a route r")
    expect run_command("routes -", input: "\nnow") == refused("-:2: expected `TIME LOT ACTION ...`")
    expect run_command("routes -", input: "{history}2027-01-09T00:00:00Z A begin etch")
      == refused("-:22: lot A: its next step is expose, not etch")
  })
}

test "a history may be empty, and files may come from Windows" with scenarios {
  with_tool(() => {
    expect run_command("routes -") == CommandResult { stdout: "No events\n" }
    input = "\u{feff}2027-01-08T06:00:00Z A start r W1\r\n"
    expect run_command("windows -", input: input).stdout.contains("waiting for a\n")
  })
}

test "a history whose lines end in CR alone isn't taken for one long comment" with scenarios {
  with_tool(() => {
    input = "# Night shift\n{history}".replace("\n", "\r")
    expect run_command("routes -", input: input)
      == refused("-:1: the line has a break inside it, such as a CR with no LF")
  })
}

test "lost output is reported" with scenarios {
  with_tool(() => {
    process = start_command("routes history")
    process.close_output()
    expect process.wait_for_exit(1m) == 3
  })
}
