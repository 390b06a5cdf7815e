// The real main, on a simulated machine: its arguments, its files and its exit codes. The
// command_*.tests files run it too, each for one subject of the report.
import server/scenarios { CommandResult, run_command, start_command }

const example_routes: Str = embed "../examples/routes.txt"
const example_history: Str = embed "../examples/history.txt"
const example_report: Str = embed "../examples/report.txt"

fn with_files(files: [(Str, Str)], scene: fn()) {
  scenarios.run(main, autostart: false, files: files.map(file => (file.0, file.1.bytes)), scene)
}

fn with_example(scene: fn()) {
  with_files([("routes", example_routes), ("history", example_history)], scene)
}

// The routes are in the file `routes`, and the history comes from standard input.
fn expect_result(routes: Str, history: Str, at: Str?, expected: CommandResult) {
  command: Text = if at is some(time) { "routes - --at {time}" } else { "routes -" }
  with_files([("routes", routes)], () => {
    expect run_command(command, input: history) == expected
  })
}

pub fn expect_report(routes: Str, history: Str, exit_code: Int, stdout: Str, at: Str? = none) {
  expect_result(routes, history, at, CommandResult { exit_code, stdout })
}

pub fn expect_refusal(routes: Str, history: Str, message: Str, at: Str? = none) {
  expect_result(routes, history, at, refused(message))
}

fn refused(message: Str) -> CommandResult {
  CommandResult { exit_code: 2, stderr: "wafer-lots: {message}\n" }
}

test "the example is reported as of its last event" with scenarios {
  with_example(() => {
    expected = CommandResult { exit_code: 1, stdout: example_report }
    expect run_command("routes history") == expected
    expect run_command("routes -", input: example_history) == expected
  })
}

test "--at looks back or ahead, and counts the events at that very time" with scenarios {
  with_example(() => {
    before_split = run_command("routes history --at 2027-01-08T09:44:59Z")
    expect not before_split.stdout.contains("Lot A.1")
    expect run_command("routes history --at 2027-01-08T09:45:00Z").stdout.contains("Lot A.1")
    expect run_command("routes history --at 2027-01-08T09:30:00Z").exit_code == 0
    expect run_command("routes history --at 2027-01-08T15:00:00Z").stdout
      .contains("needs scrapping")
    expect run_command("routes history --at 2027-01-01T00:00:00Z")
      == CommandResult { stdout: "As of 2027-01-01T00:00:00Z\n" }
  })
}

const recoat_or_reclean = """
  route litho
    steps clean coat expose etch
    limit surface from clean to etch within 12h waivable 2h
    limit resist from coat to expose within 2h waivable 30m
    loop recoat via strip back-to coat until etch repairs resist allowed 1
    loop reclean back-to clean until etch repairs surface allowed 1
  """

test "--at may have an offset, and leaves out a later waiver" with scenarios {
  history = """
    2027-01-08T06:00:00Z A start litho W1 W2 W3
    2027-01-08T06:00:00Z A begin clean
    2027-01-08T06:30:00Z A finish clean
    2027-01-08T07:00:00Z A begin coat
    2027-01-08T07:30:00Z A finish coat
    2027-01-08T09:50:00Z A begin expose
    2027-01-08T10:20:00Z A finish expose
    2027-01-08T10:30:00Z A begin etch
    2027-01-08T11:00:00Z A finish etch
    2027-01-08T11:10:00Z A waive resist#1 20m W2
    2027-01-08T12:00:00Z A waive resist#1 20m W1 W3
    """
  stdout = """
    As of 2027-01-08T11:10:00Z

    Lot A on litho, at the end
      needs     a waiver
      deadline  none
      may       not move
      W1 W3: needs a waiver; 20m over in all
        resist#1: 20m over; waive up to 30m
      W2: good; 20m over in all
        resist#1: 20m over; waived up to 20m

    Moves that broke the rules
      2027-01-08T09:50:00Z A begin expose: W1 W2 W3 needed an engineer
      2027-01-08T10:30:00Z A begin etch: W1 W2 W3 needed an engineer

    """
  expect_report(recoat_or_reclean, history, 1, stdout, at: "2027-01-08T19:10:00+08:00")
}

test "an invalid waiver is refused, even after --at" with scenarios {
  history = """
    2027-01-08T06:00:00Z A start litho W1 W2 W3
    2027-01-08T06:00:00Z A begin clean
    2027-01-08T06:30:00Z A finish clean
    2027-01-08T07:00:00Z A begin coat
    2027-01-08T07:30:00Z A finish coat
    2027-01-08T09:50:00Z A waive resist#1 10m W1
    """
  message = "-:6: lot A: wafer W1 is already further over than the waiver goes"
  expect_refusal(recoat_or_reclean, history, message, at: "2027-01-08T08:00:00Z")
}

test "an event out of order is refused, even behind one that's after --at" with scenarios {
  with_example(() => {
    input = "{example_history}2027-01-08T08:00:00Z A hold late-entry\n"
    expect run_command("routes - --at 2027-01-08T09:00:00Z", input: input)
      == refused("-:22: lot A: it's before the last event, at 2027-01-08T14:10:00Z")
  })
}

test "bad input is refused with its place, and nothing is reported" with scenarios {
  with_example(() => {
    expect run_command("x history") == refused("x: no such file or folder")
    expect run_command("routes x") == refused("x: no such file or folder")
    expect run_command("history history") == refused("history:1: expected `route NAME`")
    expect run_command("routes -", input: "\nnow") == refused("-:2: expected `TIME LOT ACTION ...`")
    expect run_command("routes -", input: "{example_history}2027-01-09T00:00:00Z A begin etch")
      == refused("-:22: lot A: its next step is expose, not etch")
  })
}

test "two routes can't have one name" with scenarios {
  routes = "route r\nsteps a\nroute r\nsteps b\n"
  expect_refusal(routes, example_history, "routes: there's already a route r")
}

test "a history may be empty" with scenarios { expect_report(example_routes, "", 0, "No events\n") }

test "a history may have only comments and blank lines" with scenarios {
  routes = """
    route r
      steps clean coat expose
      limit resist from coat to expose within 2h
      loop recoat back-to coat repairs resist allowed 1
    """
  expect_report(routes, "# Nothing has been released yet.\n\n", 0, "No events\n")
}

test "both files may come from Windows" with scenarios {
  with_files([("routes", "\u{feff}route r\r\nsteps a\r\n")], () => {
    input = "\u{feff}2027-01-08T06:00:00Z A start r W1\r\n"
    expect run_command("routes -", input: input).stdout.contains("waiting for a\n")
  })
}

test "a history whose lines end in CR alone isn't taken for one long comment" with scenarios {
  history = "# Night shift\n{example_history}".replace("\n", "\r")
  message = "-:1: the line has a break inside it, such as a CR with no LF"
  expect_refusal(example_routes, history, message)
}

test "a note with no space after its # is refused, in either file" with scenarios {
  (routes, history) = ("route litho\n  steps clean coat", "2027-01-08T06:00:00Z A start litho W1")
  reason = "a comment needs a space after its #"
  expect_refusal("{routes}\n", "{history} #hot lot\n", "-:1: can't read #hot: {reason}")
  expect_refusal("{routes} #main flow\n", "{history}\n", "routes:2: can't read #main: {reason}")
}

test "a no-break or full-width space is refused, in either file" with scenarios {
  expect_refusal(
    "route litho\n  steps clean coat\n",
    "2027-01-08T06:00:00Z A start litho W1\u{a0}W2\n",
    "-:1: the line has the odd space U+00A0: use a plain one",
  )

  expect_refusal(
    "# litho\u{a0}line\nroute r\n  steps 洗浄\u{3000}etch # 工程\n",
    "2027-01-08T06:00:00Z A start r W1\n",
    "routes:3: the line has the odd space U+3000: use a plain one",
  )
}

test "lost output is reported" with scenarios {
  with_example(() => {
    process = start_command("routes history")
    process.close_output()
    expect process.wait_for_exit(1m) == 3
  })
}
