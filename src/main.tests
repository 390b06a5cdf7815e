// These tests run the real main on a simulated machine.
import server/scenarios { CommandResult, run_command, start_command }

const routes: Str = embed "../examples/routes.txt"
const history: Str = embed "../examples/history.txt"
const expected_report: Str = embed "../examples/report.txt"

const two_loops = """
  route litho
    steps clean coat expose etch
    limit surface from clean to etch within 12h
    limit prime from clean to coat within 1h waivable 30m
    limit resist from coat to expose within 2h waivable 30m
    loop recoat via strip back-to coat until etch repairs resist allowed 1
    loop reshoot back-to expose until etch allowed 1
  """

const five_limits = """
  route gate
    steps clean oxide nitride anneal poly cap
    limit to-cap from clean to cap within 20h
    limit to-poly from clean to poly within 12h
    limit to-anneal from clean to anneal within 8h
    limit to-nitride from clean to nitride within 5h
    limit to-oxide from clean to oxide within 2h
  """

const timed = """
  route litho
    steps clean coat expose develop inspect etch
    takes clean 30m coat 30m expose 1h develop 30m inspect 1h strip 2h
    limit surface from clean to etch within 12h waivable 2h
    limit resist from coat to expose within 2h waivable 30m
    limit image from expose to develop within 1h
    loop recoat via strip back-to coat until etch repairs resist,image allowed 1
  """

const timed_and_plain = """
  {timed}
  route plain
    steps wash bake
    limit damp from wash to bake within 10h
  """

const timed_gate = """
  route gate
    steps clean rinse dry oxide
    takes rinse 30m dry 1h brush 1h
    limit bare from clean to oxide within 3h
    limit wet from clean to dry within 2h waivable 10m
    limit tight from rinse to oxide within 1h
    loop reclean back-to clean until oxide repairs bare,wet,tight allowed 1
    loop scrub via brush back-to rinse until oxide repairs tight allowed 1
  """

const baked = """
  route litho
    steps clean coat bake expose develop inspect etch
    limit surface from clean to etch within 12h waivable 2h
    limit resist from coat to expose within 2h waivable 30m
    loop recoat via strip back-to coat until inspect repairs resist allowed 1
  """

const timed_baked = "{baked}\n  takes coat 30m bake 1h expose 30m strip 1h"

const too_slow = "{timed}\n  limit bare from strip to expose within 20m"

const rinsed = """
  route r
    steps coat clean etch
    limit resist from coat to clean within 1h
    loop recoat back-to coat until clean repairs resist allowed 1
    loop rinse via clean back-to etch allowed 1
  """

const recoated = """
  route r
    steps clean coat expose
    limit resist from coat to expose within 2h
    loop recoat back-to coat repairs resist allowed 2
  """

const redried = """
  route r
    steps clean coat
    takes dry 2h
    limit bare from strip to coat within 1h
    loop recoat via strip back-to coat allowed 1
    loop redry via dry back-to coat allowed 1
  """

const rebaked = """
  route r
    steps clean coat etch
    takes strip 1h30m dry 1h30m bake 1h40m
    limit bare from strip to coat within 1h waivable 30m
    limit surface from clean to etch within 3h
    loop recoat via strip back-to coat allowed 1
    loop redry via dry back-to coat allowed 1
    loop rebake via bake back-to coat allowed 1
  """

fn with_tool(scene: fn()) {
  files = [
    ("routes", routes),
    ("history", history),
    ("two-loops", two_loops),
    ("five-limits", five_limits),
    ("timed", timed),
    ("timed-and-plain", timed_and_plain),
    ("timed-gate", timed_gate),
    ("baked", baked),
    ("timed-baked", timed_baked),
    ("too-slow", too_slow),
    ("rinsed", rinsed),
    ("recoated", recoated),
    ("redried", redried),
    ("rebaked", rebaked),
    ("wide", "# litho\u{a0}line\nroute r\n  steps 洗浄\u{3000}etch # 工程\n"),
    ("windows", "\u{feff}route r\r\nsteps a\r\n"),
    ("plain", "route litho\n  steps clean coat\n"),
    ("noted", "route litho\n  steps clean coat #main flow\n"),
    ("misspelled", "route litho\n  takes coat 30m exposure 1h\n  steps coat expose\n"),
    ("twice", "route r\nsteps a\nroute r\nsteps b\n"),
  ]

  scenarios.run(main, autostart: false, files: files.map(x => (x.0, x.1.bytes)), scene)
}

fn expect_report(command: Str, input: Str, exit_code: Int, stdout: Str) {
  expected = CommandResult { exit_code, stdout }
  with_tool(() => { expect run_command(command, input: input) == expected })
}

fn refused(message: Str) -> CommandResult {
  CommandResult { exit_code: 2, stderr: "wafer-lots: {message}\n" }
}

test "the example is reported as of its last event" with scenarios {
  with_tool(() => {
    expected = CommandResult { exit_code: 1, stdout: expected_report }
    expect run_command("routes history") == expected
    expect run_command("routes -", input: history) == expected
  })
}

test "--at looks back or ahead, and counts the events at that very time" with scenarios {
  with_tool(() => {
    before_split = run_command("routes history --at 2027-01-08T09:44:59Z")
    expect not before_split.stdout.contains("Lot A.1")
    expect run_command("routes history --at 2027-01-08T09:45:00Z").stdout.contains("Lot A.1")
    expect run_command("routes history --at 2027-01-08T09:30:00Z").exit_code == 0
    expect run_command("routes history --at 2027-01-08T15:00:00Z").stdout
      .contains("needs scrapping")
    expect run_command("routes history --at 2027-01-01T00:00:00Z")
      == CommandResult { stdout: "As of 2027-01-01T00:00:00Z\n" }
  })
}

test "an event out of order is refused, even behind one that's after --at" with scenarios {
  with_tool(() => {
    input = "{history}2027-01-08T08:00:00Z A hold late-entry\n"
    expect run_command("routes - --at 2027-01-08T09:00:00Z", input: input)
      == refused("-:22: lot A: it's before the last event, at 2027-01-08T14:10:00Z")
  })
}

test "bad input is refused with its place, and nothing is reported" with scenarios {
  with_tool(() => {
    expect run_command("x history") == refused("x: no such file or folder")
    expect run_command("routes x") == refused("x: no such file or folder")
    expect run_command("history history") == refused("history:1: expected `route NAME`")
    expect run_command("twice history") == refused("twice: there's already a route r")
    expect run_command("routes -", input: "\nnow") == refused("-:2: expected `TIME LOT ACTION ...`")
    expect run_command("routes -", input: "{history}2027-01-09T00:00:00Z A begin etch")
      == refused("-:22: lot A: its next step is expose, not etch")
  })
}

test "a history may be empty, and files may come from Windows" with scenarios {
  with_tool(() => {
    expect run_command("routes -") == CommandResult { stdout: "No events\n" }
    input = "\u{feff}2027-01-08T06:00:00Z A start r W1\r\n"
    expect run_command("windows -", input: input).stdout.contains("waiting for a\n")
  })
}

test "a history whose lines end in CR alone isn't taken for one long comment" with scenarios {
  with_tool(() => {
    input = "# Night shift\n{history}".replace("\n", "\r")
    expect run_command("routes -", input: input)
      == refused("-:1: the line has a break inside it, such as a CR with no LF")
  })
}

test "lost output is reported" with scenarios {
  with_tool(() => {
    process = start_command("routes history")
    process.close_output()
    expect process.wait_for_exit(1m) == 3
  })
}

test "the wait after a rework's last step is timed afresh" with scenarios {
  input = """
    2027-01-08T06:00:00Z A start litho W1
    2027-01-08T06:00:00Z A begin clean
    2027-01-08T06:30:00Z A finish clean
    2027-01-08T07:40:00Z A waive prime#1 30m W1
    2027-01-08T07:40:00Z A begin coat
    2027-01-08T08:00:00Z A finish coat
    2027-01-08T11:00:00Z A rework recoat
    2027-01-08T11:00:00Z A begin strip
    2027-01-08T12:30:00Z A finish strip
    """
  stdout = """
    As of 2027-01-08T13:40:00Z

    Lot A on litho, waiting for coat
      needs     a waiver
      deadline  2027-01-08T13:30:00Z (10m ago)
      may       not move
      W1: needs a waiver; 1 x recoat; 1h20m over in all
        surface: begin etch by 2027-01-08T18:30:00Z (4h50m left)
        prime#1: 10m over; waived up to 30m
        resist#1: 1h over; repaired
        prime#2: 10m over and counting; waive up to 30m

    """
  expect_report("two-loops - --at 2027-01-08T13:40:00Z", input, 1, stdout)
}

test "a rework with no steps starts its clocks at once" with scenarios {
  input = """
    2027-01-08T06:00:00Z A start litho W1 #3
    2027-01-08T06:00:00Z A begin clean
    2027-01-08T06:30:00Z A finish clean
    2027-01-08T07:00:00Z A begin coat
    2027-01-08T08:00:00Z A finish coat
    2027-01-08T08:30:00Z A begin expose
    2027-01-08T09:00:00Z A finish expose
    2027-01-08T09:00:00Z A split B #3
    2027-01-08T09:20:00Z A rework reshoot
    2027-01-08T09:20:00Z B rework recoat
    """
  stdout = """
    As of 2027-01-08T11:20:00Z

    Lot A on litho, waiting for expose
      needs     nothing
      deadline  2027-01-08T11:20:00Z (0s left)
      may       begin expose, or rework recoat
      W1: good; 1 x reshoot
        surface: begin etch by 2027-01-08T18:30:00Z (7h10m left)
        resist: begin expose by 2027-01-08T11:20:00Z (0s left)

    Lot B on litho, waiting for strip
      needs     nothing
      deadline  2027-01-08T18:30:00Z (7h10m left)
      may       begin strip
      #3: good; 1 x recoat
        surface: begin etch by 2027-01-08T18:30:00Z (7h10m left)

    """
  expect_report("two-loops - --at 2027-01-08T11:20:00Z", input, 0, stdout)
}

test "a hold doesn't hide a breach's other reason" with scenarios {
  input = """
    2027-01-08T06:00:00Z A start litho W1 W2
    2027-01-08T06:00:00Z A begin clean
    2027-01-08T06:30:00Z A finish clean
    2027-01-08T07:00:00Z A begin coat
    2027-01-08T08:00:00Z A finish coat
    2027-01-08T08:10:00Z A hold spc
    2027-01-08T10:20:00Z A waive resist#1 30m W1
    2027-01-08T10:20:00Z A begin expose
    """
  stdout = """
    As of 2027-01-08T10:20:00Z

    Lot A on litho, in expose
      needs     a waiver
      deadline  2027-01-08T18:30:00Z (8h10m left)
      may       finish expose
      held for  spc
      W1: good; 20m over in all
        surface: begin etch by 2027-01-08T18:30:00Z (8h10m left)
        resist#1: 20m over; waived up to 30m
      W2: needs a waiver; 20m over in all
        surface: begin etch by 2027-01-08T18:30:00Z (8h10m left)
        resist#1: 20m over; waive up to 30m, or rework recoat

    Moves that broke the rules
      2027-01-08T10:20:00Z A begin expose: the lot was on hold; W2 needed an engineer

    """
  expect_report("two-loops -", input, 1, stdout)
}

test "a rework isn't blamed for a wafer that was lost already" with scenarios {
  input = """
    2027-01-08T06:00:00Z A start litho W1 W2
    2027-01-08T06:00:00Z A begin clean
    2027-01-08T06:30:00Z A finish clean
    2027-01-08T07:00:00Z A begin coat
    2027-01-08T08:00:00Z A finish coat
    2027-01-08T08:00:00Z A split B W2
    2027-01-08T08:10:00Z B rework recoat
    2027-01-08T08:10:00Z B begin strip
    2027-01-08T08:20:00Z B finish strip
    2027-01-08T08:20:00Z B begin coat
    2027-01-08T08:40:00Z B finish coat
    2027-01-08T08:40:00Z A merge B
    2027-01-08T09:00:00Z A hold spc
    2027-01-08T19:00:00Z A rework recoat
    """
  stdout = """
    As of 2027-01-08T19:00:00Z

    Lot A on litho, waiting for strip
      needs     scrapping
      deadline  2027-01-08T18:30:00Z (30m ago)
      may       not move
      held for  spc
      W1: needs scrapping; 1 x recoat; 9h30m over in all
        surface#1: 30m over and counting; no remedy
        resist#1: 9h over; repaired
      W2: needs scrapping; 2 x recoat; reworked too often; 8h50m over in all
        surface#1: 30m over and counting; no remedy
        resist#1: 8h20m over; repaired

    Moves that broke the rules
      2027-01-08T19:00:00Z A rework recoat: the lot was on hold; W2 had no reworks left; W1 already needed scrapping

    """
  expect_report("two-loops -", input, 1, stdout)
}

test "a note with no space after its # is refused, in either file" with scenarios {
  with_tool(() => {
    start = "2027-01-08T06:00:00Z A start litho W1"
    expect run_command("plain -", input: "{start} #hot lot\n")
      == refused("-:1: can't read #hot: a comment needs a space after its #")
    expect run_command("noted -", input: "{start}\n")
      == refused("noted:2: can't read #main: a comment needs a space after its #")
  })
}

test "all five of a wafer's clocks are listed" with scenarios {
  input = """
    2027-01-08T06:00:00Z A start gate W1
    2027-01-08T06:00:00Z A begin clean
    2027-01-08T06:30:00Z A finish clean
    """
  stdout = """
    As of 2027-01-08T06:30:00Z

    Lot A on gate, waiting for oxide
      needs     nothing
      deadline  2027-01-08T08:30:00Z (2h left)
      may       begin oxide
      W1: good
        to-cap: begin cap by 2027-01-09T02:30:00Z (20h left)
        to-poly: begin poly by 2027-01-08T18:30:00Z (12h left)
        to-anneal: begin anneal by 2027-01-08T14:30:00Z (8h left)
        to-nitride: begin nitride by 2027-01-08T11:30:00Z (5h left)
        to-oxide: begin oxide by 2027-01-08T08:30:00Z (2h left)

    """
  expect_report("five-limits -", input, 0, stdout)
}

test "a time for an unknown step is refused" with scenarios {
  with_tool(() => {
    expect run_command("misspelled -")
      == refused("misspelled:1: route litho: it has no step exposure")
  })
}

test "a route is refused if its steps can't be done within a limit" with scenarios {
  with_tool(() => {
    expect run_command("too-slow -")
      == refused("too-slow:1: route litho: the steps inside limit bare take longer than it allows")
  })
}

test "a merged lot is in its step until the later of its parts would be" with scenarios {
  input = """
    2027-01-08T06:00:00Z A start litho W1 W2 W3
    2027-01-08T06:00:00Z A begin clean
    2027-01-08T06:30:00Z A finish clean
    2027-01-08T14:00:00Z A split B W3
    2027-01-08T15:00:00Z A begin coat
    2027-01-08T15:10:00Z A finish coat
    2027-01-08T15:10:00Z B begin coat
    2027-01-08T15:20:00Z B finish coat
    2027-01-08T15:50:00Z A begin expose
    2027-01-08T16:10:00Z B begin expose
    2027-01-08T16:15:00Z A split C W2
    2027-01-08T16:20:00Z A merge B
    """
  stdout = """
    As of 2027-01-08T16:20:00Z

    Lot A on litho, in expose
      needs     nothing
      deadline  2027-01-08T18:30:00Z (2h10m left)
      start by  2027-01-08T17:00:00Z (40m left) for surface; in expose until 2027-01-08T17:10:00Z
      may       finish expose
      W1 W3: good
        surface: begin etch by 2027-01-08T18:30:00Z (2h10m left); at best 10m over

    Lot C on litho, in expose
      needs     nothing
      deadline  2027-01-08T18:30:00Z (2h10m left)
      start by  2027-01-08T17:00:00Z (40m left) for surface
      may       finish expose
      W2: good
        surface: begin etch by 2027-01-08T18:30:00Z (2h10m left)

    """
  expect_report("timed -", input, 0, stdout)
}

test "a waiver moves the start-by time, and the overrun at best is still the whole" with scenarios {
  input = """
    2027-01-08T06:00:00Z A start litho W1 W2
    2027-01-08T06:00:00Z A begin clean
    2027-01-08T06:30:00Z A finish clean
    2027-01-08T15:00:00Z A begin coat
    2027-01-08T15:30:00Z A finish coat
    2027-01-08T15:30:00Z A begin expose
    2027-01-08T16:30:00Z A finish expose
    2027-01-08T16:30:00Z A begin develop
    2027-01-08T17:00:00Z A finish develop
    2027-01-08T18:20:00Z A begin inspect
    2027-01-08T18:40:00Z A split B W2
    2027-01-08T18:40:00Z A waive surface#1 1h W1
    2027-01-08T18:50:00Z B waive surface#1 30m W2
    """
  stdout = """
    As of 2027-01-08T18:50:00Z

    Lot B on litho, in inspect
      needs     nothing
      deadline  2027-01-08T19:00:00Z (10m left)
      start by  2027-01-08T19:00:00Z (10m left) for surface; in inspect until 2027-01-08T19:20:00Z
      may       finish inspect
      W2: good; 20m over in all
        surface#1: 20m over and counting; waived up to 30m; begin etch by 2027-01-08T19:00:00Z (10m left); at best 50m over

    Lot A on litho, in inspect
      needs     nothing
      deadline  2027-01-08T19:30:00Z (40m left)
      start by  2027-01-08T19:30:00Z (40m left) for surface
      may       finish inspect
      W1: good; 20m over in all
        surface#1: 20m over and counting; waived up to 1h; begin etch by 2027-01-08T19:30:00Z (40m left)

    """
  expect_report("timed -", input, 0, stdout)
}

test "lots are listed by start-by time, which is the deadline on a route with no step times"
    with scenarios {
  input = """
    2027-01-08T06:00:00Z A start litho W1 W2
    2027-01-08T06:00:00Z A begin clean
    2027-01-08T06:00:00Z B start plain W3
    2027-01-08T06:00:00Z B begin wash
    2027-01-08T06:30:00Z A finish clean
    2027-01-08T06:30:00Z B finish wash
    2027-01-08T07:00:00Z C start litho W4
    """
  stdout = """
    As of 2027-01-08T15:30:00Z

    Lot A on litho, waiting for coat
      needs     nothing
      deadline  2027-01-08T18:30:00Z (3h left)
      start by  2027-01-08T15:30:00Z (0s left) for surface
      may       begin coat, or rework recoat
      if rework recoat: start by 2027-01-08T13:30:00Z (2h ago) for surface
      W1 W2: good
        surface: begin etch by 2027-01-08T18:30:00Z (3h left)

    Lot B on plain, waiting for bake
      needs     nothing
      deadline  2027-01-08T16:30:00Z (1h left)
      may       begin bake
      W3: good
        damp: begin bake by 2027-01-08T16:30:00Z (1h left)

    Lot C on litho, waiting for clean
      needs     nothing
      deadline  none
      start by  none
      may       begin clean
      W4: good

    """
  expect_report("timed-and-plain - --at 2027-01-08T15:30:00Z", input, 0, stdout)
}

test "a lot with time left may already be unable to meet its clock" with scenarios {
  input = """
    2027-01-08T06:00:00Z A start litho W1
    2027-01-08T06:00:00Z A begin clean
    2027-01-08T06:00:00Z B start litho W2
    2027-01-08T06:00:00Z B begin clean
    2027-01-08T06:30:00Z A finish clean
    2027-01-08T06:40:00Z B finish clean
    """
  stdout = """
    As of 2027-01-08T17:40:00Z

    Lot A on litho, waiting for coat
      needs     nothing
      deadline  2027-01-08T18:30:00Z (50m left)
      start by  2027-01-08T15:30:00Z (2h10m ago) for surface
      may       begin coat, or rework recoat
      if rework recoat: start by 2027-01-08T13:30:00Z (4h10m ago) for surface; too long to waive: surface
      W1: good
        surface: begin etch by 2027-01-08T18:30:00Z (50m left); at best 2h10m over, too long to waive

    Lot B on litho, waiting for coat
      needs     nothing
      deadline  2027-01-08T18:40:00Z (1h left)
      start by  2027-01-08T15:40:00Z (2h ago) for surface
      may       begin coat, or rework recoat
      if rework recoat: start by 2027-01-08T13:40:00Z (4h ago) for surface; too long to waive: surface
      W2: good
        surface: begin etch by 2027-01-08T18:40:00Z (1h left); at best 2h over

    """
  expect_report("timed - --at 2027-01-08T17:40:00Z", input, 0, stdout)
}

test "a lot on hold is told what a rework would mean" with scenarios {
  input = """
    2027-01-08T06:00:00Z A start litho W1 W2
    2027-01-08T06:00:00Z A begin clean
    2027-01-08T06:30:00Z A finish clean
    2027-01-08T07:00:00Z A begin coat
    2027-01-08T07:30:00Z A finish coat
    2027-01-08T10:30:00Z A split B W2
    2027-01-08T10:30:00Z B rework recoat
    2027-01-08T10:30:00Z A hold scanner-down
    """
  stdout = """
    As of 2027-01-08T11:00:00Z

    Lot A on litho, waiting for expose
      needs     rework
      deadline  2027-01-08T09:30:00Z (1h30m ago)
      start by  2027-01-08T09:30:00Z (1h30m ago) for resist
      may       not move
      if rework recoat: start by 2027-01-08T13:30:00Z (2h30m left) for surface
      held for  scanner-down
      W1: needs rework; 1h30m over in all
        surface: begin etch by 2027-01-08T18:30:00Z (7h30m left)
        resist#1: 1h30m over and counting; rework recoat

    Lot B on litho, waiting for strip
      needs     nothing
      deadline  2027-01-08T18:30:00Z (7h30m left)
      start by  2027-01-08T13:30:00Z (2h30m left) for surface
      may       begin strip
      W2: good; 1 x recoat; 1h over in all
        surface: begin etch by 2027-01-08T18:30:00Z (7h30m left)
        resist#1: 1h over; repaired

    """
  expect_report("timed - --at 2027-01-08T11:00:00Z", input, 1, stdout)
}

test "a rework may leave no deadline, or take several limits beyond a waiver" with scenarios {
  input = """
    2027-01-08T06:00:00Z A start gate W1 W2
    2027-01-08T06:00:00Z A begin clean
    2027-01-08T06:00:00Z A finish clean
    2027-01-08T06:00:00Z A split B W2
    2027-01-08T06:10:00Z B begin rinse
    """
  stdout = """
    As of 2027-01-08T07:00:00Z

    Lot A on gate, waiting for rinse
      needs     nothing
      deadline  2027-01-08T08:00:00Z (1h left)
      start by  2027-01-08T07:30:00Z (30m left) for bare
      may       begin rinse, or rework reclean, or rework scrub
      if rework reclean: no deadline
      if rework scrub: start by 2027-01-08T06:30:00Z (30m ago) for bare; too long to waive: bare wet
      W1: good
        bare: begin oxide by 2027-01-08T09:00:00Z (2h left)
        wet: begin dry by 2027-01-08T08:00:00Z (1h left)

    Lot B on gate, in rinse
      needs     nothing
      deadline  2027-01-08T08:00:00Z (1h left)
      start by  2027-01-08T08:00:00Z (1h left) for bare
      may       finish rinse
      W2: good
        bare: begin oxide by 2027-01-08T09:00:00Z (2h left)
        wet: begin dry by 2027-01-08T08:00:00Z (1h left)

    """
  expect_report("timed-gate - --at 2027-01-08T07:00:00Z", input, 0, stdout)
}

test "a cancelled step is waited for again, and starts no limit" with scenarios {
  input = """
    2027-01-08T06:00:00Z A start litho W1 W2
    2027-01-08T06:00:00Z A begin clean
    2027-01-08T06:30:00Z A finish clean
    2027-01-08T06:40:00Z A begin coat
    2027-01-08T06:50:00Z A cancel coat
    """
  stdout = """
    As of 2027-01-08T10:00:00Z

    Lot A on litho, waiting for coat
      needs     nothing
      deadline  2027-01-08T18:30:00Z (8h30m left)
      may       begin coat, or rework recoat
      W1 W2: good
        surface: begin etch by 2027-01-08T18:30:00Z (8h30m left)

    """
  expect_report("baked - --at 2027-01-08T10:00:00Z", input, 0, stdout)
}

test "a cancel on hold is no breach, and leaves the hold and the breach before it" with scenarios {
  input = """
    2027-01-08T06:00:00Z A start litho W1 W2
    2027-01-08T06:00:00Z A begin clean
    2027-01-08T06:30:00Z A finish clean
    2027-01-08T06:40:00Z A begin coat
    2027-01-08T07:10:00Z A finish coat
    2027-01-08T07:20:00Z A hold recipe
    2027-01-08T07:30:00Z A begin bake
    2027-01-08T07:40:00Z A cancel bake
    """
  stdout = """
    As of 2027-01-08T07:40:00Z

    Lot A on litho, waiting for bake
      needs     nothing
      deadline  2027-01-08T09:10:00Z (1h30m left)
      may       not move
      held for  recipe
      W1 W2: good
        surface: begin etch by 2027-01-08T18:30:00Z (10h50m left)
        resist: begin expose by 2027-01-08T09:10:00Z (1h30m left)

    Moves that broke the rules
      2027-01-08T07:30:00Z A begin bake: the lot was on hold

    """
  expect_report("baked -", input, 0, stdout)
}

test "each part of a lot that was split in a step cancels or finishes by itself" with scenarios {
  input = """
    2027-01-08T06:00:00Z A start litho W1 W2
    2027-01-08T06:00:00Z A begin clean
    2027-01-08T06:30:00Z A finish clean
    2027-01-08T06:40:00Z A begin coat
    2027-01-08T06:45:00Z A split B W2
    2027-01-08T06:50:00Z B cancel coat
    2027-01-08T07:10:00Z A finish coat
    2027-01-08T07:20:00Z B begin coat
    2027-01-08T07:50:00Z B finish coat
    """
  stdout = """
    As of 2027-01-08T07:50:00Z

    Lot A on litho, waiting for bake
      needs     nothing
      deadline  2027-01-08T09:10:00Z (1h20m left)
      may       begin bake, or rework recoat
      W1: good
        surface: begin etch by 2027-01-08T18:30:00Z (10h40m left)
        resist: begin expose by 2027-01-08T09:10:00Z (1h20m left)

    Lot B on litho, waiting for bake
      needs     nothing
      deadline  2027-01-08T09:50:00Z (2h left)
      may       begin bake, or rework recoat
      W2: good
        surface: begin etch by 2027-01-08T18:30:00Z (10h40m left)
        resist: begin expose by 2027-01-08T09:50:00Z (2h left)

    """
  expect_report("baked -", input, 0, stdout)
}

test "a cancelled rework step is next again, and the rework still counts" with scenarios {
  input = """
    2027-01-08T06:00:00Z A start litho W1 W2
    2027-01-08T06:00:00Z A begin clean
    2027-01-08T06:30:00Z A finish clean
    2027-01-08T06:40:00Z A begin coat
    2027-01-08T07:10:00Z A finish coat
    2027-01-08T07:20:00Z A rework recoat
    2027-01-08T07:30:00Z A begin strip
    2027-01-08T07:40:00Z A cancel strip
    """
  stdout = """
    As of 2027-01-08T07:40:00Z

    Lot A on litho, waiting for strip
      needs     nothing
      deadline  2027-01-08T18:30:00Z (10h50m left)
      may       begin strip
      W1 W2: good; 1 x recoat
        surface: begin etch by 2027-01-08T18:30:00Z (10h50m left)

    """
  expect_report("baked -", input, 0, stdout)
}

test "a cancel reopens the rework that its step closed" with scenarios {
  input = """
    2027-01-08T06:00:00Z A start litho W1 W2
    2027-01-08T06:00:00Z A begin clean
    2027-01-08T06:30:00Z A finish clean
    2027-01-08T06:40:00Z A begin coat
    2027-01-08T07:10:00Z A finish coat
    2027-01-08T07:10:00Z A begin bake
    2027-01-08T07:40:00Z A finish bake
    2027-01-08T07:50:00Z A begin expose
    2027-01-08T08:20:00Z A finish expose
    2027-01-08T08:20:00Z A begin develop
    2027-01-08T08:50:00Z A finish develop
    2027-01-08T09:00:00Z A begin inspect
    2027-01-08T09:10:00Z A cancel inspect
    """
  stdout = """
    As of 2027-01-08T09:10:00Z

    Lot A on litho, waiting for inspect
      needs     nothing
      deadline  2027-01-08T18:30:00Z (9h20m left)
      may       begin inspect, or rework recoat
      W1 W2: good
        surface: begin etch by 2027-01-08T18:30:00Z (9h20m left)

    """
  expect_report("baked -", input, 0, stdout)
}

test "a step that's begun again takes its time from the latest begin" with scenarios {
  input = """
    2027-01-08T06:00:00Z A start litho W1 W2
    2027-01-08T06:00:00Z A begin clean
    2027-01-08T06:30:00Z A finish clean
    2027-01-08T06:40:00Z A begin coat
    2027-01-08T07:10:00Z A finish coat
    2027-01-08T07:20:00Z A begin bake
    2027-01-08T07:30:00Z A cancel bake
    2027-01-08T08:20:00Z A begin bake
    """
  stdout = """
    As of 2027-01-08T08:20:00Z

    Lot A on litho, in bake
      needs     nothing
      deadline  2027-01-08T09:10:00Z (50m left)
      start by  2027-01-08T09:10:00Z (50m left) for resist; in bake until 2027-01-08T09:20:00Z
      may       finish bake
      W1 W2: good
        surface: begin etch by 2027-01-08T18:30:00Z (10h10m left)
        resist: begin expose by 2027-01-08T09:10:00Z (50m left); at best 10m over

    """
  expect_report("timed-baked -", input, 0, stdout)
}

test "a step that's finished can't be cancelled" with scenarios {
  input = """
    2027-01-08T06:00:00Z A start litho W1 W2
    2027-01-08T06:00:00Z A begin clean
    2027-01-08T06:30:00Z A finish clean
    2027-01-08T06:40:00Z A begin coat
    2027-01-08T07:10:00Z A finish coat
    2027-01-08T07:20:00Z A cancel coat
    """
  with_tool(() => {
    expect run_command("baked -", input: input) == refused("-:6: lot A: it isn't in step coat")
  })
}

test "a cancelled step can't be skipped" with scenarios {
  input = """
    2027-01-08T06:00:00Z A start litho W1 W2
    2027-01-08T06:00:00Z A begin clean
    2027-01-08T06:30:00Z A finish clean
    2027-01-08T06:40:00Z A begin coat
    2027-01-08T06:50:00Z A cancel coat
    2027-01-08T07:00:00Z A begin bake
    """
  with_tool(() => {
    expect run_command("baked -", input: input)
      == refused("-:6: lot A: its next step is coat, not bake")
  })
}

test "the clock that a cancelled step stopped runs on, with its place and its waiver"
    with scenarios {
  input = """
    2027-01-08T06:00:00Z A start litho W1 W2
    2027-01-08T06:00:00Z A begin clean
    2027-01-08T06:30:00Z A finish clean
    2027-01-08T07:40:00Z A begin coat
    2027-01-08T07:45:00Z A waive prime#1 30m W1
    2027-01-08T07:50:00Z A cancel coat
    """
  stdout = """
    As of 2027-01-08T07:50:00Z

    Lot A on litho, waiting for coat
      needs     a waiver
      deadline  2027-01-08T07:30:00Z (20m ago)
      may       rework recoat
      W1: good; 20m over in all
        surface: begin etch by 2027-01-08T18:30:00Z (10h40m left)
        prime#1: 20m over and counting; waived up to 30m; begin coat by 2027-01-08T08:00:00Z (10m left)
      W2: needs a waiver; 20m over in all
        surface: begin etch by 2027-01-08T18:30:00Z (10h40m left)
        prime#1: 20m over and counting; waive up to 30m

    Moves that broke the rules
      2027-01-08T07:40:00Z A begin coat: W1 W2 needed an engineer

    """
  expect_report("two-loops -", input, 1, stdout)
}

test "a cancel is refused if the step is a rework step for only some wafers" with scenarios {
  input = """
    2027-01-08T06:00:00Z A start r W1 W2
    2027-01-08T06:00:00Z A begin coat
    2027-01-08T06:10:00Z A finish coat
    2027-01-08T06:20:00Z A split B W2
    2027-01-08T06:20:00Z A begin clean
    2027-01-08T06:30:00Z A finish clean
    2027-01-08T06:40:00Z A rework rinse
    2027-01-08T06:50:00Z A begin clean
    2027-01-08T06:50:00Z B begin clean
    2027-01-08T06:55:00Z A merge B
    2027-01-08T07:20:00Z A cancel clean
    """
  with_tool(() => {
    expect run_command("rinsed -", input: input) == refused(
      "-:11: lot A: clean is a rework step for only some of its wafers, so split it first"
    )
  })
}

test "each part of such a lot gets its own reworks back from a cancel" with scenarios {
  input = """
    2027-01-08T06:00:00Z A start r W1 W2
    2027-01-08T06:00:00Z A begin coat
    2027-01-08T06:10:00Z A finish coat
    2027-01-08T06:20:00Z A split B W2
    2027-01-08T06:20:00Z A begin clean
    2027-01-08T06:30:00Z A finish clean
    2027-01-08T06:40:00Z A rework rinse
    2027-01-08T06:50:00Z A begin clean
    2027-01-08T06:50:00Z B begin clean
    2027-01-08T06:55:00Z A merge B
    2027-01-08T07:20:00Z A split B W2
    2027-01-08T07:20:00Z A cancel clean
    2027-01-08T07:20:00Z B cancel clean
    """
  stdout = """
    As of 2027-01-08T07:20:00Z

    Lot B on r, waiting for clean
      needs     rework
      deadline  2027-01-08T07:10:00Z (10m ago)
      may       rework recoat
      W2: needs rework; 10m over in all
        resist#1: 10m over and counting; rework recoat

    Lot A on r, waiting for clean
      needs     nothing
      deadline  none
      may       begin clean
      W1: good; 1 x rinse

    """
  expect_report("rinsed -", input, 1, stdout)
}

test "a rework that's recorded twice is refused" with scenarios {
  input = """
    2027-01-08T06:00:00Z A start r W1
    2027-01-08T06:00:00Z A begin clean
    2027-01-08T06:00:00Z A finish clean
    2027-01-08T06:00:00Z A begin coat
    2027-01-08T06:00:00Z A finish coat
    2027-01-08T06:10:00Z A rework recoat
    2027-01-08T06:10:00Z A rework recoat
    """
  with_tool(() => {
    expect run_command("recoated -", input: input)
      == refused("-:7: lot A: it has already taken loop recoat, and has finished no step since")
  })
}

test "a loop isn't offered again until a step is finished, or another wafer joins" with scenarios {
  input = """
    2027-01-08T06:00:00Z A start r W1 W2 W3 W4 W5
    2027-01-08T06:00:00Z A begin clean
    2027-01-08T06:00:00Z A finish clean
    2027-01-08T06:00:00Z A split E W5
    2027-01-08T06:00:00Z A begin coat
    2027-01-08T06:00:00Z A finish coat
    2027-01-08T06:10:00Z A rework recoat
    2027-01-08T06:10:00Z A split B W2
    2027-01-08T06:10:00Z A split C W3
    2027-01-08T06:10:00Z A split D W4
    2027-01-08T06:20:00Z B begin coat
    2027-01-08T06:20:00Z C begin coat
    2027-01-08T06:30:00Z B cancel coat
    2027-01-08T06:30:00Z C finish coat
    2027-01-08T06:30:00Z D merge E
    """
  stdout = """
    As of 2027-01-08T06:30:00Z

    Lot C on r, waiting for expose
      needs     nothing
      deadline  2027-01-08T08:30:00Z (2h left)
      may       begin expose, or rework recoat
      W3: good; 1 x recoat
        resist: begin expose by 2027-01-08T08:30:00Z (2h left)

    Lot A on r, waiting for coat
      needs     nothing
      deadline  none
      may       begin coat
      W1: good; 1 x recoat

    Lot B on r, waiting for coat
      needs     nothing
      deadline  none
      may       begin coat
      W2: good; 1 x recoat

    Lot D on r, waiting for coat
      needs     nothing
      deadline  none
      may       begin coat, or rework recoat
      W4: good; 1 x recoat
      W5: good

    """
  expect_report("recoated -", input, 0, stdout)
}

test "a rework is known to be too long for a clock that's yet to start" with scenarios {
  input = """
    2027-01-08T06:00:00Z A start r W1
    2027-01-08T06:00:00Z A begin clean
    2027-01-08T06:00:00Z A finish clean
    2027-01-08T06:00:00Z A begin coat
    2027-01-08T06:00:00Z A finish coat
    2027-01-08T06:00:00Z A rework recoat
    """
  stdout = """
    As of 2027-01-08T06:00:00Z

    Lot A on r, waiting for strip
      needs     nothing
      deadline  none
      start by  none
      may       begin strip, or rework redry
      if rework redry: no deadline; too long to waive: bare
      W1: good; 1 x recoat

    """
  expect_report("redried -", input, 0, stdout)
}

test "such limits are named with the running ones, unless a waiver would do" with scenarios {
  input = """
    2027-01-08T06:00:00Z A start r W1
    2027-01-08T06:00:00Z A begin clean
    2027-01-08T06:00:00Z A finish clean
    2027-01-08T06:00:00Z A begin coat
    2027-01-08T06:00:00Z A finish coat
    2027-01-08T06:00:00Z A rework recoat
    """
  stdout = """
    As of 2027-01-08T06:00:00Z

    Lot A on r, waiting for strip
      needs     nothing
      deadline  2027-01-08T09:00:00Z (3h left)
      start by  2027-01-08T07:30:00Z (1h30m left) for surface
      may       begin strip, or rework redry, or rework rebake
      if rework redry: start by 2027-01-08T06:00:00Z (0s left) for surface
      if rework rebake: start by 2027-01-08T05:50:00Z (10m ago) for surface; too long to waive: bare surface
      W1: good; 1 x recoat
        surface: begin etch by 2027-01-08T09:00:00Z (3h left)

    """
  expect_report("rebaked -", input, 0, stdout)
}

test "a no-break or full-width space is refused, in either file" with scenarios {
  with_tool(() => {
    expect run_command("plain -", input: "2027-01-08T06:00:00Z A start litho W1\u{a0}W2\n")
      == refused("-:1: the line has the odd space U+00A0: use a plain one")
    expect run_command("wide -", input: "2027-01-08T06:00:00Z A start r W1\n")
      == refused("wide:3: the line has the odd space U+3000: use a plain one")
  })
}
