// What step times add to the command's report, and which it refuses.
import server/scenarios
import ./main { expect_refusal, expect_report }

const litho = """
  route litho
    steps clean coat expose develop inspect etch
    takes clean 30m coat 30m expose 1h develop 30m inspect 1h strip 2h
    limit surface from clean to etch within 12h waivable 2h
    limit resist from coat to expose within 2h waivable 30m
    limit image from expose to develop within 1h
    loop recoat via strip back-to coat until etch repairs resist,image allowed 1
  """

test "a time for an unknown step is refused" with scenarios {
  routes = "route litho\n  takes coat 30m exposure 1h\n  steps coat expose\n"
  expect_refusal(routes, "", "routes:1: route litho: it has no step exposure")
}

test "a route is refused if its steps can't be done within a limit" with scenarios {
  routes = "{litho}\n  limit bare from strip to expose within 20m"
  message = "routes:1: route litho: the steps inside limit bare take longer than it allows"
  expect_refusal(routes, "", message)
}

test "a merged lot is in its step until the later of its parts would be" with scenarios {
  history = """
    2027-01-08T06:00:00Z A start litho W1 W2 W3
    2027-01-08T06:00:00Z A begin clean
    2027-01-08T06:30:00Z A finish clean
    2027-01-08T14:00:00Z A split B W3
    2027-01-08T15:00:00Z A begin coat
    2027-01-08T15:10:00Z A finish coat
    2027-01-08T15:10:00Z B begin coat
    2027-01-08T15:20:00Z B finish coat
    2027-01-08T15:50:00Z A begin expose
    2027-01-08T16:10:00Z B begin expose
    2027-01-08T16:15:00Z A split C W2
    2027-01-08T16:20:00Z A merge B
    """
  stdout = """
    As of 2027-01-08T16:20:00Z

    Lot A on litho, in expose
      needs     nothing
      deadline  2027-01-08T18:30:00Z (2h10m left)
      start by  2027-01-08T17:00:00Z (40m left) for surface; in expose until 2027-01-08T17:10:00Z
      may       finish expose
      W1 W3: good
        surface: begin etch by 2027-01-08T18:30:00Z (2h10m left); at best 10m over

    Lot C on litho, in expose
      needs     nothing
      deadline  2027-01-08T18:30:00Z (2h10m left)
      start by  2027-01-08T17:00:00Z (40m left) for surface
      may       finish expose
      W2: good
        surface: begin etch by 2027-01-08T18:30:00Z (2h10m left)

    """
  expect_report(litho, history, 0, stdout)
}

test "a waiver moves the start-by time, and the overrun at best is still the whole" with scenarios {
  history = """
    2027-01-08T06:00:00Z A start litho W1 W2
    2027-01-08T06:00:00Z A begin clean
    2027-01-08T06:30:00Z A finish clean
    2027-01-08T15:00:00Z A begin coat
    2027-01-08T15:30:00Z A finish coat
    2027-01-08T15:30:00Z A begin expose
    2027-01-08T16:30:00Z A finish expose
    2027-01-08T16:30:00Z A begin develop
    2027-01-08T17:00:00Z A finish develop
    2027-01-08T18:20:00Z A begin inspect
    2027-01-08T18:40:00Z A split B W2
    2027-01-08T18:40:00Z A waive surface#1 1h W1
    2027-01-08T18:50:00Z B waive surface#1 30m W2
    """
  stdout = """
    As of 2027-01-08T18:50:00Z

    Lot B on litho, in inspect
      needs     nothing
      deadline  2027-01-08T19:00:00Z (10m left)
      start by  2027-01-08T19:00:00Z (10m left) for surface; in inspect until 2027-01-08T19:20:00Z
      may       finish inspect
      W2: good; 20m over in all
        surface#1: 20m over and counting; waived up to 30m; begin etch by 2027-01-08T19:00:00Z (10m left); at best 50m over

    Lot A on litho, in inspect
      needs     nothing
      deadline  2027-01-08T19:30:00Z (40m left)
      start by  2027-01-08T19:30:00Z (40m left) for surface
      may       finish inspect
      W1: good; 20m over in all
        surface#1: 20m over and counting; waived up to 1h; begin etch by 2027-01-08T19:30:00Z (40m left)

    """
  expect_report(litho, history, 0, stdout)
}

test "lots are listed by start-by time, which is the deadline on a route with no step times"
    with scenarios {
  routes = """
    {litho}
    route plain
      steps wash bake
      limit damp from wash to bake within 10h
    """
  history = """
    2027-01-08T06:00:00Z A start litho W1 W2
    2027-01-08T06:00:00Z A begin clean
    2027-01-08T06:00:00Z B start plain W3
    2027-01-08T06:00:00Z B begin wash
    2027-01-08T06:30:00Z A finish clean
    2027-01-08T06:30:00Z B finish wash
    2027-01-08T07:00:00Z C start litho W4
    """
  stdout = """
    As of 2027-01-08T15:30:00Z

    Lot A on litho, waiting for coat
      needs     nothing
      deadline  2027-01-08T18:30:00Z (3h left)
      start by  2027-01-08T15:30:00Z (0s left) for surface
      may       begin coat, or rework recoat
      if rework recoat: start by 2027-01-08T13:30:00Z (2h ago) for surface
      W1 W2: good
        surface: begin etch by 2027-01-08T18:30:00Z (3h left)

    Lot B on plain, waiting for bake
      needs     nothing
      deadline  2027-01-08T16:30:00Z (1h left)
      may       begin bake
      W3: good
        damp: begin bake by 2027-01-08T16:30:00Z (1h left)

    Lot C on litho, waiting for clean
      needs     nothing
      deadline  none
      start by  none
      may       begin clean
      W4: good

    """
  expect_report(routes, history, 0, stdout, at: "2027-01-08T15:30:00Z")
}

test "a lot with time left may already be unable to meet its clock" with scenarios {
  history = """
    2027-01-08T06:00:00Z A start litho W1
    2027-01-08T06:00:00Z A begin clean
    2027-01-08T06:00:00Z B start litho W2
    2027-01-08T06:00:00Z B begin clean
    2027-01-08T06:30:00Z A finish clean
    2027-01-08T06:40:00Z B finish clean
    """
  stdout = """
    As of 2027-01-08T17:40:00Z

    Lot A on litho, waiting for coat
      needs     nothing
      deadline  2027-01-08T18:30:00Z (50m left)
      start by  2027-01-08T15:30:00Z (2h10m ago) for surface
      may       begin coat, or rework recoat
      if rework recoat: start by 2027-01-08T13:30:00Z (4h10m ago) for surface; too long to waive: surface
      W1: good
        surface: begin etch by 2027-01-08T18:30:00Z (50m left); at best 2h10m over, too long to waive

    Lot B on litho, waiting for coat
      needs     nothing
      deadline  2027-01-08T18:40:00Z (1h left)
      start by  2027-01-08T15:40:00Z (2h ago) for surface
      may       begin coat, or rework recoat
      if rework recoat: start by 2027-01-08T13:40:00Z (4h ago) for surface; too long to waive: surface
      W2: good
        surface: begin etch by 2027-01-08T18:40:00Z (1h left); at best 2h over

    """
  expect_report(litho, history, 0, stdout, at: "2027-01-08T17:40:00Z")
}

test "a lot on hold is told what a rework would mean" with scenarios {
  history = """
    2027-01-08T06:00:00Z A start litho W1 W2
    2027-01-08T06:00:00Z A begin clean
    2027-01-08T06:30:00Z A finish clean
    2027-01-08T07:00:00Z A begin coat
    2027-01-08T07:30:00Z A finish coat
    2027-01-08T10:30:00Z A split B W2
    2027-01-08T10:30:00Z B rework recoat
    2027-01-08T10:30:00Z A hold scanner-down
    """
  stdout = """
    As of 2027-01-08T11:00:00Z

    Lot A on litho, waiting for expose
      needs     rework
      deadline  2027-01-08T09:30:00Z (1h30m ago)
      start by  2027-01-08T09:30:00Z (1h30m ago) for resist
      may       not move
      if rework recoat: start by 2027-01-08T13:30:00Z (2h30m left) for surface
      held for  scanner-down
      W1: needs rework; 1h30m over in all
        surface: begin etch by 2027-01-08T18:30:00Z (7h30m left)
        resist#1: 1h30m over and counting; rework recoat

    Lot B on litho, waiting for strip
      needs     nothing
      deadline  2027-01-08T18:30:00Z (7h30m left)
      start by  2027-01-08T13:30:00Z (2h30m left) for surface
      may       begin strip
      W2: good; 1 x recoat; 1h over in all
        surface: begin etch by 2027-01-08T18:30:00Z (7h30m left)
        resist#1: 1h over; repaired

    """
  expect_report(litho, history, 1, stdout, at: "2027-01-08T11:00:00Z")
}

test "a rework may leave no deadline, or take several limits beyond a waiver" with scenarios {
  routes = """
    route gate
      steps clean rinse dry oxide
      takes rinse 30m dry 1h brush 1h
      limit bare from clean to oxide within 3h
      limit wet from clean to dry within 2h waivable 10m
      limit tight from rinse to oxide within 1h
      loop reclean back-to clean until oxide repairs bare,wet,tight allowed 1
      loop scrub via brush back-to rinse until oxide repairs tight allowed 1
    """
  history = """
    2027-01-08T06:00:00Z A start gate W1 W2
    2027-01-08T06:00:00Z A begin clean
    2027-01-08T06:00:00Z A finish clean
    2027-01-08T06:00:00Z A split B W2
    2027-01-08T06:10:00Z B begin rinse
    """
  stdout = """
    As of 2027-01-08T07:00:00Z

    Lot A on gate, waiting for rinse
      needs     nothing
      deadline  2027-01-08T08:00:00Z (1h left)
      start by  2027-01-08T07:30:00Z (30m left) for bare
      may       begin rinse, or rework reclean, or rework scrub
      if rework reclean: no deadline
      if rework scrub: start by 2027-01-08T06:30:00Z (30m ago) for bare; too long to waive: bare wet
      W1: good
        bare: begin oxide by 2027-01-08T09:00:00Z (2h left)
        wet: begin dry by 2027-01-08T08:00:00Z (1h left)

    Lot B on gate, in rinse
      needs     nothing
      deadline  2027-01-08T08:00:00Z (1h left)
      start by  2027-01-08T08:00:00Z (1h left) for bare
      may       finish rinse
      W2: good
        bare: begin oxide by 2027-01-08T09:00:00Z (2h left)
        wet: begin dry by 2027-01-08T08:00:00Z (1h left)

    """
  expect_report(routes, history, 0, stdout, at: "2027-01-08T07:00:00Z")
}

test "a rework is known to be too long for a clock that's yet to start" with scenarios {
  routes = """
    route r
      steps clean coat
      takes dry 2h
      limit bare from strip to coat within 1h
      loop recoat via strip back-to coat allowed 1
      loop redry via dry back-to coat allowed 1
    """
  history = """
    2027-01-08T06:00:00Z A start r W1
    2027-01-08T06:00:00Z A begin clean
    2027-01-08T06:00:00Z A finish clean
    2027-01-08T06:00:00Z A begin coat
    2027-01-08T06:00:00Z A finish coat
    2027-01-08T06:00:00Z A rework recoat
    """
  stdout = """
    As of 2027-01-08T06:00:00Z

    Lot A on r, waiting for strip
      needs     nothing
      deadline  none
      start by  none
      may       begin strip, or rework redry
      if rework redry: no deadline; too long to waive: bare
      W1: good; 1 x recoat

    """
  expect_report(routes, history, 0, stdout)
}

test "a clock that's yet to start is named with the running ones, unless a waiver would do"
    with scenarios {
  routes = """
    route r
      steps clean coat etch
      takes strip 1h30m dry 1h30m bake 1h40m
      limit bare from strip to coat within 1h waivable 30m
      limit surface from clean to etch within 3h
      loop recoat via strip back-to coat allowed 1
      loop redry via dry back-to coat allowed 1
      loop rebake via bake back-to coat allowed 1
    """
  history = """
    2027-01-08T06:00:00Z A start r W1
    2027-01-08T06:00:00Z A begin clean
    2027-01-08T06:00:00Z A finish clean
    2027-01-08T06:00:00Z A begin coat
    2027-01-08T06:00:00Z A finish coat
    2027-01-08T06:00:00Z A rework recoat
    """
  stdout = """
    As of 2027-01-08T06:00:00Z

    Lot A on r, waiting for strip
      needs     nothing
      deadline  2027-01-08T09:00:00Z (3h left)
      start by  2027-01-08T07:30:00Z (1h30m left) for surface
      may       begin strip, or rework redry, or rework rebake
      if rework redry: start by 2027-01-08T06:00:00Z (0s left) for surface
      if rework rebake: start by 2027-01-08T05:50:00Z (10m ago) for surface; too long to waive: bare surface
      W1: good; 1 x recoat
        surface: begin etch by 2027-01-08T09:00:00Z (3h left)

    """
  expect_report(routes, history, 0, stdout)
}
