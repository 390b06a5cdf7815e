// What the command reports of reworks, and which it refuses.
import server/scenarios
import ./main { expect_refusal, expect_report }

const recoat_or_reshoot = """
  route litho
    steps clean coat expose etch
    limit surface from clean to etch within 12h
    limit prime from clean to coat within 1h waivable 30m
    limit resist from coat to expose within 2h waivable 30m
    loop recoat via strip back-to coat until etch repairs resist allowed 1
    loop reshoot back-to expose until etch allowed 1
  """

test "the wait after a rework's last step is timed afresh" with scenarios {
  history = """
    2027-01-08T06:00:00Z A start litho W1
    2027-01-08T06:00:00Z A begin clean
    2027-01-08T06:30:00Z A finish clean
    2027-01-08T07:40:00Z A waive prime#1 30m W1
    2027-01-08T07:40:00Z A begin coat
    2027-01-08T08:00:00Z A finish coat
    2027-01-08T11:00:00Z A rework recoat
    2027-01-08T11:00:00Z A begin strip
    2027-01-08T12:30:00Z A finish strip
    """
  stdout = """
    As of 2027-01-08T13:40:00Z

    Lot A on litho, waiting for coat
      needs     a waiver
      deadline  2027-01-08T13:30:00Z (10m ago)
      may       not move
      W1: needs a waiver; 1 x recoat; 1h20m over in all
        surface: begin etch by 2027-01-08T18:30:00Z (4h50m left)
        prime#1: 10m over; waived up to 30m
        resist#1: 1h over; repaired
        prime#2: 10m over and counting; waive up to 30m

    """
  expect_report(recoat_or_reshoot, history, 1, stdout, at: "2027-01-08T13:40:00Z")
}

test "a rework with no steps starts its clocks at once" with scenarios {
  history = """
    2027-01-08T06:00:00Z A start litho W1 #3
    2027-01-08T06:00:00Z A begin clean
    2027-01-08T06:30:00Z A finish clean
    2027-01-08T07:00:00Z A begin coat
    2027-01-08T08:00:00Z A finish coat
    2027-01-08T08:30:00Z A begin expose
    2027-01-08T09:00:00Z A finish expose
    2027-01-08T09:00:00Z A split B #3
    2027-01-08T09:20:00Z A rework reshoot
    2027-01-08T09:20:00Z B rework recoat
    """
  stdout = """
    As of 2027-01-08T11:20:00Z

    Lot A on litho, waiting for expose
      needs     nothing
      deadline  2027-01-08T11:20:00Z (0s left)
      may       begin expose, or rework recoat
      W1: good; 1 x reshoot
        surface: begin etch by 2027-01-08T18:30:00Z (7h10m left)
        resist: begin expose by 2027-01-08T11:20:00Z (0s left)

    Lot B on litho, waiting for strip
      needs     nothing
      deadline  2027-01-08T18:30:00Z (7h10m left)
      may       begin strip
      #3: good; 1 x recoat
        surface: begin etch by 2027-01-08T18:30:00Z (7h10m left)

    """
  expect_report(recoat_or_reshoot, history, 0, stdout, at: "2027-01-08T11:20:00Z")
}

const two_recoats_allowed = """
  route r
    steps clean coat expose
    limit resist from coat to expose within 2h
    loop recoat back-to coat repairs resist allowed 2
  """

test "a rework that's recorded twice is refused" with scenarios {
  history = """
    2027-01-08T06:00:00Z A start r W1
    2027-01-08T06:00:00Z A begin clean
    2027-01-08T06:00:00Z A finish clean
    2027-01-08T06:00:00Z A begin coat
    2027-01-08T06:00:00Z A finish coat
    2027-01-08T06:10:00Z A rework recoat
    2027-01-08T06:10:00Z A rework recoat
    """
  expect_refusal(
    two_recoats_allowed,
    history,
    "-:7: lot A: it has already taken loop recoat, and has finished no step since",
  )
}

test "a loop isn't offered again until a step is finished, or another wafer joins" with scenarios {
  history = """
    2027-01-08T06:00:00Z A start r W1 W2 W3 W4 W5
    2027-01-08T06:00:00Z A begin clean
    2027-01-08T06:00:00Z A finish clean
    2027-01-08T06:00:00Z A split E W5
    2027-01-08T06:00:00Z A begin coat
    2027-01-08T06:00:00Z A finish coat
    2027-01-08T06:10:00Z A rework recoat
    2027-01-08T06:10:00Z A split B W2
    2027-01-08T06:10:00Z A split C W3
    2027-01-08T06:10:00Z A split D W4
    2027-01-08T06:20:00Z B begin coat
    2027-01-08T06:20:00Z C begin coat
    2027-01-08T06:30:00Z B cancel coat
    2027-01-08T06:30:00Z C finish coat
    2027-01-08T06:30:00Z D merge E
    """
  stdout = """
    As of 2027-01-08T06:30:00Z

    Lot C on r, waiting for expose
      needs     nothing
      deadline  2027-01-08T08:30:00Z (2h left)
      may       begin expose, or rework recoat
      W3: good; 1 x recoat
        resist: begin expose by 2027-01-08T08:30:00Z (2h left)

    Lot A on r, waiting for coat
      needs     nothing
      deadline  none
      may       begin coat
      W1: good; 1 x recoat

    Lot B on r, waiting for coat
      needs     nothing
      deadline  none
      may       begin coat
      W2: good; 1 x recoat

    Lot D on r, waiting for coat
      needs     nothing
      deadline  none
      may       begin coat, or rework recoat
      W4: good; 1 x recoat
      W5: good

    """
  expect_report(two_recoats_allowed, history, 0, stdout)
}

test "a remedy may be a loop that only opens after another" with scenarios {
  routes = """
    route litho
      steps clean coat expose etch
      limit surface from clean to etch within 12h waivable 2h
      limit resist from coat to expose within 2h waivable 30m
      loop recoat via strip back-to coat until etch repairs resist allowed 1
      loop reclean back-to clean until coat repairs surface allowed 1
    """
  history = """
    2027-01-08T06:00:00Z A start litho W1
    2027-01-08T06:00:00Z A begin clean
    2027-01-08T06:30:00Z A finish clean
    2027-01-08T07:00:00Z A begin coat
    2027-01-08T07:30:00Z A finish coat
    2027-01-08T08:00:00Z A begin expose
    2027-01-08T08:30:00Z A finish expose
    """
  stdout = """
    As of 2027-01-08T21:00:00Z

    Lot A on litho, waiting for etch
      needs     rework
      deadline  2027-01-08T18:30:00Z (2h30m ago)
      may       rework recoat
      W1: needs rework; 2h30m over in all
        surface#1: 2h30m over and counting; rework reclean

    """
  expect_report(routes, history, 1, stdout, at: "2027-01-08T21:00:00Z")
}

test "a loop that's repeated after a merge counts on the wafer that has just taken it"
    with scenarios {
  routes = """
    route r
      steps clean coat expose
      limit resist from coat to expose within 2h
      loop recoat back-to coat repairs resist allowed 1
    """
  history = """
    2027-01-08T06:00:00Z A start r W1 W2
    2027-01-08T06:00:00Z A begin clean
    2027-01-08T06:30:00Z A finish clean
    2027-01-08T06:30:00Z A split B W2
    2027-01-08T07:00:00Z A begin coat
    2027-01-08T07:30:00Z A finish coat
    2027-01-08T07:40:00Z A rework recoat
    2027-01-08T07:50:00Z A merge B
    2027-01-08T08:00:00Z A rework recoat
    """
  stdout = """
    As of 2027-01-08T08:00:00Z

    Lot A on r, waiting for coat
      needs     scrapping
      deadline  none
      may       not move
      W1: needs scrapping; 2 x recoat; reworked too often
      W2: good; 1 x recoat

    Moves that broke the rules
      2027-01-08T08:00:00Z A rework recoat: W1 had no reworks left

    """
  expect_report(routes, history, 1, stdout)
}
