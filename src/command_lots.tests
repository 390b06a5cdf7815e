// What the command reports of lots, their wafers and their breaches.
import server/scenarios
import ./main { expect_report }

test "all five of a wafer's clocks are listed" with scenarios {
  routes = """
    route gate
      steps clean oxide nitride anneal poly cap
      limit to-cap from clean to cap within 20h
      limit to-poly from clean to poly within 12h
      limit to-anneal from clean to anneal within 8h
      limit to-nitride from clean to nitride within 5h
      limit to-oxide from clean to oxide within 2h
    """
  history = """
    2027-01-08T06:00:00Z A start gate W1
    2027-01-08T06:00:00Z A begin clean
    2027-01-08T06:30:00Z A finish clean
    """
  stdout = """
    As of 2027-01-08T06:30:00Z

    Lot A on gate, waiting for oxide
      needs     nothing
      deadline  2027-01-08T08:30:00Z (2h left)
      may       begin oxide
      W1: good
        to-cap: begin cap by 2027-01-09T02:30:00Z (20h left)
        to-poly: begin poly by 2027-01-08T18:30:00Z (12h left)
        to-anneal: begin anneal by 2027-01-08T14:30:00Z (8h left)
        to-nitride: begin nitride by 2027-01-08T11:30:00Z (5h left)
        to-oxide: begin oxide by 2027-01-08T08:30:00Z (2h left)

    """
  expect_report(routes, history, 0, stdout)
}

const recoat_or_reshoot = """
  route litho
    steps clean coat expose etch
    limit surface from clean to etch within 12h
    limit prime from clean to coat within 1h waivable 30m
    limit resist from coat to expose within 2h waivable 30m
    loop recoat via strip back-to coat until etch repairs resist allowed 1
    loop reshoot back-to expose until etch allowed 1
  """

test "a hold doesn't hide a breach's other reason" with scenarios {
  history = """
    2027-01-08T06:00:00Z A start litho W1 W2
    2027-01-08T06:00:00Z A begin clean
    2027-01-08T06:30:00Z A finish clean
    2027-01-08T07:00:00Z A begin coat
    2027-01-08T08:00:00Z A finish coat
    2027-01-08T08:10:00Z A hold spc
    2027-01-08T10:20:00Z A waive resist#1 30m W1
    2027-01-08T10:20:00Z A begin expose
    """
  stdout = """
    As of 2027-01-08T10:20:00Z

    Lot A on litho, in expose
      needs     a waiver
      deadline  2027-01-08T18:30:00Z (8h10m left)
      may       finish expose
      held for  spc
      W1: good; 20m over in all
        surface: begin etch by 2027-01-08T18:30:00Z (8h10m left)
        resist#1: 20m over; waived up to 30m
      W2: needs a waiver; 20m over in all
        surface: begin etch by 2027-01-08T18:30:00Z (8h10m left)
        resist#1: 20m over; waive up to 30m, or rework recoat

    Moves that broke the rules
      2027-01-08T10:20:00Z A begin expose: the lot was on hold; W2 needed an engineer

    """
  expect_report(recoat_or_reshoot, history, 1, stdout)
}

test "a rework isn't blamed for a wafer that was lost already" with scenarios {
  history = """
    2027-01-08T06:00:00Z A start litho W1 W2
    2027-01-08T06:00:00Z A begin clean
    2027-01-08T06:30:00Z A finish clean
    2027-01-08T07:00:00Z A begin coat
    2027-01-08T08:00:00Z A finish coat
    2027-01-08T08:00:00Z A split B W2
    2027-01-08T08:10:00Z B rework recoat
    2027-01-08T08:10:00Z B begin strip
    2027-01-08T08:20:00Z B finish strip
    2027-01-08T08:20:00Z B begin coat
    2027-01-08T08:40:00Z B finish coat
    2027-01-08T08:40:00Z A merge B
    2027-01-08T09:00:00Z A hold spc
    2027-01-08T19:00:00Z A rework recoat
    """
  stdout = """
    As of 2027-01-08T19:00:00Z

    Lot A on litho, waiting for strip
      needs     scrapping
      deadline  2027-01-08T18:30:00Z (30m ago)
      may       not move
      held for  spc
      W1: needs scrapping; 1 x recoat; 9h30m over in all
        surface#1: 30m over and counting; no remedy
        resist#1: 9h over; repaired
      W2: needs scrapping; 2 x recoat; reworked too often; 8h50m over in all
        surface#1: 30m over and counting; no remedy
        resist#1: 8h20m over; repaired

    Moves that broke the rules
      2027-01-08T19:00:00Z A rework recoat: the lot was on hold; W2 had no reworks left; W1 already needed scrapping

    """
  expect_report(recoat_or_reshoot, history, 1, stdout)
}

const recoat_or_reclean = """
  route litho
    steps clean coat expose etch
    limit surface from clean to etch within 12h waivable 2h
    limit resist from coat to expose within 2h waivable 30m
    loop recoat via strip back-to coat until etch repairs resist allowed 1
    loop reclean back-to clean until etch repairs surface allowed 1
  """

test "scrapped wafers are listed as they were, and a wholly scrapped lot frees its name"
    with scenarios {
  history = """
    2027-01-08T06:00:00Z A start litho W1 W2 W3
    2027-01-08T06:00:00Z A begin clean
    2027-01-08T06:30:00Z A finish clean
    2027-01-08T07:00:00Z A begin coat
    2027-01-08T07:30:00Z A finish coat
    2027-01-08T09:50:00Z A split B W3
    2027-01-08T10:00:00Z B scrap W3
    2027-01-08T10:10:00Z A rework recoat
    2027-01-08T10:20:00Z A scrap W1
    2027-01-08T10:30:00Z B start litho W4
    """
  stdout = """
    As of 2027-01-08T11:00:00Z

    Lot A on litho, waiting for strip
      needs     nothing
      deadline  2027-01-08T18:30:00Z (7h30m left)
      may       begin strip, or rework reclean
      W2: good; 1 x recoat; 40m over in all
        surface: begin etch by 2027-01-08T18:30:00Z (7h30m left)
        resist#1: 40m over; repaired

    Lot B on litho, waiting for clean
      needs     nothing
      deadline  none
      may       begin clean, or rework reclean
      W4: good

    Scrapped
      2027-01-08T10:00:00Z B: W3; 30m over in all
      2027-01-08T10:20:00Z A: W1; 1 x recoat; 40m over in all

    """
  expect_report(recoat_or_reclean, history, 0, stdout, at: "2027-01-08T11:00:00Z")
}

test "a split copies a lot's holds, and a merge keeps those of both lots" with scenarios {
  history = """
    2027-01-08T06:00:00Z A start litho W1 W2 W3
    2027-01-08T06:00:00Z A begin clean
    2027-01-08T06:30:00Z A finish clean
    2027-01-08T07:00:00Z A begin coat
    2027-01-08T07:30:00Z A finish coat
    2027-01-08T07:40:00Z A hold audit
    2027-01-08T07:40:00Z A hold particles
    2027-01-08T07:50:00Z A split B W2
    2027-01-08T07:50:00Z A split C W3
    2027-01-08T08:00:00Z A release particles
    2027-01-08T08:00:00Z B release audit
    2027-01-08T08:00:00Z C release audit
    2027-01-08T08:00:00Z C release particles
    2027-01-08T08:10:00Z A merge B
    """
  stdout = """
    As of 2027-01-08T08:10:00Z

    Lot A on litho, waiting for expose
      needs     nothing
      deadline  2027-01-08T09:30:00Z (1h20m left)
      may       not move
      held for  audit, particles
      W1 W2: good
        surface: begin etch by 2027-01-08T18:30:00Z (10h20m left)
        resist: begin expose by 2027-01-08T09:30:00Z (1h20m left)

    Lot C on litho, waiting for expose
      needs     nothing
      deadline  2027-01-08T09:30:00Z (1h20m left)
      may       begin expose, or rework recoat, or rework reclean
      W3: good
        surface: begin etch by 2027-01-08T18:30:00Z (10h20m left)
        resist: begin expose by 2027-01-08T09:30:00Z (1h20m left)

    """
  expect_report(recoat_or_reclean, history, 0, stdout)
}

test "a rework that goes back past a wafer's only remedy is a breach" with scenarios {
  history = """
    2027-01-08T06:00:00Z A start litho W1 W2 W3
    2027-01-08T06:00:00Z A begin clean
    2027-01-08T06:30:00Z A finish clean
    2027-01-08T07:00:00Z A begin coat
    2027-01-08T07:30:00Z A finish coat
    2027-01-08T09:50:00Z A split B W3
    2027-01-08T09:50:00Z B rework recoat
    2027-01-08T10:30:00Z A rework reclean
    """
  stdout = """
    As of 2027-01-08T10:30:00Z

    Lot A on litho, waiting for clean
      needs     scrapping
      deadline  2027-01-08T09:30:00Z (1h ago)
      may       not move
      W1 W2: needs scrapping; 1 x reclean; 1h over in all
        resist#1: 1h over and counting; no remedy

    Lot B on litho, waiting for strip
      needs     nothing
      deadline  2027-01-08T18:30:00Z (8h left)
      may       begin strip, or rework reclean
      W3: good; 1 x recoat; 20m over in all
        surface: begin etch by 2027-01-08T18:30:00Z (8h left)
        resist#1: 20m over; repaired

    Moves that broke the rules
      2027-01-08T10:30:00Z A rework reclean: it left W1 W2 beyond saving

    """
  expect_report(recoat_or_reclean, history, 1, stdout)
}
