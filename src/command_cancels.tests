// What the command reports after a cancel, and which it refuses.
import server/scenarios
import ./main { expect_refusal, expect_report }

const litho = """
  route litho
    steps clean coat bake expose develop inspect etch
    limit surface from clean to etch within 12h waivable 2h
    limit resist from coat to expose within 2h waivable 30m
    loop recoat via strip back-to coat until inspect repairs resist allowed 1
  """

test "a cancelled step is waited for again, and starts no limit" with scenarios {
  history = """
    2027-01-08T06:00:00Z A start litho W1 W2
    2027-01-08T06:00:00Z A begin clean
    2027-01-08T06:30:00Z A finish clean
    2027-01-08T06:40:00Z A begin coat
    2027-01-08T06:50:00Z A cancel coat
    """
  stdout = """
    As of 2027-01-08T10:00:00Z

    Lot A on litho, waiting for coat
      needs     nothing
      deadline  2027-01-08T18:30:00Z (8h30m left)
      may       begin coat, or rework recoat
      W1 W2: good
        surface: begin etch by 2027-01-08T18:30:00Z (8h30m left)

    """
  expect_report(litho, history, 0, stdout, at: "2027-01-08T10:00:00Z")
}

test "a cancel on hold is no breach, and leaves the hold and the breach before it" with scenarios {
  history = """
    2027-01-08T06:00:00Z A start litho W1 W2
    2027-01-08T06:00:00Z A begin clean
    2027-01-08T06:30:00Z A finish clean
    2027-01-08T06:40:00Z A begin coat
    2027-01-08T07:10:00Z A finish coat
    2027-01-08T07:20:00Z A hold recipe
    2027-01-08T07:30:00Z A begin bake
    2027-01-08T07:40:00Z A cancel bake
    """
  stdout = """
    As of 2027-01-08T07:40:00Z

    Lot A on litho, waiting for bake
      needs     nothing
      deadline  2027-01-08T09:10:00Z (1h30m left)
      may       not move
      held for  recipe
      W1 W2: good
        surface: begin etch by 2027-01-08T18:30:00Z (10h50m left)
        resist: begin expose by 2027-01-08T09:10:00Z (1h30m left)

    Moves that broke the rules
      2027-01-08T07:30:00Z A begin bake: the lot was on hold

    """
  expect_report(litho, history, 0, stdout)
}

test "each part of a lot that was split in a step cancels or finishes by itself" with scenarios {
  history = """
    2027-01-08T06:00:00Z A start litho W1 W2
    2027-01-08T06:00:00Z A begin clean
    2027-01-08T06:30:00Z A finish clean
    2027-01-08T06:40:00Z A begin coat
    2027-01-08T06:45:00Z A split B W2
    2027-01-08T06:50:00Z B cancel coat
    2027-01-08T07:10:00Z A finish coat
    2027-01-08T07:20:00Z B begin coat
    2027-01-08T07:50:00Z B finish coat
    """
  stdout = """
    As of 2027-01-08T07:50:00Z

    Lot A on litho, waiting for bake
      needs     nothing
      deadline  2027-01-08T09:10:00Z (1h20m left)
      may       begin bake, or rework recoat
      W1: good
        surface: begin etch by 2027-01-08T18:30:00Z (10h40m left)
        resist: begin expose by 2027-01-08T09:10:00Z (1h20m left)

    Lot B on litho, waiting for bake
      needs     nothing
      deadline  2027-01-08T09:50:00Z (2h left)
      may       begin bake, or rework recoat
      W2: good
        surface: begin etch by 2027-01-08T18:30:00Z (10h40m left)
        resist: begin expose by 2027-01-08T09:50:00Z (2h left)

    """
  expect_report(litho, history, 0, stdout)
}

test "a cancelled rework step is next again, and the rework still counts" with scenarios {
  history = """
    2027-01-08T06:00:00Z A start litho W1 W2
    2027-01-08T06:00:00Z A begin clean
    2027-01-08T06:30:00Z A finish clean
    2027-01-08T06:40:00Z A begin coat
    2027-01-08T07:10:00Z A finish coat
    2027-01-08T07:20:00Z A rework recoat
    2027-01-08T07:30:00Z A begin strip
    2027-01-08T07:40:00Z A cancel strip
    """
  stdout = """
    As of 2027-01-08T07:40:00Z

    Lot A on litho, waiting for strip
      needs     nothing
      deadline  2027-01-08T18:30:00Z (10h50m left)
      may       begin strip
      W1 W2: good; 1 x recoat
        surface: begin etch by 2027-01-08T18:30:00Z (10h50m left)

    """
  expect_report(litho, history, 0, stdout)
}

test "a cancel reopens the rework that its step closed" with scenarios {
  history = """
    2027-01-08T06:00:00Z A start litho W1 W2
    2027-01-08T06:00:00Z A begin clean
    2027-01-08T06:30:00Z A finish clean
    2027-01-08T06:40:00Z A begin coat
    2027-01-08T07:10:00Z A finish coat
    2027-01-08T07:10:00Z A begin bake
    2027-01-08T07:40:00Z A finish bake
    2027-01-08T07:50:00Z A begin expose
    2027-01-08T08:20:00Z A finish expose
    2027-01-08T08:20:00Z A begin develop
    2027-01-08T08:50:00Z A finish develop
    2027-01-08T09:00:00Z A begin inspect
    2027-01-08T09:10:00Z A cancel inspect
    """
  stdout = """
    As of 2027-01-08T09:10:00Z

    Lot A on litho, waiting for inspect
      needs     nothing
      deadline  2027-01-08T18:30:00Z (9h20m left)
      may       begin inspect, or rework recoat
      W1 W2: good
        surface: begin etch by 2027-01-08T18:30:00Z (9h20m left)

    """
  expect_report(litho, history, 0, stdout)
}

test "a step that's begun again takes its time from the latest begin" with scenarios {
  routes = "{litho}\n  takes coat 30m bake 1h expose 30m strip 1h"
  history = """
    2027-01-08T06:00:00Z A start litho W1 W2
    2027-01-08T06:00:00Z A begin clean
    2027-01-08T06:30:00Z A finish clean
    2027-01-08T06:40:00Z A begin coat
    2027-01-08T07:10:00Z A finish coat
    2027-01-08T07:20:00Z A begin bake
    2027-01-08T07:30:00Z A cancel bake
    2027-01-08T08:20:00Z A begin bake
    """
  stdout = """
    As of 2027-01-08T08:20:00Z

    Lot A on litho, in bake
      needs     nothing
      deadline  2027-01-08T09:10:00Z (50m left)
      start by  2027-01-08T09:10:00Z (50m left) for resist; in bake until 2027-01-08T09:20:00Z
      may       finish bake
      W1 W2: good
        surface: begin etch by 2027-01-08T18:30:00Z (10h10m left)
        resist: begin expose by 2027-01-08T09:10:00Z (50m left); at best 10m over

    """
  expect_report(routes, history, 0, stdout)
}

test "a step that's finished can't be cancelled" with scenarios {
  history = """
    2027-01-08T06:00:00Z A start litho W1 W2
    2027-01-08T06:00:00Z A begin clean
    2027-01-08T06:30:00Z A finish clean
    2027-01-08T06:40:00Z A begin coat
    2027-01-08T07:10:00Z A finish coat
    2027-01-08T07:20:00Z A cancel coat
    """
  expect_refusal(litho, history, "-:6: lot A: it isn't in step coat")
}

test "a cancelled step can't be skipped" with scenarios {
  history = """
    2027-01-08T06:00:00Z A start litho W1 W2
    2027-01-08T06:00:00Z A begin clean
    2027-01-08T06:30:00Z A finish clean
    2027-01-08T06:40:00Z A begin coat
    2027-01-08T06:50:00Z A cancel coat
    2027-01-08T07:00:00Z A begin bake
    """
  expect_refusal(litho, history, "-:6: lot A: its next step is coat, not bake")
}

test "the clock that a cancelled step stopped runs on, with its place and its waiver"
    with scenarios {
  routes = """
    route litho
      steps clean coat expose etch
      limit surface from clean to etch within 12h
      limit prime from clean to coat within 1h waivable 30m
      limit resist from coat to expose within 2h waivable 30m
      loop recoat via strip back-to coat until etch repairs resist allowed 1
      loop reshoot back-to expose until etch allowed 1
    """
  history = """
    2027-01-08T06:00:00Z A start litho W1 W2
    2027-01-08T06:00:00Z A begin clean
    2027-01-08T06:30:00Z A finish clean
    2027-01-08T07:40:00Z A begin coat
    2027-01-08T07:45:00Z A waive prime#1 30m W1
    2027-01-08T07:50:00Z A cancel coat
    """
  stdout = """
    As of 2027-01-08T07:50:00Z

    Lot A on litho, waiting for coat
      needs     a waiver
      deadline  2027-01-08T07:30:00Z (20m ago)
      may       rework recoat
      W1: good; 20m over in all
        surface: begin etch by 2027-01-08T18:30:00Z (10h40m left)
        prime#1: 20m over and counting; waived up to 30m; begin coat by 2027-01-08T08:00:00Z (10m left)
      W2: needs a waiver; 20m over in all
        surface: begin etch by 2027-01-08T18:30:00Z (10h40m left)
        prime#1: 20m over and counting; waive up to 30m

    Moves that broke the rules
      2027-01-08T07:40:00Z A begin coat: W1 W2 needed an engineer

    """
  expect_report(routes, history, 1, stdout)
}

const clean_is_also_a_rework_step = """
  route r
    steps coat clean etch
    limit resist from coat to clean within 1h
    loop recoat back-to coat until clean repairs resist allowed 1
    loop rinse via clean back-to etch allowed 1
  """

test "a cancel is refused if the step is a rework step for only some wafers" with scenarios {
  history = """
    2027-01-08T06:00:00Z A start r W1 W2
    2027-01-08T06:00:00Z A begin coat
    2027-01-08T06:10:00Z A finish coat
    2027-01-08T06:20:00Z A split B W2
    2027-01-08T06:20:00Z A begin clean
    2027-01-08T06:30:00Z A finish clean
    2027-01-08T06:40:00Z A rework rinse
    2027-01-08T06:50:00Z A begin clean
    2027-01-08T06:50:00Z B begin clean
    2027-01-08T06:55:00Z A merge B
    2027-01-08T07:20:00Z A cancel clean
    """
  expect_refusal(
    clean_is_also_a_rework_step,
    history,
    "-:11: lot A: clean is a rework step for only some of its wafers, so split it first",
  )
}

test "wafers that began a step from two places get their own reworks back by a split and a cancel"
    with scenarios {
  history = """
    2027-01-08T06:00:00Z A start r W1 W2
    2027-01-08T06:00:00Z A begin coat
    2027-01-08T06:10:00Z A finish coat
    2027-01-08T06:20:00Z A split B W2
    2027-01-08T06:20:00Z A begin clean
    2027-01-08T06:30:00Z A finish clean
    2027-01-08T06:40:00Z A rework rinse
    2027-01-08T06:50:00Z A begin clean
    2027-01-08T06:50:00Z B begin clean
    2027-01-08T06:55:00Z A merge B
    2027-01-08T07:20:00Z A split B W2
    2027-01-08T07:20:00Z A cancel clean
    2027-01-08T07:20:00Z B cancel clean
    """
  stdout = """
    As of 2027-01-08T07:20:00Z

    Lot B on r, waiting for clean
      needs     rework
      deadline  2027-01-08T07:10:00Z (10m ago)
      may       rework recoat
      W2: needs rework; 10m over in all
        resist#1: 10m over and counting; rework recoat

    Lot A on r, waiting for clean
      needs     nothing
      deadline  none
      may       begin clean
      W1: good; 1 x rinse

    """
  expect_report(clean_is_also_a_rework_step, history, 1, stdout)
}
