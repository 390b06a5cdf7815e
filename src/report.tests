import ./notation
import ./routes { Route }
import ./samples { at, events_of, litho, route_with }

fn report_after(history: Str, elapsed: Duration, route: Route = litho()) -> Report {
  var fab = Fab()
  fab.add_route(copy route)
  for event in events_of(history) { fab.apply(event) }
  Report(fab, at(elapsed))
}

fn lot_order(report: Report) -> Text {
  headings = report.text.lines().filter_map(line => line.strip_prefix("Lot "))
  headings.map(heading => heading.cut(' ').0).join(" ")
}

const coated = """
  00:00 A start litho W1 W2 W3
  00:00 A begin clean
  00:00 A finish clean
  00:00 A begin coat
  01:00 A finish coat
  """

test "wafers that are alike are listed together" {
  report = report_after("{coated}\n03:10 A waive resist#1 25m W2\n03:10 A hold review", 3h + 15m)
  expect report.needs_engineer
  expect report.text == """
    As of 1970-01-01T03:15:00Z

    Lot A on litho, waiting for expose
      needs     a waiver
      deadline  1970-01-01T03:00:00Z (15m ago)
      may       not move
      held for  review
      W1 W3: needs a waiver; 15m over in all
        surface: begin etch by 1970-01-01T12:00:00Z (8h45m left)
        resist#1: 15m over and counting; waive up to 30m, or rework recoat
      W2: good; 15m over in all
        surface: begin etch by 1970-01-01T12:00:00Z (8h45m left)
        resist#1: 15m over and counting; waived up to 25m; begin expose by 1970-01-01T03:25:00Z (10m left)

    """
}

test "the worst need comes first, and then the earliest deadline" {
  history = """
    00:00 idle start litho I1
    {coated}
    01:00 later start litho L1
    01:00 later begin clean
    01:00 sooner start litho S1
    01:00 sooner begin clean
    02:00 sooner finish clean
    03:00 later finish clean
    """
  expect lot_order(report_after(history, 4h)) == "A sooner later idle"
  expect not report_after(history, 3h).needs_engineer
}

test "the deadline that's printed is the earliest, whichever wafer has it" {
  waived = each("W2 W3", "W1 W3", "W1 W2")
  report = report_after("{coated}\n03:10 A waive resist#1 25m {waived}", 3h + 15m)
  expect report.text.lines().has("  deadline  1970-01-01T03:00:00Z (15m ago)")
}

test "scrapped wafers and breaches are listed, and a scrapped wafer's clocks have stopped" {
  history = """
    {coated}
    04:00 A rework reclean
    05:00 A hold review
    05:00 A begin clean
    06:00 A scrap W1 W2 W3
    """
  expect report_after(history, 20h).text == """
    As of 1970-01-01T20:00:00Z

    Scrapped
      1970-01-01T06:00:00Z A: W1; 1 x reclean; 3h over in all
      1970-01-01T06:00:00Z A: W2; 1 x reclean; 3h over in all
      1970-01-01T06:00:00Z A: W3; 1 x reclean; 3h over in all

    Moves that broke the rules
      1970-01-01T04:00:00Z A rework reclean: it left W1 W2 W3 beyond saving
      1970-01-01T05:00:00Z A begin clean: the lot was on hold; W1 W2 W3 needed an engineer

    """
}

test "only the remedies that would work are listed, and a breach names its wafers" {
  history = """
    {coated}
    03:10 A waive resist#1 30m W1
    03:20 A begin expose
    03:20 A finish expose
    05:00 A begin develop
    05:00 A finish develop
    """
  expect report_after(history, 12h).text == """
    As of 1970-01-01T12:00:00Z

    Lot A on litho, waiting for etch
      needs     rework
      deadline  1970-01-01T12:00:00Z (0s left)
      may       rework recoat
      W1: needs rework; 1h over in all
        surface: begin etch by 1970-01-01T12:00:00Z (0s left)
        resist#1: 20m over; waived up to 30m
        image#1: 40m over; rework recoat
      W2 W3: needs rework; 1h over in all
        surface: begin etch by 1970-01-01T12:00:00Z (0s left)
        resist#1: 20m over; waive up to 30m, or rework recoat
        image#1: 40m over; rework recoat

    Moves that broke the rules
      1970-01-01T03:20:00Z A begin expose: W2 W3 needed an engineer
      1970-01-01T05:00:00Z A begin develop: W1 W2 W3 needed an engineer

    """

  in_etch = report_after("{history}\n12:00 A begin etch", 12h).text.lines()
  expect in_etch.has("Lot A on litho, in etch")
  expect in_etch.has("    image#1: 40m over; no remedy")
}

test "a wafer that needs scrapping is offered no rework, and the overrun to blame is shown" {
  history = """
    {coated}
    01:00 A rework reclean
    01:00 A begin clean
    01:00 A finish clean
    """
  expect report_after(history, 16h).text == """
    As of 1970-01-01T16:00:00Z

    Lot A on litho, waiting for coat
      needs     scrapping
      deadline  1970-01-01T03:00:00Z (13h ago)
      may       not move
      W1 W2 W3: needs scrapping; 1 x reclean; 16h over in all
        resist#1: 13h over and counting
        surface#1: 3h over and counting; no remedy

    """
}

test "a lot at the end of its route still shows a wafer that was reworked too often" {
  var history = """
    00:00 A start litho W1
    00:00 A rework reclean
    00:00 A begin clean
    00:00 A finish clean
    00:00 A rework reclean
    """
  for step in litho().steps { history.add("\n01:00 A begin {step}\n01:00 A finish {step}") }

  report = report_after(history, 1h)
  expect report.needs_engineer
  expect report.text.starts_with("""
    As of 1970-01-01T01:00:00Z

    Lot A on litho, at the end
      needs     scrapping
      deadline  none
      may       not move
      W1: needs scrapping; 2 x reclean; reworked too often

    Moves that broke the rules
      1970-01-01T00:00:00Z A rework reclean: W1 had no reworks left

    """)
}

test "no clock or overrun is left out of a long list, whatever has become of them" {
  limits = List.filled_by(300, number => "limit{number}")
  var routes = "route r\nsteps a b c\n"
  routes.add("loop redo back-to a until c repairs {limits.join(",")} allowed 1\n")
  for limit in limits {
    routes.add("limit {limit} from a to b within 1h waivable 1h\n")
  }

  all_waived = "02:00 A begin b, {limits.map(limit => "waive {limit}#1 1h W1").join(", ")}"
  (later, elapsed, notes) = each(
    ("", 30m, ": begin b by 1970-01-01T01:00:00Z (30m left)"),
    ("", 90m, "#1: 30m over and counting; waive up to 1h, or rework redo"),
    ("03:00 A begin b", 3h, "#1: 2h over; rework redo"),
    ("03:00 A rework redo", 3h, "#1: 2h over; repaired"),
    (all_waived[..], 2h, "#1: 1h over; waived up to 1h"),
    ("03:00 A begin b, finish b, begin c", 3h, "#1: 2h over; no remedy"),
  )

  history = "00:00 A start r W1, begin a, finish a\n{later}"
  report = report_after(history, elapsed, notation.read_routes(routes)[0])
  expect report.text.lines().filter(line => line.starts_with("    ")).join("\n")
    == limits.map(limit => "    {limit}{notes}").join("\n")
}

test "a name can't send controls to the terminal" {
  expect not report_after("00:00 A start litho W\u{1b}[2J", 0s).text.contains("\u{1b}")
}

test span_text {
  0s       => "0s"
  10h      => "10h"
  90m      => "1h30m"
  1h + 5s  => "1h5s"
  1h + 1ms => "1h0.001s"
  1m + 1ms => "1m0.001s"
  20ms     => "20ms"
}

expect deadline_text(at(24h * 365 * 9000), at(0s)) == "a time after the year 9999"

test "lots are listed by start-by time, and then by name whatever their deadlines" {
  rules = [
    "takes b 3h c 1h",
    "limit ad from a to d within 6h",
    "limit bc from b to c within 2h",
    "limit cd from c to d within 1h",
  ]

  history = """
    00:00 idle start r W1, begin a
    00:00 in-b start r W2, begin a, finish a, begin b
    00:00 tie1 start r W3, begin a, finish a
    00:00 tie2 start r W4, begin a, finish a, begin b, finish b
    00:00 tie3 start r W5, begin a, finish a
    00:00 urgent start r W6, begin a, finish a, begin b, finish b, begin c, finish c
    """
  expect lot_order(report_after(history, 0s, route_with(rules)))
    == "urgent tie1 tie2 tie3 in-b idle"
}

test "a route whose steps all take 0s still has step times" {
  report = report_after("00:00 A start r W1, begin a", 0s, route_with(["takes a 0s"]))
  expect report.text.lines().has("  start by  none")
}

test "a start-by time or a step's end may be out of a timestamp's reach" {
  rules = [
    "takes x 30000y",
    "limit ac from a to c within 1h",
    "loop redo via x,x,x back-to b allowed 1",
  ]

  history = "00:00 A start r W1, begin a, finish a, rework redo, begin x"
  expect report_after(history, 0s, route_with(rules)).text
    .lines()
    .has("  start by  a time before the year 0 for ac; in x until a time after the year 9999")
}
