// Compares a report's words with what the model says. It has its own wording of each line, and
// calls nothing in report.stet.
import time
import ./lots { Move }
import ./model { Run }
import ./model_fab { ModelBreach, ModelFab, ModelWafer }
import ./report { Report }
import ./routes { ReworkLoop }
import ./samples { names }
import ./verdicts { Need }

table need_words(need: Need) -> Str {
  :nothing => "nothing"
  :waiver  => "a waiver"
  :rework  => "rework"
  :scrap   => "scrapping"
}

fn move_words(move: Move) -> Text {
  match move {
    :begin(step) => "begin {step}"
    :finish(step) => "finish {step}"
    :rework(name) => "rework {name}"
  }
}

// Reads the report as an engineer would, from the most urgent lot down.
pub fn expect_true_report(report: Report, model: ModelFab, now: Moment) {
  lots = model.lot_names().sorted_by(name => {
    members = model.members(name)
    start_by = model_fab.start_by(members).map(((start, _)) => start) else now + 1000h
    (-Int(model_fab.worst_need(members, now)), start_by, copy name)
  })

  sections = report.text.split_text("\n\n").filter(section => section.starts_with("Lot "))
  expect sections.size == lots.size
  for index, name in lots {
    expect_true_section(sections[index].lines(), model.members(name), now)
  }

  expect report.needs_engineer == model.wafers.any(wafer => wafer.need(now) != :nothing)

  (_, breaches) = report.text.cut_text("\nMoves that broke the rules\n")
  expect (breaches else "") == model.breaches.map(breach => breach_line(breach)).join("")
}

// A lot's part has a heading, then how the lot stands, and then the details of its holds and
// wafers.
fn expect_true_section(lines: [Str], members: [ModelWafer], now: Moment) {
  expect lines[0].starts_with("Lot {members[0].lot} on {members[0].plan.name}, ")

  standing = standing_lines(members, now)
  expect lines[1..].first_items(standing.size).join("\n") == standing.join("\n")

  details = lines[1 + standing.size..]
  expect not details.any(line => line.starts_with("  start by") or line.starts_with("  if rework"))
  expect_true_verdicts(details, members, now)
  expect_true_waits(details, members, now)
  expect_true_remedies(details, members, now)
}

fn standing_lines(members: [ModelWafer], now: Moment) -> List<Text> {
  due = model_fab.earliest_deadline(members).map(deadline => due_words(deadline, now))
  moves = model_fab.allowed_moves(members, now).map(move => move_words(move))
  needs = "  needs     {need_words(model_fab.worst_need(members, now))}"
  deadline = "  deadline  {due else "none"}"
  may = "  may       {if moves.is_empty() { "not move" } else { moves.join(", or ") }}"
  if members[0].plan.step_times.is_empty() { return [needs, deadline, may] }

  loops = model_fab.loops_but_for_holds(members, now)
  [needs, deadline, start_line(members, now), may]
    + loops.map(rework => rework_line(members, rework, now))
}

fn start_line(members: [ModelWafer], now: Moment) -> Text {
  (start, limit) = model_fab.start_by(members) else return "  start by  none"
  line = "  start by  {start_words(start, limit, now)}"
  step = members[0].progress.in_step else return line
  end = members[0].step_end(now) else panic("it's in a step")
  if end > now and end > start { "{line}; in {step} until {time.Timestamp.of(end)}" } else { line }
}

fn rework_line(members: [ModelWafer], rework: ReworkLoop, now: Moment) -> Text {
  due = model_fab.start_by(model_fab.sent_around(members, rework))
    .map(((start, limit)) => "start by {start_words(start, limit, now)}")
  line = "  if rework {rework.name}: {due else "no deadline"}"
  lost = model_fab.too_long_to_waive(members, rework, now)
  if lost.is_empty() { line } else { "{line}; too long to waive: {lost.join(" ")}" }
}

fn start_words(start: Moment, limit: Str, now: Moment) -> Text {
  "{due_words(start, now)} for {limit}"
}

fn due_words(due: Moment, now: Moment) -> Text {
  side = if due < now { "ago" } else { "left" }
  "{time.Timestamp.of(due)} ({span_words((due - now).abs())} {side})"
}

fn breach_line(breach: ModelBreach) -> Text {
  reasons = breach.reasons.join("; ")
  "  {time.Timestamp.of(breach.at)} {breach.lot} {move_words(breach.move)}: {reasons}\n"
}

// The holds are listed, and each wafer is named once, with its own need.
fn expect_true_verdicts(details: [Str], members: [ModelWafer], now: Moment) {
  var holds = Set<Text>(), verdicts_given = List<(Text, Text)>()
  for line in details {
    if line.strip_prefix("  held for  ") is some(list) { holds = names(list.replace(",", "")) }
    if not line.starts_with("    ") and line.cut_text(": ") is (wafers, some(notes)) {
      for wafer in wafers.words() { verdicts_given.push((wafer, notes.cut(';').0)) }
    }
  }

  expect holds == members[0].holds
  expect verdicts_given.sorted()
    == members
      .map(wafer => {
        need = wafer.need(now)
        verdict: Text = if need == :nothing { "good" } else { "needs {need_words(need)}" }
        (copy wafer.name, verdict)
      })
      .sorted()
}

// Under each wafer are all of its clocks and overruns, in the order that they started, and no
// others.
fn expect_true_waits(details: [Str], members: [ModelWafer], now: Moment) {
  for wafer in members {
    var listed = List<Text>(), is_its = false
    for line in details {
      (subject, some(notes)) = line.cut_text(": ") else continue
      if not line.starts_with("    ") {
        is_its = names(subject).has(wafer.name)
      } else if is_its {
        // A forecast ends its line, even after any remedies.
        expect not notes.contains("at best")
          or notes.cut_last(';').1?.starts_with(" at best") == true
        facts = notes.split_text("; ").filter(note => not is_about_remedies(note))
        listed.push("{subject.trim()}: {facts.join("; ")}")
      }
    }

    runs = wafer.diary.all_runs(wafer.plan.limits).sorted_by(run => run.started_by)
    expect listed == runs.map(run => run_words(wafer, run, now))
  }
}

fn is_about_remedies(note: Str) -> Bool {
  note == "no remedy" or note.starts_with("waive up to ") or note.starts_with("rework ")
}

fn run_words(wafer: ModelWafer, run: Run, now: Moment) -> Text {
  var name = copy run.limit.name, facts = List<Text>()
  if run.excess(now) > 0s {
    name.add("#{run.number}")
    counting = if run.end is none { " and counting" } else { "" }
    facts.push("{span_words(run.excess(now))} over{counting}")
  }

  if run.waived > 0s { facts.push("waived up to {span_words(run.waived)}") }
  if run.is_repaired { facts.push("repaired") }
  due = run.start + run.limit.max_wait + run.waived
  if run.end is none and now <= due {
    facts.push("begin {run.limit.to} by {time.Timestamp.of(due)} ({span_words(due - now)} left)")
  }

  if run.end is none {
    arrival = wafer.arrival(run.limit.to, wafer.step_end(now) else now)
    warning = if run.excess(arrival) > run.limit.max_waiver { ", too long to waive" } else { "" }
    if arrival > now and arrival > due {
      facts.push("at best {span_words(run.excess(arrival))} over{warning}")
    }
  }

  "{name}: {facts.join("; ")}"
}

fn span_words(span: Duration) -> Text {
  match (span.seconds() / 3600, span.seconds() / 60 % 60) {
    (0, 0) => "0s"
    (0, minutes) => "{minutes}m"
    (hours, 0) => "{hours}h"
    (hours, minutes) => "{hours}h{minutes}m"
  }
}

// A remedy is listed just when it would help to save the wafer.
fn expect_true_remedies(details: [Str], members: [ModelWafer], now: Moment) {
  var listed = List<(Text, Text, Text)>(), wafers = Set<Text>()
  for line in details {
    (subject, some(notes)) = line.cut_text(": ") else continue
    if not line.starts_with("    ") { wafers = names(subject) }
    for note in notes.replace(", or ", "; ").split_text("; ") {
      remedy = if note.starts_with("waive up to ") { "waive" } else { note }
      if remedy != "waive" and not remedy.starts_with("rework ") { continue }
      for wafer in wafers { listed.push((wafer, subject.trim(), remedy)) }
    }
  }

  expected = members.flat_map(wafer => {
    wafer.remedies(now).map(((overrun, remedy)) => (copy wafer.name, copy overrun, copy remedy))
  })

  expect listed.sorted() == expected.sorted()
}
