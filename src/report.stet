// Describes a factory at one moment, for an engineer to read.
import printf
import time
import ./fabs { Breach, Fab, FabError, Status }
import ./lots { Lot, Move }
import ./routes { ReworkLoop }
import ./verdicts { Need, Objection }
import ./wafers { Wafer, Wait }

pub data Report { text: Text, needs_engineer: Bool }

pub fn Report.new(fab: Fab, now: Moment) -> Report fails FabError {
  // **What an engineer reads.** Under each lot's heading are its own need, deadline and moves.
  claim if succeeds {
    every name, lot in fab.lots {
      result.text.contains(
        summary(
          heading(name, lot),
          verdicts.lot_need(lot, now),
          lot.deadline(),
          verdicts.allowed_moves(lot, now),
          now,
        )
      )
    }
  }

  // **No lot is overlooked,** and there's no false alarm.
  claim if succeeds {
    result.needs_engineer == any _, lot in fab.lots { verdicts.lot_need(lot, now) != :nothing }
  }

  statuses = statuses_by_urgency(fab, now)
  var text = printed(["As of {moment_text(now)}"])
  for done, (name, status) in statuses {
    invariant every (earlier, its) in statuses[..done] {
      text.contains(
        summary(heading(earlier, fab.lots[earlier]), its.need, its.deadline, its.moves, now)
      )
    }

    lot = fab.lots[name]
    text.add(summary(heading(name, lot), status.need, status.deadline, status.moves, now))
    text.add(printed(detail_lines(lot, status, now)))
  }

  text.add(printed(record_lines(fab)))
  Report { text, needs_engineer: statuses.any(((_, status)) => status.need != :nothing) }
}

// The worst need comes first, and then the earliest deadline.
fn statuses_by_urgency(fab: Fab, now: Moment) -> List<(Text, Status)> {
  claim if succeeds {
    every name, _ in fab.lots {
      any (listed, _) in result { listed == name }
    }
  }

  claim if succeeds {
    every (name, status) in result {
      fab.lots.get(name) is some(lot)
        and status.need == verdicts.lot_need(lot, now)
        and status.deadline == lot.deadline()
        and status.moves == verdicts.allowed_moves(lot, now)
    }
  }

  var statuses = fab.lots.map((name, _) => (copy name, fab.status(name, now)))
  statuses.sort_by(((name, status)) => {
    (-Int(status.need), status.deadline is none, status.deadline else now, name[..])
  })

  statuses
}

fn printed(lines: [Text]) -> Text {
  var text = ""
  for line in lines { text.add("{printf.replace_control_chars(line)}\n") }
  text
}

fn record_lines(fab: Fab) -> List<Text> {
  var lines = List<Text>()
  if not fab.scrapped.is_empty() { lines += ["", "Scrapped"] }
  for scrapped in fab.scrapped {
    notes = [copy scrapped.wafer.name] + record_of(scrapped.wafer, scrapped.at)
    lines.push("  {moment_text(scrapped.at)} {scrapped.lot}: {notes.join("; ")}")
  }

  if not fab.breaches.is_empty() { lines += ["", "Moves that broke the rules"] }
  for breach in fab.breaches { lines.push("  {breach_text(breach)}") }
  lines
}

fn heading(name: Str, lot: Lot) -> Text { "Lot {name} on {lot.route.name}, {place_text(lot)}" }

// The claim on the report calls this too, so it's given no lot or wafer to work anything out from.
fn summary(title: Str, need: Need, deadline: Moment?, moves: [Move], now: Moment) -> Text {
  choices = moves.map(move => move_text(move))
  printed([
    "",
    title,
    "  needs     {need_text(need)}",
    "  deadline  {if deadline is some(due) { deadline_text(due, now) } else { "none" }}",
    "  may       {if choices.is_empty() { "not move" } else { choices.join(", or ") }}",
  ])
}

fn detail_lines(lot: Lot, status: Status, now: Moment) -> List<Text> {
  var lines = List<Text>()
  if not lot.holds.is_empty() { lines.push("  held for  {lot.holds.keys().join(", ")}") }

  // Wafers that would be described in the same words are listed together.
  var groups = Map<List<Text>, List<Text>>()
  for index, (wafer_name, need) in status.wafer_needs {
    description = wafer_lines(lot, lot.wafers[index], need, now)
    groups.get_or_insert(description, []).push(wafer_name)
  }

  for description, names in groups {
    lines.push("  {names.join(" ")}: {description[0]}")
    for line in description[1..] { lines.push("    {line}") }
  }

  lines
}

// A summary, and then a line for each wait.
fn wafer_lines(lot: Lot, wafer: Wafer, need: Need, now: Moment) -> List<Text> {
  verdict: Text = if need == :nothing { "good" } else { "needs {need_text(need)}" }
  var lines: List<Text> = [([verdict] + record_of(wafer, now)).join("; ")]
  loops: List<ReworkLoop> = if need == :nothing { [] } else { loops_to_list(lot, wafer) }
  for wait in wafer.waits { lines.push(wait_text(wait, need, loops, now)) }
  lines
}

// The loops in the wafer's reach, in the order that the route gives them.
fn loops_to_list(lot: Lot, wafer: Wafer) -> List<ReworkLoop> {
  in_reach = verdicts.loops_in_reach(lot, wafer)
  lot.route.loops.filter(rework => in_reach.has(rework))
}

fn record_of(wafer: Wafer, now: Moment) -> List<Text> {
  var notes = List<Text>(), counts = Map<Text, Int>()
  for name in wafer.reworks { counts.increment(name) }
  for name, count in counts { notes.push("{count} x {name}") }
  if wafer.is_overworked { notes.push("reworked too often") }

  total = wafer.total_overrun(now)
  if total > 0s { notes.push("{span_text(total)} over in all") }
  notes
}

fn wait_text(wait: Wait, need: Need, loops: [ReworkLoop], now: Moment) -> Text {
  overrun = wait.overrun(now)
  var notes = List<Text>()
  if overrun > 0s {
    notes.push("{span_text(overrun)} over{if wait.stopped is none { " and counting" } else { "" }}")
  }

  if wait.waived > 0s { notes.push("waived up to {span_text(wait.waived)}") }
  if wait.is_repaired { notes.push("repaired") }
  if wait.deadline() is some(due) and due >= now {
    notes.push("begin {wait.limit.to} by {deadline_text(due, now)}")
  }

  if wait.is_outstanding(now) {
    remedies = remedies_for(wait, loops, now)
    if remedies.is_empty() {
      notes.push("no remedy")
    } else if need != :scrap {  // Dealing with this overrun wouldn't save the wafer.
      notes.push(remedies.join(", or "))
    }
  }

  "{if overrun > 0s { "{wait.id()}" } else { copy wait.limit.name }}: {notes.join("; ")}"
}

fn remedies_for(wait: Wait, loops: [ReworkLoop], now: Moment) -> List<Text> {
  var remedies = List<Text>()
  if not wait.needs_repair(now) {
    remedies.push("waive up to {span_text(wait.limit.max_waiver)}")
  }

  for rework in loops {
    if rework.repairs.has(wait.limit.name) { remedies.push("rework {rework.name}") }
  }

  remedies
}

fn place_text(lot: Lot) -> Text {
  if lot.place.in_step is some(step) { return "in {step}" }
  if lot.route.next_step(lot.place) is some(step) { "waiting for {step}" } else { "at the end" }
}

table need_text(need: Need) -> Str {
  :nothing => "nothing"
  :waiver  => "a waiver"
  :rework  => "rework"
  :scrap   => "scrapping"
}

fn move_text(move: Move) -> Text {
  match move {
    :begin(step) => "begin {step}"
    :finish(step) => "finish {step}"
    :rework(name) => "rework {name}"
  }
}

fn breach_text(breach: Breach) -> Text {
  reasons = breach.objections.map(objection => objection_text(objection))
  "{moment_text(breach.at)} {breach.lot} {move_text(breach.move)}: {reasons.join("; ")}"
}

fn objection_text(objection: Objection) -> Text {
  match objection {
    :on_hold => "the lot was on hold"
    :needs_engineer(wafers) => "{wafers.join(" ")} needed an engineer"
    :no_reworks_left(wafers) => "{wafers.join(" ")} had no reworks left"
    :already_lost(wafers) => "{wafers.join(" ")} already needed scrapping"
    :beyond_saving(wafers) => "it left {wafers.join(" ")} beyond saving"
  }
}

fn deadline_text(due: Moment, now: Moment) -> Text {
  // A timestamp has no way to write a later year.
  if time.Timestamp.of(due).moment() != due { return "a time after the year 9999" }
  relative = if due < now { "{span_text(now - due)} ago" } else { "{span_text(due - now)} left" }
  "{moment_text(due)} ({relative})"
}

fn moment_text(moment: Moment) -> Text { "{time.Timestamp.of(moment)}" }

// Writes 2h and 1h30m in place of 2h0m0s and 1h30m0s.
fn span_text(span: Duration) -> Text {
  time.format_duration(span).replace("m0s", "m").replace("h0m", "h")
}
