// Describes a factory at one moment, for an engineer to read.
import printf
import time
import ./fabs { Breach, Fab, FabError, Status }
import ./forecasts { Forecast, Miss, ReworkForecast, StartBy }
import ./lots { Lot, Move }
import ./verdicts { Condition, Need, Objection, Remedy }
import ./wafers { Wafer, Wait }

part nothing_left_out

pub data Report { text: Text, needs_engineer: Bool }

pub fn Report.new(fab: Fab, now: Moment) -> Report fails FabError {
  // **What an engineer reads.** Under each lot's heading are its own need, deadline, start-by time
  // and moves, what each rework would mean, and then all of its details.
  claim if succeeds {
    every name, lot in fab.lots {
      spec moves = verdicts.allowed_moves(lot, now)
      spec standing = Standing {
        need: verdicts.lot_need(lot, now),
        deadline: lot.deadline(),
        moves,
        forecast: Forecast(lot, moves, now),
        has_step_times: not lot.route.step_times.is_empty(),
        in_step: lot.place.in_step,
      }

      result.text.contains(section(heading(name, lot), standing, detail_lines(lot, now), now))
    }
  }

  // **No lot is overlooked,** and there's no false alarm.
  claim if succeeds {
    result.needs_engineer == any _, lot in fab.lots { verdicts.lot_need(lot, now) != :nothing }
  }

  statuses = statuses_by_urgency(fab, now)
  var text = printed(["As of {moment_text(now)}"])
  for done, (name, status) in statuses {
    invariant every (earlier, its) in statuses[..done] {
      spec lot = fab.lots[earlier]
      text.contains(section(heading(earlier, lot), Standing(lot, its), detail_lines(lot, now), now))
    }

    lot = fab.lots[name]
    text.add(section(heading(name, lot), Standing(lot, status), detail_lines(lot, now), now))
  }

  text.add(printed(record_lines(fab)))
  Report { text, needs_engineer: statuses.any(((_, status)) => status.need != :nothing) }
}

// The worst need comes first, and then the earliest start-by time.
fn statuses_by_urgency(fab: Fab, now: Moment) -> List<(Text, Status)> {
  claim if succeeds {
    every name, _ in fab.lots {
      any (listed, _) in result { listed == name }
    }
  }

  claim if succeeds {
    every (name, status) in result {
      fab.lots.get(name) is some(lot)
        and status.need == verdicts.lot_need(lot, now)
        and status.deadline == lot.deadline()
        and status.moves == verdicts.allowed_moves(lot, now)
        and status.forecast == Forecast(lot, status.moves, now)
    }
  }

  var statuses = fab.lots.map((name, _) => (copy name, fab.status(name, now)))
  statuses.sort_by(((name, status)) => {
    start_by = status.forecast.start_by?.at
    (-Int(status.need), start_by is none, start_by else now, name[..])
  })

  statuses
}

fn printed(lines: [Text]) -> Text {
  claim result.bytes == lines.flat_map(line => "{printf.replace_control_chars(line)}\n".bytes)

  var text = ""
  for line in lines { text.add("{printf.replace_control_chars(line)}\n") }
  text
}

fn record_lines(fab: Fab) -> List<Text> {
  var lines = List<Text>()
  if not fab.scrapped.is_empty() { lines += ["", "Scrapped"] }
  for scrapped in fab.scrapped {
    notes = [copy scrapped.wafer.name] + record_of(scrapped.wafer, scrapped.at)
    lines.push("  {moment_text(scrapped.at)} {scrapped.lot}: {notes.join("; ")}")
  }

  if not fab.breaches.is_empty() { lines += ["", "Moves that broke the rules"] }
  for breach in fab.breaches { lines.push("  {breach_text(breach)}") }
  lines
}

fn heading(name: Str, lot: Lot) -> Text { "Lot {name} on {lot.route.name}, {place_text(lot)}" }

// What's printed of a lot between its heading and the details of its holds and wafers.
data Standing {
  need: Need,
  deadline: Moment?,
  moves: [Move],
  forecast: read Forecast,
  has_step_times: Bool,
  in_step: Str?,
}

fn Standing.new(lot: Lot, status: Status) -> Standing {
  Standing {
    need: status.need,
    deadline: status.deadline,
    moves: status.moves,
    forecast: status.forecast,
    has_step_times: not lot.route.step_times.is_empty(),
    in_step: lot.place.in_step,
  }
}

// A lot's part of the report. The claim on the report calls this too, so it's given no lot or wafer
// to work anything out from.
fn section(title: Str, standing: Standing, details: [Text], now: Moment) -> Text {
  claim result.ends_with(printed(details))

  deadline = standing.deadline.map(due => deadline_text(due, now))
  var lines: List<Text> = [
    "",
    title,
    "  needs     {need_text(standing.need)}",
    "  deadline  {deadline else "none"}",
  ]

  if standing.has_step_times {
    lines.push(start_line(standing.forecast, standing.in_step, now))
  }

  lines.push(may_line(standing.moves))
  for rework in standing.forecast.reworks { lines.push(rework_line(rework, now)) }

  printed(lines) + printed(details)
}

fn start_line(forecast: Forecast, in_step: Str?, now: Moment) -> Text {
  start = forecast.start_by else return "  start by  none"
  var line = "  start by  {start_text(start, now)}"
  if (in_step, forecast.step_end) is (some(step), some(end)) and end > max(now, start.at) {
    line.add("; in {step} until {unwritable_text(end) else moment_text(end)}")
  }

  line
}

fn may_line(moves: [Move]) -> Text {
  choices = moves.map(move => move_text(move))
  "  may       {if choices.is_empty() { "not move" } else { choices.join(", or ") }}"
}

fn rework_line(rework: ReworkForecast, now: Moment) -> Text {
  var line = "  if rework {rework.loop_name}: "
  line.add(
    if rework.start_by is some(start) { "start by {start_text(start, now)}" } else { "no deadline" }
  )
  if not rework.too_long_to_waive.is_empty() {
    line.add("; too long to waive: {rework.too_long_to_waive.join(" ")}")
  }

  line
}

fn start_text(start: StartBy, now: Moment) -> Text {
  "{deadline_text(start.at, now)} for {start.limit}"
}

fn detail_lines(lot: Lot, now: Moment) -> List<Text> {
  // **Nothing is left out.** Each wafer is named, and then has a line for each clock and overrun.
  claim every wafer in lot.wafers { shows_wafer(result, wafer, now) }

  var lines = List<Text>()
  if not lot.holds.is_empty() { lines.push("  held for  {lot.holds.keys().join(", ")}") }
  groups = group_wafers(lot, now).map((description, names) => group_lines(names, description))
  for done, group in groups {
    invariant every wafer in lot.wafers {
      every earlier in groups[..done] {
        if shows_wafer_at(earlier, 0, wafer, now) { shows_wafer(lines, wafer, now) }
      }
    }

    lines += group
  }

  lines
}

// Wafers that would be described in the same words are listed together. Each `Condition` is
// described once, so `wafer_lines` mustn't depend on anything else about a wafer.
fn group_wafers(lot: Lot, now: Moment) -> Map<List<Text>, List<Text>> {
  claim every wafer in lot.wafers {
    any description, names in result {
      names.has(wafer.name) and lists_waits(description, 0, wafer.waits, now)
    }
  }

  var groups = Map<List<Text>, List<Text>>(), described = Map<Condition, List<Text>>()
  for wafer in lot.wafers {
    invariant every condition, lines in described { lists_waits(lines, 0, condition.waits, now) }

    description = described.get_or_insert_by(Condition(wafer), () => wafer_lines(lot, wafer, now))
    groups.get_or_insert(description, []).push(wafer.name)
  }

  groups
}

fn group_lines(names: [Text], description: [Text]) -> List<Text> {
  claim result.size == description.size > 0
  claim every name in names { result[0].contains(name) }
  claim every i in 1..description.size { result[i] == description[i] }

  var lines = copy description
  lines[0] = "  {names.join(" ")}: {description[0]}"
  lines
}

// A summary, and then a line for each wait.
fn wafer_lines(lot: Lot, wafer: Wafer, now: Moment) -> List<Text> {
  claim lists_waits(result, 0, wafer.waits, now)

  need = verdicts.wafer_need(lot, wafer, now)
  verdict: Text = if need == :nothing { "good" } else { "needs {need_text(need)}" }
  var lines: List<Text> = [([verdict] + record_of(wafer, now)).join("; ")]
  loops = if need == :nothing {
    Set<Text>()
  } else {
    verdicts.loops_in_reach(lot.route, lot.place.position, wafer)
  }

  for wait in wafer.waits {
    remedies = verdicts.remedies_for(wait, lot.route, loops, now)
    lines.push(wait_text(wait, need, remedies, forecasts.miss_at_best(lot, wait, now), now))
  }

  lines
}

fn record_of(wafer: Wafer, now: Moment) -> List<Text> {
  var notes = List<Text>(), counts = Map<Text, Int>()
  for name in wafer.reworks { counts.increment(name) }
  for name, count in counts { notes.push("{count} x {name}") }
  if wafer.is_overworked { notes.push("reworked too often") }

  total = wafer.total_overrun(now)
  if total > 0s { notes.push("{span_text(total)} over in all") }
  notes
}

fn wait_text(wait: Wait, need: Need, remedies: [Remedy], miss: Miss?, now: Moment) -> Text {
  claim shows_wait(result, wait, now)

  overrun = wait.overrun(now)
  var notes = List<Text>()
  if overrun > 0s {
    notes.push("{span_text(overrun)} over{if wait.stopped is none { " and counting" } else { "" }}")
  }

  if wait.waived > 0s { notes.push("waived up to {span_text(wait.waived)}") }
  if wait.is_repaired { notes.push("repaired") }
  if wait.deadline() is some(due) and due >= now { notes.push(due_text(wait.limit.to, due, now)) }

  if wait.is_outstanding(now) {
    if remedies.is_empty() {
      notes.push("no remedy")
    } else if need != :scrap {  // Dealing with this overrun wouldn't save the wafer.
      notes.push(remedies_text(remedies))
    }
  }

  if miss is some(ahead) { notes.push(miss_text(ahead)) }
  wait_line(if overrun > 0s { "{wait.id()}" } else { copy wait.limit.name }, notes)
}

fn miss_text(miss: Miss) -> Text {
  text = "at best {span_text(miss.overrun)} over"
  if miss.is_too_long_to_waive { "{text}, too long to waive" } else { text }
}

fn due_text(step: Str, due: Moment, now: Moment) -> Text {
  "begin {step} by {deadline_text(due, now)}"
}

fn wait_line(label: Str, notes: [Text]) -> Text {
  claim result.contains(label) and every note in notes { result.contains(note) }

  "    {label}: {notes.join("; ")}"
}

fn remedies_text(remedies: [Remedy]) -> Text {
  var text = ""
  for index, remedy in remedies {
    if index > 0 { text.add(", or ") }
    match remedy {
      :waive(up_to) => text.add("waive up to {span_text(up_to)}")
      :rework(name) => text.add("rework {name}")
    }
  }

  text
}

fn place_text(lot: Lot) -> Text {
  if lot.place.in_step is some(step) { return "in {step}" }
  if lot.route.next_step(lot.place) is some(step) { "waiting for {step}" } else { "at the end" }
}

table need_text(need: Need) -> Str {
  :nothing => "nothing"
  :waiver  => "a waiver"
  :rework  => "rework"
  :scrap   => "scrapping"
}

fn move_text(move: Move) -> Text {
  match move {
    :begin(step) => "begin {step}"
    :finish(step) => "finish {step}"
    :rework(name) => "rework {name}"
  }
}

fn breach_text(breach: Breach) -> Text {
  reasons = breach.objections.map(objection => objection_text(objection))
  "{moment_text(breach.at)} {breach.lot} {move_text(breach.move)}: {reasons.join("; ")}"
}

fn objection_text(objection: Objection) -> Text {
  match objection {
    :on_hold => "the lot was on hold"
    :needs_engineer(wafers) => "{wafers.join(" ")} needed an engineer"
    :no_reworks_left(wafers) => "{wafers.join(" ")} had no reworks left"
    :already_lost(wafers) => "{wafers.join(" ")} already needed scrapping"
    :beyond_saving(wafers) => "it left {wafers.join(" ")} beyond saving"
  }
}

fn deadline_text(due: Moment, now: Moment) -> Text {
  if unwritable_text(due) is some(words) { return words }
  relative = if due < now { "{span_text(now - due)} ago" } else { "{span_text(due - now)} left" }
  "{moment_text(due)} ({relative})"
}

// What to say of a moment that a timestamp has no way to write. None for any other.
fn unwritable_text(moment: Moment) -> Text? {
  nearest = time.Timestamp.of(moment).moment()
  if moment > nearest { return "a time after the year 9999" }
  if moment < nearest { "a time before the year 0" } else { none }
}

fn moment_text(moment: Moment) -> Text { "{time.Timestamp.of(moment)}" }

// Writes 2h and 1h30m in place of 2h0m0s and 1h30m0s.
fn span_text(span: Duration) -> Text {
  time.format_duration(span).replace("m0s", "m").replace("h0m", "h")
}
