// What it means for the report to show all of a wafer's clocks and overruns.
part of report

spec fn shows_wafer(lines: [Text], wafer: Wafer, now: Moment) -> Bool {
  any top in 0..lines.size { shows_wafer_at(lines, top, wafer, now) }
}

spec fn shows_wafer_at(lines: [Text], top: Int, wafer: Wafer, now: Moment) -> Bool {
  lists_waits(lines, top, wafer.waits, now) and lines[top].contains(wafer.name)
}

// The lines after `top` are for a wafer's waits, one each.
spec fn lists_waits(lines: [Text], top: Int, waits: [Wait], now: Moment) -> Bool {
  0 <= top
    and top + waits.size < lines.size
    and every i, wait in waits { shows_wait(lines[top + 1 + i], wait, now) }
}

// The line names the limit, says how long any overrun is, and gives any deadline that's still
// ahead.
spec fn shows_wait(line: Text, wait: Wait, now: Moment) -> Bool {
  opaque
  line.contains(wait.limit.name)
    and (wait.overrun(now) == 0s or line.contains(span_text(wait.overrun(now))))
    and if wait.deadline() is some(due) and due >= now {
      line.contains(due_text(wait.limit.to, due, now))
    }
}
