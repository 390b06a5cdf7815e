// What a cancel would give back to a wafer. Beginning a step doesn't change that, and a waiver
// that's given during the step changes it by just that waiver.
part of wafers

pub spec fn Wafer.waits_if_cancelled(self) -> [Wait] { resumed(@waits, @stops) }

// A cancel would have no clock to set running, as between steps.
pub spec fn Wafer.has_no_stops(self) -> Bool { @stops.is_empty() }

// The waits with these stops undone, from the last back.
spec fn resumed(waits: [Wait], stops: [Stop]) -> [Wait] {
  // **Nothing is forgiven.** Each wait is still there, and at most has its clock running again.
  claim every wait in waits {
    result.has(wait) or result.has(Wait { ..wait, stopped: none })
  }

  stop = stops.last() else return waits
  resumed(undone(waits, stop), stops[..stops.size - 1])
}

spec fn undone(waits: [Wait], stop: Stop) -> [Wait] {
  match stop {
    :late(at) if at < waits.size =>
      waits[..at] + [Wait { ..waits[at], stopped: none }] + waits[at + 1..]
    :on_time(at, wait) if at <= waits.size => waits[..at] + [wait] + waits[at..]
    else => waits
  }
}

spec fn with_waiver(waits: [Wait], overrun: OverrunId, up_to: Span) -> [Wait] {
  waits.map(wait => if wait.is_named(overrun) { Wait { ..wait, waived: up_to } } else { wait })
}

spec fn Wait.is_named(self, overrun: OverrunId) -> Bool {
  @limit.name == overrun.limit and @number == overrun.number
}

// The overrun is among the waits, so no clock that a stop has put aside can have its name.
proof fn waiver_outlasts_cancel(waits: [Wait], stops: [Stop], overrun: OverrunId, up_to: Span) {
  require are_numbered(resumed(waits, stops)) and any wait in waits { wait.is_named(overrun) }
  claim are_numbered(waits)
  claim resumed(with_waiver(waits, overrun, up_to), stops)
    == with_waiver(resumed(waits, stops), overrun, up_to)

  if stops.last() is some(stop) {
    waiver_outlasts_cancel(undone(waits, stop), stops[..stops.size - 1], overrun, up_to)
    prove undone(with_waiver(waits, overrun, up_to), stop)
      == with_waiver(undone(waits, stop), overrun, up_to)
  }
}
