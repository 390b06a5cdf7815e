// One wafer's clocks and overruns. They belong to the wafer, and go with it from lot to lot.
import ./routes { Limit, ReworkLoop, Span }

part cancel_restores_clocks

// One run of a limit's clock.
pub data Wait {
  limit: Limit,
  number: Int,  // 1 until the wafer has overrun this limit, then 2, and so on
  started: Moment,
  stopped: Moment? = none,
  waived: Span = 0s,  // how much of an overrun an engineer has accepted
  is_repaired: Bool = false,
}

// Names one of a wafer's overruns, as `resist#2` names its second of the limit `resist`.
pub data OverrunId { limit: Text, number: Int }

pub OverrunId is Shown {
  fn text(self) -> Text { "{@limit}#{@number}" }
}

// A clock may still be running when its overrun is waived, so a waiver says how far it goes.
pub data Waiver { overrun: OverrunId, up_to: Span, wafers: Set<Text> }

pub type WaiverError = no_such_overrun(wafer: Text) | too_short(wafer: Text) | above_max_waiver

pub WaiverError is Shown {
  fn text(self) -> Text {
    match self {
      :no_such_overrun(wafer) => "wafer {wafer} has no such overrun to waive"
      :too_short(wafer) => "wafer {wafer} is already further over than the waiver goes"
      :above_max_waiver => "the waiver goes further than its limit allows"
    }
  }
}

pub fn Wait.id(self) -> OverrunId { OverrunId { limit: @limit.name, number: @number } }

// How far past its limit the wait has gone.
pub fn Wait.overrun(self, now: Moment) -> Span {
  max((@stopped else now) - @started - @limit.max_wait, 0s)
}

// Whether it has an overrun that an engineer has yet to deal with.
pub fn Wait.is_outstanding(self, now: Moment) -> Bool {
  not @is_repaired and @overrun(now) > @waived
}

// Whether it has an overrun that's too long for any waiver.
pub fn Wait.needs_repair(self, now: Moment) -> Bool {
  not @is_repaired and @overrun(now) > @limit.max_waiver
}

// The last moment at which the wafer can begin the limit's second step. None once it has stopped.
pub fn Wait.deadline(self) -> Moment? {
  // **On time.** A running clock needs an engineer just when its deadline has passed.
  claim (result is none) == (@stopped is not none)
  claim if result is some(deadline) {
    every now: Moment {
      @is_outstanding(now) == (not @is_repaired and now > deadline)
    }
  }

  if @stopped is none { @started + @limit.max_wait + @waived } else { none }
}

// A clock that was stopped by beginning a step, and where it was among the wafer's waits. One that
// was on time has left them, so it's kept here, still running, in case the step is cancelled.
type Stop = late(index: Size) | on_time(index: Size, wait: Wait)

// `waits` has the running clocks and every overrun. A wait that ends on time is dropped.
pub type Wafer {
  pub readonly name: Text,
  pub readonly waits: List<Wait> = [],
  pub readonly reworks: List<Text> = [],  // the loop that it took each time
  pub readonly is_overworked: Bool = false,  // whether it took a loop more often than is allowed
  internal readonly is_off_route: Bool = false,  // whether it has rework steps left to finish
  internal readonly recent_reworks: List<Text> = [],  // those since it last finished a step
  stops: List<Stop> = [],  // those of the step that it's in, in the order that they were made
}
  // Its waits keep their rules, and still would after a cancel.
  claim are_sound(@waits)
  claim are_sound(resumed(@waits, @stops))

spec fn are_sound(waits: [Wait]) -> Bool {
  are_numbered(waits) and every wait in waits {
    // A wait that has stopped is an overrun, and one that's repaired has stopped.
    wait.is_running_or_late()
      and (not wait.is_repaired or wait.stopped is not none)
      // **Waiver limits.** No overrun is waived further than its limit allows.
      and wait.waived <= wait.limit.max_waiver
  }
}

// **Overruns' names.** No two of a wafer's overruns have the same name.
spec fn are_numbered(waits: [Wait]) -> Bool {
  every i in 0..waits.size {
    every j in 0..i {
      waits[i].limit.name != waits[j].limit.name or waits[i].number > waits[j].number
    }
  }
}

pub Wafer is Equal

internal fn Wafer.new(name: Str) -> Wafer { Wafer { name } }

// Does nothing if the limit's clock is already running, since that would reset it.
internal fn Wafer.start_clock(edit self, limit: Limit, now: Moment) {
  proved require @has_no_stops()
  claim has_started(old self, self, [limit], now)

  var number = 1
  for wait in @waits {
    if wait.limit.name != limit.name { continue }
    if wait.stopped is none { return }
    number = wait.number + 1
  }

  @waits.push(Wait { limit, number, started: now })
}

// These limits' clocks have been started, and nothing else about the wafer differs.
pub spec fn has_started(before: Wafer, after: Wafer, limits: [Limit], now: Moment) -> Bool {
  after == Wafer { ..before, waits: after.waits }
    and adds_clocks(before.waits, after.waits, limits, now)
}

// Each of these limits has a clock running: the one that already was, or else a new one from `now`.
spec fn adds_clocks(before: [Wait], after: [Wait], limits: [Limit], now: Moment) -> Bool {
  before.is_prefix_of(after)
    and (every limit in limits { is_timing(after, limit) })
    and every i in before.size..after.size {
      spec wait = after[i]
      wait == Wait { limit: wait.limit, number: wait.number, started: now }
        and limits.has(wait.limit)
        and not is_timing(before, wait.limit)
    }
}

pub spec fn is_timing(waits: [Wait], limit: Limit) -> Bool {
  any wait in waits { wait.limit.name == limit.name and wait.stopped is none }
}

// Stops the clocks of the limits that end at this step.
internal fn Wafer.begin_step(edit self, step: Str, now: Moment) {
  claim has_begun(old self, self, step, now)

  // **Overlapping limits.** The other clocks run on, and no overrun is forgiven.
  claim every wait in old @waits {
    if wait.stopped is none and wait.limit.to != step { @waits.has(wait) }
  }

  claim every wait in old @waits {
    if wait.is_outstanding(now) {
      @waits.has(wait) or @waits.has(Wait { ..wait, stopped: now })
    }
  }

  spec before = @waits
  for index in reverse 0..@waits.size {
    invariant resumed(@waits, @stops) == (old self).waits_if_cancelled()
    invariant @waits == before[..index] + waits_after_beginning(before[index..], step, now)

    if @waits[index].stopped is not none or @waits[index].limit.to != step { continue }
    if @waits[index].overrun(now) > 0s {
      @waits[index].stopped = now
      @stops.push(:late(index))
    } else {
      @stops.push(:on_time(index, @waits.remove(index)))
    }
  }
}

// The clocks that the step stopped now stay stopped, and any loop may be taken again.
internal fn Wafer.finish_step(edit self) {
  @stops.clear()
  @recent_reworks.clear()
}

// Its reworks all still count, but none is recent, and these limits' clocks have been started. It
// may have rejoined its route.
pub spec fn has_finished(before: Wafer, after: Wafer, limits: [Limit], now: Moment) -> Bool {
  spec is_off_route = after.is_off_route
  after == Wafer { ..before, waits: after.waits, stops: [], recent_reworks: [], is_off_route }
    and adds_clocks(before.waits, after.waits, limits, now)
}

// The tool never touched the wafer, so the clocks that the step stopped run on as if it hadn't
// begun.
internal fn Wafer.cancel_step(edit self) {
  claim has_resumed(old self, self)

  while @stops.pop() is some(stop) {
    invariant resumed(@waits, @stops) == (old self).waits_if_cancelled()

    match take stop {
      :late(index) => @waits[index].stopped = none
      :on_time(index, wait) => @waits.insert(index, wait)
    }
  }
}

// It has the clocks that it had before its step, and all of its reworks still count.
pub spec fn has_resumed(before: Wafer, after: Wafer) -> Bool {
  after == Wafer { ..before, waits: after.waits, stops: [] }
    and after.waits == before.waits_if_cancelled()
}

// The clocks that end at this step have stopped, until any cancel, and nothing else about the wafer
// differs.
pub spec fn has_begun(before: Wafer, after: Wafer, step: Str, now: Moment) -> Bool {
  after == Wafer { ..before, waits: after.waits, stops: after.stops }
    and after.waits == waits_after_beginning(before.waits, step, now)
    and after.waits_if_cancelled() == before.waits_if_cancelled()
}

spec fn waits_after_beginning(waits: [Wait], step: Str, now: Moment) -> [Wait] {
  waits.map(wait => wait.after_beginning(step, now)).filter(wait => wait.is_running_or_late())
}

spec fn Wait.after_beginning(self, step: Str, now: Moment) -> Wait {
  if @limit.to == step { Wait { ..self, stopped: @stopped else now } } else { self }
}

spec fn Wait.is_running_or_late(self) -> Bool {
  if @stopped is some(end) { end.micros() - @started.micros() > @limit.max_wait.micros() }
}

// Counts a rework, and stops and repairs the waits of the limits that its loop lists.
internal fn Wafer.rework(edit self, rework: ReworkLoop, now: Moment) {
  proved require @has_no_stops()

  // **Rework count.** Every rework is counted, and one too many marks the wafer for good.
  claim is_reworked(old self, self, rework, [], now) and @is_off_route

  // **Repairs.** The clocks and overruns of the other limits are untouched.
  claim every wait in old @waits {
    if not rework.repairs.has(wait.limit.name)
        and (wait.stopped is none or wait.overrun(now) > 0s) {
      @waits.has(wait)
    }
  }

  if not @has_rework_left(rework) { @is_overworked = true }
  @reworks.push(rework.name)
  @recent_reworks.push(rework.name)
  @is_off_route = true
  for edit wait in @waits {
    if not rework.repairs.has(wait.limit.name) { continue }
    wait.stopped = wait.stopped else now
    wait.is_repaired = true
  }

  prove @waits == (old @waits).map(wait => wait.after_rework(rework, now))
  drop_timely(edit @waits, now)
}

// The rework is counted, the waits that it lists are repaired, and the others are as they were.
// Then the clocks of `limits` have been started.
pub spec fn is_reworked(
  before: Wafer,
  after: Wafer,
  rework: ReworkLoop,
  limits: [Limit],
  now: Moment,
) -> Bool {
  spec waits = before.waits.map(wait => wait.after_rework(rework, now))
  after.name == before.name
    and after.reworks == before.reworks + [rework.name]
    and after.recent_reworks == before.recent_reworks + [rework.name]
    and after.is_overworked
      == (before.is_overworked or after.reworks.count_of(rework.name) > rework.allowed)
    and adds_clocks(waits.filter(wait => wait.is_running_or_late()), after.waits, limits, now)
}

spec fn Wait.after_rework(self, rework: ReworkLoop, now: Moment) -> Wait {
  if not rework.repairs.has(@limit.name) { return self }
  Wait { ..self, stopped: @stopped else now, is_repaired: true }
}

internal fn Wafer.rejoin_route(edit self) { @is_off_route = false }

// It's back on its route, these limits' clocks have been started, and nothing else about it
// differs.
pub spec fn has_rejoined(before: Wafer, after: Wafer, limits: [Limit], now: Moment) -> Bool {
  after == Wafer { ..before, waits: after.waits, is_off_route: false }
    and adds_clocks(before.waits, after.waits, limits, now)
}

pub fn Wafer.has_rework_left(self, rework: ReworkLoop) -> Bool {
  claim result == (@reworks.count_of(rework.name) < rework.allowed)

  @reworks.count(name => name == rework.name) < rework.allowed
}

fn drop_timely(edit waits: List<Wait>, now: Moment) {
  claim waits == (old waits).filter(wait => wait.is_running_or_late())

  waits.retain(wait => wait.stopped is none or wait.overrun(now) > 0s)
}

// Waives an overrun that has already begun, in place of any earlier waiver of it.
internal fn Wafer.waive(edit self, overrun: OverrunId, up_to: Span, now: Moment) {
  claim succeeds == (old self).can_waive(overrun, up_to, now)
  claim if fails { self == old self }
  claim if succeeds { is_only_waived(old self, self, overrun, up_to) }

  index = @waits.find_where(
    wait => wait.id() == overrun and not wait.is_repaired and wait.overrun(now) > 0s
  ) else fail WaiverError.no_such_overrun(@name)
  proof waiver_outlasts_cancel(@waits, @stops, overrun, up_to)
  edit wait = @waits[index]
  if up_to > wait.limit.max_waiver { fail WaiverError.above_max_waiver }
  if up_to < wait.overrun(now) { fail WaiverError.too_short(@name) }
  wait.waived = up_to
  prove @waits == with_waiver(old @waits, overrun, up_to)
}

// The overrun has begun and isn't repaired, and the waiver covers it without going too far.
pub spec fn Wafer.can_waive(self, overrun: OverrunId, up_to: Span, now: Moment) -> Bool {
  any wait in @waits {
    spec waited = (wait.stopped else now).micros() - wait.started.micros()
    wait.limit.name == overrun.limit
      and wait.number == overrun.number
      and not wait.is_repaired
      and 0 < waited - wait.limit.max_wait.micros() <= up_to.micros()
      and up_to <= wait.limit.max_waiver
  }
}

// The named overrun is waived as far as `up_to`, and nothing else about the wafer differs.
pub spec fn is_only_waived(before: Wafer, after: Wafer, overrun: OverrunId, up_to: Span) -> Bool {
  after == Wafer { ..before, waits: after.waits }
    and after.waits_if_cancelled() == with_waiver(before.waits_if_cancelled(), overrun, up_to)
    and after.waits.size == before.waits.size
    and every i, wait in before.waits {
      if wait.limit.name == overrun.limit and wait.number == overrun.number {
        after.waits[i] == Wait { ..wait, waived: up_to }
      } else {
        after.waits[i] == wait
      }
    }
}

// Whether it can continue without an engineer.
pub fn Wafer.is_good(self, now: Moment) -> Bool {
  not @is_overworked and not @waits.any(wait => wait.is_outstanding(now))
}

// All of the wafer's overruns added up, even if waived or repaired. Time past two overlapping
// limits counts for each.
pub fn Wafer.total_overrun(self, now: Moment) -> Duration {
  var total = 0s
  for wait in @waits { total += wait.overrun(now) }
  total
}

// The earliest deadline of its running clocks.
pub fn Wafer.deadline(self) -> Moment? { @waits.filter_map(wait => wait.deadline()).min() }
