// One wafer's clocks and overruns. They belong to the wafer, and go with it from lot to lot.
import ./routes { Limit, Span }

// One run of a limit's clock.
pub data Wait {
  limit: Limit,
  number: Int,  // 1 until the wafer has overrun this limit, then 2, and so on
  started: Moment,
  stopped: Moment? = none,
}

// How far past its limit the wait has gone.
pub fn Wait.overrun(self, now: Moment) -> Span {
  max((@stopped else now) - @started - @limit.max_wait, 0s)
}

// The last moment at which the wafer can begin the limit's second step. None once it has stopped.
pub fn Wait.deadline(self) -> Moment? {
  // **On time.** A running clock is overrun just when its deadline has passed.
  claim (result is none) == (@stopped is not none)
  claim if result is some(deadline) {
    every now: Moment { (@overrun(now) > 0s) == (now > deadline) }
  }

  if @stopped is none { @started + @limit.max_wait } else { none }
}

// `waits` has the running clocks and every overrun. A wait that ends on time is dropped.
pub type Wafer { pub readonly name: Text, pub readonly waits: List<Wait> = [] }

pub fn Wafer.new(name: Str) -> Wafer { Wafer { name } }

// Does nothing if the limit's clock is already running, since that would reset it.
pub fn Wafer.start_clock(edit self, limit: Limit, now: Moment) {
  claim (old @waits).is_prefix_of(@waits)
  claim @waits.any(wait => wait.limit.name == limit.name and wait.stopped is none)

  if @waits.any(wait => wait.limit.name == limit.name and wait.stopped is none) { return }
  number = @waits.count(wait => wait.limit.name == limit.name) + 1
  @waits.push(Wait { limit, number, started: now })
}

// Stops the clocks of the limits that end at this step.
pub fn Wafer.begin_step(edit self, step: Str, now: Moment) {
  for edit wait in @waits {
    if wait.stopped is none and wait.limit.to == step { wait.stopped = now }
  }

  @waits.retain(wait => wait.stopped is none or wait.overrun(now) > 0s)
}

// All of the wafer's overruns added up. Time past two overlapping limits counts for each.
pub fn Wafer.total_overrun(self, now: Moment) -> Duration {
  var total = 0s
  for wait in @waits { total += wait.overrun(now) }
  total
}

// The earliest deadline of its running clocks.
pub fn Wafer.deadline(self) -> Moment? { @waits.filter_map(wait => wait.deadline()).min() }
