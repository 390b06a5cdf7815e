// A slow, plain version of the rules, which calls nothing in the library. A wafer only keeps a
// diary of what happened to it, and each answer is worked out afresh from that.
import ./routes { Limit, ReworkLoop }

pub type Entry =
  | began(Text)
  | finished(Text)
  | reworked(ReworkLoop)
  | rejoined(behind: List<Text>, ahead: List<Text>)  // the route's own steps
  | waived(limit: Text, number: Int, up_to: Duration)

pub data Diary { entries: List<(Moment, Entry)> = [] }

// A wait that's still running, or that ran over.
pub data Run {
  limit: Limit,
  number: Int,
  start: Moment,
  started_by: Size,  // which entry of the diary
  end: Moment? = none,
  waived: Duration = 0s,
  is_repaired: Bool = false,
}

pub fn Run.excess(self, now: Moment) -> Duration { (@end else now) - @start - @limit.max_wait }

pub fn Diary.runs(self, limit: Limit) -> List<Run> {
  var ended = List<Run>(), running: Run? = none
  for index, (time, entry) in @entries {
    is_repair = entry is :reworked(rework) and rework.repairs.has(limit.name)
    if (is_repair or entry == :began(limit.to)) and running.take() is some(run) {
      if run.excess(time) > 0s { ended.push(Run { ..run, end: time }) }
    }

    if is_repair {
      for edit run in ended { run.is_repaired = true }
    }

    is_rejoin = entry is :rejoined(behind, ahead) and behind.has(limit.from) and ahead.has(limit.to)
    if (is_rejoin or entry == :finished(limit.from)) and running is none {
      started_by = if is_rejoin { index - 1 } else { index }  // It's part of the move before it.
      running = Run { limit, number: ended.size + 1, start: time, started_by }
    }

    if entry is :waived(name, number, up_to) and name == limit.name {
      if number <= ended.size {
        ended[number - 1].waived = up_to
      } else if edit running is some(run) {
        run.waived = up_to
      }
    }
  }

  if running is some(run) { ended.push(run) }
  ended
}

pub fn Diary.all_runs(self, limits: [Limit]) -> List<Run> { limits.flat_map(limit => @runs(limit)) }

pub fn Diary.deadlines(self, limits: [Limit]) -> List<Moment> {
  @all_runs(limits)
    .filter(run => run.end is none)
    .map(run => run.start + run.limit.max_wait + run.waived)
}

pub fn Diary.total_overrun(self, limits: [Limit], now: Moment) -> Duration {
  var total = 0s
  for run in @all_runs(limits) {
    if run.excess(now) > 0s { total += run.excess(now) }
  }

  total
}

pub fn Diary.reworks(self) -> List<ReworkLoop> {
  @entries.filter_map(((_, entry)) => if entry is :reworked(rework) { copy rework } else { none })
}

// Whether it has taken the loop since it last finished a step.
pub fn Diary.has_just_taken(self, name: Str) -> Bool {
  for _, (_, entry) in reverse @entries {
    if entry is :finished(_) { return false }
    if entry is :reworked(rework) and rework.name == name { return true }
  }

  false
}

pub fn Diary.is_fit(self, limits: [Limit], now: Moment) -> Bool {
  reworks = @reworks()
  reworks.all(rework => reworks.count(other => other == rework) <= rework.allowed)
    and @all_runs(limits).all(run => run.is_repaired or run.excess(now) <= run.waived)
}

pub fn Diary.can_waive(self, limit: Limit, number: Int, up_to: Duration, now: Moment) -> Bool {
  @runs(limit).any(run => {
    run.number == number
      and not run.is_repaired
      and 0s < run.excess(now) <= up_to <= limit.max_waiver
  })
}
