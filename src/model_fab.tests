// A slow, plain factory, which calls nothing in the library. It has no lots: each wafer just knows
// the name of the one that it's in, and keeps its own holds, diary and list of steps to do.
import ./fabs { Event }
import ./lots { Move }
import ./model { Diary, Run }
import ./routes { Limit, ReworkLoop, Span }
import ./verdicts { Need }
import ./wafers { Waiver }

// A route, as the engineers supplied it.
pub data Plan {
  name: Text,
  steps: List<Text>,
  limits: List<Limit>,
  loops: List<ReworkLoop>,
  step_times: Map<Text, Span> = Map(),
}

pub fn Plan.time_of(self, step: Str) -> Duration { @step_times.get(step) else 0s }

// Whether a lot that never waits would miss the limit, on the route or from the start of a loop.
pub fn Plan.is_too_slow_for(self, limit: Limit) -> Bool {
  var paths: List<List<Text>> = [@steps]
  for rework in @loops {
    paths.push(rework.steps + @steps[(@steps.find(rework.back_to) else panic("it's a step"))..])
  }

  paths.any(path => @misses(limit, path, 0s))
}

// Whether a lot that follows the path and never waits would go over the limit by more than `slack`.
fn Plan.misses(self, limit: Limit, path: [Text], slack: Duration) -> Bool {
  var now = 0s, started: Duration? = none
  for step in path {
    if step == limit.to and started.take() is some(start) and now - start > limit.max_wait + slack {
      return true
    }

    now += @time_of(step)
    if step == limit.from and started is none { started = now }
  }

  false
}

pub data Progress {
  in_step: Text? = none,
  rework_steps: List<Text> = [],  // These come first.
  route_steps: List<Text>,
}

pub fn Progress.next_step(self) -> Text? { (@rework_steps + @route_steps).first() }

// Every move that the route has from here.
pub fn Progress.open_moves(self, plan: Plan) -> List<Move> {
  if @in_step is some(step) { return [:finish(step)] }

  var moves = List<Move>()
  if @next_step() is some(step) { moves.push(:begin(step)) }
  for rework in plan.loops {
    is_early = @route_steps.has(rework.back_to) and @route_steps[0] != rework.back_to
    is_late = rework.until is some(step) and not @route_steps.has(step)
    if not is_early and not is_late { moves.push(:rework(rework.name)) }
  }

  moves
}

pub fn Progress.follow(edit self, plan: Plan, move: Move) {
  match move {
    :begin(step) => {
      @in_step = step
      if @rework_steps.is_empty() { @route_steps.remove(0) } else { @rework_steps.remove(0) }
    }
    :finish(_) => @in_step = none
    :rework(name) => {
      rework = plan.loop_named(name)
      @rework_steps += rework.steps
      @route_steps = plan.steps
      while @route_steps[0] != rework.back_to { @route_steps.remove(0) }
    }
  }
}

fn Plan.loop_named(self, name: Str) -> ReworkLoop {
  @loops.first_where(rework => rework.name == name) else panic("the move was possible")
}

pub data ModelWafer {
  name: Text,
  lot: Text,
  plan: Plan,
  progress: Progress,
  is_off_route: Bool = false,  // from a rework until it has no rework steps left to finish
  step_began: Moment = Moment.epoch(),
  began_from: Progress? = none,  // where it was waiting before its latest `begin`
  holds: Set<Text> = Set(),
  diary: Diary = Diary {},
}

fn ModelWafer.make_move(edit self, move: Move, now: Moment) {
  if move is :begin(_) { @began_from = @progress }
  @progress.follow(@plan, move)
  @diary.entries.push(
    (
      now,
      match move {
        :begin(step) => :began(step)
        :finish(step) => :finished(step)
        :rework(name) => :reworked(@plan.loop_named(name))
      },
    )
  )

  if move is :begin(_) { @step_began = now }
  if move is :rework(_) { @is_off_route = true }
  if @is_off_route and @progress.in_step is none and @progress.rework_steps.is_empty() {
    behind = @plan.steps.filter(step => not @progress.route_steps.has(step))
    @diary.entries.push((now, :rejoined(behind, @progress.route_steps)))
    @is_off_route = false
  }
}

// The step's beginning is struck from its diary, and any waiver that came after that stays.
fn ModelWafer.cancel(edit self) {
  began = @diary.entries.find_last_where(((_, entry)) => entry is :began(_))
  @diary.entries.remove(began else panic("it's in a step"))
  @progress = @began_from else panic("it's in a step")
}

pub fn ModelWafer.step_end(self, now: Moment) -> Moment? {
  max(@step_began + @plan.time_of(try @progress.in_step), now)
}

// When it would next begin the step, if it set off at `start` and never waited.
pub fn ModelWafer.arrival(self, step: Str, start: Moment) -> Moment {
  var time = start
  for next in @progress.rework_steps + @progress.route_steps {
    if next == step { return time }
    time += @plan.time_of(next)
  }

  panic("the step is ahead")
}

pub fn ModelWafer.running(self, limit: Limit) -> List<Run> {
  @diary.runs(limit).filter(run => run.end is none)
}

fn ModelWafer.can_waive(self, waiver: Waiver, now: Moment) -> Bool {
  @plan.limits.any(limit => {
    limit.name == waiver.overrun.limit
      and @diary.can_waive(limit, waiver.overrun.number, waiver.up_to, now)
  })
}

// Finds its need by trying things: every waiver, and then every series of reworks.
pub fn ModelWafer.need(self, now: Moment) -> Need {
  if @diary.is_fit(@plan.limits, now) { return :nothing }

  wafer = @after_every_waiver(now)
  if wafer.is_fit_after_reworks(0, now) { return :waiver }
  if wafer.is_fit_after_reworks(@plan.loops.size, now) { :rework } else { :scrap }
}

// Each overrun's name, with each waiver or rework that deals with it on a way to saving the wafer.
pub fn ModelWafer.remedies(self, now: Moment) -> List<(Text, Text)> {
  if @need(now) is :nothing | :scrap { return [] }

  loops = @after_every_waiver(now).saving_loops(@plan.loops.size, now)
  var remedies = List<(Text, Text)>()
  for run in @diary.all_runs(@plan.limits) {
    if run.is_repaired or run.excess(now) <= run.waived { continue }
    overrun = "{run.limit.name}#{run.number}"
    if run.excess(now) <= run.limit.max_waiver { remedies.push((overrun, "waive")) }
    for name in loops {
      if @plan.loop_named(name).repairs.has(run.limit.name) {
        remedies.push((overrun, "rework {name}"))
      }
    }
  }

  remedies
}

// The loops in every series of up to `most` that leaves it fit.
fn ModelWafer.saving_loops(self, most: Int, now: Moment) -> Set<Text> {
  var loops = Set<Text>()
  if most == 0 { return loops }
  for move in possible_moves([copy self]) {
    :rework(name) = move else continue
    after = @after(move, now)
    later = after.saving_loops(most - 1, now)
    if not later.is_empty() or after.is_fit_after_reworks(0, now) { loops.add(name) }
    loops.add_all(later)
  }

  loops
}

// It finishes any step that it's in too, so that it can be reworked.
fn ModelWafer.after_every_waiver(self, now: Moment) -> ModelWafer {
  var wafer = copy self
  if @progress.in_step is some(step) { wafer.make_move(:finish(step), now) }
  for run in @diary.all_runs(@plan.limits) {
    if @diary.can_waive(run.limit, run.number, run.limit.max_waiver, now) {
      wafer.diary.entries.push((now, :waived(run.limit.name, run.number, run.limit.max_waiver)))
    }
  }

  wafer
}

fn ModelWafer.is_fit_after_reworks(self, most: Int, now: Moment) -> Bool {
  @diary.is_fit(@plan.limits, now)
    or (most > 0 and possible_moves([copy self]).any(move => {
      move is :rework(_) and @after(move, now).is_fit_after_reworks(most - 1, now)
    }))
}

fn ModelWafer.after(self, move: Move, now: Moment) -> ModelWafer {
  var wafer = copy self
  wafer.make_move(move, now)
  wafer
}

// A rework too many leaves a wafer needing scrapping, so that rule needs no test of its own.
fn ModelWafer.may(self, move: Move, now: Moment) -> Bool {
  match move {
    :begin(_) => @holds.is_empty() and @need(now) == :nothing
    :finish(_) => true
    :rework(_) => @holds.is_empty() and @after(move, now).need(now) != :scrap
  }
}

table Fault | words: Str {
  unfit     | "WAFERS needed an engineer"
  spent     | "WAFERS had no reworks left"
  was_lost  | "WAFERS already needed scrapping"
  is_lost   | "it left WAFERS beyond saving"
}

fn ModelWafer.fault(self, move: Move, now: Moment) -> Fault? {
  :rework(name) = move else return if @need(now) == :nothing { none } else { :unfit }
  taken = @diary.reworks().count(rework => rework.name == name)
  if taken >= @plan.loop_named(name).allowed { return :spent }
  if @need(now) == :scrap { return :was_lost }
  if @after(move, now).need(now) == :scrap { :is_lost } else { none }
}

// These take the wafers of one lot.

// Every move that could be made, rightly or wrongly.
pub fn possible_moves(members: [ModelWafer]) -> List<Move> {
  members[0].progress.open_moves(members[0].plan).filter(move => {
    not (move is :rework(name) and members.all(wafer => wafer.diary.has_just_taken(name)))
  })
}

pub fn allowed_moves(members: [ModelWafer], now: Moment) -> List<Move> {
  possible_moves(members).filter(move => members.all(wafer => wafer.may(move, now)))
}

// Why the move would be wrong, in the report's words.
pub fn reasons_against(members: [ModelWafer], move: Move, now: Moment) -> List<Text> {
  var reasons = List<Text>()
  if move is :finish(_) { return reasons }
  if not members[0].holds.is_empty() { reasons.push("the lot was on hold") }
  for fault in Fault.all {
    named = members.filter(wafer => wafer.fault(move, now) == fault).map(wafer => copy wafer.name)
    if not named.is_empty() { reasons.push(fault.words.replace("WAFERS", named.join(" "))) }
  }

  reasons
}

pub fn worst_need(members: [ModelWafer], now: Moment) -> Need {
  needs = members.map(wafer => wafer.need(now))
  [Need.scrap, :rework, :waiver].first_where(need => needs.has(need)) else :nothing
}

pub fn earliest_deadline(members: [ModelWafer]) -> Moment? {
  members.flat_map(wafer => wafer.diary.deadlines(wafer.plan.limits)).min()
}

// The earliest start-by time, with the first limit that has it.
pub fn start_by(members: [ModelWafer]) -> (Moment, Text)? {
  var earliest: (Moment, Text)? = none
  for limit in members[0].plan.limits {
    for wafer in members {
      for run in wafer.running(limit) {
        deadline = run.start + limit.max_wait + run.waived
        time = deadline - (wafer.arrival(limit.to, deadline) - deadline)
        if earliest is some((other, _)) and other <= time { continue }
        earliest = (time, limit.name)
      }
    }
  }

  earliest
}

// The loops that the lot may take, or might but for holds.
pub fn loops_but_for_holds(members: [ModelWafer], now: Moment) -> List<ReworkLoop> {
  moves = allowed_moves(members.map(wafer => ModelWafer { ..wafer, holds: Set() }), now)
  members[0].plan.loops.filter(rework => moves.has(:rework(rework.name)))
}

// The wafers where the loop would put them, with no new clocks, and none for the limits it repairs.
pub fn sent_around(members: [ModelWafer], rework: ReworkLoop) -> List<ModelWafer> {
  var sent = copy members
  for edit wafer in sent {
    wafer.progress.follow(wafer.plan, :rework(rework.name))
    wafer.plan.limits.retain(limit => not rework.repairs.has(limit.name))
  }

  sent
}

// The limits that would go too far over to waive, for a lot that takes the loop and sets off now.
pub fn too_long_to_waive(members: [ModelWafer], rework: ReworkLoop, now: Moment) -> List<Text> {
  plan = members[0].plan
  limits = plan.limits.filter(limit => sent_around(members, rework).any(wafer => {
    ahead = wafer.progress.rework_steps + wafer.progress.route_steps
    running = wafer.running(limit).filter(_ => not rework.repairs.has(limit.name))
    running.any(run => run.excess(wafer.arrival(limit.to, now)) > limit.max_waiver)
      or (wafer.progress.rework_steps.has(limit.from)
        and plan.misses(limit, ahead, limit.max_waiver))
  }))

  limits.map(limit => copy limit.name)
}

pub data ModelBreach { at: Moment, lot: Text, move: Move, reasons: List<Text> }

pub data ModelFab {
  plans: List<Plan>,
  wafers: List<ModelWafer> = [],
  scrapped: List<(Moment, ModelWafer)> = [],
  breaches: List<ModelBreach> = [],
  latest: Moment? = none,
}

pub fn ModelFab.lot_names(self) -> List<Text> {
  Set.of(@wafers.map(wafer => copy wafer.lot)).keys()
}

pub fn ModelFab.members(self, lot: Str) -> List<ModelWafer> {
  @wafers.filter(wafer => wafer.lot == lot)
}

pub fn ModelFab.can_happen(self, event: Event) -> Bool {
  if @latest is some(latest) and event.at < latest { return false }

  members = @members(event.lot)
  if event.action is :start(route, names) {
    is_known = @wafers.any(wafer => names.has(wafer.name))
      or @scrapped.any(((_, wafer)) => names.has(wafer.name))
    return members.is_empty()
      and @plans.any(plan => plan.name == route)
      and names.size > 0
      and not is_known
  }

  first = members.first() else return false
  match event.action {
    :start(_, _) => false
    :move(move) => possible_moves(members).has(move)
    :cancel(step) => first.progress.in_step == step
      and members.all(wafer => wafer.is_off_route == first.is_off_route)
    :split(lot, names) =>
      @members(lot).is_empty() and are_among(names, members) and names.size < members.size
    :merge(lot) => lot != event.lot and @members(lot).any(other => {
      other.plan == first.plan and other.progress == first.progress
    })
    :hold(hold) => not first.holds.has(hold)
    :release(hold) => first.holds.has(hold)
    :waive(waiver) => are_among(waiver.wafers, members) and members.all(wafer => {
      not waiver.wafers.has(wafer.name) or wafer.can_waive(waiver, event.at)
    })
    :scrap(names) => are_among(names, members)
  }
}

fn are_among(names: Set<Text>, wafers: [ModelWafer]) -> Bool {
  0 < names.size == wafers.count(wafer => names.has(wafer.name))
}

// The event has to be one that can happen.
pub fn ModelFab.apply(edit self, event: Event) {
  @latest = event.at
  match event.action {
    :start(route, names) => for plan in @plans.filter(plan => plan.name == route) {
      progress = Progress { route_steps: plan.steps }
      for name in names {
        @wafers.push(ModelWafer { name, lot: event.lot, plan, progress })
      }
    }
    :move(move) => {
      if not @members(event.lot).all(wafer => wafer.may(move, event.at)) {
        reasons = reasons_against(@members(event.lot), move, event.at)
        @breaches.push(ModelBreach { at: event.at, lot: event.lot, move, reasons })
      }

      @edit_members(event.lot, wafer => wafer.make_move(move, event.at))
    }
    :cancel(_) => @edit_members(event.lot, wafer => wafer.cancel())
    :split(lot, names) =>
      @edit_members(event.lot, wafer => if names.has(wafer.name) { wafer.lot = lot })
    :merge(lot) => {
      holds = @members(lot)[0].holds.union(@members(event.lot)[0].holds)
      @wafers.sort_by(wafer => wafer.lot == lot)  // Those that join come last.
      @edit_members(lot, wafer => wafer.lot = event.lot)
      @edit_members(event.lot, wafer => wafer.holds = holds)
      began = @members(event.lot).map(wafer => wafer.step_began).max() else panic("it has wafers")
      @edit_members(event.lot, wafer => wafer.step_began = began)
    }
    :hold(hold) => @edit_members(event.lot, wafer => _ = wafer.holds.add(hold))
    :release(hold) => @edit_members(event.lot, wafer => wafer.holds.retain(other => other != hold))
    :waive(waiver) => @edit_members(event.lot, wafer => if waiver.wafers.has(wafer.name) {
      wafer.diary.entries.push(
        (event.at, :waived(waiver.overrun.limit, waiver.overrun.number, waiver.up_to))
      )
    })
    :scrap(names) => {
      for wafer in @wafers.filter(wafer => names.has(wafer.name)) {
        @scrapped.push((event.at, wafer))
      }

      @wafers.retain(wafer => not names.has(wafer.name))
    }
  }
}

fn ModelFab.edit_members(edit self, lot: Str, change: fn(edit ModelWafer)) {
  for edit wafer in @wafers {
    if wafer.lot == lot { change(edit wafer) }
  }
}
