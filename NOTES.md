# Notes

## Open questions
None.

## Rules that must always hold
1. Splitting or merging a lot never resets a wafer's clocks, overruns or rework count, and never
   loses a wafer.
2. A lot's deadline is the earliest among its wafers.
3. A waiver covers only the overrun and the wafers that it names, and only as far as it says.
4. A lot is never told to begin a step while it's on hold, or while one of its wafers has an overrun
   that's neither waived nor repaired.
5. A lot is never told to rework a wafer more often than is allowed.
6. A wafer isn't marked for scrap while a waiver or a rework could save it.
7. An event that's refused changes nothing.
8. No wafer skips a step of its route, or of a rework that it was sent on, even by a split or a merge.
9. A wafer with no rework steps left to finish, that's past a limit's first step on its route and has
   yet to begin the second, always has that limit's clock running.
10. Rejoining the route never resets a running clock, or changes an earlier overrun.
11. A breach names every wafer that was at fault, and no other.
12. A lot that begins its next step by its start-by time, and then runs each step in its time without
    waiting, meets the deadline of every clock now running on its wafers. Beginning any later misses one.
13. Step times only advise. On an accepted route they never change a need, a deadline, what a lot may
    do, a breach, which events are refused or the exit code.
14. A cancelled step is still to do. No wafer gets past it without beginning it again and finishing it.
15. A cancel never resets a clock, or forgives an overrun or a rework.
16. A history with no cancel gets the same answer as it did before there were cancels, apart from the
    rules on repeated reworks, on what's too long to waive and on odd spaces.
17. A cancel never takes away a rework that was open to a wafer before the step began.
18. A `rework` line given twice in a row never counts twice.
19. Refusing a repeated rework never leaves a wafer needing scrapping.

## Other rules
- A move that shouldn't have been made is replayed, and listed as a breach. Only an event that can't
  have happened, or an invalid waiver, is refused.
- A clock runs on through any steps and holds. A wafer that begins exactly at its deadline is on time.
- Reworks are counted for each wafer and each loop. There's no total for a route.
- There's no budget for accumulated overruns. They're kept and reported, and each is judged by its own
  limit. Time past two overlapping limits counts twice in a wafer's total.
- If a waiver or a rework would do, the lot is said to need the waiver, and the rework is still listed
  among its moves.
- A lot may always finish the step that it's in, even on hold. A hold stops it from beginning a step
  or a rework, but not from being split, merged, waived or scrapped.
- A clock that a cancel sets running again keeps its start, its number and its place in the list, and
  any waiver, even one that was given during the step.
- A need doesn't count on a cancel. So a wafer that needs scrapping because its step has closed a loop
  may only need rework once that step is cancelled.
- A lot can have several holds, and a release lifts only the one that it names. A split gives them to
  both lots, and a merge keeps those of both.
- Lots merge only on the same route, at the same step, with the same rework steps still to do.
- A split has to leave a wafer behind. A lot that's merged away or wholly scrapped frees its name. A
  wafer's name is never free again.
- A waiver can't be given before its overrun begins, or for less than the overrun so far. It moves a
  running clock's deadline, and the overrun is outstanding again once that passes. A later waiver of
  the same overrun replaces it. A waiver that's invalid for one of its wafers is refused for all.
- Overruns are numbered for each wafer and limit, so wafers in a merged lot may need separate waivers.
- A rework repairs at the moment that it's recorded, and can't be recorded while the lot is in a step.
  If a second is recorded before the first one's steps are done, its steps follow those.
- A lot may repeat a loop if even one of its wafers hasn't taken it since finishing a step, as after a
  merge. That counts on every wafer, so split the others off to spare their allowance.
- A rework is offered only if every wafer has an allowance left, and none would need scrapping after
  it. A wafer that's reworked too often anyway needs scrapping, and no waiver changes that.
- A loop counts as a remedy if the lot can take it where it is, on finishing its step, or after other
  loops. One that only opens further along the route doesn't, since the wafer may not go there.
- The report lists no remedy for a wafer that needs scrapping, and says "no remedy" beside each
  overrun that's to blame.
- A route is refused if one of its clocks could start and never reach its second step, or if it
  has the same step twice. A `via` step that has a route step's name starts and stops the same clocks.
- A lot at the end of its route is still reported, with any overruns that are outstanding.
- A wafer's clocks and overruns are listed in the order that they started. Those that one event starts
  are in the route's order of limits.
- The report lists the worst need first, then the earliest start-by time, with none last, and then by
  the lot's name. On a route with no step times, a lot's start-by time is its deadline.
- A step has one time, whether it's met on the route or in a `via` list. A route has step times as soon
  as it has a `takes` line, even if they're all `0s`.
- If a loop's path has a limit's first step twice, the steps that have to fit inside the limit are counted
  from the earlier, since repeating the step doesn't reset the clock.
- A time that a timestamp can't show is printed as "a time after the year 9999" or "a time before the
  year 0".
- A limit's name can't begin with `#`, even in a route that's built from values. `#3#1` and `#1,#2` are
  refused, like any word that begins with `#` and goes on with more than digits.
- Only ASCII spaces let a `#` stand alone or begin a line, so `W1 #` with an odd space straight after it
  is refused. Names that are given to the library as values aren't checked for spaces.
- Lines end with LF or CR LF. One that has a CR inside it is refused, even in a comment.
- The command stops at the first line that's refused, even one after `--at`, and prints no report.
