# Notes

## Rules that must always hold
1. Splitting or merging a lot never resets a wafer's clocks, overruns or rework count, and never
   loses a wafer.
2. A lot's deadline is the earliest among its wafers.
3. A waiver covers only the overrun and the wafers that it names, and only as far as it says.
4. A lot is never told to begin a step while it's on hold, or while one of its wafers has an overrun
   that's neither waived nor repaired. Nor is it told to rework a wafer more often than is allowed.
5. A wafer isn't marked for scrap while a waiver or a rework could save it.
6. An event that's refused changes nothing.
7. No wafer skips a step of its route, or of a rework that it was sent on, even by a split, a merge or
   a cancel. It only gets past a cancelled step by beginning it again and finishing it.
8. A wafer with no rework steps left to finish, that's past a limit's first step on its route and has
   yet to begin the second, always has that limit's clock running. Rejoining the route never resets a
   running clock, or changes an earlier overrun.
9. A breach names every wafer that was at fault, and no other.
10. A lot that begins its next step by its start-by time, and then runs each step in its time without
    waiting, meets the deadline of every clock now running on its wafers. Beginning any later misses one.
11. Step times only advise. On an accepted route they never change a need, a deadline, what a lot may
    do, a breach, which events are refused or the exit code.
12. A cancel never resets a clock, forgives an overrun or a rework, or takes away a rework that was
    open to a wafer before the step began.
13. A `rework` line given twice in a row never counts twice, and refusing the repeat never leaves a
    wafer needing scrapping.

## Other rules
**Routes**
- A route is refused if one of its clocks could start and never reach its second step, or if it
  has the same step twice. A `via` step that has a route step's name starts and stops the same clocks.
- A step has one time, whether it's met on the route or in a `via` list. A route has step times as soon
  as it has a `takes` line, even if they're all `0s`.
- If a loop's path has a limit's first step twice, the steps that have to fit inside the limit are counted
  from the earlier.

**Clocks and waivers**
- A wafer that begins a step exactly at its deadline is on time.
- There's no budget for accumulated overruns. They're kept and reported, and each is judged by its own
  limit. Time past two overlapping limits counts twice in a wafer's total.
- A waiver can't be given before its overrun begins, or for less than the overrun so far. It moves a
  running clock's deadline, and the overrun is outstanding again once that passes. A later waiver of
  the same overrun replaces it. A waiver that's invalid for one of its wafers is refused for all.
- Overruns are numbered for each wafer and limit, so wafers in a merged lot may need separate waivers.

**Reworks**
- A rework repairs at the moment that it's recorded, and can't be recorded while the lot is in a step.
- Only each loop's own allowance limits a wafer's reworks. There's no total for a route.
- A loop that's repeated after a merge counts on every wafer, so split off those that have just taken it
  to spare their allowance.
- A loop counts as a remedy if the lot can take it where it is, on finishing its step, or after other
  loops. One that only opens further along the route doesn't, since the wafer may not go there.
- If a waiver or a rework would do, the lot is said to need the waiver, and the rework is still listed
  among its moves.

**Holds, splits and merges**
- A hold doesn't stop a lot from being split, merged, waived or scrapped.
- A lot can have several holds. A split gives them to both lots, and a merge keeps those of both.
- Lots merge only on the same route, at the same step, with the same rework steps still to do.
- A split has to leave a wafer behind. A lot that's merged away or wholly scrapped frees its name.

**The report**
- It lists the worst need first, then the earliest start-by time, with none last, and then by the
  lot's name. A lot at the end of its route is still reported, with any overruns that are outstanding.
- A wafer's clocks and overruns are listed in the order that they started. Those that one event starts
  are in the route's order of limits. One that a cancel sets running again keeps its number and its place.
- It lists no remedy for a wafer that needs scrapping, and says "no remedy" beside each overrun that's
  to blame.
- A time that a timestamp can't show is printed as "a time after the year 9999" or "a time before the
  year 0".

**Input**
- Only ASCII spaces let a `#` stand alone or begin a line, so `W1 #` with an odd space straight after it
  is refused.
- Names that are given to the library as values aren't checked for spaces, but even there a limit's name
  can't begin with `#`.
- Lines end with LF or CR LF. One that has a CR inside it is refused, even in a comment.
- The command stops at the first line that's refused, even one after `--at`, and prints no report.
