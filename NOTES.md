# Notes

## Open questions
SPEC.md is a brief, so each of these was decided here. The owner may want another answer.

1. **What if the history shows a move that shouldn't have been made?** It happened, so it's replayed
   and listed as a breach. Only an event that can't have happened, or an invalid waiver, is refused.
2. **When does a clock run?** From the end of a limit's first step to the beginning of its second,
   through any steps and holds in between. A wafer that begins exactly at its deadline is on time.
3. **Which overruns does a rework repair?** Only those of the limits that its loop lists. Every other
   clock keeps running, even if the rework repeats the step that started it. So a wafer that was just
   cleaned again can be marked for scrap by the clock from its first clean.
4. **How are reworks counted?** For each wafer and each loop. There's no total for a route.
5. **Is there a budget for accumulated overruns?** No. They're kept and reported, and each is judged
   by its own limit. Time past two overlapping limits counts twice in a wafer's total.
6. **Rework or waiver, if either would do?** The lot is said to need the waiver, and the rework is
   still listed among its moves.
8. **Should loops that share a `via` step have their own limits from it?** They can't. A limit starts
   whichever loop the lot is on, so `strip` to `coat1` is refused if another loop goes through `strip`
   to a later step. Give each loop's step its own name, or else a limit would have to name its loop.
11. **Is a last line with no line ending complete?** It's taken to be, since many editors save files
    that way. But in a history that's still being written, `scrap W12` may be read as `scrap W1`. The
    alternative is to refuse that line.

## Rules that must always hold
1. Splitting or merging a lot never resets a wafer's clocks, overruns or rework count, and never
   loses a wafer.
2. A lot's deadline is the earliest among its wafers.
3. A waiver covers only the overrun and the wafers that it names, and only as far as it says.
4. A lot is never told to begin a step while it's on hold, or while one of its wafers has an overrun
   that's neither waived nor repaired.
5. A lot is never told to rework a wafer more often than is allowed.
6. A wafer isn't marked for scrap while a waiver or a rework could save it.
7. An event that's refused changes nothing.
8. No wafer skips a step of its route, or of a rework that it was sent on, even by a split or a merge.
9. A wafer with no rework steps left to finish, that's past a limit's first step on its route and has
   yet to begin the second, always has that limit's clock running.
10. Rejoining the route never resets a running clock, or changes an earlier overrun.
11. A breach names every wafer that was at fault, and no other.

## Other rules
- A lot may always finish the step that it's in, even on hold. A hold stops it from beginning a step
  or a rework, but not from being split, merged, waived or scrapped.
- A lot can have several holds, and a release lifts only the one that it names. A split gives them to
  both lots, and a merge keeps those of both.
- Lots merge only on the same route, at the same step, with the same rework steps still to do.
- A split has to leave a wafer behind. A lot that's merged away or wholly scrapped frees its name. A
  wafer's name is never free again.
- A waiver can't be given before its overrun begins, or for less than the overrun so far. It moves a
  running clock's deadline, and the overrun is outstanding again once that passes. A later waiver of
  the same overrun replaces it. A waiver that's invalid for one of its wafers is refused for all.
- Overruns are numbered for each wafer and limit, so wafers in a merged lot may need separate waivers.
- A rework repairs at the moment that it's recorded, and can't be recorded while the lot is in a step.
  If a second is recorded before the first one's steps are done, its steps follow those.
- A rework is offered only if every wafer has an allowance left, and none would need scrapping after
  it. A wafer that's reworked too often anyway needs scrapping, and no waiver changes that.
- A loop counts as a remedy if the lot can take it where it is, on finishing its step, or after other
  loops. One that only opens further along the route doesn't, since the wafer may not go there.
- The report lists no remedy for a wafer that needs scrapping, and says "no remedy" beside each
  overrun that's to blame.
- A route is refused if one of its clocks could start and never reach its second step, or if it
  has the same step twice. A `via` step that has a route step's name starts and stops the same clocks.
- A lot at the end of its route is still reported, with any overruns that are outstanding.
- A wafer's clocks and overruns are listed in the order that they started. Those that one event starts
  are in the route's order of limits.
- The report lists the worst need first, and then the earliest deadline.
- Lines end with LF or CR LF. One that has a CR inside it is refused, even in a comment.
- The command stops at the first line that's refused, even one after `--at`, and prints no report.
