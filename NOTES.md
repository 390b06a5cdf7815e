# Notes

## Open questions
SPEC.md is a brief, so each of these was decided here. The owner may want another answer.

1. **What if the history shows a move that shouldn't have been made?** It happened, so it's replayed
   and listed as a breach. Only an event that can't have happened, or an invalid waiver, is refused.
2. **When does a clock run?** From the end of a limit's first step to the beginning of its second,
   through any steps and holds in between. A wafer that begins exactly at its deadline is on time.
3. **Which overruns does a rework repair?** Only those of the limits that its loop lists. Every other
   clock keeps running, even if the rework repeats the step that started it.
4. **How are reworks counted?** For each wafer and each loop. There's no total for a route.
5. **Is there a budget for accumulated overruns?** No. They're kept and reported, and each is judged
   by its own limit.
6. **Rework or waiver, if either would do?** The lot is said to need the waiver, and the rework is
   still listed among its moves.
7. **What if a loop repeats a limit's second step and not its first?** The limit's clock stopped the
   first time, and doesn't start again. To limit that wait, add a limit from one of the loop's steps.

## Rules that must always hold
1. Splitting or merging a lot never resets a wafer's clocks, overruns or rework count, and never
   loses a wafer.
2. A lot's deadline is the earliest among its wafers.
3. A waiver covers only the overrun and the wafers that it names, and only as far as it says.
4. A lot is never told to begin a step while it's on hold, or while one of its wafers has an overrun
   that's neither waived nor repaired.
5. A lot is never told to rework a wafer more often than is allowed.
6. A wafer isn't marked for scrap while a waiver or a rework could save it.
7. An event that's refused changes nothing.
