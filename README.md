# Wafer Lots on the Clock
In a chip factory, wafers go through a route of steps in groups called lots. Between some of those steps, a
wafer spoils if it waits too long. It then needs an engineer, who may waive a short overrun, send the wafer
back for rework, or scrap it.

This program is for the yield engineers who set those waiting limits and make those decisions. You give it
your routes, and a history of what has happened to each lot. It follows every wafer's clocks, overruns and
reworks through splits, merges and holds. For each lot it then says what it may do next, how long it has
left, and whether it needs a waiver, rework or scrapping. If you give it the steps' times, it also says when
each lot must start.

It's a library, with a small command that drives it. NOTES.md has the rules that must always hold, and the
finer ones that aren't given here.

## An example
Run `stet build` in this folder, which writes the program to tmp/main. It reads two files. The first has
the routes, each with its steps, its waiting limits and its rework loops:

```console
$ cat examples/routes.txt
route litho
  steps clean coat expose develop inspect etch

  # The first limit overlaps the other two.
  limit surface from clean to etch within 12h waivable 2h
  limit resist from coat to expose within 2h waivable 30m
  limit image from expose to develop within 1h

  loop recoat via strip back-to coat until etch repairs resist,image allowed 1
```

The second is the history, with one event on each line:

```console
$ cat examples/history.txt
2027-01-08T06:00:00Z A start litho W1 W2 W3 W4
2027-01-08T06:00:00Z A begin clean
2027-01-08T06:30:00Z A finish clean
2027-01-08T07:00:00Z A begin coat
2027-01-08T07:30:00Z A finish coat

# The scanner is down. An engineer waives two wafers, which go ahead in their own lot.
2027-01-08T09:40:00Z A waive resist#1 30m W1 W2
2027-01-08T09:45:00Z A split A.1 W1 W2
2027-01-08T09:50:00Z A.1 begin expose
2027-01-08T10:20:00Z A.1 finish expose
2027-01-08T10:30:00Z A.1 begin develop
2027-01-08T11:00:00Z A.1 finish develop

# The others use up their one rework, and then wait too long again.
2027-01-08T11:00:00Z A rework recoat
2027-01-08T11:10:00Z A begin strip
2027-01-08T11:30:00Z A finish strip
2027-01-08T11:30:00Z A begin coat
2027-01-08T12:00:00Z A finish coat
2027-01-08T14:10:00Z A hold scanner-down
```

Give the program both files, and it prints a report:

```console
$ tmp/main examples/routes.txt examples/history.txt
As of 2027-01-08T14:10:00Z

Lot A on litho, waiting for expose
  needs     a waiver
  deadline  2027-01-08T14:00:00Z (10m ago)
  may       not move
  held for  scanner-down
  W3 W4: needs a waiver; 1 x recoat; 1h40m over in all
    surface: begin etch by 2027-01-08T18:30:00Z (4h20m left)
    resist#1: 1h30m over; repaired
    resist#2: 10m over and counting; waive up to 30m

Lot A.1 on litho, waiting for inspect
  needs     nothing
  deadline  2027-01-08T18:30:00Z (4h20m left)
  may       begin inspect, or rework recoat
  W1 W2: good; 20m over in all
    surface: begin etch by 2027-01-08T18:30:00Z (4h20m left)
    resist#1: 20m over; waived up to 30m
```

Lot A comes first because it needs an engineer. Its wafers have overrun the limit `resist` twice. A rework
repaired the first overrun, and the second, `resist#2`, can still be waived. Lot A.1 may go on, and has to
begin `etch` by 18:30 to meet the limit `surface`.

## The command
    tmp/main ROUTES HISTORY [--at TIME]

The report is as of the last event, or of the time after `--at`, which may be earlier or later. A history of
`-` is read from standard input.

Only the `may` line says what the lot may do now. A remedy beside an overrun may have to wait for a
release, a split or another loop, and taking it too early can lose the wafer.

An event is refused if it's out of order, can't have happened or is an invalid waiver. A move that was made
against the rules is replayed, and is called a **breach**. The report gives each breach one line, with every
reason, in this order: `the lot was on hold`; for a step, `W1 W2 needed an engineer`; and for a rework,
`W1 had no reworks left`, `W2 already needed scrapping` and `it left W3 beyond saving`. Each wafer is
named once, under the first that fits it, and wafers keep their order in the lot.

The command exits with 0 if no lot needs a waiver, rework or scrapping, 1 if one does, 2 if the input is
refused, and 3 if the output was lost.

### Routes
A route begins with a `route` line. Its `steps` lines list its steps in order, and each `limit` or `loop`
line adds a limit or a loop, as in the example.

- A **limit** runs from the end of one step to the beginning of a later one. `waivable` is the longest
  overrun that an engineer may waive. Without it, none may be.
- A **loop** takes a lot through the steps in `via`, if any, and then to `back-to`. A lot can take it
  from when it's waiting for `back-to` until it begins `until`, or with no `until`, at any later
  point. It stops the clocks and makes good the overruns of the limits in `repairs`, whose first steps
  it has to repeat. Each wafer may take it `allowed` times. `via` and `repairs` take lists, as in `a,b`.
- A lot **rejoins** its route when it finishes the last of its rework steps, or at the rework if it has
  none to do. Each limit whose first step is then behind it among the route's own steps, and whose second
  is still to begin among them, starts a new clock on each wafer that has none running for it. That has
  the limit's full time, and no earlier waiver or repair covers it.

**Repeating a limit's first step doesn't reset its running clock,** unless the loop `repairs` that
limit. So a wafer that was just cleaned again can be marked for scrap by the clock from its first clean.

**Waits between `via` steps need limits of their own.** A limit whose clock has stopped doesn't start again
until the lot repeats its first step or rejoins the route. So with `via strip,rinse`, a lot can wait between
those two with no deadline, unless you add a limit from `strip` to `rinse`.

**Loops need `via` steps of different names to have their own limits from them.** A limit starts
whichever loop the lot is on, so `strip` to `coat1` is refused if another loop goes through `strip` to a
later step. Call them `strip1` and `strip2`.

### Step times
A route may have `takes` lines, anywhere in it, with pairs of a step and its shortest time.
A `via` step may have a time, and a step without one takes none. An unknown step, a step given twice
and a missing or bad length are refused. So is a route where the steps between a limit's two steps take
longer than its `within`, along the route itself, or along one loop's `via` steps and on from its `back-to`.

Step times only advise, and a route with no `takes` gets none of what they add to the report. These commands
add times to the example's route, and ask about a lot that has been left waiting since it was cleaned:

```console
$ cp examples/routes.txt tmp/timed.txt
$ echo 'takes clean 30m coat 30m expose 1h develop 30m inspect 1h strip 2h' >> tmp/timed.txt
$ head -n 3 examples/history.txt | tmp/main tmp/timed.txt - --at 2027-01-08T17:40:00Z
As of 2027-01-08T17:40:00Z

Lot A on litho, waiting for coat
  needs     nothing
  deadline  2027-01-08T18:30:00Z (50m left)
  start by  2027-01-08T15:30:00Z (2h10m ago) for surface
  may       begin coat, or rework recoat
  if rework recoat: start by 2027-01-08T13:30:00Z (4h10m ago) for surface; too long to waive: surface
  W1 W2 W3 W4: good
    surface: begin etch by 2027-01-08T18:30:00Z (50m left); at best 2h10m over, too long to waive
```

The lot has 50 minutes left, but three hours of steps to do before `etch`, so it's already too late.

- **At best,** a lot ends the step that it's in at its beginning plus its time, or now if that's later,
  and then runs its rework steps and its route without waiting. Holds and needs are ignored. A split
  keeps the step's beginning, and a merge takes the later one.
- **`start by`** is the last time at which the lot can begin its next step and still meet every clock
  that's running: a clock's deadline, with any waiver, less the times of the steps still to begin before
  the limit's second step. A tie goes to the route's first limit. If the lot's step will end later than
  both that time and now, the line ends with `; in expose until 2027-01-08T17:10:00Z`.
- **`at best`** ends a running clock's line if the lot can't reach its second step until after both now
  and its deadline. It gives the whole overrun, waived or not, and says if that exceeds `waivable`.
- **`if rework`** is given for each rework that `may` lists, or would but for holds. It has the start-by
  time if the lot took the loop now, or `no deadline`. That counts only the clocks that are already running
  and that the loop doesn't repair.
- **`too long to waive`** ends that line, with the limits of those clocks that would then exceed `waivable`.
  It also names each limit that runs from a rework step still to do, if the steps that would then lie
  between its two steps take longer than `within` plus `waivable`. Limits are named once, in the route's
  order. **A clock that's yet to start, and could be waived, isn't named,** even if it's sure to go over.

### History
Each line is `TIME LOT ACTION`, in order of time, with a time such as `2027-01-08T06:00:00Z` or
`2027-01-08T14:00:00+08:00`. In both files, a `#` that begins a line or stands alone starts a comment.
Outside a comment, a word that begins with `#` may only go on with the digits 0 to 9. So `#3` is a name,
and a line with `#hot` or `#3a` is refused. A limit's name can't begin with `#` at all.

Names may have letters of any script. But in both files, a line is refused if it has, outside a comment, a
character beyond ASCII that Unicode counts as white space, such as a no-break or full-width space. The
message gives the first, as in `U+00A0`. **Other invisible characters aren't caught,** so `W1` with a
zero-width space (U+200B) after it is a different wafer from `W1`.

| Action | What happened |
|-|-|
| `start ROUTE WAFER...` | A new lot was released to the route's first step. |
| `begin STEP`, `finish STEP` | The lot went into a step, or came out. |
| `cancel STEP` | It came out of a step that the tool never ran. |
| `rework LOOP` | It was sent around a rework loop. |
| `split NEW-LOT WAFER...` | Those wafers left for a new lot. |
| `merge OTHER-LOT` | The other lot's wafers joined this one. |
| `hold REASON`, `release REASON` | A hold was placed or lifted. |
| `waive resist#2 30m WAFER...` | Those wafers' second overrun of `resist` was accepted, up to 30 minutes. |
| `scrap WAFER...` | Those wafers were scrapped. |

A **repeated rework** is refused: that's one whose loop every wafer in the lot has taken since it last
finished a step, or since it started. That's so even on hold, or with no allowance left, and such a loop is
off the `may` line. A cancelled step isn't finished, and a split changes nothing. A different loop may
follow at once.

A **cancel** is refused unless the lot is in that step. It leaves the lot waiting for the step again, with
the reworks that were open there, and the limits that run from the step don't start. A rework step is
next again, and its rework still counts. Each part of a lot that was split in the step cancels or finishes
by itself. A cancel may be recorded on hold, is never a breach and is never on the `may` line. Holds,
waivers and earlier breaches stay. A step that's begun again takes its time from the latest `begin`.

After a merge, the step may be a rework step for some of the lot's wafers and not for others. Such a lot
can finish it, but a cancel is refused until they're `split` apart, since they began it from different places.

**The time in a cancelled step counts as waiting.** The clocks that the step stopped run on from their
first start, so a lot that went in on time can come out late.

**A file that's cut off in mid-line can be misread.** In both files, a last line with no line ending is taken
to be complete. So in a history that's still being written, `scrap W12` may be read as `scrap W1`. In a routes
file, `within 2h30m` may be read as `within 2h`, which can mark a good wafer for scrap.

## The library
It uses no files and no clock. In your own project, run `stet add DIR fab/wafer_lots`, where DIR is
this folder. wafer_lots.stet lists what you can use, and the way in is `Fab.apply` for an event and
`Fab.status` for a lot. Build routes and events as values, or read them from text:

```stet
import fab/wafer_lots { Fab, Status }

pub fn status_after(routes: Str, history: Str, lot: Str, now: Moment) -> Status {
  var fab = Fab()
  for route in wafer_lots.read_routes(routes) { fab.add_route(route) }
  for line in history.lines() {
    if wafer_lots.read_event(line) is some(event) { fab.apply(event) }
  }

  fab.status(lot, now)
}
```

`apply` records a move that broke the rules in `fab.breaches`, and doesn't refuse it. To stop one
before it's made, look in the status's `moves`, or ask `objections_to`, which lists every reason why
not. A breach has the same list in its `objections`. A cancel is the action `:cancel(step)`, and isn't a
`Move`.

**`objections_to` answers for whatever time it's given,** even one before the last event, so it can pass a
lot that's late by now. `Fab.status` refuses such a time.

Step times are an optional last argument of `Route`, as a map from each step to its time. A status's
`forecast` has the lot's `start_by`, its `step_end` and its `reworks`, and `miss_at_best` gives a clock's
overrun at best. On a route with no step times, `start_by` is the deadline and `reworks` is empty.

## What's proved
The compiler proves these for every route and every event that's given to the library. They don't rule out a
crash or running out of memory.

**Events**
- A route is kept just as it was supplied, and can't be replaced by another of the same name.
- An event is refused just when it's out of order, can't have happened or is an invalid waiver. It then
  changes nothing. No event changes a lot that it doesn't name.
- A split or a merge leaves every wafer exactly as it was, with its clocks, overruns, waivers and
  reworks, and loses no wafer or hold. Scrapping records the named wafers and leaves the others alone.
  A wafer can't be started twice.
- No wafer skips a step. Only a move (a `begin`, `finish` or `rework`) or a cancel changes where it is. A
  split gives both lots the steps still to do, and lots merge only if those are the same. A rework adds its
  own steps after any that are left from an earlier one.
- A move that's given twice in a row is refused the second time. Between steps, an open loop is refused as a
  repeat just when every wafer in the lot has taken it since it last finished a step.
- Refusing such a repeat costs no wafer. It would have repaired nothing that isn't repaired already, and
  taken the lot no further back, so it could open no other loop.
- A hold or a release changes no clock, and places or lifts only the hold that it names.
- A waiver changes only the overrun and the wafers that it names, and never goes further than the
  limit allows.

**Clocks**
- A move reaches every wafer of its lot. Finishing a step starts the clocks that begin there, and
  rejoining the route starts those whose steps the lot is between, unless they're running already.
  Beginning a step stops those that end there. A rework is counted on each wafer, and repairs the limits
  that its loop lists. The move changes no other clock or overrun.
- When a lot has no rework steps left to finish, is past a limit's first step and has yet to begin the
  second, each of its wafers has that limit's clock running.
- A lot's deadline is the earliest of its wafers' running clocks, and a running clock needs an engineer
  just when its own deadline has passed.

**Cancels**
- A lot can cancel only the step that it's in, and just when that's a rework step for all of its wafers
  or for none. It's then its next step again. No hold, rework count or breach changes.
- Each wafer gets back just the clocks and overruns that it had before the step, with any waivers since,
  even if its lot was split or merged during the step.
- A cancel straight after a `begin` leaves the lot's place and wafers exactly as they were. Even after
  splits and merges, it puts each wafer back where it began the step, with the same reworks open to it.

**What a lot needs, and may do**
- A lot is fit to continue when it has no hold, no wafer was reworked too often, and every overrun is
  waived or repaired. It's told that it may begin its next step just when it's fit. It may always finish
  the step that it's in.
- A lot is never told that it may take a loop that isn't open to it, take one on hold, or rework a
  wafer that has used up that loop's allowance.
- A wafer needs the mildest remedy that deals with all its overruns, and a lot needs what its worst
  wafer does.
- A wafer is marked for scrap just when it was reworked too often, or has an overrun that's too long to
  waive and that no series of loops from where it is would repair. No waiver, rework or waiting takes that
  mark off. A cancel can, by reopening a loop, and so can beginning a step against the rules, if a loop
  opens there.

**Breaches**
- Beginning a step is recorded as a breach just when the lot wasn't fit to continue.
- A rework on hold, or one too many, is recorded as a breach.
- Each breach has its own time, lot and move, and none is forgotten. It says that the lot was on hold just
  when it was. It names every wafer that was at fault and no other: for a step, those that needed an
  engineer, and for a rework, those that need scrapping after it.

**Step times,** for times within 18,000 years of 1970
- A lot that begins its next step by its start-by time, and then runs each step in its time without
  waiting, meets the deadline of every clock now running on its wafers. If it begins any later, it misses
  the limit that's named. This needs each running clock's second step to be still ahead, which is checked
  on every call, and not proved.
- A lot has a start-by time just when a clock is running. With no step times, it's the deadline.
- The start-by time that's given for a rework is exact in the same way, for the running clocks that the
  loop doesn't repair. The limits that it calls too long to waive are just those that would be, on one of
  those clocks or on one that a rework step has yet to start.
- A step's beginning is the time of its `begin`. A split gives it to both lots, a merge takes the later,
  and nothing else changes it until the step is finished or cancelled.
- A running clock has an overrun "at best" (`miss_at_best`) just when its second step is ahead, and can't
  be reached until after both now and the deadline. That's the whole overrun, and it's called too long to
  waive just when it is.
- Step times change no lot's deadline or needs, or whether it's fit to continue.

**The report**
- Every lot has its own part of the report, made from that lot's need, deadline, moves and forecast.
- That part names each of the lot's wafers, with a line for every one of its running clocks and overruns.
  The line names the limit.
- `Report.needs_engineer` is true just when some lot needs a waiver, rework or scrapping.

## What's only tested
Random routes and histories, with and without cancels, are replayed beside a plain model, which calls
nothing in the library. After every event, the two have to agree on what's accepted, where each wafer
is, its holds, reworks, total overrun and need, each lot's deadline, start-by time, step's end and
moves, and the breaches. The report is compared too, from time to time. That checks much of what's proved a
second way. The rules below are tested in that way or as they say, and aren't proved.

**Reworks, overruns and breaches**
- A rework is offered whenever it may be, and isn't if it would leave a wafer beyond saving. A wafer that
  needs rework is really saved by the reworks that are offered.
- Overruns are numbered and added up correctly.
- A rework that's neither on hold nor one too many is a breach just when a wafer needs scrapping after it.
- A breach gives each wafer under the right reason.
- An event that isn't a move, given twice in a row, has the effect of one. Random histories are replayed with
  every event doubled.

**Step times**
- The route's first limit is named when start-by times tie.
- The right reworks get a forecast, and a rework could lose no clock but those that its forecast names.
- Step times don't change which reworks a lot may take, or a history's breaches and refusals. Random histories
  are replayed both with and without them.

**The report**
- Each lot's need, deadline, moves, forecast and holds are printed, and printed correctly. So are each wafer's
  need and remedies, the lengths and deadlines of its clocks and overruns, and each breach's line.
- Lots, clocks and overruns are listed in the right order.
- Scrapped wafers are listed. That's tested by examples.

**Routes, files and the command**
- The right routes are refused. For clocks that would never stop, small routes are compared with a walk
  through their moves, and so are those whose steps take too long for a limit. The rest have examples.
- The two files are read correctly, and the command follows `--at` and gives the right exit code. Those have
  examples. Every character beyond ASCII is tried, as an odd space or as part of a name.
- The library can be added to another project, and this page's examples run as they're shown.

**Size**
- test/large.sh replays 480,000 events for 10,000 wafers. That took under a second, even with every step
  cancelled once, or 11 s and 900 MB when every wafer overran all 200 limits.
- test/loops.sh leaves 400 lots late with up to 100 loops open to each, which took about a second.
- test/repairs.sh has both at once, with each loop repairing every limit that it repeats. That took 12 s, mostly
  in replaying the events. A lot whose wafers all differ takes longer, in step with its part of the report.
