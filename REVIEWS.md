# Reviews

## 2027-01-09, of 8927e1a
**No bug found.** Five cases that could hurt a user are listed below, for the owner to decide.

### What was tried
- 40,000 random routes and histories, with every action, against a new model that shares no code with the
  project. Every report and exit code was the same. The model took the answers to NOTES.md's two open
  questions as given.
- Files with a BOM, CR LF, CR alone or UTF-16; empty, doubled, swapped and cut-off files; a link, a pipe,
  a line of 300,000 wafers and the report as a history; and 35 odd times and lengths.
- The library from another project, with odd names, a refused event, and the furthest times and lengths.
- Size. 50,000 lots took 2 s, and a route of 3,000 steps and 500 loops took 0.5 s. With 400 lots of 25
  wafers on 600 steps, a split and a merge before every move took 1 s, and 99 waivers for each lot took 8 s.
  Giving those wafer by wafer, in 990,000 lines, took 46 s, which is slow but not a likely history.

### For the owner to decide
Times are on 2027-01-08, in UTC.

1. **A cancel after a merge can mark a wafer for scrap that its own rework would have saved.** This is
   NOTES.md's second open question, which doesn't mention scrap.

       route r
         steps coat clean etch
         limit resist from coat to clean within 1h
         loop recoat back-to coat until clean repairs resist allowed 1
         loop rinse via clean back-to etch allowed 1

       06:00 A start r W1 W2
       06:00 A begin coat
       06:10 A finish coat
       06:20 A split B W2
       06:20 A begin clean
       06:30 A finish clean
       06:40 A rework rinse
       06:50 A begin clean
       06:50 B begin clean
       06:55 A merge B
       07:20 A cancel clean
       07:20 A split B W2

   The report says `W2: needs scrapping`, with `no remedy`. If B cancels without the merge, it says
   `W2: needs rework` and `may rework recoat`. W2 was treated the same both ways, and the ticket gives a
   cancelled lot "the reworks open to it that it had there before". Splitting after the cancel doesn't
   bring them back, and nothing warns of it. Should W2 keep its reworks, or that cancel be refused?
2. **A tool's fault can scrap a wafer that went in on time.** This is the first open question. With
   `limit l from clean to etch within 1h`, finish `clean` at 06:00, begin `etch` at 06:50 and cancel it at
   07:05. The wafer is 5m over, and needs scrapping. Should the time in the tool count?
3. **A wafer that was just cleaned again can be marked for scrap,** as README.md warns. With that limit and
   `loop again back-to clean allowed 1`, finish `clean` at 06:00, rework at 06:50 and finish `clean` again at
   07:05. The wafer needs scrapping at once. Should a loop that repeats a limit's first step, and doesn't
   list it in `repairs`, be accepted without a word?
4. **A file that's cut off in mid-line is misread without warning.** `scrap W12`, cut to `scrap W1`, scraps
   the wrong wafer. README.md says so of a history, but it's true of routes too: `within 2h30m`, cut to
   `within 2h`, marks a wafer for scrap after 2h10m. Should a last line with no line ending be refused?
5. **A comment with no space before its `#` becomes wafers.** `A start r W1 W2# new lot` starts four: `W1`,
   `W2#`, `new` and `lot`. That follows README.md, though `W2 #new lot` is refused. Should a word that ends
   with `#` be refused too?

## 2027-01-09, of b3bf0a5 (a second look)
**One bug: a large report takes minutes.** No wrong answer was found. Five more cases are for the owner to decide.

### What was tried
- 10,000 random histories of an "engineer" who acts on the printed report, with times down to a microsecond.
  A `begin` or `rework` was a breach just when `may` didn't list it. Printed waivers were accepted as printed,
  and the advice saved every wafer that it said could be saved. Each start-by time that was tried met every
  clock, and a microsecond later missed one.
- Replays of those that have to agree, and did: a wafer in its lots and by itself (leaving out the first
  review's case 1), a wait with and without a cancelled step, and `--at` against a history that ends there.
- Odd `--at` values and arguments, closed and full streams, Unicode spaces, and a line given twice.
- From another project: a copied `Fab`, changing a lot from outside, and a `now` before the last event.
  `status` refuses such a time, but `objections_to` answers for it, and so can pass a lot that's late by now.
- Other shapes of large input. Loading 300 routes took 3 s with 600 steps, 200 limits and 100 loops each, and
  46 s with 2.5 times as many of each. Merging 2,000 lots into one and splitting them again took 7 s.
  Reworking a late lot 2,000 times took 12 s.

### Bug: the report takes 7 minutes when loops repair every limit that they repeat
The input has the size that README.md gives: 400 lots of 25 wafers, 600 steps, 200 limits and 100 open loops,
with every wafer late for nearly every limit. Each loop lists in `repairs` all the limits whose first step it
repeats, which is what README.md's warning about repeated steps leads an engineer to write.

    awk 'BEGIN { print "route p"
      for (s = 0; s < 600; s++) print "steps s" s
      for (s = 594; s >= 0; s -= 6) {
        print "limit a" s " from s" s " to s" s + 4 " within 4h waivable 1h"
        print "limit b" s " from s" s + 1 " to s" s + 2 " within 1h waivable 4h"
        later = "a" s ",b" s (later ? "," later : "")
        print "loop r" s " back-to s" s " repairs " later " allowed 2" } }' > routes
    awk 'function at() { return sprintf("2027-01-%02dT%02d:00:00Z", 1 + h / 24, h % 24) }
      BEGIN { for (l = 0; l < 400; l++) { line = at() " L" l " start p"
          for (w = 0; w < 25; w++) line = line " L" l "-" w
          print line }
        for (s = 0; s < 596; s++) { if (s % 6 == 2) h += 6
          for (l = 0; l < 400; l++) print at(), "L" l, "begin s" s "\n" at(), "L" l, "finish s" s } }' > history
    tmp/main routes history > report

- **The right answer** is the report in seconds. README.md gives 14 s for this size, and test/loops.sh says that
  however 100 loops overlap, 400 late lots take "seconds and not minutes". With each `repairs` cut to its first
  two names, the same history took 16 s.
- **The program** took 419 s, for a report only twice as long.
- It takes many overruns that were never waived, as when a history is replayed against tighter limits. On a like
  route, 10 for each wafer took 33 s and 50 took 80 s, against 3 to 5 s with the short lists. With 99 that
  were all waived, and two that weren't, this route took 24 s.

### For the owner to decide
These go on from the first review's five. In 6 to 9, lot A has the wafer W1, and has begun and finished `clean`
and `coat` at 06:00 on 2027-01-08.

6. **A rework that's offered with `no deadline` can be certain to lose the wafer.** README.md says that
   `if rework` counts only the clocks that are already running.

       steps clean coat
       takes dry 2h
       limit bare from strip to coat within 1h
       loop recoat via strip back-to coat allowed 1
       loop redry via dry back-to coat allowed 1

   After `rework recoat`, the report says `may begin strip, or rework redry` and `if rework redry: no deadline`.
   Take it, and run `strip` and `dry` without waiting. W1 is then 1h over and needs scrapping, with no breach.
   A route with `via strip,dry` is refused for just this. Should that line count the rework steps still to do?
7. **A `rework` line that's recorded twice counts twice.** Any other event is refused or harmless when it's
   repeated. With `steps clean coat expose`, `limit resist from coat to expose within 2h` and
   `loop recoat back-to coat repairs resist allowed 2`, give `rework recoat` twice at 06:10, and coat again at
   06:20. There's no breach, and at 09:00 W1 needs scrapping, where with one line it needs rework. Should a loop
   be refused if the lot has begun no step since it last took it?
8. **A wafer can be marked for scrap one step short of the loop that would save it.** NOTES.md says that a loop
   which only opens further along doesn't count.

       steps clean coat
       limit bare from strip to coat within 1h
       loop recoat via strip back-to coat repairs bare allowed 2
       loop reclean back-to clean allowed 1

   Take `recoat` and finish `strip` at 06:00, and take `reclean`, which is offered, at 06:50. At 07:05 W1 needs
   scrapping, with `no remedy`. Had it begun `clean` at 06:55, it would only need rework, until a `cancel clean`
   marked it for scrap. Should a wafer be let through to such a loop?
9. **A lot can still wait for ever in the middle of a rework.** Rule 9 leaves this out. With `steps clean coat`,
   `limit prime from clean to coat within 1h` and `loop recoat via strip,rinse back-to coat allowed 1`, rework and
   finish `strip`. A month later the lot reads `needs nothing`, `deadline none` and `may begin rinse`, as in the
   owner's earlier complaint. Should README.md say that waits between `via` steps need limits of their own?
10. **A no-break or full-width space joins two names.** `start r W1 W2`, with U+00A0 or U+3000 between the
    wafers, starts one wafer, which the report shows as if it were two. And `W1` with U+00A0 after it can be
    started beside `W1`, with fresh clocks. Should a name with such a space be refused?
