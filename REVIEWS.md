# Reviews

## 2027-01-09, of 8927e1a
**No bug found.** Five cases that could hurt a user are listed below, for the owner to decide.

### What was tried
- 40,000 random routes and histories, with every action, against a new model that shares no code with the
  project. Every report and exit code was the same. The model took the answers to NOTES.md's two open
  questions as given.
- Files with a BOM, CR LF, CR alone or UTF-16; empty, doubled, swapped and cut-off files; a link, a pipe,
  a line of 300,000 wafers and the report as a history; and 35 odd times and lengths.
- The library from another project, with odd names, a refused event, and the furthest times and lengths.
- Size. 50,000 lots took 2 s, and a route of 3,000 steps and 500 loops took 0.5 s. With 400 lots of 25
  wafers on 600 steps, a split and a merge before every move took 1 s, and 99 waivers for each lot took 8 s.
  Giving those wafer by wafer, in 990,000 lines, took 46 s, which is slow but not a likely history.

### For the owner to decide
Times are on 2027-01-08, in UTC.

1. **A cancel after a merge can mark a wafer for scrap that its own rework would have saved.** This is
   NOTES.md's second open question, which doesn't mention scrap.

       route r
         steps coat clean etch
         limit resist from coat to clean within 1h
         loop recoat back-to coat until clean repairs resist allowed 1
         loop rinse via clean back-to etch allowed 1

       06:00 A start r W1 W2
       06:00 A begin coat
       06:10 A finish coat
       06:20 A split B W2
       06:20 A begin clean
       06:30 A finish clean
       06:40 A rework rinse
       06:50 A begin clean
       06:50 B begin clean
       06:55 A merge B
       07:20 A cancel clean
       07:20 A split B W2

   The report says `W2: needs scrapping`, with `no remedy`. If B cancels without the merge, it says
   `W2: needs rework` and `may rework recoat`. W2 was treated the same both ways, and the ticket gives a
   cancelled lot "the reworks open to it that it had there before". Splitting after the cancel doesn't
   bring them back, and nothing warns of it. Should W2 keep its reworks, or that cancel be refused?
2. **A tool's fault can scrap a wafer that went in on time.** This is the first open question. With
   `limit l from clean to etch within 1h`, finish `clean` at 06:00, begin `etch` at 06:50 and cancel it at
   07:05. The wafer is 5m over, and needs scrapping. Should the time in the tool count?
3. **A wafer that was just cleaned again can be marked for scrap,** as README.md warns. With that limit and
   `loop again back-to clean allowed 1`, finish `clean` at 06:00, rework at 06:50 and finish `clean` again at
   07:05. The wafer needs scrapping at once. Should a loop that repeats a limit's first step, and doesn't
   list it in `repairs`, be accepted without a word?
4. **A file that's cut off in mid-line is misread without warning.** `scrap W12`, cut to `scrap W1`, scraps
   the wrong wafer. README.md says so of a history, but it's true of routes too: `within 2h30m`, cut to
   `within 2h`, marks a wafer for scrap after 2h10m. Should a last line with no line ending be refused?
5. **A comment with no space before its `#` becomes wafers.** `A start r W1 W2# new lot` starts four: `W1`,
   `W2#`, `new` and `lot`. That follows README.md, though `W2 #new lot` is refused. Should a word that ends
   with `#` be refused too?
