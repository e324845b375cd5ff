# Reviews

## 8 January 2027, at f02cd94
One small bug, in the chart. No lost route, wrong blockage or panic was found.

**Tried,** all on the built program:
- `--report` on about 1,500 random sites, against a separate model of the days, the jobs, the
  cut-offs and the shortest detours, following each detour's directions. All 9,952 blockages agreed.
- Files with a byte-order mark, CR LF, stray cells, odd names, a job twice, and the years 0 and 9999.
  A routes.json that was empty, cut short, deleted while in use or reached through a link.
- Odd Whens, moves that clash or leave the calendar, `>` inside dialogs, and keys sent in a burst.
- Four copies pressing `>` 30 times each at once, and a move, an edit and a delete from a stale copy.
- Terminals from 1 by 1 to 250 by 70, long lists and long directions.
- The site of test/large.py, with 648 routes: 2.5 s to start, and 1.2 s for a move.

### Bug: on a long schedule, the chart doesn't follow a route that has no blockage
At 80 by 24, with no routes.json, one floor `Ground` with the rows `G..` and `...`, and this schedule:

    job,kind,first,last,floors,columns,rows
    Survey,crane,2027-03-01,2027-03-01,Ground,1,2
    Drain,trench,2028-10-16,2028-10-20,Ground,2,1
    Duct,trench,2029-02-19,2029-02-23,Ground,1,2

Walk 2 east, and save it for `Pavers` with the When `2028-10-16..2028-10-20`. Press `r`. The chart
has weeks 44–104, with `~` in week 86. Now press `>`.

- **Right answer:** the chart shows week 87, with its `·`. README.md says that if there are more
  weeks than fit, "the chart follows the route and the blockage that you select".
- **What it did:** it jumped to weeks 1–61, where the Pavers' row is all blank. The heading and the
  words below the chart were right.

The same happens on selecting a late route that's clear, or one that's "no route", whose `?` marks
are then out of sight.

### For the owner to decide
Each was seen. The first five are as README.md or NOTES.md has them, but could mislead or hurt.
1. **Should a move notice that the site's files have changed?** On the ticket's site, start the
   program, add `New,trench,2027-03-22,2027-03-26,Ground,3,1` to schedule.csv, and press `>` on C.
   It says that the route is clear, with `·` in week 4. After a restart that week is `X`. The files
   are only read at the start, but rule 12 says that a move shows what a restart would.
2. **Should `>` undo a `<`?** This is the open question in NOTES.md. A crew has one route on
   `2027-03-06..2027-03-07` and one on `2027-03-08..2027-03-12`. `<` and then `>` on the second put
   it back, and leave the first on 13–14 Mar. The only sign is "Moved 2 routes".
3. **Should a route with no `floor_names` carry a warning?** After a floor Mezz is put in below
   Level 1, such a route to Level 1 is reported as one to Mezz, and "clear on every day", though a
   crane lift closes its real work. Routes that the program saves today are flagged instead.
4. **Should a cut-off crew be told of the jobs behind the first?** With two trenches in a row on the
   only other way, just the nearer is named, so moving it opens nothing. If the route no longer
   fits, even a closure on the work goes unnamed while a trench comes before it.
5. **Should the report's details scroll?** At 80 by 24 with 12 crews, a detour with some 75 turns
   squeezes every row out of the table of blockages. With 16 jobs to blame as well, only five are
   named there. Each cut is marked `…`, and `--report` has it all.
6. **Should `x` say when it deleted nothing?** If another copy has moved the route, `x` and `y` say
   "Someone has saved another route for Pavers, and that one is kept." The route is still there, on
   its new dates, and nothing says "Not deleted".
7. **Should the chart show more of a crew's name?** "Electricians team A" and "Electricians team B"
   are both "Electricians tea".
8. **Should a site's file be allowed to link outside its folder?** If floors.txt does, the program
   won't start, and its message gives advice about package.stet that a site manager can't use.

## 8 January 2027, a second review, at d61a9a2
Two bugs, one in the map and a small one in reading the schedule. No lost route, wrong blockage or
panic was found. The code hasn't changed since the review above, so what that found still stands.

**Tried,** all on the built program, and where the review above didn't look:
- The map and its side panels, with many jobs on one day and with routes that no longer fit.
- Schedules as spreadsheets save them: notes columns, quotes, repeated headings, other encodings and
  odd floor names. Unknown and repeated keys in routes.json. Odd and linked names for the folder.
- The focus and undo from one dialog to the next, pastes, and replacing nine routes at once.
- 96 runs of 1,500 random keys, clicks and resizes, on the example as it is or with its files edited,
  and with hand-edited routes that overlap or leave the plan. None panicked or spoiled routes.json.
- Signals, Ctrl-Z, a closed terminal, no terminal, and the folder renamed while in use.
- Large sites of other shapes. 400 lifts over one zone took 1 s. A tower of 30 floors that rises over
  three years, with some 1,100 jobs and 40 crews that are often cut off, took 19 s.

### Bug: the map marks a crew's work on the wrong floor, once a floor has been put in below it
Start with no routes.json, the floors `Ground` (rows `G..` and `...`) and `Level 1` (`...` and
`...`), and this schedule:

    job,kind,first,last,floors,columns,rows
    Hoist,hoist,2027-03-01,2027-03-28,Ground..Level 1,3,2
    Planks,crane,2027-03-17,2027-03-18,Level 1,1,1..2

Walk 1 south, 2 east, up and 2 west, and save it for `Pavers` with `2027-03-15..2027-03-19`. Quit.
In floors.txt, put a floor `Mezz`, with the same rows as Level 1, between the two. Start again, and
press Tab and then PgUp.

- **Right answer:** no `W` on Mezz. The crew works on Level 1, as routes.json records, and README.md
  says that once a floor has been moved, the route's "work can't be placed".
- **What it did:** it drew the route and its `W` on Mezz, above the legend "W work", and nothing on
  Level 1. On 1 Mar, as on any day off, the only words were "Not worked on this date.", with no
  warning.

On 15 Mar the `W` is still there, and it says "Walk it and save it again." The report and the dialogs
no longer name the work's floor, so that `W` is her only guide. Walking to it and saving replaced the
route with one to Mezz, which is "clear on every day of the schedule that it's worked". The Pavers
are really cut off by Planks on 17–18 Mar.

### Small bug: a floor whose name ends in a full stop can't begin a range
With those two floors named `G.F.` and `Level 1`, and this schedule:

    job,kind,first,last,floors,columns,rows
    Hoist,hoist,2027-03-01,2027-03-28,G.F...Level 1,3,2

- **Right answer:** a hoist from G.F. to Level 1. floors.txt accepts the name, a trench on `G.F.` is
  read, and the range is written as README.md shows.
- **What it did:** it wouldn't start, and said "line 2: `floors` has to be a floor's name, or two as
  in Lower..Upper", which it is. `G.F. ..Level 1`, with a space, works, but nothing says so.

### For the owner to decide
Each was seen.
1. **Should a cell that swallows other jobs' lines be refused?** In a hand-typed schedule with a
   `notes` column, a ditto mark (`"`) as the note of two jobs in a row makes the second job part of
   the first one's note. That's valid CSV, so the second trench is never reported, with no warning.
2. **Should a schedule that isn't UTF-8 be read?** In Windows-1252, as Excel's plain CSV often is,
   one `£` in a notes column stops the program. It says "it isn't UTF-8 text", and gives no line.
3. **Should "On site" give the year that a job ends?** On 1 Mar 2027, a trench that ends that Friday
   and one that ends on 5 Mar 2028 both read "→5 Mar".
4. **Should "On site" scroll?** At 80 by 24 it holds seven jobs, and fewer with a route selected.
   The rest leave just a `…` in its border. Closures come first, so a hoist is what drops out.
5. **Should a tab in a pasted crew's name become a space?** Paste two cells of a spreadsheet, and the
   field shows "Roofers 2027-03-08", but Enter answers "Type the crew's name."
