# Reviews

## 8 January 2027, at f02cd94
One small bug, in the chart. No lost route, wrong blockage or panic was found.

**Tried,** all on the built program:
- `--report` on about 1,500 random sites, against a separate model of the days, the jobs, the
  cut-offs and the shortest detours, following each detour's directions. All 9,952 blockages agreed.
- Files with a byte-order mark, CR LF, stray cells, odd names, a job twice, and the years 0 and 9999.
  A routes.json that was empty, cut short, deleted while in use or reached through a link.
- Odd Whens, moves that clash or leave the calendar, `>` inside dialogs, and keys sent in a burst.
- Four copies pressing `>` 30 times each at once, and a move, an edit and a delete from a stale copy.
- Terminals from 1 by 1 to 250 by 70, long lists and long directions.
- The site of test/large.py, with 648 routes: 2.5 s to start, and 1.2 s for a move.

### Bug: on a long schedule, the chart doesn't follow a route that has no blockage
At 80 by 24, with no routes.json, one floor `Ground` with the rows `G..` and `...`, and this schedule:

    job,kind,first,last,floors,columns,rows
    Survey,crane,2027-03-01,2027-03-01,Ground,1,2
    Drain,trench,2028-10-16,2028-10-20,Ground,2,1
    Duct,trench,2029-02-19,2029-02-23,Ground,1,2

Walk 2 east, and save it for `Pavers` with the When `2028-10-16..2028-10-20`. Press `r`. The chart
has weeks 44–104, with `~` in week 86. Now press `>`.

- **Right answer:** the chart shows week 87, with its `·`. README.md says that if there are more
  weeks than fit, "the chart follows the route and the blockage that you select".
- **What it did:** it jumped to weeks 1–61, where the Pavers' row is all blank. The heading and the
  words below the chart were right.

The same happens on selecting a late route that's clear, or one that's "no route", whose `?` marks
are then out of sight.

### For the owner to decide
Each was seen. The first five are as README.md or NOTES.md has them, but could mislead or hurt.
1. **Should a move notice that the site's files have changed?** On the ticket's site, start the
   program, add `New,trench,2027-03-22,2027-03-26,Ground,3,1` to schedule.csv, and press `>` on C.
   It says that the route is clear, with `·` in week 4. After a restart that week is `X`. The files
   are only read at the start, but rule 12 says that a move shows what a restart would.
2. **Should `>` undo a `<`?** This is the open question in NOTES.md. A crew has one route on
   `2027-03-06..2027-03-07` and one on `2027-03-08..2027-03-12`. `<` and then `>` on the second put
   it back, and leave the first on 13–14 Mar. The only sign is "Moved 2 routes".
3. **Should a route with no `floor_names` carry a warning?** After a floor Mezz is put in below
   Level 1, such a route to Level 1 is reported as one to Mezz, and "clear on every day", though a
   crane lift closes its real work. Routes that the program saves today are flagged instead.
4. **Should a cut-off crew be told of the jobs behind the first?** With two trenches in a row on the
   only other way, just the nearer is named, so moving it opens nothing. If the route no longer
   fits, even a closure on the work goes unnamed while a trench comes before it.
5. **Should the report's details scroll?** At 80 by 24 with 12 crews, a detour with some 75 turns
   squeezes every row out of the table of blockages. With 16 jobs to blame as well, only five are
   named there. Each cut is marked `…`, and `--report` has it all.
6. **Should `x` say when it deleted nothing?** If another copy has moved the route, `x` and `y` say
   "Someone has saved another route for Pavers, and that one is kept." The route is still there, on
   its new dates, and nothing says "Not deleted".
7. **Should the chart show more of a crew's name?** "Electricians team A" and "Electricians team B"
   are both "Electricians tea".
8. **Should a site's file be allowed to link outside its folder?** If floors.txt does, the program
   won't start, and its message gives advice about package.stet that a site manager can't use.
